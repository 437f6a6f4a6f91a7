// A hiding place's button, and its menu of things to do there.
import icons { Icon }
import widgets/floating
import widgets/menus
import ../art/animals { Portrait }
import ../art/fungi { Specimen }
import ../play
import ../rules/errand { Deed }
import ../rules/harvest { cache_holds }
import ../rules/wood { Cache }
import ../words
import ./targets { Tag, Target }

const deeds: List<Deed> = [:hide(:dry), :pretend, :dig_up, :hide(:damp)]
const underneath = floating.Placement { side: :bottom, align: :center }

pub view HidingPlace(cache: Cache) {
  <Target errand={:visit(cache, :pretend)} class="cache">
    <menus.Menu
      class="plain"
      aria-label={cache.label}
      aria-describedby="stock-{cache.name} doubters-{cache.name}"
      placement={underneath}
      popup_class="deeds"
    >
      view label() { <Label cache={cache}/> }
      <Contents cache={cache}/>
      for i, deed in deeds key i { <Choice cache={cache} deed={deed}/> }
    </menus.Menu>
  </Target>
}

view Label(cache: Cache) {
  good = play.game.harvest.count_dry(:hidden(cache))
  rotting = play.game.harvest.count(:hidden(cache)) - good
  is_secret = play.plan_for(:visit(cache, :pretend)).is_secret()

  <Tag class.green={is_secret} data-cache={cache.name}>
    <span class="place">
      <Icon name={if is_secret { icons.eye_off } else { icons.eye }}/>
      {cache.label}
    </span>
    <span id="stock-{cache.name}" class="stock">
      if good > 0 { <b>"{good}"</b> }
      if rotting > 0 { <b class="rotting">"{rotting} damp"</b> }
    </span>
    <span id="doubters-{cache.name}" class="suspects">
      for jay in play.game.jays key jay.name {
        if jay.belief(cache) > 0 { <Portrait name={jay.name}/> }
        if jay.doubts(cache) {
          <span
            class="doubter jay-{jay.name.name}"
            role="img"
            aria-label="{jay.name.label} doubts this place."
          >
            <Portrait name={jay.name}/>"?"
          </span>
        }
      }
    </span>
  </Tag>
}

view Contents(cache: Cache) {
  hidden = play.game.harvest.at(:hidden(cache))
  steps = play.plan_for(:visit(cache, :pretend)).steps()

  <div class="contents" role="presentation">
    <p><strong>{cache.label}</strong>" · {hidden.size} of {cache_holds} · {words.steps(steps)}"</p>
    for jay in play.game.jays key jay.name {
      if jay.doubts(cache) {
        <p class="belief jay-{jay.name.name}">"{jay.name.label} doubts this place."</p>
      }
      if jay.belief(cache) == 0 { continue }
      <p class="belief jay-{jay.name.name}">"{jay.name.label} expects {jay.belief(cache)} here."</p>
    }
    for i, mushroom in hidden key i { <Specimen kind={mushroom.kind}/> }
  </div>
}

view Choice(cache: Cache, deed: Deed) {
  plan = play.plan_for(:visit(cache, deed))

  // Hiding damp mushrooms is never wise, so it's mentioned only when it can be done.
  if deed == :hide(:damp) and plan.outcome is :in_vain(_) { return }

  <menus.MenuItem disabled={plan.outcome is :in_vain(_)} on.click={play.send(:visit(cache, deed))}>
    <span class="choice">
      <span class="deed">{words.deed(deed, plan)}</span>
      match plan.outcome {
        :in_vain(snag) => <small>{words.snag(snag)}</small>
        :done(:visited(visit)) => <small class={if visit.is_secret() { "safe" } else { "seen" }}>
          {words.who_sees(visit, :future)}
        </small>
        :done(_) => {}
      }
    </span>
  </menus.MenuItem>
}
