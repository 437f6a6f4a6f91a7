// The things in the picture that can be clicked. They're real buttons, so the keyboard reaches
// them.
import icons { Icon }
import ../play
import ../rules/errand { Errand }
import ../rules/wood { Cache, Patch, Twig }
import ../words
import ./frame { percent_across, percent_down }
import ./hiding { HidingPlace }

pub view Targets() {
  for patch in Patch.all { <PatchButton patch={patch}/> }
  for twig in Twig.all { <TwigButton twig={twig}/> }
  for cache in Cache.all { <HidingPlace cache={cache}/> }
}

// Holds a button over an errand's spot, and has the route shown while the player considers it.
pub view Target(errand: Errand, children: view(), ...div) {
  spot = errand.spot() else return

  <div
    class="target"
    style.--x="{percent_across(spot)}cqw"
    style.top="{percent_down(spot)}cqw"
    on.pointerenter={play.consider(errand)}
    on.pointerleave={play.consider(none)}
    on.focusin={play.consider(errand)}
    on.focusout={play.consider(none)}
    ...
  >
    children()
    if play.game.errands.filter_map(it => it.spot()).find(spot) is some(turn) {
      <span class="turn" aria-hidden="true">"{turn + 1}"</span>
    }
  </div>
}

pub view Tag(children: view(), ...span) {<span class="tag" ...>children()</span>}

view ErrandButton(errand: Errand, hint: Str = "", children: view(), ...button) {
  <button
    class="plain"
    data-tip={words.offer(play.plan_for(errand)) + hint}
    data-tip-side="top"
    on.click={play.send(errand)}
    ...
  >
    children()
  </button>
}

view PatchButton(patch: Patch) {
  <Target errand={:pick(patch)} class="patch" class.beckoning={play.game.step == 0}>
    <ErrandButton
      errand={:pick(patch)}
      aria-label="Pick in the {patch.label}"
      aria-describedby="patch-{patch.name}"
    >
      <span id="patch-{patch.name}" class="sr-only">
        "{play.game.patches.growing(patch).size} growing"
      </span>
    </ErrandButton>
  </Target>
}

view TwigButton(twig: Twig) {
  live is_sunny = play.game.weather.is_sunny(twig, play.game.step)
  live dry = play.game.harvest.count_dry(:hanging(twig))
  live damp = play.game.harvest.count(:hanging(twig)) - @dry

  <Target errand={:tend(twig)} class="twig">
    <ErrandButton
      errand={:tend(twig)}
      hint=" {words.sunshine(twig, play.game.step)}"
      aria-label={twig.label}
      aria-describedby="twig-{twig.name}"
    >
      <Tag class.sunny={@is_sunny}>
        <Icon name={if @is_sunny { icons.sun } else { icons.cloud }}/>
        <span class="name" class.mentioned={play.advice == :fetch(twig)}>{twig.label}</span>
      </Tag>
      <span id="twig-{twig.name}" class="sr-only">
        if @is_sunny { "Sunny" } else { "No sun" }
        ", {@dry} dry, {@damp} damp"
      </span>
    </ErrandButton>
  </Target>
}
