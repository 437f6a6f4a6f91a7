// What each jay is up to, and which hiding place it has its eye on.
import ../art/animals { Portrait }
import ../play
import ../rules/jay { Jay }
import ../rules/flock
import ../words

pub view Watchers() {
  <section class="panel">
    <h2>"The jays"</h2>
    <ul>
      for jay in play.game.jays key jay.name {
        <li
          id="about-{jay.name.name}"
          class="jay-{jay.name.name}"
          class.away={jay.activity == :away}
        >
          <Portrait name={jay.name}/>
          <div>
            <p><strong>{jay.name.label}</strong>" {doing(jay)}"</p>
            <p class="intent" class.danger={is_threat(jay)}>{intent(jay, play.game.step)}</p>
          </div>
        </li>
      }
    </ul>
  </section>
}

fn is_threat(jay: Jay) -> Bool {
  cache = jay.favorite() else return false
  will_raid =
    jay.target() is not none or flock.steps_until_raid(jay.name, play.game.step) is not none
  will_raid and play.game.harvest.count_dry(:hidden(cache)) > 0
}

fn doing(jay: Jay) -> Text {
  match jay.activity {
    :away => "arrives on day {jay.name.first_day + 1}"
    :watching => "is watching"
    :sheltering => "is sheltering"
    :raiding(_) => "is raiding!"
  }
}

fn intent(jay: Jay, step: Int) -> Text {
  if jay.activity == :away { return words.character(jay.name) }
  if jay.activity is :raiding(raid) {
    return "Searches the {raid.target.label} in {words.steps(raid.steps_left)}."
  }

  wait = flock.steps_until_raid(jay.name, step) else return "Has no raids left before winter."
  cache = jay.favorite() else return "Knows of nothing to steal."
  "Expects {jay.belief(cache)} at the {cache.label}, and sets off in {words.steps(wait)}."
}
