// What each jay is up to, and which hiding place it has its eye on.
import ../art/animals { Portrait }
import ../play
import ../rules/advice { threatened_by }
import ../rules/flock
import ../rules/jay { Jay }
import ../words

pub view Watchers() {
  <section class="panel">
    <h2>"The jays"</h2>
    <ul>
      for jay in play.game.jays key jay.name {
        threatened = threatened_by(jay, play.game)
        doubted = jay.doubted_places()
        <li
          id="about-{jay.name.name}"
          class="jay-{jay.name.name}"
          class.away={jay.activity == :away}
        >
          <Portrait name={jay.name}/>
          <div>
            <p><strong>{jay.name.label}</strong>" {doing(jay)}"</p>
            <p class="intent" class.danger={threatened is not none}>
              {intent(jay, play.game.step)}
              if threatened is some(cache) and cache != jay.favorite() {
                " The {cache.label} is next."
              }
            </p>
            if not doubted.is_empty() { <p class="doubts">{words.doubts(doubted)}</p> }
          </div>
        </li>
      }
    </ul>
  </section>
}

fn doing(jay: Jay) -> Text {
  match jay.activity {
    :away => "arrives on day {jay.name.first_day + 1}"
    :watching if jay.is_tailing() => "is tailing you"
    :watching => "is watching"
    :sheltering => "is sheltering"
    :raiding(_) => "is raiding!"
  }
}

fn intent(jay: Jay, step: Int) -> Text {
  if jay.activity == :away { return words.character(jay.name) }
  if jay.activity is :raiding(raid) {
    return "Searches the {raid.target.label} in {words.steps(raid.steps_left)}."
  }

  wait = flock.steps_until_raid(jay.name, step) else return "Has no raids left before winter."
  cache = jay.favorite() else return "Knows of nothing to steal."
  "Expects {jay.belief(cache)} at the {cache.label}, and sets off in {words.steps(wait)}."
}
