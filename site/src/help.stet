// The instructions.
import widgets/dialog
import ./art/fungi { Specimen }
import ./rules/game { pretended_count }
import ./rules/harvest { Kind, cache_holds, paws_hold }
import ./rules/weather { days }
import ./rules/winter { winter_days }

// The children list the keys.
pub view Help(on.close, children: view()) {
  <dialog.Dialog class="help" aria-label="How to play" on.close={on.close()}>
    <h2 tabindex="-1" autofocus>"How to play"</h2>
    <p>
      "You have {days} days to put by food for {winter_days} days of winter. "
      "Click a place to run there, or several to line up errands. Time passes only when you move."
    </p>

    <h3>"Pick, hang, hide"</h3>
    <p>
      "Carry up to {paws_hold} mushrooms to a sunny twig, and fetch them when they sparkle. "
      "Showers soak whatever is left hanging. "
      "A hiding place holds {cache_holds}, and anything that goes in damp rots at nightfall."
    </p>
    <Kinds/>
    <p id="last-step">
      "After the last step, you put away what's dry in your paws at the nearest hiding place with room, and no jay sees. "
      "The most filling go in first, and the rest go to the next nearest. "
      "Whatever is damp or still hanging won't count."
    </p>

    <h3>"Mind the jays"</h3>
    <p>
      "The beams show which hiding places each jay can see. It counts all that it sees go in or out. "
      "Once a day it raids the place that it believes is richest, and takes everything dry."
    </p>
    <Tricks/>

    <h3>"Wily autumns"</h3>
    <p>"Under New autumn, you can choose a wily one, which has two more rules."</p>
    <WilyRules/>

    children()
    <button class="primary" on.click={on.close()}>"Back to the wood"</button>
  </dialog.Dialog>
}

view Kinds() {
  <ul class="kinds">
    for kind in Kind.all {
      <li>
        <Specimen kind={kind}/>
        <strong>{kind.label}</strong>
        <span>"dries in {kind.drying_steps} steps"</span>
        <span>"{kind.days_of_food} days of food"</span>
      </li>
    }
  </ul>
}

view Tricks() {
  <ul>
    <li>
      <strong>"Sneak. "</strong>
      "A green label means that no jay will be looking when you get there. "
      "Jays see nothing in the rain, or while they're raiding."
    </li>
    <li>
      <strong>"Move it. "</strong>
      "Dig up a store behind a jay's back, and it will raid the empty hole."
    </li>
    <li>
      <strong>"Pretend. "</strong>
      "A jay that's watching counts {pretended_count} more there, even if your paws are empty."
    </li>
  </ul>
}

view WilyRules() {
  <ul id="wily-rules">
    <li>
      <strong>"Tailing. "</strong>
      "A jay that expects no food anywhere follows you, and sees all that you do at any hiding place, except in the rain. "
      "Once it believes in a store, real or pretended, it goes back to its perch."
    </li>
    <li>
      <strong>"Doubt. "</strong>
      "A jay that raids a place in vain, because it fell for a pretense or missed a dig there, doubts that place. "
      "It believes no burial there, so you can hide real food under its beak, and the label is green if only doubters will see. "
      "Its doubt ends if it sees you dig something up there."
    </li>
  </ul>
}
