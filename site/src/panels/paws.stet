// What the squirrel is carrying, and the buttons that pass the time or call off its errands.
import ../art/fungi { Specimen }
import ../play
import ../rules/harvest { paws_hold }

pub view Paws() {
  live carried = play.game.harvest.at(:carried)

  <section class="panel">
    <h2>"In your paws"</h2>
    <ul id="paws">
      for i, mushroom in @carried key i {
        <li class="held" class.dry={mushroom.is_dry()}>
          <Specimen kind={mushroom.kind}/>
          if mushroom.is_dry() { "dry" } else { "damp" }
        </li>
      }
      for _ in @carried.size..paws_hold { <li aria-hidden="true"></li> }
    </ul>
    <div id="time-buttons" class="buttons">
      <button class="small" on.click={play.wait(1)}>"Wait 1"</button>
      <button class="small" on.click={play.wait(5)}>"Wait 5"</button>
      <button class="small" disabled={not play.game.is_busy()} on.click={play.stop()}>
        "Stop"
      </button>
    </div>
  </section>
}
