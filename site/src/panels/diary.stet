// The latest things that have happened.
import ../play
import ../words

const lines_shown = 8

pub view Diary() {
  entries = play.game.diary

  <section class="panel diary">
    <h2>"Diary"</h2>
    <ol id="diary" aria-live="polite">
      for i in reverse max(entries.size - lines_shown, 0)..entries.size {
        <li>{words.report(entries[i].event)}</li>
      }
    </ol>
  </section>
}
