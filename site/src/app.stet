// A game in which a squirrel dries and hides mushrooms, while jays remember what they see.
import icons { Icon }
import widgets/dialog
import widgets/floating
import widgets/menus
import widgets/shortcuts { Command }
import widgets/tooltips
import ./ending/ending { Ending }
import ./help { Help }
import ./panels/coach { Coach }
import ./panels/diary { Diary }
import ./panels/forecast { Forecast }
import ./panels/pantry { Pantry }
import ./panels/paws { Paws }
import ./panels/watchers { Watchers }
import ./play
import ./refusals { Refusals }
import ./rules/game { Game }
import ./rules/harvest { Harvest }
import ./rules/jay { Temper }
import ./saves
import ./scene/scene { Scene }
import ./words

// Every theft is part of a step, whose laws allow it only as its thief's raid lands.
claim never uses Harvest.steal except [Game.advance]

// A save is dropped only by the step that finishes its game, or once the player agrees to leave it.
claim never uses saves.forget except [play.take_step, play.give_up]
claim before play.give_up() { dialog.confirm returned true }

type Shortcut = wait(steps: Int) | stop | help

const commands: List<Command<Shortcut>> = [
  Command { id: :wait(1), label: "Wait 1 step", keys: "1" },
  Command { id: :wait(5), label: "Wait 5 steps", keys: "5" },
  Command { id: :stop, label: "Stop running", keys: "s" },
  Command { id: :help, label: "Show this help", keys: "?" },
]

var listener = shortcuts.Listener()
var shows_help = false

fn press(event: KeyEvent) {
  // A key that's held down would queue up the rest of the autumn.
  if event.repeat { return }
  shortcut = @listener.press(event, commands) else return
  match shortcut {
    :wait(steps) => play.wait(steps)
    :stop => play.stop()
    :help => @shows_help = true
  }
}

action offer_new_autumn(temper: Temper) {
  skip if running

  if play.game.step > 0 and not play.game.is_over() {
    is_sure = await dialog.confirm(
      "Leave this autumn?",
      detail: "The jays will get your pantry.",
      accept: "Leave it",
    )
    if not is_sure { return }
    play.give_up()
  }

  play.start_new(temper)
}

view Page() {
  <main class="light" on.keydown={press(event)}>
    <Header/>
    if play.game.is_over() { <Ending/> } else { <Autumn/> }
    if @shows_help {
      <Help on.close={@shows_help = false}>
        <shortcuts.Sheet class="wide-only" commands={commands}/>
      </Help>
    }
    <dialog.ConfirmDialog/>
    <tooltips.Tooltips popup_class="tip" delay={120ms}/>
    <Refusals/>
  </main>
}

view Header() {
  <header>
    <h1>"The Jays Are Watching"</h1>
    <button class="ghost" aria-label="How to play" on.click={@shows_help = true}>
      <Icon name={icons.book_open}/><span class="wide-only">"How to play"</span>
    </button>
    <NewAutumn/>
  </header>
}

view NewAutumn() {
  <menus.Menu class="ghost" aria-label="New autumn" placement={floating.Placement { align: :end }}>
    view label() {
      <Icon name={icons.leaf}/><span class="wide-only">"New autumn"</span>
    }
    for temper in Temper.all {
      <menus.MenuItem
        aria-label={words.title(temper)}
        aria-describedby="how-{temper.name}"
        on.click={offer_new_autumn(temper)}
      >
        <span class="kind">
          <strong>{words.title(temper)}</strong>
          <small id="how-{temper.name}">{words.difference(temper)}</small>
        </span>
      </menus.MenuItem>
    }
  </menus.Menu>
}

view Autumn() {
  <div class="autumn">
    <div class="stage"><Forecast/><Scene/><Coach/></div>
    <aside><Paws/><Pantry/><Watchers/><Diary/></aside>
  </div>
}
