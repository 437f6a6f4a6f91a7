// The game that's being played, and all the ways to change it.
import ./address
import ./ending/pause
import ./opening
import ./refusals
import ./rules/advice { advise }
import ./rules/errand { Errand }
import ./rules/game { Game }
import ./rules/jay { Temper }
import ./rules/plan { Plan, foresee }
import ./rules/recording { Recording, Seed }
import ./saves
import ./scene/posture
import ./scores

// The scene's transitions last as long, through --step in style.css.
const step_time = 260ms

var recording = opening.first_game()
pub var game = @recording.replay()

// The errand whose button has the pointer or the focus.
pub var considered: Errand? = none

// Every button has a plan, and they all start from here, so the queue is played out only once.
live after_errands = foresee(@game)

pub fn plan_for(errand: Errand) -> Plan { @after_errands.plan(errand) }

pub live advice = advise(@game)

task show_address {
  restart on @game.seed, @game.temper

  address.show(@game.seed, @game.temper)
}

// Back can bring this page out of the browser's memory after a later one has saved another game in
// the tab, so this is done whenever the page comes into view.
task keep_for_reload {
  loop {
    saves.keep(@recording, :viewed)
    await Window.wait_for(["visibilitychange"])
    while not Window.is_visible() { await Window.wait_for(["visibilitychange"]) }
  }
}

// A save is played again as it's opened, so a finished one may score more than it did under older
// rules.
task score_first_game { scores.note(@game) }

pub fn give_up() { saves.forget(@recording) }

pub fn start_new(temper: Temper) { start(opening.random_seed(), temper) }

pub fn start_over() { start(@recording.seed, @recording.temper) }

fn start(seed: Seed, temper: Temper) {
  @recording = Recording { seed, temper }
  saves.keep(@recording, :played)
  @game = Game(seed, temper: temper)
  @considered = none
}

// An errand that would come to nothing is turned down, so that a slip costs no daylight.
pub fn send(errand: Errand) {
  match plan_for(errand).outcome {
    :done(_) => @game.send(errand)
    :in_vain(snag) => refusals.show(snag)
  }

  run_errands()
}

pub fn wait(steps: Int) {
  for _ in 0..steps { @game.send(:wait) }
  run_errands()
}

pub fn stop() { @game.stop() }

pub fn consider(errand: Errand?) { @considered = errand }

action run_errands() {
  skip if running

  while @game.is_busy() {
    take_step()
    await sleep(step_time)
  }

  posture.sit()
}

fn take_step() {
  from = @game.squirrel
  errand = @game.errands[0]
  @game.advance()
  posture.show_step(from, @game.squirrel, errand)
  @recording.steps.push(errand)
  saves.keep(@recording, :played)
  if not @game.is_over() { return }

  // The last step was saved like any other, so that this tab's winter outlasts a reload. But
  // there's nothing left to resume, so another tab should start this autumn afresh.
  saves.forget(@recording)
  scores.note(@game)
  pause.begin()
}
