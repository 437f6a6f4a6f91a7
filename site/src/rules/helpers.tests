// What the tests of the rules share. The players that get through a whole autumn are in
// players.tests.
import ./diary { Event, Visit }
import ./errand { Deed, Errand }
import ./game { Game }
import ./jay { Name }
import ./plan { Plan, foresee }
import ./winter { times_fooled }

// The game with these errands lined up, and no step taken.
pub fn lined_up(take game: Game, errands: [Errand]) -> Game {
  for errand in errands { game.send(errand) }
  game
}

// The game once the squirrel has run all of its errands.
pub fn finished(take game: Game) -> Game {
  while game.is_busy() { game.advance() }
  game
}

pub fn run(edit game: Game, errands: [Errand]) { game = finished(lined_up(game, errands)) }

pub fn wait_until(edit game: Game, step: Int) {
  run(edit game, List.filled(step - game.step, :wait))
}

// In autumn 1, this leaves the squirrel on the Treetop at that step, with two dry boletes.
pub fn dry_two(edit game: Game, taken_at: Int = 41) {
  run(edit game, [:pick(:moss), :tend(:treetop)])
  wait_until(edit game, taken_at - 1)
  run(edit game, [:tend(:treetop)])
}

pub fn rehearse(game: Game, errand: Errand) -> Plan { foresee(game).plan(errand) }

pub fn witnesses_of(plan: Plan) -> List<Name> { plan.visit()?.witnesses else [] }

// Each search in the diary, with its step.
pub fn searches(game: Game) -> List<(Int, Event)> {
  game.diary.filter(it => it.event is :searched(_, _, _)).map(it => (it.step, it.event))
}

// Waits for winter, and returns how often Pip, Madge and Old Gall were fooled.
pub fn fooled_by_winter(edit game: Game) -> List<Int> {
  wait_until(edit game, 300)
  Name.all.map(name => times_fooled(game, name))
}

// A made-up visit to the Log.
pub fn log_visit(
  deed: Deed,
  count: Int,
  witnesses: List<Name>,
  doubters: List<Name> = [],
) -> Visit {
  Visit { cache: :log, deed, count, witnesses, doubters }
}
