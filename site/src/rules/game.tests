import json
import random
import ./harvest { Tally }
import ./helpers { dry_two, finished, run, searches, wait_until }
import ./players { Style }
import ./recording { Recording, Seed }
import ./wood { Patch, Perch, Spot }

// Plays the last step, and stops short of the putting away.
pub fn at_dusk(take game: Game) -> Game {
  game.take_step()
  game
}

fn with_showers(showers: List<Int>) -> Game {
  var game = Game(1)
  game.weather = Weather { showers }
  game
}

fn two_dry_at_29(showers: List<Int>) -> Game {
  var game = with_showers(showers)
  dry_two(edit game, taken_at: 29)
  game
}

test "time stands still until there's an errand, which takes its walk and one step more" {
  var game = Game(1)
  game.advance()
  expect game.step == 0
  run(edit game, [:pick(:ferns)])
  expect game.squirrel == :ferns and game.patches.growing(:ferns).is_empty()
  expect game.diary.last() == Entry { step: 4, event: :picked(:ferns, 2) }
}

test "a stopped squirrel stays where it had got to" {
  var game = Game(1)
  game.send(:pick(:ferns))
  game.advance()
  game.stop()
  game = finished(game)
  expect game.squirrel == :moss and game.step == 1
}

test "full paws leave the rest growing" {
  var game = Game(1)
  run(edit game, [:pick(:moss), :pick(:clover), :pick(:needles)])
  expect game.harvest.mushrooms.size == 4 and game.patches.growing(:needles).size >= 2
}

test "dry mushrooms keep until winter, which ends the game" {
  var game = two_dry_at_29([30])
  run(edit game, [:visit(:nest, :hide(:dry))])
  wait_until(edit game, 300)
  run(edit game, [:pick(:moss)])
  expect game.is_over() and game.step == 300
  expect game.harvest.tally() == Tally { carried: 0, hanging: 0, hidden: 2, stolen: 0, spoiled: 0 }
}

test "damp stores rot at nightfall, even those hidden on the very last step" {
  var game = Game(1)
  run(edit game, [:pick(:moss)])
  wait_until(edit game, 298)
  run(edit game, [:visit(:stone, :hide(:damp))])
  expect game.harvest.tally() == Tally { carried: 0, hanging: 0, hidden: 0, stolen: 0, spoiled: 2 }
  expect game.diary.last() == Entry { step: 300, event: :rotted(:stone, 2) }
}

test "a shower undoes the drying, and brings up mushrooms in every patch" {
  var game = with_showers([30])
  run(edit game, [:pick(:moss), :tend(:treetop)])
  wait_until(edit game, 30)
  expect game.harvest.count_dry(:hanging(:treetop)) == 2
  wait_until(edit game, 36)
  expect game.harvest.mushrooms.all(it => it.sun_needed == it.kind.drying_steps)
  expect game.diary.count(entry => entry.event == :soaked(2)) == 1
  expect Patch.all.all(patch => not game.patches.growing(patch).is_empty())
}

// Does a deed in a single step, with Pip on the given perch.
fn visit_under(edit game: Game, perch: Perch, cache: Cache, deed: Deed) {
  game.squirrel = cache.spot
  game.jays[0].move_to(perch)
  run(edit game, [:visit(cache, deed)])
}

fn searches_by_nightfall(edit game: Game) -> List<Event> {
  wait_until(edit game, 60)
  searches(game).map(((_, search)) => search)
}

test "a jay steals what it saw hidden" {
  var game = two_dry_at_29([])
  visit_under(edit game, :oak_west, :log, :hide(:dry))
  expect searches_by_nightfall(edit game) == [:searched(:pip, :log, 2)]
  expect game.harvest.count(:stolen(:pip, :log)) == 2
}

test "a jay doesn't raid what was hidden behind its back" {
  var game = two_dry_at_29([])
  visit_under(edit game, :oak_east, :log, :hide(:dry))
  expect searches_by_nightfall(edit game).is_empty()
}

test "a jay doesn't raid what was hidden in the rain" {
  var game = two_dry_at_29([29])
  visit_under(edit game, :oak_west, :log, :hide(:dry))
  expect searches_by_nightfall(edit game).is_empty()
}

test "a pretense draws a jay away from a poorer store" {
  var game = two_dry_at_29([])
  visit_under(edit game, :oak_west, :log, :hide(:dry))
  visit_under(edit game, :oak_west, :leaves, :pretend)
  expect searches_by_nightfall(edit game) == [:searched(:pip, :leaves, 0)]
  expect game.jays[0].favorite() == :log
}

test "a store that's moved in secret leaves the jay an empty hole" {
  var game = two_dry_at_29([])
  visit_under(edit game, :oak_west, :log, :hide(:dry))
  visit_under(edit game, :oak_east, :log, :dig_up)
  visit_under(edit game, :oak_east, :leaves, :hide(:dry))
  expect searches_by_nightfall(edit game) == [:searched(:pip, :log, 0)]
  expect game.harvest.count(:hidden(:leaves)) == 2
}

test "pretending on top of a secret store gives it away" {
  var game = two_dry_at_29([])
  visit_under(edit game, :oak_east, :log, :hide(:dry))
  visit_under(edit game, :oak_west, :log, :pretend)
  expect searches_by_nightfall(edit game) == [:searched(:pip, :log, 2)]
}

test "every hiding place keeps a dry mushroom through a shower and a night" {
  cache = Cache.all[each(0..Cache.all.size)]
  var game = two_dry_at_29([29])
  visit_under(edit game, :oak_west, cache, :hide(:dry))
  wait_until(edit game, 60)
  expect game.harvest.count_dry(:hidden(cache)) == 2
}

test "the jays arrive a day apart, and never share a perch" {
  var game = Game(each(1..6))
  while not game.is_over() {
    expect game.jays.count(jay => jay.activity != :away) == min(game.step / 60 + 1, 3)
    expect Set.of(game.jays.map(jay => jay.perch)).size == 3
    run(edit game, [:wait])
  }
}

test "each jay changes perch on time, and in the same way whatever the player does" (seed: Seed) {
  set_time_limit(120s)
  var idle = Game(seed)
  _ = players.watch_each_step(seed, each(Temper.all), (before, after) => {
    run(edit idle, [:wait])
    for i, stay in [9, 13, 17] {
      expect (after.jays[i].perch != before.jays[i].perch) == (idle.step % stay == 0)
      expect after.jays[i].perch == idle.jays[i].perch
    }
  })
}

test "a mushroom comes up every five steps, and one in each patch after a shower" (seed: Seed) {
  set_time_limit(120s)
  var game = Game(seed)
  two_in_each = copy game.patches
  for step in 1..=300 {
    game.patches = two_in_each  // This leaves room for just one more.
    wait_until(edit game, step)
    sprouted = Patch.all.sum(patch => game.patches.growing(patch).size - 2)
    expect sprouted == if game.weather.showers.has(step - 6) { 4 } else { Int(step % 5 == 0) }
  }
}

// Works out each jay's beliefs from the diary alone, and holds its raids and its memory to them.
fn audit(game: Game) {
  var beliefs = Map<(Name, Cache), Int>()
  for entry in game.diary {
    match entry.event {
      :visited(Visit { cache, deed, count, witnesses, .. }) => for name in witnesses {
        believed = beliefs.get((name, cache)) else 0
        beliefs[(name, cache)] = if deed == :dig_up {
          max(believed - count, 0)
        } else {
          believed + count
        }
      }
      :set_off(name, target) => {
        expected = beliefs.get((name, target)) else 0
        expect expected > 0
          and Cache.all.all(cache => (beliefs.get((name, cache)) else 0) <= expected)
      }
      :searched(name, cache, _) => beliefs[(name, cache)] = 0
      else => {}
    }
  }

  for jay in game.jays {
    expect Cache.all.all(cache => jay.belief(cache) == (beliefs.get((jay.name, cache)) else 0))
  }

  picked = game.diary.sum(entry => if entry.event is :picked(_, count) { count } else { 0 })
  expect game.harvest.mushrooms.size == picked
}

test "the diary accounts for every raid and belief" (seed: Seed, style: Style, whims: [Errand]) {
  set_time_limit(120s)
  var recording = players.record(seed, style)
  recording.steps.truncate(130)
  var game = recording.replay()
  run(edit game, whims)
  audit(game)
  wait_until(edit game, last_step)
  audit(game)
}

test "a save replays to the same game, however errands were queued or called off" (seed: Seed) {
  set_time_limit(120s)
  temper = each(:plain, Temper.wily)
  var game = Game(seed, temper: temper)
  var recording = Recording { seed, temper }
  var rng = random.new(seed)
  for _ in 0..rng.between(0, last_step) {
    if rng.below(20) == 0 { game.stop() }
    if not game.is_busy() or rng.below(20) == 0 { game.send(players.whim(game, edit rng)) }
    recording.steps.push(game.errands[0])
    game.advance()
  }

  game.stop()
  expect json.decode<Recording>(json.encode(recording)).replay() == game
}

// The squirrel is at this spot with two dry boletes, and one step is left.
fn on_the_brink(spot: Spot, temper: Temper = :plain) -> Game {
  var game = Game(1, temper: temper)
  dry_two(edit game)
  wait_until(edit game, 299)
  game.squirrel = spot
  game
}

test "what's carried is put away from where the last step leaves the squirrel, and only once" {
  var game = on_the_brink(:moss)
  run(edit game, [:pick(:needles)])
  expect game.step == 300 and game.squirrel == :oak_foot
  expect game.last_batches == [Batch { cache: :hollow, count: 2 }]
  ended = copy game
  game.advance()
  expect game == ended
}

test "damp mushrooms stay in the paws, while the dry ones beside them are put away" {
  var game = on_the_brink(:moss)
  run(edit game, [:pick(:moss)])
  expect game.last_batches == [Batch { cache: :stone, count: 2 }]
  expect game.harvest.tally() == Tally { carried: 2, hanging: 0, hidden: 2, stolen: 0, spoiled: 0 }
  expect game.harvest.count_dry(:carried) == 0
}

test "what rots on the last night leaves room for what's put away" {
  var game = on_the_brink(:stone)
  for _ in 0..6 {
    _ = game.harvest.pick(:agaric) and game.harvest.hide(:damp, :stone) == 1
  }

  expect game.harvest.count(:hidden(:stone)) == 6
  run(edit game, [:wait])
  expect game.last_batches == [Batch { cache: :stone, count: 2 }]
}

test "a jay sees a dig in the last step, but not the same mushrooms put back" {
  var game = on_the_brink(:stone, temper: each(:plain, Temper.wily))
  _ = game.harvest.hide(:dry, :stone)
  game.jays[0].witness(:stone, :put_in(2))
  game.jays[0].move_to(:oak_east)
  run(edit game, [:visit(:stone, :dig_up)])
  expect game.jays.map(jay => jay.belief(:stone)) == [0, 0, 0]
  expect game.harvest.count(:hidden(:stone)) == 2
}

test "putting away changes nothing but where the carried mushrooms are" (seed: Seed) {
  set_time_limit(120s)
  var game = players.with_one_step_left(seed, each(Temper.all))
  dusk = at_dusk(game)
  game.advance()
  expect game == Game { ..dusk, harvest: game.harvest, last_batches: game.last_batches }
  expect game.last_batches.sum(batch => batch.count) == dusk.harvest.count_dry(:carried)
}
