import ./harvest { Tally }
import ./wood { Patch }

fn run(edit game: Game, errands: [Errand]) {
  for errand in errands { game.send(errand) }
  game.finish_errands()
}

fn wait_until(edit game: Game, step: Int) {
  while game.step < step { run(edit game, [:wait]) }
}

fn with_showers(showers: List<Int>) -> Game {
  var game = Game(1)
  game.weather = Weather { showers }
  game
}

// At step 29, the squirrel is on the Treetop with two dry mushrooms.
fn with_two_dry(showers: List<Int>) -> Game {
  var game = with_showers(showers)
  run(edit game, [:pick(:moss), :tend(:treetop)])
  wait_until(edit game, 28)
  run(edit game, [:tend(:treetop)])
  game
}

test "time stands still until there's an errand, which takes its walk and one step more" {
  var game = Game(1)
  expect game.advance() is none and game.step == 0
  run(edit game, [:pick(:ferns)])
  expect game.squirrel == :ferns and game.patches.growing(:ferns).is_empty()
  expect game.diary == [Entry { step: 4, event: :picked(:ferns, 2) }]
}

test "a stopped squirrel stays where it had got to" {
  var game = Game(1)
  game.send(:pick(:ferns))
  _ = game.advance()
  game.stop()
  game.finish_errands()
  expect game.squirrel == :moss and game.step == 1
}

test "full paws leave the rest growing" {
  var game = Game(1)
  run(edit game, [:pick(:moss), :pick(:clover), :pick(:needles)])
  expect game.harvest.mushrooms.size == 4 and game.patches.growing(:needles).size >= 2
}

test "dry mushrooms keep until winter, which ends the game" {
  var game = with_two_dry([30])
  run(edit game, [:visit(:nest, :hide(:dry))])
  wait_until(edit game, 300)
  run(edit game, [:pick(:moss)])
  expect game.is_over() and game.step == 300
  expect game.harvest.tally() == Tally { carried: 0, hanging: 0, hidden: 2, stolen: 0, spoiled: 0 }
}

test "damp stores rot at nightfall, even those hidden on the very last step" {
  var game = Game(1)
  run(edit game, [:pick(:moss)])
  wait_until(edit game, 298)
  run(edit game, [:visit(:stone, :hide(:damp))])
  expect game.harvest.tally() == Tally { carried: 0, hanging: 0, hidden: 0, stolen: 0, spoiled: 2 }
  expect game.diary.last() == Entry { step: 300, event: :rotted(:stone, 2) }
}

test "a shower undoes the drying, and brings up mushrooms in every patch" {
  var game = with_showers([30])
  run(edit game, [:pick(:moss), :tend(:treetop)])
  wait_until(edit game, 30)
  expect game.harvest.count_dry(:hanging(:treetop)) == 2
  wait_until(edit game, 36)
  expect game.harvest.mushrooms.all(it => it.sun_needed == it.kind.drying_steps)
  expect game.diary.count(entry => entry.event == :soaked(2)) == 1
  expect Patch.all.all(patch => not game.patches.growing(patch).is_empty())
}
