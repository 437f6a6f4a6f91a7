// The rules of a wily autumn, played out in autumn 1.
import random
import ./errand { Errand, Event }
import ./game { Game }
import ./jay { Jay, Name, Temper }
import ./plan { finished }
import ./players
import ./recording { Seed }
import ./winter { days_of_food }
import ./wood { Cache }

fn wily() -> Game { Game(1, temper: :wily) }

fn run(edit game: Game, errands: [Errand]) {
  for errand in errands { game.send(errand) }
  game = finished(game)
}

fn wait_until(edit game: Game, step: Int) { run(edit game, List.filled(step - game.step, :wait)) }

fn dry_two(edit game: Game) {
  run(edit game, [:pick(:moss), :tend(:treetop)])
  wait_until(edit game, 40)
  run(edit game, [:tend(:treetop)])
}

fn pip(game: Game) -> Jay { game.jays[0] }

fn tails(game: Game) -> List<Name> {
  game.jays.filter(jay => jay.is_tailing()).map(jay => jay.name)
}

// The step of each visit to a hiding place, and who saw it.
fn sightings(game: Game) -> List<(Int, List<Name>)> {
  game.diary.filter_map(it => if it.event is :visited(_, _, _, seen_by) {
    some((it.step, seen_by))
  } else {
    none
  })
}

fn searches(game: Game) -> List<(Int, Event)> {
  game.diary.filter(it => it.event is :searched(_, _, _)).map(it => (it.step, it.event))
}

test "a jay that expects nothing tails the squirrel, until a pretense sends it to its perch" {
  var game = wily(), plain = Game(1)
  expect tails(game) == [:pip] and tails(plain).is_empty()
  twice = List.filled(2, Errand.visit(:stone, :pretend))
  run(edit game, twice)
  run(edit plain, twice)
  expect sightings(game) == [(3, [:pip]), (4, [])] and sightings(plain) == [(3, []), (4, [])]
  expect tails(game).is_empty() and pip(game).belief(:stone) == 3
  expect pip(game).perch == pip(plain).perch
}

test "a tail sees what's hidden out of sight of its perch" {
  temper = each(:plain, Temper.wily)
  var game = Game(1, temper: temper)
  dry_two(edit game)
  wait_until(edit game, 50)
  run(edit game, [:visit(:stone, :hide(:dry))])
  wait_until(edit game, 300)
  if temper == :wily {
    expect sightings(game) == [(58, [:pip])]
      and searches(game) == [(116, :searched(:pip, :stone, 2))]
  } else {
    expect sightings(game) == [(58, [])] and days_of_food(game.harvest) == 10
  }
}

test "a tail sees nothing in the rain" {
  var game = Game(1, temper: each(:plain, Temper.wily))
  dry_two(edit game)
  run(edit game, [:visit(:stump, :hide(:dry))])
  expect sightings(game) == [(51, [])] and game.is_raining() and tails(game).is_empty()
}

test "a jay tails again as soon as it sees its last count dug up" {
  var game = wily()
  dry_two(edit game)
  wait_until(edit game, 53)
  run(edit game, [:visit(:nest, :hide(:dry))])
  expect tails(game).is_empty() and pip(game).belief(:nest) == 2
  run(edit game, [:visit(:nest, :dig_up)])
  expect tails(game) == [:pip]
}

test "both kinds of a number have the same showers, sprouting and perches" (seed: Seed) {
  set_time_limit(120s)
  var game = Game(seed, temper: :wily), plain = Game(seed), rng = random.new(seed)
  expect game.weather == plain.weather
  while not game.is_over() {
    // Only the jays' behavior differs, for as long as the squirrel hides nothing that's real.
    errand = match players.whim(game, edit rng) {
      :visit(cache, _) => Errand.visit(cache, :pretend)
      other => other
    }

    run(edit game, [errand])
    run(edit plain, [errand])
    expect game.patches == plain.patches
    expect game.jays.map(jay => jay.perch) == plain.jays.map(jay => jay.perch)
  }
}
