// The rules of a wily autumn, played out in autumn 1.
import random
import ./diary { Entry, Visit }
import ./errand { Errand }
import ./game { Game }
import ./helpers { dry_two, fooled_by_winter, run, searches, wait_until }
import ./jay { Jay, Name, Temper }
import ./players
import ./recording { Seed }
import ./winter { days_of_food }
import ./wood { Cache }

fn wily() -> Game { Game(1, temper: :wily) }

fn pip(game: Game) -> Jay { game.jays[0] }

fn tails(game: Game) -> List<Name> {
  game.jays.filter(jay => jay.is_tailing()).map(jay => jay.name)
}

// The step of each visit to a hiding place, and who saw it.
fn sightings(game: Game) -> List<(Int, List<Name>)> {
  game.diary.filter_map(it => if it.event is :visited(visit) {
    some((it.step, visit.witnesses))
  } else {
    none
  })
}

test "a jay that expects nothing tails the squirrel, until a pretense sends it to its perch" {
  var game = wily(), plain = Game(1)
  expect tails(game) == [:pip] and tails(plain).is_empty()
  twice = List.filled(2, Errand.visit(:stone, :pretend))
  run(edit game, twice)
  run(edit plain, twice)
  expect sightings(game) == [(3, [:pip]), (4, [])] and sightings(plain) == [(3, []), (4, [])]
  expect tails(game).is_empty() and pip(game).belief(:stone) == 3
  expect pip(game).perch == pip(plain).perch
}

test "a tail sees what's hidden out of sight of its perch" {
  temper = each(:plain, Temper.wily)
  var game = Game(1, temper: temper)
  dry_two(edit game)
  wait_until(edit game, 50)
  run(edit game, [:visit(:stone, :hide(:dry))])
  wait_until(edit game, 300)
  if temper == :wily {
    expect sightings(game) == [(58, [:pip])]
      and searches(game) == [(116, :searched(:pip, :stone, 2))]
  } else {
    expect sightings(game) == [(58, [])] and days_of_food(game.harvest) == 10
  }
}

test "a tail sees nothing in the rain" {
  var game = Game(1, temper: each(:plain, Temper.wily))
  dry_two(edit game)
  run(edit game, [:visit(:stump, :hide(:dry))])
  expect sightings(game) == [(51, [])] and game.is_raining() and tails(game).is_empty()
}

test "a jay tails again as soon as it sees its last count dug up" {
  var game = wily()
  dry_two(edit game)
  wait_until(edit game, 53)
  run(edit game, [:visit(:nest, :hide(:dry))])
  expect tails(game).is_empty() and pip(game).belief(:nest) == 2
  run(edit game, [:visit(:nest, :dig_up)])
  expect tails(game) == [:pip]
}

test "both kinds of a number have the same showers, sprouting and perches" (seed: Seed) {
  set_time_limit(120s)
  var game = Game(seed, temper: :wily), plain = Game(seed), rng = random.new(seed)
  expect game.weather == plain.weather
  while not game.is_over() {
    // Only the jays' behavior differs, for as long as the squirrel hides nothing that's real.
    errand = match players.whim(game, edit rng) {
      :visit(cache, _) => Errand.visit(cache, :pretend)
      other => other
    }

    run(edit game, [errand])
    run(edit plain, [errand])
    expect game.patches == plain.patches
    expect game.jays.map(jay => jay.perch) == plain.jays.map(jay => jay.perch)
  }
}

// The places that Pip, Madge and Old Gall doubt.
fn doubts(game: Game) -> List<List<Cache>> { game.jays.map(jay => jay.doubted_places()) }

test "a fooled jay doubts the place and tails again, and a pretense there no longer works" {
  var game = wily()
  run(edit game, List.filled(2, Errand.visit(:stone, :pretend)))
  wait_until(edit game, 55)
  expect doubts(game) == [[], [], []] and tails(game).is_empty()
  wait_until(edit game, 56)
  expect doubts(game) == [[:stone], [], []] and tails(game) == [:pip]
  run(edit game, [:visit(:stone, :pretend)])
  doubted = Visit { cache: :stone, deed: :pretend, count: 3, witnesses: [:pip], doubters: [:pip] }
  expect game.diary.last()?.event == :visited(doubted)
  expect pip(game).belief(:stone) == 0 and tails(game) == [:pip]
  expect fooled_by_winter(edit game) == [1, 0, 0]
  expect searches(game) == [(56, :searched(:pip, :stone, 0))]
}

// Pretends at the Hollow, dries two, and sets off at the given step to hide them there.
fn cry_wolf(temper: Temper, step: Int) -> Game {
  var game = Game(1, temper: temper)
  run(edit game, [:visit(:hollow, :pretend)])
  dry_two(edit game)
  wait_until(edit game, step)
  run(edit game, [:visit(:hollow, :hide(:dry))])
  game
}

test "real food can be hidden under the beak of a jay that doubts the place" {
  var game = cry_wolf(:wily, 55), plain = cry_wolf(:plain, 55)
  expect game.step == 60 and sightings(game).last() == (60, [:pip])
  expect fooled_by_winter(edit game) == [1, 0, 0] and days_of_food(game.harvest) == 10
  expect doubts(game) == [[:hollow], [], []]
  expect fooled_by_winter(edit plain) == [1, 0, 0] and doubts(plain) == [[], [], []]
  expect searches(plain).last() == (116, :searched(:pip, :hollow, 2))
}

test "one jay's doubt doesn't stop another from believing" {
  var game = cry_wolf(:wily, 72)
  wait_until(edit game, 300)
  expect searches(game) == [(56, :searched(:pip, :hollow, 0)), (86, :searched(:madge, :hollow, 2))]
}

test "a dig that the jay sees ends its doubt, and it believes the next burial" {
  var game = cry_wolf(:wily, 55)
  run(edit game, [:visit(:hollow, :dig_up)])
  expect doubts(game) == [[], [], []] and tails(game) == [:pip, :madge]
  run(edit game, [:visit(:hollow, :hide(:dry))])
  expect game.jays.map(jay => jay.belief(:hollow)) == [2, 2, 0]
  expect fooled_by_winter(edit game) == [1, 0, 0] and doubts(game) == [[], [], []]
  expect searches(game)[1..]
    == [(86, :searched(:madge, :hollow, 2)), (116, :searched(:pip, :hollow, 0))]
}

test "a dig in the rain ends no doubt" {
  var game = cry_wolf(:wily, 55)
  wait_until(edit game, 93)
  run(edit game, [:visit(:hollow, :dig_up)])
  expect game.harvest.count(:carried) == 2
  wait_until(edit game, 300)
  expect doubts(game) == [[:hollow], [], []]
}

test "a dig that brings nothing up ends no doubt" {
  var game = wily()
  run(edit game, [:visit(:hollow, :pretend)])
  wait_until(edit game, 56)
  run(edit game, [:visit(:hollow, :dig_up)])
  expect tails(game) == [:pip] and doubts(game) == [[:hollow], [], []]
}

test "a damp store causes no doubt" {
  var game = wily()
  run(edit game, [:pick(:clover), :visit(:leaves, :hide(:damp))])
  wait_until(edit game, 56)
  expect searches(game) == [(56, :searched(:pip, :leaves, 0))] and doubts(game) == [[], [], []]
}

test "a dig that the jay missed makes it doubt the place" {
  var game = wily()
  dry_two(edit game)
  run(edit game, [:visit(:hollow, :hide(:dry))])
  wait_until(edit game, 47)
  run(edit game, [:visit(:hollow, :dig_up)])
  wait_until(edit game, 56)
  expect game.diary.last() == Entry { step: 56, event: :began_doubting(:pip, :hollow) }
  expect doubts(game) == [[:hollow], [], []]
}

test "each jay has its own doubts, and can have several" {
  var game = wily()
  wait_until(edit game, 120)
  run(edit game, [:visit(:nest, :pretend), :visit(:hollow, :pretend)])
  expect sightings(game).map(it => it.1) == [[:pip, :madge, :gall], [:gall]]
  wait_until(edit game, 176)
  expect tails(game) == Name.all and doubts(game) == [[:nest], [:nest], [:hollow, :nest]]
  expect fooled_by_winter(edit game) == [1, 1, 2]
  expect searches(game) == [
    (146, :searched(:madge, :nest, 0)),
    (160, :searched(:gall, :nest, 0)),
    (168, :searched(:gall, :hollow, 0)),
    (176, :searched(:pip, :nest, 0)),
  ]
}
