import ./errand { Entry, Errand, Event }
import ./helpers { dry_two, fooled_by_winter, run, searches, wait_until }
import ./players { Style }

expect [39, 40, 79, 80, 99, 100].map(fate) == [:bare, :lean, :lean, :fed, :fed, :feasting]

// The Log has a bolete and a chanterelle that are dry, and an agaric that isn't. Pip has stolen one
// agaric, and another is being carried.
fn pantry() -> Harvest {
  var harvest = Harvest()
  _ = harvest.pick(:bolete) and harvest.pick(:chanterelle)
  _ = harvest.tend(:birch)
  _ = harvest.pick(:agaric)
  _ = harvest.tend(:pine)
  for _ in 0..18 { harvest.shine([:birch, :pine]) }
  _ = harvest.tend(:pine)
  _ = harvest.hide(:dry, :nest)
  _ = harvest.steal(:pip, :nest)
  _ = harvest.tend(:birch)
  _ = harvest.hide(:dry, :log)
  _ = harvest.pick(:agaric)
  _ = harvest.hide(:damp, :log)
  _ = harvest.pick(:agaric)
  harvest
}

expect days_of_food(pantry()) == 7
expect Name.all.map(name => stolen_by(pantry(), name)) == [1, 0, 0]

test "a map is wrong where the jay was fooled, and where it never looked" {
  var jay = Jay(:pip, :oak_east)
  jay.settle(false)
  jay.witness(:stump, :put_in(3))
  expect map_of(jay, pantry()).filter(mark => mark.is_wrong()) == [
    Mark { cache: :stump, believed: 3, actual: 0, is_doubted: false },
    Mark { cache: :log, believed: 0, actual: 2, is_doubted: false },
  ]
}

fn average_days(style: Style) -> Int {
  List.filled_by(6, i => days_of_food(players.play(i + 1, style).harvest)).sum() / 6
}

test "ignoring the jays leaves the pantry bare, while stealth and bluffing both pay" {
  careless = average_days(:careless)
  expect fate(careless) == :bare
  expect average_days(:wary) > 2 * careless and average_days(:sly) > 2 * careless
}

test "the winter can be got through" {
  expect [1, 2, 3, 4].any(seed => days_of_food(players.play(seed, :wary).harvest) >= winter_days)
}

// The tricks below are played in autumn 1.
test "a damp store fools no jay" {
  var game = Game(1)
  run(edit game, [:pick(:clover), :visit(:leaves, :hide(:damp))])
  expect fooled_by_winter(edit game) == [0, 0, 0]
  expect searches(game) == [(56, :searched(:pip, :leaves, 0))]
}

test "a jay that a rival beat isn't fooled, even where it once fell for a pretense" {
  pretends = each(true, false)
  var game = Game(1)
  if pretends { run(edit game, [:visit(:hollow, :pretend)]) }
  dry_two(edit game)
  wait_until(edit game, 72)
  run(edit game, [:visit(:hollow, :hide(:dry))])
  expect fooled_by_winter(edit game) == [Int(pretends), 0, 0]
  expect searches(game)[Int(pretends)..]
    == [(86, :searched(:madge, :hollow, 2)), (116, :searched(:pip, :hollow, 0))]
}

test "digging up a store in the rain fools the jay that saw it hidden" {
  var game = Game(1)
  dry_two(edit game)
  run(edit game, [:visit(:hollow, :hide(:dry))])
  wait_until(edit game, 47)
  run(edit game, [:visit(:hollow, :dig_up)])
  expect fooled_by_winter(edit game) == [1, 0, 0]
  expect searches(game) == [(56, :searched(:pip, :hollow, 0))]
}

fn misleads_pip(events: [Event]) -> Bool {
  is_misled(:pip, :log, events.map(event => Entry { step: 0, event }))
}

test "a trick lasts until the jay's count for that place is back to zero" {
  hide = Event.visited(:log, :hide(:dry), 2, [:pip], [])
  pretend = Event.visited(:log, :pretend, 3, [:pip], [])
  sneak_out = Event.visited(:log, :dig_up, 2, [:madge], [])
  expect misleads_pip([hide, sneak_out, hide])
  expect misleads_pip([pretend, :visited(:log, :dig_up, 2, [:pip], [])])
  expect misleads_pip([pretend, :searched(:madge, :log, 2), :searched(:pip, :nest, 0)])
  expect not misleads_pip([pretend, :visited(:log, :dig_up, 4, [:pip], []), hide])
  expect not misleads_pip([pretend, :searched(:pip, :log, 2), hide])
  expect not misleads_pip([sneak_out, hide])
  expect not misleads_pip([hide, :visited(:log, :pretend, 3, [:madge], [])])
}

test "a pretense that a jay didn't believe has no part in fooling it" {
  doubted: List<Event> = [
    :visited(:log, :pretend, 3, [:pip, :madge], [:pip]),
    :visited(:log, :hide(:dry), 2, [:pip], [:pip]),
    :visited(:log, :dig_up, 2, [:pip], [:pip]),
    :visited(:log, :hide(:dry), 2, [:pip], []),
  ]
  expect not misleads_pip(doubted)
  expect misleads_pip([:visited(:log, :pretend, 3, [:pip, :madge], [:madge])])
}

test "each of Old Gall's tries can be fooled" {
  var game = Game(1)
  wait_until(edit game, 120)
  run(edit game, [:visit(:nest, :pretend), :visit(:hollow, :pretend)])
  expect fooled_by_winter(edit game) == [1, 0, 2]
  expect searches(game) == [
    (160, :searched(:gall, :nest, 0)),
    (168, :searched(:gall, :hollow, 0)),
    (176, :searched(:pip, :nest, 0)),
  ]
}
