// The whole games here are played in autumn 1.
import ./game { Game }
import ./helpers { dry_two, fooled_by_winter, log_visit, run, searches, wait_until }

test "a damp store fools no jay" {
  var game = Game(1)
  run(edit game, [:pick(:clover), :visit(:leaves, :hide(:damp))])
  expect fooled_by_winter(edit game) == [0, 0, 0]
  expect searches(game) == [(56, :searched(:pip, :leaves, 0))]
}

test "a jay that a rival beat isn't fooled, even where it once fell for a pretense" {
  pretends = each(true, false)
  var game = Game(1)
  if pretends { run(edit game, [:visit(:hollow, :pretend)]) }
  dry_two(edit game)
  wait_until(edit game, 72)
  run(edit game, [:visit(:hollow, :hide(:dry))])
  expect fooled_by_winter(edit game) == [Int(pretends), 0, 0]
  expect searches(game)[Int(pretends)..]
    == [(86, :searched(:madge, :hollow, 2)), (116, :searched(:pip, :hollow, 0))]
}

test "digging up a store in the rain fools the jay that saw it hidden" {
  var game = Game(1)
  dry_two(edit game)
  run(edit game, [:visit(:hollow, :hide(:dry))])
  wait_until(edit game, 47)
  run(edit game, [:visit(:hollow, :dig_up)])
  expect fooled_by_winter(edit game) == [1, 0, 0]
  expect searches(game) == [(56, :searched(:pip, :hollow, 0))]
}

fn misleads_pip(events: [Event]) -> Bool {
  is_misled(:pip, :log, events.map(event => Entry { step: 0, event }))
}

test "a trick lasts until the jay's count for that place is back to zero" {
  hide = Event.visited(log_visit(:hide(:dry), 2, [:pip]))
  pretend = Event.visited(log_visit(:pretend, 3, [:pip]))
  sneak_out = Event.visited(log_visit(:dig_up, 2, [:madge]))
  expect misleads_pip([hide, sneak_out, hide])
  expect misleads_pip([pretend, :visited(log_visit(:dig_up, 2, [:pip]))])
  expect misleads_pip([pretend, :searched(:madge, :log, 2), :searched(:pip, :nest, 0)])
  expect not misleads_pip([pretend, :visited(log_visit(:dig_up, 4, [:pip])), hide])
  expect not misleads_pip([pretend, :searched(:pip, :log, 2), hide])
  expect not misleads_pip([sneak_out, hide])
  expect not misleads_pip([hide, :visited(log_visit(:pretend, 3, [:madge]))])
}

test "a pretense that a jay didn't believe has no part in fooling it" {
  doubted: List<Event> = [
    :visited(log_visit(:pretend, 3, [:pip, :madge], doubters: [:pip])),
    :visited(log_visit(:hide(:dry), 2, [:pip], doubters: [:pip])),
    :visited(log_visit(:dig_up, 2, [:pip], doubters: [:pip])),
    :visited(log_visit(:hide(:dry), 2, [:pip])),
  ]
  expect not misleads_pip(doubted)
  expect misleads_pip([:visited(log_visit(:pretend, 3, [:pip, :madge], doubters: [:madge]))])
}

test "each of Old Gall's tries can be fooled" {
  var game = Game(1)
  wait_until(edit game, 120)
  run(edit game, [:visit(:nest, :pretend), :visit(:hollow, :pretend)])
  expect fooled_by_winter(edit game) == [1, 0, 2]
  expect searches(game) == [
    (160, :searched(:gall, :nest, 0)),
    (168, :searched(:gall, :hollow, 0)),
    (176, :searched(:pip, :nest, 0)),
  ]
}
