fn picked(kinds: [Kind]) -> Harvest {
  var harvest = Harvest()
  for kind in kinds { _ = harvest.pick(kind) }
  harvest
}

fn shine_for(edit harvest: Harvest, twig: Twig, steps: Int) {
  for _ in 0..steps { harvest.shine([twig]) }
}

fn sun_needed(harvest: Harvest) -> List<Size> { harvest.mushrooms.map(it => it.sun_needed) }

expect picked([:bolete, :bolete, :bolete, :bolete, :agaric]).mushrooms.size == 4

test "a mushroom dries only on a twig that has the sun" {
  var harvest = picked([:chanterelle, :bolete])
  expect harvest.tend(:birch) == (2, 0)
  _ = harvest.pick(:agaric)
  shine_for(edit harvest, :pine, 10)
  expect sun_needed(harvest) == [9, 18, 13]
  shine_for(edit harvest, :birch, 10)
  expect sun_needed(harvest) == [0, 8, 13]
}

test "rain soaks what's hanging, even if it was dry, but not what's carried" {
  var harvest = picked([:chanterelle, :agaric])
  _ = harvest.tend(:birch)
  shine_for(edit harvest, :birch, 9)
  expect harvest.tend(:birch) == (0, 1)
  shine_for(edit harvest, :birch, 4)
  harvest.rain()
  expect sun_needed(harvest) == [0, 3]
  for _ in 0..5 { harvest.rain() }
  expect sun_needed(harvest) == [0, 13]
}

test "full paws can swap with a full twig" {
  var harvest = picked([:chanterelle, :chanterelle, :chanterelle, :bolete])
  _ = harvest.tend(:birch)
  shine_for(edit harvest, :birch, 9)
  for _ in 0..4 { _ = harvest.pick(:agaric) }
  expect harvest.tend(:birch) == (3, 3)
  expect harvest.count(:carried) == 4 and harvest.count(:hanging(:birch)) == 4
}

test "a mushroom that's one step short of dry rots, and leaves its dry neighbor alone" {
  var harvest = picked([:chanterelle, :agaric])
  harvest.mushrooms[0].sun_needed = 0
  harvest.mushrooms[1].sun_needed = 1
  expect harvest.hide(:dry, :log) == 1 and harvest.hide(:damp, :log) == 1
  harvest.rot()
  expect harvest.mushrooms.map(it => it.place) == [:hidden(:log), :spoiled]
}

test "a rotting mushroom can't be rescued or stolen" {
  var harvest = picked([:bolete])
  _ = harvest.hide(:damp, :log)
  expect harvest.dig_up(:log) == 0 and harvest.steal(:pip, :log) == 0
}

test "each of the five counts is its own" {
  var harvest = picked([:chanterelle, :chanterelle])
  _ = harvest.tend(:birch)
  shine_for(edit harvest, :birch, 9)
  _ = harvest.tend(:birch)
  _ = harvest.hide(:dry, :nest)
  _ = harvest.steal(:madge, :nest)
  for i in 0..8 {
    if i == 5 { harvest.rot() }
    _ = harvest.pick(:agaric)
    _ = harvest.hide(:damp, Cache.all[i % 2])
  }

  for i in 0..4 {
    _ = harvest.pick(:bolete)
    _ = harvest.tend(Twig.all[i])
  }

  _ = harvest.pick(:bolete)
  expect harvest.tally() == Tally { carried: 1, hanging: 4, hidden: 3, stolen: 2, spoiled: 5 }
}

type Chore = fill_paws(Kind) | tend | sunshine | rain | hide(Dryness) | dig_up | steal | rot

test "nothing overflows, and every pick stays in the tally" (chores: [Chore]) {
  var harvest = Harvest(), picks = 0
  for chore in chores {
    match chore {
      :fill_paws(kind) => while harvest.pick(kind) { picks += 1 }
      :tend => _ = harvest.tend(:birch)
      :sunshine => shine_for(edit harvest, :birch, 13)
      :rain => harvest.rain()
      :hide(dryness) => _ = harvest.hide(dryness, :log)
      :dig_up => _ = harvest.dig_up(:log)
      :steal => _ = harvest.steal(:pip, :log)
      :rot => harvest.rot()
    }

    tally = harvest.tally()
    expect tally.carried <= 4 and tally.hanging <= 4 and tally.hidden <= 6
    expect tally.carried + tally.hanging + tally.hidden + tally.stolen + tally.spoiled == picks
  }
}

// Every hiding place is full, but for the room that's given, and four dry mushrooms are carried.
fn nearly_full(room: [Cache]) -> Harvest {
  var harvest = picked([:chanterelle, :bolete, :agaric, :bolete])
  for cache in Cache.all {
    stored = Mushroom { kind: :agaric, place: :hidden(cache), sun_needed: 0 }
    harvest.mushrooms.grow_by(6 - room.count(it => it == cache), stored)
  }

  for edit mushroom in harvest.mushrooms { mushroom.sun_needed = 0 }
  harvest
}

test "the most filling are put away first, and any that fit nowhere stay carried" {
  (room, places): (List<Cache>, List<Place>) = each(
    ([], [:carried, :carried, :carried, :carried]),
    ([:stump], [:carried, :hidden(:stump), :carried, :carried]),
    ([:nest, :log, :log], [:carried, :hidden(:log), :hidden(:nest), :hidden(:log)]),
    (
      [:nest, :nest, :log, :stone],
      [:hidden(:nest), :hidden(:stone), :hidden(:nest), :hidden(:log)],
    ),
  )
  var harvest = nearly_full(room)
  harvest.put_away(:stump)
  expect harvest.mushrooms[..4].map(it => it.place) == places
  expect Cache.all.all(cache => harvest.count(:hidden(cache)) == 6)
}
