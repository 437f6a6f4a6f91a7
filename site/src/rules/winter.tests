import ./players { Style }

expect [39, 40, 79, 80, 99, 100].map(fate) == [:bare, :lean, :lean, :fed, :fed, :feasting]

// The Log has a bolete and a chanterelle that are dry, and an agaric that isn't. Pip has stolen one
// agaric, and another is being carried.
fn pantry() -> Harvest {
  var harvest = Harvest()
  _ = harvest.pick(:bolete) and harvest.pick(:chanterelle)
  _ = harvest.tend(:birch)
  _ = harvest.pick(:agaric)
  _ = harvest.tend(:pine)
  for _ in 0..18 { harvest.shine([:birch, :pine]) }
  _ = harvest.tend(:pine)
  _ = harvest.hide(:dry, :nest)
  _ = harvest.steal(:pip, :nest)
  _ = harvest.tend(:birch)
  _ = harvest.hide(:dry, :log)
  _ = harvest.pick(:agaric)
  _ = harvest.hide(:damp, :log)
  _ = harvest.pick(:agaric)
  harvest
}

expect days_of_food(pantry()) == 7
expect Name.all.map(name => stolen_by(pantry(), name)) == [1, 0, 0]

test "a map is wrong where the jay was fooled, and where it never looked" {
  var jay = Jay(:pip, :oak_east)
  jay.settle(false)
  jay.witness(:stump, :put_in(3))
  expect map_of(jay, pantry()).filter(mark => mark.is_wrong()) == [
    Mark { cache: :stump, believed: 3, actual: 0, is_doubted: false },
    Mark { cache: :log, believed: 0, actual: 2, is_doubted: false },
  ]
}

fn average_days(style: Style) -> Int {
  List.filled_by(6, i => days_of_food(players.play(i + 1, style).harvest)).sum() / 6
}

test "ignoring the jays leaves the pantry bare, while stealth and bluffing both pay" {
  careless = average_days(:careless)
  expect fate(careless) == :bare
  expect average_days(:wary) > 2 * careless and average_days(:sly) > 2 * careless
}

test "the winter can be got through" {
  expect [1, 2, 3, 4].any(seed => days_of_food(players.play(seed, :wary).harvest) >= winter_days)
}
