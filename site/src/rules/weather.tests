const showery = Weather { showers: [10, 100] }

expect [9, 10, 15, 16].map(step => showery.is_raining(step)) == [false, true, true, false]

test "the outlook counts down to a shower, and then through it" {
  expect showery.outlook(7) == :rain_in(3)
  expect showery.outlook(10) == :rain_for(6)
  expect showery.outlook(15) == :rain_for(1)
  expect showery.outlook(16) == :rain_in(84)
  expect showery.outlook(106) == :clear
}

fn sunny_twigs(step: Int) -> List<Twig> { Twig.all.filter(twig => showery.is_sunny(twig, step)) }

test "the sun crosses the twigs from east to west each day, unless it's raining" {
  expect sunny_twigs(0) == [:birch, :east, :treetop]
  expect sunny_twigs(12).is_empty()
  expect sunny_twigs(28) == [:east, :treetop, :west]
  expect sunny_twigs(59) == [:treetop, :west, :pine]
  expect sunny_twigs(60) == sunny_twigs(0)
}

test "showers come in order, never overlap, and get more frequent" (seed: u32) {
  showers = Weather(seed).showers
  expect showers.map(day_of) == [0, 1, 2, 3, 3, 4, 4]
  expect showers[0] >= 40
  for i in 1..showers.size { expect showers[i - 1] + shower_steps < showers[i] }
}
