test "a raider flies straight to its target, even if its perch changes on the way" {
  var jay = Jay(:pip, :oak_east)
  jay.settle(false)
  jay.witness(:stone, :put_in(1))
  expect position(jay) == (398, 438)
  jay.begin_raid()
  jay.move_to(:pine_top)
  for _ in 0..3 { _ = jay.fly() }
  expect position(jay) == (342, 514)
  for _ in 0..4 { _ = jay.fly() }
  expect position(jay) == (286, 590)
}

// The Stump is almost straight below this perch, so the beam ends 26 to each side of (70, 584).
expect beam(:birch_low, :stump) == "M74 363 L44 584 A1 1 0 0 0 96 584Z"
