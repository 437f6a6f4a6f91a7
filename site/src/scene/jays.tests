import test_tabs { BrowserTab, css }
import ../testing/tabs { choose, open_wily, run }

test "a raider flies straight to its target, even if its perch changes on the way" {
  var jay = Jay(:pip, :oak_east)
  jay.settle(false)
  jay.witness(:stone, :put_in(1))
  expect position(jay) == (398, 438)
  jay.begin_raid()
  jay.move_to(:pine_top)
  for _ in 0..3 { _ = jay.fly() }
  expect position(jay) == (342, 514)
  for _ in 0..4 { _ = jay.fly() }
  expect position(jay) == (286, 590)
}

// The Stump is almost straight below this perch, so the beam ends 26 to each side of (70, 584).
expect beam(:birch_low, :stump) == "M74 363 L44 584 A1 1 0 0 0 96 584Z"

fn is_pip_at(tab: BrowserTab, place: Str) -> Bool {
  (tab.attribute(css("#jay-pip"), "style") else "").contains(place)
}

test "a tail follows the squirrel without beams, and has them again on its perch" with test_tabs {
  tab = open_wily()
  expect is_pip_at(tab, "428px, 538px") and tab.count(css(".gaze path")) == 0

  // The squirrel runs left, to (178, 618).
  run(tab, ["Pick in the ferns"])
  expect is_pip_at(tab, "250px, 584px")
  choose(tab, "Stone", "Pretend to bury 3")
  expect is_pip_at(tab, "792px, 186px") and tab.count(css(".gaze path")) == 5
}

test "the tails stay in the picture, wherever the squirrel is" (
  spot: Spot,
  faces_left: Bool,
  name: Name,
) {
  (x, y) = behind(spot, faces_left, name)
  expect 40 <= x <= frame.width - 40 and y - 60 >= frame.top
}

test "a click on a tail reaches whatever is behind it" with test_tabs {
  set_time_limit(120s)
  tab = open_wily()

  // Pip is now over the Stone.
  run(tab, ["Pick in the ferns"])
  (pip, stone) = (tab.bounding_box(css("#jay-pip")), tab.bounding_box("Stone"))
  (x, y) = (pip.x + pip.width * 0.6, pip.y + pip.height * 0.6)
  tab.point_at("Stone", x - stone.x, y - stone.y)
  tab.pointer_down()
  tab.pointer_up()
  expect tab.has_text(css(".contents"), "Stone")
}
