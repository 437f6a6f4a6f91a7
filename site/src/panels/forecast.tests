import test_tabs { BrowserTab, css }
import ../testing/tabs { open_game, pass_steps, run }

with test_tabs

fn forecast(tab: BrowserTab) -> List<Text> { tab.texts(css("#day, #outlook")) }

test "the shower comes when it's forecast, soaks the twigs and shuts the jay's eyes" {
  tab = open_game()
  expect forecast(tab) == ["Day 1 of 5", "Shower in 47 steps"]
  expect tab.texts(css(".sunny")) == ["Birch Twig", "Morning Bough", "Treetop"]
  expect tab.count(css(".lit")) == 3
  run(tab, ["Pick in the moss", "Treetop"])
  pass_steps(tab, 37)
  expect forecast(tab) == ["Day 1 of 5", "Shower in 1 step"]
  expect tab.count(css(".ready")) == 2 and tab.count(css(".rainfall")) == 0
  pass_steps(tab, 2)
  expect forecast(tab) == ["Day 1 of 5", "Rain ends in 5 steps"]
  expect tab.count(css(".ready")) == 0 and tab.count(css(".rainfall")) == 1
  expect tab.count(css(".gaze path, .sunny, .lit")) == 0 and tab.is_visible("Pip is sheltering")
  pass_steps(tab, 12)
  expect forecast(tab) == ["Day 2 of 5", "Shower in 33 steps"]
}

test "the strip's marker reaches a shower as the rain begins" {
  set_time_limit(120s)
  tab = open_game()
  pass_steps(tab, 47)
  past = tab.bounding_box(css(".past"))
  shower = tab.bounding_box(css(".daylight + .shower"))
  expect past.width > 50.0 and (past.x + past.width - shower.x).abs() < 1.0
}
