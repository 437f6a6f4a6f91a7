import random
import test_tabs { BrowserTab, css, wait }
import ../testing/tabs { open_game, paws }

with test_tabs

fn badge(tab: BrowserTab, button: Str) -> Text {
  tab.texts(css("[aria-label='{button}'] ~ .turn")).join("")
}

test "a wait takes no number from the errands behind it" {
  tab = open_game()
  for button in ["Wait 5", "Pick in the moss", "Pick in the clover"] { tab.click(button) }
  expect badge(tab, "Pick in the moss") == "1" and badge(tab, "Pick in the clover") == "2"
  while paws(tab).is_empty() { wait(100ms) }
  expect badge(tab, "Pick in the moss") == "" and badge(tab, "Pick in the clover") == "1"
}

// A pretense is never refused, so any of these queues can be lined up.
test "each place shows its first turn among the errands that have a place" {
  set_time_limit(120s)
  tab = open_game()
  var rng = random.new(each(0..8)), places = List<Cache>()

  // The squirrel is still on this wait when the badges are read.
  tab.click("Wait 5")
  for _ in 0..8 {
    if rng.below(3) == 0 {
      tab.click(if rng.below(2) == 0 { "Wait 1" } else { "Wait 5" })
    } else {
      cache = Cache.all[rng.below(Cache.all.size)]
      tab.click(cache.label)
      tab.click(css(".deed", text: "Pretend to bury 3"))
      places.push(cache)
    }
  }

  for cache in Cache.all {
    expect badge(tab, cache.label) == if places.find(cache) is some(i) { "{i + 1}" } else { "" }
  }
}
