// Notices and tooltips lie over the game. These need layout, so they run in Chromium.
import test_tabs { BoundingBox, BrowserTab, css, wait }
import ./steps { finish_errands, middle, open_phone, paws, run, tap_at }

with test_tabs

fn time_buttons(tab: BrowserTab) -> List<BoundingBox> {
  ["Wait 1", "Wait 5", "Stop"].map(label => tab.bounding_box(label))
}

test "on a short phone, a refusal leaves Wait in view, and a tap there waits" {
  (width, height) = each((390, 664), (360, 640))
  tab = open_phone("/?autumn=1", width, height)
  run(tab, ["Pick in the moss", "Treetop"])
  tab.tap("Treetop")
  wait(1s)
  notice = tab.bounding_box(css(".toast", showing: "These need more sun."))
  expect time_buttons(tab).all(button => not button.overlaps(notice))
  tap_at(tab, middle(tab.bounding_box("Wait 5")))
  finish_errands(tab)
  expect tab.is_visible("Shower in 33 steps")
}

test "on a short phone, Stop stops the squirrel just after a refusal" {
  tab = open_phone("/?autumn=1", 390, 664)
  run(tab, ["Pick in the moss"])
  wait(1s)
  tab.tap("Treetop")
  tab.tap("Treetop")
  wait(600ms)
  expect tab.count(css(".toast")) == 1 and tab.is_visible("Shower in 42 steps")
  tap_at(tab, middle(tab.bounding_box("Stop")))
  wait(3s)
  expect tab.is_visible("Shower in 42 steps") and paws(tab) == ["damp", "damp"]
}

test "on a short phone, a tap on Wait waits after the game couldn't be saved" {
  tab = open_phone("/?autumn=1", 390, 664)
  tab.set_storage_full(true)
  run(tab, ["Pick in the moss"])
  expect tab.screen().contains("couldn't be saved")
  tap_at(tab, middle(tab.bounding_box("Wait 5")))
  finish_errands(tab)
  expect tab.is_visible("Shower in 40 steps")
}
