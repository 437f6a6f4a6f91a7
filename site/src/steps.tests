// What the page tests share.
import json
import test_tabs { BoundingBox, BrowserTab, css, open_blank_tab, open_tab, wait }
import ./rules/errand { Errand }
import ./rules/jay { Temper }
import ./rules/recording { Recording }

// In this autumn, the moss starts with two boletes, and the clover with a chanterelle and an
// agaric.
pub fn open_game() -> BrowserTab { open_tab("/?autumn=1") }

pub fn open_wily() -> BrowserTab { open_tab("/?autumn=1&jays=wily") }

pub fn open_phone(address: Str, width: Int, height: Int) -> BrowserTab {
  tab = open_blank_tab()
  tab.add_touch_screen()
  tab.resize(width, height)
  tab.visit(address)
  tab
}

pub fn open_saved(recording: Recording) -> BrowserTab {
  tab = open_tab("/?autumn={recording.seed}&jays={recording.temper.name}")
  tab.store(:tab, "game", json.encode(recording))
  tab.reload()
  tab
}

// A point in the window. `tap` and `click` find their way around whatever covers a target, which a
// player's finger doesn't.
pub data Point { x: F64, y: F64 }

pub fn middle(box: BoundingBox) -> Point {
  Point { x: box.x + box.width / 2.0, y: box.y + box.height / 2.0 }
}

pub fn tap_at(tab: BrowserTab, point: Point) {
  page = tab.bounding_box(css("html"))
  tab.finger_down(css("html"), point.x - page.x, point.y - page.y)
  tab.finger_up()
}

pub fn move_mouse(tab: BrowserTab, point: Point) {
  page = tab.bounding_box(css("html"))
  tab.point_at(css("html"), point.x - page.x, point.y - page.y)
}

pub fn is_inside(inner: BoundingBox, outer: BoundingBox) -> Bool {
  outer.x <= inner.x
    and inner.x + inner.width <= outer.x + outer.width
    and outer.y <= inner.y
    and inner.y + inner.height <= outer.y + outer.height
}

pub fn finish_errands(tab: BrowserTab) {
  while tab.is_visible("Stop") and not tab.is_disabled("Stop") { wait(1s) }
}

// Clicks each in turn, and lets the squirrel finish.
pub fn run(tab: BrowserTab, labels: [Str]) {
  for label in labels { tab.click(label) }
  finish_errands(tab)
}

pub fn pass_steps(tab: BrowserTab, count: Int) {
  for _ in 0..count / 5 { tab.click("Wait 5") }
  for _ in 0..count % 5 { tab.click("Wait 1") }
  finish_errands(tab)
}

// At step 28, the squirrel is on the Treetop with two dry boletes.
pub fn open_with_two_dry() -> BrowserTab {
  tab = open_game()
  run(tab, ["Pick in the moss", "Treetop"])
  pass_steps(tab, 18)
  run(tab, ["Treetop"])
  tab
}

pub fn paws(tab: BrowserTab) -> List<Text> { tab.texts(css("#paws .held")) }

pub fn choose(tab: BrowserTab, cache: Str, deed: Str) {
  tab.click(cache)
  tab.click(css(".deed", text: deed))
  finish_errands(tab)
}

// Autumn 1, as it's saved, for tests that start from the middle of one.
pub fn start(temper: Temper) -> Recording { Recording { seed: 1, temper } }

// The same game, once these errands have been run.
pub fn after(take recording: Recording, errands: [Errand]) -> Recording {
  var game = recording.replay()
  for errand in errands { game.send(errand) }
  while game.is_busy() {
    recording.steps.push(game.errands[0])
    game.advance()
  }

  recording
}

pub fn at_step(take recording: Recording, step: Int) -> Recording {
  recording.steps.grow_by(step - recording.steps.size, :wait)
  recording
}

// At step 41, the squirrel is on the Treetop with two dry boletes.
pub fn with_two_dry(recording: Recording) -> Recording {
  after(at_step(after(recording, [:pick(:moss), :tend(:treetop)]), 40), [:tend(:treetop)])
}

// The same, after a pretense at the Hollow that will fool Pip at step 56.
pub fn crying_wolf() -> Recording {
  with_two_dry(after(start(:wily), [:visit(:hollow, :pretend)]))
}

// At step 60, Pip has just seen them hidden there.
pub fn hidden_under_pips_beak() -> Recording {
  after(at_step(crying_wolf(), 55), [:visit(:hollow, :hide(:dry))])
}
