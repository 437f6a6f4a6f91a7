// Notices and tooltips lie over the game. These need layout, so they run in Chromium.
import test_tabs { BoundingBox, BrowserTab, css, role, wait }
import ./testing/games { at_step, start }
import ./testing/pointer { Point, is_inside, middle, move_mouse, tap_at }
import ./testing/tabs { finish_errands, open_game, open_phone, open_saved, paws, run }

with test_tabs

fn time_buttons(tab: BrowserTab) -> List<BoundingBox> {
  ["Wait 1", "Wait 5", "Stop"].map(label => tab.bounding_box(label))
}

test "on a short phone, a refusal leaves Wait in view, and a tap there waits" {
  (width, height) = each((390, 664), (360, 640))
  tab = open_phone("/?autumn=1", width, height)
  run(tab, ["Pick in the moss", "Treetop"])
  tab.tap("Treetop")
  wait(1s)
  notice = tab.bounding_box(css(".toast", showing: "These need more sun."))
  expect time_buttons(tab).all(button => not button.overlaps(notice))
  tap_at(tab, middle(tab.bounding_box("Wait 5")))
  finish_errands(tab)
  expect tab.is_visible("Shower in 33 steps")
}

test "on a short phone, Stop stops the squirrel just after a refusal" {
  tab = open_phone("/?autumn=1", 390, 664)
  run(tab, ["Pick in the moss"])
  wait(1s)
  tab.tap("Treetop")
  tab.tap("Treetop")
  wait(600ms)
  expect tab.count(css(".toast")) == 1 and tab.is_visible("Shower in 42 steps")
  tap_at(tab, middle(tab.bounding_box("Stop")))
  wait(3s)
  expect tab.is_visible("Shower in 42 steps") and paws(tab) == ["damp", "damp"]
}

test "on a short phone, a tap on Wait waits after the game couldn't be saved" {
  tab = open_phone("/?autumn=1", 390, 664)
  tab.set_storage_full(true)
  run(tab, ["Pick in the moss"])
  expect tab.screen().contains("couldn't be saved")
  tap_at(tab, middle(tab.bounding_box("Wait 5")))
  finish_errands(tab)
  expect tab.is_visible("Shower in 40 steps")
}

// Phones both ways up, short windows on each side of where the layout changes, and large screens.
const windows = [
  (360, 640), (390, 664), (640, 360), (895, 400), (896, 400), (1280, 720), (1920, 950),
]

// A refusal and a button are together taller than this, so one can't skip past the other. Returns
// false if the page was already at its end.
fn scroll_a_little(tab: BrowserTab) -> Bool {
  top = tab.bounding_box(css("html")).y
  tab.scroll_by(css("html"), 0.0, 60.0)
  tab.bounding_box(css("html")).y < top
}

test "wherever the page is scrolled, refusals are in view, clear of Wait and Stop, and take no press" {
  set_time_limit(240s)

  // Every errand is too late, which is the longest refusal.
  tab = open_saved(at_step(start(:plain), 299))
  (width, height) = each(windows)
  tab.resize(width, height)
  window = BoundingBox { x: 0.0, y: 0.0, width: F64(width), height: F64(height) }
  for _ in 0..2 { tab.press_in("Treetop", "enter") }
  loop {
    tab.press("enter")
    wait(300ms)
    buttons = time_buttons(tab)
    for notice in tab.bounding_boxes(css(".toast")) {
      expect is_inside(notice, window) and buttons.all(button => not button.overlaps(notice))
      move_mouse(tab, middle(notice))
      expect tab.count(css(".toasts:hover")) == 0
    }

    if not scroll_a_little(tab) { break }
  }
}

// This notice has a button of its own, so it can't let presses through.
test "the notice that the game couldn't be saved lies over no control, and over no refusal" {
  set_time_limit(240s)
  tab = open_game()
  (width, height) = each(windows)
  tab.resize(width, height)
  tab.set_storage_full(true)
  tab.press("1")
  tab.press_in("Treetop", "enter")
  loop {
    tab.press("enter")
    wait(300ms)
    (notice, refusals) = (tab.bounding_box(css("#notices")), tab.bounding_boxes(css(".toast")))
    controls = tab.bounding_boxes(css("header button, .autumn button"))
    expect (controls + refusals).all(it => not it.overlaps(notice))
    expect time_buttons(tab).all(button => refusals.all(it => not it.overlaps(button)))
    if not scroll_a_little(tab) { break }
  }

  tab.click(css("#notices button"))
  expect not tab.screen().contains("couldn't be saved")
}

test "a twig's tooltip gives way to the bough above it, which takes the click" {
  set_time_limit(120s)
  (twig, bough, tip) = each(
    ("Birch Twig", "Morning Bough", "Hang 2, in 6 steps. Shade comes in 40 steps."),
    ("Pine Twig", "Evening Bough", "Hang 2, in 6 steps. Shaded for 16 steps."),
  )
  (width, height) = each((1280, 720), (1366, 650))
  tab = open_game()
  tab.resize(width, height)
  run(tab, ["Pick in the moss"])
  label = middle(tab.bounding_box(css("[aria-label='{bough}'] .tag")))
  from = Point { x: label.x, y: middle(tab.bounding_box(twig)).y }
  move_mouse(tab, from)
  wait(1s)
  expect tab.texts(role(:tooltip)) == [tab.attribute(twig, "data-tip") else ""]
  for tenth in 1..=10 {
    move_mouse(tab, Point { x: label.x, y: from.y + (label.y - from.y) * F64(tenth) / 10.0 })
  }

  wait(1s)
  expect tab.texts(role(:tooltip)) == [tip]
  tab.pointer_down()
  tab.pointer_up()
  finish_errands(tab)
  expect tab.is_visible("You hung 2 on the {bough}.") and tab.is_visible("Shower in 39 steps")
}

test "no tooltip holds the pointer, so the one that shows is for whatever a click would reach" {
  set_time_limit(120s)
  tab = open_game()
  (width, height) = each((390, 664), (1280, 720))
  tab.resize(width, height)
  run(tab, ["Pick in the moss"])
  for button in tab.bounding_boxes(css("[data-tip]")) {
    move_mouse(tab, middle(button))
    wait(1s)
    move_mouse(tab, middle(tab.bounding_box(role(:tooltip))))
    wait(1s)
    expect tab.count(css(".floating-panel:hover")) == 0
    pointed_at = css("[data-tip]:hover")
    tip = if tab.count(pointed_at) > 0 { tab.attribute(pointed_at, "data-tip") } else { none }
    expect tab.texts(role(:tooltip)).first() == tip
  }
}
