// Where things lie in the window, and fingers and mice that go to an exact point.
import test_tabs { BoundingBox, BrowserTab, css }

// A point in the window. `tap` and `click` find their way around whatever covers a target, which a
// player's finger doesn't.
pub data Point { x: F64, y: F64 }

pub fn middle(box: BoundingBox) -> Point {
  Point { x: box.x + box.width / 2.0, y: box.y + box.height / 2.0 }
}

pub fn is_inside(inner: BoundingBox, outer: BoundingBox) -> Bool {
  outer.x <= inner.x
    and inner.x + inner.width <= outer.x + outer.width
    and outer.y <= inner.y
    and inner.y + inner.height <= outer.y + outer.height
}

pub fn tap_at(tab: BrowserTab, point: Point) {
  page = tab.bounding_box(css("html"))
  tab.finger_down(css("html"), point.x - page.x, point.y - page.y)
  tab.finger_up()
}

pub fn move_mouse(tab: BrowserTab, point: Point) {
  page = tab.bounding_box(css("html"))
  tab.point_at(css("html"), point.x - page.x, point.y - page.y)
}
