// Where the labels lie in the picture. These need layout, so they run in Chromium.
import test_tabs { BoundingBox, BrowserTab, css, role }
import ../rules/wood { Cache }
import ../steps { choose, open_game, pass_steps, run }

with test_tabs

fn picture(tab: BrowserTab) -> BoundingBox { tab.bounding_box(role(:img, "An autumn wood")) }

fn is_inside(inner: BoundingBox, outer: BoundingBox) -> Bool {
  outer.x <= inner.x
    and inner.x + inner.width <= outer.x + outer.width
    and outer.y <= inner.y
    and inner.y + inner.height <= outer.y + outer.height
}

test "each hiding place shows its name, and the Stump's two counts are in the picture" {
  set_time_limit(120s)
  tab = open_game()
  tab.resize(each(390, 1280), 800)
  run(tab, ["Pick in the moss", "Treetop"])
  pass_steps(tab, 31)
  run(tab, ["Treetop"])
  choose(tab, "Stump", "Hide 2 dry")
  run(tab, ["Pick in the ferns"])
  choose(tab, "Stump", "Hide 3 damp, to rot tonight")
  expect tab.texts(css("#stock-stump b")) == ["2", "3 damp"]
  expect is_inside(tab.bounding_box(css(".tag[data-cache=stump]")), picture(tab))
  for cache in Cache.all { expect tab.is_visible(css(".place", text: cache.label)) }
}

test "on a phone, a twig shows its name while the coach is naming it" {
  set_time_limit(120s)
  tab = open_game()
  tab.resize(390, 800)
  name = css(".name", text: "Treetop")
  run(tab, ["Pick in the moss", "Treetop"])
  expect not tab.is_visible(name)
  pass_steps(tab, 18)
  expect tab.has_text(css("#coach"), "dry on the Treetop") and tab.is_visible(name)
  expect not tab.is_visible(css(".name", text: "Birch Twig"))
  run(tab, ["Treetop"])
  expect not tab.is_visible(name)
}
