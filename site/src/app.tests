import test_tabs { BrowserTab, css, wait }
import ./steps { finish_errands, open_game, open_with_two_dry, pass_steps, paws, run }

with test_tabs

fn is_squirrel_at(tab: BrowserTab, place: Str) -> Bool {
  (tab.attribute(css("#squirrel"), "style") else "").contains(place)
}

test "mushrooms go from the ground to the paws, and from there to a twig" {
  tab = open_game()
  expect tab.attribute("Pick in the moss", "data-tip") == "Pick 2 · 2 steps"
  expect tab.count(css("[data-patch=moss] .sprout")) == 2
  run(tab, ["Pick in the moss"])
  expect paws(tab) == ["damp", "damp"] and tab.count(css("[data-patch=moss] .sprout")) == 0
  expect tab.attribute("Treetop", "data-tip") == "Hang 2 · 7 steps (never shaded)"
  run(tab, ["Treetop"])
  expect paws(tab).is_empty() and tab.count(css("[data-twig=treetop] .sprout")) == 2
  expect is_squirrel_at(tab, "622px, 116px")
}

test "a twig shows how dry each mushroom is, and gives back only the dry ones" {
  tab = open_game()
  run(tab, ["Pick in the clover", "Treetop"])
  pass_steps(tab, 8)

  // The chanterelle has had its 9 steps, and the agaric 9 of its 13, on a bar that's 22 long.
  expect tab.count(css(".ready")) == 1 and tab.attribute(css(".dried"), "width") == "15"
  expect tab.texts(css("#twig-treetop")) == ["Sunny, 1 dry, 1 damp"]
  run(tab, ["Treetop"])
  expect paws(tab) == ["dry"]
}

test "a click that would do nothing says why, and the squirrel stays put" {
  tab = open_game()
  tab.click("Treetop")
  expect tab.is_visible("You have no damp mushrooms.") and tab.is_disabled("Stop")
}

test "clicks queue up in order, and a double click counts once" {
  tab = open_game()
  tab.double_click("Pick in the ferns")
  tab.click("Birch Twig")
  expect tab.texts(css(".turn")) == ["1", "2"]
  finish_errands(tab)
  expect tab.texts(css("#twig-birch")) == ["Sunny, 0 dry, 2 damp"]
}

test "Stop calls off the errands partway" {
  tab = open_game()
  tab.click("Pick in the ferns")
  wait(300ms)
  tab.click("Stop")
  wait(5s)
  expect is_squirrel_at(tab, "286px, 590px") and paws(tab).is_empty()
}

test "pointing at a place shows the way there" {
  tab = open_game()
  tab.hover("Pick in the ferns")
  expect tab.attribute(css(".route polyline"), "points") == "500,572 392,620 286,590 178,618"
}
