import test_tabs { BrowserTab, css, role, wait }
import ./testing/tabs { finish_errands, open_game, open_wily, pass_steps, paws, run }

with test_tabs

fn is_squirrel_at(tab: BrowserTab, place: Str) -> Bool {
  (tab.attribute(css("#squirrel"), "style") else "").contains(place)
}

test "the first game in README.md plays as it's shown" {
  tab = open_game()
  run(tab, ["Pick in the moss"])
  expect tab.is_visible("You picked 2 in the moss.")
  run(tab, ["Treetop"])
  expect tab.is_visible("You hung 2 on the Treetop.")
  run(tab, ["Wait 5", "Wait 5", "Wait 5", "Wait 5"])
  expect tab.count(css(".ready")) == 2
  run(tab, ["Treetop"])
  expect tab.is_visible("You took 2 from the Treetop.")
  expect tab.count(css(".green[data-cache=nest]")) == 1
  tab.click("Old Nest")
  expect tab.texts(css(".choice", showing: "Hide")) == ["Hide 2 dry No jay will see."]
  run(tab, [css(".deed", text: "Hide 2 dry")])
  expect tab.is_visible("You hid 2 dry at the Old Nest. No jay saw.")
  expect tab.texts(css("#food")) == ["10 of 80 days"]
}

test "mushrooms go from the ground to the paws, and from there to a twig" {
  tab = open_game()
  expect tab.attribute("Pick in the moss", "data-tip") == "Pick 2, in 2 steps."
  expect tab.count(css("[data-patch=moss] .sprout")) == 2
  run(tab, ["Pick in the moss"])
  expect paws(tab) == ["damp", "damp"] and tab.count(css("[data-patch=moss] .sprout")) == 0
  expect tab.attribute("Treetop", "data-tip") == "Hang 2, in 7 steps. Never shaded."
  run(tab, ["Treetop"])
  expect paws(tab).is_empty() and tab.count(css("[data-twig=treetop] .sprout")) == 2
  expect is_squirrel_at(tab, "622px, 116px")
}

test "a twig shows how dry each mushroom is, and gives back only the dry ones" {
  tab = open_game()
  run(tab, ["Pick in the clover", "Treetop"])
  pass_steps(tab, 8)

  // The chanterelle has had its 9 steps, and the agaric 9 of its 13, on a bar that's 22 long.
  expect tab.count(css(".ready")) == 1 and tab.attribute(css(".dried"), "width") == "15"
  expect tab.texts(css("#twig-treetop")) == ["Sunny, 1 dry, 1 damp"]
  run(tab, ["Treetop"])
  expect paws(tab) == ["dry"]
}

test "clicks queue up in order, and a double click counts once" {
  tab = open_game()
  tab.double_click("Pick in the ferns")
  tab.click("Birch Twig")
  expect tab.texts(css(".turn")) == ["1", "2"]
  finish_errands(tab)
  expect tab.texts(css("#twig-birch")) == ["Sunny, 0 dry, 2 damp"]
}

test "Stop calls off the errands partway" {
  tab = open_game()
  tab.click("Pick in the ferns")
  wait(300ms)
  tab.click("Stop")
  wait(5s)
  expect is_squirrel_at(tab, "286px, 590px") and paws(tab).is_empty()
}

test "pointing at a place shows the way there" {
  tab = open_game()
  tab.hover("Pick in the ferns")
  expect tab.attribute(css(".route polyline"), "points") == "500,572 392,620 286,590 178,618"
}

test "the game can be played from the keyboard" {
  tab = open_game()
  tab.press_in("Pick in the moss", "enter")
  finish_errands(tab)
  tab.press_in("Stone", "enter")
  tab.press("end")
  tab.press("enter")
  finish_errands(tab)
  expect tab.texts(css("#stock-stone b")) == ["2 damp"]
  tab.press("5")
  tab.press("1")
  finish_errands(tab)
  expect tab.is_visible("Shower in 37 steps")
  tab.press("5")
  tab.press("s")
  wait(2s)
  expect tab.is_visible("Shower in 36 steps")
}

test "S does nothing while a menu is open, and the keys work again once it's closed" {
  tab = open_game()
  tab.press("5")
  tab.click("Log")
  tab.press("s")
  wait(2s)
  expect tab.is_visible(role(:menu)) and tab.is_visible("Shower in 42 steps")
  tab.press("escape")
  tab.press("?")
  expect tab.is_visible(role(:dialog, "How to play"))
}

test "the help gives each mushroom's figures, and the keys rest while it's open" {
  tab = open_game()
  tab.click("How to play")
  expect tab.texts(css(".kinds li:last-child span")) == ["dries in 18 steps", "5 days of food"]
  tab.press("5")
  tab.click("Back to the wood")
  expect not tab.is_visible(role(:dialog)) and tab.is_visible("Shower in 47 steps")
}

test "the help explains both of the wily rules" {
  tab = open_game()
  tab.click("How to play")
  expect tab.texts(css("#wily-rules strong")) == ["Tailing.", "Doubt."]
}

test "the help says what's put away when winter comes" {
  tab = open_game()
  tab.click("How to play")
  expect tab.has_text(css("#last-step"), "you put away what's dry in your paws at the nearest")
}

test "Old Gall is said to fly on from any empty place, tricked or not" {
  expect open_game().texts(css("#about-gall .intent"))
    == ["Raids at noon. If he finds nothing, he tries a second place."]
}

test "leaving a game asks first, and the old errands don't follow into the new one" {
  tab = open_game()
  run(tab, ["Pick in the moss"])
  tab.click("New autumn")
  tab.click("Plain autumn")
  tab.click("Cancel")
  expect paws(tab).size == 2
  tab.click("Treetop")
  tab.click("New autumn")
  tab.click("Plain autumn")
  tab.click("Leave it")
  wait(3s)
  expect paws(tab).is_empty() and tab.count(css(".beckoning")) == 4
}

test "a new autumn can be of either kind, and the page says when it's wily" {
  tab = open_game()
  expect tab.count(css(".wily")) == 0
  tab.click("New autumn")
  expect tab.texts(css(".kind small")) == [
    "The jays keep to their perches, and believe all that they see.",
    "The jays tail you, and doubt a place once they're fooled there.",
  ]
  tab.click("Wily autumn")
  expect tab.address().ends_with("&jays=wily") and tab.texts(css(".wily")) == ["Wily autumn"]
  run(tab, ["New autumn", "Plain autumn"])
  expect not tab.address().contains("jays") and tab.count(css(".wily")) == 0
}

test "a game keeps its kind if the player decides not to leave it" {
  tab = open_wily()
  run(tab, ["Wait 1", "New autumn", "Plain autumn", "Cancel"])
  expect tab.address() == "/?autumn=1&jays=wily" and tab.is_visible("Shower in 46 steps")
}

test "the page fits a phone, with targets that a finger can hit" {
  tab = open_game()
  tab.resize(360, 740)
  expect not tab.overflows_horizontally(css("html"))
  expect tab.bounding_box("Pick in the moss").height >= 30.0
}

test "random clicking never breaks the page" {
  set_time_limit(120s)
  tab = if each(false, true) { open_wily() } else { open_game() }
  tab.run_random_steps(80)
}
