import test_tabs { BrowserTab, css, wait }
import ../testing/games { at_step, crying_wolf, hidden_under_pips_beak, start }
import ../testing/tabs {
  choose, finish_errands, open_game, open_saved, open_two_dry_at_28, open_wily, pass_steps, paws,
  run,
}

with test_tabs

// In this autumn, Pip watches the Stump, the Stone and the Knothole from step 27. From step 36 to
// step 44, he watches the other four places.

fn watched(tab: BrowserTab) -> List<Cache> {
  Cache.all.filter(cache => tab.count(css(".gaze [data-cache={cache.name}]")) > 0)
}

fn stock(tab: BrowserTab, cache: Cache) -> List<Text> { tab.texts(css("#stock-{cache.name} b")) }

fn pips_intent(tab: BrowserTab) -> Text { tab.texts(css("#about-pip .intent")).join("") }

test "the beams show what's watched now, and the labels what will be on arrival" {
  tab = open_two_dry_at_28()
  expect watched(tab) == [:stump, :stone, :knothole]

  // The Stump and the Log are so far off that Pip will have moved by then.
  expect tab.texts(css(".green")) == ["Stump", "Leaf Pile", "Hollow", "Old Nest"]
  pass_steps(tab, 8)
  expect watched(tab) == [:leaves, :log, :hollow, :nest]
}

test "the menu warns of a witness, who then sets off and steals the store" {
  tab = open_two_dry_at_28()
  tab.click("Stone")
  expect tab.texts(css(".choice small"))
    == ["Pip will see.", "Pip will see.", "There's nothing good to dig up."]
  tab.press("escape")
  choose(tab, "Stone", "Hide 2 dry")
  expect stock(tab, :stone) == ["2"] and tab.count(css(".suspects > .jay-pip")) == 1
  expect pips_intent(tab) == "Expects 2 at the Stone, and sets off in 12 steps."
  expect tab.count(css("#about-pip .danger")) == 1
  pass_steps(tab, 12)
  expect pips_intent(tab) == "Searches the Stone in 8 steps." and watched(tab).is_empty()
  expect tab.attribute(css(".flight"), "data-cache") == "stone"
  pass_steps(tab, 7)
  expect stock(tab, :stone) == ["2"]
  pass_steps(tab, 1)
  expect stock(tab, :stone).is_empty() and pips_intent(tab) == "Knows of nothing to steal."
}

test "a pretense turns a jay's eye from the real store" {
  tab = open_two_dry_at_28()
  choose(tab, "Stone", "Hide 2 dry")
  choose(tab, "Hollow", "Pretend to bury 3")
  expect pips_intent(tab) == "Expects 3 at the Hollow, and sets off in 8 steps."
  expect tab.count(css("#about-pip .danger")) == 0
  tab.click("Hollow")
  expect tab.texts(css(".belief")) == ["Pip expects 3 here."]
  tab.press("escape")
  pass_steps(tab, 20)
  expect stock(tab, :stone) == ["2"] and stock(tab, :hollow).is_empty()
}

test "a store can be moved behind a jay's back" {
  tab = open_two_dry_at_28()
  choose(tab, "Stone", "Hide 2 dry")
  choose(tab, "Stone", "Dig up 2")
  expect paws(tab) == ["dry", "dry"]
  choose(tab, "Stump", "Hide 2 dry")
  expect pips_intent(tab) == "Expects 2 at the Stone, and sets off in 8 steps."
  pass_steps(tab, 20)
  expect stock(tab, :stump) == ["2"]
}

test "damp mushrooms can be hidden against advice, and are gone by morning" {
  tab = open_game()
  run(tab, ["Pick in the moss"])
  choose(tab, "Stone", "Hide 2 damp, to rot tonight")
  pass_steps(tab, 55)
  expect stock(tab, :stone) == ["2 damp"]
  pass_steps(tab, 1)
  expect stock(tab, :stone).is_empty()
}

test "a menu that's opened on the run allows for the errands ahead" {
  tab = open_game()
  tab.click("Pick in the ferns")
  tab.click("Stone")
  expect paws(tab).is_empty() and tab.is_visible("Hide 2 damp, to rot tonight")
  wait(3s)
  expect tab.is_visible("Hide 2 damp, to rot tonight")
}

test "a place is no nearer for winter's being close" {
  tab = open_saved(at_step(start(:plain), each(0, 299)))
  tab.click("Log")
  expect tab.texts(css(".contents p")) == ["Log · 0 of 6 · 5 steps"]
}

test "a store that a jay saw hidden stays until its raid lands" {
  set_time_limit(120s)
  tab = open_game()
  run(tab, ["Pick in the moss", "Treetop"])
  pass_steps(tab, 31)
  run(tab, ["Treetop"])
  pass_steps(tab, 163)
  choose(tab, "Old Nest", "Hide 2 dry")
  expect tab.is_visible("You hid 2 dry at the Old Nest. Old Gall saw.")

  // That was step 208, and he lands at step 220.
  for _ in 208..220 {
    expect stock(tab, :nest) == ["2"]
    pass_steps(tab, 1)
  }

  expect stock(tab, :nest).is_empty() and tab.is_visible("Old Gall stole 2 from the Old Nest.")
}

fn is_green(tab: BrowserTab, cache: Cache) -> Bool {
  tab.count(css(".green[data-cache={cache.name}]")) == 1
}

// What the menu says of hiding, pretending and digging.
fn warnings(tab: BrowserTab, cache: Cache) -> List<Text> {
  tab.click(cache.label)
  said = tab.texts(css(".choice small"))
  tab.press("escape")
  said
}

test "no label is green while a jay with no doubts is tailing" {
  expect open_wily().count(css(".green")) == 0 and open_game().count(css(".green")) > 0
}

test "a label is green if its only witness will have come to doubt the place" {
  tab = open_saved(at_step(crying_wolf(), 55))
  expect tab.texts(css(".green")) == ["Hollow"] and tab.count(css(".doubter")) == 0
  expect warnings(tab, :hollow)[0] == "Pip will see, but won't believe it."
  choose(tab, "Hollow", "Hide 2 dry")
  expect tab.is_visible("You hid 2 dry at the Hollow. Pip saw, but didn't believe it.")
  expect tab.count(css(".doubter")) == 1
  expect tab.attribute(css("#doubters-hollow .doubter"), "aria-label") == "Pip doubts this place."
  tab.click("Hollow")
  expect tab.texts(css(".belief")) == ["Pip doubts this place."]
}

test "a label isn't green if another witness will believe it, and the menu says which" {
  tab = open_saved(at_step(crying_wolf(), 72))
  expect not is_green(tab, :hollow)
  expect warnings(tab, :hollow)[0]
    == "Madge will see and believe it. Pip will see, but won't believe it."
}

test "the menu warns that a dig will end a doubt, and allows for one that's lined up" {
  tab = open_saved(hidden_under_pips_beak())
  expect warnings(tab, :hollow)[2] == "Pip and Madge will see. That will end Pip's doubt!"
  tab.click("Wait 5")
  tab.click("Hollow")
  tab.click(css(".deed", text: "Dig up 2"))
  expect tab.count(css(".doubter")) == 1 and warnings(tab, :hollow)[0] == "Pip and Madge will see."
  finish_errands(tab)
  expect tab.is_visible("You dug up 2 at the Hollow. Pip and Madge saw. That ended Pip's doubt.")
  expect tab.count(css(".doubter")) == 0
}
