import test_tabs { css }
import ../rules/helpers { log_visit }
import ../rules/jay { Name }
import ../testing/tabs { choose, open_game, pass_steps, run }

with test_tabs

test "a jay that finds only a damp store isn't called fooled, then or in winter" {
  set_time_limit(120s)
  tab = open_game()
  run(tab, ["Pick in the clover"])
  choose(tab, "Leaf Pile", "Hide 2 damp, to rot tonight")
  pass_steps(tab, 52)
  expect tab.texts(css(".callout")) == ["Pip found nothing"]
  pass_steps(tab, 244)
  expect tab.has_text(css("#map-pip"), "was fooled 0 times")
}

test "a jay that falls for a pretense is called fooled" {
  tab = open_game()
  choose(tab, "Hollow", "Pretend to bury 3")
  pass_steps(tab, 54)
  expect tab.texts(css(".callout")) == ["Pip is fooled!"]
}

test "a pretense that no jay sees is wasted, as its menu warns" {
  tab = open_game()
  tab.click("Stone")
  expect tab.texts(css(".choice", showing: "Pretend")) == ["Pretend to bury 3 No jay will see."]
  run(tab, [css(".deed", text: "Pretend to bury 3")])
  expect tab.is_visible("Shower in 44 steps") and tab.texts(css(".callout")) == ["Nobody saw"]
  expect tab.texts(css("#about-pip .intent")) == ["Knows of nothing to steal."]
}

test "a store that's hidden in the rain is called unseen" {
  tab = open_game()
  run(tab, ["Pick in the moss", "Treetop"])
  pass_steps(tab, 31)
  run(tab, ["Treetop"])
  choose(tab, "Stump", "Hide 2 dry")
  expect tab.texts(css(".callout")) == ["Unseen"] and tab.is_visible("Rain ends in 2 steps")
}

fn bubble(deed: Deed, witnesses: List<Name>, doubters: List<Name>) -> (Text, Mood)? {
  visit = log_visit(deed, 3, witnesses, doubters: doubters)
  callout(:visited(visit), []).map(it => (it.text, it.mood))
}

test "a doubter isn't said to have fallen for a pretense, or to have seen through a burial" {
  expect bubble(:pretend, [:pip], []) == ("They fell for it", :good)
  expect bubble(:pretend, [:pip], [:pip]) == ("Not believed", :bad)
  expect bubble(:pretend, [:pip, :madge], [:pip]) == ("Not all fell for it", :good)
  expect bubble(:hide(:dry), [:pip], [:pip]) == ("Not believed", :good)
  expect bubble(:hide(:dry), [:pip, :madge], [:pip]) == ("Seen!", :bad)
  expect bubble(:dig_up, [:pip], [:pip]) == ("Seen!", :bad)
}
