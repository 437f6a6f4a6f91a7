import test_tabs { css }
import ../steps { choose, open_game, pass_steps, run }

with test_tabs

test "a jay that finds only a damp store isn't called fooled, then or in winter" {
  set_time_limit(120s)
  tab = open_game()
  run(tab, ["Pick in the clover"])
  choose(tab, "Leaf Pile", "Hide 2 damp, to rot tonight")
  pass_steps(tab, 52)
  expect tab.texts(css(".callout")) == ["Pip found nothing"]
  pass_steps(tab, 244)
  expect tab.has_text(css("#map-pip"), "was fooled 0 times")
}

test "a jay that falls for a pretense is called fooled" {
  tab = open_game()
  choose(tab, "Hollow", "Pretend to bury 3")
  pass_steps(tab, 54)
  expect tab.texts(css(".callout")) == ["Pip is fooled!"]
}
