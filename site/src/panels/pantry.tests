import test_tabs { BrowserTab, css }
import ../testing/tabs { choose, open_two_dry_at_28, pass_steps, run }

with test_tabs

fn figures(tab: BrowserTab) -> Text {
  counts = tab.texts(css("#ledger dd"))
  var parts = List<Text>()
  for i, label in tab.texts(css("#ledger dt")) {
    if counts[i] != "0" { parts.push("{counts[i]} {label}") }
  }

  parts.join(", ")
}

test "the pantry and the diary follow each mushroom to its end" {
  tab = open_two_dry_at_28()
  expect figures(tab) == "2 picked, 2 carried" and tab.texts(css("#food")) == ["0 of 80 days"]
  choose(tab, "Stone", "Hide 2 dry")
  expect tab.texts(css("#food")) == ["10 of 80 days"] and tab.texts(css(".callout")) == ["Seen!"]

  run(tab, ["Pick in the ferns"])
  choose(tab, "Stump", "Hide 3 damp, to rot tonight")
  expect figures(tab) == "5 picked, 5 hidden" and tab.texts(css("#food")) == ["10 of 80 days"]

  run(tab, ["Pick in the clover", "Pick in the pine needles", "Pine Twig"])
  pass_steps(tab, 7)
  expect figures(tab) == "9 picked, 4 hanging, 2 stolen, 3 spoiled"
  expect tab.texts(css("#food")) == ["0 of 80 days"]
  expect tab.texts(css(".callout")) == ["Pip stole 2!", "3 rotted"]
  expect tab.texts(css("#diary li")) == [
    "3 rotted at the Stump.",
    "Madge flew into the wood.",
    "Pip stole 2 from the Stone.",
    "You hung 4 on the Pine Twig.",
    "You picked 1 in the pine needles.",
    "Pip set off for the Stone.",
    "You picked 3 in the clover.",
    "You hid 3 damp at the Stump. No jay saw.",
  ]
}

test "ten days of food fill an eighth of the meter" {
  set_time_limit(120s)
  tab = open_two_dry_at_28()
  choose(tab, "Old Nest", "Hide 2 dry")
  expect tab.attribute(css(".track div"), "style") == "width: 12%;"
}
