// The reasons that notices, tooltips and menus give for turning an errand down.
import test_tabs { BrowserTab, css, wait }
import ./testing/games { after, at_step, start, two_dry_at_41, two_hanging }
import ./testing/tabs { choose, open_game, open_saved, open_two_dry_at_28, pass_steps, paws, run }

with test_tabs

test "a click that would do nothing says why, and the squirrel stays put" {
  tab = open_game()
  tab.click("Treetop")
  expect tab.is_visible("You have no damp mushrooms.") and tab.is_disabled("Stop")
}

test "full paws can't pick, but can swap with a full twig" {
  tab = open_game()
  run(tab, ["Pick in the moss", "Pick in the clover", "Treetop"])
  run(tab, ["Pick in the ferns", "Pick in the pine needles"])
  expect tab.is_visible("Shower in 19 steps")
  tab.click("Pick in the moss")
  expect tab.is_visible("Your paws are full.")
  expect tab.attribute("Treetop", "data-tip") == "Hang 4 and take 4 dry, in 9 steps. Never shaded."
  run(tab, ["Treetop"])
  expect tab.is_visible("Shower in 10 steps") and paws(tab) == ["dry", "dry", "dry", "dry"]
  expect tab.is_visible("You hung 4 on the Treetop, and took 4.")
}

test "a hiding place takes as many as it has room for, and then says that it's full" {
  tab = open_game()
  run(tab, ["Pick in the moss", "Pick in the clover"])
  choose(tab, "Log", "Hide 4 damp, to rot tonight")
  run(tab, ["Pick in the pine needles", "Pick in the ferns"])
  expect tab.is_visible("Shower in 29 steps") and paws(tab).size == 4
  tab.click("Log")
  expect tab.is_visible("Log · 4 of 6 · 8 steps")
  run(tab, [css(".deed", text: "Hide 2 damp, to rot tonight")])
  expect tab.is_visible("Shower in 21 steps") and paws(tab).size == 2
  tab.click("Log")
  expect tab.is_visible("Log · 6 of 6 · 1 step")
  expect tab.texts(css(".deed")) == ["Hide dry", "Pretend to bury 3", "Dig up"]
  expect tab.texts(css(".choice small"))[0] == "This hiding place is full."
}

test "mushrooms that a shower will reach first aren't called damp" {
  tab = open_game()
  run(tab, ["Pick in the moss", "Treetop", "Log", css(".deed", text: "Pretend to bury 3")])
  pass_steps(tab, 25)
  tab.click("Treetop")
  expect tab.count(css(".ready")) == 2 and tab.is_visible("The shower will soak these first.")
}

// What the notice and the tooltip say once the Treetop is clicked.
fn refusal_at_treetop(tab: BrowserTab) -> List<Text> {
  tab.click("Treetop")
  tab.texts(css(".toast span")) + [tab.attribute("Treetop", "data-tip") else ""]
}

test "mushrooms that a shower will soak during a wait aren't said to need more sun" {
  hung = two_hanging(start(:plain))
  expect refusal_at_treetop(open_saved(hung))
    == ["These need more sun.", "These need more sun. Never shaded."]
  tab = open_saved(at_step(hung, 40))
  for _ in 0..2 { tab.click("Wait 5") }
  expect refusal_at_treetop(tab)
    == ["The shower will soak these first.", "The shower will soak these first. Never shaded."]
}

test "a store that a jay will reach first isn't called empty" {
  tab = open_two_dry_at_28()
  choose(tab, "Stone", "Hide 2 dry")
  run(tab, ["Pick in the pine needles"])
  pass_steps(tab, 10)
  tab.click("Stone")
  expect tab.texts(css("#stock-stone b")) == ["2"] and tab.is_visible("A jay will get there first.")
}

test "a store that a jay will raid during a wait isn't called empty, unless it's dug up first" {
  (digs_first, reason) =
    each((false, "A jay will get there first."), (true, "There's nothing good to dig up."))
  tab = open_saved(after(two_dry_at_41(start(:plain)), [:visit(:hollow, :hide(:dry))]))
  expect tab.is_visible("You hid 2 dry at the Hollow. Pip saw.")
  if digs_first {
    for label in ["Wait 1", "Hollow"] { tab.click(label) }
    tab.click(css(".deed", text: "Dig up 2"))
  }

  for label in ["Wait 5", "Wait 5", "Hollow"] { tab.click(label) }
  expect tab.texts(css(".choice", showing: "Dig up")) == ["Dig up {reason}"]
}

test "an errand is offered for as long as it can end by winter" {
  tab = open_saved(at_step(start(:plain), 298))
  expect tab.attribute("Pick in the moss", "data-tip") == "Pick 3, in 2 steps."
  pass_steps(tab, 1)
  expect tab.attribute("Pick in the moss", "data-tip")
    == "Winter will be here before you could do that."
  expect tab.is_visible("Winter in 1 step")
}

test "only the newest refusal shows, and it has its own three seconds" {
  tab = open_game()
  tab.click("Treetop")
  expect tab.texts(css(".toast span")) == ["You have no damp mushrooms."]
  wait(1s)
  for _ in 0..2 { tab.click("Pick in the moss") }
  expect tab.texts(css(".toast span")) == ["There's nothing here to pick."]
  wait(2500ms)
  expect tab.texts(css(".toast span")) == ["There's nothing here to pick."]
  wait(1500ms)
  expect tab.texts(css(".toast span")).is_empty()
}
