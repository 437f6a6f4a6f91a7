import test_tabs { BrowserTab, css, wait }
import ./testing/games { after, at_step, start, two_dry_at_41 }
import ./testing/tabs { open_game, open_saved, pass_steps }

with test_tabs

// What the notice and the tooltip say once the Treetop is clicked.
fn refusal_at_treetop(tab: BrowserTab) -> List<Text> {
  tab.click("Treetop")
  tab.texts(css(".toast span")) + [tab.attribute("Treetop", "data-tip") else ""]
}

test "mushrooms that a shower will soak during a wait aren't said to need more sun" {
  hung = after(start(:plain), [:pick(:moss), :tend(:treetop)])
  expect refusal_at_treetop(open_saved(hung))
    == ["These need more sun.", "These need more sun. Never shaded."]
  tab = open_saved(at_step(hung, 40))
  for _ in 0..2 { tab.click("Wait 5") }
  expect refusal_at_treetop(tab)
    == ["The shower will soak these first.", "The shower will soak these first. Never shaded."]
}

test "a store that a jay will raid during a wait isn't called empty, unless it's dug up first" {
  (digs_first, reason) =
    each((false, "A jay will get there first."), (true, "There's nothing good to dig up."))
  tab = open_saved(after(two_dry_at_41(start(:plain)), [:visit(:hollow, :hide(:dry))]))
  expect tab.is_visible("You hid 2 dry at the Hollow. Pip saw.")
  if digs_first {
    for label in ["Wait 1", "Hollow"] { tab.click(label) }
    tab.click(css(".deed", text: "Dig up 2"))
  }

  for label in ["Wait 5", "Wait 5", "Hollow"] { tab.click(label) }
  expect tab.texts(css(".choice", showing: "Dig up")) == ["Dig up {reason}"]
}

test "an errand is offered for as long as it can end by winter" {
  tab = open_saved(at_step(start(:plain), 298))
  expect tab.attribute("Pick in the moss", "data-tip") == "Pick 3, in 2 steps."
  pass_steps(tab, 1)
  expect tab.attribute("Pick in the moss", "data-tip")
    == "Winter will be here before you could do that."
  expect tab.is_visible("Winter in 1 step")
}

test "only the newest refusal shows, and it has its own three seconds" {
  tab = open_game()
  tab.click("Treetop")
  expect tab.texts(css(".toast span")) == ["You have no damp mushrooms."]
  wait(1s)
  for _ in 0..2 { tab.click("Pick in the moss") }
  expect tab.texts(css(".toast span")) == ["There's nothing here to pick."]
  wait(2500ms)
  expect tab.texts(css(".toast span")) == ["There's nothing here to pick."]
  wait(1500ms)
  expect tab.texts(css(".toast span")).is_empty()
}
