import test_tabs { BrowserTab, css, open_tab }
import ../testing/games { after, at_step, start, two_dry_at_41, two_hanging }
import ../testing/tabs { choose, open_game, open_saved, open_two_dry_at_28, pass_steps, paws, run }

with test_tabs

fn says(tab: BrowserTab, text: Str) -> Bool { tab.has_text(css("#coach"), text) }

test "the coach leads a newcomer through picking, drying, hiding and bluffing" {
  tab = open_game()
  expect says(tab, "Click some mushrooms") and tab.count(css(".beckoning")) == 4
  run(tab, ["Pick in the moss"])
  expect says(tab, "Hang them") and tab.count(css(".beckoning")) == 0
  run(tab, ["Treetop"])
  expect says(tab, "Pick some more")
  pass_steps(tab, 18)
  expect says(tab, "dry on the Treetop")
  run(tab, ["Treetop"])
  expect says(tab, "Hide your dry mushrooms")
  choose(tab, "Stone", "Hide 2 dry")
  expect says(tab, "Pip is after your store at the Stone")
  choose(tab, "Hollow", "Pretend to bury 3")
  expect says(tab, "Pick some more")
}

test "once a jay has set off, the advice is to dig, which works up to the last step" {
  tab = open_two_dry_at_28()
  choose(tab, "Stone", "Hide 2 dry")
  pass_steps(tab, 19)
  expect says(tab, "Pip is flying to the Stone!")
    and tab.is_visible("Searches the Stone in 1 step.")
  choose(tab, "Stone", "Dig up 2")
  expect tab.is_visible("Pip found nothing to eat at the Stone.")
}

test "the coach warns of showers and of winter" {
  (step, warning) = each((37, "A shower is coming"), (47, "shut their eyes"), (280, "nearly here"))
  expect says(open_saved(at_step(two_hanging(start(:plain)), step)), warning)
}

test "the warning of winter says what will be put away, and what won't" {
  tab = open_saved(at_step(two_dry_at_41(start(:plain)), 280))
  expect says(tab, "You'll put away what's dry in your paws")
    and says(tab, "Nothing damp or hanging")
}

test "before a shower, the coach says to take mushrooms down only if some are dry" {
  late = open_game()
  pass_steps(late, 30)
  run(late, ["Pick in the moss", "Treetop"])
  expect late.texts(css("#coach")) == ["A shower is coming, and will soak whatever is hanging."]

  early = open_tab("/?autumn=1", browser: "another")
  run(early, ["Pick in the moss", "Treetop"])
  pass_steps(early, 31)
  expect early.texts(css("#coach"))
    == ["A shower is coming, and will soak whatever is hanging. Take down all that's dry."]
}

test "one pretense doesn't put Old Gall off, and the warnings say so" {
  set_time_limit(120s)
  tab = open_two_dry_at_28()
  pass_steps(tab, 95)
  choose(tab, "Old Nest", "Hide 2 dry")
  expect says(tab, "Old Gall is after your store at the Old Nest")
  choose(tab, "Hollow", "Pretend to bury 3")
  expect says(tab, "Old Gall is after your store at the Old Nest")
  expect tab.texts(css("#about-gall .danger"))
    == ["Expects 3 at the Hollow, and sets off in 21 steps. The Old Nest is next."]
  pass_steps(tab, 21)
  expect says(tab, "Old Gall will try the Old Nest next!")
  pass_steps(tab, 8)
  expect says(tab, "Old Gall is flying to the Old Nest!")
  pass_steps(tab, 8)
  expect tab.is_visible("Old Gall stole 2 from the Old Nest.")
}

test "of two jays that are after a store, the coach names the one that will get it" {
  tab = open_two_dry_at_28()
  pass_steps(tab, 30)
  choose(tab, "Hollow", "Hide 2 dry")
  expect tab.texts(css(".danger")) == [
    "Expects 2 at the Hollow, and sets off in 45 steps.",
    "Expects 2 at the Hollow, and sets off in 15 steps.",
  ]
  expect says(tab, "Madge is after your store at the Hollow")
}

test "the coach teaches shaking off a tail, and its advice works" {
  tab = open_saved(at_step(two_dry_at_41(start(:wily)), 53))
  expect says(tab, "Pip is tailing you. To shake off a tail, pretend")
  choose(tab, "Old Nest", "Pretend to bury 3")
  expect says(tab, "Hide your dry mushrooms. A green label means that no jay would believe")
}

test "a tail isn't mentioned with nothing dry to hide, or if something is more urgent" {
  dry = two_dry_at_41(start(:wily))
  expect says(open_saved(after(start(:wily), [:pick(:moss)])), "Hang them")
  expect says(open_saved(at_step(dry, 47)), "shut their eyes")
  expect says(open_saved(at_step(dry, 280)), "nearly here")
}

test "a threatened store comes before a tail" {
  // Pip sees two hidden. Two more are dried, and Madge arrives to tail the squirrel.
  hidden = after(at_step(two_dry_at_41(start(:wily)), 53), [:visit(:nest, :hide(:dry))])
  drying = after(hidden, [:pick(:clover), :tend(:treetop)])
  tab = open_saved(after(at_step(drying, 90), [:tend(:treetop)]))
  expect paws(tab).has("dry") and tab.is_visible("Madge is tailing you")
  expect says(tab, "Pip is after your store at the Old Nest")
    and says(tab, "at a place that Pip doesn't doubt")
}
