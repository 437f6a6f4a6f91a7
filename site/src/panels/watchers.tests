import test_tabs { BrowserTab, css }
import ../testing/games { after, at_step, start }
import ../testing/tabs { choose, open_saved, open_wily, pass_steps }

with test_tabs

fn about_pip(tab: BrowserTab) -> List<Text> { tab.texts(css("#about-pip p")) }

test "the panel follows a jay from tailing to its perch, and on to doubt" {
  tab = open_wily()
  expect about_pip(tab) == ["Pip is tailing you", "Knows of nothing to steal."]
  choose(tab, "Stone", "Pretend to bury 3")
  choose(tab, "Stone", "Pretend to bury 3")
  expect about_pip(tab) == ["Pip is watching", "Expects 3 at the Stone, and sets off in 44 steps."]
  pass_steps(tab, 52)
  expect about_pip(tab) == ["Pip is tailing you", "Knows of nothing to steal.", "Doubts the Stone."]
  choose(tab, "Stone", "Pretend to bury 3")
  expect tab.texts(css("#diary li"))[..3] == [
    "You pretended to bury 3 at the Stone. Pip saw, but didn't believe it.",
    "Pip was fooled, and now doubts the Stone.",
    "Pip found nothing to eat at the Stone.",
  ]
}

test "each jay's own doubts are listed" {
  tricks = after(at_step(start(:wily), 120), [:visit(:nest, :pretend), :visit(:hollow, :pretend)])
  tab = open_saved(at_step(tricks, 176))
  expect tab.texts(css("[id^=about] p:first-child"))
    == ["Pip is tailing you", "Madge is tailing you", "Old Gall is tailing you"]
  expect tab.texts(css(".doubts"))
    == ["Doubts the Old Nest.", "Doubts the Old Nest.", "Doubts the Hollow and the Old Nest."]
}

test "a jay has no raids left from its last time for setting off" {
  (jay, step) = each(("madge", 258), ("gall", 272), ("pip", 288))
  intent = css("#about-{jay} .intent")
  tab = open_saved(at_step(start(:plain), step - 1))
  expect tab.texts(intent) == ["Knows of nothing to steal."]
  pass_steps(tab, 1)
  expect tab.texts(intent) == ["Has no raids left before winter."]
}
