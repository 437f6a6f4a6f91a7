import test_tabs { BrowserTab, css, wait }
import ../steps { open_game, paws }

with test_tabs

fn badge(tab: BrowserTab, button: Str) -> Text {
  tab.texts(css("[aria-label='{button}'] ~ .turn")).join("")
}

test "a wait takes no number from the errands behind it" {
  tab = open_game()
  for button in ["Wait 5", "Pick in the moss", "Pick in the clover"] { tab.click(button) }
  expect badge(tab, "Pick in the moss") == "1" and badge(tab, "Pick in the clover") == "2"
  while paws(tab).is_empty() { wait(100ms) }
  expect badge(tab, "Pick in the moss") == "" and badge(tab, "Pick in the clover") == "1"
}
