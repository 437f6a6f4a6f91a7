// Opens the game in a tab, and plays it there as a player would.
import json
import test_tabs { BrowserTab, css, open_blank_tab, open_tab, wait }
import ../rules/recording { Recording }
import ./games { at_step }

// In this autumn, the moss starts with two boletes, and the clover with a chanterelle and an
// agaric.
pub fn open_game() -> BrowserTab { open_tab("/?autumn=1") }

pub fn open_wily() -> BrowserTab { open_tab("/?autumn=1&jays=wily") }

pub fn open_phone(address: Str, width: Int, height: Int) -> BrowserTab {
  tab = open_blank_tab()
  tab.add_touch_screen()
  tab.resize(width, height)
  tab.visit(address)
  tab
}

pub fn open_saved(recording: Recording) -> BrowserTab {
  tab = open_tab("/?autumn={recording.seed}&jays={recording.temper.name}")
  load_saved(tab, recording)
  tab
}

// The tab has to be at this game's address already.
pub fn load_saved(tab: BrowserTab, recording: Recording) {
  tab.store(:tab, "game", json.encode(recording))
  tab.reload()
}

// Waits for winter, and plays its last step on the page.
pub fn into_winter(recording: Recording) -> BrowserTab {
  tab = open_saved(at_step(recording, 299))
  run(tab, ["Wait 1"])
  tab
}

// The squirrel is on the Treetop with two dry boletes.
pub fn open_two_dry_at_28() -> BrowserTab {
  tab = open_game()
  run(tab, ["Pick in the moss", "Treetop"])
  pass_steps(tab, 18)
  run(tab, ["Treetop"])
  tab
}

// Clicks each in turn, and lets the squirrel finish.
pub fn run(tab: BrowserTab, labels: [Str]) {
  for label in labels { tab.click(label) }
  finish_errands(tab)
}

pub fn choose(tab: BrowserTab, cache: Str, deed: Str) {
  tab.click(cache)
  tab.click(css(".deed", text: deed))
  finish_errands(tab)
}

pub fn pass_steps(tab: BrowserTab, count: Int) {
  for _ in 0..count / 5 { tab.click("Wait 5") }
  for _ in 0..count % 5 { tab.click("Wait 1") }
  finish_errands(tab)
}

pub fn finish_errands(tab: BrowserTab) {
  while tab.is_visible("Stop") and not tab.is_disabled("Stop") { wait(1s) }
}

pub fn paws(tab: BrowserTab) -> List<Text> { tab.texts(css("#paws .held")) }
