// The games that are saved: each tab's own, and the unfinished ones of the whole browser.
import storage
import ./rules/jay { Temper }
import ./rules/recording { Recording, Seed }
import ./rules/shelf { Shelf }

// A tab's two games differ while it's only looking at another autumn.
live on_screen = storage.slot<Recording?>("game", none, area: :tab)
live last_played = storage.slot<Recording?>("played", none, area: :tab)

live unfinished = storage.slot("unfinished", Shelf())

pub fn keep(recording: Recording) {
  @on_screen.set(copy recording)
  @last_played.set(copy recording)
  if not recording.steps.is_empty() { @unfinished.change(it => it.keep(recording)) }
}

// Has a reload bring this game back, without making it the latest for any other tab.
pub fn keep_for_reload(recording: Recording) {
  @on_screen.set(copy recording)
  @last_played.change(it => {
    if it is some(played) and played.is_of(recording.seed, recording.temper) { it = copy recording }
  })
}

// After this, only a reload of its own tab brings the game back.
pub fn forget(recording: Recording) { @unfinished.change(it => it.forget(recording)) }

pub fn in_this_tab(seed: Seed, temper: Temper) -> Recording? {
  for own in [@on_screen.value, @last_played.value] {
    if own is some(recording) and recording.is_of(seed, temper) { return recording }
  }

  none
}

// The latest, if several tabs have played this autumn in different ways.
pub fn unfinished_game(seed: Seed, temper: Temper) -> Recording? {
  @unfinished.value.games.last_where(game => game.is_of(seed, temper))
}

// With no kind given, either will do.
pub fn latest_unfinished(temper: Temper?) -> Recording? {
  @unfinished.value.games.last_where(game => temper is none or game.temper == temper)
}
