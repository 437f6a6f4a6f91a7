// The games that are saved: each tab's own, and the unfinished ones of the whole browser.
import storage
import ./rules/jay { Temper }
import ./rules/recording { Recording, Seed }
import ./rules/shelf { Shelf }

// The game that this tab is showing, which a reload brings back.
live on_screen = storage.slot<Recording?>("game", none, area: :tab)

// The game that this tab last began or made a move in, which outlasts a look at another autumn.
live last_played = storage.slot<Recording?>("played", none, area: :tab)

// The games that any tab can resume.
live unfinished = storage.slot("unfinished", Shelf())

// Whether the player has just begun this game or moved in it, or only has it in view.
pub type Occasion = played | viewed

pub fn keep(recording: Recording, occasion: Occasion) {
  @on_screen.set(copy recording)
  match occasion {
    :played => {
      @last_played.set(copy recording)
      if not recording.steps.is_empty() { @unfinished.change(it => it.keep(recording)) }
    }
    // Viewing changes nothing for other tabs. But if the bare address has brought this tab another
    // game of the autumn that it was playing, that game is its own from now on.
    :viewed => @last_played.change(it => {
      if it is some(own) and own.is_of(recording.seed, recording.temper) { it = copy recording }
    })
  }
}

// Other tabs can no longer resume this game, though its own tab still has it.
pub fn forget(recording: Recording) { @unfinished.change(it => it.forget(recording)) }

pub fn in_this_tab(seed: Seed, temper: Temper) -> Recording? {
  for own in [@on_screen.value, @last_played.value] {
    if own is some(recording) and recording.is_of(seed, temper) { return recording }
  }

  none
}

// The latest, if several tabs have played this autumn in different ways.
pub fn unfinished_game(seed: Seed, temper: Temper) -> Recording? {
  @unfinished.value.games.last_where(game => game.is_of(seed, temper))
}

// With no kind given, either will do.
pub fn latest_unfinished(temper: Temper?) -> Recording? {
  @unfinished.value.games.last_where(game => temper is none or game.temper == temper)
}
