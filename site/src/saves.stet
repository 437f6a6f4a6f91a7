// What's saved: each tab's own game, and for the whole browser, the unfinished games and the best
// score of each kind.
import router
import storage
import ./rules/jay { Temper }
import ./rules/recording { Recording, Seed, autumn_count }
import ./rules/shelf { Shelf }

// A tab's two games differ while it's only looking at another autumn.
live on_screen = storage.slot<Recording?>("game", none, area: :tab)
live last_played = storage.slot<Recording?>("played", none, area: :tab)

live unfinished = storage.slot("unfinished", Shelf())
live best_plain = storage.slot("best", 0)
live best_wily = storage.slot("best_wily", 0)

pub fn best_days(temper: Temper) -> Int {
  match temper {
    :plain => @best_plain.value
    :wily => @best_wily.value
  }
}

pub fn note_score(temper: Temper, days: Int) {
  match temper {
    :plain => @best_plain.change(it => it = max(it, days))
    :wily => @best_wily.change(it => it = max(it, days))
  }
}

pub fn keep(recording: Recording) {
  @on_screen.set(copy recording)
  @last_played.set(copy recording)
  if not recording.steps.is_empty() { @unfinished.change(it => it.keep(recording)) }
}

// Has a reload bring this game back, without making it the latest for any other tab.
pub fn keep_for_reload(recording: Recording) {
  @on_screen.set(copy recording)
  @last_played.change(it => {
    if it is some(played) and played.is_of(recording.seed, recording.temper) { it = copy recording }
  })
}

// After this, only a reload of its own tab brings the game back.
pub fn forget(recording: Recording) { @unfinished.change(it => it.forget(recording)) }

// The autumn that the address names, from where this tab left off, or else from where any tab did.
// If it has no number, that's the latest unfinished game, of its kind if it names one, or a new
// one.
pub fn opening() -> Recording {
  games = @unfinished.value.games
  jays = router.query("jays")
  temper: Temper = if jays == "wily" { :wily } else { :plain }
  seed = linked_seed() else {
    if games.last_where(game => jays is none or game.temper == temper) is some(latest) {
      return latest
    }

    return Recording { seed: random_seed(), temper }
  }

  for own in [@on_screen.value, @last_played.value] {
    if own is some(recording) and recording.is_of(seed, temper) { return recording }
  }

  games.last_where(game => game.is_of(seed, temper)) else Recording { seed, temper }
}

fn linked_seed() -> Seed? {
  text = try router.query("autumn")
  Seed.of(try text.to_int())
}

pub fn random_seed() -> Seed { 1 + Random.below(autumn_count) }
