// What's saved: each tab's own game, and for the whole browser, the unfinished games and the best
// score.
import router
import storage
import ./rules/recording { Recording, Seed, autumn_count }
import ./rules/shelf { Shelf }

live this_tab = storage.slot<Recording?>("game", none, area: :tab)
live unfinished = storage.slot("unfinished", Shelf())
live best = storage.slot("best", 0)
pub live best_days = @best.value

pub fn note_score(days: Int) { @best.change(it => it = max(it, days)) }

pub fn keep(recording: Recording) {
  @this_tab.set(copy recording)
  if not recording.steps.is_empty() { @unfinished.change(it => it.keep(recording)) }
}

// After this, only a reload of its own tab brings the game back.
pub fn forget(recording: Recording) { @unfinished.change(it => it.forget(recording)) }

// The autumn that the address names, from where this tab left off, or else from where any tab did.
// If it names none, that's the latest unfinished game, or a new one.
pub fn opening() -> Recording {
  games = @unfinished.value.games
  seed = linked_seed() else return games.last() else Recording { seed: random_seed() }
  if @this_tab.value is some(recording) and recording.seed == seed { return recording }
  games.last_where(game => game.seed == seed) else Recording { seed }
}

fn linked_seed() -> Seed? {
  text = try router.query("autumn")
  Seed.of(try text.to_int())
}

pub fn random_seed() -> Seed { 1 + Random.below(autumn_count) }
