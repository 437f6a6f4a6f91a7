// What outlasts a reload: each tab's own game, and the best score of any tab.
import router
import storage
import ./rules/recording { Recording, Seed, autumn_count }

live this_tab = storage.slot<Recording?>("game", none, area: :tab)
live best = storage.slot("best", 0)
pub live best_days = @best.value

pub fn note_score(days: Int) { @best.change(it => it = max(it, days)) }

pub fn keep(recording: Recording) { @this_tab.set(copy recording) }

// The autumn that the address names, from where this tab left off. Otherwise it's a new one.
pub fn opening() -> Recording {
  seed = linked_seed() else return Recording { seed: random_seed() }
  if @this_tab.value is some(recording) and recording.seed == seed { return recording }
  Recording { seed }
}

fn linked_seed() -> Seed? {
  text = try router.query("autumn")
  Seed.of(try text.to_int())
}

pub fn random_seed() -> Seed { 1 + Random.below(autumn_count) }
