// Which game the page opens with.
import ./address { Address }
import ./rules/recording { Recording, Seed, autumn_count }
import ./saves

// A saved game that fits the address, or else a new one that does.
pub fn first_game() -> Recording {
  wanted = address.current()
  if saved_game(wanted) is some(saved) { return saved }
  Recording { seed: wanted.seed else random_seed(), temper: wanted.temper else :plain }
}

fn saved_game(wanted: Address) -> Recording? {
  // With no number, the player is coming back to whatever they played last, in any tab.
  seed = wanted.seed else return saves.latest_unfinished(wanted.temper)
  temper = wanted.temper else :plain

  // A tab's own game comes first, so that a reload never swaps it for another tab's.
  if saves.in_this_tab(seed, temper) is some(own) { return own }
  saves.unfinished_game(seed, temper)
}

pub fn random_seed() -> Seed { 1 + Random.below(autumn_count) }
