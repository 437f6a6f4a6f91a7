// The browser's best score in each kind of autumn.
import storage
import ./rules/game { Game }
import ./rules/jay { Temper }
import ./rules/winter { days_of_food }

live best_plain = storage.slot("best", 0)
live best_wily = storage.slot("best_wily", 0)

pub fn best_days(temper: Temper) -> Int {
  match temper {
    :plain => @best_plain.value
    :wily => @best_wily.value
  }
}

// A game has a score only once it's over.
pub fn note(game: Game) {
  if not game.is_over() { return }
  days = days_of_food(game.harvest)
  match game.temper {
    :plain => @best_plain.change(it => it = max(it, days))
    :wily => @best_wily.change(it => it = max(it, days))
  }
}
