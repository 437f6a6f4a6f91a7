// The games that have been begun, and neither finished nor given up.
import json { Json }
import ./recording { Recording }

// The game that was played last comes last. Two tabs that play one autumn in different ways have a
// game each.
pub type Shelf { pub readonly games: List<Recording> }
pub Shelf is Json

pub fn Shelf.new() -> Shelf { Shelf { games: [] } }

// Puts a game in the place of its earlier saves.
pub fn Shelf.keep(edit self, game: Recording) {
  claim @games.last() == game

  // No move that was saved is lost.
  claim every saved in old @games { @games.has(saved) or game.continues(saved) }

  @forget(game)
  @games.push(game)
}

pub fn Shelf.forget(edit self, game: Recording) {
  @games.retain(saved => not game.continues(saved))
}
