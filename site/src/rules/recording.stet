// A game as it's saved. It's loaded by playing it again, so no save can break the rules.
import json { Json }
import ./errand { Errand }
import ./game { Game }

pub const autumn_count = 9999

// The number of an autumn, which is short enough to tell to a friend.
pub type Seed = Int where 1 <= it <= autumn_count

// The errand that the squirrel was on at each step.
pub data Recording is Json { seed: Seed, steps: List<Errand> = [] }

// Whether this is the same game, at the same step or a later one.
pub fn Recording.continues(self, earlier: Recording) -> Bool {
  count = earlier.steps.size
  @seed == earlier.seed and count <= @steps.size and @steps[..count] == earlier.steps
}

pub fn Recording.replay(self) -> Game {
  var game = Game(@seed)
  for errand in @steps {
    game.send(errand)
    game.advance()
    game.stop()
  }

  game
}
