// A game as it's saved. It's loaded by playing it again, so no save can break the rules.
import json { Json }
import ./errand { Errand }
import ./game { Game }
import ./jay { Temper }

pub const autumn_count = 9999

// The number of an autumn, which is short enough to tell to a friend.
pub type Seed = Int where 1 <= it <= autumn_count

// The errand that the squirrel was on at each step.
pub data Recording is Json { seed: Seed, temper: Temper = :plain, steps: List<Errand> = [] }

pub fn Recording.is_of(self, seed: Seed, temper: Temper) -> Bool {
  @seed == seed and @temper == temper
}

// Whether this is the same game, at the same step or a later one.
pub fn Recording.continues(self, earlier: Recording) -> Bool {
  // The two kinds of a number are never taken for each other.
  claim if result { @temper == earlier.temper }

  count = earlier.steps.size
  @is_of(earlier.seed, earlier.temper) and count <= @steps.size and @steps[..count] == earlier.steps
}

pub fn Recording.replay(self) -> Game {
  var game = Game(@seed, temper: @temper)
  for errand in @steps {
    game.send(errand)
    game.advance()
    game.stop()
  }

  game
}
