// Autumns of both kinds have to go on playing as they did, since a save is only a list of moves.
// The plain figures here came from before there were wily autumns, and the wily ones from before
// putting away.
import codec
import sha256
import ./game { at_dusk }
import ./jay { Temper }
import ./players
import ./recording { Seed }
import ./winter

// The raids, the pantry and the maps of an erratic player's autumn, as its last step ends.
fn outcome(seed: Seed, temper: Temper) -> Text {
  game = at_dusk(players.with_one_step_left(seed, temper))
  var text = ""
  for entry in game.diary {
    :searched(jay, cache, stolen) = entry.event else continue
    text.add("{entry.step} {jay.name} {cache.name} {stolen}, ")
  }

  text.add("{winter.days_of_food(game.harvest)} days")
  for jay in game.jays {
    marks = winter.map_of(jay, game.harvest).map(it => "{it.believed}/{it.actual}")
    text.add(", {marks.join(" ")} fooled {winter.times_fooled(game, jay.name)}")
  }

  text
}

test "the same moves give the same plain autumns as before" {
  set_time_limit(120s)
  outcomes = List.filled_by(200, i => outcome(i + 1, :plain))
  expect outcomes[0].starts_with("56 pip stone 2, 116 pip hollow 4, 176 pip leaves 4, ")
  expect codec.hex(sha256.sha256(outcomes.join("\n")))
    == "e85fa8f6dc4a2980b48546b8b2c4c3b19836364b97c16a2a8c7539df7df6aa87"
}

test "the same moves give the same wily autumns as before" {
  set_time_limit(120s)
  outcomes = List.filled_by(200, i => outcome(i + 1, :wily))
  expect codec.hex(sha256.sha256(outcomes.join("\n")))
    == "a338b271913d9fa46c96736a45de8d3277d05aa4d6ccd65d5c9b4592cacc9adf"
}
