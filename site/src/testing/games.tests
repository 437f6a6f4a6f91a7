// Games of autumn 1 as they're saved, for page tests that start from the middle of one.
import ../rules/errand { Errand }
import ../rules/helpers { lined_up }
import ../rules/jay { Temper }
import ../rules/recording { Recording }

pub fn start(temper: Temper) -> Recording { Recording { seed: 1, temper } }

// The same game, once these errands have been run.
pub fn after(take recording: Recording, errands: [Errand]) -> Recording {
  var game = lined_up(recording.replay(), errands)
  while game.is_busy() {
    recording.steps.push(game.errands[0])
    game.advance()
  }

  recording
}

// The same game, once the squirrel has waited until this step.
pub fn at_step(take recording: Recording, step: Int) -> Recording {
  recording.steps.grow_by(step - recording.steps.size, :wait)
  recording
}

// The squirrel has just hung two boletes on the Treetop.
pub fn two_hanging(recording: Recording) -> Recording {
  after(recording, [:pick(:moss), :tend(:treetop)])
}

// The squirrel is on the Treetop with two dry boletes.
pub fn two_dry_at_41(recording: Recording) -> Recording {
  after(at_step(two_hanging(recording), 40), [:tend(:treetop)])
}

// The same, after a pretense at the Hollow that will fool Pip at step 56.
pub fn crying_wolf() -> Recording {
  two_dry_at_41(after(start(:wily), [:visit(:hollow, :pretend)]))
}

// At step 60, Pip has just seen them hidden there.
pub fn hidden_under_pips_beak() -> Recording {
  after(at_step(crying_wolf(), 55), [:visit(:hollow, :hide(:dry))])
}
