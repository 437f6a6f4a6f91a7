// How the squirrel is drawn as it goes about its errands. No rule depends on this.
import ../art/animals { Gait }
import ../rules/errand { Errand }
import ../rules/wood { Spot }

pub var gait = Gait.sitting
pub var faces_left = false

pub fn show_step(from: Spot, to: Spot, errand: Errand) {
  @gait = if to != from { :running } else if errand == :wait { :sitting } else { :working }

  // A trunk wanders a little, which is no reason to turn around.
  if (to.x - from.x).abs() > 20 { @faces_left = to.x < from.x }
}

pub fn sit() { @gait = :sitting }
