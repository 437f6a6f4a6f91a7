// Outlines that are easier to work out than to draw by hand.
import math { tau }
import random

// A mass of leaves, given as the ellipse that it roughly fills.
pub data Clump { x: F64, y: F64, rx: F64, ry: F64 }

pub fn Clump.new(x: F64, y: F64, rx: F64, ry: F64) -> Clump { Clump { x, y, rx, ry } }

// The seed comes from the clump's place, so it looks the same each time that it's drawn.
fn Clump.rng(self) -> random.Rng { random.new((@x * 7.0 + @y).to_int_clamped(0, 100_000)) }

fn Clump.point(self, turns: F64, reach: F64) -> Text {
  x = @x + @rx * reach * (turns * tau).cos()
  y = @y + @ry * reach * (turns * tau).sin()
  "{x.to_fixed(1)} {y.to_fixed(1)}"
}

// A path with a scalloped edge.
pub fn Clump.outline(self) -> Text {
  lobes = ((@rx + @ry) / 10.0).to_int_clamped(7, 40)
  var rng = @rng(), path = "M{@point(0.0, 1.0)}"
  for lobe in 1..=lobes {
    reach = if lobe == lobes { 1.0 } else { 0.92 + 0.14 * rng.float() }
    path.add(" A22 20 0 0 1 {@point(F64(lobe) / F64(lobes), reach)}")
  }

  path
}

// A path of single leaves, strewn over the clump.
pub fn Clump.flecks(self) -> Text {
  var rng = @rng(), path = ""
  for _ in 0..(@rx * @ry / 380.0).to_int_clamped(3, 90) {
    start = @point(rng.float(), 0.9 * rng.float().sqrt())
    leaf = if rng.chance(0.5) { "q9 -1 11 8 q-9 1 -11 -8" } else { "q-9 1 -9 10 q9 -1 9 -10" }
    path.add("M{start} {leaf}")
  }

  path
}
