// The part of the wood that's in the picture, and ways to put things in it.
import ../rules/wood { Spot }

pub const width = 1000
pub const height = 700
pub const top = -40

// More ground is drawn below that, and the picture shows as much of it as its labels need.
pub const verge = 150

// Where a spot is, as a percentage of the picture's width, for the HTML that lies over it.
pub fn percent_across(spot: Spot) -> F64 { F64(spot.x) * 100.0 / F64(width) }

pub fn percent_down(spot: Spot) -> F64 { F64(spot.y - top) * 100.0 / F64(width) }

pub view At(spot: Spot, children: view(), ...g) {
  <g transform="translate({spot.x} {spot.y})" ...>children()</g>
}

// An animal, which glides to wherever it's put.
pub view Mover(x: Int, y: Int, faces_left: Bool, children: view(), ...g) {
  <g class="mover" style.transform="translate({x}px, {y}px)" ...>
    <g transform={if faces_left { "scale(-1 1)" } else { "scale(1 1)" }}>
      children()
    </g>
  </g>
}
