// The jays in the picture, and their lines of sight.
import ../art/animals { Bird, Pose }
import ../rules/jay { Jay, Name, flight_steps }
import ../rules/wood { Cache, Perch, Spot }
import ./frame { Mover }

pub view JayInWood(jay: Jay, squirrel: Spot, squirrel_faces_left: Bool) {
  pose: Pose = match jay.activity {
    :away => return
    :watching if jay.is_tailing() => :hovering
    :watching => :alert
    :sheltering => :dozing
    :raiding(_) => :flying
  }

  (x, y) = if jay.is_tailing() {
    behind(squirrel, squirrel_faces_left, jay.name)
  } else {
    position(jay)
  }

  faces_left = if jay.target() is some(cache) {
    cache.spot.x < takeoff(jay).0
  } else if jay.is_tailing() {
    squirrel.x < x
  } else {
    jay.perch.faces_left
  }

  if jay.target() is some(cache) {
    <g class="flight jay-{jay.name.name}" data-cache={cache.name}>
      <path d="M{x} {y - 20} L{cache.spot.x} {cache.spot.y - 8}"/>
      <circle cx={cache.spot.x} cy={cache.spot.y - 8} r="44"/>
    </g>
  }
  <Mover
    id="jay-{jay.name.name}"
    x={x}
    y={y}
    faces_left={faces_left}
    class.perching={pose != :flying}
  >
    <Bird name={jay.name} pose={pose}/>
  </Mover>
}

// How far behind the squirrel each jay hovers, and how far above it.
table tailing_gap(name: Name) -> (Int, Int) {
  :pip   => (72, 34)
  :madge => (34, 78)
  :gall  => (102, 84)
}

// Near an edge of the picture, the jays keep to the squirrel's other side.
fn behind(squirrel: Spot, faces_left: Bool, name: Name) -> (Int, Int) {
  room = 145
  (back, up) = tailing_gap(name)
  is_on_right = squirrel.x < room or (faces_left and squirrel.x <= frame.width - room)
  (squirrel.x + (if is_on_right { back } else { -back }), squirrel.y - up)
}

fn takeoff(jay: Jay) -> (Int, Int) {
  :raiding(raid) = jay.activity else return (jay.perch.x, jay.perch.y)
  raid.takeoff
}

// A raider is over its target with one step left, which it spends searching.
fn position(jay: Jay) -> (Int, Int) {
  (x, y) = takeoff(jay)
  :raiding(raid) = jay.activity else return (x, y)
  flown = flight_steps + 1 - raid.steps_left
  goal = raid.target.spot
  (x + (goal.x - x) * flown / flight_steps, y + (goal.y - y) * flown / flight_steps)
}

// A beam from the jay's eye to each hiding place that it can see from its perch.
pub view Gaze(jay: Jay) {
  if jay.is_tailing() { return }

  <g class="gaze jay-{jay.name.name}" key={jay.perch}>
    for cache in Cache.all {
      if jay.sees(cache) {
        <path d={beam(jay.perch, cache)} data-cache={cache.name}/>
      }
    }
  </g>
}

fn beam(perch: Perch, cache: Cache) -> Text {
  radius = 26.0
  (eye_x, eye_y) = (F64(perch.x + (if perch.faces_left { -16 } else { 16 })), F64(perch.y - 45))
  (x, y) = (F64(cache.spot.x), F64(cache.spot.y - 8))
  scale = radius / (x - eye_x).hypot(y - eye_y)
  (side_x, side_y) = (((eye_y - y) * scale).round(), ((x - eye_x) * scale).round())
  "M{eye_x} {eye_y} L{x + side_x} {y + side_y} A1 1 0 0 0 {x - side_x} {y - side_y}Z"
}
