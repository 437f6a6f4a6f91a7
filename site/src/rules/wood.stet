// The map of the wood: where the squirrel can stand, and what each perch overlooks.
// We look south, so the east and the morning sun are on the left.
import json { Json }

pub table Spot | x: Int | y: Int {
  stump        | 70     | 592
  ferns        | 178    | 618
  stone        | 286    | 590
  moss         | 392    | 620
  oak_foot     | 500    | 572
  clover       | 608    | 620
  leaves       | 714    | 592
  needles      | 820    | 618
  log          | 928    | 596
  birch_foot   | 138    | 535
  birch_fork   | 134    | 430
  birch_twig   | 240    | 412
  knothole     | 138    | 305
  hollow       | 500    | 462
  oak_fork     | 498    | 352
  east_limb    | 398    | 314
  east_bough   | 284    | 288
  west_limb    | 604    | 312
  west_bough   | 720    | 286
  high_fork    | 504    | 240
  nest         | 408    | 180
  crown        | 520    | 142
  treetop      | 622    | 116
  pine_foot    | 868    | 535
  pine_fork    | 870    | 430
  pine_twig    | 762    | 414
  pine_crook   | 868    | 308
}

// The squirrel takes one step from each spot of a trail to the next, in either direction.
const trails: List<List<Spot>> = [
  [:stump, :ferns, :stone, :moss, :oak_foot, :clover, :leaves, :needles, :log],
  [:oak_foot, :hollow, :oak_fork, :high_fork, :crown, :treetop],
  [:ferns, :birch_foot, :birch_fork, :knothole, :east_bough, :east_limb, :oak_fork],
  [:needles, :pine_foot, :pine_fork, :pine_crook, :west_bough, :west_limb, :oak_fork],
  [:stump, :birch_foot],
  [:log, :pine_foot],
  [:birch_fork, :birch_twig],
  [:pine_fork, :pine_twig],
  [:high_fork, :nest],
]

// Where mushrooms come up.
pub table Patch | spot: Spot | label: Str {
  ferns         | :ferns     | "ferns"
  moss          | :moss      | "moss"
  clover        | :clover    | "clover"
  needles       | :needles   | "pine needles"
}

// A twig has the sun for a part of each day, which is given in steps since dawn.
pub table Twig | spot: Spot  | label: Str      | sun_from: Int | sun_until: Int {
  birch        | :birch_twig | "Birch Twig"    | 0             | 28
  east         | :east_bough | "Morning Bough" | 0             | 42
  treetop      | :treetop    | "Treetop"       | 0             | 60
  west         | :west_bough | "Evening Bough" | 18            | 60
  pine         | :pine_twig  | "Pine Twig"     | 32            | 60
}

// A hiding place. Of two that are equally near, the earlier is filled first when winter comes.
pub table Cache | spot: Spot | label: Str {
  stump         | :stump     | "Stump"
  stone         | :stone     | "Stone"
  leaves        | :leaves    | "Leaf Pile"
  log           | :log       | "Log"
  hollow        | :hollow    | "Hollow"
  knothole      | :knothole  | "Knothole"
  nest          | :nest      | "Old Nest"
}

Patch is Json
Twig is Json
Cache is Json

pub table Perch | x: Int | y: Int | faces_left: Bool {
  birch_top     | 222    | 176    | false
  birch_low     | 58     | 408    | false
  oak_east      | 398    | 438    | true
  oak_west      | 604    | 434    | false
  pine_top      | 792    | 186    | true
  pine_low      | 948    | 408    | true
}

pub table overlooks(perch: Perch, cache: Cache) -> Bool {
  :birch_top | :nest or :hollow or :stone or :leaves or :log => true
  :birch_low | :knothole or :stump or :stone or :hollow => true
  :oak_east  | :knothole or :stump or :stone            => true
  :oak_west  | :leaves or :log                          => true
  :pine_top  | :nest or :knothole or :hollow or :leaves or :stump => true
  :pine_low  | :log or :leaves or :hollow or :nest      => true
  _          | _                                        => false
}

fn neighbors(spot: Spot) -> List<Spot> {
  var found = List<Spot>()
  for trail in trails {
    for i in 1..trail.size {
      if trail[i - 1] == spot { found.push(trail[i]) }
      if trail[i] == spot { found.push(trail[i - 1]) }
    }
  }

  found
}

// For every other spot, the neighbor that is one step nearer to the goal.
fn signposts_to(goal: Spot) -> List<Spot> {
  var signposts = List.filled(Spot.all.size, goal)
  var reached: List<Spot> = [goal], done = 0
  while done < reached.size {
    nearer = reached[done]
    for spot in neighbors(nearer) {
      if reached.has(spot) { continue }
      signposts[Int(spot)] = nearer
      reached.push(spot)
    }

    done += 1
  }

  signposts
}

const signposts_by_goal: List<List<Spot>> = Spot.all.map(signposts_to)

// The next spot on a shortest way to the goal, or the goal itself once it's reached.
pub fn Spot.toward(self, goal: Spot) -> Spot { signposts_by_goal[Int(goal)][Int(self)] }

// The spots on a shortest way to the goal, leaving out the start.
pub fn route(start: Spot, goal: Spot) -> List<Spot> {
  var spots = List<Spot>(), here = start
  while here != goal {
    here = here.toward(goal)
    spots.push(here)
  }

  spots
}

const steps_by_cache: List<List<Size>> =
  Cache.all.map(cache => Spot.all.map(spot => route(spot, cache.spot).size))

fn Spot.steps_to(self, cache: Cache) -> Size { steps_by_cache[Int(cache)][Int(self)] }

// Whether the first place is fewer steps from the spot than the second, or wins their tie.
pub spec fn is_nearer(spot: Spot, first: Cache, second: Cache) -> Bool {
  lead = spot.steps_to(second) - spot.steps_to(first)
  lead > 0 or (lead == 0 and Int(first) < Int(second))
}

pub fn nearest_first(spot: Spot) -> List<Cache> {
  claim is_permutation(result, Cache.all)
  claim every later in 0..result.size {
    every earlier in 0..later { not is_nearer(spot, result[later], result[earlier]) }
  }

  Cache.all.sorted_by(cache => (spot.steps_to(cache), Int(cache)))
}
