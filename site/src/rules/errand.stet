// What the player can ask of the squirrel, and what the diary records.
import json { Json }
import ./harvest { Dryness }
import ./jay { Name }
import ./wood { Cache, Patch, Spot, Twig }

// What the squirrel can do at a hiding place.
pub type Deed = hide(Dryness) | pretend | dig_up
Deed is Json

pub type Errand = pick(Patch) | tend(Twig) | visit(Cache, Deed) | wait
Errand is Json

// Waiting has no spot, since it's done wherever the squirrel is.
pub fn Errand.spot(self) -> Spot? {
  match self {
    :pick(patch) => patch.spot
    :tend(twig) => twig.spot
    :visit(cache, _) => cache.spot
    :wait => none
  }
}

pub type Event =
  | picked(patch: Patch, count: Int)
  | tended(twig: Twig, hung: Int, taken: Int)
  // The doubters are the witnesses that came doubting the place. They don't believe a burial, and a
  // dig ends their doubt.
  | visited(cache: Cache, deed: Deed, count: Int, seen_by: List<Name>, doubters: List<Name>)
  | soaked(count: Int)
  | rotted(cache: Cache, count: Int)
  | arrived(jay: Name)
  | set_off(jay: Name, cache: Cache)
  | searched(jay: Name, cache: Cache, stolen: Int)
  | began_doubting(jay: Name, cache: Cache)

// Whether this is the squirrel's own doing.
pub fn Event.is_chore(self) -> Bool {
  self is :picked(_, _) | :tended(_, _, _) | :visited(_, _, _, _, _)
}

// Whether this is a pretense or a dig, seen or not.
pub spec fn Event.is_trick(self) -> Bool { self is :visited(_, :pretend | :dig_up, _, _, _) }

// Whether this is a use of the hiding place that the jay saw.
pub spec fn Event.shows(self, cache: Cache, jay: Name) -> Bool {
  self is :visited(used, _, _, seen_by, _) and used == cache and seen_by.has(jay)
}

pub data Entry { step: Int, event: Event }

// Whether, since this jay's count for the place was last zero, it has seen a pretense there or
// missed a dig. If so, it's fooled by a search that finds nothing.
pub fn is_misled(name: Name, cache: Cache, diary: [Entry]) -> Bool {
  claim if result {
    any entry in diary { entry.event.is_trick() }
  }

  var believed = 0, is_tricked = false
  for entry in diary {
    match entry.event {
      // A doubter's count stays at zero, whatever it sees.
      :visited(_, _, _, _, doubters) if doubters.has(name) => {}
      :visited(place, deed, count, seen_by, _) if place == cache and seen_by.has(name) => {
        believed += if deed == :dig_up { -count } else { count }
        if deed == :pretend { is_tricked = true }
      }
      :visited(place, :dig_up, _, _, _) if place == cache => is_tricked = true
      :searched(jay, place, _) if place == cache and jay == name => believed = 0
      else => {}
    }

    if believed <= 0 { (believed, is_tricked) = (0, false) }
  }

  is_tricked
}
