// What the diary records.
import ./errand { Deed }
import ./jay { Name }
import ./wood { Cache, Patch, Twig }

pub type Event =
  | picked(patch: Patch, count: Int)
  | tended(twig: Twig, hung: Int, taken: Int)
  // The doubters are the witnesses that came doubting the place. They don't believe a burial, and a
  // dig ends their doubt.
  | visited(cache: Cache, deed: Deed, count: Int, seen_by: List<Name>, doubters: List<Name>)
  | soaked(count: Int)
  | rotted(cache: Cache, count: Int)
  | arrived(jay: Name)
  | set_off(jay: Name, cache: Cache)
  | searched(jay: Name, cache: Cache, stolen: Int)
  | began_doubting(jay: Name, cache: Cache)

// Whether this is the squirrel's own doing.
pub fn Event.is_chore(self) -> Bool {
  self is :picked(_, _) | :tended(_, _, _) | :visited(_, _, _, _, _)
}

// Whether this is a pretense or a dig, seen or not.
pub spec fn Event.is_trick(self) -> Bool { self is :visited(_, :pretend | :dig_up, _, _, _) }

// Whether this is a use of the hiding place that the jay saw.
pub spec fn Event.shows(self, cache: Cache, jay: Name) -> Bool {
  self is :visited(used, _, _, seen_by, _) and used == cache and seen_by.has(jay)
}

pub data Entry { step: Int, event: Event }
