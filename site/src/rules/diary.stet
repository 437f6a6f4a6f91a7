// What the diary records.
import ./errand { Deed }
import ./jay { Name }
import ./wood { Cache, Patch, Twig }

// Something that the squirrel did at a hiding place. The witnesses are the jays that saw it, and
// the doubters are those of them that came doubting the place.
pub data Visit { cache: Cache, deed: Deed, count: Int, witnesses: List<Name>, doubters: List<Name> }

// What the jays make of a visit. A doubter doesn't believe a burial, but it does believe a dig,
// which ends its doubt.
pub type Reaction = unseen | believed | partly_believed | not_believed | doubt_ended

pub fn Visit.reaction(self) -> Reaction {
  if @witnesses.is_empty() { return :unseen }
  if @doubters.is_empty() { return :believed }
  if @deed == :dig_up { return :doubt_ended }
  if @doubters == @witnesses { :not_believed } else { :partly_believed }
}

// Whether it leaves no jay the wiser.
pub fn Visit.is_secret(self) -> Bool { @reaction() is :unseen | :not_believed }

pub type Event =
  | picked(patch: Patch, count: Int)
  | tended(twig: Twig, hung: Int, taken: Int)
  | visited(Visit)
  | soaked(count: Int)
  | rotted(cache: Cache, count: Int)
  | arrived(jay: Name)
  | set_off(jay: Name, cache: Cache)
  | searched(jay: Name, cache: Cache, stolen: Int)
  | began_doubting(jay: Name, cache: Cache)

// Whether this is the squirrel's own doing.
pub fn Event.is_chore(self) -> Bool { self is :picked(..) | :tended(..) | :visited(_) }

// Whether this is a pretense or a dig, seen or not.
pub spec fn Event.is_trick(self) -> Bool {
  self is :visited(visit) and visit.deed is :pretend | :dig_up
}

// Whether this is a use of the hiding place that the jay saw.
pub spec fn Event.shows(self, cache: Cache, jay: Name) -> Bool {
  self is :visited(visit) and visit.cache == cache and visit.witnesses.has(jay)
}

pub data Entry { step: Int, event: Event }
