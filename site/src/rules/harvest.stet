// The record of every mushroom that has been picked. A mushroom changes place, and is never
// removed.
import json { Json }
import ./jay { Name }
import ./wood { Cache, Spot, Twig, is_nearer }

pub const paws_hold = 4
pub const twig_holds = 4
pub const cache_holds = 6

// A step of rain undoes this many steps of sun.
pub const soaking = 3

pub table Kind | label: Str    | days_of_food: Int | drying_steps: Size {
  chanterelle  | "chanterelle" | 2                 | 9
  agaric       | "fly agaric"  | 3                 | 13
  bolete       | "bolete"      | 5                 | 18
}

pub type Place = carried | hanging(Twig) | hidden(Cache) | stolen(by: Name, from: Cache) | spoiled

pub data Mushroom { kind: Kind, place: Place, sun_needed: Size }

pub fn Mushroom.is_dry(self) -> Bool { @sun_needed == 0 }

pub fn Mushroom.is_rotting(self) -> Bool { @place is :hidden(_) and not @is_dry() }

pub type Harvest { pub readonly mushrooms: List<Mushroom> }
  claim every mushroom in @mushrooms { mushroom.sun_needed <= mushroom.kind.drying_steps }
  // Whatever has spoiled was damp.
  claim every mushroom in @mushrooms {
    if mushroom.place == :spoiled { mushroom.sun_needed > 0 }
  }
  claim every pub method { @follows(old self) }
  // Tending overfills a twig for a moment, so this is true only between calls.
  claim every pub method {
    if (old self).is_within_limits() { @is_within_limits() }
  }

// What can happen to a mushroom in any length of time. One that was stored damp can only spoil, and
// one that's stolen or spoiled stays so. One leaves its twig only when it's dry, and then stays
// dry.
pub spec fn may_become(earlier: Mushroom, later: Mushroom) -> Bool {
  is_dry_for_good = later.sun_needed == 0 and later.place is not :hanging(_)
  later.kind == earlier.kind and match earlier.place {
    :stolen(_, _) | :spoiled => later == earlier
    :hanging(_) => later.place == earlier.place or is_dry_for_good
    :carried | :hidden(_) if earlier.sun_needed == 0 => is_dry_for_good
    :hidden(_) => later == earlier or later == Mushroom { ..earlier, place: :spoiled }
    :carried => true
  }
}

pub spec fn Harvest.follows(self, earlier: Harvest) -> Bool {
  @mushrooms.size >= earlier.mushrooms.size
    and every i in 0..earlier.mushrooms.size { may_become(earlier.mushrooms[i], @mushrooms[i]) }
}

// What holds of each step holds from any point in a game to any later one.
pub proof fn following_carries_on(first: Harvest, second: Harvest, third: Harvest) {
  require second.follows(first), third.follows(second)
  claim third.follows(first)
}

// This holds even if rain soaks it again on its twig.
pub proof fn once_dry_never_spoils(earlier: Harvest, later: Harvest) {
  require later.follows(earlier)
  claim every i, was in earlier.mushrooms {
    if was.sun_needed == 0 { later.mushrooms[i].place != :spoiled }
  }
}

pub spec fn Harvest.is_within_limits(self) -> Bool {
  @count(:carried) <= paws_hold
    and every twig: Twig { @count(:hanging(twig)) <= twig_holds }
    and every cache: Cache { @count(:hidden(cache)) <= cache_holds }
}

// The new mushrooms are the last of those that were growing, as many as the paws had room for.
pub spec fn Harvest.has_picked(self, growing: [Kind], earlier: Harvest) -> Bool {
  start = earlier.mushrooms.size
  @mushrooms.size == start + min(growing.size, paws_hold - earlier.count(:carried))
    and every i in start..@mushrooms.size {
      kind = growing[growing.size - 1 - (i - start)]
      @mushrooms[i] == Mushroom { kind, place: :carried, sun_needed: kind.drying_steps }
    }
}

pub fn Harvest.new() -> Harvest { Harvest { mushrooms: [] } }

pub fn Harvest.at(self, place: Place) -> List<Mushroom> {
  @mushrooms.filter(it => it.place == place)
}

pub fn Harvest.count(self, place: Place) -> Size { @mushrooms.count(it => it.place == place) }

pub fn Harvest.count_dry(self, place: Place) -> Size {
  @mushrooms.count(it => it.place == place and it.is_dry())
}

pub spec fn Harvest.how_many(self, dryness: Dryness, place: Place) -> Int {
  @mushrooms.count(it => it.place == place and (it.sun_needed == 0) == (dryness == :dry))
}

pub data Tally { carried: Int, hanging: Int, hidden: Int, stolen: Int, spoiled: Int }

pub fn Harvest.tally(self) -> Tally {
  claim @mushrooms.size
    == result.carried + result.hanging + result.hidden + result.stolen + result.spoiled
  claim result.carried == @mushrooms.count(it => it.place is :carried)
  claim result.hanging == @mushrooms.count(it => it.place is :hanging(_))
  claim result.hidden == @mushrooms.count(it => it.place is :hidden(_))
  claim result.stolen == @mushrooms.count(it => it.place is :stolen(_, _))
  claim result.spoiled == @mushrooms.count(it => it.place is :spoiled)

  Tally {
    carried: @count(:carried),
    hanging: @mushrooms.count(it => it.place is :hanging(_)),
    hidden: @mushrooms.count(it => it.place is :hidden(_)),
    stolen: @mushrooms.count(it => it.place is :stolen(_, _)),
    spoiled: @count(:spoiled),
  }
}

// Returns false if the squirrel's paws are full.
pub fn Harvest.pick(edit self, kind: Kind) -> Bool {
  spec fresh = Mushroom { kind, place: :carried, sun_needed: kind.drying_steps }
  claim @mushrooms == if result { old @mushrooms + [fresh] } else { old @mushrooms }
  claim result == ((old self).count(:carried) < paws_hold)

  if @count(:carried) >= paws_hold { return false }
  @mushrooms.push(Mushroom { kind, place: :carried, sun_needed: kind.drying_steps })
  true
}

// Hangs damp mushrooms and takes down dry ones, and returns how many of each. It's a swap, so it
// works even when the paws and the twig are both full.
pub fn Harvest.tend(edit self, twig: Twig) -> (Size, Size) {
  proved require @is_within_limits()
  spec was = old self
  spec to_hang =
    min(was.how_many(:damp, :carried), twig_holds - was.how_many(:damp, :hanging(twig)))
  spec to_take = min(was.how_many(:dry, :hanging(twig)), paws_hold - was.count(:carried) + to_hang)
  claim result == (to_hang, to_take)
  claim @count(:hanging(twig)) == was.count(:hanging(twig)) + to_hang - to_take

  hanging = Place.hanging(twig)
  twig_room = twig_holds - @count(hanging) + @count_dry(hanging)
  prove twig_room == twig_holds - @how_many(:damp, hanging)
  hung = @move(:damp, :carried, hanging, twig_room)
  (hung, @move(:dry, hanging, :carried, paws_hold - @count(:carried)))
}

pub type Dryness = damp | dry
Dryness is Json

pub fn Harvest.hide(edit self, dryness: Dryness, cache: Cache) -> Size {
  @move(dryness, :carried, :hidden(cache), cache_holds - @count(:hidden(cache)))
}

// Only dry mushrooms have moved, and only from the paws into hiding places. None has passed over a
// nearer place with room, or gone in ahead of one that's worth more days.
pub spec fn Harvest.is_put_away_in_order(self, spot: Spot, earlier: Harvest) -> Bool {
  @mushrooms.size == earlier.mushrooms.size and every i, was in earlier.mushrooms {
    now = @mushrooms[i]
    now == was
      or (is_dry_and_carried(was)
        and now.place is :hidden(cache)
        and now == Mushroom { ..was, place: :hidden(cache) }
        and (every other: Cache {
          if is_nearer(spot, other, cache) { @is_full(other) }
        })
        and every j, rival in earlier.mushrooms {
          if is_dry_and_carried(rival) and rival.kind.days_of_food > was.kind.days_of_food {
            @mushrooms[j].place is :hidden(other) and not is_nearer(spot, cache, other)
          }
        })
  }
}

// A dry mushroom is still carried only if every hiding place is full.
pub spec fn Harvest.has_no_more_to_put_away(self) -> Bool {
  (every cache: Cache { @is_full(cache) }) or every it in @mushrooms { not is_dry_and_carried(it) }
}

spec fn is_dry_and_carried(mushroom: Mushroom) -> Bool {
  mushroom.place == :carried and mushroom.sun_needed == 0
}

spec fn Harvest.is_full(self, cache: Cache) -> Bool { @count(:hidden(cache)) >= cache_holds }

// Hides the dry mushrooms that are carried, the most filling first, each as near to the spot as
// there's room.
pub fn Harvest.put_away(edit self, spot: Spot) {
  claim @is_put_away_in_order(spot, old self) and @has_no_more_to_put_away()

  while @best_dry_carried() is some(best) {
    cache = @nearest_with_room(spot) else return
    @mushrooms[best].place = :hidden(cache)
  }
}

fn Harvest.nearest_with_room(self, spot: Spot) -> Cache? {
  claim if result is some(cache) { not @is_full(cache) }
  claim every other: Cache {
    @is_full(other) or (result is some(cache) and not is_nearer(spot, other, cache))
  }

  wood.nearest_first(spot).first_where(cache => @count(:hidden(cache)) < cache_holds)
}

// The position in the record of the one that's worth the most days.
fn Harvest.best_dry_carried(self) -> Size? {
  claim if result is some(best) {
    best < @mushrooms.size and is_dry_and_carried(@mushrooms[best])
  }

  claim every it in @mushrooms {
    if is_dry_and_carried(it) {
      result is some(best) and it.kind.days_of_food <= @mushrooms[best].kind.days_of_food
    }
  }

  var best: Size? = none, most = 0
  for i, mushroom in @mushrooms {
    if mushroom.place == :carried and mushroom.is_dry() and mushroom.kind.days_of_food > most {
      (best, most) = (i, mushroom.kind.days_of_food)
    }
  }

  best
}

// Neither the squirrel nor a jay will touch a mushroom that has begun to rot.
pub fn Harvest.dig_up(edit self, cache: Cache) -> Size {
  @move(:dry, :hidden(cache), :carried, paws_hold - @count(:carried))
}

pub fn Harvest.steal(edit self, thief: Name, cache: Cache) -> Size {
  proved require @is_within_limits()
  claim @mushrooms.size == old @mushrooms.size
  claim every i, was in old @mushrooms {
    is_taken = was.place == :hidden(cache) and was.sun_needed == 0
    @mushrooms[i] == if is_taken { Mushroom { ..was, place: :stolen(thief, cache) } } else { was }
  }

  @move(:dry, :hidden(cache), :stolen(thief, cache), cache_holds)
}

// Moves as many as there's room for, and returns how many that was.
fn Harvest.move(edit self, dryness: Dryness, from: Place, to: Place, room: Int) -> Size {
  require to != :spoiled
  claim @mushrooms.size == old @mushrooms.size
  claim every i, earlier in old @mushrooms {
    is_movable = earlier.place == from and earlier.is_dry() == (dryness == :dry)
    @mushrooms[i] == earlier or (is_movable and @mushrooms[i] == Mushroom { ..earlier, place: to })
  }

  spec movable = (old self).how_many(dryness, from)
  claim result == min(movable, max(room, 0))
  claim every place: Place {
    @count(place)
      == (old self).count(place) + Int(place == to) * result - Int(place == from) * result
  }

  claim every other: Dryness {
    every place: Place {
      other == dryness or @how_many(other, place) == (old self).how_many(other, place)
    }
  }

  var moved: Size = 0
  for edit mushroom in @mushrooms {
    if moved < room and mushroom.place == from and mushroom.is_dry() == (dryness == :dry) {
      mushroom.place = to
      moved += 1
    }
  }

  moved
}

// A step of sun on these twigs.
pub fn Harvest.shine(edit self, twigs: [Twig]) {
  claim @mushrooms.size == old @mushrooms.size
  claim every i, was in old @mushrooms {
    is_drying = was.place is :hanging(twig) and twigs.has(twig) and was.sun_needed > 0
    @mushrooms[i]
      == if is_drying { Mushroom { ..was, sun_needed: was.sun_needed - 1 } } else { was }
  }

  for edit mushroom in @mushrooms {
    if mushroom.place is :hanging(twig) and twigs.has(twig) and not mushroom.is_dry() {
      mushroom.sun_needed -= 1
    }
  }
}

// A step of rain, which reaches only what's hanging. The squirrel's tail covers what it carries.
pub fn Harvest.rain(edit self) {
  claim @mushrooms.size == old @mushrooms.size
  claim every i, was in old @mushrooms {
    sun_needed = min(was.sun_needed + soaking, was.kind.drying_steps)
    @mushrooms[i] == if was.place is :hanging(_) { Mushroom { ..was, sun_needed } } else { was }
  }

  for edit mushroom in @mushrooms {
    if mushroom.place is :hanging(_) {
      mushroom.sun_needed = min(mushroom.sun_needed + soaking, mushroom.kind.drying_steps)
    }
  }
}

// Spoils all that was stored damp.
pub fn Harvest.rot(edit self) {
  claim every i, earlier in old @mushrooms {
    is_stored_damp = earlier.place is :hidden(_) and earlier.sun_needed > 0
    @mushrooms[i] == if is_stored_damp { Mushroom { ..earlier, place: :spoiled } } else { earlier }
  }

  for edit mushroom in @mushrooms {
    if mushroom.is_rotting() { mushroom.place = :spoiled }
  }
}
