// What a jay sees, remembers and raids. This file knows nothing of the real mushrooms, so a jay
// has only its own memory to go on.
import json { Json }
import ./laws
import ./wood { Cache, Perch, overlooks }

pub const flight_steps = 8

// A jay arrives on its first day, changes perch after each stay, and sets off on a raid at the same
// time every day. It gives up once it has tried so many hiding places.
pub table Name | label: Str | first_day: Int | stay: Int | raid_time: Int | tries: Size {
  pip          | "Pip"      | 0              | 9         | 48             | 1
  madge        | "Madge"    | 1              | 13        | 18             | 1
  gall         | "Old Gall" | 2              | 17        | 32             | 2
}

// The two kinds of autumn. In a wily one, the jays tail the squirrel and learn to doubt.
pub type Temper = plain | wily
Temper is Json

// What the squirrel appears to do at a hiding place, which may be a pretense.
pub type Use = put_in(count: Size) | took_out(count: Size)

// One flight of a raid, which took off from the point (x, y).
pub data Raid { target: Cache, takeoff: (Int, Int), steps_left: Size, tries_left: Size }

pub type Activity = away | watching | sheltering | raiding(Raid)

pub type Jay {
  pub readonly name: Name,
  pub readonly temper: Temper,
  // This goes on changing while the jay is off raiding or tailing.
  pub readonly perch: Perch,
  pub readonly activity: Activity,
  // Each hiding place that it has seen used, and how many mushrooms it believes are there.
  memory: Map<Cache, Size>,
  // The places where it no longer believes what it sees buried.
  doubted: Set<Cache>,
}
  claim every cache: Cache {
    if @doubts(cache) { @temper == :wily and @belief(cache) == 0 }
  }
  // It never raids a place while it doubts it.
  claim if @activity is :raiding(raid) { not @doubts(raid.target) }
  claim if @activity is :raiding(raid) { @saw_used(raid.target) and @is_richest(raid.target) }

pub fn Jay.new(name: Name, perch: Perch, temper: Temper = :plain) -> Jay {
  claim every cache: Cache { not result.saw_used(cache) and not result.doubts(cache) }

  Jay { name, temper, perch, activity: :away, memory: Map(), doubted: Set() }
}

pub fn Jay.saw_used(self, cache: Cache) -> Bool { @memory.has(cache) }

pub fn Jay.belief(self, cache: Cache) -> Size { @memory.get(cache) else 0 }

pub fn Jay.doubts(self, cache: Cache) -> Bool { @doubted.has(cache) }

pub fn Jay.doubted_places(self) -> List<Cache> { Cache.all.filter(cache => @doubts(cache)) }

pub spec fn Jay.is_richest(self, cache: Cache) -> Bool {
  @belief(cache) > 0 and every other: Cache { @belief(other) <= @belief(cache) }
}

pub spec fn Jay.remembers_as(self, other: Jay) -> Bool {
  identical(@memory, other.memory) and identical(@doubted, other.doubted)
}

pub spec fn Jay.is_taking_off(self, tries: Int) -> Bool {
  @activity is :raiding(raid) and raid.steps_left == flight_steps and raid.tries_left == tries
}

// Whether its raid has just one step left, which it will spend searching this place.
pub spec fn Jay.is_landing_at(self, cache: Cache) -> Bool {
  @activity is :raiding(raid) and raid.target == cache and raid.steps_left <= 1
}

// A wily jay that expects no food anywhere keeps its watch from just behind the squirrel.
pub fn Jay.is_tailing(self) -> Bool {
  @temper == :wily and @activity == :watching and Cache.all.all(cache => @belief(cache) == 0)
}

pub fn Jay.sees(self, cache: Cache) -> Bool {
  claim result == laws.is_in_view(self, cache)

  @is_tailing() or (@activity == :watching and overlooks(@perch, cache))
}

pub fn Jay.target(self) -> Cache? {
  if @activity is :raiding(raid) { raid.target } else { none }
}

// The place that it believes is richest. In a tie, it prefers the one that it saw used first.
pub fn Jay.favorite(self) -> Cache? {
  claim if result is some(cache) { @is_richest(cache) }
  claim every i, cache in @memory.keys() {
    if result == cache {
      every earlier in @memory.keys()[..i] { @belief(earlier) < @belief(cache) }
    }
  }

  claim if result is none {
    every cache: Cache { @belief(cache) == 0 }
  }

  var best: Cache? = none, most = 0
  for cache, count in @memory {
    invariant if best is some(found) { @belief(found) == most > 0 } else { most == 0 }

    // No place that it has considered so far is richer.
    invariant every other: Cache { _rest.has(other) or @belief(other) <= most }

    if count > most { (best, most) = (cache, count) }
  }

  best
}

// This is the only way that a jay learns of a place.
pub fn Jay.witness(edit self, cache: Cache, use: Use) {
  spec is_seen = laws.is_in_view(old self, cache)
  claim if is_seen { @saw_used(cache) } else { identical(self, old self) }
  claim if is_seen and use is :put_in(count) {
    @belief(cache) == if (old self).doubts(cache) { 0 } else { old @belief(cache) + count }
  }

  claim if is_seen and use is :took_out(count) {
    @belief(cache) == max(old @belief(cache) - count, 0)
  }

  claim every other: Cache {
    other == cache or @memory.get(other) == (old @memory).get(other)
  }

  spec sees_dig = is_seen and use is :took_out(count) and count > 0
  claim every place: Cache {
    @doubts(place) == ((old self).doubts(place) and not (sees_dig and place == cache))
  }

  // Its memory stays in the order in which it first saw each place used, which settles ties.
  spec is_news = is_seen and not (old self).saw_used(cache)
  claim @memory.keys() == if is_news { old @memory.keys() + [cache] } else { old @memory.keys() }

  if not @sees(cache) { return }
  if use is :took_out(1..) { _ = @doubted.swap_remove(cache) }
  @memory[cache] = match use {
    :put_in(_) if @doubts(cache) => 0
    :put_in(count) => @belief(cache) + count
    :took_out(count) => max(@belief(cache) - count, 0)
  }
}

// A jay that's out raiding will come back to the new perch.
pub fn Jay.move_to(edit self, perch: Perch) {
  claim @remembers_as(old self)

  @perch = perch
}

// A perched jay keeps watch, except that it tucks its head in during a shower.
pub fn Jay.settle(edit self, is_raining: Bool) {
  claim @remembers_as(old self)

  if @activity is :raiding(_) { return }
  @activity = if is_raining { :sheltering } else { :watching }
}

// A jay that knows of nothing to steal stays where it is.
pub fn Jay.begin_raid(edit self) {
  claim @remembers_as(old self)
  claim every cache: Cache {
    if @belief(cache) > 0 { @target() is not none }
  }

  @set_off((@perch.x, @perch.y), @name.tries)
}

fn Jay.set_off(edit self, takeoff: (Int, Int), tries_left: Size) {
  target = @favorite() else return
  @activity = :raiding(Raid { target, takeoff, steps_left: flight_steps, tries_left })
}

// Flies for a step, and returns the hiding place if it has landed there.
pub fn Jay.fly(edit self) -> Cache? {
  claim @remembers_as(old self)
  claim if result is some(cache) { @saw_used(cache) and @is_richest(cache) }

  :raiding(raid) = @activity else return none
  if raid.steps_left <= 1 { return raid.target }
  @activity = :raiding(Raid { ..raid, steps_left: raid.steps_left - 1 })
  none
}

// Having searched its target, the jay knows that nothing is left there. If it found nothing and
// has tries left, it goes on to the next richest place.
pub fn Jay.finish_search(edit self, found_any: Bool) {
  claim @memory.keys() == old @memory.keys() and identical(@doubted, old @doubted)
  claim every cache: Cache { @saw_used(cache) == (old self).saw_used(cache) }
  claim every cache: Cache {
    @belief(cache) == if old @target() == cache { 0 } else { (old self).belief(cache) }
  }

  :raiding(raid) = @activity else return
  @activity = :watching
  @memory[raid.target] = 0
  here = raid.target.spot
  if not found_any and raid.tries_left > 1 { @set_off((here.x, here.y), raid.tries_left - 1) }
}

// What a wily jay learns from being fooled, once it has searched the place.
pub fn Jay.begin_doubting(edit self, cache: Cache) {
  require @temper == :wily, @belief(cache) == 0
  claim identical(self, Jay { ..old self, doubted: @doubted })
  claim every place: Cache {
    @doubts(place) == (place == cache or (old self).doubts(place))
  }

  _ = @doubted.add(cache)
}

// The places that its present or next raid will search, for as long as it finds nothing.
pub fn Jay.itinerary(self) -> List<Cache> {
  var raider = copy self, places = List<Cache>()
  if raider.target() is none { raider.begin_raid() }
  while raider.target() is some(cache) {
    places.push(cache)
    raider.finish_search(false)
  }

  places
}
