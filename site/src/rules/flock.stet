// The jays' day: arriving, changing perches and raiding.
import random { Rng }
import ./diary { Event }
import ./harvest { Harvest, Mushroom }
import ./jay { Jay, Name, Temper }
import ./laws
import ./weather { last_step, since_dawn, steps_a_day }
import ./wood { Cache, Perch }

pub fn gather(temper: Temper, edit rng: Rng) -> List<Jay> {
  perches = rng.sample(Perch.all, Name.all.size)
  Name.all.map(name => Jay(name, perches[Int(name)], temper: temper))
}

// Each jay whose stay is up moves to a perch that's free.
pub fn change_perches(edit jays: [Jay], step: Int, edit rng: Rng) {
  claim every i, was in old jays {
    jays[i].remembers_as(was) and jays[i].activity == was.activity and jays[i].name == was.name
  }

  for i in 0..jays.size {
    if step % jays[i].name.stay != 0 { continue }
    free = Perch.all.filter(perch => jays.all(other => other.perch != perch))
    jays[i].move_to(rng.choice(free) else panic("there are more perches than jays"))
  }
}

// The jay has set off if it was due to, and otherwise no raid has begun or ended.
pub spec fn has_kept_schedule(before: Jay, after: Jay, step: Int, is_raining: Bool) -> Bool {
  is_on_time = if laws.is_due(after, step) {
    after.is_taking_off(after.name.tries)
  } else if before.activity is :raiding(_) {
    after.activity == before.activity
  } else {
    after.activity is not :raiding(_)
  }

  if step < before.name.first_day * steps_a_day { return identical(after, before) }
  is_on_time and after.remembers_as(before) and laws.keeps_watch(after, is_raining, step)
}

// Brings a jay into the wood, or sends it off on a raid, if it's time for that.
pub fn keep_schedule(edit jay: Jay, step: Int, is_raining: Bool) -> Event? {
  claim has_kept_schedule(old jay, jay, step, is_raining)

  arrival = jay.name.first_day * steps_a_day
  if step < arrival { return none }
  jay.settle(is_raining)
  if step == arrival { return :arrived(jay.name) }
  if since_dawn(step) != jay.name.raid_time { return none }
  jay.begin_raid()
  :set_off(jay.name, try jay.target())
}

// How long until a jay's next time for raiding, if that comes before winter.
pub fn steps_until_raid(name: Name, step: Int) -> Int? {
  claim if result is some(steps) {
    steps > 0
      and step + steps < last_step
      and (step + steps).floor_mod(steps_a_day) == name.raid_time
  }

  claim every later in step + 1..last_step {
    if later.floor_mod(steps_a_day) == name.raid_time {
      result is some(steps) and step + steps <= later
    }
  }

  steps = (name.raid_time - step - 1).floor_mod(steps_a_day) + 1
  if step + steps < last_step { steps } else { none }
}

// Each of these jays that was landing has taken all that's dry there, unless another got it first.
// Nothing else has changed.
pub spec fn have_robbed(jays: [Jay], before: Harvest, after: Harvest) -> Bool {
  after.mushrooms.size == before.mushrooms.size and every i, was in before.mushrooms {
    now = after.mushrooms[i]
    if was.place is :hidden(cache)
        and was.sun_needed == 0
        and any jay in jays { jay.is_landing_at(cache) } {
      any jay in jays {
        jay.is_landing_at(cache) and now == Mushroom { ..was, place: :stolen(jay.name, cache) }
      }
    } else {
      now == was
    }
  }
}

// What a step of raiding does to a jay.
pub spec fn has_flown(before: Jay, after: Jay) -> Bool {
  if before.activity is not :raiding(_) { return identical(after, before) }
  laws.flies_on(before, after) and every cache: Cache {
    after.saw_used(cache) == before.saw_used(cache)
      and (before.is_landing_at(cache) or after.doubts(cache) == before.doubts(cache))
      and after.belief(cache) == if before.is_landing_at(cache) { 0 } else { before.belief(cache) }
  }
}

// Plays a step of a jay's raid, if it's on one.
pub fn raid(edit jay: Jay, edit harvest: Harvest) -> Event? {
  proved require harvest.is_within_limits()
  claim have_robbed([old jay], old harvest, harvest)
  claim has_flown(old jay, jay)

  // It flies on from a landing just when it found nothing, has a try left, and expects food
  // elsewhere.
  claim if (old jay).activity is :raiding(flight) and flight.steps_left <= 1 {
    found = (old harvest).how_many(:dry, :hidden(flight.target))
    (jay.activity is :raiding(_))
      == (found == 0 and flight.tries_left > 1 and any cache: Cache { jay.belief(cache) > 0 })
  }

  // It disturbs only the place that it believes is richest.
  claim every i, mushroom in old harvest.mushrooms {
    harvest.mushrooms[i] == mushroom
      or (mushroom.place is :hidden(cache) and (old jay).is_richest(cache))
  }

  cache = try jay.fly()
  count = harvest.steal(jay.name, cache)
  jay.finish_search(count > 0)
  :searched(jay.name, cache, count)
}
