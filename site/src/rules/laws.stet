// What one step may do, in terms of the game before and after it. game.stet claims these laws of
// Game's public methods, however the work is shared among their helpers.
//
// They don't call the likes of `is_dry` or `is_sunny`, so that a slip in one of those can't change
// a law along with the code.
//
// After the terms that they share come six rules, in the order in which README.md gives them.
import ./diary { Entry }
import ./errand { Errand }
import ./fooling { is_misled }
import ./game { Game, pretended_count }
import ./harvest { Dryness, Kind, Mushroom, Place, cache_holds, paws_hold, soaking }
import ./jay { Jay, Name, Raid, flight_steps }
import ./weather { Weather, shower_steps, steps_a_day }
import ./wood { Cache, Twig, overlooks }

pub spec fn are_kept(before: Game, after: Game) -> Bool {
  the_clock_skips_no_step(before, after)
    and only_a_landing_steals(before, after)
    and a_landing_leaves_nothing_dry(before, after)
    and raids_keep_time(before, after)
    and jays_believe_what_they_see(before, after)
    and doubts_last_until_a_dig(before, after)
    and no_trick_is_made_up(before, after)
    and only_weather_dries_or_soaks(before, after)
    and no_damp_store_lasts_the_night(before, after)
    and every_pick_is_recorded(before, after)
    and every_move_has_a_cause(before, after)
    and chores_move_all_they_can(before, after)
}

// So nothing gets past a nightfall or a jay's time for raiding, and the clock never goes back.
pub spec fn the_clock_skips_no_step(before: Game, after: Game) -> Bool {
  after.step - before.step is 0 | 1
}

// The errand that the squirrel will finish in its next step, if it's already at the right spot.
pub spec fn next_chore(game: Game) -> Errand? {
  match game.errands.first() {
    some(:pick(patch)) if game.squirrel == patch.spot => :pick(patch)
    some(:tend(twig)) if game.squirrel == twig.spot => :tend(twig)
    some(:visit(cache, deed)) if game.squirrel == cache.spot => :visit(cache, deed)
    else => none
  }
}

spec fn chore_done(before: Game, after: Game) -> Errand? {
  if after.step == before.step { none } else { next_chore(before) }
}

pub spec fn is_wet(weather: Weather, step: Int) -> Bool {
  any start in weather.showers { start <= step < start + shower_steps }
}

spec fn night_falls(before: Game, after: Game) -> Bool {
  after.step != before.step and after.step % steps_a_day == 0
}

// Rule 1. A jay raids only places that it saw used, and goes first to the one it believes is
// richest.

// A thief has landed on a place that it saw used, and believes that no other holds more.
pub spec fn only_a_landing_steals(before: Game, after: Game) -> Bool {
  every i, now in after.harvest.mushrooms {
    if now.place is :stolen(name, cache) and before.harvest.mushrooms.get(i) != now {
      thief = before.jays[Int(name)]
      thief.is_landing_at(cache) and thief.saw_used(cache) and thief.is_richest(cache)
    }
  }
}

pub spec fn a_landing_leaves_nothing_dry(before: Game, after: Game) -> Bool {
  after.step == before.step or every now in after.harvest.mushrooms {
    if now.place is :hidden(cache) and now.sun_needed == 0 {
      every jay in before.jays { not jay.is_landing_at(cache) }
    }
  }
}

// A jay that expects food anywhere sets off at its own time each day. At any other time, a flight
// can only go on, or end, or lead to the next of its jay's tries.
pub spec fn raids_keep_time(before: Game, after: Game) -> Bool {
  every i, was in before.jays {
    now = after.jays[i]
    if after.step == before.step {
      now.activity == was.activity
    } else if is_due(now, after.step) {
      now.is_taking_off(now.name.tries)
    } else {
      flies_on(was, now)
    }
  }
}

// Whether it has to set off at this step.
pub spec fn is_due(jay: Jay, step: Int) -> Bool {
  step > jay.name.first_day * steps_a_day
    and step % steps_a_day == jay.name.raid_time
    and any cache: Cache { jay.belief(cache) > 0 }
}

pub spec fn flies_on(was: Jay, now: Jay) -> Bool {
  match was.activity {
    :raiding(raid) if raid.steps_left > 1 =>
      now.activity == :raiding(Raid { ..raid, steps_left: raid.steps_left - 1 })
    :raiding(raid) if raid.tries_left > 1 =>
      now.activity is not :raiding(_) or now.is_taking_off(raid.tries_left - 1)
    else => now.activity is not :raiding(_)
  }
}

// Rule 2. A jay counts what it sees, and doubts only places where it was fooled.

pub spec fn jays_watch_unless_it_rains(game: Game) -> Bool {
  every jay in game.jays { keeps_watch(jay, is_wet(game.weather, game.step), game.step) }
}

// A jay stays away until its first day. Then it keeps watch, except on a raid or in the rain.
pub spec fn keeps_watch(jay: Jay, is_raining: Bool, step: Int) -> Bool {
  if step < jay.name.first_day * steps_a_day {
    jay.activity == :away
  } else if jay.activity is not :raiding(_) {
    jay.activity == if is_raining { :sheltering } else { :watching }
  }
}

// A jay that's watching sees what its perch overlooks. A wily one whose counts are all zero is
// tailing the squirrel, and sees every place.
pub spec fn is_in_view(jay: Jay, cache: Cache) -> Bool {
  is_tailing = jay.temper == :wily and every place: Cache { jay.belief(place) == 0 }
  jay.activity == :watching and (is_tailing or overlooks(jay.perch, cache))
}

// How many mushrooms a jay sees go into a place, which is negative if they come out. Unless it's a
// pretense, that's the number that really left the squirrel's paws.
spec fn seen_going_in(jay: Jay, cache: Cache, chore: Errand?, left_paws: Int) -> Int {
  if not is_in_view(jay, cache) { return 0 }
  match chore {
    some(:visit(used, :pretend)) if used == cache => pretended_count
    some(:visit(used, _)) if used == cache => left_paws
    else => 0
  }
}

// Whether this holds of every jay at every place. It's given the jay before and after, and how many
// the jay saw go in there.
spec fn for_every_jay_and_place(
  chore: Errand?,
  before: Game,
  after: Game,
  holds: fn(Jay, Jay, Cache, Int) -> Bool,
) -> Bool {
  left_paws = before.harvest.count(:carried) - after.harvest.count(:carried)
  every i, was in before.jays {
    every cache: Cache {
      holds(was, after.jays[i], cache, seen_going_in(was, cache, chore, left_paws))
    }
  }
}

// A jay's count changes by just what it sees go in or out, and its own search sets that to zero.
// Where it has a doubt, its count stays at zero.
pub spec fn jays_believe_what_they_see(before: Game, after: Game) -> Bool {
  for_every_jay_and_place(chore_done(before, after), before, after, (was, now, cache, seen) => {
    count = if has_searched(was, cache, before, after) { 0 } else { count_after(was, cache, seen) }
    now.belief(cache) == count and now.saw_used(cache) == (was.saw_used(cache) or seen != 0)
  })
}

// A doubt can begin only as its jay lands on the place, and ends just when it sees a dig there.
pub spec fn doubts_last_until_a_dig(before: Game, after: Game) -> Bool {
  for_every_jay_and_place(chore_done(before, after), before, after, (was, now, cache, seen) => {
    has_searched(was, cache, before, after) or now.doubts(cache) == still_doubts(was, cache, seen)
  })
}

// The last two laws partway through a step, once the squirrel has done its chore, and before any
// jay has searched.
pub spec fn have_witnessed(chore: Errand?, before: Game, after: Game) -> Bool {
  for_every_jay_and_place(chore, before, after, (was, now, cache, seen) => {
    now.belief(cache) == count_after(was, cache, seen)
      and now.doubts(cache) == still_doubts(was, cache, seen)
      and now.saw_used(cache) == (was.saw_used(cache) or seen != 0)
  })
}

spec fn count_after(jay: Jay, cache: Cache, seen: Int) -> Int {
  if jay.doubts(cache) { 0 } else { max(jay.belief(cache) + seen, 0) }
}

spec fn still_doubts(jay: Jay, cache: Cache, seen: Int) -> Bool { jay.doubts(cache) and seen >= 0 }

spec fn has_searched(jay: Jay, cache: Cache, before: Game, after: Game) -> Bool {
  after.step != before.step and jay.is_landing_at(cache)
}

// Whether the diary has a search of this place by which the jay was fooled.
pub spec fn was_fooled(name: Name, cache: Cache, diary: [Entry]) -> Bool {
  any line, entry in diary {
    entry.event == :searched(name, cache, 0) and is_misled(name, cache, diary[..line])
  }
}

// Rule 3. A player who never pretends and never digs fools no jay.

// The winter credits tricks from the diary, so that has to have none that the player didn't play.
pub spec fn no_trick_is_made_up(before: Game, after: Game) -> Bool {
  notes_no_other_trick(chore_done(before, after), before, after)
}

pub spec fn notes_no_other_trick(chore: Errand?, before: Game, after: Game) -> Bool {
  chore is some(:visit(_, :pretend | :dig_up)) or tricks_noted(after) == tricks_noted(before)
}

pub spec fn tricks_noted(game: Game) -> Int { game.diary.count(it => it.event.is_trick()) }

pub proof fn no_doubt_without_a_trick(game: Game) {
  claim every jay in game.jays {
    every cache: Cache {
      if jay.doubts(cache) { game.temper == :wily and tricks_noted(game) > 0 }
    }
  }
}

// Rule 4. A mushroom stored before it is dry will rot.

// Sun and rain act on all that's hanging, and nothing else makes a mushroom drier or damper.
pub spec fn only_weather_dries_or_soaks(before: Game, after: Game) -> Bool {
  every i, was in before.harvest.mushrooms {
    after.harvest.mushrooms.get(i) is some(now)
      and now.sun_needed
        == if after.step == before.step {
          was.sun_needed
        } else {
          sun_needed_after(was, now.place, before.weather, before.step)
        }
  }
}

// How much more sun a mushroom needs once it has spent the given step in this place.
pub spec fn sun_needed_after(mushroom: Mushroom, place: Place, weather: Weather, step: Int) -> Int {
  needed = mushroom.sun_needed
  match place {
    :hanging(_) if is_wet(weather, step) => min(needed + soaking, mushroom.kind.drying_steps)
    :hanging(twig) if is_in_sun(twig, weather, step) => max(needed - 1, 0)
    else => needed
  }
}

spec fn is_in_sun(twig: Twig, weather: Weather, step: Int) -> Bool {
  twig.sun_from <= step % steps_a_day < twig.sun_until and not is_wet(weather, step)
}

pub spec fn no_damp_store_lasts_the_night(before: Game, after: Game) -> Bool {
  every now in after.harvest.mushrooms {
    if night_falls(before, after) and now.place is :hidden(_) { now.sun_needed == 0 }
  }
}

// A mushroom starts out needing all of its sun, and gets it only on a sunny twig, a step at a time.
// That's no further law, since it follows from these three.
pub proof fn dries_only_in_sun(before: Game, after: Game) {
  require the_clock_skips_no_step(before, after)
  require only_weather_dries_or_soaks(before, after)
  require every_pick_is_recorded(before, after)
  claim every i, now in after.harvest.mushrooms {
    needed = before.harvest.mushrooms.get(i)?.sun_needed else now.kind.drying_steps
    if now.sun_needed < needed {
      now.place is :hanging(twig)
        and is_in_sun(twig, before.weather, before.step)
        and needed - now.sun_needed == after.step - before.step
    }
  }
}

// Rule 5. Every picked mushroom is carried, hanging, hidden, stolen or spoiled.

pub spec fn every_pick_is_recorded(before: Game, after: Game) -> Bool {
  records_the_pick(chore_done(before, after), before, after)
}

// The record grows only by a pick, which takes as much from its patch as the paws have room for.
pub spec fn records_the_pick(chore: Errand?, before: Game, after: Game) -> Bool {
  growing = if chore is some(:pick(patch)) { before.patches.growing(patch) } else { List<Kind>() }
  after.harvest.has_picked(growing, before.harvest)
}

// A mushroom stays where it is, unless the squirrel moves it, or it's stolen from its hiding place
// or rots there at nightfall. That may be in the very step in which it's hidden.
pub spec fn every_move_has_a_cause(before: Game, after: Game) -> Bool {
  chore = chore_done(before, after)
  every i, was in before.harvest.mushrooms {
    after.harvest.mushrooms.get(i) is some(now)
      and (now.place == was.place or match now.place {
        :stolen(_, cache) => was.sun_needed == 0 and is_left_in(cache, was, chore)
        :spoiled => was.sun_needed > 0
          and night_falls(before, after)
          and any cache: Cache { is_left_in(cache, was, chore) }
        else => chore_moves(chore, was, now.place)
      })
  }
}

// Whether this chore can take a mushroom to that place.
pub spec fn chore_moves(chore: Errand?, mushroom: Mushroom, to: Place) -> Bool {
  dryness: Dryness = if mushroom.sun_needed == 0 { :dry } else { :damp }
  match (mushroom.place, to) {
    (:carried, :hanging(twig)) => chore == :tend(twig) and dryness == :damp
    (:hanging(twig), :carried) => chore == :tend(twig) and dryness == :dry
    (:carried, :hidden(cache)) => chore == :visit(cache, :hide(dryness))
    (:hidden(cache), :carried) => chore == :visit(cache, :dig_up) and dryness == :dry
    else => false
  }
}

spec fn is_left_in(cache: Cache, mushroom: Mushroom, chore: Errand?) -> Bool {
  mushroom.place == :hidden(cache) or chore_moves(chore, mushroom, :hidden(cache))
}

pub spec fn chores_move_all_they_can(before: Game, after: Game) -> Bool {
  moves_all_it_can(chore_done(before, after), before, after)
}

// What's hidden or dug up is as many as there are, or as many as there's room for.
pub spec fn moves_all_it_can(chore: Errand?, before: Game, after: Game) -> Bool {
  was = before.harvest
  left_paws = was.count(:carried) - after.harvest.count(:carried)
  match chore {
    some(:visit(cache, :hide(dryness))) =>
      left_paws == min(was.how_many(dryness, :carried), cache_holds - was.count(:hidden(cache)))
    some(:visit(cache, :dig_up)) =>
      -left_paws == min(was.how_many(:dry, :hidden(cache)), paws_hold - was.count(:carried))
    else => true
  }
}

// Rule 6. What's dry in the paws is put away when winter comes.

// It takes no step, and the jays and the diary, which has the times that they were fooled, are as
// they were.
pub spec fn has_put_away(dusk: Game, after: Game) -> Bool {
  after.step == dusk.step
    and after.squirrel == dusk.squirrel
    and identical(after.jays, dusk.jays)
    and identical(after.diary, dusk.diary)
    and after.harvest.is_put_away_in_order(dusk.squirrel, dusk.harvest)
    and after.harvest.has_no_more_to_put_away()
}
