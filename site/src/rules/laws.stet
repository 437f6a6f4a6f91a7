// What one step may do, in terms of the game before and after it. game.stet claims these laws of
// every way to change a Game, however the work is shared among its helpers.
//
// They don't call the likes of `is_dry` or `is_sunny`, so that a slip in one of those can't change
// a law along with the code.
import ./game { Game }
import ./harvest { Mushroom, Place, soaking }
import ./weather { Weather, shower_steps, steps_a_day }
import ./wood { Cache, Twig }

spec fn is_wet(weather: Weather, step: Int) -> Bool {
  any start in weather.showers { start <= step < start + shower_steps }
}

spec fn is_in_sun(twig: Twig, weather: Weather, step: Int) -> Bool {
  twig.sun_from <= step % steps_a_day < twig.sun_until and not is_wet(weather, step)
}

// How much more sun a mushroom needs once it has spent the given step in this place.
pub spec fn sun_needed_after(mushroom: Mushroom, place: Place, weather: Weather, step: Int) -> Int {
  needed = mushroom.sun_needed
  match place {
    :hanging(_) if is_wet(weather, step) => min(needed + soaking, mushroom.kind.drying_steps)
    :hanging(twig) if is_in_sun(twig, weather, step) => max(needed - 1, 0)
    else => needed
  }
}

// Sun and rain act on all that's hanging, and nothing else makes a mushroom drier or damper.
pub spec fn only_weather_dries_or_soaks(before: Game, after: Game) -> Bool {
  every i, was in before.harvest.mushrooms {
    after.harvest.mushrooms.get(i) is some(now)
      and now.sun_needed
        == if after.step == before.step {
          was.sun_needed
        } else {
          sun_needed_after(was, now.place, before.weather, before.step)
        }
  }
}

// A mushroom starts out needing all of its sun, and gets it only on a sunny twig, a step at a time.
pub spec fn dries_only_in_sun(before: Game, after: Game) -> Bool {
  every i, now in after.harvest.mushrooms {
    needed = before.harvest.mushrooms.get(i)?.sun_needed else now.kind.drying_steps
    if now.sun_needed < needed {
      now.place is :hanging(twig)
        and is_in_sun(twig, before.weather, before.step)
        and needed - now.sun_needed == after.step - before.step
    }
  }
}

// A thief has landed on a place that it saw used, and believes that no other holds more.
pub spec fn only_a_landing_steals(before: Game, after: Game) -> Bool {
  every i, now in after.harvest.mushrooms {
    if now.place is :stolen(name, cache) and before.harvest.mushrooms.get(i) != now {
      thief = before.jays[Int(name)]
      thief.is_landing_at(cache) and thief.saw_used(cache) and thief.is_richest(cache)
    }
  }
}

pub spec fn a_landing_leaves_nothing_dry(before: Game, after: Game) -> Bool {
  after.step == before.step or every now in after.harvest.mushrooms {
    if now.place is :hidden(cache) and now.sun_needed == 0 {
      every jay in before.jays { not jay.is_landing_at(cache) }
    }
  }
}
