// The calendar and the weather. Time is counted in the squirrel's steps since the first dawn.
import random
import ./wood { Twig }

pub const steps_a_day = 60
pub const days = 5
pub const last_step = days * steps_a_day
pub const shower_steps = 6

pub fn day_of(step: Int) -> Int { step / steps_a_day }

pub fn since_dawn(step: Int) -> Int { step % steps_a_day }

// The steps at which an autumn's showers begin, in order.
pub data Weather { showers: List<Int> }

// The first shower is late enough for a first batch to dry, and the last two days have two each.
pub fn Weather.new(seed: Int) -> Weather {
  var rng = random.new(seed), showers = List<Int>()
  for day in 0..days {
    dawn = day * steps_a_day
    if day >= days - 2 { showers.push(dawn + rng.between(8, 22)) }
    showers.push(dawn + rng.between(if day is 1 | 2 { 14 } else { 40 }, 50))
  }

  Weather { showers }
}

pub fn Weather.is_raining(self, step: Int) -> Bool {
  @showers.any(start => start <= step < start + shower_steps)
}

pub fn Weather.is_sunny(self, twig: Twig, step: Int) -> Bool {
  twig.sun_from <= since_dawn(step) < twig.sun_until and not @is_raining(step)
}

pub type Outlook = rain_in(steps: Int) | rain_for(steps: Int) | clear

// Clouds gather a little before the rain, as a warning.
pub fn Outlook.is_overcast(self) -> Bool { self is :rain_in(0..=10) | :rain_for(_) }

pub fn Weather.outlook(self, step: Int) -> Outlook {
  start = @showers.first_where(shower => step < shower + shower_steps) else return :clear
  if step < start { :rain_in(start - step) } else { :rain_for(start + shower_steps - step) }
}
