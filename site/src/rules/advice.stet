// What most needs the player's attention.
import ./flock
import ./game { Game }
import ./harvest { Harvest }
import ./jay { Jay, Name }
import ./weather { last_step }
import ./wood { Cache, Twig }

const last_call = 20

pub type Advice =
  | begin
  | rescue(jay: Name, cache: Cache)
  | rescue_next(jay: Name, cache: Cache)
  | protect(jay: Name, cache: Cache)
  | beat_winter
  | use_rain
  | beat_shower
  | expect_shower
  | shake_off(jay: Name)
  | hide
  | fetch(Twig)
  | hang
  | pick

// How long until a jay sets off, if it has a raid still to come. That's zero if it's flying.
fn steps_until_flight(jay: Jay, step: Int) -> Int? {
  if jay.target() is none { flock.steps_until_raid(jay.name, step) } else { 0 }
}

// The real store that a jay will find next, if it has a raid still to come.
pub fn threatened_by(jay: Jay, game: Game) -> Cache? {
  if steps_until_flight(jay, game.step) is none { return none }
  jay.itinerary().first_where(cache => game.harvest.count_dry(:hidden(cache)) > 0)
}

// The nearest raid comes first. A jay that's flying isn't watching, so it's too late to fool it.
fn worst_threat(game: Game) -> Advice? {
  for jay in game.jays.sorted_by(it => steps_until_flight(it, game.step) else last_step) {
    cache = threatened_by(jay, game) else continue
    target = jay.target() else return :protect(jay.name, cache)
    return if target == cache { :rescue(jay.name, cache) } else { :rescue_next(jay.name, cache) }
  }

  none
}

// Whether the mushrooms that the advice speaks of are really there.
spec fn fits(advice: Advice, harvest: Harvest) -> Bool {
  match advice {
    :rescue(_, cache) | :rescue_next(_, cache) | :protect(_, cache) =>
      harvest.how_many(:dry, :hidden(cache)) > 0
    :beat_shower => any twig: Twig { harvest.how_many(:dry, :hanging(twig)) > 0 }
    :expect_shower => any it in harvest.mushrooms { it.place is :hanging(_) }
      and every twig: Twig { harvest.how_many(:dry, :hanging(twig)) == 0 }
    :fetch(twig) => harvest.how_many(:dry, :hanging(twig)) > 0
    :shake_off(_) | :hide => harvest.how_many(:dry, :carried) > 0
    :hang => harvest.how_many(:damp, :carried) > 0
    :begin | :beat_winter | :use_rain | :pick => true
  }
}

pub fn advise(game: Game) -> Advice {
  claim fits(result, game.harvest)
  claim if result is :shake_off(name) { game.jays[Int(name)].is_tailing() }
  claim if result == :hide {
    every jay in game.jays { not jay.is_tailing() }
  }

  harvest = game.harvest
  if harvest.mushrooms.is_empty() { return :begin }
  if worst_threat(game) is some(warning) { return warning }
  if last_step - game.step <= last_call { return :beat_winter }
  if game.is_raining() { return :use_rain }
  is_overcast = game.weather.outlook(game.step).is_overcast()
  ready = Twig.all.first_where(twig => harvest.count_dry(:hanging(twig)) > 0)
  if is_overcast and ready is not none { return :beat_shower }
  if is_overcast and harvest.tally().hanging > 0 { return :expect_shower }
  if harvest.count_dry(:carried) > 0 {
    tail = game.jays.first_where(jay => jay.is_tailing()) else return :hide
    return :shake_off(tail.name)
  }

  if ready is some(twig) { return :fetch(twig) }
  if harvest.count(:carried) > 0 { :hang } else { :pick }
}
