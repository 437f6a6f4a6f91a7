import ./jay { Temper }
import ./players
import ./recording { Seed }

// The first theft that comes of each jay's present or next raid, if the squirrel only waits.
fn coming_theft(take game: Game) -> (Name, Cache)? {
  var back_home = Set<Name>()
  game.stop()
  while not game.is_over() {
    raiders = game.jays.filter(jay => jay.favorite() is not none and not back_home.has(jay.name))
    if raiders.is_empty() { break }
    written = game.diary.size
    game.send(:wait)
    game.advance()
    for entry in game.diary[written..] {
      :searched(name, cache, stolen) = entry.event else continue
      if stolen > 0 and not back_home.has(name) { return (name, cache) }
      if game.jays[Int(name)].target() is none { back_home.add(name) }
    }
  }

  none
}

fn warning(advice: Advice) -> (Name, Cache)? {
  match advice {
    :rescue(name, cache) | :rescue_next(name, cache) | :protect(name, cache) => (name, cache)
    else => none
  }
}

fn check_warnings(game: Game) {
  if coming_theft(game) is some((thief, cache)) {
    expect threatened_by(game.jays[Int(thief)], game) == cache
    expect warning(advise(game)) == (thief, cache)
  } else {
    expect game.jays.all(jay => threatened_by(jay, game) is none)
    expect warning(advise(game)) is none
  }
}

test "the warnings foretell the next theft, and there are none if it won't come" (seed: Seed) {
  set_time_limit(120s)
  ended = players.look_between_errands(seed, each(Temper.all), (game, _) => check_warnings(game))
  check_warnings(ended)
}
