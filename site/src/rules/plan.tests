import random
import ./helpers { finished, lined_up, rehearse, run, witnesses_of }
import ./jay { Temper }
import ./players
import ./recording { Seed }
import ./wood { Cache, Patch }

fn snag_behind(errands: [Errand], errand: Errand) -> Snag? {
  plan = rehearse(lined_up(Game(1), errands), errand)
  if plan.outcome is :in_vain(snag) { snag } else { none }
}

test "a plan starts where the squirrel's errands end" {
  plan = rehearse(lined_up(Game(1), [:pick(:moss)]), :visit(:hollow, :hide(:damp)))
  expect plan.start == :moss and plan.route == [:oak_foot, :hollow] and plan.steps() == 3
  expect plan.visit() is Visit { cache: :hollow, deed: :hide(:damp), count: 2, .. }
}

test "each errand that's in vain has its own reason" {
  fill: List<Errand> = [:pick(:moss), :pick(:clover)]
  refill: List<Errand> = [:pick(:ferns), :pick(:needles)]
  hang = fill + [Errand.tend(:pine)]
  hide = Errand.visit(:log, :hide(:damp))
  expect snag_behind([:pick(:moss)], :pick(:moss)) == :nothing_growing
  expect snag_behind(fill, :pick(:ferns)) == :paws_full
  expect snag_behind([], :tend(:pine)) == :none_carried(:damp)
  expect snag_behind(hang, :tend(:pine)) == :not_dry_yet
  expect snag_behind(hang + refill, :tend(:pine)) == :twig_full
  expect snag_behind(fill, :visit(:log, :hide(:dry))) == :none_carried(:dry)
  expect snag_behind(fill + [hide] + refill + [hide], hide) == :cache_full
  expect snag_behind(fill + [hide], :visit(:log, :dig_up)) == :nothing_to_dig
}

test "an errand can end on the very last step, and no later" {
  expect snag_behind(List.filled(298, Errand.wait), :pick(:moss)) is none
  expect snag_behind(List.filled(299, Errand.wait), :pick(:moss)) == :too_late
}

test "the witnesses that a plan warns of are the jays that then remember" {
  var game = Game(each(1..4))
  for _ in 0..each(0, 70, 130, 200) { game.send(:wait) }
  cache = each(:stump, :hollow, :nest, Cache.log)
  warned = witnesses_of(rehearse(game, :visit(cache, :pretend)))
  run(edit game, [:visit(cache, :pretend)])
  expect game.jays.filter(jay => jay.saw_used(cache)).map(jay => jay.name) == warned
}

// Runs an errand, and returns what the squirrel did, if anything.
fn carry_out(edit game: Game, errand: Errand) -> Event? {
  written = game.diary.size
  run(edit game, [errand])
  game.diary[written..].first_where(entry => entry.event.is_chore())?.event
}

test "every plan comes true, even if it's made behind another errand" (seed: Seed) {
  set_time_limit(120s)
  _ = players.look_between_errands(seed, each(Temper.all), (idle, edit rng) => {
    queued = lined_up(idle, [players.whim(idle, edit rng)])
    var game = finished(queued)
    second = players.whim(game, edit rng)
    if second == :wait { return }  // A wait has no plan.
    plan = rehearse(queued, second)
    expect plan.start == game.squirrel and (plan.route.last() else plan.start) == second.spot()
    due = game.step + plan.steps()
    done = carry_out(edit game, second)
    expect done == if plan.outcome is :done(event) { some(event) } else { none }
    expect game.step == min(due, 300) and (plan.outcome == :in_vain(:too_late)) == (due > 300)
  })
}

test "a burial is called secret just when it raises no jay's count" (seed: Seed) {
  set_time_limit(120s)
  _ = players.look_between_errands(seed, :wily, (game, edit rng) => {
    cache = Cache.all[rng.below(Cache.all.size)]
    var tried = lined_up(game, [players.whim(game, edit rng)])
    plan = rehearse(tried, :visit(cache, :pretend))

    tried.send(:visit(cache, :pretend))
    var counts = List<Size>()
    while tried.is_busy() {
      counts = tried.jays.map(jay => jay.belief(cache))
      tried.advance()
    }

    is_believed = tried.jays.any(jay => jay.belief(cache) > counts[Int(jay.name)])
    expect plan.is_secret() == (tried.errands.is_empty() and not is_believed)
  })
}

// Whether the reason fits the wood as the player sees it when it's given.
fn rings_true(snag: Snag, errand: Errand, game: Game, steps: Int) -> Bool {
  harvest = game.harvest
  match (snag, errand) {
    (:too_late, _) => game.step + steps > 300
    (:paws_full, _) => harvest.count(:carried) == 4
    (:none_carried(:dry), _) => harvest.count_dry(:carried) == 0
    (:none_carried(:damp), _) => harvest.count_dry(:carried) == harvest.count(:carried)
    (:nothing_growing, :pick(patch)) => game.patches.growing(patch).is_empty()
    (:twig_full, :tend(twig)) => harvest.count(:hanging(twig)) == 4
    (:not_dry_yet, :tend(twig)) => harvest.count_dry(:hanging(twig)) == 0
    // One may be dry now, or be about to dry before the shower.
    (:soaked_first, :tend(twig)) => game.weather.showers.any(start => {
      until_rain = start - game.step
      until_rain < steps and harvest.at(:hanging(twig)).any(it => it.sun_needed <= until_rain)
    })
    (:cache_full, :visit(cache, _)) => harvest.count(:hidden(cache)) == 6
    (:nothing_to_dig, :visit(cache, _)) => harvest.count_dry(:hidden(cache)) == 0
    (:robbed_first, :visit(cache, _)) => harvest.count_dry(:hidden(cache)) > 0
    else => false
  }
}

test "no refusal contradicts what the player can see" (seed: Seed) {
  set_time_limit(120s)
  errands = Patch.all.map(patch => Errand.pick(patch))
    + Twig.all.map(twig => Errand.tend(twig))
    + Cache.all.map(cache => Errand.visit(cache, :hide(:dry)))
    + Cache.all.map(cache => Errand.visit(cache, :dig_up))
  _ = players.look_between_errands(seed, :plain, (game, edit rng) => {
    for errand in rng.sample(errands, 4) {
      plan = rehearse(game, errand)
      if plan.outcome is :in_vain(snag) { expect rings_true(snag, errand, game, plan.steps()) }
    }
  })
}

// The game at each step from now until the squirrel has run its errands and got to this one's spot.
fn moments_until(take game: Game, errand: Errand) -> List<Game> {
  var moments: List<Game> = [copy game]
  game.send(errand)
  while game.is_busy() and (game.errands.size > 1 or errand.spot() != game.squirrel) {
    game.advance()
    moments.push(copy game)
  }

  moments
}

// If any of the last dry ones is still on the twig, only rain can have made it damp.
fn shower_gets_the_last(moments: [Game], twig: Twig) -> Bool {
  last_dry = moments.last_where(it => it.harvest.count_dry(:hanging(twig)) > 0) else return false
  on_arrival = moments[moments.size - 1].harvest.mushrooms
  for i, it in last_dry.harvest.mushrooms {
    if it.place == :hanging(twig) and it.is_dry() and on_arrival[i].place == it.place {
      return true
    }
  }

  false
}

fn jay_gets_the_last(moments: [Game], cache: Cache) -> Bool {
  var is_stolen = false
  for entry in moments[moments.size - 1].diary[moments[0].diary.size..] {
    match entry.event {
      :searched(_, place, stolen) if place == cache and stolen > 0 => is_stolen = true
      :visited(visit) if visit.cache == cache and visit.deed == :dig_up => is_stolen = false
      else => {}
    }
  }

  is_stolen
}

// Lines up a few errands and spells of waiting, each chosen for when its turn comes.
fn with_a_queue(take game: Game, edit rng: random.Rng) -> Game {
  for _ in 0..rng.below(7) {
    if rng.below(3) == 0 {
      for _ in 0..rng.between(1, 30) { game.send(:wait) }
    } else {
      game.send(players.whim(finished(copy game), edit rng))
    }
  }

  game
}

test "whatever is lined up, a shower or a jay is blamed just when it gets the last dry ones" {
  set_time_limit(240s)
  errands =
    Twig.all.map(twig => Errand.tend(twig)) + Cache.all.map(cache => Errand.visit(cache, :dig_up))
  var given = Set<Snag>()
  for seed in 1..=40 {
    _ = players.look_between_errands(seed, Temper.all[seed % 2], (game, edit rng) => {
      queued = with_a_queue(copy game, edit rng)
      for errand in errands {
        :in_vain(snag) = rehearse(queued, errand).outcome else continue
        if snag is :too_late | :paws_full | :twig_full { continue }
        moments = moments_until(copy queued, errand)
        expect snag == match errand {
          :tend(twig) if shower_gets_the_last(moments, twig) => :soaked_first
          :tend(twig) if moments[moments.size - 1].harvest.count(:hanging(twig)) > 0 => :not_dry_yet
          :visit(cache, _) if jay_gets_the_last(moments, cache) => :robbed_first
          :visit(_, _) => :nothing_to_dig
          else => :none_carried(:damp)
        }

        given.add(snag)
      }
    })
  }

  expect given.size == 5
}

fn line_up_waits(edit game: Game, until: Int) {
  for _ in finished(copy game).step..until { game.send(:wait) }
}

test "a jay is blamed for a store that it steals in the very step in which it's hidden" {
  var game = Game(1, temper: :wily)
  game = lined_up(game, [:visit(:hollow, :pretend), :pick(:moss), :tend(:treetop)])
  line_up_waits(edit game, 40)
  game.send(:tend(:treetop))

  // The Hollow is five steps away, and Pip lands there at step 56.
  line_up_waits(edit game, 51)
  game.send(:visit(:hollow, :hide(:dry)))
  expect finished(copy game).step == 56
  expect rehearse(game, :visit(:hollow, :dig_up)).outcome == :in_vain(:robbed_first)
}
