// A plain model of the game, for what the claims leave open: the numbers in the tables, ties,
// second tries, how many a chore moves, the diary, and who was fooled. It has its own copy of each
// number, on purpose. From the real game it takes only the squirrel's walk and what's random: the
// showers, the perches and what's growing.
import ./diary { Entry, Event, Visit }
import ./errand { Deed, Errand }
import ./game { Batch, Game }
import ./harvest { Kind, Mushroom, Place }
import ./jay { Name, Temper }
import ./players
import ./recording { Recording, Seed }
import ./winter
import ./wood { Cache, Perch, Spot, Twig }

table sun_to_dry(kind: Kind) -> Size {
  :chanterelle => 9
  :agaric      => 13
  :bolete      => 18
}

table has_sun(twig: Twig, time: Int) -> Bool {
  :birch   | 0..=27  => true
  :east    | 0..=41  => true
  :treetop | _       => true
  :west    | 18..=59 => true
  :pine    | 32..=59 => true
  _        | _       => false
}

table is_in_view(cache: Cache, perch: Perch) -> Bool {
  :stump or :knothole | :birch_low or :oak_east or :pine_top  => true
  :stone              | :birch_top or :birch_low or :oak_east => true
  :leaves             | :birch_top or :oak_west or :pine_top or :pine_low => true
  :log                | :birch_top or :oak_west or :pine_low  => true
  :hollow             | :birch_top or :birch_low or :pine_top or :pine_low => true
  :nest               | :birch_top or :pine_top or :pine_low  => true
  _                   | _                                     => false
}

data Belief { cache: Cache, count: Int = 0 }
data Flight { target: Cache, lands_at: Int }

// Its beliefs are in the order in which it first saw each place used.
data Bird {
  name: Name,
  arrives: Int,
  raids_at: Int,
  beliefs: List<Belief> = [],
  flight: Flight? = none,
  // Where it has been tricked since its count there was last zero.
  tricked_at: List<Cache> = [],
  times_fooled: Int = 0,
  doubts: List<Cache> = [],
}

fn Bird.count_in(edit self, cache: Cache, change: Int) {
  if not @beliefs.any(it => it.cache == cache) { @beliefs.push(Belief { cache }) }
  for edit belief in @beliefs {
    if belief.cache == cache { belief.count = max(belief.count + change, 0) }
  }
}

fn Bird.expects(self, cache: Cache) -> Int? { @beliefs.first_where(it => it.cache == cache)?.count }

fn Bird.take_off(edit self, step: Int) {
  most = @beliefs.map(it => it.count).max() else 0
  richest = @beliefs.first_where(it => it.count == most and most > 0) else return
  @flight = Flight { target: richest.cache, lands_at: step + 8 }
}

data Model {
  is_wily: Bool,
  step: Int = 0,
  mushrooms: List<Mushroom> = [],
  birds: List<Bird> = [
    Bird { name: :pip, arrives: 0, raids_at: 48 },
    Bird { name: :madge, arrives: 60, raids_at: 18 },
    Bird { name: :gall, arrives: 120, raids_at: 32 },
  ],
  diary: List<Entry> = [Entry { step: 0, event: :arrived(:pip) }],
  last_batches: List<Batch> = [],
}

fn is_wet(game: Game, step: Int) -> Bool {
  game.weather.showers.any(start => step - start is 0..=5)
}

fn Model.note(edit self, event: Event) { @diary.push(Entry { step: @step, event }) }

fn Model.count(self, place: Place) -> Int { @mushrooms.count(it => it.place == place) }

// Moves the dry ones, or else the damp ones, until `to` has as many as it holds.
fn Model.fill(
  edit self,
  to: Place,
  from: Place,
  is_dry: Bool,
  holds: Int = Int.max_value(),
) -> Int {
  had = @count(to)
  while @count(to) < holds {
    i = @mushrooms.find_where(it => it.place == from and (it.sun_needed == 0) == is_dry) else break
    @mushrooms[i].place = to
  }

  @count(to) - had
}

// Takes the step that the game is about to take.
fn Model.advance(edit self, game: Game) {
  @step += 1
  @do_chore(game)
  @apply_weather(game)
  for i in 0..3 { @land(i) }
  for i in 0..3 { @keep_schedule(i) }
  for edit bird in @birds {
    bird.tricked_at = bird.tricked_at.filter(cache => (bird.expects(cache) else 0) > 0)
  }

  if @step % 60 != 0 { return }
  for cache in Cache.all {
    count = @fill(:spoiled, :hidden(cache), false)
    if count > 0 { @note(:rotted(cache, count)) }
  }

  if @step == 300 {
    @put_away(game.squirrel.toward(game.errands[0].spot() else game.squirrel))
  }
}

// Looks ever farther from where the squirrel stands, and fills each place that it comes to.
fn Model.put_away(edit self, spot: Spot) {
  for steps in 0..Spot.all.size {
    for cache in [Cache.stump, :stone, :leaves, :log, :hollow, :knothole, :nest] {
      if wood.route(spot, cache.spot).size != steps { continue }
      had = @count(:hidden(cache))
      for kind in [Kind.bolete, :agaric, :chanterelle] {
        while @count(:hidden(cache)) < 6 {
          i = @mushrooms.find(Mushroom { kind, place: :carried, sun_needed: 0 }) else break
          @mushrooms[i].place = :hidden(cache)
        }
      }

      count = @count(:hidden(cache)) - had
      if count > 0 { @last_batches.push(Batch { cache, count }) }
    }
  }
}

fn Model.do_chore(edit self, game: Game) {
  match game.errands[0] {
    :pick(patch) if game.squirrel == patch.spot => {
      var kinds = game.patches.growing(patch).reversed()
      kinds.truncate(4 - @count(:carried))
      @mushrooms += kinds.map(kind => Mushroom {
        kind,
        place: :carried,
        sun_needed: sun_to_dry(kind),
      })

      if kinds.size > 0 { @note(:picked(patch, kinds.size)) }
    }
    :tend(twig) if game.squirrel == twig.spot => {
      ready = @mushrooms.count(it => it.place == :hanging(twig) and it.sun_needed == 0)
      hung = @fill(:hanging(twig), :carried, false, holds: 4 + ready)
      taken = @fill(:carried, :hanging(twig), true, holds: 4)
      if hung + taken > 0 { @note(:tended(twig, hung, taken)) }
    }
    :visit(cache, deed) if game.squirrel == cache.spot => @visit(game, cache, deed)
    else => {}
  }
}

fn Model.visit(edit self, game: Game, cache: Cache, deed: Deed) {
  change = match deed {
    :hide(dryness) => @fill(:hidden(cache), :carried, dryness == :dry, holds: 6)
    :pretend => 3
    :dig_up => -@fill(:carried, :hidden(cache), true, holds: 4)
  }

  if change == 0 { return }
  var witnesses = List<Name>(), doubters = List<Name>()
  for i, edit bird in @birds {
    is_watching = game.step >= bird.arrives and bird.flight is none and not is_wet(game, game.step)
    is_tailing = @is_wily and not bird.beliefs.any(it => it.count > 0)
    if is_watching and (is_tailing or is_in_view(cache, game.jays[i].perch)) {
      witnesses.push(bird.name)
      if bird.doubts.has(cache) {
        doubters.push(bird.name)
        if deed == :dig_up { bird.doubts.retain(it => it != cache) }
        continue
      }

      bird.count_in(cache, change)
      if deed == :pretend { bird.tricked_at.push(cache) }
    } else if deed == :dig_up {
      bird.tricked_at.push(cache)
    }
  }

  @note(:visited(Visit { cache, deed, count: change.abs(), witnesses, doubters }))
}

fn Model.apply_weather(edit self, game: Game) {
  var soaked = 0
  for edit mushroom in @mushrooms {
    :hanging(twig) = mushroom.place else continue
    if is_wet(game, game.step) {
      mushroom.sun_needed = min(mushroom.sun_needed + 3, sun_to_dry(mushroom.kind))
      soaked += 1
    } else if has_sun(twig, game.step % 60) and mushroom.sun_needed > 0 {
      mushroom.sun_needed -= 1
    }
  }

  if soaked > 0 and game.weather.showers.has(game.step) { @note(:soaked(soaked)) }
}

fn Model.land(edit self, i: Int) {
  Flight { target, lands_at } = @birds[i].flight else return
  if lands_at != @step { return }
  name = @birds[i].name
  count = @fill(:stolen(name, target), :hidden(target), true)
  @note(:searched(name, target, count))
  is_fooled = count == 0 and @birds[i].tricked_at.has(target)
  if is_fooled and @is_wily {
    @birds[i].doubts.push(target)
    @note(:began_doubting(name, target))
  }

  edit bird = @birds[i]
  if is_fooled { bird.times_fooled += 1 }
  bird.count_in(target, -(bird.expects(target) else 0))
  bird.flight = none
  is_first_try = @step % 60 == bird.raids_at + 8
  if name == :gall and count == 0 and is_first_try { bird.take_off(@step) }
}

fn Model.keep_schedule(edit self, i: Int) {
  Bird { name, arrives, raids_at, .. } = @birds[i]
  if @step == arrives { @note(:arrived(name)) }
  if @step % 60 != raids_at { return }
  @birds[i].take_off(@step)
  if @birds[i].flight?.target is some(target) { @note(:set_off(name, target)) }
}

fn compare(game: Game, model: Model) {
  expect game.harvest.mushrooms == model.mushrooms
  expect game.diary == model.diary
  expect game.last_batches == model.last_batches
  for i, bird in model.birds {
    jay = game.jays[i]
    expect jay.target() == bird.flight?.target
    expect winter.times_fooled(game, bird.name) == bird.times_fooled
    for cache in Cache.all {
      expect jay.saw_used(cache) == (bird.expects(cache) is not none)
      expect jay.belief(cache) == (bird.expects(cache) else 0)
      expect jay.doubts(cache) == bird.doubts.has(cache)
    }
  }
}

// Plays a whole autumn on both, and returns the game as it ends.
fn play_both(seed: Seed, temper: Temper) -> Game {
  var model = Model { is_wily: temper == :wily }
  game = players.watch_each_step(seed, temper, (before, after) => {
    model.advance(before)
    compare(after, model)
  })

  expect game.is_over() and model.step == 300
  game
}

// The model's answer for a saved game.
pub fn times_fooled(recording: Recording, name: Name) -> Int {
  var game = Game(recording.seed, temper: recording.temper)
  var model = Model { is_wily: recording.temper == :wily }
  for errand in recording.steps {
    game.send(errand)
    model.advance(game)
    game.advance()
    game.stop()
  }

  model.birds[Int(name)].times_fooled
}

test "the game agrees with a plain model at every step" (seed: Seed) {
  set_time_limit(120s)
  for temper in Temper.all { _ = play_both(seed, temper) }
}

test "the games that are compared reach the rare cases" {
  set_time_limit(120s)
  games = List.filled_by(300, i => play_both(i + 1, :plain))
  expect games.any(game => game.last_batches.size > 1)
  expect games.any(game => game.last_batches.size > 0 and game.harvest.count(:carried) > 0)
  entries = games.flat_map(game => game.diary)
  expect entries.any(it => it.event is :searched(_, _, 6))
  expect entries.any(it => it.event is :searched(:madge, _, 0))
  expect entries.any(it => it.event is :searched(:gall, _, 1) and it.step % 60 == 40)
  expect entries.any(it => it.event is :searched(:gall, _, 1..=6) and it.step % 60 == 48)
  expect entries.any(
    it => it.event is :visited(Visit { deed: :dig_up, count: 4, witnesses: [_, ..], .. })
  )
  for cache in Cache.all {
    expect entries.any(it => it.event is :searched(_, robbed, 1..=6) and robbed == cache)
    expect entries.any(it => it.event is :rotted(rotten, _) and rotten == cache)
  }
}

test "the wily games that are compared reach the rare cases" {
  set_time_limit(120s)
  events = List
    .filled_by(300, i => i + 1)
    .flat_map(seed => play_both(seed, :wily).diary)
    .map(it => it.event)
  visits = events.filter_map(it => if it is :visited(visit) { some(visit) } else { none })
  for deed in [Deed.hide(:dry), :hide(:damp), :pretend, :dig_up] {
    expect visits.any(it => it.deed == deed and it.doubters.size > 0)
  }

  expect visits.any(it => it.witnesses.size > 1 and it.doubters.size == 1)
  expect visits.any(it => it.doubters.size > 1)
  for name in Name.all {
    expect events.any(it => it is :began_doubting(jay, _) and jay == name)
  }
}
