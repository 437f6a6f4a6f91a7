// One autumn. Time passes only while the squirrel has an errand, a step at a time, and the seed
// settles all that's random, so the same errands always have the same outcome.
import random { Rng }
import ./diary { Entry, Event, Visit }
import ./errand { Deed, Errand }
import ./fooling { fools_the_jay, is_misled }
import ./flock
import ./harvest { Harvest, Mushroom }
import ./jay { Jay, Name, Temper, Use }
import ./laws
import ./patches { Patches }
import ./weather { Weather, last_step, since_dawn }
import ./wood { Cache, Spot, Twig }

const steps_between_sprouts = 5

// How many mushrooms a pretended burial looks like.
pub const pretended_count = 3

// How many mushrooms were put away in one hiding place as winter came.
pub data Batch { cache: Cache, count: Int }

pub type Game {
  pub readonly seed: Int,
  pub readonly temper: Temper,
  pub readonly step: Int = 0,
  pub readonly weather: Weather,
  pub readonly patches: Patches,
  pub readonly jays: List<Jay>,
  pub readonly harvest: Harvest = Harvest(),
  pub readonly squirrel: Spot = :oak_foot,
  pub readonly errands: List<Errand> = [],
  pub readonly diary: List<Entry> = [],
  // These are in the order in which their places were filled.
  pub readonly last_batches: List<Batch> = [],
}
  claim @jays.size == Name.all.size and every i, jay in @jays { Int(jay.name) == i }
  claim every jay in @jays { jay.temper == @temper }
  // A jay knows of a place only if it was watching when the squirrel used it.
  claim every jay in @jays {
    every cache: Cache {
      if jay.saw_used(cache) {
        any entry in @diary { entry.event.shows(cache, jay.name) }
      }
    }
  }
  // A jay doubts only places where it was fooled.
  claim every jay in @jays {
    every cache: Cache {
      if jay.doubts(cache) { laws.was_fooled(jay.name, cache, @diary) }
    }
  }
  // Whatever has been stolen was taken by a jay that saw its hiding place used.
  claim every mushroom in @harvest.mushrooms {
    if mushroom.place is :stolen(thief, cache) { @jays[Int(thief)].saw_used(cache) }
  }
  claim @harvest.is_within_limits()
  claim every method { @harvest.follows(old @harvest) }
  claim every method { identical(@weather, old @weather) and @temper == old @temper }
  // The parts of a step leave the clock alone, and only the squirrel's own work changes what it
  // carries.
  claim every method except [advance, take_step] { @step == old @step }
  claim every method except [advance, take_step, run_errand, visit, put_away] {
    @harvest.count(:carried) == (old @harvest).count(:carried)
  }
  claim every method except [advance, take_step, run_errand, visit, note] {
    laws.tricks_noted(self) == laws.tricks_noted(old self)
  }
  // These laws are about one step, so no method may take more. The last step keeps them like any
  // other, and leaves the game at dusk, when there's only the putting away to do.
  claim every pub method {
    if old @step < last_step <= @step {
      any dusk: Game {
        laws.are_kept(old self, dusk) and laws.has_put_away(dusk, self)
      }
    } else {
      laws.are_kept(old self, self)
    }
  }
  claim every pub method {
    if laws.jays_watch_unless_it_rains(old self) { laws.jays_watch_unless_it_rains(self) }
  }

pub fn Game.new(seed: Int, temper: Temper = :plain) -> Game {
  claim result.temper == temper
  claim laws.jays_watch_unless_it_rains(result)
  claim result.step == 0 and result.harvest.mushrooms.is_empty() and laws.tricks_noted(result) == 0
  claim every jay in result.jays {
    every cache: Cache {
      not jay.saw_used(cache) and jay.belief(cache) == 0 and not jay.doubts(cache)
    }
  }

  var rng = random.stream(seed, 0)
  jays = flock.gather(temper, edit rng)
  var game = Game { seed, temper, weather: Weather(seed), patches: Patches(edit rng), jays }
  game.keep_schedules()
  game
}

pub fn Game.is_over(self) -> Bool { @step >= last_step }

pub fn Game.is_busy(self) -> Bool { not @errands.is_empty() and not @is_over() }

pub fn Game.is_raining(self) -> Bool { @weather.is_raining(@step) }

pub fn Game.send(edit self, errand: Errand) { @errands.push(errand) }

pub fn Game.stop(edit self) { @errands.clear() }

// Plays one step, and if it's the last, puts away what's in the squirrel's paws.
pub fn Game.advance(edit self) {
  claim @step == old @step + Int(old @errands.size > 0 and old @step < last_step)

  // Nothing that was stored damp lasts the night, and the last night is the start of winter.
  claim if old @is_busy() and since_dawn(@step) == 0 {
    every it in @harvest.mushrooms {
      if it.place is :hidden(_) { it.sun_needed == 0 }
    }
  }

  if not @is_busy() { return }
  @take_step()
  if not @is_over() { return }

  // This is the dusk that Game's laws speak of.
  spec dusk = self
  @put_away()
  prove laws.are_kept(old self, dusk) and laws.has_put_away(dusk, self)
}

// The squirrel goes first, so it acts on the wood as the player last saw it.
fn Game.take_step(edit self) {
  proved require @is_busy()
  claim @step == old @step + 1
  claim laws.are_kept(old self, self)
  claim if laws.jays_watch_unless_it_rains(old self) { laws.jays_watch_unless_it_rains(self) }

  @step += 1
  @run_errand()

  var rng = random.stream(@seed, @step)
  @dry_or_soak()
  @sprout(edit rng)
  @continue_raids()
  flock.change_perches(edit @jays, @step, edit rng)
  @keep_schedules()
  if since_dawn(@step) == 0 { @rot_overnight() }

  // The prover finds these much sooner one at a time.
  prove laws.only_a_landing_steals(old self, self)
  prove laws.a_landing_leaves_nothing_dry(old self, self)
  prove laws.raids_keep_time(old self, self)
  prove laws.jays_believe_what_they_see(old self, self)
  prove laws.doubts_last_until_a_dig(old self, self)
  prove laws.no_trick_is_made_up(old self, self)
  prove laws.only_weather_dries_or_soaks(old self, self)
  prove laws.no_damp_store_lasts_the_night(old self, self)
  prove laws.every_pick_is_recorded(old self, self)
  prove laws.every_move_has_a_cause(old self, self)
  prove laws.chores_move_all_they_can(old self, self)
}

// No jay sees this. Damp mushrooms stay carried, since the last nightfall is past, and no damp
// store may escape rotting.
fn Game.put_away(edit self) {
  claim laws.has_put_away(old self, self)

  before = copy @harvest
  @harvest.put_away(@squirrel)
  @last_batches = wood.nearest_first(@squirrel)
    .map(cache => Batch {
      cache,
      count: @harvest.count(:hidden(cache)) - before.count(:hidden(cache)),
    })
    .filter(batch => batch.count > 0)
}

fn Game.note(edit self, event: Event) { @diary.push(Entry { step: @step, event }) }

fn Game.run_errand(edit self) {
  claim laws.records_the_pick(laws.next_chore(old self), old self, self)

  // What the record gains by a pick, the patch loses.
  claim if laws.next_chore(old self) is some(:pick(patch)) {
    @patches.growing(patch).size + @harvest.mushrooms.size
      == (old @patches).growing(patch).size + (old @harvest).mushrooms.size
  }

  claim laws.moves_all_it_can(laws.next_chore(old self), old self, self)
  claim laws.have_witnessed(laws.next_chore(old self), old self, self)
  claim laws.notes_no_other_trick(laws.next_chore(old self), old self, self)
  claim every i, jay in old @jays { @jays[i].activity == jay.activity }
  claim every i, now in @harvest.mushrooms {
    if (old @harvest).mushrooms.get(i) is some(was) {
      now.kind == was.kind
        and now.sun_needed == was.sun_needed
        and (now.place == was.place or laws.chore_moves(laws.next_chore(old self), was, now.place))
    } else {
      now.place == :carried and now.sun_needed == now.kind.drying_steps
    }
  }

  if @errands[0].spot() is some(goal) and @squirrel != goal {
    @squirrel = @squirrel.toward(goal)
    return
  }

  match @errands.remove(0) {
    :pick(patch) => {
      count = @patches.pick(patch, edit @harvest)
      if count > 0 { @note(:picked(patch, count)) }
    }
    :tend(twig) => {
      (hung, taken) = @harvest.tend(twig)
      if hung > 0 or taken > 0 { @note(:tended(twig, hung, taken)) }
    }
    :visit(cache, deed) => @visit(cache, deed)
    :wait => {}
  }
}

fn Game.visit(edit self, cache: Cache, deed: Deed) {
  // A jay that can't see the place is none the wiser.
  claim every i, jay in old @jays { jay.sees(cache) or identical(@jays[i], jay) }
  claim laws.moves_all_it_can(:visit(cache, deed), old self, self)
  claim laws.have_witnessed(:visit(cache, deed), old self, self)
  claim laws.notes_no_other_trick(:visit(cache, deed), old self, self)

  count = match deed {
    :hide(dryness) => @harvest.hide(dryness, cache)
    :pretend => pretended_count
    :dig_up => @harvest.dig_up(cache)
  }

  if count == 0 { return }

  witnesses = @jays.filter(jay => jay.sees(cache)).map(jay => jay.name)
  doubters = @jays.filter(jay => jay.sees(cache) and jay.doubts(cache)).map(jay => jay.name)
  @note(:visited(Visit { cache, deed, count, witnesses, doubters }))
  use: Use = if deed == :dig_up { :took_out(count) } else { :put_in(count) }
  for edit jay in @jays { jay.witness(cache, use) }
}

fn Game.continue_raids(edit self) {
  claim flock.have_robbed(old @jays, old @harvest, @harvest)
  claim every i, jay in old @jays { flock.has_flown(jay, @jays[i]) }

  for i in 0..@jays.size {
    // The jays before this one have had their turn.
    invariant flock.have_robbed((old @jays)[..i], old @harvest, @harvest)

    prove identical(@jays[i], (old @jays)[..i + 1][i])
    @continue_raid(i)
  }
}

fn Game.continue_raid(edit self, i: Int) {
  claim flock.have_robbed([old @jays[i]], old @harvest, @harvest)
  claim every other, jay in old @jays {
    if other == i { flock.has_flown(jay, @jays[i]) } else { identical(@jays[other], jay) }
  }

  // A jay leaves a place doubting it just when it's wily, and this very search has fooled it.
  claim every cache: Cache {
    was = old @jays[i]
    is_fooled =
      (old @harvest).how_many(:dry, :hidden(cache)) == 0 and is_misled(was.name, cache, old @diary)
    if was.is_landing_at(cache) { @jays[i].doubts(cache) == (@temper == :wily and is_fooled) }
  }

  event = flock.raid(edit @jays[i], edit @harvest) else return
  learns_to_doubt = @temper == :wily and fools_the_jay(event, @diary)
  @note(event)
  if learns_to_doubt and event is :searched(name, cache, _) {
    @jays[i].begin_doubting(cache)
    @note(:began_doubting(name, cache))
  }
}

fn Game.keep_schedules(edit self) {
  claim every i, jay in old @jays {
    flock.has_kept_schedule(jay, @jays[i], @step, laws.is_wet(@weather, @step))
  }

  claim identical(@harvest, old @harvest)

  is_raining = @is_raining()
  for i in 0..@jays.size {
    if flock.keep_schedule(edit @jays[i], @step, is_raining) is some(event) { @note(event) }
  }
}

// Applies the weather of the step that has just ended.
fn Game.dry_or_soak(edit self) {
  claim identical(@jays, old @jays)
  claim @harvest.mushrooms.size == old @harvest.mushrooms.size
  claim every i, was in old @harvest.mushrooms {
    now = @harvest.mushrooms[i]
    now.kind == was.kind
      and now.place == was.place
      and now.sun_needed == laws.sun_needed_after(was, was.place, @weather, @step - 1)
  }

  ended = @step - 1
  if not @weather.is_raining(ended) {
    @harvest.shine(Twig.all.filter(twig => @weather.is_sunny(twig, ended)))
    return
  }

  @harvest.rain()
  hanging = @harvest.tally().hanging
  if hanging > 0 and not @weather.is_raining(ended - 1) { @note(:soaked(hanging)) }
}

fn Game.sprout(edit self, edit rng: Rng) {
  claim identical(@harvest, old @harvest) and identical(@jays, old @jays)

  if @step % steps_between_sprouts == 0 { @patches.sprout_somewhere(edit rng) }
  if @weather.is_raining(@step - 1) and not @is_raining() { @patches.sprout_everywhere(edit rng) }
}

fn Game.rot_overnight(edit self) {
  claim identical(@jays, old @jays)
  claim @harvest.mushrooms.size == old @harvest.mushrooms.size
  claim every i, was in old @harvest.mushrooms {
    is_stored_damp = was.place is :hidden(_) and was.sun_needed > 0
    @harvest.mushrooms[i] == if is_stored_damp { Mushroom { ..was, place: :spoiled } } else { was }
  }

  for cache in Cache.all {
    count = @harvest.at(:hidden(cache)).count(it => it.is_rotting())
    if count > 0 { @note(:rotted(cache, count)) }
  }

  @harvest.rot()
}
