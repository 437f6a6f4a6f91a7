// Simple players, which the tests use to get through a whole autumn.
import random { Rng }
import ./errand { Deed, Errand }
import ./game { Game }
import ./helpers { rehearse, run, witnesses_of }
import ./jay { Temper }
import ./plan { Plan }
import ./recording { Recording, Seed }
import ./wood { Cache, Patch, Twig }

// A careless player ignores the jays, and a wary one hides food only where no jay will know.
// A sly one will risk one witness, and then lures that jay elsewhere.
pub type Style = careless | wary | sly

pub fn play(seed: Seed, style: Style) -> Game { record(seed, style).replay() }

pub fn record(seed: Seed, style: Style) -> Recording {
  var game = Game(seed), recording = Recording { seed }
  while not game.is_over() {
    if not game.is_busy() { game.send(next_errand(game, style)) }
    recording.steps.push(game.errands[0])
    game.advance()
  }

  recording
}

fn next_errand(game: Game, style: Style) -> Errand {
  if style == :sly and way_to_bluff(game) is some(errand) { return errand }
  if way_to_hide(game, style) is some(errand) { return errand }

  harvest = game.harvest
  ready = Twig.all.filter(twig => harvest.count_dry(:hanging(twig)) >= 2)
  sunny =
    Twig.all.filter(twig => [8, 22].all(later => game.weather.is_sunny(twig, game.step + later)))

  var wishes = List<List<Errand>>()
  if harvest.count(:carried) < 3 and harvest.tally().hanging < 8 {
    wishes.push(Patch.all.map(patch => Errand.pick(patch)))
  }

  wishes.push(ready.map(twig => Errand.tend(twig)))
  wishes.push(sunny.map(twig => Errand.tend(twig)))
  for errands in wishes {
    if quickest(game, errands, _ => true) is some(errand) { return errand }
  }

  :wait
}

// A pretense at an empty place, in front of a jay that has its eye on a real store.
fn way_to_bluff(game: Game) -> Errand? {
  threats = game.jays.filter(jay => jay.favorite() is some(cache) and has_food(game, cache))
  empty = Cache.all.filter(cache => not has_food(game, cache))
  quickest(game, empty.map(cache => Errand.visit(cache, :pretend)), plan => {
    threats.any(jay => witnesses_of(plan).has(jay.name))
  })
}

fn has_food(game: Game, cache: Cache) -> Bool { game.harvest.count(:hidden(cache)) > 0 }

fn way_to_hide(game: Game, style: Style) -> Errand? {
  if style == :careless { return quickest(game, hiding_in(Cache.all), _ => true) }
  errands = hiding_in(Cache.all.filter(cache => game.jays.all(jay => jay.belief(cache) == 0)))
  secret = quickest(game, errands, plan => witnesses_of(plan).is_empty())
  if secret is not none or style == :wary { return secret }
  quickest(game, errands, plan => witnesses_of(plan).size == 1)
}

fn hiding_in(caches: [Cache]) -> List<Errand> {
  caches.map(cache => Errand.visit(cache, :hide(:dry)))
}

fn quickest(game: Game, errands: [Errand], is_wanted: fn(Plan) -> Bool) -> Errand? {
  var best: Errand? = none, fewest = Int.max_value()
  for errand in errands {
    plan = rehearse(game, errand)
    if plan.outcome is :done(_) and is_wanted(plan) and plan.steps() < fewest {
      (best, fewest) = (errand, plan.steps())
    }
  }

  best
}

// Plays an erratic autumn up to a step, and shows `watch` the game before and after each one. The
// squirrel always has an errand lined up, even in the game that's returned.
pub fn watch_each_step(
  seed: Seed,
  temper: Temper,
  watch: fn(Game, Game),
  until: Int = 300,
) -> Game {
  var game = Game(seed, temper: temper), rng = random.new(seed)
  game.send(whim(game, edit rng))
  while game.step < until {
    before = copy game
    game.advance()
    if game.errands.is_empty() { game.send(whim(game, edit rng)) }
    watch(before, game)
  }

  game
}

pub fn with_one_step_left(seed: Seed, temper: Temper) -> Game {
  watch_each_step(seed, temper, (_, _) => {}, until: 299)
}

// Plays an erratic autumn to its end, and shows `look` the game whenever the squirrel is idle.
pub fn look_between_errands(seed: Seed, temper: Temper, look: fn(Game, edit Rng)) -> Game {
  var game = Game(seed, temper: temper), rng = random.new(seed)
  while not game.is_over() {
    look(game, edit rng)
    run(edit game, [whim(game, edit rng)])
  }

  game
}

// An erratic player's next errand. Wholly random ones would seldom get a mushroom dry, so it mostly
// gets on with its work, but it also digs, bluffs, hides damp mushrooms and wastes its time.
pub fn whim(game: Game, edit rng: Rng) -> Errand {
  harvest = game.harvest
  var choices = List<Errand>()
  if rng.below(5) == 0 {
    deeds: List<Deed> = [:hide(:damp), :hide(:dry), :pretend, :dig_up]
    choices = Cache.all.flat_map(cache => deeds.map(deed => Errand.visit(cache, deed)))
    choices += Twig.all.map(twig => Errand.tend(twig))
    choices += Patch.all.map(patch => Errand.pick(patch))
  } else if harvest.count_dry(:carried) > 0 {
    stores = Cache.all.filter(cache => has_food(game, cache))
    choices = hiding_in(Cache.all) + hiding_in(stores + stores + stores)
  } else if harvest.count(:carried) > rng.below(4) {
    choices = Twig.all.map(twig => Errand.tend(twig))
  } else if rng.below(6) == 0 {
    stores = Cache.all.filter(cache => has_food(game, cache))
    choices = stores.map(cache => Errand.visit(cache, :dig_up))
  } else {
    ready = Twig.all.filter(twig => harvest.count_dry(:hanging(twig)) > 0)
    choices = ready.map(twig => Errand.tend(twig))
    if choices.is_empty() { choices = Patch.all.map(patch => Errand.pick(patch)) }
  }

  rng.choice(choices) else :wait
}
