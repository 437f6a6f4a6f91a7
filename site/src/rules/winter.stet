// The reckoning: how long the pantry lasts, and where each jay has it wrong.
import ./fooling { fools_the_jay }
import ./game { Game }
import ./harvest { Harvest, Mushroom }
import ./jay { Jay, Name }
import ./laws
import ./wood { Cache }

pub const winter_days = 80
const feast_days = 100

// Only dry mushrooms in a hiding place count.
spec fn worth(mushroom: Mushroom) -> Int {
  if mushroom.place is :hidden(_) and mushroom.sun_needed == 0 {
    mushroom.kind.days_of_food
  } else {
    0
  }
}

pub fn days_of_food(harvest: Harvest) -> Int {
  claim result == harvest.mushrooms.sum(worth)

  proof caches_add_up(harvest.mushrooms)
  Cache.all.sum(cache => days_of_food_in(harvest, cache))
}

pub fn days_of_food_in(harvest: Harvest, cache: Cache) -> Int {
  claim result == worth_in(harvest.mushrooms, cache)

  harvest.at(:hidden(cache)).filter(it => it.is_dry()).sum(it => it.kind.days_of_food)
}

spec fn worth_in(mushrooms: [Mushroom], cache: Cache) -> Int {
  mushrooms.sum(it => if it.place == :hidden(cache) { worth(it) } else { 0 })
}

proof fn caches_add_up(mushrooms: [Mushroom]) {
  claim Cache.all.sum(cache => worth_in(mushrooms, cache)) == mushrooms.sum(worth)

  if mushrooms.size > 0 { caches_add_up(mushrooms[..mushrooms.size - 1]) }
}

pub type Fate = bare | lean | fed | feasting

pub fn fate(days: Int) -> Fate {
  if days < winter_days / 2 { return :bare }
  if days < winter_days { return :lean }
  if days < feast_days { :fed } else { :feasting }
}

// One hiding place on a jay's map, beside the number of good mushrooms that are really there.
pub data Mark { key cache: Cache, believed: Int, actual: Int, is_doubted: Bool }

pub fn Mark.is_wrong(self) -> Bool { @believed != @actual }

pub fn map_of(jay: Jay, harvest: Harvest) -> List<Mark> {
  claim result.map(mark => mark.cache) == Cache.all
  claim every mark in result {
    mark.believed == jay.belief(mark.cache)
      and mark.is_doubted == jay.doubts(mark.cache)
      and mark.actual
        == harvest.mushrooms.count(it => it.place == :hidden(mark.cache) and it.sun_needed == 0)
  }

  Cache.all.map(cache => Mark {
    cache,
    believed: jay.belief(cache),
    actual: harvest.count_dry(:hidden(cache)),
    is_doubted: jay.doubts(cache),
  })
}

pub fn stolen_by(harvest: Harvest, name: Name) -> Int {
  harvest.mushrooms.count(it => it.place is :stolen(thief, _) and thief == name)
}

pub fn times_fooled(game: Game, name: Name) -> Int {
  // A player who never pretends and never digs fools no jay.
  claim if laws.tricks_noted(game) == 0 { result == 0 }

  // Only its own empty searches count, and each once at most.
  claim result <= game.diary.count(it => it.event is :searched(jay, _, 0) and jay == name)

  var times = 0
  for line, entry in game.diary {
    if entry.event is :searched(jay, _, _) and jay == name {
      times += Int(fools_the_jay(entry.event, game.diary[..line]))
    }
  }

  times
}
