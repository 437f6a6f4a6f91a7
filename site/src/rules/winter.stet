// The reckoning: how long the pantry lasts, and where each jay has it wrong.
import ./game { Game }
import ./harvest { Harvest }
import ./jay { Jay, Name }
import ./wood { Cache }

pub const winter_days = 80
const feast_days = 100

// Only dry mushrooms in a hiding place count.
pub fn days_of_food(harvest: Harvest) -> Int {
  Cache.all.sum(cache => days_of_food_in(harvest, cache))
}

pub fn days_of_food_in(harvest: Harvest, cache: Cache) -> Int {
  harvest.at(:hidden(cache)).filter(it => it.is_dry()).sum(it => it.kind.days_of_food)
}

pub type Fate = bare | lean | fed | feasting

pub fn fate(days: Int) -> Fate {
  if days < winter_days / 2 { return :bare }
  if days < winter_days { return :lean }
  if days < feast_days { :fed } else { :feasting }
}

// One hiding place on a jay's map, beside the number of good mushrooms that are really there.
pub data Mark { key cache: Cache, believed: Int, actual: Int }

pub fn Mark.is_wrong(self) -> Bool { @believed != @actual }

pub fn map_of(jay: Jay, harvest: Harvest) -> List<Mark> {
  Cache.all.map(cache => Mark {
    cache,
    believed: jay.belief(cache),
    actual: harvest.count_dry(:hidden(cache)),
  })
}

pub fn stolen_by(harvest: Harvest, name: Name) -> Int {
  harvest.mushrooms.count(it => it.place is :stolen(thief, _) and thief == name)
}

pub fn times_fooled(game: Game, name: Name) -> Int {
  game.diary.count(entry => entry.event is :searched(jay, _, 0) and jay == name)
}
