// Looks ahead by playing an errand out on a copy of the game, so that a warning such as "Pip will
// see" comes from the same rules as the outcome.
import ./diary { Event, Visit }
import ./errand { Errand }
import ./game { Game }
import ./harvest { Dryness, Harvest, Place, cache_holds, paws_hold }
import ./wood { Spot, Twig }

// Why an errand would come to nothing.
pub type Snag =
  | too_late
  | paws_full
  | nothing_growing
  | twig_full
  | not_dry_yet
  | soaked_first
  | none_carried(Dryness)
  | cache_full
  | nothing_to_dig
  | robbed_first

pub type Outcome = done(Event) | in_vain(Snag)

// The route leaves out the errands that the squirrel already has.
pub data Plan { start: Spot, route: List<Spot>, outcome: Outcome }

pub fn Plan.steps(self) -> Int { @route.size + 1 }

// What the diary will say, if the errand is to a hiding place and isn't in vain.
pub fn Plan.visit(self) -> read Visit? {
  if @outcome is :done(:visited(visit)) { visit } else { none }
}

pub fn Plan.is_secret(self) -> Bool { @visit() is some(visit) and visit.is_secret() }

// A copy of the game that has been played ahead. `lost` has the twigs and hiding places whose
// latest dry mushrooms went to a shower or a jay on the way, and not to the squirrel.
pub type Foresight { game: Game, lost: Set<Place> = Set() }

// Plays out the errands that the squirrel already has.
pub fn foresee(take game: Game) -> Foresight {
  var ahead = Foresight { game }
  while ahead.game.is_busy() { ahead.advance() }
  ahead
}

fn Foresight.advance(edit self) {
  before = copy @game.harvest.mushrooms
  @game.advance()
  after = @game.harvest.mushrooms

  // The squirrel goes first, so whatever it leaves can still be lost in the same step.
  for i, was in before {
    if after[i].place == :carried { _ = @lost.swap_remove(was.place) }
  }

  for i, was in before {
    now = after[i]
    if was.is_dry() and not now.is_dry() { @lost.add(now.place) }
    if now.place is :stolen(_, cache) and now.place != was.place { @lost.add(:hidden(cache)) }
  }
}

// What would come of an errand, if it were run after those that the squirrel already has.
pub fn Foresight.plan(self, errand: Errand) -> Plan {
  goal = errand.spot() else panic("a wait needs no plan")
  start = @game.squirrel
  Plan { start, route: wood.route(start, goal), outcome: play_out(self, errand) }
}

fn play_out(take ahead: Foresight, errand: Errand) -> Outcome {
  ahead.game.send(errand)
  while ahead.game.is_busy() and errand.spot() != ahead.game.squirrel { ahead.advance() }
  edit game = ahead.game
  if game.is_over() { return :in_vain(:too_late) }
  snag = likely_snag(game.harvest, ahead.lost, errand)
  written = game.diary.size
  game.advance()

  // The squirrel goes first, so if it did anything, that's the step's first entry.
  entry = game.diary.get(written) else return :in_vain(snag)
  if entry.event.is_chore() { :done(entry.event) } else { :in_vain(snag) }
}

// The reason to give if the errand comes to nothing, from how things stand on arrival.
fn likely_snag(harvest: Harvest, lost: Set<Place>, errand: Errand) -> Snag {
  are_paws_full = harvest.count(:carried) >= paws_hold
  match errand {
    :tend(twig) => twig_snag(harvest, lost, twig)
    :visit(cache, :hide(_)) if harvest.count(:hidden(cache)) >= cache_holds => :cache_full
    :visit(_, :hide(dryness)) => :none_carried(dryness)
    :visit(cache, _) if harvest.count_dry(:hidden(cache)) > 0 => :paws_full
    :visit(cache, _) if lost.has(:hidden(cache)) => :robbed_first
    :visit(_, _) => :nothing_to_dig
    :pick(_) | :wait => if are_paws_full { :paws_full } else { :nothing_growing }
  }
}

fn twig_snag(harvest: Harvest, lost: Set<Place>, twig: Twig) -> Snag {
  if harvest.count_dry(:hanging(twig)) > 0 { return :paws_full }
  if harvest.count_dry(:carried) < harvest.count(:carried) { return :twig_full }
  if lost.has(:hanging(twig)) { return :soaked_first }
  if harvest.count(:hanging(twig)) > 0 { :not_dry_yet } else { :none_carried(:damp) }
}
