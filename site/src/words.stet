// Puts plans and events into words.
import ./rules/diary { Event, Visit }
import ./rules/errand { Deed }
import ./rules/game { Batch, pretended_count }
import ./rules/jay { Name, Temper }
import ./rules/plan { Plan, Snag }
import ./rules/weather { since_dawn }
import ./rules/wood { Cache, Twig }

pub table snag(snag: Snag) -> Str {
  :too_late            => "Winter will be here before you could do that."
  :paws_full           => "Your paws are full."
  :nothing_growing     => "There's nothing here to pick."
  :twig_full           => "This twig is full."
  :not_dry_yet         => "These need more sun."
  :soaked_first        => "The shower will soak these first."
  :none_carried(:damp) => "You have no damp mushrooms."
  :none_carried(:dry)  => "You have no dry mushrooms."
  :cache_full          => "This hiding place is full."
  :nothing_to_dig      => "There's nothing good to dig up."
  :robbed_first        => "A jay will get there first."
}

pub fn steps(count: Int) -> Text { count.with_noun("step", "steps") }

// What a click on a patch or a twig would do.
pub fn offer(plan: Plan) -> Text {
  chore = match plan.outcome {
    :in_vain(reason) => return snag(reason)
    :done(:picked(_, count)) => "Pick {count}"
    :done(:tended(_, hung, 0)) => "Hang {hung}"
    :done(:tended(_, 0, taken)) => "Take {taken} dry"
    :done(:tended(_, hung, taken)) => "Hang {hung} and take {taken} dry"
    :done(_) => "Go there"
  }

  "{chore}, in {steps(plan.steps())}."
}

// When the sun reaches or leaves a twig, showers aside.
pub fn sunshine(twig: Twig, step: Int) -> Text {
  now = since_dawn(step)
  if now < twig.sun_from { return "Shaded for {steps(twig.sun_from - now)}." }
  if now >= twig.sun_until { return "Shaded until tomorrow." }
  if twig == :treetop { "Never shaded." } else { "Shade comes in {steps(twig.sun_until - now)}." }
}

expect sunshine(:pine, 91) == "Shaded for 1 step."
expect sunshine(:pine, 92) == "Shade comes in 28 steps."
expect sunshine(:birch, 28) == "Shaded until tomorrow."

// A choice in a hiding place's menu.
pub fn deed(deed: Deed, plan: Plan) -> Text {
  amount = if plan.visit() is some(visit) { " {visit.count}" } else { "" }
  match deed {
    :hide(:dry) => "Hide{amount} dry"
    :hide(:damp) => "Hide{amount} damp, to rot tonight"
    :pretend => "Pretend to bury {pretended_count}"
    :dig_up => "Dig up{amount}"
  }
}

// A menu warns of who will see, and the diary tells who saw.
pub table Tense | see: Str   | see_and_believe: Str      | do_not: Str | end: Str   | stop: Str {
  future        | "will see" | "will see and believe it" | "won't"     | "will end" | "!"
  past          | "saw"      | "saw"                     | "didn't"    | "ended"    | "."
}

pub fn who_sees(visit: Visit, tense: Tense) -> Text {
  match visit.reaction() {
    :unseen => "No jay {tense.see}."
    :believed => "{names(visit.witnesses)} {tense.see}."
    :partly_believed => {
      believers = visit.witnesses.filter(name => not visit.doubters.has(name))
      "{names(believers)} {tense.see_and_believe}. {disbelief(visit.doubters, tense)}"
    }
    :not_believed => disbelief(visit.doubters, tense)
    :doubt_ended => {
      doubt_ends = "That {tense.end} {doubts_of(visit.doubters)}{tense.stop}"
      "{names(visit.witnesses)} {tense.see}. {doubt_ends}"
    }
  }
}

fn disbelief(doubters: [Name], tense: Tense) -> Text {
  "{names(doubters)} {tense.see}, but {tense.do_not} believe it."
}

fn names(jays: [Name]) -> Text { listed(jays.map(name => "{name.label}")) }

fn doubts_of(jays: [Name]) -> Text {
  owners = listed(jays.map(name => "{name.label}'s"))
  if jays.size == 1 { "{owners} doubt" } else { "{owners} doubts" }
}

fn listed(items: [Text]) -> Text {
  last = items.size - 1
  if last < 1 { items.join("") } else { "{items[..last].join(", ")} and {items[last]}" }
}

pub fn doubts(places: [Cache]) -> Text {
  "Doubts {listed(places.map(cache => "the {cache.label}"))}."
}

pub fn put_away(batches: [Batch]) -> Text {
  amounts = batches.map(batch => "{batch.count} at the {batch.cache.label}")
  "As the snow began, you put away {listed(amounts)}."
}

expect put_away([Cache.log, :leaves, :stone].map(cache => Batch { cache, count: 1 }))
  == "As the snow began, you put away 1 at the Log, 1 at the Leaf Pile and 1 at the Stone."

pub table title(temper: Temper) -> Str {
  :plain => "Plain autumn"
  :wily  => "Wily autumn"
}

pub table difference(temper: Temper) -> Str {
  :plain => "The jays keep to their perches, and believe all that they see."
  :wily  => "The jays tail you, and doubt a place once they're fooled there."
}

pub table character(name: Name) -> Str {
  :pip   => "Can't sit still. Raids at dusk."
  :madge => "An early bird. Raids in the morning."
  :gall  => "Raids at noon. If he finds nothing, he tries a second place."
}

// A line of the diary.
pub fn report(event: Event) -> Text {
  match event {
    :picked(patch, count) => "You picked {count} in the {patch.label}."
    :tended(twig, hung, 0) => "You hung {hung} on the {twig.label}."
    :tended(twig, 0, taken) => "You took {taken} from the {twig.label}."
    :tended(twig, hung, taken) => "You hung {hung} on the {twig.label}, and took {taken}."
    :visited(visit) =>
      "You {did(visit.deed, visit.count)} at the {visit.cache.label}. {who_sees(visit, :past)}"
    :soaked(count) => "The shower caught {count} on the twigs."
    :rotted(cache, count) => "{count} rotted at the {cache.label}."
    :arrived(jay) => "{jay.label} flew into the wood."
    :set_off(jay, cache) => "{jay.label} set off for the {cache.label}."
    :searched(jay, cache, 0) => "{jay.label} found nothing to eat at the {cache.label}."
    :searched(jay, cache, stolen) => "{jay.label} stole {stolen} from the {cache.label}."
    :began_doubting(jay, cache) => "{jay.label} was fooled, and now doubts the {cache.label}."
  }
}

fn did(done: Deed, count: Int) -> Text {
  match done {
    :hide(dryness) => "hid {count} {dryness.name}"
    :pretend => "pretended to bury {count}"
    :dig_up => "dug up {count}"
  }
}
