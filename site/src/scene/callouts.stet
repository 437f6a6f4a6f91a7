// Speech bubbles, which say what has just happened at a hiding place.
import ../play
import ../rules/diary { Entry, Event, Reaction }
import ../rules/errand { Deed }
import ../rules/fooling { fools_the_jay }
import ../rules/wood { Cache }
import ./frame { percent_across, percent_down }

// A bubble fades by itself. It's kept for enough steps that running doesn't cut it short.
const steps_kept = 10

type Mood = good | bad

data Callout { cache: Cache, text: Text, mood: Mood }

// A pretense is meant to be believed, and anything else to be kept secret.
table remark_on(deed: Deed, reaction: Reaction) -> (Str, Mood) {
  :pretend | :unseen          => ("Nobody saw", :bad)
  :pretend | :believed        => ("They fell for it", :good)
  :pretend | :partly_believed => ("Not all fell for it", :good)
  :pretend | :not_believed    => ("Not believed", :bad)
  _        | :unseen          => ("Unseen", :good)
  _        | :not_believed    => ("Not believed", :good)
  _        | _                => ("Seen!", :bad)
}

fn callout(event: Event, earlier: [Entry]) -> Callout? {
  (cache, text, mood) = match event {
    :visited(visit) => {
      (remark, luck) = remark_on(visit.deed, visit.reaction())
      (visit.cache, "{remark}", luck)
    }
    :searched(jay, cache, _) if fools_the_jay(event, earlier) =>
      (cache, "{jay.label} is fooled!", Mood.good)
    :searched(jay, cache, 0) => (cache, "{jay.label} found nothing", Mood.good)
    :searched(jay, cache, stolen) => (cache, "{jay.label} stole {stolen}!", Mood.bad)
    :rotted(cache, count) => (cache, "{count} rotted", Mood.bad)
    else => return none
  }

  Callout { cache, text, mood }
}

pub view Callouts() {
  for i, entry in play.game.diary key i {
    if entry.step + steps_kept < play.game.step { continue }
    bubble = callout(entry.event, play.game.diary[..i]) else continue
    <p
      class="callout {bubble.mood.name}"
      aria-hidden="true"
      style.--x="{percent_across(bubble.cache.spot)}cqw"
      style.top="{percent_down(bubble.cache.spot)}cqw"
    >
      {bubble.text}
    </p>
  }
}
