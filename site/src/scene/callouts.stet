// Speech bubbles, which say what has just happened at a hiding place.
import ../play
import ../rules/diary { Entry, Event }
import ../rules/fooling { fools_the_jay }
import ../rules/wood { Cache }
import ./frame { percent_across, percent_down }

// A bubble fades by itself. It's kept for enough steps that running doesn't cut it short.
const steps_kept = 10

type Mood = good | bad

data Callout { cache: Cache, text: Text, mood: Mood }

fn callout(event: Event, earlier: [Entry]) -> Callout? {
  (cache, text, mood) = match event {
    :visited(cache, :pretend, _, [], _) => (cache, "Nobody saw", Mood.bad)
    :visited(cache, :pretend, _, _, []) => (cache, "They fell for it", Mood.good)
    :visited(cache, :pretend, _, seen_by, doubters) if seen_by == doubters =>
      (cache, "Not believed", Mood.bad)
    :visited(cache, :pretend, _, _, _) => (cache, "Not all fell for it", Mood.good)
    :visited(cache, _, _, [], _) => (cache, "Unseen", Mood.good)
    :visited(cache, :hide(_), _, seen_by, doubters) if seen_by == doubters =>
      (cache, "Not believed", Mood.good)
    :visited(cache, _, _, _, _) => (cache, "Seen!", Mood.bad)
    :searched(jay, cache, _) if fools_the_jay(event, earlier) =>
      (cache, "{jay.label} is fooled!", Mood.good)
    :searched(jay, cache, 0) => (cache, "{jay.label} found nothing", Mood.good)
    :searched(jay, cache, stolen) => (cache, "{jay.label} stole {stolen}!", Mood.bad)
    :rotted(cache, count) => (cache, "{count} rotted", Mood.bad)
    else => return none
  }

  Callout { cache, text, mood }
}

pub view Callouts() {
  for i, entry in play.game.diary key i {
    if entry.step + steps_kept < play.game.step { continue }
    bubble = callout(entry.event, play.game.diary[..i]) else continue
    <p
      class="callout {bubble.mood.name}"
      aria-hidden="true"
      style.--x="{percent_across(bubble.cache.spot)}cqw"
      style.top="{percent_down(bubble.cache.spot)}cqw"
    >
      {bubble.text}
    </p>
  }
}
