// When a search fools a jay.
import ./diary { Entry, Event }
import ./jay { Name }
import ./wood { Cache }

// Whether this event is a search that fools its jay. It's judged by the diary before it, since the
// search itself sets the jay's count to zero, which ends any trick.
pub fn fools_the_jay(event: Event, earlier: [Entry]) -> Bool {
  event is :searched(name, cache, 0) and is_misled(name, cache, earlier)
}

// Whether, since this jay's count for the place was last zero, it has seen a pretense there or
// missed a dig.
pub fn is_misled(name: Name, cache: Cache, diary: [Entry]) -> Bool {
  claim if result {
    any entry in diary { entry.event.is_trick() }
  }

  var believed = 0, is_tricked = false
  for entry in diary {
    match entry.event {
      // A doubter's count stays at zero, whatever it sees.
      :visited(_, _, _, _, doubters) if doubters.has(name) => {}
      :visited(place, deed, count, seen_by, _) if place == cache and seen_by.has(name) => {
        believed += if deed == :dig_up { -count } else { count }
        if deed == :pretend { is_tricked = true }
      }
      :visited(place, :dig_up, _, _, _) if place == cache => is_tricked = true
      :searched(jay, place, _) if place == cache and jay == name => believed = 0
      else => {}
    }

    if believed <= 0 { (believed, is_tricked) = (0, false) }
  }

  is_tricked
}
