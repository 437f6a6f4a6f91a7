// When a search fools a jay.
import ./diary { Entry, Event }
import ./jay { Name }
import ./wood { Cache }

// Whether this event is a search that fools its jay. It's judged by the diary before it, since the
// search itself sets the jay's count to zero, which ends any trick.
pub fn fools_the_jay(event: Event, earlier: [Entry]) -> Bool {
  event is :searched(name, cache, 0) and is_misled(name, cache, earlier)
}

// Whether, since this jay's count for the place was last zero, it has seen a pretense there or
// missed a dig.
pub fn is_misled(name: Name, cache: Cache, diary: [Entry]) -> Bool {
  claim if result {
    any entry in diary { entry.event.is_trick() }
  }

  var believed = 0, is_tricked = false
  for entry in diary {
    match entry.event {
      // A doubter's count stays at zero, whatever it sees.
      :visited(visit) if visit.doubters.has(name) => {}
      :visited(visit) if visit.cache == cache and visit.witnesses.has(name) => {
        believed += if visit.deed == :dig_up { -visit.count } else { visit.count }
        if visit.deed == :pretend { is_tricked = true }
      }
      :visited(visit) if visit.cache == cache and visit.deed == :dig_up => is_tricked = true
      :searched(jay, place, _) if place == cache and jay == name => believed = 0
      else => {}
    }

    if believed <= 0 { (believed, is_tricked) = (0, false) }
  }

  is_tricked
}
