// How long a game or its ending is kept once everyone has left, and which makes way for another.
import ./team { Source }

const time_to_return = 1h

pub data Desertion { started_by: Source, left_at: MonotonicTime }

pub fn Desertion.has_expired(self, now: MonotonicTime) -> Bool { now - @left_at >= time_to_return }

// Returns the position of the one to drop. The address that started the most loses its oldest, so
// someone who deserts game after game only pushes out their own.
pub fn first_to_make_way(kept: [Desertion]) -> Int {
  var counts = Map<Source, Int>()
  for each in kept { counts.increment(each.started_by) }
  kept.find_min_by(each => (-counts[each.started_by], each.left_at)) else panic("none are kept")
}
