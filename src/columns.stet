// Keeps each column's text together and in its turn. Slots are first chosen by position alone, and
// this moves the boxes whose text would then land in the wrong place.
import ./plan { Plan }

pub fn keep_in_order(take first: Plan) -> Plan {
  var current = first, at = 0

  // Everything past the end waits for the next slide, so it's in nobody's way.
  while at < current.streams.size and at <= current.end {
    if cuts_in(current, at) or is_overtaken(current, at) {
      current.move(at, current.chosen[at] + 1)
    } else {
      at += 1
    }
  }

  current
}

// Whether the box lands beneath another column that has more to come. Within a slot that can't
// happen, since a slot takes nothing after a box that's cut short.
fn cuts_in(current: Plan, at: Size) -> Bool {
  if current.taken[at] == 0 { return false }
  for earlier, stream in current.streams[..at] {
    if current.taken[earlier] > 0
        and current.unfinished.has(stream.column)
        and stream.column != current.streams[at].column
        and current.slot_of(at).rect.is_beneath(current.slot_of(earlier).rect) {
      return true
    }
  }

  false
}

// Whether the box's column has yet to start, and would wait while later text is placed.
fn is_overtaken(current: Plan, at: Size) -> Bool {
  current.streams[at].starts_column() and current.taken[at] == 0 and at < current.end
}
