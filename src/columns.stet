// Keeps each column's text together and in its turn. Slots are first chosen by position alone, and
// this moves the boxes whose text would then land in the wrong place.
import ./fill
import ./plan { Plan }

pub fn keep_in_order(take first: Plan) -> Plan {
  var current = first, at = 0, has_joined_text = false

  // Everything past the end waits for the next slide, so it's in nobody's way.
  while at < current.streams.size and at <= current.end {
    if cuts_in(current, at) and follows_heading(current, at) {
      // Its headings join it, so that they move on together. They mustn't then go back to a roomier
      // slot, or this loop would never end.
      slot = current.chosen[at]
      while follows_heading(current, at) { at -= 1 }
      current.move(at, slot)
      has_joined_text = true
    } else if cuts_in(current, at) or is_overtaken(current, at) {
      current.move(at, current.chosen[at] + 1)
    } else if not has_joined_text and roomier_slot(current, at) is some(slot) {
      current.move(at, slot)
    } else {
      at += 1
      has_joined_text = false
    }
  }

  current
}

// Whether the box lands beneath another column that has more to come. Within a slot that can't
// happen, since a slot takes nothing after a box that's cut short.
fn cuts_in(current: Plan, at: Size) -> Bool {
  if current.taken[at] == 0 { return false }
  for earlier, stream in current.streams[..at] {
    if current.taken[earlier] > 0
        and current.unfinished.has(stream.column)
        and stream.column != current.streams[at].column
        and current.slot_of(at).rect.is_beneath(current.slot_of(earlier).rect) {
      return true
    }
  }

  false
}

// Whether the box's column has yet to start, and would wait while later text is placed.
fn is_overtaken(current: Plan, at: Size) -> Bool {
  current.streams[at].starts_column() and current.taken[at] == 0 and at < current.end
}

// Returns the position of the nearest heading above the box in its column, if it's on this slide.
fn heading_of(current: Plan, at: Size) -> Size? {
  text = current.streams[at]
  heading = try current.streams[..at].find_last_where(
    stream => stream.column == text.column and stream.could_head(text)
  )
  if current.taken[heading] > 0 { heading } else { none }
}

fn follows_heading(current: Plan, at: Size) -> Bool { heading_of(current, at) == at - 1 }

// Returns a slot to move the box to, if it's cut short and more of it fits there.
fn roomier_slot(current: Plan, at: Size) -> Size? {
  taken = current.taken[at]
  if taken == current.streams[at].waiting().size { return none }
  slot = try fallback_slot(current, at)
  if slot == current.chosen[at] { return none }

  // A box that has some room doesn't push out a column that continues beside it.
  if taken > 0 and current.chosen.any(other => current.chosen[at] < other < slot) { return none }
  var trial = copy current
  trial.move(at, slot)

  // A heading that would be left alone goes with its text, even if both then have to move on.
  is_allowed = not cuts_in(trial, at) or (taken == 0 and follows_heading(current, at))
  if is_allowed and trial.taken[at] > taken { slot } else { none }
}

// A box may go to the slot beneath its heading. With no heading, it may go to the one beneath its
// own if that was meant for another column, which can't use it until this one has ended.
fn fallback_slot(current: Plan, at: Size) -> Size? {
  if heading_of(current, at) is some(heading) {
    return slot_beneath(current, heading, current.chosen[at - 1], at)
  }

  slot = try slot_beneath(current, at, current.chosen[at], at)
  last_sharer = try current.chosen.find_last_where(other => other == slot)
  if current.streams[last_sharer].column != current.streams[at].column { slot } else { none }
}

// Returns the first slot from `start` on that's beneath the box `above`, and that holds the next
// paragraph of the box `at`.
fn slot_beneath(current: Plan, above: Size, start: Size, at: Size) -> Size? {
  offset = try current.slots[start..].find_where(slot => {
    slot.rect.is_beneath(current.slot_of(above).rect)
      and fill.holds(slot, current.streams[at].waiting()[0])
  })

  start + offset
}
