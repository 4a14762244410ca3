// Keeps each column's text together and in its turn. Slots are first chosen by position alone, and
// this moves the boxes whose text would then land in the wrong place.
import ./fill
import ./plan { Plan }

pub fn keep_in_order(take first: Plan) -> Plan {
  claim terminates
  claim result.streams == (old first).streams and result.slots == (old first).slots

  var current = first, at = 0, has_joined_text = false

  // Why this ends: going back to a heading either takes it to a later slot than the last time, or
  // goes further back. Otherwise a box only moves on until it has found more room, and after that
  // it only moves for more room still.
  spec var joined_at = 0
  spec var joined_slot = 0
  spec var has_gained = false

  // Everything past the end waits for the next slide, so it's in nobody's way.
  while at < current.streams.size and at <= current.end {
    invariant 0 <= joined_at <= at <= current.streams.size
      and 0 <= joined_slot <= current.slots.size
    invariant joined_slot == 0
      or (joined_at < current.chosen.size and joined_slot <= current.chosen[joined_at])
    invariant joined_slot == 0 or joined_at < at or has_joined_text
    invariant if has_gained {
      at < current.taken.size
        and current.taken[at] > 0
        and (not cuts_in(current, at) or follows_heading(current, at))
    }

    decreases (
      current.slots.size - joined_slot,
      joined_at,
      current.streams.size - at,
      if has_gained { 0 } else { 1 },
      moves_left(current, at, has_gained),
    )

    if cuts_in(current, at) and follows_heading(current, at) {
      // Its headings join it, or move on with it if they're there already. They mustn't then go
      // back to a roomier slot, or this loop would never end.
      slot = current.chosen[at]
      at = first_heading(current, at)
      current.move(at, if current.chosen[at] < slot { slot } else { slot + 1 })
      has_joined_text = true
      spec joined_at = at
      spec joined_slot = current.chosen[at]
      spec has_gained = false
    } else if cuts_in(current, at) or is_overtaken(current, at) {
      current.move(at, current.chosen[at] + 1)
    } else if not has_joined_text and move_for_room(edit current, at) {
      spec has_gained = true
    } else {
      at += 1
      has_joined_text = false
      spec has_gained = false
    }
  }

  current
}

spec fn moves_left(current: Plan, at: Int, has_gained: Bool) -> Int {
  if not (0 <= at < current.streams.size) { return 0 }
  if has_gained {
    current.streams[at].waiting().size - current.taken[at]
  } else {
    current.slots.size - current.chosen[at]
  }
}

// Whether the box lands beneath another column that has more to come. Within a slot that can't
// happen, since a slot takes nothing after a box that's cut short.
fn cuts_in(current: Plan, at: Size) -> Bool {
  claim if result { current.taken[at] > 0 }

  if current.taken[at] == 0 { return false }
  for earlier, stream in current.streams[..at] {
    if current.taken[earlier] > 0
        and current.unfinished.has(stream.column)
        and stream.column != current.streams[at].column
        and current.slot_of(at).rect.is_beneath(current.slot_of(earlier).rect) {
      return true
    }
  }

  false
}

// Whether the box's column has yet to start, and would wait while later text is placed.
fn is_overtaken(current: Plan, at: Size) -> Bool {
  current.streams[at].starts_column() and current.taken[at] == 0 and at < current.end
}

// Returns the position of the nearest heading above the box in its column, if it's on this slide.
fn heading_of(current: Plan, at: Size) -> Size? {
  text = current.streams[at]
  heading = try current.streams[..at].find_last_where(
    stream => stream.column == text.column and stream.could_head(text)
  )
  if current.taken[heading] > 0 { heading } else { none }
}

fn follows_heading(current: Plan, at: Size) -> Bool { heading_of(current, at) == at - 1 }

// Returns the first of the headings that come straight before the box.
fn first_heading(current: Plan, text: Size) -> Size {
  claim result <= text

  var at = text
  while follows_heading(current, at) { at -= 1 }
  at
}

// Moves the box if it's cut short and more of it fits in another slot, and says whether it did.
fn move_for_room(edit current: Plan, at: Size) -> Bool {
  claim current.streams == (old current).streams and current.slots == (old current).slots
  claim result or identical(current, old current)
  claim if result {
    current.taken[at] > (old current).taken[at]
      and (not cuts_in(current, at) or follows_heading(current, at))
  }

  claim every earlier in 0..at { current.chosen[earlier] == (old current).chosen[earlier] }

  taken = current.taken[at]
  if taken == current.streams[at].waiting().size { return false }
  slot = fallback_slot(current, at) else return false
  if slot == current.chosen[at] { return false }

  // A box that has some room doesn't push out a column that continues beside it.
  if taken > 0 and current.chosen.any(other => current.chosen[at] < other < slot) { return false }
  var trial = copy current
  trial.move(at, slot)

  // A heading that would be left alone goes with its text, even if both then have to move on.
  is_allowed = not cuts_in(trial, at) or (taken == 0 and follows_heading(current, at))
  if not is_allowed or trial.taken[at] <= taken { return false }
  current = trial
  true
}

// A box may go to the slot beneath its heading. With no heading, it may go to the one beneath its
// own if that was meant for another column, which can't use it until this one has ended.
fn fallback_slot(current: Plan, at: Size) -> Size? {
  claim if result is some(slot) {
    slot < current.slots.size and (at == 0 or current.chosen[at - 1] <= slot)
  }

  if heading_of(current, at) is some(heading) {
    return slot_beneath(current, heading, current.chosen[at - 1], at)
  }

  slot = try slot_beneath(current, at, current.chosen[at], at)
  last_sharer = try current.chosen.find_last_where(other => other == slot)
  if current.streams[last_sharer].column != current.streams[at].column { slot } else { none }
}

// Returns the first slot from `start` on that's beneath the box `above`, and that holds the next
// paragraph of the box `at`.
fn slot_beneath(current: Plan, above: Size, start: Size, at: Size) -> Size? {
  offset = try current.slots[start..].find_where(slot => {
    slot.rect.is_beneath(current.slot_of(above).rect)
      and fill.holds(slot, current.streams[at].waiting()[0])
  })

  start + offset
}
