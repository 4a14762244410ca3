// The named layouts that slides are moved onto, and how they're read.
import ./geometry { Canvas, Rect }
import ./order
import ./syntax { Entry, Mistake }
import ./visits { picks_each_once }

pub type Count = Int where it >= 1

// `width` is how many characters fit on a line.
pub data TextSlot { name: Text, rect: Rect, lines: Count, width: Count }
pub data PictureSlot { name: Text, rect: Rect, caption: TextSlot? = none }

// Each list of slots is in reading order.
pub data Layout {
  name: Text,
  title: TextSlot? = none,
  bodies: List<TextSlot> = [],
  pictures: List<PictureSlot> = [],
  footers: List<TextSlot> = [],
}

pub type Theme { pub readonly canvas: Canvas, pub readonly layouts: List<Layout> }
  where layouts.size > 0
  // A name tells a slot from the others in its layout.
  claim every layout in @layouts { layout.has_distinct_slots() }
  // And a layout from the others.
  claim have_distinct_names(@layouts)

spec fn have_distinct_names(layouts: [Layout]) -> Bool {
  every at, layout in layouts {
    every earlier in 0..at { layouts[earlier].name != layout.name }
  }
}

spec fn Layout.has_distinct_slots(self) -> Bool {
  every name: Text { @slots_named(name) <= 1 }
}

pub spec fn Layout.slots_named(self, name: Str) -> Int {
  Int(@title is some(slot) and slot.name == name)
    + named(@bodies, name)
    + @pictures.sum(slot => slot.slots_named(name))
    + named(@footers, name)
}

pub spec fn PictureSlot.slots_named(self, name: Str) -> Int {
  Int(@name == name) + Int(@caption is some(slot) and slot.name == name)
}

pub spec fn named(slots: [TextSlot], name: Str) -> Int { slots.sum(slot => Int(slot.name == name)) }

pub fn parse(source: Str) -> Theme {
  var entries = syntax.entries(source), layouts = List<Layout>(), slot_names = Set<Text>()
  canvas = syntax.take_canvas(edit entries)
  for edit entry in entries {
    invariant every layout in layouts { layout.has_distinct_slots() }
    invariant every name: Text {
      layouts.is_empty() or slot_names.has(name) or layouts[layouts.size - 1].slots_named(name) == 0
    }

    entry.refuse_text()
    if entry.keyword == "layout" {
      name = entry.rest()
      if name.is_empty() { fail entry.mistake("expected the layout's name") }
      if layouts.any(other => other.name == name) {
        fail entry.mistake("there's already a layout named `{name}`")
      }

      layouts.push(Layout { name })
      slot_names = Set()
    } else {
      edit layout = layouts.last() else fail entry.mistake("expected `layout`")
      name = entry.word("the slot's name")
      if slot_names.has(name) { fail entry.mistake("there's already a slot named `{name}`") }
      slot_names.add(name)
      layout.add_slot(name, edit entry)
      entry.end()
    }
  }

  if layouts.is_empty() { fail Mistake { line: 1, message: "there are no layouts" } }
  Theme { canvas, layouts: layouts.map(in_reading_order) }
}

// Slots are ordered as boxes are, so that like arrangements match up.
fn in_reading_order(layout: Layout) -> Layout {
  claim every name: Text { result.slots_named(name) == layout.slots_named(name) }

  turns = order.of_pictures(layout.pictures.map(slot => slot.rect))
  pictures = turns.map(at => layout.pictures[at])
  prove every name: Text {
    pictures.sum(slot => slot.slots_named(name))
      == layout.pictures.sum(slot => slot.slots_named(name))
  } by {
    picks_each_once(turns, layout.pictures, pictures, slot => slot.slots_named(name))
  }

  Layout {
    ..layout,
    bodies: by_columns(layout.bodies),
    pictures,
    footers: by_columns(layout.footers),
  }
}

fn by_columns(slots: [TextSlot]) -> List<TextSlot> {
  claim every name: Text { named(result, name) == named(slots, name) }

  turns = order.joined(order.by_columns(slots.map(slot => slot.rect)))
  ordered = turns.map(at => slots[at])
  prove every name: Text { named(ordered, name) == named(slots, name) } by {
    picks_each_once(turns, slots, ordered, slot => Int(slot.name == name))
  }

  ordered
}

// Whether this is the original, except that some body slots may have become captions.
pub spec fn Layout.is_form_of(self, original: Layout) -> Bool {
  @name == original.name
    and @title == original.title
    and @footers == original.footers
    and (every slot in @bodies { original.bodies.has(slot) })
    and (every slot in @pictures { original.offers(slot.name, slot.caption) })
    and every name: Text { @slots_named(name) <= original.slots_named(name) }
}

// Whether there's a picture slot of that name, whose caption can go in that slot.
pub spec fn Layout.offers(self, picture: Str, caption: TextSlot?) -> Bool {
  any slot in @pictures {
    slot.name == picture
      and (caption is not some(used) or slot.caption == used or @bodies.has(used))
  }
}

// Gives each picture slot that `borrows` its nearest body slot as its caption. That's never one
// that is nearer to another picture, and it doesn't depend on which of the others borrow.
pub fn Layout.with_bodies_as_captions(self, borrows: fn(Size) -> Bool) -> Layout {
  claim result.is_form_of(self)

  var changed = copy self, spare = copy @bodies
  for at, picture in @pictures {
    nearby = spare.filter(body => @is_nearest(picture, body))
    nearest = nearby.min_by(body => body.rect.gap_to(picture.rect))?.name else continue
    spare.retain(body => body.name != nearest)
    if not borrows(at) { continue }
    position = changed.bodies.find_where(body => body.name == nearest) else panic("it was spare")
    changed.pictures[at].caption = changed.bodies.remove(position)
  }

  changed
}

fn Layout.is_nearest(self, picture: PictureSlot, body: TextSlot) -> Bool {
  @pictures.all(other => body.rect.gap_to(picture.rect) <= body.rect.gap_to(other.rect))
}

fn Layout.add_slot(edit self, name: Str, edit entry: Entry) {
  claim every other: Text {
    @slots_named(other) <= (old self).slots_named(other) + Int(other == name)
  }

  match entry.keyword {
    "title" => {
      if @title is not none { fail entry.mistake("a layout can only have one title") }
      @title = text_slot(name, edit entry)
    }
    "body" => @bodies.push(text_slot(name, edit entry))
    "footer" => @footers.push(text_slot(name, edit entry))
    "picture" => @pictures.push(PictureSlot { name, rect: entry.rect() })
    "caption" => {
      edit picture = @pictures.last() else fail entry.mistake("a caption has to follow its picture")
      if picture.caption is not none { fail entry.mistake("a picture can only have one caption") }
      picture.caption = text_slot(name, edit entry)
    }
    else => fail entry.mistake(
      "expected `layout`, `title`, `body`, `picture`, `caption` or `footer`, but found `{entry.keyword}`"
    )
  }
}

fn text_slot(name: Str, edit entry: Entry) -> TextSlot {
  rect = entry.rect()
  lines = labeled_count("lines", edit entry)
  width = labeled_count("width", edit entry)
  TextSlot { name, rect, lines, width }
}

fn labeled_count(label: Str, edit entry: Entry) -> Count {
  entry.label(label)
  word = entry.word("a number after `{label}`")
  if word.to_int() is some(number) and Count.of(number) is some(count) { return count }
  fail entry.mistake("`{label}` has to be a whole number from 1 up, not `{word}`")
}
