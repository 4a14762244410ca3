// The named layouts that slides are moved onto, and how they're read.
import ./geometry { Canvas, Rect }
import ./order
import ./syntax { Entry, Mistake }

pub type Count = Int where it >= 1

// `width` is how many characters fit on a line.
pub data TextSlot { name: Text, rect: Rect, lines: Count, width: Count }
pub data PictureSlot { name: Text, rect: Rect, caption: TextSlot? = none }

// Each list of slots is in reading order.
pub data Layout {
  name: Text,
  title: TextSlot? = none,
  bodies: List<TextSlot> = [],
  pictures: List<PictureSlot> = [],
  footers: List<TextSlot> = [],
}

pub data Theme { canvas: Canvas, layouts: List<Layout> } where layouts.size > 0

pub fn parse(source: Str) -> Theme {
  var entries = syntax.entries(source), layouts = List<Layout>(), slot_names = Set<Text>()
  canvas = syntax.take_canvas(edit entries)
  for edit entry in entries {
    entry.refuse_text()
    if entry.keyword == "layout" {
      name = entry.rest()
      if name.is_empty() { fail entry.mistake("expected the layout's name") }
      if layouts.any(other => other.name == name) {
        fail entry.mistake("there's already a layout named `{name}`")
      }

      layouts.push(Layout { name })
      slot_names = Set()
    } else {
      edit layout = layouts.last() else fail entry.mistake("expected `layout`")
      name = entry.word("the slot's name")
      if slot_names.has(name) { fail entry.mistake("there's already a slot named `{name}`") }
      slot_names.add(name)
      layout.add_slot(name, edit entry)
      entry.end()
    }
  }

  if layouts.is_empty() { fail Mistake { line: 1, message: "there are no layouts" } }
  Theme { canvas, layouts: layouts.map(in_reading_order) }
}

// Slots are ordered as boxes are, so that like arrangements match up.
fn in_reading_order(layout: Layout) -> Layout {
  pictures = order.by_rows(layout.pictures.map(slot => slot.rect)).map(at => layout.pictures[at])
  Layout {
    ..layout,
    bodies: by_columns(layout.bodies),
    pictures,
    footers: by_columns(layout.footers),
  }
}

fn by_columns(slots: [TextSlot]) -> List<TextSlot> {
  order.by_columns(slots.map(slot => slot.rect)).flat_map(column => column.map(at => slots[at]))
}

// Returns the layout with each picture's nearest body slot as its caption, while any are left.
pub fn Layout.with_bodies_as_captions(self) -> Layout {
  var changed = copy self
  for edit picture in changed.pictures {
    nearest = changed.bodies.find_min_by(body => body.rect.gap_to(picture.rect)) else break
    picture.caption = changed.bodies.remove(nearest)
  }

  changed
}

fn Layout.add_slot(edit self, name: Str, edit entry: Entry) {
  match entry.keyword {
    "title" => {
      if @title is not none { fail entry.mistake("a layout can only have one title") }
      @title = text_slot(name, edit entry)
    }
    "body" => @bodies.push(text_slot(name, edit entry))
    "footer" => @footers.push(text_slot(name, edit entry))
    "picture" => @pictures.push(PictureSlot { name, rect: entry.rect() })
    "caption" => {
      edit picture = @pictures.last() else fail entry.mistake("a caption has to follow its picture")
      if picture.caption is not none { fail entry.mistake("a picture can only have one caption") }
      picture.caption = text_slot(name, edit entry)
    }
    else => fail entry.mistake(
      "expected `layout`, `title`, `body`, `picture`, `caption` or `footer`, but found `{entry.keyword}`"
    )
  }
}

fn text_slot(name: Str, edit entry: Entry) -> TextSlot {
  rect = entry.rect()
  lines = labeled_count("lines", edit entry)
  width = labeled_count("width", edit entry)
  TextSlot { name, rect, lines, width }
}

fn labeled_count(label: Str, edit entry: Entry) -> Count {
  entry.label(label)
  word = entry.word("a number after `{label}`")
  if word.to_int() is some(number) and Count.of(number) is some(count) { return count }
  fail entry.mistake("`{label}` has to be a whole number from 1 up, not `{word}`")
}
