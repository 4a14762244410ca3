// Checks the rules for marks on drawn slides. The models here are taken from README.md's words, and
// share no code with the program.
import ./audit
import ./deck
import ./layouts
import ./new_deck { NewDeck }
import ./output
import ./remodel { Remodeled }
import ./report
import ./samples { picture, text }

// Boxes are drawn on a coarse grid, so that they often overlap, line up and tie. The last column is
// off the slide.
type Step = Int where 0 <= it <= 2
type Column = Int where 0 <= it <= 3
type Level = Int where 0 <= it <= 11
type File = a | b

type Ask = title | body | footer | caption(File)
type Keep = picture | decoration
type Kind = words(size: Step, count: Step, ask: Ask?) | photo(File, is_icon: Bool, keep: Keep?)
data Drawn { column: Column, level: Level, kind: Kind }
type Drawing = List<Drawn> where it.size <= 10

fn Drawn.left(self) -> Int { [100, 200, 300, 1000][@column] }

fn Drawn.top(self) -> Int {
  [20, 100, 120, 200, 210, 225, 250, 280, 350, 375, 385, 480][@level]
}

fn Drawn.font(self) -> Int {
  if @kind is :words(size, _, _) { [12, 18, 32][size] } else { 0 }
}

fn Drawn.ask(self) -> Ask? {
  if @kind is :words(_, _, ask) { ask } else { none }
}

fn Drawn.keep(self) -> Keep? {
  if @kind is :photo(_, _, keep) { keep } else { none }
}

fn Drawn.size(self) -> (Int, Int) {
  match @kind {
    :words(_, _, _) => (200, 20)
    :photo(_, is_icon, _) => if is_icon { (48, 48) } else { (200, 100) }
  }
}

fn Drawn.right(self) -> Int { @left() + @size().0 }
fn Drawn.bottom(self) -> Int { @top() + @size().1 }

// Each paragraph has its own name, which begins with its box's position in the drawing.
fn paragraphs_at(drawing: [Drawn], at: Size) -> List<Text> {
  :words(_, count, _) = drawing[at].kind else return []
  List.filled_by([1, 2, 4][count], number => "{at}p{number}")
}

fn positions(drawing: [Drawn]) -> List<Size> { List.filled_by(drawing.size, at => Size(at)) }

fn from_the_top(drawing: [Drawn], boxes: [Size]) -> List<Size> {
  boxes.sorted_by(at => (drawing[at].top(), drawing[at].left(), at))
}

fn nearest(drawing: [Drawn], box: Drawn, file: File) -> Size? {
  positions(drawing)
    .filter(at => drawing[at].kind is :photo(own, _, _) and own == file)
    .min_by(at => {
      photo = drawing[at]
      across = max(max(box.left(), photo.left()) - min(box.right(), photo.right()), 0)
      down = max(max(box.top(), photo.top()) - min(box.bottom(), photo.bottom()), 0)
      (across + down, at)
    })
}

// Drops the marks that would be refused.
fn acceptable(drawing: [Drawn]) -> List<Drawn> {
  var kept = List<Drawn>()
  for box in drawing {
    is_refused = match box.ask() {
      some(:title) => kept.any(other => other.ask() == :title)
      some(:caption(file)) =>
        nearest(drawing, box, file) is not some(at) or drawing[at].keep() == :decoration
      else => false
    }

    if is_refused and box.kind is :words(size, count, _) {
      kept.push(Drawn { ..box, kind: :words(size, count, none) })
    } else {
      kept.push(box)
    }
  }

  kept
}

// Each box takes six lines with a mark or without, so that its line gives its position.
fn source_of(drawing: [Drawn], has_marks: Bool = true) -> Text {
  var source = ""
  for at, box in drawing {
    place = "{box.left()} {box.top()} {box.size().0} {box.size().1}"
    (plain, role) = match box.kind {
      :words(_, _, ask) => (
        text(place, box.font(), paragraphs_at(drawing, at).join("/")),
        ask.map(each => if each is :caption(file) { "caption of {file.name}" } else { "{each}" }),
      )
      :photo(file, _, keep) => (picture(place, file.name), keep.map(each => "{each.name}"))
    }

    lines = if has_marks and role is some(mark) { samples.marked(mark, plain) } else { plain }
    source.add(lines + "\n".repeat(6 - lines.count("\n")))
  }

  source
}

// The boxes start on line 4, after `slide` and two lines for its marks.
fn line_of(at: Size) -> Int { 4 + at * 6 }
fn box_at(line: Int) -> Size { (line - 4) / 6 }

// What a layout has. Each line holds three cells of a row.
data Offer {
  has_title: Bool,
  body_lines: Step,
  frames: Step,
  caption_lines: Step,
  has_footer: Bool,
}

type Offers = List<Offer> where 1 <= it.size <= 3

fn theme_of(offers: [Offer]) -> layouts.Theme {
  var source = ""
  for at, offer in offers {
    source.add("layout {at}\n")
    if offer.has_title { source.add("title t 40 30 880 70 lines 2 width 20\n") }
    if offer.body_lines > 0 {
      source.add("body b 40 120 300 300 lines {offer.body_lines * 2} width 20\n")
    }

    for frame in 0..offer.frames {
      source.add("picture p{frame} {400 + frame * 250} 120 240 300\n")
      if offer.caption_lines == 0 { continue }
      source.add(
        "caption c{frame} {400 + frame * 250} 430 240 40 lines {offer.caption_lines * 3} width 20\n"
      )
    }

    if offer.has_footer { source.add("footer f 40 505 600 20 lines 2 width 20\n") }
  }

  layouts.parse(source)
}

data Heading { is_by_rows: Bool = false, layout: Step? = none }

fn Heading.source(self, offers: [Offer]) -> Text {
  rows = if @is_by_rows { "read by rows" } else { "" }
  "slide\n{rows}\n{@layout.map(at => "layout {at % offers.size}") else ""}\n"
}

fn remodeled(source: Str, offers: [Offer]) -> List<Remodeled> {
  theme = theme_of(offers)
  remodel.whole_deck(deck.parse_for(source, theme), theme)
}

fn first_slide(boxes: Str, offers: [Offer], heading: Heading = Heading {}) -> Remodeled {
  remodeled(heading.source(offers) + boxes, offers)[0]
}

type Found = title | body | footer | caption(Size) | picture | off_slide | discarded(Text)

// Returns each box's role, and checks that it has just one.
fn roles_found(drawing: [Drawn], found: Roles) -> List<Found> {
  var all = List<(Size, Found)>()
  if found.title is some(box) { all.push((box_at(box.line), :title)) }
  for box in found.bodies { all.push((box_at(box.line), :body)) }
  for box in found.footers { all.push((box_at(box.line), :footer)) }
  for box in found.off_slide { all.push((box_at(box.line), :off_slide)) }
  for each in found.off_slide_pictures { all.push((box_at(each.line), :off_slide)) }
  for item in found.discarded { all.push((box_at(item.line), :discarded(item.what))) }
  for figure in found.figures {
    owner = box_at(figure.picture.line)
    all.push((owner, :picture))
    for box in figure.caption { all.push((box_at(box.line), :caption(owner))) }
  }

  all.sort_by(each => each.0)
  expect all.map(each => each.0) == positions(drawing)
  all.map(each => each.1)
}

fn modeled_role(drawing: [Drawn], at: Size, guess: Found) -> Found {
  box = drawing[at]
  if box.ask() is some(ask) {
    return match ask {
      :title => :title
      :body => :body
      :footer => :footer
      :caption(file) => :caption(nearest(drawing, box, file) else panic("it's acceptable"))
    }
  }

  if box.kind is :photo(file, _, keep) {
    if keep == :decoration { return :discarded("marked ({file.name})") }
    is_named =
      drawing.any(other => other.ask() == :caption(file) and nearest(drawing, other, file) == at)
    return if keep == :picture or is_named { :picture } else { guess }
  }

  if guess is :title and drawing.any(other => other.ask() == :title) { return :body }
  if guess is :caption(owner) and drawing[owner].keep() == :decoration { :body } else { guess }
}

fn boxes_with(drawing: [Drawn], all: [Found], role: Found) -> List<Size> {
  from_the_top(drawing, positions(drawing).filter(at => all[at] == role))
}

test "marked boxes take their marks' roles, and the others keep theirs" (
  drawn: Drawing,
  offers: Offers,
) {
  drawing = acceptable(drawn)
  guesses = roles_found(drawing, first_slide(source_of(drawing, has_marks: false), offers).roles)
  expected = positions(drawing).map(at => modeled_role(drawing, at, guesses[at]))
  found = first_slide(source_of(drawing), offers).roles
  expect roles_found(drawing, found) == expected
  for figure in found.figures {
    boxes = boxes_with(drawing, expected, :caption(box_at(figure.picture.line)))
    expect audit.caption_of(figure).map(each => each.text)
      == boxes.flat_map(at => paragraphs_at(drawing, at))
  }
}

test "a slide is refused just if it has a second title or a caption with no picture" (
  drawing: Drawing,
) {
  allowed = acceptable(drawing)
  wrong = positions(drawing).filter(at => allowed[at] != drawing[at])
  _ = deck.parse("slide\n\n\n" + source_of(drawing)) catch e {
    expect wrong.any(at => e.line == line_of(at) + 1)
    return
  }

  expect wrong.is_empty()
}

test "marks don't change how the next slide is written" (
  drawn: Drawing,
  heading: Heading,
  offers: Offers,
) {
  // It has the same boxes, so that they repeat. With no blank lines, the marks also move it down.
  drawing = acceptable(drawn)
  plain = "slide\n" + source_of(drawing, has_marks: false)
  [with_marks, without] = [heading.source(offers) + source_of(drawing), plain].map(first => {
    source = (first + plain).lines().filter(line => not line.is_empty()).join("\n")
    output.deck_text(remodeled(source, offers)[1..])
  }) else panic("there are two")

  expect with_marks == without
}

fn modeled_rows(drawing: [Drawn], bodies: [Size]) -> List<Text> {
  var rows = List<List<Size>>(), rest = copy bodies
  while rest.first() is some(first) {
    middle = drawing[first].top() + 10
    row = rest.filter(at => drawing[at].top() < middle).sorted_by(at => drawing[at].left())
    rest.retain(at => not row.has(at))
    rows.push(row)
  }

  columns = rows.first_where(row => rows.all(other => other.size <= row.size)) else return []
  rows.flat_map(row => modeled_row(drawing, row, columns))
}

// Every box is 200 wide, so two overlap by half if they start within 100 of each other.
fn modeled_row(drawing: [Drawn], row: [Size], columns: [Size]) -> List<Text> {
  if row is [only] { return paragraphs_at(drawing, only) }
  var cells = row.map(at => (drawing[at].left(), paragraphs_at(drawing, at).join(" ")))
  for left in columns.map(at => drawing[at].left()) {
    if row.size < columns.size and row.all(at => (drawing[at].left() - left).abs() > 100) {
      cells.push((left, ""))
    }
  }

  [cells.sorted_by(cell => cell.0).map(cell => cell.1).join("\t").trim_end()]
}

// A paragraph of the new deck, with the first word of the line that it's under.
data Written { kind: Text, text: Text }

test "text is written once, in a slot for its role or as unplaced, and rows are whole and in order" (
  drawn: Drawing,
  heading: Heading,
  offers: Offers,
) {
  drawing = acceptable(drawn)
  slide = first_slide(source_of(drawing), offers, heading)
  all = roles_found(drawing, slide.roles)
  rows = if heading.is_by_rows {
    modeled_rows(drawing, boxes_with(drawing, all, :body))
  } else {
    []
  }

  var expected = rows.map(row => Written { kind: "body", text: row })
  for at, role in all {
    if heading.is_by_rows and role is :body { continue }
    kind = if role is :caption(_) { "caption" } else { "{role}" }
    for each in paragraphs_at(drawing, at) { expected.push(Written { kind, text: each }) }
  }

  found = NewDeck(output.deck_text([slide])).blocks
    .filter(block => block.kind != "repeated")
    .flat_map(block => block.paragraphs.map(each => Written { kind: block.kind, text: each }))
  expect found.map(each => each.text).sorted() == expected.map(each => each.text).sorted()
  for each in found {
    expect expected.has(each) or (each.kind == "unplaced" and slide.needs_placing())
  }

  if heading.is_by_rows {
    placed = found.filter(each => each.kind == "body").map(each => each.text)
    expect placed == rows.filter(row => placed.has(row))
    expect not slide.doubts.any(doubt => doubt.lines.any(line => all[box_at(line)] is :body))
  }
}

test "a slide starts on its marked layout, or the report says that it doesn't" (
  drawn: Drawing,
  offers: Offers,
  layout: Step,
) {
  boxes = source_of(acceptable(drawn))
  name = "{layout % offers.size}"
  unmarked = first_slide(boxes, offers)
  slide = first_slide(boxes, offers, Heading { layout })
  is_told = report.deck_text("old", "new", [slide], false)
    .contains("line 3: this layout can't start the slide: \"{name}\"\n")
  expect slide.pages[0].scores == unmarked.pages[0].scores
  if unmarked.pages[0].scores.any(each => each.layout == name) {
    expect slide.pages[0].layout == name and not is_told
  } else {
    expect is_told and slide.needs_placing()
    expect output.deck_text([slide]) == output.deck_text([unmarked])
  }
}

// `caption` is the boxes of the photo's caption.
fn could_join(box: Drawn, photo: Drawn, caption: [Drawn]) -> Bool {
  (width, height) = photo.size()
  overlap = min(box.right(), photo.right()) - max(box.left(), photo.left())
  if overlap * 2 < width or 200 > 2 * width + 96 { return false }
  reach = 2 * box.font()
  if photo.bottom() - height / 5 <= box.top() <= photo.bottom() + reach { return true }
  if photo.top() - reach <= box.bottom() <= photo.top() + box.font() / 2 { return true }
  last = caption.last() else return false
  last.bottom() > photo.top() + last.font() / 2 and last.top() < box.top() <= last.bottom() + reach
}

test "just the unmarked text that lies as a caption would, and left the photo, is reported" (
  drawn: Drawing,
  offers: Offers,
) {
  drawing = acceptable(drawn)
  slide = first_slide(source_of(drawing), offers)
  all = roles_found(drawing, slide.roles)
  var expected = List<Text>()
  for at, box in drawing {
    if all[at] is not :body or box.ask() is not none { continue }
    for other, photo in drawing {
      home = slide.pages.find_where(page => {
        page.pictures.any(framed => framed.figure.picture.line == line_of(other))
      }) else continue

      is_parted = (slide.pages[..home] + slide.pages[home + 1..]).any(page => {
        page.bodies.any(body => body.paragraphs.any(each => box_at(each.line) == at))
      })

      caption = boxes_with(drawing, all, :caption(other)).map(each => drawing[each])
      if is_parted and could_join(box, photo, caption) {
        lines = "{line_of(min(at, other))}, {line_of(max(at, other))}"
        expected.push("{lines} are a picture and text that were parted")
      }
    }
  }

  printed = report.deck_text("old", "new", [slide], false)
  entries = printed.lines().filter_map(line => line.cut_text(": the boxes at lines ").1)
  expect entries.count(entry => entry.contains("parted")) == expected.size
  expect entries.last_items(expected.size).join("\n") == expected.join("\n")
}
