// Tells the user what was discarded, what was guessed and what's left for them to place.
import printf
import unicode
import ./aside { Unplaced }
import ./remodel { Remodeled }
import ./score { Score }

const excerpt_width = 40

// `explain` adds each box's role and each layout's score.
pub fn deck_text(source: Str, target: Str, slides: [Remodeled], explain: Bool) -> Text {
  var unplaced = List<Text>(), doubts = List<Text>(), discarded = List<Text>()
  var choices = List<Text>(), page_count = 0
  for slide in slides {
    first = page_count + 1
    page_count += slide.pages.size
    now = if page_count == first { "{first}" } else { "{first}-{page_count}" }
    name = "slide {slide.number} (now {now})"
    for item in slide.roles.discarded { discarded.push("{name}, line {item.line}: {item.what}") }
    if slide.unused_layout is some(mark) {
      unplaced.push("{name}, line {mark.line}: this layout can't start the slide: \"{mark.name}\"")
    }

    for item in slide.unplaced {
      entry = "{name}, line {item.line()}: {item.reason.message}: {excerpt(item)}"
      if item.needs_placing() { unplaced.push(entry) } else { discarded.push(entry) }
    }

    for doubt in slide.doubts {
      doubts.push("{name}: the boxes at {line_list(doubt.lines)} {doubt.puzzle.message}")
    }

    if explain { choices.append(explanation(name, slide, first)) }
  }

  var out = ""
  add_line(
    edit out,
    "{source}: {slides.size.with_noun("slide", "slides")} became {page_count}, in {target}",
  )
  add_section(edit out, "Needs manual placement", unplaced)
  add_section(edit out, "Uncertain reading order", doubts)
  add_section(edit out, "Discarded decoration", discarded)
  add_section(edit out, "Roles and scores", choices)
  out
}

// A deck's own words end up on a terminal, so they mustn't be able to control it.
fn add_line(edit out: Text, line: Str) { out.add("{printf.replace_control_chars(line)}\n") }

fn add_section(edit out: Text, heading: Str, entries: [Text]) {
  if not entries.is_empty() { add_line(edit out, "  {heading}") }
  for entry in entries { add_line(edit out, "    {entry}") }
}

fn excerpt(item: Unplaced) -> Text {
  match item.content {
    :text(paragraphs) => {
      words = paragraphs.flat_map(each => each.text.words().list()).join(" ")
      "\"{unicode.truncate(words, excerpt_width)}\""
    }
    :figure(figure) => figure.picture.file
  }
}

fn line_list(lines: [Int]) -> Text {
  "{if lines.size == 1 { "line" } else { "lines" }} {lines.map(line => "{line}").join(", ")}"
}

fn explanation(name: Str, slide: Remodeled, first: Int) -> List<Text> {
  found = slide.roles
  var entries: List<Text> = [name]
  if found.title is some(box) { entries.push("  title at line {box.line}") }
  for column in slide.columns { entries.push("  column at {line_list(column)}") }
  for figure in found.figures {
    caption = figure.caption.first()
        .map(box => ", with the caption at line {box.paragraphs[0].line}")
      else ""
    entries.push("  picture at line {figure.picture.line}{caption}")
  }

  for box in found.footers { entries.push("  footer at line {box.line}") }
  for at, page in slide.pages {
    entries.push("  layouts for new slide {first + at}")
    for each in page.scores.sorted_by(scored => -scored.total()) {
      entries.push("  {score_line(each)}")
    }
  }

  entries
}

fn score_line(scored: Score) -> Text {
  flaws = scored.penalties.map(penalty => "{penalty.flaw.label} -{penalty.points}").join(", ")
  "{"{scored.total()}".pad_start(5)} {scored.layout}{if flaws.is_empty() { "" } else { " ({flaws})" }}"
}
