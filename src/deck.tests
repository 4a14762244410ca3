import ./samples { refusal }
import ./syntax { Mistake }

test "reads each kind of box, and the notes" {
  deck = parse("""
    # A comment
    size 720 405.5
    slide
      text 10 -20 300.25 40 font 10.5
        | - One
        |
        |   - # Two | three
      picture 1 2 3 4 my photo.png
      shape 0 0 720 0 blue line
      notes
        | Smile.
        |
        | Pause.
    slide
    """)

  expect deck.canvas == Canvas { width: 72000, height: 40550 }
  expect deck.slides == [
    Slide {
      number: 1,
      texts: [
        TextBox {
          line: 4,
          rect: Rect { left: 1000, top: -2000, width: 30025, height: 4000 },
          font: 1050,
          paragraphs: [
            Paragraph { line: 5, text: "- One" },
            Paragraph { line: 7, text: "  - # Two | three" },
          ],
        },
      ],
      pictures: [
        Picture {
          line: 8,
          rect: Rect { left: 100, top: 200, width: 300, height: 400 },
          file: "my photo.png",
        },
      ],
      shapes: [Shape { line: 9, name: "blue line" }],
      notes: [
        Paragraph { line: 11, text: "Smile." },
        Paragraph { line: 12, text: "" },
        Paragraph { line: 13, text: "Pause." },
      ],
    },
    Slide { number: 2 },
  ]
}

test "a file from Windows reads the same" {
  expect parse("\u{feff}slide\r\nnotes\r\n| Hi\r\n") == parse("slide\nnotes\n| Hi\n")
}

expect refusal(parse, "") == "accepted"
expect refusal(parse, "| Hi") == "1: this text belongs to nothing"
expect refusal(parse, "notes") == "1: expected `slide`"
expect refusal(parse, "size 0 540") == "1: the width has to be more than 0"
expect refusal(parse, "slide 2") == "1: unexpected `2`"
expect refusal(parse, "slide\ntext 0 0 10") == "2: expected the height"
expect refusal(parse, "slide\ntext 0 0 -1 10 font 9") == "2: the width can't be negative"
expect refusal(parse, "slide\ntext 0 0 10 10 9") == "2: expected `font`, but found `9`"
expect refusal(parse, "slide\npicture 0 0 10 10") == "2: expected the picture's file"
expect refusal(parse, "slide\ntable").ends_with("or `notes`, but found `table`")

test "text that would be lost is refused" {
  owner = each("slide", "picture 0 0 1 1 a.png", "shape 0 0 1 1")
  expect parse("slide\n{owner}\n| Hi") fails Mistake { line: 3, .. }
  expect refusal(parse, "size 1 1\n| Hi") == "2: `size` can't have text"
  expect refusal(parse, "slide\nnotes Hi") == "2: unexpected `Hi`"
}

test "a comment can't hide the slides after a lone carriage return" {
  expect parse("# Ours\rslide\rtext 0 0 9 9 font 9\r| Hi\r") fails Mistake { line: 1, .. }
}

expect parse("slide\nnotes\n| a\rb").slides[0].notes == [Paragraph { line: 3, text: "a\rb" }]

table Line  | source: Str {
  comment   | "# Ours"
  slide     | "slide"
  text      | "text 0 0 9 9 font 9"
  picture   | "picture 0 0 9 9 a.png"
  shape     | "shape 0 0 9 9 star"
  notes     | "notes"
  paragraph | "| Hi"
}

table Ending | source: Str {
  lf         | "\n"
  cr_lf      | "\r\n"
  cr         | "\r"
}

test "however its lines end, a deck is refused or keeps all of its text" {
  source = "slide\ntext 0 0 9 9 font 9\n{each(Line.all).source}{each(Ending.all).source}"
    + "{each(Line.all).source}{each(Ending.all).source}| Hi"
  parsed = parse(source) catch _ { return }
  kept = parsed.slides.flat_map(slide => slide.texts.flat_map(box => box.paragraphs) + slide.notes)
  expect kept.sum(paragraph => paragraph.text.count("Hi")) == source.count("Hi")
}

test "a position has to be a number in range" {
  word = each("x", "nan", "inf", "1e300", "-1000000.01")
  expect refusal(parse, "slide\nshape {word} 0 1 1")
    == "2: the left edge has to be a number within 1,000,000 of 0, not `{word}`"
}

const text_line = "slide\ntext 0 0 9 9 font 9\n"

test "a box's mark comes before its text" {
  found = parse("{text_line}\n# Ours\n  as \t footer\n| Hi\n|\n").slides[0].texts
  expect found is [only] and only.mark == :footer
  expect found[0].paragraphs == [Paragraph { line: 6, text: "Hi" }]
}

test "a mark that's unknown or unfinished is refused" {
  expect refusal(parse, "{text_line}as\n| Hi") == "3: expected a role after `as`"
  expect refusal(parse, "{text_line}as body text\n| Hi") == "3: unexpected `text`"
  expect refusal(parse, "{text_line}as Title\n| Hi")
    .starts_with("3: text can be marked as `title`, ")
}

test "a box's mark is refused anywhere else" {
  before = each("slide\nslide", "slide\nshape 0 0 9 9", "slide\nnotes")
  expect refusal(parse, "{before}\nas body\n| Hi")
    == "3: `as` has to come directly after a `text` or `picture` line"
  expect refusal(parse, "{text_line}{each("|", "| Hi")}\nas body\n| Hi")
    .starts_with("4: `as` has to come")
  expect refusal(parse, "as body") == "1: expected `slide`"
}

test "a box's second mark, a mark on an empty box and a second title are refused" {
  expect refusal(parse, "{text_line}as body\nas {each("body", "title")}\n| Hi")
    == "4: a box can only have one mark"
  expect refusal(parse, "{text_line}as body\n{each("", "|  ")}")
    == "3: an empty box can't have a mark"
  title = "text 0 0 9 9 font 9\nas title\n| Hi\n"
  expect refusal(parse, "slide\n{title}{title}") == "6: a slide can only have one `as title`"
  expect refusal(parse, "slide\n{title}slide\n{title}") == "accepted"
}

const picture_line = "slide\npicture 0 0 9 9 my photo.png\n"

test "a picture takes one mark of its own kind, and no text" {
  expect parse("{picture_line}as decoration").slides[0].pictures[0].mark == :decoration
  expect refusal(parse, "{picture_line}as {each("title", "caption of my photo.png", "logo")}")
    .starts_with("3: a picture can be marked as `picture` or `decoration`, but not `")
  expect refusal(parse, "{text_line}as {each("picture", "decoration")}\n| Hi")
    .starts_with("3: text can be")
  expect refusal(parse, "{picture_line}as picture\nas picture") == "4: a box can only have one mark"
  expect refusal(parse, "{picture_line}as picture too") == "3: unexpected `too`"
  expect refusal(parse, "{picture_line}as picture\n| Hi") == "4: `as` can't have text"
}

fn caption_of(file: Str) -> Text { "text 0 0 9 9 font 9\nas caption of {file}\n| Hi\n" }

test "a caption has to name a picture on its slide that isn't marked as decoration" {
  caption = caption_of("my photo.png")
  expect refusal(parse, "slide\n{caption}picture 0 0 9 9 my photo.png") == "accepted"
  expect refusal(parse, "{picture_line}slide\n{caption}")
    == "5: this slide has no picture named `my photo.png`"
  expect refusal(parse, picture_line + caption_of("photo.png")).starts_with("4: this slide has no")
  expect refusal(parse, picture_line + caption_of("")) == "4: expected the picture's file"
  expect refusal(parse, "{text_line}as caption a.png\n| Hi")
    == "3: expected `of`, but found `a.png`"
  expect refusal(parse, "{picture_line}as decoration\n{caption}picture 50 0 9 9 my photo.png")
    == "5: `my photo.png` is marked as decoration, so it can't have a caption"
}

test "a slide takes one layout, directly after `slide`" {
  expect parse("slide\n# Ours\nlayout Two  columns").slides[0].layout
    == Named { line: 3, name: "Two  columns" }
  expect refusal(parse, "slide\nlayout") == "2: expected the layout's name"
  expect refusal(parse, "slide\nlayout A\nlayout A") == "3: a slide can only have one `layout`"
  expect refusal(parse, "slide\nlayout A\n| Hi") == "3: `layout` can't have text"
  expect refusal(parse, "slide\nlayout A\nas title").starts_with("3: `as` has to come")
  expect refusal(parse, each(text_line, picture_line, "slide\nnotes\n") + "layout A")
    == "3: `layout` has to come directly after `slide`"
}

test "a slide may be read by rows, before or after its layout" {
  slide = parse("slide\n" + each("read by rows\nlayout A", "layout A\nread  by rows")).slides[0]
  expect slide.is_read_by_rows and slide.layout?.name == "A"
  expect refusal(parse, "slide\nread by columns") == "2: expected `rows`, but found `columns`"
  expect refusal(parse, "slide\nread by rows too") == "2: unexpected `too`"
  expect refusal(parse, "slide\nread by rows\nlayout A\nread by rows")
    == "4: a slide can only have one `read by rows`"
  expect refusal(parse, "{text_line}read by rows\n| Hi")
    == "3: `read` has to come directly after `slide`"
}
