import ./deck
import ./layouts
import ./samples { heading, picture, text }
import ./themes { company_layouts }

const example: [u8] = embed "../examples/sales.deck"

fn report_on(source: Str, layout_source: Str, explain: Bool = false) -> Text {
  deck_text(
    "old",
    "new",
    remodel.whole_deck(deck.parse(source), layouts.parse(layout_source)),
    explain,
  )
}

test "reports on the example" {
  expect report_on(example.utf8_lossy(), company_layouts()) == """
    old: 4 slides became 5, in new
      Needs manual placement
        slide 4 (now 5), line 65: this lay off the slide: "Check these with Dana before presenting"
      Uncertain reading order
        slide 4 (now 5): the boxes at lines 56, 58, 60, 62 line up in both rows and columns, and were read by columns
      Discarded decoration
        slide 1 (now 1), line 5: shape (blue gradient)
        slide 2 (now 2-3), line 14: logo (art/logo.png)
        slide 2 (now 2-3), line 32: an old slide number: "2"
        slide 3 (now 4), line 37: logo (art/logo.png)

    """
}

test "a close caption comes after the slide's other doubts, and may be close to an icon" {
  boxes = picture("100 150 100 100", "a.png")
    + text("100 255 100 20", 12, "a")
    + picture("130 280 40 40", "icon.png")
    + text("500 150 300 100", 18, "b")
    + text("520 170 300 100", 18, "c")
  expect report_on("slide\n{boxes}", company_layouts()) == """
    old: 1 slide became 1, in new
      Uncertain reading order
        slide 1 (now 1): the boxes at lines 6, 8 overlap, and were read from the top
        slide 1 (now 1): the boxes at lines 2, 3, 5 are a caption and the pictures that it could belong to
      Discarded decoration
        slide 1 (now 1), line 5: icon (icon.png)

    """
}

test "explains the roles and the scores" {
  source = "slide\n" + heading("T") + text("40 120 880 300", 18, "a")
  body = "body b 40 120 880 300 lines 1 width 9\n"
  theme = "layout Bare\n{body}layout Full\n{body}title t 40 30 880 60 lines 1 width 9"
  expect report_on(source, theme, explain: true) == """
    old: 1 slide became 1, in new
      Roles and scores
        slide 1 (now 1)
          title at line 2
          column at line 4
          layouts for new slide 1
            100 Full
             60 Bare (no room for the title -40)

    """
}

test "rows are explained as one column, and only the pictures among them can be in doubt" {
  boxes = text("500 150 300 40", 18, "b")
    + text("40 150 300 40", 18, "a")
    + text("50 175 300 40", 18, "c")
    + picture("40 140 300 200", "a.png")
    + picture("200 250 300 200", "b.png")
  printed = report_on("slide\nread by rows\n{boxes}", company_layouts(), explain: true)
  expect printed.lines().filter(line => line.contains("at lines")) == [
    "    slide 1 (now 1-2): the boxes at lines 9, 10 overlap, and were read from the top",
    "      column at lines 5, 3, 7",
  ]
}

test "rows that are all unplaced aren't explained as a column" {
  source =
    "slide\nread by rows\n" + text("40 150 300 40", 18, "a") + text("500 150 300 40", 18, "b")
  expect not report_on(source, "layout Blank", explain: true).contains("column")
}

test "a deck can't control the terminal" {
  expect report_on("slide\n" + picture("0 0 99 99", "\u{1b}[2J.png"), "layout Blank")
    .ends_with(": \u{fffd}[2J.png\n")
}
