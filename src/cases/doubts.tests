// The entries on the order of text, through the whole command.
import server/scenarios { CommandResult }
import ../main { run_on, with_tool, written }
import ../samples { heading, text }
import ../themes { comparison, title_and_text }

fn two_lists(left: Str, right: Str) -> Text {
  text("40 180 420 250", 18, left) + text("500 180 420 250", 18, right)
}

test "a word between two headings is reported, with the lists beneath" with scenarios {
  boxes = heading("Us and them")
    + text("40 120 360 40", 22, "Us")
    + text("440 120 80 40", 22, "vs")
    + text("560 120 360 40", 22, "Them")
    + two_lists("- Live in a day", "- Six months to roll out")
  with_tool(() => {
    expect run_on(boxes, title_and_text + comparison) == CommandResult {
      stdout: """
        a.deck: 1 slide became 1, in new/a.slides
          Uncertain reading order
            slide 1 (now 1): the boxes at lines 4, 6, 8, 10, 12 are in rows that don't line up, and were read from the top

        """,
    }
  })
}

test "prices beside headings and a wide heading are reported, but tidy columns aren't"
    with scenarios {
  rivals = two_lists("- Live in a day", "- Six months to roll out")
  slides = [
    heading("Plans")
      + text("40 120 300 40", 22, "Basic")
      + text("360 120 100 40", 22, "$10")
      + text("500 120 300 40", 22, "Team")
      + text("820 120 100 40", 22, "$25")
      + two_lists("- One seat", "- Ten seats"),
    heading("A wide heading")
      + text("40 120 480 40", 22, "Us")
      + text("540 120 380 40", 22, "Them")
      + rivals,
    heading("Tidy")
      + text("40 120 420 40", 22, "Us")
      + text("500 120 420 40", 22, "Them")
      + rivals
      + text("40 440 880 30", 18, "Ask for a trial"),
  ]

  with_tool(() => {
    expect run_on(slides.join("slide\n"), title_and_text + comparison) == CommandResult {
      stdout: """
        a.deck: 3 slides became 3, in new/a.slides
          Uncertain reading order
            slide 1 (now 1): the boxes at lines 4, 6, 8, 10, 12, 14 are in rows that don't line up, and were read from the top
            slide 2 (now 2): the boxes at lines 19, 21, 23, 25 are in rows that don't line up, and were read from the top

        """,
    }
  })
}

fn price_grid(left: Int) -> Text {
  text("{left} 130 190 40", 18, "Basic")
    + text("{left + 200} 130 190 40", 18, "$10")
    + text("{left} 180 190 40", 18, "Team")
    + text("{left + 200} 180 190 40", 18, "$25")
}

test "a grid is reported though it has a side note or a merged cell" with scenarios {
  noted = heading("Prices") + price_grid(40) + text("600 130 320 90", 18, "Prices are per seat")
  merged = heading("Prices") + text("40 130 190 90", 18, "Monthly") + price_grid(240)
  with_tool(() => {
    expect run_on("{noted}slide\n{merged}", title_and_text) == CommandResult {
      stdout: """
        a.deck: 2 slides became 2, in new/a.slides
          Uncertain reading order
            slide 1 (now 1): the boxes at lines 4, 6, 8, 10 line up in both rows and columns, and were read by columns
            slide 2 (now 2): the boxes at lines 19, 21, 23, 25 line up in both rows and columns, and were read by columns

        """,
    }

    expect written().slides()
      == ["Prices/Basic/Team/$10/$25/Prices are per seat", "Prices/Monthly/Basic/Team/$10/$25"]
  })
}

test "a timeline whose steps alternate above and below its line is reported" with scenarios {
  four = heading("Rollout")
    + text("40 150 200 90", 18, "Q1: pilot")
    + text("260 320 200 90", 18, "Q2: launch")
    + text("480 150 200 90", 18, "Q3: Europe")
    + text("700 320 200 90", 18, "Q4: Asia")
  three = heading("Rollout")
    + text("40 150 260 90", 18, "Q1: pilot")
    + text("350 320 260 90", 18, "Q2: launch")
    + text("660 150 260 90", 18, "Q3: Europe")
  with_tool(() => {
    expect run_on("{four}slide\n{three}", title_and_text + comparison) == CommandResult {
      stdout: """
        a.deck: 2 slides became 2, in new/a.slides
          Uncertain reading order
            slide 1 (now 1): the boxes at lines 4, 6, 8, 10 are in rows that don't line up, and were read from the top
            slide 2 (now 2): the boxes at lines 17, 19 are staggered, and were read from the top

        """,
    }
  })
}
