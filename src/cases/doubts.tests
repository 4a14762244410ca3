// The entries on the order of text, through the whole command.
import server/scenarios { CommandResult }
import ../main { run_on, with_tool, written }
import ../samples { heading, picture, text }
import ../themes { comparison, piled_pictures, title_and_text }

fn two_lists(left: Str, right: Str) -> Text {
  text("40 180 420 250", 18, left) + text("500 180 420 250", 18, right)
}

test "a word between two headings is reported, with the lists beneath" with scenarios {
  boxes = heading("Us and them")
    + text("40 120 360 40", 22, "Us")
    + text("440 120 80 40", 22, "vs")
    + text("560 120 360 40", 22, "Them")
    + two_lists("- Live in a day", "- Six months to roll out")
  with_tool(() => {
    expect run_on(boxes, title_and_text + comparison) == CommandResult {
      stdout: """
        a.deck: 1 slide became 1, in new/a.slides
          Uncertain reading order
            slide 1 (now 1): the boxes at lines 4, 6, 8, 10, 12 are in rows that don't line up, and were read from the top

        """,
    }
  })
}

test "prices beside headings and a wide heading are reported, but tidy columns aren't"
    with scenarios {
  rivals = two_lists("- Live in a day", "- Six months to roll out")
  slides = [
    heading("Plans")
      + text("40 120 300 40", 22, "Basic")
      + text("360 120 100 40", 22, "$10")
      + text("500 120 300 40", 22, "Team")
      + text("820 120 100 40", 22, "$25")
      + two_lists("- One seat", "- Ten seats"),
    heading("A wide heading")
      + text("40 120 480 40", 22, "Us")
      + text("540 120 380 40", 22, "Them")
      + rivals,
    heading("Tidy")
      + text("40 120 420 40", 22, "Us")
      + text("500 120 420 40", 22, "Them")
      + rivals
      + text("40 440 880 30", 18, "Ask for a trial"),
  ]

  with_tool(() => {
    expect run_on(slides.join("slide\n"), title_and_text + comparison) == CommandResult {
      stdout: """
        a.deck: 3 slides became 3, in new/a.slides
          Uncertain reading order
            slide 1 (now 1): the boxes at lines 4, 6, 8, 10, 12, 14 are in rows that don't line up, and were read from the top
            slide 2 (now 2): the boxes at lines 19, 21, 23, 25 are in rows that don't line up, and were read from the top

        """,
    }
  })
}

fn price_grid(left: Int) -> Text {
  text("{left} 130 190 40", 18, "Basic")
    + text("{left + 200} 130 190 40", 18, "$10")
    + text("{left} 180 190 40", 18, "Team")
    + text("{left + 200} 180 190 40", 18, "$25")
}

test "a grid is reported though it has a side note or a merged cell" with scenarios {
  noted = heading("Prices") + price_grid(40) + text("600 130 320 90", 18, "Prices are per seat")
  merged = heading("Prices") + text("40 130 190 90", 18, "Monthly") + price_grid(240)
  with_tool(() => {
    expect run_on("{noted}slide\n{merged}", title_and_text) == CommandResult {
      stdout: """
        a.deck: 2 slides became 2, in new/a.slides
          Uncertain reading order
            slide 1 (now 1): the boxes at lines 4, 6, 8, 10 line up in both rows and columns, and were read by columns
            slide 2 (now 2): the boxes at lines 19, 21, 23, 25 line up in both rows and columns, and were read by columns

        """,
    }

    expect written().slides()
      == ["Prices/Basic/Team/$10/$25/Prices are per seat", "Prices/Monthly/Basic/Team/$10/$25"]
  })
}

test "a timeline whose steps alternate above and below its line is reported" with scenarios {
  four = heading("Rollout")
    + text("40 150 200 90", 18, "Q1: pilot")
    + text("260 320 200 90", 18, "Q2: launch")
    + text("480 150 200 90", 18, "Q3: Europe")
    + text("700 320 200 90", 18, "Q4: Asia")
  three = heading("Rollout")
    + text("40 150 260 90", 18, "Q1: pilot")
    + text("350 320 260 90", 18, "Q2: launch")
    + text("660 150 260 90", 18, "Q3: Europe")
  with_tool(() => {
    expect run_on("{four}slide\n{three}", title_and_text + comparison) == CommandResult {
      stdout: """
        a.deck: 2 slides became 2, in new/a.slides
          Uncertain reading order
            slide 1 (now 1): the boxes at lines 4, 6, 8, 10 are in rows that don't line up, and were read from the top
            slide 2 (now 2): the boxes at lines 17, 19 are staggered, and were read from the top

        """,
    }
  })
}

test "piled, tangled and staggered boxes are reported, with text before pictures" with scenarios {
  boxes = text("40 30 880 70", 32, "Piled")
    + picture("500 120 300 200", "shop.jpg")
    + picture("600 250 300 200", "till.jpg")
    + text("520 130 100 30", 18, "New")
    + text("40 120 400 100", 18, "Fast")
    + text("60 170 400 100", 18, "Cheap")
    + "slide\n"
    + text("40 30 880 70", 32, "Tangled")
    + text("40 120 400 40", 18, "Plans")
    + text("40 200 180 100", 18, "Basic")
    + text("260 200 180 100", 18, "Team")
    + text("500 120 400 300", 18, "Prices are per seat")
    + "slide\n"
    + text("40 30 880 70", 32, "Staggered")
    + text("40 115 880 40", 18, "Intro")
    + text("505 170 400 120", 18, "Right")
    + text("50 310 400 120", 18, "Left")
  with_tool(() => {
    expect run_on(boxes, piled_pictures) == CommandResult {
      stdout: """
        a.deck: 3 slides became 3, in new/a.slides
          Uncertain reading order
            slide 1 (now 1): the boxes at lines 8, 10 overlap, and were read from the top
            slide 1 (now 1): the boxes at lines 4, 6 are a picture and text that lay on it, and were separated
            slide 1 (now 1): the boxes at lines 4, 5 overlap, and were read from the top
            slide 2 (now 2): the boxes at lines 17, 19 are side by side within a column, and were read from the top
            slide 3 (now 3): the boxes at lines 28, 30 are staggered, and were read from the top

        """,
    }
  })
}

test "columns are tidy with a line across two, but not with one over a gap or with rows"
    with scenarios {
  boxes = text("40 30 880 70", 32, "A line beneath two")
    + text("40 150 280 40", 22, "Basic")
    + text("40 200 280 200", 18, "One seat")
    + text("340 150 280 40", 22, "Team")
    + text("340 200 280 200", 18, "Ten seats")
    + text("640 150 280 40", 22, "Pro")
    + text("640 200 280 200", 18, "Any number")
    + text("40 420 500 30", 18, "These two are monthly")
    + "slide\n"
    + text("40 30 880 70", 32, "A line over the gap")
    + text("400 110 160 30", 18, "Pick one")
    + text("40 150 300 40", 22, "Basic")
    + text("40 200 300 200", 18, "One seat")
    + text("620 150 300 40", 22, "Team")
    + text("620 200 300 200", 18, "Ten seats")
    + "slide\n"
    + text("40 30 880 70", 32, "One tall column")
    + text("40 150 280 40", 22, "Basic")
    + text("40 200 280 90", 18, "One seat")
    + text("40 300 280 90", 18, "$10")
    + text("340 150 280 40", 22, "Team")
    + text("340 200 280 90", 18, "Ten seats")
    + text("340 300 280 90", 18, "$25")
    + text("640 150 280 40", 22, "Pro")
    + text("640 200 280 190", 18, "Ask us")
  with_tool(() => {
    expect run_on(boxes, title_and_text) == CommandResult {
      stdout: """
        a.deck: 3 slides became 3, in new/a.slides
          Uncertain reading order
            slide 2 (now 2): the boxes at lines 21, 23 are staggered, and were read from the top
            slide 3 (now 3): the boxes at lines 34, 36, 38, 40, 42, 44, 46 line up in both rows and columns, and were read by columns

        """,
    }
  })
}
