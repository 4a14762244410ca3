// These tests run the real main on a simulated machine, to check its files, errors and exit codes.
// Those in cases/ use the helpers here to check what it makes of particular slides.
import sim
import server/scenarios { CommandResult, check_all_or_nothing, read_file, run_command, write_file }
import ./new_deck { NewDeck }
import ./samples { heading, items, marked, picture, text }
import ./themes {
  comparison, cover, one_picture, plain, small_print, text_and_picture, title_and_text, title_slot,
  two_columns, two_pictures, uncaptioned_picture,
}

fn long_list() -> Text {
  "slide\n" + heading("Plan") + text("40 120 880 360", 18, items(3)) + "notes\n| Smile.\n|\n| Go.\n"
}

pub fn with_tool(scene: fn()) {
  deck_source = long_list()
  scenarios.run(main, autostart: false, files: [("plain", plain), ("a.deck", deck_source)], scene)
}

// Runs the command on a.deck, which begins with a slide of these boxes.
pub fn run_on(boxes: Str, layout_source: Str, options: Str = "") -> CommandResult {
  write_file("new.layouts", layout_source)
  write_file("a.deck", "slide\n{boxes}")
  run_command("new.layouts a.deck --out new {options}")
}

pub fn became(count: Int) -> CommandResult {
  CommandResult { stdout: "a.deck: 1 slide became {count}, in new/a.slides\n" }
}

pub fn refused(message: Str) -> CommandResult {
  CommandResult { exit_code: 2, stderr: "reslide: {message}\n" }
}

pub fn written(name: Str = "a") -> NewDeck {
  NewDeck(read_file("new/{name}.slides") else panic("nothing was written"))
}

test "writes a deck, with its notes on the first of its slides" with scenarios {
  with_tool(() => {
    expect run_command("plain a.deck --out new")
      == CommandResult { stdout: "a.deck: 1 slide became 2, in new/a.slides\n" }
    expect read_file("new/a.slides") == """
      slide 1 from 1
        layout Plain
        title t lines 1 of 1
          | Plan
        body b lines 2 of 2
          | - 1
          | - 2
        notes
          | Smile.
          |
          | Go.

      slide 2 from 1 continued
        layout Plain
        repeated title t lines 1 of 1
          | Plan
        body b lines 1 of 2
          | - 3

      """
  })
}

test "exits with 1 if something needs placing, and still writes every deck" with scenarios {
  with_tool(() => {
    write_file(
      "b.deck",
      "slide\n" + picture("40 120 300 200", "b.png") + text("40 325 300 20", 12, "Oslo"),
    )
    expect run_command("plain b.deck a.deck -o new").exit_code == 1
    expect read_file("new/a.slides") is not none
    expect read_file("new/b.slides") == """
      slide 1 from 1
        layout Plain
        # no layout has a slot for a picture
        unplaced picture b.png
          | Oslo

      """
  })
}

test "writes nothing if any input is wrong" with scenarios {
  with_tool(() => {
    write_file("bad", "slide\ntext 1 2 3")
    write_file("A.txt", "slide")
    expect run_command("plain a.deck bad -o new") == refused("bad:2: expected the height")
    expect run_command("plain a.deck x -o new") == refused("x: no such file or folder")
    expect run_command("a.deck plain -o new") == refused("a.deck:1: expected `layout`")
    expect run_command("plain a.deck A.txt -o new")
      == refused("a.deck and A.txt would both be written to A.slides")
    expect run_command("plain -o new").exit_code == 2
    expect read_file("new/a.slides") is none
  })
}

test "never overwrites an input" with scenarios {
  with_tool(() => {
    write_file("b.slides", "slide")
    write_file("a.slides", plain)
    expect run_command("plain b.slides -o .")
      == refused("writing b.slides would overwrite an input")
    expect run_command("a.slides a.deck -o .")
      == refused("writing a.slides would overwrite an input")
    expect read_file("b.slides") == "slide" and read_file("a.slides") == plain
  })
}

test "if a write fails, the decks that were written are still reported" with scenarios {
  with_tool(() => {
    write_file("b.deck", "slide")
    write_file("new/b.slides/in-the-way", "")
    result = run_command("plain a.deck b.deck -o new")
    expect result.exit_code == 3 and result.stdout == "a.deck: 1 slide became 2, in new/a.slides\n"
  })
}

fn main_with_a_bug() -> u8 {
  command((source, theme, continued) => {
    if source.slides.size == 2 { panic("a bug") }
    remodel.whole_deck(source, theme, continued)
  })
}

test "a fault on one deck doesn't stop the others" with scenarios {
  sim.allow_panics(1)
  scenarios.run(main_with_a_bug, autostart: false, files: [("plain", plain)], () => {
    write_file("a.deck", "slide")
    write_file("b.deck", "slide\nslide")
    write_file("c.deck", "slide\n" + picture("40 120 300 200", "c.png"))
    result = run_command("plain a.deck b.deck c.deck -o new")
    expect result.exit_code == 101
    expect result.stderr.lines() is [line]
      and line.starts_with(
        "reslide: b.deck was skipped, because of a fault in this program (Panic at "
      )
    expect result.stdout.starts_with(
      "a.deck: 1 slide became 1, in new/a.slides\nc.deck: 1 slide became 1, in new/c.slides\n"
    )
    expect ["a", "b", "c"].filter(name => read_file("new/{name}.slides") is not none) == ["a", "c"]
  })
}

test "whatever fails, a new deck is whole or absent" with scenarios {
  with_tool(() => check_all_or_nothing("plain a.deck -o ."))
}

fn two_lists(left: Str, right: Str) -> Text {
  text("40 180 420 250", 18, left) + text("500 180 420 250", 18, right)
}

test "a word between two headings is reported, with the lists beneath" with scenarios {
  boxes = heading("Us and them")
    + text("40 120 360 40", 22, "Us")
    + text("440 120 80 40", 22, "vs")
    + text("560 120 360 40", 22, "Them")
    + two_lists("- Live in a day", "- Six months to roll out")
  with_tool(() => {
    expect run_on(boxes, title_and_text + comparison) == CommandResult {
      stdout: """
        a.deck: 1 slide became 1, in new/a.slides
          Uncertain reading order
            slide 1 (now 1): the boxes at lines 4, 6, 8, 10, 12 are in rows that don't line up, and were read from the top

        """,
    }
  })
}

test "prices beside headings and a wide heading are reported, but tidy columns aren't"
    with scenarios {
  rivals = two_lists("- Live in a day", "- Six months to roll out")
  slides = [
    heading("Plans")
      + text("40 120 300 40", 22, "Basic")
      + text("360 120 100 40", 22, "$10")
      + text("500 120 300 40", 22, "Team")
      + text("820 120 100 40", 22, "$25")
      + two_lists("- One seat", "- Ten seats"),
    heading("A wide heading")
      + text("40 120 480 40", 22, "Us")
      + text("540 120 380 40", 22, "Them")
      + rivals,
    heading("Tidy")
      + text("40 120 420 40", 22, "Us")
      + text("500 120 420 40", 22, "Them")
      + rivals
      + text("40 440 880 30", 18, "Ask for a trial"),
  ]

  with_tool(() => {
    expect run_on(slides.join("slide\n"), title_and_text + comparison) == CommandResult {
      stdout: """
        a.deck: 3 slides became 3, in new/a.slides
          Uncertain reading order
            slide 1 (now 1): the boxes at lines 4, 6, 8, 10, 12, 14 are in rows that don't line up, and were read from the top
            slide 2 (now 2): the boxes at lines 19, 21, 23, 25 are in rows that don't line up, and were read from the top

        """,
    }
  })
}

fn price_grid(left: Int) -> Text {
  text("{left} 130 190 40", 18, "Basic")
    + text("{left + 200} 130 190 40", 18, "$10")
    + text("{left} 180 190 40", 18, "Team")
    + text("{left + 200} 180 190 40", 18, "$25")
}

test "a grid is reported though it has a side note or a merged cell" with scenarios {
  noted = heading("Prices") + price_grid(40) + text("600 130 320 90", 18, "Prices are per seat")
  merged = heading("Prices") + text("40 130 190 90", 18, "Monthly") + price_grid(240)
  with_tool(() => {
    expect run_on("{noted}slide\n{merged}", title_and_text) == CommandResult {
      stdout: """
        a.deck: 2 slides became 2, in new/a.slides
          Uncertain reading order
            slide 1 (now 1): the boxes at lines 4, 6, 8, 10 line up in both rows and columns, and were read by columns
            slide 2 (now 2): the boxes at lines 19, 21, 23, 25 line up in both rows and columns, and were read by columns

        """,
    }

    expect written().slides()
      == ["Prices/Basic/Team/$10/$25/Prices are per seat", "Prices/Monthly/Basic/Team/$10/$25"]
  })
}

test "a timeline whose steps alternate above and below its line is reported" with scenarios {
  four = heading("Rollout")
    + text("40 150 200 90", 18, "Q1: pilot")
    + text("260 320 200 90", 18, "Q2: launch")
    + text("480 150 200 90", 18, "Q3: Europe")
    + text("700 320 200 90", 18, "Q4: Asia")
  three = heading("Rollout")
    + text("40 150 260 90", 18, "Q1: pilot")
    + text("350 320 260 90", 18, "Q2: launch")
    + text("660 150 260 90", 18, "Q3: Europe")
  with_tool(() => {
    expect run_on("{four}slide\n{three}", title_and_text + comparison) == CommandResult {
      stdout: """
        a.deck: 2 slides became 2, in new/a.slides
          Uncertain reading order
            slide 1 (now 1): the boxes at lines 4, 6, 8, 10 are in rows that don't line up, and were read from the top
            slide 2 (now 2): the boxes at lines 17, 19 are staggered, and were read from the top

        """,
    }
  })
}

fn four_steps(left: Int) -> Text {
  List
    .filled_by(4, at => {
      picture("{left + at % 2 * 220} {120 + at / 2 * 190} 200 170", "step{at + 1}.png")
    })
    .join("")
}

test "rows of steps keep their order beside a tall picture" with scenarios {
  first = heading("Setup") + picture("40 120 420 360", "hero.png") + four_steps(500)
  second = heading("Setup") + picture("500 120 420 360", "result.png") + four_steps(40)
  steps = "step1.png step2.png step3.png step4.png"
  with_tool(() => {
    result = run_on("{first}slide\n{second}", uncaptioned_picture, "--explain")
    expect written().figures().join(" ") == "hero.png {steps} {steps} result.png"
    expect result.exit_code == 0 and not result.stdout.contains("Uncertain")
    expect result.stdout.lines()
        .filter(line => line.contains(" Picture ("))
        .map(line => line.words().list()[0])
      == ["78", "77", "77", "68", "83", "77", "77", "68", "68", "93"]
  })
}

test "picture slots beside a tall one are ordered as the pictures are" with scenarios {
  boxes = four_steps(500) + picture("40 120 420 360", "hero.png")
  var theme = "layout Steps\npicture big 40 120 420 360\n"
  for at in 0..4 {
    theme.add("picture small{at + 1} {500 + at % 2 * 220} {120 + at / 2 * 190} 200 170\n")
  }

  with_tool(() => {
    expect run_on(boxes, theme) == became(1)
    expect read_file("new/a.slides") == """
      slide 1 from 1
        layout Steps
        picture big hero.png
        picture small1 step1.png
        picture small2 step2.png
        picture small3 step3.png
        picture small4 step4.png

      """
  })
}

expect output_name("old.d/q3.final.deck") == "q3.final.slides"
expect output_name("old.d/q3") == "q3.slides" and output_name(".deck") == ".deck.slides"
