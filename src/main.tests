// These tests run the real main on a simulated machine, to check its files, errors and exit codes.
// Those in cases/ use the helpers here to check what it makes of particular slides.
import sim
import server/scenarios { CommandResult, check_all_or_nothing, read_file, run_command, write_file }
import ./new_deck { NewDeck }
import ./samples { heading, items, picture, text }
import ./themes { plain }

fn long_list() -> Text {
  "slide\n" + heading("Plan") + text("40 120 880 360", 18, items(3)) + "notes\n| Smile.\n|\n| Go.\n"
}

pub fn with_tool(scene: fn()) {
  deck_source = long_list()
  scenarios.run(main, autostart: false, files: [("plain", plain), ("a.deck", deck_source)], scene)
}

// Runs the command on a.deck, which begins with a slide of these boxes.
pub fn run_on(boxes: Str, layout_source: Str, options: Str = "") -> CommandResult {
  write_file("new.layouts", layout_source)
  write_file("a.deck", "slide\n{boxes}")
  run_command("new.layouts a.deck --out new {options}")
}

pub fn became(count: Int) -> CommandResult {
  CommandResult { stdout: "a.deck: 1 slide became {count}, in new/a.slides\n" }
}

pub fn refused(message: Str) -> CommandResult {
  CommandResult { exit_code: 2, stderr: "reslide: {message}\n" }
}

pub fn written(name: Str = "a") -> NewDeck {
  NewDeck(read_file("new/{name}.slides") else panic("nothing was written"))
}

test "writes a deck, with its notes on the first of its slides" with scenarios {
  with_tool(() => {
    expect run_command("plain a.deck --out new")
      == CommandResult { stdout: "a.deck: 1 slide became 2, in new/a.slides\n" }
    expect read_file("new/a.slides") == """
      slide 1 from 1
        layout Plain
        title t lines 1 of 1
          | Plan
        body b lines 2 of 2
          | - 1
          | - 2
        notes
          | Smile.
          |
          | Go.

      slide 2 from 1 continued
        layout Plain
        repeated title t lines 1 of 1
          | Plan
        body b lines 1 of 2
          | - 3

      """
  })
}

test "exits with 1 if something needs placing, and still writes every deck" with scenarios {
  with_tool(() => {
    write_file(
      "b.deck",
      "slide\n" + picture("40 120 300 200", "b.png") + text("40 325 300 20", 12, "Oslo"),
    )
    expect run_command("plain b.deck a.deck -o new").exit_code == 1
    expect read_file("new/a.slides") is not none
    expect read_file("new/b.slides") == """
      slide 1 from 1
        layout Plain
        # no layout has a slot for a picture
        unplaced picture b.png
          | Oslo

      """
  })
}

test "writes nothing if any input is wrong" with scenarios {
  with_tool(() => {
    write_file("bad", "slide\ntext 1 2 3")
    write_file("A.txt", "slide")
    expect run_command("plain a.deck bad -o new") == refused("bad:2: expected the height")
    expect run_command("plain a.deck x -o new") == refused("x: no such file or folder")
    expect run_command("a.deck plain -o new") == refused("a.deck:1: expected `layout`")
    expect run_command("plain a.deck A.txt -o new")
      == refused("a.deck and A.txt would both be written to A.slides")
    expect run_command("plain -o new").exit_code == 2
    expect read_file("new/a.slides") is none
  })
}

test "decks in two folders can't have names that differ only in case" with scenarios {
  with_tool(() => {
    write_file("q3.deck", "slide\n" + heading("This year"))
    write_file("old/Q3.deck", "slide\n" + heading("Last year"))
    expect run_command("plain q3.deck old/Q3.deck --out new")
      == refused("q3.deck and old/Q3.deck would both be written to Q3.slides")
    expect read_file("new/q3.slides") is none and read_file("new/Q3.slides") is none
  })
}

test "never overwrites an input" with scenarios {
  with_tool(() => {
    write_file("b.slides", "slide")
    write_file("a.slides", plain)
    expect run_command("plain b.slides -o .")
      == refused("writing b.slides would overwrite an input")
    expect run_command("a.slides a.deck -o .")
      == refused("writing a.slides would overwrite an input")
    expect read_file("b.slides") == "slide" and read_file("a.slides") == plain
  })
}

test "if a write fails, the decks that were written are still reported" with scenarios {
  with_tool(() => {
    write_file("b.deck", "slide")
    write_file("new/b.slides/in-the-way", "")
    result = run_command("plain a.deck b.deck -o new")
    expect result.exit_code == 3 and result.stdout == "a.deck: 1 slide became 2, in new/a.slides\n"
  })
}

fn main_with_a_bug() -> u8 {
  command((source, theme, continued) => {
    if source.slides.size == 2 { panic("a bug") }
    remodel.whole_deck(source, theme, continued)
  })
}

test "a fault on one deck doesn't stop the others" with scenarios {
  sim.allow_panics(1)
  scenarios.run(main_with_a_bug, autostart: false, files: [("plain", plain)], () => {
    write_file("a.deck", "slide")
    write_file("b.deck", "slide\nslide")
    write_file("c.deck", "slide\n" + picture("40 120 300 200", "c.png"))
    result = run_command("plain a.deck b.deck c.deck -o new")
    expect result.exit_code == 101
    expect result.stderr.lines() is [line]
      and line.starts_with(
        "reslide: b.deck was skipped, because of a fault in this program (Panic at "
      )
    expect result.stdout.starts_with(
      "a.deck: 1 slide became 1, in new/a.slides\nc.deck: 1 slide became 1, in new/c.slides\n"
    )
    expect ["a", "b", "c"].filter(name => read_file("new/{name}.slides") is not none) == ["a", "c"]
  })
}

test "whatever fails, a new deck is whole or absent" with scenarios {
  with_tool(() => check_all_or_nothing("plain a.deck -o ."))
}

expect output_name("old.d/q3.final.deck") == "q3.final.slides"
expect output_name("old.d/q3") == "q3.slides" and output_name(".deck") == ".deck.slides"
