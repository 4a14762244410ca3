// These tests run the real main on a simulated machine.
import server/scenarios { CommandResult, check_all_or_nothing, read_file, run_command, write_file }
import ./samples { heading, items, picture, text }

const plain =
  "layout Plain\ntitle t 40 30 880 70 lines 1 width 9\nbody b 40 120 880 360 lines 2 width 9\n"

fn long_list() -> Text {
  "slide\n" + heading("Plan") + text("40 120 880 360", 18, items(3)) + "notes\n| Smile.\n|\n| Go.\n"
}

fn with_tool(scene: fn()) {
  deck_source = long_list()
  scenarios.run(main, autostart: false, files: [("plain", plain), ("a.deck", deck_source)], scene)
}

test "writes a deck, with its notes on the first of its slides" with scenarios {
  with_tool(() => {
    expect run_command("plain a.deck --out new")
      == CommandResult { stdout: "a.deck: 1 slide became 2, in new/a.slides\n" }
    expect read_file("new/a.slides") == """
      slide 1 from 1
        layout Plain
        title t lines 1 of 1
          | Plan
        body b lines 2 of 2
          | - 1
          | - 2
        notes
          | Smile.
          |
          | Go.

      slide 2 from 1 continued
        layout Plain
        repeated title t lines 1 of 1
          | Plan
        body b lines 1 of 2
          | - 3

      """
  })
}

test "exits with 1 if something needs placing, and still writes every deck" with scenarios {
  with_tool(() => {
    write_file(
      "b.deck",
      "slide\n" + picture("40 120 300 200", "b.png") + text("40 325 300 20", 12, "Oslo"),
    )
    expect run_command("plain b.deck a.deck -o new").exit_code == 1
    expect read_file("new/a.slides") is not none
    expect read_file("new/b.slides") == """
      slide 1 from 1
        layout Plain
        # no layout has a slot for a picture
        unplaced picture b.png
          | Oslo

      """
  })
}

fn refusal(message: Str) -> CommandResult {
  CommandResult { exit_code: 2, stderr: "reslide: {message}\n" }
}

test "writes nothing if any input is wrong" with scenarios {
  with_tool(() => {
    write_file("bad", "slide\ntext 1 2 3")
    write_file("A.txt", "slide")
    expect run_command("plain a.deck bad -o new") == refusal("bad:2: expected the height")
    expect run_command("plain a.deck x -o new") == refusal("x: no such file or folder")
    expect run_command("a.deck plain -o new") == refusal("a.deck:1: expected `layout`")
    expect run_command("plain a.deck A.txt -o new")
      == refusal("a.deck and A.txt would both be written to A.slides")
    expect run_command("plain -o new").exit_code == 2
    expect read_file("new/a.slides") is none
  })
}

test "never overwrites an input" with scenarios {
  with_tool(() => {
    write_file("b.slides", "slide")
    write_file("a.slides", plain)
    expect run_command("plain b.slides -o .")
      == refusal("writing b.slides would overwrite an input")
    expect run_command("a.slides a.deck -o .")
      == refusal("writing a.slides would overwrite an input")
    expect read_file("b.slides") == "slide" and read_file("a.slides") == plain
  })
}

test "if a write fails, the decks that were written are still reported" with scenarios {
  with_tool(() => {
    write_file("b.deck", "slide")
    write_file("new/b.slides/in-the-way", "")
    result = run_command("plain a.deck b.deck -o new")
    expect result.exit_code == 3 and result.stdout == "a.deck: 1 slide became 2, in new/a.slides\n"
  })
}

test "whatever fails, a new deck is whole or absent" with scenarios {
  with_tool(() => check_all_or_nothing("plain a.deck -o ."))
}

expect output_name("old.d/q3.final.deck") == "q3.final.slides"
expect output_name("old.d/q3") == "q3.slides" and output_name(".deck") == ".deck.slides"
