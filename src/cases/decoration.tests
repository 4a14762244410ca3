// What's discarded and what lies off the slide, through the whole command.
import server/scenarios { CommandResult, run_command, write_file }
import ../main { with_tool }
import ../samples { picture, text }
import ../themes { title_and_text }

test "each kind of decoration is reported, and a logo has to repeat in its own deck"
    with scenarios {
  pitch = "slide\n"
    + picture("0 0 960 540", "sky.png")
    + picture("850 10 100 40", "logo.png")
    + text("40 30 880 70", 32, "Why Acme")
    + picture("40 105 880 3", "line.png")
    + picture("40 440 48 48", "tick.png")
    + "shape 0 0 960 8 blue stripe\n"
    + text("40 120 880 300", 18, "- Live in a day")
    + text("900 510 40 20", 10, "1")
    + "slide\n"
    + picture("0 0 960 540", "sky.png")
    + picture("850 10 100 40", "logo.png")
    + text("40 30 880 70", 32, "Next steps")
    + text("960 120 300 40", 18, "Ask about the budget")
    + picture("40 540 300 200", "spare.png")
  note = "slide\n" + text("40 30 880 70", 32, "Thank you") + picture("850 10 100 40", "logo.png")
  with_tool(() => {
    write_file("new.layouts", title_and_text)
    write_file("pitch.deck", pitch)
    write_file("note.deck", note)
    expect run_command("new.layouts pitch.deck note.deck --out new") == CommandResult {
      exit_code: 1,
      stdout: """
        pitch.deck: 2 slides became 2, in new/pitch.slides
          Needs manual placement
            slide 2 (now 2), line 19: this lay off the slide: "Ask about the budget"
            slide 2 (now 2), line 20: this lay off the slide: spare.png
          Discarded decoration
            slide 1 (now 1), line 2: background (sky.png)
            slide 1 (now 1), line 3: logo (logo.png)
            slide 1 (now 1), line 6: rule (line.png)
            slide 1 (now 1), line 7: icon (tick.png)
            slide 1 (now 1), line 8: shape (blue stripe)
            slide 1 (now 1), line 12: an old slide number: "1"
            slide 2 (now 2), line 14: background (sky.png)
            slide 2 (now 2), line 15: logo (logo.png)
        note.deck: 1 slide became 1, in new/note.slides
          Needs manual placement
            slide 1 (now 1), line 4: no layout has a slot for a picture: logo.png

        """,
    }
  })
}
