// Which layout a slide with a title starts on, through the whole command.
import server/scenarios { CommandResult }
import ../main { became, run_on, with_tool, written }
import ../samples { heading, items, picture, text }
import ../themes { title_and_text, uncaptioned_picture }

test "photos under a title start on a titled layout, though a gallery holds more" with scenarios {
  gallery = "layout Gallery\npicture left 40 120 280 320\n"
    + "picture middle 340 120 280 320\npicture right 640 120 280 320\n"
  boxes = heading("Opening day")
    + picture("40 120 280 320", "a.jpg")
    + picture("340 120 280 320", "b.jpg")
    + picture("640 120 280 320", "c.jpg")
  with_tool(() => {
    result = run_on(boxes, uncaptioned_picture + gallery)
    expect written().layouts() == ["Picture", "Gallery"]
    expect result == became(2)
  })
}

test "a title gets a slot even if it's too long, unless no titled layout is scored" with scenarios {
  theme = "layout Text alone\nbody text 40 120 880 360 lines 12 width 70\n"
    + title_and_text
    + "layout Full picture\npicture picture 0 0 960 540\n"
  long_title =
    "Retailers that moved to Acme in the last two years cut their stock losses by a third"
      + " and freed two days a month"
  stores = text("40 120 880 360", 18, items(10).replace("- ", "- Store "))
  slides = [
    heading(long_title) + stores,
    heading("The shop floor") + picture("40 120 880 360", "floor.jpg"),
    stores,
  ]

  with_tool(() => {
    result = run_on(slides.join("slide\n"), theme)
    expect written().layouts() == ["Title and text", "Text alone", "Full picture", "Text alone"]
    expect result == CommandResult {
      exit_code: 1,
      stdout: """
        a.deck: 3 slides became 4, in new/a.slides
          Needs manual placement
            slide 1 (now 1-2), line 3: the chosen layout has no room for this title: "Retailers that moved to Acme in the las…"
            slide 2 (now 3), line 17: the chosen layout has no room for this title: "The shop floor"

        """,
    }
  })
}
