// Pictures and their captions, through the whole command.
import server/scenarios { CommandResult, read_file }
import ../main { became, run_on, with_tool, written }
import ../samples { heading, picture, text }
import ../themes { comparison, one_picture, title_and_text, two_pictures, uncaptioned_picture }

fn portrait(left: Int, file: Str, name: Str) -> Text {
  picture("{left} 150 200 200", file) + text("{left} 355 200 24", 14, name)
}

fn card(left: Int, file: Str, name: Str, job: Str) -> Text {
  portrait(left, file, name) + text("{left} 380 200 22", 12, job)
}

test "a name and a job both stay with their photo" with scenarios {
  boxes = heading("Your team")
    + card(80, "sales.jpg", "Sales", "Your first call")
    + card(380, "engineering.jpg", "Engineering", "Sets you up")
    + card(680, "support.jpg", "Support", "Open all hours")
  with_tool(() => {
    expect run_on(boxes, title_and_text + comparison + one_picture(2) + two_pictures) == became(2)
    expect written().slides() == [
      "Your team/Sales/Your first call/Engineering/Sets you up",
      "Your team/Support/Open all hours",
    ]
  })
}

test "a photo is unplaced with both, if they don't fit" with scenarios {
  boxes = heading("Your team") + card(380, "sales.jpg", "Sales", "Your first call")
  with_tool(() => {
    expect run_on(boxes, one_picture(1)) == CommandResult {
      exit_code: 1,
      stdout: """
        a.deck: 1 slide became 1, in new/a.slides
          Needs manual placement
            slide 1 (now 1), line 4: no layout can hold this picture with its caption: sales.jpg

        """,
    }

    expect read_file("new/a.slides") is some(slides)
      and slides.ends_with("unplaced picture sales.jpg\n    | Sales\n    | Your first call\n")
  })
}

test "a caption doesn't take a box that's too far, too large or one too many" with scenarios {
  slides = [
    heading("Near enough") + portrait(380, "a.jpg", "Sales") + text("380 403 200 22", 12, "Joins"),
    heading("Too far")
      + portrait(380, "b.jpg", "Sales")
      + text("380 404 200 22", 12, "Too far down"),
    heading("Too large")
      + portrait(380, "c.jpg", "Sales")
      + text("380 380 200 22", 15, "Larger type"),
    heading("Too many")
      + card(380, "d.jpg", "Sales", "Second")
      + text("380 403 200 22", 12, "Third")
      + text("380 426 200 22", 12, "Fourth"),
  ]

  with_tool(() => {
    expect run_on(slides.join("slide\n"), one_picture(4)) == CommandResult {
      exit_code: 1,
      stdout: """
        a.deck: 4 slides became 4, in new/a.slides
          Needs manual placement
            slide 2 (now 2), line 16: no body slot can hold this paragraph: "Too far down"
            slide 3 (now 3), line 24: no body slot can hold this paragraph: "Larger type"
            slide 4 (now 4), line 36: no body slot can hold this paragraph: "Fourth"

        """,
    }

    expect written().slides() == [
      "Near enough/Sales/Joins",
      "Too far/Sales/Too far down",
      "Too large/Sales/Larger type",
      "Too many/Sales/Second/Third/Fourth",
    ]
  })
}

test "stacked photos keep the names beneath them" with scenarios {
  boxes = heading("Our stores")
    + picture("280 120 400 140", "leeds.jpg")
    + text("280 264 400 24", 12, "Leeds")
    + picture("280 290 400 140", "york.jpg")
    + text("280 434 400 24", 12, "York")
  with_tool(() => {
    result = run_on(boxes, title_and_text + two_pictures)
    expect written().figures() == ["leeds.jpg/Leeds", "york.jpg/York"]
    expect result == CommandResult {
      stdout: """
        a.deck: 1 slide became 1, in new/a.slides
          Uncertain reading order
            slide 1 (now 1): the boxes at lines 4, 5, 7 are a caption and the pictures that it could belong to

        """,
    }
  })
}

test "stacked photos keep the names above them" with scenarios {
  boxes = heading("Three regions")
    + text("280 115 400 24", 12, "North")
    + picture("280 143 400 86", "north.png")
    + text("280 231 400 24", 12, "South")
    + picture("280 259 400 86", "south.png")
    + text("280 347 400 24", 12, "West")
    + picture("280 375 400 86", "west.png")
  with_tool(() => {
    result = run_on(boxes, two_pictures)
    expect written().figures() == ["north.png/North", "south.png/South", "west.png/West"]
    expect result == CommandResult {
      stdout: """
        a.deck: 1 slide became 2, in new/a.slides
          Uncertain reading order
            slide 1 (now 1-2): the boxes at lines 6, 7, 9 are a caption and the pictures that it could belong to
            slide 1 (now 1-2): the boxes at lines 9, 10, 12 are a caption and the pictures that it could belong to

        """,
    }
  })
}

test "stacked photos keep both of the lines beneath them" with scenarios {
  boxes = heading("Your team")
    + picture("380 115 200 120", "sales.jpg")
    + text("380 239 200 24", 14, "Sales")
    + text("380 263 200 24", 12, "Your first call")
    + picture("380 289 200 120", "support.jpg")
    + text("380 413 200 24", 14, "Support")
    + text("380 437 200 24", 12, "Open all hours")
  with_tool(() => {
    result = run_on(boxes, title_and_text + two_pictures)
    expect written().figures()
      == ["sales.jpg/Sales/Your first call", "support.jpg/Support/Open all hours"]
    expect result == became(1)
  })
}

test "a caption midway between two photos is reported, even if it's unplaced" with scenarios {
  slides = [
    heading("Nearer the lower")
      + picture("280 120 400 140", "a.jpg")
      + text("280 264 400 24", 12, "One")
      + picture("280 290 400 140", "b.jpg"),
    heading("Midway")
      + picture("280 120 400 140", "c.jpg")
      + text("280 263 400 24", 12, "Two")
      + picture("280 290 400 140", "d.jpg"),
    heading("Both sides")
      + text("280 120 400 24", 12, "Above")
      + picture("280 146 400 140", "e.jpg")
      + text("280 290 400 24", 12, "Beneath"),
  ]

  with_tool(() => {
    expect run_on(slides.join("slide\n"), uncaptioned_picture) == CommandResult {
      exit_code: 1,
      stdout: """
        a.deck: 3 slides became 3, in new/a.slides
          Needs manual placement
            slide 1 (now 1), line 7: no layout can hold this picture with its caption: b.jpg
            slide 2 (now 2), line 11: no layout can hold this picture with its caption: c.jpg
            slide 3 (now 3), line 20: no layout can hold this picture with its caption: e.jpg
            slide 3 (now 3), line 22: no body slot can hold this paragraph: "Beneath"
          Uncertain reading order
            slide 2 (now 2): the boxes at lines 11, 12, 14 are a caption and the pictures that it could belong to

        """,
    }
  })
}

test "a list is only reported as parted if it's within two lines of the caption's last box"
    with scenarios {
  boxes = text("40 30 880 70", 32, "Your team")
    + picture("380 120 200 200", "sales.jpg")
    + text("380 325 200 20", 14, "Sales")
    + text("380 350 200 20", 12, "Your first call")
    + text("380 406 200 50", 18, "- Quotes/- Renewals")
    + "slide\n"
    + text("40 30 880 70", 32, "Your team")
    + picture("380 120 200 200", "support.jpg")
    + text("380 325 200 20", 14, "Support")
    + text("380 350 200 20", 12, "Open all hours")
    + text("380 407 200 50", 18, "- Phone/- Chat")
  with_tool(() => {
    expect run_on(boxes, title_and_text + one_picture(2)) == CommandResult {
      stdout: """
        a.deck: 2 slides became 4, in new/a.slides
          Uncertain reading order
            slide 1 (now 1-2): the boxes at lines 4, 9 are a picture and text that were parted

        """,
    }
  })
}

test "a caption that borrows the only body slot sends the list to the next slide" with scenarios {
  theme = """
    layout Text and picture
    title heading 40 30 880 70 lines 2 width 45
    body text 40 120 425 360 lines 8 width 34
    picture picture 495 120 425 310
    caption caption 495 440 425 40 lines 1 width 10
    """
  boxes = text("40 30 880 70", 32, "The shop floor")
    + text("40 120 425 360", 18, "- Forty tills")
    + picture("495 120 425 310", "floor.jpg")
    + text("495 435 425 20", 12, "Leeds, on opening day")
  with_tool(() => {
    expect run_on(boxes, theme, "--explain") == CommandResult {
      stdout: """
        a.deck: 1 slide became 2, in new/a.slides
          Roles and scores
            slide 1 (now 1-2)
              title at line 2
              column at line 4
              picture at line 6, with the caption at line 8
              layouts for new slide 1
                 85 Text and picture (needs another slide -15)
              layouts for new slide 2
                 90 Text and picture (empty slots -10)

        """,
    }

    expect written().slides()
      == ["The shop floor/Leeds, on opening day", "The shop floor/- Forty tills"]
    expect written().blocks
        .filter(block => block.kind is "caption" | "body")
        .map(block => "{block.kind} {block.words[0]}")
      == ["caption text", "body text"]
  })
}
