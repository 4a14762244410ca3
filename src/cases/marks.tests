// Marks on boxes and `layout` marks, and the entries that call for them, through the whole command.
import server/scenarios { CommandResult, read_file, run_command, write_file }
import ../main { became, refused, run_on, with_tool, written }
import ../samples { heading, items, marked, picture, text }
import ../themes {
  cover, one_picture, plain, small_print, text_and_picture, title_and_text, title_slot,
  two_pictures,
}

const team_layouts = title_and_text + small_print + text_and_picture + two_pictures + small_print

// Names in large type and lists, which aren't guessed to be captions.
fn team_slides(is_marked: Bool) -> Text {
  var boxes = heading("Your team")
  for at, name in ["Sales", "Support", "Training"] {
    file = "{name.lower_ascii()}.jpg"
    label = text("{80 + 300 * at} 355 200 28", 18, name)
    boxes.add(picture("{80 + 300 * at} 150 200 200", file))
    boxes.add(if is_marked { marked("caption of {file}", label) } else { label })
  }

  boxes.add("slide\n" + heading("Two products"))
  for (left, name, words) in [
    (40, "Stock", "- Counts/- Orders"),
    (495, "Tills", "- Cards/- Refunds"),
  ] {
    file = "{name.lower_ascii()}.png"
    list = text("{left} 355 425 60", 12, words)
    boxes.add(picture("{left} 120 425 200", file) + text("{left} 325 425 24", 14, name))
    boxes.add(if is_marked { marked("caption of {file}", list) } else { list })
  }

  boxes
}

test "names and lists that left their photos are reported" with scenarios {
  with_tool(() => {
    expect run_on(team_slides(is_marked: false), team_layouts) == CommandResult {
      stdout: """
        a.deck: 2 slides became 5, in new/a.slides
          Uncertain reading order
            slide 1 (now 1-3): the boxes at lines 4, 5 are a picture and text that were parted
            slide 1 (now 1-3): the boxes at lines 7, 8 are a picture and text that were parted
            slide 1 (now 1-3): the boxes at lines 10, 11 are a picture and text that were parted
            slide 2 (now 4-5): the boxes at lines 16, 19 are a picture and text that were parted
            slide 2 (now 4-5): the boxes at lines 22, 25 are a picture and text that were parted

        """,
    }
  })
}

test "marked names and lists stay with their photos" with scenarios {
  with_tool(() => {
    expect run_on(team_slides(is_marked: true), team_layouts)
      == CommandResult { stdout: "a.deck: 2 slides became 4, in new/a.slides\n" }
    expect written().figures() == [
      "sales.jpg/Sales",
      "support.jpg/Support",
      "training.jpg/Training",
      "stock.png/Stock/- Counts/- Orders",
      "tills.png/Tills/- Cards/- Refunds",
    ]
  })
}

test "the explanation shows the roles that the marks gave" with scenarios {
  boxes = text("40 14 880 40", 36, "ROLLOUT")
    + marked("title", text("40 60 880 40", 20, "Live in thirty days"))
    + text("40 140 425 300", 18, "- Week 1: import/- Week 2: pilot")
    + marked("body", text("40 475 425 20", 10, "Dates may change"))
    + marked("footer", text("40 505 600 24", 16, "Acme confidential"))
    + marked("decoration", picture("495 120 425 200", "swirl.png"))
    + marked("picture", picture("683 350 48 48", "code.png"))
  with_tool(() => {
    expect run_on(boxes, text_and_picture, "--explain") == CommandResult {
      stdout: """
        a.deck: 1 slide became 1, in new/a.slides
          Discarded decoration
            slide 1 (now 1), line 16: marked (swirl.png)
          Roles and scores
            slide 1 (now 1)
              title at line 4
              column at lines 2, 7, 10
              picture at line 18
              footer at line 13
              layouts for new slide 1
                 82 Text and picture (moves things -18)

        """,
    }
  })
}

test "a close caption isn't reported once it's marked" with scenarios {
  theme = "layout Two pictures\n{title_slot}picture left 40 120 425 310\n"
    + "caption left-caption 40 440 425 40 lines 2 width 55\npicture right 495 120 425 310\n"
  (upper, between, lower, last) =
    ("300 110 360 150", "300 270 360 20", "300 295 360 150", "300 450 360 20")
  slides = [
    picture(upper, "leeds.jpg")
      + marked("caption of leeds.jpg", text(between, 12, "Leeds"))
      + picture(lower, "york.jpg"),
    picture(upper, "hull.jpg")
      + marked("caption of hull.jpg", text(between, 12, "Hull"))
      + picture(lower, "bath.jpg")
      + text(last, 12, "Bath"),
    picture(upper, "ely.jpg")
      + text(between, 12, "Ely")
      + picture(lower, "rye.jpg")
      + text(last, 12, "Rye"),
  ]

  with_tool(() => {
    expect run_on(slides.map(boxes => heading("Our stores") + boxes).join("slide\n"), theme)
      == CommandResult {
        stdout: """
          a.deck: 3 slides became 5, in new/a.slides
            Uncertain reading order
              slide 3 (now 4-5): the boxes at lines 22, 23, 25 are a caption and the pictures that it could belong to

          """,
      }

    expect written().figures() == [
      "leeds.jpg/Leeds", "york.jpg", "hull.jpg/Hull", "bath.jpg/Bath", "ely.jpg/Ely", "rye.jpg/Rye",
    ]
  })
}

test "a caption for another slide's picture is refused" with scenarios {
  slides = [
    heading("The shop floor") + picture("40 120 880 320", "floor.jpg"),
    heading("The tills")
      + picture("40 120 880 320", "tills.jpg")
      + marked("caption of floor.jpg", text("40 450 880 30", 18, "Opening day")),
  ]

  with_tool(() => {
    expect run_on(slides.join("slide\n"), one_picture(2) + small_print)
      == refused("a.deck:10: this slide has no picture named `floor.jpg`")
    expect read_file("new/a.slides") is none
  })
}

test "a slide starts on its marked layout, or needs placing if that isn't scored" with scenarios {
  theme = title_and_text
    + small_print
    + cover
    + one_picture(2)
    + small_print
    + "layout Text alone\nbody text 40 40 880 440 lines 10 width 70\n"
  slides = [
    "layout Cover\n"
      + text("80 170 800 90", 44, "Acme for Retail")
      + text("80 280 800 40", 22, "Proposal for Northwind")
      + text("80 330 800 30", 16, "6 January 2027")
      + text("80 360 800 30", 16, "Account team, west"),
    "layout Picture\n" + heading("Agenda") + text("40 120 880 360", 18, "1. Today/2. Next steps"),
    "read by rows\nlayout Text alone\n"
      + heading("Terms")
      + text("40 120 400 40", 18, "Notice")
      + text("500 120 400 40", 18, "30 days"),
  ]

  with_tool(() => {
    expect run_on(slides.join("slide\n"), theme) == CommandResult {
      exit_code: 1,
      stdout: """
        a.deck: 3 slides became 4, in new/a.slides
          Needs manual placement
            slide 2 (now 3), line 12: this layout can't start the slide: "Picture"
            slide 3 (now 4), line 22: the chosen layout has no room for this title: "Terms"

        """,
    }

    expect written().layouts() == ["Cover", "Cover", "Title and text", "Text alone"]
    expect written().slides()[3] == "Notice\t30 days/Terms"
  })
}

test "a layout that isn't used only changes the report and the exit code" with scenarios {
  boxes = heading("Plan") + text("40 120 880 360", 18, items(3))
  with_tool(() => {
    expect run_on(boxes, plain + one_picture(2)) == became(2)
    unmarked = read_file("new/a.slides")
    expect run_on("layout Picture\n{boxes}", plain + one_picture(2)).exit_code == 1
    expect read_file("new/a.slides") == unmarked
  })
}

test "an unknown layout is refused before any deck is written" with scenarios {
  with_tool(() => {
    write_file("b.deck", "slide\nlayout Plain\nslide\nlayout plain")
    expect run_command("plain a.deck b.deck -o new")
      == refused("b.deck:4: there's no layout named `plain`")
    expect read_file("new/a.slides") is none
  })
}

test "a mark moves only its own box, and a footer that repeats is still explained first"
    with scenarios {
  theme = """
    layout Stores
    title heading 40 30 880 70 lines 2 width 45
    picture upper 100 120 300 200
    caption upper-name 420 120 300 20 lines 1 width 30
    body note 100 330 300 20 lines 1 width 30
    picture lower 100 380 300 60
    caption lower-name 420 380 300 20 lines 1 width 30
    footer small-print 40 505 880 20 lines 2 width 90
    """
  boxes = text("40 30 880 70", 32, "Stores")
    + picture("100 120 300 200", "leeds.jpg")
    + marked("body", text("100 330 300 20", 12, "Open late"))
    + text("100 355 300 20", 12, "Leeds")
    + picture("100 380 300 60", "york.jpg")
    + text("100 442 300 20", 12, "York")
    + text("40 510 400 20", 10, "Source: our survey")
    + text("500 510 400 20", 10, "Acme confidential")
    + "slide\n"
    + text("500 510 400 20", 10, "Acme confidential")
  with_tool(() => {
    expect run_on(boxes, theme, "--explain") == CommandResult {
      stdout: """
        a.deck: 2 slides became 2, in new/a.slides
          Uncertain reading order
            slide 1 (now 1): the boxes at lines 4, 8, 10 are a caption and the pictures that it could belong to
          Roles and scores
            slide 1 (now 1)
              title at line 2
              column at line 5
              picture at line 4, with the caption at line 9
              picture at line 10, with the caption at line 12
              footer at line 15
              footer at line 13
              layouts for new slide 1
                100 Stores
            slide 2 (now 2)
              footer at line 18
              layouts for new slide 2
                 65 Stores (empty slots -30, empty title -5)

        """,
    }

    expect written().figures() == ["leeds.jpg/Leeds", "york.jpg/York"]
    expect written().slides()
      == ["Stores/Open late/Leeds/York/Source: our survey/Acme confidential", "Acme confidential"]
  })
}
