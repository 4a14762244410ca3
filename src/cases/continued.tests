// The option --continued, through the whole command.
import server/scenarios { CommandResult, read_file, run_command, write_file }
import ../main { became, refused, run_on, with_tool, written }
import ../samples { heading, items, marked, picture, text }
import ../themes { title_and_text, title_slot }

fn agenda() -> Text {
  points = "1. Where you are today/2. What it costs you/3. What we propose/4. How it works/"
    + "5. Who else uses it/6. Pricing/7. Rollout/8. Support/9. Next steps"
  heading("Agenda") + text("40 120 880 360", 18, points)
}

fn ten_terms(first: Int) -> Text {
  text("40 120 880 360", 18, List.filled_by(10, at => "- Term {first + at}").join("/"))
}

test "a repeated title says that it's continued" with scenarios {
  with_tool(() => {
    expect run_on(agenda(), title_and_text, "--continued '(continued)'") == became(2)
    expect written().titles() == ["Agenda", "Agenda (continued)"]
    expect read_file("new/a.slides") is some(slides) and slides.ends_with("""
      slide 2 from 1 continued
        layout Title and text
        repeated title heading lines 1 of 2
          | Agenda (continued)
        body text lines 1 of 8
          | 9. Next steps

      """)
  })
}

test "each old slide's continuations are numbered from 2" with scenarios {
  theme = title_and_text
    + "layout Two pictures\n{title_slot}picture left 40 120 425 310\npicture right 495 120 425 310\n"
  var logos = heading("Who uses Acme")
  for at in 0..6 {
    logos.add(picture("{60 + at % 3 * 320} {140 + at / 3 * 180} 200 120", "c{at + 1}.png"))
  }

  with_tool(() => {
    expect run_on("{logos}slide\n{agenda()}", theme, `--continued ' (part {n}) '`)
      == CommandResult { stdout: "a.deck: 2 slides became 5, in new/a.slides\n" }
    expect written().titles() == [
      "Who uses Acme",
      "Who uses Acme (part 2)",
      "Who uses Acme (part 3)",
      "Agenda",
      "Agenda (part 2)",
    ]
  })
}

test "a title's last paragraph is the one that's continued" with scenarios {
  boxes = marked("title", text("40 30 880 70", 32, "Terms/For Northwind")) + ten_terms(1)
  with_tool(() => {
    expect run_on(boxes, title_and_text, `--continued '{n}/{n} {x}' --explain`) == CommandResult {
      stdout: """
        a.deck: 1 slide became 2, in new/a.slides
          Roles and scores
            slide 1 (now 1-2)
              title at line 2
              column at line 6
              layouts for new slide 1
                 85 Title and text (needs another slide -15)
              layouts for new slide 2
                100 Title and text

        """,
    }

    expect written().titles() == ["Terms/For Northwind", `Terms/For Northwind 2/2 {x}`]
  })
}

test "nothing is added to a title that has it already, or if there's no title" with scenarios {
  boxes = heading("Terms (continued)") + ten_terms(11) + "slide\n" + ten_terms(21)
  with_tool(() => {
    expect run_on(boxes, title_and_text, "--continued '(continued)'")
      == CommandResult { stdout: "a.deck: 2 slides became 4, in new/a.slides\n" }
    expect written().titles() == ["Terms (continued)", "Terms (continued)"]
  })
}

test "every deck is continued, on each slide whose title has room" with scenarios {
  with_tool(() => {
    write_file("b.deck", "slide\n" + heading("Goals") + text("40 120 880 360", 18, items(19)))
    expect run_command(`plain a.deck b.deck -o new --continued -{n}-`).exit_code == 0
    expect written("a").titles() == ["Plan", "Plan -2-"]

    // The slot holds 9 characters, and "Goals -10-" would need 10.
    expect written("b").titles().last_items(3) == ["Goals -8-", "Goals -9-", "Goals"]
  })
}

test "a continuation with no title still counts toward the next one's number" with scenarios {
  theme = "layout Photo\n{title_slot}picture p 40 120 880 320\n"
    + "layout Pair\npicture l 40 120 425 310\npicture r 495 120 425 310\n"
  var boxes = heading("Logos")
  for at in 0..4 {
    boxes.add(picture("{40 + at * 220} 140 200 120", "{at}.png"))
  }

  with_tool(() => {
    expect run_on(boxes, theme, `--continued {n}`) == became(3)
    expect written().layouts() == ["Photo", "Pair", "Photo"]
    expect written().titles() == ["Logos", "Logos 3"]
  })
}

test "text that can't end a title is refused, and nothing is written" with scenarios {
  blank = refused("--continued can't be empty or only spaces")
  control = refused("--continued can't have a tab, a line break or another control character")
  with_tool(() => {
    expect run_on(agenda(), title_and_text, "--continued '  '") == blank
    expect run_on(agenda(), title_and_text, "--continued ''") == blank
    expect run_on(agenda(), title_and_text, "--continued '(part\n\{n})'") == control
    expect run_on(agenda(), title_and_text, "--continued 'more\t'") == control
    expect read_file("new/a.slides") is none
  })
}
