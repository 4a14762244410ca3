// The order of pictures and of their slots, through the whole command.
import server/scenarios { read_file }
import ../main { became, run_on, with_tool, written }
import ../samples { heading, picture }
import ../themes { uncaptioned_picture }

fn four_steps(left: Int) -> Text {
  List
    .filled_by(4, at => {
      picture("{left + at % 2 * 220} {120 + at / 2 * 190} 200 170", "step{at + 1}.png")
    })
    .join("")
}

test "rows of steps keep their order beside a tall picture" with scenarios {
  first = heading("Setup") + picture("40 120 420 360", "hero.png") + four_steps(500)
  second = heading("Setup") + picture("500 120 420 360", "result.png") + four_steps(40)
  steps = "step1.png step2.png step3.png step4.png"
  with_tool(() => {
    result = run_on("{first}slide\n{second}", uncaptioned_picture, "--explain")
    expect written().figures().join(" ") == "hero.png {steps} {steps} result.png"
    expect result.exit_code == 0 and not result.stdout.contains("Uncertain")
    expect result.stdout.lines()
        .filter(line => line.contains(" Picture ("))
        .map(line => line.words().list()[0])
      == ["78", "77", "77", "68", "83", "77", "77", "68", "68", "93"]
  })
}

test "picture slots beside a tall one are ordered as the pictures are" with scenarios {
  boxes = four_steps(500) + picture("40 120 420 360", "hero.png")
  var theme = "layout Steps\npicture big 40 120 420 360\n"
  for at in 0..4 {
    theme.add("picture small{at + 1} {500 + at % 2 * 220} {120 + at / 2 * 190} 200 170\n")
  }

  with_tool(() => {
    expect run_on(boxes, theme) == became(1)
    expect read_file("new/a.slides") == """
      slide 1 from 1
        layout Steps
        picture big hero.png
        picture small1 step1.png
        picture small2 step2.png
        picture small3 step3.png
        picture small4 step4.png

      """
  })
}
