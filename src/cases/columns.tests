// Columns of text, through the whole command.
import server/scenarios
import ../main { became, run_on, with_tool, written }
import ../samples { heading, text }
import ../themes { comparison, title_and_text, two_columns }

fn headed(left: Int, width: Int, name: Str, words: Str) -> Text {
  text("{left} 120 {width} 40", 22, name) + text("{left} 170 {width} 200", 16, words)
}

test "three figures stay on one slide, each with its own line" with scenarios {
  var boxes = heading("Results")
  for at, (figure, line) in [
    ("40%", "less time on stock counts"),
    ("3x", "faster reorders"),
    ("$2M", "saved in the first year"),
  ] {
    left = 40 + 300 * at
    boxes.add(text("{left} 180 280 80", 60, figure) + text("{left} 270 280 200", 16, line))
  }

  with_tool(() => {
    expect run_on(boxes, title_and_text + two_columns(8) + comparison) == became(1)
    expect written().slides()
      == ["Results/40%/less time on stock counts/3x/faster reorders/$2M/saved in the first year"]
  })
}

test "four headed columns come whole and in order" with scenarios {
  boxes = heading("Roadmap")
    + headed(40, 205, "Q1", "- Import/- Pilot")
    + headed(265, 205, "Q2", "- Train/- Launch")
    + headed(490, 205, "Q3", "- Review/- Tune")
    + headed(715, 205, "Q4", "- Expand/- Renew")
  with_tool(() => {
    expect run_on(boxes, comparison) == became(1)
    expect written().slides()
      == ["Roadmap/Q1/- Import/- Pilot/Q2/- Train/- Launch/Q3/- Review/- Tune/Q4/- Expand/- Renew"]
  })
}

test "the third column doesn't start before the second" with scenarios {
  boxes = heading("Rollout")
    + headed(40, 280, "Phase 1", "- Survey/- Import/- Check/- Pilot/- Sign off")
    + headed(340, 280, "Phase 2", "- Train")
    + headed(640, 280, "Phase 3", "- Launch")
  with_tool(() => {
    expect run_on(boxes, two_columns(4)) == became(2)
    slides = written().slides()
    expect slides.find_where(slide => slide.contains("Phase 2")) is some(second)
      and slides.find_where(slide => slide.contains("Phase 3")) is some(third)
      and second <= third
  })
}

fn points(whose: Str, first: Int, last: Int) -> Text {
  List.filled_by(last - first + 1, at => "- {whose} point {first + at}").join("/")
}

test "two long columns continue side by side" with scenarios {
  boxes = heading("Us and them")
    + headed(40, 430, "Us", points("Our", 1, 6))
    + headed(490, 430, "Them", points("Their", 1, 6))
  with_tool(() => {
    expect run_on(boxes, two_columns(4)) == became(2)
    expect written().slides() == [
      "Us and them/Us/{points("Our", 1, 3)}/Them/{points("Their", 1, 3)}",
      "Us and them/{points("Our", 4, 6)}/{points("Their", 4, 6)}",
    ]
  })
}
