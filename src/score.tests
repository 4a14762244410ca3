import ./captions { Figure }
import ./geometry { Canvas, Canvases }
import ./layouts
import ./pour
import ./samples { heading, items, picture, text }
import ./themes { company_layouts }

fn scores_of(boxes: Str) -> List<Score> {
  theme = layouts.parse(company_layouts())
  found = samples.inferred(boxes)
  var figures = Deque<Figure>()
  for figure in found.figures { figures.push_back(figure) }
  pending = Pending {
    title: found.title,
    bodies: pour.streams_of(found.bodies),
    figures,
    footers: [],
  }

  canvases = Canvases { source: Canvas {}, target: theme.canvas }
  all(theme.layouts.map(layout => page.draft(pending, layout, canvases)), pending)
}

fn winner(boxes: Str) -> Text {
  scores = scores_of(boxes)
  scores[best(scores, wants_title_slot: true) else panic("there are layouts")].layout
}

test "each of the example's layouts wins the slide that looks like it" {
  top = heading("T")
  left = text("50 170 400 200", 18, items(3))
  right = text("510 170 400 200", 18, items(3))
  headings = text("50 125 400 30", 22, "A") + text("510 125 400 30", 22, "B")
  photo = picture("510 130 400 250", "a.png")
  expect winner(text("100 190 700 80", 48, "T") + text("100 290 700 40", 20, "by")) == "Cover"
  expect winner(top + left) == "Title and text"
  expect winner(top + left + right) == "Two columns"
  expect winner(top + left + right + headings) == "Comparison"
  expect winner(top + left + photo) == "Text and picture"
  expect winner(top + photo) == "Picture"
  expect winner(top + photo + picture("50 130 400 250", "b.png")) == "Two pictures"
}

test "a grid's top row doesn't become headings" {
  cells = ["50 130", "505 130", "50 300", "505 300"].map(at => text("{at} 400 120", 18, "a"))
  expect winner(heading("T") + cells.join("")) == "Two columns"
}

test "a layout that takes the columns as they lie beats one that has to move their text" {
  columns = [40, 340, 640].map(left => {
    text("{left} 120 280 40", 22, "H") + text("{left} 170 280 40", 16, items(2))
  })

  scores = scores_of(heading("T") + columns.join(""))
  moving = scores.filter(each => each.penalties.any(penalty => penalty.flaw is :rearranged))
  expect moving.any(each => each.layout == "Comparison")
  expect winner(heading("T") + columns.join("")) == "Two columns"
}

test "a long list doesn't push its picture off the first slide" {
  long = text("50 130 400 300", 12, items(100))
  expect winner(heading("T") + long + picture("510 130 400 250", "a.png")) == "Text and picture"
}

test "a score is 100 less its flaws" {
  scores = scores_of(text("40 30 880 70", 32, "T") + text("40 120 880 360", 18, items(8)))
  expect scores[0].total() == 100
  expect scores[1].layout == "Cover" and scores[1].total() == 34
  expect scores[1].penalties == [
    Penalty { flaw: :less_text, points: 22 },
    Penalty { flaw: :continues, points: 15 },
    Penalty { flaw: :moved, points: 29 },
  ]
}
