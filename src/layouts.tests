import ./samples { refusal }
import ./themes { company_layouts }

test "reads the example's layouts, and gives a caption to the picture before it" {
  theme = parse(company_layouts())
  expect theme.layouts.map(layout => layout.name).join(", ")
    == "Title and text, Cover, Two columns, Comparison, Text and picture, Picture, Two pictures"

  pair = theme.layouts[6]
  expect pair.pictures.map(slot => "{slot.name} {slot.caption?.name else ""}").join(", ")
    == "left left-caption, right right-caption"
  expect pair.title == TextSlot {
    name: "heading",
    rect: Rect { left: 4000, top: 3000, width: 88000, height: 7000 },
    lines: 2,
    width: 45,
  }
}

const room = "0 0 9 9 lines 1 width 9"

expect refusal(parse, "layout Blank") == "accepted"
expect refusal(parse, "layout A\nbody a {room}\nlayout B\nbody a {room}") == "accepted"
expect refusal(parse, "# Nothing") == "1: there are no layouts"
expect refusal(parse, "body a {room}") == "1: expected `layout`"
expect refusal(parse, "layout") == "1: expected the layout's name"
expect refusal(parse, "layout A\nlayout A") == "2: there's already a layout named `A`"

expect refusal(parse, "layout A\nbody a {room}\nfooter a {room}")
  == "3: there's already a slot named `a`"

expect refusal(parse, "layout A\ntitle a {room}\ntitle b {room}")
  == "3: a layout can only have one title"

expect refusal(parse, "layout A\ncaption a {room}") == "2: a caption has to follow its picture"

expect refusal(parse, "layout A\npicture p 0 0 9 9\ncaption a {room}\ncaption b {room}")
  == "4: a picture can only have one caption"

expect refusal(parse, "layout A\nbody a 0 0 9 9 lines 0 width 9")
  == "2: `lines` has to be a whole number from 1 up, not `0`"

expect refusal(parse, "layout A\npicture p {room}") == "2: unexpected `lines 1 width 9`"
