import ./deck
import ./layouts
import ./remodel
import ./samples { heading, items, picture, text }

type Slip = lose_page | repeat_page | lose_title | swap_title | lose_unplaced | reword

fn sample(title: Str) -> (Slide, Remodeled) {
  boxes = heading(title) + text("40 120 400 360", 18, items(12)) + text("0 900 99 20", 18, "Draft")
  source = deck.parse("slide\n{boxes}{picture("500 120 400 300", "a.png")}shape 0 0 9 9")
  (source.slides[0], remodel.whole_deck(source, layouts.parse(samples.company_layouts()))[0])
}

test "notices text that's lost, repeated or changed" {
  (slide, good) = sample("T")
  expect keeps_text(slide, good)
  var bad = copy good
  match each(Slip.all) {
    :lose_page => bad.pages.truncate(1)
    :repeat_page => bad.pages.push(good.pages[1])
    :lose_title => bad.pages[0].title = none
    :swap_title => bad.pages[1].title = sample("U").1.pages[0].title
    :lose_unplaced => bad.unplaced.clear()
    :reword => bad.unplaced[0].paragraphs[0].text = "Final"
  }

  expect not keeps_text(slide, bad)
}

test "notices a picture or a shape that's lost or repeated" {
  (slide, good) = sample("T")
  expect accounts_for_the_rest(slide, good)
  var bad = copy good
  match each(0..3) {
    0 => bad.pages[0].pictures.clear()
    1 => bad.pages[1].pictures = good.pages[0].pictures
    else => bad.roles.discarded.clear()
  }

  expect not accounts_for_the_rest(slide, bad)
}
