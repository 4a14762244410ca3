import ./drawn { Cell, Many, Offers, number_in, offered_layouts }
import ./samples { picture, remodeled, text }

test "a titled slide starts on the best titled layout that holds some of it" (
  offers: Offers,
  title_length: Many,
  item_count: Cell,
  photo_count: Cell,
) {
  var source = samples.heading("word ".repeat(title_length))
  if item_count > 0 {
    source.add(text("40 120 880 150", 18, samples.items(item_count)))
  }

  for at in 0..photo_count { source.add(picture("{at * 150} 300 140 100", "{at}.png")) }
  pages = remodeled(source, offered_layouts(offers)).pages

  could_start = title_length > 0 and offers.any(offer => {
    offer.title is not none
      and ((item_count > 0 and offer.body is not none) or (photo_count > 0 and offer.frames > 0))
  })

  if could_start { expect offers[number_in(pages[0].layout)].title is not none }

  // Any other slide goes by the scores alone, which are in the order of the file.
  for at, page in pages {
    titled = page.scores.filter(each => offers[number_in(each.layout)].title is not none)
    rivals = if at == 0 and title_length > 0 and not titled.is_empty() {
      titled
    } else {
      page.scores
    }

    best = rivals.first_where(each => rivals.all(other => other.total() <= each.total()))
    expect best?.layout == page.layout
  }
}
