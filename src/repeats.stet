// Finds what a deck has more than once in the same place, as it does a logo or a running footer.
import ./deck { Deck, Picture, TextBox }
import ./geometry { Rect }

// How often each text and each picture appears in the same place, in the whole deck.
pub type Repeats { texts: Map<(Rect, Text), Int>, pictures: Map<(Rect, Text), Int> }

pub fn Repeats.new(deck: Deck) -> Repeats {
  var repeats = Repeats { texts: Map(), pictures: Map() }
  for slide in deck.slides {
    for box in slide.texts { repeats.texts.increment((box.rect, words_of(box))) }
    for picture in slide.pictures { repeats.pictures.increment((picture.rect, picture.file)) }
  }

  repeats
}

pub fn Repeats.has_text(self, box: TextBox) -> Bool {
  @texts.get((box.rect, words_of(box))) is some(count) and count > 1
}

pub fn Repeats.has_picture(self, picture: Picture) -> Bool {
  @pictures.get((picture.rect, picture.file)) is some(count) and count > 1
}

pub fn words_of(box: TextBox) -> Text { box.paragraphs.map(each => each.text[..]).join("\n") }
