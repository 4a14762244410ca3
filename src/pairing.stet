// Pairs pictures with the labels that begin their captions.
import ./captions { caption_gap, is_at_foot }
import ./geometry { Rect }
import ./labels { Candidate, is_label, small_type, times_in, usual_font }

data Pairing { gap: Int, picture: Size, text: Size, is_at_foot: Bool }

spec fn times_among(labels: [Candidate?], at: Size) -> Int {
  labels.count(each => each is some(label) and label.at == at)
}

// Returns the label in small type that each picture is paired with, and removes those from `texts`.
// The pairs of the better trial are made first, and then the rest, nearest first.
pub fn take_labels(pictures: [Rect], edit texts: List<Candidate>) -> List<Candidate?> {
  claim result.size == pictures.size

  // Each box is either one picture's label or still in `texts`.
  claim every at: Size {
    times_among(result, at) + times_in(texts, at) == times_in(old texts, at)
  }

  var labels = List<Candidate?>.filled(pictures.size, none)
  var unpaired = texts.map(each => some(each))
  pairings = nearest_pairings(pictures, texts)
  for pairing in better_trial(pairings) + pairings {
    invariant every at: Size {
      times_among(labels, at) + times_among(unpaired, at) == times_in(texts, at)
    }

    edit label = labels[pairing.picture]
    if label is none { label = unpaired[pairing.text].take() }
  }

  texts.clear()
  for done, each in unpaired {
    invariant every at: Size { times_in(texts, at) == times_among(unpaired[..done], at) }

    if each is some(left) { texts.push(left) }
  }

  labels
}

fn nearest_pairings(pictures: [Rect], texts: [Candidate]) -> List<Pairing> {
  usual = usual_font(texts)
  var pairings = List<Pairing>()
  for text, candidate in texts {
    box = candidate.box
    is_small = box.font <= small_type or (usual is some(font) and box.font < font)
    if not is_small or not is_label(box.paragraphs) { continue }
    for picture, rect in pictures {
      gap = caption_gap(box, rect) else continue
      pairings.push(Pairing { gap, picture, text, is_at_foot: is_at_foot(box, rect) })
    }
  }

  // A label that's midway between two pictures belongs to the upper one. Of two labels, the upper
  // is taken, since a caption only grows downward.
  pairings.sort_by(each => {
    picture = pictures[each.picture]
    label = texts[each.text].box.rect
    (each.gap, picture.top, picture.left, label.top, label.left)
  })

  pairings
}

// A slide's captions tend to be on one side of their pictures, even if some are nearer to the next
// picture. Returns the pairs of the side that gives more pictures a caption, or none in a tie.
fn better_trial(pairings: [Pairing]) -> List<Pairing> {
  beneath = trial(pairings.filter(each => each.is_at_foot))
  above = trial(pairings.filter(each => not each.is_at_foot))
  if beneath.size > above.size { beneath } else if above.size > beneath.size { above } else { [] }
}

// Keeps each pairing whose picture and label are both still free.
fn trial(pairings: [Pairing]) -> List<Pairing> {
  var pairs = List<Pairing>(), pictures = Set<Size>(), texts = Set<Size>()
  for each in pairings {
    if pictures.has(each.picture) or texts.has(each.text) { continue }
    pictures.add(each.picture)
    texts.add(each.text)
    pairs.push(each)
  }

  pairs
}
