// Scores the layouts for a slide. A perfect fit gets 100, and each flaw takes points off.
import ./page { Draft, Pending }

pub table Flaw      | points: Int | label: Str {
  no_title          | 40          | "no room for the title"
  no_repeated_title | 10          | "no room to repeat the title"
  less_text         | 30          | "holds less text"
  fewer_pictures    | 30          | "holds fewer pictures"
  continues         | 15          | "needs another slide"
  broken_column     | 20          | "merges or splits columns"
  rearranged        | 10          | "moves text to keep columns in order"
  no_footer         | 5           | "no room for a footer"
  empty_slot        | 10          | "empty slots"
  empty_title       | 5           | "empty title"
  moved             | 5           | "moves things"
}

pub data Penalty { flaw: Flaw, points: Int }
pub data Score { layout: Text, has_title_slot: Bool, penalties: List<Penalty> }

pub fn Score.total(self) -> Int { 100 - @penalties.sum(penalty => penalty.points) }

// Scores each draft against the others, since a long list overflows them all.
pub fn all(drafts: [Draft], pending: Pending) -> List<Score> {
  most_text = drafts.map(draft => draft.bodies.taken.sum()).max() else return []
  most_pictures = drafts.map(draft => draft.pictures.size).max() else return []
  drafts.map(draft => one(draft, pending, most_text, most_pictures))
}

// Returns the position of the best score, or the first of them in a tie. If a title slot is wanted,
// a layout without one only wins if none of them has one.
pub fn best(scores: [Score], wants_title_slot: Bool) -> Size? {
  claim (result is none) == scores.is_empty()
  claim if result is some(at) {
    if wants_title_slot and scores.any(each => each.has_title_slot) {
      scores[at].has_title_slot and every other in scores {
        not other.has_title_slot or other.total() <= scores[at].total()
      }
    } else {
      every other in scores { other.total() <= scores[at].total() }
    }
  }

  scores.find_min_by(each => (wants_title_slot and not each.has_title_slot, -each.total()))
}

fn one(draft: Draft, pending: Pending, most_text: Int, most_pictures: Int) -> Score {
  layout = draft.layout
  text = draft.bodies.taken.sum()
  lacks_title = pending.title is not none and draft.title is none
  is_unfinished = text < pending.bodies.sum(stream => stream.waiting().size)
    or draft.pictures.size < pending.figures.size
  lacks_footer = draft.footers.taken.sum() < pending.footers.sum(stream => stream.waiting().size)
  empty_slots =
    layout.bodies.size - draft.bodies.fills.size + layout.pictures.size - draft.pictures.size

  penalties = [
    once(if pending.is_continuation { :no_repeated_title } else { :no_title }, lacks_title),
    share(:less_text, most_text - text, most_text),
    share(:fewer_pictures, most_pictures - draft.pictures.size, most_pictures),
    once(:continues, is_unfinished),
    share(:broken_column, draft.bodies.broken_columns, 1),
    once(:rearranged, draft.bodies.is_rearranged),
    once(:no_footer, lacks_footer),
    share(:empty_slot, empty_slots, 1),
    once(:empty_title, layout.title is not none and draft.title is none),
    // Its points are for each tenth of a slide that the average box moves.
    share(:moved, draft.distances.sum(), draft.distances.size * 100),
  ]

  Score {
    layout: layout.name,
    has_title_slot: layout.title is not none,
    penalties: penalties.filter(penalty => penalty.points > 0),
  }
}

fn once(flaw: Flaw, applies: Bool) -> Penalty {
  Penalty { flaw, points: if applies { flaw.points } else { 0 } }
}

fn share(flaw: Flaw, part: Int, whole: Int) -> Penalty {
  Penalty { flaw, points: if part == 0 { 0 } else { flaw.points * part / whole } }
}
