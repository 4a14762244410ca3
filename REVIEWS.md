# Reviews

## 2027-01-07, at 6c4d3ff
Three bugs, all in the reading order or its warnings. No text or picture was lost, and nothing panicked. Each deck below was run with examples/company.layouts.

### Bugs, worst first
**1. A table with a tall box beside it is read down its columns, with no warning.**

    slide
    text 40 30 880 60 font 32
    | Prices
    text 40 130 190 40 font 18
    | Basic
    text 240 130 190 40 font 18
    | $10
    text 40 180 190 40 font 18
    | Team
    text 240 180 190 40 font 18
    | $25
    text 600 130 320 90 font 18
    | Prices are per seat

- Right: an entry under "Uncertain reading order" that names lines 4, 6, 8 and 10. NOTES.md says "The order is reported as uncertain for a grid", and that entry is how a user learns that a slide needs `read by rows`. It's there if the last box is removed.
- Seen: one slot has "Basic", "Team", "$10", "$25", so the prices are parted from their plans. The report has no entries, and the exit code is 0. The same happens with three rows, and when the tall box is the table's own merged first cell.

**2. Rows of pictures beside a tall picture are put out of order, with no warning.**

    slide
    text 40 30 880 60 font 32
    | Setup
    picture 40 120 420 360 hero.png
    picture 500 120 200 170 step1.png
    picture 720 120 200 170 step2.png
    picture 500 310 200 170 step3.png
    picture 720 310 200 170 step4.png

- Right: hero, and then steps 1, 2, 3, 4. NOTES.md says "Pictures go by rows", and the steps come in that order without hero.png.
- Seen: hero and step1, then step3 and step2, then step4. The report has no entries, and the exit code is 0. No mark sets the order of pictures.

**3. Staggered boxes aren't reported if there's a wide line above them.**

    slide
    text 40 30 880 60 font 32
    | A
    text 40 115 880 40 font 18
    | Intro
    text 505 170 400 120 font 18
    | Right
    text 50 310 400 120 font 18
    | Left

- Right: an entry that names lines 6 and 8. NOTES.md says that the order is reported as uncertain for boxes that "are staggered", and it is without "Intro".
- Seen: "Intro", "Right", "Left", and a report with no entries.

### For the owner to decide
These follow README.md or NOTES.md, or aren't ruled out by them, but could hurt. Each gave exit code 0.
- **An empty cell shifts its row.** With `read by rows`, under "Plan, Setup fee, Monthly", the row "Basic", an empty box, "$10" becomes "Basic", a tab, "$10". So the monthly price reads as the setup fee. The report only lists an "empty text box" as decoration.
- **A table's last row can be taken for a footer and a slide number,** even with `read by rows`. On slide 1, a row "Solo", "1" in 14 points at a top of 480 puts "Solo" in the footer and reports "1" as decoration. A box that says "+1" counts as that slide's number too.
- **A caption can go to the wrong picture with no entry,** in two of the cases that README.md names. Take three stacked photos, with a name 15 points beneath each of the first two and 5 above the next: both names go to the next photo. And a job title beneath "Ann" becomes the caption of an uncaptioned photo just below it.
- **A wall of customers' logos is discarded if two slides have it in the same place.** Three pictures of 150 by 80 left both slides with only their titles. They're listed as decoration.
- **A title with no room for the `--continued` text is repeated without it,** and that isn't reported. An 86-character title does it. This is the open question in NOTES.md.
- **A footer can be split over two slides.** On a slide that continues, "Prices exclude tax" went on the first and that box's second paragraph, "and are valid until June only", on the next. It isn't reported.
- **Running thousands of decks again into the same folder takes minutes.** 6,000 one-slide decks took 3 s the first time and 199 s the second. 2,000 took 0.9 s and 20 s, and 500 took 0.3 s and 1.5 s. It isn't counted as a bug, since SPEC.md speaks of hundreds of slides, but README.md says "any number of decks".

### Tried, with nothing found
- 240,000 drawn slides in 6,000 decks, with drawn layouts, marks, rows, wide characters, forced breaks and `--continued`. A separate script checked that each paragraph and picture appears once, that text stays with its own old slide, that marked captions stay with their pictures, that no slot's stated lines are too many, and that the columns that `--explain` lists keep their order.
- Overwriting an input by its name or by `--out new/..`, a link in the output folder, a 249-character name, an empty deck, a deck on standard input, and a new deck given back as an old one.
- `--continued` with `--help`, `--`, `{n}{n}`, `{N}`, odd spaces, control characters and private-use characters.
- A slide of 5,000 boxes (2 s), and paragraphs of up to 5 MB (2 s).
