# Reviews

## 2027-01-07, at 6c4d3ff
Three bugs, all in the reading order or its warnings. No text or picture was lost, and nothing panicked. Each deck below was run with examples/company.layouts.

### Bugs, worst first
**1. A table with a tall box beside it is read down its columns, with no warning.**

    slide
    text 40 30 880 60 font 32
    | Prices
    text 40 130 190 40 font 18
    | Basic
    text 240 130 190 40 font 18
    | $10
    text 40 180 190 40 font 18
    | Team
    text 240 180 190 40 font 18
    | $25
    text 600 130 320 90 font 18
    | Prices are per seat

- Right: an entry under "Uncertain reading order" that names lines 4, 6, 8 and 10. NOTES.md says "The order is reported as uncertain for a grid", and that entry is how a user learns that a slide needs `read by rows`. It's there if the last box is removed.
- Seen: one slot has "Basic", "Team", "$10", "$25", so the prices are parted from their plans. The report has no entries, and the exit code is 0. The same happens with three rows, and when the tall box is the table's own merged first cell.

**2. Rows of pictures beside a tall picture are put out of order, with no warning.**

    slide
    text 40 30 880 60 font 32
    | Setup
    picture 40 120 420 360 hero.png
    picture 500 120 200 170 step1.png
    picture 720 120 200 170 step2.png
    picture 500 310 200 170 step3.png
    picture 720 310 200 170 step4.png

- Right: hero, and then steps 1, 2, 3, 4. NOTES.md says "Pictures go by rows", and the steps come in that order without hero.png.
- Seen: hero and step1, then step3 and step2, then step4. The report has no entries, and the exit code is 0. No mark sets the order of pictures.

**3. Staggered boxes aren't reported if there's a wide line above them.**

    slide
    text 40 30 880 60 font 32
    | A
    text 40 115 880 40 font 18
    | Intro
    text 505 170 400 120 font 18
    | Right
    text 50 310 400 120 font 18
    | Left

- Right: an entry that names lines 6 and 8. NOTES.md says that the order is reported as uncertain for boxes that "are staggered", and it is without "Intro".
- Seen: "Intro", "Right", "Left", and a report with no entries.

### For the owner to decide
These follow README.md or NOTES.md, or aren't ruled out by them, but could hurt. Each gave exit code 0.
- **An empty cell shifts its row.** With `read by rows`, under "Plan, Setup fee, Monthly", the row "Basic", an empty box, "$10" becomes "Basic", a tab, "$10". So the monthly price reads as the setup fee. The report only lists an "empty text box" as decoration.
- **A table's last row can be taken for a footer and a slide number,** even with `read by rows`. On slide 1, a row "Solo", "1" in 14 points at a top of 480 puts "Solo" in the footer and reports "1" as decoration. A box that says "+1" counts as that slide's number too.
- **A caption can go to the wrong picture with no entry,** in two of the cases that README.md names. Take three stacked photos, with a name 15 points beneath each of the first two and 5 above the next: both names go to the next photo. And a job title beneath "Ann" becomes the caption of an uncaptioned photo just below it.
- **A wall of customers' logos is discarded if two slides have it in the same place.** Three pictures of 150 by 80 left both slides with only their titles. They're listed as decoration.
- **A title with no room for the `--continued` text is repeated without it,** and that isn't reported. An 86-character title does it. This is the open question in NOTES.md.
- **A footer can be split over two slides.** On a slide that continues, "Prices exclude tax" went on the first and that box's second paragraph, "and are valid until June only", on the next. It isn't reported.
- **Running thousands of decks again into the same folder takes minutes.** 6,000 one-slide decks took 3 s the first time and 199 s the second. 2,000 took 0.9 s and 20 s, and 500 took 0.3 s and 1.5 s. It isn't counted as a bug, since SPEC.md speaks of hundreds of slides, but README.md says "any number of decks".

### Tried, with nothing found
- 240,000 drawn slides in 6,000 decks, with drawn layouts, marks, rows, wide characters, forced breaks and `--continued`. A separate script checked that each paragraph and picture appears once, that text stays with its own old slide, that marked captions stay with their pictures, that no slot's stated lines are too many, and that the columns that `--explain` lists keep their order.
- Overwriting an input by its name or by `--out new/..`, a link in the output folder, a 249-character name, an empty deck, a deck on standard input, and a new deck given back as an old one.
- `--continued` with `--help`, `--`, `{n}{n}`, `{N}`, odd spaces, control characters and private-use characters.
- A slide of 5,000 boxes (2 s), and paragraphs of up to 5 MB (2 s).

## 2027-01-07, second review, at 0599bff
Two more bugs, both of which put text in the wrong place with no warning. The code hasn't changed since the review above, so its three still stand. Each deck below was run with examples/company.layouts.

### Bugs, worst first
**1. Two headed columns lose their headings if there's another box in the headings' row. Our selling point is listed under "Them".**

    slide
    text 40 30 880 60 font 32
    | Us and them
    text 40 120 360 40 font 22
    | Us
    text 440 120 80 40 font 22
    | vs
    text 560 120 360 40 font 22
    | Them
    text 40 180 420 250 font 18
    | - Live in a day
    text 500 180 420 250 font 18
    | - Six months to roll out

- Right: "Live in a day" under "Us", and "Six months to roll out" under "Them", as they are without "vs". NOTES.md says that text is read "by columns where boxes are side by side". Failing that, there should be an entry under "Uncertain reading order".
- Seen: the layout Comparison, with only "vs" under "Us", and both lists under "Them". The report has no entries, and the exit code is 0.
- These go wrong too, with no entry:
  - **A price beside each heading.** In place of the three boxes in that row, put "Basic" at `40 120 300 40`, "$10" at `360 120 100 40`, "Team" at `500 120 300 40` and "$25" at `820 120 100 40`. Both plans' lists go under "Team" and "$25".
  - **A heading's box that's a little too wide.** Remove "vs", and put "Us" at `40 120 480 40` and "Them" at `540 120 380 40`. No boxes overlap, but the left side reads "Us", "Them", "Live in a day".
  - **Two lists under one heading.** Remove "vs", make both headings as wide as their lists, and split the right list into boxes at `500 180 200 250` and `720 180 200 250`. The left side reads "Us", "Them", "Live in a day".

**2. A timeline whose steps alternate above and below its line is read 1, 3, 2, 4, and isn't reported.**

    slide
    text 40 30 880 60 font 32
    | Rollout
    text 40 150 200 90 font 18
    | Q1: pilot
    text 260 320 200 90 font 18
    | Q2: launch
    text 480 150 200 90 font 18
    | Q3: Europe
    text 700 320 200 90 font 18
    | Q4: Asia

- Right: Q1 to Q4 in order, or an entry that names lines 4, 6, 8 and 10. NOTES.md says that the order is reported as uncertain for boxes that "are staggered".
- Seen: Q1 as a heading over Q3, and Q2 as a heading over Q4. The report has no entries, and the exit code is 0. Unlike bug 3 above, this needs no other box on the slide.
- A timeline that runs down the slide does the same. With boxes of 400 by 110 at `40 120`, `520 200`, `40 280` and `520 360`, one column has Q1 and Q3, and the other Q2 and Q4.

### For the owner to decide
These follow README.md or NOTES.md, or aren't ruled out by them, but could hurt. Each gave exit code 0, and only the last is in the report.
- **A continuation doesn't say which column its text is from.** Take three plans with headings, and 8, 8 and 2 items. The second slide has Basic's last item in a heading slot, with Team's last item beneath it, beside "Pro". With 5 items each, the second slide has four of Team's with no heading, just after the third plan's. On drawn slides of three headed columns, about one in nine had one column's items straight after another's, with no heading between them.
- **A photo can be shown with another person's text.** Take three rows, each with a photo on the left and four lines about that person on the right. The second slide has Bob's photo with only Cat's text, and the third has Cat's photo alone. Only text above or below a picture is reported as parted.
- **A centered subtitle is read as part of the middle column.** "Three ways to buy" at `350 110 260 30`, above three columns 280 wide, gives "Basic", "Three ways to buy", "Team" in one slot.
- **A page number can become a caption,** unless it's just the slide's own number. "Page 2" beneath a logo in the corner makes that logo the slide's main picture, on every slide, with "Page 2" as its caption. And "12" on the first slide of an excerpt became the caption of a chart that ended 13 points above it.
- **The end of a list can go on the Cover layout.** With 18 items in separate boxes down the slide, the last two became a cover's subtitle.
- **A picture that's pasted twice in one place counts as repeated, and both copies are discarded.** That removed a slide's only QR code as a "logo", and its full-size screenshot as a "background". A full-size screenshot on two slides is also discarded if only a logo is in front of it, which leaves both slides blank.

### Tried, with nothing found
- 20,000 drawn slides of two or three tidy, headed columns, with and without wide lines above and below. No item came under another column's heading, and no heading was left without its text.
- 20,000 drawn slides on 400 drawn sets of layouts, against a separate script: pictures keep their order, a picture is placed just when its caption fits a caption slot or the body slot that it may borrow, and no footer is unplaced while a slot has room for it.
- examples/sales.deck cut short at every byte, and with CR LF and a byte order mark. Files in UTF-16 and Latin-1, numbers such as `nan`, `1,5` and `1e400`, and the largest and smallest sizes and line counts.
- Decks from pipes, names that aren't UTF-8 or have a line break, a file as `--out`, and outputs that are links to each other.
- 103 layouts of up to 97 slots, with 300 slides (0.3 s), a wall of 50 captioned pictures (0.2 s) and a table of 360 boxes (3 s).
