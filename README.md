# reslide

reslide moves slide decks onto a fixed set of layouts. It's for a team whose slides are made of loose boxes of text and pictures, and whose new presentation tool accepts only named layouts with fixed slots.

It reads text descriptions of the decks and the layouts. It guesses which boxes are titles, columns, captions and footers, chooses a layout for each slide, and continues what doesn't fit on extra slides. Then it writes the new decks, and tells you what to check by hand.

## Running it
Build the program, and give it a file of layouts, one or more decks, and a folder to write to. This example runs as shown, from the top of the project:

    stet build -o tmp/reslide
    tmp/reslide examples/company.layouts examples/sales.deck --out tmp/new

It writes the new deck to tmp/new/sales.slides, prints this report, and exits with code 1:

    examples/sales.deck: 4 slides became 5, in tmp/new/sales.slides
      Needs manual placement
        slide 4 (now 5), line 65: this lay off the slide: "Check these with Dana before presenting"
      Uncertain reading order
        slide 4 (now 5): the boxes at lines 56, 58, 60, 62 line up in both rows and columns, and were read by columns
      Discarded decoration
        slide 1 (now 1), line 5: shape (blue gradient)
        slide 2 (now 2-3), line 14: logo (art/logo.png)
        slide 2 (now 2-3), line 32: an old slide number: "2"
        slide 3 (now 4), line 37: logo (art/logo.png)

The line numbers are those of the old deck, and the report has up to three parts for each deck:
- **Needs manual placement** lists what's left for you to do, and is the reason for exit code 1. Text and pictures that got no slot are still in the new deck, for you to place.
- **Uncertain reading order** lists guesses that may be wrong, and never changes the exit code. To correct one, you can often put a [mark](#marks) in the old deck and run it again.
- **Discarded decoration** lists the shapes, logos and other things that were left out.

Each deck is written as NAME.slides, which replaces an earlier file of that name. The option `--explain` adds each box's role and each layout's score to the report, and `--continued TEXT` adds TEXT to the title of each extra slide.

| Exit code | Meaning |
|-|-|
| 0 | Everything was placed. |
| 1 | The decks were written, and something needs manual placement. |
| 2 | An input or an option is wrong, and nothing was written. |
| 3 | A write failed. If it was a deck's, the decks after it weren't written either. |
| 101 | A deck brought out a fault in this program, and was skipped. The others were written. |

## Its files
Files are UTF-8. Indentation and blank lines don't matter, and a line that begins with `#` is a comment. A box or a slot is given by its left edge, top edge, width and height, in points. A file may begin with the size of its slides, which is otherwise `size 960 540`.

**A deck** has a line that begins with `|` for each paragraph. Indent after the `|` for a sub-item. A picture's file is only a name, and is never opened.

    slide
      shape 0 0 960 8 blue stripe
      text 40 30 880 60 font 32
        | Why customers switch
      text 40 120 420 360 font 18
        | - Setup takes a day
        |   - Or less
      picture 500 120 420 300 charts/wins.png
      text 500 425 420 20 font 11
        | Wins by quarter
      notes
        | Dwell on setup.

**Layouts** have named slots: a `title`, and any number of `body`, `picture` and `footer` slots. A `caption` belongs to the picture before it. A slot for text says how many lines it holds, and how many characters fit on one.

    layout Text and picture
      title   heading  40  30 880  70 lines 2 width 45
      body    text     40 120 425 360 lines 8 width 34
      picture photo   495 120 425 310
      caption credit  495 440 425  40 lines 2 width 55

**A new deck** names the layout and the slots that are used. Paragraphs are copied as they are, for the presentation tool to wrap. Those two files give:

    slide 1 from 1
      layout Text and picture
      title heading lines 1 of 2
        | Why customers switch
      body text lines 2 of 8
        | - Setup takes a day
        |   - Or less
      picture photo charts/wins.png
      caption credit lines 1 of 2
        | Wins by quarter
      notes
        | Dwell on setup.

An extra slide is called a *continuation*. It's headed like `slide 2 from 1 continued`, and has a `repeated title`. What couldn't be placed is kept in full on the first slide, as `unplaced text` or `unplaced picture FILE`.

## What's proved and what's only tested
In short, it's proved that no text is lost or doubled, that a picture stays with its caption, that the lines counted for a slot fit in it, and that notes stay with their slide. Whether the guesses are good ones is only tested, and so are reading and writing the files.

### What's proved
These rules hold for every deck and set of layouts, unless the deck is skipped with exit code 101. The proofs start after the files are read, and stop before the new deck and the report are written. A layout is *scored* for a slide if it holds the start of what's left to place.

**Nothing is lost or changed.**
- Every paragraph is placed once, word for word, or listed as unplaced. Only a title is repeated, and a continuation's is the first slide's, apart from what `--continued` adds.
- Every picture, shape and empty box is placed, listed as unplaced or discarded, just once.
- A picture is on one slide with the whole of the caption that was found for it, or they're unplaced together.
- Each old slide becomes one or more new ones, in the same order and with its own notes.
- A title's own words are never changed. Only a repeated title is added to, and only with `--continued`. Its last paragraph then gets the ending for that slide, unless it already has it or the slot has no room for it. Making that ending from TEXT, with its space and its numbers, is only tested.
- On a slide that's read by rows, each box of the body is in just one row, and each row is placed once or listed. A row has its boxes' text, word for word, with only tabs and spaces added. Which boxes share a row, their order, and where its empty cells are, are only tested.

**What can be placed is placed, and fits.**
- A paragraph of body text, or a row, is placed in a body slot, if any layout has one with room for it. A picture that's kept is placed, if any layout has a slot for it, with a caption slot that holds its caption if it has one.
- A slide uses only the slots of the layout that it names, and none of them twice. Each is used as the kind of slot that it is, except that a caption may borrow a body slot.
- The lines counted for a slot's paragraphs never add up to more than it holds.
- A paragraph counts at least a line for each part between its forced breaks, and enough lines to hold that part's characters beside its indent and marker. Finding those parts and the marker, the characters' widths and the room that's lost by wrapping at spaces are only tested. Widths go by characters, and not by a font.
- A slide with a title starts on a layout with a title slot, if such a layout was scored, unless it starts on the one that it's marked with.
- Remodeling always ends, though the proof doesn't say how soon.

**Marks are obeyed, and close captions are reported.**
- Every marked box has its mark's role. A box that's marked as a caption goes whole into the caption of a picture with that file. It's only tested that this is the nearest such picture, that a caption's boxes are in order, and that unmarked boxes keep their roles.
- A slide starts on the layout that it's marked with, if that layout was scored. If it wasn't, the mark is passed on to the report.
- If a caption's first box is unmarked and is at least as near to another picture that it could belong to, an entry that names the box and both pictures is passed on to the report. It's only tested that there are no other such entries, and that they're in order.

**These are proved of smaller parts of the program.**
- A box of body text gets no room on a slide until the boxes before it in its column, and those before it in its slot, have been placed to their ends. Finding the columns, and writing the text in that order, are only tested.
- A new deck is only written where there was no file, or where the system said that the file isn't one of your inputs. That's checked once, before any writing.
- If a deck can't be saved, the error is passed on to be printed.

Some things are checked as the program runs, and a deck that fails one of those checks is skipped with exit code 101. It checks that the text and the pictures that were chosen for a slot fit it, that some layout takes what's left of a slide, that no wrong mark got past the reader, and that indexes and sums are in range.

### What's only tested
The proved rules rest on these jobs, which are only tested:
- **Guessing roles** includes deciding which text could be a picture's caption. The rules would still hold if every unmarked picture were taken for decoration, or all unmarked text for lying off the slide.
- **Counting lines** has only the proved minimum above, so it's only tested that it doesn't count too many. "Room" goes by the program's own count, so the rules would still hold if every paragraph were counted as too long, and listed as unplaced.
- **Choosing layouts** decides which ones are scored, what they score, and which wins where the rules leave a choice.
- **Finding a slot** is only tested for a title, a repeated title, a footer and a caption that needs a body slot.
- **Ordering** text and pictures is only tested, and so are all of the warnings but the one on close captions.
- **Reading and writing** covers the input files, refusing a wrong mark or a wrong TEXT, the new deck's text and the report.

Besides cases that were written by hand, the tests draw slides and layouts at random:
- The written text is checked on generated decks and layouts, with list markers, indents, wide characters and forced breaks. Line counts are compared with a separate model, in src/typeset.tests.
- On drawn decks, `--continued` is checked not to change the report, and the deck that it gives is compared with a separate model's edit of the one that's written without it, in src/suffix.tests.
- Roles are checked on drawn slides not to depend on the order of the boxes in the file, or on what lies off the slide.
- Captions are checked on drawn grids of photos, and on scattered boxes their pairs and their entries in the report are compared with a separate model, in src/captions.tests.
- On drawn slides with marks, the roles, the rows and the entries on parted text are compared with separate models, in src/marks.tests. Marked text is checked to be written in its kind of slot or as unplaced, a layout that isn't used to be reported, and the marks not to change how the next slide is written.
- On drawn tables with missing cells, each cell is checked to be written in its own column.
- On drawn slides, a list is checked to be read under its own heading or reported, a table beside tall boxes and a timeline that's read backward to be reported, and tidy columns not to be. On scattered boxes, the entries and the order of the placed text are compared with a separate model, in src/doubts.tests.
- Drawn rows of pictures are checked to keep their order, with tall ones on either side.
- On drawn layouts, a titled slide is checked to start on the best titled layout that holds some of it, and any other slide to get the best score.
- The rules for columns in NOTES.md are checked on tidy columns, and on boxes and slots that are scattered at random: no column cuts in beneath another, columns start in order, a box comes after the one above it, and a heading's text isn't held over from the slot beneath it. For scattered boxes, the columns are the ones that the program found.

## The rules in detail
You don't need these to run the program, but they explain what it did with a slide. NOTES.md has the remaining ones, such as how a title, a footer or a logo is recognized.

### Marks
To correct a guess, put a *mark* in the old deck. Marks aren't copied to the new one. A box may have one, directly after its `text` or `picture` line:

    picture 80 150 200 200 sales.jpg
    text 80 355 200 28 font 18
      as caption of sales.jpg
      | Sales

Roles are guessed as if there were no marks. Then each marked box takes its mark's role, whatever its size, length or place, and the others keep theirs. `--explain` shows the final roles.

| Mark | On | What it does |
|-|-|-|
| `as title` | text | It's the title. A guessed title that it replaces becomes body text. |
| `as body`, `as footer` | text | It's body text, or a footer. |
| `as caption of FILE` | text | It joins the caption of that picture on its slide, which is kept. Of several, that's the nearest, and then the first listed. A caption's boxes go from the top, and then the left. |
| `as picture` | a picture | It's kept. |
| `as decoration` | a picture | It's discarded, and reported as `marked (FILE)`. Its guessed caption becomes body text. |

A slide has two marks of its own. Either or both may come directly after `slide`.

**`layout NAME`** starts the slide on that layout, even one with no title slot. Scores and continuations are as usual. If that layout isn't scored, the slide is placed as it would be without the mark, and needs manual placement:

    slide 2 (now 3), line 12: this layout can't start the slide: "Picture"

**`read by rows`** reads a table across. The body's boxes are taken from the top, and then the left. A box joins the current row if its top is above the middle of that row's first box, and otherwise starts a row.
- A row of several boxes becomes one paragraph. It has its boxes from the left with a tab between them, and each box's paragraphs with a space between them. If no slot holds it, it's unplaced whole, at the line of its leftmost paragraph.
- A box that's alone in its row keeps its paragraphs.
- The table's columns are the boxes of its fullest row, or the highest of those in a tie. In a row with fewer boxes, but at least two, a column is an *empty cell* if none of the row's boxes overlaps it across by at least half of the narrower one's width. Each adds a tab in its place, by left edges, even at the row's start, but not after its last box. An empty box counts as no box, and is reported as decoration.
- The rows are placed as one box that covers them all, and are in no entry under "Uncertain reading order".

These marks are wrong, and each gives exit code 2 and a message with its line:
- an unknown, misplaced or repeated mark, a box's second mark, or a slide's second `as title`;
- a mark on an empty box, or on the wrong kind of box;
- an unknown layout or FILE, or a caption for a picture that's marked as decoration.

### Captions
A slide's pictures and the short boxes, or *labels*, that could be their captions are paired nearest first, in two trials. One allows only a label beneath the picture or over its lowest fifth, and the other only a label above it.
- If one trial gives more pictures a caption, its pairs stand. The remaining pictures and labels are then paired nearest first, on either side.
- If they give equally many, the whole slide is paired nearest first, on either side.

Once each picture is paired with a caption, a caption that isn't above its picture takes in the next box down, if that box:
- starts lower than the caption's last box does, and at most two of its own lines (twice its type size) below that box's bottom edge;
- has type no larger than that box's;
- lines up with the picture, so that they overlap by at least half of the narrower one's width, and it's at most twice as wide as the picture plus 96 points;
- isn't the title, a footer or part of another caption;
- leaves the whole caption with at most 3 paragraphs, 200 characters and one list item.

This repeats while a box qualifies, taking the highest and then the leftmost. A box that two captions could take goes to the picture that's looked at first, by rows and from the left. The caption is then placed whole, or unplaced with its picture. A box that doesn't qualify is ordinary text unless you mark it, and may land on another slide.

### The order of text and pictures
Body text is read from the top, and by columns where boxes are side by side. Boxes that overlap slightly count as apart, since each edge is drawn in by 6 points, or by a quarter of a smaller box.

Pictures go by rows, from the left. Rows that are all on one side of a tall picture keep the order that they'd have without it. It comes first if it's on their left, and last if it's on their right. A layout's picture slots are ordered in the same way.

### Warnings
A warning is an entry under "Uncertain reading order". It never changes the new deck or the exit code. Besides the kinds below, there's one for a grid, for boxes that overlap or are side by side within a column, and for text that lay on a picture. A slide that's read by rows has none about its body text.

**Rows may not line up.** A row is a run of boxes whose heights overlap. If two neighboring rows each have boxes side by side, and aren't read down the same columns, all of both rows' boxes are named, unless another entry names them all. That happens with "vs" between two headings, a price beside each, or a heading that's too wide:

    slide 1 (now 1): the boxes at lines 4, 6, 8, 10, 12 are in rows that don't line up, and were read from the top

**A grid may be beside a tall box.** A box is *tall* if it's beside two boxes of which one is wholly higher than the other, as a side note or a merged cell is. A grid that would go unreported only because of tall boxes gets the entry that it would have without them. That's the sign that a slide may need `read by rows`.

**Boxes may be staggered.** If a box is read straight after one that's wholly higher and wholly to its right, the two are named, unless another entry names them both. That happens when a timeline's steps alternate above and below its line. They aren't named if one is a line that spans two or more of the columns that the other is in, and all of those columns begin with a heading.

**A caption may be close to another picture.** A caption is close if its first box could also be the caption of another picture, and is no farther from that one. A box that overlaps a picture is at distance 0. The entry gives the lines of that box, its picture and every such other picture:

    slide 1 (now 1): the boxes at lines 4, 5, 7 are a caption and the pictures that it could belong to

This is judged after the marks, and a caption whose first box is marked isn't reported.

**Text may be parted from a picture.** An unmarked box of body text may be a caption that you need to mark. It's reported if it lies where it could begin or continue a picture's caption, whatever its type size and length, and if the picture is placed and some of the box is placed on another slide:

    slide 1 (now 1-2): the boxes at lines 4, 5 are a picture and text that were parted

These come last among the slide's warnings, by the box's line and then the picture's.

### Choosing a layout
A layout is scored if it holds the start of the slide's remaining body text or pictures, or if the slide has neither. If an old slide has a title, and no `layout` mark that can be obeyed, its first new slide gets the best score among the scored layouts that have a title slot, or the first of those in the file in a tie. That holds even if the title is too long for the slot, and it's then listed as unplaced for you to shorten. An untitled layout wins only if no titled one is scored.

Continuations, and other slides with no title, just get the best score. `--explain` always lists the layouts by score, so the one at the top may not be the one that was used.

### Continuing a slide
A heading usually moves to the next slide with its text, and a continuation repeats the title if its layout has room.

With `--continued TEXT`, each repeated title in every deck ends with a space and TEXT. So `--continued '(part {n})'` gives:

    slide 2 from 1 continued
      layout Title and text
      repeated title heading lines 1 of 2
        | Agenda (part 2)

- Each `{n}` becomes the slide's place among its old slide's new ones, so the first continuation is 2. The rest is copied as it is, less any spaces at its ends.
- In a title of several paragraphs, it goes on the last.
- A title that already ends with just what would be added, space and all, is repeated as it is.
- So is a title whose slot has no room for the addition, and that isn't reported. The layouts and the report are the same with the option as without it.
- An old slide's first new slide gets nothing, and nor does a continuation with no title.
- TEXT gives exit code 2 if it's empty or only spaces, has a tab, a line break or another control character, or isn't UTF-8.

## Limits
The program goes by where boxes are and how they look, and not by what they mean. So look over the new decks, and especially for these.

### Text can lose its context
- A continuation doesn't say which column its text is from, and a photo can be shown with the text that lay beside another. Neither is reported.
- A footer can be split over two slides, a centered subtitle can join the middle column, and a list can end on a cover's layout.
- A heading may end a slide when its text was bound for another slot with no room, and that isn't reported.

### A box can get the wrong role
- A table's last row can be taken for a footer and a slide number, even with `read by rows`.
- "Page 2" beneath a logo can become its caption.
- Pictures that two slides have in one place, or that are pasted twice, can be discarded as logos or backgrounds.

### A caption can go to the wrong picture
Pairing suits a slide whose pictures all have their captions on the same side.
- The trials can tie on a stack of photos with captions beneath, if the last photo has none or there's also a label just above the first. A caption that's nearer to the next photo then goes to that one.
- One side wins for the whole slide. If some captions are above and some beneath, a label between two pictures can go to the wrong one, and a picture with a label on each side takes the winning side's even if the other is nearer.
- Pairing comes before a caption takes in more boxes, so a picture that has no caption can take the second box of the one above it.
- A caption that went to its nearest picture, with no tie, isn't reported, even if that's the wrong one.
- A box beneath one that was parted from its picture may only be reported once you've marked the upper one.

### A table's cells can shift
With `read by rows`, empty cells are a guess, and none of these is reported:
- No empty cell is found in a row with one box, in a row that's as full as any, or for a column that the fullest row lacks.
- A merged cell still counts as one, so the cells after it move left.
- A side note in the fullest row counts as a column.

### A warning can be missing or needless
- Rows that are meant to differ, such as three cards above two, are reported though their order is right.
- A box that's alone in its row, between headings and their lists, can part them with no entry.
- All tall boxes are left out together. So a grid is missed if that leaves it with fewer than two rows of two, as when its own cells are beside smaller boxes.
- Headed columns count as a grid if two of them have their text in several boxes that line up in rows, even beside a column that's one tall box.
- A timeline that runs down the slide, on alternate sides, can pass for two columns. It's then read 1, 3, 2, 4 with no entry.
- A short line above or beneath the gap between two columns is reported as staggered, since it lies just as a timeline's step would. So can a line that spans only some columns, if they don't all have headings.

### Pictures can come out of order
Neither of these is reported:
- A tall picture only goes before or after the rows that it's beside, and not those that are wholly above or beneath it.
- If those rows have pictures on both sides of it, or one above or beneath it, they go by columns. So steps can still come out 1, 3, 2, 4.

### A large second run is slow
Running thousands of decks again into the same folder is slow. For 2,000 it took 18 s, against under 1 s the first time.

## Finding your way in the code
src/main.stet is the command, and `one_slide` in src/remodel.stet takes a slide through the middle four of these steps. The main claims are on `whole_deck`, in that file.

| Step | Modules in src/ |
|-|-|
| The files are read. | syntax, deck, layouts |
| Each box gets a role. | roles, guess, marks, labels, repeats, decoration, pairing, captions |
| The content is put in order, and what fits nowhere is set aside. | reading, order, rows, aside |
| It's placed on new slides. | paging, page, score, lending, suffix, pour, plan, columns, assign, fill, measure |
| The warnings are found. | doubts, close_captions, parted |
| The results are written. | output, report |

The module geometry has positions and sizes, and tally and visits are only for the proofs. A module's tests are beside it, those in src/cases/ run the whole command, and the scripts in test/ run the built program. To check a change, run `stet prove --thorough` and then `stet test --thorough --scripts`.
