# Notes

## Rules that must always hold
1. Every piece of my text is placed once, word for word, or listed as unplaced. Only a title is repeated, and only on its own slide's continuations. Nothing is added to my text but the tabs and spaces that join a row, and what `--continued` adds to a repeated title.
2. A picture and the whole of its caption are on the same slide, or are unplaced together.
3. No slot gets more lines than it holds. A slide uses only its layout's slots, and none of them twice.
4. My speaker notes stay with their slide, and my slides stay in order.
5. No picture or shape disappears without my being told.
6. My original files are never overwritten.
7. Text from one column never cuts into another column's, and columns start in the order that they're read. A box is placed after the one above it in its column.
8. I'm told of every caption that's at least as near to another picture that it could belong to. A caption is measured by its first box, and isn't reported if I marked that box.
9. My titled slide starts on a layout with a title slot, whenever one holds some of it. That means the start of its body text or of its pictures, and not the title alone. A `layout` mark that's obeyed comes first.
10. Every mark is obeyed, or I'm told that it wasn't. It never changes how another old slide is laid out.
11. A warning never changes a new deck or the exit code.
12. Tidy columns, each under its own heading, aren't reported as staggered, as rows that don't line up, or as a grid beside a tall box. They're still tidy with a subtitle or a closing line that spans at least two of them. They aren't if a line lies only over the gap between two, or if two of them have their text in boxes that line up in rows, even beside a third that's one tall box.

## Other rules that a user would notice
These are the ones that neither SPEC.md nor README.md gives.

Roles, as they're guessed before any marks:
- A *label* is a box of at most 3 paragraphs and 200 characters, with at most one list item. Only a label can be a title, a caption or a footer.
- A list item begins with one of `-` `*` `•` `–` `◦` `▪`, or a number such as `1.` or `1)`, as a word of its own.
- The title is the largest label that starts in the top fifth, if it's at least 24 points or larger than the usual type, and has no equal beside it. Failing that, it's a label of at least 24 points that's larger than all other text.
- A caption is at most 14 points, or smaller than the usual type. It's within two lines above or below its picture, or over its lowest fifth. Of pairs that are equally near, the highest and then the leftmost is made first.
- A footer is at most 14 points, and starts in the bottom eighth. If it repeats in the same place it's never a caption. If it's just the slide's own number, it's reported as decoration and listed as unplaced in the new deck, and doesn't cause exit code 1.
- Decoration is shapes, empty text boxes, and pictures that are rules (up to 8 points thick), backgrounds (slide-sized, repeated, and behind something), logos (up to a thirtieth of the slide, and repeated) or icons (up to 48 points). A logo or an icon with a caption is kept.
- Text and pictures that lie off the slide are unplaced, since the audience never saw them. That includes those that only touch its edge.

Marks:
- Comments and blank lines may come between a mark and its box or slide. A `|` line may not, even a blank one.
- A marked box takes its role even if it lies off the slide or is the slide's number, and so does the picture that a caption's mark names.
- A mark moves only its own box. The rest of a guessed caption stays with its picture, and an icon or a logo that was kept for its caption is still kept.
- The nearest picture of a name is the one with the least gap to the box, across and down added together. If that one is marked as decoration, the caption is refused, even if a farther one isn't.
- Boxes that start at the very same point go in the order of the file, in a caption and in a row.
- A row that begins with an empty cell begins with a tab, so it's measured and kept with the row above as a sub-item is.
- `--explain` lists the boxes of a slide's rows as one column, in the order that they were read. It lists the footers that repeat before the others, whether they're marked or not.
- A layout that can't start its slide is named in full in the report, and not at all in the new deck.

Order:
- Body and footer slots are ordered by their positions, as boxes of text are. A box that ends up unplaced still counts in finding the columns.
- A slide's entries on body text come before those on pictures. They end with grids beside tall boxes, then rows that don't line up, and then boxes that are read straight after one that's higher and to their right. An entry for text on a picture can be the one that already names all of the boxes.
- A box is beside another if their heights overlap and their widths don't. A grid counts as reported already if entries for grids name every box in its rows of two or more.
- Close captions are reported after the entries on pictures, in the order of their lines, even if they're unplaced. The other picture may be a logo or an icon that's discarded, but not a rule or a background. A mark overrides that: a picture that it keeps counts, and one that it discards doesn't.
- Text that was parted from a picture is reported once for each such picture. It could begin a caption even if the picture has one. It could only continue the caption that the picture ends up with, from that caption's last box, and not if that box is above the picture.

Placing:
- A layout's points are in the table in src/score.stet. Any tie goes to the first layout in the file.
- Pictures keep their order, so a layout that only has room for a later picture or paragraph isn't scored, even if it's the only one with a title slot.
- A box fills one slot on a slide. It continues on the next slide, and not in a spare slot. So a heading's text isn't split over two slots. A box that has begun in its slot only moves down if more of it fits there, and if that pushes out no column beside it.
- A paragraph is never split between slides, so one that's too long for every slot is unplaced.
- Columns are merged where a layout has too few. A column's text goes after another's, in the same slot or one beneath it, only once that other column has been placed to its end. Footers aren't columns.
- No column starts on an earlier slide than one that's read before it. One that has no room in its slot goes to the next slot, ahead of the later columns.
- A heading is a box of one paragraph, above smaller type in its column. Its text isn't held over to a later slide while the slot beneath the heading has room for it. If that slot is also beneath an unfinished column, the heading moves on with its text.
- A box with no heading takes the slot beneath its own from a later column, if more of it fits there.
- Speaker notes go on the first slide only.
- The text that's bound for one slot isn't broken before a sub-item, or after a heading or a colon, unless that would move more than half of the slot's paragraphs. For this, a heading may also lie above the columns that it introduces.
- A title that isn't on the first slide is unplaced, and isn't repeated.
- A footer is placed once, and no slide is added just to hold it. It doesn't outrank a better score, so a layout with no room for it can win. One that gets no room in its own slot goes to the nearest footer slot that has room for all of it.
- A caption that fits no caption slot takes the body slot nearest to its picture, but never one that's nearer to another picture slot. If that fails too, both are unplaced.
- Lines wrap at spaces, and inside a word that's wider than the slot. A list item hangs clear of its marker. A wide character counts as 2 and a tab as 4, and a vertical tab or another line separator forces a break.

Files:
- Lines end with LF or CR LF. A lone CR is a forced break in a paragraph, and is refused within any other line.
- Blank paragraphs are dropped, except in notes, and so are spaces at the ends of lines.
- Positions and sizes are rounded to a hundredth of a point, and have to be within 1,000,000 points of 0.
- A deck that's skipped for a fault is named on standard error, and any earlier NAME.slides is left as it was.
- Two decks whose new names differ only in case are refused.

The text for `--continued`:
- Any kind of space is dropped from its ends, such as a no-break space. But a tab or a line break is refused even there.
- A continuation with no title still counts toward the next one's `{n}`.
- It's the next argument, even if that begins with a dash, as `-{n}-` does.
