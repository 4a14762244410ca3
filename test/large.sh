#!/bin/sh
# Runs many decks, a very long list and table, and very crowded slides through the built program,
# $PROGRAM. Each part writes one kind of deck, and then checks what became of it.
set -eu

cat > layouts <<'END'
layout Text
  title heading 40 30 880 70 lines 2 width 45
  body text 40 120 880 360 lines 8 width 70
layout Picture
  title heading 40 30 880 70 lines 2 width 45
  picture picture 40 120 880 320
  caption caption 40 450 880 40 lines 2 width 110
END

# Remodels the decks into new/, and saves the report. The new decks have to have just the paragraphs
# with the word "piece" that the old ones had.
remodel() {
  rm -rf new
  "$PROGRAM" layouts "$@" --out new > report
  cat "$@" | grep piece | sort > expected
  cat new/* | grep piece | sed 's/^ *//' | sort | cmp expected -
}

# Many ordinary decks at once.
mkdir many
awk 'BEGIN {
  for (deck = 0; deck < 200; deck++) {
    file = "many/" deck ".deck"
    for (slide = 0; slide < 50; slide++) {
      print "slide\ntext 40 30 880 60 font 32\n| Title\ntext 40 120 400 360 font 18" > file
      for (item = 0; item < 10; item++) print "| - piece", deck, slide, item > file
      print "picture 500 120 400 300 a.png\ntext 500 425 400 20 font 11" > file
      print "| piece", deck, slide, "caption\nnotes\n| piece", deck, slide, "note" > file
    }
    close(file)
  }
}'
remodel many/*.deck

# A very long list.
awk 'BEGIN {
  print "slide\ntext 40 120 880 360 font 18"
  for (item = 0; item < 100000; item++) print "| - piece", item
}' > list.deck
remodel list.deck
grep -qxF 'list.deck: 1 slide became 12500, in new/list.slides' report

# Under a title, each of that list's continuations gets its number, and nothing else changes.
{ cat list.deck; printf 'text 40 30 880 60 font 32\n| Title\n'; } > titled.deck
remodel titled.deck
"$PROGRAM" layouts titled.deck --out numbered --continued '({n})' > report
grep -qxF '    | Title (12500)' numbered/titled.slides
awk '/[|] Title$/ && ++n > 1 { $0 = $0 " (" n ")" } 1' new/titled.slides | cmp - numbered/titled.slides

# A crowd of scattered boxes.
awk 'BEGIN {
  print "slide"
  for (box = 0; box < 2000; box++) {
    print "text", box * 37 % 900, box * 53 % 450, "30 12 font 18\n| piece", box
  }
}' > crowd.deck
remodel crowd.deck

# Columns, each under its own heading.
awk 'BEGIN {
  print "size 100000 540\nslide"
  for (at = 0; at < 1000; at++) {
    print "text", at * 100, "120 90 30 font 22\n| piece", at, "heading"
    print "text", at * 100, "170 90 200 font 16\n| piece", at, "text"
  }
}' > columns.deck
remodel columns.deck

# Photos keep captions of two boxes, so no slide is needed for other text.
awk 'BEGIN {
  print "size 100000 540\nslide"
  for (at = 0; at < 1000; at++) {
    print "picture", at * 100, "150 90 90 a.png"
    print "text", at * 100, "245 90 20 font 14\n| piece", at, "name"
    print "text", at * 100, "268 90 20 font 12\n| piece", at, "job"
  }
}' > cards.deck
remodel cards.deck
grep -qxF 'cards.deck: 1 slide became 1000, in new/cards.slides' report

# They keep names in large type too, if those are marked.
awk 'BEGIN {
  print "size 100000 540\nslide"
  for (at = 0; at < 1000; at++) {
    print "picture", at * 100, "150 90 90 a.png"
    print "text", at * 100, "245 90 20 font 18\nas caption of a.png\n| piece", at, "name"
  }
}' > named.deck
remodel named.deck
grep -qxF 'named.deck: 1 slide became 1000, in new/named.slides' report

# Without the marks, each name is reported as parted from its photo.
grep -v '^as caption' named.deck > parted.deck
remodel parted.deck
test "$(grep -c '^    slide 1 (now 1-1125).*were parted$' report)" = 1000

# A table has each of its cells once, four to a row and in order.
awk 'BEGIN {
  print "slide\nread by rows\nlayout Text"
  for (cell = 0; cell < 100000; cell++) {
    print "text", cell % 4 * 200, int(cell / 4) * 30, "190 25 font 18\nas body\n| cell", cell
  }
}' > table.deck
remodel table.deck
grep -qxF 'table.deck: 1 slide became 3125, in new/table.slides' report
grep '| cell' table.deck | cut -c 3- | paste - - - - > expected
grep '| cell' new/table.slides | cut -c 7- | cmp expected -

# In a table with gaps, each cell is in its own column.
awk 'BEGIN {
  print "size 960 1000000\nslide\nread by rows"
  for (row = 0; row < 25000; row++) {
    for (column = 0; column < 4; column++) {
      if (row > 0 && column == row % 3) continue
      print "text", column * 200, row * 30, "190 25 font 18\n| column", column
    }
  }
}' > gaps.deck
remodel gaps.deck
grep '| .*column' new/gaps.slides | cut -c 7- | awk -F '\t' '
  { for (at = 1; at <= NF; at++) if ($at == "column " at - 1) cells++ }
  END { exit cells != 75001 }'

# One entry names all of the cells beside a tall note.
awk 'BEGIN {
  print "size 960 100000\nslide\ntext 800 0 90 15000 font 18\n| piece note"
  for (at = 0; at < 1000; at++) {
    print "text", at % 2 * 200, int(at / 2) * 30, "190 25 font 18\n| piece", at
  }
}' > noted.deck
remodel noted.deck
grep -qF "lines $(seq -s ', ' 5 2 2003) line up in both rows and columns" report

# One entry names all of a timeline's steps.
awk 'BEGIN {
  print "size 100000 540\nslide"
  for (at = 0; at < 1000; at++) {
    print "text", at * 100, 150 + at % 2 * 200, "90 90 font 18\n| piece", at
  }
}' > timeline.deck
remodel timeline.deck
grep -qF "lines $(seq -s ', ' 3 2 2001) are in rows that don't line up" report

# A tall picture comes first, and then the steps beside it in order.
awk 'BEGIN {
  print "size 960 100000\nslide\npicture 0 0 90 50000 step0.png"
  for (at = 0; at < 1000; at++) {
    print "picture", 100 + at % 2 * 100, int(at / 2) * 100, "90 90 step" at + 1 ".png"
  }
}' > steps.deck
remodel steps.deck
seq -f 'step%g.png' 0 1000 > expected
grep -o 'step.*' new/steps.slides | cmp expected -
