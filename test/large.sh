#!/bin/sh
# Runs many decks, a very long list and table, and very crowded slides through the built program, $PROGRAM.
set -eu

cat > layouts <<'END'
layout Text
  title heading 40 30 880 70 lines 2 width 45
  body text 40 120 880 360 lines 8 width 70
layout Picture
  title heading 40 30 880 70 lines 2 width 45
  picture picture 40 120 880 320
  caption caption 40 450 880 40 lines 2 width 110
END

mkdir old
awk 'BEGIN {
  for (deck = 0; deck < 200; deck++) {
    file = "old/" deck ".deck"
    for (slide = 0; slide < 50; slide++) {
      print "slide\ntext 40 30 880 60 font 32\n| Title\ntext 40 120 400 360 font 18" > file
      for (item = 0; item < 10; item++) print "| - piece", deck, slide, item > file
      print "picture 500 120 400 300 a.png\ntext 500 425 400 20 font 11" > file
      print "| piece", deck, slide, "caption\nnotes\n| piece", deck, slide, "note" > file
    }
    close(file)
  }

  print "slide\ntext 40 120 880 360 font 18" > "old/list.deck"
  for (item = 0; item < 100000; item++) print "| - piece", item > "old/list.deck"

  print "slide" > "old/crowd.deck"
  for (box = 0; box < 2000; box++) {
    print "text", box * 37 % 900, box * 53 % 450, "30 12 font 18\n| piece", box > "old/crowd.deck"
  }

  print "size 100000 540\nslide" > "old/columns.deck"
  print "size 100000 540\nslide" > "old/cards.deck"
  for (at = 0; at < 1000; at++) {
    print "text", at * 100, "120 90 30 font 22\n| piece", at, "heading" > "old/columns.deck"
    print "text", at * 100, "170 90 200 font 16\n| piece", at, "text" > "old/columns.deck"
    print "picture", at * 100, "150 90 90 a.png" > "old/cards.deck"
    print "text", at * 100, "245 90 20 font 14\n| piece", at, "name" > "old/cards.deck"
    print "text", at * 100, "268 90 20 font 12\n| piece", at, "job" > "old/cards.deck"
  }

  print "slide\nread by rows\nlayout Text" > "old/table.deck"
  for (cell = 0; cell < 100000; cell++) {
    print "text", cell % 4 * 200, int(cell / 4) * 30, "190 25 font 18\nas body" > "old/table.deck"
    print "| cell", cell > "old/table.deck"
  }

  print "size 960 1000000\nslide\nread by rows" > "old/gaps.deck"
  for (row = 0; row < 25000; row++) {
    for (column = 0; column < 4; column++) {
      if (row > 0 && column == row % 3) continue
      print "text", column * 200, row * 30, "190 25 font 18\n| column", column > "old/gaps.deck"
    }
  }

  print "size 960 100000\nslide\ntext 800 0 90 15000 font 18\n| piece note" > "old/noted.deck"
  print "size 100000 540\nslide" > "old/timeline.deck"
  print "size 960 100000\nslide\npicture 0 0 90 50000 step0.png" > "old/steps.deck"
  for (at = 0; at < 1000; at++) {
    print "text", at % 2 * 200, int(at / 2) * 30, "190 25 font 18\n| piece", at > "old/noted.deck"
    print "text", at * 100, 150 + at % 2 * 200, "90 90 font 18\n| piece", at > "old/timeline.deck"
    print "picture", 100 + at % 2 * 100, int(at / 2) * 100, "90 90 step" at + 1 ".png" > "old/steps.deck"
  }

  print "size 100000 540\nslide" > "old/named.deck"
  print "size 100000 540\nslide" > "old/parted.deck"
  for (at = 0; at < 1000; at++) {
    card = "picture " at * 100 " 150 90 90 a.png\ntext " at * 100 " 245 90 20 font 18"
    print card "\nas caption of a.png\n| piece", at, "name" > "old/named.deck"
    print card "\n| piece", at, "name" > "old/parted.deck"
  }
}'

"$PROGRAM" layouts old/*.deck --out new > report
grep -qxF 'old/list.deck: 1 slide became 12500, in new/list.slides' report
grep -qxF 'old/cards.deck: 1 slide became 1000, in new/cards.slides' report
grep -qxF 'old/table.deck: 1 slide became 3125, in new/table.slides' report
grep -qxF 'old/named.deck: 1 slide became 1000, in new/named.slides' report
test "$(grep -c '^    slide 1 (now 1-1125).*were parted$' report)" = 1000

# The table has each of its cells once, four to a row and in order.
grep '| cell' old/table.deck | cut -c 3- | paste - - - - > expected
grep '| cell' new/table.slides | cut -c 7- | cmp expected -

# So has the one with gaps, and each of its cells is in its own column.
grep '| .*column' new/gaps.slides | cut -c 7- | awk -F '\t' '
  { for (at = 1; at <= NF; at++) if ($at == "column " at - 1) cells++ }
  END { exit cells != 75001 }'

# One entry names all of the cells beside the note, and one all of the timeline's steps.
grep -qF "lines $(seq -s ', ' 5 2 2003) line up in both rows and columns" report
grep -qF "lines $(seq -s ', ' 3 2 2001) are in rows that don't line up" report

# The tall picture comes first, and then the steps in order.
seq -f 'step%g.png' 0 1000 > expected
grep -o 'step.*' new/steps.slides | cmp expected -

# The new decks have just the pieces that the old ones had.
cat old/* | grep piece | sort > expected
cat new/* | grep piece | sed 's/^ *//' | sort > found
cmp expected found

# Under a title, each of the long list's continuations gets its number, and nothing else changes.
{ cat old/list.deck; printf 'text 40 30 880 60 font 32\n| Title\n'; } > titled.deck
"$PROGRAM" layouts titled.deck --out plain > report
"$PROGRAM" layouts titled.deck --out numbered --continued '({n})' > report
grep -qxF '    | Title (12500)' numbered/titled.slides
awk '/[|] Title$/ && ++n > 1 { $0 = $0 " (" n ")" } 1' plain/titled.slides | cmp - numbered/titled.slides
