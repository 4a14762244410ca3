#!/bin/sh
# Tests the built program, $PROGRAM, on a real disk. It runs in an empty folder.
set -eu

# Runs a command, saves what it prints in the files out and err, and checks its exit code.
expect_exit() {
  expected_code=$1
  shift
  code=0
  "$@" > out 2> err || code=$?
  if [ "$code" != "$expected_code" ]; then
    echo "$*: expected exit code $expected_code, but got $code: $(cat err)"
    exit 1
  fi
}

printf 'layout Plain\nbody b 0 0 960 540 lines 2 width 9\n' > plain
printf 'slide\ntext 40 200 400 100 font 18\n| Hello\n' > a.deck
cp a.deck original
expect_exit 0 "$PROGRAM" plain a.deck --out new/decks
grep -qxF '    | Hello' new/decks/a.slides

# A link in the output folder can't lead a write to an input.
ln -s a.deck a.slides
expect_exit 2 "$PROGRAM" plain a.deck --out .
cmp a.deck original

# A folder in the way is a failed write.
mkdir -p blocked/a.slides
expect_exit 3 "$PROGRAM" plain a.deck --out blocked

# The deck that wasn't written is named, even if the report can't be written either.
without_stdout() { "$@" >&-; }
cp a.deck b.deck
expect_exit 3 without_stdout "$PROGRAM" plain b.deck a.deck --out blocked
grep -qF blocked/a.slides err

# Bytes that aren't UTF-8 can't go in a title.
expect_exit 2 "$PROGRAM" plain a.deck --out unmade --continued "$(printf 'a\377')"
grep -qF -- --continued err
test ! -e unmade

expect_exit 0 "$PROGRAM" --help
grep -q usage out
grep -qF -- '--continued TEXT' out
