#!/bin/sh
# Tries the built program, $PROGRAM, on large pieces and with a full disk.
set -eu

# Checks a piece, saves what's printed in the files out and err, and compares the exit code.
expect_exit() {
  code=0
  "$PROGRAM" "$2" > out 2> err || code=$?
  [ "$code" = "$1" ] || { echo "$2: expected exit code $1, but got $code"; exit 1; }
}

expect_count() {
  found=$(grep -cF -- "$3" "$2" || true)
  [ "$found" = "$1" ] || { echo "expected $1 lines with '$3' in $2, but found $found"; exit 1; }
}

# Prints a meter, and then some text so many times.
piece() {
  echo 'time 2/4 = 1/4 + 1/4'
  awk -v count="$1" -v text="$2" 'BEGIN { for (i = 0; i < count; i++) printf "%s", text }'
}

piece 100000 '1/8. 1/16~ 3:2(1/8 3:2(1/16 1/16 1/16) 1/8) |\n' > many-bars
expect_exit 0 many-bars
expect_count 100000 out ': [1/8. 1/16~] 3:2([1/8 3:2(1/16 1/16 1/16) 1/8])'
expect_count 100000 out 'tie: 1/16~1/8 is one sound of 7/48'

# These are all on one line, which mustn't be printed whole for each of them.
piece 50000 '1/2 1/8 | ' > many-mistakes
expect_exit 1 many-mistakes
expect_count 50000 err 'this note exceeds 2/4 by 1/8'
[ "$(wc -c < err)" -lt 20000000 ]

piece 500001 '1/1000000\n' > one-note-too-many
expect_exit 1 one-note-too-many
expect_count 1 err 'one-note-too-many:500002:1: bar 1 is overfull: this note exceeds 2/4 by 1/1000000'

{ piece 5000 '3:2(1/4 '; echo '1/4 1/4'; piece 5000 ')' | tail -n 1; } > deep-tuplets
expect_exit 0 deep-tuplets

# A name is kept byte for byte, even if it's in Latin-1 or has a right-to-left mark or a tab.
for spelling in 'Faur\351' 'Viola\342\200\217' 'Viola\tII'; do
  name=$(printf "$spelling")
  piece 1 '1/4 1/4. |' > "$name"
  expect_exit 1 "$name"
  [ "$(head -n 1 err)" = "$name:2:5: bar 1 is overfull: this note exceeds 2/4 by 1/8" ] ||
    { printf 'the message changed the name %s\n' "$spelling"; exit 1; }
done

# A reader that leaves early ends the program as it would any other, and never with 0.
{ code=0; "$PROGRAM" many-bars || code=$?; echo "$code" > code; } | head -n 1 > out
[ "$(cat code)" = 141 ] || { echo "expected 141 for a closed pipe, but got $(cat code)"; exit 1; }

if [ -w /dev/full ]; then
  code=0
  "$PROGRAM" deep-tuplets > /dev/full 2> err || code=$?
  [ "$code" = 3 ] || { echo "expected exit code 3 for lost output, but got $code"; exit 1; }

  code=0
  "$PROGRAM" --help > /dev/full 2> err || code=$?
  [ "$code" = 3 ] || { echo "expected exit code 3 for lost help, but got $code"; exit 1; }
fi
