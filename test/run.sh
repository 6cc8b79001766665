#!/bin/sh
# Tries the built program, $PROGRAM, on large pieces and with a full disk.
set -eu

# Checks a piece, saves what's printed in the files out and err, and compares the exit code. An
# option may follow the piece.
expect_exit() {
  code=0
  "$PROGRAM" ${3-} "$2" > out 2> err || code=$?
  [ "$code" = "$1" ] || { echo "$2: expected exit code $1, but got $code"; exit 1; }
}

expect_count() {
  found=$(grep -cF -- "$3" "$2" || true)
  [ "$found" = "$1" ] || { echo "expected $1 lines with '$3' in $2, but found $found"; exit 1; }
}

# Prints a meter, and then some text so many times.
piece() {
  echo 'time 2/4 = 1/4 + 1/4'
  awk -v count="$1" -v text="$2" 'BEGIN { for (i = 0; i < count; i++) printf "%s", text }'
}

piece 100000 '1/8. 1/16~ 3:2(1/8 3:2(1/16 1/16 1/16) 1/8) |\n' > many-bars
expect_exit 0 many-bars
expect_count 100000 out ': [1/8. 1/16~] 3:2([1/8 3:2(1/16 1/16 1/16) 1/8])'
expect_count 100000 out 'tie: 1/16~1/8 is one sound of 7/48'

# These are all on one line, which mustn't be printed whole for each of them.
piece 50000 '1/2 1/8 | ' > many-mistakes
expect_exit 1 many-mistakes
expect_count 50000 err 'this note exceeds 2/4 by 1/8'
[ "$(wc -c < err)" -lt 20000000 ]

piece 500001 '1/1000000\n' > one-note-too-many
expect_exit 1 one-note-too-many
expect_count 1 err 'one-note-too-many:500002:1: bar 1 is overfull: this note exceeds 2/4 by 1/1000000'

{ piece 5000 '3:2(1/4 '; echo '1/4 1/4'; piece 5000 ')' | tail -n 1; } > deep-tuplets
expect_exit 0 deep-tuplets

piece 100000 '1/8 3/8~ | 3:2(1/16 5/16) r2/8 | # 3/8\n' > to-respell
expect_exit 0 to-respell --respell
piece 100000 '1/8 1/8~ 1/4~ | 3:2(1/16 1/4~ 1/16) r1/4 | # 3/8\n' | cmp - out

piece 25000 '1/12 5/12 | ' > not-to-respell
expect_exit 1 not-to-respell --respell
expect_count 50000 err "this note can't be respelled"
cmp not-to-respell out

expect_exit 0 deep-tuplets --respell
cmp deep-tuplets out

# One sound is tied through 100,000 repeats.
{ piece 1 '1/2~ |'; piece 100000 '%|' | tail -n 1; echo '1/2'; } > many-repeats
expect_exit 0 many-repeats
expect_count 100002 out ': 1/2~'  # The tie's line has one too.
expect_count 1 out 'is one sound of 50001/1, ending in bar 100002'

{ piece 1 '1/12 5/12 |'; piece 100000 '%|' | tail -n 1; } > repeats-to-respell
expect_exit 1 repeats-to-respell --respell
expect_count 2 err "this note can't be respelled"
cmp repeats-to-respell out

{ piece 1 '1/4 1/4 | time 2/4 = 3/8 + 1/8\n'; piece 100000 '%|' | tail -n 1; } > hidden-beats
expect_exit 1 hidden-beats --respell
expect_count 100000 err 'this repeat hides a beat, so write it out'
cmp hidden-beats out

# One note covers 100,000 beats, and then each of 100,000 notes covers one.
awk 'BEGIN {
  printf "time 100000/4 = 1/4"; for (i = 1; i < 100000; i++) printf " + 1/4"
  printf "\n100000/4 |"; for (i = 0; i < 100000; i++) printf " 2/8\n"
}' > many-beats
expect_exit 1 many-beats --respell
expect_count 1 err "many-beats:2:1: bar 1: this note can't be respelled"
expect_count 100001 out ' 1/4'  # The meter's line has one too.

# Respelling keeps a byte order mark, each kind of line break, and comments that aren't UTF-8.
layout='\357\273\277time 2/4 = 2/4\r\n# Faur\351\205 2/4\f%s |\302\205%s |\r#\342\200\v\t%s#\377'
printf "$layout" 2/4 2/4 4/8 > encodings
expect_exit 0 encodings --respell
printf "$layout" 1/2 1/2 1/2 | cmp - out

# A column counts a Latin-1 letter as the one byte that it is.
printf 'time 2/4 = 1/4 + 1/4\n# Faur\351\f1/4 1/4. |\n' > latin-1
expect_exit 1 - < latin-1
expect_count 1 out 'bar 1 (overfull): 1/4 1/4.'
expect_count 1 err '<stdin>:2:13: bar 1 is overfull: this note exceeds 2/4 by 1/8'

# A name is kept byte for byte, even if it's in Latin-1 or has a right-to-left mark or a tab.
for escaped in 'Faur\351' 'Viola\342\200\217' 'Viola\tII'; do
  name=$(printf "$escaped")
  piece 1 '1/4 1/4. |' > "$name"
  expect_exit 1 "$name"
  [ "$(head -n 1 err)" = "$name:2:5: bar 1 is overfull: this note exceeds 2/4 by 1/8" ] ||
    { printf 'the message changed the name %s\n' "$escaped"; exit 1; }
done

# A reader that leaves early ends the program as it would any other, and never with 0.
{ code=0; "$PROGRAM" many-bars || code=$?; echo "$code" > code; } | head -n 1 > out
[ "$(cat code)" = 141 ] || { echo "expected 141 for a closed pipe, but got $(cat code)"; exit 1; }

if [ -w /dev/full ]; then
  code=0
  "$PROGRAM" deep-tuplets > /dev/full 2> err || code=$?
  [ "$code" = 3 ] || { echo "expected exit code 3 for lost output, but got $code"; exit 1; }

  code=0
  "$PROGRAM" --respell deep-tuplets > /dev/full 2> err || code=$?
  [ "$code" = 3 ] || { echo "expected exit code 3 for a lost respelling, but got $code"; exit 1; }

  code=0
  "$PROGRAM" --help > /dev/full 2> err || code=$?
  [ "$code" = 3 ] || { echo "expected exit code 3 for lost help, but got $code"; exit 1; }
fi
