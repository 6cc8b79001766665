# Reviews

## 2027-01-06, at 5c479e8

One small bug, in a column number. No wrong fill, beam, tie or respelling was found, and no panic.

**Tried, on the built program:**
- 6,000 random pieces against a separate model of the rules, with nested tuplets, ties, marks,
  repeats, changes of meter, comments that aren't UTF-8 and several kinds of line break. The
  listings, the messages and their places, and the respellings all agreed, and a second respelling
  changed nothing. A damaged copy of each piece always exited with 0 or 1.
- By hand: `%` beside each kind of token, odd numbers, empty input, UTF-16, and two files joined.
- Links, odd file names, a named pipe, slow input, closed streams, and the program piped into itself.
- A million bars, repeats or notes in one bar, a tie through 600,000 notes, 20,000 dots and a 300 MB
  comment, with and without `--respell`. None took over 6 seconds.

### Bugs

1. **A column is too high after a comment that isn't UTF-8 and ends in a page break.** (Minor.)
   - Input: `printf 'time 2/4 = 1/4 + 1/4\n# Faur\351\f1/4 1/4. |\n' | tmp/main`, which has a
     Latin-1 `é`.
   - Right answer: `<stdin>:2:13:`. NOTES.md says that a comment needn't be UTF-8 and that columns
     count bytes, and `1/4.` starts at the line's 13th byte. With a plain `e`, it does say 13.
   - It said `<stdin>:2:15:`, and is two further off for each such letter. The rest of the message
     is right, and so is the mark under the note.

### For the owner to decide

Each of these follows README.md or NOTES.md, but could hurt a user.

1. **`--respell` doesn't say when a `%` sits badly in a new meter.** This comes back unchanged, with
   exit code 0, though the repeated `1/2` hides the second beat of 6/8. Typed out, that bar becomes
   `1/4 1/8~ 1/4.`. Should such a `%` be reported?

       time 3/4 = 1/4 + 1/4 + 1/4
       1/4 1/2 |
       time 6/8 = 3/8 + 3/8
       % |

2. **A `%` may get other brackets than the bar that it repeats,** against rule 2 of its ticket. Six
   eighths have three beams in 3/4, and two when repeated in 6/8. This is the open question in
   NOTES.md. The program's answer is the one that SPEC.md requires.
3. **An unfinished signature can take a note from its own line.**
   `time 3/4 = 1/4 + 1/4 + 1/4 1/4 1/4 1/4 |` passes, even if four notes were meant. README.md warns
   of it. Should a signature have to end its line?
4. **A note that's missing from a marked bar isn't noticed, even from a tuplet.** In 2/4,
   `pickup 3:2(1/8 1/8) | 1/2 | partial 1/4 | 1/2` passes, with a triplet that lacks a note and a
   short bar that nothing completes.
5. **A comment in another encoding can end early,** if it has the bytes of a Unicode line break.
   In Windows-1251, `В…` is the bytes of U+0085. So `1/2 | # В… 1/2` lists a second bar and passes,
   and a comment that ends in `В…` makes later line numbers one too high.
6. **`--respell FILE > FILE` loses the piece,** since the shell empties it first. README.md warns of
   it, but there's no option to respell a file in place.

## 2027-01-06, second review, at b3d0a16

No new bug was found. The wrong column above is still there, as the code hasn't changed.

**Tried, on the built program, where the first review didn't look:**
- Every run of up to five notes, rests, ties, tuplet marks, bar lines, `%`s, `pickup`s and `time`s
  (66,430 pieces), against a grammar written from the docs. Just the right ones were refused.
- A note or a rest between every two 32nds (24ths, where a beat is 1/6) of 15 meters, in full, pickup
  and partial bars (95,520 bars), against README.md's rules for respelling. All agreed, still passed
  the check, and respelled to themselves.
- 5,000 pieces with long lines, emoji and control codes, half of them damaged. Each message's mark
  was under the character that its line and column name. Those without a `%` gave the same output,
  messages and exit code as ed6992e, from before there were repeat signs.
- Options in each position, names that look like options, `..` after a link, `/dev/stdin`, doubled
  byte order marks, a terminal, non-blocking pipes, a slow reader of the messages, a limit on the
  output's size, and `--respell FILE >> FILE`.
- 1,000 beats in each of 10,000 bars, 5,000 denominators in a bar and 20,000 in a tie, a number of
  200,000 digits, and 200,000 changes of meter. None took over 2 seconds. 50,000 nested tuplets took
  1.6 GB, but no real piece has those.

### For the owner to decide

None of these breaks a written rule, but each could hurt a user.

1. **A bar that's split in two takes two numbers,** so later numbers run ahead of a score that counts
   it once, as is usual at a repeat or a new section. In 2/4, this reports bar 4, which that score
   calls bar 3: `pickup 1/8 | 1/2 | partial 1/4. | pickup 1/8 | 1/4 1/4. |`. NOTES.md says so, but
   README.md doesn't. Should a `pickup` that completes a `partial` share its number?
2. **A misplaced tuplet bracket isn't noticed, even in an unmarked bar.** In 2/4,
   `3:2(1/8 1/8) 3:2(1/8 1/8 1/8 1/8) |` passes, though two triplets were surely meant. It's the same
   gap as the first review's point 4: a tuplet's contents aren't counted.
3. **With `--respell`, the first message can join the piece's last line.** That happens on a terminal
   or with `2>&1`, if the piece doesn't end in a line break, and an editor may then fail to jump to it.
   `printf 'time 2/4 = 1/4 + 1/4\n1/4 1/4. |' | tmp/main --respell` shows
   `1/4 1/4. |<stdin>:2:5: bar 1 is overfull: …`. Each stream is right by itself.
4. **`--respell` sends a comment's control codes to the terminal as they are,** since it keeps every
   byte. A comment in someone else's file can have `ESC [2J`, which clears the screen. The lines
   that messages quote do have such codes replaced.
