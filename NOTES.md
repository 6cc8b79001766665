# Notes

## Open questions about the spec
None.

## Rules that must always hold
1. A bar that I filled correctly always passes, however fine its dots and tuplets are, and one that
   I didn't is always reported, unless it's short and I marked it so.
2. An overfull bar is reported at the very note that first goes past the bar line, with the exact
   excess.
3. A beam never crosses a beat boundary that I declared, even where a tie does.
4. Neighboring notes that share a beat are beamed together if they're written shorter than a
   quarter note, and nothing else is beamed.
5. A dot adds half the value, and each further dot adds half the previous addition.
6. A tuplet scales everything in it, including other tuplets, and nothing outside it.
7. A tie joins two notes into one sound that lasts as long as both, and never joins a rest.
8. A time signature never takes anything from a later line.
9. A message names my file exactly as I gave it, apart from a control code other than a tab, which
   is shown as U+FFFD.
10. Respelling never changes the music: every sound starts and ends just when it did, and every bar
    is as full as it was.
11. Outside tuplets, each note or rest that respelling writes is a shape that sits well, unless its
    rules say to leave it unchanged. If nothing is reported, every note and rest outside a tuplet
    sits well wherever the printed piece plays it, also in a `%`.
12. Respelling its own output changes nothing.
13. A `%` has just the notes and rests of the bar before it, each lasting just as long.
14. A `pickup` that completes the `partial` before it shares its number, and every other bar after
    the first takes the next number.
15. A column counts my file's own bytes, whatever its comments hold.

## Other rules

### Mistakes and messages
- A mistake of syntax, including a bad tie, beats that don't add up or a piece with no bars, stops
  the check. Only the first is reported, and no bars are listed. Wrongly filled bars are all
  reported.
- The excess is that of the blamed note or rest alone. The message counts those that follow it.
- A short bar is reported at its last note.
- A faulty bar is still beamed, from its first beat. Notes past the bar line aren't beamed.
- If the listing or the respelled piece can't be written, only that is reported, and not the piece's
  mistakes. If it's the mistakes that can't be written, the exit code is still 1.
- If the file can't be read, the message has no place to jump to, and is the system's own. It has
  the name in quotes, escapes a quote, a backslash or what isn't printable, and cuts a very long
  name.

### Lines and characters
- A line break may be LF, CR LF, CR or a vertical tab, as well as the three that README.md names. A
  page break (form feed) ends a comment too, but not a signature, and isn't counted in line numbers.
  A byte order mark that opens the file isn't counted in columns.
- Outside a comment, a control character or any that isn't ASCII is a mistake, apart from tabs, line
  and page breaks, and a byte order mark that opens the file. It's reported by its code, ahead of
  any other mistake. That includes a no-break space. A byte that isn't UTF-8 is shown as U+FFFD.

### Time signatures
- A signature whose line ends right after `time`, the bar's length, `=` or a `+` is reported just
  past that word or sign, with what was expected and "but the line ends here". If only spaces and
  comments are left in the piece, that's "but the piece ends here".
- A `+` on a later line is no part of a signature, which is judged by the beats on its own line.
- A `time` that no bar follows is allowed, and has no effect.

### Bars and notes
- A `pickup` or `partial` bar may come anywhere, since repeats and new sections need them. It may be
  full, but not overfull or empty. They needn't add up to a bar between them. `time` comes before
  the mark.
- Bar lines with nothing between them count as one, so a silent bar needs a rest.
- A length is any fraction above zero, even one such as 1/5 that has no note shape. Rests, beats and
  the bar's length may be dotted too.
- A tuplet is a ratio, and its contents aren't counted, so `pickup 3:2(1/8 1/8)` passes.
- A tie may be written on either side of a tuplet's `)`, and comes before the bar line that it
  crosses.
- A tie that joins a rest or ends the piece is reported at the rest or the tie that was typed, even
  if a `%` brings that about, as in `r1/4 1/4~ | % | 1/2` or `1/2~ | %`.
- A `%` needs no spaces around it, so `%%` is two signs and `1/4%` is a note and a sign.
- Anything that follows a `%` in its bar makes it not alone, even `time` or an unknown word. A `%`
  that isn't alone is reported as that, even if it has no bar before it either. A mistake ahead of
  it in its bar is reported first, except that `~ %` is a sign that isn't alone.

### Respelling
- A note that can't be respelled and a `%` that hides a beat are only mistakes with `--respell`.
  Their bars still pass the check.
- The limit of 16 shapes is for all of a note's parts together. Tied notes have 16 each.
- Where a short pickup starts or a short partial bar stops is only a boundary if a beat begins
  there.
- Any tuplet makes respelling ignore the beats, even one such as `1:1` that changes no length.
- A rest that's all of a short pickup or partial bar doesn't fill a whole bar, so it's respelled.
  One that fills a whole bar from inside a tuplet, such as `5:4(r5/8)` in 2/4, stays as written.
- A `%` that's overfull or short affects no other bar. The typed bar is still respelled if it
  passes, and each later `%` of the run is still judged by it.
