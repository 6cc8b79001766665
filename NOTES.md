# Notes

## Open questions about the spec
- **Does a short note that lasts over a beat boundary share a beat with its neighbors?** Here it
  doesn't: a note is only beamed if all of it lies within one beat. Going by where the note starts
  would also be a fair reading, but that beam would cover time on both sides of the boundary.
- **Is one short note by itself a beam group?** Here it isn't, since it's engraved with a flag.
- **Must a tuplet's contents match its number?** Here they needn't. `3:2` is a ratio, so it suits
  a quarter and an eighth as well as three eighths. A note that's missing from a tuplet shows up as
  a short bar.

## Rules that must always hold
1. A bar that I filled correctly always passes, however fine its dots and tuplets are, and one that
   I didn't is always reported, unless it's short and I marked it so.
2. An overfull bar is reported at the very note that first goes past the bar line, with the exact
   excess.
3. A beam never crosses a beat boundary that I declared, even where a tie does.
4. Neighboring notes that share a beat are beamed together if they're written shorter than a
   quarter note, and nothing else is beamed.
5. A dot adds half the value, and each further dot adds half the previous addition.
6. A tuplet scales everything in it, including other tuplets, and nothing outside it.
7. A tie joins two notes into one sound that lasts as long as both, and never joins a rest.
