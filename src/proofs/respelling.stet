// The step from what respelling does with each bar to how the whole piece sits.
part of respelling

proof fn unreported_bars_sit_well(by_bar: [Changes], bars: [Bar]) {
  require by_bar.size == bars.size, are_right(by_bar, bars), piece.repeats_are_exact(bars)
  require every changes in by_bar { changes.problems.size == 0 }
  claim no_beat_is_hidden(by_bar, bars)

  prove every at, bar in bars {
    if bar.repeat_sign is none { by_bar[at].sit_well_in(bar) }
  } by {
    if bar.repeat_sign is none and by_bar[at].spelled is some(spelled) {
      spelling.suiting_shows_the_beats(spelled.spellings, bar)
    }
  }
}
