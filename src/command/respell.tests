// Runs the command with --respell.
import server/scenarios { CommandResult, run_command, write_file }
import ../helpers { six_eight, three_four, two_four }
import ../main { with_tool }

fn expect_respelled(piece: Str, respelled: Str) {
  with_tool(() => {
    expect run_command("--respell", input: piece) == CommandResult { stdout: respelled }
    expect run_command("--respell -", input: respelled) == CommandResult { stdout: respelled }
  })
}

test "respelling keeps a piece's comments, spacing and ties" with scenarios {
  piece = """
    # Violin I
    time 4/4 = 1/4 + 1/4 + 1/4 + 1/4
    1/8 1/2 1/4. |  1/4. 1/8 2/4 |   # 5/16 in the score

    1/4 1/2 1/8~ 1/8 | 15/16 1/16 ||

    """

  respelled = """
    # Violin I
    time 4/4 = 1/4 + 1/4 + 1/4 + 1/4
    1/8 1/8~ 1/4~ 1/8 1/8~ 1/4 |  1/4. 1/8 1/2 |   # 5/16 in the score

    1/4 1/2 1/8~ 1/8 | 1/2.~ 1/8. 1/16 ||

    """

  expect_respelled(piece, respelled)
}

test "respelling keeps a byte order mark, and each kind of line break" with scenarios {
  start = "\u{feff}time 2/4 = 1/4 + 1/4\r\n# Fauré 3/8\u{c}"
  expect_respelled(
    "{start}1/8 3/8 |\u{2028}2/4 |\r# 2/4\u{85}\tr5/16 3/16 |\u{b}4/8 # fin",
    "{start}1/8 1/8~ 1/4 |\u{2028}1/2 |\r# 2/4\u{85}\tr1/4 r1/16 1/8. |\u{b}1/2 # fin",
  )
}

test "respelling shows compound and uneven beats" with scenarios {
  piece = """
    time 6/8 = 3/8 + 3/8
    1/2 1/4 | 1/16 5/16 5/16 1/16 |
    time 9/8 = 3/8 + 3/8 + 3/8
    9/8 |
    time 7/8 = 2/8 + 2/8 + 3/8
    3/8 1/2 | 1/4 3/8 1/4 |

    """

  respelled = """
    time 6/8 = 3/8 + 3/8
    1/4.~ 1/8 1/4 | 1/16 1/16~ 1/4 1/4~ 1/16 1/16 |
    time 9/8 = 3/8 + 3/8 + 3/8
    1/2.~ 1/4. |
    time 7/8 = 2/8 + 2/8 + 3/8
    1/4. 1/8~ 1/4. | 1/4 1/4~ 1/8 1/4 |

    """

  expect_respelled(piece, respelled)
}

test "respelling splits rests, unless one fills its bar" with scenarios {
  piece = """
    time 3/4 = 1/4 + 1/4 + 1/4
    r1/4. 1/4. | 1/8 r5/8 | r3/4 |
    time 5/8 = 2/8 + 3/8
    r5/8 | 5/8 |

    """

  respelled = """
    time 3/4 = 1/4 + 1/4 + 1/4
    r1/4 r1/8 1/8~ 1/4 | 1/8 r1/8 r1/2 | r3/4 |
    time 5/8 = 2/8 + 3/8
    r5/8 | 1/4~ 1/4. |

    """

  expect_respelled(piece, respelled)
}

test "respelling lays a pickup and a partial bar against the beats" with scenarios {
  piece = """
    time 3/4 = 1/4 + 1/4 + 1/4
    pickup 1/4.~ | 5/16 7/16 | partial 1/4. |

    """

  respelled = """
    time 3/4 = 1/4 + 1/4 + 1/4
    pickup 1/8~ 1/4~ | 1/4~ 1/16 1/8.~ 1/4 | partial 1/4. |

    """

  expect_respelled(piece, respelled)
}

test "respelling ignores the beats inside a tuplet" with scenarios {
  piece = """
    time 2/4 = 1/4 + 1/4
    3:2(1/4 1/4 1/4) | 3:2(1/16 5/16)~ 3:2(2/16 5:4(r5/16)) |

    """

  respelled = """
    time 2/4 = 1/4 + 1/4
    3:2(1/4 1/4 1/4) | 3:2(1/16 1/4~ 1/16)~ 3:2(1/8 5:4(r1/4 r1/16)) |

    """

  expect_respelled(piece, respelled)
}

test "respelling prints a repeat sign as it is" with scenarios {
  expect_respelled(
    two_four + "1/8 3/8 |  % | %  # 3 times\n| r1/2 |%| 5/16 3/16 |\n",
    two_four + "1/8 1/8~ 1/4 |  % | %  # 3 times\n| r1/2 |%| 1/4~ 1/16 1/8. |\n",
  )
}

test "a piece with mistakes is respelled around them" with scenarios {
  with_tool(() => {
    write_file("Parts/Oboe.rhythm", two_four + "1/8 3/8 | 1/8 3/8 1/8 | 1/12 1/6 2/8 |\n")
    expect run_command("--respell Parts/Oboe.rhythm") == CommandResult {
      exit_code: 1,
      stdout: two_four + "1/8 1/8~ 1/4 | 1/8 3/8 1/8 | 1/12 1/6 1/4 |\n",
      stderr: """
        Parts/Oboe.rhythm:2:19: bar 2 is overfull: this note exceeds 2/4 by 1/8
          1/8 3/8 | 1/8 3/8 1/8 | 1/12 1/6 2/8 |
                            ^^^
        Parts/Oboe.rhythm:2:25: bar 3: this note can't be respelled
          1/8 3/8 | 1/8 3/8 1/8 | 1/12 1/6 2/8 |
                                  ^^^^
        Parts/Oboe.rhythm:2:30: bar 3: this note can't be respelled
          1/8 3/8 | 1/8 3/8 1/8 | 1/12 1/6 2/8 |
                                       ^^^

        """,
    }
  })
}

test "a note is respelled in 16 shapes, but not in 17" with scenarios {
  with_tool(() => {
    expect run_command("--respell", input: "time 57/1 = 57/1\r\n56/1 1/1 | 57/1") == CommandResult {
      exit_code: 1,
      stdout: "time 57/1 = 57/1\r\n{"2/1..~ ".repeat(15)}2/1.. 1/1 | 57/1",
      stderr: """

        <stdin>:2:12: bar 2: this note can't be respelled
          56/1 1/1 | 57/1
                     ^^^^

        """,
    }
  })
}

test "a note that can't be respelled is no mistake without the option" with scenarios {
  with_tool(() => {
    expect run_command("", input: two_four + "1/12 5/12")
      == CommandResult { stdout: "bar 1: 1/12 5/12\n" }
  })
}

test "a piece that can't be parsed isn't respelled" with scenarios {
  with_tool(() => {
    expect run_command("--respell", input: two_four + "1/8 3/8 | 1/4 quarter |\n")
      == CommandResult {
        exit_code: 1,
        stderr: """
          <stdin>:2:15: expected a note such as 1/8, or a rest such as r1/8, but found "quarter"
            1/8 3/8 | 1/4 quarter |
                          ^^^^^^^

          """,
      }
  })
}

test "a repeat that hides a beat is reported, but only when respelling" with scenarios {
  piece = "{three_four}1/4 1/2 |\n{six_eight}% |\n"
  with_tool(() => {
    expect run_command("--respell", input: piece) == CommandResult {
      exit_code: 1,
      stdout: piece,
      stderr: "<stdin>:4:1: bar 2: this repeat hides a beat, so write it out\n  % |\n  ^\n",
    }

    expect run_command("", input: piece)
      == CommandResult { stdout: "bar 1: 1/4 1/2\nbar 2: 1/4 1/2\n" }
  })
}

test "each repeat is judged by the shapes that are printed, not those typed" with scenarios {
  with_tool(() => {
    expect run_command("--respell", input: "{six_eight}1/4 1/2 | % |\n{three_four}% | % |\n")
      == CommandResult {
        exit_code: 1,
        stdout: "{six_eight}1/4 1/8~ 1/4. | % |\n{three_four}% | % |\n",
        stderr: """
          <stdin>:4:1: bar 3: this repeat hides a beat, so write it out
            % | % |
            ^
          <stdin>:4:5: bar 4: this repeat hides a beat, so write it out
            % | % |
                ^

          """,
      }
  })
}

test "a repeat is judged after an overfull one, and a whole bar's rest passes" with scenarios {
  rest = "{two_four}% |\n{six_eight}% | r6/8 |\n{three_four}% |\n"
  with_tool(() => {
    expect run_command("--respell", input: "{three_four}1/4 2/4 |\n{rest}") == CommandResult {
      exit_code: 1,
      stdout: "{three_four}1/4 1/2 |\n{rest}",
      stderr: """
        <stdin>:2:5: bar 2 is overfull: this note exceeds 2/4 by 1/4
          1/4 2/4 |
              ^^^
        <stdin>:6:1: bar 3: this repeat hides a beat, so write it out
          % | r6/8 |
          ^

        """,
    }
  })
}

test "a repeat in a new meter passes if its shapes sit well, or are in a tuplet" with scenarios {
  four_four = "time 4/4 = 1/4 + 1/4 + 1/4 + 1/4\n"
  rest = "time 2/2 = 1/2 + 1/2\n% | 3:2(1/2 1/2 1/2) |\n{four_four}% |\n"
  expect_respelled(
    "{four_four}3/8 1/4 3/8 |\n{rest}",
    "{four_four}1/4. 1/8~ 1/8 1/8~ 1/4 |\n{rest}",
  )
}
