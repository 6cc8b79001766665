// These tests run the real main on a simulated machine.
import shlex
import server/scenarios { CommandResult, run_command, write_file }
import ./helpers { six_eight, three_four, two_four }

fn with_tool(scene: fn()) { scenarios.run(main, autostart: false, scene) }

test "a correct piece is listed, from standard input" with scenarios {
  with_tool(() => {
    expect run_command(each("", "-"), input: two_four + "1/4 r1/4 | 1/2 |")
      == CommandResult { stdout: "bar 1: 1/4 r1/4\nbar 2: 1/2\n" }
  })
}

test "a mistake in a file is reported with the file's name" with scenarios {
  with_tool(() => {
    write_file("long", two_four + "1/4 1/2")
    expect run_command("long") == CommandResult {
      exit_code: 1,
      stdout: "bar 1 (overfull): 1/4 1/2\n",
      stderr: """
        long:2:5: bar 1 is overfull: this note exceeds 2/4 by 1/4
          1/4 1/2
              ^^^

        """,
    }
  })
}

// Checks a file that has an overfull bar, and returns the name that the message gives it.
fn name_in_message(name: Str) -> Text {
  result = run_command(shlex.join(["--", name]))
  expect result.exit_code == 1 and result.stdout == "bar 1 (overfull): 1/4 1/4.\n"

  rest = ":2:5: bar 1 is overfull: this note exceeds 2/4 by 1/8\n  1/4 1/4. |\n      ^^^^\n"
  expect result.stderr.ends_with(rest)
  result.stderr.trim_suffix(rest)
}

test "a message names the file exactly as it was given" with scenarios {
  part = two_four + "1/4 1/4. |\n"
  with_tool(() => {
    write_file("Parts/Viola II.Rhythm", part)
    write_file(" Faure\u{301}: \"É\\2\" ", part)
    name =
      each("Parts/Viola II.Rhythm", "./Parts//../Parts/Viola II.Rhythm", " Faure\u{301}: \"É\\2\" ")

    expect name_in_message(name) == name
  })
}

test "every faulty bar is reported, and doesn't upset the next" with scenarios {
  with_tool(() => {
    expect run_command("", input: two_four + "1/4 r3/8 1/4 | 1/2 |\n1/4 1/8 |") == CommandResult {
      exit_code: 1,
      stdout: "bar 1 (overfull): 1/4 r3/8 1/4\nbar 2: 1/2\nbar 3 (short): 1/4 1/8\n",
      stderr: """
        <stdin>:2:5: bar 1 is overfull: this rest exceeds 2/4 by 1/8, with 1 more to come
          1/4 r3/8 1/4 | 1/2 |
              ^^^^
        <stdin>:3:5: bar 3 is 1/8 short of 2/4
          1/4 1/8 |
              ^^^

        """,
    }
  })
}

test "a piece that can't be parsed isn't listed" with scenarios {
  with_tool(() => {
    expect run_command("", input: two_four + "1/2 | 4") == CommandResult {
      exit_code: 1,
      stderr: """
        <stdin>:2:7: expected a note such as 1/8, or a rest such as r1/8, but found "4"
          1/2 | 4
                ^

        """,
    }
  })
}

test "a bar after a comment is checked, when a line separator ends the comment" with scenarios {
  with_tool(() => {
    expect run_command("", input: two_four + "1/2 | # verse\u{2028}1/2 1/8 |") == CommandResult {
      exit_code: 1,
      stdout: "bar 1: 1/2\nbar 2 (overfull): 1/2 1/8\n",
      stderr: """
        <stdin>:3:5: bar 2 is overfull: this note exceeds 2/4 by 1/8
          1/2 1/8 |
              ^^^

        """,
    }
  })
}

test "a no-break space is named, since it looks like any other" with scenarios {
  with_tool(() => {
    expect run_command("", input: two_four + "1/4\u{a0}1/4 |") == CommandResult {
      exit_code: 1,
      stderr: """
        <stdin>:2:4: only a comment may have this character (U+00A0)
          1/4\u{a0}1/4 |
             ^

        """,
    }
  })
}

// U+10FE9B is how a file's name would hold the byte 0x9B, which is a control code too.
test "a piece's control codes don't reach standard error" with scenarios {
  with_tool(() => {
    result = run_command("", input: two_four + "1/1 # \u{1b}[31m\u{202e}\u{10fe9b}")
    expect result.stderr.lines()[1] == "  1/1 # \u{fffd}[31m\u{fffd}\u{fffd}"
  })
}

test "an unfinished time signature doesn't take a note from the next line" with scenarios {
  with_tool(() => {
    expect run_command("", input: "time 3/4 = 1/4 + 1/4 +\n1/4 1/4 1/4 1/4 |\n") == CommandResult {
      exit_code: 1,
      stderr: """
        <stdin>:1:23: expected the length of a beat, such as 1/4, but the line ends here
          time 3/4 = 1/4 + 1/4 +
                                ^

        """,
    }
  })
}

test "no bars are listed if any signature is wrapped or unfinished" with scenarios {
  (input, start) = each(
    (
      "time 2/4 = 1/4 + 1/4\r\n1/4 1/4 |\r\ntime 3/4 =  # one in a bar\r\n\r\n1/2. 1/2. |\r\n",
      "3:11: expected the length of a beat, such as 1/4, but the line ends here",
    ),
    (
      "time\n2/4 = 1/4 + 1/4\n1/4 1/4 |\n",
      "1:5: expected the length of a bar, such as 3/4, but the line ends here",
    ),
    (
      "time 3/4 = 1/4 + 1/4 +\n# to be finished\n",
      "1:23: expected the length of a beat, such as 1/4, but the piece ends here",
    ),
  )

  with_tool(() => {
    result = run_command("", input: input)
    expect result.exit_code == 1 and result.stdout == ""
    expect result.stderr.starts_with("<stdin>:{start}\n")
  })
}

test "notes may follow a signature on its line, and run on over several" with scenarios {
  piece = """
    time 2/4 = 1/4 + 1/4 1/8 1/8
    3:2(1/8
    1/8 1/8) | time 3/8 = 3/8 # quicker
    1/8 1/8 1/8 |

    """

  with_tool(() => {
    expect run_command("", input: piece)
      == CommandResult { stdout: "bar 1: [1/8 1/8] 3:2([1/8 1/8 1/8])\nbar 2: [1/8 1/8 1/8]\n" }
  })
}

test "an empty piece doesn't pass" with scenarios {
  with_tool(() => {
    result = run_command("", input: each("", "\n", "# nothing yet"))
    expect result.exit_code == 1
    expect result.stderr.starts_with("<stdin>:1:1: expected a time signature")
  })
}

test "a request for help exits with 0, and checks nothing" with scenarios {
  with_tool(() => {
    write_file("long", two_four + "1/4 1/2")
    result = run_command("--help long")
    expect result.exit_code == 0 and result.stderr == ""
    expect result.stdout.starts_with("usage: rhythm [options] [FILE]\n")
    expect result.stdout.contains("\n  --respell  in place of the beam groups, print the piece")
  })
}

test "a missing file or an unknown option exits with 2" with scenarios {
  with_tool(() => {
    expect run_command("x")
      == CommandResult { exit_code: 2, stderr: "rhythm: \"x\": no such file or folder\n" }
    expect run_command("--fast").exit_code == 2
  })
}

fn expect_respelled(piece: Str, respelled: Str) {
  with_tool(() => {
    expect run_command("--respell", input: piece) == CommandResult { stdout: respelled }
    expect run_command("--respell -", input: respelled) == CommandResult { stdout: respelled }
  })
}

test "respelling keeps a piece's comments, spacing and ties" with scenarios {
  piece = """
    # Violin I
    time 4/4 = 1/4 + 1/4 + 1/4 + 1/4
    1/8 1/2 1/4. |  1/4. 1/8 2/4 |   # 5/16 in the score

    1/4 1/2 1/8~ 1/8 | 15/16 1/16 ||

    """

  respelled = """
    # Violin I
    time 4/4 = 1/4 + 1/4 + 1/4 + 1/4
    1/8 1/8~ 1/4~ 1/8 1/8~ 1/4 |  1/4. 1/8 1/2 |   # 5/16 in the score

    1/4 1/2 1/8~ 1/8 | 1/2.~ 1/8. 1/16 ||

    """

  expect_respelled(piece, respelled)
}

test "respelling shows compound and uneven beats" with scenarios {
  piece = """
    time 6/8 = 3/8 + 3/8
    1/2 1/4 | 1/16 5/16 5/16 1/16 |
    time 9/8 = 3/8 + 3/8 + 3/8
    9/8 |
    time 7/8 = 2/8 + 2/8 + 3/8
    3/8 1/2 | 1/4 3/8 1/4 |

    """

  respelled = """
    time 6/8 = 3/8 + 3/8
    1/4.~ 1/8 1/4 | 1/16 1/16~ 1/4 1/4~ 1/16 1/16 |
    time 9/8 = 3/8 + 3/8 + 3/8
    1/2.~ 1/4. |
    time 7/8 = 2/8 + 2/8 + 3/8
    1/4. 1/8~ 1/4. | 1/4 1/4~ 1/8 1/4 |

    """

  expect_respelled(piece, respelled)
}

test "respelling splits rests, unless one fills its bar" with scenarios {
  piece = """
    time 3/4 = 1/4 + 1/4 + 1/4
    r1/4. 1/4. | 1/8 r5/8 | r3/4 |
    time 5/8 = 2/8 + 3/8
    r5/8 | 5/8 |

    """

  respelled = """
    time 3/4 = 1/4 + 1/4 + 1/4
    r1/4 r1/8 1/8~ 1/4 | 1/8 r1/8 r1/2 | r3/4 |
    time 5/8 = 2/8 + 3/8
    r5/8 | 1/4~ 1/4. |

    """

  expect_respelled(piece, respelled)
}

test "respelling lays a pickup and a partial bar against the beats" with scenarios {
  piece = """
    time 3/4 = 1/4 + 1/4 + 1/4
    pickup 1/4.~ | 5/16 7/16 | partial 1/4. |

    """

  respelled = """
    time 3/4 = 1/4 + 1/4 + 1/4
    pickup 1/8~ 1/4~ | 1/4~ 1/16 1/8.~ 1/4 | partial 1/4. |

    """

  expect_respelled(piece, respelled)
}

test "respelling ignores the beats inside a tuplet" with scenarios {
  piece = """
    time 2/4 = 1/4 + 1/4
    3:2(1/4 1/4 1/4) | 3:2(1/16 5/16)~ 3:2(2/16 5:4(r5/16)) |

    """

  respelled = """
    time 2/4 = 1/4 + 1/4
    3:2(1/4 1/4 1/4) | 3:2(1/16 1/4~ 1/16)~ 3:2(1/8 5:4(r1/4 r1/16)) |

    """

  expect_respelled(piece, respelled)
}

test "a piece with mistakes is respelled around them" with scenarios {
  with_tool(() => {
    write_file("Parts/Oboe.rhythm", two_four + "1/8 3/8 | 1/8 3/8 1/8 | 1/12 1/6 2/8 |\n")
    expect run_command("--respell Parts/Oboe.rhythm") == CommandResult {
      exit_code: 1,
      stdout: two_four + "1/8 1/8~ 1/4 | 1/8 3/8 1/8 | 1/12 1/6 1/4 |\n",
      stderr: """
        Parts/Oboe.rhythm:2:19: bar 2 is overfull: this note exceeds 2/4 by 1/8
          1/8 3/8 | 1/8 3/8 1/8 | 1/12 1/6 2/8 |
                            ^^^
        Parts/Oboe.rhythm:2:25: bar 3: this note can't be respelled
          1/8 3/8 | 1/8 3/8 1/8 | 1/12 1/6 2/8 |
                                  ^^^^
        Parts/Oboe.rhythm:2:30: bar 3: this note can't be respelled
          1/8 3/8 | 1/8 3/8 1/8 | 1/12 1/6 2/8 |
                                       ^^^

        """,
    }
  })
}

test "a note is respelled in 16 shapes, but not in 17" with scenarios {
  with_tool(() => {
    expect run_command("--respell", input: "time 57/1 = 57/1\r\n56/1 1/1 | 57/1") == CommandResult {
      exit_code: 1,
      stdout: "time 57/1 = 57/1\r\n{"2/1..~ ".repeat(15)}2/1.. 1/1 | 57/1",
      stderr: """

        <stdin>:2:12: bar 2: this note can't be respelled
          56/1 1/1 | 57/1
                     ^^^^

        """,
    }
  })
}

test "a piece that can't be parsed isn't respelled" with scenarios {
  with_tool(() => {
    expect run_command("--respell", input: two_four + "1/8 3/8 | 1/4 quarter |\n")
      == CommandResult {
        exit_code: 1,
        stderr: """
          <stdin>:2:15: expected a note such as 1/8, or a rest such as r1/8, but found "quarter"
            1/8 3/8 | 1/4 quarter |
                          ^^^^^^^

          """,
      }
  })
}

test "a note that can't be respelled is no mistake without the option" with scenarios {
  with_tool(() => {
    expect run_command("", input: two_four + "1/12 5/12")
      == CommandResult { stdout: "bar 1: 1/12 5/12\n" }
  })
}

test "a repeat sign is listed as the bar before it" with scenarios {
  piece = """
    time 4/4 = 1/4 + 1/4 + 1/4 + 1/4
    1/8 1/16 1/16 r1/8 1/8 1/8. 1/16 1/4 | % |
    % |  # last time
    1/2 r1/2 |%

    """

  with_tool(() => {
    write_file("drums.rhythm", piece)
    expect run_command("drums.rhythm") == CommandResult {
      stdout: """
        bar 1: [1/8 1/16 1/16] r1/8 1/8 [1/8. 1/16] 1/4
        bar 2: [1/8 1/16 1/16] r1/8 1/8 [1/8. 1/16] 1/4
        bar 3: [1/8 1/16 1/16] r1/8 1/8 [1/8. 1/16] 1/4
        bar 4: 1/2 r1/2
        bar 5: 1/2 r1/2

        """,
    }
  })
}

test "a repeat has its bar's dots, tuplets and ties" with scenarios {
  piece = """
    time 6/8 = 3/8 + 3/8
    pickup 1/8~ | 1/8. 1/16 1/8~ 1/8 3:2(1/16 1/16 1/16) 1/8 | % | 1/2. |

    """

  with_tool(() => {
    expect run_command("", input: piece) == CommandResult {
      stdout: """
        bar 0 (pickup): 1/8~
          tie: 1/8~1/8. is one sound of 5/16, ending in bar 1
        bar 1: [1/8. 1/16 1/8~] [1/8 3:2(1/16 1/16 1/16) 1/8]
          tie: 1/8~1/8 is one sound of 1/4
        bar 2: [1/8. 1/16 1/8~] [1/8 3:2(1/16 1/16 1/16) 1/8]
          tie: 1/8~1/8 is one sound of 1/4
        bar 3: 1/2.

        """,
    }
  })
}

test "a tie on a bar's last note is repeated" with scenarios {
  with_tool(() => {
    expect run_command("", input: two_four + "1/2~ | % | % | 1/4 r1/4 |\n") == CommandResult {
      stdout: """
        bar 1: 1/2~
          tie: 1/2~1/2~1/2~1/4 is one sound of 7/4, ending in bar 4
        bar 2: 1/2~
        bar 3: 1/2~
        bar 4: 1/4 r1/4

        """,
    }
  })
}

test "an overfull repeat is reported under its own number, at the typed note" with scenarios {
  with_tool(() => {
    write_file("a.rhythm", two_four + "1/8 1/8 1/4. |\n% | 1/2 |\n")
    expect run_command("a.rhythm") == CommandResult {
      exit_code: 1,
      stdout: "bar 1 (overfull): [1/8 1/8] 1/4.\nbar 2 (overfull): [1/8 1/8] 1/4.\nbar 3: 1/2\n",
      stderr: """
        a.rhythm:2:9: bar 1 is overfull: this note exceeds 2/4 by 1/8
          1/8 1/8 1/4. |
                  ^^^^
        a.rhythm:2:9: bar 2 is overfull: this note exceeds 2/4 by 1/8
          1/8 1/8 1/4. |
                  ^^^^

        """,
    }
  })
}

test "a pickup's mark isn't repeated" with scenarios {
  with_tool(() => {
    expect run_command("", input: two_four + "pickup 1/4 | % | 1/2 |\n") == CommandResult {
      exit_code: 1,
      stdout: "bar 0 (pickup): 1/4\nbar 1 (short): 1/4\nbar 2: 1/2\n",
      stderr: """
        <stdin>:2:8: bar 1 is 1/4 short of 2/4
          pickup 1/4 | % | 1/2 |
                 ^^^

        """,
    }
  })
}

test "a misplaced repeat sign is a mistake of syntax" with scenarios {
  (music, column, message) = each(
    ("| % | 1/2 |", 3, "there's no bar to repeat"),
    ("1/4 1/4 | % 1/4 |", 11, "a repeat sign has to be alone in its bar"),
  )

  with_tool(() => {
    expect run_command(each("", "--respell"), input: "{two_four}{music}\n") == CommandResult {
      exit_code: 1,
      stderr: "<stdin>:2:{column}: {message}\n  {music}\n  {" ".repeat(column - 1)}^\n",
    }
  })
}

test "respelling prints a repeat sign as it is" with scenarios {
  expect_respelled(
    two_four + "1/8 3/8 |  % | %  # 3 times\n| r1/2 |%| 5/16 3/16 |\n",
    two_four + "1/8 1/8~ 1/4 |  % | %  # 3 times\n| r1/2 |%| 1/4~ 1/16 1/8. |\n",
  )
}

test "a split bar counts once, in the listing and in messages" with scenarios {
  music = "pickup 1/8 | 1/2 | partial 1/4. | pickup 1/8 | 1/4 1/4. |\n"
  stderr = "<stdin>:2:52: bar 3 is overfull: this note exceeds 2/4 by 1/8\n"
    + "  {music}  {" ".repeat(51)}^^^^\n"
  with_tool(() => {
    expect run_command("", input: two_four + music) == CommandResult {
      exit_code: 1,
      stdout: """
        bar 0 (pickup): 1/8
        bar 1: 1/2
        bar 2 (partial): 1/4.
        bar 2 (pickup): 1/8
        bar 3 (overfull): 1/4 1/4.

        """,
      stderr,
    }

    expect run_command("--respell", input: two_four + music)
      == CommandResult { exit_code: 1, stdout: two_four + music, stderr }
  })
}

test "each half of a split bar has its own beams and tied sounds" with scenarios {
  piece = """
    time 3/4 = 1/4 + 1/4 + 1/4
    partial 1/2~ |
    time 6/8 = 3/8 + 3/8
    pickup 1/8 1/8~ | 1/2. | % |

    """

  with_tool(() => {
    expect run_command("", input: piece) == CommandResult {
      stdout: """
        bar 1 (partial): 1/2~
          tie: 1/2~1/8 is one sound of 5/8
        bar 1 (pickup): [1/8 1/8~]
          tie: 1/8~1/2. is one sound of 7/8, ending in bar 2
        bar 2: 1/2.
        bar 3: 1/2.

        """,
    }
  })
}

test "a pickup that doesn't complete a partial bar takes the next number" with scenarios {
  piece = """
    time 2/4 = 1/4 + 1/4
    partial 1/4 | pickup 1/8 | partial 1/4. | pickup 1/4 | partial 1/4 |
    time 3/4 = 1/4 + 1/4 + 1/4
    pickup 1/2 | 1/2. |

    """

  with_tool(() => {
    expect run_command("", input: piece) == CommandResult {
      stdout: """
        bar 1 (partial): 1/4
        bar 2 (pickup): 1/8
        bar 3 (partial): 1/4.
        bar 4 (pickup): 1/4
        bar 5 (partial): 1/4
        bar 6 (pickup): 1/2
        bar 7: 1/2.

        """,
    }
  })
}

test "a column counts a comment's own bytes, and the mark stays under its word" with scenarios {
  // The first is a Latin-1 "é". Each is quoted as U+FFFD.
  (letter, column) = each((concat([[0xe9]]), 13), (concat(["\u{fffd}"]), 15))
  (word, message) = each(
    ("1/4.", "bar 1 is overfull: this note exceeds 2/4 by 1/8"),
    ("time", "\"time\" can only come at the start of a bar"),
  )

  with_tool(() => {
    write_file("piece", concat([two_four, "# Faur", letter, "\u{c}1/4 {word} |\n"]))
    result = run_command(each("piece", "--respell piece"))
    expect result.exit_code == 1
    expect result.stderr == """
      piece:2:{column}: {message}
        # Faur\u{fffd}\u{fffd}1/4 {word} |
                    ^^^^

      """
  })
}

test "a message starts its own line, after a piece that doesn't end in a line feed" with scenarios {
  (ending, gap) =
    each(("", "\n"), ("\r", "\n"), ("\u{2028}", "\n"), ("\n# fine", "\n"), ("\n", ""), ("\r\n", ""))
  wrong = "{two_four}1/4 1/4. |{ending}"
  right = "{two_four}1/4 1/4 |{ending}"
  message =
    "<stdin>:2:5: bar 1 is overfull: this note exceeds 2/4 by 1/8\n  1/4 1/4. |\n      ^^^^\n"
  with_tool(() => {
    expect run_command("--respell", input: wrong)
      == CommandResult { exit_code: 1, stdout: wrong, stderr: gap + message }
    expect run_command("", input: wrong).stderr == message
    expect run_command("--respell", input: right) == CommandResult { stdout: right }
  })
}

test "only the first message gets a line feed, and only if a piece was printed" with scenarios {
  with_tool(() => {
    lines = run_command("--respell", input: two_four + "1/4 | 1/4").stderr
      .lines()
      .map(line => line.is_empty())
    expect lines == [true, false, false, false, false, false, false]
    expect run_command("--respell", input: two_four + "1/2 | 4").stderr.starts_with("<stdin>:2:7: ")
  })
}

test "a repeat that hides a beat is reported, but only when respelling" with scenarios {
  piece = "{three_four}1/4 1/2 |\n{six_eight}% |\n"
  with_tool(() => {
    expect run_command("--respell", input: piece) == CommandResult {
      exit_code: 1,
      stdout: piece,
      stderr: "<stdin>:4:1: bar 2: this repeat hides a beat, so write it out\n  % |\n  ^\n",
    }

    expect run_command("", input: piece)
      == CommandResult { stdout: "bar 1: 1/4 1/2\nbar 2: 1/4 1/2\n" }
  })
}

test "each repeat is judged by the shapes that are printed, not those typed" with scenarios {
  with_tool(() => {
    expect run_command("--respell", input: "{six_eight}1/4 1/2 | % |\n{three_four}% | % |\n")
      == CommandResult {
        exit_code: 1,
        stdout: "{six_eight}1/4 1/8~ 1/4. | % |\n{three_four}% | % |\n",
        stderr: """
          <stdin>:4:1: bar 3: this repeat hides a beat, so write it out
            % | % |
            ^
          <stdin>:4:5: bar 4: this repeat hides a beat, so write it out
            % | % |
                ^

          """,
      }
  })
}

test "a repeat in a new meter passes if its shapes sit well, or are in a tuplet" with scenarios {
  four_four = "time 4/4 = 1/4 + 1/4 + 1/4 + 1/4\n"
  rest = "time 2/2 = 1/2 + 1/2\n% | 3:2(1/2 1/2 1/2) |\n{four_four}% |\n"
  expect_respelled(
    "{four_four}3/8 1/4 3/8 |\n{rest}",
    "{four_four}1/4. 1/8~ 1/8 1/8~ 1/4 |\n{rest}",
  )
}
