// Runs the command to see its messages: the file that they name, their places and their words.
import shlex
import server/scenarios { CommandResult, run_command, write_file }
import ../helpers { two_four }
import ../main { with_tool }

test "a mistake in a file is reported with the file's name" with scenarios {
  with_tool(() => {
    write_file("long", two_four + "1/4 1/2")
    expect run_command("long") == CommandResult {
      exit_code: 1,
      stdout: "bar 1 (overfull): 1/4 1/2\n",
      stderr: """
        long:2:5: bar 1 is overfull: this note exceeds 2/4 by 1/4
          1/4 1/2
              ^^^

        """,
    }
  })
}

// Checks a file that has an overfull bar, and returns the name that the message gives it.
fn name_in_message(name: Str) -> Text {
  result = run_command(shlex.join(["--", name]))
  expect result.exit_code == 1 and result.stdout == "bar 1 (overfull): 1/4 1/4.\n"

  rest = ":2:5: bar 1 is overfull: this note exceeds 2/4 by 1/8\n  1/4 1/4. |\n      ^^^^\n"
  expect result.stderr.ends_with(rest)
  result.stderr.trim_suffix(rest)
}

test "a message names the file exactly as it was given" with scenarios {
  part = two_four + "1/4 1/4. |\n"
  with_tool(() => {
    write_file("Parts/Viola II.Rhythm", part)
    write_file(" Faure\u{301}: \"É\\2\" ", part)
    name =
      each("Parts/Viola II.Rhythm", "./Parts//../Parts/Viola II.Rhythm", " Faure\u{301}: \"É\\2\" ")

    expect name_in_message(name) == name
  })
}

test "every faulty bar is reported, and doesn't upset the next" with scenarios {
  with_tool(() => {
    expect run_command("", input: two_four + "1/4 r3/8 1/4 | 1/2 |\n1/4 1/8 |") == CommandResult {
      exit_code: 1,
      stdout: "bar 1 (overfull): 1/4 r3/8 1/4\nbar 2: 1/2\nbar 3 (short): 1/4 1/8\n",
      stderr: """
        <stdin>:2:5: bar 1 is overfull: this rest exceeds 2/4 by 1/8, with 1 more to come
          1/4 r3/8 1/4 | 1/2 |
              ^^^^
        <stdin>:3:5: bar 3 is 1/8 short of 2/4
          1/4 1/8 |
              ^^^

        """,
    }
  })
}

test "a rest inside nested tuplets is blamed, after notes with several dots" with scenarios {
  music = "1/8.. 1/32 3:2(1/4 5:4(1/8 r1/8)) 1/8 | 1/4... 1/32 |\n"
  with_tool(() => {
    expect run_command("", input: two_four + music) == CommandResult {
      exit_code: 1,
      stdout: "bar 1 (overfull): [1/8.. 1/32] 3:2(1/4 5:4(1/8 r1/8)) 1/8\nbar 2: 1/4... 1/32\n",
      stderr: """
        <stdin>:2:28: bar 1 is overfull: this rest exceeds 2/4 by 1/20, with 1 more to come
          1/8.. 1/32 3:2(1/4 5:4(1/8 r1/8)) 1/8 | 1/4... 1/32 |
                                     ^^^^

        """,
    }
  })
}

test "an overfull repeat is reported under its own number, at the typed note" with scenarios {
  with_tool(() => {
    write_file("a.rhythm", two_four + "1/8 1/8 1/4. |\n% | 1/2 |\n")
    expect run_command("a.rhythm") == CommandResult {
      exit_code: 1,
      stdout: "bar 1 (overfull): [1/8 1/8] 1/4.\nbar 2 (overfull): [1/8 1/8] 1/4.\nbar 3: 1/2\n",
      stderr: """
        a.rhythm:2:9: bar 1 is overfull: this note exceeds 2/4 by 1/8
          1/8 1/8 1/4. |
                  ^^^^
        a.rhythm:2:9: bar 2 is overfull: this note exceeds 2/4 by 1/8
          1/8 1/8 1/4. |
                  ^^^^

        """,
    }
  })
}

test "a pickup's mark isn't repeated" with scenarios {
  with_tool(() => {
    expect run_command("", input: two_four + "pickup 1/4 | % | 1/2 |\n") == CommandResult {
      exit_code: 1,
      stdout: "bar 0 (pickup): 1/4\nbar 1 (short): 1/4\nbar 2: 1/2\n",
      stderr: """
        <stdin>:2:8: bar 1 is 1/4 short of 2/4
          pickup 1/4 | % | 1/2 |
                 ^^^

        """,
    }
  })
}

test "a split bar counts once, in the listing and in messages" with scenarios {
  music = "pickup 1/8 | 1/2 | partial 1/4. | pickup 1/8 | 1/4 1/4. |\n"
  stderr = "<stdin>:2:52: bar 3 is overfull: this note exceeds 2/4 by 1/8\n"
    + "  {music}  {" ".repeat(51)}^^^^\n"
  with_tool(() => {
    expect run_command("", input: two_four + music) == CommandResult {
      exit_code: 1,
      stdout: """
        bar 0 (pickup): 1/8
        bar 1: 1/2
        bar 2 (partial): 1/4.
        bar 2 (pickup): 1/8
        bar 3 (overfull): 1/4 1/4.

        """,
      stderr,
    }

    expect run_command("--respell", input: two_four + music)
      == CommandResult { exit_code: 1, stdout: two_four + music, stderr }
  })
}

test "a piece that can't be parsed isn't listed" with scenarios {
  with_tool(() => {
    expect run_command("", input: two_four + "1/2 | 4") == CommandResult {
      exit_code: 1,
      stderr: """
        <stdin>:2:7: expected a note such as 1/8, or a rest such as r1/8, but found "4"
          1/2 | 4
                ^

        """,
    }
  })
}

test "an empty piece doesn't pass" with scenarios {
  with_tool(() => {
    result = run_command("", input: each("", "\n", "# nothing yet"))
    expect result.exit_code == 1
    expect result.stderr.starts_with("<stdin>:1:1: expected a time signature")
  })
}

test "an unfinished time signature doesn't take a note from the next line" with scenarios {
  with_tool(() => {
    expect run_command("", input: "time 3/4 = 1/4 + 1/4 +\n1/4 1/4 1/4 1/4 |\n") == CommandResult {
      exit_code: 1,
      stderr: """
        <stdin>:1:23: expected the length of a beat, such as 1/4, but the line ends here
          time 3/4 = 1/4 + 1/4 +
                                ^

        """,
    }
  })
}

test "no bars are listed if any signature is wrapped or unfinished" with scenarios {
  (input, start) = each(
    (
      "time 2/4 = 1/4 + 1/4\r\n1/4 1/4 |\r\ntime 3/4 =  # one in a bar\r\n\r\n1/2. 1/2. |\r\n",
      "3:11: expected the length of a beat, such as 1/4, but the line ends here",
    ),
    (
      "time\n2/4 = 1/4 + 1/4\n1/4 1/4 |\n",
      "1:5: expected the length of a bar, such as 3/4, but the line ends here",
    ),
    (
      "time 3/4 = 1/4 + 1/4 +\n# to be finished\n",
      "1:23: expected the length of a beat, such as 1/4, but the piece ends here",
    ),
  )

  with_tool(() => {
    result = run_command("", input: input)
    expect result.exit_code == 1 and result.stdout == ""
    expect result.stderr.starts_with("<stdin>:{start}\n")
  })
}

test "a misplaced repeat sign is a mistake of syntax" with scenarios {
  (music, column, message) = each(
    ("| % | 1/2 |", 3, "there's no bar to repeat"),
    ("1/4 1/4 | % 1/4 |", 11, "a repeat sign has to be alone in its bar"),
  )

  with_tool(() => {
    expect run_command(each("", "--respell"), input: "{two_four}{music}\n") == CommandResult {
      exit_code: 1,
      stderr: "<stdin>:2:{column}: {message}\n  {music}\n  {" ".repeat(column - 1)}^\n",
    }
  })
}

test "a repeated tie that joins a rest is a mistake of syntax" with scenarios {
  with_tool(() => {
    expect run_command("", input: two_four + "r1/4 1/4~ | % | 1/2 |\n") == CommandResult {
      exit_code: 1,
      stderr: "<stdin>:2:1: a rest can't be tied\n  r1/4 1/4~ | % | 1/2 |\n  ^^^^\n",
    }
  })
}

test "a no-break space is named, since it looks like any other" with scenarios {
  with_tool(() => {
    expect run_command("", input: two_four + "1/4\u{a0}1/4 |") == CommandResult {
      exit_code: 1,
      stderr: """
        <stdin>:2:4: only a comment may have this character (U+00A0)
          1/4\u{a0}1/4 |
             ^

        """,
    }
  })
}

test "a stray character is reported first, and a byte order mark takes no column" with scenarios {
  with_tool(() => {
    expect run_command("", input: "\u{feff}time 2/4 = 1/4 + 1/8 1/4\u{a0}1/4 |\n")
      == CommandResult {
        exit_code: 1,
        stderr: """
          <stdin>:1:25: only a comment may have this character (U+00A0)
            time 2/4 = 1/4 + 1/8 1/4\u{a0}1/4 |
                                    ^

          """,
      }
  })
}

test "a bar after a comment is checked, when a line separator ends the comment" with scenarios {
  with_tool(() => {
    expect run_command("", input: two_four + "1/2 | # verse\u{2028}1/2 1/8 |") == CommandResult {
      exit_code: 1,
      stdout: "bar 1: 1/2\nbar 2 (overfull): 1/2 1/8\n",
      stderr: """
        <stdin>:3:5: bar 2 is overfull: this note exceeds 2/4 by 1/8
          1/2 1/8 |
              ^^^

        """,
    }
  })
}

test "a column counts a comment's own bytes, and the mark stays under its word" with scenarios {
  // The first is a Latin-1 "é". Each is quoted as U+FFFD.
  (letter, column) = each((concat([[0xe9]]), 13), (concat(["\u{fffd}"]), 15))
  (word, message) = each(
    ("1/4.", "bar 1 is overfull: this note exceeds 2/4 by 1/8"),
    ("time", "\"time\" can only come at the start of a bar"),
  )

  with_tool(() => {
    write_file("piece", concat([two_four, "# Faur", letter, "\u{c}1/4 {word} |\n"]))
    result = run_command(each("piece", "--respell piece"))
    expect result.exit_code == 1
    expect result.stderr == """
      piece:2:{column}: {message}
        # Faur\u{fffd}\u{fffd}1/4 {word} |
                    ^^^^

      """
  })
}

// U+10FE9B is how a file's name would hold the byte 0x9B, which is a control code too.
test "a piece's control codes don't reach standard error" with scenarios {
  with_tool(() => {
    result = run_command("", input: two_four + "1/1 # \u{1b}[31m\u{202e}\u{10fe9b}")
    expect result.stderr.lines()[1] == "  1/1 # \u{fffd}[31m\u{fffd}\u{fffd}"
  })
}

test "a message starts its own line, after a piece that doesn't end in a line feed" with scenarios {
  (ending, gap) =
    each(("", "\n"), ("\r", "\n"), ("\u{2028}", "\n"), ("\n# fine", "\n"), ("\n", ""), ("\r\n", ""))
  wrong = "{two_four}1/4 1/4. |{ending}"
  right = "{two_four}1/4 1/4 |{ending}"
  message =
    "<stdin>:2:5: bar 1 is overfull: this note exceeds 2/4 by 1/8\n  1/4 1/4. |\n      ^^^^\n"
  with_tool(() => {
    expect run_command("--respell", input: wrong)
      == CommandResult { exit_code: 1, stdout: wrong, stderr: gap + message }
    expect run_command("", input: wrong).stderr == message
    expect run_command("--respell", input: right) == CommandResult { stdout: right }
  })
}

test "only the first message gets a line feed, and only if a piece was printed" with scenarios {
  with_tool(() => {
    lines = run_command("--respell", input: two_four + "1/4 | 1/4").stderr
      .lines()
      .map(line => line.is_empty())
    expect lines == [true, false, false, false, false, false, false]
    expect run_command("--respell", input: two_four + "1/2 | 4").stderr.starts_with("<stdin>:2:7: ")
  })
}
