// These tests run the real main on a simulated machine. They cover its command line, and those in
// command/ cover what it prints.
import server/scenarios { CommandResult, run_command, write_file }
import ./helpers { two_four }

pub fn with_tool(scene: fn()) { scenarios.run(main, autostart: false, scene) }

test "a correct piece is listed, from standard input" with scenarios {
  with_tool(() => {
    expect run_command(each("", "-"), input: two_four + "1/4 r1/4 | 1/2 |")
      == CommandResult { stdout: "bar 1: 1/4 r1/4\nbar 2: 1/2\n" }
  })
}

test "notes may follow a signature on its line, and run on over several" with scenarios {
  piece = """
    time 2/4 = 1/4 + 1/4 1/8 1/8
    3:2(1/8
    1/8 1/8) | time 3/8 = 3/8 # quicker
    1/8 1/8 1/8 |

    """

  with_tool(() => {
    expect run_command("", input: piece)
      == CommandResult { stdout: "bar 1: [1/8 1/8] 3:2([1/8 1/8 1/8])\nbar 2: [1/8 1/8 1/8]\n" }
  })
}

test "a request for help exits with 0, and checks nothing" with scenarios {
  with_tool(() => {
    write_file("long", two_four + "1/4 1/2")
    result = run_command("--help long")
    expect result.exit_code == 0 and result.stderr == ""
    expect result.stdout.starts_with("usage: rhythm [options] [FILE]\n")
    expect result.stdout.contains("\n  --respell  in place of the beam groups, print the piece")
  })
}

test "a missing file or an unknown option exits with 2" with scenarios {
  with_tool(() => {
    expect run_command("x")
      == CommandResult { exit_code: 2, stderr: "rhythm: \"x\": no such file or folder\n" }
    expect run_command("--fast").exit_code == 2
  })
}

test "a repeat sign is listed as the bar before it" with scenarios {
  piece = """
    time 4/4 = 1/4 + 1/4 + 1/4 + 1/4
    1/8 1/16 1/16 r1/8 1/8 1/8. 1/16 1/4 | % |
    % |  # last time
    1/2 r1/2 |%

    """

  with_tool(() => {
    write_file("drums.rhythm", piece)
    expect run_command("drums.rhythm") == CommandResult {
      stdout: """
        bar 1: [1/8 1/16 1/16] r1/8 1/8 [1/8. 1/16] 1/4
        bar 2: [1/8 1/16 1/16] r1/8 1/8 [1/8. 1/16] 1/4
        bar 3: [1/8 1/16 1/16] r1/8 1/8 [1/8. 1/16] 1/4
        bar 4: 1/2 r1/2
        bar 5: 1/2 r1/2

        """,
    }
  })
}

test "a repeat has its bar's dots, tuplets and ties" with scenarios {
  piece = """
    time 6/8 = 3/8 + 3/8
    pickup 1/8~ | 1/8. 1/16 1/8~ 1/8 3:2(1/16 1/16 1/16) 1/8 | % | 1/2. |

    """

  with_tool(() => {
    expect run_command("", input: piece) == CommandResult {
      stdout: """
        bar 0 (pickup): 1/8~
          tie: 1/8~1/8. is one sound of 5/16, ending in bar 1
        bar 1: [1/8. 1/16 1/8~] [1/8 3:2(1/16 1/16 1/16) 1/8]
          tie: 1/8~1/8 is one sound of 1/4
        bar 2: [1/8. 1/16 1/8~] [1/8 3:2(1/16 1/16 1/16) 1/8]
          tie: 1/8~1/8 is one sound of 1/4
        bar 3: 1/2.

        """,
    }
  })
}

test "a tie on a bar's last note is repeated" with scenarios {
  with_tool(() => {
    expect run_command("", input: two_four + "1/2~ | % | % | 1/4 r1/4 |\n") == CommandResult {
      stdout: """
        bar 1: 1/2~
          tie: 1/2~1/2~1/2~1/4 is one sound of 7/4, ending in bar 4
        bar 2: 1/2~
        bar 3: 1/2~
        bar 4: 1/4 r1/4

        """,
    }
  })
}

test "each half of a split bar has its own beams and tied sounds" with scenarios {
  piece = """
    time 3/4 = 1/4 + 1/4 + 1/4
    partial 1/2~ |
    time 6/8 = 3/8 + 3/8
    pickup 1/8 1/8~ | 1/2. | % |

    """

  with_tool(() => {
    expect run_command("", input: piece) == CommandResult {
      stdout: """
        bar 1 (partial): 1/2~
          tie: 1/2~1/8 is one sound of 5/8
        bar 1 (pickup): [1/8 1/8~]
          tie: 1/8~1/2. is one sound of 7/8, ending in bar 2
        bar 2: 1/2.
        bar 3: 1/2.

        """,
    }
  })
}

test "a pickup that doesn't complete a partial bar takes the next number" with scenarios {
  piece = """
    time 2/4 = 1/4 + 1/4
    partial 1/4 | pickup 1/8 | partial 1/4. | pickup 1/4 | partial 1/4 |
    time 3/4 = 1/4 + 1/4 + 1/4
    pickup 1/2 | 1/2. |

    """

  with_tool(() => {
    expect run_command("", input: piece) == CommandResult {
      stdout: """
        bar 1 (partial): 1/4
        bar 2 (pickup): 1/8
        bar 3 (partial): 1/4.
        bar 4 (pickup): 1/4
        bar 5 (partial): 1/4
        bar 6 (pickup): 1/2
        bar 7: 1/2.

        """,
    }
  })
}
