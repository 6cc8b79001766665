// Runs the command to see how it lists a piece's bars.
import server/scenarios { CommandResult, run_command, write_file }
import ../helpers { six_eight, three_four, two_four }
import ../main { with_tool }

test "notes may follow a signature on its line, and run on over several" with scenarios {
  piece = """
    time 2/4 = 1/4 + 1/4 1/8 1/8
    3:2(1/8
    1/8 1/8) | time 3/8 = 3/8 # quicker
    1/8 1/8 1/8 |

    """

  with_tool(() => {
    expect run_command("", input: piece)
      == CommandResult { stdout: "bar 1: [1/8 1/8] 3:2([1/8 1/8 1/8])\nbar 2: [1/8 1/8 1/8]\n" }
  })
}

test "beams keep to uneven beats, even through a tuplet" with scenarios {
  piece = """
    time 7/8 = 2/8 + 2/8 + 3/8
    1/16 1/8 1/8 1/8 1/16 1/16 r1/16 1/8 1/8 | 1/8 3:2(1/8 1/8 1/8) 1/8 1/4. |

    """

  with_tool(() => {
    expect run_command("-", input: piece) == CommandResult {
      stdout: """
        bar 1: [1/16 1/8] 1/8 [1/8 1/16] 1/16 r1/16 [1/8 1/8]
        bar 2: [1/8 3:2(1/8] 1/8 [1/8) 1/8] 1/4.

        """,
    }
  })
}

test "a repeat sign is listed as the bar before it" with scenarios {
  piece = """
    time 4/4 = 1/4 + 1/4 + 1/4 + 1/4
    1/8 1/16 1/16 r1/8 1/8 1/8. 1/16 1/4 | % |
    % |  # last time
    1/2 r1/2 |%

    """

  with_tool(() => {
    write_file("drums.rhythm", piece)
    expect run_command("drums.rhythm") == CommandResult {
      stdout: """
        bar 1: [1/8 1/16 1/16] r1/8 1/8 [1/8. 1/16] 1/4
        bar 2: [1/8 1/16 1/16] r1/8 1/8 [1/8. 1/16] 1/4
        bar 3: [1/8 1/16 1/16] r1/8 1/8 [1/8. 1/16] 1/4
        bar 4: 1/2 r1/2
        bar 5: 1/2 r1/2

        """,
    }
  })
}

test "a repeat has its bar's dots, tuplets and ties" with scenarios {
  piece = """
    time 6/8 = 3/8 + 3/8
    pickup 1/8~ | 1/8. 1/16 1/8~ 1/8 3:2(1/16 1/16 1/16) 1/8 | % | 1/2. |

    """

  with_tool(() => {
    expect run_command("", input: piece) == CommandResult {
      stdout: """
        bar 0 (pickup): 1/8~
          tie: 1/8~1/8. is one sound of 5/16, ending in bar 1
        bar 1: [1/8. 1/16 1/8~] [1/8 3:2(1/16 1/16 1/16) 1/8]
          tie: 1/8~1/8 is one sound of 1/4
        bar 2: [1/8. 1/16 1/8~] [1/8 3:2(1/16 1/16 1/16) 1/8]
          tie: 1/8~1/8 is one sound of 1/4
        bar 3: 1/2.

        """,
    }
  })
}

test "a tie on a bar's last note is repeated" with scenarios {
  with_tool(() => {
    expect run_command("", input: two_four + "1/2~ | % | % | 1/4 r1/4 |\n") == CommandResult {
      stdout: """
        bar 1: 1/2~
          tie: 1/2~1/2~1/2~1/4 is one sound of 7/4, ending in bar 4
        bar 2: 1/2~
        bar 3: 1/2~
        bar 4: 1/4 r1/4

        """,
    }
  })
}

test "each half of a split bar has its own beams and tied sounds" with scenarios {
  piece = """
    time 3/4 = 1/4 + 1/4 + 1/4
    partial 1/2~ |
    time 6/8 = 3/8 + 3/8
    pickup 1/8 1/8~ | 1/2. | % |

    """

  with_tool(() => {
    expect run_command("", input: piece) == CommandResult {
      stdout: """
        bar 1 (partial): 1/2~
          tie: 1/2~1/8 is one sound of 5/8
        bar 1 (pickup): [1/8 1/8~]
          tie: 1/8~1/2. is one sound of 7/8, ending in bar 2
        bar 2: 1/2.
        bar 3: 1/2.

        """,
    }
  })
}

test "a repeat follows a new meter, and after a split bar has only the pickup" with scenarios {
  music = "% | partial 1/2 | pickup 1/8 1/8 | % |\n"
  piece = "{three_four}1/8 1/8 1/8 1/8 1/8 1/8 |\n{six_eight}{music}"
  with_tool(() => {
    expect run_command("", input: piece) == CommandResult {
      exit_code: 1,
      stdout: """
        bar 1: [1/8 1/8] [1/8 1/8] [1/8 1/8]
        bar 2: [1/8 1/8 1/8] [1/8 1/8 1/8]
        bar 3 (partial): 1/2
        bar 3 (pickup): [1/8 1/8]
        bar 4 (short): [1/8 1/8]

        """,
      stderr: "<stdin>:4:30: bar 4 is 1/2 short of 6/8\n  {music}  {" ".repeat(29)}^^^\n",
    }
  })
}

test "a pickup that doesn't complete a partial bar takes the next number" with scenarios {
  piece = """
    time 2/4 = 1/4 + 1/4
    partial 1/4 | pickup 1/8 | partial 1/4. | pickup 1/4 | partial 1/4 |
    time 3/4 = 1/4 + 1/4 + 1/4
    pickup 1/2 | 1/2. |

    """

  with_tool(() => {
    expect run_command("", input: piece) == CommandResult {
      stdout: """
        bar 1 (partial): 1/4
        bar 2 (pickup): 1/8
        bar 3 (partial): 1/4.
        bar 4 (pickup): 1/4
        bar 5 (partial): 1/4
        bar 6 (pickup): 1/2
        bar 7: 1/2.

        """,
    }
  })
}
