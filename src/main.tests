// These tests run the real main on a simulated machine. They cover its command line, and those in
// command/ cover what it prints.
import server/scenarios { CommandResult, run_command, write_file }
import ./helpers { two_four }

pub fn with_tool(scene: fn()) { scenarios.run(main, autostart: false, scene) }

test "a correct piece is listed, from standard input" with scenarios {
  with_tool(() => {
    expect run_command(each("", "-"), input: two_four + "1/4 r1/4 | 1/2 |")
      == CommandResult { stdout: "bar 1: 1/4 r1/4\nbar 2: 1/2\n" }
  })
}

test "a request for help exits with 0, and checks nothing" with scenarios {
  with_tool(() => {
    write_file("long", two_four + "1/4 1/2")
    result = run_command("--help long")
    expect result.exit_code == 0 and result.stderr == ""
    expect result.stdout.starts_with("usage: rhythm [options] [FILE]\n")
    expect result.stdout.contains("\n  --respell  in place of the beam groups, print the piece")
  })
}

test "a missing file or an unknown option exits with 2" with scenarios {
  with_tool(() => {
    expect run_command("x")
      == CommandResult { exit_code: 2, stderr: "rhythm: \"x\": no such file or folder\n" }
    expect run_command("--respell missing.rhythm", input: two_four + "1/2 |\n") == CommandResult {
      exit_code: 2,
      stderr: "rhythm: \"missing.rhythm\": no such file or folder\n",
    }

    expect run_command("--fast").exit_code == 2
  })
}
