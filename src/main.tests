// These tests run the real main on a simulated machine.
import server/scenarios { CommandResult, run_command, start_command }

fn with_tool(scene: fn()) {
  files = [("square", "...\n...\n...\n"), ("brook", "..~#\n.~..\n"), ("bad", "..\n.x\n")]
  scenarios.run(main, autostart: false, files: files.map(x => (x.0, x.1.bytes)), scene)
}

fn refusal(message: Str) -> CommandResult {
  CommandResult { exit_code: 2, stderr: "pond: {message}\n" }
}

test "set prints a puzzle, its solution and its map" with scenarios {
  expected = """
    Pond: par 3 (minimal)
        A B C D E
      1 . . . . .

    Solution: A1 C1 E1
    Freezing times for 3 seeds (*):
        A B C D E
      1 * 1 * 1 *

    The whole pond is frozen after 1 round.

    """
  with_tool(() => {
    expect run_command("set -", input: ".....") == CommandResult { stdout: expected }
  })
}

test "set can print several puzzles, and keep their solutions back" with scenarios {
  expected = """
    square: par 3 (minimal)
        A B C
      1 . . .
      2 . . .
      3 . . .

    brook: par 4 (minimal)
        A B C D
      1 . . ~ #
      2 . ~ . .

    """
  with_tool(() => {
    expect run_command("set square brook --no-solution") == CommandResult { stdout: expected }
  })
}

test "par isn't called minimal until the search has finished" with scenarios {
  currents = "~~~~~~~~\n".repeat(8)
  with_tool(() => {
    expect run_command("set - --effort 0", input: currents).stdout.lines()[0]
      == "Pond: par 30 (best found; it takes at least 27)"
  })
}

test "play shows when each cell freezes" with scenarios {
  expected = """
    Freezing times for 3 seeds (*):
        A B C
      1 * 1 2
      2 1 * 1
      3 2 1 *

    The whole pond is frozen after 2 rounds.

    """
  with_tool(() => {
    expect run_command("play square A1 b2 C3 A1") == CommandResult { stdout: expected }
    expect run_command("play - A1 B2 C3", input: "...\n...\n...").stdout == expected
  })
}

test "play shows the missed pockets, and exits with 1, if water is left" with scenarios {
  expected = """
    Freezing times for 2 seeds (*):
        A B C D
      1 * 1 - #
      2 1 * - -

    The ice stops with 3 cells of water left (-).

    Pockets that can't freeze from outside:
        A B C D
      1 . . a #
      2 . ~ . b

    Each needs a seed of its own, so it takes at least 2 more seeds.

    """
  with_tool(() => {
    expect run_command("play brook A1 B2") == CommandResult { exit_code: 1, stdout: expected }
  })
}

test "bad input is refused, with the reason" with scenarios {
  with_tool(() => {
    expect run_command("play x") == refusal("\"x\": no such file or folder")
    expect run_command("play bad")
      == refusal("bad: line 2, column 2: expected . ~ # 1 2 3 4 or a space")
    expect run_command("play -", input: "##") == refusal("-: the drawing has no water")
    expect run_command("play -", input: [255]).exit_code == 2
    expect run_command("play brook 1A") == refusal("1A isn't a cell's name, such as B3")
    expect run_command("play brook D1") == refusal("D1 isn't water")
    expect run_command("play brook A3") == refusal("A3 isn't water")
    expect run_command("set square x") == refusal("\"x\": no such file or folder")
    expect run_command("set").exit_code == 2
    expect run_command("thaw").exit_code == 2
  })
}

test "a reader that goes away ends the tool with 141" with scenarios {
  with_tool(() => {
    process = start_command("set square")
    process.close_output()
    expect process.wait_for_exit(1m) == 141
  })
}
