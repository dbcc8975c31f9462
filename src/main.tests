// These tests run the real main on a simulated machine.
import server/scenarios { CommandResult, run_command, start_command }
import ./samples { sample_rosters }

// Runs a test's commands on a machine that has a short game in the file "game".
fn with_tool(scene: fn()) {
  game_file = "{sample_rosters}q1 @10:00 jh 23m3 rh11 @9:41 11+2a4\nq2 5+3\n"
  scenarios.run(main, autostart: false, files: [("game", game_file)], scene)
}

const expected_plays = """
  Hawks (home) against Owls

  Period 1
  Possession  Clock  Score  Team   Play
  1 Hawks     10:00         Hawks  Jump ball won
                            Hawks  Okafor #23 misses a three
                            Hawks  Reyes #11 gets the offensive rebound
              9:41   2-0    Hawks  Reyes #11 makes a two, assisted by Diaz #4

  Period 2
  Possession  Clock  Score  Team  Play
  2 Owls             2-3    Owls  Tanaka #5 makes a three

  """

test "the spec's example is described play by play" with scenarios {
  with_tool(() => {
    expect run_command("game --only plays") == CommandResult { stdout: expected_plays }
  })
}

test "the whole account has every part, each under a heading" with scenarios {
  with_tool(() => {
    codes = run_command("game --only codes").stdout
    expect codes.contains("jh h23m3 rh11 @9:41 h11+2ah4  # possession 1, Hawks\n")
    points = run_command("game --only points").stdout
    expect points.starts_with("Hawks: 2 points in 1 possession\n")
    expect run_command("game") == CommandResult {
      stdout: "== plays ==\n{expected_plays}\n== codes ==\n{codes}\n== points ==\n{points}",
    }
  })
}

test "a mistake on standard input exits with 1, and prints no account" with scenarios {
  with_tool(() => {
    expect run_command(each("", "-"), input: "{sample_rosters}q1 1+2 oops") == CommandResult {
      exit_code: 1,
      stderr: "courtside: line 17, code 3 (oops): this isn't a code\n",
    }
  })
}

test "a file that can't be read exits with 2" with scenarios {
  with_tool(() => {
    expect run_command("x")
      == CommandResult { exit_code: 2, stderr: "courtside: \"x\": no such file or folder\n" }
  })
}

test "a reader that goes away ends the tool with 141" with scenarios {
  with_tool(() => {
    process = start_command("game")
    process.close_output()
    expect process.wait_for_exit(1m) == 141
  })
}
