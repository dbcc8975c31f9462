// These tests run the real main on a simulated machine. So do those in accounts/, which has a file
// for each part of the account, and one for mistakes.
import server/scenarios { CommandResult, run_command, start_command }
import ./samples { sample_rosters, two_fives }

// Runs a test's commands on a machine that has a short game in the file "game".
fn with_tool(scene: fn()) {
  game_text = "{sample_rosters}q1 @10:00 jh 23m3 rh11 @9:41 11+2a4\nq2 5+3\n"
  scenarios.run(main, autostart: false, files: [("game", game_text)], scene)
}

pub fn expect_account(input: Str, expected: Str, options: Str = "") {
  with_tool(() => {
    expect run_command(options, input: input) == CommandResult { stdout: expected }
  })
}

// A mistake in the game exits with 1, and prints no account.
pub fn expect_refusal(input: Str, message: Str, options: Str = "") {
  with_tool(() => {
    expect run_command(options, input: input)
      == CommandResult { exit_code: 1, stderr: "courtside: {message}\n" }
  })
}

// ---- The parts of the account ----

const expected_plays = """
  Hawks (home) against Owls

  Period 1
  Possession  Clock  Score  Team   Play
  1 Hawks     10:00         Hawks  Jump ball won
                            Hawks  Okafor #23 misses a three
                            Hawks  Reyes #11 gets the offensive rebound
              9:41   2-0    Hawks  Reyes #11 makes a two, assisted by Diaz #4

  Period 2
  Possession  Clock  Score  Team  Play
  2 Owls             2-3    Owls  Suzuki #5 makes a three

  """

test "the spec's example is described play by play" with scenarios {
  with_tool(() => {
    expect run_command("game --only plays") == CommandResult { stdout: expected_plays }
  })
}

test "the whole account has every part, each under a heading" with scenarios {
  with_tool(() => {
    codes = run_command("game --only codes").stdout
    expect codes.contains("jh h23m3 rh11 @9:41 h11+2ah4  # possession 1, Hawks\n")
    points = run_command("game --only points").stdout
    expect points.starts_with("Hawks: 2 points in 1 possession\n")
    box = run_command("game --only box").stdout
    expect box.contains("ORtg")
    expect run_command("game") == CommandResult {
      stdout: "== plays ==\n{expected_plays}\n== codes ==\n{codes}\n== points ==\n{points}"
        + "\n== box ==\n{box}",
    }
  })
}

test "the box score comes last in the whole account" with scenarios {
  expected = """
    == plays ==
    Hawks (home) against Owls

    Period 1
    Possession  Clock  Score  Team   Play
                10:00         Hawks  The bench commits a technical foul, for 1 free throw
                       0-1    Owls   Tanaka #7 makes technical free throw 1 of 1
                              Hawks  Shaw #12 comes in for Diaz #4
    1 Hawks                   Hawks  Novak #32 gets the jump ball
                       2-1    Hawks  Reyes #11 makes a two

    == codes ==
    {two_fives}q1
    @10:00 htfx1 v7+1 h12/h4 jh32 h11+2  # possession 1, Hawks
    @9:48

    == points ==
    Hawks: 2 points in 1 possession

    Player      Points
    Okafor #23       0
    Reyes #11        2
    Diaz #4          0
    Lin #5           0
    Novak #32        0
    Shaw #12         0
    Total            2

    Lineup         Scored  Allowed  +/-
    23 11 4 5 32        0        1   -1
    23 11 5 32 12       2        0   +2
    Total               2        1   +1

    Owls: 1 point in 0 possessions

    Player     Points
    Berg #23        0
    Cole #5         0
    Tanaka #7       1
    Moss #10        0
    Petit #44       0
    Kim #8          0
    Total           1

    Lineup        Scored  Allowed  +/-
    23 5 7 10 44       1        2   -1
    Total              1        2   -1

    == box ==
    Hawks: 2 points in 1 possession

    Player       Min  Pts   FG   3P   FT  OR  DR  Ast  Stl  Blk  TO  PF  TF  +/-
    Okafor #23  0:12    0  0-0  0-0  0-0   0   0    0    0    0   0   0   0   +1
    Reyes #11   0:12    2  1-1  0-0  0-0   0   0    0    0    0   0   0   0   +1
    Diaz #4     0:00    0  0-0  0-0  0-0   0   0    0    0    0   0   0   0   -1
    Lin #5      0:12    0  0-0  0-0  0-0   0   0    0    0    0   0   0   0   +1
    Novak #32   0:12    0  0-0  0-0  0-0   0   0    0    0    0   0   0   0   +1
    Shaw #12    0:12    0  0-0  0-0  0-0   0   0    0    0    0   0   0   0   +2
    Team           -    -    -    -    -   0   0    -    -    -   0   -   1    -
    Total       1:00    2  1-1  0-0  0-0   0   0    0    0    0   0   0   1   +1

    Lineup          Min  Off  Def  Scored  Allowed   ORtg  DRtg  Net
    23 11 5 32 12  0:12    1    0       2        0  200.0     -    -
    23 11 4 5 32   0:00    0    0       0        1      -     -    -
    Total          0:12    1    0       2        1  200.0     -    -

    Owls: 1 point in 0 possessions

    Player      Min  Pts   FG   3P   FT  OR  DR  Ast  Stl  Blk  TO  PF  TF  +/-
    Berg #23   0:12    0  0-0  0-0  0-0   0   0    0    0    0   0   0   0   -1
    Cole #5    0:12    0  0-0  0-0  0-0   0   0    0    0    0   0   0   0   -1
    Tanaka #7  0:12    1  0-0  0-0  1-1   0   0    0    0    0   0   0   0   -1
    Moss #10   0:12    0  0-0  0-0  0-0   0   0    0    0    0   0   0   0   -1
    Petit #44  0:12    0  0-0  0-0  0-0   0   0    0    0    0   0   0   0   -1
    Kim #8     0:00    0  0-0  0-0  0-0   0   0    0    0    0   0   0   0    0
    Team          -    -    -    -    -   0   0    -    -    -   0   -   0    -
    Total      1:00    1  0-0  0-0  1-1   0   0    0    0    0   0   0   0   -1

    Lineup         Min  Off  Def  Scored  Allowed  ORtg   DRtg  Net
    23 5 7 10 44  0:12    0    1       1        2     -  200.0    -
    Total         0:12    0    1       1        2     -  200.0    -

    """
  expect_account("{two_fives}q1 @10:00 htf 7+1 12/4 j32 11+2 @9:48\n", expected)
}

// ---- Input, output and exit codes ----

test "a named file may have any capitals, spacing and line breaks" with scenarios {
  file = "VISITORS Night  Owls\r\n0\r\n5\r\n6\r\n7\r\n8\r\n"
    + "home Hawks #late\r\n0\r\n00 Bo  Lee\r\n1\r\n2\r\n3\r\n"
    + "Q1 @10:00 00M2 rv0 # kicked out\r+3a5\r\nq2 q3 5f0x2 + @0:09.0"
  expected = """
    home Hawks
    0
    00 Bo Lee
    1
    2
    3

    visitors Night Owls
    0
    5
    6
    7
    8

    q1
    @10:00 h00m2 rv0  # possession 1, Hawks
    v0+3av5  # possession 2, Night Owls

    q2

    q3
    v5fh0x2 h0+1  # possession 3, Hawks
    @0:09

    """
  with_tool(() => {
    scenarios.write_file("game.txt", file)
    expect run_command("game.txt --only codes") == CommandResult { stdout: expected }
  })
}

test "a mistake on standard input exits with 1, and prints no account" with scenarios {
  input = "{sample_rosters}q1 1+2 oops"
  expect_refusal(input, "line 17, code 3 (oops): this isn't a code", options: each("", "-"))
}

test "a game with a mistake has no box score" with scenarios {
  reason = "it could be either team, so write rh5 for Hawks or rv5 for Owls"
  input = "{two_fives}q1 @10:00 j32 11m2 r5 @9:40\n"
  expect_refusal(input, "line 17, code 5 (r5): {reason}", options: "--only box")
}

test "a file that can't be read exits with 2" with scenarios {
  with_tool(() => {
    expect run_command("x")
      == CommandResult { exit_code: 2, stderr: "courtside: \"x\": no such file or folder\n" }
  })
}

test "a reader that goes away ends the tool with 141" with scenarios {
  with_tool(() => {
    process = start_command("game")
    process.close_output()
    expect process.wait_for_exit(1m) == 141
  })
}
