// These tests run the real main on a simulated machine.
import server/scenarios { CommandResult, run_command, start_command }
import ./samples { sample_rosters, two_fives, two_twelves }

// Runs a test's commands on a machine that has a short game in the file "game".
fn with_tool(scene: fn()) {
  game_text = "{sample_rosters}q1 @10:00 jh 23m3 rh11 @9:41 11+2a4\nq2 5+3\n"
  scenarios.run(main, autostart: false, files: [("game", game_text)], scene)
}

pub fn expect_account(input: Str, expected: Str, options: Str = "") {
  with_tool(() => {
    expect run_command(options, input: input) == CommandResult { stdout: expected }
  })
}

// A mistake in the game exits with 1, and prints no account.
pub fn expect_refusal(input: Str, message: Str, options: Str = "") {
  with_tool(() => {
    expect run_command(options, input: input)
      == CommandResult { exit_code: 1, stderr: "courtside: {message}\n" }
  })
}

const expected_plays = """
  Hawks (home) against Owls

  Period 1
  Possession  Clock  Score  Team   Play
  1 Hawks     10:00         Hawks  Jump ball won
                            Hawks  Okafor #23 misses a three
                            Hawks  Reyes #11 gets the offensive rebound
              9:41   2-0    Hawks  Reyes #11 makes a two, assisted by Diaz #4

  Period 2
  Possession  Clock  Score  Team  Play
  2 Owls             2-3    Owls  Suzuki #5 makes a three

  """

test "the spec's example is described play by play" with scenarios {
  with_tool(() => {
    expect run_command("game --only plays") == CommandResult { stdout: expected_plays }
  })
}

test "the whole account has every part, each under a heading" with scenarios {
  with_tool(() => {
    codes = run_command("game --only codes").stdout
    expect codes.contains("jh h23m3 rh11 @9:41 h11+2ah4  # possession 1, Hawks\n")
    points = run_command("game --only points").stdout
    expect points.starts_with("Hawks: 2 points in 1 possession\n")
    box = run_command("game --only box").stdout
    expect box.contains("ORtg")
    expect run_command("game") == CommandResult {
      stdout: "== plays ==\n{expected_plays}\n== codes ==\n{codes}\n== points ==\n{points}"
        + "\n== box ==\n{box}",
    }
  })
}

test "a mistake on standard input exits with 1, and prints no account" with scenarios {
  input = "{sample_rosters}q1 1+2 oops"
  expect_refusal(input, "line 17, code 3 (oops): this isn't a code", options: each("", "-"))
}

test "a file that can't be read exits with 2" with scenarios {
  with_tool(() => {
    expect run_command("x")
      == CommandResult { exit_code: 2, stderr: "courtside: \"x\": no such file or folder\n" }
  })
}

test "a reader that goes away ends the tool with 141" with scenarios {
  with_tool(() => {
    process = start_command("game")
    process.close_output()
    expect process.wait_for_exit(1m) == 141
  })
}

test "a foul as the basket goes in gives its free throws to the team that scored" with scenarios {
  expected = """
    Hawks (home) against Owls

    Period 1
    Possession  Clock  Score  Team   Play
    1 Hawks                   Hawks  Novak #32 gets the jump ball
                       2-0    Hawks  Reyes #11 makes a two
                              Owls   Cole #5 commits a foul on Okafor #23, for 2 free throws
                       3-0    Hawks  Okafor #23 makes free throw 1 of 2
                       4-0    Hawks  Okafor #23 makes free throw 2 of 2
    2 Owls             4-2    Owls   Tanaka #7 makes a two

    """
  expect_account("{two_fives}q1 j32 11+2 &5f23x2 + + 7+2\n", expected, options: "--only plays")
}

test "the explicit codes keep an &, except with x1" with scenarios {
  expected = two_fives + """
    q1
    jh32 h11+2 &v7ffh11x2 h11+1 h11m1 h4+3 &v10fh4 h4m2 rv7  # possession 1, Hawks
    v7+2 h5fv7x1 v7+1  # possession 2, Owls
    h11+2  # possession 3, Hawks
    h5fv23x2 v23+1 v23+1  # possession 4, Owls

    """
  codes = "j32 11+2 &7ff11 + m 4+3 &10f4 4m2 r7 7+2 &5fx1 + 11+2 5f23x2 + +"
  expect_account("{two_fives}q1 {codes}\n", expected, options: "--only codes")
}

test "a one-and-one that comes with a basket counts for the five at the foul" with scenarios {
  expected = """
    Hawks: 3 points in 1 possession

    Player      Points
    Okafor #23       1
    Reyes #11        2
    Diaz #4          0
    Lin #5           0
    Novak #32        0
    Shaw #12         0
    Total            3

    Lineup         Scored  Allowed  +/-
    23 11 4 5 32        3        0   +3
    23 11 5 32 12       0        3   -3
    Total               3        3    0

    Owls: 3 points in 1 possession

    Player     Points
    Berg #23        0
    Cole #5         0
    Tanaka #7       3
    Moss #10        0
    Petit #44       0
    Kim #8          0
    Total           3

    Lineup        Scored  Allowed  +/-
    23 5 7 10 44       3        3    0
    Total              3        3    0

    """
  codes = "j32 11+2 &5fx1+1 12/4 23+1 m r7 7+3"
  expect_account("{two_fives}q1 {codes}\n", expected, options: "--only points")
}

test "& is refused after a miss" with scenarios {
  reason = "7 isn't on court for Hawks, and a foul takes & only just after the other team's score"
  expect_refusal("{two_fives}q1 j32 11m2 &7f4x2 + +\n", "line 17, code 4 (&7f4x2): {reason}")
}

test "a take foul's free throw is the fouled team's, and so is the ball" with scenarios {
  expected = """
    Hawks (home) against Owls

    Period 1
    Possession  Clock  Score  Team   Play
    1 Hawks                   Hawks  Novak #32 gets the jump ball
                       2-0    Hawks  Reyes #11 makes a two
    2 Owls      9:00          Hawks  Lin #5 commits a take foul on Berg #23, for 1 free throw and the ball
                              Owls   Berg #23 misses free throw 1 of 1
                       2-2    Owls   Tanaka #7 makes a two

    """
  expect_account("{two_fives}q1 j32 11+2 @9:00 5kf23 m 7+2\n", expected, options: "--only plays")
}

test "anyone may shoot for a take foul or a technical one" with scenarios {
  expected = two_fives + """
    q1
    jh32 v7kfh4x1 h11+1 vtfx2 h11+1 h4m1 htfx2 v7+1 v7+1 h4+2  # possession 1, Hawks
    h4kfx1 v10+1 v10+3  # possession 2, Owls

    """
  codes = "j32 7kf4 11+1 vtfx2 11+1 4m1 htfx2 7+1 + 4+2 4kf 10+1 10+3"
  expect_account("{two_fives}q1 {codes}\n", expected, options: "--only codes")
}

test "a take foul over a loose ball needs a letter on shared numbers" with scenarios {
  reason = "it could be either team, so write h5kfv23x1 for Hawks or v5kfh23x1 for Owls"
  expect_refusal("{two_fives}q1 j32 11m2 5kf23 +\n", "line 17, code 4 (5kf23): {reason}")
}

test "teams with the same name are refused at the second one's line" with scenarios {
  five = "1\n2\n3\n4\n5\n"
  (first, second) = each(("home", "visitors"), ("visitors", "home"))
  expect_refusal(
    "{first} Team # 1\n{five}{second} Team # 2\n{five}q1 jh 1+2\n",
    "line 7: both teams have the same name, \"Team\"",
  )
}

test "a mark of 1000 minutes is a mistake in the game" with scenarios {
  message = "line 17, code 2 (@1000:00): the clock has to be under 1000 minutes"
  expect_refusal("{two_fives}q1 @1000:00 j32\n", message, options: "--only plays")
}

test "the box score has each player's counts and each lineup's ratings" with scenarios {
  expected = """
    Hawks: 5 points in 3 possessions

    Player        Min  Pts   FG   3P   FT  OR  DR  Ast  Stl  Blk  TO  PF  TF  +/-
    Okafor #23   2:15    0  0-1  0-1  0-0   0   0    1    0    0   0   0   0    0
    Reyes #11    2:15    2  1-1  0-0  0-0   1   0    0    0    0   0   0   0    0
    Diaz #4      2:15    0  0-1  0-0  0-0   0   0    1    0    0   0   0   0    0
    Lin #5       2:15    0  0-0  0-0  0-0   0   1    0    0    0   1   0   0    0
    Novak #32    1:30    0  0-0  0-0  0-0   0   0    0    0    0   0   1   0   -3
    Shaw #12     0:45    3  1-1  1-1  0-0   0   1    0    0    0   0   0   0   +3
    Team            -    -    -    -    -   1   0    -    -    -   0   -   0    -
    Total       11:15    5  2-4  1-2  0-0   2   2    2    0    0   1   1   0    0

    Lineup         Min  Off  Def  Scored  Allowed   ORtg   DRtg     Net
    23 11 4 5 32  1:30    2    2       2        5  100.0  250.0  -150.0
    23 11 4 5 12  0:45    1    1       3        0  300.0    0.0  +300.0
    Total         2:15    3    3       5        5  166.7  166.7     0.0

    Owls: 5 points in 3 possessions

    Player       Min  Pts   FG   3P   FT  OR  DR  Ast  Stl  Blk  TO  PF  TF  +/-
    Berg #23    2:15    3  1-1  1-1  0-0   0   0    0    0    0   0   0   0    0
    Cole #5     2:15    0  0-0  0-0  0-0   0   0    0    0    0   0   0   0    0
    Tanaka #7   2:15    0  0-1  0-0  0-0   0   0    1    0    0   0   0   0    0
    Moss #10    2:15    2  1-1  0-0  0-1   0   0    0    1    0   0   0   0    0
    Petit #44   2:15    0  0-0  0-0  0-0   0   0    0    0    1   0   0   0    0
    Kim #8      0:00    0  0-0  0-0  0-0   0   0    0    0    0   0   0   0    0
    Team           -    -    -    -    -   0   0    -    -    -   0   -   0    -
    Total      11:15    5  2-3  1-1  0-1   0   0    1    1    1   0   0   0    0

    Lineup         Min  Off  Def  Scored  Allowed   ORtg   DRtg  Net
    23 5 7 10 44  2:15    3    3       5        5  166.7  166.7  0.0
    Total         2:15    3    3       5        5  166.7  166.7  0.0

    """
  codes = "@10:00 j32 23m3 r11 11+2a4 23+3a7 5ts10 10+2 32fx1 m rh5 4m2b44 rh @8:30 12/32 12+3a23 7m2 r12 @7:45"
  expect_account("{two_fives}q1 {codes}\n", expected, options: "--only box")
}

test "the box score counts every kind of foul and free throw" with scenarios {
  expected = """
    Hawks: 6 points in 3 possessions

    Player       Min  Pts   FG   3P   FT  OR  DR  Ast  Stl  Blk  TO  PF  TF  +/-
    Okafor #23  0:00    0  0-0  0-0  0-0   0   0    0    0    0   1   1   0   +5
    Reyes #11   0:00    4  1-1  0-0  2-3   0   0    0    0    0   0   0   0   +5
    Diaz #4     0:00    2  0-2  0-1  2-3   0   0    0    1    0   0   1   0   +5
    Lin #5      0:00    0  0-0  0-0  0-0   0   0    0    0    0   0   0   0   +5
    Novak #32   0:00    0  0-0  0-0  0-0   0   0    0    0    0   0   0   1   +5
    Shaw #12    0:00    0  0-0  0-0  0-0   0   0    0    0    0   0   0   0    0
    Team           -    -    -    -    -   0   0    -    -    -   0   -   0    -
    Total       0:00    6  1-3  0-1  4-6   0   0    0    1    0   1   2   1   +5

    Lineup         Min  Off  Def  Scored  Allowed   ORtg  DRtg     Net
    23 11 4 5 32  0:00    3    2       6        1  200.0  50.0  +150.0
    Total         0:00    3    2       6        1  200.0  50.0  +150.0

    Owls: 1 point in 2 possessions

    Player      Min  Pts   FG   3P   FT  OR  DR  Ast  Stl  Blk  TO  PF  TF  +/-
    Berg #23   0:00    0  0-0  0-0  0-0   0   0    0    0    0   0   0   0   -5
    Cole #5    0:00    0  0-0  0-0  0-0   0   0    0    0    0   0   0   0   -5
    Tanaka #7  0:00    0  0-0  0-0  0-1   0   0    0    0    0   0   1   0   -5
    Moss #10   0:00    0  0-0  0-0  0-0   0   0    0    0    0   0   1   0   -5
    Petit #44  0:00    1  0-0  0-0  1-1   0   0    0    0    0   0   0   0   -5
    Kim #8     0:00    0  0-0  0-0  0-0   0   0    0    0    0   0   0   0    0
    Team          -    -    -    -    -   0   1    -    -    -   2   -   1    -
    Total      0:00    1  0-0  0-0  1-2   0   1    0    0    0   2   2   1   -5

    Lineup         Min  Off  Def  Scored  Allowed  ORtg   DRtg     Net
    23 5 7 10 44  0:00    2    3       1        6  50.0  200.0  -150.0
    Total         0:00    2    3       1        6  50.0  200.0  -150.0

    """
  codes = "j32 23of7 t 11+2 &7ff11 + m 4m3 rv 4kf10 44+1 vtfx2 11+1 4m1 32tf 7m1 ts4 4m2 10f4x2 + +"
  expect_account("{two_fives}q1 {codes}\n", expected, options: "--only box")
}

test "a substitution between free throws happens at the latest mark" with scenarios {
  expected = """
    Hawks: 3 points in 2 possessions

    Player       Min  Pts   FG   3P   FT  OR  DR  Ast  Stl  Blk  TO  PF  TF  +/-
    Okafor #23  1:10    0  0-0  0-0  0-0   0   0    0    0    0   0   0   0    0
    Reyes #11   1:10    1  0-0  0-0  1-2   0   0    0    0    0   0   0   0    0
    Diaz #4     0:30    2  1-1  0-0  0-0   0   0    0    0    0   0   0   0   +3
    Lin #5      1:10    0  0-0  0-0  0-0   0   0    0    0    0   0   0   0    0
    Novak #32   1:00    0  0-0  0-0  0-0   0   0    0    0    0   0   0   0   -2
    Shaw #12    0:50    0  0-0  0-0  0-0   0   0    0    0    0   0   0   0   -1
    Team           -    -    -    -    -   0   0    -    -    -   0   -   0    -
    Total       5:50    3  1-1  0-0  1-2   0   0    0    0    0   0   0   0    0

    Lineup          Min  Off  Def  Scored  Allowed   ORtg   DRtg     Net
    23 11 5 32 12  0:40    0    1       0        3      -  300.0       -
    23 11 4 5 32   0:20    1    0       1        0  100.0      -       -
    23 11 4 5 12   0:10    1    0       2        0  200.0      -       -
    Total          1:10    2    1       3        3  150.0  300.0  -150.0

    Owls: 3 points in 1 possession

    Player      Min  Pts   FG   3P   FT  OR  DR  Ast  Stl  Blk  TO  PF  TF  +/-
    Berg #23   1:10    0  0-0  0-0  0-0   0   0    0    0    0   0   0   0    0
    Cole #5    1:10    0  0-0  0-0  0-0   0   0    0    0    0   0   0   0    0
    Tanaka #7  0:20    0  0-0  0-0  0-0   0   0    0    0    0   0   1   0   -1
    Moss #10   1:10    0  0-0  0-0  0-0   0   0    0    0    0   0   1   0    0
    Petit #44  1:10    0  0-0  0-0  0-0   0   0    0    0    0   0   0   0    0
    Kim #8     0:50    3  1-1  1-1  0-0   0   1    0    0    0   0   0   0   +1
    Team          -    -    -    -    -   0   0    -    -    -   0   -   0    -
    Total      5:50    3  1-1  1-1  0-0   0   1    0    0    0   0   2   0    0

    Lineup         Min  Off  Def  Scored  Allowed   ORtg   DRtg     Net
    23 5 10 44 8  0:50    1    1       3        2  300.0  200.0  +100.0
    23 5 7 10 44  0:20    0    1       0        1      -  100.0       -
    Total         1:10    1    2       3        3  300.0  150.0  +150.0

    """
  codes = "@10:00 j32 @9:40 7f11x2 + 12/4 8/7 m r8 8+3 @9:00 10f11 4/32 4+2 @8:50"
  expect_account("{two_fives}q1 {codes}\n", expected, options: "--only box")
}

test "a period runs on to 0:00 only if another follows it" with scenarios {
  expected = """
    Hawks: 4 points in 2 possessions

    Player          Min  Pts   FG   3P   FT  OR  DR  Ast  Stl  Blk  TO  PF  TF  +/-
    Okafor #23    10:15    0  0-0  0-0  0-0   0   0    0    0    0   0   0   0   +2
    Reyes #11     10:15    2  1-1  0-0  0-0   0   0    0    0    0   0   0   0   +2
    Diaz #4     10:10.5    2  1-1  0-0  0-0   0   1    0    0    0   0   0   0   +2
    Lin #5        10:15    0  0-0  0-0  0-0   0   0    0    0    0   0   0   0   +2
    Novak #32     10:15    0  0-0  0-0  0-0   0   0    0    0    0   0   0   0   +2
    Shaw #12     0:04.5    0  0-0  0-0  0-0   0   0    0    0    0   0   0   0    0
    Team              -    -    -    -    -   0   0    -    -    -   0   -   0    -
    Total         51:15    4  2-2  0-0  0-0   0   1    0    0    0   0   0   0   +2

    Lineup             Min  Off  Def  Scored  Allowed   ORtg   DRtg     Net
    23 11 4 5 32   10:10.5    2    2       4        2  200.0  100.0  +100.0
    23 11 5 32 12   0:04.5    0    0       0        0      -      -       -
    Total            10:15    2    2       4        2  200.0  100.0  +100.0

    Owls: 2 points in 2 possessions

    Player       Min  Pts   FG   3P   FT  OR  DR  Ast  Stl  Blk  TO  PF  TF  +/-
    Berg #23   10:15    0  0-0  0-0  0-0   0   0    0    0    0   0   0   0   -2
    Cole #5    10:15    0  0-0  0-0  0-0   0   0    0    0    0   0   0   0   -2
    Tanaka #7  10:15    2  1-1  0-0  0-0   0   0    0    0    0   0   0   0   -2
    Moss #10    9:30    0  0-0  0-0  0-0   0   0    0    0    0   0   0   0    0
    Petit #44  10:15    0  0-0  0-0  0-0   0   0    0    0    0   0   0   0   -2
    Kim #8      0:45    0  0-1  0-0  0-0   0   0    0    0    0   0   0   0   -2
    Team           -    -    -    -    -   0   0    -    -    -   0   -   0    -
    Total      51:15    2  1-2  0-0  0-0   0   0    0    0    0   0   0   0   -2

    Lineup          Min  Off  Def  Scored  Allowed   ORtg   DRtg     Net
    23 5 7 10 44   9:30    1    1       2        2  200.0  200.0     0.0
    23 5 7 44 8    0:45    1    1       0        2    0.0  200.0  -200.0
    Total         10:15    2    2       2        4  100.0  200.0  -100.0

    """
  codes = "j32 11+2 @9:30 7+2 @0:04.5 12/4\nq2 @10:00 4/12 8/7 7/10 8m2 r4 @9:15 4+2"
  expect_account("{two_fives}q1 {codes}\n", expected, options: "--only box")
}

test "a rating's half is rounded up" with scenarios {
  expected = """
    Hawks: 1 point in 16 possessions

    Player       Min  Pts   FG   3P   FT  OR  DR  Ast  Stl  Blk  TO  PF  TF  +/-
    Okafor #23  0:00    0  0-0  0-0  0-0   0   0    0    0    0   0   0   0   -1
    Reyes #11   0:00    1  0-0  0-0  1-2   0   0    0    0    0   0   0   0   -1
    Diaz #4     0:00    0  0-0  0-0  0-0   0   0    0    0    0   0   0   0   -1
    Lin #5      0:00    0  0-0  0-0  0-0   0   0    0    0    0   0   0   0   -1
    Novak #32   0:00    0  0-0  0-0  0-0   0   0    0    0    0   0   0   0   -1
    Shaw #12    0:00    0  0-0  0-0  0-0   0   0    0    0    0   0   0   0    0
    Team           -    -    -    -    -   0   0    -    -    -  15   -   0    -
    Total       0:00    1  0-0  0-0  1-2   0   0    0    0    0  15   0   0   -1

    Lineup         Min  Off  Def  Scored  Allowed  ORtg  DRtg   Net
    23 11 4 5 32  0:00   16   15       1        2   6.3  13.3  -7.0
    Total         0:00   16   15       1        2   6.3  13.3  -7.0

    Owls: 2 points in 15 possessions

    Player      Min  Pts   FG   3P   FT  OR  DR  Ast  Stl  Blk  TO  PF  TF  +/-
    Berg #23   0:00    0  0-0  0-0  0-0   0   0    0    0    0   0   0   0   +1
    Cole #5    0:00    0  0-0  0-0  0-0   0   0    0    0    0   0   0   0   +1
    Tanaka #7  0:00    2  1-1  0-0  0-0   0   0    0    0    0   0   1   0   +1
    Moss #10   0:00    0  0-0  0-0  0-0   0   0    0    0    0   0   0   0   +1
    Petit #44  0:00    0  0-0  0-0  0-0   0   0    0    0    0   0   0   0   +1
    Kim #8     0:00    0  0-0  0-0  0-0   0   0    0    0    0   0   0   0    0
    Team          -    -    -    -    -   0   0    -    -    -  14   -   0    -
    Total      0:00    2  1-1  0-0  0-0   0   0    0    0    0  14   1   0   +1

    Lineup         Min  Off  Def  Scored  Allowed  ORtg  DRtg   Net
    23 5 7 10 44  0:00   15   16       2        1  13.3   6.3  +7.0
    Total         0:00   15   16       2        1  13.3   6.3  +7.0

    """
  codes = "j32 7f11x2 m + 7+2{" t".repeat(29)}"
  expect_account("{two_fives}q1 {codes}\n", expected, options: "--only box")
}

test "the box score comes last in the whole account" with scenarios {
  expected = """
    == plays ==
    Hawks (home) against Owls

    Period 1
    Possession  Clock  Score  Team   Play
                10:00         Hawks  The bench commits a technical foul, for 1 free throw
                       0-1    Owls   Tanaka #7 makes technical free throw 1 of 1
                              Hawks  Shaw #12 comes in for Diaz #4
    1 Hawks                   Hawks  Novak #32 gets the jump ball
                       2-1    Hawks  Reyes #11 makes a two

    == codes ==
    {two_fives}q1
    @10:00 htfx1 v7+1 h12/h4 jh32 h11+2  # possession 1, Hawks
    @9:48

    == points ==
    Hawks: 2 points in 1 possession

    Player      Points
    Okafor #23       0
    Reyes #11        2
    Diaz #4          0
    Lin #5           0
    Novak #32        0
    Shaw #12         0
    Total            2

    Lineup         Scored  Allowed  +/-
    23 11 4 5 32        0        1   -1
    23 11 5 32 12       2        0   +2
    Total               2        1   +1

    Owls: 1 point in 0 possessions

    Player     Points
    Berg #23        0
    Cole #5         0
    Tanaka #7       1
    Moss #10        0
    Petit #44       0
    Kim #8          0
    Total           1

    Lineup        Scored  Allowed  +/-
    23 5 7 10 44       1        2   -1
    Total              1        2   -1

    == box ==
    Hawks: 2 points in 1 possession

    Player       Min  Pts   FG   3P   FT  OR  DR  Ast  Stl  Blk  TO  PF  TF  +/-
    Okafor #23  0:12    0  0-0  0-0  0-0   0   0    0    0    0   0   0   0   +1
    Reyes #11   0:12    2  1-1  0-0  0-0   0   0    0    0    0   0   0   0   +1
    Diaz #4     0:00    0  0-0  0-0  0-0   0   0    0    0    0   0   0   0   -1
    Lin #5      0:12    0  0-0  0-0  0-0   0   0    0    0    0   0   0   0   +1
    Novak #32   0:12    0  0-0  0-0  0-0   0   0    0    0    0   0   0   0   +1
    Shaw #12    0:12    0  0-0  0-0  0-0   0   0    0    0    0   0   0   0   +2
    Team           -    -    -    -    -   0   0    -    -    -   0   -   1    -
    Total       1:00    2  1-1  0-0  0-0   0   0    0    0    0   0   0   1   +1

    Lineup          Min  Off  Def  Scored  Allowed   ORtg  DRtg  Net
    23 11 5 32 12  0:12    1    0       2        0  200.0     -    -
    23 11 4 5 32   0:00    0    0       0        1      -     -    -
    Total          0:12    1    0       2        1  200.0     -    -

    Owls: 1 point in 0 possessions

    Player      Min  Pts   FG   3P   FT  OR  DR  Ast  Stl  Blk  TO  PF  TF  +/-
    Berg #23   0:12    0  0-0  0-0  0-0   0   0    0    0    0   0   0   0   -1
    Cole #5    0:12    0  0-0  0-0  0-0   0   0    0    0    0   0   0   0   -1
    Tanaka #7  0:12    1  0-0  0-0  1-1   0   0    0    0    0   0   0   0   -1
    Moss #10   0:12    0  0-0  0-0  0-0   0   0    0    0    0   0   0   0   -1
    Petit #44  0:12    0  0-0  0-0  0-0   0   0    0    0    0   0   0   0   -1
    Kim #8     0:00    0  0-0  0-0  0-0   0   0    0    0    0   0   0   0    0
    Team          -    -    -    -    -   0   0    -    -    -   0   -   0    -
    Total      1:00    1  0-0  0-0  1-1   0   0    0    0    0   0   0   0   -1

    Lineup         Min  Off  Def  Scored  Allowed  ORtg   DRtg  Net
    23 5 7 10 44  0:12    0    1       1        2     -  200.0    -
    Total         0:12    0    1       1        2     -  200.0    -

    """
  expect_account("{two_fives}q1 @10:00 htf 7+1 12/4 j32 11+2 @9:48\n", expected)
}

test "a game with a mistake has no box score" with scenarios {
  reason = "it could be either team, so write rh5 for Hawks or rv5 for Owls"
  input = "{two_fives}q1 @10:00 j32 11m2 r5 @9:40\n"
  expect_refusal(input, "line 17, code 5 (r5): {reason}", options: "--only box")
}

test "a put-back and a breakaway need no number" with scenarios {
  expected = """
    Hawks (home) against Owls

    Period 1
    Possession  Clock  Score  Team   Play
    1 Hawks     10:00         Hawks  Novak #32 gets the jump ball
                              Hawks  Okafor #23 misses a three
                              Hawks  Reyes #11 gets the offensive rebound
                              Hawks  Reyes #11 misses a two
                              Hawks  Reyes #11 gets the offensive rebound
                       2-0    Hawks  Reyes #11 makes a two
    2 Owls      9:31          Owls   Tanaka #7 turns the ball over, stolen by Diaz #4
    3 Hawks            4-0    Hawks  Diaz #4 makes a two

    """
  codes = "@10:00 j32 23m3 r11 m2 r11 +2 @9:31 7ts4 +2"
  expect_account("{two_fives}q1 {codes}\n", expected, options: "--only plays")
}

test "the explicit codes name the shooter of a field goal with no number" with scenarios {
  expected = two_fives + """
    q1
    jh32 h32m3 rv5  # possession 1, Hawks
    v5m2bh5 rh23  # possession 2, Owls
    h23+2ah4  # possession 3, Hawks
    v10tsh5  # possession 4, Owls
    h5+3ah11  # possession 5, Hawks

    """
  codes = "j32 m3 rv5 m2b5 rh23 h+2a4 10ts5 +3a11"
  expect_account("{two_fives}q1 {codes}\n", expected, options: "--only codes")
}

test "a foul may come with a basket that has no number" with scenarios {
  expected = """
    Hawks (home) against Owls

    Period 1
    Possession  Clock  Score  Team   Play
    1 Hawks                   Hawks  Novak #32 gets the jump ball
                              Hawks  Diaz #4 misses a two
                              Hawks  Novak #32 gets the offensive rebound
                       2-0    Hawks  Novak #32 makes a two
                              Owls   Petit #44 commits a foul on Novak #32, for 1 free throw
                              Hawks  Novak #32 misses free throw 1 of 1
                              Hawks  Reyes #11 gets the offensive rebound
                       4-0    Hawks  Reyes #11 makes a two
                              Owls   Tanaka #7 commits a foul on Diaz #4, for 2 free throws
                       5-0    Hawks  Diaz #4 makes free throw 1 of 2
                              Hawks  Diaz #4 misses free throw 2 of 2
                              Owls   Moss #10 gets the defensive rebound
    2 Owls                    Owls   Moss #10 misses a three

    """
  codes = "j32 4m2 r32 +2 44fx1 m r11 +2 &7f4x2 +1 m1 r10 M3"
  expect_account("{two_fives}q1 {codes}\n", expected, options: "--only plays")
}

test "a put-back counts for the five on court after late marks and substitutions" with scenarios {
  expected = """
    Hawks: 3 points in 1 possession

    Player       Min  Pts   FG   3P   FT  OR  DR  Ast  Stl  Blk  TO  PF  TF  +/-
    Okafor #23  1:00    0  0-0  0-0  0-0   0   0    0    0    0   0   0   0   +1
    Reyes #11   1:00    2  1-1  0-0  0-0   1   0    0    0    0   0   0   0   +1
    Diaz #4     0:20    1  0-0  0-0  1-2   0   0    0    0    0   0   0   0   +1
    Lin #5      1:00    0  0-0  0-0  0-0   0   0    0    0    0   0   0   0   +1
    Novak #32   1:00    0  0-0  0-0  0-0   0   0    0    0    0   0   0   0   +1
    Shaw #12    0:40    0  0-0  0-0  0-0   0   0    0    0    0   0   0   0    0
    Team           -    -    -    -    -   0   0    -    -    -   0   -   0    -
    Total       5:00    3  1-1  0-0  1-2   1   0    0    0    0   0   0   0   +1

    Lineup          Min  Off  Def  Scored  Allowed   ORtg   DRtg     Net
    23 11 5 32 12  0:40    1    1       2        2  200.0  200.0     0.0
    23 11 4 5 32   0:20    0    0       1        0      -      -       -
    Total          1:00    1    1       3        2  300.0  200.0  +100.0

    Owls: 2 points in 1 possession

    Player      Min  Pts   FG   3P   FT  OR  DR  Ast  Stl  Blk  TO  PF  TF  +/-
    Berg #23   1:00    0  0-0  0-0  0-0   0   0    0    0    0   0   0   0   -1
    Cole #5    1:00    0  0-0  0-0  0-0   0   0    0    0    0   0   0   0   -1
    Tanaka #7  0:20    0  0-0  0-0  0-0   0   0    0    0    0   0   1   0   -1
    Moss #10   1:00    0  0-1  0-1  0-0   0   0    0    0    0   0   0   0   -1
    Petit #44  1:00    0  0-0  0-0  0-0   0   0    0    0    0   0   0   0   -1
    Kim #8     0:40    2  1-1  0-0  0-0   1   0    0    0    0   0   0   0    0
    Team          -    -    -    -    -   0   0    -    -    -   0   -   0    -
    Total      5:00    2  1-2  0-1  0-0   1   0    0    0    0   0   1   0   -1

    Lineup         Min  Off  Def  Scored  Allowed   ORtg   DRtg     Net
    23 5 10 44 8  0:40    1    1       2        2  200.0  200.0     0.0
    23 5 7 10 44  0:20    0    0       0        1      -      -       -
    Total         1:00    1    1       2        3  200.0  300.0  -100.0

    """
  codes = "@10:00 j32 7f4x2 + m r11 @9:40 12/4 8/7 +2 @9:20 10m3 r8 +2 @9:00"
  expect_account("{two_fives}q1 {codes}\n", expected, options: "--only box")
}

test "a shot needs its number after a team rebound, a technical or a new period" with scenarios {
  reason = "the shooter's number is needed, as in 23+2"
  (codes, place) =
    each(("rh +2", "code 5 (+2)"), ("r11 vtf 4+1 +2", "code 7 (+2)"), ("r11 q2 m2", "code 6 (m2)"))
  expect_refusal("{two_fives}q1 j32 23m3 {codes}\n", "line 17, {place}: {reason}")
}

test "a field goal with no number isn't taken for a free throw that's due" with scenarios {
  reason = "a free throw is due for Hawks"
  expect_refusal("{two_fives}q1 j32 23m3 r11 7f11x2 +2\n", "line 17, code 6 (+2): {reason}")
}

test "a number written with # is refused, and isn't taken for a comment" with scenarios {
  five = "1\n2\n3\n4\n5\n"
  (input, line) = each(
    ("{two_twelves.replace("23 Okafor", "#23 Okafor")}q1 j32 m2 r23 +2\n", 2),
    ("{two_twelves}q1 j32 11+2 #7+2 4+3\n", 18),
    ("home Team #1\n{five}visitors Team #2\n{five}q1 jh 1+2\n", 1),
  )
  reason = "write the number without #, or put a space after # for a comment"
  expect_refusal(input, "line {line}: {reason}")
}

test "a player's name can't swallow the next player, or the plays" with scenarios {
  (input, line) = each(
    ("{two_twelves.replace("Diaz\n", "Diaz  ")}q1 j32 23m3 r5 +2\n", 4),
    ("{two_twelves.trim_end()}q1 j32 +2 7+3\n", 16),
  )
  reason = "a player's name can't have a digit, so start a new line for the next player or for q1"
  expect_refusal(input, "line {line}: {reason}")
}

test "a technical foul needs a letter if its number is on the other team's bench" with scenarios {
  reason = "it could be either team, so write htfx1 for Hawks or v12tfx1 for Owls"
  expect_refusal("{two_twelves}q1 j32 12/7 12tf 23+1\n", "line 18, code 4 (12tf): {reason}")
}

test "the refusal for a forgotten & offers it" with scenarios {
  reason = "7 isn't on court for Hawks, and the ball is with Owls, so their foul is an offensive"
    + " one, as in 5of; if it came with the score, write &7f11x2"
  expect_refusal("{two_twelves}q1 j32 11+2 7f11x2 + +\n", "line 18, code 4 (7f11x2): {reason}")
}

test "a put-back after its shooter's substitution is refused, with the way out" with scenarios {
  reason = "11 isn't on court for Hawks, so the shooter's number is needed"
    + "; if the shot was 11's, put it before the lineup change"
  expect_refusal("{two_twelves}q1 j32 m2 r11 12/11 +2\n", "line 18, code 6 (+2): {reason}")
}

test "comments, a team's digits and the codes that refusals offer are accepted" with scenarios {
  rosters = two_twelves.replace("Hawks", "76ers")
  commented = rosters.replace("Okafor", "Okafor # 2 fouls on #23").replace("Kim", "Kim #late")
  codes = "j32 12/7 htfx1 23+1 v12tfx1 23m1 10tfx0 4m2 r12 +2 4m2 r11 h12/11 11/12 +2 &10f11x2 + +"
  expected = rosters + """
    q1
    jh32 v12/v7 htfx1 v23+1 v12tfx1 h23m1 v10tfx0 h4m2 rv12  # possession 1, 76ers
    v12+2  # possession 2, Owls
    h4m2 rh11 h12/h11 h11/h12 h11+2 &v10fh11x2 h11+1 h11+1  # possession 3, 76ers

    """
  expect_account("{commented}q1 {codes}\n", expected, options: "--only codes")
}

test "the play-by-play has words for fouls, team plays and a new five" with scenarios {
  expected = """
    Hawks (home) against Owls

    Period 1
    Possession  Clock   Score  Team   Play
    1 Owls                     Owls   Jump ball won
                               Owls   Tanaka #7 commits an offensive foul on Diaz #4
    2 Hawks                    Owls   Moss #10 commits a foul on Diaz #4, for a one-and-one
                        1-0    Hawks  Diaz #4 makes the first of a one-and-one
                               Hawks  The bench commits a technical foul, for 1 free throw
                        1-1    Owls   Petit #44 makes technical free throw 1 of 1
                               Hawks  Diaz #4 misses free throw 2 of 2
                               Hawks  Team rebound, offensive
                               Hawks  Team turnover
    3 Owls      0:03.4         Owls   Tanaka #7 misses a three, blocked by Novak #32

    Period 2
    Possession  Clock  Score  Team   Play
                              Hawks  On court: Okafor #23, Diaz #4, Lin #5, Novak #32, Shaw #12
    4 Hawks                   Owls   Cole #5 commits a flagrant foul on Shaw #12, for 1 free throw and the ball
                       2-1    Hawks  Shaw #12 makes free throw 1 of 1
                       5-1    Hawks  Shaw #12 makes a three

    """
  codes = "jv 7of4 10f4x1+1 + htf 44+1 m rh t @0:03.4 7m3b32\nq2 h=12,32,5,4,23 5ff12x1 + 12+3"
  expect_account("{two_twelves}q1 {codes}\n", expected, options: "--only plays")
}

test "the points part lists the fives that played, in the order that they did" with scenarios {
  expected = """
    Hawks: 6 points in 3 possessions

    Player      Points
    Okafor #23       0
    Reyes #11        4
    Diaz #4          0
    Lin #5           0
    Novak #32        0
    Shaw #12         2
    Total            6

    Lineup         Scored  Allowed  +/-
    23 11 5 32 12       2        0   +2
    23 11 4 5 32        2        3   -1
    23 4 5 32 12        2        0   +2
    Total               6        3   +3

    Owls: 3 points in 2 possessions

    Player     Points
    Berg #23        0
    Cole #5         0
    Tanaka #7       3
    Moss #10        0
    Petit #44       0
    Kim #8          0
    Weber #12       0
    Total           3

    Lineup        Scored  Allowed  +/-
    23 5 7 10 44       3        2   +1
    23 5 44 8 12       0        4   -4
    Total              3        6   -3

    """
  codes = "@10:00 @9:00 12/4 j32 11+2 @8:00 4/12 7+3 8/7 12/10 44f11x2 + 12/32 + 32/12 8m2 r4 @8:00 12/11 12+2 @5:00"
  expect_account("{two_twelves}q1 {codes}\n", expected, options: "--only points")
}

test "the box score lists the fives with time or a play, most minutes first" with scenarios {
  expected = """
    Hawks: 6 points in 3 possessions

    Player        Min  Pts   FG   3P   FT  OR  DR  Ast  Stl  Blk  TO  PF  TF  +/-
    Okafor #23   5:00    0  0-0  0-0  0-0   0   0    0    0    0   0   0   0   +3
    Reyes #11    2:00    4  1-1  0-0  2-2   0   0    0    0    0   0   0   0   +1
    Diaz #4      4:00    0  0-0  0-0  0-0   0   1    0    0    0   0   0   0   +1
    Lin #5       5:00    0  0-0  0-0  0-0   0   0    0    0    0   0   0   0   +3
    Novak #32    5:00    0  0-0  0-0  0-0   0   0    0    0    0   0   0   0   +3
    Shaw #12     4:00    2  1-1  0-0  0-0   0   0    0    0    0   0   0   0   +4
    Team            -    -    -    -    -   0   0    -    -    -   0   -   0    -
    Total       25:00    6  2-2  0-0  2-2   0   1    0    0    0   0   0   0   +3

    Lineup          Min  Off  Def  Scored  Allowed   ORtg   DRtg    Net
    23 4 5 32 12   3:00    1    0       2        0  200.0      -      -
    23 11 4 5 32   1:00    1    2       2        3  200.0  150.0  +50.0
    23 11 5 32 12  1:00    1    0       2        0  200.0      -      -
    Total          5:00    3    2       6        3  200.0  150.0  +50.0

    Owls: 3 points in 2 possessions

    Player       Min  Pts   FG   3P   FT  OR  DR  Ast  Stl  Blk  TO  PF  TF  +/-
    Berg #23    5:00    0  0-0  0-0  0-0   0   0    0    0    0   0   0   0   -3
    Cole #5     5:00    0  0-0  0-0  0-0   0   0    0    0    0   0   0   0   -3
    Tanaka #7   2:00    3  1-1  1-1  0-0   0   0    0    0    0   0   0   0   +1
    Moss #10    2:00    0  0-0  0-0  0-0   0   0    0    0    0   0   0   0   +1
    Petit #44   5:00    0  0-0  0-0  0-0   0   0    0    0    0   0   1   0   -3
    Kim #8      3:00    0  0-1  0-0  0-0   0   0    0    0    0   0   0   0   -4
    Weber #12   3:00    0  0-0  0-0  0-0   0   0    0    0    0   0   0   0   -4
    Team           -    -    -    -    -   0   0    -    -    -   0   -   0    -
    Total      25:00    3  1-2  1-1  0-0   0   0    0    0    0   0   1   0   -3

    Lineup         Min  Off  Def  Scored  Allowed   ORtg   DRtg     Net
    23 5 44 8 12  3:00    1    2       0        4    0.0  200.0  -200.0
    23 5 7 10 44  2:00    1    1       3        2  300.0  200.0  +100.0
    Total         5:00    2    3       3        6  150.0  200.0   -50.0

    """
  codes = "@10:00 @9:00 12/4 j32 11+2 @8:00 4/12 7+3 8/7 12/10 44f11x2 + 12/32 + 32/12 8m2 r4 @8:00 12/11 12+2 @5:00"
  expect_account("{two_twelves}q1 {codes}\n", expected, options: "--only box")
}

test "a named file may have any capitals, spacing and line breaks" with scenarios {
  file = "VISITORS Night  Owls\r\n0\r\n5\r\n6\r\n7\r\n8\r\n"
    + "home Hawks #late\r\n0\r\n00 Bo  Lee\r\n1\r\n2\r\n3\r\n"
    + "Q1 @10:00 00M2 rv0 # kicked out\r+3a5\r\nq2 q3 5f0x2 + @0:09.0"
  expected = """
    home Hawks
    0
    00 Bo Lee
    1
    2
    3

    visitors Night Owls
    0
    5
    6
    7
    8

    q1
    @10:00 h00m2 rv0  # possession 1, Hawks
    v0+3av5  # possession 2, Night Owls

    q2

    q3
    v5fh0x2 h0+1  # possession 3, Hawks
    @0:09

    """
  with_tool(() => {
    scenarios.write_file("game.txt", file)
    expect run_command("game.txt --only codes") == CommandResult { stdout: expected }
  })
}

test "a comment doesn't make two teams' names differ" with scenarios {
  expect_refusal(
    "{two_twelves.replace("Owls", "Hawks # away")}q1 j32\n",
    "line 9: both teams have the same name, \"Hawks\"",
  )
}

test "a clock that goes up is named before a later line's number with #" with scenarios {
  expect_refusal(
    "{two_twelves}q1 @9:00 j32 @9:30\n11+2 #7+2\n",
    "line 18, code 4 (@9:30): the clock was already down to 9:00 in this period",
  )
}

test "a technical foul that could be on the visitors' bench keeps its award" with scenarios {
  reason = "it could be either team, so write h12tfx2 for Hawks or vtfx2 for Owls"
  expect_refusal("{two_twelves}q1 j32 12/4 12tfx2\n", "line 18, code 4 (12tfx2): {reason}")
}

test "a put-back can't be assisted by its shooter" with scenarios {
  reason = "it needs two different players"
  expect_refusal("{two_twelves}q1 j32 m2 r11 +2a11\n", "line 18, code 5 (+2a11): {reason}")
}
