// These tests run the real main on a simulated machine.
import server/scenarios { CommandResult, run_command, start_command }
import ./samples { sample_rosters }

// Runs a test's commands on a machine that has a short game in the file "game".
fn with_tool(scene: fn()) {
  game_file = "{sample_rosters}q1 @10:00 jh 23m3 rh11 @9:41 11+2a4\nq2 5+3\n"
  scenarios.run(main, autostart: false, files: [("game", game_file)], scene)
}

const expected_plays = """
  Hawks (home) against Owls

  Period 1
  Possession  Clock  Score  Team   Play
  1 Hawks     10:00         Hawks  Jump ball won
                            Hawks  Okafor #23 misses a three
                            Hawks  Reyes #11 gets the offensive rebound
              9:41   2-0    Hawks  Reyes #11 makes a two, assisted by Diaz #4

  Period 2
  Possession  Clock  Score  Team  Play
  2 Owls             2-3    Owls  Tanaka #5 makes a three

  """

test "the spec's example is described play by play" with scenarios {
  with_tool(() => {
    expect run_command("game --only plays") == CommandResult { stdout: expected_plays }
  })
}

test "the whole account has every part, each under a heading" with scenarios {
  with_tool(() => {
    codes = run_command("game --only codes").stdout
    expect codes.contains("jh h23m3 rh11 @9:41 h11+2ah4  # possession 1, Hawks\n")
    points = run_command("game --only points").stdout
    expect points.starts_with("Hawks: 2 points in 1 possession\n")
    box = run_command("game --only box").stdout
    expect box.contains("ORtg")
    expect run_command("game") == CommandResult {
      stdout: "== plays ==\n{expected_plays}\n== codes ==\n{codes}\n== points ==\n{points}"
        + "\n== box ==\n{box}",
    }
  })
}

test "a mistake on standard input exits with 1, and prints no account" with scenarios {
  with_tool(() => {
    expect run_command(each("", "-"), input: "{sample_rosters}q1 1+2 oops") == CommandResult {
      exit_code: 1,
      stderr: "courtside: line 17, code 3 (oops): this isn't a code\n",
    }
  })
}

test "a file that can't be read exits with 2" with scenarios {
  with_tool(() => {
    expect run_command("x")
      == CommandResult { exit_code: 2, stderr: "courtside: \"x\": no such file or folder\n" }
  })
}

test "a reader that goes away ends the tool with 141" with scenarios {
  with_tool(() => {
    process = start_command("game")
    process.close_output()
    expect process.wait_for_exit(1m) == 141
  })
}

// Both teams start with a 5 and a 23. Play begins on line 17.
const two_fives = """
  home Hawks
  23 Okafor
  11 Reyes
  4 Diaz
  5 Lin
  32 Novak
  12 Shaw

  visitors Owls
  23 Berg
  5 Cole
  7 Tanaka
  10 Moss
  44 Petit
  8 Kim


  """

fn expect_account(section: Str, codes: Str, expected: Str) {
  with_tool(() => {
    expect run_command("--only {section}", input: "{two_fives}q1 {codes}\n")
      == CommandResult { stdout: expected }
  })
}

fn expect_refusal(input: Str, message: Str) {
  with_tool(() => {
    expect run_command("", input: input)
      == CommandResult { exit_code: 1, stderr: "courtside: {message}\n" }
  })
}

test "a foul as the basket goes in gives its free throws to the team that scored" with scenarios {
  expected = """
    Hawks (home) against Owls

    Period 1
    Possession  Clock  Score  Team   Play
    1 Hawks                   Hawks  Novak #32 gets the jump ball
                       2-0    Hawks  Reyes #11 makes a two
                              Owls   Cole #5 commits a foul on Okafor #23, for 2 free throws
                       3-0    Hawks  Okafor #23 makes free throw 1 of 2
                       4-0    Hawks  Okafor #23 makes free throw 2 of 2
    2 Owls             4-2    Owls   Tanaka #7 makes a two

    """
  expect_account("plays", "j32 11+2 &5f23x2 + + 7+2", expected)
}

test "the explicit codes keep an &, except with x1" with scenarios {
  expected = two_fives + """
    q1
    jh32 h11+2 &v7ffh11x2 h11+1 h11m1 h4+3 &v10fh4 h4m2 rv7  # possession 1, Hawks
    v7+2 h5fv7x1 v7+1  # possession 2, Owls
    h11+2  # possession 3, Hawks
    h5fv23x2 v23+1 v23+1  # possession 4, Owls

    """
  expect_account(
    "codes",
    "j32 11+2 &7ff11 + m 4+3 &10f4 4m2 r7 7+2 &5fx1 + 11+2 5f23x2 + +",
    expected,
  )
}

test "a one-and-one that comes with a basket counts for the five at the foul" with scenarios {
  expected = """
    Hawks: 3 points in 1 possession

    Player      Points
    Okafor #23       1
    Reyes #11        2
    Diaz #4          0
    Lin #5           0
    Novak #32        0
    Shaw #12         0
    Total            3

    Lineup         Scored  Allowed  +/-
    23 11 4 5 32        3        0   +3
    23 11 5 32 12       0        3   -3
    Total               3        3    0

    Owls: 3 points in 1 possession

    Player     Points
    Berg #23        0
    Cole #5         0
    Tanaka #7       3
    Moss #10        0
    Petit #44       0
    Kim #8          0
    Total           3

    Lineup        Scored  Allowed  +/-
    23 5 7 10 44       3        3    0
    Total              3        3    0

    """
  expect_account("points", "j32 11+2 &5fx1+1 12/4 23+1 m r7 7+3", expected)
}

test "& is refused after a miss" with scenarios {
  reason = "7 isn't on court for Hawks, and a foul takes & only just after the other team's score"
  expect_refusal("{two_fives}q1 j32 11m2 &7f4x2 + +\n", "line 17, code 4 (&7f4x2): {reason}")
}

test "a take foul's free throw is the fouled team's, and so is the ball" with scenarios {
  expected = """
    Hawks (home) against Owls

    Period 1
    Possession  Clock  Score  Team   Play
    1 Hawks                   Hawks  Novak #32 gets the jump ball
                       2-0    Hawks  Reyes #11 makes a two
    2 Owls      9:00          Hawks  Lin #5 commits a take foul on Berg #23, for 1 free throw and the ball
                              Owls   Berg #23 misses free throw 1 of 1
                       2-2    Owls   Tanaka #7 makes a two

    """
  expect_account("plays", "j32 11+2 @9:00 5kf23 m 7+2", expected)
}

test "anyone may shoot for a take foul or a technical one" with scenarios {
  expected = two_fives + """
    q1
    jh32 v7kfh4x1 h11+1 vtfx2 h11+1 h4m1 htfx2 v7+1 v7+1 h4+2  # possession 1, Hawks
    h4kfx1 v10+1 v10+3  # possession 2, Owls

    """
  expect_account("codes", "j32 7kf4 11+1 vtfx2 11+1 4m1 htfx2 7+1 + 4+2 4kf 10+1 10+3", expected)
}

test "a take foul over a loose ball needs a letter on shared numbers" with scenarios {
  reason = "it could be either team, so write h5kfv23x1 for Hawks or v5kfh23x1 for Owls"
  expect_refusal("{two_fives}q1 j32 11m2 5kf23 +\n", "line 17, code 4 (5kf23): {reason}")
}

test "teams with the same name are refused at the second one's line" with scenarios {
  five = "1\n2\n3\n4\n5\n"
  (first, second) = each(("home", "visitors"), ("visitors", "home"))
  expect_refusal(
    "{first} Team #1\n{five}{second} Team #2\n{five}q1 jh 1+2\n",
    "line 7: both teams have the same name, \"Team\"",
  )
}

test "a mark of 1000 minutes is a mistake in the game" with scenarios {
  with_tool(() => {
    expect run_command("--only plays", input: "{two_fives}q1 @1000:00 j32\n") == CommandResult {
      exit_code: 1,
      stderr: "courtside: line 17, code 2 (@1000:00): the clock has to be under 1000 minutes\n",
    }
  })
}
