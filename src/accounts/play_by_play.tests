// What the command prints with --only plays.
import server/scenarios
import ../main { expect_account }
import ../samples { two_fives, two_twelves }

// ---- Fouls ----

test "the play-by-play has words for fouls, team plays and a new five" with scenarios {
  expected = """
    Hawks (home) against Owls

    Period 1
    Possession  Clock   Score  Team   Play
    1 Owls                     Owls   Jump ball won
                               Owls   Tanaka #7 commits an offensive foul on Diaz #4
    2 Hawks                    Owls   Moss #10 commits a foul on Diaz #4, for a one-and-one
                        1-0    Hawks  Diaz #4 makes the first of a one-and-one
                               Hawks  The bench commits a technical foul, for 1 free throw
                        1-1    Owls   Petit #44 makes technical free throw 1 of 1
                               Hawks  Diaz #4 misses free throw 2 of 2
                               Hawks  Team rebound, offensive
                               Hawks  Team turnover
    3 Owls      0:03.4         Owls   Tanaka #7 misses a three, blocked by Novak #32

    Period 2
    Possession  Clock  Score  Team   Play
                              Hawks  On court: Okafor #23, Diaz #4, Lin #5, Novak #32, Shaw #12
    4 Hawks                   Owls   Cole #5 commits a flagrant foul on Shaw #12, for 1 free throw and the ball
                       2-1    Hawks  Shaw #12 makes free throw 1 of 1
                       5-1    Hawks  Shaw #12 makes a three

    """
  codes = "jv 7of4 10f4x1+1 + htf 44+1 m rh t @0:03.4 7m3b32\nq2 h=12,32,5,4,23 5ff12x1 + 12+3"
  expect_account("{two_twelves}q1 {codes}\n", expected, options: "--only plays")
}

test "a foul as the basket goes in gives its free throws to the team that scored" with scenarios {
  expected = """
    Hawks (home) against Owls

    Period 1
    Possession  Clock  Score  Team   Play
    1 Hawks                   Hawks  Novak #32 gets the jump ball
                       2-0    Hawks  Reyes #11 makes a two
                              Owls   Cole #5 commits a foul on Okafor #23, for 2 free throws
                       3-0    Hawks  Okafor #23 makes free throw 1 of 2
                       4-0    Hawks  Okafor #23 makes free throw 2 of 2
    2 Owls             4-2    Owls   Tanaka #7 makes a two

    """
  expect_account("{two_fives}q1 j32 11+2 &5f23x2 + + 7+2\n", expected, options: "--only plays")
}

test "a take foul's free throw is the fouled team's, and so is the ball" with scenarios {
  expected = """
    Hawks (home) against Owls

    Period 1
    Possession  Clock  Score  Team   Play
    1 Hawks                   Hawks  Novak #32 gets the jump ball
                       2-0    Hawks  Reyes #11 makes a two
    2 Owls      9:00          Hawks  Lin #5 commits a take foul on Berg #23, for 1 free throw and the ball
                              Owls   Berg #23 misses free throw 1 of 1
                       2-2    Owls   Tanaka #7 makes a two

    """
  expect_account("{two_fives}q1 j32 11+2 @9:00 5kf23 m 7+2\n", expected, options: "--only plays")
}

// ---- Field goals with no number ----

test "a put-back and a breakaway need no number" with scenarios {
  expected = """
    Hawks (home) against Owls

    Period 1
    Possession  Clock  Score  Team   Play
    1 Hawks     10:00         Hawks  Novak #32 gets the jump ball
                              Hawks  Okafor #23 misses a three
                              Hawks  Reyes #11 gets the offensive rebound
                              Hawks  Reyes #11 misses a two
                              Hawks  Reyes #11 gets the offensive rebound
                       2-0    Hawks  Reyes #11 makes a two
    2 Owls      9:31          Owls   Tanaka #7 turns the ball over, stolen by Diaz #4
    3 Hawks            4-0    Hawks  Diaz #4 makes a two

    """
  codes = "@10:00 j32 23m3 r11 m2 r11 +2 @9:31 7ts4 +2"
  expect_account("{two_fives}q1 {codes}\n", expected, options: "--only plays")
}

test "a foul may come with a basket that has no number" with scenarios {
  expected = """
    Hawks (home) against Owls

    Period 1
    Possession  Clock  Score  Team   Play
    1 Hawks                   Hawks  Novak #32 gets the jump ball
                              Hawks  Diaz #4 misses a two
                              Hawks  Novak #32 gets the offensive rebound
                       2-0    Hawks  Novak #32 makes a two
                              Owls   Petit #44 commits a foul on Novak #32, for 1 free throw
                              Hawks  Novak #32 misses free throw 1 of 1
                              Hawks  Reyes #11 gets the offensive rebound
                       4-0    Hawks  Reyes #11 makes a two
                              Owls   Tanaka #7 commits a foul on Diaz #4, for 2 free throws
                       5-0    Hawks  Diaz #4 makes free throw 1 of 2
                              Hawks  Diaz #4 misses free throw 2 of 2
                              Owls   Moss #10 gets the defensive rebound
    2 Owls                    Owls   Moss #10 misses a three

    """
  codes = "j32 4m2 r32 +2 44fx1 m r11 +2 &7f4x2 +1 m1 r10 M3"
  expect_account("{two_fives}q1 {codes}\n", expected, options: "--only plays")
}
