// What the command says of a game that it refuses.
import server/scenarios
import ../main { expect_refusal }
import ../samples { two_fives, two_twelves }

// ---- Rosters and comments ----

test "teams with the same name are refused at the second one's line" with scenarios {
  five = "1\n2\n3\n4\n5\n"
  (first, second) = each(("home", "visitors"), ("visitors", "home"))
  expect_refusal(
    "{first} Team # 1\n{five}{second} Team # 2\n{five}q1 jh 1+2\n",
    "line 7: both teams have the same name, \"Team\"",
  )
}

test "a comment doesn't make two teams' names differ" with scenarios {
  expect_refusal(
    "{two_twelves.replace("Owls", "Hawks # away")}q1 j32\n",
    "line 9: both teams have the same name, \"Hawks\"",
  )
}

test "a player's name can't swallow the next player, or the plays" with scenarios {
  (input, line) = each(
    ("{two_twelves.replace("Diaz\n", "Diaz  ")}q1 j32 23m3 r5 +2\n", 4),
    ("{two_twelves.trim_end()}q1 j32 +2 7+3\n", 16),
  )
  reason = "a player's name can't have a digit, so start a new line for the next player or for q1"
  expect_refusal(input, "line {line}: {reason}")
}

test "a number written with # is refused, and isn't taken for a comment" with scenarios {
  five = "1\n2\n3\n4\n5\n"
  (input, line) = each(
    ("{two_twelves.replace("23 Okafor", "#23 Okafor")}q1 j32 m2 r23 +2\n", 2),
    ("{two_twelves}q1 j32 11+2 #7+2 4+3\n", 18),
    ("home Team #1\n{five}visitors Team #2\n{five}q1 jh 1+2\n", 1),
  )
  reason = "write the number without #, or put a space after # for a comment"
  expect_refusal(input, "line {line}: {reason}")
}

// ---- The clock ----

test "a mark of 1000 minutes is a mistake in the game" with scenarios {
  message = "line 17, code 2 (@1000:00): the clock has to be under 1000 minutes"
  expect_refusal("{two_fives}q1 @1000:00 j32\n", message, options: "--only plays")
}

test "a clock that goes up is named before a later line's number with #" with scenarios {
  expect_refusal(
    "{two_twelves}q1 @9:00 j32 @9:30\n11+2 #7+2\n",
    "line 18, code 4 (@9:30): the clock was already down to 9:00 in this period",
  )
}

// ---- Fouls ----

test "& is refused after a miss" with scenarios {
  reason = "7 isn't on court for Hawks, and a foul takes & only just after the other team's score"
  expect_refusal("{two_fives}q1 j32 11m2 &7f4x2 + +\n", "line 17, code 4 (&7f4x2): {reason}")
}

test "the refusal for a forgotten & offers it" with scenarios {
  reason = "7 isn't on court for Hawks, and the ball is with Owls, so their foul is an offensive"
    + " one, as in 5of; if it came with the score, write &7f11x2"
  expect_refusal("{two_twelves}q1 j32 11+2 7f11x2 + +\n", "line 18, code 4 (7f11x2): {reason}")
}

test "a take foul over a loose ball needs a letter on shared numbers" with scenarios {
  reason = "it could be either team, so write h5kfv23x1 for Hawks or v5kfh23x1 for Owls"
  expect_refusal("{two_fives}q1 j32 11m2 5kf23 +\n", "line 17, code 4 (5kf23): {reason}")
}

test "a technical foul needs a letter if its number is on the other team's bench" with scenarios {
  reason = "it could be either team, so write htfx1 for Hawks or v12tfx1 for Owls"
  expect_refusal("{two_twelves}q1 j32 12/7 12tf 23+1\n", "line 18, code 4 (12tf): {reason}")
}

test "a technical foul that could be on the visitors' bench keeps its award" with scenarios {
  reason = "it could be either team, so write h12tfx2 for Hawks or vtfx2 for Owls"
  expect_refusal("{two_twelves}q1 j32 12/4 12tfx2\n", "line 18, code 4 (12tfx2): {reason}")
}

// ---- Field goals with no number ----

test "a shot needs its number after a team rebound, a technical or a new period" with scenarios {
  reason = "the shooter's number is needed, as in 23+2"
  (codes, place) =
    each(("rh +2", "code 5 (+2)"), ("r11 vtf 4+1 +2", "code 7 (+2)"), ("r11 q2 m2", "code 6 (m2)"))
  expect_refusal("{two_fives}q1 j32 23m3 {codes}\n", "line 17, {place}: {reason}")
}

test "a field goal with no number isn't taken for a free throw that's due" with scenarios {
  reason = "a free throw is due for Hawks"
  expect_refusal("{two_fives}q1 j32 23m3 r11 7f11x2 +2\n", "line 17, code 6 (+2): {reason}")
}

test "a put-back after its shooter's substitution is refused, with the way out" with scenarios {
  reason = "11 isn't on court for Hawks, so the shooter's number is needed"
    + "; if the shot was 11's, put it before the lineup change"
  expect_refusal("{two_twelves}q1 j32 m2 r11 12/11 +2\n", "line 18, code 6 (+2): {reason}")
}

test "a put-back can't be assisted by its shooter" with scenarios {
  reason = "it needs two different players"
  expect_refusal("{two_twelves}q1 j32 m2 r11 +2a11\n", "line 18, code 5 (+2a11): {reason}")
}
