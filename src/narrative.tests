import ./samples { sample_game }

// Returns the description of the last of these plays.
fn last_described(codes: Str) -> Text {
  account = sample_game(codes)
  some(:play(play)) = account.periods[0].entries.last() else panic("a test ends with a play")
  describe(play, account.rosters())
}

expect last_described("1+3") == "Fox #1 makes a three"
expect last_described("1m2b23") == "Fox #1 misses a two, blocked by Berg #23"
expect last_described("1m2 r5") == "Suzuki #5 gets the defensive rebound"
expect last_described("1m2 rh") == "Team rebound, offensive"
expect last_described("5ts11") == "Suzuki #5 turns the ball over, stolen by Reyes #11"
expect last_described("jh t") == "Team turnover"
expect last_described("j5") == "Suzuki #5 gets the jump ball"
expect last_described("jv") == "Jump ball won"
expect last_described("3/1") == "Park #3 comes in for Fox #1"

expect last_described("v=4,5,6,7,23")
  == "On court: Berg #23, Suzuki #5, Wood #6, Dumas #7, Quinn #4"

expect last_described("jh 23f11") == "Berg #23 commits a foul on Reyes #11"
expect last_described("1of") == "Fox #1 commits an offensive foul"
expect last_described("1+2 5fx1") == "Suzuki #5 commits a foul on Fox #1, for 1 free throw"
expect last_described("1+2 &5f2x2") == "Suzuki #5 commits a foul on Young #2, for 2 free throws"
expect last_described("5fx1+1") == "Suzuki #5 commits a foul, for a one-and-one"
expect last_described("5f1x3 + m") == "Fox #1 misses free throw 2 of 3"
expect last_described("5f1x1+1 +") == "Fox #1 makes the first of a one-and-one"
expect last_described("5ff") == "Suzuki #5 commits a flagrant foul, for 2 free throws and the ball"
expect last_described("5kf") == "Suzuki #5 commits a take foul, for 1 free throw and the ball"
expect last_described("htf") == "The bench commits a technical foul, for 1 free throw"
expect last_described("htf 5+1") == "Suzuki #5 makes technical free throw 1 of 1"

test "a play has the latest mark before it, and a mark after a period's last play isn't shown" {
  text = report(sample_game("@9:00 @8:00 1+2 @7:00 q2 5+2"))
  expect text.contains("8:00") and not text.contains("9:00") and not text.contains("7:00")
}
