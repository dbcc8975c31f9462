// What the tests of several modules share.
import ./box_report
import ./explicit
import ./game { Game }
import ./game_file
import ./narrative
import ./points_report

// ---- Rosters ----
// A player who's on more than one of these has the same team and number on each.

// Both teams start with a 23 and an 11, and have a 30 on the bench. The home team's 4 starts, and
// the visitors' doesn't. This takes 16 lines.
pub const sample_rosters = """
  home Hawks
  23 Okafor
  11 Reyes
  1 Fox
  2 Young
  4 Diaz
  3 Park
  30 Amari
  visitors Owls
  23 Berg
  11 Hale
  5 Suzuki
  6 Wood
  7 Dumas
  4 Quinn
  30 Klein

  """

// The rosters of the owner's cases. Both teams start with a 5 and a 23. Play begins on line 17.
pub const two_fives = """
  home Hawks
  23 Okafor
  11 Reyes
  4 Diaz
  5 Lin
  32 Novak
  12 Shaw

  visitors Owls
  23 Berg
  5 Cole
  7 Tanaka
  10 Moss
  44 Petit
  8 Kim


  """

// Both teams also have a 12 on the bench. Play begins on line 18.
pub const two_twelves = two_fives.replace("8 Kim\n", "8 Kim\n12 Weber\n")

// ---- Games ----

// Returns the game that has these codes after `sample_rosters` and q1.
pub fn sample_game(codes: Str) -> Game { game_file.read("{sample_rosters}q1 {codes}") }

// Returns why that game is refused, without the place, or none if it's accepted.
pub fn reason_for(codes: Str) -> Text? {
  _ = sample_game(codes) catch mistake { return mistake.reason }
  none
}

// Returns what's wrong with a file and where, or none if it's accepted.
pub fn mistake_in_file(text: Str) -> Text? {
  _ = game_file.read(text) catch mistake { return mistake.message() }
  none
}

// The same for these lines after `sample_rosters`, so the first of them is line 17.
pub fn mistake_in(lines: Str) -> Text? { mistake_in_file(sample_rosters + lines) }

// The explicit codes, read back in, give the same game.
pub fn expect_round_trip(original: Game) {
  codes = explicit.report(original)
  again = game_file.read(codes)
  expect again.periods == original.periods
  expect explicit.report(again) == codes
  expect narrative.report(again) == narrative.report(original)
  expect points_report.report(again) == points_report.report(original)
  expect box_report.report(again) == box_report.report(original)
}
