// What the tests of several modules share.
import ./box_report
import ./explicit
import ./game { Game }
import ./game_file
import ./narrative
import ./points_report

// Both teams start with a 23 and an 11, and have a 30 on the bench. The home team's 4 starts, and
// the visitors' doesn't. This takes 16 lines.
pub const sample_rosters = """
  home Hawks
  23 Okafor
  11 Reyes
  1 Lin
  2 Novak
  4 Diaz
  3 Shaw
  30 Amari
  visitors Owls
  23 Berg
  11 Cole
  5 Tanaka
  6 Moss
  7 Petit
  4 Quinn
  30 Weber

  """

// The explicit codes, read back in, give the same game.
pub fn expect_round_trip(original: Game) {
  codes = explicit.report(original)
  again = game_file.read(codes)
  expect again.periods == original.periods
  expect explicit.report(again) == codes
  expect narrative.report(again) == narrative.report(original)
  expect points_report.report(again) == points_report.report(original)
  expect box_report.report(again) == box_report.report(original)
}
