// The box score: each team's tables of players and of lineups.
import unicode
import ./game { Game }
import ./lineup_stats { LineupStats, sum_of }
import ./marks { clock_text }
import ./plays { Play }
import ./points { TeamPoints }
import ./points_report { heading }
import ./teams { Lineup, Roster, Side }

pub fn report(game: Game) -> Text {
  plays = game.plays()
  Side.all.map(side => team_report(game, plays, side)).join("\n")
}

fn team_report(game: Game, plays: [Play], side: Side) -> Text {
  roster = game.rosters().of(side)
  points = TeamPoints.of(plays, side)
  lineups = lineup_stats.by_lineup(game, plays, side, points)
  "{heading(plays, side, roster, points.score)}\n\n{table_text(lineup_rows(lineups, roster))}"
}

// The first column is of names, and the rest are of numbers.
fn table_text(rows: [List<Text>]) -> Text {
  alignments: List<unicode.Align> =
    List.filled_by(rows[0].size, column => if column == 0 { :left } else { :right })
  unicode.format_table(rows, alignments)
}

fn lineup_rows(lineups: Map<Lineup, LineupStats>, roster: Roster) -> List<List<Text>> {
  var rows: List<List<Text>> = [
    ["Lineup", "Min", "Off", "Def", "Scored", "Allowed", "ORtg", "DRtg", "Net"],
  ]

  // The sort is stable, so ties stay in the order that they were first credited.
  for entry in lineups.entry_list().sorted_by(entry => -entry.value.tenths) {
    rows.push(lineup_row(roster.in_listed_order(entry.key).join(" "), entry.value))
  }

  rows.push(lineup_row("Total", sum_of(lineups.values())))
  rows
}

fn lineup_row(label: Str, stats: LineupStats) -> List<Text> {
  offensive = rating(stats.scored, stats.possessions)
  defensive = rating(stats.allowed, stats.opponent_possessions)
  [
    label,
    clock_text(stats.tenths),
    "{stats.possessions}",
    "{stats.opponent_possessions}",
    "{stats.scored}",
    "{stats.allowed}",
    offensive.map(with_one_decimal) else "-",
    defensive.map(with_one_decimal) else "-",
    net_text(offensive, defensive) else "-",
  ]
}

// Returns the points per 100 possessions, in tenths of a point, or none if there were no
// possessions.
fn rating(points: Int, possessions: Int) -> Int? { points.mul_div(1000, possessions, :half_up) }

fn net_text(offensive: Int?, defensive: Int?) -> Text? {
  net = (try offensive) - (try defensive)
  sign = if net > 0 { "+" } else if net < 0 { "-" } else { "" }
  "{sign}{with_one_decimal(net.abs())}"
}

fn with_one_decimal(tenths: Int) -> Text { "{tenths / 10}.{tenths % 10}" }
