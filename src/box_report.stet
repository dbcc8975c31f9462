// The box score: each team's tables of players and of lineups.
import unicode
import ./game { Game, plays_in }
import ./lineup_stats { LineupStats, OnCourt, on_court, sum_of }
import ./marks { clock_text }
import ./plays { Play }
import ./points { TeamPoints }
import ./points_report { heading, margin_text }
import ./tallies { Stat, Tallies }
import ./teams { Lineup, Roster, Side }

const player_headings: List<Text> = [
  "Player", "Min", "Pts", "FG", "3P", "FT", "OR", "DR", "Ast", "Stl", "Blk", "TO", "PF", "TF",
  "+/-",
]

pub fn report(game: Game) -> Text {
  plays = game.plays()
  Side.all.map(side => team_report(game, plays, side)).join("\n")
}

fn team_report(game: Game, plays: [Play], side: Side) -> Text {
  proved require plays == plays_in(game.periods)

  roster = game.rosters().of(side)
  points = TeamPoints.of(plays, side)
  lineups = lineup_stats.by_lineup(game, plays, side)
  player_table = table_text(player_rows(points, Tallies.of(plays, side), lineups, roster))
  lineup_table = table_text(lineup_rows(lineups, roster))
  "{heading(plays, side, roster, points.score)}\n\n{player_table}\n{lineup_table}"
}

// The first column is of names, and the rest are of numbers.
fn table_text(rows: [List<Text>]) -> Text {
  alignments: List<unicode.Align> =
    List.filled_by(rows[0].size, column => if column == 0 { :left } else { :right })
  unicode.format_table(rows, alignments)
}

fn player_rows(
  points: TeamPoints,
  tallies: Tallies,
  lineups: Map<Lineup, LineupStats>,
  roster: Roster,
) -> List<List<Text>> {
  var rows: List<List<Text>> = [player_headings]
  var total_tenths = 0
  for jersey, _ in roster.players {
    played = on_court(lineups, jersey)
    scored = points.by_player.get(jersey) else 0
    counts = count_cells(stat => tallies.count(jersey, stat))
    rows.push(player_row(roster.player_label(jersey), played, scored, counts))
    total_tenths += played.tenths
  }

  rows.push(team_row(tallies))
  total = OnCourt { tenths: total_tenths, margin: points.score - points.opponent_score }
  rows.push(player_row("Total", total, points.score, count_cells(stat => tallies.total(stat))))
  rows
}

fn player_row(label: Str, played: OnCourt, scored: Int, counts: [Text]) -> List<Text> {
  var row: List<Text> = [label, clock_text(played.tenths), "{scored}"]
  row.extend(counts)
  row.push(margin_text(played.margin))
  row
}

// Returns the cells from FG to TF.
fn count_cells(count: fn(Stat) -> Int) -> List<Text> {
  [
    "{count(:field_goal)}-{count(:field_goal_attempt)}",
    "{count(:three)}-{count(:three_attempt)}",
    "{count(:free_throw)}-{count(:free_throw_attempt)}",
    "{count(:offensive_rebound)}",
    "{count(:defensive_rebound)}",
    "{count(:assist)}",
    "{count(:steal)}",
    "{count(:block)}",
    "{count(:turnover)}",
    "{count(:personal_foul)}",
    "{count(:technical_foul)}",
  ]
}

// Only a rebound, a turnover or a technical foul can name no player.
fn team_row(tallies: Tallies) -> List<Text> {
  player_headings.map(column => match column {
    "Player" => "Team"
    "OR" => "{tallies.count(none, :offensive_rebound)}"
    "DR" => "{tallies.count(none, :defensive_rebound)}"
    "TO" => "{tallies.count(none, :turnover)}"
    "TF" => "{tallies.count(none, :technical_foul)}"
    else => "-"
  })
}

fn lineup_rows(lineups: Map<Lineup, LineupStats>, roster: Roster) -> List<List<Text>> {
  var rows: List<List<Text>> = [
    ["Lineup", "Min", "Off", "Def", "Scored", "Allowed", "ORtg", "DRtg", "Net"],
  ]

  // The sort is stable, so ties stay in the order that they were first credited.
  for entry in lineups.entry_list().sorted_by(entry => -entry.value.tenths) {
    rows.push(lineup_row(roster.in_listed_order(entry.key).join(" "), entry.value))
  }

  rows.push(lineup_row("Total", sum_of(lineups.values())))
  rows
}

fn lineup_row(label: Str, stats: LineupStats) -> List<Text> {
  offensive = rating(stats.scored, stats.possessions)
  defensive = rating(stats.allowed, stats.opponent_possessions)
  [
    label,
    clock_text(stats.tenths),
    "{stats.possessions}",
    "{stats.opponent_possessions}",
    "{stats.scored}",
    "{stats.allowed}",
    offensive.map(with_one_decimal) else "-",
    defensive.map(with_one_decimal) else "-",
    net_text(offensive, defensive) else "-",
  ]
}

// Returns the points per 100 possessions, in tenths of a point, or none if there were no
// possessions.
fn rating(points: Int, possessions: Int) -> Int? { points.mul_div(1000, possessions, :half_up) }

fn net_text(offensive: Int?, defensive: Int?) -> Text? {
  net = (try offensive) - (try defensive)
  sign = if net > 0 { "+" } else if net < 0 { "-" } else { "" }
  "{sign}{with_one_decimal(net.abs())}"
}

fn with_one_decimal(tenths: Int) -> Text { "{tenths / 10}.{tenths % 10}" }
