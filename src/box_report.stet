// The box score: each team's tables of players and of lineups.
import ./game { Game, plays_in, time_covered }
import ./lineup_stats { LineupStats, OnCourt, margin_of_player, on_court, sum_of, time_of_player }
import ./marks { clock_text }
import ./plays { Play }
import ./points { TeamPoints, roster_has_every_point, score_of }
import ./tables { adds_up, heading, margin_text, number_in, table_text }
import ./tallies { Stat, Tallies }
import ./teams { Lineup, Roster, Side, is_drawn_from }

const player_headings: List<Text> = [
  "Player", "Min", "Pts", "FG", "3P", "FT", "OR", "DR", "Ast", "Stl", "Blk", "TO", "PF", "TF",
  "+/-",
]

pub fn report(game: Game) -> Text {
  // Each team has its tables, which are of the whole game.
  claim team_report(side: :home) called and team_report(side: :visitors) called
  claim before team_report(shown, _, _) { identical(shown, game) }

  plays = game.plays()
  Side.all.map(side => team_report(game, plays, side)).join("\n")
}

spec fn shows_time(row: [Text], tenths: Int) -> Bool {
  Int.min_value() <= tenths <= Int.max_value() and row.get(1) == clock_text(tenths)
}

fn team_report(game: Game, plays: [Play], side: Side) -> Text {
  proved require plays == plays_in(game.periods)

  spec score = score_of(plays, side)
  spec opponent_score = score_of(plays, side.other())

  // As printed, players' points add up to the team's score, their +/- to five times its margin,
  // and their minutes to five times what the marks cover.
  claim every player_rows returned rows {
    adds_up(rows, 2, score)
      and rows[1..rows.size - 1].sum(row => number_in(row, 14)) == 5 * (score - opponent_score)
      and number_in(rows[rows.size - 1], 14) == score - opponent_score
      and shows_time(rows[rows.size - 1], 5 * time_covered(game.periods))
  }

  claim every lineup_rows returned rows {
    adds_up(rows, 4, score)
      and adds_up(rows, 5, opponent_score)
      and shows_time(rows[rows.size - 1], time_covered(game.periods))
  }

  // Both tables are made, from this team's points, lineups and roster.
  claim before TeamPoints.of(counted, team) { counted == plays and team == side }
  claim before lineup_stats.by_lineup(counted, _, team) {
    identical(counted, game) and team == side
  }

  claim player_rows called and lineup_rows called
  claim before player_rows(shown, _, fives, listed) {
    last TeamPoints.of returned counted
      and identical(shown, counted)
      and last lineup_stats.by_lineup returned credited
      and identical(fives, credited)
      and identical(listed, game.rosters().of(side))
  }

  claim before lineup_rows(fives, _) {
    last lineup_stats.by_lineup returned credited and identical(fives, credited)
  }

  roster = game.rosters().of(side)
  points = TeamPoints.of(plays, side)
  lineups = lineup_stats.by_lineup(game, plays, side)
  proof roster_has_every_point(plays, side, game.rosters())
  player_table = table_text(player_rows(points, Tallies.of(plays, side), lineups, roster))
  lineup_table = table_text(lineup_rows(lineups, roster))
  "{heading(plays, side, roster, points.score)}\n\n{player_table}\n{lineup_table}"
}

fn player_rows(
  points: TeamPoints,
  tallies: Tallies,
  lineups: Map<Lineup, LineupStats>,
  roster: Roster,
) -> List<List<Text>> {
  spec jerseys = roster.players.keys()
  spec fives = lineups.entry_list()
  spec margin = lineups.values().sum(it => it.scored) - lineups.values().sum(it => it.allowed)
  proved require jerseys.sum(jersey => points.by_player.get(jersey) else 0) == points.score
  proved require every five, _ in lineups { is_drawn_from(five, roster) }

  // Each player on the roster has a row, with their own minutes, points and +/-.
  claim result.size == jerseys.size + 3 and every index, jersey in jerseys {
    shows_time(result[index + 1], time_of_player(fives, jersey))
      and number_in(result[index + 1], 2) == (points.by_player.get(jersey) else 0)
      and number_in(result[index + 1], 14) == margin_of_player(fives, jersey)
  }

  claim adds_up(result, 2, points.score)
  claim result[1..result.size - 1].sum(row => number_in(row, 14)) == 5 * margin
  claim number_in(result[result.size - 1], 14) == margin
  claim shows_time(result[result.size - 1], 5 * lineups.values().sum(it => it.tenths))

  proof lineup_stats.roster_has_each_lineup_five_times(fives, roster)
  var rows: List<List<Text>> = [player_headings]
  var total_tenths = 0
  for jersey, _ in roster.players {
    played = on_court(lineups, jersey)
    scored = points.by_player.get(jersey) else 0
    counts = count_cells(stat => tallies.count(jersey, stat))
    rows.push(player_row(roster.player_label(jersey), played, scored, counts))
    total_tenths += played.tenths
  }

  prove total_tenths == jerseys.sum(jersey => time_of_player(fives, jersey))
  prove total_tenths == 5 * lineups.values().sum(it => it.tenths)
  rows.push(team_row(tallies))
  total = OnCourt { tenths: total_tenths, margin: sum_of(lineups.values()).margin() }
  rows.push(player_row("Total", total, points.score, count_cells(stat => tallies.total(stat))))
  rows
}

fn player_row(label: Str, played: OnCourt, scored: Int, counts: [Text]) -> List<Text> {
  claim shows_time(result, played.tenths) and number_in(result, 2) == scored
  claim number_in(result, 3 + counts.size) == played.margin

  var row: List<Text> = [label, clock_text(played.tenths), "{scored}"]
  row.extend(counts)
  row.push(margin_text(played.margin))
  row
}

// Returns the cells from FG to TF.
fn count_cells(count: fn(Stat) -> Int) -> List<Text> {
  [
    "{count(:field_goal)}-{count(:field_goal_attempt)}",
    "{count(:three)}-{count(:three_attempt)}",
    "{count(:free_throw)}-{count(:free_throw_attempt)}",
    "{count(:offensive_rebound)}",
    "{count(:defensive_rebound)}",
    "{count(:assist)}",
    "{count(:steal)}",
    "{count(:block)}",
    "{count(:turnover)}",
    "{count(:personal_foul)}",
    "{count(:technical_foul)}",
  ]
}

// Only a rebound, a turnover or a technical foul can name no player.
fn team_row(tallies: Tallies) -> List<Text> {
  claim number_in(result, 2) == 0 and number_in(result, 14) == 0

  player_headings.map(column => match column {
    "Player" => "Team"
    "OR" => "{tallies.count(none, :offensive_rebound)}"
    "DR" => "{tallies.count(none, :defensive_rebound)}"
    "TO" => "{tallies.count(none, :turnover)}"
    "TF" => "{tallies.count(none, :technical_foul)}"
    else => "-"
  })
}

spec fn shows_stats(row: [Text], stats: LineupStats) -> Bool {
  shows_time(row, stats.tenths)
    and number_in(row, 2) == stats.possessions
    and number_in(row, 3) == stats.opponent_possessions
    and number_in(row, 4) == stats.scored
    and number_in(row, 5) == stats.allowed
}

fn lineup_rows(lineups: Map<Lineup, LineupStats>, roster: Roster) -> List<List<Text>> {
  claim adds_up(result, 2, lineups.values().sum(it => it.possessions))
  claim adds_up(result, 3, lineups.values().sum(it => it.opponent_possessions))
  claim adds_up(result, 4, lineups.values().sum(it => it.scored))
  claim adds_up(result, 5, lineups.values().sum(it => it.allowed))
  claim shows_time(result[result.size - 1], lineups.values().sum(it => it.tenths))

  // Each five has one row, with its own numbers.
  claim result.size == lineups.size + 2 and every index, entry in most_minutes_first(lineups) {
    shows_stats(result[index + 1], entry.value)
  }

  var rows: List<List<Text>> = [
    ["Lineup", "Min", "Off", "Def", "Scored", "Allowed", "ORtg", "DRtg", "Net"],
  ]

  sorted = most_minutes_first(lineups)
  for at, entry in sorted {
    invariant rows.size == at + 1
    invariant every index in 0..at { shows_stats(rows[index + 1], sorted[index].value) }

    rows.push(lineup_row(roster.in_listed_order(entry.key).join(" "), entry.value))
  }

  rows.push(lineup_row("Total", sum_of(lineups.values())))
  spec body = rows[1..rows.size - 1]
  prove body.map(row => number_in(row, 2)) == sorted.map(it => it.value.possessions)
  prove body.map(row => number_in(row, 3)) == sorted.map(it => it.value.opponent_possessions)
  prove body.map(row => number_in(row, 4)) == sorted.map(it => it.value.scored)
  prove body.map(row => number_in(row, 5)) == sorted.map(it => it.value.allowed)
  proof permutation_sum(sorted, lineups.entry_list(), it => it.value.possessions)
  prove body.sum(row => number_in(row, 2)) == sorted.sum(it => it.value.possessions)
  proof permutation_sum(sorted, lineups.entry_list(), it => it.value.opponent_possessions)
  prove body.sum(row => number_in(row, 3)) == sorted.sum(it => it.value.opponent_possessions)
  proof permutation_sum(sorted, lineups.entry_list(), it => it.value.scored)
  prove body.sum(row => number_in(row, 4)) == sorted.sum(it => it.value.scored)
  proof permutation_sum(sorted, lineups.entry_list(), it => it.value.allowed)
  prove body.sum(row => number_in(row, 5)) == sorted.sum(it => it.value.allowed)
  rows
}

// The sort is stable, so ties stay in the order that they were first credited.
fn most_minutes_first(lineups: Map<Lineup, LineupStats>) -> List<MapEntry<Lineup, LineupStats>> {
  claim is_permutation(result, lineups.entry_list())

  lineups.entry_list().sorted_by(entry => -entry.value.tenths)
}

fn lineup_row(label: Str, stats: LineupStats) -> List<Text> {
  claim shows_stats(result, stats)

  offensive = rating(stats.scored, stats.possessions)
  defensive = rating(stats.allowed, stats.opponent_possessions)
  [
    label,
    clock_text(stats.tenths),
    "{stats.possessions}",
    "{stats.opponent_possessions}",
    "{stats.scored}",
    "{stats.allowed}",
    offensive.map(with_one_decimal) else "-",
    defensive.map(with_one_decimal) else "-",
    net_text(offensive, defensive) else "-",
  ]
}

// Returns the points per 100 possessions, in tenths of a point, or none if there were no
// possessions.
fn rating(points: Int, possessions: Int) -> Int? {
  claim (result is none) == (possessions == 0)

  // It's the nearest tenth, and the higher one in a tie.
  claim if points >= 0 and possessions > 0 and result is some(tenths) {
    (2 * tenths - 1) * possessions <= 2000 * points < (2 * tenths + 1) * possessions
  }

  if possessions == 0 { return none }
  points.mul_div(1000, possessions, :half_up) else panic("no file holds 2^53 points")
}

fn net_text(offensive: Int?, defensive: Int?) -> Text? {
  net = (try offensive) - (try defensive)
  sign = if net > 0 { "+" } else if net < 0 { "-" } else { "" }
  "{sign}{with_one_decimal(net.abs())}"
}

fn with_one_decimal(tenths: Int) -> Text { "{tenths / 10}.{tenths % 10}" }
