// The box score: each team's tables of players and of lineups.
import ./game { Game, plays_in, time_covered }
import ./lineup_stats { LineupStats, OnCourt, margin_of_player, on_court, sum_of, time_of_player }
import ./marks { clock_text }
import ./plays { Play }
import ./points { TeamPoints, roster_has_every_point, score_of }
import ./tables { adds_up, heading, margin_text, number_in, table_text }
import ./tallies { Stat, Tallies }
import ./teams { Lineup, Roster, Side, is_drawn_from }

type Content = name | time | points | shots(made: Stat, tried: Stat) | count(Stat) | margin

// Both tables have their columns in the order that they're listed here.
table PlayerColumn   | heading: Str | content: Content {
  player             | "Player"     | :name
  minutes            | "Min"        | :time
  points             | "Pts"        | :points
  field_goals        | "FG"         | :shots(:field_goal, :field_goal_attempt)
  threes             | "3P"         | :shots(:three, :three_attempt)
  free_throws        | "FT"         | :shots(:free_throw, :free_throw_attempt)
  offensive_rebounds | "OR"         | :count(:offensive_rebound)
  defensive_rebounds | "DR"         | :count(:defensive_rebound)
  assists            | "Ast"        | :count(:assist)
  steals             | "Stl"        | :count(:steal)
  blocks             | "Blk"        | :count(:block)
  turnovers          | "TO"         | :count(:turnover)
  personal_fouls     | "PF"         | :count(:personal_foul)
  technical_fouls    | "TF"         | :count(:technical_foul)
  margin             | "+/-"        | :margin
}

table LineupColumn     | heading: Str {
  lineup               | "Lineup"
  minutes              | "Min"
  possessions          | "Off"
  opponent_possessions | "Def"
  scored               | "Scored"
  allowed              | "Allowed"
  offensive_rating     | "ORtg"
  defensive_rating     | "DRtg"
  net_rating           | "Net"
}

// The claims find a cell by its column's position.
const player_minutes_at = Int(PlayerColumn.minutes)
const points_at = Int(PlayerColumn.points)
const margin_at = Int(PlayerColumn.margin)
const lineup_minutes_at = Int(LineupColumn.minutes)
const possessions_at = Int(LineupColumn.possessions)
const opponent_possessions_at = Int(LineupColumn.opponent_possessions)
const scored_at = Int(LineupColumn.scored)
const allowed_at = Int(LineupColumn.allowed)

pub fn report(game: Game) -> Text {
  // Each team has its tables, which are of the whole game.
  claim team_report(side: :home) called and team_report(side: :visitors) called
  claim before team_report(shown, _, _) { identical(shown, game) }

  plays = game.plays()
  Side.all.map(side => team_report(game, plays, side)).join("\n")
}

spec fn shows_time(row: [Text], column: Int, tenths: Int) -> Bool {
  Int.min_value() <= tenths <= Int.max_value() and row.get(column) == clock_text(tenths)
}

// The game has the minutes. Its plays are passed beside it because `Game.plays` copies them all, so
// `report` calls that once for both teams.
fn team_report(game: Game, plays: [Play], side: Side) -> Text {
  proved require plays == plays_in(game.periods)

  spec score = score_of(plays, side)
  spec opponent_score = score_of(plays, side.other())

  // As printed, players' points add up to the team's score, their +/- to five times its margin,
  // and their minutes to five times what the marks cover.
  claim every player_rows returned rows {
    adds_up(rows, points_at, score)
      and rows[1..rows.size - 1].sum(row => number_in(row, margin_at))
        == 5 * (score - opponent_score)
      and number_in(rows[rows.size - 1], margin_at) == score - opponent_score
      and shows_time(rows[rows.size - 1], player_minutes_at, 5 * time_covered(game.periods))
  }

  claim every lineup_rows returned rows {
    adds_up(rows, scored_at, score)
      and adds_up(rows, allowed_at, opponent_score)
      and shows_time(rows[rows.size - 1], lineup_minutes_at, time_covered(game.periods))
  }

  // Both tables are made, from this team's points, lineups and roster.
  claim before TeamPoints.of(counted, team) { counted == plays and team == side }
  claim before lineup_stats.by_lineup(counted, _, team) {
    identical(counted, game) and team == side
  }

  claim player_rows called and lineup_rows called
  claim before player_rows(shown, _, fives, listed) {
    last TeamPoints.of returned counted
      and identical(shown, counted)
      and last lineup_stats.by_lineup returned credited
      and identical(fives, credited)
      and identical(listed, game.rosters().of(side))
  }

  claim before lineup_rows(fives, _) {
    last lineup_stats.by_lineup returned credited and identical(fives, credited)
  }

  roster = game.rosters().of(side)
  points = TeamPoints.of(plays, side)
  lineups = lineup_stats.by_lineup(game, plays, side)
  proof roster_has_every_point(plays, side, game.rosters())
  player_table = table_text(player_rows(points, Tallies.of(plays, side), lineups, roster))
  lineup_table = table_text(lineup_rows(lineups, roster))
  "{heading(plays, side, roster, points.score)}\n\n{player_table}\n{lineup_table}"
}

fn player_rows(
  points: TeamPoints,
  tallies: Tallies,
  lineups: Map<Lineup, LineupStats>,
  roster: Roster,
) -> List<List<Text>> {
  spec jerseys = roster.players.keys()
  spec fives = lineups.entry_list()
  spec margin = lineups.values().sum(it => it.scored) - lineups.values().sum(it => it.allowed)
  proved require jerseys.sum(jersey => points.by_player.get(jersey) else 0) == points.score
  proved require every five, _ in lineups { is_drawn_from(five, roster) }

  // Each player on the roster has a row, with their own minutes, points and +/-.
  claim result.size == jerseys.size + 3 and every index, jersey in jerseys {
    shows_time(result[index + 1], player_minutes_at, time_of_player(fives, jersey))
      and number_in(result[index + 1], points_at) == (points.by_player.get(jersey) else 0)
      and number_in(result[index + 1], margin_at) == margin_of_player(fives, jersey)
  }

  claim adds_up(result, points_at, points.score)
  claim result[1..result.size - 1].sum(row => number_in(row, margin_at)) == 5 * margin
  claim number_in(result[result.size - 1], margin_at) == margin
  claim shows_time(
    result[result.size - 1],
    player_minutes_at,
    5 * lineups.values().sum(it => it.tenths),
  )

  proof lineup_stats.roster_has_each_lineup_five_times(fives, roster)
  var rows: List<List<Text>> = [PlayerColumn.all.map(column => "{column.heading}")]
  var total_tenths = 0
  for jersey, _ in roster.players {
    played = on_court(lineups, jersey)
    scored = points.by_player.get(jersey) else 0
    label = roster.player_label(jersey)
    rows.push(player_row(label, played, scored, stat => tallies.count(jersey, stat)))
    total_tenths += played.tenths
  }

  prove total_tenths == jerseys.sum(jersey => time_of_player(fives, jersey))
  prove total_tenths == 5 * lineups.values().sum(it => it.tenths)
  rows.push(team_row(tallies))
  total = OnCourt { tenths: total_tenths, margin: sum_of(lineups.values()).margin() }
  rows.push(player_row("Total", total, points.score, stat => tallies.total(stat)))
  spec listed = rows[1..rows.size - 2]
  prove listed.map(row => number_in(row, points_at))
    == jerseys.map(jersey => points.by_player.get(jersey) else 0)
  prove listed.map(row => number_in(row, margin_at))
    == jerseys.map(jersey => margin_of_player(fives, jersey))
  rows
}

fn player_row(label: Str, played: OnCourt, scored: Int, count: fn(Stat) -> Int) -> List<Text> {
  claim shows_time(result, player_minutes_at, played.tenths)
  claim number_in(result, points_at) == scored and number_in(result, margin_at) == played.margin

  PlayerColumn.all.map(column => match column.content {
    :name => "{label}"
    :time => clock_text(played.tenths)
    :points => "{scored}"
    :shots(made, tried) => "{count(made)}-{count(tried)}"
    :count(stat) => "{count(stat)}"
    :margin => margin_text(played.margin)
  })
}

fn team_row(tallies: Tallies) -> List<Text> {
  claim number_in(result, points_at) == 0 and number_in(result, margin_at) == 0

  PlayerColumn.all.map(column => match column.content {
    :name => "Team"
    :count(stat) if stat.may_name_nobody() => "{tallies.count(none, stat)}"
    else => "-"
  })
}

spec fn shows_stats(row: [Text], stats: LineupStats) -> Bool {
  shows_time(row, lineup_minutes_at, stats.tenths)
    and number_in(row, possessions_at) == stats.possessions
    and number_in(row, opponent_possessions_at) == stats.opponent_possessions
    and number_in(row, scored_at) == stats.scored
    and number_in(row, allowed_at) == stats.allowed
}

fn lineup_rows(lineups: Map<Lineup, LineupStats>, roster: Roster) -> List<List<Text>> {
  claim adds_up(result, possessions_at, lineups.values().sum(it => it.possessions))
  claim adds_up(
    result,
    opponent_possessions_at,
    lineups.values().sum(it => it.opponent_possessions),
  )
  claim adds_up(result, scored_at, lineups.values().sum(it => it.scored))
  claim adds_up(result, allowed_at, lineups.values().sum(it => it.allowed))
  claim shows_time(
    result[result.size - 1],
    lineup_minutes_at,
    lineups.values().sum(it => it.tenths),
  )

  // Each five has one row, with its own numbers.
  claim result.size == lineups.size + 2 and every index, entry in most_minutes_first(lineups) {
    shows_stats(result[index + 1], entry.value)
  }

  var rows: List<List<Text>> = [LineupColumn.all.map(column => "{column.heading}")]
  sorted = most_minutes_first(lineups)
  for at, entry in sorted {
    invariant rows.size == at + 1
    invariant every index in 0..at { shows_stats(rows[index + 1], sorted[index].value) }

    rows.push(lineup_row(roster.in_listed_order(entry.key).join(" "), entry.value))
  }

  rows.push(lineup_row("Total", sum_of(lineups.values())))
  spec body = rows[1..rows.size - 1]
  prove body.map(row => number_in(row, possessions_at)) == sorted.map(it => it.value.possessions)
  prove body.map(row => number_in(row, opponent_possessions_at))
    == sorted.map(it => it.value.opponent_possessions)
  prove body.map(row => number_in(row, scored_at)) == sorted.map(it => it.value.scored)
  prove body.map(row => number_in(row, allowed_at)) == sorted.map(it => it.value.allowed)
  proof permutation_sum(sorted, lineups.entry_list(), it => it.value.possessions)
  prove body.sum(row => number_in(row, possessions_at)) == sorted.sum(it => it.value.possessions)
  proof permutation_sum(sorted, lineups.entry_list(), it => it.value.opponent_possessions)
  prove body.sum(row => number_in(row, opponent_possessions_at))
    == sorted.sum(it => it.value.opponent_possessions)
  proof permutation_sum(sorted, lineups.entry_list(), it => it.value.scored)
  prove body.sum(row => number_in(row, scored_at)) == sorted.sum(it => it.value.scored)
  proof permutation_sum(sorted, lineups.entry_list(), it => it.value.allowed)
  prove body.sum(row => number_in(row, allowed_at)) == sorted.sum(it => it.value.allowed)
  rows
}

// The sort is stable, so ties stay in the order that they were first credited.
fn most_minutes_first(lineups: Map<Lineup, LineupStats>) -> List<MapEntry<Lineup, LineupStats>> {
  claim is_permutation(result, lineups.entry_list())

  lineups.entry_list().sorted_by(entry => -entry.value.tenths)
}

fn lineup_row(label: Str, stats: LineupStats) -> List<Text> {
  claim shows_stats(result, stats)

  offensive = rating(stats.scored, stats.possessions)
  defensive = rating(stats.allowed, stats.opponent_possessions)
  LineupColumn.all.map(column => match column {
    :lineup => "{label}"
    :minutes => clock_text(stats.tenths)
    :possessions => "{stats.possessions}"
    :opponent_possessions => "{stats.opponent_possessions}"
    :scored => "{stats.scored}"
    :allowed => "{stats.allowed}"
    :offensive_rating => offensive.map(with_one_decimal) else "-"
    :defensive_rating => defensive.map(with_one_decimal) else "-"
    :net_rating => net_text(offensive, defensive) else "-"
  })
}

// Returns the points per 100 possessions, in tenths of a point, or none if there were no
// possessions.
fn rating(points: Int, possessions: Int) -> Int? {
  claim (result is none) == (possessions == 0)

  // It's the nearest tenth, and the higher one in a tie.
  claim if points >= 0 and possessions > 0 and result is some(tenths) {
    (2 * tenths - 1) * possessions <= 2000 * points < (2 * tenths + 1) * possessions
  }

  if possessions == 0 { return none }
  points.mul_div(1000, possessions, :half_up) else panic("no file holds 2^53 points")
}

fn net_text(offensive: Int?, defensive: Int?) -> Text? {
  net = (try offensive) - (try defensive)
  sign = if net > 0 { "+" } else if net < 0 { "-" } else { "" }
  "{sign}{with_one_decimal(net.abs())}"
}

fn with_one_decimal(tenths: Int) -> Text { "{tenths / 10}.{tenths % 10}" }
