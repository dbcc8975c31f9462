// The tables of each team's points, by player and by lineup.
import unicode
import ./game { Game, plays_in }
import ./plays { Play }
import ./points { TeamPoints, points_of_player, roster_has_every_point, score_of }
import ./teams { Both, Roster, Side }

pub fn report(game: Game) -> Text {
  // Each team has its tables, which are of the whole game.
  claim team_report(side: :home) called and team_report(side: :visitors) called
  claim before team_report(counted, _, _) { counted == plays_in(game.periods) }

  plays = game.plays()
  Side.all.map(side => team_report(plays, side, game.rosters())).join("\n")
}

pub spec fn number_in(row: [Text], column: Int) -> Int {
  if row.get(column) is some(cell) { parsed_int(cell) else 0 } else { 0 }
}

// The numbers between the heading and the last row add up to `total`, which the last row shows.
pub spec fn adds_up(rows: [List<Text>], column: Int, total: Int) -> Bool {
  rows.size >= 2
    and rows[1..rows.size - 1].sum(row => number_in(row, column)) == total
    and number_in(rows[rows.size - 1], column) == total
}

fn team_report(plays: [Play], side: Side, rosters: Both<Roster>) -> Text {
  proved require every play in plays { play.is_within(rosters) }

  // As printed, player points and lineup points each add up to the team's score, and the points
  // allowed add up to the other team's.
  claim every player_rows returned rows { adds_up(rows, 1, score_of(plays, side)) }
  claim every lineup_rows returned rows {
    adds_up(rows, 1, score_of(plays, side)) and adds_up(rows, 2, score_of(plays, side.other()))
  }

  // Both tables are made, from this team's points and roster.
  claim before TeamPoints.of(counted, team) { counted == plays and team == side }
  claim player_rows called and lineup_rows called
  claim before player_rows(shown, listed) {
    last TeamPoints.of returned counted
      and identical(shown, counted)
      and identical(listed, rosters.of(side))
  }

  claim before lineup_rows(shown, listed) {
    last TeamPoints.of returned counted
      and identical(shown, counted)
      and identical(listed, rosters.of(side))
  }

  roster = rosters.of(side)
  points = TeamPoints.of(plays, side)
  proof roster_has_every_point(plays, side, rosters)
  players = unicode.format_table(player_rows(points, roster), [:left, :right])
  lineups = unicode.format_table(lineup_rows(points, roster), [:left, :right, :right, :right])
  "{heading(plays, side, roster, points.score)}\n\n{players}\n{lineups}"
}

pub fn heading(plays: [Play], side: Side, roster: Roster, score: Int) -> Text {
  possessions = count_possessions(plays, side).with_noun("possession", "possessions")
  "{roster.name}: {score.with_noun("point", "points")} in {possessions}"
}

fn count_possessions(plays: [Play], side: Side) -> Int {
  Set.of(plays.filter_map(play => play.possession)).count(possession => possession.side == side)
}

fn player_rows(points: TeamPoints, roster: Roster) -> List<List<Text>> {
  spec jerseys = roster.players.keys()
  proved require jerseys.sum(jersey => points.by_player.get(jersey) else 0) == points.score
  claim adds_up(result, 1, points.score)

  // Each player on the roster has a row, with their own points.
  claim result.size == jerseys.size + 2 and every index, jersey in jerseys {
    number_in(result[index + 1], 1) == (points.by_player.get(jersey) else 0)
  }

  var rows: List<List<Text>> = [["Player", "Points"]]
  for jersey, _ in roster.players {
    rows.push([roster.player_label(jersey), "{points.by_player.get(jersey) else 0}"])
  }

  rows.push(["Total", "{points.score}"])
  rows
}

fn lineup_rows(points: TeamPoints, roster: Roster) -> List<List<Text>> {
  claim adds_up(result, 1, points.score) and adds_up(result, 2, points.opponent_score)

  // Each five that played has a row, with its own points.
  spec fives = points.scored.keys()
  claim result.size == fives.size + 2 and every index, five in fives {
    number_in(result[index + 1], 1) == points.scored.get(five)
      and number_in(result[index + 1], 2) == points.allowed.get(five)
  }

  var rows: List<List<Text>> = [["Lineup", "Scored", "Allowed", "+/-"]]
  for lineup, scored in points.scored {
    allowed = points.allowed.get(lineup) else panic("both maps have the same lineups")
    rows.push(lineup_row(roster.in_listed_order(lineup).join(" "), scored, allowed))
  }

  rows.push(lineup_row("Total", points.score, points.opponent_score))
  prove rows[1..rows.size - 1].map(row => number_in(row, 1)) == points.scored.values()
  prove rows[1..rows.size - 1].map(row => number_in(row, 2)) == points.allowed.values()
  rows
}

fn lineup_row(label: Str, scored: Int, allowed: Int) -> List<Text> {
  claim number_in(result, 1) == scored and number_in(result, 2) == allowed

  [label, "{scored}", "{allowed}", margin_text(scored - allowed)]
}

pub fn margin_text(margin: Int) -> Text {
  claim parsed_int(result) == margin

  if margin > 0 { "+{margin}" } else { "{margin}" }
}
