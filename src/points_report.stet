// The tables of each team's points, by player and by lineup.
import ./game { Game, plays_in }
import ./lineup_stats { LineupStats, points_by_lineup, sum_of }
import ./plays { Play }
import ./points { TeamPoints, points_of_player, roster_has_every_point, score_of }
import ./tables { adds_up, heading, margin_text, number_in, table_text }
import ./teams { Both, Lineup, Roster, Side }

pub fn report(game: Game) -> Text {
  // Each team has its tables, which are of the whole game.
  claim team_report(side: :home) called and team_report(side: :visitors) called
  claim before team_report(counted, _, _) { counted == plays_in(game.periods) }

  plays = game.plays()
  Side.all.map(side => team_report(plays, side, game.rosters())).join("\n")
}

fn team_report(plays: [Play], side: Side, rosters: Both<Roster>) -> Text {
  proved require every play in plays { play.is_within(rosters) }

  // As printed, player points and lineup points each add up to the team's score, and the points
  // allowed add up to the other team's.
  claim every player_rows returned rows { adds_up(rows, 1, score_of(plays, side)) }
  claim every lineup_rows returned rows {
    adds_up(rows, 1, score_of(plays, side)) and adds_up(rows, 2, score_of(plays, side.other()))
  }

  // Both tables are made, from this team's points, lineups and roster.
  claim before TeamPoints.of(counted, team) { counted == plays and team == side }
  claim before points_by_lineup(counted, team) { counted == plays and team == side }
  claim player_rows called and lineup_rows called
  claim before player_rows(shown, listed) {
    last TeamPoints.of returned counted
      and identical(shown, counted)
      and identical(listed, rosters.of(side))
  }

  claim before lineup_rows(shown, listed) {
    last points_by_lineup returned counted
      and identical(shown, counted)
      and identical(listed, rosters.of(side))
  }

  roster = rosters.of(side)
  points = TeamPoints.of(plays, side)
  proof roster_has_every_point(plays, side, rosters)
  lineups = points_by_lineup(plays, side)
  player_table = table_text(player_rows(points, roster))
  lineup_table = table_text(lineup_rows(lineups, roster))
  "{heading(plays, side, roster, points.score)}\n\n{player_table}\n{lineup_table}"
}

fn player_rows(points: TeamPoints, roster: Roster) -> List<List<Text>> {
  spec jerseys = roster.players.keys()
  proved require jerseys.sum(jersey => points.by_player.get(jersey) else 0) == points.score
  claim adds_up(result, 1, points.score)

  // Each player on the roster has a row, with their own points.
  claim result.size == jerseys.size + 2 and every index, jersey in jerseys {
    number_in(result[index + 1], 1) == (points.by_player.get(jersey) else 0)
  }

  var rows: List<List<Text>> = [["Player", "Points"]]
  for jersey, _ in roster.players {
    rows.push([roster.player_label(jersey), "{points.by_player.get(jersey) else 0}"])
  }

  rows.push(["Total", "{points.score}"])
  rows
}

fn lineup_rows(lineups: Map<Lineup, LineupStats>, roster: Roster) -> List<List<Text>> {
  claim adds_up(result, 1, lineups.values().sum(it => it.scored))
  claim adds_up(result, 2, lineups.values().sum(it => it.allowed))

  // Each five that played has a row, with its own points.
  claim result.size == lineups.size + 2 and every index, stats in lineups.values() {
    number_in(result[index + 1], 1) == stats.scored
      and number_in(result[index + 1], 2) == stats.allowed
  }

  var rows: List<List<Text>> = [["Lineup", "Scored", "Allowed", "+/-"]]
  for five, stats in lineups {
    rows.push(lineup_row(roster.in_listed_order(five).join(" "), stats))
  }

  rows.push(lineup_row("Total", sum_of(lineups.values())))

  // Each column of points lists the lineups' own, so it has their sum.
  spec body = rows[1..rows.size - 1]
  prove body.map(row => number_in(row, 1)) == lineups.values().map(it => it.scored)
  prove body.map(row => number_in(row, 2)) == lineups.values().map(it => it.allowed)
  rows
}

fn lineup_row(label: Str, stats: LineupStats) -> List<Text> {
  claim number_in(result, 1) == stats.scored and number_in(result, 2) == stats.allowed

  [label, "{stats.scored}", "{stats.allowed}", margin_text(stats.margin())]
}
