// The tables of each team's points, by player and by lineup.
import unicode
import ./game { Game }
import ./plays { Play }
import ./points { TeamPoints }
import ./teams { Roster, Side }

pub fn report(game: Game) -> Text {
  plays = game.plays()
  Side.all.map(side => team_report(plays, side, game.rosters().of(side))).join("\n")
}

fn team_report(plays: [Play], side: Side, roster: Roster) -> Text {
  points = TeamPoints.of(plays, side)
  score = points.score.with_noun("point", "points")
  possessions = count_possessions(plays, side).with_noun("possession", "possessions")
  tables = "{player_table(points, roster)}\n{lineup_table(points, roster)}"
  "{roster.name}: {score} in {possessions}\n\n{tables}"
}

fn count_possessions(plays: [Play], side: Side) -> Int {
  Set.of(plays.filter_map(play => play.possession)).count(possession => possession.side == side)
}

fn player_table(points: TeamPoints, roster: Roster) -> Text {
  var rows: List<List<Text>> = [["Player", "Points"]]
  for jersey, _ in roster.players {
    rows.push([roster.player_label(jersey), "{points.by_player.get(jersey) else 0}"])
  }

  rows.push(["Total", "{points.score}"])
  unicode.format_table(rows, [:left, :right])
}

fn lineup_table(points: TeamPoints, roster: Roster) -> Text {
  var rows: List<List<Text>> = [["Lineup", "Scored", "Allowed", "+/-"]]
  for lineup, scored in points.scored {
    allowed = points.allowed.get(lineup) else panic("both maps have the same lineups")
    rows.push(lineup_row(roster.in_listed_order(lineup).join(" "), scored, allowed))
  }

  rows.push(lineup_row("Total", points.score, points.opponent_score))
  unicode.format_table(rows, [:left, :right, :right, :right])
}

fn lineup_row(label: Str, scored: Int, allowed: Int) -> List<Text> {
  margin = scored - allowed
  [label, "{scored}", "{allowed}", if margin > 0 { "+{margin}" } else { "{margin}" }]
}
