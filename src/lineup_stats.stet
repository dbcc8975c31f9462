// Adds up the time, possessions and points of each of one team's lineups.
import ./game { Game }
import ./plays { Play, Possession }
import ./points { TeamPoints }
import ./teams { Jersey, Lineup, Side }

pub data LineupStats {
  tenths: Int = 0,
  possessions: Int = 0,
  opponent_possessions: Int = 0,
  scored: Int = 0,
  allowed: Int = 0,
}

// The lineups are in the order that they were first credited with time or a play.
pub fn by_lineup(
  game: Game,
  plays: [Play],
  side: Side,
  points: TeamPoints,
) -> Map<Lineup, LineupStats> {
  var lineups = with_time(game, side)
  for possession, five in credited_fives(plays, side) {
    edit stats = lineups.get_or_insert(five, LineupStats {})
    if possession.side == side { stats.possessions += 1 } else { stats.opponent_possessions += 1 }
  }

  for five, scored in points.scored { lineups.get_or_insert(five, LineupStats {}).scored += scored }
  for five, allowed in points.allowed {
    lineups.get_or_insert(five, LineupStats {}).allowed += allowed
  }

  lineups
}

fn with_time(game: Game, side: Side) -> Map<Lineup, LineupStats> {
  var lineups = Map<Lineup, LineupStats>()
  for period in game.periods {
    for entry in period.entries {
      match entry {
        :stint(stint) =>
          lineups.get_or_insert(stint.lineups.of(side), LineupStats {}).tenths += stint.tenths
        :play(Play { event: :substitution(_) | :new_lineup(_), .. }) | :clock(_) => {}
        :play(play) => _ = lineups.get_or_insert(play.lineups.of(side), LineupStats {})
      }
    }
  }

  lineups
}

// A possession goes to the five credited with its last play other than a rebound.
fn credited_fives(plays: [Play], side: Side) -> Map<Possession, Lineup> {
  var fives = Map<Possession, Lineup>()
  for play in plays {
    if play.possession is some(possession) and play.event is not :rebound(_) {
      fives[possession] = play.lineups.of(side)
    }
  }

  fives
}

pub fn sum_of(lineups: [LineupStats]) -> LineupStats {
  LineupStats {
    tenths: lineups.sum(stats => stats.tenths),
    possessions: lineups.sum(stats => stats.possessions),
    opponent_possessions: lineups.sum(stats => stats.opponent_possessions),
    scored: lineups.sum(stats => stats.scored),
    allowed: lineups.sum(stats => stats.allowed),
  }
}

// The time and the margin of all the lineups that a player was in.
pub data OnCourt { tenths: Int = 0, margin: Int = 0 }

pub fn on_court(lineups: Map<Lineup, LineupStats>, jersey: Jersey) -> OnCourt {
  var total = OnCourt {}
  for five, stats in lineups {
    if five.has(jersey) {
      total.tenths += stats.tenths
      total.margin += stats.scored - stats.allowed
    }
  }

  total
}
