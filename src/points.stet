// Adds up one team's points, by player and by lineup.
import ./plays { Play }
import ./teams { Jersey, Lineup, Side }

pub type TeamPoints {
  pub readonly score: Int = 0,
  pub readonly opponent_score: Int = 0,
  pub readonly by_player: Map<Jersey, Int> = Map(),
  // These two have the same lineups, in the order that they first played.
  pub readonly scored: Map<Lineup, Int> = Map(),
  pub readonly allowed: Map<Lineup, Int> = Map(),
}

pub fn TeamPoints.of(plays: [Play], side: Side) -> TeamPoints {
  var points = TeamPoints {}
  for play in plays { points.add(play, side) }
  points
}

fn TeamPoints.add(edit self, play: Play, side: Side) {
  // The five in between two substitutions in a row never played together.
  if play.event is :substitution(_) | :new_lineup(_) { return }

  var scored = 0, allowed = 0
  if play.basket() is some(basket) {
    if play.side == side {
      scored = basket.points
      @by_player.get_or_insert(basket.scorer, 0) += scored
    } else {
      allowed = basket.points
    }
  }

  lineup = play.lineups.of(side)
  @scored.get_or_insert(lineup, 0) += scored
  @allowed.get_or_insert(lineup, 0) += allowed
  @score += scored
  @opponent_score += allowed
}
