// Adds up one team's points by player. Its lineups' points are in lineup_stats.stet.
import ./plays { Basket, Play }
import ./teams { Both, Jersey, Roster, Side }

pub type TeamPoints {
  pub readonly score: Int = 0,
  pub readonly by_player: Map<Jersey, Int> = Map(),
}
  // Player points add up to the team's score.
  claim @by_player.values().sum() == @score

// What a play is worth to a team by the rules of basketball, stated apart from `Play.basket`.
pub spec fn worth(play: Play, side: Side) -> Int {
  if play.side != side { return 0 }
  match play.event {
    :shot(shot) => if shot.outcome is :made(_) { shot.value } else { 0 }
    :free_throw(attempt) => if attempt.is_made { 1 } else { 0 }
    else => 0
  }
}

pub spec fn score_of(plays: [Play], side: Side) -> Int { plays.sum(play => worth(play, side)) }

spec fn is_shot_by(play: Play, jersey: Jersey) -> Bool {
  match play.event {
    :shot(shot) => shot.shooter == jersey
    :free_throw(attempt) => attempt.shooter == jersey
    else => false
  }
}

pub spec fn points_of_player(plays: [Play], side: Side, jersey: Jersey) -> Int {
  plays.sum(play => if is_shot_by(play, jersey) { worth(play, side) } else { 0 })
}

// Going down the roster finds every point once, since every scorer is on it once.
pub proof fn roster_has_every_point(plays: [Play], side: Side, rosters: Both<Roster>) {
  require every play in plays { play.is_within(rosters) }

  spec jerseys = rosters.of(side).players.keys()
  claim jerseys.sum(jersey => points_of_player(plays, side, jersey)) == score_of(plays, side)

  if plays.last() is some(last) {
    roster_has_every_point(plays[..plays.size - 1], side, rosters)
    prove jerseys.sum(jersey => if is_shot_by(last, jersey) { worth(last, side) } else { 0 })
      == worth(last, side)
  }
}

pub fn TeamPoints.of(plays: [Play], side: Side) -> TeamPoints {
  claim result.score == score_of(plays, side)

  // No point goes to the wrong player.
  claim every jersey: Jersey {
    (result.by_player.get(jersey) else 0) == points_of_player(plays, side, jersey)
  }

  var points = TeamPoints {}
  for play in plays {
    if play.side == side and play.basket() is some(basket) { points.add(basket) }
  }

  points
}

fn TeamPoints.add(edit self, basket: Basket) {
  @by_player.get_or_insert(basket.scorer, 0) += basket.points
  @score += basket.points
}
