// Adds up one team's points, by player and by lineup.
import ./plays { Play }
import ./teams { Both, Jersey, Lineup, Roster, Side }

pub type TeamPoints {
  pub readonly score: Int = 0,
  pub readonly opponent_score: Int = 0,
  pub readonly by_player: Map<Jersey, Int> = Map(),
  // These two have the same lineups, in the order that they first played.
  pub readonly scored: Map<Lineup, Int> = Map(),
  pub readonly allowed: Map<Lineup, Int> = Map(),
}
  // Player points and lineup points each add up to the team's score.
  claim @by_player.values().sum() == @score
  claim @scored.values().sum() == @score
  claim @allowed.values().sum() == @opponent_score
  claim @scored.keys() == @allowed.keys()

// What a play is worth to a team by the rules of basketball, stated apart from `Play.basket`.
pub spec fn worth(play: Play, side: Side) -> Int {
  if play.side != side { return 0 }
  match play.event {
    :shot(shot) => if shot.outcome is :made(_) { shot.value } else { 0 }
    :free_throw(attempt) => if attempt.is_made { 1 } else { 0 }
    else => 0
  }
}

pub spec fn score_of(plays: [Play], side: Side) -> Int { plays.sum(play => worth(play, side)) }

spec fn is_shot_by(play: Play, jersey: Jersey) -> Bool {
  match play.event {
    :shot(shot) => shot.shooter == jersey
    :free_throw(attempt) => attempt.shooter == jersey
    else => false
  }
}

pub spec fn points_of_player(plays: [Play], side: Side, jersey: Jersey) -> Int {
  plays.sum(play => if is_shot_by(play, jersey) { worth(play, side) } else { 0 })
}

// Going down the roster finds every point once, since every scorer is on it once.
pub proof fn roster_has_every_point(plays: [Play], side: Side, rosters: Both<Roster>) {
  require every play in plays { play.is_within(rosters) }

  spec jerseys = rosters.of(side).players.keys()
  claim jerseys.sum(jersey => points_of_player(plays, side, jersey)) == score_of(plays, side)

  if plays.last() is some(last) {
    roster_has_every_point(plays[..plays.size - 1], side, rosters)
    prove jerseys.sum(jersey => if is_shot_by(last, jersey) { worth(last, side) } else { 0 })
      == worth(last, side)
  }
}

pub fn TeamPoints.of(plays: [Play], side: Side) -> TeamPoints {
  // So what one team allows is what the other scores.
  claim result.score == score_of(plays, side)
  claim result.opponent_score == score_of(plays, side.other())

  // No point goes to the wrong player or the wrong five.
  claim every jersey: Jersey {
    (result.by_player.get(jersey) else 0) == points_of_player(plays, side, jersey)
  }

  claim every five: Lineup {
    (result.scored.get(five) else 0)
      == plays.sum(play => if play.lineups.of(side) == five { worth(play, side) } else { 0 })
  }

  claim every five: Lineup {
    (result.allowed.get(five) else 0) == plays.sum(play => if play.lineups.of(side) == five {
      worth(play, side.other())
    } else {
      0
    })
  }

  var points = TeamPoints {}
  for play in plays { points.add(play, side) }
  points
}

fn TeamPoints.add(edit self, play: Play, side: Side) {
  // The five in between two substitutions in a row never played together.
  if play.event is :substitution(_) | :new_lineup(_) { return }

  var scored = 0, allowed = 0
  if play.basket() is some(basket) {
    if play.side == side {
      scored = basket.points
      @by_player.get_or_insert(basket.scorer, 0) += scored
    } else {
      allowed = basket.points
    }
  }

  lineup = play.lineups.of(side)
  @scored.get_or_insert(lineup, 0) += scored
  @allowed.get_or_insert(lineup, 0) += allowed
  @score += scored
  @opponent_score += allowed
}
