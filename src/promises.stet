// The longer claims of `Court.play`, under the same headings and in the same order.
//
// Each is about one code and the play that it gave, with the court `before` and `after` it. Many
// state a harm that must never happen, so keep them even where rules.stet seems to say the same.
// Nothing here is built into the program, and nothing here may call court.stet's checks.
part of court

// ---- Whose play it is ----

spec fn is_technical_on_shared_number(play: Play, rosters: Both<Roster>) -> Bool {
  play.event is :foul(Foul { kind: :technical, by: some(jersey), .. })
    and rosters.home.players.has(jersey)
    and rosters.visitors.players.has(jersey)
}

// The ball gives a shot to the team that has it, even if the shooter's number is shared.
spec fn is_shot_that_ball_settles(before: Court, code: Code, side: Side) -> Bool {
  code is Code { side: none, action: :shot(some(shooter), _, :made(none) | :missed(none)) }
    and before.has_ball(side)
    and before.trips.is_empty()
    and is_in(before.lineups.of(side), shooter)
}

// ---- The play is the one that was typed ----

// A fouled player is filled in only for an and-one, and is the one who scored.
spec fn fills_in_only_the_scorer_as_fouled(before: Court, code: Code, play: Play) -> Bool {
  if code.action is :foul(Foul { on: none, .. }) and play.event is :foul(foul) {
    if before.is_foul_on_basket(play.side, foul)
        and foul.award == :one
        and before.ball is :scored(by, scorer)
        and is_in(before.lineups.of(by), scorer) {
      foul.on == scorer
    } else {
      foul.on is none
    }
  }
}

// ---- A field goal with no number ----

// It's by the player who just got the ball, who doesn't assist it too. It's never taken for a free
// throw, or accepted while one is due.
spec fn is_ball_winners_shot(before: Court, play: Play) -> Bool {
  play.event is :shot(shot)
    and before.ball_winner == Player { side: play.side, jersey: shot.shooter }
    and shot.outcome != :made(shot.shooter)
    and before.trips.is_empty()
}

// Who has just got the ball goes by the latest play alone, lineup changes aside.
spec fn ball_winner_follows_play(before: Court, play: Play, after: Court) -> Bool {
  if play.event is :substitution(_) | :new_lineup(_) {
    after.ball_winner == before.ball_winner
  } else {
    every player: Player { (after.ball_winner == player) == got_ball_in(play, player) }
  }
}

// ---- Fouls around a score ----

// A foul with & is never charged to the team that scored, and never gives the other a possession.
spec fn ampersand_favors_the_scorers(before: Court, code: Code, play: Play, after: Court) -> Bool {
  if code.action is :foul(Foul { has_ampersand: true, .. }) {
    before.ball is :scored(by, _)
      and play.side != by
      and play.possession == Possession { number: before.possession_count, side: by }
      and after.ball == :held(by)
  }
}

// A take foul is never charged to the team with the ball, even just after a basket.
spec fn take_foul_is_by_the_defense(before: Court, code: Code, play: Play, after: Court) -> Bool {
  if code.action is :foul(Foul { kind: :take_foul, .. }) {
    not before.has_ball(play.side) and after.ball == :held(play.side.other())
  }
}

spec fn foul_on_basket_is_in_its_possession(before: Court, play: Play) -> Bool {
  if play.event is :foul(foul) and before.is_foul_on_basket(play.side, foul) {
    play.possession?.number == before.possession_count
  }
}

// ---- Who is on court ----

spec fn names_nobody_from_the_bench(before: Court, play: Play) -> Bool {
  own = before.lineups.of(play.side)
  opposing = before.lineups.of(play.side.other())
  match play.event {
    :shot(Shot { shooter, outcome: :made(assist), .. }) =>
      is_in(own, shooter) and is_in(own, assist)
    :shot(Shot { shooter, outcome: :missed(block), .. }) =>
      is_in(own, shooter) and is_in(opposing, block)
    :free_throw(attempt) => is_in(own, attempt.shooter)
    :rebound(rebound) => is_in(own, rebound.by)
    :turnover(turnover) => is_in(own, turnover.by) and is_in(opposing, turnover.steal)
    :foul(foul) => is_in(own, foul.by) and is_in(opposing, foul.on)
    :jump_ball(by) => is_in(own, by)
    :substitution(change) => is_in(own, change.leaving)
    :new_lineup(_) => true
  }
}

// Only a substitution or a new lineup changes who is on court, and just for the players named.
spec fn lineups_change_only_as_typed(before: Court, code: Code, play: Play, after: Court) -> Bool {
  own = after.lineups.of(play.side)
  after.lineups.of(play.side.other()) == before.lineups.of(play.side.other())
    and match code.action {
      :substitution(change) => is_after_substitution(own, before.lineups.of(play.side), change)
      :new_lineup(five) => own == five
      else => own == before.lineups.of(play.side)
    }
}

// A play is credited to the players on court, and a free throw to those of its foul.
spec fn credits_the_right_fives(before: Court, play: Play) -> Bool {
  if play.event is :free_throw(_) {
    before.trips.first() is some(trip) and play.side == trip.side and play.lineups == trip.lineups
  } else {
    play.lineups == before.lineups
  }
}

// ---- Who has the ball ----

// Only the team with the ball shoots or turns it over.
spec fn attacks_only_with_the_ball(before: Court, play: Play) -> Bool {
  if play.event is :shot(_) | :turnover(_) {
    match before.ball {
      :unclaimed => true
      :held(side) => side == play.side
      :scored(by, _) => by != play.side
      :loose(_) => false
    }
  }
}

// A miss leaves the ball loose, and a rebound gives a loose ball to the team that got it.
spec fn miss_is_loose_until_rebounded(before: Court, play: Play, after: Court) -> Bool {
  match play.event {
    :shot(Shot { outcome: :missed(_), .. }) => after.ball == :loose(play.side)
    :rebound(_) => before.ball is :loose(_) and after.ball == :held(play.side)
    else => true
  }
}

// ---- Possessions ----

// A new possession begins only when the ball has changed hands or a period has begun.
spec fn possession_changes_only_with_the_ball(before: Court, play: Play, after: Court) -> Bool {
  if play.possession is some(possession) {
    after.offense == possession.side
      and after.possession_count == possession.number
      and possession.number
        == before.possession_count + if before.offense == possession.side { 0 } else { 1 }
      and if before.ball is :held(side) { possession.side == side }
  } else {
    after.offense == before.offense and after.possession_count == before.possession_count
  }
}

// So an offensive rebound continues the possession.
spec fn rebound_is_in_possession_of_miss(before: Court, play: Play) -> Bool {
  if play.event is :rebound(rebound) {
    before.ball is :loose(shot_by)
      and rebound.is_offensive == (play.side == shot_by)
      and play.possession == Possession { number: before.possession_count, side: shot_by }
  }
}

// ---- Free throws ----

spec fn free_throws_go_to_the_fouled_team(before: Court, play: Play, after: Court) -> Bool {
  if play.event is :foul(foul) and foul.award != :nothing {
    after.trips.size == before.trips.size + 1 and any trip in after.trips {
      trip.side != play.side
        and trip.award == foul.award
        and trip.taken == 0
        and trip.lineups == before.lineups
    }
  }
}

// It's the next of the first foul's that are waiting, and is taken by a player who may.
spec fn free_throw_is_the_one_due(before: Court, play: Play) -> Bool {
  if play.event is :free_throw(attempt) {
    before.trips.first() is some(trip)
      and may_shoot(trip, before.lineups.of(trip.side), attempt.shooter)
      and (attempt.number, attempt.kind, attempt.award) == (trip.taken + 1, trip.kind, trip.award)
  }
}

// A bare + or m is by the player who was fouled, or who shot the one before.
spec fn bare_free_throw_keeps_its_shooter(before: Court, code: Code, play: Play) -> Bool {
  if code.action is :free_throw(none, _) {
    play.event is :free_throw(attempt) and before.trips.first()?.shooter == attempt.shooter
  }
}

// No team gets a free throw that it wasn't awarded, or loses one except by missing the first of a
// one-and-one.
spec fn no_free_throw_is_lost_or_made_up(before: Court, play: Play, after: Court) -> Bool {
  every side: Side {
    free_throws_owed(after.trips, side)
      == free_throws_owed(before.trips, side)
        + free_throws_awarded(play, side)
        - free_throws_used(play, side)
  }
}
