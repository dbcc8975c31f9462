// The rules of play that the claims in court.stet hold the code to, written from NOTES.md.
//
// Nothing here is built into the program. Keep it from calling court.stet's checks, however alike
// they look, or a slip in one of those would change the rule too.
part of court

// ---- Who could have made a play ----

spec fn Court.fits_just_one(self, code: Code) -> Bool {
  @fits(code, :home) != @fits(code, :visitors) and not @could_be_for_bench_player(code)
}

spec fn Court.could_be_for_bench_player(self, code: Code) -> Bool {
  code.side is none
    and code.action is :foul(Foul { kind: :technical, by: some(jersey), .. })
    and (@is_on_bench(:home, jersey) or @is_on_bench(:visitors, jersey))
}

// This is that team's play, and its explicit code would be accepted.
spec fn Court.is_open_to(self, side: Side, play: Play) -> Bool {
  play.side == side and @fits_just_one(Code { side, action: play.event.spelled_out() })
}

spec fn Court.fits(self, code: Code, side: Side) -> Bool {
  code.side != side.other() and @could_make(side, code.action)
}

spec fn Court.could_make(self, side: Side, action: Action) -> Bool {
  own = @lineups.of(side)
  opposing = @lineups.of(side.other())
  is_live = @trips.is_empty()
  match action {
    :shot(none, _, outcome) => is_live
      and @ball_winner is some(winner)
      and winner.side == side
      and is_in(own, winner.jersey)
      and match outcome {
        :made(assist) => is_in(own, assist) and assist != winner.jersey
        :missed(block) => is_in(opposing, block)
      }
    :shot(shooter, _, :made(assist)) =>
      is_live and @may_attack(side) and is_in(own, shooter) and is_in(own, assist)
    :shot(shooter, _, :missed(block)) =>
      is_live and @may_attack(side) and is_in(own, shooter) and is_in(opposing, block)
    :turnover(turnover) =>
      is_live and @may_attack(side) and is_in(own, turnover.by) and is_in(opposing, turnover.steal)
    :free_throw(named, _) =>
      @trips.first() is some(trip) and trip.side == side and may_shoot(trip, own, named)
    :rebound(by) => is_live and @ball is :loose(_) and is_in(own, by)
    :jump_ball(by) => is_live and is_in(own, by)
    :foul(foul) => @may_foul(side, foul) and is_in(own, foul.by) and is_in(opposing, foul.on)
    :substitution(change) => is_in(own, change.leaving) and @is_on_bench(side, change.entering)
    :new_lineup(five) => is_drawn_from(five, @rosters.of(side))
  }
}

// This is true of a code that names nobody.
spec fn is_in(lineup: Lineup, player: Jersey?) -> Bool {
  if player is some(jersey) { lineup.jerseys.has(jersey) } else { true }
}

spec fn Court.is_on_both_sides(self, player: Jersey?) -> Bool {
  is_in(@lineups.home, player) and is_in(@lineups.visitors, player)
}

spec fn Court.is_on_bench(self, side: Side, jersey: Jersey) -> Bool {
  @rosters.of(side).players.has(jersey) and not is_in(@lineups.of(side), jersey)
}

spec fn Court.has_ball(self, side: Side) -> Bool {
  @ball == :held(side) or @was_just_scored_on(side)
}

spec fn Court.was_just_scored_on(self, side: Side) -> Bool {
  @ball is :scored(by, _) and by != side
}

spec fn Court.may_attack(self, side: Side) -> Bool { @has_ball(side) or @ball == :unclaimed }

spec fn Court.may_foul(self, side: Side, foul: Foul) -> Bool {
  match foul.kind {
    _ if foul.has_ampersand => @trips.is_empty() and @was_just_scored_on(side)
    :technical => true
    :flagrant => @trips.is_empty()
    :offensive => @trips.is_empty() and @may_attack(side)
    :personal if foul.award == :one => @trips.is_empty() and @was_just_scored_on(side)
    :personal | :take_foul => @trips.is_empty() and not @has_ball(side)
  }
}

spec fn Court.is_foul_on_basket(self, side: Side, foul: Foul) -> Bool {
  foul.kind is :personal | :flagrant
    and (foul.has_ampersand or foul.award == :one)
    and @was_just_scored_on(side)
}

// A shooter who is known and still on court has to shoot, except for a take foul or a technical
// one. Otherwise the code names one on court.
spec fn may_shoot(trip: Trip, own: Lineup, named: Jersey?) -> Bool {
  if trip.shooter is not none and is_in(own, trip.shooter) {
    named is none
      or named == trip.shooter
      or (trip.kind is :take_foul | :technical and is_in(own, named))
  } else {
    named is not none and is_in(own, named)
  }
}

spec fn goes_on_during_free_throws(event: Event) -> Bool {
  event is :free_throw(_) | :substitution(_) | :new_lineup(_) | :foul(Foul { kind: :technical, .. })
}

// ---- When picking a team would be a guess ----
// This is worked out apart from `could_make`, so that a mistake there can't hide a guess.

// Nothing in the play tells the teams apart: not its numbers, and not the ball.
spec fn Court.is_toss_up(self, action: Action) -> Bool {
  nobody_has_ball = @ball is :unclaimed | :loose(_)
  match action {
    :rebound(by) | :jump_ball(by) => @is_on_both_sides(by)
    :foul(foul) => @is_on_both_sides(foul.by)
      and @is_on_both_sides(foul.on)
      and (nobody_has_ball or (foul.kind is :flagrant | :technical and not foul.has_ampersand))
    :shot(shooter, _, :made(other) | :missed(other)) =>
      nobody_has_ball and @is_on_both_sides(shooter) and @is_on_both_sides(other)
    :turnover(turnover) =>
      nobody_has_ball and @is_on_both_sides(turnover.by) and @is_on_both_sides(turnover.steal)
    :substitution(change) => @is_on_both_sides(change.leaving)
      and @is_on_bench(:home, change.entering)
      and @is_on_bench(:visitors, change.entering)
    :new_lineup(five) =>
      is_drawn_from(five, @rosters.home) and is_drawn_from(five, @rosters.visitors)
    :free_throw(_, _) => false  // Its foul says whose it is.
  }
}

// ---- What a play changes ----

spec fn is_after_substitution(now: Lineup, was: Lineup, change: Substitution) -> Bool {
  every jersey: Jersey {
    now.jerseys.has(jersey)
      == (jersey == change.entering or (was.jerseys.has(jersey) and jersey != change.leaving))
  }
}

spec fn Court.ball_after(self, play: Play) -> Ball {
  match play.event {
    :shot(Shot { shooter, outcome: :made(_), .. }) => :scored(play.side, shooter)
    :shot(Shot { outcome: :missed(_), .. }) => :loose(play.side)
    :rebound(_) | :jump_ball(_) => :held(play.side)
    :foul(Foul { kind: :technical, .. }) | :free_throw(FreeThrow { kind: :technical, .. }) => @ball
    :turnover(_) | :foul(_) => :held(play.side.other())
    :free_throw(attempt) if attempt.kind == :personal and is_last(attempt) => if attempt.is_made {
      :scored(play.side, none)
    } else {
      :loose(play.side)
    }
    :free_throw(_) => :held(play.side)
    :substitution(_) | :new_lineup(_) => @ball
  }
}

// The rebounder, the player who got the jump ball, or the one who stole it.
pub spec fn got_ball_in(play: Play, player: Player) -> Bool {
  match play.event {
    :rebound(rebound) => player.side == play.side and rebound.by == player.jersey
    :jump_ball(by) => player.side == play.side and by == player.jersey
    :turnover(turnover) => player.side != play.side and turnover.steal == player.jersey
    else => false
  }
}

// A play belongs to whoever had the ball, or had just missed. Failing that, it's the attacker's.
spec fn Court.possession_side(self, play: Play) -> Side? {
  match play.event {
    :substitution(_) | :new_lineup(_) => none
    :foul(Foul { kind: :technical, .. }) | :free_throw(FreeThrow { kind: :technical, .. }) => none
    :shot(_) | :free_throw(_) | :turnover(_) | :foul(Foul { kind: :offensive, .. }) => play.side
    :foul(foul) if @is_foul_on_basket(play.side, foul) => play.side.other()
    :foul(_) | :rebound(_) | :jump_ball(_) => match @ball {
      :held(side) | :loose(side) => side
      :scored(by, _) => by.other()
      :unclaimed => if play.event is :foul(_) { play.side.other() } else { play.side }
    }
  }
}

// ---- Free throws ----

spec fn most_free_throws(award: Award) -> Int {
  match award {
    :nothing => 0
    :one => 1
    :two | :one_and_one => 2
    :three => 3
  }
}

spec fn is_last(attempt: FreeThrow) -> Bool {
  attempt.number == most_free_throws(attempt.award)
    or (attempt.award == :one_and_one and not attempt.is_made)
}

spec fn Court.trips_after(self, play: Play) -> [Trip] {
  match play.event {
    :foul(Foul { kind, award, on, .. }) if award != :nothing => {
      trip = Trip { side: play.side.other(), kind, award, shooter: on, lineups: @lineups }

      // A technical foul's go ahead of any other kind's, but behind other technicals.
      if @trips.last() is some(waiting) and waiting.kind != :technical {
        @trips[..@trips.size - 1] + [trip, waiting]
      } else {
        @trips + [trip]
      }
    }
    :free_throw(attempt) if @trips.first() is some(trip) => if is_last(attempt) {
      @trips[1..]
    } else {
      [Trip { ..trip, shooter: attempt.shooter, taken: attempt.number }] + @trips[1..]
    }
    else => @trips
  }
}

spec fn free_throws_owed(trips: [Trip], side: Side) -> Int {
  trips.sum(trip => if trip.side == side { most_free_throws(trip.award) - trip.taken } else { 0 })
}

spec fn free_throws_awarded(play: Play, side: Side) -> Int {
  if play.side != side and play.event is :foul(foul) { most_free_throws(foul.award) } else { 0 }
}

spec fn free_throws_used(play: Play, side: Side) -> Int {
  if play.side != side { return 0 }
  match play.event {
    :free_throw(FreeThrow { award: :one_and_one, number: 1, is_made: false, .. }) => 2
    :free_throw(_) => 1
    else => 0
  }
}
