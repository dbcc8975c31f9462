// The state of play, which decides whose play a code is.
//
// Every code is about one team's action, and its other players are that team's or the opponents'.
// So a code has just two readings. Each is tested against the state, and exactly one has to fit.
part rules

import ./codes { Action, Code, Outcome, Substitution }
import ./fouls { Award, Foul, Trip }
import ./plays { Event, FreeThrow, Play, Possession, Rebound, Shot }
import ./refusals { Objection, Refusal }
import ./teams { Both, Jersey, Lineup, Player, Roster, Side, are_drawn_from, is_drawn_from }

pub type Ball =
  | unclaimed  // nobody has had it yet in this period
  | held(Side)
  | scored(by: Side, scorer: Jersey?)  // the other team has it. A free throw has no scorer here
  | loose(shot_by: Side)               // a shot has missed, and nobody has the rebound yet

pub type Court {
  pub readonly rosters: Both<Roster>,
  pub readonly lineups: Both<Lineup>,
  ball: Ball = :unclaimed,
  // who got the ball in the latest play, lineup changes aside
  pub readonly ball_winner: Player? = none,
  trips: List<Trip> = [],  // the free throws that are due, in the order that they'll be taken
  possession_count: Int = 0,
  offense: Side? = none,  // whose the latest possession was, or none if this period hasn't had one
}
  // Everyone on court is on their team's roster, and so was everyone at a foul.
  claim are_drawn_from(@lineups, @rosters)
  claim every trip in @trips { are_drawn_from(trip.lineups, @rosters) }

  // While a miss is loose, or just after a basket, the possession is still the shooting team's.
  claim if @ball is :loose(shot_by) | :scored(shot_by, _) { @offense == shot_by }

  // A player who has just got the ball has it for their team, and no free throw is due.
  claim if @ball_winner is some(winner) { @ball == :held(winner.side) and @trips.is_empty() }

  // A foul's free throws are never left waiting once they've all been taken.
  claim every trip in @trips { 0 <= trip.taken < most_free_throws(trip.award) }

  // Only technical free throws can come between a foul and its own, and the fouled team has the
  // ball meanwhile.
  claim every index, trip in @trips {
    trip.kind == :technical or (index == @trips.size - 1 and @ball == :held(trip.side))
  }

pub fn Court.new(take rosters: Both<Roster>) -> Court {
  claim identical(result.rosters, old rosters)

  // The first five on each roster start.
  claim every side: Side {
    is_permutation(result.lineups.of(side).jerseys, result.rosters.of(side).players.keys()[..5])
  }

  claim result.ball == :unclaimed and result.trips.is_empty() and result.possession_count == 0
  claim result.ball_winner is none

  lineups = Both { home: starters(rosters.home), visitors: starters(rosters.visitors) }
  Court { rosters, lineups }
}

// This is none until the period has had one.
pub spec fn Court.latest_possession(self) -> Possession? {
  Possession { number: @possession_count, side: try @offense }
}

fn starters(roster: Roster) -> Lineup {
  roster.starters() else panic("a roster that was read has five players")
}

pub fn Court.start_period(edit self) {
  claim succeeds == (old @trips).is_empty()

  // Nobody has the ball when a period begins, and nothing else about the game changes.
  claim if succeeds {
    identical(self, Court { ..old self, ball: :unclaimed, ball_winner: none, offense: none })
  } else {
    identical(self, old self)
  }

  if @trips.first() is some(trip) { fail Refusal.impossible(:free_throw_due(trip.side)) }
  @ball = :unclaimed
  @ball_winner = none
  @offense = none
}

// Works out whose play this is, and moves the game on.
pub fn Court.play(edit self, code: Code) -> Play {
  spec before = old self

  // A code is accepted just when it fits exactly one team, and otherwise it changes nothing.
  claim succeeds == before.fits_just_one(code)
  claim if succeeds { before.fits(code, result.side) } else { identical(self, before) }

  // No code crashes the program, short of overflowing the count of possessions.
  claim never panics except [Court.possession_of]

  // A shared number is never guessed.
  claim if code.side is none and before.is_toss_up(code.action) { fails }

  // A technical foul with no team letter is never charged to a number that both rosters have.
  claim if succeeds
      and code.side is none
      and result.event is :foul(Foul { kind: :technical, by: some(jersey), .. }) {
    not (@rosters.home.players.has(jersey) and @rosters.visitors.players.has(jersey))
  }

  // Each play that's offered instead of a guess fits its team, once it's spelled out.
  claim if fails Refusal(:fits_both(readings)) {
    before.is_open_to(:home, readings.home) and before.is_open_to(:visitors, readings.visitors)
  }

  // A team letter is never overruled.
  claim if succeeds and code.side is some(side) { result.side == side }

  // The play is the one that was typed.
  claim if succeeds { result.event.is_as_typed(code.action) }

  // With its team and all of its players spelled out, the code would have given the same play.
  claim if succeeds {
    before.could_make(result.side, result.event.spelled_out())
      and before.expand(result.side, result.event.spelled_out()) returns _
      and before.expand(result.side, result.event.spelled_out()) == result
  }

  // A field goal with no number is by the player who just got the ball, who doesn't assist it too.
  // It's never taken for a free throw, or accepted while one is due.
  claim if succeeds and code.action is :shot(none, _, _) {
    result.event is :shot(shot)
      and before.ball_winner == Player { side: result.side, jersey: shot.shooter }
      and shot.outcome != :made(shot.shooter)
      and before.trips.is_empty()
  }

  // Who has just got the ball goes by the latest play alone, lineup changes aside.
  claim if succeeds {
    if result.event is :substitution(_) | :new_lineup(_) {
      @ball_winner == before.ball_winner
    } else {
      every player: Player { (@ball_winner == player) == got_ball_in(result, player) }
    }
  }

  // A fouled player is filled in only for an and-one, and is the one who scored.
  claim if succeeds
      and code.action is :foul(Foul { on: none, .. })
      and result.event is :foul(foul) {
    if before.is_foul_on_basket(result.side, foul)
        and foul.award == :one
        and before.ball is :scored(by, scorer)
        and is_in(before.lineups.of(by), scorer) {
      foul.on == scorer
    } else {
      foul.on is none
    }
  }

  // A foul with & is never charged to the team that scored, and never gives the other a possession.
  claim if succeeds and code.action is :foul(Foul { has_ampersand: true, .. }) {
    before.ball is :scored(by, _)
      and result.side != by
      and result.possession == Possession { number: before.possession_count, side: by }
      and @ball == :held(by)
  }

  // A take foul is never charged to the team with the ball, even just after a basket.
  claim if succeeds and code.action is :foul(Foul { kind: :take_foul, .. }) {
    not before.has_ball(result.side) and @ball == :held(result.side.other())
  }

  // The ball does settle a shot by a shared number.
  claim if code
      is Code { side: none, action: :shot(some(shooter), _, :made(none) | :missed(none)) } {
    every side: Side {
      if before.has_ball(side)
          and before.trips.is_empty()
          and is_in(before.lineups.of(side), shooter) {
        succeeds and result.side == side
      }
    }
  }

  // Nobody plays from the bench, or from outside the roster.
  claim if succeeds { result.is_within(@rosters) }
  claim if succeeds {
    names_only_players_on_court(
      result.event,
      before.lineups.of(result.side),
      before.lineups.of(result.side.other()),
    )
  }

  // Only a substitution or a new lineup changes who is on court, and just for the players named.
  claim identical(@rosters, before.rosters)
  claim if succeeds {
    own = @lineups.of(result.side)
    @lineups.of(result.side.other()) == before.lineups.of(result.side.other())
      and match code.action {
        :substitution(change) => is_after_substitution(own, before.lineups.of(result.side), change)
        :new_lineup(five) => own == five
        else => own == before.lineups.of(result.side)
      }
  }

  // Only the team with the ball shoots or turns it over.
  claim if succeeds and result.event is :shot(_) | :turnover(_) {
    match before.ball {
      :unclaimed => true
      :held(side) => side == result.side
      :scored(by, _) => by != result.side
      :loose(_) => false
    }
  }

  // Who has the ball next. Every later team is inferred from this.
  claim if succeeds { @ball == before.ball_after(result) }

  // A play is credited to the players on court, and a free throw to those of its foul.
  claim if succeeds {
    if result.event is :free_throw(_) {
      before.trips.first() is some(trip)
        and result.side == trip.side
        and result.lineups == trip.lineups
    } else {
      result.lineups == before.lineups
    }
  }

  // A foul's free throws are owed to the other team.
  claim if succeeds and result.event is :foul(foul) and foul.award != :nothing {
    @trips.size == before.trips.size + 1 and any trip in @trips {
      trip.side != result.side
        and trip.award == foul.award
        and trip.taken == 0
        and trip.lineups == before.lineups
    }
  }

  // Which free throws are due next, in what order, and who takes them.
  claim if succeeds { @trips == before.trips_after(result) }
  claim if succeeds and result.event is :free_throw(attempt) {
    before.trips.first() is some(trip)
      and may_shoot(trip, before.lineups.of(trip.side), attempt.shooter)
      and (attempt.number, attempt.kind, attempt.award) == (trip.taken + 1, trip.kind, trip.award)
  }

  // A bare + or m is by the player who was fouled, or who shot the one before.
  claim if succeeds and code.action is :free_throw(none, _) {
    result.event is :free_throw(attempt) and before.trips.first()?.shooter == attempt.shooter
  }

  // No team gets a free throw that it wasn't awarded, or loses one except by missing the first of a
  // one-and-one.
  claim if succeeds {
    every side: Side {
      free_throws_owed(@trips, side)
        == free_throws_owed(before.trips, side)
          + free_throws_awarded(result, side)
          - free_throws_used(result, side)
    }
  }

  // While a free throw is due, nothing else is played but substitutions and technical fouls.
  claim if succeeds {
    before.trips.is_empty() or goes_on_during_free_throws(result.event)
  }

  // An offensive rebound continues the possession, and a defensive one gives the ball away.
  claim if succeeds and result.event is :shot(Shot { outcome: :missed(_), .. }) {
    @ball == :loose(result.side)
  }

  claim if succeeds and result.event is :rebound(rebound) {
    before.ball is :loose(shot_by)
      and rebound.is_offensive == (result.side == shot_by)
      and result.possession == Possession { number: before.possession_count, side: shot_by }
      and @ball == :held(result.side)
  }

  // A new possession begins only when the ball has changed hands or a period has begun.
  claim if succeeds and result.possession is some(possession) {
    @offense == possession.side
      and @possession_count == possession.number
      and possession.number
        == before.possession_count + if before.offense == possession.side { 0 } else { 1 }
      and if before.ball is :held(side) { possession.side == side }
  }

  // Whose possession a play is in. A foul on a basket is in that basket's.
  claim if succeeds { result.possession?.side == before.possession_side(result) }
  claim if succeeds
      and result.event is :foul(foul)
      and before.is_foul_on_basket(result.side, foul) {
    result.possession?.number == before.possession_count
  }

  claim if succeeds and result.possession is none {
    @ball == before.ball
      and @offense == before.offense
      and @possession_count == before.possession_count
  }

  play = @expand(@acting_side(code), code.action)
  @apply(play)
  play
}

pub fn Court.would_accept(self, code: Code) -> Bool {
  claim result == @fits_just_one(code)

  _ = @acting_side(code) catch _ { return false }
  true
}

fn Court.acting_side(self, code: Code) -> Side {
  action = code.action
  if @stated_side(code) is some(side) {
    if @objection(side, action) is some(objection) { fail Refusal.impossible(objection) }
    return side
  }

  side: Side = match (@objection(:home, action), @objection(:visitors, action)) {
    (none, some(_)) => :home
    (some(_), none) => :visitors
    (none, none) => fail @either_team(Both { home: action, visitors: action })
    (some(home), some(visitors)) => fail Refusal.fits_neither(Both { home, visitors })
  }

  // A player on the other team's bench can get a technical foul too, though it has to be written as
  // the bench's.
  if action is :foul(Foul { kind: :technical, by: some(jersey), award, .. })
      and @sits_out(side.other(), jersey) {
    var actions = Both { home: action, visitors: action }
    actions.of(side.other()) = :foul(Foul { kind: :technical, by: none, on: none, award })
    fail @either_team(actions)
  }

  side
}

// A code gives its team by a letter, or by leaving a shot to the player who just got the ball.
fn Court.stated_side(self, code: Code) -> Side? {
  code.side else if code.action is :shot(none, _, _) { @ball_winner?.side } else { none }
}

// Offers the analyst the play that each team would have made.
fn Court.either_team(self, actions: Both<Action>) -> Refusal {
  proved require @could_make(:home, actions.home) and @could_make(:visitors, actions.visitors)

  :fits_both(Both {
    home: @expand(:home, actions.home),
    visitors: @expand(:visitors, actions.visitors),
  })
}

fn Court.sits_out(self, side: Side, jersey: Jersey) -> Bool {
  @rosters.of(side).players.has(jersey) and not @lineups.of(side).has(jersey)
}

// Returns none if this team could have done this now.
fn Court.objection(self, side: Side, action: Action) -> Objection? {
  claim (result is none) == @could_make(side, action)

  @player_objection(side, action) else @timing_objection(side, action)
}

fn Court.player_objection(self, side: Side, action: Action) -> Objection? {
  match action {
    :shot(shooter, _, outcome) => @shooter_objection(side, shooter, outcome) else match outcome {
      :made(assist) => @absence(side, assist)
      :missed(block) => @absence(side.other(), block)
    }
    :turnover(turnover) => @absence(side, turnover.by) else @absence(side.other(), turnover.steal)
    :free_throw(shooter, _) => @absence(side, shooter)
    :foul(foul) => @absence(side, foul.by) else @absence(side.other(), foul.on)
    :rebound(by) | :jump_ball(by) => @absence(side, by)
    :substitution(change) =>
      @absence(side, change.leaving) else @objection_to_entering(side, change.entering)
    :new_lineup(lineup) => {
      players = @rosters.of(side).players
      :not_on_roster(side, try lineup.jerseys.first_where(jersey => not players.has(jersey)))
    }
  }
}

// A field goal with no number can only be by the player who just got the ball.
fn Court.shooter_objection(self, side: Side, named: Jersey?, outcome: Outcome) -> Objection? {
  if named is not none { return @absence(side, named) }

  winner = @ball_winner else {
    return @stoppage() else if @ball is :loose(_) { :rebound_due } else { :no_ball_winner }
  }

  if winner.side != side { return :has_ball(winner.side) }
  if not @lineups.of(side).has(winner.jersey) { return :ball_winner_left(winner) }
  if outcome == :made(winner.jersey) { :own_assist } else { none }
}

fn Court.objection_to_entering(self, side: Side, jersey: Jersey) -> Objection? {
  if @lineups.of(side).has(jersey) { return :already_on_court(side, jersey) }
  if @rosters.of(side).players.has(jersey) { none } else { :not_on_roster(side, jersey) }
}

fn Court.absence(self, side: Side, player: Jersey?) -> Objection? {
  jersey = try player
  if @lineups.of(side).has(jersey) { none } else { :not_on_court(side, jersey) }
}

fn Court.timing_objection(self, side: Side, action: Action) -> Objection? {
  match action {
    :shot(_, _, _) | :turnover(_) => @stoppage() else @ball.objection_to_using(side)
    :free_throw(shooter, _) => @free_throw_objection(side, shooter)
    :rebound(_) => @stoppage() else if @ball is :loose(_) { none } else { :nothing_to_rebound }
    :foul(foul) if foul.kind == :technical => none
    :foul(foul) => @stoppage() else @ball.objection_to_foul(side, foul)
    :jump_ball(_) => @stoppage()
    :substitution(_) | :new_lineup(_) => none
  }
}

// Play waits for any free throws that are due.
fn Court.stoppage(self) -> Objection? { @trips.first().map(trip => :free_throw_due(trip.side)) }

fn Court.free_throw_objection(self, side: Side, named: Jersey?) -> Objection? {
  trip = @trips.first() else return :no_free_throw_due
  if trip.side != side { return :free_throw_due(trip.side) }
  match (@expected_shooter(trip), named) {
    (none, none) => :unknown_shooter
    (some(expected), some(jersey)) if jersey != expected and not trip.kind.lets_anyone_shoot() =>
      :wrong_shooter(side, expected)
    else => none
  }
}

// If the shooter has left the court, as after an injury, any player on court may take over.
fn Court.expected_shooter(self, trip: Trip) -> Jersey? { @if_on_court(trip.side, trip.shooter) }

fn Court.if_on_court(self, side: Side, player: Jersey?) -> Jersey? {
  if @absence(side, player) is none { player } else { none }
}

// Unless the code says otherwise, an and-one is a foul on the player who scored.
fn Court.fouled_player(self, side: Side, foul: Foul) -> Jersey? {
  if foul.on is none and @ball.is_and_one(side, foul) and @ball is :scored(_, scorer) {
    return @if_on_court(side.other(), scorer)
  }

  foul.on
}

// A single free throw, given away by the team that was just scored on, is for a foul on that
// basket.
fn Ball.is_and_one(self, side: Side, foul: Foul) -> Bool {
  foul.kind.can_come_with_score() and foul.award == :one and @is_scored_on(side)
}

fn Ball.is_scored_on(self, side: Side) -> Bool { self is :scored(by, _) and by != side }

fn Ball.objection_to_foul(self, side: Side, foul: Foul) -> Objection? {
  match foul.kind {
    _ if foul.has_ampersand => if @is_scored_on(side) { none } else { :no_score_for_ampersand }
    :personal if @is_and_one(side, foul) => none
    :personal if foul.award == :one => :no_basket_for_one_shot
    :personal | :take_foul => if @holder() == side { :foul_by_offense(side) } else { none }
    :offensive => @objection_to_using(side)
    :flagrant | :technical => none
  }
}

fn Ball.objection_to_using(self, side: Side) -> Objection? {
  if self is :loose(_) { return :rebound_due }
  if @holder() == side.other() { :has_ball(side.other()) } else { none }
}

fn Ball.holder(self) -> Side? {
  match self {
    :unclaimed | :loose(_) => none
    :held(side) => side
    :scored(by, _) => by.other()
  }
}

// Fills in what the code left out.
fn Court.expand(self, side: Side, action: Action) -> Play {
  proved require @could_make(side, action)

  var lineups = @lineups
  event: Event = match action {
    :shot(named, value, outcome) => {
      shooter = named else @ball_winner?.jersey else panic("a player has just got the ball")
      :shot(Shot { shooter, value, outcome })
    }
    :free_throw(named, is_made) => {
      trip = @trips.first() else panic("a free throw is due")
      shooter = named else @expected_shooter(trip) else panic("the shooter is known")
      lineups = trip.lineups
      :free_throw(FreeThrow {
        shooter,
        is_made,
        number: trip.taken + 1,
        kind: trip.kind,
        award: trip.award,
      })
    }
    :rebound(by) => :rebound(Rebound { by, is_offensive: @ball == :loose(side) })
    :turnover(turnover) => :turnover(turnover)
    :foul(foul) => :foul(Foul {
      ..foul,
      on: @fouled_player(side, foul),
      has_ampersand: foul.has_ampersand and foul.award != :one,  // An and-one needs none.
    })
    :jump_ball(by) => :jump_ball(by)
    :substitution(change) => :substitution(change)
    :new_lineup(lineup) => :new_lineup(lineup)
  }

  possession = @offense_during(side, event).map(offense => @possession_of(offense))
  Play { side, event, lineups, possession }
}

// Returns the team whose possession a play falls in. That goes by who had the ball before the play,
// so a defensive rebound ends a possession, and the next one begins with the play after it.
fn Court.offense_during(self, side: Side, event: Event) -> Side? {
  match event {
    :substitution(_) | :new_lineup(_) => none
    :foul(Foul { kind: :technical, .. }) | :free_throw(FreeThrow { kind: :technical, .. }) => none
    :shot(_) | :free_throw(_) | :rebound(_) | :turnover(_) | :jump_ball(_) =>
      @ball.offense() else side
    :foul(foul) if foul.has_ampersand or @ball.is_and_one(side, foul) => side.other()
    :foul(foul) => @ball.offense() else if foul.kind == :offensive { side } else { side.other() }
  }
}

// A miss doesn't end a possession, since the team that shot may get the rebound.
fn Ball.offense(self) -> Side? {
  if self is :loose(shot_by) { shot_by } else { @holder() }
}

fn Court.possession_of(self, side: Side) -> Possession {
  number = if @offense == side { @possession_count } else { @possession_count + 1 }
  Possession { number, side }
}

fn Court.apply(edit self, play: Play) {
  proved require @trips.is_empty() or goes_on_during_free_throws(play.event)
  proved require play.possession.map(possession => possession.side)
    == @offense_during(play.side, play.event)
  proved require if play.event is :shot(_) { @ball.objection_to_using(play.side) is none }
  proved require if play.event is :free_throw(attempt) {
    @trips.first() is some(trip) and trip.kind == attempt.kind
  }

  proved require if play.event is :substitution(change) { @is_on_bench(play.side, change.entering) }
  proved require if play.event is :new_lineup(five) { is_drawn_from(five, @rosters.of(play.side)) }

  if play.possession is some(possession) {
    @possession_count = possession.number
    @offense = possession.side
  }

  if not play.event.is_lineup_change() { @ball_winner = play.ball_winner() }

  side = play.side
  match play.event {
    :shot(shot) => @ball = if shot.outcome is :made(_) {
      :scored(side, shot.shooter)
    } else {
      :loose(side)
    }
    :free_throw(attempt) => @apply_free_throw(attempt)
    :foul(foul) => {
      if foul.kind != :technical { @ball = :held(side.other()) }
      @award_free_throws(side.other(), foul)
    }
    :rebound(_) | :jump_ball(_) => @ball = :held(side)
    :turnover(_) => @ball = :held(side.other())
    :substitution(change) => {
      lineup = @lineups.of(side).substituted(change.entering, change.leaving)
      @lineups.of(side) = lineup else panic("a substitution swaps one on court for one who isn't")
    }
    :new_lineup(lineup) => @lineups.of(side) = lineup
  }
}

fn Court.award_free_throws(edit self, fouled: Side, foul: Foul) {
  proved require foul.kind == :technical or (@trips.is_empty() and @ball == :held(fouled))
  proved require @ball_winner is none

  if foul.award == :nothing { return }

  // Technical free throws are shot before any others, in the order of their fouls.
  position = @trips.find_where(trip => trip.kind != :technical) else @trips.size
  @trips.insert(position, Trip {
    side: fouled,
    kind: foul.kind,
    award: foul.award,
    shooter: foul.on,
    lineups: @lineups,
  })
}

// Only the last free throw for a personal foul puts the ball in play.
fn Court.apply_free_throw(edit self, attempt: FreeThrow) {
  proved require @trips.first() is some(trip) and (trip.kind == :technical or @offense == trip.side)

  if not @trips[0].ends_with_next(attempt.is_made) {
    @trips[0].shooter = attempt.shooter
    @trips[0].taken += 1
    return
  }

  trip = @trips.remove(0)
  if trip.kind == :personal {
    @ball = if attempt.is_made { :scored(trip.side, none) } else { :loose(trip.side) }
  }
}
