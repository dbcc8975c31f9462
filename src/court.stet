// The state of play, which decides whose play a code is.
//
// Every code is about one team's action, and its other players are that team's or the opponents'.
// So a code has just two readings. Each is tested against the state, and exactly one has to fit.
part promises, rules

import ./codes { Action, Code, Outcome, Substitution }
import ./fouls { Award, Foul, Trip }
import ./plays { Event, FreeThrow, Play, Possession, Rebound, Shot }
import ./refusals { Objection, Refusal }
import ./teams { Both, Jersey, Lineup, Player, Roster, Side, are_drawn_from, is_drawn_from }

pub type Ball =
  | unclaimed  // nobody has had it yet in this period
  | held(Side)
  | scored(by: Side, scorer: Jersey?)  // the other team has it. A free throw has no scorer here
  | loose(shot_by: Side)               // a shot has missed, and nobody has the rebound yet

pub type Court {
  pub readonly rosters: Both<Roster>,
  pub readonly lineups: Both<Lineup>,
  ball: Ball = :unclaimed,
  // who got the ball in the latest play, lineup changes aside
  pub readonly ball_winner: Player? = none,
  trips: List<Trip> = [],  // the free throws that are due, in the order that they'll be taken
  possession_count: Int = 0,
  offense: Side? = none,  // whose the latest possession was, or none if this period hasn't had one
}
  // Everyone on court is on their team's roster, and so was everyone at a foul.
  claim are_drawn_from(@lineups, @rosters)
  claim every trip in @trips { are_drawn_from(trip.lineups, @rosters) }

  // While a miss is loose, or just after a basket, the possession is still the shooting team's.
  claim if @ball is :loose(shot_by) | :scored(shot_by, _) { @offense == shot_by }

  // A player who has just got the ball has it for their team, and no free throw is due.
  claim if @ball_winner is some(winner) { @ball == :held(winner.side) and @trips.is_empty() }

  // A foul's free throws are never left waiting once they've all been taken.
  claim every trip in @trips { 0 <= trip.taken < most_free_throws(trip.award) }

  // Only technical free throws can come between a foul and its own, and the fouled team has the
  // ball meanwhile.
  claim every index, trip in @trips {
    trip.kind == :technical or (index == @trips.size - 1 and @ball == :held(trip.side))
  }

pub fn Court.new(take rosters: Both<Roster>) -> Court {
  claim identical(result.rosters, old rosters)

  // The first five on each roster start.
  claim every side: Side {
    is_permutation(result.lineups.of(side).jerseys, result.rosters.of(side).players.keys()[..5])
  }

  claim result.ball == :unclaimed and result.trips.is_empty() and result.possession_count == 0
  claim result.ball_winner is none

  lineups = Both { home: starters(rosters.home), visitors: starters(rosters.visitors) }
  Court { rosters, lineups }
}

// This is none until the period has had one.
pub spec fn Court.latest_possession(self) -> Possession? {
  Possession { number: @possession_count, side: try @offense }
}

fn starters(roster: Roster) -> Lineup {
  roster.starters() else panic("a roster that was read has five players")
}

pub fn Court.start_period(edit self) {
  claim succeeds == (old @trips).is_empty()

  // Nobody has the ball when a period begins, and nothing else about the game changes.
  claim if succeeds {
    identical(self, Court { ..old self, ball: :unclaimed, ball_winner: none, offense: none })
  } else {
    identical(self, old self)
  }

  if @trips.first() is some(trip) { fail Refusal.impossible(:free_throw_due(trip.side)) }
  @ball = :unclaimed
  @ball_winner = none
  @offense = none
}

// Works out whose play this is, and moves the game on. The claims are grouped by rule, and
// promises.stet spells out the longer ones under the same headings.
pub fn Court.play(edit self, code: Code) -> Play {
  spec before = old self

  // No code crashes the program, short of overflowing the count of possessions.
  claim never panics except [Court.possession_of]

  // Whose play it is. A code is accepted just when it fits exactly one team, and otherwise it
  // changes nothing. A team letter is never overruled, and a shared number is never guessed.
  claim succeeds == before.fits_just_one(code)
  claim if succeeds { before.fits(code, result.side) } else { identical(self, before) }
  claim if succeeds and code.side is some(side) { result.side == side }
  claim if code.side is none and before.is_toss_up(code.action) { fails }
  claim if succeeds and code.side is none { not is_technical_on_shared_number(result, @rosters) }
  claim every side: Side {
    if is_shot_that_ball_settles(before, code, side) { succeeds and result.side == side }
  }

  // What a refusal offers. Each play that's offered instead of a guess would be accepted.
  claim if fails Refusal(:fits_both(readings)) {
    before.is_open_to(:home, readings.home) and before.is_open_to(:visitors, readings.visitors)
  }

  // The play is the one that was typed. With its team and all of its players spelled out, the code
  // would have given the same play.
  claim if succeeds { result.event.is_as_typed(code.action) }
  claim if succeeds { fills_in_only_the_scorer_as_fouled(before, code, result) }
  claim if succeeds {
    before.could_make(result.side, result.event.spelled_out())
      and before.expand(result.side, result.event.spelled_out()) returns _
      and before.expand(result.side, result.event.spelled_out()) == result
  }

  // A field goal with no number.
  claim if succeeds and code.action is :shot(none, _, _) { is_ball_winners_shot(before, result) }
  claim if succeeds { ball_winner_follows_play(before, result, self) }

  // Fouls around a score.
  claim if succeeds { ampersand_favors_the_scorers(before, code, result, self) }
  claim if succeeds { take_foul_is_by_the_defense(before, code, result, self) }
  claim if succeeds { foul_on_basket_is_in_its_possession(before, result) }

  // Who is on court. Nobody plays from the bench, or from outside the roster.
  claim identical(@rosters, before.rosters)
  claim if succeeds { result.is_within(@rosters) }
  claim if succeeds { names_nobody_from_the_bench(before, result) }
  claim if succeeds { lineups_change_only_as_typed(before, code, result, self) }
  claim if succeeds { credits_the_right_fives(before, result) }

  // Who has the ball. Every later team is inferred from this.
  claim if succeeds { @ball == before.ball_after(result) }
  claim if succeeds { attacks_only_with_the_ball(before, result) }
  claim if succeeds { miss_is_loose_until_rebounded(before, result, self) }
  claim if succeeds and result.possession is none { @ball == before.ball }

  // Possessions.
  claim if succeeds { result.possession?.side == before.possession_side(result) }
  claim if succeeds { possession_changes_only_with_the_ball(before, result, self) }
  claim if succeeds { rebound_is_in_possession_of_miss(before, result) }

  // Free throws. While one is due, nothing else is played but lineup changes and technical fouls.
  claim if succeeds { @trips == before.trips_after(result) }
  claim if succeeds {
    before.trips.is_empty() or goes_on_during_free_throws(result.event)
  }

  claim if succeeds { free_throws_go_to_the_fouled_team(before, result, self) }
  claim if succeeds { free_throw_is_the_one_due(before, result) }
  claim if succeeds { bare_free_throw_keeps_its_shooter(before, code, result) }
  claim if succeeds { no_free_throw_is_lost_or_made_up(before, result, self) }

  play = @expand(@acting_side(code), code.action)
  @apply(play)
  play
}

pub fn Court.would_accept(self, code: Code) -> Bool {
  claim result == @fits_just_one(code)

  _ = @acting_side(code) catch _ { return false }
  true
}

fn Court.acting_side(self, code: Code) -> Side {
  action = code.action
  if @stated_side(code) is some(side) {
    if @objection(side, action) is some(objection) { fail Refusal.impossible(objection) }
    return side
  }

  side: Side = match (@objection(:home, action), @objection(:visitors, action)) {
    (none, some(_)) => :home
    (some(_), none) => :visitors
    (none, none) => fail @either_team(Both { home: action, visitors: action })
    (some(home), some(visitors)) => fail Refusal.fits_neither(Both { home, visitors })
  }

  // A player on the other team's bench can get a technical foul too, though it has to be written as
  // the bench's.
  if action is :foul(Foul { kind: :technical, by: some(jersey), award, .. })
      and @sits_out(side.other(), jersey) {
    var actions = Both { home: action, visitors: action }
    actions.of(side.other()) = :foul(Foul { kind: :technical, by: none, on: none, award })
    fail @either_team(actions)
  }

  side
}

// A code gives its team by a letter, or by leaving a shot to the player who just got the ball.
fn Court.stated_side(self, code: Code) -> Side? {
  code.side else if code.action is :shot(none, _, _) { @ball_winner?.side } else { none }
}

// Offers the analyst the play that each team would have made.
fn Court.either_team(self, actions: Both<Action>) -> Refusal {
  proved require @could_make(:home, actions.home) and @could_make(:visitors, actions.visitors)

  :fits_both(Both {
    home: @expand(:home, actions.home),
    visitors: @expand(:visitors, actions.visitors),
  })
}

fn Court.sits_out(self, side: Side, jersey: Jersey) -> Bool {
  @rosters.of(side).players.has(jersey) and not @lineups.of(side).has(jersey)
}

// Returns none if this team could have done this now.
fn Court.objection(self, side: Side, action: Action) -> Objection? {
  claim (result is none) == @could_make(side, action)

  @player_objection(side, action) else @timing_objection(side, action)
}

fn Court.player_objection(self, side: Side, action: Action) -> Objection? {
  match action {
    :shot(shooter, _, outcome) => @shooter_objection(side, shooter, outcome) else match outcome {
      :made(assist) => @absence(side, assist)
      :missed(block) => @absence(side.other(), block)
    }
    :turnover(turnover) => @absence(side, turnover.by) else @absence(side.other(), turnover.steal)
    :free_throw(shooter, _) => @absence(side, shooter)
    :foul(foul) => @absence(side, foul.by) else @absence(side.other(), foul.on)
    :rebound(by) | :jump_ball(by) => @absence(side, by)
    :substitution(change) =>
      @absence(side, change.leaving) else @objection_to_entering(side, change.entering)
    :new_lineup(lineup) => {
      players = @rosters.of(side).players
      :not_on_roster(side, try lineup.jerseys.first_where(jersey => not players.has(jersey)))
    }
  }
}

// A field goal with no number can only be by the player who just got the ball.
fn Court.shooter_objection(self, side: Side, named: Jersey?, outcome: Outcome) -> Objection? {
  if named is not none { return @absence(side, named) }

  winner = @ball_winner else {
    return @stoppage() else if @ball is :loose(_) { :rebound_due } else { :no_ball_winner }
  }

  if winner.side != side { return :has_ball(winner.side) }
  if not @lineups.of(side).has(winner.jersey) { return :ball_winner_left(winner) }
  if outcome == :made(winner.jersey) { :own_assist } else { none }
}

fn Court.objection_to_entering(self, side: Side, jersey: Jersey) -> Objection? {
  if @lineups.of(side).has(jersey) { return :already_on_court(side, jersey) }
  if @rosters.of(side).players.has(jersey) { none } else { :not_on_roster(side, jersey) }
}

fn Court.absence(self, side: Side, player: Jersey?) -> Objection? {
  jersey = try player
  if @lineups.of(side).has(jersey) { none } else { :not_on_court(side, jersey) }
}

fn Court.timing_objection(self, side: Side, action: Action) -> Objection? {
  match action {
    :shot(_, _, _) | :turnover(_) => @stoppage() else @ball.objection_to_using(side)
    :free_throw(shooter, _) => @free_throw_objection(side, shooter)
    :rebound(_) => @stoppage() else if @ball is :loose(_) { none } else { :nothing_to_rebound }
    :foul(foul) if foul.kind == :technical => none
    :foul(foul) => @stoppage() else @ball.objection_to_foul(side, foul)
    :jump_ball(_) => @stoppage()
    :substitution(_) | :new_lineup(_) => none
  }
}

// Play waits for any free throws that are due.
fn Court.stoppage(self) -> Objection? { @trips.first().map(trip => :free_throw_due(trip.side)) }

fn Court.free_throw_objection(self, side: Side, named: Jersey?) -> Objection? {
  trip = @trips.first() else return :no_free_throw_due
  if trip.side != side { return :free_throw_due(trip.side) }
  match (@expected_shooter(trip), named) {
    (none, none) => :unknown_shooter
    (some(expected), some(jersey)) if jersey != expected and not trip.kind.lets_anyone_shoot() =>
      :wrong_shooter(side, expected)
    else => none
  }
}

// If the shooter has left the court, as after an injury, any player on court may take over.
fn Court.expected_shooter(self, trip: Trip) -> Jersey? { @if_on_court(trip.side, trip.shooter) }

fn Court.if_on_court(self, side: Side, player: Jersey?) -> Jersey? {
  if @absence(side, player) is none { player } else { none }
}

// Unless the code says otherwise, an and-one is a foul on the player who scored.
fn Court.fouled_player(self, side: Side, foul: Foul) -> Jersey? {
  if foul.on is none and @ball.is_and_one(side, foul) and @ball is :scored(_, scorer) {
    return @if_on_court(side.other(), scorer)
  }

  foul.on
}

// A single free throw, given away by the team that was just scored on, is for a foul on that
// basket.
fn Ball.is_and_one(self, side: Side, foul: Foul) -> Bool {
  foul.kind.can_come_with_score() and foul.award == :one and @is_scored_on(side)
}

fn Ball.is_scored_on(self, side: Side) -> Bool { self is :scored(by, _) and by != side }

fn Ball.objection_to_foul(self, side: Side, foul: Foul) -> Objection? {
  match foul.kind {
    _ if foul.has_ampersand => if @is_scored_on(side) { none } else { :no_score_for_ampersand }
    :personal if @is_and_one(side, foul) => none
    :personal if foul.award == :one => :no_basket_for_one_shot
    :personal | :take_foul => if @holder() == side { :foul_by_offense(side) } else { none }
    :offensive => @objection_to_using(side)
    :flagrant | :technical => none
  }
}

fn Ball.objection_to_using(self, side: Side) -> Objection? {
  if self is :loose(_) { return :rebound_due }
  if @holder() == side.other() { :has_ball(side.other()) } else { none }
}

fn Ball.holder(self) -> Side? {
  match self {
    :unclaimed | :loose(_) => none
    :held(side) => side
    :scored(by, _) => by.other()
  }
}

// Fills in what the code left out.
fn Court.expand(self, side: Side, action: Action) -> Play {
  proved require @could_make(side, action)

  var lineups = @lineups
  event: Event = match action {
    :shot(named, value, outcome) => {
      shooter = named else @ball_winner?.jersey else panic("a player has just got the ball")
      :shot(Shot { shooter, value, outcome })
    }
    :free_throw(named, is_made) => {
      trip = @trips.first() else panic("a free throw is due")
      shooter = named else @expected_shooter(trip) else panic("the shooter is known")
      lineups = trip.lineups
      :free_throw(FreeThrow {
        shooter,
        is_made,
        number: trip.taken + 1,
        kind: trip.kind,
        award: trip.award,
      })
    }
    :rebound(by) => :rebound(Rebound { by, is_offensive: @ball == :loose(side) })
    :turnover(turnover) => :turnover(turnover)
    :foul(foul) => :foul(Foul {
      ..foul,
      on: @fouled_player(side, foul),
      has_ampersand: foul.has_ampersand and foul.award != :one,  // An and-one needs none.
    })
    :jump_ball(by) => :jump_ball(by)
    :substitution(change) => :substitution(change)
    :new_lineup(lineup) => :new_lineup(lineup)
  }

  possession = @offense_during(side, event).map(offense => @possession_of(offense))
  Play { side, event, lineups, possession }
}

// Returns the team whose possession a play falls in. That goes by who had the ball before the play,
// so a defensive rebound ends a possession, and the next one begins with the play after it.
fn Court.offense_during(self, side: Side, event: Event) -> Side? {
  match event {
    :substitution(_) | :new_lineup(_) => none
    :foul(Foul { kind: :technical, .. }) | :free_throw(FreeThrow { kind: :technical, .. }) => none
    :shot(_) | :free_throw(_) | :rebound(_) | :turnover(_) | :jump_ball(_) =>
      @ball.offense() else side
    :foul(foul) if foul.has_ampersand or @ball.is_and_one(side, foul) => side.other()
    :foul(foul) => @ball.offense() else if foul.kind == :offensive { side } else { side.other() }
  }
}

// A miss doesn't end a possession, since the team that shot may get the rebound.
fn Ball.offense(self) -> Side? {
  if self is :loose(shot_by) { shot_by } else { @holder() }
}

fn Court.possession_of(self, side: Side) -> Possession {
  number = if @offense == side { @possession_count } else { @possession_count + 1 }
  Possession { number, side }
}

fn Court.apply(edit self, play: Play) {
  proved require @trips.is_empty() or goes_on_during_free_throws(play.event)
  proved require play.possession.map(possession => possession.side)
    == @offense_during(play.side, play.event)
  proved require if play.event is :shot(_) { @ball.objection_to_using(play.side) is none }
  proved require if play.event is :free_throw(attempt) {
    @trips.first() is some(trip) and trip.kind == attempt.kind
  }

  proved require if play.event is :substitution(change) { @is_on_bench(play.side, change.entering) }
  proved require if play.event is :new_lineup(five) { is_drawn_from(five, @rosters.of(play.side)) }

  if play.possession is some(possession) {
    @possession_count = possession.number
    @offense = possession.side
  }

  if not play.event.is_lineup_change() { @ball_winner = play.ball_winner() }

  side = play.side
  match play.event {
    :shot(shot) => @ball = if shot.outcome is :made(_) {
      :scored(side, shot.shooter)
    } else {
      :loose(side)
    }
    :free_throw(attempt) => @apply_free_throw(attempt)
    :foul(foul) => {
      if foul.kind != :technical { @ball = :held(side.other()) }
      @award_free_throws(side.other(), foul)
    }
    :rebound(_) | :jump_ball(_) => @ball = :held(side)
    :turnover(_) => @ball = :held(side.other())
    :substitution(change) => {
      lineup = @lineups.of(side).substituted(change.entering, change.leaving)
      @lineups.of(side) = lineup else panic("a substitution swaps one on court for one who isn't")
    }
    :new_lineup(lineup) => @lineups.of(side) = lineup
  }
}

fn Court.award_free_throws(edit self, fouled: Side, foul: Foul) {
  proved require foul.kind == :technical or (@trips.is_empty() and @ball == :held(fouled))
  proved require @ball_winner is none

  if foul.award == :nothing { return }

  // Technical free throws are shot before any others, in the order of their fouls.
  position = @trips.find_where(trip => trip.kind != :technical) else @trips.size
  @trips.insert(position, Trip {
    side: fouled,
    kind: foul.kind,
    award: foul.award,
    shooter: foul.on,
    lineups: @lineups,
  })
}

// Only the last free throw for a personal foul puts the ball in play.
fn Court.apply_free_throw(edit self, attempt: FreeThrow) {
  proved require @trips.first() is some(trip) and (trip.kind == :technical or @offense == trip.side)

  if not @trips[0].ends_with_next(attempt.is_made) {
    @trips[0].shooter = attempt.shooter
    @trips[0].taken += 1
    return
  }

  trip = @trips.remove(0)
  if trip.kind == :personal {
    @ball = if attempt.is_made { :scored(trip.side, none) } else { :loose(trip.side) }
  }
}
