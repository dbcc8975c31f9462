// The state of play, which decides whose play a code is.
//
// Every code is about one team's action, and its other players are that team's or the opponents'.
// So a code has just two readings. Each is tested against the state, and exactly one has to fit.
import ./codes { Action, Code, Shot }
import ./fouls { Foul }
import ./plays { Event, Play, Possession, Rebound }
import ./teams { Both, Jersey, Lineup, Roster, Side }

pub type Ball =
  | unclaimed  // nobody has had it yet in this period
  | held(Side)
  | loose(shot_by: Side)  // a shot has missed, and nobody has the rebound yet

pub type Court {
  pub readonly rosters: Both<Roster>,
  lineups: Both<Lineup>,
  ball: Ball = :unclaimed,
  possession_count: Int = 0,
  offense: Side? = none,  // whose the latest possession was, or none if this period hasn't had one
}

pub fn Court.new(take rosters: Both<Roster>) -> Court {
  lineups = Both { home: starters(rosters.home), visitors: starters(rosters.visitors) }
  Court { rosters, lineups }
}

fn starters(roster: Roster) -> Lineup {
  roster.starters() else panic("a roster that was read has five players")
}

pub fn Court.start_period(edit self) {
  @ball = :unclaimed
  @offense = none
}

// Why one team can't have made a play.
pub type Objection =
  | not_on_court(Side, Jersey)
  | already_on_court(Side, Jersey)
  | not_on_roster(Side, Jersey)
  | has_ball(Side)
  | foul_by_offense(Side)
  | rebound_due
  | nothing_to_rebound

pub type Refusal =
  | impossible(Objection)  // the code names its team, which can't have made the play
  | fits_neither(Both<Objection>)
  | fits_both(Both<Play>)

// Works out whose play this is, and moves the game on. A refused code changes nothing.
pub fn Court.play(edit self, code: Code) -> Play {
  play = @expand(@acting_side(code), code.action)
  @apply(play)
  play
}

fn Court.acting_side(self, code: Code) -> Side {
  if code.side is some(side) {
    if @objection(side, code.action) is some(objection) { fail Refusal.impossible(objection) }
    return side
  }

  match (@objection(:home, code.action), @objection(:visitors, code.action)) {
    (none, some(_)) => :home
    (some(_), none) => :visitors
    (some(home), some(visitors)) => fail Refusal.fits_neither(Both { home, visitors })
    (none, none) => fail Refusal.fits_both(Both {
      home: @expand(:home, code.action),
      visitors: @expand(:visitors, code.action),
    })
  }
}

// Returns none if this team could have done this now.
fn Court.objection(self, side: Side, action: Action) -> Objection? {
  @player_objection(side, action) else @ball_objection(side, action)
}

fn Court.player_objection(self, side: Side, action: Action) -> Objection? {
  match action {
    :shot(shot) => @absence(side, shot.shooter) else match shot.outcome {
      :made(assist) => @absence(side, assist)
      :missed(block) => @absence(side.other(), block)
    }
    :turnover(turnover) => @absence(side, turnover.by) else @absence(side.other(), turnover.steal)
    :foul(foul) => @absence(side, foul.by) else @absence(side.other(), foul.on)
    :rebound(by) | :jump_ball(by) => @absence(side, by)
    :substitution(change) =>
      @absence(side, change.leaving) else @not_on_bench(side, change.entering)
    :new_lineup(lineup) => {
      players = @rosters.of(side).players
      :not_on_roster(side, try lineup.jerseys.first_where(jersey => not players.has(jersey)))
    }
  }
}

fn Court.not_on_bench(self, side: Side, jersey: Jersey) -> Objection? {
  if @lineups.of(side).has(jersey) { return :already_on_court(side, jersey) }
  if @rosters.of(side).players.has(jersey) { none } else { :not_on_roster(side, jersey) }
}

fn Court.absence(self, side: Side, player: Jersey?) -> Objection? {
  jersey = try player
  if @lineups.of(side).has(jersey) { none } else { :not_on_court(side, jersey) }
}

fn Court.ball_objection(self, side: Side, action: Action) -> Objection? {
  match action {
    :shot(_) | :turnover(_) => @ball.objection_to_using(side)
    :rebound(_) => if @ball is :loose(_) { none } else { :nothing_to_rebound }
    :foul(foul) => @ball.objection_to_foul(side, foul)
    :jump_ball(_) | :substitution(_) | :new_lineup(_) => none
  }
}

fn Ball.objection_to_foul(self, side: Side, foul: Foul) -> Objection? {
  match foul.kind {
    :personal => if self == :held(side) { :foul_by_offense(side) } else { none }
    :offensive => @objection_to_using(side)
  }
}

fn Ball.objection_to_using(self, side: Side) -> Objection? {
  match self {
    :unclaimed => none
    :held(holder) => if holder == side { none } else { :has_ball(holder) }
    :loose(_) => :rebound_due
  }
}

// Fills in what the code left out. There must be no objection to it.
fn Court.expand(self, side: Side, action: Action) -> Play {
  event: Event = match action {
    :shot(shot) => :shot(shot)
    :rebound(by) => :rebound(Rebound { by, is_offensive: @ball == :loose(side) })
    :turnover(turnover) => :turnover(turnover)
    :foul(foul) => :foul(foul)
    :jump_ball(by) => :jump_ball(by)
    :substitution(change) => :substitution(change)
    :new_lineup(lineup) => :new_lineup(lineup)
  }

  possession = @offense_during(side, action).map(offense => @possession_of(offense))
  Play { side, event, lineups: @lineups, possession }
}

// Returns the team whose possession a play falls in. That goes by who had the ball before the play,
// so a defensive rebound ends a possession, and the next one begins with the play after it.
fn Court.offense_during(self, side: Side, action: Action) -> Side? {
  match action {
    :substitution(_) | :new_lineup(_) => none
    :shot(_) | :rebound(_) | :turnover(_) | :jump_ball(_) => @ball.offense() else side
    :foul(foul) => @ball.offense() else if foul.kind == :offensive { side } else { side.other() }
  }
}

// A miss doesn't end a possession, since the team that shot may get the rebound.
fn Ball.offense(self) -> Side? {
  match self {
    :unclaimed => none
    :held(side) | :loose(side) => side
  }
}

fn Court.possession_of(self, side: Side) -> Possession {
  number = if @offense == side { @possession_count } else { @possession_count + 1 }
  Possession { number, side }
}

fn Court.apply(edit self, play: Play) {
  if play.possession is some(possession) {
    @possession_count = possession.number
    @offense = possession.side
  }

  side = play.side
  match play.event {
    :shot(shot) => @ball = if shot.outcome is :made(_) { :held(side.other()) } else { :loose(side) }
    :rebound(_) | :jump_ball(_) => @ball = :held(side)
    :turnover(_) | :foul(_) => @ball = :held(side.other())
    :substitution(change) => {
      lineup = @lineups.of(side).substituted(change.entering, change.leaving)
      @lineups.of(side) = lineup else panic("a substitution swaps one on court for one who isn't")
    }
    :new_lineup(lineup) => @lineups.of(side) = lineup
  }
}
