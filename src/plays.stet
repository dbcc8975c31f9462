// A play with everything that the analyst left out filled in, and its explicit code.
import ./codes { Action, Outcome, ShotValue, Substitution, Turnover }
import ./fouls { Award, Foul, FoulKind }
import ./teams { Both, Jersey, Lineup, Player, Roster, Side, are_drawn_from }

pub data Shot { shooter: Jersey, value: ShotValue, outcome: Outcome }

// `number` counts from 1 among the free throws for one foul.
pub data FreeThrow { shooter: Jersey, is_made: Bool, number: Int, kind: FoulKind, award: Award }
pub data Rebound { by: Jersey?, is_offensive: Bool }

pub type Event =
  | shot(Shot)
  | free_throw(FreeThrow)
  | rebound(Rebound)
  | turnover(Turnover)
  | foul(Foul)
  | jump_ball(Jersey?)
  | substitution(Substitution)
  | new_lineup(Lineup)

pub fn Event.is_lineup_change(self) -> Bool { self is :substitution(_) | :new_lineup(_) }

// The same kind of play, with the same players, value, outcome and award. Only a shooter and a
// fouled player may be filled in, and only if the code left them out. An & is kept, except with x1.
pub spec fn Event.is_as_typed(self, typed: Action) -> Bool {
  match typed {
    :shot(named, value, outcome) => self is :shot(shot)
      and (shot.value, shot.outcome) == (value, outcome)
      and (named is none or named == shot.shooter)
    :free_throw(named, is_made) => self is :free_throw(attempt)
      and attempt.is_made == is_made
      and (named is none or named == attempt.shooter)
    :rebound(by) => self is :rebound(rebound) and rebound.by == by
    :turnover(turnover) => self == :turnover(turnover)
    :foul(written) => self is :foul(foul)
      and foul == Foul {
        ..written,
        on: written.on else foul.on,
        has_ampersand: written.has_ampersand and written.award != :one,
      }
    :jump_ball(by) => self == :jump_ball(by)
    :substitution(change) => self == :substitution(change)
    :new_lineup(five) => self == :new_lineup(five)
  }
}

// The code's action with every player filled in, as `Play.explicit_code` writes it.
pub spec fn Event.spelled_out(self) -> Action {
  match self {
    :shot(shot) => :shot(shot.shooter, shot.value, shot.outcome)
    :free_throw(attempt) => :free_throw(attempt.shooter, attempt.is_made)
    :rebound(rebound) => :rebound(rebound.by)
    :turnover(turnover) => :turnover(turnover)
    :foul(foul) => :foul(foul)
    :jump_ball(by) => :jump_ball(by)
    :substitution(change) => :substitution(change)
    :new_lineup(five) => :new_lineup(five)
  }
}

// An unbroken run of plays, within a period, in which one team has the ball. Both teams'
// possessions are numbered together, from 1.
pub data Possession { number: Int, side: Side }

pub data Play {
  side: Side,  // the team that acted
  event: Event,
  lineups: Both<Lineup>,    // the players who are credited with the play
  possession: Possession?,  // none for a play that has nothing to do with the ball
}

// The shooter, if there is one, and both lineups are on their teams' rosters.
pub spec fn Play.is_within(self, rosters: Both<Roster>) -> Bool {
  are_drawn_from(@lineups, rosters) and match @event {
    :shot(shot) => rosters.of(@side).players.has(shot.shooter)
    :free_throw(attempt) => rosters.of(@side).players.has(attempt.shooter)
    else => true
  }
}

pub type Points = Int where 1 <= it <= 3
pub data Basket { scorer: Jersey, points: Points }

// Returns what the play scored for the team that acted.
pub fn Play.basket(self) -> Basket? {
  match @event {
    :shot(Shot { shooter, value, outcome: :made(_) }) => Basket { scorer: shooter, points: value }
    :free_throw(FreeThrow { shooter, is_made: true, .. }) => Basket { scorer: shooter, points: 1 }
    else => none
  }
}

// Returns the player who got the ball by this play, if it names one.
pub fn Play.ball_winner(self) -> Player? {
  match @event {
    :rebound(Rebound { by, .. }) | :jump_ball(by) => Player { side: @side, jersey: try by }
    :turnover(turnover) => Player { side: @side.other(), jersey: try turnover.steal }
    else => none
  }
}

// Returns the code with a team letter on every number.
pub fn Play.explicit_code(self) -> Text {
  own = @side
  opposing = @side.other()
  match @event {
    :shot(shot) => {
      shooter = player(own, shot.shooter)
      match shot.outcome {
        :made(assist) => "{shooter}+{shot.value}{marked("a", own, assist)}"
        :missed(block) => "{shooter}m{shot.value}{marked("b", opposing, block)}"
      }
    }
    :free_throw(attempt) =>
      "{player(own, attempt.shooter)}{if attempt.is_made { "+" } else { "m" }}1"
    :rebound(rebound) => "r{player(own, rebound.by)}"
    :turnover(turnover) => "{player(own, turnover.by)}t{marked("s", opposing, turnover.steal)}"
    :foul(foul) => {
      goes_without_saying = foul.award == :nothing and foul.kind.usual_award == :nothing
      award = if goes_without_saying { "" } else { "x{foul.award.code}" }
      ampersand = if foul.has_ampersand { "&" } else { "" }
      "{ampersand}{player(own, foul.by)}{foul.kind.letters}{marked("", opposing, foul.on)}{award}"
    }
    :jump_ball(by) => "j{player(own, by)}"
    :substitution(change) => "{player(own, change.entering)}/{player(own, change.leaving)}"
    :new_lineup(lineup) => "{own.letter}={lineup.jerseys.join(",")}"
  }
}

fn player(side: Side, jersey: Jersey?) -> Text {
  if jersey is some(number) { "{side.letter}{number}" } else { side.letter }
}

// Writes a part of a code that's left out if there's no such player.
fn marked(marker: Str, side: Side, jersey: Jersey?) -> Text {
  if jersey is none { "" } else { "{marker}{player(side, jersey)}" }
}
