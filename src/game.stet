// The record of a game: each period's plays, marks and stints, which are added a word at a time.
import ./codes { Code }
import ./court { Court, got_ball_in }
import ./marks { Mark, TimeLeft }
import ./plays { Play, Possession }
import ./teams { Both, Lineup, Player, Roster, are_drawn_from }

pub data Period { entries: List<Entry> = [] }
pub type Entry = play(Play) | clock(TimeLeft) | stint(Stint)

// Time that ran off the clock, and the players who are credited with it. It's entered where it
// ends, which is at a mark or at the end of its period.
pub data Stint { tenths: Int, lineups: Both<Lineup> } where tenths > 0

pub type Game {
  pub readonly periods: List<Period>,
  court: Court,
  clock: TimeLeft? = none,  // the latest mark in this period
}
  // So the tables, which list the players on the roster, leave out no scorer.
  claim every play in plays_in(@periods) { play.is_within(@court.rosters) }

  // No time is lost or counted twice, and it all goes to players on the rosters.
  claim stints_in(@periods).sum(stint => stint.tenths) == time_covered(@periods)
  claim every stint in stints_in(@periods) { are_drawn_from(stint.lineups, @court.rosters) }
  claim @clock == latest_mark(@periods)

  // No possession is made of rebounds alone, so each has a five to go to.
  claim every play in plays_in(@periods) {
    if play.possession is some(possession) {
      has_more_than_rebounds(plays_in(@periods), possession)
    }
  }

  claim if @court.latest_possession() is some(possession) {
    has_more_than_rebounds(plays_in(@periods), possession)
  }

  // The court knows of a player who just got the ball exactly when the game's record shows one.
  claim every player: Player {
    (@court.ball_winner == player) == just_got_ball(@periods, player)
  }

// They got it in this period's last play, lineup changes aside.
spec fn just_got_ball(periods: [Period], player: Player) -> Bool {
  periods.last() is some(period) and latest_play(period) is some(play) and got_ball_in(play, player)
}

spec fn latest_play(period: Period) -> Play? {
  plays_among(period.entries)
    .filter(play => play.event is not :substitution(_) | :new_lineup(_))
    .last()
}

pub spec fn has_more_than_rebounds(plays: [Play], possession: Possession) -> Bool {
  any play in plays {
    play.possession == possession and play.event is not :rebound(_)
  }
}

pub spec fn plays_among(entries: [Entry]) -> List<Play> {
  entries.filter_map(entry => entry.as_play())
}

pub spec fn plays_in(periods: [Period]) -> List<Play> {
  periods.flat_map(period => plays_among(period.entries))
}

pub spec fn stints_among(entries: [Entry]) -> List<Stint> {
  entries.filter_map(entry => if entry is :stint(stint) { stint } else { none })
}

pub spec fn stints_in(periods: [Period]) -> List<Stint> {
  periods.flat_map(period => stints_among(period.entries))
}

spec fn marks_of(period: Period) -> List<TimeLeft> {
  period.entries.filter_map(entry => if entry is :clock(time) { time } else { none })
}

spec fn latest_mark(periods: [Period]) -> TimeLeft? { marks_of(try periods.last()).last() }

// Each period runs from its first mark to 0:00, except that the last one stops at its last mark.
pub spec fn time_covered(periods: [Period]) -> Int {
  periods.sum(period => marks_of(period).first() else 0) - (latest_mark(periods) else 0)
}

// Every word that isn't a clock mark or a period's is a code.
pub spec fn is_code(word: [u8]) -> Bool { not marks.begins_like_a_mark(word) }

pub spec fn is_read_from(play: Play, word: [u8]) -> Bool {
  word.size <= Size.max_items()
    and is_utf8(word)
    and codes.parse(word) returns code
    and code.side != play.side.other()
    and play.event.is_as_typed(code.action)
}

pub fn Game.new(take rosters: Both<Roster>) -> Game { Game { periods: [], court: Court(rosters) } }

pub fn Game.rosters(self) -> read Both<Roster> { @court.rosters }

pub fn Game.would_accept(self, code: Code) -> Bool { @court.would_accept(code) }

pub fn Game.plays(self) -> List<Play> {
  claim result == plays_in(@periods)

  @periods.flat_map(period => period.entries.filter_map(entry => entry.as_play()))
}

fn Entry.as_play(self) -> Play? {
  claim every play: Play { (result == play) == (self == :play(play)) }

  if self is :play(play) { play } else { none }
}

// Adds a code or a mark. A new game has no period to put it in, so the first word has to start one.
pub fn Game.add(edit self, word: Str) {
  // A code adds its play to the end of the game, and a mark adds none.
  spec before = plays_in(old @periods)
  claim if succeeds and not is_code(word) { plays_in(@periods) == before }
  claim if succeeds and is_code(word) {
    plays_in(@periods).last() is some(play)
      and plays_in(@periods) == before + [play]
      and is_read_from(play, word)
  }

  // A field goal with no number is never credited to anyone but the player who just got the ball.
  claim if succeeds and codes.parse(word) returns code and code.action is :shot(none, _, _) {
    plays_in(@periods).last() is some(play)
      and play.event is :shot(shot)
      and just_got_ball(old @periods, Player { side: play.side, jersey: shot.shooter })
  }

  // Only a mark makes time pass.
  claim if succeeds and is_code(word) { stints_in(@periods) == stints_in(old @periods) }

  // That play is the court's, so it follows the rules of play. The court is asked once, about the
  // code as it was typed, and the game goes on from where that leaves it.
  claim Court.play.calls.size <= 1
  claim before Court.play(asked, code) {
    identical(asked, old @court) and codes.parse(word) returns typed and code == typed
  }

  claim if succeeds and is_code(word) {
    any Court.play(after_play, _) returned play {
      plays_in(@periods).last() == play and identical(@court, after_play)
    }
  }

  // No mark is skipped, and nothing else happens to the game.
  claim before Game.add_mark(marked, mark) {
    identical(marked, old self) and marks.parse(word) returns typed and mark == typed
  }

  claim if succeeds and not is_code(word) {
    any Game.add_mark(marked, _) returned _ { identical(self, marked) }
  }

  // A word is refused only if it can't be read, or if it breaks a rule of play or of time.
  claim if fails {
    marks.parse failed _ or codes.parse failed _ or Court.play failed _ or Game.add_mark failed _
  }

  if marks.parse(word) is some(mark) {
    @add_mark(mark)
  } else {
    play = @court.play(codes.parse(word))
    record(edit @periods, :play(play))
  }
}

fn Game.add_mark(edit self, mark: Mark) {
  claim plays_in(@periods) == plays_in(old @periods)

  // The same players stay on court, and a clock mark has no effect on play at all.
  claim @court.lineups == old @court.lineups
  claim if mark is :clock(_) { identical(@court, old @court) }

  // Every period begins as the court says that it does.
  claim before Court.start_period(asked) { identical(asked, old @court) }
  claim if succeeds and mark is :period(_) {
    any Court.start_period(started) returned _ { identical(@court, started) }
  }

  // The time since the period's latest mark goes to the players who are on court now.
  spec until = if mark is :clock(time) { time } else { 0 }
  claim if succeeds and mark is :clock(time) { latest_mark(@periods) == time }
  claim if succeeds and latest_mark(old @periods) is some(earlier) and earlier != until {
    stints_in(@periods).last() is some(stint)
      and stints_in(@periods) == stints_in(old @periods) + [stint]
      and stint.tenths == earlier - until
      and stint.lineups == @court.lineups
  } else {
    stints_in(@periods) == stints_in(old @periods)
  }

  match mark {
    :period(number) => {
      expected = @periods.size + 1
      if number != expected { fail marks.MarkError.wrong_period(expected) }
      last_stint = @stint_until(0)
      @court.start_period()
      if last_stint is some(stint) { record(edit @periods, :stint(stint)) }
      @periods.push(Period {})
      @clock = none
    }
    :clock(time) => {
      if @clock is some(earlier) and time > earlier { fail marks.MarkError.clock_went_up(earlier) }
      if @stint_until(time) is some(stint) { record(edit @periods, :stint(stint)) }
      @clock = time
      record(edit @periods, :clock(time))
    }
  }
}

// Returns the time since this period's latest mark, or none if it has no mark or none has passed.
fn Game.stint_until(self, time: TimeLeft) -> Stint? {
  earlier = try @clock
  if earlier > time { Stint { tenths: earlier - time, lineups: @court.lineups } } else { none }
}

fn record(edit periods: List<Period>, take entry: Entry) {
  claim plays_in(periods)
    == plays_in(old periods) + if old entry is :play(play) { [play] } else { [] }
  claim stints_in(periods)
    == stints_in(old periods) + if old entry is :stint(stint) { [stint] } else { [] }

  edit period = periods.last() else panic("the first word after the rosters starts a period")
  period.entries.push(entry)
}
