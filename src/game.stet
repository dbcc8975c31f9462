// Reads a game file: the rosters, and then the codes and marks of each period.
import ./codes
import ./court { Court, got_ball_in }
import ./marks { Mark, TimeLeft }
import ./plays { Play, Possession }
import ./refusals { Refusal }
import ./rosters { RosterReader }
import ./teams { Both, Lineup, Player, Roster, are_drawn_from }

pub data Period { entries: List<Entry> = [] }
pub type Entry = play(Play) | clock(TimeLeft) | stint(Stint)

// Time that ran off the clock, and the players who are credited with it. It's entered where it
// ends, which is at a mark or at the end of its period.
pub data Stint { tenths: Int, lineups: Both<Lineup> } where tenths > 0

pub type Game {
  pub readonly periods: List<Period>,
  court: Court,
  clock: TimeLeft? = none,  // the latest mark in this period
}
  // So the tables, which list the players on the roster, leave out no scorer.
  claim every play in plays_in(@periods) { play.is_within(@court.rosters) }

  // No time is lost or counted twice, and it all goes to players on the rosters.
  claim stints_in(@periods).sum(stint => stint.tenths) == time_covered(@periods)
  claim every stint in stints_in(@periods) { are_drawn_from(stint.lineups, @court.rosters) }
  claim @clock == latest_mark(@periods)

  // No possession is made of rebounds alone, so each has a five to go to.
  claim every play in plays_in(@periods) {
    if play.possession is some(possession) {
      has_more_than_rebounds(plays_in(@periods), possession)
    }
  }

  claim if @court.latest_possession() is some(possession) {
    has_more_than_rebounds(plays_in(@periods), possession)
  }

  // The court knows of a player who just got the ball exactly when the game's record shows one.
  claim every player: Player {
    (@court.ball_winner == player) == just_got_ball(@periods, player)
  }

// They got it in this period's last play, lineup changes aside.
spec fn just_got_ball(periods: [Period], player: Player) -> Bool {
  periods.last() is some(period) and latest_play(period) is some(play) and got_ball_in(play, player)
}

spec fn latest_play(period: Period) -> Play? {
  plays_among(period.entries)
    .filter(play => play.event is not :substitution(_) | :new_lineup(_))
    .last()
}

pub spec fn has_more_than_rebounds(plays: [Play], possession: Possession) -> Bool {
  any play in plays {
    play.possession == possession and play.event is not :rebound(_)
  }
}

pub spec fn plays_among(entries: [Entry]) -> List<Play> {
  entries.filter_map(entry => entry.as_play())
}

pub spec fn plays_in(periods: [Period]) -> List<Play> {
  periods.flat_map(period => plays_among(period.entries))
}

pub spec fn stints_among(entries: [Entry]) -> List<Stint> {
  entries.filter_map(entry => if entry is :stint(stint) { stint } else { none })
}

pub spec fn stints_in(periods: [Period]) -> List<Stint> {
  periods.flat_map(period => stints_among(period.entries))
}

spec fn marks_of(period: Period) -> List<TimeLeft> {
  period.entries.filter_map(entry => if entry is :clock(time) { time } else { none })
}

spec fn latest_mark(periods: [Period]) -> TimeLeft? { marks_of(try periods.last()).last() }

// Each period runs from its first mark to 0:00, except that the last one stops at its last mark.
pub spec fn time_covered(periods: [Period]) -> Int {
  periods.sum(period => marks_of(period).first() else 0) - (latest_mark(periods) else 0)
}

// Every word that isn't a clock mark or a period's is a code.
spec fn is_code(word: [u8]) -> Bool { not marks.begins_like_a_mark(word) }

spec fn words_in(lines: [Str]) -> List<List<u8>> {
  lines.flat_map(line => line.bytes.cut('#').0.word_list())
}

spec fn codes_in(lines: [Str]) -> List<List<u8>> {
  lines.flat_map(line => line.bytes.cut('#').0.word_list().filter(word => is_code(word)))
}

// What would be this line's comment begins with a digit.
spec fn hides_number(line: [u8]) -> Bool { line.cut('#').1 is some(['0'..='9', ..]) }

spec fn is_read_from(play: Play, word: [u8]) -> Bool {
  word.size <= Size.max_items()
    and is_utf8(word)
    and codes.parse(word) returns code
    and code.side != play.side.other()
    and play.event.is_as_typed(code.action)
}

// There's one play for each code, in the same order.
spec fn are_read_from(plays: [Play], words: [List<u8>]) -> Bool {
  plays.size == words.size and every index, play in plays { is_read_from(play, words[index]) }
}

// The first mistake in a file. The message begins with where it is.
pub data Mistake { message: Text }

pub fn read(text: Str) -> Game {
  spec all_lines = with_lf_endings(text).lines()
  spec start = all_lines.find_where(line => starts_period(line)) else all_lines.size

  // No play is dropped, repeated, made up or moved.
  claim if succeeds {
    are_read_from(plays_in(result.periods), codes_in(all_lines[start..]))
  }

  // A number written with # is never passed over as a comment.
  claim if succeeds {
    every line in all_lines { not hides_number(line) }
  }

  // The game is the one that those lines give, and only they or the rosters can be refused.
  claim before read_periods(_, given, first) { given == all_lines and first == start }
  claim if succeeds { last read_periods returned game and identical(result, game) }
  claim if fails { read_rosters failed _ or read_periods failed _ }

  plain = with_lf_endings(text)
  lines = plain.lines()
  first_period = lines.find_where(line => starts_period(line)) else lines.size
  read_periods(read_rosters(lines[..first_period]), lines, first_period)
}

// The game is as the latest word left it, or is new if there's been none.
spec fn is_up_to_date(game: Game) -> Bool {
  if Game.add called {
    last Game.add(added_to, _) returned _ and identical(game, added_to)
  } else {
    last Game.new returned fresh and identical(game, fresh)
  }
}

fn read_periods(take rosters: Both<Roster>, lines: [Str], first_period: Size) -> Game {
  require first_period <= lines.size
  claim if succeeds {
    are_read_from(plays_in(result.periods), codes_in(lines[first_period..]))
  }

  // Every word is added in turn, marks included, until one is refused.
  spec all_words = words_in(lines[first_period..])
  claim before Game.add(_, word) { all_words.get(Game.add.calls.size) == word.bytes }
  claim if succeeds { Game.add.calls.size == all_words.size }

  // The only other thing that stops it is a number written with #, which always does.
  claim if succeeds {
    every line in lines[first_period..] { not hides_number(line) }
  }

  claim if fails {
    Game.add failed _ or any line in lines[first_period..] { hides_number(line) }
  }

  // Nothing else changes the game.
  claim before Game.add(added_to, _) { is_up_to_date(added_to) }
  claim if succeeds { is_up_to_date(result) }

  var game = Game(rosters)
  for line_index in first_period..lines.size {
    invariant are_read_from(plays_in(game.periods), codes_in(lines[first_period..line_index]))
    invariant is_up_to_date(game)
    invariant Game.add.calls.size == words_in(lines[first_period..line_index]).size

    check_comment(lines[line_index], line_index + 1)
    spec words = lines[line_index].bytes.cut('#').0.word_list()
    for word_index, word in words_of(lines[line_index]) {
      invariant are_read_from(
        plays_in(game.periods),
        codes_in(lines[first_period..line_index]) + words[..word_index].filter(it => is_code(it)),
      )
      invariant is_up_to_date(game)
      invariant Game.add.calls.size == words_in(lines[first_period..line_index]).size + word_index

      game.add(word) catch e {
        reason = match e {
          codes.CodeError(error) => "{error.message}"
          marks.MarkError(error) => error.message()
          Refusal(refusal) => refusal.message(game.rosters()) + ampersand_advice(game.court, word)
        }

        fail Mistake { message: "line {line_index + 1}, code {word_index + 1} ({word}): {reason}" }
      }
    }
  }

  game
}

// `lines` only splits at LF, so a comment or a name would run on past any other line break.
fn with_lf_endings(text: Str) -> Text {
  var plain = text.replace("\r\n", "\n")
  for ending in ["\r", "\u{b}", "\u{c}", "\u{85}", "\u{2028}", "\u{2029}"] {
    plain = plain.replace(ending, "\n")
  }

  plain
}

// A comment runs from # to the end of its line.
fn words_of(line: Str) -> List<Str> {
  claim result.map(word => word.bytes) == line.bytes.cut('#').0.word_list()

  line.cut('#').0.words().list()
}

// The account writes numbers as #23, so one that's typed that way isn't meant as a comment.
fn check_comment(line: Str, line_number: Int) {
  claim fails == hides_number(line)

  if line.cut('#').1?.get(0) is some(first) and first.is_digit() {
    reason = "write the number without #, or put a space after # for a comment"
    fail Mistake { message: "line {line_number}: {reason}" }
  }
}

fn starts_period(line: Str) -> Bool {
  words_of(line).first() is some(word) and marks.period_number(word) is not none
}

fn read_rosters(lines: [Str]) -> Both<Roster> {
  claim if succeeds {
    every line in lines { not hides_number(line) }
  }

  var reader = RosterReader()
  for index, line in lines {
    check_comment(line, index + 1)
    reader.add_line(words_of(line)) catch e {
      fail Mistake { message: "line {index + 1}: {e.message()}" }
    }
  }

  reader.finish() catch e { fail Mistake { message: e.message() } }
}

fn Game.new(take rosters: Both<Roster>) -> Game { Game { periods: [], court: Court(rosters) } }

pub fn Game.rosters(self) -> read Both<Roster> { @court.rosters }

pub fn Game.plays(self) -> List<Play> {
  claim result == plays_in(@periods)

  @periods.flat_map(period => period.entries.filter_map(entry => entry.as_play()))
}

fn Entry.as_play(self) -> Play? {
  claim every play: Play { (result == play) == (self == :play(play)) }

  if self is :play(play) { play } else { none }
}

fn Game.add(edit self, word: Str) {
  // A code adds its play to the end of the game, and a mark adds none.
  spec before = plays_in(old @periods)
  claim if succeeds and not is_code(word) { plays_in(@periods) == before }
  claim if succeeds and is_code(word) {
    plays_in(@periods).last() is some(play)
      and plays_in(@periods) == before + [play]
      and is_read_from(play, word)
  }

  // A field goal with no number is never credited to anyone but the player who just got the ball.
  claim if succeeds and codes.parse(word) returns code and code.action is :shot(none, _, _) {
    plays_in(@periods).last() is some(play)
      and play.event is :shot(shot)
      and just_got_ball(old @periods, Player { side: play.side, jersey: shot.shooter })
  }

  // Only a mark makes time pass.
  claim if succeeds and is_code(word) { stints_in(@periods) == stints_in(old @periods) }

  // That play is the court's, so it follows the rules of play. The court is asked once, about the
  // code as it was typed, and the game goes on from where that leaves it.
  claim Court.play.calls.size <= 1
  claim before Court.play(asked, code) {
    identical(asked, old @court) and codes.parse(word) returns typed and code == typed
  }

  claim if succeeds and is_code(word) {
    any Court.play(after_play, _) returned play {
      plays_in(@periods).last() == play and identical(@court, after_play)
    }
  }

  // No mark is skipped, and nothing else happens to the game.
  claim before Game.add_mark(marked, mark) {
    identical(marked, old self) and marks.parse(word) returns typed and mark == typed
  }

  claim if succeeds and not is_code(word) {
    any Game.add_mark(marked, _) returned _ { identical(self, marked) }
  }

  // A word is refused only if it can't be read, or if it breaks a rule of play or of time.
  claim if fails {
    marks.parse failed _ or codes.parse failed _ or Court.play failed _ or Game.add_mark failed _
  }

  if marks.parse(word) is some(mark) {
    @add_mark(mark)
  } else {
    play = @court.play(codes.parse(word))
    record(edit @periods, :play(play))
  }
}

fn Game.add_mark(edit self, mark: Mark) {
  claim plays_in(@periods) == plays_in(old @periods)

  // The same players stay on court, and a clock mark has no effect on play at all.
  claim @court.lineups == old @court.lineups
  claim if mark is :clock(_) { identical(@court, old @court) }

  // Every period begins as the court says that it does.
  claim before Court.start_period(asked) { identical(asked, old @court) }
  claim if succeeds and mark is :period(_) {
    any Court.start_period(started) returned _ { identical(@court, started) }
  }

  // The time since the period's latest mark goes to the players who are on court now.
  spec until = if mark is :clock(time) { time } else { 0 }
  claim if succeeds and mark is :clock(time) { latest_mark(@periods) == time }
  claim if succeeds and latest_mark(old @periods) is some(earlier) and earlier != until {
    stints_in(@periods).last() is some(stint)
      and stints_in(@periods) == stints_in(old @periods) + [stint]
      and stint.tenths == earlier - until
      and stint.lineups == @court.lineups
  } else {
    stints_in(@periods) == stints_in(old @periods)
  }

  match mark {
    :period(number) => {
      expected = @periods.size + 1
      if number != expected { fail marks.MarkError.wrong_period(expected) }
      last_stint = @stint_until(0)
      @court.start_period()
      if last_stint is some(stint) { record(edit @periods, :stint(stint)) }
      @periods.push(Period {})
      @clock = none
    }
    :clock(time) => {
      if @clock is some(earlier) and time > earlier { fail marks.MarkError.clock_went_up(earlier) }
      if @stint_until(time) is some(stint) { record(edit @periods, :stint(stint)) }
      @clock = time
      record(edit @periods, :clock(time))
    }
  }
}

// Returns the time since this period's latest mark, or none if it has no mark or none has passed.
fn Game.stint_until(self, time: TimeLeft) -> Stint? {
  earlier = try @clock
  if earlier > time { Stint { tenths: earlier - time, lineups: @court.lineups } } else { none }
}

fn record(edit periods: List<Period>, take entry: Entry) {
  claim plays_in(periods)
    == plays_in(old periods) + if old entry is :play(play) { [play] } else { [] }
  claim stints_in(periods)
    == stints_in(old periods) + if old entry is :stint(stint) { [stint] } else { [] }

  edit period = periods.last() else panic("the first word after the rosters starts a period")
  period.entries.push(entry)
}

// This is empty unless a forgotten & could be all that's wrong with the word.
fn ampersand_advice(state: Court, word: Str) -> Text {
  offered = "&{word}"
  code = codes.parse(offered) catch _ { return "" }
  if state.would_accept(code) { "; if it came with the score, write {offered}" } else { "" }
}
