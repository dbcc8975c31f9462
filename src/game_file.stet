// Reads a game file: the rosters, and then the codes and marks of each period.
import ./codes
import ./game { Game, is_code, is_read_from, plays_in }
import ./marks
import ./plays { Play }
import ./refusals { Refusal }
import ./rosters { RosterReader }
import ./teams { Both, Roster }

// The first mistake in a file, and where it is. Indexes count from 0.
pub data Mistake {
  reason: Text,
  line_index: Int? = none,  // none if a roster is missing or short
  word: Word? = none,       // none unless a code or a mark is at fault
}

pub data Word { index: Int, text: Text }

pub fn Mistake.message(self) -> Text {
  line_index = @line_index else return @reason
  code = @word.map(word => ", code {word.index + 1} ({word.text})") else ""
  "line {line_index + 1}{code}: {@reason}"
}

pub fn read(text: Str) -> Game {
  spec all_lines = with_lf_endings(text).lines()
  spec start = all_lines.find_where(line => starts_period(line)) else all_lines.size

  // No play is dropped, repeated, made up or moved.
  claim if succeeds {
    are_read_from(plays_in(result.periods), codes_in(all_lines[start..]))
  }

  // A number written with # is never passed over as a comment.
  claim if succeeds {
    every line in all_lines { not hides_number(line) }
  }

  // The game is the one that those lines give, and only they or the rosters can be refused.
  claim before read_periods(_, given, first) { given == all_lines and first == start }
  claim if succeeds { last read_periods returned game and identical(result, game) }
  claim if fails { read_rosters failed _ or read_periods failed _ }

  plain = with_lf_endings(text)
  lines = plain.lines()
  first_period = lines.find_where(line => starts_period(line)) else lines.size
  read_periods(read_rosters(lines[..first_period]), lines, first_period)
}

fn read_rosters(lines: [Str]) -> Both<Roster> {
  claim if succeeds {
    every line in lines { not hides_number(line) }
  }

  var reader = RosterReader()
  for line_index, line in lines {
    words = read_words(line, line_index)
    reader.add_line(words) catch e { fail Mistake { reason: e.message(), line_index } }
  }

  reader.finish() catch e { fail Mistake { reason: e.message() } }
}

fn read_periods(take rosters: Both<Roster>, lines: [Str], first_period: Size) -> Game {
  require first_period <= lines.size
  claim if succeeds {
    are_read_from(plays_in(result.periods), codes_in(lines[first_period..]))
  }

  // Every word is added in turn, marks included, until one is refused.
  spec all_words = words_in(lines[first_period..])
  claim before Game.add(_, word) { all_words.get(Game.add.calls.size) == word.bytes }
  claim if succeeds { Game.add.calls.size == all_words.size }

  // The only other thing that stops it is a number written with #, which always does.
  claim if succeeds {
    every line in lines[first_period..] { not hides_number(line) }
  }

  claim if fails {
    Game.add failed _ or any line in lines[first_period..] { hides_number(line) }
  }

  // Nothing else changes the game.
  claim before Game.add(added_to, _) { is_up_to_date(added_to) }
  claim if succeeds { is_up_to_date(result) }

  var game = Game(rosters)
  for line_index in first_period..lines.size {
    invariant are_read_from(plays_in(game.periods), codes_in(lines[first_period..line_index]))
    invariant is_up_to_date(game)
    invariant Game.add.calls.size == words_in(lines[first_period..line_index]).size

    spec words = lines[line_index].bytes.cut('#').0.word_list()
    for word_index, word in read_words(lines[line_index], line_index) {
      invariant are_read_from(
        plays_in(game.periods),
        codes_in(lines[first_period..line_index]) + words[..word_index].filter(it => is_code(it)),
      )
      invariant is_up_to_date(game)
      invariant Game.add.calls.size == words_in(lines[first_period..line_index]).size + word_index

      add_word(edit game, word, line_index, word_index)
    }
  }

  game
}

// If the word is refused, this fails with its place, the reason and any advice.
fn add_word(edit game: Game, word: Str, line_index: Int, word_index: Int) {
  game.add(word) catch e {
    reason = match e {
      codes.CodeError(error) => "{error.message}"
      marks.MarkError(error) => error.message()
      Refusal(refusal) => refusal.message(game.rosters()) + ampersand_advice(game, word)
    }

    fail Mistake { reason, line_index, word: Word { index: word_index, text: word } }
  }
}

// This is empty unless a forgotten & could be all that's wrong with the word.
fn ampersand_advice(game: Game, word: Str) -> Text {
  offered = "&{word}"
  code = codes.parse(offered) catch _ { return "" }
  if game.would_accept(code) { "; if it came with the score, write {offered}" } else { "" }
}

// ---- Lines, words and comments ----

// `lines` only splits at LF, so a comment or a name would run on past any other line break.
fn with_lf_endings(text: Str) -> Text {
  var plain = text.replace("\r\n", "\n")
  for ending in ["\r", "\u{b}", "\u{c}", "\u{85}", "\u{2028}", "\u{2029}"] {
    plain = plain.replace(ending, "\n")
  }

  plain
}

// A comment runs from # to the end of its line. But the account writes numbers as #23, so one
// that's typed that way isn't meant as a comment, and is refused.
fn read_words(line: Str, line_index: Int) -> List<Str> {
  claim fails == hides_number(line)
  claim if succeeds {
    result.map(word => word.bytes) == line.bytes.cut('#').0.word_list()
  }

  (content, comment) = line.cut('#')
  if comment?.get(0) is some(first) and first.is_digit() {
    reason = "write the number without #, or put a space after # for a comment"
    fail Mistake { reason, line_index }
  }

  content.words().list()
}

// This only looks ahead, so it leaves any mistake on the line to be found in its turn.
fn starts_period(line: Str) -> Bool {
  line.cut('#').0.words().first() is some(word) and marks.period_number(word) is not none
}

// ---- What the claims above are written in ----

spec fn words_in(lines: [Str]) -> List<List<u8>> {
  lines.flat_map(line => line.bytes.cut('#').0.word_list())
}

spec fn codes_in(lines: [Str]) -> List<List<u8>> {
  lines.flat_map(line => line.bytes.cut('#').0.word_list().filter(word => is_code(word)))
}

// What would be this line's comment begins with a digit.
spec fn hides_number(line: [u8]) -> Bool { line.cut('#').1 is some(['0'..='9', ..]) }

// There's one play for each code, in the same order.
spec fn are_read_from(plays: [Play], words: [List<u8>]) -> Bool {
  plays.size == words.size and every index, play in plays { is_read_from(play, words[index]) }
}

// The game is as the latest word left it, or is new if there's been none.
spec fn is_up_to_date(game: Game) -> Bool {
  if Game.add called {
    last Game.add(added_to, _) returned _ and identical(game, added_to)
  } else {
    last Game.new returned fresh and identical(game, fresh)
  }
}
