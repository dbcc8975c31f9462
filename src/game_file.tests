import random
import ./samples { mistake_in, mistake_in_file, sample_rosters }

test "rosters alone are a game that hasn't started" { expect read(sample_rosters).periods == [] }

// ---- Where a mistake is ----

test "a mistake is reported with its place and its reason" {
  expect mistake_in("q1 jh\n23m3 r11")
    == "line 18, code 2 (r11): it could be either team, so write rh11 for Hawks or rv11 for Owls"
  expect mistake_in("q1 jh 5+2")
    == "line 17, code 3 (5+2): 5 isn't on court for Hawks, and the ball is with Hawks"
  expect mistake_in("q1 1m2 23+2") == "line 17, code 3 (23+2): the last miss has no rebound yet"
  expect mistake_in("q1 rh1") == "line 17, code 2 (rh1): there's no miss to rebound"
  expect mistake_in("q1 1+5") == "line 17, code 2 (1+5): a shot is worth 1, 2 or 3"
  expect mistake_in("4 Again") == "line 17: this team already has a number 4"
  expect mistake_in_file("") == "there's no \"home\" roster"
}

test "a file that runs on from any player's name is refused at that line" {
  lines = sample_rosters.lines() + ["q1 1+2"]
  (index, gap) = (each(1..16), each("", " ", "\t", ", ", "\u{a0}"))
  if lines[index].starts_with("visitors") { return }
  joined = lines[..=index].join("\n") + gap + lines[index + 1..].join(gap)
  expect mistake_in_file(joined) is some(message) and message.starts_with("line {index + 1}: ")
}

// ---- Comments ----

test "comments, blank lines and Windows line endings are skipped" {
  game = read("# Final\r\n\r\n{sample_rosters}q1 # tip-off\r\n\r\n\t1+2#nice 1+2\r\n")
  expect game.periods[0].entries.size == 1
}

const hash_advice = "write the number without #, or put a space after # for a comment"

test "only a digit directly after a line's first # keeps it from starting a comment" {
  for before in ["", "8 Kim ", "q1", "q1 1+2 "] {
    for comment in ["#", "#late", "# 2 fouls on #23", "##2", "#\t2", "#+2", "#q2"] {
      expect read(sample_rosters + before + comment) == read(sample_rosters + before)
    }

    for digit in 0..=9 {
      expect mistake_in("{before}#{digit} # late") == "line 17: {hash_advice}"
    }
  }
}

test "a number written with # is named after any earlier line's mistake, and before any other" {
  expect mistake_in("4 Again\n#8 Kim") == "line 17: this team already has a number 4"
  expect mistake_in("4 Again\nq1 #1+2") == "line 17: this team already has a number 4"
  expect mistake_in("q1 oops\n#1+2") == "line 17, code 2 (oops): this isn't a code"
  for text in ["#8 Kim\n4 Again", "q1 #1+2\noops", "q1 1m2 r#5", "Kim #8"] {
    expect mistake_in(text) == "line 17: {hash_advice}"
  }

  expect mistake_in_file("home A\n1\n2\n3\n4\n#5") == "line 6: {hash_advice}"
}

// ---- Line endings ----

test "a comment or a player's name ends at a lone carriage return" {
  expect read("{sample_rosters}q1 1+2 # nice\r5+3\r").plays().size == 2
  expect read("{sample_rosters}8 Kim\r9 Roy\n").rosters().visitors.players.has("9")
}

// All that Unicode says must end a line.
const line_endings: List<Text> = [
  "\n",
  "\r\n",
  "\r",
  "\u{b}",
  "\u{c}",
  "\u{85}",
  "\u{2028}",
  "\u{2029}",
]

test "how a file's lines end changes neither its game nor its line numbers" (seed: u64) {
  plain = "{sample_rosters}q1 @10:00 jh\n23m3 rh11\n11+2a4\n5+3\nq2\n3/1\n3+2\n"
  var rng = random.new(seed)
  var text: Text = ["", "\u{feff}"][rng.below(2)]  // Some editors begin with a byte order mark.
  for line in plain.lines() {
    comment = ["", " ", "#", " # 5+2"][rng.below(4)]
    text.add("{line}{comment}{line_endings[rng.below(line_endings.size)]}")
  }

  expect read(text) == read(plain)
  expect mistake_in_file("{text}oops") == "line 24, code 1 (oops): this isn't a code"
}
