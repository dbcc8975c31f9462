import random
import ./samples {
  expect_round_trip, mistake_in, mistake_in_file, reason_for, sample_game, sample_rosters,
}

test "a mistake is reported with its place and its reason" {
  expect mistake_in("q1 jh\n23m3 r11")
    == "line 18, code 2 (r11): it could be either team, so write rh11 for Hawks or rv11 for Owls"
  expect mistake_in("q1 jh 5+2")
    == "line 17, code 3 (5+2): 5 isn't on court for Hawks, and the ball is with Hawks"
  expect mistake_in("q1 1m2 23+2") == "line 17, code 3 (23+2): the last miss has no rebound yet"
  expect mistake_in("q1 rh1") == "line 17, code 2 (rh1): there's no miss to rebound"
  expect mistake_in("q1 1+5") == "line 17, code 2 (1+5): a shot is worth 1, 2 or 3"
  expect mistake_in("4 Again") == "line 17: this team already has a number 4"
  expect mistake_in_file("") == "there's no \"home\" roster"
}

test reason_for {
  "h1/2"       => "1 is already on court for Hawks"
  "v9/5"       => "9 isn't on the roster of Owls"
  "jh h1f"     => "the ball is with Hawks, so their foul is an offensive one, as in 5of"
  "jh +"       => "no free throw is due"
  "5f1x2 h2+1" => "Fox #1 is at the line"
  "5fx2 h+"    => "the shooter's number is needed, as in 23+1"
  "jh v5fx1"   => "a foul gives one free throw only just after the other team's basket"
  "1m2 &23f"   => "a foul takes & only just after the other team's score"
  "1+2 &5of"   => "& only goes in front of a personal or flagrant foul"
  "@7:5"       => "write the clock as @7:05 or @0:03.4"
  "qx"         => "this isn't a code"
}

test "a field goal with no number is refused unless a player has just got the ball" {
  shot = each("+2", "m3", "h+3", "vm2", "+2a4", "m2b9")
  for before in [
    "", "jh", "j1 jh", "j1 m2 rh", "j1 m2 rv", "j1 t", "j1 1t", "j1 1of", "j1 5f", "j1 +2",
    "j1 2+2", "j1 vtfx0", "j1 vtf 1+1", "j1 5kf1 +", "j1 5ff1 + m", "j1 5f1x2 + +", "j1 q2",
    "j1 5f 3/2 @1:00",
  ] {
    expect reason_for("{before} {shot}") == "the shooter's number is needed, as in 23+2"
  }

  for before in ["j1 5f1x2", "j1 5f1x2 m", "j1 +2 5fx1", "j1 vtf", "j1 m2 vtf"] {
    expect reason_for("{before} {shot}") == "a free throw is due for Hawks"
  }

  for before in ["j1 m2", "j1 m2b5", "j1 5f1x2 + m"] {
    expect reason_for("{before} {shot}") == "the last miss has no rebound yet"
  }
}

test "the rest of a field goal with no number has to fit its shooter" {
  expect reason_for("jh23 {each("v+2", "+2av11", "m2bh11")}") == "the ball is with Hawks"
  expect reason_for("jh23 +2a5") == "5 isn't on court for Hawks"
  expect reason_for("jh23 m2b1") == "1 isn't on court for Owls"
  expect reason_for("jh23 +2a23") == "it needs two different players"
  expect reason_for("jh23 m2b23") is none
  expect reason_for("jh23 3/23 +2")
    == "23 isn't on court for Hawks, so the shooter's number is needed"
      + "; if the shot was 23's, put it before the lineup change"
}

test "a technical foul that could be on a bench player is offered as the bench's, with its award" {
  (typed, award) = each(("", 1), ("x0", 0), ("x1", 1), ("x2", 2))
  expect reason_for("4tf{typed}")
    == "it could be either team, so write h4tfx{award} for Hawks or vtfx{award} for Owls"
  expect reason_for("30/5 30tf{typed}")
    == "it could be either team, so write htfx{award} for Hawks or v30tfx{award} for Owls"
}

test "the other team's bench matters only to a technical foul with no letter" {
  expect reason_for(each("h4tf", "1tf", "3/1 3tf", "4f", "4ff", "4kf", "4of", "j4", "5m2 r4"))
    is none
  expect reason_for("v4tf") == "4 isn't on court for Owls"
  expect reason_for("30tf") == "30 isn't on court for Hawks, and 30 isn't on court for Owls"
  expect reason_for("3tf") == "3 isn't on court for Hawks, and 3 isn't on court for Owls"
}

test "& is offered after any reason, with the code as it was typed" {
  score = each("1+2", "5f1x2 + +", "1+2 @1:00 3/2 htf 5+1")
  (word, reason) = each(
    ("V5F1x0", "the ball is with Owls, so their foul is an offensive one, as in 5of"),
    ("23ff11", "it could be either team, so write h23ffv11x2 for Hawks or v23ffh11x2 for Owls"),
  )
  expect reason_for("{score} {word}") == "{reason}; if it came with the score, write &{word}"
}

test "& isn't offered where it would be refused too" {
  for text in [
    "jv 5f1", "1+2 5f3", "1+2 q2 jv 5f1", "1+2 htf 5f1", "1+2 5kf1", "1+2 5of1x2", "1+2 1fx1",
    "1+2 &1f", "5f1x2 + q2",
  ] {
    expect reason_for(text) is some(reason) and not reason.contains("write &")
  }
}

test "periods come in order, and each starts with nobody holding the ball" {
  expect mistake_in("q2") == "line 17, code 1 (q2): the next period is q1"
  expect mistake_in("q1 q1") == "line 17, code 2 (q1): the next period is q2"
  expect mistake_in("q1 1+2 q2 1m2 q3 5+2 q4 q5") is none
  expect mistake_in("q1 1m2 q2 r1") is not none
}

test "comments, blank lines and Windows line endings are skipped" {
  game = read("# Final\r\n\r\n{sample_rosters}q1 # tip-off\r\n\r\n\t1+2#nice 1+2\r\n")
  expect game.periods[0].entries.size == 1
}

const hash_advice = "write the number without #, or put a space after # for a comment"

test "only a digit directly after a line's first # keeps it from starting a comment" {
  for before in ["", "8 Kim ", "q1", "q1 1+2 "] {
    for comment in ["#", "#late", "# 2 fouls on #23", "##2", "#\t2", "#+2", "#q2"] {
      expect read(sample_rosters + before + comment) == read(sample_rosters + before)
    }

    for digit in 0..=9 {
      expect mistake_in("{before}#{digit} # late") == "line 17: {hash_advice}"
    }
  }
}

test "a number written with # is named after any earlier line's mistake, and before any other" {
  expect mistake_in("4 Again\n#8 Kim") == "line 17: this team already has a number 4"
  expect mistake_in("4 Again\nq1 #1+2") == "line 17: this team already has a number 4"
  expect mistake_in("q1 oops\n#1+2") == "line 17, code 2 (oops): this isn't a code"
  for text in ["#8 Kim\n4 Again", "q1 #1+2\noops", "q1 1m2 r#5", "Kim #8"] {
    expect mistake_in(text) == "line 17: {hash_advice}"
  }

  expect mistake_in_file("home A\n1\n2\n3\n4\n#5") == "line 6: {hash_advice}"
}

test "a comment or a player's name ends at a lone carriage return" {
  expect read("{sample_rosters}q1 1+2 # nice\r5+3\r").plays().size == 2
  expect read("{sample_rosters}8 Kim\r9 Roy\n").rosters().visitors.players.has("9")
}

// All that Unicode says must end a line.
const line_endings: List<Text> = [
  "\n",
  "\r\n",
  "\r",
  "\u{b}",
  "\u{c}",
  "\u{85}",
  "\u{2028}",
  "\u{2029}",
]

test "how a file's lines end changes neither its game nor its line numbers" (seed: u64) {
  plain = "{sample_rosters}q1 @10:00 jh\n23m3 rh11\n11+2a4\n5+3\nq2\n3/1\n3+2\n"
  var rng = random.new(seed)
  var text: Text = ["", "\u{feff}"][rng.below(2)]  // Some editors begin with a byte order mark.
  for line in plain.lines() {
    comment = ["", " ", "#", " # 5+2"][rng.below(4)]
    text.add("{line}{comment}{line_endings[rng.below(line_endings.size)]}")
  }

  expect read(text) == read(plain)
  expect mistake_in_file("{text}oops") == "line 24, code 1 (oops): this isn't a code"
}

test "a file that runs on from any player's name is refused at that line" {
  lines = sample_rosters.lines() + ["q1 1+2"]
  (index, gap) = (each(1..16), each("", " ", "\t", ", ", "\u{a0}"))
  if lines[index].starts_with("visitors") { return }
  joined = lines[..=index].join("\n") + gap + lines[index + 1..].join(gap)
  expect mistake_in_file(joined) is some(message) and message.starts_with("line {index + 1}: ")
}

test "rosters alone are a game that hasn't started" { expect read(sample_rosters).periods == [] }

test "the clock only runs down within a period" {
  expect mistake_in("q1 @10:00 @9:59 @9:59 @0:00.1 @0:00 q2 @10:00") is none
  expect mistake_in("q1 @0:03.4 @0:03.5")
    == "line 17, code 3 (@0:03.5): the clock was already down to 0:03.4 in this period"
  expect mistake_in("q1 @9:59 @10:00") is not none
}

// Returns each stint's tenths, and which of the home team's 1 and 3 is credited with them.
fn stints_for(codes: Str) -> Text {
  var stints = List<Text>()
  for period in sample_game(codes).periods {
    for entry in period.entries {
      :stint(stint) = entry else continue
      stints.push("{stint.tenths} to {if stint.lineups.home.has("1") { 1 } else { 3 }}")
    }
  }

  stints.join(", ")
}

test stints_for {
  "@10:00 jh @9:00 3/1 @8:59.5"          => "600 to 1, 5 to 3"
  "@10:00 1+2 3/1 @9:00 1/3"             => "600 to 3"
  "@10:00 jh @9:00 5f2x2 + 3/1 @8:00 +"  => "600 to 1, 600 to 3"
  "1+2 @9:00 @9:00 5+2"                  => ""
  "1+2 q2 5+2 q3"                        => ""
  "@1:00 3/1 q2 1/3"                     => "600 to 3"
  "@1:00 @0:00 3/1 q2 q3 @2:00 @1:30 jh" => "600 to 1, 300 to 3"
}

test "a period can't end with a free throw due" {
  expect mistake_in("q1 5f1x2 + q2") == "line 17, code 4 (q2): a free throw is due for Hawks"
}

// In these, N stands for a number and T for a team letter.
const code_shapes = """
  N+2 N+3aN Nm3 Nm2bN rN rT Nt NtsN t tsN jN jT N/N N/N T=23,11,4,30,N T=23,11,N,N,4 + m N+1 Nm1
  Nf NfN Nfx1 NfNx1 Nfx2 NfNx3 NfNx1+1 Nof NofN Nff NffN Nffx1 NffNx3 Ntf Ttfx0 Ttfx2
  &Nf &NfN &Nfx1 &NfNx2 &Nfx1+1 &Nff &Nffx1 &NffNx3 Nkf NkfN NkfNx1 +2 +3aN m3 m2bN T+2
  """

fn random_code(edit rng: random.Rng) -> Text {
  shapes = code_shapes.words().list()
  var code = ""
  for c in shapes[rng.below(shapes.size)].chars {
    if c == 'T' or (c == 'N' and rng.below(6) == 0) { code.add(["h", "v"][rng.below(2)]) }
    if c == 'N' {
      code.add(["23", "11", "1", "2", "3", "4", "5", "6", "7", "30"][rng.below(10)])
    } else if c != 'T' {
      code.push_char(c)
    }
  }

  code
}

// Each code that a refusal suggests has to give the play that it stands for.
fn expect_suggestions_work(game: Game, readings: Both<Play>) {
  for play in [readings.home, readings.visitors] {
    var corrected = copy game
    corrected.add(play.explicit_code())
    expect corrected.plays().last() == play
  }
}

// This keeps whichever random codes are accepted, so it reaches games that no simulation would.
test "any game that's accepted reads back the same from its explicit codes" (seed: u64) {
  var rng = random.new(seed), game = sample_game("")
  for _ in 0..300 {
    word = if rng.below(40) == 0 { "q{game.periods.size + 1}" } else { random_code(edit rng) }
    game.add(word) catch e {
      if e is Refusal(:fits_both(readings)) { expect_suggestions_work(game, readings) }
    }
  }

  expect game.plays().size >= 10
  expect_round_trip(game)
}

// Checks a refusal's advice as the analyst would, by typing it in place of the refused word.
fn expect_sound_advice(before: Str, word: Str, reason: Str) {
  (cause, with_ampersand) = reason.cut_text("; if it came with the score, write ")
  if reason_for("{before} &{word}") is none {
    expect with_ampersand == "&{word}"
  } else {
    expect with_ampersand is none
  }

  if cause.strip_prefix("it could be either team, so write ") is some(choice) {
    for offered in choice.trim_suffix(" for Owls").split_text(" for Hawks or ") {
      expect reason_for("{before} {offered}") is none
    }
  }
}

test "a refusal offers & just when that would do, and any code it offers is accepted" (seed: u64) {
  var rng = random.new(seed), before = "1+2"
  for _ in 0..100 {
    code = random_code(edit rng)
    word = if rng.below(4) == 0 { code.upper_ascii() } else { code }
    if reason_for("{before} {word}") is some(reason) {
      expect_sound_advice(before, word, reason)
    } else {
      before.add(" {word}")
    }
  }
}

test "a shot can be credited to whoever got the ball, after any lineup changes" (seed: u64) {
  var rng = random.new(seed), changes = ""
  (got_ball, number) =
    [("jh23", "23"), ("1m2 rh11", "11"), ("1m2 rv11", "11"), ("1ts23", "23")][rng.below(4)]
  shot = ["+2", "+3", "m2", "m3"][rng.below(4)]
  meant = sample_game("{got_ball} {shot}").plays().last()?.explicit_code()
  for _ in 0..12 {
    shapes = ["30/23", "23/30", "30/11", "11/30", "=1,2,3,4,30", "=4,5,6,7,30", "=23,11,4,30,1"]
    change = ["h", "v"][rng.below(2)] + shapes[rng.below(shapes.size)]
    if reason_for("{got_ball} {changes} {change}") is none { changes.add(" {change}") }

    var typed = "{got_ball} {changes} {shot}"
    if reason_for(typed) is some(reason) {
      expect reason.cut(';').1 == " if the shot was {number}'s, put it before the lineup change"
      typed = "{got_ball} {shot} {changes}"
    }

    expect sample_game(typed).plays().any(play => play.explicit_code() == meant)
  }
}
