// The reasons that the analyst is given, and the advice that comes with them.
import random
import ./samples { reason_for, sample_game }

test reason_for {
  "h1/2"       => "1 is already on court for Hawks"
  "v9/5"       => "9 isn't on the roster of Owls"
  "jh h1f"     => "the ball is with Hawks, so their foul is an offensive one, as in 5of"
  "jh +"       => "no free throw is due"
  "5f1x2 h2+1" => "Fox #1 is at the line"
  "5fx2 h+"    => "the shooter's number is needed, as in 23+1"
  "jh v5fx1"   => "a foul gives one free throw only just after the other team's basket"
  "1m2 &23f"   => "a foul takes & only just after the other team's score"
  "1+2 &5of"   => "& only goes in front of a personal or flagrant foul"
  "@7:5"       => "write the clock as @7:05 or @0:03.4"
  "qx"         => "this isn't a code"
}

// ---- A field goal with no number ----

test "a field goal with no number is refused unless a player has just got the ball" {
  shot = each("+2", "m3", "h+3", "vm2", "+2a4", "m2b9")
  for before in [
    "", "jh", "j1 jh", "j1 m2 rh", "j1 m2 rv", "j1 t", "j1 1t", "j1 1of", "j1 5f", "j1 +2",
    "j1 2+2", "j1 vtfx0", "j1 vtf 1+1", "j1 5kf1 +", "j1 5ff1 + m", "j1 5f1x2 + +", "j1 q2",
    "j1 5f 3/2 @1:00",
  ] {
    expect reason_for("{before} {shot}") == "the shooter's number is needed, as in 23+2"
  }

  for before in ["j1 5f1x2", "j1 5f1x2 m", "j1 +2 5fx1", "j1 vtf", "j1 m2 vtf"] {
    expect reason_for("{before} {shot}") == "a free throw is due for Hawks"
  }

  for before in ["j1 m2", "j1 m2b5", "j1 5f1x2 + m"] {
    expect reason_for("{before} {shot}") == "the last miss has no rebound yet"
  }
}

test "the rest of a field goal with no number has to fit its shooter" {
  expect reason_for("jh23 {each("v+2", "+2av11", "m2bh11")}") == "the ball is with Hawks"
  expect reason_for("jh23 +2a5") == "5 isn't on court for Hawks"
  expect reason_for("jh23 m2b1") == "1 isn't on court for Owls"
  expect reason_for("jh23 +2a23") == "it needs two different players"
  expect reason_for("jh23 m2b23") is none
  expect reason_for("jh23 3/23 +2")
    == "23 isn't on court for Hawks, so the shooter's number is needed"
      + "; if the shot was 23's, put it before the lineup change"
}

test "a shot can be credited to whoever got the ball, after any lineup changes" (seed: u64) {
  var rng = random.new(seed), changes = ""
  (got_ball, number) =
    [("jh23", "23"), ("1m2 rh11", "11"), ("1m2 rv11", "11"), ("1ts23", "23")][rng.below(4)]
  shot = ["+2", "+3", "m2", "m3"][rng.below(4)]
  meant = sample_game("{got_ball} {shot}").plays().last()?.explicit_code()
  for _ in 0..12 {
    shapes = ["30/23", "23/30", "30/11", "11/30", "=1,2,3,4,30", "=4,5,6,7,30", "=23,11,4,30,1"]
    change = ["h", "v"][rng.below(2)] + shapes[rng.below(shapes.size)]
    if reason_for("{got_ball} {changes} {change}") is none { changes.add(" {change}") }

    var typed = "{got_ball} {changes} {shot}"
    if reason_for(typed) is some(reason) {
      expect reason.cut(';').1 == " if the shot was {number}'s, put it before the lineup change"
      typed = "{got_ball} {shot} {changes}"
    }

    expect sample_game(typed).plays().any(play => play.explicit_code() == meant)
  }
}

// ---- A technical foul that could be on a bench ----

test "a technical foul that could be on a bench player is offered as the bench's, with its award" {
  (typed, award) = each(("", 1), ("x0", 0), ("x1", 1), ("x2", 2))
  expect reason_for("4tf{typed}")
    == "it could be either team, so write h4tfx{award} for Hawks or vtfx{award} for Owls"
  expect reason_for("30/5 30tf{typed}")
    == "it could be either team, so write htfx{award} for Hawks or v30tfx{award} for Owls"
}

test "the other team's bench matters only to a technical foul with no letter" {
  expect reason_for(each("h4tf", "1tf", "3/1 3tf", "4f", "4ff", "4kf", "4of", "j4", "5m2 r4"))
    is none
  expect reason_for("v4tf") == "4 isn't on court for Owls"
  expect reason_for("30tf") == "30 isn't on court for Hawks, and 30 isn't on court for Owls"
  expect reason_for("3tf") == "3 isn't on court for Hawks, and 3 isn't on court for Owls"
}

// ---- A forgotten & ----

test "& is offered after any reason, with the code as it was typed" {
  score = each("1+2", "5f1x2 + +", "1+2 @1:00 3/2 htf 5+1")
  (word, reason) = each(
    ("V5F1x0", "the ball is with Owls, so their foul is an offensive one, as in 5of"),
    ("23ff11", "it could be either team, so write h23ffv11x2 for Hawks or v23ffh11x2 for Owls"),
  )
  expect reason_for("{score} {word}") == "{reason}; if it came with the score, write &{word}"
}

test "& isn't offered where it would be refused too" {
  for text in [
    "jv 5f1", "1+2 5f3", "1+2 q2 jv 5f1", "1+2 htf 5f1", "1+2 5kf1", "1+2 5of1x2", "1+2 1fx1",
    "1+2 &1f", "5f1x2 + q2",
  ] {
    expect reason_for(text) is some(reason) and not reason.contains("write &")
  }
}
