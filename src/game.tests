import ./samples { mistake_in, sample_game }

// ---- Periods ----

test "periods come in order, and each starts with nobody holding the ball" {
  expect mistake_in("q2") == "line 17, code 1 (q2): the next period is q1"
  expect mistake_in("q1 q1") == "line 17, code 2 (q1): the next period is q2"
  expect mistake_in("q1 1+2 q2 1m2 q3 5+2 q4 q5") is none
  expect mistake_in("q1 1m2 q2 r1") is not none
}

test "a period can't end with a free throw due" {
  expect mistake_in("q1 5f1x2 + q2") == "line 17, code 4 (q2): a free throw is due for Hawks"
}

// ---- The clock ----

test "the clock only runs down within a period" {
  expect mistake_in("q1 @10:00 @9:59 @9:59 @0:00.1 @0:00 q2 @10:00") is none
  expect mistake_in("q1 @0:03.4 @0:03.5")
    == "line 17, code 3 (@0:03.5): the clock was already down to 0:03.4 in this period"
  expect mistake_in("q1 @9:59 @10:00") is not none
}

// Returns each stint's tenths, and which of the home team's 1 and 3 is credited with them.
fn stints_for(codes: Str) -> Text {
  var stints = List<Text>()
  for period in sample_game(codes).periods {
    for entry in period.entries {
      :stint(stint) = entry else continue
      stints.push("{stint.tenths} to {if stint.lineups.home.has("1") { 1 } else { 3 }}")
    }
  }

  stints.join(", ")
}

test stints_for {
  "@10:00 jh @9:00 3/1 @8:59.5"          => "600 to 1, 5 to 3"
  "@10:00 1+2 3/1 @9:00 1/3"             => "600 to 3"
  "@10:00 jh @9:00 5f2x2 + 3/1 @8:00 +"  => "600 to 1, 600 to 3"
  "1+2 @9:00 @9:00 5+2"                  => ""
  "1+2 q2 5+2 q3"                        => ""
  "@1:00 3/1 q2 1/3"                     => "600 to 3"
  "@1:00 @0:00 3/1 q2 q3 @2:00 @1:30 jh" => "600 to 1, 300 to 3"
}
