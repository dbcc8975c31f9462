import ./samples { sample_game }

// Returns the rows below the headings of the box score's nth block, with their cells single-spaced.
fn rows_of(codes: Str, block: Size) -> List<Text> {
  text = report(sample_game(codes))
  text.split_text("\n\n").list()[block].lines()[1..].map(line => line.words().list().join(" "))
}

fn home_players(codes: Str) -> List<Text> { rows_of(codes, 1) }
fn home_lineups(codes: Str) -> List<Text> { rows_of(codes, 2) }

test "a substitute who takes over at the line gets the points, but not the +/-" {
  rows = home_players("@40:00 jh 5f1x2 3/1 3+1 + @0:00")
  expect rows[2] == "Fox #1 0:00 0 0-0 0-0 0-0 0 0 0 0 0 0 0 0 +2"
  expect rows[5] == "Park #3 40:00 2 0-0 0-0 2-2 0 0 0 0 0 0 0 0 0"
  expect rows[8] == "Total 200:00 2 0-0 0-0 2-2 0 0 0 0 0 0 0 0 +2"
}

test "a game with no plays has only totals" {
  expect home_lineups(each("", "@10:00", "@10:00 3/1 @10:00")) == ["Total 0:00 0 0 0 0 - - -"]
}

test "a possession goes to the five at its last play, unless that's a rebound" {
  expect home_lineups("1m2 r2 3/1 2+2 5m2 1/3 r1") == [
    "23 11 1 2 4 0:00 0 0 0 0 - - -",
    "23 11 2 4 3 0:00 1 1 2 0 200.0 0.0 +200.0",
    "Total 0:00 1 1 2 0 200.0 0.0 +200.0",
  ]
}

test "a possession that ends at the line stays with the five at the foul, but the time doesn't" {
  expect home_lineups("@1:00 jh 5f2x2 + 3/1 + @0:30 htf 5+1") == [
    "23 11 2 4 3 0:30 0 0 0 1 - - -",
    "23 11 1 2 4 0:00 1 0 2 0 200.0 - -",
    "Total 0:30 1 0 2 1 200.0 - -",
  ]
}

test "lineups with equal minutes come in the order that they were first credited" {
  (codes, first) = each(
    ("@3:00 3/1 @2:00 1/3 jh @1:00", "23 11 2 4 3 1:00"),
    ("@3:00 jh 3/1 @2:00 1/3 @1:00", "23 11 1 2 4 1:00"),
    ("@3:00 @3:00 3/1 jh 1/3 1+2", "23 11 2 4 3 0:00"),
    ("v30/5 h=23,11,2,4,3 jh 1/3 1+2", "23 11 2 4 3 0:00"),
  )
  rows = home_lineups(codes)
  expect rows.size == 3 and rows[0].starts_with(first)
}

fn ratings_for(scored: Int, possessions: Int, allowed: Int, opponent_possessions: Int) -> Text {
  row = lineup_row("", LineupStats { scored, possessions, allowed, opponent_possessions })
  row[Int(LineupColumn.offensive_rating)..].join(" ")
}

test "halves round up, and Net is the difference of the ratings as they're printed" {
  expect ratings_for(1, 16, 2, 15) == "6.3 13.3 -7.0"
  expect ratings_for(2, 3, 1, 3) == "66.7 33.3 +33.4"
  expect ratings_for(1, 16, 1, 15) == "6.3 6.7 -0.4"
  expect ratings_for(1000, 3001, 1, 3) == "33.3 33.3 0.0"
  expect ratings_for(1, 0, 0, 1) == "- 0.0 -"
}
