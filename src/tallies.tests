import ./samples { sample_game }

// Returns a word for each thing that's counted for the home team, and whose it is.
fn counted_for(codes: Str) -> Text {
  tallies = Tallies.of(sample_game(codes).plays(), :home)
  var text = ""
  for (player, stat), count in tallies.counts {
    text.add("{player else "team"}:{stat.name} ".repeat(count))
  }

  text.trim()
}

test counted_for {
  "1+2a2"             => "1:field_goal_attempt 1:field_goal 2:assist"
  "1+3"               => "1:field_goal_attempt 1:three_attempt 1:field_goal 1:three"
  "1m2 5f1x2 m m"     => "1:field_goal_attempt 1:free_throw_attempt 1:free_throw_attempt"
  "vtf 2+1"           => "2:free_throw_attempt 2:free_throw"
  "1m2b23 r2"         => "1:field_goal_attempt 2:offensive_rebound"
  "5m2b23 rh"         => "23:block team:defensive_rebound"
  "jv 23ts11 ts11"    => "11:steal team:turnover"
  "1of5"              => "1:personal_foul 1:turnover"
  "jv 1f 2kf5 + 4ff"  => "1:personal_foul 2:personal_foul 4:personal_foul"
  "1tfx0 htfx0"       => "1:technical_foul team:technical_foul"
  "j1 3/1 jv 23+2a11" => ""
}
