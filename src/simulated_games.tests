// Plays out random games in which the truth is known, writes each down as briefly as an analyst
// could, and checks that the program recovers the truth. The simulation calls none of its code.
import random
import ./explicit
import ./game
import ./points_report

// Team 0 is at home. Most numbers are on both rosters, so that the shared ones keep changing.
const letters: List<Text> = ["h", "v"]

const rosters: List<List<Text>> = [
  ["0", "1", "2", "3", "4", "5", "00", "10"],
  ["3", "4", "5", "6", "7", "0", "1", "10"],
]

data Score { team: Int, scorer: Text, points: Int, fives: List<Text> }

type Simulation {
  rng: random.Rng,
  on_court: List<List<Text>>,
  offense: Int = 0,
  typed: List<Text> = [],  // what the analyst writes
  spelled_out: List<Text> = [],
  possessions: List<Int> = [],  // the team that had each one
  scores: List<Score> = [],
  used_fives: List<List<Text>> = [[], []],
}

fn Simulation.one_in(edit self, n: Int) -> Bool { @rng.below(n) == 0 }
fn Simulation.anyone(edit self, team: Int) -> Text { @on_court[team][@rng.below(5)] }

// Returns each team's five, in the order of its roster.
fn Simulation.fives(self) -> List<Text> {
  [0, 1].map(team => rosters[team].filter(number => @on_court[team].has(number)).join(" "))
}

// The team letter that an analyst needs where either team could have made the play.
fn Simulation.letter_if_shared(self, team: Int, number: Text) -> Text {
  if @on_court[1 - team].has(number) { letters[team] } else { "" }
}

fn Simulation.write(edit self, typed: Str, spelled_out: Str) {
  @typed.push(typed)
  @spelled_out.push(spelled_out)
}

fn Simulation.write_play(edit self, typed: Str, spelled_out: Str) {
  @write(typed, spelled_out)
  for team, five in @fives() { @used_fives[team].push_unique(five) }
}

fn Simulation.maybe_substitute(edit self, staying: Str = "") {
  while @one_in(3) {
    team = @rng.below(2)
    leaving = @anyone(team)
    if leaving == staying { return }
    entering = rosters[team].filter(number => not @on_court[team].has(number))[@rng.below(3)]
    fits_both = @on_court[1 - team].has(leaving)
      and rosters[1 - team].has(entering)
      and not @on_court[1 - team].has(entering)
    letter = letters[team]
    @write(
      "{if fits_both { letter } else { "" }}{entering}/{leaving}",
      "{letter}{entering}/{letter}{leaving}",
    )
    @on_court[team] = @on_court[team].filter(number => number != leaving) + [entering]
  }
}

// Returns true if the offense keeps the ball.
fn Simulation.rebound(edit self) -> Bool {
  team = @rng.below(2)
  number = @anyone(team)
  letter = letters[team]
  if @one_in(5) {
    @write_play("r{letter}", "r{letter}")
  } else if @one_in(5) {
    // A foul in the fight for the ball gives it to the other team.
    @write_play("{@letter_if_shared(team, number)}{number}f", "{letter}{number}f")
    return team != @offense
  } else {
    @write_play("r{@letter_if_shared(team, number)}{number}", "r{letter}{number}")
  }

  team == @offense
}

// Returns true if the last one went in. `name_shooter` is for a foul whose code didn't.
fn Simulation.free_throws(
  edit self,
  team: Int,
  shooter: Text,
  award: Str,
  name_shooter: Bool = false,
) -> Bool {
  fives = @fives()
  count = if award == "1+1" { 2 } else { award.to_int() else panic("an award is a number") }
  var is_made = false
  for attempt in 0..count {
    @maybe_substitute(staying: shooter)
    is_made = not @one_in(3)
    mark = if is_made { "+" } else { "m" }
    @write(
      if name_shooter and attempt == 0 { "{shooter}{mark}1" } else { mark },
      "{letters[team]}{shooter}{mark}1",
    )
    if is_made {
      @scores.push(Score { team, scorer: shooter, points: 1, fives })
    }

    if award == "1+1" and not is_made { break }
  }

  is_made
}

// Plays one attack, and returns true if the same team has the ball after it.
fn Simulation.attack(edit self) -> Bool {
  offense = @offense
  defense = 1 - offense
  player = @anyone(offense)
  defender = @anyone(defense)
  (own, opposing) = (letters[offense], letters[defense])
  value = 2 + @rng.below(2)
  match @rng.below(12) {
    0..=2 => {
      passer = @anyone(offense)
      (typed_assist, assist) = if passer == player {
        ("", "")
      } else {
        ("a{passer}", "a{own}{passer}")
      }

      @write_play("{player}+{value}{typed_assist}", "{own}{player}+{value}{assist}")
      @scores.push(Score { team: offense, scorer: player, points: value, fives: @fives() })
      if not @one_in(4) { return false }
      @write_play("{defender}fx1", "{opposing}{defender}f{own}{player}x1")
      not @free_throws(offense, player, "1") and @rebound()
    }
    3..=4 => {
      @write_play("{player}m{value}", "{own}{player}m{value}")
      @rebound()
    }
    5 => {
      @write_play("{player}m2b{defender}", "{own}{player}m2b{opposing}{defender}")
      @rebound()
    }
    6 => {
      @write_play("{player}ts{defender}", "{own}{player}ts{opposing}{defender}")
      false
    }
    7 => {
      code = ["t", "{player}t", "{player}of"][@rng.below(3)]
      @write_play(code, "{own}{code}")
      false
    }
    8 => {
      @write_play("{defender}f", "{opposing}{defender}f")
      true
    }
    9 => {
      award = ["2", "3", "1+1"][@rng.below(3)]
      @write_play("{defender}f{player}x{award}", "{opposing}{defender}f{own}{player}x{award}")
      not @free_throws(offense, player, award) and @rebound()
    }
    10 => {
      letter = @letter_if_shared(defense, defender)
      @write_play("{letter}{defender}ff{player}", "{opposing}{defender}ff{own}{player}x2")
      _ = @free_throws(offense, player, "2")
      true
    }
    else => {
      team = @rng.below(2)
      @write_play("{letters[team]}tf", "{letters[team]}tfx1")
      _ = @free_throws(1 - team, @anyone(1 - team), "1", name_shooter: true)
      true
    }
  }
}

fn simulate_game(seed: u64) -> Simulation {
  var played = Simulation {
    rng: random.new(seed),
    on_court: rosters.map(roster => copy roster[..5]),
  }

  for period in 1..=4 {
    played.write("q{period}", "q{period}")
    played.offense = played.rng.below(2)
    jump = "j{letters[played.offense]}"
    played.write_play(jump, jump)
    for _ in 0..1 + played.rng.below(12) {
      played.possessions.push(played.offense)
      played.maybe_substitute()
      while played.attack() { played.maybe_substitute() }
      played.offense = 1 - played.offense
    }
  }

  played
}

// Returns the words of one team's tables.
fn Simulation.expected_points(self, team: Int) -> Text {
  own = @scores.filter(score => score.team == team)
  against = @scores.filter(score => score.team != team)
  total = own.sum(score => score.points)
  possessions = @possessions.count(side => side == team).with_noun("possession", "possessions")
  var text = "T{team}: {total.with_noun("point", "points")} in {possessions} Player Points"
  for number in rosters[team] {
    text.add(" #{number} {own.filter(score => score.scorer == number).sum(score => score.points)}")
  }

  text.add(" Total {total} Lineup Scored Allowed +/-")
  for five in @used_fives[team] {
    scored = own.filter(score => score.fives[team] == five).sum(score => score.points)
    allowed = against.filter(score => score.fives[team] == five).sum(score => score.points)
    text.add(" {five} {with_margin(scored, allowed)}")
  }

  "{text} Total {with_margin(total, against.sum(score => score.points))}"
}

fn with_margin(scored: Int, allowed: Int) -> Text {
  "{scored} {allowed} {if scored > allowed { "+" } else { "" }}{scored - allowed}"
}

fn words_without_comments(text: Str) -> Text {
  text.lines().map(line => line.cut('#').0).join(" ").words().list().join(" ")
}

test "the shortest codes expand to what really happened" (seed: u64) {
  played = simulate_game(seed)
  header = "home T0\n{rosters[0].join("\n")}\nvisitors T1\n{rosters[1].join("\n")}\n"
  account = game.read(header + played.typed.join(" "))

  codes = explicit.report(account)
  expect words_without_comments(codes)
    == words_without_comments(header + played.spelled_out.join(" "))
  expect game.read(codes).periods == account.periods

  possessions = codes.lines().filter_map(line => line.cut('#').1.map(comment => "{comment}"))
  expect possessions
    == List.filled_by(played.possessions.size, i => " possession {i + 1}, T{played.possessions[i]}")

  expect points_report.report(account).words().list().join(" ")
    == "{played.expected_points(0)} {played.expected_points(1)}"
}
