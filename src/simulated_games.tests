// Plays out random games in which the truth is known, writes each down as briefly as an analyst
// could, and checks that the program recovers the truth. The simulation calls none of its code.
import random
import ./box_report
import ./explicit
import ./game_file
import ./narrative
import ./points_report

// Team 0 is at home. Most numbers are on both rosters, so that the shared ones keep changing.
const letters: List<Text> = ["h", "v"]

const rosters: List<List<Text>> = [
  ["0", "1", "2", "3", "4", "5", "00", "10"],
  ["3", "4", "5", "6", "7", "0", "1", "10"],
]

data Score { team: Int, scorer: Text, points: Int, fives: List<Text> }
data Stint { tenths: Int, fives: List<Text> }

// What the box score counts. A shot is known by its points, so a free throw has 1.
type Deed =
  | made(points: Int)
  | missed(points: Int)
  | rebound(is_offensive: Bool)
  | assist
  | steal
  | block
  | turnover
  | personal_foul
  | technical_foul

// An empty number stands for the team as a whole.
data Credit { team: Int, number: Text, deed: Deed }

// The free throws for one foul. There's no shooter if the foul's code named none.
data Trip {
  team: Int,
  shooter: Text?,
  award: Text,
  fives: List<Text>,
  is_technical: Bool = false,
  anyone_shoots: Bool = false,
}

// What the play-by-play has beside a play's description.
data Margin { possession: Text, clock: Text, score: Text = "", team: Int }

type Simulation {
  rng: random.Rng,
  on_court: List<List<Text>>,
  offense: Int = 0,
  just_got_ball: Text? = none,
  typed: List<Text> = [],  // what the analyst writes
  spelled_out: List<Text> = [],
  possessions: List<Int> = [],  // the team that had each one
  scores: List<Score> = [],
  used_fives: List<List<Text>> = [[], []],
  technicals_due: List<Trip> = [],
  tenths_left: Int = 0,
  is_clock_known: Bool = false,  // whether this period has had a mark
  stints: List<Stint> = [],
  timed_or_used_fives: List<List<Text>> = [[], []],
  closing_fives: List<List<Text>> = [],  // who is credited with each possession
  credits: List<Credit> = [],
  margins: List<Margin> = [],
  unshown_possession: Text = "",  // it's shown beside its first play
}

fn Simulation.one_in(edit self, n: Int) -> Bool { @rng.below(n) == 0 }
fn Simulation.anyone(edit self, team: Int) -> Text { @on_court[team][@rng.below(5)] }
fn Simulation.defense(self) -> Int { 1 - @offense }

// Returns each team's five, in the order of its roster.
fn Simulation.fives(self) -> List<Text> {
  [0, 1].map(team => rosters[team].filter(number => @on_court[team].has(number)).join(" "))
}

// The team letter that an analyst needs where either team could have made the play.
fn Simulation.letter_if_shared(self, team: Int, number: Text) -> Text {
  if @on_court[1 - team].has(number) { letters[team] } else { "" }
}

// ---- Writing the game down ----

fn Simulation.write_mark(edit self, mark: Str) {
  @typed.push(mark)
  @spelled_out.push(mark)
}

fn Simulation.run_clock(edit self, tenths: Int) {
  @tenths_left -= tenths
  if not @is_clock_known or tenths == 0 { return }
  @stints.push(Stint { tenths, fives: @fives() })
  for side, five in @fives() { @timed_or_used_fives[side].push_unique(five) }
}

fn as_clock(tenths: Int) -> Text {
  "{tenths / 600}:{(tenths % 600 / 10).zero_pad(2)}.{tenths % 10}".trim_suffix(".0")
}

// Returns the time that was marked, or nothing.
fn Simulation.maybe_mark_clock(edit self) -> Text {
  if not @one_in(4) { return "" }
  @run_clock(@rng.below(@tenths_left / 3 + 1))
  @is_clock_known = true
  time = as_clock(@tenths_left)
  @write_mark("@{time}")
  time
}

fn Simulation.write(edit self, team: Int, typed: Str, spelled_out: Str, in_possession: Bool) {
  clock = @maybe_mark_clock()
  possession = if in_possession { replace(edit @unshown_possession, "") } else { "" }
  @margins.push(Margin { possession, clock, team })
  @typed.push(typed)
  @spelled_out.push(spelled_out)
}

// Writes a play that's credited to the players who are on court now.
fn Simulation.write_for_fives(
  edit self,
  team: Int,
  typed: Str,
  spelled_out: Str,
  in_possession: Bool,
) {
  @write(team, typed, spelled_out, in_possession)
  @just_got_ball = none
  for side, five in @fives() {
    @used_fives[side].push_unique(five)
    @timed_or_used_fives[side].push_unique(five)
  }
}

// The same, and those players get the possession too, unless a later play takes it from them. A
// rebound never does that. A free throw needn't, since here it's always in its foul's possession.
fn Simulation.write_play(edit self, team: Int, typed: Str, spelled_out: Str) {
  @write_for_fives(team, typed, spelled_out, in_possession: true)
  @closing_fives[@possessions.size - 1] = @fives()
}

fn Simulation.credit(edit self, team: Int, number: Str, deed: Deed) {
  @credits.push(Credit { team, number, deed })
}

// Credits the play that was just written.
fn Simulation.score(edit self, take score: Score) {
  @scores.push(score)
  totals = [0, 1].map(team => @scores.sum(it => if it.team == team { it.points } else { 0 }))
  @margins[@margins.size - 1].score = "{totals[0]}-{totals[1]}"
}

// ---- Lineup changes and technical fouls ----

fn Simulation.maybe_substitute(edit self) {
  while @one_in(3) {
    team = @rng.below(2)
    if @one_in(6) { @send_on_new_five(team) } else { @substitute(team) }
  }
}

fn Simulation.substitute(edit self, team: Int) {
  leaving = @anyone(team)
  entering = rosters[team].filter(number => not @on_court[team].has(number))[@rng.below(3)]
  fits_both = @on_court[1 - team].has(leaving)
    and rosters[1 - team].has(entering)
    and not @on_court[1 - team].has(entering)
  letter = letters[team]
  typed = "{if fits_both { letter } else { "" }}{entering}/{leaving}"
  @write(team, typed, "{letter}{entering}/{letter}{leaving}", in_possession: false)
  @on_court[team] = @on_court[team].filter(number => number != leaving) + [entering]
}

fn Simulation.send_on_new_five(edit self, team: Int) {
  var five = copy rosters[team]
  @rng.shuffle(edit five)
  five.truncate(5)
  fits_both = five.all(number => rosters[1 - team].has(number))
  typed = "{if fits_both { letters[team] } else { "" }}={five.join(",")}"
  @write(team, typed, "{letters[team]}={five.sorted().join(",")}", in_possession: false)
  @on_court[team] = five
}

// What may come between any two plays, even while a miss is loose or a free throw is due.
fn Simulation.maybe_interrupt(edit self) {
  @maybe_substitute()
  if @one_in(8) {
    @technical_fouls()
    @maybe_substitute()
  }
}

fn Simulation.call_technical(edit self) {
  team = @rng.below(2)
  letter = letters[team]
  number = if @one_in(2) { @anyone(team) } else { "" }
  needed_letter = if number.is_empty() or rosters[1 - team].has(number) { letter } else { "" }
  award = ["0", "1", "1", "2"][@rng.below(4)]
  typed = "{needed_letter}{number}tf{if award == "1" { "" } else { "x{award}" }}"
  @write_for_fives(team, typed, "{letter}{number}tfx{award}", in_possession: false)
  @credit(team, number, :technical_foul)
  trip = Trip {
    team: 1 - team,
    shooter: none,
    award,
    fives: @fives(),
    is_technical: true,
    anyone_shoots: true,
  }

  @technicals_due.push(trip)
}

// Calls a technical foul, and shoots for it and for any more that are called meanwhile.
fn Simulation.technical_fouls(edit self) {
  @call_technical()
  while not @technicals_due.is_empty() { _ = @free_throws(@technicals_due.remove(0)) }
}

// ---- Loose balls, free throws and fouls on a basket ----

// Returns true if the offense keeps the ball.
fn Simulation.jump_ball(edit self, team: Int) -> Bool {
  letter = letters[team]
  if @one_in(2) {
    @write_play(team, "j{letter}", "j{letter}")
  } else {
    number = @anyone(team)
    @write_play(team, "j{@letter_if_shared(team, number)}{number}", "j{letter}{number}")
    @just_got_ball = number
  }

  team == @offense
}

// Returns true if the offense keeps the ball.
fn Simulation.rebound(edit self) -> Bool {
  @maybe_interrupt()
  team = @rng.below(2)
  number = @anyone(team)
  letter = letters[team]
  if @one_in(5) {
    @write_for_fives(team, "r{letter}", "r{letter}", in_possession: true)
    @credit(team, "", :rebound(is_offensive: team == @offense))
  } else if @one_in(5) {
    // A foul in the fight for the ball gives it to the other team.
    @write_play(team, "{@letter_if_shared(team, number)}{number}f", "{letter}{number}f")
    @credit(team, number, :personal_foul)
    return team != @offense
  } else if @one_in(5) {
    return @jump_ball(team)
  } else {
    typed = "r{@letter_if_shared(team, number)}{number}"
    @write_for_fives(team, typed, "r{letter}{number}", in_possession: true)
    @credit(team, number, :rebound(is_offensive: team == @offense))
    @just_got_ball = number
  }

  team == @offense
}

// Shoots for the foul that was just written. Returns true if the last one went in.
fn Simulation.go_to_the_line(edit self, shooter: Text?, award: Str) -> Bool {
  @free_throws(Trip { team: @offense, shooter, award, fives: @fives() })
}

fn Simulation.free_throws(edit self, trip: Trip) -> Bool {
  is_one_and_one = trip.award == "1+1"
  count = if is_one_and_one { 2 } else { trip.award.to_int() else panic("an award is a number") }
  var at_the_line = trip.shooter, is_made = false
  for _ in 0..count {
    if trip.is_technical {
      @maybe_substitute()
      if @one_in(5) { @call_technical() }
    } else {
      @maybe_interrupt()
    }

    // The analyst names the shooter only if the foul didn't, or another player takes over.
    known = @on_court[trip.team].first_where(number => number == at_the_line).map(it => "{it}")
    shooter = if trip.anyone_shoots { @anyone(trip.team) } else { known else @anyone(trip.team) }
    at_the_line = shooter
    is_made = not @one_in(3)
    mark = if is_made { "+" } else { "m" }
    typed = if known == shooter { mark } else { "{shooter}{mark}1" }
    @write(trip.team, typed, "{letters[trip.team]}{shooter}{mark}1", not trip.is_technical)
    @credit(trip.team, shooter, if is_made { :made(1) } else { :missed(1) })
    if is_made {
      @score(Score { team: trip.team, scorer: shooter, points: 1, fives: trip.fives })
    }

    if is_one_and_one and not is_made { break }
  }

  is_made
}

// Returns true if the offense keeps the ball.
fn Simulation.and_one(edit self, scorer: Text) -> Bool {
  @maybe_interrupt()
  defense = @defense()
  defender = @anyone(defense)
  shooter: Text? = if @on_court[@offense].has(scorer) { scorer } else { none }
  on = if shooter is none { "" } else { "{letters[@offense]}{scorer}" }
  ampersand = if @one_in(4) { "&" } else { "" }
  @write_play(defense, "{ampersand}{defender}fx1", "{letters[defense]}{defender}f{on}x1")
  @credit(defense, defender, :personal_foul)
  not @go_to_the_line(shooter, "1") and @rebound()
}

// The defense fouls anyone as a basket goes in. Returns true if the offense keeps the ball.
fn Simulation.foul_with_basket(edit self) -> Bool {
  @maybe_interrupt()
  defense = @defense()
  defender = @anyone(defense)
  fouled: Text? = if @one_in(3) { none } else { @anyone(@offense) }
  (kind, award) = [("f", ""), ("f", "2"), ("f", "3"), ("f", "1+1"), ("ff", "2")][@rng.below(5)]
  ending = if award.is_empty() { "" } else { "x{award}" }
  on = fouled.map(number => "{letters[@offense]}{number}") else ""
  @write_play(
    defense,
    "&{defender}{kind}{fouled else ""}{ending}",
    "&{letters[defense]}{defender}{kind}{on}{ending}",
  )

  @credit(defense, defender, :personal_foul)
  if award.is_empty() { return true }
  is_made = @go_to_the_line(fouled, award)
  kind == "ff" or (not is_made and @rebound())
}

// ---- Attacks ----

// The ways that an attack can go. One with twice the weight comes twice as often.
table Attack     | weight: Int {
  basket         | 3
  miss           | 2
  block          | 1
  steal          | 1
  turnover       | 1
  common_foul    | 1
  shooting_foul  | 1
  flagrant_foul  | 1
  held_ball      | 1
  take_foul      | 1
  technical_foul | 1
}

// The player with the ball and a defender, with their teams' letters.
data Matchup { player: Text, defender: Text, own: Text, opposing: Text }

// Plays one attack. This and each kind of attack return true if the offense keeps the ball.
fn Simulation.attack(edit self) -> Bool {
  matchup = @pick_matchup()
  value = 2 + @rng.below(2)
  choices = Attack.all.flat_map(attack => List.filled(attack.weight, attack))
  match choices[@rng.below(choices.size)] {
    :basket => @basket(matchup, value)
    :miss => @miss(matchup, value)
    :block => @block(matchup)
    :steal => @steal(matchup)
    :turnover => @turnover(matchup)
    :common_foul => @common_foul(matchup)
    :shooting_foul => @shooting_foul(matchup)
    :flagrant_foul => @flagrant_foul(matchup)
    :held_ball => @jump_ball(@rng.below(2))
    :take_foul => @take_foul(matchup)
    :technical_foul => {
      @technical_fouls()
      true
    }
  }
}

// Whoever just got the ball is favored, so that many field goals need no number.
fn Simulation.pick_matchup(edit self) -> Matchup {
  var player = @anyone(@offense)
  if @one_in(2) and @just_got_ball is some(number) and @on_court[@offense].has(number) {
    player = number
  }

  defender = @anyone(@defense())
  Matchup { player, defender, own: letters[@offense], opposing: letters[@defense()] }
}

// The analyst leaves out the number of a shooter who just got the ball.
fn Simulation.typed_shooter(self, player: Text) -> Text {
  if player == @just_got_ball { "" } else { player }
}

fn Simulation.basket(edit self, matchup: Matchup, value: Int) -> Bool {
  Matchup { player, own, .. } = matchup
  passer = @anyone(@offense)
  (typed_assist, assist) = if passer == player { ("", "") } else { ("a{passer}", "a{own}{passer}") }
  typed = "{@typed_shooter(player)}+{value}{typed_assist}"
  @write_play(@offense, typed, "{own}{player}+{value}{assist}")
  @credit(@offense, player, :made(value))
  if passer != player { @credit(@offense, passer, :assist) }
  @score(Score { team: @offense, scorer: player, points: value, fives: @fives() })
  if @one_in(4) { @and_one(player) } else { @one_in(3) and @foul_with_basket() }
}

fn Simulation.miss(edit self, matchup: Matchup, value: Int) -> Bool {
  Matchup { player, own, .. } = matchup
  @write_play(@offense, "{@typed_shooter(player)}m{value}", "{own}{player}m{value}")
  @credit(@offense, player, :missed(value))
  @rebound()
}

fn Simulation.block(edit self, matchup: Matchup) -> Bool {
  Matchup { player, defender, own, opposing } = matchup
  typed = "{@typed_shooter(player)}m2b{defender}"
  @write_play(@offense, typed, "{own}{player}m2b{opposing}{defender}")
  @credit(@offense, player, :missed(2))
  @credit(@defense(), defender, :block)
  @rebound()
}

fn Simulation.steal(edit self, matchup: Matchup) -> Bool {
  Matchup { player, defender, own, opposing } = matchup
  @write_play(@offense, "{player}ts{defender}", "{own}{player}ts{opposing}{defender}")
  @credit(@offense, player, :turnover)
  @credit(@defense(), defender, :steal)
  @just_got_ball = defender
  false
}

// It's the team's, the player's, or an offensive foul.
fn Simulation.turnover(edit self, matchup: Matchup) -> Bool {
  Matchup { player, own, .. } = matchup
  (by, kind) = [("", "t"), (player, "t"), (player, "of")][@rng.below(3)]
  @write_play(@offense, "{by}{kind}", "{own}{by}{kind}")
  @credit(@offense, by, :turnover)
  if kind == "of" { @credit(@offense, by, :personal_foul) }
  false
}

fn Simulation.common_foul(edit self, matchup: Matchup) -> Bool {
  Matchup { defender, opposing, .. } = matchup
  @write_play(@defense(), "{defender}f", "{opposing}{defender}f")
  @credit(@defense(), defender, :personal_foul)
  true
}

fn Simulation.shooting_foul(edit self, matchup: Matchup) -> Bool {
  Matchup { player, defender, own, opposing } = matchup
  award = ["2", "3", "1+1"][@rng.below(3)]
  typed = "{defender}f{player}x{award}"
  @write_play(@defense(), typed, "{opposing}{defender}f{own}{player}x{award}")
  @credit(@defense(), defender, :personal_foul)
  not @go_to_the_line(player, award) and @rebound()
}

// Either team can commit one, so the ball doesn't settle a shared number.
fn Simulation.flagrant_foul(edit self, matchup: Matchup) -> Bool {
  Matchup { player, defender, own, opposing } = matchup
  typed = "{@letter_if_shared(@defense(), defender)}{defender}ff{player}"
  @write_play(@defense(), typed, "{opposing}{defender}ff{own}{player}x2")
  @credit(@defense(), defender, :personal_foul)
  _ = @go_to_the_line(player, "2")
  true
}

fn Simulation.take_foul(edit self, matchup: Matchup) -> Bool {
  Matchup { player, defender, own, opposing } = matchup
  @write_play(@defense(), "{defender}kf{player}", "{opposing}{defender}kf{own}{player}x1")
  @credit(@defense(), defender, :personal_foul)
  trip = Trip { team: @offense, shooter: player, award: "1", fives: @fives(), anyone_shoots: true }
  _ = @free_throws(trip)
  true
}

// ---- Periods and games ----

fn Simulation.begin_possession(edit self) {
  @possessions.push(@offense)
  @closing_fives.push([])
  @unshown_possession = "{@possessions.size} T{@offense}"
}

// Returns true if the team that had the ball first keeps it.
fn Simulation.first_play(edit self) -> Bool {
  if @one_in(2) { return @jump_ball(@offense) }
  player = @anyone(@offense)
  typed = "{@letter_if_shared(@offense, player)}{player}m2"
  @write_play(@offense, typed, "{letters[@offense]}{player}m2")
  @credit(@offense, player, :missed(2))
  @rebound()
}

fn Simulation.play_period(edit self, number: Int) {
  @write_mark("q{number}")
  @run_clock(@tenths_left)
  @is_clock_known = false
  @tenths_left = 6000
  @offense = @rng.below(2)
  for turn in 0..1 + @rng.below(12) {
    @begin_possession()
    @maybe_interrupt()
    var keeps_ball = if turn == 0 { @first_play() } else { @attack() }
    while keeps_ball {
      @maybe_substitute()
      keeps_ball = @attack()
    }

    @offense = @defense()
  }

  // A miss at the buzzer has no rebound, and a mark after the last play is beside none.
  if @one_in(3) {
    @begin_possession()
    player = @anyone(@offense)
    @write_play(@offense, "{player}m3", "{letters[@offense]}{player}m3")
    @credit(@offense, player, :missed(3))
  }

  _ = @maybe_mark_clock()
}

fn simulate_game(seed: u64) -> Simulation {
  var played = Simulation {
    rng: random.new(seed),
    on_court: rosters.map(roster => copy roster[..5]),
  }

  overtimes = played.rng.below(4)
  for number in 1..=4 + overtimes { played.play_period(number) }
  played
}

// ---- What the program should print ----

fn Simulation.points_where(self, counts: fn(Score) -> Bool) -> Int {
  @scores.filter(counts).sum(score => score.points)
}

fn Simulation.expected_heading(self, team: Int) -> Text {
  points = @points_where(score => score.team == team).with_noun("point", "points")
  possessions = @possessions.count(side => side == team).with_noun("possession", "possessions")
  "T{team}: {points} in {possessions}"
}

// Returns the words of one team's tables.
fn Simulation.expected_points(self, team: Int) -> Text {
  own = @scores.filter(score => score.team == team)
  against = @scores.filter(score => score.team != team)
  total = own.sum(score => score.points)
  var text = "{@expected_heading(team)} Player Points"
  for number in rosters[team] {
    text.add(" #{number} {own.filter(score => score.scorer == number).sum(score => score.points)}")
  }

  text.add(" Total {total} Lineup Scored Allowed +/-")
  for five in @used_fives[team] {
    scored = own.filter(score => score.fives[team] == five).sum(score => score.points)
    allowed = against.filter(score => score.fives[team] == five).sum(score => score.points)
    text.add(" {five} {with_margin(scored, allowed)}")
  }

  "{text} Total {with_margin(total, against.sum(score => score.points))}"
}

fn with_margin(scored: Int, allowed: Int) -> Text {
  "{scored} {allowed} {if scored > allowed { "+" } else { "" }}{scored - allowed}"
}

fn Simulation.expected_box(self, team: Int) -> Text {
  var text = "{@expected_heading(team)} Player Min Pts FG 3P FT OR DR Ast Stl Blk TO PF TF +/-"
  var total_tenths = 0
  for number in rosters[team] {
    sums = @sums_for(team, five => five.words().has(number))
    points = @points_where(score => score.team == team and score.scorer == number)
    counts = @expected_counts(team, [number]).cells()
    text.add(" #{number} {as_clock(sums.tenths)} {points} {counts} {sums.margin()}")
    total_tenths += sums.tenths
  }

  unnamed = @expected_counts(team, [""])
  text.add(" Team - - - - - {unnamed.offensive_rebounds} {unnamed.defensive_rebounds}")
  text.add(" - - - {unnamed.turnovers} - {unnamed.technical_fouls} -")
  total = @sums_for(team, _ => true)
  all_counts = @expected_counts(team, rosters[team] + [""]).cells()
  text.add(" Total {as_clock(total_tenths)} {total.scored} {all_counts} {total.margin()}")

  text.add(" Lineup Min Off Def Scored Allowed ORtg DRtg Net")
  lineups = @timed_or_used_fives[team].map(five => (five, @sums_for(team, it => it == five)))
  for (five, sums) in lineups.sorted_by(lineup => -lineup.1.tenths) {
    text.add(" {five} {sums.cells()}")
  }

  "{text} Total {total.cells()}"
}

// The columns from FG to TF. Shots are written as made-attempted.
data Counts {
  field_goals: Text,
  threes: Text,
  free_throws: Text,
  offensive_rebounds: Int,
  defensive_rebounds: Int,
  assists: Int,
  steals: Int,
  blocks: Int,
  turnovers: Int,
  personal_fouls: Int,
  technical_fouls: Int,
}

fn Counts.cells(self) -> Text {
  "{@field_goals} {@threes} {@free_throws} {@offensive_rebounds} {@defensive_rebounds}"
    + " {@assists} {@steals} {@blocks} {@turnovers} {@personal_fouls} {@technical_fouls}"
}

// Counts what these numbers did together.
fn Simulation.expected_counts(self, team: Int, numbers: [Text]) -> Counts {
  deeds = @credits.filter(it => it.team == team and numbers.has(it.number)).map(it => it.deed)
  Counts {
    field_goals: shots_worth([2, 3], deeds),
    threes: shots_worth([3], deeds),
    free_throws: shots_worth([1], deeds),
    offensive_rebounds: times(:rebound(is_offensive: true), deeds),
    defensive_rebounds: times(:rebound(is_offensive: false), deeds),
    assists: times(:assist, deeds),
    steals: times(:steal, deeds),
    blocks: times(:block, deeds),
    turnovers: times(:turnover, deeds),
    personal_fouls: times(:personal_foul, deeds),
    technical_fouls: times(:technical_foul, deeds),
  }
}

fn times(deed: Deed, deeds: [Deed]) -> Int { deeds.count(it => it == deed) }

fn shots_worth(values: [Int], deeds: [Deed]) -> Text {
  made = values.sum(points => times(:made(points), deeds))
  missed = values.sum(points => times(:missed(points), deeds))
  "{made}-{made + missed}"
}

data Sums { tenths: Int, offense: Int, defense: Int, scored: Int, allowed: Int }

// Adds up whichever of a team's fives are picked.
fn Simulation.sums_for(self, team: Int, is_picked: fn(Str) -> Bool) -> Sums {
  var teams = List<Int>()
  for index, fives in @closing_fives {
    if is_picked(fives[team]) { teams.push(@possessions[index]) }
  }

  Sums {
    tenths: @stints.filter(stint => is_picked(stint.fives[team])).sum(stint => stint.tenths),
    offense: teams.count(side => side == team),
    defense: teams.count(side => side != team),
    scored: @points_where(score => score.team == team and is_picked(score.fives[team])),
    allowed: @points_where(score => score.team != team and is_picked(score.fives[team])),
  }
}

fn Sums.margin(self) -> Text {
  "{if @scored > @allowed { "+" } else { "" }}{@scored - @allowed}"
}

fn Sums.cells(self) -> Text {
  ratings = [per_thousand(@scored, @offense), per_thousand(@allowed, @defense)]
  shown = ratings.map(rating => rating.map(as_decimal) else "-").join(" ")
  net = if ratings is [some(own), some(other)] {
    "{if own > other { "+" } else { "" }}{as_decimal(own - other)}"
  } else {
    "-"
  }

  "{as_clock(@tenths)} {@offense} {@defense} {@scored} {@allowed} {shown} {net}"
}

fn per_thousand(points: Int, possessions: Int) -> Int? {
  if possessions == 0 { none } else { (2000 * points + possessions) / (2 * possessions) }
}

fn as_decimal(tenths: Int) -> Text { (F64(tenths) / 10.0).to_fixed(1) }

// ---- Comparing that with what it does print ----

fn single_spaced(text: Str) -> Text { text.words().list().join(" ") }

// Returns what each play has to the left of its description.
fn margins_of(play_by_play: Str) -> List<Text> {
  var margins = List<Text>(), width = 0
  for line in play_by_play.lines()[1..] {
    if line.starts_with("Possession") {
      width = line.size - "Play".size
    } else if not (line.is_empty() or line.starts_with("Period")) {
      margins.push(single_spaced(line.first_bytes(width)))
    }
  }

  margins
}

fn words_without_comments(text: Str) -> Text {
  single_spaced(text.lines().map(line => line.cut('#').0).join(" "))
}

test "the shortest codes expand to what really happened" (seed: u64) {
  played = simulate_game(seed)
  header = "home T0\n{rosters[0].join("\n")}\nvisitors T1\n{rosters[1].join("\n")}\n"
  account = game_file.read(header + played.typed.join(" "))

  codes = explicit.report(account)
  expect words_without_comments(codes)
    == words_without_comments(header + played.spelled_out.join(" "))
  expect game_file.read(codes).periods == account.periods

  possessions = codes.lines().filter_map(line => line.cut('#').1.map(comment => "{comment}"))
  expect possessions
    == List.filled_by(played.possessions.size, i => " possession {i + 1}, T{played.possessions[i]}")

  expect margins_of(narrative.report(account))
    == played.margins.map(it => single_spaced("{it.possession} {it.clock} {it.score} T{it.team}"))

  expect single_spaced(points_report.report(account))
    == "{played.expected_points(0)} {played.expected_points(1)}"

  expect single_spaced(box_report.report(account))
    == "{played.expected_box(0)} {played.expected_box(1)}"
}
