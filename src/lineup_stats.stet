// Adds up the time, possessions and points of each of one team's lineups.
import ./game {
  Entry, Game, Stint, has_more_than_rebounds, plays_among, plays_in, stints_among, stints_in,
  time_covered,
}
import ./plays { Play, Possession }
import ./points { score_of, worth }
import ./teams { Jersey, Lineup, Roster, Side, is_drawn_from }

pub data LineupStats {
  tenths: Int = 0,
  possessions: Int = 0,
  opponent_possessions: Int = 0,
  scored: Int = 0,
  allowed: Int = 0,
}

pub fn LineupStats.margin(self) -> Int { @scored - @allowed }

spec fn stats_of(lineups: Map<Lineup, LineupStats>, five: Lineup) -> LineupStats {
  lineups.get(five) else LineupStats {}
}

spec fn time_with(five: Lineup, side: Side, stints: [Stint]) -> Int {
  stints.sum(stint => if stint.lineups.of(side) == five { stint.tenths } else { 0 })
}

spec fn points_with(five: Lineup, side: Side, plays: [Play], scorers: Side) -> Int {
  plays.sum(play => if play.lineups.of(side) == five { worth(play, scorers) } else { 0 })
}

// In these three, each five has just what's credited to it, and together they have it all.
spec fn has_time_of(lineups: Map<Lineup, LineupStats>, stints: [Stint], side: Side) -> Bool {
  lineups.values().sum(stats => stats.tenths) == stints.sum(stint => stint.tenths)
    and every five: Lineup {
      stats_of(lineups, five).tenths == time_with(five, side, stints)
    }
}

spec fn has_points_of(lineups: Map<Lineup, LineupStats>, plays: [Play], side: Side) -> Bool {
  lineups.values().sum(stats => stats.scored) == score_of(plays, side)
    and lineups.values().sum(stats => stats.allowed) == score_of(plays, side.other())
    and every five: Lineup {
      stats_of(lineups, five).scored == points_with(five, side, plays, side)
        and stats_of(lineups, five).allowed == points_with(five, side, plays, side.other())
    }
}

spec fn has_possessions_of(
  lineups: Map<Lineup, LineupStats>,
  fives: [MapEntry<Possession, Lineup>],
  side: Side,
) -> Bool {
  lineups.values().sum(stats => stats.possessions) == fives.count(it => it.key.side == side)
    and lineups.values().sum(stats => stats.opponent_possessions)
      == fives.count(it => it.key.side != side)
    and every five: Lineup {
      stats_of(lineups, five).possessions
          == fives.count(it => it.value == five and it.key.side == side)
        and stats_of(lineups, five).opponent_possessions
          == fives.count(it => it.value == five and it.key.side != side)
    }
}

// For the points part. This counts only points, so the lineups are those that were credited with a
// play, in the order that they first were.
pub fn points_by_lineup(plays: [Play], side: Side) -> Map<Lineup, LineupStats> {
  claim has_points_of(result, plays, side)

  var lineups = Map<Lineup, LineupStats>()
  for at, play in plays {
    invariant has_points_of(lineups, plays[..at], side)

    add_play(edit lineups, play, side)
  }

  lineups
}

// For the box score. The lineups are those that were credited with time or a play, in the order
// that they first were. That order takes the game, which has the time in between the plays. The
// caller passes the list of plays that it already has, since `Game.plays` would copy them again.
pub fn by_lineup(game: Game, plays: [Play], side: Side) -> Map<Lineup, LineupStats> {
  proved require plays == plays_in(game.periods)
  claim every five, _ in result { is_drawn_from(five, game.rosters().of(side)) }
  claim has_points_of(result, plays, side)

  // No time is lost or counted twice.
  claim has_time_of(result, stints_in(game.periods), side)
  claim result.values().sum(stats => stats.tenths) == time_covered(game.periods)

  // Each possession counts for exactly one lineup.
  claim has_possessions_of(result, credited_fives(plays, side).entry_list(), side)
  claim every possession: Possession {
    credited_fives(plays, side).has(possession)
      == any play in plays { play.possession == possession }
  }

  var lineups = time_and_points(game, side)
  fives = credited_fives(plays, side).entry_list()
  for at, credited in fives {
    invariant every five, _ in lineups { is_drawn_from(five, game.rosters().of(side)) }
    invariant has_points_of(lineups, plays, side)
    invariant has_time_of(lineups, stints_in(game.periods), side)
    invariant has_possessions_of(lineups, fives[..at], side)

    more = if credited.key.side == side {
      LineupStats { possessions: 1 }
    } else {
      LineupStats { opponent_possessions: 1 }
    }

    add(edit lineups, credited.value, more)
  }

  lineups
}

fn time_and_points(game: Game, side: Side) -> Map<Lineup, LineupStats> {
  claim every five, _ in result { is_drawn_from(five, game.rosters().of(side)) }
  claim has_time_of(result, stints_in(game.periods), side)
  claim has_points_of(result, plays_in(game.periods), side)
  claim has_possessions_of(result, [], side)

  var lineups = Map<Lineup, LineupStats>()
  for index, period in game.periods {
    invariant every five, _ in lineups { is_drawn_from(five, game.rosters().of(side)) }
    invariant has_time_of(lineups, stints_in(game.periods[..index]), side)
    invariant has_points_of(lineups, plays_in(game.periods[..index]), side)
    invariant has_possessions_of(lineups, [], side)

    prove every stint in stints_among(period.entries) { stints_in(game.periods).has(stint) }
    prove every play in plays_among(period.entries) { plays_in(game.periods).has(play) }
    for at, entry in period.entries {
      invariant every five, _ in lineups { is_drawn_from(five, game.rosters().of(side)) }
      invariant has_time_of(
        lineups,
        stints_in(game.periods[..index]) + stints_among(period.entries[..at]),
        side,
      )
      invariant has_points_of(
        lineups,
        plays_in(game.periods[..index]) + plays_among(period.entries[..at]),
        side,
      )
      invariant has_possessions_of(lineups, [], side)

      prove if entry is :stint(stint) { stints_among(period.entries).has(stint) }
      prove if entry is :play(play) { plays_among(period.entries).has(play) }
      add_entry(edit lineups, entry, side)
    }
  }

  lineups
}

fn add_entry(edit lineups: Map<Lineup, LineupStats>, entry: Entry, side: Side) {
  claim every five: Lineup {
    was = stats_of(old lineups, five)
    now = stats_of(lineups, five)
    now.tenths == was.tenths + time_with(five, side, stints_among([entry]))
      and now.scored == was.scored + points_with(five, side, plays_among([entry]), side)
      and now.allowed == was.allowed + points_with(five, side, plays_among([entry]), side.other())
  }

  match entry {
    :stint(stint) => add(edit lineups, stint.lineups.of(side), LineupStats { tenths: stint.tenths })
    :play(play) => add_play(edit lineups, play, side)
    :clock(_) => {}
  }
}

fn add_play(edit lineups: Map<Lineup, LineupStats>, play: Play, side: Side) {
  // The five in between two substitutions in a row never played together.
  if play.event.is_lineup_change() { return }

  points: Int = if play.basket() is some(basket) { basket.points } else { 0 }
  more = if play.side == side {
    LineupStats { scored: points }
  } else {
    LineupStats { allowed: points }
  }

  add(edit lineups, play.lineups.of(side), more)
}

spec fn is_sum(total: LineupStats, a: LineupStats, b: LineupStats) -> Bool {
  total.tenths == a.tenths + b.tenths
    and total.possessions == a.possessions + b.possessions
    and total.opponent_possessions == a.opponent_possessions + b.opponent_possessions
    and total.scored == a.scored + b.scored
    and total.allowed == a.allowed + b.allowed
}

fn add(edit lineups: Map<Lineup, LineupStats>, five: Lineup, more: LineupStats) {
  spec was = (old lineups).values()
  claim lineups.values().sum(it => it.tenths) == was.sum(it => it.tenths) + more.tenths
  claim lineups.values().sum(it => it.possessions)
    == was.sum(it => it.possessions) + more.possessions
  claim lineups.values().sum(it => it.opponent_possessions)
    == was.sum(it => it.opponent_possessions) + more.opponent_possessions
  claim lineups.values().sum(it => it.scored) == was.sum(it => it.scored) + more.scored
  claim lineups.values().sum(it => it.allowed) == was.sum(it => it.allowed) + more.allowed
  claim is_sum(stats_of(lineups, five), stats_of(old lineups, five), more)
  claim every other: Lineup {
    other == five or lineups.get(other) == (old lineups).get(other)
  }

  edit stats = lineups.get_or_insert(five, LineupStats {})
  stats = stats.plus(more)
}

fn LineupStats.plus(self, more: LineupStats) -> LineupStats {
  LineupStats {
    tenths: @tenths + more.tenths,
    possessions: @possessions + more.possessions,
    opponent_possessions: @opponent_possessions + more.opponent_possessions,
    scored: @scored + more.scored,
    allowed: @allowed + more.allowed,
  }
}

spec fn closing_five(plays: [Play], side: Side, possession: Possession) -> Lineup? {
  last = try plays.last()
  if last.possession == possession and last.event is not :rebound(_) {
    return last.lineups.of(side)
  }

  closing_five(plays[..plays.size - 1], side, possession)
}

// A possession goes to the five credited with its last play other than a rebound.
fn credited_fives(plays: [Play], side: Side) -> Map<Possession, Lineup> {
  claim every possession: Possession {
    result.get(possession) == closing_five(plays, side, possession)
  }

  claim every possession: Possession {
    result.has(possession) == has_more_than_rebounds(plays, possession)
  }

  claim every _, five in result {
    any play in plays { play.lineups.of(side) == five }
  }

  var fives = Map<Possession, Lineup>()
  for play in plays {
    if play.possession is some(possession) and play.event is not :rebound(_) {
      fives[possession] = play.lineups.of(side)
    }
  }

  fives
}

pub fn sum_of(lineups: [LineupStats]) -> LineupStats {
  claim result.tenths == lineups.sum(it => it.tenths)
  claim result.possessions == lineups.sum(it => it.possessions)
  claim result.opponent_possessions == lineups.sum(it => it.opponent_possessions)
  claim result.scored == lineups.sum(it => it.scored)
  claim result.allowed == lineups.sum(it => it.allowed)

  var total = LineupStats {}
  for stats in lineups { total = total.plus(stats) }
  total
}

// The time and the margin of all the lineups that a player was in.
pub data OnCourt { tenths: Int = 0, margin: Int = 0 }

pub spec fn time_of_player(lineups: [MapEntry<Lineup, LineupStats>], jersey: Jersey) -> Int {
  lineups.sum(it => if it.key.jerseys.has(jersey) { it.value.tenths } else { 0 })
}

pub spec fn margin_of_player(lineups: [MapEntry<Lineup, LineupStats>], jersey: Jersey) -> Int {
  lineups.sum(it => if it.key.jerseys.has(jersey) { it.value.scored - it.value.allowed } else { 0 })
}

// Going down the roster finds each lineup's time and margin five times.
pub proof fn roster_has_each_lineup_five_times(
  lineups: [MapEntry<Lineup, LineupStats>],
  roster: Roster,
) {
  require every lineup in lineups { is_drawn_from(lineup.key, roster) }

  spec jerseys = roster.players.keys()
  claim jerseys.sum(jersey => time_of_player(lineups, jersey))
    == 5 * lineups.sum(it => it.value.tenths)
  claim jerseys.sum(jersey => margin_of_player(lineups, jersey))
    == 5 * lineups.sum(it => it.value.scored - it.value.allowed)

  if lineups.last() is some(last) {
    roster_has_each_lineup_five_times(lineups[..lineups.size - 1], roster)
    roster_has_each_once(last.key.jerseys, roster, last.value.tenths)
    roster_has_each_once(last.key.jerseys, roster, last.value.scored - last.value.allowed)
    prove every jersey in jerseys {
      margin_of_player(lineups, jersey)
        == margin_of_player(lineups[..lineups.size - 1], jersey)
          + if last.key.jerseys.has(jersey) { last.value.scored - last.value.allowed } else { 0 }
    }

    prove jerseys.sum(jersey => if last.key.jerseys.has(jersey) {
      last.value.scored - last.value.allowed
    } else {
      0
    }) == 5 * (last.value.scored - last.value.allowed)
  }
}

proof fn roster_has_each_once(players: [Jersey], roster: Roster, amount: Int) {
  require every jersey in players { roster.players.has(jersey) and players.count_of(jersey) == 1 }

  spec jerseys = roster.players.keys()
  claim jerseys.sum(jersey => if players.has(jersey) { amount } else { 0 }) == players.size * amount

  if players.last() is some(last) {
    roster_has_each_once(players[..players.size - 1], roster, amount)
    prove jerseys.sum(jersey => if jersey == last { amount } else { 0 }) == amount
  }
}

pub fn on_court(lineups: Map<Lineup, LineupStats>, jersey: Jersey) -> OnCourt {
  claim result.tenths == time_of_player(lineups.entry_list(), jersey)
  claim result.margin == margin_of_player(lineups.entry_list(), jersey)

  var total = OnCourt {}
  for five, stats in lineups {
    if five.has(jersey) {
      total.tenths += stats.tenths
      total.margin += stats.margin()
    }
  }

  total
}
