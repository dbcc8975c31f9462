// The two teams, their rosters, and the five players that each has on court.

pub table Side | letter: Str {
  home         | "h"
  visitors     | "v"
}

pub fn Side.other(self) -> Side {
  claim result != self

  match self {
    :home => :visitors
    :visitors => :home
  }
}

// One value for each team.
pub data Both<T> { home: T, visitors: T }

pub fn Both.of(self, side: Side) -> edit T {
  match side {
    :home => @home
    :visitors => @visitors
  }
}

// Most other claims find a team's value by `of`, so they would all share a slip in it.
pub proof fn each_side_has_its_own(both: Both<Int>) {
  claim both.of(:home) == both.home and both.of(:visitors) == both.visitors
}

// A jersey number is kept as its digits, because 0 and 00 are different players.
pub type Jersey = Text

pub data Player { side: Side, jersey: Jersey }

pub fn is_jersey(text: Str) -> Bool { not text.is_empty() and text.bytes.all(c => c.is_digit()) }

// The numbers are sorted, so that the same five are equal in whatever order they came on.
pub type Lineup { pub readonly jerseys: List<Jersey> }
  claim @jerseys.size == 5
  claim every jersey in @jerseys { @jerseys.count(other => other == jersey) == 1 }
  claim @jerseys.is_sorted()

// So one five's points are never split between two lineups.
pub proof fn same_five_are_equal(a: Lineup, b: Lineup) {
  require every jersey: Jersey { a.jerseys.has(jersey) == b.jerseys.has(jersey) }

  claim a == b

  same_members_sorted(a.jerseys, b.jerseys, (x, y) => x < y)
}

// Returns none unless these are five different numbers.
pub fn Lineup.of(jerseys: [Jersey]) -> Lineup? {
  claim (result is not none)
    == (jerseys.size == 5 and every jersey in jerseys { jerseys.count_of(jersey) == 1 })
  claim if result is some(lineup) { is_permutation(lineup.jerseys, jerseys) }

  sorted = jerseys.sorted()
  if sorted.size != 5 or sorted.any(jersey => sorted.count(other => other == jersey) > 1) {
    return none
  }

  Lineup { jerseys: sorted }
}

pub fn Lineup.has(self, jersey: Jersey) -> Bool { @jerseys.has(jersey) }

// Returns none unless `leaving` is on court and `entering` isn't.
pub fn Lineup.substituted(self, entering: Jersey, leaving: Jersey) -> Lineup? {
  claim (result is not none) == (@jerseys.has(leaving) and not @jerseys.has(entering))
  claim if result is some(five) {
    every jersey: Jersey {
      five.jerseys.has(jersey)
        == (jersey == entering or (@jerseys.has(jersey) and jersey != leaving))
    }
  }

  if @has(entering) { return none }
  staying = @jerseys.filter(jersey => jersey != leaving)
  prove staying.size == 5 - @jerseys.count(other => other == leaving)
  prove every jersey in staying { staying.count_of(jersey) == 1 }
  Lineup.of(staying + [entering])
}

// Every player's line has a digit, and so does q1, so a name can't have run on into either.
pub type PlayerName = Text where it.bytes.all(c => not c.is_digit())

// `players` gives each number's name, which may be empty, in the order that they were listed.
pub data Roster { name: Text, players: Map<Jersey, PlayerName> = Map() }

pub spec fn is_drawn_from(lineup: Lineup, roster: Roster) -> Bool {
  every jersey in lineup.jerseys { roster.players.has(jersey) }
}

pub spec fn are_drawn_from(lineups: Both<Lineup>, rosters: Both<Roster>) -> Bool {
  is_drawn_from(lineups.home, rosters.home) and is_drawn_from(lineups.visitors, rosters.visitors)
}

// Returns the first five players listed, or none if there are fewer.
pub fn Roster.starters(self) -> Lineup? { Lineup.of(@players.keys().first_items(5)) }

pub fn Roster.in_listed_order(self, lineup: Lineup) -> List<Jersey> {
  @players.keys().filter(jersey => lineup.has(jersey))
}

pub fn Roster.player_label(self, jersey: Jersey) -> Text {
  name = @players.get(jersey) else panic("a play only names players on the roster")
  if name.is_empty() { "#{jersey}" } else { "{name} #{jersey}" }
}

expect Lineup.of(["1", "2", "3", "0", "00"]) == Lineup.of(["00", "3", "2", "1", "0"])
expect Lineup.of(["1", "2", "3", "0", "00"]) is not none
expect Lineup.of(["1", "2", "3", "4", "1"]) is none
expect Lineup.of(["1", "2", "3", "4"]) is none
expect Lineup.of(["1", "2", "3", "4", "5", "6"]) is none
