import ./teams { Lineup }

fn read_rosters(text: Str) -> Both<Roster> {
  var reader = RosterReader()
  for line in text.lines() { reader.add_line(line.words().list()) }
  reader.finish()
}

const five = "1\n2\n3\n4\n5\n"

test "either team may come first, and the first five listed start" {
  rosters = read_rosters("visitors Night  Owls\n{five}\nhome Hawks\n9 Ann  Lee\n00 Bo\n0\n{five}")
  expect rosters.visitors.name == "Night Owls"
  expect rosters.home.starters() == Lineup.of(["9", "00", "0", "1", "2"])
  expect rosters.home.player_label("9") == "Ann Lee #9"
  expect rosters.home.player_label("00") == "Bo #00"
  expect rosters.home.player_label("0") == "#0"
}

test "a name can't send commands to the terminal" {
  expect read_rosters("home A\u{1b}[2J\n{five}visitors B\n{five}").home.name == "A\u{fffd}[2J"
}

test "two teams can't have names that would print alike" {
  expect read_rosters("home A\n{five}visitors A") fails :repeated_name("A")
  expect read_rosters("visitors A  B\n{five}home A\tB ") fails :repeated_name("A B")
  expect read_rosters("home A\u{1}\n{five}visitors A\u{2}") fails :repeated_name("A\u{fffd}")
}

test "names that differ at all are two teams" {
  other = each("HAWKS", "Hawks 2", "Hawk")
  expect read_rosters("home Hawks\n{five}visitors {other}\n{five}").visitors.name == other
}

test "a team's name may have a digit, and a player's may not" {
  digit = each(0..=9)
  for name in ["{digit}", "{digit}ers", "An{digit}n", "Ann Lee {digit}"] {
    expect read_rosters("home {name}\n{five}visitors B\n{five}").home.name == name
    expect read_rosters("home A\n6 {name}") fails :digit_in_name
  }
}

test "a player's name may have any other numeral" {
  name = each("Lee III", "Lee Ⅲ", "Zoë²", "٣")
  expect read_rosters("home A\n6 {name}\n{five}visitors B\n{five}").home.players.get("6") == name
}

expect read_rosters("home A\n23m3") fails :unknown_line
expect read_rosters("home") fails :unnamed_team
expect read_rosters("4 Ann") fails :player_before_team
expect read_rosters("home A\nhome B") fails :repeated_team(:home)
expect read_rosters("home A\n4 Ann\n4 Bo") fails :repeated_number("4")
expect read_rosters("home A\n{five}") fails :missing_team(:visitors)
expect read_rosters("home A\n{five}visitors B\n1\n2\n3\n4") fails :too_few_players(:visitors)
