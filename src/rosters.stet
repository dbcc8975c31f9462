// Reads the rosters at the top of a game file, one line at a time.
import printf
import ./teams { Both, Jersey, PlayerName, Roster, Side, is_jersey }

pub type RosterError =
  | unknown_line
  | unnamed_team
  | player_before_team
  | repeated_team(Side)
  | repeated_name(Text)
  | repeated_number(Jersey)
  | digit_in_name
  | missing_team(Side)
  | too_few_players(Side)

pub fn RosterError.message(self) -> Text {
  match self {
    :unknown_line =>
      "expected \"home NAME\", \"visitors NAME\", \"NUMBER NAME\", or q1 to start play"
    :unnamed_team => "the team needs a name"
    :player_before_team => "put \"home NAME\" or \"visitors NAME\" above the players"
    :repeated_team(side) => "there's already a \"{side.name}\" roster"
    :repeated_name(name) => "both teams have the same name, \"{name}\""
    :repeated_number(jersey) => "this team already has a number {jersey}"
    :digit_in_name =>
      "a player's name can't have a digit, so start a new line for the next player or for q1"
    :missing_team(side) => "there's no \"{side.name}\" roster"
    :too_few_players(side) => "the \"{side.name}\" roster has fewer than five players"
  }
}

pub type RosterReader { rosters: Both<Roster?>, current: Side? }

pub fn RosterReader.new() -> RosterReader {
  RosterReader { rosters: Both { home: none, visitors: none }, current: none }
}

pub fn RosterReader.add_line(edit self, words: [Str]) {
  first = words.first() else return
  name = printf.replace_control_chars(words[1..].join(" "))
  if Side.from_name(first.lower_ascii()) is some(side) {
    @add_team(side, name)
  } else if is_jersey(first) {
    @add_player(first, name)
  } else {
    fail RosterError.unknown_line
  }
}

fn RosterReader.add_team(edit self, side: Side, name: Str) {
  if name.is_empty() { fail RosterError.unnamed_team }
  if @rosters.of(side) is not none { fail RosterError.repeated_team(side) }
  if @rosters.of(side.other())?.name == name { fail RosterError.repeated_name(name) }
  @rosters.of(side) = Roster { name }
  @current = side
}

fn RosterReader.add_player(edit self, jersey: Jersey, name: Str) {
  side = @current else fail RosterError.player_before_team
  edit roster = @rosters.of(side) else panic("the current team has a roster")
  if roster.players.has(jersey) { fail RosterError.repeated_number(jersey) }
  roster.players[jersey] = PlayerName.of(name) else fail RosterError.digit_in_name
}

pub fn RosterReader.finish(self) -> Both<Roster> {
  Both { home: @complete_roster(:home), visitors: @complete_roster(:visitors) }
}

fn RosterReader.complete_roster(self, side: Side) -> Roster {
  roster = @rosters.of(side) else fail RosterError.missing_team(side)
  if roster.starters() is none { fail RosterError.too_few_players(side) }
  roster
}
