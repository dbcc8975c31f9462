// Reads one of the analyst's codes, knowing nothing about the state of the game.
import scan
import ./fouls { Award, Foul, FoulKind, can_award }
import ./marks { begins_like_a_mark }
import ./teams { Jersey, Lineup, Side }

pub type ShotValue = Int where 2 <= it <= 3
pub type Outcome = made(assist: Jersey?) | missed(block: Jersey?)
pub data Turnover { by: Jersey?, steal: Jersey? }
pub data Substitution { entering: Jersey, leaving: Jersey }

// What one team did. A shooter who's left out is inferred. Wherever else the player who did it is
// optional, none means the team as a whole.
pub type Action =
  | shot(shooter: Jersey?, value: ShotValue, outcome: Outcome)
  | free_throw(shooter: Jersey?, is_made: Bool)
  | rebound(Jersey?)
  | turnover(Turnover)
  | foul(Foul)
  | jump_ball(Jersey?)
  | substitution(Substitution)
  | new_lineup(Lineup)

// `side` is the team that acted, if a team letter anywhere in the code gives that away.
pub data Code { side: Side?, action: Action }

pub table CodeError | message: Str {
  unknown           | "this isn't a code"
  bad_shot_value    | "a shot is worth 1, 2 or 3"
  bad_award         | "this kind of foul can't give that many free throws"
  bad_ampersand     | "& only goes in front of a personal or flagrant foul"
  letters_disagree  | "its team letters contradict each other"
  same_player_twice | "it needs two different players"
  bad_lineup        | "a lineup is five different numbers"
}

pub fn parse(word: Str) -> Code {
  claim never panics
  claim terminates

  // A mark is never taken for a play.
  claim if begins_like_a_mark(word) { fails }

  // Nor is a field goal with no number taken for a free throw.
  claim if succeeds and begins_like_an_unnamed_shot(word) { result.action is :shot(none, _, _) }

  lowered = word.lower_ascii()
  var reader = Reader { scanner: scan.new(lowered), side: none }
  has_ampersand = reader.scanner.eat("&")
  action = reader.action()
  if not reader.scanner.is_at_end() { fail CodeError.unknown }
  Code { side: reader.side, action: if has_ampersand { with_ampersand(action) } else { action } }
}

spec fn begins_like_an_unnamed_shot(word: [u8]) -> Bool {
  word is ['+' | 'm' | 'M', '2' | '3', ..] | ['h' | 'H' | 'v' | 'V', '+' | 'm' | 'M', '2' | '3', ..]
}

fn with_ampersand(action: Action) -> Action {
  :foul(foul) = action else fail CodeError.bad_ampersand
  if not foul.kind.can_come_with_score() { fail CodeError.bad_ampersand }
  :foul(Foul { ..foul, has_ampersand: true })
}

const digits = ascii_set("0123456789")
const award_characters = ascii_set("0123456789+")

// How a player in a code stands to the team that acted.
type Role = own | opposing

type Reader { scanner: scan.Scanner, side: Side? }

fn Reader.action(edit self) -> Action {
  claim if begins_like_a_mark(old @scanner.rest) { fails }

  if @scanner.eat("r") { return :rebound(@optional_player(:own)) }
  if @scanner.eat("j") { return :jump_ball(@optional_player(:own)) }

  actor = @optional_player(:own)
  if @scanner.eat("+") { return @shot(actor, is_made: true) }
  if @scanner.eat("m") { return @shot(actor, is_made: false) }
  if @scanner.eat("/") { return @substitution(actor) }
  if actor is none and @scanner.eat("=") { return @new_lineup() }
  for kind in FoulKind.all {
    invariant if begins_like_a_mark(old @scanner.rest) { @scanner.rest == old @scanner.rest }

    if @scanner.eat(kind.letters) { return @foul(actor, kind) }
  }

  if @scanner.eat("t") {
    return :turnover(Turnover { by: actor, steal: @player_after("s", :opposing) })
  }

  fail CodeError.unknown
}

fn Reader.shot(edit self, actor: Jersey?, is_made: Bool) -> Action {
  number = @scanner.eat_while(digits)
  if number == "1" or (number.is_empty() and actor is none) { return :free_throw(actor, is_made) }

  value: ShotValue = match number {
    "2" => 2
    "3" => 3
    _ if actor is none => fail CodeError.unknown
    else => fail CodeError.bad_shot_value
  }

  if not is_made {
    return :shot(actor, value, :missed(@player_after("b", :opposing)))
  }

  assist = @player_after("a", :own)
  if assist is not none and assist == actor { fail CodeError.same_player_twice }
  :shot(actor, value, :made(assist))
}

fn Reader.foul(edit self, actor: Jersey?, kind: FoulKind) -> Action {
  if actor is none and kind != :technical { fail CodeError.unknown }
  on = if kind == :technical { none } else { @optional_player(:opposing) }
  award = if @scanner.eat("x") { @award() } else { kind.usual_award }
  if not can_award(kind, award) { fail CodeError.bad_award }
  :foul(Foul { kind, by: actor, on, award })
}

fn Reader.award(edit self) -> Award {
  code = @scanner.eat_while(award_characters)
  Award.all.first_where(award => award.code == code) else fail CodeError.bad_award
}

fn Reader.substitution(edit self, actor: Jersey?) -> Action {
  entering = actor else fail CodeError.unknown
  leaving = @player(:own)
  if entering == leaving { fail CodeError.same_player_twice }
  :substitution(Substitution { entering, leaving })
}

fn Reader.new_lineup(edit self) -> Action {
  var jerseys: List<Jersey> = [@player(:own)]
  while @scanner.eat(",") { jerseys.push(@player(:own)) }
  :new_lineup(Lineup.of(jerseys) else fail CodeError.bad_lineup)
}

// Reads a team letter and a number, either of which may be left out.
fn Reader.optional_player(edit self, role: Role) -> Jersey? {
  claim if begins_like_a_mark(old @scanner.rest) { @scanner.rest == old @scanner.rest }

  if @team_letter() is some(named) {
    acting = if role == :own { named } else { named.other() }
    if @side == acting.other() { fail CodeError.letters_disagree }
    @side = acting
  }

  number = @scanner.eat_while(digits)
  if number.is_empty() { none } else { number }
}

fn Reader.player(edit self, role: Role) -> Jersey {
  @optional_player(role) else fail CodeError.unknown
}

fn Reader.player_after(edit self, marker: Str, role: Role) -> Jersey? {
  if @scanner.eat(marker) { @player(role) } else { none }
}

fn Reader.team_letter(edit self) -> Side? {
  claim if begins_like_a_mark(old @scanner.rest) { @scanner.rest == old @scanner.rest }

  for side in Side.all {
    if @scanner.eat(side.letter) { return side }
  }

  none
}
