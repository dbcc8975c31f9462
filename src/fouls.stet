// The kinds of foul, and the free throws that they give.
import ./teams { Both, Jersey, Lineup, Side }

// A personal foul is by the defense, or by either team while the ball is loose. After a flagrant
// foul or a take foul, the fouled team shoots and then keeps the ball. A technical foul doesn't
// affect the ball.
//
// The parser tries the letters in this order, so "ff" has to come before "f".
pub table FoulKind | letters: Str | usual_award: Award {
  flagrant         | "ff"         | :two
  personal         | "f"          | :nothing
  take_foul        | "kf"         | :one
  offensive        | "of"         | :nothing
  technical        | "tf"         | :one
}

// `shots` is the most free throws that it can give. A one-and-one ends if the first one misses.
pub table Award | code: Str | shots: Int {
  nothing       | "0"       | 0
  one           | "1"       | 1
  two           | "2"       | 2
  three         | "3"       | 3
  one_and_one   | "1+1"     | 2
}

pub table can_award(kind: FoulKind, award: Award) -> Bool {
  :personal  | _                        => true
  :take_foul | :one                     => true
  :offensive | :nothing                 => true
  :flagrant  | :one or :two or :three   => true
  :technical | :nothing or :one or :two => true
  _          | _                        => false
}

pub fn FoulKind.can_come_with_score(self) -> Bool { self is :personal | :flagrant }

// Whether any player on court may take each free throw, even though the shooter is known.
pub fn FoulKind.lets_anyone_shoot(self) -> Bool { self is :take_foul | :technical }

pub data Foul {
  kind: FoulKind,
  by: Jersey?,  // none only for a technical foul on the bench or the coach
  on: Jersey?,
  award: Award = :nothing,
  has_ampersand: Bool = false,  // & says that it came with the score just made
}
  where can_award(kind, award)
    and (kind.can_come_with_score() or not has_ampersand)
    and (kind != :technical or on is none)

// The free throws for one foul.
pub data Trip {
  side: Side,
  kind: FoulKind,
  award: Award,
  shooter: Jersey?,       // none until a code names one
  lineups: Both<Lineup>,  // who was on court at the foul
  taken: Int = 0,
}

pub fn Trip.ends_with_next(self, is_made: Bool) -> Bool {
  @taken + 1 == @award.shots or (@award == :one_and_one and not is_made)
}
