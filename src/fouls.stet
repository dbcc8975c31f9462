// The kinds of foul, and the free throws that they give.
import ./teams { Both, Jersey, Lineup, Side }

// A personal foul is by the defense, or by either team while the ball is loose.
pub table FoulKind | letters: Str {
  personal         | "f"
  offensive        | "of"
}

// `shots` is the most free throws that it can give. A one-and-one ends if the first one misses.
pub table Award | code: Str | shots: Int {
  nothing       | "0"       | 0
  one           | "1"       | 1
  two           | "2"       | 2
  three         | "3"       | 3
  one_and_one   | "1+1"     | 2
}

pub table can_award(kind: FoulKind, award: Award) -> Bool {
  :personal  | _        => true
  :offensive | :nothing => true
  _          | _        => false
}

pub data Foul { kind: FoulKind, by: Jersey, on: Jersey?, award: Award = :nothing }

// The free throws for one foul.
pub data Trip {
  side: Side,
  award: Award,
  shooter: Jersey?,       // none until a code names one
  lineups: Both<Lineup>,  // who was on court at the foul
  taken: Int = 0,
}

pub fn Trip.ends_with_next(self, is_made: Bool) -> Bool {
  @taken + 1 == @award.shots or (@award == :one_and_one and not is_made)
}
