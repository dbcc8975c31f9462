// The kinds of foul, and the free throws that they give.
import ./teams { Jersey }

// A personal foul is by the defense, or by either team while the ball is loose.
pub table FoulKind | letters: Str {
  personal         | "f"
  offensive        | "of"
}

pub data Foul { kind: FoulKind, by: Jersey, on: Jersey? }
