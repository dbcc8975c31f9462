// The words in a game file that give the time, and aren't plays.

pub type Mark = period(Int)

pub type MarkError = wrong_period(expected: Int)

pub fn MarkError.message(self) -> Text {
  match self {
    :wrong_period(expected) => "the next period is q{expected}"
  }
}

// Returns none if the word isn't a mark.
pub fn parse(word: Str) -> Mark? {
  lowered = word.lower_ascii()
  :period(try whole_number(try lowered.strip_prefix("q")))
}

fn whole_number(digits: Str) -> Int? { Int.of(try digits.parse_digits(10)) }

expect parse("q1") == :period(1)
expect parse("Q12") == :period(12)
expect parse("q") is none
expect parse("q-1") is none
