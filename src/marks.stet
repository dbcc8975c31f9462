// The words in a game file that give the time, and aren't plays.

// The time that's left in a period. The fields' order makes a longer time compare as greater.
pub data TimeLeft { minutes: Int, seconds: Int, tenths: Int }

TimeLeft is Ordered

pub fn TimeLeft.text(self) -> Text {
  fraction = if @tenths == 0 { "" } else { ".{@tenths}" }
  "{@minutes}:{@seconds.zero_pad(2)}{fraction}"
}

pub type Mark = period(Int) | clock(TimeLeft)

pub type MarkError = wrong_period(expected: Int) | bad_clock | clock_went_up(from: TimeLeft)

pub fn MarkError.message(self) -> Text {
  match self {
    :wrong_period(expected) => "the next period is q{expected}"
    :bad_clock => "write the clock as @7:05 or @0:03.4"
    :clock_went_up(from) => "the clock was already down to {from.text()} in this period"
  }
}

pub spec fn begins_like_a_mark(word: [u8]) -> Bool { word.first() is some('@' | 'q' | 'Q') }

// Returns none if the word isn't a mark.
pub fn parse(word: Str) -> Mark? {
  claim never panics
  claim if succeeds and result is not none { begins_like_a_mark(word) }

  if word.strip_prefix("@") is some(time) {
    return :clock(parse_time(time) else fail MarkError.bad_clock)
  }

  :period(try period_number(word))
}

pub fn period_number(word: Str) -> Int? {
  lowered = word.lower_ascii()
  whole_number(try lowered.strip_prefix("q"))
}

fn parse_time(text: Str) -> TimeLeft? {
  (whole, fraction) = text.cut('.')
  (minutes, some(seconds)) = whole.cut(':') else return none
  tenths = fraction else "0"
  if seconds.size != 2 or tenths.size != 1 { return none }
  time = TimeLeft {
    minutes: try whole_number(minutes),
    seconds: try whole_number(seconds),
    tenths: try whole_number(tenths),
  }

  if time.seconds < 60 { time } else { none }
}

fn whole_number(digits: Str) -> Int? { Int.of(try digits.parse_digits(10)) }

expect parse("q1") == :period(1)
expect parse("Q12") == :period(12)
expect parse("q") is none
expect parse("q-1") is none
expect parse("@12:00") == :clock(TimeLeft { minutes: 12, seconds: 0, tenths: 0 })
expect parse("@0:03.4") == :clock(TimeLeft { minutes: 0, seconds: 3, tenths: 4 })

test "a clock mark needs its minutes and two digits of seconds" {
  expect parse(
    each("@", "@7", "@7:5", "@7:60", "@:30", "@-1:00", "@7:05.", "@7:05.12")
  ) fails :bad_clock
}
