// The words in a game file that give the time, and aren't plays.

const tenths_per_minute = 600
const minutes_limit = 1000

// The time that's left in a period, in tenths of a second.
pub type TimeLeft = Int where 0 <= it < minutes_limit * tenths_per_minute

// Writes a time as 7:05, or as 0:03.4 if it has any tenths.
pub fn clock_text(tenths: Int) -> Text {
  seconds = tenths / 10
  fraction = if tenths % 10 == 0 { "" } else { ".{tenths % 10}" }
  "{seconds / 60}:{(seconds % 60).zero_pad(2)}{fraction}"
}

pub type Mark = period(Int) | clock(TimeLeft)

pub type MarkError =
  | wrong_period(expected: Int)
  | bad_clock
  | too_many_minutes
  | clock_went_up(from: TimeLeft)

pub fn MarkError.message(self) -> Text {
  match self {
    :wrong_period(expected) => "the next period is q{expected}"
    :bad_clock => "write the clock as @7:05 or @0:03.4"
    :too_many_minutes => "the clock has to be under {minutes_limit} minutes"
    :clock_went_up(from) => "the clock was already down to {clock_text(from)} in this period"
  }
}

pub spec fn begins_like_a_mark(word: [u8]) -> Bool { word.first() is some('@' | 'q' | 'Q') }

// Returns none if the word isn't a mark.
pub fn parse(word: Str) -> Mark? {
  claim never panics
  claim if succeeds and result is not none { begins_like_a_mark(word) }

  if word.strip_prefix("@") is some(time) {
    return :clock(parse_time(time) else fail MarkError.bad_clock)
  }

  :period(try period_number(word))
}

pub fn period_number(word: Str) -> Int? {
  lowered = word.lower_ascii()
  whole_number(try lowered.strip_prefix("q"))
}

// Returns none if this isn't written as a time, and fails if it's too long a one.
fn parse_time(text: Str) -> TimeLeft? {
  (whole, fraction) = text.cut('.')
  (minute_digits, some(second_digits)) = whole.cut(':') else return none
  tenth_digits = fraction else "0"
  if second_digits.size != 2 or tenth_digits.size != 1 { return none }
  minutes = try whole_number(minute_digits)
  seconds = try whole_number(second_digits)
  tenths = try tenth_digits[0].to_digit(10)
  if seconds >= 60 { return none }
  if minutes >= minutes_limit { fail MarkError.too_many_minutes }
  minutes * tenths_per_minute + seconds * 10 + tenths
}

fn whole_number(digits: Str) -> Int? { Int.of(try digits.parse_digits(10)) }

expect parse("q1") == :period(1)
expect parse("Q12") == :period(12)
expect parse("q") is none
expect parse("q-1") is none
expect parse("@12:00") == :clock(7200)
expect parse("@0:03.4") == :clock(34)

test "a clock mark needs its minutes and two digits of seconds" {
  expect parse(
    each("@", "@7", "@7:5", "@7:60", "@:30", "@-1:00", "@7:05.", "@7:05.12")
  ) fails :bad_clock
}

test "a clock mark is under 1000 minutes" {
  expect parse(each("@999:59.9", "@0999:59.9")) == :clock(599_999)
  expect parse(each("@1000:00", "@1000:00.1", "@9223372036854775807:00")) fails :too_many_minutes
  expect parse("@9223372036854775808:00") fails :bad_clock
}

test "a time reads back as it's written" (time: TimeLeft) {
  expect parse("@{clock_text(time)}") == :clock(time)
}
