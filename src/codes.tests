test "the spec's three codes" {
  expect parse("23m3") == Code { side: none, action: :shot("23", 3, :missed(none)) }
  expect parse("r11") == Code { side: none, action: :rebound("11") }
  expect parse("11+2a4") == Code { side: none, action: :shot("11", 2, :made("4")) }
}

expect parse("00m2b0").action == :shot("00", 2, :missed("0"))
expect parse("4ts5").action == :turnover(Turnover { by: "4", steal: "5" })
expect parse("t").action == :turnover(Turnover { by: none, steal: none })
expect parse("rv") == Code { side: :visitors, action: :rebound(none) }
expect parse("jh5") == Code { side: :home, action: :jump_ball("5") }
expect parse("H11+2A4") == parse("h11+2a4")

test "a letter on any of a code's players gives the team that acted" {
  expect parse(each("h11+2a4", "11+2ah4", "h11+2ah4", "11m2bv4", "11tsv4")).side == :home
}

test "a code with a part missing or left over is refused" {
  expect parse(each("", "23", "23+2a", "23+2ah", "23m2a4", "23+2b4", "r11x", "é")) fails :unknown
}

test "a field goal with no number can't have a part missing or left over either" {
  for word in "+0 +4 m23 +02 +12 +21 +2a +2ah m2b m2a4 +2b4 +a4 +1a4 mb5".words() {
    expect parse(word) fails :unknown
  }

  expect parse(each("h+2av4", "hm2bh4")) fails :letters_disagree
}

test "a shot needs its value" {
  expect parse(each("23+", "23+4", "23m23")) fails :bad_shot_value
}

expect parse("h11+2av4") fails :letters_disagree
expect parse("h11m2bh4") fails :letters_disagree
expect parse("11+2a11") fails :same_player_twice

expect parse("3/4").action == :substitution(Substitution { entering: "3", leaving: "4" })
expect parse("3/3") fails :same_player_twice
expect parse("/3") fails :unknown
expect parse("v=5,4,3,2,1") == parse("v=1,2,3,4,5")
expect parse("v=1,2,3,4") fails :bad_lineup
expect parse("v=1,2,3,4,4") fails :bad_lineup
expect parse("v=1,2,3,4,h5") fails :letters_disagree

expect parse("5f").action == :foul(Foul { kind: :personal, by: "5", on: none })

expect parse("5ofh23")
  == Code { side: :visitors, action: :foul(Foul { kind: :offensive, by: "5", on: "23" }) }

expect parse("f5") fails :unknown

expect parse("5f23x2").action == :foul(Foul { kind: :personal, by: "5", on: "23", award: :two })

expect parse("5fx1+1").action
  == :foul(Foul { kind: :personal, by: "5", on: none, award: :one_and_one })

expect parse("5fx4") fails :bad_award
expect parse("5ofx2") fails :bad_award
expect parse("+").action == :free_throw(none, true)
expect parse("m1").action == :free_throw(none, false)
expect parse("23+1").action == :free_throw("23", true)

expect parse("5ff23").action == :foul(Foul { kind: :flagrant, by: "5", on: "23", award: :two })
expect parse("vtf").action == :foul(Foul { kind: :technical, by: none, on: none, award: :one })
expect parse("5tf23") fails :unknown
expect parse("5tfx1+1") fails :bad_award
expect parse("5ffx0") fails :bad_award
expect parse("kf23") fails :unknown

test "a take foul gives one free throw, and no other award" {
  expect parse("5kf23x{each("0", "2", "3", "1+1")}") fails :bad_award
}

test "& goes only in front of a personal or flagrant foul, whose awards it doesn't change" {
  for code in "5of 5kf 5kf23x1 5tf vtf 1+2 1m3 +2 m3 + 1m1 r1 1t jh 3/1 h=1,2,3,4,5".words() {
    expect parse("&{code}") fails :bad_ampersand
  }

  for word in "& &&5f &f v&5f 5&f 5f& &q2 &@1:00".words() { expect parse(word) fails :unknown }
  expect parse("&5ffx0") fails :bad_award
  expect parse("&5ffx1+1") fails :bad_award
}

// The claims about plays start from a Code, so the tests below check that a word becomes the right
// one. They spell each kind of code as README.md does, with and without each team letter.

// Numbers that could be taken for each other, or for a shot's value or a foul's award.
const own_numbers: List<Jersey> = ["0", "1", "23"]
const other_numbers: List<Jersey> = ["00", "2"]

// The letters in front of a code's first player, and of a teammate or an opponent after that.
data Letters { side: Side?, first: Text = "", teammate: Text = "", opponent: Text = "" }

const letterings: List<Letters> = [
  Letters { side: none },
  Letters { side: :home, first: "h" },
  Letters { side: :visitors, first: "v" },
  Letters { side: :home, teammate: "h", opponent: "v" },
  Letters { side: :visitors, first: "v", teammate: "v", opponent: "h" },
]

fn expect_code(word: Str, side: Side?, action: Action) {
  expect parse(word) == Code { side, action }
  expect parse(word.upper_ascii()) == Code { side, action }
}

test "a code with one player is read as it was typed" {
  by = each(own_numbers)
  (side, letter) = each((none, ""), (some(Side.home), "h"), (some(Side.visitors), "v"))
  expect_code("{letter}+", side, :free_throw(none, true))
  expect_code("{letter}m", side, :free_throw(none, false))
  for (player, written) in [(some(by), "{letter}{by}"), (none, "{letter}")] {
    for value in [ShotValue(2), 3] {
      expect_code("{written}+{value}", side, :shot(player, value, :made(none)))
      expect_code("{written}m{value}", side, :shot(player, value, :missed(none)))
    }

    expect_code("{written}+1", side, :free_throw(player, true))
    expect_code("{written}m1", side, :free_throw(player, false))
    expect_code("r{written}", side, :rebound(player))
    expect_code("j{written}", side, :jump_ball(player))
    expect_code("{written}t", side, :turnover(Turnover { by: player, steal: none }))
    for (ending, award) in [("", Award.one), ("x0", :nothing), ("x1", :one), ("x2", :two)] {
      technical = Foul { kind: :technical, by: player, on: none, award }
      expect_code("{written}tf{ending}", side, :foul(technical))
    }
  }
}

test "a code with two players is read as it was typed" {
  (by, other, letters) = (each(own_numbers), each(other_numbers), each(letterings))
  first = "{letters.first}{by}"
  (teammate, opponent) = ("{letters.teammate}{other}", "{letters.opponent}{other}")
  for (player, written) in [(some(by), "{first}"), (none, "{letters.first}")] {
    for value in [ShotValue(2), 3] {
      expect_code("{written}+{value}a{teammate}", letters.side, :shot(player, value, :made(other)))
      expect_code(
        "{written}m{value}b{opponent}",
        letters.side,
        :shot(player, value, :missed(other)),
      )
    }
  }

  expect_code("{first}ts{opponent}", letters.side, :turnover(Turnover { by, steal: other }))
  change = Substitution { entering: by, leaving: other }
  expect_code("{first}/{teammate}", letters.side, :substitution(change))
}

const foul_spellings: List<(Text, Text, FoulKind, Award)> = [
  ("f", "", :personal, :nothing),
  ("f", "x0", :personal, :nothing),
  ("f", "x1", :personal, :one),
  ("f", "x2", :personal, :two),
  ("f", "x3", :personal, :three),
  ("f", "x1+1", :personal, :one_and_one),
  ("kf", "", :take_foul, :one),
  ("kf", "x1", :take_foul, :one),
  ("of", "", :offensive, :nothing),
  ("ff", "", :flagrant, :two),
  ("ff", "x1", :flagrant, :one),
  ("ff", "x2", :flagrant, :two),
  ("ff", "x3", :flagrant, :three),
]

test "a foul is read as it was typed" {
  (by, on, letters) = (each(own_numbers), each(other_numbers), each(letterings))
  for (middle, ending, kind, award) in foul_spellings {
    word = "{letters.first}{by}{middle}{letters.opponent}{on}{ending}"
    expect_code(word, letters.side, :foul(Foul { kind, by, on, award }))
    expect_code("{by}{middle}{ending}", none, :foul(Foul { kind, by, on: none, award }))
    if kind is :personal | :flagrant {
      expect_code("&{word}", letters.side, :foul(Foul { kind, by, on, award, has_ampersand: true }))
    }
  }
}
