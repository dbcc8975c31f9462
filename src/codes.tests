test "the spec's three codes" {
  expect parse("23m3")
    == Code { side: none, action: :shot(Shot { shooter: "23", value: 3, outcome: :missed(none) }) }
  expect parse("r11") == Code { side: none, action: :rebound("11") }
  expect parse("11+2a4")
    == Code { side: none, action: :shot(Shot { shooter: "11", value: 2, outcome: :made("4") }) }
}

expect parse("00m2b0").action == :shot(Shot { shooter: "00", value: 2, outcome: :missed("0") })
expect parse("4ts5").action == :turnover(Turnover { by: "4", steal: "5" })
expect parse("t").action == :turnover(Turnover { by: none, steal: none })
expect parse("rv") == Code { side: :visitors, action: :rebound(none) }
expect parse("jh5") == Code { side: :home, action: :jump_ball("5") }
expect parse("H11+2A4") == parse("h11+2a4")

test "a letter on any of a code's players gives the team that acted" {
  expect parse(each("h11+2a4", "11+2ah4", "h11+2ah4", "11m2bv4", "11tsv4")).side == :home
}

test "a code with a part missing or left over is refused" {
  expect parse(
    each("", "23", "+2", "23+2a", "23+2ah", "23m2a4", "23+2b4", "r11x", "é")
  ) fails :unknown
}

test "a shot needs its value" {
  expect parse(each("23+", "23+4", "23m23")) fails :bad_shot_value
}

expect parse("h11+2av4") fails :letters_disagree
expect parse("h11m2bh4") fails :letters_disagree
expect parse("11+2a11") fails :same_player_twice

expect parse("3/4").action == :substitution(Substitution { entering: "3", leaving: "4" })
expect parse("3/3") fails :same_player_twice
expect parse("/3") fails :unknown
expect parse("v=5,4,3,2,1") == parse("v=1,2,3,4,5")
expect parse("v=1,2,3,4") fails :bad_lineup
expect parse("v=1,2,3,4,4") fails :bad_lineup
expect parse("v=1,2,3,4,h5") fails :letters_disagree

expect parse("5f").action == :foul(Foul { kind: :personal, by: "5", on: none })

expect parse("5ofh23")
  == Code { side: :visitors, action: :foul(Foul { kind: :offensive, by: "5", on: "23" }) }

expect parse("f5") fails :unknown

expect parse("5f23x2").action == :foul(Foul { kind: :personal, by: "5", on: "23", award: :two })

expect parse("5fx1+1").action
  == :foul(Foul { kind: :personal, by: "5", on: none, award: :one_and_one })

expect parse("5fx4") fails :bad_award
expect parse("5ofx2") fails :bad_award
expect parse("+").action == :free_throw(none, true)
expect parse("m1").action == :free_throw(none, false)
expect parse("23+1").action == :free_throw("23", true)

expect parse("5ff23").action == :foul(Foul { kind: :flagrant, by: "5", on: "23", award: :two })
expect parse("vtf").action == :foul(Foul { kind: :technical, by: none, on: none, award: :one })
expect parse("5tf23") fails :unknown
expect parse("5tfx1+1") fails :bad_award
expect parse("5ffx0") fails :bad_award
