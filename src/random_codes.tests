// Types codes at random, most of which are refused, and checks both the games and the refusals.
import random
import ./game { Game }
import ./plays { Play }
import ./refusals { Refusal }
import ./samples { expect_round_trip, reason_for, sample_game }
import ./teams { Both }

// In these, N stands for a number and T for a team letter.
const code_shapes = """
  N+2 N+3aN Nm3 Nm2bN rN rT Nt NtsN t tsN jN jT N/N N/N T=23,11,4,30,N T=23,11,N,N,4 + m N+1 Nm1
  Nf NfN Nfx1 NfNx1 Nfx2 NfNx3 NfNx1+1 Nof NofN Nff NffN Nffx1 NffNx3 Ntf Ttfx0 Ttfx2
  &Nf &NfN &Nfx1 &NfNx2 &Nfx1+1 &Nff &Nffx1 &NffNx3 Nkf NkfN NkfNx1 +2 +3aN m3 m2bN T+2
  """

fn random_code(edit rng: random.Rng) -> Text {
  shapes = code_shapes.words().list()
  var code = ""
  for c in shapes[rng.below(shapes.size)].chars {
    if c == 'T' or (c == 'N' and rng.below(6) == 0) { code.add(["h", "v"][rng.below(2)]) }
    if c == 'N' {
      code.add(["23", "11", "1", "2", "3", "4", "5", "6", "7", "30"][rng.below(10)])
    } else if c != 'T' {
      code.push_char(c)
    }
  }

  code
}

// Each code that a refusal suggests has to give the play that it stands for.
fn expect_suggestions_work(game: Game, readings: Both<Play>) {
  for play in [readings.home, readings.visitors] {
    var corrected = copy game
    corrected.add(play.explicit_code())
    expect corrected.plays().last() == play
  }
}

// This keeps whichever random codes are accepted, so it reaches games that no simulation would.
test "any game that's accepted reads back the same from its explicit codes" (seed: u64) {
  var rng = random.new(seed), game = sample_game("")
  for _ in 0..300 {
    word = if rng.below(40) == 0 { "q{game.periods.size + 1}" } else { random_code(edit rng) }
    game.add(word) catch e {
      if e is Refusal(:fits_both(readings)) { expect_suggestions_work(game, readings) }
    }
  }

  expect game.plays().size >= 10
  expect_round_trip(game)
}

// Checks a refusal's advice as the analyst would, by typing it in place of the refused word.
fn expect_sound_advice(before: Str, word: Str, reason: Str) {
  (cause, with_ampersand) = reason.cut_text("; if it came with the score, write ")
  if reason_for("{before} &{word}") is none {
    expect with_ampersand == "&{word}"
  } else {
    expect with_ampersand is none
  }

  if cause.strip_prefix("it could be either team, so write ") is some(choice) {
    for offered in choice.trim_suffix(" for Owls").split_text(" for Hawks or ") {
      expect reason_for("{before} {offered}") is none
    }
  }
}

test "a refusal offers & just when that would do, and any code it offers is accepted" (seed: u64) {
  var rng = random.new(seed), before = "1+2"
  for _ in 0..100 {
    code = random_code(edit rng)
    word = if rng.below(4) == 0 { code.upper_ascii() } else { code }
    if reason_for("{before} {word}") is some(reason) {
      expect_sound_advice(before, word, reason)
    } else {
      before.add(" {word}")
    }
  }
}
