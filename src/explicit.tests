import ./game_file
import ./samples { expect_round_trip, sample_rosters }

const every_kind_of_code = """
  q1 @10:00 h=23,11,1,2,4 j1 23m3 rh11 11+2a4 @9:41 23fx1 3/1 m r5 23ts2 23f 3m2b5 rh t
  vtf 2+1 5of 5ff2 + m 6f23x1+1 + + @0:00.4 q2 q3 2tfx0 5+3
  """

test "each possession has a line, and each number has its team" {
  text = report(game_file.read(sample_rosters + every_kind_of_code))
  expect text.starts_with("home Hawks\n23 Okafor\n")
  expect text.cut_text("30 Klein\n\n").1 == """
    q1
    @10:00 h=1,11,2,23,4 jh1 h23m3 rh11 h11+2ah4 @9:41 v23fh11x1 h3/h1 h11m1 rv5  # possession 1, Hawks
    v23tsh2  # possession 2, Owls
    v23f h3m2bv5 rh ht  # possession 3, Hawks
    vtfx1 h2+1 v5of  # possession 4, Owls
    v5ffh2x2 h2+1 h2m1 v6fh23x1+1 h23+1 h23+1  # possession 5, Hawks
    @0:00.4

    q2

    q3
    h2tfx0 v5+3  # possession 6, Owls

    """
}

test "the explicit codes read back as the same game" {
  expect_round_trip(game_file.read(sample_rosters + every_kind_of_code))
}

// Changes one byte of a valid game, or cuts the game short there.
test "a damaged game is refused, or else reads back the same" (position: u16, new_byte: u8?) {
  var input = concat([sample_rosters, every_kind_of_code])
  index = Int(position) % input.size
  if new_byte is some(byte) { input[index] = byte } else { input.truncate(index) }
  damaged = game_file.read(input.utf8_lossy()) catch _ { return }
  expect_round_trip(damaged)
}
