// What the command prints with --only codes.
import server/scenarios
import ../main { expect_account }
import ../samples { two_fives, two_twelves }

test "the explicit codes keep an &, except with x1" with scenarios {
  expected = two_fives + """
    q1
    jh32 h11+2 &v7ffh11x2 h11+1 h11m1 h4+3 &v10fh4 h4m2 rv7  # possession 1, Hawks
    v7+2 h5fv7x1 v7+1  # possession 2, Owls
    h11+2  # possession 3, Hawks
    h5fv23x2 v23+1 v23+1  # possession 4, Owls

    """
  codes = "j32 11+2 &7ff11 + m 4+3 &10f4 4m2 r7 7+2 &5fx1 + 11+2 5f23x2 + +"
  expect_account("{two_fives}q1 {codes}\n", expected, options: "--only codes")
}

test "anyone may shoot for a take foul or a technical one" with scenarios {
  expected = two_fives + """
    q1
    jh32 v7kfh4x1 h11+1 vtfx2 h11+1 h4m1 htfx2 v7+1 v7+1 h4+2  # possession 1, Hawks
    h4kfx1 v10+1 v10+3  # possession 2, Owls

    """
  codes = "j32 7kf4 11+1 vtfx2 11+1 4m1 htfx2 7+1 + 4+2 4kf 10+1 10+3"
  expect_account("{two_fives}q1 {codes}\n", expected, options: "--only codes")
}

test "the explicit codes name the shooter of a field goal with no number" with scenarios {
  expected = two_fives + """
    q1
    jh32 h32m3 rv5  # possession 1, Hawks
    v5m2bh5 rh23  # possession 2, Owls
    h23+2ah4  # possession 3, Hawks
    v10tsh5  # possession 4, Owls
    h5+3ah11  # possession 5, Hawks

    """
  codes = "j32 m3 rv5 m2b5 rh23 h+2a4 10ts5 +3a11"
  expect_account("{two_fives}q1 {codes}\n", expected, options: "--only codes")
}

test "comments, a team's digits and the codes that refusals offer are accepted" with scenarios {
  rosters = two_twelves.replace("Hawks", "76ers")
  commented = rosters.replace("Okafor", "Okafor # 2 fouls on #23").replace("Kim", "Kim #late")
  codes = "j32 12/7 htfx1 23+1 v12tfx1 23m1 10tfx0 4m2 r12 +2 4m2 r11 h12/11 11/12 +2 &10f11x2 + +"
  expected = rosters + """
    q1
    jh32 v12/v7 htfx1 v23+1 v12tfx1 h23m1 v10tfx0 h4m2 rv12  # possession 1, 76ers
    v12+2  # possession 2, Owls
    h4m2 rh11 h12/h11 h11/h12 h11+2 &v10fh11x2 h11+1 h11+1  # possession 3, 76ers

    """
  expect_account("{commented}q1 {codes}\n", expected, options: "--only codes")
}
