// What the command prints with --only points.
import server/scenarios
import ../main { expect_account }
import ../samples { two_fives, two_twelves }

test "the points part lists the fives that played, in the order that they did" with scenarios {
  expected = """
    Hawks: 6 points in 3 possessions

    Player      Points
    Okafor #23       0
    Reyes #11        4
    Diaz #4          0
    Lin #5           0
    Novak #32        0
    Shaw #12         2
    Total            6

    Lineup         Scored  Allowed  +/-
    23 11 5 32 12       2        0   +2
    23 11 4 5 32        2        3   -1
    23 4 5 32 12        2        0   +2
    Total               6        3   +3

    Owls: 3 points in 2 possessions

    Player     Points
    Berg #23        0
    Cole #5         0
    Tanaka #7       3
    Moss #10        0
    Petit #44       0
    Kim #8          0
    Weber #12       0
    Total           3

    Lineup        Scored  Allowed  +/-
    23 5 7 10 44       3        2   +1
    23 5 44 8 12       0        4   -4
    Total              3        6   -3

    """
  codes = "@10:00 @9:00 12/4 j32 11+2 @8:00 4/12 7+3 8/7 12/10 44f11x2 + 12/32 + 32/12 8m2 r4 @8:00 12/11 12+2 @5:00"
  expect_account("{two_twelves}q1 {codes}\n", expected, options: "--only points")
}

test "a one-and-one that comes with a basket counts for the five at the foul" with scenarios {
  expected = """
    Hawks: 3 points in 1 possession

    Player      Points
    Okafor #23       1
    Reyes #11        2
    Diaz #4          0
    Lin #5           0
    Novak #32        0
    Shaw #12         0
    Total            3

    Lineup         Scored  Allowed  +/-
    23 11 4 5 32        3        0   +3
    23 11 5 32 12       0        3   -3
    Total               3        3    0

    Owls: 3 points in 1 possession

    Player     Points
    Berg #23        0
    Cole #5         0
    Tanaka #7       3
    Moss #10        0
    Petit #44       0
    Kim #8          0
    Total           3

    Lineup        Scored  Allowed  +/-
    23 5 7 10 44       3        3    0
    Total              3        3    0

    """
  codes = "j32 11+2 &5fx1+1 12/4 23+1 m r7 7+3"
  expect_account("{two_fives}q1 {codes}\n", expected, options: "--only points")
}
