// What the command prints with --only box.
import server/scenarios
import ../main { expect_account }
import ../samples { two_fives, two_twelves }

// ---- Counts and ratings ----

test "the box score has each player's counts and each lineup's ratings" with scenarios {
  expected = """
    Hawks: 5 points in 3 possessions

    Player        Min  Pts   FG   3P   FT  OR  DR  Ast  Stl  Blk  TO  PF  TF  +/-
    Okafor #23   2:15    0  0-1  0-1  0-0   0   0    1    0    0   0   0   0    0
    Reyes #11    2:15    2  1-1  0-0  0-0   1   0    0    0    0   0   0   0    0
    Diaz #4      2:15    0  0-1  0-0  0-0   0   0    1    0    0   0   0   0    0
    Lin #5       2:15    0  0-0  0-0  0-0   0   1    0    0    0   1   0   0    0
    Novak #32    1:30    0  0-0  0-0  0-0   0   0    0    0    0   0   1   0   -3
    Shaw #12     0:45    3  1-1  1-1  0-0   0   1    0    0    0   0   0   0   +3
    Team            -    -    -    -    -   1   0    -    -    -   0   -   0    -
    Total       11:15    5  2-4  1-2  0-0   2   2    2    0    0   1   1   0    0

    Lineup         Min  Off  Def  Scored  Allowed   ORtg   DRtg     Net
    23 11 4 5 32  1:30    2    2       2        5  100.0  250.0  -150.0
    23 11 4 5 12  0:45    1    1       3        0  300.0    0.0  +300.0
    Total         2:15    3    3       5        5  166.7  166.7     0.0

    Owls: 5 points in 3 possessions

    Player       Min  Pts   FG   3P   FT  OR  DR  Ast  Stl  Blk  TO  PF  TF  +/-
    Berg #23    2:15    3  1-1  1-1  0-0   0   0    0    0    0   0   0   0    0
    Cole #5     2:15    0  0-0  0-0  0-0   0   0    0    0    0   0   0   0    0
    Tanaka #7   2:15    0  0-1  0-0  0-0   0   0    1    0    0   0   0   0    0
    Moss #10    2:15    2  1-1  0-0  0-1   0   0    0    1    0   0   0   0    0
    Petit #44   2:15    0  0-0  0-0  0-0   0   0    0    0    1   0   0   0    0
    Kim #8      0:00    0  0-0  0-0  0-0   0   0    0    0    0   0   0   0    0
    Team           -    -    -    -    -   0   0    -    -    -   0   -   0    -
    Total      11:15    5  2-3  1-1  0-1   0   0    1    1    1   0   0   0    0

    Lineup         Min  Off  Def  Scored  Allowed   ORtg   DRtg  Net
    23 5 7 10 44  2:15    3    3       5        5  166.7  166.7  0.0
    Total         2:15    3    3       5        5  166.7  166.7  0.0

    """
  codes = "@10:00 j32 23m3 r11 11+2a4 23+3a7 5ts10 10+2 32fx1 m rh5 4m2b44 rh @8:30 12/32 12+3a23 7m2 r12 @7:45"
  expect_account("{two_fives}q1 {codes}\n", expected, options: "--only box")
}

test "the box score counts every kind of foul and free throw" with scenarios {
  expected = """
    Hawks: 6 points in 3 possessions

    Player       Min  Pts   FG   3P   FT  OR  DR  Ast  Stl  Blk  TO  PF  TF  +/-
    Okafor #23  0:00    0  0-0  0-0  0-0   0   0    0    0    0   1   1   0   +5
    Reyes #11   0:00    4  1-1  0-0  2-3   0   0    0    0    0   0   0   0   +5
    Diaz #4     0:00    2  0-2  0-1  2-3   0   0    0    1    0   0   1   0   +5
    Lin #5      0:00    0  0-0  0-0  0-0   0   0    0    0    0   0   0   0   +5
    Novak #32   0:00    0  0-0  0-0  0-0   0   0    0    0    0   0   0   1   +5
    Shaw #12    0:00    0  0-0  0-0  0-0   0   0    0    0    0   0   0   0    0
    Team           -    -    -    -    -   0   0    -    -    -   0   -   0    -
    Total       0:00    6  1-3  0-1  4-6   0   0    0    1    0   1   2   1   +5

    Lineup         Min  Off  Def  Scored  Allowed   ORtg  DRtg     Net
    23 11 4 5 32  0:00    3    2       6        1  200.0  50.0  +150.0
    Total         0:00    3    2       6        1  200.0  50.0  +150.0

    Owls: 1 point in 2 possessions

    Player      Min  Pts   FG   3P   FT  OR  DR  Ast  Stl  Blk  TO  PF  TF  +/-
    Berg #23   0:00    0  0-0  0-0  0-0   0   0    0    0    0   0   0   0   -5
    Cole #5    0:00    0  0-0  0-0  0-0   0   0    0    0    0   0   0   0   -5
    Tanaka #7  0:00    0  0-0  0-0  0-1   0   0    0    0    0   0   1   0   -5
    Moss #10   0:00    0  0-0  0-0  0-0   0   0    0    0    0   0   1   0   -5
    Petit #44  0:00    1  0-0  0-0  1-1   0   0    0    0    0   0   0   0   -5
    Kim #8     0:00    0  0-0  0-0  0-0   0   0    0    0    0   0   0   0    0
    Team          -    -    -    -    -   0   1    -    -    -   2   -   1    -
    Total      0:00    1  0-0  0-0  1-2   0   1    0    0    0   2   2   1   -5

    Lineup         Min  Off  Def  Scored  Allowed  ORtg   DRtg     Net
    23 5 7 10 44  0:00    2    3       1        6  50.0  200.0  -150.0
    Total         0:00    2    3       1        6  50.0  200.0  -150.0

    """
  codes = "j32 23of7 t 11+2 &7ff11 + m 4m3 rv 4kf10 44+1 vtfx2 11+1 4m1 32tf 7m1 ts4 4m2 10f4x2 + +"
  expect_account("{two_fives}q1 {codes}\n", expected, options: "--only box")
}

test "a rating's half is rounded up" with scenarios {
  expected = """
    Hawks: 1 point in 16 possessions

    Player       Min  Pts   FG   3P   FT  OR  DR  Ast  Stl  Blk  TO  PF  TF  +/-
    Okafor #23  0:00    0  0-0  0-0  0-0   0   0    0    0    0   0   0   0   -1
    Reyes #11   0:00    1  0-0  0-0  1-2   0   0    0    0    0   0   0   0   -1
    Diaz #4     0:00    0  0-0  0-0  0-0   0   0    0    0    0   0   0   0   -1
    Lin #5      0:00    0  0-0  0-0  0-0   0   0    0    0    0   0   0   0   -1
    Novak #32   0:00    0  0-0  0-0  0-0   0   0    0    0    0   0   0   0   -1
    Shaw #12    0:00    0  0-0  0-0  0-0   0   0    0    0    0   0   0   0    0
    Team           -    -    -    -    -   0   0    -    -    -  15   -   0    -
    Total       0:00    1  0-0  0-0  1-2   0   0    0    0    0  15   0   0   -1

    Lineup         Min  Off  Def  Scored  Allowed  ORtg  DRtg   Net
    23 11 4 5 32  0:00   16   15       1        2   6.3  13.3  -7.0
    Total         0:00   16   15       1        2   6.3  13.3  -7.0

    Owls: 2 points in 15 possessions

    Player      Min  Pts   FG   3P   FT  OR  DR  Ast  Stl  Blk  TO  PF  TF  +/-
    Berg #23   0:00    0  0-0  0-0  0-0   0   0    0    0    0   0   0   0   +1
    Cole #5    0:00    0  0-0  0-0  0-0   0   0    0    0    0   0   0   0   +1
    Tanaka #7  0:00    2  1-1  0-0  0-0   0   0    0    0    0   0   1   0   +1
    Moss #10   0:00    0  0-0  0-0  0-0   0   0    0    0    0   0   0   0   +1
    Petit #44  0:00    0  0-0  0-0  0-0   0   0    0    0    0   0   0   0   +1
    Kim #8     0:00    0  0-0  0-0  0-0   0   0    0    0    0   0   0   0    0
    Team          -    -    -    -    -   0   0    -    -    -  14   -   0    -
    Total      0:00    2  1-1  0-0  0-0   0   0    0    0    0  14   1   0   +1

    Lineup         Min  Off  Def  Scored  Allowed  ORtg  DRtg   Net
    23 5 7 10 44  0:00   15   16       2        1  13.3   6.3  +7.0
    Total         0:00   15   16       2        1  13.3   6.3  +7.0

    """
  codes = "j32 7f11x2 m + 7+2{" t".repeat(29)}"
  expect_account("{two_fives}q1 {codes}\n", expected, options: "--only box")
}

// ---- Minutes and lineups ----

test "the box score lists the fives with time or a play, most minutes first" with scenarios {
  expected = """
    Hawks: 6 points in 3 possessions

    Player        Min  Pts   FG   3P   FT  OR  DR  Ast  Stl  Blk  TO  PF  TF  +/-
    Okafor #23   5:00    0  0-0  0-0  0-0   0   0    0    0    0   0   0   0   +3
    Reyes #11    2:00    4  1-1  0-0  2-2   0   0    0    0    0   0   0   0   +1
    Diaz #4      4:00    0  0-0  0-0  0-0   0   1    0    0    0   0   0   0   +1
    Lin #5       5:00    0  0-0  0-0  0-0   0   0    0    0    0   0   0   0   +3
    Novak #32    5:00    0  0-0  0-0  0-0   0   0    0    0    0   0   0   0   +3
    Shaw #12     4:00    2  1-1  0-0  0-0   0   0    0    0    0   0   0   0   +4
    Team            -    -    -    -    -   0   0    -    -    -   0   -   0    -
    Total       25:00    6  2-2  0-0  2-2   0   1    0    0    0   0   0   0   +3

    Lineup          Min  Off  Def  Scored  Allowed   ORtg   DRtg    Net
    23 4 5 32 12   3:00    1    0       2        0  200.0      -      -
    23 11 4 5 32   1:00    1    2       2        3  200.0  150.0  +50.0
    23 11 5 32 12  1:00    1    0       2        0  200.0      -      -
    Total          5:00    3    2       6        3  200.0  150.0  +50.0

    Owls: 3 points in 2 possessions

    Player       Min  Pts   FG   3P   FT  OR  DR  Ast  Stl  Blk  TO  PF  TF  +/-
    Berg #23    5:00    0  0-0  0-0  0-0   0   0    0    0    0   0   0   0   -3
    Cole #5     5:00    0  0-0  0-0  0-0   0   0    0    0    0   0   0   0   -3
    Tanaka #7   2:00    3  1-1  1-1  0-0   0   0    0    0    0   0   0   0   +1
    Moss #10    2:00    0  0-0  0-0  0-0   0   0    0    0    0   0   0   0   +1
    Petit #44   5:00    0  0-0  0-0  0-0   0   0    0    0    0   0   1   0   -3
    Kim #8      3:00    0  0-1  0-0  0-0   0   0    0    0    0   0   0   0   -4
    Weber #12   3:00    0  0-0  0-0  0-0   0   0    0    0    0   0   0   0   -4
    Team           -    -    -    -    -   0   0    -    -    -   0   -   0    -
    Total      25:00    3  1-2  1-1  0-0   0   0    0    0    0   0   1   0   -3

    Lineup         Min  Off  Def  Scored  Allowed   ORtg   DRtg     Net
    23 5 44 8 12  3:00    1    2       0        4    0.0  200.0  -200.0
    23 5 7 10 44  2:00    1    1       3        2  300.0  200.0  +100.0
    Total         5:00    2    3       3        6  150.0  200.0   -50.0

    """
  codes = "@10:00 @9:00 12/4 j32 11+2 @8:00 4/12 7+3 8/7 12/10 44f11x2 + 12/32 + 32/12 8m2 r4 @8:00 12/11 12+2 @5:00"
  expect_account("{two_twelves}q1 {codes}\n", expected, options: "--only box")
}

test "a substitution between free throws happens at the latest mark" with scenarios {
  expected = """
    Hawks: 3 points in 2 possessions

    Player       Min  Pts   FG   3P   FT  OR  DR  Ast  Stl  Blk  TO  PF  TF  +/-
    Okafor #23  1:10    0  0-0  0-0  0-0   0   0    0    0    0   0   0   0    0
    Reyes #11   1:10    1  0-0  0-0  1-2   0   0    0    0    0   0   0   0    0
    Diaz #4     0:30    2  1-1  0-0  0-0   0   0    0    0    0   0   0   0   +3
    Lin #5      1:10    0  0-0  0-0  0-0   0   0    0    0    0   0   0   0    0
    Novak #32   1:00    0  0-0  0-0  0-0   0   0    0    0    0   0   0   0   -2
    Shaw #12    0:50    0  0-0  0-0  0-0   0   0    0    0    0   0   0   0   -1
    Team           -    -    -    -    -   0   0    -    -    -   0   -   0    -
    Total       5:50    3  1-1  0-0  1-2   0   0    0    0    0   0   0   0    0

    Lineup          Min  Off  Def  Scored  Allowed   ORtg   DRtg     Net
    23 11 5 32 12  0:40    0    1       0        3      -  300.0       -
    23 11 4 5 32   0:20    1    0       1        0  100.0      -       -
    23 11 4 5 12   0:10    1    0       2        0  200.0      -       -
    Total          1:10    2    1       3        3  150.0  300.0  -150.0

    Owls: 3 points in 1 possession

    Player      Min  Pts   FG   3P   FT  OR  DR  Ast  Stl  Blk  TO  PF  TF  +/-
    Berg #23   1:10    0  0-0  0-0  0-0   0   0    0    0    0   0   0   0    0
    Cole #5    1:10    0  0-0  0-0  0-0   0   0    0    0    0   0   0   0    0
    Tanaka #7  0:20    0  0-0  0-0  0-0   0   0    0    0    0   0   1   0   -1
    Moss #10   1:10    0  0-0  0-0  0-0   0   0    0    0    0   0   1   0    0
    Petit #44  1:10    0  0-0  0-0  0-0   0   0    0    0    0   0   0   0    0
    Kim #8     0:50    3  1-1  1-1  0-0   0   1    0    0    0   0   0   0   +1
    Team          -    -    -    -    -   0   0    -    -    -   0   -   0    -
    Total      5:50    3  1-1  1-1  0-0   0   1    0    0    0   0   2   0    0

    Lineup         Min  Off  Def  Scored  Allowed   ORtg   DRtg     Net
    23 5 10 44 8  0:50    1    1       3        2  300.0  200.0  +100.0
    23 5 7 10 44  0:20    0    1       0        1      -  100.0       -
    Total         1:10    1    2       3        3  300.0  150.0  +150.0

    """
  codes = "@10:00 j32 @9:40 7f11x2 + 12/4 8/7 m r8 8+3 @9:00 10f11 4/32 4+2 @8:50"
  expect_account("{two_fives}q1 {codes}\n", expected, options: "--only box")
}

test "a period runs on to 0:00 only if another follows it" with scenarios {
  expected = """
    Hawks: 4 points in 2 possessions

    Player          Min  Pts   FG   3P   FT  OR  DR  Ast  Stl  Blk  TO  PF  TF  +/-
    Okafor #23    10:15    0  0-0  0-0  0-0   0   0    0    0    0   0   0   0   +2
    Reyes #11     10:15    2  1-1  0-0  0-0   0   0    0    0    0   0   0   0   +2
    Diaz #4     10:10.5    2  1-1  0-0  0-0   0   1    0    0    0   0   0   0   +2
    Lin #5        10:15    0  0-0  0-0  0-0   0   0    0    0    0   0   0   0   +2
    Novak #32     10:15    0  0-0  0-0  0-0   0   0    0    0    0   0   0   0   +2
    Shaw #12     0:04.5    0  0-0  0-0  0-0   0   0    0    0    0   0   0   0    0
    Team              -    -    -    -    -   0   0    -    -    -   0   -   0    -
    Total         51:15    4  2-2  0-0  0-0   0   1    0    0    0   0   0   0   +2

    Lineup             Min  Off  Def  Scored  Allowed   ORtg   DRtg     Net
    23 11 4 5 32   10:10.5    2    2       4        2  200.0  100.0  +100.0
    23 11 5 32 12   0:04.5    0    0       0        0      -      -       -
    Total            10:15    2    2       4        2  200.0  100.0  +100.0

    Owls: 2 points in 2 possessions

    Player       Min  Pts   FG   3P   FT  OR  DR  Ast  Stl  Blk  TO  PF  TF  +/-
    Berg #23   10:15    0  0-0  0-0  0-0   0   0    0    0    0   0   0   0   -2
    Cole #5    10:15    0  0-0  0-0  0-0   0   0    0    0    0   0   0   0   -2
    Tanaka #7  10:15    2  1-1  0-0  0-0   0   0    0    0    0   0   0   0   -2
    Moss #10    9:30    0  0-0  0-0  0-0   0   0    0    0    0   0   0   0    0
    Petit #44  10:15    0  0-0  0-0  0-0   0   0    0    0    0   0   0   0   -2
    Kim #8      0:45    0  0-1  0-0  0-0   0   0    0    0    0   0   0   0   -2
    Team           -    -    -    -    -   0   0    -    -    -   0   -   0    -
    Total      51:15    2  1-2  0-0  0-0   0   0    0    0    0   0   0   0   -2

    Lineup          Min  Off  Def  Scored  Allowed   ORtg   DRtg     Net
    23 5 7 10 44   9:30    1    1       2        2  200.0  200.0     0.0
    23 5 7 44 8    0:45    1    1       0        2    0.0  200.0  -200.0
    Total         10:15    2    2       2        4  100.0  200.0  -100.0

    """
  codes = "j32 11+2 @9:30 7+2 @0:04.5 12/4\nq2 @10:00 4/12 8/7 7/10 8m2 r4 @9:15 4+2"
  expect_account("{two_fives}q1 {codes}\n", expected, options: "--only box")
}

test "a put-back counts for the five on court after late marks and substitutions" with scenarios {
  expected = """
    Hawks: 3 points in 1 possession

    Player       Min  Pts   FG   3P   FT  OR  DR  Ast  Stl  Blk  TO  PF  TF  +/-
    Okafor #23  1:00    0  0-0  0-0  0-0   0   0    0    0    0   0   0   0   +1
    Reyes #11   1:00    2  1-1  0-0  0-0   1   0    0    0    0   0   0   0   +1
    Diaz #4     0:20    1  0-0  0-0  1-2   0   0    0    0    0   0   0   0   +1
    Lin #5      1:00    0  0-0  0-0  0-0   0   0    0    0    0   0   0   0   +1
    Novak #32   1:00    0  0-0  0-0  0-0   0   0    0    0    0   0   0   0   +1
    Shaw #12    0:40    0  0-0  0-0  0-0   0   0    0    0    0   0   0   0    0
    Team           -    -    -    -    -   0   0    -    -    -   0   -   0    -
    Total       5:00    3  1-1  0-0  1-2   1   0    0    0    0   0   0   0   +1

    Lineup          Min  Off  Def  Scored  Allowed   ORtg   DRtg     Net
    23 11 5 32 12  0:40    1    1       2        2  200.0  200.0     0.0
    23 11 4 5 32   0:20    0    0       1        0      -      -       -
    Total          1:00    1    1       3        2  300.0  200.0  +100.0

    Owls: 2 points in 1 possession

    Player      Min  Pts   FG   3P   FT  OR  DR  Ast  Stl  Blk  TO  PF  TF  +/-
    Berg #23   1:00    0  0-0  0-0  0-0   0   0    0    0    0   0   0   0   -1
    Cole #5    1:00    0  0-0  0-0  0-0   0   0    0    0    0   0   0   0   -1
    Tanaka #7  0:20    0  0-0  0-0  0-0   0   0    0    0    0   0   1   0   -1
    Moss #10   1:00    0  0-1  0-1  0-0   0   0    0    0    0   0   0   0   -1
    Petit #44  1:00    0  0-0  0-0  0-0   0   0    0    0    0   0   0   0   -1
    Kim #8     0:40    2  1-1  0-0  0-0   1   0    0    0    0   0   0   0    0
    Team          -    -    -    -    -   0   0    -    -    -   0   -   0    -
    Total      5:00    2  1-2  0-1  0-0   1   0    0    0    0   0   1   0   -1

    Lineup         Min  Off  Def  Scored  Allowed   ORtg   DRtg     Net
    23 5 10 44 8  0:40    1    1       2        2  200.0  200.0     0.0
    23 5 7 10 44  0:20    0    0       0        1      -      -       -
    Total         1:00    1    1       2        3  200.0  300.0  -100.0

    """
  codes = "@10:00 j32 7f4x2 + m r11 @9:40 12/4 8/7 +2 @9:20 10m3 r8 +2 @9:00"
  expect_account("{two_fives}q1 {codes}\n", expected, options: "--only box")
}
