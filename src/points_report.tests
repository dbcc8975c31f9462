import ./samples { sample_game }

test "points go to their scorers, and to the lineups on court at the basket or the foul" {
  codes = "1+3 5+2 5f2x2 + 3/1 30/4 + 5m2 r3 3+2 4/5 1/3 4/30 4+3 q2 v=4,5,6,7,30 1t"
  expect report(sample_game(codes)) == """
    Hawks: 7 points in 4 possessions

    Player      Points
    Okafor #23       0
    Reyes #11        0
    Fox #1           3
    Young #2         2
    Diaz #4          0
    Park #3          2
    Amari #30        0
    Total            7

    Lineup        Scored  Allowed  +/-
    23 11 1 2 4        5        5    0
    23 11 2 3 30       2        0   +2
    Total              7        5   +2

    Owls: 5 points in 3 possessions

    Player     Points
    Berg #23        0
    Hale #11        0
    Suzuki #5       2
    Wood #6         0
    Dumas #7        0
    Quinn #4        3
    Klein #30       0
    Total           5

    Lineup       Scored  Allowed  +/-
    23 11 5 6 7       2        7   -5
    23 11 6 7 4       3        0   +3
    5 6 7 4 30        0        0    0
    Total             5        7   -2

    """
}
