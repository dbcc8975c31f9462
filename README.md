# Courtside Possession Codes

`courtside` expands a basketball analyst's few keystrokes per play into a full account. It infers the team from who has the ball, follows free throws and divides the game into possessions. It prints the plays in words, the same plays in fully explicit codes, and the points of each player and each lineup.

    stet build                                       # writes tmp/main
    tmp/main examples/hawks-owls.txt                 # the whole account
    tmp/main --only points < examples/hawks-owls.txt # or --only plays, or --only codes

It exits with 1 for a mistake in the game, 2 for a wrong option or a file that can't be read, and 3 if output was lost.

## A game file
Two rosters come first, and the first five players on each start. Play begins at `q1`. Codes are separated by spaces or lines, and `#` starts a comment.

    home Hawks
    23 Okafor
    11 Reyes
    4 Diaz
    5 Lin
    32 Novak

    visitors Owls
    23 Berg
    5 Cole
    7 Tanaka
    10 Moss
    44 Petit

    q1 @10:00 j32 23m3 r11 11+2a4 @9:21 23+3

With `--only plays`, that prints:

    Hawks (home) against Owls

    Period 1
    Possession  Clock  Score  Team   Play
    1 Hawks     10:00         Hawks  Novak #32 gets the jump ball
                              Hawks  Okafor #23 misses a three
                              Hawks  Reyes #11 gets the offensive rebound
                       2-0    Hawks  Reyes #11 makes a two, assisted by Diaz #4
    2 Owls      9:21   2-3    Owls   Berg #23 makes a three

| Code | Meaning |
|-|-|
| `23+2` `23+3a4` | 23 makes a two, or a three assisted by 4 |
| `23m3` `23m2b5` | 23 misses a three, or a two blocked by 5 |
| `r11` `rh` | a rebound by 11, or by the home team, as when the ball goes out |
| `23t` `23ts5` `t` | a turnover by 23, one stolen by 5, or one by the team |
| `5f` `5f23` | a foul by 5, or by 5 on 23. It's the defense's, or either team's while a miss is loose |
| `5f23x2` | a foul that gives free throws: `x2`, `x3`, or `x1+1` for a one-and-one |
| `5fx1` | a foul on the basket just made, for one free throw |
| `+` `m` | the next free throw, made or missed. Write `23+1` or `23m1` if the foul named no shooter |
| `23of` `23of5` | an offensive foul by 23, or by 23 on 5, which gives up the ball |
| `5ff23` | a flagrant foul, for two free throws (or `x1`, `x3`) and the ball |
| `5tf` `vtf` | a technical foul on 5, or on the visitors' bench, for one free throw (or `x0`, `x2`) |
| `j32` `jh` | 32, or the home team, gets a jump ball or a held ball |
| `12/5` | 12 comes in for 5 |
| `h=23,11,4,5,12` | the home team's whole five, as after a break |
| `q2` | the next period begins. Overtimes carry on the count |
| `@7:05` `@0:03.4` | the time that's left in the period |

Any number can have `h` (home) or `v` (visitors) in front. You need that only if both teams could have made the play, and the command tells you when:

    courtside: line 15, code 5 (r5): it could be either team, so write rh5 for Hawks or rv5 for Owls

The explicit codes are themselves a game file. NOTES.md has the finer rules.

## What's proved
For any code, in any state of play:
- The code is accepted exactly when one team, and not the other, passes the checks for that play. A rebound by a number that both teams have on court is refused unless it has a team letter. A plain shot by a player of the team with the ball goes to that team, unless a free throw is due.
- Every player who shoots, assists, blocks, rebounds, steals, fouls, is fouled, loses the ball or gets a jump ball is on court for the right team. A lineup is always five different numbers.
- Nobody shoots or turns the ball over while the other team has it, or while a miss has no rebound.
- An offensive rebound stays in the possession of the miss and leaves that team with the ball, and no new possession begins while they hold it in that period.
- A foul's free throws are owed to the other team. While one is due, only free throws, lineup changes and technical fouls are accepted, and the period can't end.

For any list of plays:
- A team's score is the worth of its made shots and free throws. Its player points and its lineup points each add up to that score, and the points that its lineups allow add up to the other team's.
- Each player has just the points that they shot, and each lineup just those of the plays credited to it.

## What's only tested
- Reading the rosters, codes and clock marks, and all that's printed, including that the explicit codes read back as the same game.
- The remaining rules of play: who has the ball after a basket, a turnover, a foul or a free throw, which team a foul or a substitution can belong to, who is on court after a substitution, and who takes how many free throws in what order.

Besides examples, the tests play out random games whose truth is known, write them in the shortest codes, and compare the explicit codes, possessions and points.
