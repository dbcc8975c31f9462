# Courtside Possession Codes

An analyst who watches a basketball game live has time for only a few keystrokes per play, such as `23m3 r11 11+2a4` for a missed three, a rebound and an assisted basket. `courtside` expands those into a full account. It infers the team from who has the ball, follows free throws and divides the game into possessions.

## Running it
A game is a text file with two rosters and then the codes. This one is examples/first-minute.txt:

    home Hawks
    23 Okafor
    11 Reyes
    4 Diaz
    5 Lin
    32 Novak

    visitors Owls
    23 Berg
    5 Cole
    7 Tanaka
    10 Moss
    44 Petit

    q1 @10:00 j32 23m3 r11 11+2a4 @9:21 23+3

From the project's top, build the program and ask for that game's plays:

    stet build
    tmp/main examples/first-minute.txt --only plays

It prints:

    Hawks (home) against Owls

    Period 1
    Possession  Clock  Score  Team   Play
    1 Hawks     10:00         Hawks  Novak #32 gets the jump ball
                              Hawks  Okafor #23 misses a three
                              Hawks  Reyes #11 gets the offensive rebound
                       2-0    Hawks  Reyes #11 makes a two, assisted by Diaz #4
    2 Owls      9:21   2-3    Owls   Berg #23 makes a three

Both teams have a 23. The last basket is Berg's, because the Owls had the ball by then.

Without `--only`, it prints all four parts of the account:

| Part | What it has |
|-|-|
| `plays` | It describes each play in words, beside its possession, the clock and the score. |
| `codes` | It repeats the codes with every team and player spelled out. This part is itself a game file. |
| `points` | It gives each player's points, and the points that each lineup scored and allowed. |
| `box` | It gives the box score, with minutes and lineup ratings. |

If you name no file, it reads standard input. There's a longer game to try in examples/hawks-owls.txt.

If the game has a mistake, the command says where and why, prints no account, and exits with 1. It exits with 2 for a wrong option or a file that can't be read, with 3 if the account couldn't be written, and with 141 if its output is a pipe that was closed.

## Writing a game
The two rosters come first, under different team names, and the first five players on each start. Each player needs a line of their own. A player's name is optional, and can't have a digit from 0 to 9, though a team's name can.

Play begins at `q1`. Codes are separated by spaces or lines, and may be in either case. A `#` starts a comment, as in `#late` or `# 2 fouls on #23`. Write numbers without it, since a line whose first `#` is directly followed by a digit is refused, even `home Team #1`.

| Code | Meaning |
|-|-|
| `23+2` `23+3a4` | 23 makes a two, or a three assisted by 4 |
| `23m3` `23m2b5` | 23 misses a three, or a two blocked by 5 |
| `+2` `+3a4` `m2b5` `m3` | a shot by the player who just got a rebound, a steal or a jump ball, as in `r11 +2`, `23ts7 +2` or `j32 m3`. Only clock marks and lineup changes may come in between, and that player has to be on court, so put the shot before a change that takes them off |
| `r11` `rh` | a rebound by 11, or by the home team, as when the ball goes out |
| `23t` `23ts5` `t` | a turnover by 23, one stolen by 5, or one by the team |
| `5f` `5f23` | a foul by 5, or by 5 on 23. It's the defense's, or either team's while a miss is loose |
| `5f23x2` | a foul that gives free throws: `x2`, `x3`, or `x1+1` for a one-and-one |
| `5fx1` | a foul on the basket just made, for one free throw |
| `&5f23x2` `&5f` `&5ff23` | a personal or flagrant foul that came with the score just made, by the team that was scored on |
| `+` `m` | the next free throw, made or missed. Write `23+1` or `23m1` if the foul named no shooter |
| `23of` `23of5` | an offensive foul by 23, or by 23 on 5, which gives up the ball |
| `5ff23` | a flagrant foul, for two free throws (or `x1`, `x3`) and the ball |
| `5kf23` `5kf` | a take foul, for one free throw and the ball. Anyone on court may shoot it, and a bare `+` or `m` means the player fouled |
| `5tf` `vtf` | a technical foul on 5, or on the visitors' bench, for one free throw (or `x0`, `x2`). Two players may share them, as in `vtfx2 11+1 4+1`. A bench player's technical foul is written as the bench's, with no number |
| `j32` `jh` | 32, or the home team, gets a jump ball or a held ball |
| `12/5` | 12 comes in for 5 |
| `h=23,11,4,5,12` | the home team's whole five, as after a break |
| `q2` | the next period begins. Overtimes carry on the count |
| `@7:05` `@0:03.4` | the time that's left in the period, which has to be under 1000 minutes |

**After a basket, a personal foul with neither `&` nor `x1` is the scoring team's,** since the other team has the ball by then. If both teams have a 5 and a 23, `11+2 5f23x2 + +` makes it 2-2, and `11+2 &5f23x2 + +` makes it 4-0. If a refused code would be accepted with `&` in front, the refusal offers that.

Any number can have `h` (home) or `v` (visitors) in front. You need that only if both teams could have made the play, and the command tells you when. With the rosters above, `q1 j32 11m2 r5` is refused like this:

    courtside: line 15, code 4 (r5): it could be either team, so write rh5 for Hawks or rv5 for Owls

A technical foul also needs its letter if the number is on one team's court and the other's bench. If both teams have a 12 and only the visitors' is on court, the choice for `12tf` is `htfx1` or `v12tfx1`.

NOTES.md has the finer rules.

## Reading the box score
For the same game, `tmp/main examples/first-minute.txt --only box` prints this, and then the same tables for the Owls:

    Hawks: 2 points in 1 possession

    Player       Min  Pts   FG   3P   FT  OR  DR  Ast  Stl  Blk  TO  PF  TF  +/-
    Okafor #23  0:39    0  0-1  0-1  0-0   0   0    0    0    0   0   0   0   -1
    Reyes #11   0:39    2  1-1  0-0  0-0   1   0    0    0    0   0   0   0   -1
    Diaz #4     0:39    0  0-0  0-0  0-0   0   0    1    0    0   0   0   0   -1
    Lin #5      0:39    0  0-0  0-0  0-0   0   0    0    0    0   0   0   0   -1
    Novak #32   0:39    0  0-0  0-0  0-0   0   0    0    0    0   0   0   0   -1
    Team           -    -    -    -    -   0   0    -    -    -   0   -   0    -
    Total       3:15    2  1-2  0-1  0-0   1   0    1    0    0   0   0   0   -1

    Lineup         Min  Off  Def  Scored  Allowed   ORtg   DRtg     Net
    23 11 4 5 32  0:39    1    1       2        3  200.0  300.0  -100.0
    Total         0:39    1    1       2        3  200.0  300.0  -100.0

| A player's | Meaning |
|-|-|
| Min | time on court, written like the clock, with any tenths |
| Pts | points |
| FG, 3P, FT | field goals, threes and free throws, as made-attempted. FG includes threes, and FT includes every kind that was shot |
| OR, DR | offensive and defensive rebounds |
| Ast, Stl, Blk | assists, steals and blocks |
| TO | turnovers, including offensive fouls |
| PF, TF | TF counts technical fouls, and PF all others |
| +/- | the margin of all the lineups that the player was in, so a free throw counts for the five at the foul |

The Team row has the rebounds, turnovers and technical fouls that name no player. Total adds up each column, but its +/- is the team's margin.

| A lineup's | Meaning |
|-|-|
| Min | time on court together |
| Off, Def | the team's possessions and the opponent's. Each goes to the five credited with its last play other than a rebound, whichever team made that play |
| Scored, Allowed | points, as in the points part. A free throw, even a technical one, counts for the five at the foul |
| ORtg, DRtg | Scored per 100 Off, and Allowed per 100 Def, with halves rounded up. With no such possessions, it's `-` |
| Net | ORtg less DRtg, as they're printed, or `-` if either is |

A five is listed if it has any time or a play, and most minutes come first. Total has the team's sums, and the ratings of those sums.

**For true minutes, open each period with a mark, put one before each substitution, and end with `@0:00`.** The time between two marks goes to the five on court at the later one. Time before a period's first mark is nobody's. A period that another follows runs on to 0:00, but the file's last one stops at its last mark.

## Limits
The account is only as good as the codes. These examples use the rosters above.
- **There's no code for a double foul, a free throw that's never shot, or a timeout.** With shared numbers, `5f23 23f5` charges both fouls to the defense.
- **Only the first mistake is named, and a missed play may not be noticed at all.** One missed play can swap the teams of later baskets by shared numbers: `j32 23t 5+2 23+3` is 3-2, and 2-3 without the `23t`.
- **A period's first mark is taken on trust, and a lineup change with no mark before it moves minutes.** `@100:00` for `@10:00` gives the five on court 90 more minutes, and a lineup change is taken to happen at the latest mark before it.
- **A miss that's typed before a foul on its shooter is an attempt.** For a shooter who's fouled on a miss, write only the foul.
- **A flagrant foul that came with a basket can be accepted without its `&`.** It then gives each team one more possession, as `j32 11+2 7ff11 + +` does.
- **Team fouls, the bonus and fouling out aren't tracked,** since they differ between leagues. You say how many free throws a foul gives.
- **Some slips in a roster go unnoticed.** A player on the team's line becomes part of its name, `05` is a different number from `5`, and plays that were joined onto a comment are lost.
- **A rating over a few possessions says little.** A possession is never split, so one five can have its points while the next has the possession. Technical free throws add points with no possession at all.

## What's proved
These promises are proved for every game:
- **A shared number is never guessed.** A code is accepted only if the rules of play allow it for exactly one team, and a team letter is never overruled.
- **The plays are the ones that you typed.** There's one for each code, in the same order, and the only players who are filled in are a shooter who was left out and the scorer who was fouled on an and-one.
- **Nobody plays from the bench, and nobody tries a field goal or turns the ball over while the other team has it.**
- **An offensive rebound continues the same possession.**
- **Free throws go to the team that was fouled,** which gets just those that the foul gave. They count for the fives that were on court at the foul.
- **Player points and lineup points each add up to the team's score,** and no point goes to the wrong player or the wrong five.
- **No time or possession is lost or counted twice.** Each team's lineups' minutes add up to the time that the marks cover, and its players' to five times that. Each possession counts for exactly one lineup of each team.

The proofs start from what each code or mark was read as, and they stop at the numbers in each table's rows. That `23m3` is read as a missed three by 23 is only tested, and so is printing those rows with the right names and headings.

Finer points are proved too:
- A field goal with no number goes only to the player who just got the ball, and is never taken for a free throw.
- A foul with `&` is charged to the team that was scored on, and a technical foul with no letter is never charged to a number that both rosters have.
- When a code could be either team's, both of the plays that are offered would be accepted.
- No accepted file has a digit directly after a line's first `#`.
- The score beside a basket is the whole game's so far, and the players' +/- add up to five times the team's margin.
- Reading a code or a mark can't crash the program, and nor can working out a code's play, short of 2^63 possessions.

`stet prove --list-claims` lists every claim in its exact words.

A few rules are checked as the program runs. A player's name can't have a digit, and a foul can only have the free throws, the `&` and the fouled player that its kind allows.

## What's only tested
- Reading is only tested. That covers splitting the file into lines, finding the line where play begins, the rosters, the spelling of codes and marks, and the checks that periods come in order and that the clock runs down.
- Wording and layout are only tested. That covers the descriptions, the possession and clock columns, each team's heading, how a time is written, and the order of the lineups and which are listed when they have no points.
- The reasons for refusals are only tested, and so are which mistake is named first, the spelling of the codes that are offered, and the offer of `&`.
- The box score's columns from FG to TF, its Team row, Net and the points part's +/- are only tested. A rating's rounding is proved, but which columns it's worked out from is only tested.
- It's only tested that the explicit codes read back as the same game, and that nothing else crashes the program.

Besides examples, the tests play out random games whose truth is known, write them in the shortest codes, and compare the explicit codes, the possessions and every number in the account. They also type codes at random, follow the advice in the refusals, and read the accepted games back from their explicit codes.

## Finding your way in the code
`stet prove --thorough` checks the proofs, and `stet test --thorough --scripts` runs the tests. The files below are in src/.

| Job | Where it's done |
|-|-|
| Reading a file | game_file.stet splits it into lines and words, which rosters.stet, marks.stet and codes.stet read. |
| Working out a play | court.stet decides whose it is, and refusals.stet words the reason if it can't. |
| Stating the rules of play | The claims on `Court.play` are grouped by rule. promises.stet and rules.stet spell them out, apart from the code that they check. |
| Keeping the record | game.stet holds each period's plays and time. |
| Adding up | points.stet, lineup_stats.stet and tallies.stet count from that record. |
| Printing | narrative.stet, explicit.stet, points_report.stet and box_report.stet each write one part, and the last two share tables.stet. |
| Testing | x.tests tests x.stet, and samples.tests has what the tests share. accounts/ runs the whole command, and simulated_games.tests and random_codes.tests have the random games. |
