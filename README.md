# Courtside Possession Codes

`courtside` expands a basketball analyst's few keystrokes per play into a full account. It infers the team from who has the ball, follows free throws and divides the game into possessions. It prints the plays in words, the same plays in fully explicit codes, the points of each player and each lineup, and a box score with minutes and lineup ratings.

    stet build                                       # writes tmp/main
    tmp/main examples/hawks-owls.txt                 # the whole account
    tmp/main --only points < examples/hawks-owls.txt # or --only plays, codes or box

It exits with 1 for a mistake in the game, 2 for a wrong option or a file that can't be read, and 3 if the account couldn't be written. A closed pipe ends it with 141.

## A game file
Two rosters come first, under different team names, and the first five players on each start. Play begins at `q1`. Codes are separated by spaces or lines, and `#` starts a comment, as in `#late` or `# 2 fouls on #23`. Write numbers without it: a line whose first `#` is directly followed by a digit is refused, even `home Team #1`.

    home Hawks
    23 Okafor
    11 Reyes
    4 Diaz
    5 Lin
    32 Novak

    visitors Owls
    23 Berg
    5 Cole
    7 Tanaka
    10 Moss
    44 Petit

    q1 @10:00 j32 23m3 r11 11+2a4 @9:21 23+3

With `--only plays`, that prints:

    Hawks (home) against Owls

    Period 1
    Possession  Clock  Score  Team   Play
    1 Hawks     10:00         Hawks  Novak #32 gets the jump ball
                              Hawks  Okafor #23 misses a three
                              Hawks  Reyes #11 gets the offensive rebound
                       2-0    Hawks  Reyes #11 makes a two, assisted by Diaz #4
    2 Owls      9:21   2-3    Owls   Berg #23 makes a three

**Each player needs a line of their own, so a player's name can't have a digit from 0 to 9.** That catches `4 Diaz  5 Lin`, and plays that were joined onto the last name. A team's name may have digits, as in `76ers`, so a player on the team's line goes unnoticed. So does `05` typed for `5`, since those are different numbers, and so do plays that were joined onto a comment.

| Code | Meaning |
|-|-|
| `23+2` `23+3a4` | 23 makes a two, or a three assisted by 4 |
| `23m3` `23m2b5` | 23 misses a three, or a two blocked by 5 |
| `+2` `+3a4` `m2b5` `m3` | a shot by the player who just got a rebound, a steal or a jump ball, as in `r11 +2`, `23ts7 +2` or `j32 m3`. Only clock marks and lineup changes may come in between, and that player has to be on court, so put the shot before a change that takes them off |
| `r11` `rh` | a rebound by 11, or by the home team, as when the ball goes out |
| `23t` `23ts5` `t` | a turnover by 23, one stolen by 5, or one by the team |
| `5f` `5f23` | a foul by 5, or by 5 on 23. It's the defense's, or either team's while a miss is loose |
| `5f23x2` | a foul that gives free throws: `x2`, `x3`, or `x1+1` for a one-and-one |
| `5fx1` | a foul on the basket just made, for one free throw |
| `&5f23x2` `&5f` `&5ff23` | a personal or flagrant foul that came with the score just made, by the team that was scored on |
| `+` `m` | the next free throw, made or missed. Write `23+1` or `23m1` if the foul named no shooter |
| `23of` `23of5` | an offensive foul by 23, or by 23 on 5, which gives up the ball |
| `5ff23` | a flagrant foul, for two free throws (or `x1`, `x3`) and the ball |
| `5kf23` `5kf` | a take foul, for one free throw and the ball. Anyone on court may shoot it, and a bare `+` or `m` means the player fouled |
| `5tf` `vtf` | a technical foul on 5, or on the visitors' bench, for one free throw (or `x0`, `x2`). Two players may share them, as in `vtfx2 11+1 4+1`. A bench player's technical foul is written as the bench's, with no number |
| `j32` `jh` | 32, or the home team, gets a jump ball or a held ball |
| `12/5` | 12 comes in for 5 |
| `h=23,11,4,5,12` | the home team's whole five, as after a break |
| `q2` | the next period begins. Overtimes carry on the count |
| `@7:05` `@0:03.4` | the time that's left in the period, which has to be under 1000 minutes |

**After a basket, a personal foul with neither `&` nor `x1` is the scoring team's,** since the other team has the ball by then. If both teams have a 5 and a 23, `11+2 5f23x2 + +` makes it 2-2, and `11+2 &5f23x2 + +` makes it 4-0. If a refused code would be accepted with `&` in front, the refusal offers that.

Any number can have `h` (home) or `v` (visitors) in front. You need that only if both teams could have made the play, and the command tells you when:

    courtside: line 15, code 5 (r5): it could be either team, so write rh5 for Hawks or rv5 for Owls

A technical foul also needs its letter if the number is on one team's court and the other's bench. With only the Owls' 12 on court, the choice for `12tf` is `htfx1` or `v12tfx1`. Other plays ignore the other team's bench.

The explicit codes are themselves a game file. NOTES.md has the finer rules.

## The box score
With `--only box`, the game above prints this, and then the same for the Owls:

    Hawks: 2 points in 1 possession

    Player       Min  Pts   FG   3P   FT  OR  DR  Ast  Stl  Blk  TO  PF  TF  +/-
    Okafor #23  0:39    0  0-1  0-1  0-0   0   0    0    0    0   0   0   0   -1
    Reyes #11   0:39    2  1-1  0-0  0-0   1   0    0    0    0   0   0   0   -1
    Diaz #4     0:39    0  0-0  0-0  0-0   0   0    1    0    0   0   0   0   -1
    Lin #5      0:39    0  0-0  0-0  0-0   0   0    0    0    0   0   0   0   -1
    Novak #32   0:39    0  0-0  0-0  0-0   0   0    0    0    0   0   0   0   -1
    Team           -    -    -    -    -   0   0    -    -    -   0   -   0    -
    Total       3:15    2  1-2  0-1  0-0   1   0    1    0    0   0   0   0   -1

    Lineup         Min  Off  Def  Scored  Allowed   ORtg   DRtg     Net
    23 11 4 5 32  0:39    1    1       2        3  200.0  300.0  -100.0
    Total         0:39    1    1       2        3  200.0  300.0  -100.0

| A player's | Meaning |
|-|-|
| Min | time on court, written like the clock, with any tenths |
| Pts | points |
| FG, 3P, FT | field goals, threes and free throws, as made-attempted. FG includes threes, and FT includes every kind that was shot |
| OR, DR | offensive and defensive rebounds |
| Ast, Stl, Blk | assists, steals and blocks |
| TO | turnovers, including offensive fouls |
| PF, TF | TF counts technical fouls, and PF all others |
| +/- | the margin of all the lineups that the player was in, so a free throw counts for the five at the foul |

The Team row has the rebounds, turnovers and technical fouls that name no player. Total adds up each column, but its +/- is the team's margin.

| A lineup's | Meaning |
|-|-|
| Min | time on court together |
| Off, Def | the team's possessions and the opponent's. Each goes to the five credited with its last play other than a rebound |
| Scored, Allowed | points, as in the points part, including technical free throws |
| ORtg, DRtg | Scored per 100 Off, and Allowed per 100 Def, with halves rounded up. With no such possessions, it's `-` |
| Net | ORtg less DRtg, as they're printed, or `-` if either is |

A five is listed if it has any time or a play, and most minutes come first. Total has the team's sums, and the ratings of those sums.

The columns are only as good as the codes:
- **For true minutes, open each period with a mark, put one before each substitution, and end with `@0:00`.** The time between two marks goes to the five on court at the later one, so a lineup change happens at the latest mark before it. Time before a period's first mark is nobody's. A period that another follows runs on to 0:00, but the file's last one stops at its last mark.
- **For a shooter fouled on a miss, write only the foul.** Every recorded miss is an attempt, even if a foul follows.
- **A rating over a few possessions says little.** A possession is never split, so one five can have its points while the next has the possession. Technical free throws add points with no possession at all.

## What's proved
The proofs hold the program to the rules of play, which are written out separately in src/rules.stet. They leave a gap at each end, which all of the rules below share:
- **Reading.** They start from what a code or a mark was read as. That `23m3` is read as a missed three by 23 is only tested.
- **Printing.** They stop at the numbers in each table's rows. That each row has the right name beside it, and that the tables are then printed, is only tested.

Reading a code or a mark can't crash the program, and nor can working out a code's play, short of 2^63 possessions. That nothing else crashes it is only tested.

For any code, in any state of play:
- **Whose play it is.** A code with no team letter is accepted exactly when the rules allow it for one team and not the other, unless it's a technical foul on a number that's on a bench. One with a letter is accepted exactly when they allow it for that team. A shared number is never guessed: with no letter, a code is refused if neither its numbers nor the ball tell the teams apart. That covers rebounds, jump balls, fouls over a loose ball, flagrant fouls with no `&`, technical fouls, substitutions, new lineups and a period's first play. A technical foul with no letter is never charged to a number that both rosters have.
- **What a refusal offers.** If a code could be either team's, each of the two plays offered would be accepted, with its team and players spelled out. Writing those as codes in the message is only tested, and so is offering `&`.
- **It's the play that was typed:** the same kind, players, value and award, made or missed. The only players filled in are a shooter who was left out, and the scorer as the one fouled on an and-one. An `&` is kept, except with `x1`. Spelling out the team and those players would give the same play.
- **A field goal with no number** is only ever credited to the player who got a rebound, a steal or a jump ball in the play just before it, in the same period. Only clock marks and lineup changes may come in between. That player is on court, and doesn't have the assist. It's never read as a free throw, with or without a team letter, and it's refused while one is due.
- **Fouls around a score.** A foul with `&` is accepted only just after a score. It's charged to the team that was scored on, it's in that score's possession, and the team that scored has the ball again, for its free throws if there are any. A take foul is never charged to the team with the ball, even just after a basket.
- **Who is on court.** Every player who shoots, assists, blocks, rebounds, steals, fouls, is fouled, loses the ball or gets a jump ball is on court for the right team. A lineup is always five different numbers from the roster, starting with the first five. Only a substitution or a new lineup changes it, and just as the code says.
- **Who has the ball.** Nobody tries a field goal or turns the ball over while the other team has it, or while it's loose after a miss. A basket, a turnover or a foul gives it to the other team, and a rebound or a jump ball to the team that got it. A technical foul and its free throws leave it alone. The last free throw for a personal foul counts as a basket or a miss, and after a flagrant foul's or a take foul's the shooters keep the ball. Nobody has it when a period begins.
- **Possessions.** An offensive rebound stays in the possession of the miss and leaves that team with the ball, and no new possession begins while they hold it in that period. An and-one is in its basket's possession, and technical fouls, their free throws and lineup changes are in none.
- **Free throws.** The team that was fouled gets just as many as the foul gave, except that a one-and-one ends if its first misses. Technical ones come first, in the order of their fouls. If the shooter is known and still on court, nobody else may take them, except after a take foul or a technical foul. They count for the lineups that were on court at the foul. While one is due, only free throws, lineup changes and technical fouls are accepted, and the period can't end.

For a whole file:
- The game has one play for each code, in the same order, from the line where play begins. Splitting the file into lines, and finding that one, are only tested.
- Every code and period goes through the rules above, in the state of play that the words before it left. If a file is UTF-8 text and its rosters and marks are accepted, it's refused only for a number written with `#`, a word that can't be read as a code, or a code that those rules refuse.
- No line of a file that's accepted has a digit directly after its first `#`.
- A team's score is the worth of its made shots and free throws. Each player has just the points that they shot, and each lineup just those of the plays credited to it. The same five are always one lineup.
- In the points part, a team's players' points add up to its score, and so do its lineups'. The points that its lineups allowed add up to the other team's score. Every scorer is on the roster.
- The play-by-play has every period in order, with one row for each play, and the score beside a basket is the whole game's so far.

For the box score:
- **No time is lost or counted twice.** The marks cover each period from its first mark to 0:00, except that the file's last period stops at its last mark. The time after a mark goes to the five on court at the next mark, or at the period's end. Each team's lineups' minutes add up to the time covered, and its players' to five times that. Writing a time like the clock is only tested.
- **Each possession counts for exactly one lineup of each team,** the one credited with its last play other than a rebound. Every possession has such a play.
- **Players' points add up to the team's score, and their +/- to five times its margin.** Each player's row has their own points, and the minutes and margin of the lineups that they were in. Each lineup's row has its own Min, Off, Def, Scored and Allowed, and those add up to the Total row.
- A rating is worked out to the nearest tenth, with halves rounded up, and it's left out only when there are no possessions. Which columns it's worked out from, and how it's printed, are only tested.

## What's checked as it runs
A foul can only give a number of free throws that its kind allows, only a personal or flagrant foul can have an `&`, and a technical foul names nobody as fouled. A player's name can't have a digit.

## What's only tested
- The rest of reading a word as a code, and reading the rosters and the marks, including that the teams' names differ, that periods come in order, and that the clock is under 1000 minutes and runs down.
- The rest of what's printed: descriptions, names and labels, the possession and clock columns, the points part's +/-, each team's heading with its count of possessions, the tables' layout, the reasons for refusals and which mistake is named first. So is which lineups are listed when they have no points, and in what order.
- The box score's columns from FG to TF, its Team row, and Net.
- That the explicit codes, as text, read back as the same game.

Besides examples, the tests:
- end a game's lines with every kind of line break, with and without comments.
- spell each kind of code, with and without team letters.
- play out random games whose truth is known, write them in the shortest codes, and compare the explicit codes, possessions, clock, running score, points and every cell of the box score. These have overtimes, held balls, field goals with no number, fouls that come with a basket, take fouls, shared technical free throws, technical fouls while a free throw is due or a miss is loose, and shooters who leave the court.
- follow the advice in random codes' refusals, and check that `&` is offered just when it would be accepted.
- build games from whichever random codes are accepted, and read their explicit codes back in.
