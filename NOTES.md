# Notes

## Rules that must always hold
1. A shared number is never guessed. A code is accepted only if exactly one team could have made the play, and a later play never settles it. A number is shared if both teams have it on court or, for a technical foul, on their rosters.
2. Nobody is credited with a play from the bench, and each team always has five different players on court.
3. Only the team with the ball shoots or turns it over.
4. An offensive rebound continues the same possession.
5. Free throws go to the team that was fouled, and play doesn't go on until they've all been taken.
6. A field goal with no number is never credited to anyone but the player who just got the ball, and is never taken for a free throw.
7. In every table, player points and lineup points each add up to the team's score. What one team's lineups allow is what the other team scored, and its players' +/- add up to five times its margin.
8. No time or possession is lost or counted twice. Each team's lineups' minutes add up to the time that the marks cover, and its players' to five times that. Each possession counts for exactly one lineup of each team.
9. The explicit codes, read back in, give the same game.
10. A number directly after a line's first `#`, or inside a player's name, is never passed over in silence.
11. A code that a refusal offers, for either team or with `&`, is accepted in place of the refused one.

## Other rules
- A code that can't be resolved is refused. The command stops there, and prints no account.
- A possession begins with its first recorded play, so a basket or a defensive rebound at the buzzer doesn't give the other team one. A new period always starts a new possession.
- A foul that comes with a score, whether an and-one or one with `&`, belongs to that score's possession, and so do its free throws. A technical foul and its free throws belong to none, though their points count.
- Nobody has the ball when a period begins. The first play has to fit just one team, or have a team letter.
- A miss needs its rebound, a foul or a jump ball before the next shot or turnover, unless the period ends. A missed free throw needs one only if it's the last for a personal foul, or the first of a one-and-one.
- A field goal with no number is by the player who got a rebound, a steal or a jump ball in the play just before it, in the same period. Only clock marks and lineup changes may come in between. It's refused while that player is off court, and is theirs if they're back. As with any shot, the shooter can't have the assist, so `r11 +2a11` is refused.
- With no such player, it's refused because a free throw is due, or else because a miss has no rebound, or else because the shooter's number is needed, whatever team letter, assist or block it has.
- A personal foul with `x1`, or a personal or flagrant foul with `&`, is accepted only from a team that has just been scored on, with no free throw due. The score may be a field goal or a personal foul's last free throw, and clock marks, lineup changes and technical fouls may come in between. No other code takes `&`.
- A foul with `&` is described like any other of its kind, and leaves the ball where that would. With no free throws, the team that scored has it again. A flagrant foul always gives some, so `&7ffx0` is refused.
- With `x1`, a foul is the same play with or without `&`, and its explicit code has none. Only then is the scorer of a field goal taken to be the one fouled, unless the code names someone else.
- A take foul is accepted just where a personal foul with no free throws is, and is in the possession that that would be in. It's never a foul on the basket. It gives exactly one free throw, and the fouled team keeps the ball, made or missed.
- Anyone on court for the fouled team may shoot a take foul's free throw, or either of a technical foul's. A bare `+` or `m` means the player fouled, or the technical foul's first shooter.
- A free throw counts for the five who were on court at the foul. No flagrant foul comes between free throws.
- The analyst says how many free throws a foul gives. Team fouls, the bonus and fouling out aren't tracked, since they differ between leagues.
- Technical free throws are shot before any others that are due, in the order of their fouls.
- If a shooter is substituted before a free throw, the next one has to name a player on court. That player gets the point, and so does the lineup from the foul.
- A file may end at any point, even with free throws due, so a game in progress can be read.
- Periods are numbered from 1 with no gaps, and a mark of 1000 minutes or more is refused. The clock can't go up within a period, and a mark is shown beside the next play. One that's followed by another mark, or by the end of its period, appears only in the explicit codes.
- The time between two marks in a period goes to the five on court at the later one, even between free throws. A period that another follows runs on from its last mark to 0:00, for the five on court at its end, even if the next is empty. No other time is anyone's.
- For each team, a possession goes to the five credited with its last play other than a rebound, whichever team made that play.
- A line ends at any of Unicode's line breaks, such as a lone CR or U+2028, and so does a comment or a name.
- A line whose first `#` is directly followed by a digit from 0 to 9 is refused for that, whatever else is wrong with it. A mistake on an earlier line is named first, and so is a missing or short roster if the line is among the plays.
- A file is refused, at the second team's line, if both teams' names would print exactly alike. That's after a comment is cut off, spaces are made single and control characters are replaced. Capitals count as a difference, and so do characters that only look alike.
- Jersey numbers are compared as written, so 0 and 00 are different players. A player's name is optional. Codes may be in either case.
- In the points part, lineups are listed in the order that they first played, with their numbers in roster order. Five who are credited with no play aren't listed, as between two substitutions in a row, or if they were on court only for an earlier foul's free throws.
- The box score lists those fives, and any others with time above zero. Most minutes come first, and ties go in the order that they were first credited with time or with a play that isn't a lineup change. Time is credited at the later mark, or at the period's end, and two equal marks credit nobody.
