# Notes

## Rules that must always hold
1. A shared number is never guessed. A code is accepted only if exactly one team could have made the play, and a later play never settles it. A number is shared if both teams have it on court or, for a technical foul, on their rosters.
2. Nobody is credited with a play from the bench, and each team always has five different players on court.
3. Only the team with the ball shoots or turns it over.
4. An offensive rebound continues the same possession.
5. Free throws go to the team that was fouled, and play doesn't go on until they've all been taken.
6. A field goal with no number is never credited to anyone but the player who just got the ball, and is never taken for a free throw.
7. In every table, player points and lineup points each add up to the team's score. What one team's lineups allow is what the other team scored, and its players' +/- add up to five times its margin.
8. No time or possession is lost or counted twice. Each team's lineups' minutes add up to the time that the marks cover, and its players' to five times that. Each possession counts for exactly one lineup of each team.
9. The explicit codes, read back in, give the same game.
10. A number directly after a line's first `#`, or inside a player's name, is never passed over in silence.
11. A code that a refusal offers, for either team or with `&`, is accepted in place of the refused one.

## Other rules

### The ball and possessions
- Nobody has the ball when a period begins, so the first play has to fit just one team, or have a team letter. A basket, a turnover or a foul gives it to the other team, and a rebound or a jump ball to the team that got it. A technical foul and its free throws leave it alone.
- A miss needs its rebound, a foul or a jump ball before the next shot or turnover, unless the period ends.
- A possession begins with its first recorded play, so a basket or a defensive rebound at the buzzer doesn't give the other team one. A new period always starts a new possession.
- A foul that comes with a score, whether an and-one or one with `&`, belongs to that score's possession, and so do its free throws. A technical foul and its free throws belong to none.

### Field goals with no number
- The shooter has to have got the ball in the same period, and can't have the assist, so `r11 +2a11` is refused. If they left the court and came back, the shot is still theirs.
- If no player has just got the ball, the shot is refused because a free throw is due, or else because a miss has no rebound, or else because the shooter's number is needed, whatever team letter, assist or block it has.

### Fouls and free throws
- A personal foul with `x1`, or a foul with `&`, is accepted only from a team that has just been scored on, with no free throw due. The score may be a field goal or a personal foul's last free throw, and clock marks, lineup changes and technical fouls may come in between.
- With `x1`, such a foul is the same play with or without `&`, and its explicit code has none. Only then is the scorer of a field goal taken to be the one fouled, unless the code names someone else.
- A take foul is accepted just where a personal foul with no free throws is, and is in the possession that that would be in. It's never a foul on the basket.
- While a free throw is due, the only other codes that are accepted are lineup changes and technical fouls, and the period can't end. Technical free throws are shot before any others, in the order of their fouls.
- Only a personal foul's last free throw puts the ball in play, as a basket or a miss. A one-and-one's first is its last if it misses.
- Once a personal or flagrant foul's shooter is known, nobody else may shoot while they're on court. If any shooter has left, the next free throw has to name a player on court, who gets the point. For a technical foul's second free throw, a bare `+` or `m` means its first shooter.

### Time and lineups
- Periods are numbered from 1 with no gaps, and the clock can't go up within one.
- A mark is shown beside the next play. One that's followed by another mark, or by the end of its period, appears only in the explicit codes.
- Time that passes between free throws goes to the five on court at the later mark, and not to the five at the foul. The time that a period runs on to 0:00 goes to the five on court at its end, even if the next period is empty.
- In the points part, lineups are listed in the order that they first played, with their numbers in roster order. Five who are credited with no play aren't listed, as between two substitutions in a row, or if they were on court only for an earlier foul's free throws.
- In the box score, lineups with equal minutes go in the order that they were first credited with time or with a play that isn't a lineup change. Time is credited at the later mark, or at the period's end, and two equal marks credit nobody.

### The file
- A file may end at any point, even with free throws due, so a game in progress can be read.
- A line ends at any of Unicode's line breaks, such as a lone CR or U+2028, and so does a comment or a name.
- A line whose first `#` is directly followed by a digit from 0 to 9 is refused for that, whatever else is wrong with it. A mistake on an earlier line is named first, and so is a missing or short roster if the line is among the plays.
- Two teams have the same name if it would print exactly alike, and the file is refused at the second team's line. That's after a comment is cut off, spaces are made single and control characters are replaced. Capitals count as a difference, and so do characters that only look alike.
- Jersey numbers are compared as written, so 0 and 00 are different players.
