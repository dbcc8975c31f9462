# Notes

## Open questions about the spec
- **Which five get a free throw's points after a substitution?** The spec says "the five players on court". They go to the five who were on court at the foul, as in official plus-minus figures.
- **May a later play settle a shared number?** The spec says "only when the play allows just one of them", so no. If both teams have an 11 on court, `r11` is refused, whatever follows it.
- **What happens after a code that can't be resolved?** Every later inference would rest on a guess, so the command stops there and prints no account.
- **The spec gives only three codes.** The rest of the notation, and the layout of the file, are this program's own.

## Rules that must always hold
1. A number that both teams have on court is never guessed. A code is accepted only if exactly one team could have made the play.
2. Nobody is credited with a play from the bench, and each team always has five different players on court.
3. Only the team with the ball shoots or turns it over.
4. An offensive rebound continues the same possession.
5. Free throws go to the team that was fouled, and play doesn't go on until they've all been taken.
6. Player points and lineup points each add up to the team's score, and what one team's lineups allow is what the other team scored.
7. The explicit codes, read back in, give the same game.

## Other rules
- A possession begins with its first recorded play, so a basket or a defensive rebound at the buzzer doesn't give the other team one. A new period always starts a new possession.
- An and-one belongs to the basket's possession. A technical foul and its free throws belong to none, though their points count.
- Nobody has the ball when a period begins. The first play has to fit just one team, or have a team letter.
- A miss needs its rebound, a foul or a jump ball before the next shot or turnover, unless the period ends. A missed free throw needs one only if it's the last for a personal foul, or the first of a one-and-one.
- A personal foul gives a single free throw only when the other team has just scored. The scorer of a field goal shoots it, unless the code names someone else.
- The analyst says how many free throws a foul gives. Team fouls, the bonus and fouling out aren't tracked, since they differ between leagues.
- Technical free throws are shot before any others that are due, in the order of their fouls. A technical foul on a player who isn't on court is written as the bench's.
- If a shooter is substituted before a free throw, the next one has to name a player on court. That player gets the point, and so does the lineup from the foul.
- A file may end at any point, even with free throws due, so a game in progress can be read.
- Periods are numbered from 1 with no gaps, and may have any length. The clock can't go up within a period, and a mark is shown beside the next play. One that's followed by another mark, or by the end of its period, appears only in the explicit codes.
- A line ends at any of Unicode's line breaks, such as a lone CR or U+2028, and so does a comment or a name.
- Jersey numbers are compared as written, so 0 and 00 are different players. A player's name is optional. Codes may be in either case.
- Lineups are listed in the order that they first played, with their numbers in roster order. Five who were on court for no play, as between two substitutions in a row, aren't listed.
