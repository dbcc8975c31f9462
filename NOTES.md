# Notes

## Open questions about the spec
- **Which five get a free throw's points after a substitution?** The spec says "the five players on court". They go to the five who were on court at the foul, as in official plus-minus figures.
- **May a later play settle a shared number?** The spec says "only when the play allows just one of them", so no. If both teams have an 11 on court, `r11` is refused, whatever follows it.
- **What happens after a code that can't be resolved?** Every later inference would rest on a guess, so the command stops there and prints no account.
- **Can the team that was just scored on foul for two shots, a one-and-one or none?** Some leagues call that for a foul away from the ball as a shot goes in. Here they have the ball by then, so `1+2 v5f2x2` is refused, and with shared numbers `1+2 23f11x2` is read as the scoring team's foul. The alternative is to allow both, and ask for a letter on such fouls after every basket.
- **Can a foul give one shot and the ball with no basket,** as the NBA's take foul does? There's no code for it but a flagrant foul's `ffx1`. Just after a basket, `fx1` is always an and-one, however far the clock has run, so with a shared number a take foul written that way goes to the wrong team.
- **Is a two-shot flagrant foul on a made basket in that basket's possession?** Only `x1` says that a foul was on the basket, so `1+2 5ff1` gives the fouling team a possession, and the shooters a new one.
- **May two players share a technical foul's two shots, or a flagrant foul come between free throws?** Both are refused.
- **Should the play-by-play show a clock mark that has no play after it?** It doesn't, as with `@0:00 q2`. The alternative is a row of its own.
- **May both teams have the same name?** They may, and then the play-by-play's Team column doesn't tell them apart. `Team #1` and `Team #2` are both `Team`, since `#` starts a comment. The alternative is to refuse the file.
- **The spec gives only three codes.** The rest of the notation, and the layout of the file, are this program's own.

## Rules that must always hold
1. A number that both teams have on court is never guessed. A code is accepted only if exactly one team could have made the play.
2. Nobody is credited with a play from the bench, and each team always has five different players on court.
3. Only the team with the ball shoots or turns it over.
4. An offensive rebound continues the same possession.
5. Free throws go to the team that was fouled, and play doesn't go on until they've all been taken.
6. Player points and lineup points each add up to the team's score, and what one team's lineups allow is what the other team scored.
7. The explicit codes, read back in, give the same game.

## Other rules
- A possession begins with its first recorded play, so a basket or a defensive rebound at the buzzer doesn't give the other team one. A new period always starts a new possession.
- An and-one belongs to the basket's possession. A technical foul and its free throws belong to none, though their points count.
- Nobody has the ball when a period begins. The first play has to fit just one team, or have a team letter.
- A miss needs its rebound, a foul or a jump ball before the next shot or turnover, unless the period ends. A missed free throw needs one only if it's the last for a personal foul, or the first of a one-and-one.
- A personal foul gives a single free throw only when the other team has just scored. The scorer of a field goal shoots it, unless the code names someone else.
- The analyst says how many free throws a foul gives. Team fouls, the bonus and fouling out aren't tracked, since they differ between leagues.
- Technical free throws are shot before any others that are due, in the order of their fouls. A technical foul on a player who isn't on court is written as the bench's.
- If a shooter is substituted before a free throw, the next one has to name a player on court. That player gets the point, and so does the lineup from the foul.
- A file may end at any point, even with free throws due, so a game in progress can be read.
- Periods are numbered from 1 with no gaps, and may have any length. The clock can't go up within a period, and a mark is shown beside the next play. One that's followed by another mark, or by the end of its period, appears only in the explicit codes.
- A line ends at any of Unicode's line breaks, such as a lone CR or U+2028, and so does a comment or a name.
- Jersey numbers are compared as written, so 0 and 00 are different players. A player's name is optional. Codes may be in either case.
- Lineups are listed in the order that they first played, with their numbers in roster order. Five who are credited with no play aren't listed, as between two substitutions in a row, or if they were on court only for an earlier foul's free throws.
