# Notes

## Open questions about the spec
- **Which five get a free throw's points after a substitution?** The spec says "the five players on court". They go to the five who were on court at the foul, as in official plus-minus figures.
- **May a later play settle a shared number?** The spec says "only when the play allows just one of them", so no. If both teams have an 11 on court, `r11` is refused, whatever follows it.
- **What happens after a code that can't be resolved?** Every later inference would rest on a guess, so the command stops there and prints no account.
- **The spec gives only three codes.** The rest of the notation, and the layout of the file, are this program's own.

## Rules that must always hold
1. A number that both teams have on court is never guessed. A code is accepted only if exactly one team could have made the play.
2. Nobody is credited with a play from the bench, and each team always has five different players on court.
3. Only the team with the ball shoots or turns it over.
4. An offensive rebound continues the same possession.
5. Free throws go to the team that was fouled, and play doesn't go on until they've all been taken.
6. Player points and lineup points each add up to the team's score, and what one team's lineups allow is what the other team scored.
7. The explicit codes, read back in, give the same game.
