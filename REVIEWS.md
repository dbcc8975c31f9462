# Reviews

## 2027-01-07, at 35e28ba: no bug found

### What was tried
- **A separate model,** written from README.md and NOTES.md, on 6,000 random games of 610,000 codes and marks in all, with five numbers on both rosters. It agreed on each play's team, possession, clock and score, and on every cell of the points part and the box score. Each game's explicit codes read back as the same account, and all 4,758 codes that the model refused were refused at that code.
- **About 80 edge cases by hand.** Most were field goals with no number, next to free throws, technical fouls, `&`, and-ones, team letters, lineup changes and new periods. The rest were malformed codes and marks. The 24 given cases pass too.
- **Odd files:** a byte order mark, CRLF, tabs, no-break spaces, Latin-1, UTF-16, control and wide characters in names, names that look like codes, no plays, the same game twice, and a link. Also wrong options, a full disk and closed streams.
- **Large files:** 300,000 codes in one possession, 300,000 marks, 200,000 substitutions, 50,000 periods, 50,000 lineups, and 20,000 technical free throws due at once. Each took under a second.

### For the owner to decide
None of these breaks a written rule, but each could hurt a user. The teams are README.md's, with a 12 on both benches.

1. **A roster line written `#23 Okafor` is a comment.** Okafor is left out with no warning, and the sixth player starts. The Owls' 23 is then the only one, so `j32 m2 r23` gives them the rebound, where it would have been refused as either team's. The program itself prints numbers as `#23`. Should such a line in a roster be refused?
2. **Plays on the last roster line become part of a name.** That happens with `cat rosters plays` when the first file has no final line break. If the plays are all on one line, as in `q1 j32 +2 7+3`, it exits with 0, the score is 0-0, and a player is called `Weberq1 j32 +2 7+3`. Should a file with no `q1` be refused, or get a warning?
3. **A technical foul on a bench player can go to the other team.** NOTES.md says to write it as the bench's, but README.md's table doesn't. With the Owls' 12 on court and the Hawks' 12 on the bench, `12tf 23+1` charges the Owls and gives the Hawks the point. Should it need a letter when both rosters have the number?
4. **A free throw that's awarded but never shot can't be written,** as when a lane violation cancels it. After `j32 7f11x2 +`, both `t` and `q2` are refused. The analyst has to go back and change the award, or record a miss that never happened. Should there be a code for it?
5. **A substitution typed ahead of a put-back stops the game.** `j32 m2 r11 12/11 +2` is refused, saying that the shooter's number is needed, but `11+2` there is refused too. The cure is to move the substitution after the shot, and the message doesn't say so. This is the open question in NOTES.md.
6. **A lineup change with no mark before it moves minutes with no warning.** In `@10:00 j32 +2 7+2 12/32 11+2 @0:00`, the starters have two possessions in 0:00, and 12 has all ten minutes. Likewise, the next period's five typed just before `q2` get whatever was left on the clock. README.md gives the rule. Should the box score point out a five with plays but no time?
