# Reviews

## 2027-01-07, at 35e28ba: no bug found

### What was tried
- **A separate model,** written from README.md and NOTES.md, on 6,000 random games of 610,000 codes and marks in all, with five numbers on both rosters. It agreed on each play's team, possession, clock and score, and on every cell of the points part and the box score. Each game's explicit codes read back as the same account, and all 4,758 codes that the model refused were refused at that code.
- **About 80 edge cases by hand.** Most were field goals with no number, next to free throws, technical fouls, `&`, and-ones, team letters, lineup changes and new periods. The rest were malformed codes and marks. The 24 given cases pass too.
- **Odd files:** a byte order mark, CRLF, tabs, no-break spaces, Latin-1, UTF-16, control and wide characters in names, names that look like codes, no plays, the same game twice, and a link. Also wrong options, a full disk and closed streams.
- **Large files:** 300,000 codes in one possession, 300,000 marks, 200,000 substitutions, 50,000 periods, 50,000 lineups, and 20,000 technical free throws due at once. Each took under a second.

### For the owner to decide
None of these breaks a written rule, but each could hurt a user. The teams are README.md's, with a 12 on both benches.

1. **A roster line written `#23 Okafor` is a comment.** Okafor is left out with no warning, and the sixth player starts. The Owls' 23 is then the only one, so `j32 m2 r23` gives them the rebound, where it would have been refused as either team's. The program itself prints numbers as `#23`. Should such a line in a roster be refused?
2. **Plays on the last roster line become part of a name.** That happens with `cat rosters plays` when the first file has no final line break. If the plays are all on one line, as in `q1 j32 +2 7+3`, it exits with 0, the score is 0-0, and a player is called `Weberq1 j32 +2 7+3`. Should a file with no `q1` be refused, or get a warning?
3. **A technical foul on a bench player can go to the other team.** NOTES.md says to write it as the bench's, but README.md's table doesn't. With the Owls' 12 on court and the Hawks' 12 on the bench, `12tf 23+1` charges the Owls and gives the Hawks the point. Should it need a letter when both rosters have the number?
4. **A free throw that's awarded but never shot can't be written,** as when a lane violation cancels it. After `j32 7f11x2 +`, both `t` and `q2` are refused. The analyst has to go back and change the award, or record a miss that never happened. Should there be a code for it?
5. **A substitution typed ahead of a put-back stops the game.** `j32 m2 r11 12/11 +2` is refused, saying that the shooter's number is needed, but `11+2` there is refused too. The cure is to move the substitution after the shot, and the message doesn't say so. This is the open question in NOTES.md.
6. **A lineup change with no mark before it moves minutes with no warning.** In `@10:00 j32 +2 7+2 12/32 11+2 @0:00`, the starters have two possessions in 0:00, and 12 has all ten minutes. Likewise, the next period's five typed just before `q2` get whatever was left on the clock. README.md gives the rule. Should the box score point out a five with plays but no time?

## 2027-01-07, at 747a9cc: no bug found

A second look at the same code, where the review above didn't look.

### What was tried
- **600 games of 70 codes,** built from whichever random codes were accepted, with seven numbers on both rosters, 0 and 00 among them. Each description names the right players, and I read every wording that came up against its code. Possessions alternate within each period.
- **One change at a time to those games.** Swapping home and visitors only swaps the box score's halves. Capitals change nothing, and added clock marks leave the points part alone. The four `--only` parts make up the whole account.
- **The advice in refusals.** In all 8,962 that said "it could be either team", both of the codes offered were accepted as written.
- **The ticket's promise that old files give the same account.** A build from before it (76e1ea3) gave the same output on the 300 games with no short form, and on 27,895 part-games, refusals included.
- **Every Unicode character in a name,** other than spaces, line breaks and `#`. The explicit codes always read back as the same account.
- **Files:** the example cut at every byte, a file replaced during 500 runs, a slow named pipe, non-blocking input and output, odd file names, and the program's output fed back in or added to its input. A cut inside a code can leave another code, as `htf` leaves `ht`, but no earlier play changes.

### For the owner to decide
None of these breaks a written rule. The teams are those of examples/hawks-owls.txt, where both have a 5 and a 23 on court.

1. **A double foul can't be written, and with shared numbers both fouls go to the defense.** `j32 5f23 23f5` charges the Owls' Cole and Berg, with no warning. `h23f5` is refused, and the `of` that the refusal suggests adds a turnover and gives away the ball. Should there be a code for it?
2. **A forgotten `&` can give free throws to the wrong team.** `j32 11+2 5f23x2 + +` makes it 2-2 for 4-0, as README.md warns. With unshared numbers, `j32 11+2 7f11x2` is refused, but the message suggests an offensive foul and doesn't mention `&`. A flagrant foul, as in `j32 11+2 7ff11 + +`, is accepted, and gives each team one more possession. Should the refusal offer `&7f11x2`?
3. **One missed play can swap the teams of the baskets after it.** `j32 23t 5+2 23+3` is 3-2. Without the `23t` it's 2-3, with no warning. That follows from inferring the team from the ball, and lasts until a number that isn't shared. Should README.md warn of it?
4. **A slip in a roster can make a shared number look unshared.** With `4 Diaz  5 Lin` on one line, there's a player called `Diaz 5 Lin`, and the sixth player starts. With that, or with `05 Lin`, `j32 23m3 r5 +2` gives the Owls the rebound and the basket, where it would have been refused as either team's. Should a number inside a name, or one like `05`, get a warning?
5. **A `#` before a number in the plays drops the rest of the line.** In `j32 11+2 #7+2 4+3`, two baskets are lost with no warning. It's like the earlier review's first case. Should a `#` directly before a digit be refused everywhere?
6. **A period's first mark is taken on trust.** `@100:00` for `@10:00` gives each starter 90 more minutes. If q2's `@10:00` is forgotten and its first mark is `@9:00`, that minute is nobody's, as README.md says. Should the box score show how much of each period the marks cover?
7. **A shooter fouled on a miss gets an attempt if the miss was typed.** After `j32 11m2 7f11x2 + +`, Reyes is 0-1. README.md says to write only the foul, but watching live, the miss may be typed before the call is clear. Should the account point out a miss that's followed by a foul on its shooter?
8. **Two small things about pasted text.** One Latin-1 byte, even in a comment, refuses the file with no line number. An invisible direction mark (U+200E or U+200F) in a name is printed as U+FFFD. Should the first say where, and the second be dropped?
