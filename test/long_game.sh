#!/bin/sh
# Runs a game of 300,000 codes, about 600 times a real one, through the built program.
set -eu

printf '%s\n' 'home Hawks' 23 11 4 1 2 3 'visitors Owls' 23 5 6 7 8 q1 > game
awk 'BEGIN { for (i = 0; i < 30000; i++) print "jh 23m3 r11 11+2a4 3/1 2f23x2 + 1/3 m r4" }' >> game

"$PROGRAM" game > account
grep -qx 'Hawks: 60,000 points in 30,000 possessions' account
grep -qx 'Owls: 30,000 points in 30,000 possessions' account

# The explicit codes give the same account.
"$PROGRAM" game --only codes | "$PROGRAM" | cmp - account

# So does leaving out the number of each put-back.
sed 's/ 11+2a4 / +2a4 /' game | "$PROGRAM" | cmp - account

# The box score of 20,000 periods, each of the greatest length that a mark allows.
printf '%s\n' 'home Hawks' 23 11 4 1 2 3 'visitors Owls' 23 5 6 7 8 > game
awk 'BEGIN { for (i = 1; i <= 20000; i++) print "q" i, "@999:59.9 11+2 @0:00.3 3/1 5+3 @0:00 1/3" }' >> game

"$PROGRAM" game --only box | tr -s ' ' > box
grep -qx '23 11 4 1 2 19999866:40 20000 0 40000 0 200.0 - -' box
grep -qx '23 11 4 2 3 100:00 0 20000 0 60000 - 300.0 -' box
grep -qx 'Total 99999833:20 40000 20000-20000 0-0 0-0 0 0 0 0 0 0 0 0 -20000' box
