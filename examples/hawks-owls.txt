# The first five on each roster start. Both teams have a 23 and a 5.
home Hawks
23 Okafor
11 Reyes
4 Diaz
5 Lin
32 Novak
00 Shaw
12 Amari

visitors Owls
23 Berg
5 Cole
7 Tanaka
10 Moss
44 Petit
3 Quinn
21 Weber

q1 @10:00 j32
23m3 r11 11+2a4
@9:21 23+3a7                # the Owls have the ball, so this is their 23
5ts10 10+2 32fx1 m rh5      # either 5 could have rebounded, so it needs the h
@8:30 4m2b44 rh 23f11x2 + 00/32 3/10 +
7m2 r00 @7:48 00+3a23
44of @0:02.5 5m3

q2 @10:00 h=23,11,4,5,12
3+2 htf 23+1
12+2a5 @9:10 5m3 r44 44+2
