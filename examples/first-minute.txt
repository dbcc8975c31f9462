home Hawks
23 Okafor
11 Reyes
4 Diaz
5 Lin
32 Novak

visitors Owls
23 Berg
5 Cole
7 Tanaka
10 Moss
44 Petit

q1 @10:00 j32 23m3 r11 11+2a4 @9:21 23+3
