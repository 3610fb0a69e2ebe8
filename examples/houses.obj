# Three watertight houses of different heights, with the same roof.
o b1
v 0 0 0
v 90 0 0
v 90 0 30
v 0 0 30
v 90 60 0
v 90 60 30
v 0 60 0
v 0 60 30
v 70 30 55
v 20 30 55
usemtl brick
f 1 2 3
f 1 3 4
f 2 5 6
f 2 6 3
f 5 7 8
f 5 8 6
f 7 1 4
f 7 4 8
usemtl tile
f 4 3 9
f 4 9 10
f 3 6 9
f 6 8 10
f 6 10 9
f 8 4 10
o b2
v 200 0 0
v 290 0 0
v 290 0 31
v 200 0 31
v 290 60 0
v 290 60 31
v 200 60 0
v 200 60 31
v 270 30 56
v 220 30 56
usemtl brick
f 11 12 13
f 11 13 14
f 12 15 16
f 12 16 13
f 15 17 18
f 15 18 16
f 17 11 14
f 17 14 18
usemtl tile
f 14 13 19
f 14 19 20
f 13 16 19
f 16 18 20
f 16 20 19
f 18 14 20
o b3
v 400 90 32
v 400 0 32
v 400 0 0
v 340 90 32
v 400 90 0
v 340 0 32
v 340 90 0
v 340 0 0
v 370 70 57
v 370 20 57
usemtl brick
f 21 22 23
f 24 21 25
f 26 24 27
f 22 26 28
usemtl tile
f 29 30 22
f 26 30 24
f 22 30 26
usemtl brick
f 25 21 23
f 27 24 25
f 28 26 27
f 23 22 28
usemtl tile
f 21 29 22
f 24 29 21
f 30 29 24
