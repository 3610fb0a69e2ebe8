# Five corner roofs. The first three are copies, the fourth is their mirror image, and the fifth is
# in another material.

o first
usemtl tile
v 0 0 100
v 60 0 100
v 0 40 100
v 0 0 130
f 1 3 2
f 1 2 4
f 1 4 3
f 2 3 4

o moved
usemtl tile
v 200 0 100
v 260 0 100
v 200 40 100
v 200 0 130
f 5 7 6
f 5 6 8
f 5 8 7
f 6 7 8

o turned
usemtl tile
v 400 0 120
v 400 60 120
v 360 0 120
v 400 0 150
f 9 11 10
f 9 10 12
f 9 12 11
f 10 11 12

o mirrored
usemtl tile
v 600 0 100
v 540 0 100
v 600 40 100
v 600 0 130
f 14 15 13
f 16 14 13
f 15 16 13
f 16 15 14

o slate
usemtl slate
v 800 0 100
v 860 0 100
v 800 40 100
v 800 0 130
f 17 19 18
f 17 18 20
f 17 20 19
f 18 19 20
