// Models whose parts have several materials, for tests of `--by-material`.
import ./samples { model }

// Three houses of different heights have one roof. The last is turned, and listed in another order.
pub const houses = model("""
  o b1, v 0 0 0, v 90 0 0, v 90 0 30, v 0 0 30, v 90 60 0, v 90 60 30, v 0 60 0, v 0 60 30
  v 70 30 55, v 20 30 55
  usemtl brick, f 1 2 3, f 1 3 4, f 2 5 6, f 2 6 3, f 5 7 8, f 5 8 6, f 7 1 4, f 7 4 8
  usemtl tile, f 4 3 9, f 4 9 10, f 3 6 9, f 6 8 10, f 6 10 9, f 8 4 10
  o b2, v 200 0 0, v 290 0 0, v 290 0 31, v 200 0 31, v 290 60 0, v 290 60 31, v 200 60 0
  v 200 60 31, v 270 30 56, v 220 30 56
  usemtl brick, f 11 12 13, f 11 13 14, f 12 15 16, f 12 16 13, f 15 17 18, f 15 18 16, f 17 11 14
  f 17 14 18
  usemtl tile, f 14 13 19, f 14 19 20, f 13 16 19, f 16 18 20, f 16 20 19, f 18 14 20
  o b3, v 400 90 32, v 400 0 32, v 400 0 0, v 340 90 32, v 400 90 0, v 340 0 32, v 340 90 0
  v 340 0 0, v 370 70 57, v 370 20 57
  usemtl brick, f 21 22 23, f 24 21 25, f 26 24 27, f 22 26 28
  usemtl tile, f 29 30 22, f 26 30 24, f 22 30 26
  usemtl brick, f 25 21 23, f 27 24 25, f 28 26 27, f 23 22 28
  usemtl tile, f 21 29 22, f 24 29 21, f 30 29 24
  """)

// One wall has six windows, each a frame around a pane.
pub const facade = model("""
  o b1, v 0 0 30, v 0 0 0, v 9 0 9, v 9 0 23, v 30 0 0, v 21 0 9, v 30 0 30, v 21 0 23, v 39 0 9
  v 39 0 23, v 60 0 0, v 51 0 9, v 60 0 30, v 51 0 23, v 69 0 9, v 69 0 23, v 90 0 0, v 81 0 9
  v 90 0 30, v 81 0 23, v 99 0 9, v 99 0 23, v 120 0 0, v 111 0 9, v 120 0 30, v 111 0 23, v 129 0 9
  v 129 0 23, v 150 0 0, v 141 0 9, v 150 0 30, v 141 0 23, v 159 0 9, v 159 0 23, v 180 0 0
  v 171 0 9, v 180 0 30, v 171 0 23, v 10 0 10, v 10 0 22, v 20 0 10, v 20 0 22, v 40 0 10
  v 40 0 22, v 50 0 10, v 50 0 22, v 70 0 10, v 70 0 22, v 80 0 10, v 80 0 22, v 100 0 10
  v 100 0 22, v 110 0 10, v 110 0 22, v 130 0 10, v 130 0 22, v 140 0 10, v 140 0 22, v 160 0 10
  v 160 0 22, v 170 0 10, v 170 0 22
  usemtl brick, f 1 2 3, f 1 3 4, f 2 5 6, f 2 6 3, f 5 7 8, f 5 8 6, f 7 1 4, f 7 4 8, f 7 5 9
  f 7 9 10, f 5 11 12, f 5 12 9, f 11 13 14, f 11 14 12, f 13 7 10, f 13 10 14, f 13 11 15
  f 13 15 16, f 11 17 18, f 11 18 15, f 17 19 20, f 17 20 18, f 19 13 16, f 19 16 20, f 19 17 21
  f 19 21 22, f 17 23 24, f 17 24 21, f 23 25 26, f 23 26 24, f 25 19 22, f 25 22 26, f 25 23 27
  f 25 27 28, f 23 29 30, f 23 30 27, f 29 31 32, f 29 32 30, f 31 25 28, f 31 28 32, f 31 29 33
  f 31 33 34, f 29 35 36, f 29 36 33, f 35 37 38, f 35 38 36, f 37 31 34, f 37 34 38
  usemtl frame, f 4 3 39, f 4 39 40, f 3 6 41, f 3 41 39, f 6 8 42, f 6 42 41, f 8 4 40, f 8 40 42
  f 10 9 43, f 10 43 44, f 9 12 45, f 9 45 43, f 12 14 46, f 12 46 45, f 14 10 44, f 14 44 46
  f 16 15 47, f 16 47 48, f 15 18 49, f 15 49 47, f 18 20 50, f 18 50 49, f 20 16 48, f 20 48 50
  f 22 21 51, f 22 51 52, f 21 24 53, f 21 53 51, f 24 26 54, f 24 54 53, f 26 22 52, f 26 52 54
  f 28 27 55, f 28 55 56, f 27 30 57, f 27 57 55, f 30 32 58, f 30 58 57, f 32 28 56, f 32 56 58
  f 34 33 59, f 34 59 60, f 33 36 61, f 33 61 59, f 36 38 62, f 36 62 61, f 38 34 60, f 38 60 62
  usemtl glass, f 39 41 42, f 39 42 40, f 43 45 46, f 43 46 44, f 47 49 50, f 47 50 48, f 51 53 54
  f 51 54 52, f 55 57 58, f 55 58 56, f 59 61 62, f 59 62 60
  """)

// The two glass panes are worth 88, which is just what their shape costs. The two with no material
// are worth 100.
pub const tied_panes = model("""
  o b1, v 0 0 0, v 6 0 0, v 6 4 0, v 0 4 0, v 0 0 -5
  usemtl glass, f 1 2 3, f 1 3 4
  usemtl brick, f 2 1 5
  o b2, v 20 0 0, v 26 0 0, v 26 4 0, v 20 4 0, v 20 -1 -6, v 20 0 -6
  usemtl glass, f 6 7 8, f 6 8 9
  usemtl brick, f 6 10 11
  o b3, v 40 0 0, v 46 0 0, v 46 4 0, v 40 4 0, v 40 -1 -7, v 40 0 -7
  usemtl, f 12 13 14, f 12 14 15
  usemtl brick, f 12 16 17
  o b4, v 60 0 0, v 66 0 0, v 66 4 0, v 60 4 0, v 60 -1 -8, v 60 0 -8
  usemtl, f 18 19 20, f 18 20 21
  usemtl brick, f 18 22 23
  """)

// Two houses are the same, and two roofs stand alone. A third house has that roof too.
pub const twin_houses = model("""
  o b1, v 0 0 0, v 90 0 0, v 90 0 30, v 0 0 30, v 90 60 0, v 90 60 30, v 0 60 0, v 0 60 30
  v 70 30 55, v 20 30 55
  usemtl brick, f 1 2 3, f 1 3 4, f 2 5 6, f 2 6 3, f 5 7 8, f 5 8 6, f 7 1 4, f 7 4 8
  usemtl tile, f 4 3 9, f 4 9 10, f 3 6 9, f 6 8 10, f 6 10 9, f 8 4 10
  o b2, v 200 0 0, v 290 0 0, v 290 0 30, v 200 0 30, v 290 60 0, v 290 60 30, v 200 60 0
  v 200 60 30, v 270 30 55, v 220 30 55
  usemtl brick, f 11 12 13, f 11 13 14, f 12 15 16, f 12 16 13, f 15 17 18, f 15 18 16, f 17 11 14
  f 17 14 18
  usemtl tile, f 14 13 19, f 14 19 20, f 13 16 19, f 16 18 20, f 16 20 19, f 18 14 20
  o b3, v 400 0 0, v 490 0 0, v 490 0 31, v 400 0 31, v 490 60 0, v 490 60 31, v 400 60 0
  v 400 60 31, v 470 30 56, v 420 30 56
  usemtl brick, f 21 22 23, f 21 23 24, f 22 25 26, f 22 26 23, f 25 27 28, f 25 28 26, f 27 21 24
  f 27 24 28
  usemtl tile, f 24 23 29, f 24 29 30, f 23 26 29, f 26 28 30, f 26 30 29, f 28 24 30
  o b4, v 600 0 0, v 690 0 0, v 670 30 25, v 620 30 25, v 690 60 0, v 600 60 0
  usemtl tile, f 31 32 33, f 31 33 34, f 32 35 33, f 35 36 34, f 35 34 33, f 36 31 34
  o b5, v 800 0 0, v 800 90 0, v 770 70 25, v 770 20 25, v 740 90 0, v 740 0 0
  usemtl tile, f 37 38 39, f 37 39 40, f 38 41 39, f 41 42 40, f 41 40 39, f 42 37 40
  """)

// A wedge on a wall, a copy that's turned, a mirror image, and one in another material.
pub const wedges = model("""
  o b1, v 0 0 0, v 0 4 0, v 6 0 0, v 0 0 3, v 0 0 -5, v -1 0 -5
  usemtl tile, f 1 2 3, f 1 3 4, f 1 4 2, f 3 2 4
  usemtl brick, f 1 5 6
  o b2, v 20 6 0, v 23 0 0, v 20 0 0, v 20 0 4, v 14 0 0, v 14 -1 0
  usemtl tile, f 7 8 9, f 10 8 7, f 10 7 9, f 8 10 9
  usemtl brick, f 11 12 9
  o b3, v 34 0 0, v 40 4 0, v 40 0 0, v 40 0 3, v 41 0 -7, v 40 0 -7
  usemtl tile, f 13 14 15, f 16 13 15, f 14 16 15, f 16 14 13
  usemtl brick, f 17 18 15
  o b4, v 60 0 0, v 60 4 0, v 66 0 0, v 60 0 3, v 60 0 -8, v 59 0 -8
  usemtl slate, f 19 20 21, f 19 21 22, f 19 22 20, f 21 20 22
  usemtl brick, f 19 23 24
  """)

// Two panes stand alone, a third has one corner of its own, and a fourth has none.
pub const small_panes = model("""
  o b1, v 0 0 0, v 6 0 0, v 0 4 0
  usemtl glass, f 1 2 3
  o b2, v 20 0 0, v 26 0 0, v 20 4 0
  usemtl glass, f 4 5 6
  o b3, v 40 0 0, v 46 0 0, v 40 4 0, v 40 0 -5
  usemtl glass, f 7 8 9
  usemtl brick, f 8 7 10
  o b4, v 60 0 0, v 66 0 0, v 60 4 0, v 60 0 -6
  usemtl glass, f 11 12 13
  usemtl brick, f 12 11 14, f 11 13 14
  """)

// The same, but so far apart that coordinates take eight bytes.
pub const far_panes = small_panes.replace(
  "v 20 0 0\nv 26 0 0\nv 20 4 0",
  "v 5000000000 0 0\nv 5000000006 0 0\nv 5000000000 4 0",
)
