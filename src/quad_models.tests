// Models that have faces with four corners.
import ./samples { model }

// A roof slope, a copy that's turned, and one that's written as two triangles.
pub const slopes = model("""
  usemtl tile
  o a, v 0 0 0, v 90 0 0, v 60 30 25, v 20 30 25, f 1 2 3 4
  o b, v 200 0 0, v 200 90 0, v 170 60 25, v 170 20 25, f 5 6 7 8
  o c, v 400 0 0, v 490 0 0, v 460 30 25, v 420 30 25, f 9 10 11, f 9 11 12
  """)

// Two panes of glass, and one of brick.
pub const textured_panes = model("""
  vt 0 0, vn 0 -1 0
  usemtl glass, v 0 0 0, v 6 0 0, v 6 0 4, f 1/1/1 2/1/1 3/1/1 4/1/1, v 0 0 4, v 20 0 0, v 26 0 0
  v 26 0 4, v 20 0 4, f -4//1 -3//1 -2//1\t-1//1 # 5
  usemtl brick, v 40 0 0, v 46 0 0, v 46 0 4, v 40 0 4, f 9 10 11 -1
  """)
  .replace("\n", "\r\n")

// One quad isn't flat, and the other repeats a corner.
pub const bent_and_collapsed = model("""
  v 0 0 0, v 40 0 0, v 40 30 1, v 0 30 0, v 100 0 0, v 104 0 0, v 100 3 0, f 1 2 3 4, f 5 6 7 7
  """)

// One notched quad from each of its corners, and then as its two triangles.
pub const arrowheads = model("""
  v 0 0 0, v 4 1 0, v 8 0 0, v 4 6 0, f 1 2 3 4
  v 20 0 0, v 24 1 0, v 28 0 0, v 24 6 0, f 6 7 8 5
  v 40 0 0, v 44 1 0, v 48 0 0, v 44 6 0, f 11 12 9 10
  v 60 0 0, v 64 1 0, v 68 0 0, v 64 6 0, f 16 13 14 15
  v 80 0 0, v 84 1 0, v 88 0 0, v 84 6 0, f 18 19 20, f 18 20 17
  """)

// A quad that's barely concave and one that's barely convex, each followed by its two triangles.
pub const slivers = model("""
  f 1 2 3 4, f 6 7 8, f 6 8 5, f 9 10 11 12, f 13 14 15, f 13 15 16
  v 0 0 0, v 400000000000000000 400000000000000002 0
  v 800000000000000000 800000000000000002 0, v 0 800000000000000000 0
  v 0 0 5, v 400000000000000000 400000000000000002 5
  v 800000000000000000 800000000000000002 5, v 0 800000000000000000 5
  v 0 0 10, v 400000000000000000 400000000000000000 10
  v 800000000000000000 800000000000000002 10, v 0 800000000000000000 10
  v 0 0 15, v 400000000000000000 400000000000000000 15
  v 800000000000000000 800000000000000002 15, v 0 800000000000000000 15
  """)

// A bow tie, a quad with three corners in line, and one that's bent by exactly a right angle.
pub const borderline = model("""
  v 0 0 0, v 6 0 0, v 1 4 0, v 5 5 0, f 1 2 3 4
  v 20 0 0, v 23 0 0, v 28 0 0, v 24 6 0, f 5 6 7 8
  v 40 0 0, v 44 0 1, v 48 0 0, v 44 6 0, f 9 10 11 12
  """)

// Three houses of different heights have one roof, of two quads and two triangles.
pub const houses = model("""
  o b1, v 0 0 0, v 90 0 0, v 90 60 0, v 0 60 0, v 0 0 30, v 90 0 30, v 90 60 30, v 0 60 30
  v 20 30 55, v 70 30 55
  usemtl brick, f 1 2 6 5, f 2 3 7 6, f 3 4 8 7, f 4 1 5 8
  usemtl tile, f 5 6 10 9, f 6 7 10, f 7 8 9 10, f 8 5 9
  o b2, v 200 0 0, v 290 0 0, v 290 60 0, v 200 60 0, v 200 0 31, v 290 0 31, v 290 60 31
  v 200 60 31, v 220 30 56, v 270 30 56
  usemtl brick, f 11 12 16 15, f 12 13 17 16, f 13 14 18 17, f 14 11 15 18
  usemtl tile, f 15 16 20 19, f 16 17 20, f 17 18 19 20, f 18 15 19
  o b3, v 400 0 0, v 400 90 0, v 340 90 0, v 340 0 0, v 400 0 32, v 400 90 32, v 340 90 32
  v 340 0 32, v 370 20 57, v 370 70 57
  usemtl brick, f 21 22 26 25, f 22 23 27 26, f 23 24 28 27, f 24 21 25 28
  usemtl tile, f 25 26 30 29, f 26 27 30, f 27 28 29 30, f 28 25 29
  """)
