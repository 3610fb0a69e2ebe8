// These read whole models, so they also show that the reader cuts each quad.
import random
import ./plain
import ./survey_helpers { read_both_ways, triangles_in }

// Stretching a small quad and nudging its corners leaves many within a hair of folding.
test "any quads are cut as the plain reader cuts them, however large" (seed: Int) {
  var rng = random.new(seed), text = ""
  for i in 0..20 {
    most = geometry.max_coordinate - 1
    stretch = [1, 1 << 29, 1 << 30, most, most >> rng.below(60)][rng.below(5)]
    vertices = List
      .filled_by(4, _ => {
        [x, y, z] = plain.map_three([0; 3], _ => (rng.below(3) - 1) * stretch + rng.below(3) - 1)
        "v {x} {y} {z}\n"
      })
      .join("")
    face = "f {4 * i + 1} {4 * i + 2} {4 * i + 3} {4 * i + 4}\n"
    text.add("o\nusemtl {i % 3}\n" + if seed % 4 == 0 { face + vertices } else { vertices + face })
  }

  _ = read_both_ways(text, 1 + rng.below(500))
}

// A point in a quad's own plane.
type Flat = (Int, Int)

// Twice a triangle's area, which is negative if it faces backward.
fn area(a: Flat, b: Flat, c: Flat) -> Int { (b.0 - a.0) * (c.1 - a.1) - (b.1 - a.1) * (c.0 - a.0) }

fn edges_cross(a: Flat, b: Flat, c: Flat, d: Flat) -> Bool {
  area(a, b, c) * area(a, b, d) < 0 and area(c, d, a) * area(c, d, b) < 0
}

// The edges of some polygons, less each two that run between the same corners in opposite ways.
fn outline(polygons: [List<Flat>]) -> List<(Flat, Flat)> {
  var edges = List<(Flat, Flat)>()
  for corners in polygons {
    for i, from in corners {
      to = corners[(i + 1) % corners.size]
      if edges.find((to, from)) is some(back) {
        _ = edges.remove(back)
      } else if from != to {
        edges.push((from, to))
      }
    }
  }

  edges.sorted()
}

// The grid is small, so corners are often in line or the same. It lies in any plane, at any scale.
test "a flat quad whose edges don't cross keeps its outline, and no triangle faces backward" (
  seed: Int,
) {
  var rng = random.new(seed)
  for _ in 0..20 {
    quad = List.filled_by(4, _ => (rng.below(5) - 2, rng.below(5) - 2))
    [a, b, c, d] = quad else panic("it has four corners")
    if edges_cross(a, b, c, d) or edges_cross(b, c, d, a) { continue }

    // Only one of the grid's axes moves along x, and the other does along y, so they span a plane.
    reach = max((geometry.max_coordinate / 4) >> rng.below(60), 1)
    [p, q, r] = plain.map_three([0; 3], _ => rng.below(2 * reach + 1) - reach)
    (along_x, along_y, roll) = (1 + rng.below(reach), 1 + rng.below(reach), rng.below(3))
    points = quad.map(((s, t)) => {
      var point = [s * along_x, s * p + t * along_y, s * q + t * r]
      point.rotate_left(roll)
      point
    })

    vertices = points.map(([x, y, z]) => "v {x} {y} {z}\n").join("")
    for first in 0..4 {
      face = "f " + List.filled_by(4, i => "{1 + (first + i) % 4}").join(" ") + "\n"
      text = [face + vertices, vertices + face][rng.below(2)]
      halves = triangles_in(text, 1 + rng.below(120)).map(((corners, _)) => {
        corners.map(corner => quad[points.find(corner) else panic("a corner has moved")])
      })

      expect halves.size == 2 and outline(halves) == outline([quad])
      expect (text, halves.sum(half => area(half[0], half[1], half[2]).abs()))
        == (text, (area(a, b, c) + area(a, c, d)).abs())
    }
  }
}
