import random

fn face_ranges(xs: [Int], faces: [Face], edit welder: Welder) -> List<(Size, Size)> {
  var by_number = List<Run>(), apart = List<Run>()
  find(faces, edit by_number)
  welder.weld(xs.map(x => [x, 0, 0, 0]), by_number, edit apart, proof_only(faces))
  apart.map(run => (run.first_face, run.end_face))
}

const four_edges: [Face; 4] = [[0, 1, 1, 0], [2, 3, 3, 0], [4, 5, 5, 0], [6, 7, 7, 0]]

test "runs that touch by a number or by a position take in those between them" {
  var welder = Welder()
  expect face_ranges([0, 1, 2, 3, 4, 5, 6, 7], four_edges, edit welder)
    == [(0, 1), (1, 2), (2, 3), (3, 4)]
  expect face_ranges([0, 1, 2, 3, 4, 1, 6, 7], four_edges, edit welder) == [(0, 3), (3, 4)]
  expect welder.twins == [0, 1, 2, 3, 4, 1, 6, 7]
  var faces = four_edges
  faces[3][1] = 3
  expect face_ranges([0, 1, 2, 3, 4, 5, 6, 7], faces, edit welder) == [(0, 1), (1, 4)]
}

test "an earlier mesh is forgotten, even when the serial numbers run out" {
  var welder = Welder()
  _ = face_ranges([7, 6, 5, 4, 3, 2, 1, 0], four_edges, edit welder)
  welder.next_serial = u32.max_value() - u32(each(6..12))
  for xs in [[0, 1, 2, 3, 4, 5, 6, 7], [7, 6, 5, 4, 3, 2, 1, 0]] {
    expect face_ranges(xs, four_edges, edit welder).size == 4
  }
}

test "a mesh whose table is too large for the cache" {
  var welder = Welder()
  count = 1 << cached_slot_bits
  _ = face_ranges(List.filled_by(count, i => i % 50_000), [[0, 1, u32(count - 1), 0]], edit welder)
  expect welder.twins == List.filled_by(count, i => u32(i % 50_000))
}

fn weld_all(vertices: [Vertex], edit welder: Welder) {
  faces: List<Face> = [[0, 0, u32(vertices.size - 1), 0]]
  var by_number = List<Run>(), apart = List<Run>()
  find(faces, edit by_number)
  welder.weld(vertices, by_number, edit apart, proof_only(faces))
}

// The most slots that the search for any vertex has to look at, in a new welder.
fn longest_search(vertices: [Vertex]) -> Int {
  var welder = Welder()
  weld_all(vertices, edit welder)
  welder.slots.split_where(slot => slot == 0).map(filled => filled.size).max() else 0
}

test "vertices that crowd one welder's table are spread out in the next one's" (seed: Int) {
  var rng = random.new(seed), watched = Welder(), crowd = List<Vertex>()
  while crowd.size < 1000 {
    vertex = [rng.below(1 << 40), rng.below(1 << 40), rng.below(1 << 40), 0]
    weld_all([vertex], edit watched)
    if watched.slots[0] == watched.next_serial - 1 { crowd.push(vertex) }
  }

  expect longest_search(crowd) < 100
}

test "a line, a sheet or a block of vertices is spread out, whatever its spacing" {
  [xs, ys, zs] = each([4000, 1, 1], [1, 4000, 1], [1, 1, 4000], [63, 63, 1], [15, 15, 15])
  for shift in 0..=60 - u64(max(xs, max(ys, zs))).bit_width() {
    grid = List.filled_by(xs * ys * zs, i => [
      (i % xs) << shift,
      (i / xs % ys) << shift,
      (i / xs / ys) << shift,
      0,
    ])
    expect longest_search(grid) < 100
  }
}
