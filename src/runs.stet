// Cuts a mesh into runs of faces that don't touch each other. A file usually lists one part after
// another, so a run is usually one part, but it may be any number of them.
part proofs/runs

import ./obj_mesh { Face, Vertex }

// The faces from `first_face` up to `end_face`, whose vertices are all from `low` to `high`.
pub data Run { first_face: Size, end_face: Size, low: u32, high: u32 }

// Finds the shortest runs such that each one's vertices come after those of the one before.
pub simd fn find(faces: [Face], edit runs: List<Run>) {
  claim are_in_order(runs, faces.size) and every run in runs { run.encloses(faces) }

  runs.clear()
  var at: Size = 0
  while at < faces.size {
    // The runs so far have exactly the faces before `at`.
    invariant at <= faces.size
      and are_in_order(runs, at)
      and every each in runs { each.encloses(faces) }

    var run = Run { first_face: at, end_face: at, low: lowest(faces[at]), high: highest(faces[at]) }
    spec alone = run
    spec earlier = runs
    absorb_down_to(run.low, edit run, edit runs)
    proof absorbing_keeps_faces_enclosed(run, alone, earlier, runs.size, faces)
    var high = run.high
    low = run.low
    at += 1
    while at < faces.size and low <= lowest(faces[at]) <= high {
      invariant run.end_face < at
        and run.high <= high
        and Run { ..run, end_face: at, high }.encloses(faces)

      high = max(high, highest(faces[at]))
      at += 1
    }

    runs.push(Run { ..run, end_face: at, high })
  }
}

inline fn lowest(face: Face) -> u32 { min(face[0], min(face[1], face[2])) }

inline fn highest(face: Face) -> u32 { max(face[0], max(face[1], face[2])) }

// Takes the `earlier` runs that reach as far as `vertex` into `run`.
inline fn absorb_down_to(vertex: u32, edit run: Run, edit earlier: List<Run>) {
  proved require are_in_order(earlier, run.first_face)
  claim earlier.is_prefix_of(old earlier) and has_absorbed(run, old run, old earlier, earlier.size)
  claim are_in_order(earlier, run.first_face) and every each in earlier { each.high < vertex }

  while earlier.last() is some(last) and last.high >= vertex {
    run = Run {
      ..run,
      first_face: last.first_face,
      low: min(run.low, last.low),
      high: max(run.high, last.high),
    }

    earlier.pop()
  }
}

// Finds the vertices that are at the same position.
//
// `slots` is an open-addressed table. Each mesh's vertices are given serial numbers that go on from
// the last mesh's, and a slot with an older one is empty, so the table isn't cleared between
// meshes.
pub type Welder {
  key: HashKey,
  slots: List<u32> = [],
  next_serial: u32 = 1,

  // For each vertex that's been welded, the first in its mesh that has the same position.
  pub readonly twins: List<u32> = [],
}
  claim @next_serial > 0 and every slot in @slots { slot < @next_serial }

// It's random, so that no model can be made to crowd the table. It never changes the twins.
type HashKey = [u64; 3]

pub fn Welder.new() -> Welder {
  bytes = Random.bytes(24)
  Welder { key: [bytes.load_le64(0), bytes.load_le64(8), bytes.load_le64(16)] }
}

// In a large mesh each vertex misses the cache, so its slot is fetched this many vertices early.
const prefetch_distance = 16
const cached_slot_bits = 17

// Welds one mesh's vertices, and fills `apart` with its runs. Any that touch become one, along with
// those between them.
pub simd fn Welder.weld(
  edit self,
  vertices: [Vertex],
  runs: [Run],
  edit apart: List<Run>,
  faces: ProofOnly<List<Face>>,
) {
  proved require are_in_order(runs, faces.size) and every run in runs { run.encloses(faces) }
  claim are_in_order(apart, faces.size)
  claim every run in apart { run.is_welded(faces, vertices, @twins) }

  (first, last) = (runs[0].low, runs[runs.size - 1].high)
  count = last - first + 1

  // A table that stays in the cache is kept nearly empty, and a larger one at most half full.
  least_bits = u64(count).bit_width() + 1
  bits = max(least_bits, min(least_bits + 2, cached_slot_bits))
  if @slots.size < 1 << bits or @next_serial > u32.max_value() - count {
    (@slots, @next_serial) = (List.filled(1 << bits, u32(0)), 1)
  }

  serials = Serials { first_vertex: first, first: replace(edit @next_serial, @next_serial + count) }
  @twins.grow_to(vertices.size, 0)
  apart.clear()
  for i, each in runs {
    invariant are_in_order(apart, runs.get(i)?.first_face else faces.size)
    invariant every run in apart { run.is_welded(faces, vertices, @twins) }
    invariant every run in apart { i > 0 and run.high <= runs[i - 1].high }
    invariant every slot in @slots {
      slot < serials.first or are_spanned(serials.vertex_of(slot), apart)
    }

    var run = each
    earliest = if bits > cached_slot_bits {
      weld_run(vertices, each, serials, @key, bits, true, edit @slots[..1 << bits], edit @twins)
    } else {
      weld_run(vertices, each, serials, @key, bits, false, edit @slots[..1 << bits], edit @twins)
    }

    spec earlier = apart
    absorb_down_to(earliest, edit run, edit apart)
    proof absorbing_keeps_faces_welded(run, each, earlier, apart.size, faces, vertices, @twins)
    apart.push(run)
  }
}

data Serials { first_vertex: u32, first: u32 }

// Returns the earliest twin that any of the run's vertices has.
inline fn weld_run(
  vertices: [Vertex],
  run: Run,
  serials: Serials,
  key: HashKey,
  bits: Int,
  is_large: Bool,
  edit slots: [u32],
  edit twins: [u32],
) -> u32 {
  proved require serials.first_vertex <= run.low <= run.high
  proved require serials.first + run.high - serials.first_vertex <= u32.max_value()
  proved require every slot in slots { slot < serials.first or serials.vertex_of(slot) < run.low }
  claim has_welded(Int(run.high) + 1, run, result, vertices, twins, old twins)
  claim has_listed(Int(run.high) + 1, run, result, serials, slots, old slots)

  var earliest = run.low
  shift = serials.first -% serials.first_vertex
  end = Int(run.high) + 1
  edit own_twins = twins[..end]
  own_vertices = vertices[..end]
  for i in Int(run.low)..end {
    invariant has_listed(i, run, earliest, serials, slots, old slots)

    if is_large and vertices.get(i + prefetch_distance) is some(later) {
      slots.prefetch(first_slot(later, key, bits))
    }

    var at = first_slot(own_vertices[i], key, bits), twin = u32(i)
    while slots[at] >= serials.first {
      if vertices[slots[at] -% shift] == own_vertices[i] {
        twin = slots[at] -% shift
        earliest = min(earliest, twin)
        break
      }

      at = (at + 1) & (slots.size - 1)
    }

    slots[at] = twin +% shift
    own_twins[i] = twin
  }

  earliest
}

inline fn first_slot(vertex: Vertex, key: HashKey, bits: Int) -> Int {
  across = folded_product(u64.wrap(vertex[0]) ^ key[0], u64.wrap(vertex[1]) ^ key[1])
  Int(
    (folded_product(across, u64.wrap(vertex[2]) ^ key[2]) *% 0xd6e8_feb8_6659_fd93) >> (64 - bits)
  )
}

// Both halves of the product, so that the numbers' upper bits count as much as their lower ones.
inline fn folded_product(a: u64, b: u64) -> u64 { a.mul_high(b) ^ (a *% b) }
