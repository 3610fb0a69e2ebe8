part of runs

// Whether the runs have each face before `end` once, and each one's vertices follow the last's.
pub spec fn are_in_order(runs: [Run], end: Int) -> Bool {
  (runs.first()?.first_face else end) == 0
    and (every i, run in runs {
      run.first_face <= run.end_face
        and run.end_face == (runs.get(i + 1)?.first_face else end)
        and run.low <= run.high
    })
    and every j, later in runs {
      every i in 0..j { runs[i].high < later.low }
    }
}

pub spec fn Run.spans(self, vertex: u32) -> Bool { @low <= vertex <= @high }

// Whether the run's faces name only its own vertices.
pub spec fn Run.encloses(self, faces: [Face]) -> Bool {
  @end_face <= faces.size and every i in @first_face..@end_face {
    every k in 0..3 { @spans(faces[i][k]) }
  }
}

// Whether each vertex that the run's faces name has a twin in the run, at the same position.
pub spec fn Run.is_welded(self, faces: [Face], vertices: [Vertex], twins: [u32]) -> Bool {
  @end_face <= faces.size and every i in @first_face..@end_face {
    every k in 0..3 {
      faces[i][k] <= @high and has_twin(faces[i][k], @low, vertices, twins)
    }
  }
}

pub spec fn has_twin(vertex: Int, low: Int, vertices: [Vertex], twins: [u32]) -> Bool {
  twins.get(vertex) is some(twin)
    and low <= twin <= vertex < vertices.size
    and vertices[twin] == vertices[vertex]
}

spec fn Serials.vertex_of(self, slot: u32) -> Int { Int(slot) - @first + @first_vertex }

spec fn are_spanned(vertex: Int, runs: [Run]) -> Bool {
  any run in runs { run.low <= vertex <= run.high }
}

// Whether `whole` is `run` with the runs from `kept` on taken into it.
spec fn has_absorbed(whole: Run, run: Run, earlier: [Run], kept: Int) -> Bool {
  0 <= kept <= earlier.size
    and whole.end_face == run.end_face
    and whole.first_face <= run.first_face
    and whole.first_face == (earlier.get(kept)?.first_face else run.first_face)
    and whole.low == min(run.low, earlier.get(kept)?.low else run.low)
    and whole.high
      == (if kept < earlier.size {
        max(run.high, earlier[earlier.size - 1].high)
      } else {
        run.high
      })
    and (every i in kept..earlier.size {
      whole.low <= earlier[i].low and earlier[i].high <= whole.high
    })
}

// Finds the run that has a face.
spec fn owner_of(face: Int, runs: [Run], from: Int, end: Int) -> Int {
  require are_in_order(runs, end), 0 <= from < runs.size, runs[from].first_face <= face < end
  decreases runs.size - from
  claim from <= result < runs.size and runs[result].first_face <= face < runs[result].end_face

  if face < runs[from].end_face { from } else { owner_of(face, runs, from + 1, end) }
}

proof fn absorbing_keeps_faces_enclosed(
  whole: Run,
  run: Run,
  earlier: [Run],
  kept: Int,
  faces: [Face],
) {
  require are_in_order(earlier, run.first_face), has_absorbed(whole, run, earlier, kept)
  require run.encloses(faces), every each in earlier { each.encloses(faces) }
  claim whole.encloses(faces)

  prove every i in whole.first_face..run.first_face {
    i < faces.size and every k in 0..3 { whole.spans(faces[i][k]) }
  } by {
    prove earlier[owner_of(i, earlier, kept, run.first_face)].encloses(faces)
  }
}

proof fn absorbing_keeps_faces_welded(
  whole: Run,
  run: Run,
  earlier: [Run],
  kept: Int,
  faces: [Face],
  vertices: [Vertex],
  twins: [u32],
) {
  require are_in_order(earlier, run.first_face), has_absorbed(whole, run, earlier, kept)
  require run.encloses(faces), every each in earlier { each.is_welded(faces, vertices, twins) }
  require every vertex in Int(run.low)..run.high + 1 {
    has_twin(vertex, whole.low, vertices, twins)
  }

  claim whole.is_welded(faces, vertices, twins)

  prove every i in whole.first_face..run.first_face {
    i < faces.size and every k in 0..3 {
      faces[i][k] <= whole.high and has_twin(faces[i][k], whole.low, vertices, twins)
    }
  } by {
    prove earlier[owner_of(i, earlier, kept, run.first_face)].is_welded(faces, vertices, twins)
  }
}

// Whether the run's vertices before `end` have twins from `earliest` on, and earlier ones kept
// theirs.
spec fn has_welded(
  end: Int,
  run: Run,
  earliest: u32,
  vertices: [Vertex],
  twins: [u32],
  before: [u32],
) -> Bool {
  earliest <= run.low
    and (every vertex in 0..Int(run.low) { twins.get(vertex) == before.get(vertex) })
    and every vertex in Int(run.low)..end { has_twin(vertex, earliest, vertices, twins) }
}

// Whether only the run's vertices before `end` are new in the table, and `earliest` is one that it
// has.
spec fn has_listed(
  end: Int,
  run: Run,
  earliest: u32,
  serials: Serials,
  slots: [u32],
  before: [u32],
) -> Bool {
  slots.size == before.size
    and (every at, slot in slots {
      slot == before[at] or run.low <= serials.vertex_of(slot) < end
    })
    and (earliest == run.low or any slot in before {
      slot >= serials.first and serials.vertex_of(slot) == earliest
    })
}
