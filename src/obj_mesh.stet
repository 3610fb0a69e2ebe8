// A model's vertices and faces, as the reader hands them on to be separated into parts.
import ./surface { Facet, Spot }

// x, y, z and a 0, which fills up a vector.
pub type Vertex = [Int; 4]

// Three vertices and a material. A quad is read as two of these.
pub type Face = [u32; 4]

// The triangles that some faces stand for.
pub spec fn facets_of(vertices: [Vertex], faces: [Face]) -> List<Facet> {
  faces.map(face => facet_of(vertices, face, 0))
}

// `first` is the number of `vertices[0]`.
pub spec fn facet_of(vertices: [Vertex], face: Face, first: Int) -> Facet {
  Facet {
    a: spot_of(vertices, face[0] - first),
    b: spot_of(vertices, face[1] - first),
    c: spot_of(vertices, face[2] - first),
    material: face[3],
  }
}

pub spec fn spot_of(vertices: [Vertex], index: Int) -> Spot {
  vertex = vertices.get(index) else [0; 4]
  Spot { x: vertex[0], y: vertex[1], z: vertex[2] }
}
