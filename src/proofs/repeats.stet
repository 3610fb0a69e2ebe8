part of repeats

pub spec fn Listing.facets(self) -> List<Facet> {
  @faces.map(face => obj_mesh.facet_of(@vertices, face, @first))
}

pub spec fn Listing.has_its_vertices(self) -> Bool {
  @vertices.size > 0 and every face in @faces {
    every k in 0..3 { @first <= face[k] < @first + @vertices.size }
  }
}

// Whether each repeat's parts have its facets, in a catalog whose forms have these `surfaces`.
pub spec fn Repeats.are_right(self, surfaces: [List<Facet>]) -> Bool {
  every _, alike in @by_sample {
    every repeat in alike { repeat.is_right(surfaces) }
  }
}

spec fn Repeat.is_right(self, surfaces: [List<Facet>]) -> Bool {
  opaque
  catalog.are_parts_of(@parts, @facets(), surfaces)
}

spec fn Repeat.facets(self) -> List<Facet> {
  @faces.map(([a, b, c, material]) => Facet { a: @spot(a), b: @spot(b), c: @spot(c), material })
}

spec fn Repeat.spot(self, index: Int) -> Spot {
  vertex = @vertices.get(index) else [i32(0); 4]
  Spot { x: vertex[0], y: vertex[1], z: vertex[2] }
}

spec fn Repeat.is_moved_to(self, listing: Listing) -> Bool {
  Listing { vertices, faces, first } = listing
  vertices.size == @vertices.size
    and faces.size == @faces.size
    and (every i, vertex in vertices {
      every k in 0..3 { vertex[k] == vertices[0][k] + @vertices[i][k] }
    })
    and every i, face in faces {
      face[3] == @faces[i][3] and every k in 0..3 { face[k] == first + @faces[i][k] }
    }
}

spec fn are_moved(from: [Sighting], to: [Sighting], offset: Point) -> Bool {
  to.size == from.size and every i, part in from {
    to[i].form == part.form and spot(to[i].low) == surface.plus(spot(part.low), spot(offset))
  }
}

proof fn moved_parts_have_moved_facets(
  from: [Sighting],
  to: [Sighting],
  offset: Point,
  surfaces: [List<Facet>],
) {
  require are_moved(from, to, offset)
  decreases from.size
  claim catalog.facets_of(to, surfaces)
    == surface.moved(catalog.facets_of(from, surfaces), spot(offset))

  if from.is_empty() { return }
  count = from.size - 1
  moved_parts_have_moved_facets(from[..count], to[..count], offset, surfaces)
  prove to[count].facets(surfaces) == surface.moved(from[count].facets(surfaces), spot(offset))
}

proof fn moving_keeps_the_parts(
  repeat: Repeat,
  listing: Listing,
  parts: [Sighting],
  surfaces: [List<Facet>],
) {
  require listing.has_its_vertices(),
    repeat.is_moved_to(listing),
    are_moved(repeat.parts, parts, listing.start())
  claim repeat.is_right(surfaces) == catalog.are_parts_of(parts, listing.facets(), surfaces)

  offset = spot(listing.start())
  prove listing.facets() == surface.moved(repeat.facets(), offset)
  moved_parts_have_moved_facets(repeat.parts, parts, listing.start(), surfaces)
  surface.moved_are_same(catalog.facets_of(repeat.parts, surfaces), repeat.facets(), offset)
}

pub proof fn new_forms_change_no_repeat(
  repeats: Repeats,
  before: [List<Facet>],
  after: [List<Facet>],
) {
  require repeats.are_right(before), before.is_prefix_of(after)
  claim repeats.are_right(after)

  prove every repeat: Repeat {
    if repeat.is_right(before) { repeat.is_right(after) }
  } by {
    catalog.new_forms_change_no_part(repeat.parts, before, after)
  }
}
