// A cheap summary of a part that no move or turn changes. Copies always have the same signature.
// Other parts may too, as mirror images do, so it only says which parts are worth comparing.
part proofs/signature

import splitmix
import ./geometry { Mesh, Point, Triangle }
import ./surface { Facet, Spot, spot }
import ./turns { Turn }

pub data Signature { corners: Size, triangles: Size, edge_lengths: u64 }

// A part keeps its signature however it's turned and moved, and in whatever order it's listed.
pub proof fn copies_have_one_signature(
  part: Mesh,
  first: Signature,
  other: Mesh,
  second: Signature,
  turn: Turn,
  offset: Spot,
) {
  require surface.is_copy(other, part, turn, offset), surface.is_tidy(part), surface.is_tidy(other)
  require first.describes(surface.spots(part.corners), part.triangles)
  require second.describes(surface.spots(other.corners), other.triangles)
  claim first == second

  surface.copies_have_as_many_corners(part, turn, offset, other)
  surface.same_have_one_sum(
    surface.of_mesh(other),
    surface.placed(surface.of_mesh(part), turn, offset),
    hash_edges,
  )
  placing_keeps_edges(surface.of_mesh(part), turn, offset)
}

pub spec fn Signature.describes(self, corners: [Spot], triangles: [Triangle]) -> Bool {
  @corners == corners.size
    and @triangles == triangles.size
    and @edge_lengths == surface.of(corners, triangles).sum(hash_edges).floor_mod(1 << 64)
}

pub fn signature_of(corners: [Point], triangles: [Triangle]) -> Signature {
  claim surface.has_corners(corners.size, triangles)
  claim result.describes(surface.spots(corners), triangles)

  spec facets = surface.of(surface.spots(corners), triangles)

  // A sum of hashes doesn't depend on the order of the edges.
  var edge_lengths = u64(0)
  for done, triangle in triangles {
    invariant edge_lengths == facets[..done].sum(hash_edges).floor_mod(1 << 64)

    [i, j, k] = triangle.corners
    (a, b, c) = (corners[i], corners[j], corners[k])
    edge_lengths +%= hash_length(a, b) +% hash_length(b, c) +% hash_length(c, a)
  }

  Signature { corners: corners.size, triangles: triangles.size, edge_lengths }
}

// The squared length may wrap, which does no harm since it wraps the same way in every copy.
inline fn hash_length(from: Point, to: Point) -> u64 {
  claim result == hash_square(squared_length(spot(from), spot(to)))

  [x, y, z] = geometry.difference(to, from)
  splitmix.mix(u64.wrap(x *% x +% y *% y +% z *% z))
}

// Returns, for each signature, whether another one in the list equals it.
pub fn find_collisions(signatures: [Signature]) -> List<Bool> {
  claim result.size == signatures.size
  claim every i, own in signatures {
    result[i] == any j, other in signatures { j != i and other == own }
  }

  var first_with = Map<Signature, Int>(), collides = List.filled(signatures.size, false)
  for i, signature in signatures {
    invariant every key, j in first_with { 0 <= j < i and signatures[j] == key }
    invariant every j in 0..i {
      first_with.get(signatures[j]) is some(first)
        and (first == j or (collides[first] and collides[j]))
    }

    invariant every j, own in signatures {
      if collides[j] {
        any k, other in signatures { k != j and other == own }
      }
    }

    first = first_with.get_or_insert(signature, i)
    if first != i { (collides[first], collides[i]) = (true, true) }
  }

  collides
}
