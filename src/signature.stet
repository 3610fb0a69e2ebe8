// A cheap summary of a part that no move or turn changes. Copies always have the same signature.
// Other parts may too, as mirror images do, so it only says which parts are worth comparing.
import splitmix
import ./geometry { Point, Triangle }

pub data Signature { corners: Size, triangles: Size, edge_lengths: u64 }

pub fn signature_of(corners: [Point], triangles: [Triangle]) -> Signature {
  // A sum of hashes doesn't depend on the order of the edges.
  var edge_lengths = u64(0)
  for triangle in triangles {
    [i, j, k] = triangle.corners
    (a, b, c) = (corners[i], corners[j], corners[k])
    edge_lengths +%= hash_length(a, b) +% hash_length(b, c) +% hash_length(c, a)
  }

  Signature { corners: corners.size, triangles: triangles.size, edge_lengths }
}

// The squared length may wrap, which does no harm since it wraps the same way in every copy.
inline fn hash_length(from: Point, to: Point) -> u64 {
  [x, y, z] = geometry.difference(to, from)
  splitmix.mix(u64.wrap(x *% x +% y *% y +% z *% z))
}

// Returns, for each signature, whether another one in the list equals it.
pub fn find_collisions(signatures: [Signature]) -> List<Bool> {
  var first_with = Map<Signature, Int>(), collides = List.filled(signatures.size, false)
  for i, signature in signatures {
    first = first_with.get_or_insert(signature, i)
    if first != i { (collides[first], collides[i]) = (true, true) }
  }

  collides
}
