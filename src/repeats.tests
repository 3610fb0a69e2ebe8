fn fence(east: Int) -> List<Vertex> { List.filled_by(9, i => [east + i, i % 2, 7, 0]) }

fn panels(first: u32) -> List<Face> {
  List.filled_by(7, i => [first + u32(i), first + u32(i + 1), first + u32(i + 2), 5])
}

fn Repeats.parts_of(self, listing: Listing) -> List<Sighting>? {
  var parts = List<Sighting>()
  if @recall(listing, edit parts) { parts } else { none }
}

fn with_fence() -> Repeats {
  var known = Repeats()
  (vertices, faces) = (fence(100), panels(0))
  known.remember(Listing { vertices, faces, first: 0 }, [Sighting { form: 3, low: [100, 0, 7] }])
  known
}

test "a moved listing has moved parts" {
  (vertices, faces) = (fence(-1 << 50), panels(1_000_000))
  expect with_fence().parts_of(Listing { vertices, faces, first: 1_000_000 })?.first()
    == Sighting { form: 3, low: [-1 << 50, 0, 7] }
}

test "a change to any number is noticed, even in bits that a repeat doesn't have" {
  known = with_fence()
  for step in [1, 1 << 16] {
    for i in 0..27 + 28 {
      var vertices = fence(0), faces = panels(0)
      if i < 27 {
        vertices[i / 3][i % 3] += step * step
      } else {
        faces[(i - 27) / 4][(i - 27) % 4] += u32(step)
      }

      expect known.parts_of(Listing { vertices, faces, first: 0 }) is none
    }
  }
}

test "a listing that's too wide isn't remembered" {
  var known = Repeats(), vertices = fence(0), faces = panels(0)
  if each(true, false) { vertices[1][2] = 1 << 32 } else { faces[1][3] = 1 << 16 }
  known.remember(Listing { vertices, faces, first: 0 }, [])
  expect known.rows == 0
}

test "listings that have one sample each get their own parts, or none once there are too many" {
  var known = Repeats(), vertices = fence(0)
  faces = panels(0)
  for is_recalled in [false, true] {
    for i in 0..most_alike + 2 {
      vertices[1][2] = i  // The sample leaves this vertex out.
      listing = Listing { vertices, faces, first: 0 }
      part = Sighting { form: u32(i), low: [0, 0, i] }
      if is_recalled {
        expect known.parts_of(listing)?.first() == if i < most_alike { some(part) } else { none }
      } else {
        known.remember(listing, [part])
      }
    }
  }
}
