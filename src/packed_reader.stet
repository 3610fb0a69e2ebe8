// Opens a packed file, and checks all of it on all cores. The loose mesh is most of a file, so it
// isn't kept in memory, and is read again a stretch at a time when it's needed.
import cores
import crc
import io
import ./decoder { Damage, Header, Shape, Tail }
import ./geometry { Mesh }
import ./packed { checksum_size, loose_start, magic, triangle_size }
import ./source { Source }
import ./turns { Placement }

pub type PackedFile {
  input: Source,
  pub readonly header: Header,
  pub readonly loose: List<Stretch>,
  pub readonly tail: Tail,
}

type Items = corners | triangles

data Range { items: Items, at: Size, size: Size }

// Some of the loose mesh's corners, or some of its triangles.
pub type Stretch { range: Range, checksum: u32, pub readonly last_material: u32? }

type Job = tail(at: Size) | loose(Range)

// A wrong checksum explains any other damage, so a job returns what it finds, and doesn't fail.
data Checked { checksum: u32, size: Size, finding: Finding }

type Finding = tail(Tail) | loose(Stretch, is_in_range: Bool) | damage(Damage)

pub fn open(take input: Source, items_in_stretch: Size = 1 << 13) -> PackedFile
    fails Damage | io.Error {
  start = input.read(0, min(input.size(), loose_start))
  if not start.starts_with(magic) { fail Damage.not_packed }
  body_end = input.size() - checksum_size
  if body_end < magic.size { fail Damage.bad_checksum }
  expected = input.read(body_end, checksum_size).load_le32(0)
  header = decoder.read_header(start[magic.size..min(start.size, body_end)]) catch damage {
    fail if crc.crc32(0, input.read(0, body_end)) == expected {
      damage
    } else {
      Damage.bad_checksum
    }
  }

  triangles_at = loose_start + header.loose_corners * header.frame.width.corner_size()
  tail_at = triangles_at + Int(header.loose_triangles) * triangle_size

  // The tail is the longest job, so it starts first.
  var jobs: List<Job> = [:tail(min(tail_at, body_end))]
  for (items, from, to, item_size) in [
    (Items.corners, loose_start, min(triangles_at, body_end), header.frame.width.corner_size()),
    (Items.triangles, triangles_at, min(tail_at, body_end), triangle_size),
  ] {
    step = items_in_stretch * item_size
    for at in from..to by step {
      jobs.push(:loose(Range { items, at, size: min(step, to - at) }))
    }
  }

  var results = cores.map(jobs, job => check(input, header, job))
  results.rotate_left(1)
  var checksum = crc.crc32(0, start)
  for each in results {
    checksum = packed.join_checksums(checksum, each.checksum, each.size)
  }

  if checksum != expected { fail Damage.bad_checksum }
  last = results.pop() else panic("the tail was a job")
  var loose = List<Stretch>(), is_in_range = true
  for each in results {
    if each.finding is :damage(damage) { fail damage }
    if each.finding is :loose(stretch, fits) {
      loose.push(stretch)
      is_in_range = is_in_range and fits
    }
  }

  if tail_at > body_end { fail Damage.truncated }
  if not is_in_range { fail Damage.far_corner }
  match take last.finding {
    :tail(tail) => PackedFile { input, header, loose, tail }
    :damage(damage) => fail damage
    :loose(_, _) => panic("the tail comes last")
  }
}

fn check(input: Source, header: Header, job: Job) -> Checked fails io.Error {
  bytes = match job {
    :tail(at) => input.read(at, input.size() - checksum_size - at)
    :loose(range) => input.read(range.at, range.size)
  }

  (checksum, size) = (crc.crc32(0, bytes), bytes.size)
  Checked { checksum, size, finding: examine(bytes, checksum, header, job) catch e { :damage(e) } }
}

fn examine(take bytes: List<u8>, checksum: u32, header: Header, job: Job) -> Finding fails Damage {
  :loose(range) = job else return :tail(decoder.read_tail(bytes, header))
  mesh = decode(bytes, range.items, header)
  :loose(
    Stretch { range, checksum, last_material: mesh.triangles.last()?.material },
    mesh.corners.all(corner => decoder.is_in_range(corner)),
  )
}

fn decode(bytes: [u8], items: Items, header: Header) -> Mesh fails Damage {
  match items {
    :corners => Mesh { corners: decoder.read_corners(bytes, header.frame) }
    :triangles => Mesh {
      triangles: decoder.read_triangles(bytes, header.loose_corners, header.material_count),
    }
  }
}

// Returns only corners or only triangles. It fails if they aren't the ones that `open` checked.
pub fn PackedFile.read(self, stretch: Stretch) -> Mesh fails Damage | io.Error {
  bytes = @input.read(stretch.range.at, stretch.range.size)
  if crc.crc32(0, bytes) != stretch.checksum { fail Damage.bad_checksum }
  decode(bytes, stretch.range.items, @header)
}

pub inline fn PackedFile.placement(self, shape: Shape, number: Size) -> Placement {
  @tail.placement(shape, number, @header.frame)
}
