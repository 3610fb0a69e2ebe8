// Opens a packed file, and checks all of it on all cores. The loose mesh is most of a file, so it
// isn't kept in memory, and is read again a stretch at a time when it's needed.
part proofs/packed_reader

import cores
import crc
import io
import ./decoder { Damage, Header, Shape, Tail }
import ./format
import ./geometry { Mesh, Triangle }
import ./packed { Frame, Width, checksum_size, loose_start, magic, triangle_size }
import ./source { Source }
import ./surface { Spot, spot }
import ./turns { Placement }

pub type PackedFile {
  input: Source,
  pub readonly header: Header,
  pub readonly loose: List<Stretch>,
  pub readonly tail: Tail,
}
  // The stretches are the whole loose mesh, in order, and the file has all of it.
  claim are_cut_from(@loose.map(stretch => stretch.range), @header, @header.tail_at())
  claim @header.tail_at() + @tail.bytes.size + checksum_size == @input.size()
  claim decoder.is_consistent(@tail, @header)

type Items = corners | triangles

fn Items.size(self, width: Width) -> Int {
  if self == :corners { width.corner_size() } else { triangle_size }
}

data Range { items: Items, at: Size, size: Size }

// Some of the loose mesh's corners, or some of its triangles.
pub type Stretch { range: Range, checksum: u32, pub readonly last_material: u32? }

type Job = tail(at: Size) | loose(Range)

// A wrong checksum explains any other damage, so a job returns what it finds, and doesn't fail.
data Checked { checksum: u32, size: Size, finding: Finding }

type Finding = tail(Tail) | loose(Stretch, is_in_range: Bool) | damage(Damage)

// A file that's accepted, and doesn't change, is read as the one city that it spells.
pub proof fn reading_gives_the_city(
  file: PackedFile,
  contents: [u8],
  meshes: [Mesh],
  city: format.City,
) {
  require file.is_read_from(contents, meshes)

  spec body = contents[..contents.size - checksum_size]
  claim format.spells(body, file.content(meshes))
  claim corners_in(meshes).size == file.header.loose_corners
  claim triangles_in(meshes).size == file.header.loose_triangles
  claim if format.spells(body, city) { file.content(meshes) == city }

  stretches_join(file, contents, meshes, meshes.size)
  if format.spells(body, city) { format.city_is_unique(body, file.content(meshes), city) }
}

// `meshes` has what `read` returned for each stretch.
pub spec fn PackedFile.content(self, meshes: [Mesh]) -> format.City {
  format.City {
    frame: @header.frame,
    materials: @tail.materials,
    corners: corners_in(meshes),
    triangles: triangles_in(meshes),
    shapes: @tail.content(@header.frame),
  }
}

pub spec fn corners_in(meshes: [Mesh]) -> List<Spot> {
  meshes.flat_map(mesh => surface.spots(mesh.corners))
}

pub spec fn triangles_in(meshes: [Mesh]) -> List<Triangle> {
  meshes.flat_map(mesh => mesh.triangles)
}

pub spec fn PackedFile.holds(self, contents: [u8]) -> Bool { @input.holds(contents) }

// What `open` and `read` claim, put together.
pub spec fn PackedFile.is_read_from(self, contents: [u8], meshes: [Mesh]) -> Bool {
  @is_opened_from(contents) and meshes.size == @loose.size and every i, stretch in @loose {
    spells_stretch(contents, stretch.range, meshes[i], @header.frame)
  }
}

pub spec fn PackedFile.is_opened_from(self, contents: [u8]) -> Bool {
  contents.size == @input.size()
    and @header.is_spelled_by(contents[..loose_start])
    and @tail.bytes == contents[@header.tail_at()..contents.size - checksum_size]
    and every stretch in @loose {
      stretch.last_material == last_material_in(contents, stretch.range)
    }
}

pub type StretchLength = Int where 0 < it <= u32.max_value()

pub fn open(take input: Source, items_in_stretch: StretchLength = 1 << 13) -> PackedFile
    fails Damage | io.Error {
  claim never panics
  claim never uses files except [files.read]
  claim every contents: List<u8> {
    if succeeds and (old input).holds(contents) { result.is_opened_from(contents) }
  }

  claim if succeeds and old input is :memory(bytes) {
    result.input is :memory(kept) and kept == bytes
  }

  start = input.read(0, min(input.size(), loose_start))
  if not start.starts_with(magic) { fail Damage.not_packed }
  body_end = input.size() - checksum_size
  if body_end < magic.size { fail Damage.bad_checksum }
  expected = input.read(body_end, checksum_size).load_le32(0)
  header = decoder.read_header(start[magic.size..min(start.size, body_end)]) catch damage {
    fail if crc.crc32(0, input.read(0, body_end)) == expected {
      damage
    } else {
      Damage.bad_checksum
    }
  }

  end = min(header.tail_at(), body_end)
  ranges = cut_loose(header, end, items_in_stretch)

  // The tail is the longest job, so it starts first.
  jobs = [Job.tail(end)][..] + ranges.map(range => Job.loose(range))
  var results = check_all(input, header, jobs)
  results.rotate_left(1)

  var checksum = crc.crc32(0, start)
  for each in results {
    checksum = packed.join_checksums(checksum, each.checksum, each.size)
  }

  if checksum != expected { fail Damage.bad_checksum }
  last = results.pop() else panic("the tail was a job")
  var loose = List<Stretch>(), is_in_range = true
  for i, each in results {
    invariant loose.map(stretch => stretch.range) == ranges[..i]

    if each.finding is :damage(damage) { fail damage }
    if each.finding is :loose(stretch, fits) {
      loose.push(stretch)
      is_in_range = is_in_range and fits
    }
  }

  if header.tail_at() > body_end { fail Damage.truncated }
  if not is_in_range { fail Damage.far_corner }
  match take last.finding {
    :tail(tail) => PackedFile { input, header, loose, tail }
    :damage(damage) => fail damage
    :loose(_, _) => panic("the tail comes last")
  }
}

// Cuts up as much of the loose mesh as comes before `end`.
fn cut_loose(header: Header, end: Size, items_in_stretch: StretchLength) -> List<Range> {
  proved require loose_start <= end <= header.tail_at()
  claim are_cut_from(result, header, end)

  middle = min(header.triangles_at(), end)
  cut(:corners, loose_start, middle, header.frame.width, items_in_stretch)
    + cut(:triangles, middle, end, header.frame.width, items_in_stretch)
}

fn cut(items: Items, from: Size, to: Size, width: Width, count: StretchLength) -> List<Range> {
  proved require from <= to
  claim are_end_to_end(result, from, to)
  claim every range in result { range.items == items }
  claim if (to - from) % items.size(width) == 0 {
    every range in result { range.size % items.size(width) == 0 }
  }

  var ranges = List<Range>(), at = from
  while at < to {
    invariant if (to - from) % items.size(width) == 0 {
      (to - at) % items.size(width) == 0
        and every range in ranges { range.size % items.size(width) == 0 }
    }

    size = min(count * items.size(width), to - at)
    ranges.push(Range { items, at, size })
    at += size
  }

  ranges
}

fn check_all(input: Source, header: Header, jobs: [Job]) -> List<Checked> fails io.Error {
  proved require every job in jobs { is_within(job, input.size() - checksum_size) }
  claim never panics
  claim if succeeds {
    result.size == jobs.size
      and every i, job in jobs { answers(result[i].finding, job, header, input.size()) }
  }

  claim every contents: List<u8> {
    if succeeds and input.holds(contents) {
      every each in result { is_found_in(each.finding, contents) }
    }
  }

  cores.map(jobs, job => check(input, header, job))
}

fn check(input: Source, header: Header, job: Job) -> Checked fails io.Error {
  proved require is_within(job, input.size() - checksum_size)
  claim never panics
  claim if succeeds { answers(result.finding, job, header, input.size()) }
  claim every contents: List<u8> {
    if succeeds and input.holds(contents) { is_found_in(result.finding, contents) }
  }

  bytes = match job {
    :tail(at) => input.read(at, input.size() - checksum_size - at)
    :loose(range) => input.read(range.at, range.size)
  }

  (checksum, size) = (crc.crc32(0, bytes), bytes.size)
  Checked { checksum, size, finding: examine(bytes, checksum, header, job) catch e { :damage(e) } }
}

fn examine(take bytes: List<u8>, checksum: u32, header: Header, job: Job) -> Finding fails Damage {
  claim if succeeds {
    answers(
      result,
      job,
      header,
      (if job is :tail(at) { at } else { 0 }) + (old bytes).size + checksum_size,
    )
  }

  claim if succeeds {
    match result {
      :tail(tail) => tail.bytes == old bytes
      :loose(stretch, _) => stretch.last_material
        == last_material_in(old bytes, Range { ..stretch.range, at: 0, size: (old bytes).size })
      :damage(_) => false
    }
  }

  :loose(range) = job else return :tail(decoder.read_tail(bytes, header))
  mesh = decode(bytes, range.items, header)
  :loose(
    Stretch { range, checksum, last_material: mesh.triangles.last()?.material },
    mesh.corners.all(corner => geometry.is_in_range(corner)),
  )
}

fn decode(bytes: [u8], items: Items, header: Header) -> Mesh fails Damage {
  match items {
    :corners => Mesh { corners: decoder.read_corners(bytes, header.frame) }
    :triangles => Mesh {
      triangles: decoder.read_triangles(bytes, header.loose_corners, header.material_count),
    }
  }
}

// Returns only corners or only triangles. It fails if they aren't the ones that `open` checked.
pub fn PackedFile.read(self, stretch: Stretch) -> Mesh fails Damage | io.Error {
  proved require @loose.has(stretch)
  claim never panics
  claim if succeeds {
    decoder.all_exist(result.triangles, @header.loose_corners, @tail.materials.names.size)
  }

  claim every contents: List<u8> {
    if succeeds and @input.holds(contents) {
      spells_stretch(contents, stretch.range, result, @header.frame)
    }
  }

  bytes = @input.read(stretch.range.at, stretch.range.size)
  if crc.crc32(0, bytes) != stretch.checksum { fail Damage.bad_checksum }
  decode(bytes, stretch.range.items, @header)
}

pub inline fn PackedFile.placement(self, shape: Shape, number: Size) -> Placement {
  require number < shape.copies
  proved require @tail.shapes.has(shape)
  claim never panics
  claim shape.content(@tail.bytes, @header.frame).placements[number]
    == format.Placement { turn: result.turn, offset: spot(result.offset) }

  @tail.placement(shape, number, @header.frame)
}
