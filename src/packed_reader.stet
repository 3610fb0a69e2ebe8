// Opens a packed file, and checks all of it on all cores. The loose mesh is most of a file, so it
// isn't kept in memory, and is read again a stretch at a time when it's needed.
import cores
import crc
import io
import ./decoder { Damage, Header, Shape, Tail }
import ./geometry { Mesh }
import ./packed { Width, checksum_size, loose_start, magic, triangle_size }
import ./source { Source }
import ./turns { Placement }

pub type PackedFile {
  input: Source,
  pub readonly header: Header,
  pub readonly loose: List<Stretch>,
  pub readonly tail: Tail,
}
  // The stretches are the whole loose mesh, in order, and the file has all of it.
  claim are_cut_from(@loose.map(stretch => stretch.range), @header, @header.tail_at())
  claim @header.tail_at() + @tail.bytes.size + checksum_size == @input.size()
  claim decoder.is_consistent(@tail, @header)

type Items = corners | triangles

fn Items.size(self, width: Width) -> Int {
  if self == :corners { width.corner_size() } else { triangle_size }
}

data Range { items: Items, at: Size, size: Size }

// Some of the loose mesh's corners, or some of its triangles.
pub type Stretch { range: Range, checksum: u32, pub readonly last_material: u32? }

type Job = tail(at: Size) | loose(Range)

// A wrong checksum explains any other damage, so a job returns what it finds, and doesn't fail.
data Checked { checksum: u32, size: Size, finding: Finding }

type Finding = tail(Tail) | loose(Stretch, is_in_range: Bool) | damage(Damage)

pub type StretchLength = Int where 0 < it <= u32.max_value()

pub fn open(take input: Source, items_in_stretch: StretchLength = 1 << 13) -> PackedFile
    fails Damage | io.Error {
  claim never panics

  start = input.read(0, min(input.size(), loose_start))
  if not start.starts_with(magic) { fail Damage.not_packed }
  body_end = input.size() - checksum_size
  if body_end < magic.size { fail Damage.bad_checksum }
  expected = input.read(body_end, checksum_size).load_le32(0)
  header = decoder.read_header(start[magic.size..min(start.size, body_end)]) catch damage {
    fail if crc.crc32(0, input.read(0, body_end)) == expected {
      damage
    } else {
      Damage.bad_checksum
    }
  }

  end = min(header.tail_at(), body_end)
  ranges = cut_loose(header, end, items_in_stretch)

  // The tail is the longest job, so it starts first.
  jobs = [Job.tail(end)][..] + ranges.map(range => Job.loose(range))
  prove every job in jobs { is_within(job, body_end) }
  var results = check_all(input, header, jobs)
  results.rotate_left(1)
  prove answers(results[ranges.size].finding, :tail(end), header, input.size())
  prove every i, range in ranges {
    answers(results[i].finding, :loose(range), header, input.size())
  }

  var checksum = crc.crc32(0, start)
  for each in results {
    checksum = packed.join_checksums(checksum, each.checksum, each.size)
  }

  if checksum != expected { fail Damage.bad_checksum }
  last = results.pop() else panic("the tail was a job")
  var loose = List<Stretch>(), is_in_range = true
  for i, each in results {
    invariant loose.map(stretch => stretch.range) == ranges[..i]

    if each.finding is :damage(damage) { fail damage }
    if each.finding is :loose(stretch, fits) {
      loose.push(stretch)
      is_in_range = is_in_range and fits
    }
  }

  if header.tail_at() > body_end { fail Damage.truncated }
  if not is_in_range { fail Damage.far_corner }
  match take last.finding {
    :tail(tail) => PackedFile { input, header, loose, tail }
    :damage(damage) => fail damage
    :loose(_, _) => panic("the tail comes last")
  }
}

// Cuts up as much of the loose mesh as comes before `end`.
fn cut_loose(header: Header, end: Size, items_in_stretch: StretchLength) -> List<Range> {
  proved require loose_start <= end <= header.tail_at()
  claim are_cut_from(result, header, end)

  middle = min(header.triangles_at(), end)
  cut(:corners, loose_start, middle, header.frame.width, items_in_stretch)
    + cut(:triangles, middle, end, header.frame.width, items_in_stretch)
}

fn cut(items: Items, from: Size, to: Size, width: Width, count: StretchLength) -> List<Range> {
  proved require from <= to
  claim are_end_to_end(result, from, to)
  claim every range in result { range.items == items }
  claim if (to - from) % items.size(width) == 0 {
    every range in result { range.size % items.size(width) == 0 }
  }

  var ranges = List<Range>(), at = from
  while at < to {
    invariant at <= to and are_end_to_end(ranges, from, at)
    invariant if (to - from) % items.size(width) == 0 {
      (to - at) % items.size(width) == 0
        and every range in ranges { range.size % items.size(width) == 0 }
    }

    size = min(count * items.size(width), to - at)
    ranges.push(Range { items, at, size })
    at += size
  }

  ranges
}

spec fn are_end_to_end(ranges: [Range], from: Int, to: Int) -> Bool {
  (ranges.first()?.at else to) == from and every i, range in ranges {
    from <= range.at
      and range.at + range.size == (ranges.get(i + 1)?.at else to)
      and range.at + range.size <= to
  }
}

// Only a file that ends early has a range with part of an item.
spec fn are_cut_from(ranges: [Range], header: Header, end: Int) -> Bool {
  are_end_to_end(ranges, loose_start, end) and every range in ranges {
    (end < header.tail_at() or range.size % range.items.size(header.frame.width) == 0)
      and match range.items {
        :corners => range.at + range.size <= header.triangles_at()
        :triangles => range.at >= header.triangles_at()
      }
  }
}

spec fn is_within(job: Job, end: Int) -> Bool {
  match job {
    :tail(at) => at <= end
    :loose(range) => range.at + range.size <= end
  }
}

// Whether a finding is about the bytes that the job names.
spec fn answers(finding: Finding, job: Job, header: Header, file_size: Int) -> Bool {
  match finding {
    :tail(tail) => job is :tail(at)
      and at + tail.bytes.size + checksum_size == file_size
      and decoder.is_consistent(tail, header)
    :loose(stretch, _) => job == :loose(stretch.range)
    :damage(_) => true
  }
}

fn check_all(input: Source, header: Header, jobs: [Job]) -> List<Checked> fails io.Error {
  proved require every job in jobs { is_within(job, input.size() - checksum_size) }
  claim never panics
  claim if succeeds {
    result.size == jobs.size
      and every i, job in jobs { answers(result[i].finding, job, header, input.size()) }
  }

  cores.map(jobs, job => check(input, header, job))
}

fn check(input: Source, header: Header, job: Job) -> Checked fails io.Error {
  proved require is_within(job, input.size() - checksum_size)
  claim never panics
  claim if succeeds { answers(result.finding, job, header, input.size()) }

  bytes = match job {
    :tail(at) => input.read(at, input.size() - checksum_size - at)
    :loose(range) => input.read(range.at, range.size)
  }

  (checksum, size) = (crc.crc32(0, bytes), bytes.size)
  Checked { checksum, size, finding: examine(bytes, checksum, header, job) catch e { :damage(e) } }
}

fn examine(take bytes: List<u8>, checksum: u32, header: Header, job: Job) -> Finding fails Damage {
  :loose(range) = job else return :tail(decoder.read_tail(bytes, header))
  mesh = decode(bytes, range.items, header)
  :loose(
    Stretch { range, checksum, last_material: mesh.triangles.last()?.material },
    mesh.corners.all(corner => decoder.is_in_range(corner)),
  )
}

fn decode(bytes: [u8], items: Items, header: Header) -> Mesh fails Damage {
  match items {
    :corners => Mesh { corners: decoder.read_corners(bytes, header.frame) }
    :triangles => Mesh {
      triangles: decoder.read_triangles(bytes, header.loose_corners, header.material_count),
    }
  }
}

// Returns only corners or only triangles. It fails if they aren't the ones that `open` checked.
pub fn PackedFile.read(self, stretch: Stretch) -> Mesh fails Damage | io.Error {
  proved require @loose.has(stretch)
  claim never panics
  claim if succeeds {
    decoder.all_exist(result.triangles, @header.loose_corners, @tail.materials.names.size)
  }

  bytes = @input.read(stretch.range.at, stretch.range.size)
  if crc.crc32(0, bytes) != stretch.checksum { fail Damage.bad_checksum }
  decode(bytes, stretch.range.items, @header)
}

pub inline fn PackedFile.placement(self, shape: Shape, number: Size) -> Placement {
  require number < shape.copies
  proved require @tail.shapes.has(shape)
  claim never panics

  @tail.placement(shape, number, @header.frame)
}
