part of packed_reader

spec fn spells_stretch(contents: [u8], range: Range, mesh: Mesh, frame: Frame) -> Bool {
  if range.at + range.size > contents.size { return false }
  bytes = contents[range.at..range.at + range.size]
  match range.items {
    :corners =>
      mesh.triangles.is_empty() and format.spells_corners(bytes, surface.spots(mesh.corners), frame)
    :triangles => mesh.corners.is_empty() and format.spells_triangles(bytes, mesh.triangles)
  }
}

// The first `count` stretches have the corners and triangles that come before the next one.
proof fn stretches_join(file: PackedFile, contents: [u8], meshes: [Mesh], count: Int) {
  require file.is_read_from(contents, meshes), 0 <= count <= meshes.size
  decreases count

  spec middle = file.header.triangles_at()
  spec end = file.loose.get(count)?.range.at else file.header.tail_at()
  claim loose_start <= end <= contents.size
    and format.spells_corners(
      contents[loose_start..min(end, middle)],
      corners_in(meshes[..count]),
      file.header.frame,
    )
    and format.spells_triangles(contents[middle..max(end, middle)], triangles_in(meshes[..count]))

  ranges = file.loose.map(stretch => stretch.range)
  if count == 0 { return }

  (range, mesh, earlier) = (ranges[count - 1], meshes[count - 1], meshes[..count - 1])
  stretches_join(file, contents, meshes, count - 1)
  prove range.at + range.size == end and spells_stretch(contents, range, mesh, file.header.frame)
  prove corners_in(meshes[..count]) == corners_in(earlier) + surface.spots(mesh.corners)
  if range.items == :corners {} else {
    format.triangles_join(
      contents[middle..range.at],
      triangles_in(earlier),
      contents[range.at..end],
      mesh.triangles,
    )
  }
}

spec fn is_found_in(finding: Finding, contents: [u8]) -> Bool {
  if finding is :loose(stretch, _) {
    return stretch.last_material == last_material_in(contents, stretch.range)
  }

  :tail(tail) = finding else return true
  end = contents.size - checksum_size
  tail.bytes.size <= end and tail.bytes == contents[end - tail.bytes.size..end]
}

spec fn are_end_to_end(ranges: [Range], from: Int, to: Int) -> Bool {
  (ranges.first()?.at else to) == from and every i, range in ranges {
    from <= range.at
      and range.size > 0
      and range.at + range.size == (ranges.get(i + 1)?.at else to)
      and range.at + range.size <= to
  }
}

// Only a file that ends early has a range with part of an item.
spec fn are_cut_from(ranges: [Range], header: Header, end: Int) -> Bool {
  are_end_to_end(ranges, loose_start, end) and every range in ranges {
    (end < header.tail_at() or range.size % range.items.size(header.frame.width) == 0)
      and match range.items {
        :corners => range.at + range.size <= header.triangles_at()
        :triangles => range.at >= header.triangles_at()
      }
  }
}

spec fn is_within(job: Job, end: Int) -> Bool {
  match job {
    :tail(at) => at <= end
    :loose(range) => range.at + range.size <= end
  }
}

// Whether a finding is about the bytes that the job names.
spec fn answers(finding: Finding, job: Job, header: Header, file_size: Int) -> Bool {
  match finding {
    :tail(tail) => job is :tail(at)
      and at + tail.bytes.size + checksum_size == file_size
      and decoder.is_consistent(tail, header)
    :loose(stretch, _) => job == :loose(stretch.range)
    :damage(_) => true
  }
}

spec fn last_material_in(contents: [u8], range: Range) -> u32? {
  end = range.at + range.size / triangle_size * triangle_size
  if range.items == :triangles and range.at < end <= contents.size {
    contents.load_le32(end - 4)
  } else {
    none
  }
}

pub proof fn corners_come_first(file: PackedFile, contents: [u8], meshes: [Mesh], i: Int) {
  require file.is_read_from(contents, meshes), 0 <= i < meshes.size
  claim triangles_in(meshes[..i]).is_empty()
    or (meshes[i].corners.is_empty() and meshes[i].triangles.size > 0)
  claim file.loose[i].last_material == meshes[i].triangles.last()?.material

  stretches_join(file, contents, meshes, i)
  range = file.loose.map(stretch => stretch.range)[i]
  prove if meshes[i].triangles.last() is some(last) {
    format.triangle_in(
      format.row(contents[range.at..range.at + range.size], meshes[i].triangles.size - 1, 16)
    ) == last
  }
}

pub proof fn stretch_is_unique(
  file: PackedFile,
  contents: [u8],
  meshes: [Mesh],
  i: Int,
  mesh: Mesh,
) {
  require file.is_read_from(contents, meshes), 0 <= i < meshes.size
  require spells_stretch(contents, file.loose[i].range, mesh, file.header.frame)
  claim mesh == meshes[i]
}
