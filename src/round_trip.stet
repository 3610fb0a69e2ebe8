// Joins the claims about `pack` and `expand`, to show that each step gives what the next one needs.
// It makes the calls that main.stet does, but keeps the file in memory. Only tests run it.
import crc
import ./catalog { Inventory }
import ./encoder
import ./format
import ./geometry { Materials, Mesh }
import ./obj_text { Line }
import ./obj_writer
import ./packed { Packed }
import ./packed_reader
import ./packer
import ./surface

pub data Expanded { text: List<u8>, lines: ProofOnly<List<Line>> }

// Packing and expanding gives exactly the original triangles, wherever the work is cut into pieces.
pub fn pack_and_expand(
  take inventory: Inventory,
  piece_size: Size,
  by_material: Bool = false,
) -> Expanded {
  spec materials = (old inventory).materials
  claim if succeeds
      and format.has_plain_names(materials)
      and has_one_blank_name_at_most(materials) {
    result.has_its_lines(materials)
      and surface.are_same(obj_text.facets_in(result.lines), (old inventory).facets())
  }

  found = packer.pack(inventory, by_material).city
  bytes = file_of(found, piece_size)
  city = packed_reader.open(:memory(copy bytes), piece_size)
  meshes = city.loose.map(stretch => city.read(stretch))
  prove city.holds(bytes) and city.is_read_from(bytes, meshes)
  prove if city.is_read_from(bytes, meshes) and format.has_plain_names(materials) {
    city.tail.materials == materials and city.content(meshes).facets() == found.facets()
  } by {
    packed_reader.reading_gives_the_city(city, bytes, meshes, encoder.content(found))
  }

  whole = obj_writer.plan(city, piece_size)
  var written = List<List<u8>>()
  for number in 0..whole.piece_count() {
    invariant written.size == number and every i, text in written {
      whole.shows_piece(text, city, i, meshes.get(i - 1) else Mesh {})
    }

    written.push(whole.piece(city, number))
  }

  expanded = Expanded {
    text: written.flat_map(text => text),
    lines: proof_only(obj_writer.all_lines(city, meshes)),
  }

  prove if city.is_read_from(bytes, meshes) and has_one_blank_name_at_most(city.tail.materials) {
    expanded.has_its_lines(city.tail.materials)
      and obj_text.facets_in(expanded.lines) == city.content(meshes).facets()
  } by {
    obj_writer.text_has_the_city(whole, city, bytes, meshes, written)
  }

  expanded
}

spec fn Expanded.has_its_lines(self, materials: Materials) -> Bool {
  obj_text.shows(@text, @lines, [], obj_text.paint_after(@lines, []))
    and obj_text.have_paints(@lines, materials.names)
}

spec fn has_one_blank_name_at_most(materials: Materials) -> Bool {
  materials.names.count(name => name.is_empty()) <= 1
}

pub fn file_of(city: Packed, piece_size: Size) -> List<u8> {
  spec content = encoder.content(city)
  claim result.size == packed.size_in_format(city) and result.size >= 4
  claim if format.has_plain_names(city.inventory.materials) {
    format.spells(result[..result.size - 4], content) and content.facets() == city.facets()
  }

  pieces = encoder.plan(city, piece_size)
  written = pieces.map(piece => encoder.encode(city, piece))
  body = written.flat_map(bytes => bytes)
  prove every count in 0..pieces.size + 1 {
    written[..count].flat_map(bytes => bytes).size == encoder.size_of_all(city, pieces[..count])
  }

  prove if format.has_plain_names(city.inventory.materials) {
    format.spells(body, content) and content.facets() == city.facets()
  } by {
    encoder.file_has_the_city(city, pieces, written)
  }

  body + crc.crc32(0, body).le_bytes()
}
