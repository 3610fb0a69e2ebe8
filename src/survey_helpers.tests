// Ways for tests to have the program read a model's text.
import ./geometry { Point }
import ./obj_checker { BadLine }
import ./plain
import ./plain_finder
import ./plain_reader
import ./samples
import ./survey

// Returns what the plain reader does, after checking that a survey agrees with it.
pub fn read_both_ways(text: [u8], section_size: Size = 99) -> plain_reader.Reading fails BadLine {
  expected = plain_reader.read(text) catch line {
    _ = survey.survey(:memory(copy text), section_size) catch failure {
      expect failure is BadLine(found) and found == line
      fail line
    }

    panic("the survey accepted a bad file")
  }

  found = survey.survey(:memory(copy text), section_size) catch _ {
    panic("the survey refused a good file")
  }

  expect samples.placed_parts(found.inventory) == plain_finder.split(expected.city)
  expect found.inventory.materials == expected.city.materials
  expect found.dropped_shading == expected.dropped_shading
  expected
}

// Each triangle that a survey finds, as its corners and its material's name.
pub fn triangles_in(text: [u8], section_size: Size) -> List<([Point; 3], List<u8>)> {
  inventory = survey.survey(:memory(copy text), section_size).inventory
  samples.placed_parts(inventory)
    .flat_map(part => plain.faces_of(part))
    .map(face => (face.corners, copy inventory.materials.names[face.material]))
}
