// Takes an inventory of the parts in an OBJ file. Each core reads a section at a time, and splits
// each block while that's still in its cache, so the city is never in memory as a whole.
//
// A section has to know how many vertices are above it. It guesses that its first vertex is used,
// and the file is read again if a guess was wrong. If a face names a vertex outside its own block,
// the file is read as one block.
import cores
import io
import ./catalog { Batch, Catalog, Inventory }
import ./geometry { Materials, max_count }
import ./obj_block { Block }
import ./obj_checker { BadLine }
import ./obj_lines { Refused }
import ./obj_reader { Reader }
import ./parts { Splitter }
import ./section_state { MaterialKey, Summary }
import ./source { Source }

// `dropped_shading` says whether the file had texture coordinates or normals, which aren't kept.
pub data Survey { inventory: Inventory, dropped_shading: Bool }

// `counted` has the number of vertices above each section.
type Method = guessing | counted(List<Size>) | one_block

// A face names a vertex that isn't in its block.
data Tangled {}

// What was found in a section. `above` is the count of earlier vertices that it went by, if any.
data Tally { above: Int?, is_misnumbered: Bool = false, vertices: Size = 0, triangles: Size = 0 }

data Result { number: Size, core: Size, summary: Summary, tally: Tally, batches: List<Batch> }

data Harvest { seen: Catalog, material_keys: List<MaterialKey>, results: List<Result> }

// What one pass over the file found. The results are in the order of the file.
data Pass { harvests: List<Harvest>, results: List<Result> }

const window_size = 1 << 17

pub fn survey(input: Source, section_size: Size = 1 << 22) -> Survey fails BadLine | io.Error {
  pass = (read_in_blocks(input, section_size) catch Tangled(_) {
    read(input, input.size(), :one_block)
  }) catch failure {
    if failure is io.Error(e) { fail e }
    obj_checker.check(input, section_size) catch BadLine(line) {
      // A file that's still being written only seems to be cut off.
      if line.problem == :cut_off and input.has_changed() { fail input.changed() }
      fail line
    }

    // The reader refuses only what the checker does, unless they saw different bytes.
    fail input.changed()
  }

  if input.has_changed() { fail input.changed() }
  gather(pass)
}

fn read_in_blocks(input: Source, section_size: Size) -> Pass {
  pass = read(input, section_size, :guessing)
  var above = List<Size>(), vertices = 0, triangles = 0, was_right = true
  for result in pass.results {
    tally = result.tally
    if tally.is_misnumbered or (tally.above else vertices) != vertices { was_right = false }
    above.push(vertices)
    vertices += tally.vertices
    triangles += tally.triangles
  }

  if max(vertices, triangles) > max_count { fail Refused {} }
  if was_right { return pass }
  _ = take pass
  read(input, section_size, :counted(above))
}

// Each core gets its sections in the order of the file.
locked port Sections = Counter { next }

type Counter { dealt: Size = 0 }

fn Counter.next(edit self) -> Size { replace(edit @dealt, @dealt + 1) }

fn read(input: Source, section_size: Size, method: Method) -> Pass {
  count = input.size().ceil_div(section_size)
  var harvests = List<Harvest>(), results = List<Result>()
  with Sections = Counter {} {
    harvests = cores.map(
      List.filled_by(min(count, cores.count()), i => i),
      core => read_sections(core, input, section_size, method),
    )
  }

  for edit harvest in harvests { results.append(harvest.results.take()) }
  results.sort_by_int(result => result.number)
  Pass { harvests, results }
}

fn read_sections(core: Size, input: Source, section_size: Size, method: Method) -> Harvest {
  var reader = Reader(min(window_size, section_size)), splitter = Splitter(), seen = Catalog()
  var results = List<Result>()
  loop {
    number = Sections.next()
    from = number * section_size
    if from >= input.size() {
      return Harvest { seen, material_keys: reader.material_keys(), results }
    }

    known: Int? = if method is :counted(above) {
      above[number]
    } else if number == 0 {
      0
    } else {
      none
    }

    var tally = Tally { above: known }
    summary = reader.read(
      input,
      from,
      min(from + section_size, input.size()),
      method is :one_block,
      (edit block) => {
        if tally.resolve(edit block) {
          splitter.split(block.vertices(), block.faces(), block.mesh_starts, edit seen)
        } else if known is not none {
          fail Tangled {}
        }
      },
    )
    results.push(Result { number, core, summary, tally, batches: seen.take_batches() })
  }
}

// Counts a block, and returns whether its faces' vertices were all found in it.
fn Tally.resolve(edit self, edit block: Block) -> Bool {
  if @above is none and block.least_number() is some(least) { @above = least - 1 - @vertices }
  first_number = (@above else 0) + @vertices + 1
  if first_number > max_count + 1 or not block.resolve(u32(first_number)) { @is_misnumbered = true }
  @vertices += block.vertices().size
  @triangles += block.faces().size
  not @is_misnumbered
}

// Numbers the materials in the order of their first triangles, and joins the cores' catalogs.
fn gather(take pass: Pass) -> Survey {
  Pass { harvests, results } = take pass
  var palettes = harvests.map(harvest => List.filled(harvest.material_keys.size, u32(0)))
  var numbers = Map<List<u8>, u32>(), libraries = Set<List<u8>>(), in_use = List<u8>()
  for result in results {
    keys = harvests[result.core].material_keys
    for material in result.summary.new_materials {
      next_number = u32(numbers.size)
      name = if keys[material] is :named(own) { own } else { in_use }
      palettes[result.core][material] = numbers.get_or_insert(name, next_number)
    }

    if result.summary.last_material is some(last) and keys[last] is :named(name) { in_use = name }
    libraries.add_all(result.summary.libraries)
  }

  dropped_shading = results.any(result => result.summary.has_shading)
  var inventory = Inventory(Materials { names: numbers.keys(), libraries: libraries.keys() })
  for core, harvest in take harvests {
    inventory.add_catalog(take harvest.seen, palettes[core].take())
  }

  for result in take results { inventory.add_batches(result.core, take result.batches) }
  Survey { inventory, dropped_shading }
}
