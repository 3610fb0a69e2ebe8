// What the reader keeps track of in one section of a file: where its blocks end, and which material
// is in use.
//
// Most files give each object's vertices and then its faces. So a block ends after a face if both a
// vertex and the start of a mesh come before the next one. A section has the blocks that follow
// such a face in its range of bytes, and the first section has the first block too.
import ./obj_block { Block }
import ./obj_lines { Refused }

// A section can't know the name of the material that's in use at its start.
pub type MaterialKey = named(List<u8>) | in_use_at(offset: Size)

// What a section had, apart from its blocks. `new_materials` are those of its faces that no earlier
// face of this core had.
pub data Summary {
  new_materials: List<u32> = [],
  last_material: u32? = none,
  libraries: Set<List<u8>> = Set(),
  has_shading: Bool = false,
}

// A core uses one of these for all its sections, so they share its numbers for the materials.
pub type SectionState {
  pub block: Block = Block(),
  pub summary: Summary = Summary {},
  pub material: u32 = 0,
  material_numbers: Map<MaterialKey, u32> = Map(),
  is_material_used: List<Bool> = [],
  gap: Gap = Gap {},
  is_one_block: Bool = false,
  pub readonly is_skipping: Bool = false,  // The block began in an earlier section.
}

// What has come since the last face. `face_offset` is where that face is in the file.
data Gap { face_offset: Size? = none, first_vertex: Size = 0, starts_mesh: Bool = true }

pub fn SectionState.new() -> SectionState { SectionState {} }

pub fn SectionState.begin(edit self, offset: Size, is_one_block: Bool) {
  @block.clear()
  (@summary, @gap) = (Summary {}, Gap {})
  (@is_one_block, @is_skipping) = (is_one_block, offset > 0)
  @use_material(:in_use_at(offset))
}

// A face's material is an index into these.
pub fn SectionState.material_keys(self) -> List<MaterialKey> { @material_numbers.keys() }

pub fn SectionState.use_material(edit self, take key: MaterialKey) {
  next_number = u32(@material_numbers.size)
  @material = @material_numbers.get_or_insert(key, next_number)
  @is_material_used.grow_to(@material_numbers.size, false)
}

pub fn SectionState.start_mesh(edit self) { @gap.starts_mesh = true }

pub fn SectionState.has_seen_a_face(self) -> Bool { @gap.face_offset is not none }

// Whether the last face was at or after this offset in the file.
pub fn SectionState.is_past(self, end: Size) -> Bool {
  @gap.face_offset is some(offset) and offset >= end
}

// Has `add` put some faces in the block, in the material that it's given, and say where the last
// one is in the file. Returns false, and does nothing, if the block has to end first.
pub inline fn SectionState.add_faces(edit self, add: fn(edit Block, u32) -> Size) -> Bool {
  if @is_block_over() { return false }
  if @gap.starts_mesh { @block.start_mesh() }
  if not @is_skipping {
    if not replace(edit @is_material_used[@material], true) {
      @summary.new_materials.push(@material)
    }

    @summary.last_material = @material
  }

  face_offset = add(edit @block, @material)
  @gap = Gap { face_offset, first_vertex: @block.vertex_count, starts_mesh: false }
  true
}

fn SectionState.is_block_over(self) -> Bool {
  @gap.starts_mesh
    and not @is_one_block
    and @block.face_count > 0
    and @block.vertex_count > @gap.first_vertex
}

// Ends the block after its last face. The vertices since then begin the next one.
pub inline fn SectionState.end_block<E>(edit self, visit: fn(edit Block) fails E | Refused)
    fails E | Refused {
  @hand_over(@gap.first_vertex, visit)
}

// Ends the block after all that has been read.
pub inline fn SectionState.end_last_block<E>(edit self, visit: fn(edit Block) fails E | Refused)
    fails E | Refused {
  @hand_over(@block.vertex_count, visit)
}

inline fn SectionState.hand_over<E>(
  edit self,
  vertex_count: Size,
  visit: fn(edit Block) fails E | Refused,
) fails E | Refused {
  is_own = not replace(edit @is_skipping, false)
  @block.hand_over(vertex_count, (edit block) => if is_own { visit(edit block) })
  @gap.first_vertex = 0
}
