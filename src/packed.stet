// A city whose repeated shapes are stored once, and how many bytes that takes. See FORMAT.md.
import crc
import ./catalog { Catalog, Form, Inventory, PartId, Sighting }
import ./geometry { Bounds, Mesh, Point }
import ./surface { Facet, spot }
import ./turns { Placement }

pub const magic = "PARTS 1\n"

pub const header_size = 44
pub const count_size = 4
pub const triangle_size = 16
pub const checksum_size = 4

// Where the loose mesh's corners are, after the header and their counts.
pub const loose_start = header_size + 2 * count_size

const crc32 = crc.Crc64.of(0xedb8_8320)

// Returns the CRC-32 of two strings of bytes, one after the other, from the CRC-32 of each.
pub fn join_checksums(first: u32, second: u32, second_size: Size) -> u32 {
  u32.wrap(crc32.combine(first, second, second_size))
}

test "checksums can be joined" (a: List<u8>, b: List<u8>) {
  expect join_checksums(crc.crc32(0, a), crc.crc32(0, b), b.size) == crc.crc32(0, a + b)
}

pub table Width | coordinate_size: Int {
  narrow        | 4
  wide          | 8
}

// Positions are saved as distances from `origin`, so a city far out on a map grid is still narrow.
pub data Frame { origin: Point, width: Width }

// `copies` are whole parts, and `patches` says where the shape was taken out of other parts.
pub data Shared { shape: Mesh, copies: List<PartId>, patches: List<Placement> = [] }

pub fn Shared.placement_count(self) -> Size { @copies.size + @patches.size }

// `turned_forms` has, for each form that was compared, the placement that makes it from its shape.
pub type Packed {
  pub readonly frame: Frame,
  pub readonly inventory: Inventory,
  pub readonly turned_forms: List<Placement>,
  pub readonly loose: Loose,
  pub readonly shapes: List<Shared>,
}
  claim @loose.is_laid_out(@inventory.forms)

pub fn Packed.new(
  frame: Frame,
  take inventory: Inventory,
  take turned_forms: List<Placement>,
  take loose: Loose,
  take shapes: List<Shared>,
) -> Packed {
  proved require loose.is_laid_out(inventory.forms)

  Packed { frame, inventory, turned_forms, loose, shapes }
}

// Gives back what `new` took, so that it can be changed without a copy.
pub fn Packed.take_apart(take self) -> (Inventory, List<Placement>, Loose, List<Shared>) {
  Packed { inventory, turned_forms, loose, shapes, .. } = take self
  (inventory, turned_forms, loose, shapes)
}

// The parts that aren't shared, and how many corners and triangles they have in all.
pub data Loose { parts: List<LoosePart> = [], corners: u32 = 0, triangles: u32 = 0 }

pub data LoosePart { sighting: Sighting, first_corner: u32, first_triangle: u32 }

pub fn Loose.add(edit self, sighting: Sighting, inventory: Inventory) {
  proved require @is_laid_out(inventory.forms)
  claim @is_laid_out(inventory.forms)
  claim @facets(inventory.surfaces())
    == (old self).facets(inventory.surfaces()) + sighting.facets(inventory.surfaces())

  @parts.push(LoosePart { sighting, first_corner: @corners, first_triangle: @triangles })
  @corners += u32(inventory.forms[sighting.form].corners.size)
  @triangles += u32(inventory.forms[sighting.form].triangles.size)
}

// Adds parts that `relisted` has identified, and gives its forms to the inventory.
pub fn Loose.add_relisted(
  edit self,
  take relisted: Catalog,
  sightings: [Sighting],
  edit inventory: Inventory,
) {
  spec added = (old relisted).surfaces()
  spec counts = (old relisted).corner_counts()
  proved require @is_laid_out(inventory.forms)
  claim @is_laid_out(inventory.forms)
  claim every id: PartId { inventory.sighting(id) == (old inventory).sighting(id) }
  claim @facets(inventory.surfaces())
    == (old self).facets((old inventory).surfaces()) + catalog.facets_of(sightings, added)
  claim @corners == old @corners + catalog.corners_of(sightings, counts)
  claim @triangles == old @triangles + catalog.facets_of(sightings, added).size

  first_form = u32(inventory.forms.size)
  spec before = @facets(inventory.surfaces())
  inventory.add_without_palette(relisted)
  prove @facets(inventory.surfaces()) == before
  for i, each in sightings {
    invariant @is_laid_out(inventory.forms)
    invariant @facets(inventory.surfaces()) == before + catalog.facets_of(sightings[..i], added)
    invariant @corners == old @corners + catalog.corners_of(sightings[..i], counts)
    invariant @triangles == old @triangles + catalog.facets_of(sightings[..i], added).size

    @add(Sighting { ..each, form: first_form + each.form }, inventory)
  }
}

pub inline fn placement_of(part: Sighting, turned_forms: [Placement]) -> Placement {
  Placement { turn, offset } = turned_forms[part.form]
  Placement { turn, offset: geometry.sum(offset, part.low) }
}

pub fn frame_around(bounds: Bounds) -> Frame {
  is_narrow = bounds.extent().all(span => span <= u32.max_value())
  Frame { origin: bounds.low, width: if is_narrow { :narrow } else { :wide } }
}

pub fn Width.corner_size(self) -> Int { 3 * @coordinate_size }

pub fn Width.placement_size(self) -> Int { 4 + @corner_size() }

// What a part's corners and triangles take, whether it's a shape or is in the loose mesh.
pub fn Width.body_size(self, mesh: Mesh) -> Int {
  mesh.corners.size * @corner_size() + mesh.triangles.size * triangle_size
}

// What a shape takes when it's stored once, with a placement for each copy.
pub fn Width.shared_size(self, shape: Mesh, copies: Size) -> Int {
  3 * count_size + @body_size(shape) + copies * @placement_size()
}

// How much smaller the file is if a shape is shared than if its copies are in the loose mesh.
pub fn Width.saving(self, shape: Mesh, copies: Size) -> Int {
  copies * @body_size(shape) - @shared_size(shape, copies)
}

pub fn Packed.file_size(self) -> Int {
  claim result == size_in_format(self)

  width = @frame.width
  header_size
    + 2 * count_size
    + @loose.corners * width.corner_size()
    + Int(@loose.triangles) * triangle_size
    + @shapes.sum(shared => width.shared_size(shared.shape, shared.placement_count()))
    + @inventory.materials.names.sum(name => name.size + 1)
    + @inventory.materials.libraries.sum(name => name.size + 1)
    + checksum_size
}

// How many bytes more the file would take if each copy of each shape were stored separately. It's
// the total of the savings that `list` prints.
pub fn Packed.shape_savings(self) -> Int {
  claim result == size_unshared(self) - size_in_format(self)

  @shapes.sum(shared => @frame.width.saving(shared.shape, shared.placement_count()))
}

// The loose parts' triangles, and those that placing each shared shape makes.
pub spec fn Packed.facets(self) -> List<Facet> {
  @loose.facets(@inventory.surfaces()) + shared_facets(@shapes, @turned_forms, @inventory)
}

pub spec fn Loose.facets(self, surfaces: [List<Facet>]) -> List<Facet> {
  @parts.flat_map(part => part.sighting.facets(surfaces))
}

pub spec fn shared_facets(
  shapes: [Shared],
  turned_forms: [Placement],
  inventory: Inventory,
) -> List<Facet> {
  shapes.flat_map(shared => shared.facets(turned_forms, inventory))
}

pub spec fn Shared.facets(self, turned_forms: [Placement], inventory: Inventory) -> List<Facet> {
  @copies.flat_map(id => copy_facets(@shape, inventory.sighting(id), turned_forms))
    + @patches.flat_map(placement => placement.facets(@shape))
}

pub spec fn copy_facets(shape: Mesh, part: Sighting, turned_forms: [Placement]) -> List<Facet> {
  Placement { turn, offset } = (turned_forms.get(part.form) else turns.unmoved)
  surface.placed(surface.of_mesh(shape), turn, surface.plus(spot(offset), spot(part.low)))
}

// Whether each part's corners and triangles begin where those of the one before it end.
pub spec fn Loose.is_laid_out(self, forms: [Form]) -> Bool {
  @corners_before(0) == 0 and @triangles_before(0) == 0 and every i, part in @parts {
    forms.get(part.sighting.form) is some(form)
      and @corners_before(i + 1) == part.first_corner + form.corners.size
      and @triangles_before(i + 1) == part.first_triangle + form.triangles.size
  }
}

pub spec fn Loose.corners_before(self, index: Int) -> Int {
  @parts.get(index)?.first_corner else @corners
}

pub spec fn Loose.triangles_before(self, index: Int) -> Int {
  @parts.get(index)?.first_triangle else @triangles
}

// The sizes that FORMAT.md gives, which use none of the constants above.
pub spec fn size_in_format(city: Packed) -> Int {
  Packed { frame, inventory, loose, shapes, .. } = city
  44
    + 8
    + items_size(loose.corners, loose.triangles, frame.width)
    + shapes_size(shapes, frame.width)
    + names_size(inventory.materials.names)
    + names_size(inventory.materials.libraries)
    + 4
}

// The size of a file that has no shapes, and every copy's corners and triangles in its loose mesh.
pub spec fn size_unshared(city: Packed) -> Int {
  Packed { frame, inventory, loose, shapes, .. } = city
  44
    + 8
    + items_size(loose.corners, loose.triangles, frame.width)
    + shapes.sum(shared => times_placed(shared) * mesh_items_size(shared.shape, frame.width))
    + names_size(inventory.materials.names)
    + names_size(inventory.materials.libraries)
    + 4
}

pub spec fn items_size(corners: Int, triangles: Int, width: Width) -> Int {
  (if width == :narrow { 12 * corners } else { 24 * corners }) + 16 * triangles
}

// A mesh's corners and triangles, without its two counts.
pub spec fn mesh_items_size(mesh: Mesh, width: Width) -> Int {
  items_size(mesh.corners.size, mesh.triangles.size, width)
}

pub spec fn times_placed(shared: Shared) -> Int { shared.copies.size + shared.patches.size }

pub spec fn shape_size(shared: Shared, width: Width) -> Int {
  copies = times_placed(shared)
  12
    + mesh_items_size(shared.shape, width)
    + if width == :narrow { 16 * copies } else { 28 * copies }
}

pub spec fn shapes_size(shapes: [Shared], width: Width) -> Int {
  shapes.sum(shared => shape_size(shared, width))
}

pub spec fn names_size(names: [List<u8>]) -> Int { names.sum(name => name.size + 1) }
