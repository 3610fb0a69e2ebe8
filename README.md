# partfinder

Finds the windows, balconies, roofs and other parts that a city model repeats, wherever they stand
and however they've been turned by quarter turns. It writes one copy of each with a list of
placements, and reports the memory saved.

    stet build -o tmp/partfinder

## Using it

    $ tmp/partfinder pack examples/roofs.obj --out tmp/roofs.parts
    triangles                         20
    connected parts                    5
    parts compared fully               5
    shared shapes                      1
    placements                         3
    bytes with no sharing            627
    bytes packed                     463
    bytes saved                      164 (26.1%)

    $ tmp/partfinder list tmp/roofs.parts
    shape 1: 4 triangles, 30 x 40 x 60, in tile, saves 164 bytes
      copy 1: turned to -z -y -x, moved by 60 40 130
      copy 2: turned to -z -y -x, moved by 260 40 130
      copy 3: turned to y -z -x, moved by 360 60 150

    $ tmp/partfinder expand tmp/roofs.parts --out tmp/roofs.obj

Without `--out`, `pack` only reports, and `expand` prints. The exit code is 1 for input that's
malformed or damaged, and 2 for a wrong command line or a file that can't be read or written.

The model is a Wavefront OBJ file of triangles or quads, whose coordinates are whole numbers of up to
18 digits. Triangles and materials are kept. Texture coordinates and normals are dropped, with a
warning. The names of objects and groups, smoothing groups and unused vertices are dropped without a
warning, so `o town_hall_4711` may come back as `o loose`.
[FORMAT.md](FORMAT.md) describes the packed file, and [NOTES.md](NOTES.md) the finer rules.

A model may mix triangles and quads. A quad counts as two triangles, and `expand` writes it as those.
`f 1 2 3 4` is read as `f 1 2 3` and `f 1 3 4`, unless those fold, which means that they face more than a
right angle apart. Then it's read as `f 2 3 4` and `f 2 4 1`, if those don't fold. So a flat quad keeps its
outline, even if it's concave, unless its edges cross. A quad that folds both ways, like a bow tie, is cut
from its first corner with no warning, and its triangles may cover what it didn't, or face backward.

Parts are copies only if they're cut into triangles in the same way, so two parts may not be matched if
their quads begin at different corners. A face with more than four corners is refused.

Materials are told apart only by their names, and their libraries aren't read. If two districts are joined
and each has its own `Material`, those are taken as one, and their parts may be shared as copies. `pack`
warns of that whenever a model's `mtllib` lines give two or more different names. A name may have spaces,
so `mtllib a.mtl b.mtl` is one name, and alone gets no warning.

A model with no faces is refused, so an empty input never replaces a packed file. A packed file of 0
triangles still opens.

A line with a zero byte is refused, even in a name or a comment, since a disk fault can leave a block of
zeros where there were faces.

A model whose last line doesn't end in a line feed is refused, since it may have been cut off, unless
that line is blank or only a comment. A model that's cut off exactly at the end of a line, or in a
blank or comment line, can't be told from a whole one.

A `vt`, `vn` or `s` line is refused if it has more than its own values, as `s off f 1 2 3` does after
losing a line break. A line break that's lost after a name or a comment can't be noticed.

### Roofs and windows that are joined to their walls

A watertight building is one connected part. With `--by-material`, each part that isn't shared whole
is divided into patches, whose triangles are connected and have one material. The patches that repeat
are shared too, if they're worth it.

    $ tmp/partfinder pack examples/houses.obj --by-material --out tmp/houses.parts
    triangles                         42
    connected parts                    3
    parts compared fully               0
    shared shapes                      1
    placements                         3
    bytes with no sharing          1,099
    bytes packed                     967
    bytes saved                      132 (12.0%)
    patches shared                     3
    bytes lost to seams              144

`patches shared` is how many placements the option added. The file is never larger than without it,
and `expand` and `list` read it as they do any other. There are two limits:

- A window in its wall's own material isn't found.
- `list` measures a saving against storing each copy separately, so it leaves out what the seams cost,
  where a patch and its neighbours each need the same corner. Its savings add up to `bytes saved` plus
  `bytes lost to seams`.

## How it works

1. Each mesh is separated into parts, whose triangles are connected by corners (src/parts.stet).
2. Each part gets a signature of its counts and edge lengths (src/signature.stet).
3. Only the parts whose signatures collide are put into a standard orientation (src/standard.stet).
4. Those that are then equal in every corner, triangle and material are copies, and are shared if
   that saves bytes (src/finder.stet).
5. With `--by-material`, the other parts are divided into patches (src/patches.stet), which are
   compared in the same way, and taken out if they're worth it (src/patch_finder.stet).

A part that's listed exactly as an earlier one was, apart from where it stands, reuses that one's
results (src/repeats.stet and src/catalog.stet).

## Speed

bench/make_city.py writes a city of 2.2 GB and 47 million triangles, and bench/time.sh times it. On
four cores with AVX-512, with the input in the page cache:

| Command | Time | Memory | |
|-|-|-|-|
| `pack` | 0.5 s | 73 MB | |
| `expand` | 0.7 to 1.3 s | 30 MB | It's as fast as 2.3 GB can be written and synced. The text takes 0.25 s. |
| `list` | 0.05 s | 25 MB | |

`pack` reads an object at a time on each core (src/survey.stet), if each object comes with its own
vertices. If they all come first, or the file is one mesh, or a face names another object's vertex,
it takes three to five times as long, and about the file's size in memory. Copies that are each listed
in another order take about three times as long too. Input from a pipe is held in memory. The same city
written as quads takes about a fifth longer.

`--by-material` divides the parts on one core. bench/make_district.py writes 20,000 watertight buildings
in 600 MB, and the option takes `pack` from 0.2 s and 77 MB to about 2 s and 450 MB on those. One
building with a million patches takes 2 to 3 s.

## What's proved

Apart from the choice of where to cut a quad, the proofs begin once the model has been read as triangles,
and end before the output is written. So reading the OBJ text, telling materials apart by name and saving
the file are only tested. It's also only tested that each part and patch ends where it should, and has
exactly one corner for each position that it uses.

The rules for packing and expanding are about runs that succeed. That a valid model is accepted, and
doesn't crash the program, is only tested.

- **Where to cut a quad is decided exactly,** by the rule above, with no rounding
  (`quads.is_cut_from_second`). That each quad is then cut there, and that a flat one keeps its outline,
  are only tested.
- **Expanding gives back exactly the triangles,** each as often, in its material and facing the same
  way. This is proved in two halves.
  - Splitting meshes into parts keeps every triangle (`Splitter.split`). That every triangle is in a
    mesh is checked on every call.
  - Packing those parts and expanding them keeps every triangle too, down to the digits of the text,
    with `--by-material` or without (`pack_and_expand`, which makes the commands' calls with the file in
    memory). It supposes that no name has a line break, and that at most one material has a blank name.

  Gathering the parts from all the cores comes between the halves, and is only tested.
- **A mirror image or a repainted part isn't taken for a copy.** A part joins a shape only if one of
  the 24 turns in FORMAT.md and a move make that shape into exactly its triangles (`compare_forms`,
  `group_copies`). The same goes for a patch (`place_patches`), and no such turn mirrors
  (`placing_keeps_the_front`).
- **Parts that are copies are grouped together,** however they're moved and turned, and in whatever order
  their triangles are listed (`compare_forms`, `group_copies`). Copies have the same triangles, so this
  doesn't cover parts whose quads are cut differently. It relies on a count of the parts that are listed
  exactly alike, which is only tested.
- **A whole part is shared only if that saves bytes,** so it has at least two copies (`finder.pack`). The
  step that chooses among the groups keeps exactly those that save bytes (`share_what_pays`). That
  `finder.pack` gives it all the groups, and shares all that it keeps, is only tested.
- **`--by-material` never makes the file larger** (`packer.pack`), and parts that are shared whole
  stay so (`share_patches`).
- **Patches are shared when they're worth it.** A patch's worth is the bytes of its triangles and of the
  corners that no other patch of its part has, less those of a placement. One that's worth 0 or less joins
  no group. A group is chosen exactly if its shape is shared already, or its total worth is more than the
  shape's bytes (`choose_shapes`). That no other copy is left out of its group is only tested.
- **The sizes are the real ones.** `bytes packed` is the length of the encoded file (`encoder.plan`,
  `encoder.encode`, `Packed.file_size`). The saving is how much longer FORMAT.md would make the file with
  every part whole and nothing shared, with `--by-material` or without (`Findings.saving`,
  `packer.pack`). The report's own sums and its printing are only tested, and so is choosing the
  narrower coordinates when they fit.
- **No bytes can crash the reading of a packed file,** short of using up the memory
  (`packed_reader.open`, `PackedFile.read`, `PackedFile.placement`). A file that's accepted has all that
  its counts say, and its triangles name only corners and materials that exist. If it doesn't change
  meanwhile, it's read as the one city that FORMAT.md says it holds (`reading_gives_the_city`). That
  the checksum catches damage, and that `expand` and `list` print the city without a crash, are only tested.
- **`pack` and `expand` ask to save only to a path that the system has said isn't their input,** and no
  command changes a file except through `output.write`. That it saves to that path is only tested.

The claims are in the terms of src/surface.stet (the same triangles), src/format.stet (the packed file)
and src/obj_text.stet (the expanded text). Their lemmas are in src/proofs/.

## What's only tested

- The OBJ text is read as a plain reader reads it, wherever it's cut, and malformed lines are refused.
  That reader shares the code for a line's numbers, which is compared with a reader of whole words.
- Each quad becomes exactly its two triangles, and counts as two toward the limit on a model's size.
  The built program gives the same report and bytes for a model with quads as for its triangles, with
  `--by-material` or without, from a file and a pipe on 1 to 16 cores.
- A flat quad whose edges don't cross keeps its outline, and no triangle faces backward. This is tried
  from each corner, in any plane, with coordinates of up to 18 digits.
- A model that's cut off at any byte is refused, or has only the whole model's triangles, in their
  materials. A lost line break is refused or changes nothing, unless it's after a name or a comment.
- A model with no faces, or with zeros at any place, is refused, and the old output stays.
- A model that's written to while it's read is refused.
- A valid model is packed and expanded without a crash, and its packed file is accepted. This is tried
  on generated models, and by the built program on a city with ten thousand balconies.
- The parts and the copies are those that a slow, plain search finds, among mirror images, repainted
  parts, symmetric ones and flat ones. src/round_trip.tests tries what the proofs suppose.
- The patches that are shared, and the corners and triangles that are left, are those that a plain
  search finds. The file would be larger without any one shape that `--by-material` adds, and is the same
  as without the option if no patch is shared. The built program is tried on 20,000 buildings, where it
  writes the same bytes from a file and a pipe on 1 to 16 cores, and on parts with a million patches.
- The checksum is right, and a packed file that's damaged, cut short or out of range is refused.
- The commands write the pieces in order, and the report and the list say what's in the file.
- A model's refusal names its first bad line, and a refusal is the same whichever core is quickest.
  This is tried in simulations that reorder the cores, and by the built program on 1 to 16 cores,
  from a file and a pipe. The limit on a model's size is tried with small limits, and at full size by
  slow/too_large.sh.
- The input isn't changed through a link or a redirection, and an output file is whole or untouched
  after a crash or a disk fault. Ctrl-C leaves no temporary file.

Indexes and arithmetic outside the packed file's reader are checked at run time wherever they aren't
proved. So a number that doesn't fit its place in the file stops the run, and is never cut down.
