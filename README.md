# partfinder

A city model may store the same balcony ten thousand times. This command finds the windows, balconies,
roofs and other parts that a model repeats, wherever they stand and however they've been turned by
quarter turns. It writes a packed file, which has one copy of each repeated shape and a list of where
it's placed, and it reports the memory saved. Expanding that file gives back exactly the original
triangles.

## Packing a city

Build the program, and pack a model that's in the Wavefront OBJ format. This one has five roofs. Three
are copies, the fourth is their mirror image, and the fifth is in another material.

    $ stet build -o tmp/partfinder

    $ tmp/partfinder pack examples/roofs.obj --out tmp/roofs.parts
    triangles                         20
    connected parts                    5
    parts compared fully               5
    shared shapes                      1
    placements                         3
    bytes with no sharing            627
    bytes packed                     463
    bytes saved                      164 (26.1%)

Each object or group in a model is a *mesh*, and a mesh's triangles that are connected by their corners make
a *part*. Here each roof is one part. The three copies now share one *shape*, and each has a *placement*,
which says how to turn the shape and where to move it. The other two roofs are stored as they are, and are
called *loose*. The `list` command shows the shapes and their placements.

    $ tmp/partfinder list tmp/roofs.parts
    shape 1: 4 triangles, 30 x 40 x 60, in tile, saves 164 bytes
      copy 1: turned to -z -y -x, moved by 60 40 130
      copy 2: turned to -z -y -x, moved by 260 40 130
      copy 3: turned to y -z -x, moved by 360 60 150

The `expand` command turns the packed file back into a model.

    $ tmp/partfinder expand tmp/roofs.parts --out tmp/roofs.obj

Without `--out`, `pack` only reports, and `expand` prints the model. The exit code is 1 for input that's
malformed or damaged, and 2 for a wrong command line or a file that can't be read or written.
[FORMAT.md](FORMAT.md) describes the packed file, and [NOTES.md](NOTES.md) has the finer rules.

## Roofs and windows that are joined to their walls

A watertight building is one connected part, so its roof isn't compared by itself. With `--by-material`,
each part that isn't shared whole is divided into *patches*, whose triangles are connected and have one
material. The patches that repeat are shared too, if they're worth it.

    $ tmp/partfinder pack examples/houses.obj --by-material --out tmp/houses.parts
    triangles                         42
    connected parts                    3
    parts compared fully               0
    shared shapes                      1
    placements                         3
    bytes with no sharing          1,099
    bytes packed                     967
    bytes saved                      132 (12.0%)
    patches shared                     3
    bytes lost to seams              144

`patches shared` is how many placements the option added. `bytes lost to seams` is the cost of the corners
that a patch and its neighbours now each need. The file is never larger than without the option, and
`expand` and `list` read it as they do any other.

A patch's *worth* is the bytes of its triangles and of the corners that no other patch of its part has, less
those of a placement. A patch that's worth 0 or less stays in its part. The others are grouped with their
copies. A group is shared if its shape is shared already, or if its total worth is more than the shape's bytes.

## Limits

### What's read and what's kept
- A model's faces have to be triangles or quads, in any mix. A face with more corners is refused.
- Its coordinates have to be whole numbers of up to 18 digits.
- Triangles and materials are kept. Texture coordinates and normals are dropped, with a warning.
- The names of objects and groups, smoothing groups and unused vertices are dropped without a warning, so
  `o town_hall_4711` may come back as `o loose`.

### Quads
- A quad counts as two triangles, and `expand` writes it as those.
- `f 1 2 3 4` is read as `f 1 2 3` and `f 1 3 4`, unless those fold, which means that they face more than a
  right angle apart. Then it's read as `f 2 3 4` and `f 2 4 1`, if those don't fold. So a flat quad keeps its
  outline, even if it's concave, unless its edges cross.
- A quad that folds both ways, like a bow tie, is cut from its first corner with no warning. Its triangles
  may cover what it didn't, or face backward.

### Copies and savings
- Parts are copies only if they're cut into triangles in the same way, so two parts may not be matched if
  their quads begin at different corners.
- `--by-material` doesn't find a window that's in its wall's own material.
- `list` measures a saving against storing each copy separately, so it leaves out what the seams cost. Its
  savings add up to `bytes saved` plus `bytes lost to seams`.

### Joining models
- If you join models with `cat`, you have to adjust their faces' vertex numbers, unless those are negative.
  Otherwise the later faces use the first model's vertices, and there's no warning.
- Materials are told apart only by their names, and their libraries aren't read. If two districts each have
  their own `Material`, those are taken as one, and their parts may be shared as copies.
- `pack` warns of that whenever a model's `mtllib` lines give two or more different names. A name may have
  spaces, so `mtllib a.mtl b.mtl` is one name, and alone gets no warning.

### Damaged models
- A model with no faces is refused, so an empty input never replaces a packed file. A packed file of 0
  triangles can still be opened.
- A line with a zero byte is refused, even in a name or a comment, since a disk fault can leave a block of
  zeros where there were faces.
- A model whose last line doesn't end in a line feed is refused, since it may have been cut off, unless
  that line is blank or only a comment. A model that's cut off exactly at the end of a line, or in a
  blank or comment line, can't be told from a whole one.
- A `vt`, `vn` or `s` line is refused if it has more than its own values, as `s off f 1 2 3` does after
  losing a line break. A line break that's lost after a name or a comment can't be noticed.

## Speed and memory

bench/make_city.py writes a city of 2.2 GB and 47 million triangles, and bench/time.sh times it. These
figures are from four cores with AVX-512, with the input in the page cache.

| Command | Time | Memory | |
|-|-|-|-|
| `pack` | 0.5 s | 73 MB | The same city written as quads takes about a fifth longer. |
| `expand` | 0.7 to 1.3 s | 30 MB | It's as fast as 2.3 GB can be written and synced. The text takes 0.25 s. |
| `list` | 0.05 s | 25 MB | |

Each of that city's objects comes with its own vertices, so `pack` can read an object at a time on each
core. Other models cost more.

- If the vertices all come first, or the file is one mesh, or a face names another object's vertex, the
  whole model is held in memory. The same city then takes three to five times as long, and about the
  file's size in memory.
- One mesh can take far more than the file's size. A terrain of 4 million quads in 202 MB took 661 MB. So
  can many tiny ones: a million one-face groups whose vertices all came first, in 33 MB, took 315 MB.
- Input from a pipe is held in memory.
- Copies that are each listed in another order take about three times as long.
- `--by-material` divides the parts on one core. bench/make_district.py writes 20,000 watertight buildings
  in 600 MB, and the option takes `pack` from 0.2 s and 77 MB to about 2 s and 450 MB on those. One
  building with a million patches takes 2 to 3 s.

## What's proved

Stet's compiler proves the statements in bold for every input, when you run `stet prove --thorough`. Most of
the proofs begin once the model has been read as triangles, and end before the output is written. Those
about packing and expanding cover the runs that succeed.

- **Expanding gives back exactly your triangles,** each as often, in its material and facing the same way.
  One proof shows that separating meshes into parts keeps every triangle. Another follows those parts into
  the bytes of the packed file, and out again to the digits of the expanded text, with `--by-material` or
  without. It takes the same steps as the two commands, but keeps the file in memory.
  - That every triangle is in a mesh is checked on every run.
  - Gathering the parts from all the cores comes between the two proofs, and is only tested.
  - The second proof supposes that no name has a line break, and that at most one material has a blank
    name. That every model is like this once it's read is only tested.
- **A mirror image or a part in another material isn't taken for a copy.** A part or a patch gets a shape
  only if a move and one of the 24 turns in FORMAT.md make that shape into exactly its triangles. None of
  those turns mirrors anything.
- **Parts that are copies are grouped together,** however they're moved and turned, and in whatever order
  their triangles are listed. This doesn't cover parts whose quads are cut differently. It relies on a count
  of the parts that are listed exactly alike, which is only tested.
- **A whole part is shared only if that saves bytes,** so it has at least two copies. The step that chooses
  among the groups of copies keeps exactly those that save bytes. That it's offered every group, and that
  all those it keeps end up shared, is only tested.
- **`--by-material` never makes the file larger,** and parts that are shared whole stay so.
- **A group of patches is chosen exactly if it's worth it,** by the rule above. That each patch with any
  worth is in a group with all its copies is only tested.
- **The sizes are the real ones.** The size that's worked out for `bytes packed` is the length of the packed
  file. The saving is how much longer the file would be with every part whole and nothing shared, with
  `--by-material` or without. The report's counts, its percentage and its printing are only tested. So is
  the choice of four-byte coordinates when they fit.
- **Where to cut a quad is decided exactly,** by the rule above, with no rounding. That each quad is then cut
  there, and that a flat one keeps its outline, are only tested.
- **No bytes can crash the reading of a packed file,** short of using up the memory. A file that's accepted
  has all that its counts say, and its triangles name only corners and materials that exist. If it doesn't
  change meanwhile, it's read as the one city that FORMAT.md says it holds. That `expand` and `list` then
  print the city without a crash is only tested.
- **`pack` and `expand` ask to save only to a path that the system has said isn't their input,** and no
  command changes a file in any other way. That the save goes to that path is only tested.

Any index or arithmetic that isn't proved safe is checked as the program runs. So a number that doesn't fit
its place in the file stops the run, and is never cut down.

## What's only tested

`stet test --thorough --scripts` runs the tests. Many of them generate models, and compare the program with
a slow, plain version that's written for the tests.

- **Reading.** A model's triangles and materials are those that the plain version reads, however the file is
  divided among the cores, and malformed lines are refused. The two share the code that reads a line's
  numbers, so that has a comparison of its own.
- **Quads.** Each quad becomes exactly its two triangles, and counts as two toward the limit on a model's
  size. A model with quads gets the same report and bytes as its triangles do. A flat quad whose edges don't
  cross keeps its outline and faces the same way, from each corner, in any plane and at any size.
- **Damaged models.** A model that's cut off at any byte is refused, or has only the whole model's triangles,
  in their materials. A lost line break is refused or changes nothing, unless it's after a name or a comment.
  A model with no faces, or with zeros at any place, is refused, and the old output stays. A model that's
  written to while it's read is refused too.
- **Refusals.** A refusal names the model's first bad line, whichever core is quickest. The limit on a model's
  size is tried with small limits, and at full size by slow/too_large.sh, which is run by hand.
- **Valid models.** A valid model is accepted, and is packed and expanded without a crash. This is tried on
  generated models, and on a city with ten thousand balconies.
- **Parts.** The parts and their copies are those that the plain version finds, among mirror images, parts in
  other materials, symmetric ones and flat ones. Each part has exactly one corner for each position it uses.
- **Patches.** The patches that are shared, and the corners and triangles that are left, are those that the
  plain version finds. The file would be larger without any one shape that `--by-material` adds, and is the
  same as without the option if no patch is shared. The option is also tried on 20,000 buildings, and on
  parts with a million patches.
- **Packed files.** The checksum is right, and a file that's damaged, cut short or out of range is refused.
- **Output.** The commands write their output in order, and the report and the list say what's in the file.
  The input isn't changed through a link or a redirection. An output file is whole or untouched after a crash
  or a disk fault, and Ctrl-C leaves no temporary file.
- **Cores and pipes.** Large models get the same packed file, or the same refusal, from a file and from a pipe,
  on 1 to 16 cores.

## Finding your way in the code

The commands are in src/main.stet, and `pack` takes these steps.

1. Each core reads sections of the model (src/survey.stet), a block of meshes at a time
   (src/obj_reader.stet and src/obj_block.stet).
2. Each mesh is separated into parts (src/parts.stet). A part that's listed exactly as an earlier one was,
   apart from where it stands, reuses that one's results (src/repeats.stet and src/catalog.stet).
3. Each part gets a signature of its counts and edge lengths (src/signature.stet).
4. Only the parts whose signatures collide are put into a standard orientation (src/standard.stet).
5. Those that are then equal in every corner, triangle and material are copies, and are shared if
   that saves bytes (src/finder.stet).
6. With `--by-material`, the other parts are divided into patches (src/patches.stet), which are
   compared in the same way, and taken out if they're worth it (src/patch_finder.stet).
7. The packed file is made in pieces (src/encoder.stet) and saved (src/output.stet).

`expand` reads that file with src/packed_reader.stet, and makes its text with src/obj_writer.stet.

To read the proofs, start at src/round_trip.stet, which joins the steps' claims. Those are in the terms of
src/surface.stet (the same triangles), src/format.stet (the packed file) and src/obj_text.stet (the expanded
text), and their lemmas are in src/proofs/. A module's tests are in the .tests file beside it, and the scripts
in test/ try the built program.
