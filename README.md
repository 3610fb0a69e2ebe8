# partfinder

Finds the windows, balconies, roofs and other parts that a city model repeats, wherever they stand
and however they've been turned by quarter turns. It writes one copy of each with a list of
placements, and reports the memory saved.

    stet build -o tmp/partfinder

## Using it

    $ tmp/partfinder pack examples/roofs.obj --out tmp/roofs.parts
    triangles                         20
    connected parts                    5
    parts compared fully               5
    shared shapes                      1
    placements                         3
    bytes with no sharing            627
    bytes packed                     463
    bytes saved                      164 (26.1%)

    $ tmp/partfinder list tmp/roofs.parts
    shape 1: 4 triangles, 30 x 40 x 60, in tile, saves 164 bytes
      copy 1: turned to -z -y -x, moved by 60 40 130
      copy 2: turned to -z -y -x, moved by 260 40 130
      copy 3: turned to y -z -x, moved by 360 60 150

    $ tmp/partfinder expand tmp/roofs.parts --out tmp/roofs.obj

Without `--out`, `pack` only reports, and `expand` prints. The exit code is 1 for input that's
malformed or damaged, and 2 for a wrong command line or a file that can't be read or written.

The model is a Wavefront OBJ file of triangles, whose coordinates are whole numbers of up to 18
digits. Triangles and materials are kept. Texture coordinates and normals are dropped, with a
warning. [FORMAT.md](FORMAT.md) describes the packed file, and [NOTES.md](NOTES.md) the finer rules.

## How it works

1. Each mesh is separated into parts, whose triangles are connected by corners (src/parts.stet).
2. Each part gets a signature of its counts and edge lengths (src/signature.stet).
3. Only the parts whose signatures collide are put into a standard orientation (src/standard.stet).
4. Those that are then equal in every corner, triangle and material are copies, and are shared if
   that saves bytes (src/finder.stet).

A part that's listed exactly as an earlier one was, apart from where it stands, reuses that one's
results (src/repeats.stet and src/catalog.stet).

## Speed

bench/make_city.py writes a city of 2.2 GB and 47 million triangles, and bench/time.sh times it. On
four cores with AVX-512, with the input in the page cache:

| Command | Time | Memory | |
|-|-|-|-|
| `pack` | 0.5 s | 73 MB | |
| `expand` | 0.7 to 1.3 s | 30 MB | It's as fast as 2.3 GB can be written and synced. The text takes 0.25 s. |
| `list` | 0.05 s | 25 MB | |

`pack` reads an object at a time on each core (src/survey.stet), if each object comes with its own
vertices. If they all come first, or the file is one mesh, or a face names another object's vertex,
it takes three to five times as long, and about the file's size in memory. Copies that are each listed
in another order take about three times as long too. Input from a pipe is held in memory.

## What's proved

- No placement mirrors a shape or turns a triangle's front to the back, and a corner that's taken
  into a shape by a placement is put back exactly by the same placement.
- Every shared shape has at least two copies, and takes fewer bytes than they would. The step that
  chooses among the groups of copies keeps exactly those that save bytes. Finding the groups is only
  tested.
- No bytes can crash the decoding of a packed file's header, corners, triangles or shapes, short of
  using up the memory, and the triangles that it accepts name only corners and materials within the
  counts that it's given. Cutting a file into those parts, passing on the counts, and which files are
  accepted are only tested.

## What's only tested

- Expanding gives exactly the original triangles, with their materials and facing the same way. This
  is tried on generated towns, and by the built program on a city with ten thousand balconies.
- The parts and the copies are those that a slow, plain search finds, among mirror images, repainted
  parts, symmetric ones and flat ones.
- The packed file, the expanded text, the list and each refusal are those of plain versions that work
  in order on one core, wherever the work is cut into pieces.
- A packed file has exactly the length that the report calls "bytes packed".
- The saving is how much longer the file would be with nothing shared.
- Malformed OBJ lines and damaged packed files are refused.
- A model's refusal names its first bad line, and a refusal is the same whichever core is quickest.
  This is tried in simulations that reorder the cores, and by the built program on 1 to 16 cores.
  The limit on a model's size is tried with small limits, and at full size by slow/too_large.sh.
- The input isn't overwritten, and an output file is whole or untouched after a crash or a disk fault.

Indexes and arithmetic outside the decoder are checked at run time wherever they aren't proved.
