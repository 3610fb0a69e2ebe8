# partfinder

Finds the windows, balconies, roofs and other parts that a city model repeats, wherever they stand
and however they've been turned by quarter turns. It writes one copy of each with a list of
placements, and reports the memory saved.

    stet build -o tmp/partfinder

## Using it

    $ tmp/partfinder pack examples/roofs.obj --out tmp/roofs.parts
    triangles                         20
    connected parts                    5
    parts compared fully               5
    shared shapes                      1
    placements                         3
    bytes with no sharing            627
    bytes packed                     463
    bytes saved                      164 (26.1%)

    $ tmp/partfinder list tmp/roofs.parts
    shape 1: 4 triangles, 30 x 40 x 60, in tile, saves 164 bytes
      copy 1: turned to -z -y -x, moved by 60 40 130
      copy 2: turned to -z -y -x, moved by 260 40 130
      copy 3: turned to y -z -x, moved by 360 60 150

    $ tmp/partfinder expand tmp/roofs.parts --out tmp/roofs.obj

Without `--out`, `pack` only reports, and `expand` prints. The exit code is 1 for input that's
malformed or damaged, and 2 for a wrong command line or a file that can't be read or written.

The model is a Wavefront OBJ file of triangles, whose coordinates are whole numbers of up to 18
digits. Triangles and materials are kept. Texture coordinates and normals are dropped, with a
warning. [FORMAT.md](FORMAT.md) describes the packed file, and [NOTES.md](NOTES.md) the finer rules.

## How it works

1. Each mesh is separated into parts, whose triangles are connected by corners (src/parts.stet).
2. Each part gets a signature of its counts and edge lengths (src/signature.stet).
3. Only the parts whose signatures collide are put into a standard orientation (src/standard.stet).
4. Those that are then equal in every corner, triangle and material are copies, and are shared if
   that saves bytes (src/finder.stet).

On four cores, a 370 MB file of ten thousand balconies, with a thousand triangles each, is packed in
about a second and 1 GB of memory. As many triangles in a million tiny symmetric parts take under
three seconds and 1.5 GB.

## What's proved

- No placement mirrors a shape or turns a triangle's front to the back, and a corner that's taken
  into a shape by a placement is put back exactly by the same placement.
- Every shared shape has at least two copies, and takes fewer bytes than they would. The step that
  chooses among the groups of copies keeps exactly those that save bytes. Finding the groups is only
  tested.
- A packed file has exactly the length that's worked out for it, which the report calls "bytes
  packed". The report's other numbers, and its printing, are only tested.
- No packed file can crash the decoder, short of using up the memory, and one that it accepts names
  only corners and materials that exist. Which files it accepts is only tested.

## What's only tested

- Expanding gives exactly the original triangles, with their materials and facing the same way. This
  is tried on generated towns, and by the built program on a city with ten thousand balconies.
- The parts and the copies are those that a slow, plain search finds, among mirror images, repainted
  parts, symmetric ones and flat ones.
- The saving is how much longer the file would be with nothing shared.
- Malformed OBJ lines and damaged packed files are refused.
- The input isn't overwritten, and an output file is whole or untouched after a crash or a disk fault.

Indexes and arithmetic outside the decoder are checked at run time wherever they aren't proved.
