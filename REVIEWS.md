# Reviews

## 2027-01-08, at c3b46b9: no bug found

### What was tried
- About 15,000 generated models, against a separate reader and finder written from NOTES.md. They mixed
  quads and triangles, turned, mirrored and repainted copies, patches, odd names, 18-digit coordinates,
  and negative and forward vertex numbers. About a third were refused, and 4,500 were padded to put
  lines across the edges of sections and windows. From a file and a pipe, on 1 to 16 cores, they agreed
  on the refusal, the expanded triangles, the file's size, the sum of `list`'s savings, and each row of
  the report but `parts compared fully`, which wasn't checked.
- 500 million quads pack in 3 s, and one more triangle is refused at its line. A 313 MB city of triangles
  gets the same report and bytes as before quads were taken, in the same time.
- Seventeen awkward models of up to 400 MB, such as a million objects, materials or repeated faces,
  shuffled grids and a 300 MB line. No command took over 6 s.
- 4,000 damaged packed files, most with the checksum mended. None crashed `list` or `expand`, and all
  with a wrong checksum were refused.
- Links, named pipes, odd file names, a full disk, closed streams, the program piped into itself, three
  saves to one name at once, signals during a save, and an input that's replaced, cut or grown in use.

### Gaps for the owner to decide
The ticket, README.md or NOTES.md allows each of these, but each could hurt a user. In all of them
`pack` exits with 0 and gives no warning.

1. **An empty or cut-off input replaces a good file.** `zcat missing.gz | partfinder pack /dev/stdin
   --out city.parts` leaves a city of 0 triangles in city.parts. A model that's cut at the end of a line
   is packed as a smaller city. Should a model with no faces be refused, or get a warning?
2. **A concave quad can change its outline.** With corners `0 0 0`, `4 2 0`, `8 0 0` and `4 8 0`,
   `f 1 2 3 4` is cut outside the quad. The notch is filled in, and `f 1 2 3` faces backward. That's the
   cut that the ticket asks for. Should README.md warn of it?
3. **A line break that's lost after a name or a comment loses the next line.** `o housef 1 2 3 4` loses
   the face, and `usemtl brickf 1 2 3 4` also gives later faces a wrong material.
4. **`pack city.obj --out /dev/stdout > city.parts 2>&1` puts the report in the packed file.** That's
   noticed only when the file is next read, and is refused as damaged. Should `pack` refuse to do it?
5. **A rewrite that keeps the model's size and puts its time back isn't noticed.** When the first and
   last objects were repainted in that way during a run, only one of them was packed in the new material.

## 2027-01-08, at d5b6063: no bug found

This review looked where the one above didn't.

### What was tried
- Three builds: the usual one, `--no-avx512` and the release. On about 22,000 generated models they gave
  the same reports and bytes. About half had a line with one byte changed, just after the line that it
  came from, and a third were refused. A separate reader and finder agreed on the first bad line, on
  every row of the report, now with `parts compared fully`, and on the triangles. The packed files were
  also read by FORMAT.md alone, and compared with the turns, moves and sizes that `list` prints.
- Both sides of the sizes at which the code changes its method: 65,536 corners or materials, spans of
  2^16, 2^31 and 2^32, the widest span allowed, and a full table of repeats.
- Shapes with 140 and 280 million placements, whose packed files of 2.2 and 4.5 GB were saved, piped,
  listed and expanded.
- Small and large saves, which take different routes, to 45 odd paths, over a private file, and under
  limits on file size and open files. Ignored signals, as under `nohup`, a save that's suspended or
  killed, non-blocking pipes, pipes that stall for over five minutes, and up to 256 cores.
- Eleven more awkward models of up to 270 MB. The slowest took 16 s, and was two cubes of 3.8 million
  triangles each, on which all 24 turns tie. No command took over 5 s on the others.

### Gaps for the owner to decide
README.md or NOTES.md allows each of these, or doesn't rule it out, but each could hurt a user. In the
first four, `pack` exits with 0 and gives no warning.

6. **A block of zero bytes that begins in a name loses the faces under it.** A disk fault or an
   unfinished download can leave such a block. In 3 MB of the benchmark's city, 5,827 blocks of 512 bytes
   were zeroed, one at a time. Twelve of those models were packed, each 25 to 36 triangles short, and
   with the zeros in a material's name. For a small case, take `usemtl brick`, `f 1 2 3` and `f 1 3 2`, and
   zero the eight bytes from `ick` on. One triangle is packed. README.md excuses a line break that's lost
   after a name, as in gap 3, but rule 5 of NOTES.md says that a damaged file is refused, and this damage
   can be seen. Should a zero byte be refused?
7. **Two libraries that use one name become one material.** Join two districts that have `mtllib
   north.mtl` and `mtllib south.mtl`, and each a roof in `usemtl Material`. The roofs are shared as copies,
   whatever colours the libraries give them. `expand` puts both `mtllib` lines at the top, so nothing
   says any longer which roof had which. Should a `mtllib` line after the first face get a warning?
8. **Models that are joined by `cat` can lose all but the first.** If each has three vertices and
   `f 1 2 3`, the second is packed as a copy of the first, in the first's place, and reported as a saving.
   That's what the joined text means in OBJ. The only sign is that its own vertices are unused, and those
   are dropped. Should the report count them?
9. **Objects' names and smoothing groups are dropped with no warning,** though texture coordinates get
   one. `o town_hall_4711` comes back as `o loose`. Only NOTES.md says so, and a company that keeps its
   buildings' numbers in those names loses them if it keeps just the packed file. Should README.md say it?
10. **One mesh can take several times "about the file's size in memory",** which README.md gives for the
    benchmark's city. A terrain of 4 million quads in 207 MB took 629 MB. A million one-face groups
    whose vertices all come first, in 33 MB, took 315 MB. Someone who sizes a machine by that sentence
    could run out. Should README.md give a figure for each triangle?
