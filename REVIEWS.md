# Reviews

## 2027-01-08, at c3b46b9: no bug found

### What was tried
- About 15,000 generated models, against a separate reader and finder written from NOTES.md. They mixed
  quads and triangles, turned, mirrored and repainted copies, patches, odd names, 18-digit coordinates,
  and negative and forward vertex numbers. About a third were refused, and 4,500 were padded to put
  lines across the edges of sections and windows. From a file and a pipe, on 1 to 16 cores, they agreed
  on the refusal, the expanded triangles, the file's size, the sum of `list`'s savings, and each row of
  the report but `parts compared fully`, which wasn't checked.
- 500 million quads pack in 3 s, and one more triangle is refused at its line. A 313 MB city of triangles
  gets the same report and bytes as before quads were taken, in the same time.
- Seventeen awkward models of up to 400 MB, such as a million objects, materials or repeated faces,
  shuffled grids and a 300 MB line. No command took over 6 s.
- 4,000 damaged packed files, most with the checksum mended. None crashed `list` or `expand`, and all
  with a wrong checksum were refused.
- Links, named pipes, odd file names, a full disk, closed streams, the program piped into itself, three
  saves to one name at once, signals during a save, and an input that's replaced, cut or grown in use.

### Gaps for the owner to decide
The ticket, README.md or NOTES.md allows each of these, but each could hurt a user. In all of them
`pack` exits with 0 and gives no warning.

1. **An empty or cut-off input replaces a good file.** `zcat missing.gz | partfinder pack /dev/stdin
   --out city.parts` leaves a city of 0 triangles in city.parts. A model that's cut at the end of a line
   is packed as a smaller city. Should a model with no faces be refused, or get a warning?
2. **A concave quad can change its outline.** With corners `0 0 0`, `4 2 0`, `8 0 0` and `4 8 0`,
   `f 1 2 3 4` is cut outside the quad. The notch is filled in, and `f 1 2 3` faces backward. That's the
   cut that the ticket asks for. Should README.md warn of it?
3. **A line break that's lost after a name or a comment loses the next line.** `o housef 1 2 3 4` loses
   the face, and `usemtl brickf 1 2 3 4` also gives later faces a wrong material.
4. **`pack city.obj --out /dev/stdout > city.parts 2>&1` puts the report in the packed file.** That's
   noticed only when the file is next read, and is refused as damaged. Should `pack` refuse to do it?
5. **A rewrite that keeps the model's size and puts its time back isn't noticed.** When the first and
   last objects were repainted in that way during a run, only one of them was packed in the new material.
