# Notes

## Rules that must always hold
1. Expanding gives me back exactly my triangles: none lost, added or moved, each with its material
   and facing the same way.
2. A mirrored or repainted part or patch is never taken for a copy, unless a permitted turn makes the
   two identical.
3. Every copy is found, wherever it stands, however it's turned and in whatever order it's listed.
4. A shape is shared only when that makes the file smaller, so `--by-material` never makes it larger.
   The sizes and the saving that are reported are the real ones.
5. A file that's damaged or not understood is refused, and never turned into a different city. A model
   with a zero byte or no faces never replaces my packed file. One that's cut off anywhere is refused,
   or is packed with only triangles of the whole model, each in its own material. A line break that's
   lost after a `vt`, `vn` or `s` line with no comment never loses me a vertex, a face or a material
   unnoticed.
6. A run never overwrites its input, and never leaves half an output file.
7. A refusal names the first bad line and what's wrong with it, however large the model is. The same
   input gets the same refusal on every run, from a file or a pipe, on any number of cores.
8. Every quad that's packed is exactly two triangles, wherever it is in the model, from a file or a
   pipe, on any number of cores. A flat one whose edges don't cross comes back with its own outline,
   and with no triangle facing backward, whichever corner it begins at.

## Other rules
These are the ones that neither SPEC.md nor README.md gives.

### Reading a model
- A coordinate may be written as `12.000`, but one with a fraction or an exponent is refused.
- Lines, points, curves, vertex colours and any unknown keyword are refused.
- A carriage return alone doesn't end a line.
- A face's corner is a vertex's number and at most two more after slashes, which may be empty.
- A face may name a vertex that's further down the file.
- A quad's two triangles have its material. It gets no warning even if it isn't flat or repeats a
  corner. A triangle with no area never folds.
- Repeated triangles and those with no area are kept, and a model that has only those is packed.
  Materials that no triangle uses are dropped. `mtllib` lines are kept.
- A name is the rest of its line, even after a `#`, less any spaces and tabs at its ends. Names are
  compared byte for byte, and `usemtl` with no name means no material.
- `mtllib` with no name doesn't count toward the warning about several libraries. A model that's refused
  gets no warning.
- Before any comment, `vt` and `vn` may have up to three words. Each is made only of digits, `+`, `-`,
  `.`, `e` and `E`, or is `nan`, `nan(ind)`, `inf` or `infinity`, in any capitals, with at most one sign.
  `s` may have one word, which is `on`, `off` or all digits. Spaces and tabs separate those words, and
  a `#` begins a comment even inside one.
- A model has at most a billion vertices and a billion triangles, as packed corners have 32-bit numbers.

### Which fault a refusal names
- A zero byte comes before any other fault of its line. An earlier bad line still comes first, such as a
  face that names a vertex which the zeros have swallowed.
- A last line that has no line break, and something else wrong with it, is refused for that other fault,
  even if it's `s of`.
- A face's corners are checked from left to right. A fifth is refused as one too many, whether or not
  its vertex exists. A word that isn't written as a corner gets `a face needs three vertex numbers`, even
  in the fourth or fifth place.
- Any line that begins with the word `v` counts as a vertex, even if it's bad or cut off, and no other
  does. So a face above a mistyped `V` may be the first bad line.
- The line with the first vertex or triangle over the limit of a billion is bad, and a face that names
  such a vertex isn't.

### Parts and copies
- All 24 rotations that quarter turns about x, y and z can make are permitted, so a window may be a
  copy of a skylight.
- Triangles are connected when they're in the same mesh (an `o` or `g` line starts one) and have a
  corner at the same position, whatever its vertex number. So a roof that shares corners with its
  walls is a part of its own only if it's a mesh of its own.
- The report's saving is measured against the packed file that has every part whole and nothing
  shared, and not the OBJ text.
- Two copies are enough to save bytes for any part with corners at three or more positions.

### `--by-material`
- A patch is as large as it can be, and having no material counts as having one. Patches are copies by
  the same rules as parts, even within one part.
- A patch's worth is worked out before anything is taken out of its part. A shape's bytes are those of
  its mesh and its count of placements.
- What's left of a part is stored loose, with one corner for each position that it still uses, even if
  it's no longer connected. It isn't compared again.
- The report's `triangles`, `connected parts`, `parts compared fully` and `bytes with no sharing` are
  about whole parts, so the option doesn't change them. `patches shared` and `bytes lost to seams` are
  printed even if they're 0.
- If no patch is shared, the packed file is the one that's written without the option.

### Files and streams
- An expanded file has an object named `loose` for all that isn't shared, and one for each copy, named
  as in `shape1_copy2`. The order of the triangles, and which of its corners each one lists first,
  needn't be kept.
- If `pack` writes its file to standard output, its report goes to standard error. If standard error
  also leads to the packed file, as after `2>&1`, what's printed there spoils it, and `expand` refuses it.
- If a pipe closes early, as after `| head`, `expand` and `list` end quietly with 141.
- A run whose standard output or standard error is redirected to its input file exits with 2. If it's
  standard error, there's no message.
- If a model's size or modification time changes while `pack` reads it, the run fails and saves nothing.
  A rewrite that keeps both isn't noticed.
- `expand` reads a packed file twice. If it's changed in place in between, the run fails and saves
  nothing, though some text may already have been printed.
- A save that's stopped by SIGINT, SIGTERM or SIGHUP removes its temporary file. A kill or a crash may
  leave that beside the output, hidden, until the next save of the same name.
