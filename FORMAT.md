# The packed file

The file holds flat arrays, as a viewer keeps them in memory, so its size is the model's memory.
Numbers are little-endian. A *count* is an unsigned 32-bit number.

| Field | Bytes | |
|-|-|-|
| magic | 8 | `PARTS 1` and a line feed |
| width | 4 | the bytes in a coordinate: 4, or 8 if the city spans more than 2^32 - 1 on some axis |
| origin | 24 | the city's lowest x, y and z, as signed 64-bit numbers |
| materials | 4 | a count |
| shapes | 4 | a count |
| loose mesh | | all that isn't shared, as one mesh whose corners are measured from the origin |
| each shape | | a mesh, a count of placements, and the placements |
| names | | each material's name, and then each material library's, with a line feed after each |
| checksum | 4 | the CRC-32 of all that's before it |

- A **mesh** is a count of corners, a count of triangles, the corners, and the triangles.
- A **corner** is three unsigned coordinates: x, y and z.
- A **triangle** is four 32-bit numbers: three corners of its mesh, and a material, all counted from
  0. A material with an empty name stands for none.
- A **placement** is a 32-bit turn, and an offset that's written like a corner. A shape's corner is
  turned, and then the offset and the origin are added to it.

## Turns
Each turn takes x, y, z to the point in this table. Its number is its row's plus its column's.

| | 0 | 1 | 2 | 3 |
|-|-|-|-|-|
| **0** | x, y, z | -x, y, -z | x, -y, -z | -x, -y, z |
| **4** | y, z, x | -y, z, -x | y, -z, -x | -y, -z, x |
| **8** | z, x, y | -z, x, -y | z, -x, -y | -z, -x, y |
| **12** | x, z, -y | -x, z, y | x, -z, y | -x, -z, -y |
| **16** | y, x, -z | -y, x, z | y, -x, z | -y, -x, -z |
| **20** | z, y, -x | -z, y, x | z, -y, x | -z, -y, -x |
