"""Prints the city that README.md gives the times for: make_city.py [BUILDINGS [quads]] > city.obj

The default of 20,000 buildings makes about 2 GB of text and 47 million triangles. With `quads`,
each pair of triangles that are a quad's halves from its first corner is written as that quad."""
import random
import sys

rng = random.Random(1)
EAST, NORTH, SPAN = 400_000_000, 5_800_000_000, 20_000_000

# A box's corner i has bit 0 of i for x, bit 1 for y and bit 2 for z.
SIDES = [(0, 2, 3, 1), (4, 5, 7, 6), (0, 1, 5, 4), (2, 6, 7, 3), (0, 4, 6, 2), (1, 3, 7, 5)]


def painted(points, quads, materials):
    """A part is its points, and a list of corner numbers for each material."""
    share = len(quads) // len(materials)
    return points, [
        (material, [n for a, b, c, d in quads[i * share:][:share] for n in (a, b, c, a, c, d)])
        for i, material in enumerate(materials)
    ]


def box(material):
    size = [rng.randrange(500, 2000), rng.randrange(50, 200), rng.randrange(500, 2000)]
    points = [tuple(size[axis] * (i >> axis & 1) for axis in range(3)) for i in range(8)]
    return painted(points, SIDES, [material])


def sheet(columns, rows, step, *materials):
    """An uneven grid, with two triangles in each cell."""
    points = [
        (x * step + rng.randrange(step // 2), y * step + rng.randrange(step // 2), rng.randrange(step))
        for y in range(rows + 1)
        for x in range(columns + 1)
    ]
    cells = [y * (columns + 1) + x for y in range(rows) for x in range(columns)]
    return painted(points, [(i, i + 1, i + columns + 2, i + columns + 1) for i in cells], materials)


def mirrored(part):
    points, coats = part
    return [(-x, y, z) for x, y, z in points], [(material, ns[::-1]) for material, ns in coats]


def as_triangles(numbers):
    return "f %d %d %d\n" * (len(numbers) // 3) % tuple(numbers)


def as_quads(numbers):
    pairs = (numbers[i : i + 6] for i in range(0, len(numbers), 6))
    return "".join(
        f"f {a} {b} {c} {f}\n" if (d, e) == (a, c) else as_triangles([a, b, c, d, e, f])
        for a, b, c, d, e, f in pairs
    )


def write(part, east, north, up):
    global vertices_written
    points, coats = part
    cos, sin = rng.choice([(1, 0), (0, 1), (-1, 0), (0, -1)])
    lines = [f"v {east + cos * x - sin * y} {north + sin * x + cos * y} {up + z}\n" for x, y, z in points]
    first = vertices_written + 1
    for material, numbers in coats:
        lines.append(f"usemtl {material}\n")
        lines.append((as_quads if has_quads else as_triangles)([first + n for n in numbers]))
    sys.stdout.write("".join(lines))
    vertices_written += len(points)


buildings = int(sys.argv[1]) if sys.argv[1:] else 20_000
has_quads = sys.argv[2:] == ["quads"]
roofs = [sheet(6, 5, 3000, "tile") for _ in range(200)]
windows = [box("glass") for _ in range(20)] + [sheet(5, 4, 300, "frame", "glass") for _ in range(20)]
balconies = [sheet(15, 10, 200, "concrete", "steel") for _ in range(10)]
balconies += [mirrored(balcony) for balcony in balconies]
vertices_written = 0
print("mtllib city.mtl")
for number in range(buildings):
    print(f"o building{number}")
    east, north = EAST + rng.randrange(SPAN), NORTH + rng.randrange(SPAN)
    write(sheet(10, 8, 2500, "brick"), east, north, 0)
    for part in [rng.choice(roofs)] + rng.choices(windows, k=40) + rng.choices(balconies, k=3):
        write(part, east + rng.randrange(30_000), north + rng.randrange(30_000), rng.randrange(40_000))
for number in range(buildings // 100):
    print(f"o ground{number}")
    write(sheet(100, 100, 10_000, "grass"), EAST + rng.randrange(SPAN), NORTH + rng.randrange(SPAN), 0)
