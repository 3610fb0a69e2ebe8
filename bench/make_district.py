"""Prints a district of watertight buildings: make_district.py [BUILDINGS [WINDOWS]] > district.obj

Each building is one connected part. Its walls are like no other's, and it has a roof, and a frame and
a pane for each window. The default of 20,000 buildings with 40 windows makes 14 million triangles."""
import random
import sys

rng = random.Random(1)
EAST, NORTH, SPAN, BAY, DEPTH = 400_000_000, 5_800_000_000, 20_000_000, 3000, 9000


def ring(outer, inner):
    """The triangles between two rectangles, one inside the other."""
    pairs = [(outer[i - 1], outer[i], inner[i], inner[i - 1]) for i in range(4)]
    return [half for a, b, c, d in pairs for half in [(a, b, c), (a, c, d)]]


def quad(a, b, c, d):
    return [(a, b, c), (a, c, d)]


def upright(left, right, bottom, top, y=0):
    return [(left, y, bottom), (right, y, bottom), (right, y, top), (left, y, top)]


def building(windows, height):
    """Returns the triangles of each material."""
    length, brick, frame, glass = windows * BAY, [], [], []
    for x in range(0, length, BAY):
        right = x + rng.choice([1500, 1800, 2400])
        hole, pane = upright(x + 500, right, 900, 2300), upright(x + 580, right - 80, 980, 2220, 60)
        brick += ring(upright(x, x + BAY, 0, height), hole)
        frame += ring(hole, pane)
        glass += quad(*pane)
    (a, b, c, d), (e, f, g, h) = upright(0, length, 0, height), upright(0, length, 0, height, DEPTH)
    brick += quad(b, f, g, c) + quad(f, e, h, g) + quad(e, a, d, h) + quad(e, f, b, a)
    top = height + rng.choice([2000, 3000])
    west, east = (1000, DEPTH // 2, top), (length - 1000, DEPTH // 2, top)
    tile = quad(d, c, east, west) + quad(g, h, west, east) + [(c, g, east), (h, d, west)]
    return {"brick": brick, "frame": frame, "glass": glass, "tile": tile}


buildings = int(sys.argv[1]) if sys.argv[1:] else 20_000
windows = int(sys.argv[2]) if sys.argv[2:] else 40
vertices_written = 0
for number in range(buildings):
    numbers, faces = {}, []
    for material, triangles in building(windows, 3000 + number).items():
        faces.append(f"usemtl {material}\n")
        corners = [numbers.setdefault(p, vertices_written + len(numbers) + 1) for t in triangles for p in t]
        faces.append("f %d %d %d\n" * len(triangles) % tuple(corners))
    east, north = EAST + rng.randrange(SPAN), NORTH + rng.randrange(SPAN)
    cos, sin = rng.choice([(1, 0), (0, 1), (-1, 0), (0, -1)])
    vertices = [f"v {east + cos * x - sin * y} {north + sin * x + cos * y} {z}\n" for x, y, z in numbers]
    sys.stdout.write(f"o building{number}\n" + "".join(vertices + faces))
    vertices_written += len(numbers)
