#!/usr/bin/env python3
"""Runs the built program, $PROGRAM, on large scenes, and checks every byte that it writes."""
import os
import struct
import subprocess
import sys

NODES = int(sys.argv[1]) if len(sys.argv) > 1 else 200_000
VERTICES = 5 * NODES

OLD = b"""pointer 4 order big
struct Vertex { position: [3]f32  id: u32 }
struct Node { next: *Node  height: *f32  indices: *u16 }"""

NEW = b"""pointer 8 order little
struct Vertex { id: i64  position: [3]f64 }
struct Node { indices: *u32  height: *f64  next: *Node }"""

RENAMED = b"""pointer 8 order little
struct Point { id: i64  place: [4]f64 }
struct Link { indices: *u32  height: *f64  next: *Link }"""

RULES = b"""rename Vertex to Point
rename Node to Link
rename Point.position to place
default Point.place = [9, 9, 9, 1]
default Point.id = 7
drop Point.id
drop Link.indices"""


def text(value):
    return struct.pack(">I", len(value)) + value


def write_scene(path, catalog, blocks):
    """Writes a scene for a 32-bit, big-endian build."""
    with open(path, "wb") as file:
        file.write(b"SDSCENE1" + text(catalog) + struct.pack(">I", len(blocks)))
        for type_name, address, count, memory in blocks:
            file.write(text(type_name) + struct.pack(">II", address, count) + memory)


def convert(catalog, report=b"", rules=None):
    """Returns the (type, address, count, memory) of each block, for a 64-bit, little-endian build."""
    with open("target", "wb") as file:
        file.write(catalog)
    command = [os.environ["PROGRAM"], "convert", "in", "--to", "target", "-o", "out"]
    if rules is not None:
        with open("rules", "wb") as file:
            file.write(rules)
        command += ["--rules", "rules"]
    run = subprocess.run(command, stderr=subprocess.PIPE)
    assert (run.returncode, run.stderr) == (1 if report else 0, report), run

    sizes = {b"Vertex": 32, b"Node": 24, b"u16": 2, b"u32": 4, b"S255": 8, b"Wide": 100_000,
             b"Point": 40, b"Link": 24, b"Mesh": 8, b"f32": 4}
    with open("out", "rb") as file:
        assert file.read(8) == b"SDSCENE1"
        file.read(int.from_bytes(file.read(4), "big"))
        blocks = []
        for _ in range(int.from_bytes(file.read(8), "little")):
            type_name = file.read(int.from_bytes(file.read(4), "big"))
            address, count = struct.unpack("<QQ", file.read(16))
            blocks.append((type_name, address, count, file.read(count * sizes[type_name])))
        assert file.read() == b""
    return blocks


def many_blocks():
    """A ring of nodes at scattered addresses, each pointing into the middle of two arrays."""
    def node_address(i):
        return 0x8000_0000 + 16 * (i * 7919 % NODES)

    vertices = b"".join(struct.pack(">3fI", 0.5, i, -1, i) for i in range(VERTICES))
    indices = b"".join(struct.pack(">H", i % 65536) for i in range(NODES))
    blocks = [(b"Vertex", 0x1000_0000, VERTICES, vertices), (b"u16", 0x100, NODES, indices)]
    for i in range(NODES):
        node = struct.pack(">3I", node_address(i + 1), 0x1000_0000 + 16 * 5 * i + 4, 0x100 + 2 * i)
        blocks.append((b"Node", node_address(i), 1, node))
    write_scene("in", OLD, blocks)

    vertices, indices, *nodes = convert(NEW)
    assert vertices[3] == b"".join(struct.pack("<q3d", i, 0.5, i, -1) for i in range(VERTICES))
    assert indices[3] == b"".join(struct.pack("<I", i % 65536) for i in range(NODES))
    assert len(nodes) == NODES
    for i, node in enumerate(nodes):
        expected = (indices[1] + 4 * i, vertices[1] + 32 * 5 * i + 16, nodes[(i + 1) % NODES][1])
        assert struct.unpack("<3Q", node[3]) == expected, i

    points, _, *links = convert(RENAMED, rules=RULES)
    assert points[3] == b"".join(struct.pack("<q4d", 7, 0.5, i, -1, 1) for i in range(VERTICES))
    assert len(links) == NODES
    for i, link in enumerate(links):
        expected = (0, points[1] + 40 * 5 * i + 16, links[(i + 1) % NODES][1])
        assert struct.unpack("<3Q", link[3]) == expected, i


def many_caches():
    """Meshes that are mostly cache. Every tenth shares its cache with the next one's `co`."""
    def floats(order, i):
        return struct.pack(order + "40f", *[i] * 40)

    def co_address(i):
        return 0x1000_0000 + 256 * (i * 7919 % NODES)

    meshes, blocks, expected = [], [], []
    for i in range(NODES):
        co = co_address(i - 1) + 16 if i % 10 == 1 else co_address(i)
        meshes.append(struct.pack(">2I", co, co_address(i) + 20))
        blocks.append((b"f32", co_address(i), 4, floats(">", i)[:16]))
        blocks.append((b"f32", co_address(i) + 16, 40, floats(">", -i)))
        expected.append(floats("<", i)[:16])
        if i % 10 == 0 and i + 1 < NODES:
            expected.append(floats("<", -i))
    catalog = b"pointer 4 order big struct Mesh { co: *f32  cache: *f32 }"
    write_scene("in", catalog, [(b"Mesh", 8, NODES, b"".join(meshes))] + blocks)

    target = b"pointer 8 order little struct Mesh { co: *f32 }"
    meshes, *kept = convert(target, rules=b"purge Mesh.cache")
    assert [block[3] for block in kept] == expected
    memory_at = {block[1]: block[3] for block in kept}
    for i, (co,) in enumerate(struct.iter_unpack("<Q", meshes[3])):
        assert memory_at[co] == (floats("<", 1 - i) if i % 10 == 1 else floats("<", i)[:16]), i


def deepest_struct():
    structs = b"struct S1 { p: **void }" + b"".join(
        b" struct S%d { inner: S%d }" % (i + 1, i) for i in range(1, 255))
    write_scene("in", b"pointer 4 order big " + structs, [(b"S255", 8, 1, struct.pack(">I", 8))])
    # No *void starts where the pointer points, so it was cast.
    report = b"S1.p: kept, but what it points to is a guess (#0[0]" + b".inner" * 254 + b".p)\n"
    [(_, address, _, memory)] = convert(b"pointer 8 order little " + structs, report)
    assert memory == struct.pack("<Q", address)


def widest_struct():
    def wide(numbers):
        return b"struct Wide { " + b" ".join(b"f%d: u8" % i for i in numbers) + b" }"

    memory = bytes(i % 251 for i in range(100_000))
    write_scene("in", b"pointer 4 order big " + wide(range(100_000)), [(b"Wide", 8, 1, memory)])
    [block] = convert(b"pointer 8 order little " + wide(reversed(range(100_000))))
    assert block[3] == memory[::-1]

    # Every field trades names with another, and has a default that it doesn't take.
    rules = b"".join(b"rename Wide.f%d to f%d\ndefault Wide.f%d = 255\n" % (i, 99_999 - i, i)
                     for i in range(100_000))
    [block] = convert(b"pointer 8 order little " + wide(range(100_000)), rules=rules)
    assert block[3] == memory[::-1]


def largest_defaults():
    write_scene("in", b"pointer 4 order big struct Wide { a: u8 }", [(b"Wide", 8, 1, b"\0")])
    values = [1 + i % 251 for i in range(100_000)]
    deepest = b"[" * 253 + b"%a" % values + b"]" * 253
    target = b"pointer 8 order little struct Wide { b: " + b"[1]" * 253 + b"[100000]u8 }"
    [block] = convert(target, rules=b"drop Wide.a\ndefault Wide.b = " + deepest)
    assert block[3] == bytes(values)


deepest_struct()
widest_struct()
largest_defaults()
many_caches()
many_blocks()
