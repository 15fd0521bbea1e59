"""Saves room.scene as the studio's old 32-bit, big-endian editor would have.

    python3 old_editor.py > room.scene
"""
import struct
import sys

CATALOG = b"""pointer 4
order big
struct Vertex { position: [3]f32  flags: u8 }
struct Mesh { vertices: *Vertex  indices: *u16  pivot: *Vertex  gpu_buffer: *void }
struct Object { name: [8]char  layer: i32  parent: *Object  mesh: *Mesh  animated: *f32 }
"""

VERTICES, INDICES, MESH, OBJECTS, NEVER_SAVED = 0x80400, 0x80100, 0x7F000, 0x90000, 0xDEAD00
vertex = struct.Struct(">3fB3x")
mesh = struct.Struct(">4I")
thing = struct.Struct(">8si3I")

blocks = [
    # The two objects share a mesh, and the second animates the height of its middle vertex.
    (b"Object", OBJECTS, [
        thing.pack(b"table", 1, 0, MESH, 0),
        thing.pack(b"lamp", 300, OBJECTS, MESH, VERTICES + vertex.size + 8),
    ]),
    (b"Mesh", MESH, [mesh.pack(VERTICES, INDICES, VERTICES + 2 * vertex.size, NEVER_SAVED)]),
    (b"Vertex", VERTICES, [
        vertex.pack(0, 0, 0, 1), vertex.pack(1, 0, 0.5, 0), vertex.pack(0, -1, 0, 0),
    ]),
    (b"u16", INDICES, [struct.pack(">H", index) for index in (0, 2, 1)]),
]


def text(value):
    return struct.pack(">I", len(value)) + value


out = sys.stdout.buffer
out.write(b"SDSCENE1" + text(CATALOG) + struct.pack(">I", len(blocks)))
for type_name, address, elements in blocks:
    out.write(text(type_name) + struct.pack(">II", address, len(elements)) + b"".join(elements))
