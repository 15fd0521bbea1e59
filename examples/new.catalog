# The new editor. It's 64-bit, and its structs have changed since room.scene was saved.
pointer 8
order little

struct Vertex {
  weight: f64
  position: [3]f32
}

struct Mesh {
  vertices: *Vertex
  pivot: *Vertex
  indices: *u32
  gpu_buffer: *void
}

struct Object {
  parent: *Object
  mesh: *Mesh
  animated: *f32
  layer: i16
  name: [32]char
}
