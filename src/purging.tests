import ./catalog
import ./dumps { Dump, dump, new_build, old_scene }
import ./rules
import ./scene

// Returns the numbers of the blocks that are reached. The target has the structs A and Mesh.
fn reached(structs: Str, blocks: [Dump], lines: Str) -> List<Int> {
  file = old_scene(structs, blocks)
  saved = scene.decode(file)
  target = catalog.parse(new_build(`struct A { n: u8 }  struct Mesh { n: u8 }`))
  flags = reached_blocks(saved, Pairing(rules.parse(lines, target), saved.catalog))
  List.filled_by(flags.size, i => Int(i)).filter(i => flags[i])
}

// Whether a purged pointer reaches a block of two elements, and 8 bytes, at 0x20.
fn reaches(pointer: Str, address: Int, element: Str) -> Bool {
  blocks: List<Dump> = [dump(element, 0x20, 2, "00".repeat(8)), dump("A", 8, 1, address.hex(8))]
  reached("struct A \{ p: {pointer} }", blocks, each("purge A.p", "purge A")) == [0]
}

test "a purged pointer reaches the block of numbers that it points to or into, even if it's cast" {
  expect reaches(each("*u32", "*void", "*A"), each(0x20, 0x24), each("u32", "[4]char", "[2][1]i16"))
}

test "a block of structs or of pointers is never reached" {
  expect not reaches("*void", 0x20, each("A", "[1]A", "*u8", "[1]*u8"))
}

test "a number, or a pointer that's null or dangling, reaches nothing" {
  expect not reaches("u32", 0x20, "u32")
  expect not reaches(each("*u32", "*void"), each(0, 0x1f, 0x21, 0x28), "u32")
}

test "an end pointer doesn't reach the block that comes next, but a *void does" {
  (pointer, expected): (Str, List<Int>) = each(("*u8", []), ("*void", [1]), ("*u16", [1]))
  blocks: List<Dump> = [
    dump("u8", 0x20, 2, "0000"),
    dump("u16", 0x22, 1, "0000"),
    dump("A", 8, 1, "00000022"),
  ]
  expect reached("struct A \{ p: {pointer} }", blocks, "purge A.p") == expected
}

test "a field is purged wherever its struct is, and a struct only in its own blocks" {
  (lines, expected): (Str, List<Int>) = each(
    ("purge Mesh.p\nrename Me to Mesh", [0, 1, 2]),
    ("purge Mesh.p\nrename Me to Mesh\ndrop A\ndrop A.held", [0, 1, 2]),
    ("purge Mesh.p", []),
    ("purge Me", [2]),
    ("purge A.held", [0, 1]),
    ("purge A\ndrop Me", [0, 1, 3]),
    ("purge A.gone\npurge Gone\npurge u8\ndrop A.q", []),
  )

  blocks = List.filled_by(4, i => dump("u8", u64(0x40 + i), 1, "00"))
    + [dump("A", 8, 1, "00000040 00000041 00000043"), dump("[1]Me", 0x20, 1, "00000042")]
  expect reached(`struct Me { p: *u8 }  struct A { held: [2]Me  q: *u8 }`, blocks, lines)
    == expected
}
