import ./catalog
import ./dumps { Dump, dump, new_build, old_scene }

fn converted(structs: Str, new_structs: Str, blocks: [Dump]) -> ConvertedScene {
  file = old_scene(structs, blocks)
  convert(scene.decode(file), catalog.parse(new_build(new_structs)))
}

fn ConvertedScene.blocks(self) -> List<Dump> {
  scene.decode(@file).blocks.map(block => Dump {
    type_name: block.element.name.spelling(),
    address: block.address,
    count: u64(block.count()),
    bytes: block.bytes,
  })
}

test "fields pair by name, and padding and new fields are zero" {
  result = converted(`struct A { a: u8  b: i16 }`, `struct A { b: i32  new: u8  a: u16 }`, [
    dump("A", 8, 2, "01 ee fffe  02 ee 0304"),
  ])

  expect result.blocks() == [dump("A", 0x1000, 2, "feffffff 00 00 0100  04030000 00 00 0200")]
  expect result.losses == []
}

test "a cycle stays a cycle, a shared node stays shared, and a stray pointer is reported" {
  node = `struct Node { next: *Node }`
  result = converted(node, node, [
    dump("Node", 0x20, 3, "00000010 00000010 00000014"),
    dump("Node", 0x10, 1, "00000024"),
  ])

  expect result.blocks() == [
    dump("Node", 0x1000, 3, "2010000000000000 2010000000000000 0000000000000000"),
    dump("Node", 0x1020, 1, "0810000000000000"),
  ]
  expect result.losses
    == ["#0[2].next: now null, as 0x14 points just past the end of an array or a block"]
}

test "a *void is a guess unless all that started at its address is kept, and still starts there" {
  (inner, is_guess) = each(
    (`struct Inner { a: [1]f32  c: u8 }`, false),
    (`struct Inner { a: [2]u8 @ 1 }`, true),
    (`struct Inner { a: [2]*u8 }`, true),
    (`struct Inner { c: [2]u8 }`, true),
  )

  outer = `struct A { inner: Inner  p: *void }`
  result = converted("struct Inner \{ a: [2]u8 } {outer}", "{inner} {outer}", [
    dump("A", 8, 1, "0000 0000 00000008"),
  ])

  expect result.losses.has("A.p: kept, but what it points to is a guess (#0[0].p)") == is_guess
}

test "a field that comes after padding isn't one of the meanings of a *void to its struct" {
  result = converted(`struct A { p: *void @ 4 }`, `struct A { n: u64  p: *void }`, [
    dump("A", 8, 1, "eeeeeeee 00000008"),
  ])

  expect result.losses == []
}

test "guesses are counted among the losses, and a *void that's given a type isn't one" {
  result = converted(
    `struct A { gone: u32  cast: *f32  typed: *void  n: f32 }`,
    `struct A { n: u8  cast: *void  typed: *A }`,
    [
      dump(
        "A",
        0x10,
        2,
        "00000000 00000010 00000010 3fa00000  00000000 00000010 00000004 00000000",
      ),
      dump("*void", 0x40, 3, "00000010 00000014 00000020"),
    ],
  )

  expect result.losses == [
    "A.gone: dropped, as the target has no such field (#0[0].gone and 1 more)",
    "A.cast: kept, but what it points to is a guess (#0[0].cast and 1 more)",
    "A.n: rounded to the nearest number that the target can hold (#0[0].n)",
    "*void: kept, but what it points to is a guess (#1[0] and 1 more)",
    "#0[1].typed: now null, as 0x4 points to nothing saved",
  ]
}

test "all that the target can't hold is reported" {
  result = converted(
    `struct Old { a: u8 }  struct A { gone: u8  kind: u8  list: [2]u8  real: f32  old: *Old }`,
    `struct A { kind: [1]u8  list: [1]u8  real: u8  old: *Old }`,
    [
      dump("Old", 0x40, 3, "01 02 03"),
      dump("A", 8, 2, "01 02 0304 40000000 00000000  05 06 0708 3fa00000 00000041"),
    ],
  )

  expect result.blocks() == [
    dump(
      "A",
      0x1010,
      2,
      "00 03 02 0000000000 0000000000000000  00 07 01 0000000000 0000000000000000",
    ),
  ]
  expect result.losses == [
    "Old: dropped, as the target can't lay out this type (#0[0] and 2 more)",
    "A.gone: dropped, as the target has no such field (#1[0].gone and 1 more)",
    "A.kind: dropped, as the target's field is of another kind (#1[0].kind and 1 more)",
    "A.list: lost the items past the end of the target's array (#1[0].list and 1 more)",
    "A.real: rounded to the nearest number that the target can hold (#1[1].real)",
    "#1[1].old: now null, as 0x41 points to an element that the target doesn't have",
  ]
}

test "a field whose struct has another name is dropped" {
  result = converted(
    `struct Vec3f { x: f32 }  struct A { v: Vec3f }`,
    `struct Vec3d { x: f32 }  struct A { v: Vec3d }`,
    [dump("A", 8, 1, "40000000")],
  )

  expect result.blocks() == [dump("A", 0x1000, 1, "00000000")]
  expect result.losses == ["A.v: dropped, as the target's field is of another kind (#0[0].v)"]
}

test "a name may be very long" {
  name = "n".repeat(100_000)
  structs = "struct {name} \{ {name}: u8 }"
  result = converted(structs, structs, [dump(name, 8, 1, "07")])
  expect result.blocks() == [dump(name, 0x1000, 1, "07")] and result.losses == []
}

test "a pointer in a loose block becomes null if its element's type changes" {
  result = converted(`struct A { x: f32 }`, `struct A { x: f64 }`, [
    dump("A", 8, 1, "40000000"),
    dump("*f32", 0x20, 1, "00000008"),
  ])

  expect result.blocks()[1] == dump("*f32", 0x1010, 1, "0000000000000000")
  expect result.losses == [
    "#1[0]: now null, as 0x8 points to an element whose type the target's pointer doesn't allow",
  ]
}

test "each dimension of an array keeps its indexes" {
  result = converted(`struct A { m: [2][2]u8 }`, `struct A { m: [3][3]u8 }`, [
    dump("A", 8, 1, "0102 0304"),
  ])

  expect result.blocks() == [dump("A", 0x1000, 1, "010200 030400 000000")] and result.losses == []
}

test "a text is only cut if it doesn't fit, and then ends at a whole character" {
  result = converted(`struct A { name: [5]char }`, `struct A { name: [3]char }`, [
    dump("A", 8, 3, "6162000000 6162630000 61c3a90000"),
  ])

  expect result.blocks() == [dump("A", 0x1000, 3, "616200 616200 610000")]
  expect result.losses == ["A.name: cut short to fit the target's text (#0[1].name and 1 more)"]
}

test "a text that loses what came after its first zero is reported, and still ends with a zero" {
  result = converted(`struct A { names: [8]char }`, `struct A { names: [4]char }`, [
    dump("A", 8, 2, "616200 63646500 00  00 01 02 03 04 05 06 07"),
  ])

  expect result.losses
    == ["A.names: lost bytes after the text's first zero (#0[0].names and 1 more)"]
  expect result.blocks() == [dump("A", 0x1000, 2, "616200 00  00 01 02 00")]
}

test "a cut at a zero keeps all that's before it, even if that isn't UTF-8" {
  result = converted(`struct A { name: [4]char }`, `struct A { name: [3]char }`, [
    dump("A", 8, 1, "61e900 ee"),
  ])

  expect result.blocks() == [dump("A", 0x1000, 1, "61e900")] and result.losses.size == 1
}

test "a number that's too large stops the conversion, and is named" {
  blocks: List<Dump> = [dump("A", 8, 2, "0001 007f  ff80 0080")]
  expect converted(`struct A { n: [2]i16 }`, `struct A { n: [2]i8 }`, blocks) fails NumberTooLarge {
    place: "#0[1].n[1]",
    value: "128",
    target: :i8,
  }
}

test "a loose block is converted to the type that its pointer now has" {
  blocks: List<Dump> = [dump("A", 8, 1, "00000022"), dump("u16", 0x20, 2, "0001 0102")]
  result = converted(`struct A { p: *u16 }`, `struct A { p: *u32 }`, blocks)
  expect result.blocks()
    == [dump("A", 0x1000, 1, "1410000000000000"), dump("u32", 0x1010, 2, "01000000 02010000")]
  expect result.losses == []

  expect converted(`struct A { p: *u16 }`, `struct A { p: *u8 }`, blocks) fails NumberTooLarge {
    place: "#1[1]",
    value: "258",
    target: :u8,
  }
}

test "if two pointers now disagree about a loose block, the second is reported" {
  blocks: List<Dump> = [dump("A", 8, 1, "00000020 00000020"), dump("u8", 0x20, 1, "07")]
  result = converted(`struct A { p: *u8  q: *u8 }`, `struct A { p: *u16  q: *u8 }`, blocks)
  expect result.blocks()[1] == dump("u16", 0x1020, 1, "0700")
  expect result.losses == [
    "#0[0].q: now null, as 0x20 points to an element whose type the target's pointer doesn't allow",
  ]
}

test "a pointer to an item doesn't keep a later one to its row from deciding the row's length" {
  result = converted(`struct A { p: *u8  rows: *[2]u8 }`, `struct A { p: *u16  rows: *[3]u16 }`, [
    dump("A", 8, 1, "00000023 00000020"),
    dump("[2]u8", 0x20, 2, "0102 0304"),
  ])

  expect result.losses == []
  expect result.blocks() == [
    dump("A", 0x1000, 1, "2810000000000000 2010000000000000"),
    dump("[3]u16", 0x1020, 2, "0100 0200 0000  0300 0400 0000"),
  ]
}
