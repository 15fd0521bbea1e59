// What `purge` rules do.
import server/scenarios { CommandResult }
import /src/dumps { dump }
import /src/main { reported, run_with_rules, values_in, with_tool }

// Converts a Mesh whose purged `cache` points to two u16s at 0x20, and whose `co` holds `address`.
fn run_with_shared_cache(co: Str, new_fields: Str, address: Int) -> CommandResult {
  run_with_rules(
    "struct Mesh \{ cache: *u16  co: {co} }",
    "struct Mesh \{ {new_fields} }",
    [dump("Mesh", 8, 1, "00000020 {address.hex(8)}"), dump("u16", 0x20, 2, "0005 0006")],
    "purge Mesh.cache",
  )
}

test "a purged field takes along the blocks that it points to or into" with scenarios {
  with_tool(() => {
    result = run_with_rules(
      `struct Me { co: *f32  cache: *f32  n: u16 }`,
      `struct Mesh { co: *f32  cache: *f32  n: u32 }`,
      [
        dump("Me", 8, 2, "00000028 00000038 0002 0000  00000030 00000048 0001 0000"),
        dump("f32", 0x28, 2, "40000000 40400000"),
        dump("f32", 0x30, 1, "41000000"),
        dump("f32", 0x38, 2, "3f000000 3f000000"),
        dump("[2]f32", 0x44, 2, "40000000 40000000 40000000 40000000"),
        dump("u16", 0x64, 1, "0007"),
      ],
      "rename Me to Mesh\npurge Mesh.cache\npurge Gone\n",
    )

    expect result == CommandResult {}
    expect values_in("out") == `
      #0: 2 of Mesh
        [0] { co: &#1[0], cache: null, n: 2 }
        [1] { co: &#2[0], cache: null, n: 1 }

      #1: 2 of f32
        [0] 2
        [1] 3

      #2: 1 of f32
        [0] 8

      #3: 1 of u16
        [0] 7

      `
  })
}

test "a purged struct takes along numbers, but not structs, pointers or their data" with scenarios {
  with_tool(() => {
    result = run_with_rules(
      `
        struct Ob { id: u8 }
        struct Buf { data: *void }
        struct Undo { label: *char  bufs: [2]Buf  ob: *Ob  rows: **u8  spare: *u8  stale: *u8 }
        `,
      `struct Ob { id: u8 }`,
      [
        dump("Undo", 8, 1, "00000028 00000030 00000038 00000040 00000048 00000000 00000078"),
        dump("char", 0x28, 5, "6d6f766500"),
        dump("u8", 0x30, 2, "01 02"),
        dump("u32", 0x38, 1, "00000003"),
        dump("Ob", 0x40, 1, "04"),
        dump("*u8", 0x48, 1, "00000050"),
        dump("u8", 0x50, 2, "05 06"),
      ],
      "purge Undo\n",
    )

    expect result == CommandResult {}
    expect values_in("out") == `
      #0: 1 of Ob
        [0] { id: 4 }

      #1: 1 of *u8
        [0] &#2[0]

      #2: 2 of u8
        [0] 5
        [1] 6

      `
  })
}

test "a purged number or end pointer takes nothing along, and nor does a drop" with scenarios {
  with_tool(() => {
    result = run_with_rules(
      `struct Tex { stamp: u16  w: u16  pixels: *u8  end: *u8  thumb: *u8 }`,
      `struct Tex { stamp: u16  w: u16  pixels: *u8 }`,
      [
        dump("Tex", 8, 1, "0028 0002 00000028 0000002a 0000003c"),
        dump("u8", 0x28, 2, "01 02"),
        dump("u16", 0x2a, 1, "0009"),
        dump("u8", 0x3c, 1, "03"),
      ],
      "purge Tex.stamp\ndefault Tex.stamp = 1\npurge Tex.end\ndrop Tex.thumb\n",
    )

    expect result == CommandResult {}
    expect values_in("out") == `
      #0: 1 of Tex
        [0] { stamp: 1, w: 2, pixels: &#1[0] }

      #1: 2 of u8
        [0] 1
        [1] 2

      #2: 1 of u16
        [0] 9

      #3: 1 of u8
        [0] 3

      `
  })
}

test "the report keeps the saved blocks' numbers after a purge" with scenarios {
  with_tool(() => {
    result = run_with_rules(
      `struct Mesh { cache: *u8  gpu: *void }`,
      `struct Mesh { gpu: *void }`,
      [dump("u8", 0x28, 2, "01 02"), dump("Mesh", 8, 1, "00000028 00000070")],
      "purge Mesh.cache\n",
    )

    expect result == reported("#1[0].gpu: now null, as 0x70 points to nothing saved")
    expect values_in("out") == "#0: 1 of Mesh\n  [0] \{ gpu: null }\n"
  })
}

test "a block stays, whole, if a pointer that's kept shares it with a purged one" with scenarios {
  with_tool(() => {
    (co, new_co, element, expected) = each(
      ("*u16", "*u16", "u16", CommandResult {}),
      ("*u16", "*f32", "f32", CommandResult {}),
      ("*void", "*void", "u16", CommandResult {}),
      ("*i8", "*i8", "u16", reported("Mesh.co: kept, but what it points to is a guess (#0[0].co)")),
    )

    expect run_with_shared_cache(co, "co: {new_co}", 0x22) == expected
    expect values_in("out")
      == "#0: 1 of Mesh\n  [0] \{ co: &#1[1] }\n\n#1: 2 of {element}\n  [0] 5\n  [1] 6\n"
  })
}

test "a purge goes for a block of arrays of its struct, and a block that's shared is still widened"
    with scenarios {
  with_tool(() => {
    result = run_with_rules(
      `struct Mesh { co: *f32 }  struct Undo { bufs: [2]*f32 }`,
      `struct Mesh { co: *f64 }`,
      [
        dump("[1]Undo", 0x10, 1, "00000030 00000040"),
        dump("f32", 0x30, 2, "40000000 40400000"),
        dump("f32", 0x40, 1, "41000000"),
        dump("Mesh", 8, 1, "00000034"),
      ],
      "purge Undo\n",
    )

    expect result == CommandResult {}
    expect values_in("out")
      == "#0: 2 of f64\n  [0] 2\n  [1] 3\n\n#1: 1 of Mesh\n  [0] \{ co: &#0[1] }\n"
  })
}

test "a pointer that becomes null only for its type saves a block, and has the line of a drop"
    with scenarios {
  with_tool(() => {
    (co, new_co) = each(("*f32", "*[2]f32"), ("*f32", "*M"), ("*void", "*u8"), ("*i32", "*u32"))
    result = run_with_rules(
      "struct M \{ co: {co} }  struct U \{ shared: *f32  own: *f32 }",
      "struct M \{ co: {new_co} }",
      [
        dump("M", 8, 1, "00000020"),
        dump("U", 0x10, 1, "00000020 00000030"),
        dump("f32", 0x20, 2, "40000000 40400000"),
        dump("f32", 0x30, 1, "41000000"),
      ],
      "purge U\n",
    )

    reason = "points to an element whose type the target's pointer doesn't allow"
    expect result == reported("#0[0].co: now null, as 0x20 {reason}")
    expect values_in("out") == "#0: 1 of M\n  [0] \{ co: null }\n\n#1: 2 of f32\n  [0] 2\n  [1] 3\n"
  })
}

test "a pointer that's dropped or dangling doesn't save a block from a purge, and is still reported"
    with scenarios {
  with_tool(() => {
    null = "#0[0].co: now null, as"
    (co, new_fields, address, line) = each(
      ("*u16", "n: u8", 0x20, "Mesh.co: dropped, as the target has no such field (#0[0].co)"),
      ("*u16", "co: *u16", 0x24, "{null} 0x24 points just past the end of an array or a block"),
      ("*u16", "co: *u16", 0x21, "{null} 0x21 points into padding, or into the middle of a value"),
    )

    expect run_with_shared_cache(co, new_fields, address) == reported(line)
    expect not values_in("out").contains("#1")
  })
}

test "a block of pointers keeps what it points to, even from a purged pointer" with scenarios {
  with_tool(() => {
    result = run_with_rules(
      `struct Undo { rows: **u8  first: *u8 }`,
      "",
      [
        dump("Undo", 8, 1, "00000020 00000030"),
        dump("u8", 0x30, 1, "05"),
        dump("*u8", 0x20, 1, "00000030"),
      ],
      "purge Undo",
    )

    expect result == CommandResult {}
    expect values_in("out") == "#0: 1 of u8\n  [0] 5\n\n#1: 1 of *u8\n  [0] &#0[0]\n"
  })
}
