// What `convert` saves and reports when it has no rules.
import server/scenarios { CommandResult, read_file, read_file_bytes, run_command, write_file }
import /src/dumps { Dump, dump }
import /src/main {
  convert_room, new_catalog, refusal, reported, room, run_conversion, values_in, with_tool,
}

const room_losses = `
  Vertex.flags: dropped, as the target has no such field (#2[0].flags and 2 more)
  #1[0].gpu_buffer: now null, as 0xdead00 points to nothing saved

  `

const new_room_values = `
  #0: 2 of Object
    [0] { parent: null, mesh: &#1[0], animated: null, layer: 1, name: "table" }
    [1] { parent: &#0[0], mesh: &#1[0], animated: &#2[1].position[2], layer: 300, name: "lamp" }

  #1: 1 of Mesh
    [0] { vertices: &#2[0], pivot: &#2[2], indices: &#3[0], gpu_buffer: null }

  #2: 3 of Vertex
    [0] { weight: 0, position: [0, 0, 0] }
    [1] { weight: 0, position: [1, 0, 0.5] }
    [2] { weight: 0, position: [0, -1, 0] }

  #3: 3 of u32
    [0] 0
    [1] 2
    [2] 1

  `

test "the sample is converted, and its losses are reported" with scenarios {
  with_tool(() => {
    expect run_command(convert_room) == CommandResult { exit_code: 1, stderr: room_losses }
    expect values_in("out") == new_room_values
    expect read_file_bytes("room.scene") == room
  })
}

test "a scene can be the target, and converting to its own build changes nothing" with scenarios {
  with_tool(() => {
    _ = run_command(convert_room)
    expect run_command("convert out --to out -o again") == CommandResult {}
    expect read_file_bytes("again") == read_file_bytes("out")
  })
}

test "a pointer just past an array doesn't follow the next field" with scenarios {
  with_tool(() => {
    result = run_conversion(
      `struct B { data: [2]u16  count: u32  at: *u16  end: *u16 }`,
      `struct B { count: u32  data: [2]u16  at: *u16  end: *u16 }`,
      [dump("B", 0x10, 1, "0005 0006 00000002 00000012 00000014")],
    )

    expect result
      == reported("#0[0].end: now null, as 0x14 points just past the end of an array or a block")
    expect values_in("out")
      == "#0: 1 of B\n  [0] \{ count: 2, data: [5, 6], at: &#0[0].data[1], end: null }\n"
  })
}

test "a pointer just past an array means an element of its type that starts there" with scenarios {
  with_tool(() => {
    result = run_conversion(
      `struct O { loc: [2]u16  rot: [2]u16  p: *u16 }`,
      `struct O { rot: [2]u16  loc: [2]u16  p: *u16 }`,
      [dump("O", 0x10, 1, "0001 0002 0003 0004 00000014")],
    )

    expect result == CommandResult {}
    expect values_in("out") == "#0: 1 of O\n  [0] \{ rot: [3, 4], loc: [1, 2], p: &#0[0].rot[0] }\n"
  })
}

const with_user = `struct O { id: u32  n: u32  user: *void }`

test "a *void to a struct and its first field is a guess if they move apart" with scenarios {
  with_tool(() => {
    blocks: List<Dump> = [dump("O", 0x10, 1, "00000007 00000009 00000010")]
    expect run_conversion(with_user, `struct O { id: u64  user: *void  n: u32 }`, blocks)
      == CommandResult {}
    expect run_conversion(with_user, `struct O { n: u32  id: u32  user: *void }`, blocks)
      == reported("O.user: kept, but what it points to is a guess (#0[0].user)")
    expect values_in("out") == "#0: 1 of O\n  [0] \{ n: 9, id: 7, user: &#0[0] }\n"
  })
}

test "a cast pointer is a guess" with scenarios {
  with_tool(() => {
    mesh = `struct M { co: *f32 }`
    blocks: List<Dump> = [dump("M", 0x10, 1, "00000040"), dump("u8", 0x40, 4, "40000000")]
    expect run_conversion(mesh, mesh, blocks)
      == reported("M.co: kept, but what it points to is a guess (#0[0].co)")
    expect values_in("out").contains("co: &#1[0]")
  })
}

test "a *void that's given a type means the element of that type, beside a widened table"
    with scenarios {
  with_tool(() => {
    result = run_conversion(
      `struct Ob { id: u32  n: u32 }  struct Mesh { rows: **u16  owner: *void  key: *void }`,
      `struct Ob { n: u32  id: u32 }  struct Mesh { key: *u32  owner: *Ob  rows: **u32 }`,
      [
        dump("u16", 0x40, 3, "0001 0002 0003"),
        dump("*u16", 0x30, 2, "00000040 00000044"),
        dump("Ob", 0x20, 1, "00000007 00000009"),
        dump("Mesh", 0x10, 1, "00000030 00000020 00000020"),
      ],
    )

    expect result == CommandResult {}
    expect run_command("show out").stdout == `
      pointer 8
      order little
      align 8

      struct Ob size 8 {
        n: u32 @ 0
        id: u32 @ 4
      }

      struct Mesh size 24 {
        key: *u32 @ 0
        owner: *Ob @ 8
        rows: **u32 @ 16
      }

      #0: 3 of u32
        [0] 1
        [1] 2
        [2] 3

      #1: 2 of *u32
        [0] &#0[0]
        [1] &#0[2]

      #2: 1 of Ob
        [0] { n: 9, id: 7 }

      #3: 1 of Mesh
        [0] { key: &#2[0].id, owner: &#2[0], rows: &#1[0] }

      `
  })
}

test "halfway floats go to the even integer, in a target that's packed" with scenarios {
  with_tool(() => {
    result = run_conversion(
      `struct Key { low: f32  high: f32  name: [8]char }`,
      `align 2  struct Key { low: u8  high: i64  name: [4]char }`,
      [dump("Key", 0x10, 1, "40200000 40600000 63616d6572610000")],
    )

    expect result.exit_code == 1
    expect result.stderr.lines() == [
      "Key.low: rounded to the nearest number that the target can hold (#0[0].low)",
      "Key.high: rounded to the nearest number that the target can hold (#0[0].high)",
      "Key.name: cut short to fit the target's text (#0[0].name)",
    ]
    expect run_command("show out").stdout == `
      pointer 8
      order little
      align 2

      struct Key size 14 {
        low: u8 @ 0
        high: i64 @ 2
        name: [4]char @ 10
      }

      #0: 1 of Key
        [0] { low: 2, high: 4, name: "cam" }

      `
  })
}

test "a name that's really cut is counted apart from those that lose stale bytes" with scenarios {
  with_tool(() => {
    result = run_conversion(`struct T { name: [8]char }`, `struct T { name: [4]char }`, [
      dump("T", 0x10, 3, "6162006364650000 6162636400000000 6162630064000000"),
    ])

    expect result.exit_code == 1
    expect result.stderr.lines() == [
      "T.name: lost bytes after the text's first zero (#0[0].name and 1 more)",
      "T.name: cut short to fit the target's text (#0[1].name)",
    ]
  })
}

test "a number that's too large stops the command, and the old output stays" with scenarios {
  with_tool(() => {
    write_file("new.catalog", new_catalog.replace("layer: i16", "layer: u8"))
    write_file("out", "earlier")
    expect run_command(convert_room)
      == refusal(3, "room.scene: #0[1].layer is 300, which doesn't fit in the target's u8")
    expect read_file("out") == "earlier"
  })
}

test "a float that's too large is named exactly" with scenarios {
  with_tool(() => {
    (bits, value, target) = each(
      ("4f000000", "2147483648", "i32"),
      ("5f000000", "9223372036854775808", "i64"),
      ("5f800000", "18446744073709551616", "u64"),
      ("cf000001", "-2147483904", "i32"),
    )

    blocks: List<Dump> = [dump("T", 0x10, 1, bits)]
    expect run_conversion(`struct T { a: f32 }`, "struct T \{ a: {target} }", blocks)
      == refusal(3, "old.scene: #0[0].a is {value}, which doesn't fit in the target's {target}")
  })
}

test "a scene that outgrows the target's memory stops the command" with scenarios {
  with_tool(() => {
    write_file("new.catalog", `pointer 4 order big  struct Vertex size 2000000000 { a: u8 }`)
    expect run_command(convert_room)
      == refusal(3, "room.scene: the scene doesn't fit in the target's address space")
    expect read_file("out") is none
  })
}
