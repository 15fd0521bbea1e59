// What `default` rules do.
import server/scenarios { CommandResult }
import /src/dumps { Dump, dump }
import /src/main { refusal, reported, run_with_rules, values_in, with_tool }

test "a default fills what's new or dropped, and never replaces a saved zero" with scenarios {
  with_tool(() => {
    result = run_with_rules(
      `struct Mat { w: u8  h: u8  color: [3]u8  layer: u8  cache: u16  at: *u16 }`,
      `
        struct Tile { repeat: f32  label: [4]char }
        struct Material {
          w: u8  h: u8  color: [4]u8  layer: u8  cache: u16  link: *u16  tiles: [2]Tile
        }
        `,
      [dump("Mat", 0x10, 1, "01 02 0a001e 00 004d 00000016")],
      `
        rename Mat to Material
        rename Material.w to h
        rename Material.h to w
        rename Material.at to link
        drop Material.cache
        default Material.cache = 5
        default Material.color = [9, 9, 9, 255]
        default Material.layer = 7
        default Tile.repeat = -0.5
        default Tile.label = "a#1"
        `,
    )

    expect result
      == reported("#0[0].at: now null, as 0x16 points to an element that the target doesn't have")
    tile = `{ repeat: -0.5, label: "a#1" }`
    expect values_in("out").lines() == [
      "#0: 1 of Material",
      `  [0] { w: 2, h: 1, color: [10, 0, 30, 255], layer: 0, cache: 5, link: null, `
        + "tiles: [{tile}, {tile}] }",
    ]
  })
}

test "an array takes its new items from its default, but a text grows with zeros" with scenarios {
  with_tool(() => {
    (saved, new, value, shown) = each(
      ("[2][1]u8", "[3][2]u8", "[[1, 2], [3, 4], [5, 6]]", "[[97, 2], [0, 4], [5, 6]]"),
      ("[2]char", "[5]char", `"wxyz"`, `"a"`),
      ("[2]u8", "[5]char", `"wxyz"`, `"a"`),
      ("[2]char", "[3]u8", "[1, 2, 3]", "[97, 0, 3]"),
      ("[2][1]char", "[3][3]char", `["uv", "wx", "yz"]`, `["a", "", "yz"]`),
    )

    blocks: List<Dump> = [dump("A", 8, 1, "6100")]
    expect run_with_rules(
      "struct A \{ a: {saved} }",
      "struct A \{ a: {new} }",
      blocks,
      "default A.a = {value}",
    ) == CommandResult {}
    expect values_in("out") == "#0: 1 of A\n  [0] \{ a: {shown} }\n"
  })
}

test "a default hides neither a change of kind nor a number that's too large" with scenarios {
  with_tool(() => {
    (new, blocks): (Str, List<Dump>) = (`struct Ob { level: u8 }`, [dump("Ob", 0x10, 1, "0100")])
    lines = "rename Ob.lay to level\ndefault Ob.level = 1\n"
    expect run_with_rules(`struct Ob { lay: u16 }`, new, blocks, lines)
      == refusal(3, "old.scene: #0[0].lay is 256, which doesn't fit in the target's u8")
    expect run_with_rules(`struct Ob { lay: [2]u8 }`, new, blocks, lines)
      == reported("Ob.lay: dropped, as the target's field is of another kind (#0[0].lay)")
    expect values_in("out") == "#0: 1 of Ob\n  [0] \{ level: 1 }\n"
  })
}

test "a float's default keeps its sign, and is the nearest that the field can hold" with scenarios {
  with_tool(() => {
    result = run_with_rules(
      `struct T { a: f32  b: f64 }`,
      `struct T { a: f32  b: f64  z: f32  tenth: f32  huge: f32 }`,
      [dump("T", 0x10, 1, "4f000000 00000000 4370000000000000")],
      "default T.z = -0\ndefault T.tenth = 0.1\ndefault T.huge = 3{"0".repeat(38)}\n",
    )

    expect result == CommandResult {}
    expect values_in("out").lines() == [
      "#0: 1 of T",
      `  [0] { a: 2147483648, b: 72057594037927936, z: -0, tenth: 0.1, huge: 3e+38 }`,
    ]
  })
}
