// These tests run the real main on a simulated machine. They cover the command line and the files
// that it names. Those in commands/ cover what each command does, and share the helpers below.
import server/scenarios {
  CommandResult, check_all_or_nothing, check_concurrent, read_file, read_file_bytes, run_command,
  write_file,
}
import ./dumps { Dump, dump, new_build, old_scene, scene_file }

pub const room: [u8] = embed "../examples/room.scene"
pub const new_catalog: Str = embed "../examples/new.catalog"
pub const convert_room = "convert room.scene --to new.catalog -o out"

pub const mark = "\u{feff}"

// Runs `steps` on a machine that has the sample scene and its new catalog.
pub fn with_tool(steps: fn()) {
  scenarios.run(main, autostart: false, () => {
    write_file("room.scene", room)
    write_file("new.catalog", new_catalog)
    steps()
  })
}

// Converts from the old build to the new one, into `out`.
pub fn run_conversion(
  structs: Str,
  new_structs: Str,
  blocks: [Dump],
  options: Str = "",
) -> CommandResult {
  write_file("old.scene", old_scene(structs, blocks))
  write_file("new.catalog", new_build(new_structs))
  run_command("convert old.scene --to new.catalog -o out{options}")
}

pub fn run_with_rules(structs: Str, new_structs: Str, blocks: [Dump], lines: Str) -> CommandResult {
  write_file("my.rules", lines)
  run_conversion(structs, new_structs, blocks, " --rules my.rules")
}

// Returns what `show` prints after the catalog.
pub fn values_in(file: Str) -> Text {
  shown = run_command("show {file}")
  expect shown.exit_code == 0 and shown.stderr == ""
  shown.stdout[shown.stdout.find('#') else panic("the scene has no blocks")..]
}

pub fn refusal(exit_code: Int, message: Str) -> CommandResult {
  CommandResult { exit_code, stderr: "sceneconv: {message}\n" }
}

pub fn reported(line: Str) -> CommandResult { CommandResult { exit_code: 1, stderr: "{line}\n" } }

test "a scene that can't be read is refused" with scenarios {
  with_tool(() => {
    write_file("short", room[..20])
    expect run_command("show short") == refusal(2, "short: the scene is cut short")
    expect run_command("show missing") == refusal(2, "missing: no such file or folder")
    expect run_command("").exit_code == 2
  })
}

test "a bad target is refused" with scenarios {
  with_tool(() => {
    write_file("new.catalog", "pointer 8 order big\nstruct A \{ a: B }")
    expect run_command(convert_room) == refusal(2, "new.catalog:2:12: B hasn't been defined")
    write_file("new.catalog", [0xff])
    expect run_command(convert_room)
      == refusal(2, "new.catalog: it's neither a catalog nor a scene file")
  })
}

test "a byte-order mark before a target's catalog changes nothing" with scenarios {
  with_tool(() => {
    catalog_text = each("pointer 8 order little\nstruct T \{ n: u32 }\n", "pointer 2", new_catalog)
    write_file("old.scene", old_scene(`struct T { n: u16 }`, [dump("T", 0x10, 1, "0005")]))

    write_file("new.catalog", catalog_text)
    plain = run_command("convert old.scene --to new.catalog -o plain")
    write_file("new.catalog", "{mark}{catalog_text}")
    expect run_command("convert old.scene --to new.catalog -o marked") == plain
    expect read_file_bytes("marked") == read_file_bytes("plain")
  })
}

test "a byte-order mark anywhere else is refused" with scenarios {
  with_tool(() => {
    (start, place) = each((mark, "1:1"), (" ", "1:2"))
    write_file("new.catalog", "{start}{mark}pointer 8 order little")
    expect run_command(convert_room) == refusal(2, "new.catalog:{place}: expected `pointer`")

    write_file("new.catalog", scene_file("{mark}pointer 8 order little", []))
    expect run_command(convert_room)
      == refusal(2, "new.catalog: line 1 of its catalog: expected `pointer`")
  })
}

test "an input is never overwritten" with scenarios {
  with_tool(() => {
    out = each("room.scene", "./room.scene", "new.catalog")
    expect run_command("convert room.scene --to new.catalog -o {out}")
      == refusal(2, "{out}: the output can't be one of the inputs")
    expect read_file_bytes("room.scene") == room and read_file("new.catalog") == new_catalog
  })
}

test "show prints a float exactly, unless it has a point or an exponent" with scenarios {
  with_tool(() => {
    result = run_with_rules(
      `struct T { a: f32  b: f64 }`,
      "# the new build\rstruct T \{ a: f32  b: f64  x: u8  z: f32  tenth: f32  huge: f32 }",
      [dump("T", 0x10, 1, "4f000000 00000000 4370000000000000")],
      "# c\rdefault T.x = 3\rdefault T.z = -0 # signed\r\ndefault T.tenth = 0.1\r"
        + "default T.huge = 3{"0".repeat(38)}\r",
    )

    expect result == CommandResult {}
    expect values_in("out").lines() == [
      "#0: 1 of T",
      `  [0] { a: 2147483648, b: 72057594037927936, x: 3, z: -0, tenth: 0.1, huge: 3e+38 }`,
    ]
  })
}

test "a purged field takes along the blocks that it points to or into" with scenarios {
  with_tool(() => {
    result = run_with_rules(
      `struct Me { co: *f32  cache: *f32  n: u16 }`,
      `struct Mesh { co: *f32  cache: *f32  n: u32 }`,
      [
        dump("Me", 8, 2, "00000028 00000038 0002 0000  00000030 00000048 0001 0000"),
        dump("f32", 0x28, 2, "40000000 40400000"),
        dump("f32", 0x30, 1, "41000000"),
        dump("f32", 0x38, 2, "3f000000 3f000000"),
        dump("[2]f32", 0x44, 2, "40000000 40000000 40000000 40000000"),
        dump("u16", 0x64, 1, "0007"),
      ],
      "rename Me to Mesh\npurge Mesh.cache\npurge Gone\n",
    )

    expect result == CommandResult {}
    expect values_in("out") == `
      #0: 2 of Mesh
        [0] { co: &#1[0], cache: null, n: 2 }
        [1] { co: &#2[0], cache: null, n: 1 }

      #1: 2 of f32
        [0] 2
        [1] 3

      #2: 1 of f32
        [0] 8

      #3: 1 of u16
        [0] 7

      `
  })
}

test "a purged struct takes along numbers, but not structs, pointers or their data" with scenarios {
  with_tool(() => {
    result = run_with_rules(
      `
        struct Ob { id: u8 }
        struct Buf { data: *void }
        struct Undo { label: *char  bufs: [2]Buf  ob: *Ob  rows: **u8  spare: *u8  stale: *u8 }
        `,
      `struct Ob { id: u8 }`,
      [
        dump("Undo", 8, 1, "00000028 00000030 00000038 00000040 00000048 00000000 00000078"),
        dump("char", 0x28, 5, "6d6f766500"),
        dump("u8", 0x30, 2, "01 02"),
        dump("u32", 0x38, 1, "00000003"),
        dump("Ob", 0x40, 1, "04"),
        dump("*u8", 0x48, 1, "00000050"),
        dump("u8", 0x50, 2, "05 06"),
      ],
      "purge Undo\n",
    )

    expect result == CommandResult {}
    expect values_in("out") == `
      #0: 1 of Ob
        [0] { id: 4 }

      #1: 1 of *u8
        [0] &#2[0]

      #2: 2 of u8
        [0] 5
        [1] 6

      `
  })
}

test "a purged number or end pointer takes nothing along, and nor does a drop" with scenarios {
  with_tool(() => {
    result = run_with_rules(
      `struct Tex { stamp: u16  w: u16  pixels: *u8  end: *u8  thumb: *u8 }`,
      `struct Tex { stamp: u16  w: u16  pixels: *u8 }`,
      [
        dump("Tex", 8, 1, "0028 0002 00000028 0000002a 0000003c"),
        dump("u8", 0x28, 2, "01 02"),
        dump("u16", 0x2a, 1, "0009"),
        dump("u8", 0x3c, 1, "03"),
      ],
      "purge Tex.stamp\ndefault Tex.stamp = 1\npurge Tex.end\ndrop Tex.thumb\n",
    )

    expect result == CommandResult {}
    expect values_in("out") == `
      #0: 1 of Tex
        [0] { stamp: 1, w: 2, pixels: &#1[0] }

      #1: 2 of u8
        [0] 1
        [1] 2

      #2: 1 of u16
        [0] 9

      #3: 1 of u8
        [0] 3

      `
  })
}

test "the report keeps the saved blocks' numbers after a purge" with scenarios {
  with_tool(() => {
    result = run_with_rules(
      `struct Mesh { cache: *u8  gpu: *void }`,
      `struct Mesh { gpu: *void }`,
      [dump("u8", 0x28, 2, "01 02"), dump("Mesh", 8, 1, "00000028 00000070")],
      "purge Mesh.cache\n",
    )

    expect result == reported("#1[0].gpu: now null, as 0x70 points to nothing saved")
    expect values_in("out") == "#0: 1 of Mesh\n  [0] \{ gpu: null }\n"
  })
}

// Converts a Mesh whose purged `cache` points to two u16s at 0x20, and whose `co` holds `address`.
fn run_with_shared_cache(co: Str, new_fields: Str, address: Int) -> CommandResult {
  run_with_rules(
    "struct Mesh \{ cache: *u16  co: {co} }",
    "struct Mesh \{ {new_fields} }",
    [dump("Mesh", 8, 1, "00000020 {address.hex(8)}"), dump("u16", 0x20, 2, "0005 0006")],
    "purge Mesh.cache",
  )
}

test "a block stays, whole, if a pointer that's kept shares it with a purged one" with scenarios {
  with_tool(() => {
    (co, new_co, element, expected) = each(
      ("*u16", "*u16", "u16", CommandResult {}),
      ("*u16", "*f32", "f32", CommandResult {}),
      ("*void", "*void", "u16", CommandResult {}),
      ("*i8", "*i8", "u16", reported("Mesh.co: kept, but what it points to is a guess (#0[0].co)")),
    )

    expect run_with_shared_cache(co, "co: {new_co}", 0x22) == expected
    expect values_in("out")
      == "#0: 1 of Mesh\n  [0] \{ co: &#1[1] }\n\n#1: 2 of {element}\n  [0] 5\n  [1] 6\n"
  })
}

test "a pointer that becomes null only for its type saves a block, and has the line of a drop"
    with scenarios {
  with_tool(() => {
    (co, new_co) = each(("*f32", "*[2]f32"), ("*f32", "*M"), ("*void", "*u8"), ("*i32", "*u32"))
    result = run_with_rules(
      "struct M \{ co: {co} }  struct U \{ shared: *f32  own: *f32 }",
      "struct M \{ co: {new_co} }",
      [
        dump("M", 8, 1, "00000020"),
        dump("U", 0x10, 1, "00000020 00000030"),
        dump("f32", 0x20, 2, "40000000 40400000"),
        dump("f32", 0x30, 1, "41000000"),
      ],
      "purge U\n",
    )

    reason = "points to an element whose type the target's pointer doesn't allow"
    expect result == reported("#0[0].co: now null, as 0x20 {reason}")
    expect values_in("out") == "#0: 1 of M\n  [0] \{ co: null }\n\n#1: 2 of f32\n  [0] 2\n  [1] 3\n"
  })
}

test "a pointer that's dropped or dangling doesn't save a block from a purge, and is still reported"
    with scenarios {
  with_tool(() => {
    null = "#0[0].co: now null, as"
    (co, new_fields, address, line) = each(
      ("*u16", "n: u8", 0x20, "Mesh.co: dropped, as the target has no such field (#0[0].co)"),
      ("*u16", "co: *u16", 0x24, "{null} 0x24 points just past the end of an array or a block"),
      ("*u16", "co: *u16", 0x21, "{null} 0x21 points into padding, or into the middle of a value"),
    )

    expect run_with_shared_cache(co, new_fields, address) == reported(line)
    expect not values_in("out").contains("#1")
  })
}

test "a block of pointers keeps what it points to, even from a purged pointer" with scenarios {
  with_tool(() => {
    result = run_with_rules(
      `struct Undo { rows: **u8  first: *u8 }`,
      "",
      [
        dump("Undo", 8, 1, "00000020 00000030"),
        dump("u8", 0x30, 1, "05"),
        dump("*u8", 0x20, 1, "00000030"),
      ],
      "purge Undo",
    )

    expect result == CommandResult {}
    expect values_in("out") == "#0: 1 of u8\n  [0] 5\n\n#1: 1 of *u8\n  [0] &#0[0]\n"
  })
}

test "a purge and a drop of one name are refused" with scenarios {
  with_tool(() => {
    result = run_with_rules(
      `struct Mesh { cache: *u8  n: u8 }`,
      `struct Mesh { n: u8 }`,
      [dump("Mesh", 8, 1, "00000000 01000000")],
      "purge Mesh.cache\n\ndrop Mesh.cache\n",
    )

    expect result == refusal(2, "my.rules:3: cache has already been renamed or dropped")
  })
}

test "a struct's new name can't be dropped or purged, whatever the scene holds" with scenarios {
  with_tool(() => {
    (rename, drop) = ("rename Undo to Step\n", "{each("purge", "drop")} Step\n")
    name = each("Undo", "Step", "Other")
    result = run_with_rules(
      "struct {name} \{ d: *f32 }",
      `struct Step { d: *f32 }`,
      [dump(name, 8, 1, "00000020"), dump("f32", 0x20, 2, "40000000 40400000")],
      each("{rename}{drop}", "{drop}{rename}"),
    )

    expect result == refusal(2, "my.rules:2: Step can't be both a new name and dropped or purged")
    expect read_file("out") is none
  })
}

test "a bad rule is refused with its file and line, and nothing is saved" with scenarios {
  with_tool(() => {
    (lines, message) = each(
      (
        "default Ob.layer = 255\nrename Ob.loc to position\n",
        "2: the scene's loc and position would both be named position",
      ),
      ("# Wrong, though it isn't used\n\ndefault Ob.position = 256\n", "3: 256 doesn't fit in u8"),
      ("# Wrong for any scene\n\nrename Ob.old to new", "3: the target has no field Ob.new"),
      ("purg U\n", "1: expected `rename`, `default`, `drop` or `purge`"),
      ("{mark}{mark}rename A to Ob", "1: expected `rename`, `default`, `drop` or `purge`"),
      ("\n{mark}", "2: expected `rename`, `default`, `drop` or `purge`"),
    )

    result = run_with_rules(
      `struct Ob { loc: u8  position: u8 }`,
      `struct Ob { position: u8  layer: u8 }`,
      [dump("Ob", 0x10, 1, "0102")],
      lines,
    )

    expect result == refusal(2, "my.rules:{message}") and read_file("out") is none
  })
}

test "a comment ends at a lone CR, in the rules and in both catalogs" with scenarios {
  with_tool(() => {
    result = run_with_rules(
      "# the old build\rstruct T \{ a: u8 }",
      "# the new build\rstruct T \{ a: u8  x: u8 }",
      [dump("T", 0x10, 1, "01")],
      "# c\rdefault T.x = 3\r",
    )

    expect result == CommandResult {}
    expect values_in("out") == "#0: 1 of T\n  [0] \{ a: 1, x: 3 }\n"
  })
}

test "a message counts LF, CR LF and a lone CR as one line each" with scenarios {
  with_tool(() => {
    start = "# 1\r# 2\r\n# 3\n\r\r\n"
    expect run_with_rules("", "", [], "{start}drop")
      == refusal(2, "my.rules:6: expected a struct's name")

    write_file("new.catalog", "{start}  order big")
    expect run_command(convert_room) == refusal(2, "new.catalog:6:3: expected `pointer`")

    write_file("old.scene", scene_file("{start}order big", []))
    expect run_command("show old.scene")
      == refusal(2, "old.scene: line 6 of its catalog: expected `pointer`")
  })
}

test "the rules file has to exist, and can't be the output" with scenarios {
  with_tool(() => {
    expect run_command("{convert_room} --rules out") == refusal(2, "out: no such file or folder")
    write_file("out", "# No rules")
    expect run_command("{convert_room} --rules ./out")
      == refusal(2, "out: the output can't be one of the inputs")
    expect read_file("out") == "# No rules"
  })
}

test "the help names each kind of rule" with scenarios {
  with_tool(() => {
    expect run_command("convert --help").stdout.contains("renames, defaults, drops and purges")
  })
}

test "an option that's given twice is refused, even for the same file" with scenarios {
  with_tool(() => {
    (options, name) = each(
      ("--to new.catalog -o out --rules my.rules --rules more.rules", "--rules"),
      ("--rules=my.rules --to new.catalog -o out --rules my.rules", "--rules"),
      ("--to new.catalog --to room.scene -o out", "--to"),
      ("--to new.catalog -o out --to new.catalog", "--to"),
      ("--to new.catalog -o out -o other", "--out"),
      ("--to new.catalog -o out --out out", "--out"),
      ("--to new.catalog --out=other -oout", "--out"),
    )

    write_file("my.rules", "default Vertex.weight = 1\n")
    write_file("more.rules", "drop Vertex.flags\n")
    expect run_command("convert room.scene {options}")
      == refusal(2, "{name} was given twice (see --help)")
    expect read_file("out") is none and read_file("other") is none
  })
}

// Leaves a scene in `clean` that converts with no losses, and a different one in `out`.
fn with_clean_scene(steps: fn()) {
  with_tool(() => {
    _ = run_command(convert_room)
    _ = run_command("convert out --to room.scene -o clean")
    write_file("out", room)
    steps()
  })
}

const convert_clean = "convert clean --to clean -o out"

test "whatever fails, the output is the old file or the new one" with scenarios {
  with_clean_scene(() => check_all_or_nothing(convert_clean))
}

test "two commands at once act as if one ran after the other" with scenarios {
  with_clean_scene(() => check_concurrent(convert_clean, each("show out", convert_room)))
}
