// These tests run the real main on a simulated machine. They cover the command line and the files
// that it names. Those in commands/ cover what each command does, and share the helpers below.
import server/scenarios {
  CommandResult, check_all_or_nothing, check_concurrent, read_file, read_file_bytes, run_command,
  write_file,
}
import ./dumps { Dump, dump, new_build, old_scene, scene_file }

pub const room: [u8] = embed "../examples/room.scene"
pub const new_catalog: Str = embed "../examples/new.catalog"
pub const convert_room = "convert room.scene --to new.catalog -o out"
const convert_clean = "convert clean --to clean -o out"

pub const mark = "\u{feff}"

// Runs `steps` on a machine that has the sample scene and its new catalog.
pub fn with_tool(steps: fn()) {
  scenarios.run(main, autostart: false, () => {
    write_file("room.scene", room)
    write_file("new.catalog", new_catalog)
    steps()
  })
}

// Leaves a scene in `clean` that converts with no losses, and a different one in `out`.
fn with_clean_scene(steps: fn()) {
  with_tool(() => {
    _ = run_command(convert_room)
    _ = run_command("convert out --to room.scene -o clean")
    write_file("out", room)
    steps()
  })
}

// Converts from the old build to the new one, into `out`.
pub fn run_conversion(
  structs: Str,
  new_structs: Str,
  blocks: [Dump],
  options: Str = "",
) -> CommandResult {
  write_file("old.scene", old_scene(structs, blocks))
  write_file("new.catalog", new_build(new_structs))
  run_command("convert old.scene --to new.catalog -o out{options}")
}

pub fn run_with_rules(structs: Str, new_structs: Str, blocks: [Dump], lines: Str) -> CommandResult {
  write_file("my.rules", lines)
  run_conversion(structs, new_structs, blocks, " --rules my.rules")
}

// Returns what `show` prints after the catalog.
pub fn values_in(file: Str) -> Text {
  shown = run_command("show {file}")
  expect shown.exit_code == 0 and shown.stderr == ""
  shown.stdout[shown.stdout.find('#') else panic("the scene has no blocks")..]
}

pub fn refusal(exit_code: Int, message: Str) -> CommandResult {
  CommandResult { exit_code, stderr: "sceneconv: {message}\n" }
}

pub fn reported(line: Str) -> CommandResult { CommandResult { exit_code: 1, stderr: "{line}\n" } }

test "the help names each kind of rule" with scenarios {
  with_tool(() => {
    expect run_command("convert --help").stdout.contains("renames, defaults, drops and purges")
  })
}

test "an option that's given twice is refused, even for the same file" with scenarios {
  with_tool(() => {
    (options, name) = each(
      ("--to new.catalog -o out --rules my.rules --rules more.rules", "--rules"),
      ("--rules=my.rules --to new.catalog -o out --rules my.rules", "--rules"),
      ("--to new.catalog --to room.scene -o out", "--to"),
      ("--to new.catalog -o out --to new.catalog", "--to"),
      ("--to new.catalog -o out -o other", "--out"),
      ("--to new.catalog -o out --out out", "--out"),
      ("--to new.catalog --out=other -oout", "--out"),
    )

    write_file("my.rules", "default Vertex.weight = 1\n")
    write_file("more.rules", "drop Vertex.flags\n")
    expect run_command("convert room.scene {options}")
      == refusal(2, "{name} was given twice (see --help)")
    expect read_file("out") is none and read_file("other") is none
  })
}

test "a scene that can't be read is refused" with scenarios {
  with_tool(() => {
    write_file("short", room[..20])
    expect run_command("show short") == refusal(2, "short: the scene is cut short")
    expect run_command("show missing") == refusal(2, "missing: no such file or folder")
    expect run_command("").exit_code == 2
  })
}

test "a scene whose blocks overlap is refused" with scenarios {
  with_tool(() => {
    blocks: List<Dump> = [dump("u16", 0x10, 2, "0001 0002"), dump("u8", 0x13, 1, "03")]
    write_file("old.scene", old_scene("", blocks))
    expect run_command("show old.scene") == refusal(2, "old.scene: blocks #0 and #1 overlap")
  })
}

test "a bad target is refused" with scenarios {
  with_tool(() => {
    write_file("new.catalog", "pointer 8 order big\nstruct A \{ a: B }")
    expect run_command(convert_room) == refusal(2, "new.catalog:2:12: B hasn't been defined")
    write_file("new.catalog", [0xff])
    expect run_command(convert_room)
      == refusal(2, "new.catalog: it's neither a catalog nor a scene file")
  })
}

test "an input is never overwritten" with scenarios {
  with_tool(() => {
    out = each("room.scene", "./room.scene", "new.catalog")
    expect run_command("convert room.scene --to new.catalog -o {out}")
      == refusal(2, "{out}: the output can't be one of the inputs")
    expect read_file_bytes("room.scene") == room and read_file("new.catalog") == new_catalog
  })
}

test "the rules file has to exist, and can't be the output" with scenarios {
  with_tool(() => {
    expect run_command("{convert_room} --rules out") == refusal(2, "out: no such file or folder")
    write_file("out", "# No rules")
    expect run_command("{convert_room} --rules ./out")
      == refusal(2, "out: the output can't be one of the inputs")
    expect read_file("out") == "# No rules"
  })
}

test "a byte-order mark before a target's catalog changes nothing" with scenarios {
  with_tool(() => {
    catalog_text = each("pointer 8 order little\nstruct T \{ n: u32 }\n", "pointer 2", new_catalog)
    write_file("old.scene", old_scene(`struct T { n: u16 }`, [dump("T", 0x10, 1, "0005")]))

    write_file("new.catalog", catalog_text)
    plain = run_command("convert old.scene --to new.catalog -o plain")
    write_file("new.catalog", "{mark}{catalog_text}")
    expect run_command("convert old.scene --to new.catalog -o marked") == plain
    expect read_file_bytes("marked") == read_file_bytes("plain")
  })
}

test "a byte-order mark anywhere else is refused" with scenarios {
  with_tool(() => {
    (start, place) = each((mark, "1:1"), (" ", "1:2"))
    write_file("new.catalog", "{start}{mark}pointer 8 order little")
    expect run_command(convert_room) == refusal(2, "new.catalog:{place}: expected `pointer`")

    write_file("new.catalog", scene_file("{mark}pointer 8 order little", []))
    expect run_command(convert_room)
      == refusal(2, "new.catalog: line 1 of its catalog: expected `pointer`")
  })
}

test "a comment ends at a lone CR, in the rules and in both catalogs" with scenarios {
  with_tool(() => {
    result = run_with_rules(
      "# the old build\rstruct T \{ a: u8 }",
      "# the new build\rstruct T \{ a: u8  x: u8 }",
      [dump("T", 0x10, 1, "01")],
      "# c\rdefault T.x = 3\r",
    )

    expect result == CommandResult {}
    expect values_in("out") == "#0: 1 of T\n  [0] \{ a: 1, x: 3 }\n"
  })
}

test "one rules file can mix its line endings" with scenarios {
  with_tool(() => {
    result = run_with_rules(
      `struct T { a: u8 }`,
      `struct T { a: u8  w: u8  x: u8  y: u8  z: u8 }`,
      [dump("T", 0x10, 1, "01")],
      "# c\rdefault T.w = 2\rdefault T.x = 3 # why\r\ndefault T.y = 4\ndefault T.z = 5\r",
    )

    expect result == CommandResult {}
    expect values_in("out") == "#0: 1 of T\n  [0] \{ a: 1, w: 2, x: 3, y: 4, z: 5 }\n"
  })
}

test "a message counts LF, CR LF and a lone CR as one line each" with scenarios {
  with_tool(() => {
    start = "# 1\r# 2\r\n# 3\n\r\r\n"
    expect run_with_rules("", "", [], "{start}drop")
      == refusal(2, "my.rules:6: expected a struct's name")

    write_file("new.catalog", "{start}  order big")
    expect run_command(convert_room) == refusal(2, "new.catalog:6:3: expected `pointer`")

    write_file("old.scene", scene_file("{start}order big", []))
    expect run_command("show old.scene")
      == refusal(2, "old.scene: line 6 of its catalog: expected `pointer`")
  })
}

test "whatever fails, the output is the old file or the new one" with scenarios {
  with_clean_scene(() => check_all_or_nothing(convert_clean))
}

test "two commands at once act as if one ran after the other" with scenarios {
  with_clean_scene(() => check_concurrent(convert_clean, each("show out", convert_room)))
}
