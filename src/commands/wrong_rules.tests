// How `convert` refuses a rules file.
import server/scenarios { read_file }
import /src/dumps { dump }
import /src/main { mark, refusal, run_with_rules, with_tool }

test "a bad rule is refused with its file and line, and nothing is saved" with scenarios {
  with_tool(() => {
    (lines, message) = each(
      (
        "default Ob.layer = 255\nrename Ob.loc to position\n",
        "2: the scene's loc and position would both be named position",
      ),
      ("# Wrong, though it isn't used\n\ndefault Ob.position = 256\n", "3: 256 doesn't fit in u8"),
      ("# Wrong for any scene\n\nrename Ob.old to new", "3: the target has no field Ob.new"),
      ("purg U\n", "1: expected `rename`, `default`, `drop` or `purge`"),
      ("{mark}{mark}rename A to Ob", "1: expected `rename`, `default`, `drop` or `purge`"),
      ("\n{mark}", "2: expected `rename`, `default`, `drop` or `purge`"),
    )

    result = run_with_rules(
      `struct Ob { loc: u8  position: u8 }`,
      `struct Ob { position: u8  layer: u8 }`,
      [dump("Ob", 0x10, 1, "0102")],
      lines,
    )

    expect result == refusal(2, "my.rules:{message}") and read_file("out") is none
  })
}

test "a purge and a drop of one name are refused" with scenarios {
  with_tool(() => {
    result = run_with_rules(
      `struct Mesh { cache: *u8  n: u8 }`,
      `struct Mesh { n: u8 }`,
      [dump("Mesh", 8, 1, "00000000 01000000")],
      "purge Mesh.cache\n\ndrop Mesh.cache\n",
    )

    expect result == refusal(2, "my.rules:3: cache has already been renamed or dropped")
  })
}

test "a struct's new name can't be dropped or purged, whatever the scene holds" with scenarios {
  with_tool(() => {
    (rename, drop) = ("rename Undo to Step\n", "{each("purge", "drop")} Step\n")
    name = each("Undo", "Step", "Other")
    result = run_with_rules(
      "struct {name} \{ d: *f32 }",
      `struct Step { d: *f32 }`,
      [dump(name, 8, 1, "00000020"), dump("f32", 0x20, 2, "40000000 40400000")],
      each("{rename}{drop}", "{drop}{rename}"),
    )

    expect result == refusal(2, "my.rules:2: Step can't be both a new name and dropped or purged")
    expect read_file("out") is none
  })
}
