// What `rename` and `drop` rules do.
import server/scenarios { CommandResult }
import /src/dumps { dump }
import /src/main { mark, refusal, reported, run_with_rules, values_in, with_tool }

test "a renamed struct or field keeps its values, and the pointers to it" with scenarios {
  with_tool(() => {
    result = run_with_rules(
      `struct Lamp { on: u8  energy: u8 }  struct Ob { own: [1]Lamp  at: *u8  lamps: **Lamp }`,
      `struct Light { power: u8  on: u8 }  struct Ob { lamps: **Light  at: *u8  held: [1]Light }`,
      [
        dump("Ob", 0x10, 1, "0107 0000 00000011 00000040"),
        dump("*Lamp", 0x40, 2, "00000050 00000010"),
        dump("[1]Lamp", 0x50, 1, "0009"),
      ],
      "{mark}rename Ob.own to held\nrename Light.energy to power\nrename Lamp to Light\n",
    )

    expect result == CommandResult {}
    expect values_in("out") == `
      #0: 1 of Ob
        [0] { lamps: &#1[0], at: &#0[0].held[0].power, held: [{ power: 7, on: 1 }] }

      #1: 2 of *Light
        [0] &#2[0][0]
        [1] &#0[0].held[0]

      #2: 1 of [1]Light
        [0] [{ power: 9, on: 0 }]

      `
  })
}

test "the report and a number that's too large keep their saved names" with scenarios {
  with_tool(() => {
    (structs, lines) = (`struct Ob { lay: u16  gone: u8 }`, "rename Ob to O\nrename O.lay to level")
    expect run_with_rules(
      structs,
      `struct O { level: u8 }`,
      [dump("Ob", 16, 1, "0100 0000")],
      lines,
    ) == refusal(3, "old.scene: #0[0].lay is 256, which doesn't fit in the target's u8")
    expect run_with_rules(
      structs,
      `struct O { level: u8 }`,
      [dump("Ob", 16, 1, "0001 0000")],
      lines,
    ) == reported("Ob.gone: dropped, as the target has no such field (#0[0].gone)")
  })
}

test "a pointer that was cast is still a guess if a rename gives it its element's type"
    with scenarios {
  with_tool(() => {
    (defined, named) = each(("Lamp", "Light"), ("Light", "Lamp"))
    result = run_with_rules(
      "struct {defined} \{ p: *{named} }",
      `struct Light { p: *Light }`,
      [dump(defined, 8, 1, "00000008")],
      "rename Lamp to Light",
    )

    expect result == reported("{defined}.p: kept, but what it points to is a guess (#0[0].p)")
  })
}

test "what a rule drops isn't reported, even if the target has a place for it" with scenarios {
  with_tool(() => {
    result = run_with_rules(
      `struct Undo { n: u16 }  struct Ob { last: Undo  big: u16  gpu: *void }`,
      `struct Undo { n: u8 }  struct Ob { last: Undo  big: u8  gpu: *void }`,
      [
        dump("Undo", 0x20, 1, "0100"),
        dump("Ob", 0x10, 1, "0007 0100 00dead00"),
        dump("[2]Undo", 0x30, 1, "0100 0100"),
      ],
      "drop Undo\ndrop Ob.big\ndrop Ob.gpu",
    )

    expect result == CommandResult {}
    expect values_in("out") == "#0: 1 of Ob\n  [0] \{ last: \{ n: 7 }, big: 0, gpu: null }\n"
  })
}

test "a drop hides no other loss" with scenarios {
  with_tool(() => {
    result = run_with_rules(
      `struct U { n: u8 }  struct Ob { id: u8  held: U  any: *void  step: *U  at: *u8 }`,
      `struct Ob { id: u8  any: *void  step: *U  at: *u8 }`,
      [dump("U", 0x30, 1, "01"), dump("Ob", 0x10, 1, "01 02 0000 00000010 00000030 00000010")],
      "drop U\ndrop Ob.id",
    )

    expect result.exit_code == 1
    expect result.stderr.lines() == [
      "Ob.held: dropped, as the target has no such field (#1[0].held)",
      "Ob.any: kept, but what it points to is a guess (#1[0].any)",
      "#1[0].step: now null, as 0x30 points to an element that the target doesn't have",
      "#1[0].at: now null, as 0x10 points to an element that the target doesn't have",
    ]
  })
}

test "a pointer that a rule drops doesn't decide a loose block's type" with scenarios {
  with_tool(() => {
    result = run_with_rules(
      `struct A { p: *u8 }  struct B { q: *u8 }`,
      `struct A { p: *u16 }  struct B { r: *u32 }`,
      [dump("u8", 0x20, 1, "07"), dump("A", 8, 1, "00000020"), dump("B", 16, 1, "00000020")],
      "rename B.q to r\n{each("drop A", "drop A.p")}",
    )

    expect result == CommandResult {} and values_in("out").starts_with("#0: 1 of u32\n")
  })
}

test "one file of rules renames, gives defaults and drops, with nothing to report" with scenarios {
  with_tool(() => {
    result = run_with_rules(
      `
        struct Lamp { energy: f32 }
        struct Undo { n: u32 }
        struct Ob { loc: [3]f32  lamp: *Lamp  anim: *f32  gpu: *void }
        `,
      `
        struct Light { power: f32 }
        struct Ob { scale: [3]f32  position: [3]f32  lamp: *Light  anim: *f32  gpu: *void }
        `,
      [
        dump("Undo", 8, 1, "00000009"),
        dump("Lamp", 0x64, 1, "41000000"),
        dump("Ob", 0x10, 1, "40000000 40400000 3f000000 00000064 00000014 00007000"),
      ],
      `
        # From any older release
        rename Lamp to Light
        rename Light.energy to power
        rename Ob.loc to position
        rename Ob.pos to position  # a name that this scene lacks

        default Ob.scale = [1, 1, 1]
        drop Ob.gpu
        drop Undo
        `,
    )

    expect result == CommandResult {}
    expect values_in("out").lines() == [
      "#0: 1 of Light",
      `  [0] { power: 8 }`,
      "",
      "#1: 1 of Ob",
      `  [0] { scale: [1, 1, 1], position: [2, 3, 0.5], lamp: &#0[0], anim: &#1[0].position[1], `
        + `gpu: null }`,
    ]
  })
}
