// What `show` prints.
import server/scenarios { run_command, write_file }
import /src/dumps { dump, old_scene, scene_file }
import /src/main { values_in, with_tool }

const room_values = `
  #0: 2 of Object
    [0] { name: "table", layer: 1, parent: null, mesh: &#1[0], animated: null }
    [1] { name: "lamp", layer: 300, parent: &#0[0], mesh: &#1[0], animated: &#2[1].position[2] }

  #1: 1 of Mesh
    [0] { vertices: &#2[0], indices: &#3[0], pivot: &#2[2], gpu_buffer: dangling(0xdead00) }

  #2: 3 of Vertex
    [0] { position: [0, 0, 0], flags: 1 }
    [1] { position: [1, 0, 0.5], flags: 0 }
    [2] { position: [0, -1, 0], flags: 0 }

  #3: 3 of u16
    [0] 0
    [1] 2
    [2] 1

  `

test "show prints the catalog and every value" with scenarios {
  with_tool(() => {
    expect run_command("show room.scene").stdout.starts_with("pointer 4\norder big\n")
    expect values_in("room.scene") == room_values
  })
}

test "show prints a block of chars as one text, with nothing that a terminal acts on"
    with scenarios {
  with_tool(() => {
    write_file("text", scene_file("pointer 8 order little", [dump("char", 8, 5, "61 1b 00 62 00")]))
    expect values_in("text") == "#0: 5 of char\n  \"a\\x1b\\x00b\"\n"
  })
}

test "show prints an end pointer as dangling, but not a pointer to what comes next" with scenarios {
  with_tool(() => {
    structs = `struct B { data: [2]u16  count: u32  end: *u16  n: *u32 }`
    write_file("old.scene", old_scene(structs, [
      dump("B", 0x10, 1, "0005 0006 00000002 00000014 00000014"),
    ]))

    expect values_in("old.scene")
      == "#0: 1 of B\n  [0] \{ data: [5, 6], count: 2, end: dangling(0x14), n: &#0[0].count }\n"
  })
}

test "show prints a float exactly, unless it has a point or an exponent" with scenarios {
  with_tool(() => {
    (type_name, bits, shown) = each(
      ("f32", "4f000000", "2147483648"),
      ("f64", "4370000000000000", "72057594037927936"),
      ("f32", "80000000", "-0"),
      ("f32", "3dcccccd", "0.1"),
      ("f32", "7f61b1e6", "3e+38"),
    )

    write_file("old.scene", old_scene("", [dump(type_name, 0x10, 1, bits)]))
    expect values_in("old.scene") == "#0: 1 of {type_name}\n  [0] {shown}\n"
  })
}
