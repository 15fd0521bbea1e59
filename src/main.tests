// These tests run the real main on a simulated machine.
import server/scenarios { CommandResult, run_command, write_file }
import ./dumps { dump, scene_file }

const room: [u8] = embed "../examples/room.scene"

fn with_tool(steps: fn()) {
  scenarios.run(main, autostart: false, () => {
    write_file("room.scene", room)
    steps()
  })
}

// Returns what `show` prints after the catalog.
fn values_in(file: Str) -> Text {
  shown = run_command("show {file}")
  expect shown.exit_code == 0 and shown.stderr == ""
  shown.stdout[shown.stdout.find('#') else panic("the scene has no blocks")..]
}

const room_values = `
  #0: 2 of Object
    [0] { name: "table", layer: 1, parent: null, mesh: &#1[0], animated: null }
    [1] { name: "lamp", layer: 300, parent: &#0[0], mesh: &#1[0], animated: &#2[1].position[2] }

  #1: 1 of Mesh
    [0] { vertices: &#2[0], indices: &#3[0], pivot: &#2[2], gpu_buffer: dangling(0xdead00) }

  #2: 3 of Vertex
    [0] { position: [0, 0, 0], flags: 1 }
    [1] { position: [1, 0, 0.5], flags: 0 }
    [2] { position: [0, -1, 0], flags: 0 }

  #3: 3 of u16
    [0] 0
    [1] 2
    [2] 1

  `

test "show prints the catalog and every value" with scenarios {
  with_tool(() => {
    expect run_command("show room.scene").stdout.starts_with("pointer 4\norder big\n")
    expect values_in("room.scene") == room_values
  })
}

test "show prints a block of chars as one text, with nothing that a terminal acts on"
    with scenarios {
  with_tool(() => {
    write_file("text", scene_file("pointer 8 order little", [dump("char", 8, 5, "61 1b 00 62 00")]))
    expect values_in("text") == "#0: 5 of char\n  \"a\\x1b\\x00b\"\n"
  })
}

fn refusal(exit_code: Int, message: Str) -> CommandResult {
  CommandResult { exit_code, stderr: "sceneconv: {message}\n" }
}

test "a scene that can't be read is refused" with scenarios {
  with_tool(() => {
    write_file("short", room[..20])
    expect run_command("show short") == refusal(2, "short: the scene is cut short")
    expect run_command("show missing") == refusal(2, "missing: no such file or folder")
    expect run_command("").exit_code == 2
  })
}
