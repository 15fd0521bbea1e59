import ./dumps { dump, old_scene }
import ./scene
import ./type_names

fn resolved(address: u64, pointee: Str) -> Text {
  file = old_scene(`struct Point { x: u16  y: u8 }`, [
    dump("Point", 0x200, 2, "0000 00 00  0000 00 00"),
    dump("u8", 0x100, 1, "00"),
  ])

  saved = scene.decode(file)
  name = type_names.of_text(pointee)
  resolve(saved, address, :of_type(name)).spelling()
}

test "a pointer means the element of its own type, or else the outermost" {
  expect resolved(0x204, "Point") == "#0[1]"
  expect resolved(0x204, "u16") == "#0[1].x"
  expect resolved(0x204, each("void", "Other")) == "#0[1]"
  expect resolved(0x206, "void") == "#0[1].y"
  expect resolved(0x100, "u8") == "#1[0]"
}

test "a pointer outside every block, or between elements, means nothing" {
  expect resolved(each(0xff, 0x101, 0x208), "u8") fails :nothing_saved
  expect resolved(each(0x201, 0x203), "u8") fails :no_element
}
