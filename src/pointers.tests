import ./catalog
import ./dumps { dump, new_build, old_scene, scene_file }
import ./placement { OutOfAddresses }
import ./scene
import ./type_names { of_text }

// Translates a pointer into two Points at 0x200, which the target has at 0x1000.
fn translated(new_fields: Str, address: u64, pointee: Str, new_pointee: Str) -> u64 {
  file = old_scene(`struct Point { x: u16  y: [3]u8 }`, [
    dump("Point", 0x200, 2, "0000 000000 00  0000 000000 00"),
  ])

  saved = scene.decode(file)
  target = catalog.parse(new_build(new_fields))
  (name, new_name) = (of_text(pointee), of_text(new_pointee))
  pointer = Pointer { address, pointee: name, new_pointee: new_name }
  translate(saved, Placement(saved, target), pointer).address
}

const reordered = `struct Point { y: [2]u8  x: u64 }`

test "a pointer follows its element" {
  expect translated(reordered, 0, "Point", "Point") == 0
  expect translated(reordered, 0x206, "Point", "Point") == 0x1010
  expect translated(reordered, 0x206, "u16", "u64") == 0x1018
  expect translated(reordered, 0x209, "u8", "u8") == 0x1011
  expect translated(reordered, 0x208, "[3]u8", "[2]u8") == 0x1010
}

test "a pointer can be untyped, or cast" {
  expect translated(reordered, 0x206, "void", "void") == 0x1010
  expect translated(reordered, 0x206, "u16", "void") == 0x1018
  expect translated(reordered, 0x206, "Link", "Link") == 0x1010
  expect translated(`struct Point { y: u8  x: u16 }`, 0x206, "void", "u16") == 0x1006
}

test "a pointer that can't follow its element says why" {
  expect translated(reordered, 0x212, "Point", "Point") fails :nothing_saved
  expect translated(reordered, 0x201, "u8", "u8") fails :no_element
  expect translated(reordered, 0x205, "u16", "u16") fails :no_element
  expect translated(reordered, 0x204, "u8", "u8") fails :element_dropped
  expect translated(reordered, 0x200, "u16", "u16") fails :wrong_type
  expect translated(reordered, 0x200, "Point", "Other") fails :wrong_type

  without_x = each("", `struct Point { y: [3]u8 }`, `struct Point { x: *u8 }`)
  expect translated(without_x, 0x200, "u16", "void") fails :element_dropped
}

test "an end pointer becomes null, whatever follows its array or block" {
  new_pointee = each("u8", "Point", "void")
  expect translated(reordered, each(0x205, 0x20b), "u8", new_pointee) fails :past_end
  expect translated(reordered, 0x20c, "Point", new_pointee) fails :past_end
}

test "a *void, or a pointer to another type than the items, is never an end pointer" {
  pointee = each("void", "i8", "[3]u8")
  expect translated(reordered, 0x205, pointee, "u8") fails :no_element
  expect translated(reordered, 0x20c, pointee, "Point") fails :nothing_saved
}

test "a scene can outgrow the target's addresses" {
  file = scene_file(`pointer 8 order big  struct Tile { a: u8 }`, [dump("Tile", 8, 2, "00 00")])
  saved = scene.decode(file)
  target = catalog.parse(`pointer 4 order big  struct Tile size 2147483648 { a: u8 }`)
  expect Placement(saved, target) fails OutOfAddresses {}
}
