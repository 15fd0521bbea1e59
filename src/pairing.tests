import ./catalog
import ./rules { Drop }
import ./type_names { of_text }

const saved_text = `
  pointer 4 order big
  struct A { x: u8  y: u8  z: u8 }
  struct B { x: u8  hidden: *Opaque }
  `

const target_text = `
  pointer 4 order big
  struct A { x: u8  y: u8  z: u8  w: u8 }
  struct B { x: u8  y: u8  z: u8  w: u8 }
  struct C { x: u8  y: u8  z: u8  w: u8 }
  `

fn paired(lines: Str) -> Pairing {
  Pairing(rules.parse(lines, catalog.parse(target_text)), catalog.parse(saved_text))
}

test "renames apply all at once, so they swap and never chain" {
  swapped = paired("rename A to B\nrename B to A\nrename B.x to y\nrename B.y to x")
  expect swapped.struct_name("A") == "B" and swapped.struct_name("B") == "A"
  expect swapped.field_name("A", "x") == "y" and swapped.field_name("A", "y") == "x"
  expect swapped.field_name("A", "z") == "z" and swapped.field_name("B", "x") == "x"

  shifted = paired("rename A to B\nrename B to C\nrename B.y to z\nrename B.z to w")
  expect shifted.struct_name("A") == "B" and shifted.field_name("A", "y") == "z"
}

test "a rename of what the scene lacks, or to the same name, does nothing" {
  pairing = paired("rename Old to A\nrename A.old to x\nrename A.y to y\nrename C.x to y")
  expect pairing.struct_name("A") == "A"
  expect pairing.field_name("A", "x") == "x" and pairing.field_name("A", "y") == "y"
}

fn complaint(lines: Str) -> Text {
  _ = paired(lines) catch BadRule(e) { return "{e.line}: {e.message}" }
  "accepted"
}

test "a rename that gives one name to two structs, or to two fields of one, is refused" {
  expect complaint("\nrename A to B") == "2: the scene's A and B would both be named B"
  expect complaint("rename B to C\nrename A to C") == "2: the scene's A and B would both be named C"
  expect complaint("rename A.z to x\nrename A.y to w")
    == "1: the scene's x and z would both be named x"
  expect complaint("rename C.x to w\nrename C.y to w\nrename A to C")
    == "2: the scene's x and y would both be named w"
}

test "a dropped field leaves its name free, but a dropped struct doesn't" {
  pairing = paired("drop A.x\nrename A.y to x")
  expect pairing.field_name("A", "x") is none and pairing.field_name("A", "y") == "x"

  // `rules.parse` refuses these two together, so the drop is added afterward.
  var parsed = rules.parse("rename A to B", catalog.parse(target_text))
  parsed.structs.drops["B"] = each(Drop.all)
  expect Pairing(parsed, catalog.parse(saved_text)) fails BadRule {
    line: 1,
    message: "the scene's A and B would both be named B",
  }
}

test "a drop goes by the saved name, and takes blocks of the struct or of arrays of it" {
  pairing = paired("drop A\nrename B to C\ndrop u8")
  expect pairing.drops_blocks_of(of_text(each("A", "[2][3]A")))
  expect not pairing.drops_blocks_of(of_text(each("B", "*A", "[2]*A", "u8")))
}

test "a struct that only a pointer names clashes with none" {
  expect paired("rename Opaque to A").struct_name("Opaque") == "A"
}

test "a struct is renamed wherever a type names it" {
  pairing = paired("rename A to C")
  around = each("", "*", "[2]", "[2]*[3]")
  (name, new) = (of_text("{around}A"), of_text("{around}C"))
  expect pairing.new_type(name) == new
  expect pairing.becomes(name, new) and not pairing.becomes(name, name)
  expect pairing.converts(name, new) and pairing.converts(name, name) == around.has('*')
}

test "a value converts only to its own kind" {
  expect same_names.converts(of_text("[3]f32"), of_text("[4]i16"))
  expect same_names.converts(of_text("*Mesh"), of_text("*void"))
  (source, target) = each(("u32", "*u8"), ("f32", "[1]f32"), ("[2]Mesh", "[2]Lamp"))
  expect not same_names.converts(of_text(source), of_text(target))
}
