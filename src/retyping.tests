import random
import ./builds { pick }
import ./catalog
import ./conversion
import ./dumps { Dump, dump, new_build, old_build, old_scene }
import ./scene

// Returns the new types of some loose blocks, given a struct whose one field points to 0x20.
fn types_after(field: Str, new_field: Str, loose: [Dump]) -> List<Text> {
  blocks = loose + [dump("A", 8, 1, "00000020")]
  file = old_scene("struct A \{ {field} }", blocks)
  target = catalog.parse(new_build("struct A \{ {new_field} }"))
  element_types(scene.decode(file), target)[..loose.size].map(name => name.spelling())
}

test "a loose block follows a pointer that names its type" {
  bytes: List<Dump> = [dump("u8", 0x20, 1, "00"), dump("u8", 0x30, 1, "00")]
  expect types_after("p: *u8", "p: *f32", bytes) == ["f32", "u8"]
  expect types_after("p: [1]*u8", "p: [2]*f32", bytes) == ["f32", "u8"]
}

test "a pointer that's dropped, untyped, cast or of another kind changes nothing" {
  (field, new_field) = each(
    ("p: *u8", "q: *u16"),
    ("p: *u8", "p: *void"),
    ("p: *void", "p: *u16"),
    ("p: *i8", "p: *u16"),
    ("p: *u8", "p: *A"),
  )

  expect types_after(field, new_field, [dump("u8", 0x20, 1, "00")]) == ["u8"]
}

test "a pointer into a row changes the type of every row's items" {
  rows: List<Dump> = [dump("[2]u8", 0x1d, 2, "0000 0000")]
  expect types_after("p: *u8", "p: *u16", rows) == ["[2]u16"]
}

test "a later pointer to a row only decides its length if it agrees about the items" {
  blocks: List<Dump> = [dump("[2]u8", 0x20, 1, "0000"), dump("A", 8, 1, "00000020 00000020")]
  file = old_scene(`struct A { p: *u8  rows: *[2]u8 }`, blocks)
  (rows, expected) = each(("*[3]u16", "[3]u16"), ("*[3]u8", "[2]u16"), ("*[3][1]u16", "[2]u16"))
  target = catalog.parse(old_build("struct A \{ p: *u16  rows: {rows} }"))
  expect element_types(scene.decode(file), target)[0].spelling() == expected
}

test "a change passes through a block of pointers, whatever the order of the blocks" {
  loose: List<Dump> = [dump("u8", 0x30, 1, "00"), dump("*u8", 0x20, 2, "00000000 00000030")]
  expect types_after("p: **u8", "p: **u16", loose) == ["u16", "*u16"]
}

test "a block isn't given a type that's too deep to read back" {
  rows: List<Dump> = [dump("[1][1]*u8", 0x20, 1, "00000000")]
  deep = "*".repeat(254)
  expect types_after("p: **u8", "p: *{deep}u8", rows) == ["[1][1]*u8"]
}

// Returns an innermost type, and then each of the arrays around it, from the inside out.
fn random_levels(edit rng: random.Rng, innermost: Str, depth: Int) -> List<Text> {
  var levels: List<Text> = [innermost]
  for i in 0..depth { levels.push("[{1 + rng.below(3)}]{levels[i]}") }
  levels
}

test "if one type suits every pointer to a loose block, none becomes null" (seed: u64) {
  var rng = random.new(seed)
  depth = rng.below(4)
  levels = random_levels(edit rng, "u8", depth)
  new_levels = random_levels(edit rng, pick(edit rng, ["u8", "i16", "f64"]), depth)
  shape = catalog.parse(old_build("")).shape_of(type_names.of_text(levels[depth]))

  // Each field points to the block's start as any one of its levels, maybe by way of another block.
  var blocks: List<Dump> = [dump(levels[depth], 0x100, 1, "00".repeat(shape.size))]
  var fields = "", new_fields = "", memory = ""
  for i in 0..1 + rng.below(4) {
    level = rng.below(depth + 1)
    is_direct = rng.below(2) == 0
    (stars, address) = if is_direct { ("*", 0x100) } else { ("**", 0x40 + 4 * i) }
    if not is_direct {
      blocks.push(dump("*{levels[level]}", u64(address), 1, "00000100"))
    }

    fields.add(" f{i}: {stars}{levels[level]}")
    new_fields.add(" f{i}: {stars}{new_levels[level]}")
    memory.add(address.hex(8))
  }

  blocks.push(dump("A", 8, 1, memory))
  file = old_scene("struct A \{{fields} }", blocks)
  target = catalog.parse(new_build("struct A \{{new_fields} }"))
  result = conversion.convert(scene.decode(file), target)
  expect result.losses.filter(line => line.contains("now null")) == []
}
