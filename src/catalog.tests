const handwritten = `
  # An old 32-bit build.
  pointer 4  order big  align 4
  struct Vertex { flag: u8  position: [3]f64 }
  struct Mesh size 48 {
    size: *Mesh  # Keywords can name fields.
    cache: *Opaque @ 8
    first: Vertex
  }
  `

const spelled_out = `
  pointer 4
  order big
  align 4

  struct Vertex size 28 {
    flag: u8 @ 0
    position: [3]f64 @ 4
  }

  struct Mesh size 48 {
    size: *Mesh @ 0
    cache: *Opaque @ 8
    first: Vertex @ 12
  }

  `

test "a catalog is spelled with every offset, and reads back" {
  expect parse(handwritten).spelling() == spelled_out
  expect parse(spelled_out).spelling() == spelled_out
}

fn complaint(text: Str) -> Text {
  _ = parse(text) catch e { return "{e.line}: {e.message}" }
  "accepted"
}

test "a mistake in the machine is refused" {
  expect complaint("") == "1: expected `pointer`"
  expect complaint("pointer 2") == "1: expected a pointer size of 4 or 8"
  expect complaint("pointer 4\norder middle") == "2: expected little or big"
  expect complaint("pointer 4 order big align 3") == "1: expected an alignment of 1, 2, 4 or 8"
}

fn struct_complaint(structs: Str) -> Text { complaint("pointer 8 order little\n{structs}") }

test "a mistake in a struct is refused, with its line" {
  expect struct_complaint("struct A \{\n a: A }") == "3: A hasn't been defined"
  expect struct_complaint(`struct A { a: [2]void }`) == "2: void can only be pointed to"
  expect struct_complaint(`struct u8 { a: u8 }`) == "2: there's already a type named u8"
  expect struct_complaint(`struct A { a: u8 } struct A { a: u8 }`)
    == "2: there's already a type named A"
  expect struct_complaint(`struct A { a: u8`) == "2: expected a field's name or }"
  expect struct_complaint(`struct A {}`) == "2: a struct needs at least one field"
  expect struct_complaint(`struct A { a: u16  b: u8 @ 1 }`)
    == "2: this field starts before the end of the one above it"
  expect struct_complaint(`struct A { a: [65536][65536]u8 }`)
    == "2: a type has to be smaller than 4 GiB"
}
