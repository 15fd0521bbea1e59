import ./machine { PointerWidth }

fn machine_with(pointer: PointerWidth, max_alignment: Alignment) -> Machine {
  Machine { pointer, order: :little, max_alignment }
}

const wide = machine_with(:eight, 8)

fn number(kind: Number) -> Frozen<Shape> { Frozen.of(of_number(kind, wide)) }

// Returns the offsets and then the size of `struct { char a; double b; void *c; short d[3]; }`.
fn mixed_layout(machine: Machine) -> List<Int> {
  var record = Record("Mixed")
  record.add("a", Frozen.of(of_number(:char, machine)), none)
  record.add("b", Frozen.of(of_number(:f64, machine)), none)
  record.add("c", Frozen.of(of_pointer(:void, machine)), none)
  record.add("d", Frozen.of(of_array(3, Frozen.of(of_number(:i16, machine)))), none)
  record.fields.map(field => Int(field.offset)) + [Int(of_record(record, none).size)]
}

test "structs are padded as in C" {
  expect mixed_layout(wide) == [0, 8, 16, 24, 32]
  expect mixed_layout(machine_with(:four, 8)) == [0, 8, 16, 20, 32]
  expect mixed_layout(machine_with(:four, 4)) == [0, 4, 12, 16, 24]
  expect mixed_layout(machine_with(:four, 1)) == [0, 1, 9, 13, 19]
}

test "stated offsets and sizes are kept, if they leave room" {
  var record = Record("Packed")
  expect of_record(record, none) fails :no_fields
  record.add("a", number(:u32), 3)
  expect record.field_named("a")?.offset == 3 and record.field_named("b") is none
  expect record.add("a", number(:u8), none) fails :repeated_field
  expect record.add("b", number(:u8), 6) fails :overlapping_field
  expect record.add("b", number(:u8), 0xffff_ffff) fails :too_large
  expect of_record(record, 7).size == 7
  expect of_record(record, 6) fails :size_too_small
}

test "a type can't be too large or too deep" {
  expect of_array(0xffff_ffff, number(:u16)) fails :too_large
  var shape = number(:u8)
  for _ in 1..max_nesting { shape = Frozen.of(of_array(1, shape)) }
  expect of_array(1, shape) fails :too_deep

  var record = Record("Deep")
  record.add("a", shape, none)
  expect of_record(record, none) fails :too_deep
}
