// Where one build puts each part of a value.
import ./machine { Alignment, Machine }
import ./numbers { Number }
import ./type_names { Length, TypeName, max_nesting }

pub type Shape {
  pub readonly name: TypeName,
  pub readonly size: Length,
  pub readonly parts: Parts,
  alignment: Alignment,
  pub readonly depth: Size,
}
  // Every part of a value is inside it.
  claim match @parts {
    :number(number) => @size == number.width.bytes
    :pointer(_) => true
    :array(length, item) => @size == length * item.size
    :record(record) => every field in record.fields { field.end() <= @size }
  }

  // Its name says what it's made of.
  claim match (@parts, @name) {
    (:number(number), :number(named)) => named == number
    (:pointer(pointee), :pointer(named)) => named == pointee
    (:array(length, item), :array(count, named)) => count == length and named == item.name
    (:record(record), :record(named)) => named == record.name
    else => false
  }

pub type Parts = number(Number) | pointer(TypeName) | array(Length, Frozen<Shape>) | record(Record)

pub data Field { name: Text, offset: Size, shape: Frozen<Shape> } where offset <= 0xffff_ffff

pub fn Field.end(self) -> Size { @offset + @shape.size }

pub type Record {
  pub readonly name: Text,
  pub readonly fields: List<Field>,
  positions: Map<Text, Size>,
}
  // The fields are in order, and no two share a byte.
  claim every i in 0..@fields.size, j in 0..i { @fields[j].end() <= @fields[i].offset }

  // Each field is found by its name, so no two share one.
  claim every i, field in @fields { @positions.get(field.name) == i }
  claim every name, i in @positions { i < @fields.size and @fields[i].name == name }

pub table LayoutError | message: Str {
  too_large           | "a type has to be smaller than 4 GiB"
  too_deep            | "types can't nest more than {max_nesting} deep"
  repeated_field      | "the struct already has a field with this name"
  overlapping_field   | "this field starts before the end of the one above it"
  no_fields           | "a struct needs at least one field"
  size_too_small      | "the struct's fields don't fit in its size"
}

pub fn of_number(number: Number, machine: Machine) -> Shape {
  size = number.width.bytes
  alignment = min(size, machine.max_alignment)
  Shape { name: :number(number), size, parts: :number(number), alignment, depth: 1 }
}

pub fn of_pointer(pointee: TypeName, machine: Machine) -> Shape {
  size = machine.pointer.bytes
  alignment = min(size, machine.max_alignment)
  Shape { name: :pointer(pointee), size, parts: :pointer(pointee), alignment, depth: 1 }
}

pub fn of_array(length: Length, take item: Frozen<Shape>) -> Shape {
  size = Length.of(i128(length) * item.size) else fail LayoutError.too_large
  if item.depth >= max_nesting { fail LayoutError.too_deep }
  Shape {
    name: :array(length, item.name),
    size,
    alignment: item.alignment,
    depth: item.depth + 1,
    parts: :array(length, item),
  }
}

// Without a `stated_size`, the struct is padded at its end as a C compiler would pad it.
pub fn of_record(take record: Record, stated_size: Size?) -> Shape {
  alignment =
    record.fields.map(field => field.shape.alignment).max() else fail LayoutError.no_fields
  deepest = record.fields.map(field => field.shape.depth).max() else fail LayoutError.no_fields
  if deepest >= max_nesting { fail LayoutError.too_deep }

  size = stated_size else record.end().round_up(alignment)
  if size < record.end() { fail LayoutError.size_too_small }
  Shape {
    name: :record(record.name),
    size: Length.of(size) else fail LayoutError.too_large,
    alignment,
    depth: deepest + 1,
    parts: :record(record),
  }
}

pub fn Record.new(name: Str) -> Record { Record { name, fields: [], positions: Map() } }

// Without a `stated_offset`, the field goes where a C compiler would put it.
pub fn Record.add(edit self, name: Str, take shape: Frozen<Shape>, stated_offset: Size?) {
  if @positions.has(name) { fail LayoutError.repeated_field }
  offset = stated_offset else @end().round_up(shape.alignment)
  if offset < @end() { fail LayoutError.overlapping_field }
  if Length.of(offset + shape.size) is none { fail LayoutError.too_large }

  @positions[name] = @fields.size
  @fields.push(Field { name, offset, shape })
}

fn Record.end(self) -> Size {
  claim every field in @fields { field.end() <= result }

  if @fields.last() is some(last) { last.end() } else { 0 }
}

pub fn Record.field_named(self, name: Str) -> read Field? {
  from self

  claim if result is some(found) { found.name == name }
  claim every field in @fields {
    if field.name == name { identical(result, some(field)) }
  }

  @fields[try @positions.get(name)]
}

// Returns the field that holds the byte at `offset`, or none if that's padding.
pub fn Record.field_at(self, offset: Size) -> read Field? {
  claim if result is some(found) { @fields.has(found) and found.offset <= offset < found.end() }
  claim if result is none {
    every field in @fields { not field.offset <= offset < field.end() }
  }

  field = try @fields.get(@fields.partition_point(each => each.end() <= offset))
  if field.offset <= offset { field } else { none }
}

// In a row of items of one size, each ends before any later one starts.
pub proof fn items_are_apart(one: Int, other: Int, size: Int) {
  require size >= 0

  claim if one < other { one * size + size <= other * size }
  claim if other < one { other * size + size <= one * size }
}

pub spec fn holds_start(text: [u8], size: Int, memory: [u8]) -> Bool {
  bytes_at(memory, 0, size) == bytes_at(text, 0, size) and is_zero_from(memory, size)
}

// This is empty unless all of the bytes are there.
pub spec fn bytes_at(memory: [u8], at: Int, size: Int) -> [u8] {
  if 0 <= at <= at + size <= memory.size { memory[at..at + size] } else { [] }
}

pub spec fn item_bytes(memory: [u8], index: Int, item: Shape) -> [u8] {
  bytes_at(memory, index * item.size, item.size)
}

pub spec fn field_bytes(memory: [u8], field: Field) -> [u8] {
  bytes_at(memory, field.offset, field.shape.size)
}

pub spec fn is_zero_from(memory: [u8], start: Int) -> Bool {
  every i in max(start, 0)..memory.size { memory[i] == 0 }
}
