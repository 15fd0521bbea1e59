// A catalog describes one build: its machine, and the layout of each of its structs. README.md
// has the syntax.
import scan
import ./line_endings
import ./machine { Alignment, Machine, Order, PointerWidth }
import ./shapes { LayoutError, Record, Shape }
import ./type_names { TypeName, parse_identifier, parse_number, parse_word }

pub type Catalog { pub readonly machine: Machine, structs: Map<Text, Frozen<Shape>> }
  claim every name, shape in @structs { shape.name is :record(own) and own == name }

// A type that a pointer may name, but that no value can have in this build.
pub data NoLayout { reason: Text }

pub fn Catalog.shape_of(self, name: TypeName) -> Frozen<Shape> {
  claim if succeeds { result.name == name }

  // Every build has the numbers and the pointers, and each struct that its catalog defines.
  claim if name is :number(_) | :pointer(_) { succeeds }
  claim if name is :record(tag) { succeeds == @structs.has(tag) }

  // It has an array of any of its types too, unless that would be too large or too deep.
  claim if name is :array(length, item) and @shape_of(item) returns inner {
    succeeds == (length * inner.size < 1 << 32 and inner.depth < 256)
  }

  claim if name is :pointer(_) and succeeds { result.size == @machine.pointer.bytes }

  match name {
    :void => fail NoLayout { reason: "void can only be pointed to" }
    :number(number) => Frozen.of(shapes.of_number(number, @machine))
    :pointer(pointee) => Frozen.of(shapes.of_pointer(pointee, @machine))
    :record(tag) => @structs.get(tag) else fail NoLayout { reason: "{tag} hasn't been defined" }
    :array(length, item) => {
      item_shape = @shape_of(item)
      Frozen.of(shapes.of_array(length, item_shape)) catch e { fail NoLayout { reason: e.message } }
    }
  }
}

pub fn Catalog.struct_names(self) -> List<Text> { @structs.keys() }

pub fn Catalog.record_named(self, name: Str) -> read Record? {
  from self

  claim if result is some(record) { record.name == name }

  :record(record) = (try @structs.get(name)).parts else panic("`structs` holds only records")
  record
}

// Returns the catalog with every offset and size stated, so that it can be read with no knowledge
// of any compiler's padding.
pub fn Catalog.spelling(self) -> Text {
  var text = "pointer {@machine.pointer.bytes}\norder {@machine.order.name}\n"
  text.add("align {@machine.max_alignment}\n")
  for name, shape in @structs {
    :record(record) = shape.parts else panic("`structs` holds only records")
    text.add("\nstruct {name} size {shape.size} \{\n")
    for field in record.fields {
      text.add("  {field.name}: {field.shape.name.spelling()} @ {field.offset}\n")
    }

    text.add("}\n")
  }

  text
}

pub fn parse(text: Str) -> Catalog {
  lines = line_endings.to_lf(text).into_text() else panic("only ASCII was replaced")
  var input = scan.new(lines, scan.Comments { line: "#" })
  var catalog = Catalog { machine: parse_machine(edit input), structs: Map() }
  while input.skip_to_token() is not none { catalog.parse_struct(edit input) }
  catalog
}

fn parse_machine(edit input: scan.Scanner) -> Machine {
  expect_keyword(edit input, "pointer")
  pointer: PointerWidth = match parse_word(edit input) {
    "4" => :four
    "8" => :eight
    else => fail input.error("expected a pointer size of 4 or 8")
  }

  expect_keyword(edit input, "order")
  order = Order.from_name(parse_word(edit input)) else fail input.error("expected little or big")
  if not type_names.eat_keyword(edit input, "align") { return Machine { pointer, order } }

  max_alignment = Alignment.of(parse_number(edit input, low: 0))
    else fail input.error("expected an alignment of 1, 2, 4 or 8")
  Machine { pointer, order, max_alignment }
}

fn Catalog.parse_struct(edit self, edit input: scan.Scanner) {
  start = input.offset()
  expect_keyword(edit input, "struct")
  name = parse_identifier(edit input, "a struct's name")
  if @structs.has(name) or type_names.of_identifier(name) is not :record(_) {
    fail input.error_at(start, "there's already a type named {name}")
  }

  has_size = type_names.eat_keyword(edit input, "size")
  size = if has_size { some(parse_number(edit input, low: 1)) } else { none }
  input.expect_token("\{")
  var record = Record(name)
  while not input.eat_token("}") { @parse_field(edit input, edit record) }

  shape = shapes.of_record(record, size) catch e { fail input.error_at(start, e.message) }
  @structs[name] = Frozen.of(shape)
}

fn Catalog.parse_field(self, edit input: scan.Scanner, edit record: Record) {
  name = parse_identifier(edit input, "a field's name or }")
  start = input.offset() - name.size
  input.expect_token(":")
  type_name = type_names.parse(edit input)
  offset = if input.eat_token("@") { some(parse_number(edit input, low: 0)) } else { none }

  shape = @shape_of(type_name) catch e { fail input.error_at(start, e.reason) }
  record.add(name, shape, offset) catch e { fail input.error_at(start, e.message) }
}

fn expect_keyword(edit input: scan.Scanner, keyword: Str) {
  if not type_names.eat_keyword(edit input, keyword) { fail input.error("expected `{keyword}`") }
}
