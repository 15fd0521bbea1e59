// The values that rules give to the target's fields, for when the scene has none.
import scan
import ./machine { Order }
import ./numbers { Number }
import ./shapes { Field, Record, Shape, field_bytes, holds_start, is_zero_from, item_bytes }

// A number is kept as the word that its field's type holds it in.
pub type DefaultValue = number(u64) | text(Text) | list(List<DefaultValue>)

// Each default, by the target's names for its struct and its field.
pub data Defaults { values: Map<Text, Map<Text, DefaultValue>> = Map() }

pub fn Defaults.of(self, owner: Str, name: Str) -> read DefaultValue? {
  from self

  (try @values.get(owner)).get(name)
}

// Whether `memory` is a `shape` that has been given nothing from the scene. Each field in it, at
// any depth, holds its default, or else is zero.
pub spec fn Defaults.is_blank(self, shape: Shape, order: Order, memory: [u8]) -> Bool {
  if @values.is_empty() or not shape.name.holds_structs() { return is_zero_from(memory, 0) }
  match shape.parts {
    :array(length, item) => @are_blank(item, length, order, memory)
    :record(record) => every field in record.fields {
      @is_blank_field(field, record, order, field_bytes(memory, field))
    }
    :number(_) | :pointer(_) => false
  }
}

pub spec fn Defaults.are_blank(self, item: Shape, count: Int, order: Order, memory: [u8]) -> Bool {
  every i in 0..count { @is_blank(item, order, item_bytes(memory, i, item)) }
}

spec fn Defaults.is_blank_field(
  self,
  field: Field,
  owner: Record,
  order: Order,
  memory: [u8],
) -> Bool {
  match @of(owner.name, field.name) {
    some(value) => value.is_in(field.shape, order, memory)
    none => @is_blank(field.shape, order, memory)
  }
}

spec fn DefaultValue.is_in(self, shape: Shape, order: Order, memory: [u8]) -> Bool {
  match (self, shape.parts) {
    (:number(word), :number(_)) => order.word_in(memory) == word
    (:text(text), :array(_, _)) => holds_start(text, text.size, memory)
    (:list(values), :array(_, item)) => every i, value in values {
      value.is_in(item, order, item_bytes(memory, i, item))
    }
    else => false
  }
}

// Writes the defaults of `count` values that lie end to end, as in a block or an array.
pub fn Defaults.fill(self, item: Shape, count: Size, order: Order, edit memory: [u8]) {
  proved require memory.size == count * item.size and is_zero_from(memory, 0)

  claim @are_blank(item, count, order, memory)

  if @values.is_empty() or item.name.is_loose() { return }
  for index in 0..count {
    start = index * item.size
    @fill_one(item, order, edit memory[start..start + item.size])
  }
}

fn Defaults.fill_one(self, shape: Shape, order: Order, edit memory: [u8]) {
  proved require memory.size == shape.size and is_zero_from(memory, 0)

  claim @is_blank(shape, order, memory)

  if @values.is_empty() or shape.name.is_loose() { return }
  match shape.parts {
    :array(length, item) => @fill(item, length, order, edit memory)
    :record(record) => for done, field in record.fields {
      invariant every each in record.fields[..done] {
        @is_blank_field(each, record, order, field_bytes(memory, each))
      }

      invariant is_zero_from(memory, if done == 0 { 0 } else { record.fields[done - 1].end() })

      spec before = memory
      match @of(record.name, field.name) {
        some(value) => value.write(field.shape, order, edit memory[field.offset..field.end()])
        none => @fill_one(field.shape, order, edit memory[field.offset..field.end()])
      }

      prove every each in record.fields[..done] {
        field_bytes(memory, each) == field_bytes(before, each)
      }
    }
    :number(_) | :pointer(_) => {}
  }
}

fn DefaultValue.write(self, shape: Shape, order: Order, edit memory: [u8]) {
  proved require memory.size == shape.size and is_zero_from(memory, 0)

  claim @is_in(shape, order, memory)

  match (self, shape.parts) {
    (:number(word), :number(number)) => order.store(edit memory, 0, number.width, word)
    (:text(text), :array(_, _)) => memory[..text.size].copy_from(text)
    (:list(values), :array(_, item)) => for index, value in values {
      start = index * item.size
      value.write(item, order, edit memory[start..start + item.size])
    }
    else => panic("a default is read for its field's type")
  }
}

// Reads a value that a `shape` can hold.
pub fn parse_value(edit input: scan.Scanner, shape: Shape) -> DefaultValue {
  match shape.parts {
    :number(number) => :number(parse_number(edit input, number))
    :array(length, item) if item.parts is :number(:char) => :text(parse_text(edit input, length))
    :array(length, item) => :list(parse_list(edit input, length, item))
    :pointer(_) | :record(_) => fail input.error("pointers and structs take no value")
  }
}

const decimal_characters = ascii_set("-.0123456789")

fn parse_number(edit input: scan.Scanner, number: Number) -> u64 {
  decimal = input.eat_word(decimal_characters)
  (whole, fraction) = decimal.trim_prefix("-").cut('.')
  if not is_digits(whole) or (fraction is some(digits) and not is_digits(digits)) {
    fail input.error("expected a decimal number")
  }

  if fraction is not none and number.encoding != :float {
    fail input.error("{number.name} takes no decimal point")
  }

  number.of_decimal(decimal) else fail input.error("{decimal} doesn't fit in {number.name}")
}

fn is_digits(text: Str) -> Bool {
  not text.is_empty() and text.bytes.all(byte => byte.is_digit())
}

fn parse_text(edit input: scan.Scanner, length: Size) -> Text {
  if not input.eat_token("\"") { fail input.error("expected a text in double quotes") }
  text = input.eat_until('"')
  if not input.eat("\"") { fail input.error("the text has no closing quote") }
  if text.size >= length {
    fail input.error("the text and a zero after it don't fit in [{length}]char")
  }

  text
}

fn parse_list(edit input: scan.Scanner, length: Size, item: Shape) -> List<DefaultValue> {
  if input.eat_token("[") {
    var items: List<DefaultValue> = [parse_value(edit input, item)]
    while input.eat_token(",") { items.push(parse_value(edit input, item)) }
    if input.eat_token("]") and items.size == length { return items }
  }

  fail input.error("expected a list of {length.with_noun("value", "values")}")
}
