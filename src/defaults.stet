// The values that rules give to the target's fields, for when the scene has none.
import scan
import ./numbers { Number }
import ./shapes { Shape }

// A number is kept as the word that its field's type holds it in.
pub type Value = number(u64) | text(Text) | list(List<Value>)

// Each default, by the target's names for its struct and its field.
pub data Defaults { values: Map<Text, Map<Text, Value>> = Map() }

pub fn Defaults.of(self, owner: Str, name: Str) -> read Value? {
  from self

  (try @values.get(owner)).get(name)
}

// Reads a value that a `shape` can hold.
pub fn parse_value(edit input: scan.Scanner, shape: Shape) -> Value {
  match shape.parts {
    :number(number) => :number(parse_number(edit input, number))
    :array(length, item) if item.parts is :number(:char) => :text(parse_text(edit input, length))
    :array(length, item) => :list(parse_list(edit input, length, item))
    :pointer(_) | :record(_) => fail input.error("pointers and structs take no value")
  }
}

const decimal_characters = ascii_set("-.0123456789")

fn parse_number(edit input: scan.Scanner, number: Number) -> u64 {
  decimal = input.eat_word(decimal_characters)
  (whole, fraction) = decimal.trim_prefix("-").cut('.')
  if not is_digits(whole) or (fraction is some(digits) and not is_digits(digits)) {
    fail input.error("expected a decimal number")
  }

  if fraction is not none and number.encoding != :float {
    fail input.error("{number.name} takes no decimal point")
  }

  number.of_decimal(decimal) else fail input.error("{decimal} doesn't fit in {number.name}")
}

fn is_digits(text: Str) -> Bool {
  not text.is_empty() and text.bytes.all(byte => byte.is_digit())
}

fn parse_text(edit input: scan.Scanner, length: Size) -> Text {
  if not input.eat_token("\"") { fail input.error("expected a text in double quotes") }
  text = input.eat_until('"')
  if not input.eat("\"") { fail input.error("the text has no closing quote") }
  if text.size >= length {
    fail input.error("the text and a zero after it don't fit in [{length}]char")
  }

  text
}

fn parse_list(edit input: scan.Scanner, length: Size, item: Shape) -> List<Value> {
  if input.eat_token("[") {
    var items: List<Value> = [parse_value(edit input, item)]
    while input.eat_token(",") { items.push(parse_value(edit input, item)) }
    if input.eat_token("]") and items.size == length { return items }
  }

  fail input.error("expected a list of {length.with_noun("value", "values")}")
}
