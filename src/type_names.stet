// A type as it's written, such as `[4]*Vertex`. The same name can be laid out differently by each
// build, so names are what two catalogs have in common.
import scan
import ./numbers { Number }

// The format's limit on how deeply types nest, which keeps a hostile file from using up the stack.
pub const max_nesting = 256

pub type Length = Int where 1 <= it <= 0xffff_ffff

pub type TypeName =
  | void
  | number(Number)
  | record(Text)
  | pointer(TypeName)
  | array(Length, TypeName)

pub fn TypeName.spelling(self) -> Text {
  match self {
    :void => "void"
    :number(number) => number.name
    :record(name) => name
    :pointer(pointee) => "*{pointee.spelling()}"
    :array(length, item) => "[{length}]{item.spelling()}"
  }
}

pub fn TypeName.depth(self) -> Int {
  match self {
    :pointer(inner) | :array(_, inner) => 1 + inner.depth()
    :void | :number(_) | :record(_) => 1
  }
}

// What's left of a type without the arrays around it, as `*u8` is of `[2][3]*u8`.
pub fn TypeName.innermost(self) -> read TypeName {
  from self

  claim if self is :array(_, item) { result == item.innermost() } else { result == self }
  claim (result is :record(_)) == @holds_structs()
  claim (result is :number(_)) == @holds_numbers()

  if self is :array(_, item) { item.innermost() } else { self }
}

pub spec fn TypeName.holds_structs(self) -> Bool {
  if self is :array(_, item) { item.holds_structs() } else { self is :record(_) }
}

pub spec fn TypeName.holds_numbers(self) -> Bool {
  if self is :array(_, item) { item.holds_numbers() } else { self is :number(_) }
}

// A loose block is one of numbers or pointers, or of arrays of them.
pub fn TypeName.is_loose(self) -> Bool {
  claim result == not @holds_structs()

  @innermost() is not :record(_)
}

const word_characters = ascii_set_where(c => c is 'a'..='z' | 'A'..='Z' | '0'..='9' | '_')

pub fn parse_word(edit input: scan.Scanner) -> Str { input.eat_word(word_characters) }

pub fn eat_keyword(edit input: scan.Scanner, keyword: Str) -> Bool {
  input.eat_keyword(keyword, word_characters)
}

// Reads an identifier, as in C. `what` is for the error, as in "a field's name".
pub fn parse_identifier(edit input: scan.Scanner, what: Str) -> Text {
  word = parse_word(edit input)
  if word.is_empty() or word[0].is_digit() {
    fail input.error_at(input.offset() - word.size, "expected {what}")
  }

  word
}

pub fn parse_number(edit input: scan.Scanner, low: Int) -> Size {
  word = parse_word(edit input)
  if word.parse_digits(10) is some(number) and low <= number <= 0xffff_ffff { return number }
  fail input.error_at(input.offset() - word.size, "expected a number from {low} to 4294967295")
}

pub fn parse(edit input: scan.Scanner, depth: Size = 1) -> TypeName {
  if depth > max_nesting {
    fail input.error("types can't nest more than {max_nesting} deep")
  }

  if input.eat_token("*") { return :pointer(parse(edit input, depth + 1)) }
  if input.eat_token("[") {
    length = parse_number(edit input, low: 1)
    input.expect_token("]")
    return :array(length, parse(edit input, depth + 1))
  }

  of_identifier(parse_identifier(edit input, "a type"))
}

pub fn of_identifier(identifier: Str) -> TypeName {
  if identifier == "void" { return :void }
  if Number.from_name(identifier) is some(number) { :number(number) } else { :record(identifier) }
}

// Reads a text that holds one type and nothing else.
pub fn of_text(text: Str) -> TypeName {
  var input = scan.new(text)
  name = parse(edit input)
  input.expect_end()
  name
}

test "a type is read from the outside in, and is spelled as it's read" {
  expect of_text(" [4] * Vertex") == :array(4, :pointer(:record("Vertex")))
  text = each("f32", "*void", "**Mesh", "*[3]f64", "[2][3]char")
  expect of_text(text).spelling() == text
}

test "the innermost type is inside every array, but not behind a pointer" {
  inner = each("u8", "Mesh", "*[2]Mesh")
  name = of_text("{each("", "[2]", "[2][3]")}{inner}")
  expect name.innermost().spelling() == inner and name.is_loose() == (inner != "Mesh")
}

test "a malformed type is refused" {
  text = each("", "*", "[0]u8", "[4294967296]u8", "[3u8", "3d", "u8 u8", "*".repeat(256) + "u8")
  expect of_text(text) fails scan.ParseError { .. }
}
