import ./catalog
import ./type_names

fn parsed(type_name: Str, text: Str) -> DefaultValue {
  target = catalog.parse(`pointer 4 order big  struct A { a: u8 }`)
  var input = scan.new(text, scan.Comments { line: "#" })
  value = parse_value(edit input, target.shape_of(type_names.of_text(type_name)))
  input.expect_end()
  value
}

fn complaint(type_name: Str, text: Str) -> Text {
  _ = parsed(type_name, text) catch scan.ParseError(e) { return e.message }
  "accepted"
}

test "an integer takes all of its range, and no more" {
  (name, low, high, low_word): (Str, i128, i128, u64) = each(
    ("char", 0, 255, 0),
    ("u8", 0, 255, 0),
    ("i8", -128, 127, 0x80),
    ("u16", 0, 65535, 0),
    ("i16", -32768, 32767, 0x8000),
    ("u32", 0, 0xffff_ffff, 0),
    ("i32", -0x8000_0000, 0x7fff_ffff, 0x8000_0000),
    ("u64", 0, 0xffff_ffff_ffff_ffff, 0),
    ("i64", -0x8000_0000_0000_0000, 0x7fff_ffff_ffff_ffff, 0x8000_0000_0000_0000),
  )

  expect parsed(name, "{low}") == :number(low_word) and parsed(name, "{high}") == :number(u64(high))
  expect parsed(name, "-0") == :number(0) and parsed(name, "0".repeat(50) + "10") == :number(10)
  outside = each("{low - 1}", "{high + 1}", "9".repeat(50))
  expect complaint(name, outside) == "{outside} doesn't fit in {name}"
  expect complaint(name, "1.0") == "{name} takes no decimal point"
}

test "a float takes the nearest that it can hold" {
  expect parsed("f32", "-3") == :number(0xc040_0000)
  expect parsed("f64", "0.1") == :number(0x3fb9_9999_9999_999a)
  expect parsed("f32", "0.{"0".repeat(60)}1") == :number(0)

  // This is just above a tie. By way of an f64, it would go down to 1.
  expect parsed("f32", "1.00000005960464477539062500001") == :number(0x3f80_0001)
}

test "a float that would be infinite is refused" {
  expect parsed("f32", "340282356779733661637539395458142568447") == :number(0x7f7f_ffff)
  (name, decimal) =
    each(("f32", Text("-340282356779733661637539395458142568448")), ("f64", "9".repeat(309)))

  expect complaint(name, decimal) == "{decimal} doesn't fit in {name}"
}

test "a number is a plain decimal" {
  text = each("", "-", "--1", "- 1", "+1", ".5", "5.", "1.2.3", "1-", "inf", "[1]", `"a"`)
  expect complaint(each("f32", "char"), text) == "expected a decimal number"
  expect parsed("f32", each("1e3", "0x10", "1_000")) fails scan.ParseError { .. }
}

test "a text has no escapes or comments, and needs room for its zero" {
  expect parsed("[6]char", ` " é#\" # "`) == :text(` é#\`)
  expect parsed("[1]char", `""`) == :text("")
  expect complaint("[2]char", `"é"`) == "the text and a zero after it don't fit in [2]char"
  expect complaint("[2]char", `"a`) == "the text has no closing quote"
  expect complaint("[2]char", each("[97, 0]", "a")) == "expected a text in double quotes"
}

test "a list has a value for each item" {
  expect parsed("[2][1]i8", "[[1] ,[ -1 ]]") == :list([:list([:number(1)]), :list([:number(255)])])
  expect parsed("[2][3]char", `["],", ""]`) == :list([:text("],"), :text("")])
  expect complaint("[2]u8", each("1", `"a"`, "[1]", "[1, 2, 3]", "[1 2]", "[1, 2"))
    == "expected a list of 2 values"
  expect complaint("[2]u8", each("[]", "[1, 2,]", "[[1], 2]")) == "expected a decimal number"
}

test "pointers and structs take no value" {
  expect complaint(each("*u8", "A", "[1]*void", "[1]A"), "[0]")
    == "pointers and structs take no value"
}
