fn exact(word: u64) -> ConvertedNumber? { ConvertedNumber { word, is_exact: true } }
fn rounded(word: u64) -> ConvertedNumber? { ConvertedNumber { word, is_exact: false } }
fn single(value: F32) -> u64 { value.bits() }
fn double(value: F64) -> u64 { value.bits() }

test "an integer keeps its value, or is refused" {
  expect convert(0xff, :i8, :i32) == exact(0xffff_ffff)
  expect convert(0xffff_8000, :i32, :i16) == exact(0x8000)
  expect convert(0xffff_7fff, :i32, :i16) is none
  expect convert(255, :u32, :u8) == exact(255)
  expect convert(256, :u32, :u8) is none
  expect convert(0xff, :i8, :u64) is none
  expect convert(u64(1 << 63), :u64, :i64) is none
}

test "a float is rounded, but never made infinite" {
  expect convert(single(1.5), :f32, :f64) == exact(double(1.5))
  expect convert(double(1.5), :f64, :f32) == exact(single(1.5))
  expect convert(double(0.1), :f64, :f32) == rounded(single(0.1))
  expect convert(double(1e-60), :f64, :f32) == rounded(0)
  expect convert(double(each(3.5e38, -3.5e38)), :f64, :f32) is none
  expect convert(double(F64.infinity()), :f64, :f32) == exact(single(F32.infinity()))
  nan = try convert(double(F64.nan()), :f64, :f32)
  expect nan.is_exact and F32.from_bits(u32(nan.word)).is_nan()
}

test "an f64 is too large for an f32 from halfway past the largest one" {
  sign = each(u64(0), 1)
  halfway: u64 = 0x47ef_ffff_f000_0000 | (sign << 63)
  expect convert(halfway - 1, :f64, :f32) == rounded(0x7f7f_ffff | (sign << 31))
  expect convert(halfway, :f64, :f32) is none
  expect convert(double(F64.max_value()) | (sign << 63), :f64, :f32) is none
}

test "a float becomes the nearest integer, if there's room for that" {
  expect convert(double(-3.0), :f64, :i8) == exact(0xfd)
  expect convert(double(2.5), :f64, :u8) == rounded(2)
  expect convert(double(255.4), :f64, :u8) == rounded(255)
  expect convert(double(each(255.5, -0.6)), :f64, :u8) is none
  expect convert(double(18446744073709549568.0), :f64, :u64) == exact(0xffff_ffff_ffff_f800)
  expect convert(double(18446744073709551616.0), :f64, :u64) is none
  expect convert(double(each(F64.nan(), F64.infinity(), -1e300)), :f64, :i64) is none
}

test "an integer becomes the nearest float" {
  expect convert(0xfffe, :i16, :f32) == exact(single(-2.0))
  expect convert(16_777_217, :u32, :f32) == rounded(single(16_777_216.0))
  expect convert(u64.max_value(), :u64, :f64) == rounded(double(18446744073709551616.0))

  // This is just above a tie between two f32s, and is a tie once it has been rounded to an f64.
  expect convert(0x1000_0010_0000_0001, :u64, :f32) == rounded(0x5d80_0001)
}

test "what converts exactly converts back" (bits: u64, source: Number, target: Number) {
  word = bits & source.width.largest
  there = convert(word, source, target) else return
  expect there.word <= target.width.largest
  if not there.is_exact { return }
  back = try convert(there.word, target, source)
  is_same_float = source.encoding == :float
    and (source.float(back.word) == source.float(word) or source.float(word).is_nan())
  expect back.is_exact and (back.word == word or is_same_float)
}

expect Number.i16.show(0xfffe) == "-2" and Number.f32.show(single(0.1)) == "0.1"

// Returns the digits of a whole float, worked out from its bits with integers alone.
fn digits_of(value: F64) -> Text {
  bits = value.bits()
  sign = if (bits >> 63) == 1 { "-" } else { "" }
  if value == 0.0 { return "{sign}0" }

  mantissa = i128((bits & 0xf_ffff_ffff_ffff) | (1 << 52))
  power = Int((bits >> 52) & 0x7ff) - 1075
  size = if power < 0 { mantissa >> -power } else { mantissa << power }
  if power < 0 { expect size << -power == mantissa }
  "{sign}{size}"
}

fn check_shown(number: Number, word: u64) {
  (value, shown) = (number.float(word), number.show(word))
  shortest = if number == :f32 { "{F32(value)}" } else { "{value}" }
  is_plain = shortest.trim_prefix("-").bytes.all(byte => byte.is_digit())
  expect shown == (if is_plain { digits_of(value) } else { shortest })
}

// Random bits are seldom those of a whole number, so this tries each exponent that has plain ones.
test "a float with no point or exponent is shown exactly, and any other in the fewest digits" (
  bits: u64,
  zero_bits: u8,
) {
  sign = bits & 1
  for power in u64(0)..=72 {
    fraction = (bits *% 0x9e37_79b9_7f4a_7c15) >> 12 >> (zero_bits % 53) << (zero_bits % 53)
    check_shown(:f64, (sign << 63) | ((1023 + power) << 52) | fraction)
    check_shown(:f32, (sign << 31) | ((127 + power) << 23) | (fraction >> 29))
  }

  check_shown(:f64, bits)
  check_shown(:f32, bits >> 32)
}

test "so are the floats at the edges" {
  size = each(0.0, 0.5, 1e-7, 999_999_999_999_999_868_928.0, 1e21, F64.infinity(), F64.nan())
  value = each(size, -size)
  check_shown(:f64, double(value))
  check_shown(:f32, single(F32(value)))
}
