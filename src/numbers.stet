// The types of number that a field can have, and how a value moves from one to another.
import ./machine { Width }

pub type Encoding = unsigned | signed | float

// A `char` is a byte of text. By itself it converts as a `u8` does.
pub table Number | width: Width | encoding: Encoding {
  char           | :one         | :unsigned
  u8             | :one         | :unsigned
  u16            | :two         | :unsigned
  u32            | :four        | :unsigned
  u64            | :eight       | :unsigned
  i8             | :one         | :signed
  i16            | :two         | :signed
  i32            | :four        | :signed
  i64            | :eight       | :signed
  f32            | :four        | :float
  f64            | :eight       | :float
}

pub data ConvertedNumber { word: u64, is_exact: Bool }

// Converts a word that holds a `source` into one that holds a `target`, rounding to the nearest if
// it has to. Returns none if the value is outside the target's range.
pub fn convert(word: u64, source: Number, target: Number) -> ConvertedNumber? {
  require word <= source.width.largest

  // A number that keeps its type keeps every bit, even if it's a NaN.
  claim if source == target { result == ConvertedNumber { word, is_exact: true } }

  // An integer converts exactly when the target has room for it, and then it keeps its value.
  claim if source.encoding != :float and target.encoding != :float {
    match result {
      some(converted) => converted.is_exact
        and has_room(target, value_of(word, source))
        and converted.word <= target.width.largest
        and value_of(converted.word, target) == value_of(word, source)
      none => not has_room(target, value_of(word, source))
    }
  }

  claim if result is some(converted) { converted.word <= target.width.largest }

  // An f64 is refused as an f32 exactly when it would become infinite. Otherwise it's the nearest.
  claim if source == :f64 and target == :f32 {
    value = F64.from_bits(word)
    overflows = value.is_finite() and not F32(value).is_finite()
    match result {
      some(converted) => not overflows
        and converted.word == F32(value).bits()
        and converted.is_exact == (F64(F32(value)) == value or value.is_nan())
      none => overflows
    }
  }

  // That's from 2^128 - 2^103 up. The prover doesn't know where an f32 overflows.
  tested claim if source == :f64 and target == :f32 {
    value = F64.from_bits(word)
    (result is none) == (value.is_finite() and value.abs() >= 3.4028235677973366e38)
  }

  // A float is refused as an integer exactly when the nearest whole number is out of range.
  claim if source.encoding == :float and target.encoding != :float {
    value = float_of(word, source)
    nearest = value.round_half_even()
    fits = nearest.abs() <= 1e20 and has_room(target, i128(nearest))
    match result {
      some(converted) => fits
        and value_of(converted.word, target) == i128(nearest)
        and converted.is_exact == (nearest == value)
      none => not fits
    }
  }

  // Nothing else is too large for a float.
  claim if target == :f64 or (target == :f32 and source != :f64) { result is not none }
  claim if source == :f32 and target == :f64 { result?.word == float_of(word, source).bits() }
  claim if source.encoding != :float and target.encoding == :float and result is some(converted) {
    value = i128(value_of(word, source))
    converted.word == (if target == :f32 { u64(F32(value).bits()) } else { F64(value).bits() })
      and converted.is_exact == (i128(float_of(converted.word, target)) == value)
  }

  if source == target { return ConvertedNumber { word, is_exact: true } }
  match (source.encoding, target.encoding) {
    (:float, :float) => float_to_float(source.float(word), target)
    (:float, _) => float_to_integer(source.float(word), target)
    (_, :float) => integer_to_float(source.integer(word), target)
    (_, _) => ConvertedNumber {
      word: try target.integer_word(source.integer(word)),
      is_exact: true,
    }
  }
}

// What a word means as one of the language's own integers.
spec fn value_of(word: u64, number: Number) -> Int {
  match number {
    :i8 => i8.wrap(word)
    :i16 => i16.wrap(word)
    :i32 => i32.wrap(word)
    :i64 => Int.wrap(word)
    else => word
  }
}

spec fn float_of(word: u64, number: Number) -> F64 {
  if number == :f32 { F64(F32.from_bits(u32.wrap(word))) } else { F64.from_bits(word) }
}

spec fn has_room(number: Number, value: Int) -> Bool {
  match number {
    :char | :u8 => 0 <= value < 1 << 8
    :u16 => 0 <= value < 1 << 16
    :u32 => 0 <= value < 1 << 32
    :u64 => 0 <= value < 1 << 64
    :i8 => -(1 << 7) <= value < 1 << 7
    :i16 => -(1 << 15) <= value < 1 << 15
    :i32 => -(1 << 31) <= value < 1 << 31
    :i64 => -(1 << 63) <= value < 1 << 63
    :f32 | :f64 => true
  }
}

// From this size up, Stet prints a float with an exponent.
const first_with_exponent = 1e21

// Returns the value that a word holds, for a person to read.
pub fn Number.show(self, word: u64) -> Text {
  if @encoding != :float { return "{@integer(word)}" }

  // Stet would round a whole float to the fewest digits that identify it, and print -0 as 0.
  value = @float(word)
  if value.abs() < first_with_exponent and value == value.floor() {
    return if value.bits() == (1 << 63) { "-0" } else { "{i128(value)}" }
  }

  if self == :f32 { "{F32(value)}" } else { "{value}" }
}

// Returns the word for a decimal such as `-3`, or none if that's out of range. A float takes the
// nearest, and an integer takes no decimal point.
pub fn Number.of_decimal(self, decimal: Str) -> u64? {
  match self {
    :f32 => u64((try decimal.to_f32()).bits())
    :f64 => (try decimal.to_float()).bits()
    else => {
      size = i128(try decimal.trim_prefix("-").to_u64())
      @integer_word(if decimal.starts_with("-") { -size } else { size })
    }
  }
}

fn Number.highest(self) -> i128 {
  if @encoding == :signed { @width.largest / 2 } else { @width.largest }
}

fn Number.integer(self, word: u64) -> i128 {
  if word > @highest() { i128(word) - @width.largest - 1 } else { word }
}

fn Number.integer_word(self, value: i128) -> u64? {
  if not @highest() - @width.largest <= value <= @highest() { return none }
  u64(if value < 0 { value + @width.largest + 1 } else { value })
}

fn Number.float(self, word: u64) -> F64 {
  if self == :f32 { F32.from_bits(u32(word)) } else { F64.from_bits(word) }
}

fn float_to_float(value: F64, target: Number) -> ConvertedNumber? {
  if target == :f64 {
    return ConvertedNumber { word: value.bits(), is_exact: true }
  }

  narrow = F32(value)
  if value.is_finite() and not narrow.is_finite() { return none }
  ConvertedNumber { word: narrow.bits(), is_exact: narrow == value or value.is_nan() }
}

// No integer type reaches this far from zero, and an i128 holds every whole float below it.
const beyond_integers = 1e20

fn float_to_integer(value: F64, target: Number) -> ConvertedNumber? {
  nearest = value.round_half_even()
  if nearest.is_nan() or nearest.abs() > beyond_integers { return none }
  ConvertedNumber { word: try target.integer_word(i128(nearest)), is_exact: nearest == value }
}

fn integer_to_float(value: i128, target: Number) -> ConvertedNumber {
  // An f32 is made directly, since going by way of an f64 would round twice.
  word: u64 = if target == :f32 { F32(value).bits() } else { F64(value).bits() }
  ConvertedNumber { word, is_exact: i128(target.float(word)) == value }
}
