// Random builds for the model in model.tests, laid out with none of the program's code. Here a type
// is just its spelling, such as "[2]*Inner".
import random { Rng }
import ./catalog

// If an offset or a size isn't stated, the catalog leaves it to C's padding.
pub data Member { name: Text, type_name: Text, offset: Int, is_stated: Bool }
pub data Struct { members: List<Member>, size: Int, alignment: Int, is_stated: Bool }
pub data Build { pointer_size: Int, is_big: Bool, max_alignment: Int, structs: Map<Text, Struct> }

const number_names: List<Text> = [
  "char", "u8", "u16", "u32", "u64", "i8", "i16", "i32", "i64", "f32", "f64",
]

const struct_names: List<Text> = ["Leaf", "Inner", "Outer"]

pub fn pick<T: Copy>(edit rng: Rng, choices: [T]) -> T { choices[rng.below(choices.size)] }

pub fn is_number(type_name: Str) -> Bool { number_names.has(type_name) }

// Returns an array's length and the type of its items.
pub fn array_parts(type_name: Str) -> (Int, Str)? {
  (length, item) = (try type_name.strip_prefix("[")).cut(']')
  (try length.to_int(), try item)
}

// Returns what's left of a type without the lengths of its arrays.
pub fn innermost(type_name: Str) -> Str {
  if array_parts(type_name) is some((_, item)) { innermost(item) } else { type_name }
}

// Two types convert to each other if this is the same for both.
pub fn kind(type_name: Str) -> Text {
  if array_parts(type_name) is some((_, item)) { return "[]{kind(item)}" }
  if type_name.starts_with("*") { return "pointer" }
  if is_number(type_name) { "number" } else { type_name }
}

pub fn is_loose(type_name: Str) -> Bool { not struct_names.has(innermost(type_name)) }

pub fn Build.can_hold(self, type_name: Str) -> Bool {
  is_loose(type_name) or @structs.has(innermost(type_name))
}

pub fn Build.size_of(self, type_name: Str) -> Int {
  if array_parts(type_name) is some((length, item)) { return length * @size_of(item) }
  if type_name.starts_with("*") { return @pointer_size }
  if type_name == "char" { return 1 }
  if type_name[1..].to_int() is some(bits) { bits / 8 } else { @structs[type_name].size }
}

fn Build.alignment_of(self, type_name: Str) -> Int {
  item = innermost(type_name)
  @structs.get(item)?.alignment else min(@size_of(item), @max_alignment)
}

pub fn Build.catalog_text(self, states_all: Bool = false) -> Text {
  order = if @is_big { "big" } else { "little" }
  var text = "pointer {@pointer_size}\norder {order}\nalign {@max_alignment}\n"
  for name, layout in @structs {
    size = if layout.is_stated or states_all { " size {layout.size}" } else { "" }
    text.add("\nstruct {name}{size} \{\n")
    for member in layout.members {
      offset = if member.is_stated or states_all { " @ {member.offset}" } else { "" }
      text.add("  {member.name}: {member.type_name}{offset}\n")
    }

    text.add("}\n")
  }

  text
}

// Lays out the fields, each a name and a type, in a random order.
fn Build.add_struct(edit self, edit rng: Rng, name: Str, take fields: List<(Text, Text)>) {
  var members = List<Member>(), end = 0, alignment = 1
  rng.shuffle(edit fields)
  for (field, type_name) in fields {
    is_stated = rng.below(2) == 0
    offset = if is_stated { end + rng.below(3) } else { end.round_up(@alignment_of(type_name)) }
    members.push(Member { name: field, type_name, offset, is_stated })
    end = offset + @size_of(type_name)
    alignment = max(alignment, @alignment_of(type_name))
  }

  is_stated = rng.below(2) == 0
  size = if is_stated { end + rng.below(3) } else { end.round_up(alignment) }
  @structs[name] = Struct { members, size, alignment, is_stated }
}

// A value can hold only the `structs` that are given, but a pointer can name any.
pub fn random_type(edit rng: Rng, structs: [Text], depth: Int = 0) -> Text {
  match rng.below(if depth < 2 { 12 } else { 6 }) {
    0 | 1 if not structs.is_empty() => pick(edit rng, structs)
    0..=3 => pick(edit rng, number_names)
    4 => "*void"
    5 => "[{1 + rng.below(6)}]char"
    6..=9 => "*{random_type(edit rng, struct_names, depth + 1)}"
    else => "[{1 + rng.below(3)}]{random_type(edit rng, structs, depth + 1)}"
  }
}

fn random_machine(edit rng: Rng) -> Build {
  Build {
    pointer_size: 4 << rng.below(2),
    is_big: rng.below(2) == 0,
    max_alignment: 1 << rng.below(4),
    structs: Map(),
  }
}

pub fn random_build(edit rng: Rng) -> Build {
  var build = random_machine(edit rng)
  for rank, name in struct_names {
    count = 1 + rng.below(2 + 3 * rank)
    fields = List.filled_by(count, i => ("f{i}", random_type(edit rng, build.structs.keys())))
    build.add_struct(edit rng, name, fields)
  }

  build
}

// Returns a type of the same kind, whose lengths, numbers and pointees may be different.
fn revised(edit rng: Rng, type_name: Str, growth: Int) -> Text {
  if array_parts(type_name) is some((length, item)) {
    return "[{1 + rng.below(length + growth)}]{revised(edit rng, item, growth)}"
  }

  if type_name.strip_prefix("*") is some(pointee) {
    return match rng.below(8) {
      0 => "*void"
      1 => "*{random_type(edit rng, struct_names, depth: 1)}"
      else => "*{revised(edit rng, pointee, growth)}"
    }
  }

  is_kept = not is_number(type_name) or (type_name == "char" and rng.below(4) > 0)
  if is_kept { type_name } else { pick(edit rng, number_names) }
}

// Returns another release of `source`, on any machine. Its structs and fields may have been
// dropped, and its fields added, moved, revised or given any other type. An array that's revised
// gains at most `growth` items.
pub fn random_release(edit rng: Rng, source: Build, growth: Int = 1) -> Build {
  var build = random_machine(edit rng)
  for name, layout in source.structs {
    var fields = List<(Text, Text)>()
    for member in layout.members {
      type_name = match rng.below(12) {
        0 => continue
        1 => random_type(edit rng, build.structs.keys())
        2..=7 => revised(edit rng, member.type_name, growth)
        else => member.type_name
      }

      if build.can_hold(type_name) { fields.push((member.name, type_name)) }
    }

    if rng.below(3) == 0 {
      fields.push(("new", random_type(edit rng, build.structs.keys())))
    }

    if not fields.is_empty() and rng.below(10) > 0 { build.add_struct(edit rng, name, fields) }
  }

  build
}

test "a catalog is laid out as the model's build is" (seed: u64) {
  var rng = random.new(seed)
  source = random_build(edit rng)
  for build in [random_release(edit rng, source), source] {
    expect catalog.parse(build.catalog_text()).spelling() == build.catalog_text(states_all: true)
  }
}
