// Checks whole conversions against a plain model, on random pairs of builds and random scenes.
//
// The model lists every element of a scene under a path such as "#1[0].f2[1]", once for each build.
// A conversion is right if each number and each pointer goes by those paths.
import random { Rng }
import ./catalog
import ./conversion { NumberTooLarge }
import ./dumps { Dump, scene_file, word_bytes }
import ./scene

table Integer | size: Int | low: Int             | high: Int {
  u8          | 1         | 0                    | 255
  i8          | 1         | -128                 | 127
  u16         | 2         | 0                    | 65535
  i32         | 4         | -2147483648          | 2147483647
  i64         | 8         | -9223372036854775807 | 9223372036854775807
}

// A `length` of 0 means that the field isn't an array.
data Member { name: Text, item: Text, length: Int, offset: Int }
data Struct { members: List<Member>, size: Int }
data Build { pointer_size: Int, is_big: Bool, structs: Map<Text, Struct> }
data Element { type_name: Text, block: Int, offset: Int }

fn pick(edit rng: Rng, choices: [Text]) -> Text { choices[rng.below(choices.size)] }

fn Build.size_of(self, item: Str) -> Int {
  if Integer.from_name(item) is some(integer) { return integer.size }
  @structs.get(item)?.size else @pointer_size
}

// A field's number decides its kind, so that it's the same in both builds. Only Outer has a
// field 6.
fn random_item(edit rng: Rng, field_number: Int) -> Text {
  match field_number {
    0 | 1 => pick(edit rng, ["u8", "u8", "i8", "u16", "i32", "i64"])
    2 => pick(edit rng, ["*u8", "*u8", "*i32"])
    3 => "*Inner"
    4 => "*Outer"
    5 => "*void"
    else => "Inner"
  }
}

fn random_build(edit rng: Rng) -> Build {
  var build = Build { pointer_size: 4 << rng.below(2), is_big: rng.below(2) == 0, structs: Map() }
  for (name, field_count) in [("Inner", 6), ("Outer", 8)] {
    var field_numbers = List.filled_by(field_count, i => i), members = List<Member>(), end = 0
    rng.shuffle(edit field_numbers)
    for number in field_numbers[rng.below(2)..] {
      item = random_item(edit rng, number)
      length = if number % 2 == 0 { 1 + rng.below(3) } else { 0 }
      offset = end + rng.below(3)
      members.push(Member { name: "f{number}", item, length, offset })
      end = offset + build.size_of(item) * max(length, 1)
    }

    build.structs[name] = Struct { members, size: end + rng.below(3) }
  }

  build
}

fn Member.type_name(self) -> Text {
  if @length == 0 { @item } else { "[{@length}]{@item}" }
}

fn Build.catalog_text(self) -> Text {
  var text = "pointer {@pointer_size} order {if @is_big { "big" } else { "little" }}\n"
  for name, layout in @structs {
    fields = layout.members.map(each => "{each.name}: {each.type_name()} @ {each.offset}")
    text.add("struct {name} size {layout.size} \{ {fields.join("  ")} }\n")
  }

  text
}

// Each element is listed before its own parts.
fn Build.add_elements(self, edit all: Map<Text, Element>, path: Str, element: Element) {
  all[path] = element
  layout = @structs.get(element.type_name) else return
  for member in layout.members {
    field = Element {
      ..element,
      type_name: member.type_name(),
      offset: element.offset + member.offset,
    }

    @add_elements(edit all, "{path}.{member.name}", field)
    for i in 0..member.length {
      item = Element {
        ..field,
        type_name: member.item,
        offset: field.offset + i * @size_of(member.item),
      }

      @add_elements(edit all, "{path}.{member.name}[{i}]", item)
    }
  }
}

fn Build.elements(self, blocks: [Dump]) -> Map<Text, Element> {
  var all = Map<Text, Element>()
  for block, dump in blocks {
    for i in 0..Int(dump.count) {
      element = Element { type_name: dump.type_name, block, offset: i * @size_of(dump.type_name) }
      @add_elements(edit all, "#{block}[{i}]", element)
    }
  }

  all
}

fn Build.block(self, type_name: Str, address: u64, count: Int, filler: u8) -> Dump {
  Dump {
    type_name,
    address,
    count: u64(count),
    bytes: List.filled(count * @size_of(type_name), filler),
  }
}

fn Build.put(self, edit blocks: List<Dump>, element: Element, word: u64) {
  bytes = word_bytes(word, @size_of(element.type_name), @is_big)
  blocks[element.block].bytes[element.offset..element.offset + bytes.size].copy_from(bytes)
}

fn Element.address(self, blocks: [Dump]) -> u64 { blocks[@block].address + u64(@offset) }

type Value = number(Int) | null | stray | pointer_to(Text)

fn random_pointer(edit rng: Rng, pointee: Str, elements: Map<Text, Element>) -> Value {
  // A `*void` can only mean the first element that's listed at its address.
  var seen = Set<(Int, Int)>(), candidates = List<Text>()
  for path, element in elements {
    is_outermost = not seen.has((element.block, element.offset))
    seen.add((element.block, element.offset))
    if element.type_name == pointee or (pointee == "void" and is_outermost) {
      candidates.push(path)
    }
  }

  match rng.below(8) {
    0 => :null
    1 => :stray
    else => if candidates.is_empty() { :null } else { :pointer_to(pick(edit rng, candidates)) }
  }
}

// Numbers are mostly small, so that most conversions get to the end.
fn random_number(edit rng: Rng, integer: Integer) -> Value {
  :number(match rng.below(60) {
    0 => integer.low
    1 => integer.high
    else => rng.below(128)
  })
}

fn random_blocks(edit rng: Rng, build: Build) -> List<Dump> {
  var blocks = List<Dump>()
  var address: u64 = if build.pointer_size == 4 { 0xf000_0000 } else { 1 << 63 }
  for _ in 0..1 + rng.below(3) {
    block = build.block(pick(edit rng, ["Inner", "Outer"]), address, 1 + rng.below(3), 0xee)
    address += u64(block.bytes.size + rng.below(2))
    blocks.push(block)
  }

  rng.shuffle(edit blocks)
  blocks
}

type Outcome = converted | stopped

fn check_conversion(seed: u64) -> Outcome {
  var rng = random.new(seed)
  (source, target) = (random_build(edit rng), random_build(edit rng))
  var blocks = random_blocks(edit rng, source), values = Map<Text, Value>()
  (elements, new_elements) = (source.elements(blocks), target.elements(blocks))
  for path, element in elements {
    if Integer.from_name(element.type_name) is some(integer) {
      values[path] = random_number(edit rng, integer)
    } else if element.type_name.strip_prefix("*") is some(pointee) {
      values[path] = random_pointer(edit rng, pointee, elements)
    }
  }

  for path, value in values {
    word: u64 = match value {
      :number(number) => u64.wrap(number)
      :null => 0
      :stray => 0x1000  // Nothing is here, though something will be after the conversion.
      :pointer_to(referent) => elements[referent].address(blocks)
    }

    source.put(edit blocks, elements[path], word)
  }

  too_large = values.filter_map((path, value) => {
    :number(number) = value else return none
    integer = try Integer.from_name((try new_elements.get(path)).type_name)
    if integer.low <= number <= integer.high { none } else { some(Text(path)) }
  })

  file = scene_file(source.catalog_text(), blocks)
  result = conversion.convert(
    scene.decode(file),
    catalog.parse(target.catalog_text()),
  ) catch NumberTooLarge(e) {
    expect e.place == too_large.first()
    return :stopped
  }

  expect too_large == []

  // The converter may choose any addresses. Every other byte has only one right value.
  actual = scene.decode(result.file).blocks
  expect actual.size == blocks.size
  var expected = List.filled_by(blocks.size, i => {
    target.block(blocks[i].type_name, actual[i].address, Int(blocks[i].count), 0)
  })

  var nulled = List<Text>()
  for path, value in values {
    element = new_elements.get(path) else continue
    match value {
      :number(number) => target.put(edit expected, element, u64.wrap(number))
      :null => {}
      :stray => nulled.push(path)
      :pointer_to(referent) => {
        if new_elements.get(referent) is some(new)
            and (element.type_name == "*void" or element.type_name == "*{new.type_name}") {
          target.put(edit expected, element, new.address(expected))
        } else {
          nulled.push(path)
        }
      }
    }
  }

  for i, block in actual { expect block.bytes == expected[i].bytes }
  pointer_lines = result.losses.filter(line => line.contains("now null"))
  expect pointer_lines.map(line => Text(line.cut(':').0)) == nulled

  // A value with no place in the target is reported under a field that leads to it.
  for path, _ in values {
    if new_elements.has(path) { continue }
    fields = path.split('.').list()[1..].map(step => ".{step.cut('[').0}: ")
    expect result.losses.any(
      line => not line.starts_with("#") and fields.any(f => line.contains(f))
    )
  }

  :converted
}

test "a conversion agrees with the model" (seed: u64) { _ = check_conversion(seed) }

test "the model's scenes both convert and stop" {
  outcomes = List.filled_by(300, seed => check_conversion(u64(seed)))
  expect outcomes.count(outcome => outcome == :converted) > 150
  expect outcomes.count(outcome => outcome == :stopped) > 15
}
