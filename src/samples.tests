// Random scenes for the model in model.tests, made with none of the program's code.
import random { Rng }
import ./builds { Build, array_parts, is_loose, is_number, pick }
import ./dumps { Dump, scene_file, word_bytes }
import ./references
import ./scene
import ./type_names

// A value of any size, under a path such as "#1[0].f2[1]". `site` is where it's declared, as the
// report words that, and `parent` is the path of the array or the struct that it's in.
pub data Element { path: Text, type_name: Text, block: Int, offset: Int, site: Text, parent: Text? }

// Each element is listed before its own parts.
fn add_elements(edit all: List<Element>, build: Build, element: Element) {
  all.push(element)
  part = Element { ..element, parent: element.path }
  if array_parts(element.type_name) is some((length, item)) {
    for i in 0..length {
      offset = element.offset + i * build.size_of(item)
      add_elements(edit all, build, Element {
        ..part,
        path: "{element.path}[{i}]",
        type_name: item,
        offset,
      })
    }
  }

  layout = build.structs.get(element.type_name) else return
  for member in layout.members {
    add_elements(edit all, build, Element {
      ..part,
      path: "{element.path}.{member.name}",
      type_name: member.type_name,
      offset: element.offset + member.offset,
      site: "{element.type_name}.{member.name}",
    })
  }
}

// A scene, with a list of all its elements. A block that the build can't hold has no bytes.
pub data Sample { build: Build, blocks: List<Dump>, elements: List<Element> }

pub fn Sample.new(build: Build) -> Sample { Sample { build, blocks: [], elements: [] } }

// The block has no address yet.
pub fn Sample.add_block(edit self, type_name: Str, count: Int, filler: u8) {
  block = @blocks.size
  @blocks.push(Dump { type_name, address: 0, count: u64(count), bytes: [] })
  if not @build.can_hold(type_name) { return }

  size = @build.size_of(type_name)
  @blocks[block].bytes = List.filled(count * size, filler)
  for i in 0..count {
    path = "#{block}[{i}]"
    element = Element { path, type_name, block, offset: i * size, site: type_name, parent: none }
    add_elements(edit @elements, @build, element)
  }
}

pub fn Sample.file(self) -> List<u8> { scene_file(@build.catalog_text(), @blocks) }

pub fn Sample.address_of(self, element: Element) -> u64 {
  @blocks[element.block].address + u64(element.offset)
}

pub fn Sample.bytes_of(self, element: Element) -> [u8] {
  from self

  @blocks[element.block].bytes[element.offset..][..@build.size_of(element.type_name)]
}

pub fn Sample.word_of(self, element: Element) -> u64 {
  var bytes = copy @bytes_of(element), word: u64 = 0
  if not @build.is_big { bytes.reverse() }
  for byte in bytes { word = word * 256 + byte }
  word
}

pub fn Sample.put_bytes(edit self, element: Element, bytes: [u8]) {
  @blocks[element.block].bytes[element.offset..element.offset + bytes.size].copy_from(bytes)
}

pub fn Sample.put_word(edit self, element: Element, word: u64) {
  @put_bytes(element, word_bytes(word, @build.size_of(element.type_name), @build.is_big))
}

pub fn Sample.is_saved(self, address: u64) -> Bool {
  @blocks.any(block => block.address <= address < block.address + u64(block.bytes.size))
}

// A pointer means the first element of its type that's listed at its address, or else the first.
pub fn Sample.referent(self, address: u64, pointee: Str) -> Element? {
  here = @elements.filter(element => @address_of(element) == address)
  here.first_where(element => element.type_name == pointee) else here.first()
}

// Returns the address just past each array or block of `item`s.
fn Sample.ends_of(self, item: Str) -> List<u64> {
  arrays = @elements.filter(each => array_parts(each.type_name) is some((_, own)) and own == item)
  blocks = @blocks.filter(block => block.type_name == item)
  arrays.map(array => @address_of(array) + u64(@bytes_of(array).size))
    + blocks.map(block => block.address + u64(block.bytes.size))
}

pub fn Sample.is_at_end(self, address: u64, item: Str) -> Bool { @ends_of(item).has(address) }

// Returns the lowest and the highest value of an integer type.
pub fn range_of(integer: Str) -> (i128, i128) {
  count = i128(1) << (integer[1..].to_int() else 8)
  if integer.starts_with("i") { (-count / 2, count / 2 - 1) } else { (0, count - 1) }
}

pub fn float_word(value: F64, float: Str) -> u64 {
  if float == "f32" { F32(value).bits() } else { value.bits() }
}

const odd_floats = [
  -0.0,
  -0.5,
  -1.0,
  0.1,
  1e-60,
  127.5,
  255.5,
  16_777_217.0,
  1e19,
  3.4e38,
  3.5e38,
  -1e300,
  F64.infinity(),
  F64.nan(),
]

// One number in `rarity` is extreme. The rest are small, so that most conversions get to the end.
fn random_number(edit rng: Rng, number: Str, rarity: Int) -> u64 {
  is_extreme = rng.below(rarity) == 0
  if number.starts_with("f") {
    value = if is_extreme { pick(edit rng, odd_floats) } else { F64(rng.below(500)) / 4.0 }
    return float_word(value, number)
  }

  (low, high) = range_of(number)
  if is_extreme { u64.wrap(pick(edit rng, [low, high, -1])) } else { u64(rng.below(128)) }
}

// The text may fill its array. If it doesn't, it ends with a zero, and the rest is either zeros or
// what was there.
fn random_text(edit rng: Rng, length: Int) -> List<u8> {
  characters: List<Text> = ["a", "b", "c", "d", "é", "€", "𝄞"]
  var text = List<u8>()
  for _ in 0..rng.below(2 * length) {
    character = pick(edit rng, characters)
    if text.size + character.size <= length { text.extend(character) }
  }

  if text.size < length { text.push(0) }
  if rng.below(2) == 0 { text.grow_to(length, 0) }
  text
}

fn Sample.random_address(self, edit rng: Rng, pointee: Str) -> u64 {
  match rng.below(14) {
    0 => 0
    1 => 0x1000  // Nothing is here, though something will be after the conversion.
    2 => {
      // This may be in padding, inside a number, or just outside either end of a block.
      block = @blocks[rng.below(@blocks.size)]
      block.address - 1 + u64(rng.below(block.bytes.size + 2))
    }
    12 | 13 if not @ends_of(pointee).is_empty() => pick(edit rng, @ends_of(pointee))
    choice => {
      typed = @elements.filter(element => element.type_name == pointee)
      is_cast = choice == 3 or typed.is_empty()
      @address_of(if is_cast { pick(edit rng, @elements) } else { pick(edit rng, typed) })
    }
  }
}

// Returns a type that one of the sample's pointers names, if there's one that a block can have.
fn Sample.random_pointee(self, edit rng: Rng) -> Text? {
  pointees = @elements
    .filter_map(element => Text(try element.type_name.strip_prefix("*")))
    .filter(pointee => pointee != "void")
  if pointees.is_empty() { none } else { pick(edit rng, pointees) }
}

pub fn random_sample(edit rng: Rng) -> Sample {
  var sample = Sample(builds.random_build(edit rng))
  structs = sample.build.structs.keys()
  for _ in 0..1 + rng.below(3) {
    sample.add_block(pick(edit rng, structs), 1 + rng.below(3), 0xee)
  }

  for _ in 0..rng.below(5) {
    type_name = sample.random_pointee(edit rng) else builds.random_type(edit rng, structs)
    sample.add_block(type_name, 1 + rng.below(3), 0xee)
  }

  sample = sample.shuffled(edit rng)
  sample.scatter(edit rng)
  sample.fill(edit rng)
  sample
}

fn Sample.shuffled(self, edit rng: Rng) -> Sample {
  var blocks = copy @blocks, sample = Sample(@build)
  rng.shuffle(edit blocks)
  for block in blocks { sample.add_block(block.type_name, Int(block.count), 0xee) }
  sample
}

// Gives the blocks addresses, in an order of their own. Some of them touch.
fn Sample.scatter(edit self, edit rng: Rng) {
  var address: u64 = if @build.pointer_size == 4 { 0xf000_0000 } else { 1 << 63 }
  var order = List.filled_by(@blocks.size, i => i)
  rng.shuffle(edit order)
  for i in order {
    @blocks[i].address = address
    address += u64(@blocks[i].bytes.size + rng.below(2))
  }
}

fn Sample.fill(edit self, edit rng: Rng) {
  rarity = pick(edit rng, [2, 30, 300])

  // In this order, a text replaces the numbers that its chars were given.
  elements = @elements.reversed()
  for element in elements {
    if is_number(element.type_name) {
      @put_word(element, random_number(edit rng, element.type_name, rarity))
    } else if element.type_name.strip_prefix("*") is some(pointee) {
      @put_word(element, @random_address(edit rng, pointee))
    } else if array_parts(element.type_name) is some((length, "char")) {
      @put_bytes(element, random_text(edit rng, length))
    }
  }
}

test "each pointer in a sample is resolved to the element that the model says" (seed: u64) {
  var rng = random.new(seed)
  sample = random_sample(edit rng)
  file = sample.file()
  saved = scene.decode(file)
  for element in sample.elements {
    pointee = element.type_name.strip_prefix("*") else continue
    address = sample.word_of(element)
    name = type_names.of_text(pointee)
    found = references.resolve(saved, address, :of_type(name)) catch miss {
      expect sample.referent(address, pointee) is none
      expect (miss == :no_element) == sample.is_saved(address)
      continue
    }

    expect found.spelling() == sample.referent(address, pointee)?.path
  }
}
