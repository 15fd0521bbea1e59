// The scene file: a catalog, and then blocks of raw memory. README.md has the format.
import cursor
import scan
import ./addresses { AddressMap, Span }
import ./catalog { Catalog, NoLayout }
import ./machine { Machine, Width }
import ./shapes { Shape }
import ./type_names

pub const signature = "SDSCENE1"

// One allocation, as it was in the editor's memory. It holds one or more elements of one type.
pub data Block { address: u64, element: Frozen<Shape>, bytes: [u8] }
  where address > 0, bytes.size % element.size == 0

pub fn Block.count(self) -> Size {
  claim result * @element.size == @bytes.size

  @bytes.size / @element.size
}

pub spec fn Block.has(self, address: Int) -> Bool { @address <= address < @address + @bytes.size }

// The pointer that's stored `at` that far into the block.
pub spec fn Block.address_at(self, machine: Machine, at: Int) -> u64? {
  if not 0 <= at <= @bytes.size - machine.pointer.bytes { return none }
  machine.order.load(@bytes, at, machine.pointer)
}

pub type Scene {
  pub readonly catalog: Catalog,
  pub readonly blocks: List<Block>,
  pub readonly addresses: AddressMap,
}
  // The address map has every block, and nothing else.
  claim maps_exactly(@addresses, @blocks)

spec fn maps_exactly(map: AddressMap, blocks: [Block]) -> Bool {
  (every span in map.spans {
    span.block < blocks.size and covers(span, blocks[span.block])
  })
    and every index in 0..blocks.size {
      any span in map.spans { span.block == index }
    }
}

spec fn covers(span: Span, block: Block) -> Bool {
  span.first == block.address and span.last + 1 == block.address + block.bytes.size
}

pub data Malformed { reason: Text }

pub fn decode(file: [u8]) -> Scene {
  if not file.starts_with(signature) { fail Malformed { reason: "it isn't a scene file" } }
  decode_contents(file[signature.size..]) catch cursor.Error(_) {
    fail Malformed { reason: "the scene is cut short" }
  }
}

fn decode_contents(contents: [u8]) -> Scene {
  var input = cursor.new(contents)
  own_catalog = catalog.parse(read_text(edit input, "its catalog")) catch scan.ParseError(e) {
    fail Malformed { reason: "line {e.line} of its catalog: {e.message}" }
  }

  var blocks = List<Block>(), known_shapes = Map<Text, Frozen<Shape>>()
  block_count = read_word(edit input, own_catalog.machine)
  while blocks.size < block_count {
    block = read_block(edit input, own_catalog, edit known_shapes) catch Malformed(e) {
      fail Malformed { reason: "block #{blocks.size}: {e.reason}" }
    }

    blocks.push(block)
  }

  if not input.is_at_end() {
    fail Malformed { reason: "there are bytes after the last block" }
  }

  Scene { addresses: map_addresses(blocks), catalog: own_catalog, blocks }
}

fn read_block(
  edit input: cursor.Cursor,
  own_catalog: Catalog,
  edit known_shapes: Map<Text, Frozen<Shape>>,
) -> Block {
  from input

  spelling = read_text(edit input, "its type")
  element = copy known_shapes.get_or_insert_by(spelling, () => element_shape(spelling, own_catalog))
  address = read_word(edit input, own_catalog.machine)
  count = read_word(edit input, own_catalog.machine)
  if address == 0 { fail Malformed { reason: "its address is null" } }
  if count == 0 { fail Malformed { reason: "it has no elements" } }

  size = i128(count) * element.size
  if address + size - 1 > own_catalog.machine.pointer.largest {
    fail Malformed { reason: "it runs past the end of memory" }
  }

  if size > input.remaining() {
    fail Malformed { reason: "it runs past the end of the file" }
  }

  Block { address, element, bytes: input.bytes(Int(size)) }
}

fn element_shape(spelling: Str, own_catalog: Catalog) -> Frozen<Shape> {
  own_catalog.shape_of(type_names.of_text(spelling)) catch failure {
    match failure {
      scan.ParseError(e) => fail Malformed { reason: "in its type, {e.message}" }
      NoLayout(e) => fail Malformed { reason: e.reason }
    }
  }
}

fn map_addresses(blocks: [Block]) -> AddressMap {
  claim if succeeds { maps_exactly(result, blocks) }

  spans = List.filled_by(blocks.size, index => {
    first = blocks[index].address
    Span { block: index, first, last: first + u64(blocks[index].bytes.size - 1) }
  })

  AddressMap(spans) catch e {
    fail Malformed { reason: "blocks #{e.one} and #{e.other} overlap" }
  }
}

fn read_word(edit input: cursor.Cursor, machine: Machine) -> u64 {
  machine.order.load(input.bytes(machine.pointer.bytes), 0, machine.pointer)
}

fn read_text(edit input: cursor.Cursor, what: Str) -> Str {
  from input

  size = input.be32()
  input.bytes(size).utf8() else fail Malformed { reason: "{what} isn't UTF-8" }
}

// A text's size has to fit in 32 bits. This leaves room for a block's type too, which may be one of
// the catalog's with arrays around it.
pub const max_catalog_size = 4_000_000_000

// Builds a scene file. The caller adds as many blocks as it announced.
pub type Writer { pub readonly machine: Machine, pub readonly bytes: List<u8> }

// Whether `bytes` are the start of a file, up to its first block.
pub spec fn is_header(bytes: [u8], machine: Machine, catalog_text: [u8], block_count: Int) -> Bool {
  count_at = signature.size + 4 + catalog_text.size
  bytes.size == count_at + machine.pointer.bytes
    and bytes[..signature.size] == signature
    and is_text(bytes[signature.size..count_at], catalog_text)
    and machine.order.word_in(bytes[count_at..]) == block_count
}

pub spec fn label_size(machine: Machine, type_text: [u8]) -> Int {
  4 + type_text.size + 2 * machine.pointer.bytes
}

// Whether `bytes` are a block's label, which is what comes before its memory.
pub spec fn is_label(
  bytes: [u8],
  machine: Machine,
  type_text: [u8],
  address: Int,
  count: Int,
) -> Bool {
  address_at = 4 + type_text.size
  count_at = address_at + machine.pointer.bytes
  bytes.size == label_size(machine, type_text)
    and is_text(bytes[..address_at], type_text)
    and machine.order.word_in(bytes[address_at..count_at]) == address
    and machine.order.word_in(bytes[count_at..]) == count
}

spec fn is_text(bytes: [u8], text: [u8]) -> Bool {
  bytes.size >= 4 and big_endian(bytes[..4]) == text.size and bytes[4..] == text
}

pub fn Writer.new(own_catalog: Catalog, block_count: Size) -> Writer {
  claim result.machine == own_catalog.machine
  claim is_header(result.bytes, own_catalog.machine, own_catalog.spelling(), block_count)

  var writer = Writer { machine: own_catalog.machine, bytes: copy signature.bytes }
  writer.put_text(own_catalog.spelling())
  writer.put_word(u64(block_count))
  writer
}

// `fill` is given the block's memory, which starts as zeros.
pub fn Writer.add_block<E>(
  edit self,
  address: u64,
  element: Shape,
  count: Size,
  fill: fn(edit [u8]) fails E,
) {
  @put_label(element.name.spelling(), address, count)

  start = @bytes.size
  @bytes.grow_by(count * element.size, 0)
  fill(edit @bytes[start..])
}

pub fn Writer.finish(take self) -> List<u8> { @bytes }

fn Writer.put_label(edit self, type_text: Str, address: u64, count: Size) {
  claim (old @bytes).is_prefix_of(@bytes)
    and is_label(@bytes[old @bytes.size..], @machine, type_text, address, count)

  @put_text(type_text)
  @put_word(address)
  @put_word(u64(count))
}

fn Writer.put_word(edit self, word: u64) {
  claim @bytes.size == old @bytes.size + @machine.pointer.bytes
  claim (old @bytes).is_prefix_of(@bytes)
    and @machine.order.word_in(@bytes[old @bytes.size..]) == word

  start = @bytes.size
  @bytes.grow_by(@machine.pointer.bytes, 0)
  @machine.order.store(edit @bytes, start, @machine.pointer, word)
}

fn Writer.put_text(edit self, text: Str) {
  claim (old @bytes).is_prefix_of(@bytes) and is_text(@bytes[old @bytes.size..], text)

  @bytes.put_be32(u32(text.size))
  @bytes.extend(text)
}
