// Writes scene files for the tests, straight from the format's description and with none of the
// program's code.
import codec

pub data Dump { type_name: Text, address: u64, count: u64, bytes: List<u8> }

// `hex` is the block's memory, with spaces wherever they help.
pub fn dump(type_name: Str, address: u64, count: u64, hex: Str) -> Dump {
  Dump {
    type_name,
    address,
    count,
    bytes: codec.from_hex(hex.replace(" ", "")) else panic("{hex}"),
  }
}

pub fn word_bytes(word: u64, size: Int, is_big: Bool) -> List<u8> {
  low_first = copy word.le_bytes()[..size]
  if is_big { low_first.reversed() } else { low_first }
}

pub fn scene_file(catalog_text: Str, blocks: [Dump]) -> List<u8> {
  size = if catalog_text.contains("pointer 4") { 4 } else { 8 }
  is_big = catalog_text.contains("order big")

  var file = copy "SDSCENE1".bytes
  file.put_be32(u32(catalog_text.size))
  file.extend(catalog_text)
  file.extend(word_bytes(u64(blocks.size), size, is_big))
  for block in blocks {
    file.put_be32(u32(block.type_name.size))
    file.extend(block.type_name)
    file.extend(word_bytes(block.address, size, is_big))
    file.extend(word_bytes(block.count, size, is_big))
    file.extend(block.bytes)
  }

  file
}

// Most tests convert from an old build that's 32-bit and big-endian, to a new one that's 64-bit and
// little-endian.
pub fn old_build(structs: Str) -> Text { "pointer 4 order big\n{structs}\n" }

pub fn new_build(structs: Str) -> Text { "pointer 8 order little\n{structs}\n" }

pub fn old_scene(structs: Str, blocks: [Dump]) -> List<u8> {
  scene_file(old_build(structs), blocks)
}
