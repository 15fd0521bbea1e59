// How one build keeps words in memory: their widths and their byte order.

pub type Order = little | big

pub table Width | bytes: Size | largest: u64 {
  one           | 1           | 0xff
  two           | 2           | 0xffff
  four          | 4           | 0xffff_ffff
  eight         | 8           | 0xffff_ffff_ffff_ffff
}

pub type PointerWidth = Width where it is :four | :eight
pub type Alignment = Int where it == 1 or it == 2 or it == 4 or it == 8

// A number or a pointer is aligned to its own size, or to `max_alignment` if that's less.
pub data Machine { pointer: PointerWidth, order: Order, max_alignment: Alignment = 8 }

// The word that some bytes hold.
pub spec fn Order.word_in(self, bytes: [u8]) -> Int {
  if self == :big { big_endian(bytes) } else { little_endian(bytes) }
}

pub fn Order.load(self, memory: [u8], at: Size, width: Width) -> u64 {
  require at + width.bytes <= memory.size

  claim result <= width.largest
  claim result == @word_in(memory[at..at + width.bytes])

  match (width, self) {
    (:one, _) => memory[at]
    (:two, :little) => memory.load_le16(at)
    (:two, :big) => memory.load_be16(at)
    (:four, :little) => memory.load_le32(at)
    (:four, :big) => memory.load_be32(at)
    (:eight, :little) => memory.load_le64(at)
    (:eight, :big) => memory.load_be64(at)
  }
}

pub fn Order.store(self, edit memory: [u8], at: Size, width: Width, word: u64) {
  require at + width.bytes <= memory.size, word <= width.largest

  // The word reads back, and its neighbors are left alone.
  claim @load(memory, at, width) == word
  claim @word_in(memory[at..at + width.bytes]) == word
  claim every i in 0..memory.size {
    if not at <= i < at + width.bytes { memory[i] == (old memory)[i] }
  }

  match (width, self) {
    (:one, _) => memory[at] = u8(word)
    (:two, :little) => memory.store_le16(at, u16(word))
    (:two, :big) => memory.store_be16(at, u16(word))
    (:four, :little) => memory.store_le32(at, u32(word))
    (:four, :big) => memory.store_be32(at, u32(word))
    (:eight, :little) => memory.store_le64(at, word)
    (:eight, :big) => memory.store_be64(at, word)
  }
}

test "a word's bytes go in the build's order" {
  var memory = [u8(0); 8]
  Order.big.store(edit memory, 1, :two, 0x0102)
  Order.little.store(edit memory, 4, :four, 0x03040506)
  expect memory == [0, 1, 2, 0, 6, 5, 4, 3]
  expect Order.big.load(memory, 0, :eight) == 0x0001_0200_0605_0403
  expect Order.little.load(memory, 0, :eight) == 0x0304_0506_0002_0100
}
