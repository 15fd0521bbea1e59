// Which block an old address belongs to, and where the blocks go in the new address space.
import ./machine { PointerWidth }

// The addresses that one block covers. It keeps its last one, and not the one after it, because a
// block can reach the very top of memory.
pub data Span { block: Size, first: u64, last: u64 } where first <= last

pub data Spot { block: Size, offset: u64 }
pub data Overlap { one: Size, other: Size }

pub type AddressMap { pub readonly spans: List<Span> }
  // No address belongs to two blocks.
  claim every i in 0..@spans.size, j in 0..i { @spans[j].last < @spans[i].first }

pub fn AddressMap.new(take spans: List<Span>) -> AddressMap {
  claim if succeeds { is_permutation(result.spans, old spans) }

  spans.sort_by(span => span.first)
  for i in 1..spans.size {
    if spans[i - 1].last >= spans[i].first {
      fail Overlap { one: spans[i - 1].block, other: spans[i].block }
    }
  }

  AddressMap { spans }
}

pub fn AddressMap.find(self, address: u64) -> Spot? {
  // An address in a block is always found, at its own distance from that block's start.
  claim every span in @spans {
    if span.first <= address <= span.last {
      result is some(spot) and spot.block == span.block and spot.offset == address - span.first
    }
  }

  // An address in no block is never taken for one.
  claim if result is not none {
    any span in @spans { span.first <= address <= span.last }
  }

  index = @spans.partition_point(span => span.last < address)
  span = try @spans.get(index)
  if address < span.first { return none }
  Spot { block: span.block, offset: address - span.first }
}

const first_address = 0x1000
const block_alignment = 16

// A 64-bit machine only gives a program the lowest 47 bits.
pub fn space_size(pointer: PointerWidth) -> Size {
  if pointer == :four { 1 << 32 } else { 1 << 47 }
}

// Returns an address for a block of each size, or none if the address space is too small.
pub fn allocate(sizes: [BlockSize], pointer: PointerWidth) -> List<Size>? {
  claim if result is some(starts) {
    starts.size == sizes.size
      // No block is at null, and a pointer can hold every address in each one.
      and every i, start in starts { start > 0 and start + sizes[i] <= pointer.largest }
      // No two blocks share an address, or even touch.
      and every i in 0..starts.size, j in 0..i { starts[j] + sizes[j] < starts[i] }
  }

  // It only gives up if the blocks, with a small gap after each, really are too large.
  claim if result is none { 0x1000 + sizes.sum() + 16 * sizes.size > space_size(pointer) }

  var starts = List<Size>(), next: Size = first_address
  for index, size in sizes {
    invariant next <= first_address + sizes[..index].sum() + block_alignment * index

    end = next + size
    if end >= space_size(pointer) { return none }
    starts.push(next)
    next = Size(end + 1).round_up(block_alignment)
  }

  starts
}

// A count of elements times an element's size.
pub type BlockSize = i128 where 0 <= it <= 1 << 96
