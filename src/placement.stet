// The type and the address that each block has in the target.
import ./addresses { BlockSize }
import ./catalog { Catalog }
import ./pairing { Pairing, same_names }
import ./purging
import ./retyping
import ./scene { Block, Scene }
import ./shapes { Shape }
import ./type_names

pub data NewBlock { address: Size, count: Size, element: Frozen<Shape> }

pub spec fn NewBlock.end(self) -> Int { @address + @count * @element.size }

// It has an entry for each saved block, which is none if the block is dropped.
pub type Placement {
  pub readonly blocks: List<NewBlock?>,
  pub readonly pairing: Pairing,
  pub readonly purged: List<Bool>,  // whether a purged pointer took each block along
}
  // No block is at null, and no two share an address.
  claim every entry in @blocks {
    if entry is some(block) { block.address > 0 }
  }
  claim every i in 0..@blocks.size, j in 0..i {
    if @blocks[j] is some(earlier) and @blocks[i] is some(later) { earlier.end() < later.address }
  }

// Whether each block that's kept has as many elements as it had, of the same kind.
pub spec fn Placement.is_of(self, saved: Scene) -> Bool {
  @blocks.size == saved.blocks.size and every i, block in saved.blocks {
    if @blocks[i] is some(new) {
      new.count == block.count()
        and retyping.may_become(@pairing, block.element.name, new.element.name)
    }
  }
}

// Whether it's a rule that leaves out a saved block, which is then no loss.
pub fn Placement.is_ruled_out(self, number: Int, block: Block) -> Bool {
  @pairing.drops_blocks_of(block.element.name) or @purged.get(number) == true
}

// The bytes that a block takes as this type in the target. One that's dropped takes none.
spec fn new_size(
  block: Block,
  name: type_names.TypeName,
  target: Catalog,
  pairing: Pairing,
) -> Int {
  if pairing.drops_blocks_of(block.element.name) or not target.shape_of(name) returns _ { return 0 }
  (block.count() * target.shape_of(name).size) catch _ { 0 }
}

pub type OutOfAddresses {}

pub fn Placement.new(saved: Scene, target: Catalog, pairing: Pairing = same_names) -> Placement {
  claim if succeeds { result.is_of(saved) and identical(result.pairing, pairing) }

  // A block is kept, in the target's layout, exactly when the target has a layout for its type and
  // no rule drops it.
  claim if succeeds {
    every i, name in retyping.element_types(saved, target, pairing) {
      is_dropped = pairing.drops_blocks_of(saved.blocks[i].element.name)
      match result.blocks[i] {
        some(block) =>
          not is_dropped and target.shape_of(name) returns shape and identical(block.element, shape)
        none => is_dropped or target.shape_of(name) fails
      }
    }
  }

  claim if succeeds {
    every entry in result.blocks {
      if entry is some(block) { block.end() <= target.machine.pointer.largest }
    }
  }

  // It only gives up if the blocks, with a small gap after each, really are too large.
  claim if fails {
    names = retyping.element_types(saved, target, pairing)
    total = range_list(0, names.size).sum(i => new_size(saved.blocks[i], names[i], target, pairing))
    0x1000 + total + 16 * names.size > addresses.space_size(target.machine.pointer)
  }

  types = retyping.element_types(saved, target, pairing)
  var elements = List.filled_by(types.size, i => {
    if pairing.drops_blocks_of(saved.blocks[i].element.name) { return none }
    some(target.shape_of(types[i])) catch _ { none }
  })

  purged = purging.purged_blocks(saved, elements, pairing)
  for i, is_purged in purged {
    if is_purged { elements[i] = none }
  }

  counts = saved.blocks.map(block => block.count())
  sizes =
    List.filled_by(elements.size, i => BlockSize(i128(counts[i]) * (elements[i]?.size else 0)))
  prove every i, size in sizes { size == new_size(saved.blocks[i], types[i], target, pairing) }
  prove sizes.sum()
    == range_list(0, types.size).sum(i => new_size(saved.blocks[i], types[i], target, pairing))
  starts = addresses.allocate(sizes, target.machine.pointer) else fail OutOfAddresses {}
  Placement {
    blocks: List.filled_by(elements.size, i => {
      some(NewBlock { address: starts[i], count: counts[i], element: try elements[i] })
    }),
    pairing,
    purged,
  }
}
