// The type and the address that each block has in the target.
import ./addresses { BlockSize }
import ./catalog { Catalog }
import ./pairing { Pairing, same_names }
import ./pointers
import ./purging
import ./references { Pointer, Reference }
import ./retyping
import ./scene { Block, Scene }
import ./shapes { Shape }
import ./slots

pub data NewBlock { address: Size, count: Size, element: Frozen<Shape> }

pub spec fn NewBlock.end(self) -> Int { @address + @count * @element.size }

// It has an entry for each saved block, which is none if the block is dropped.
pub type Placement {
  pub readonly blocks: List<NewBlock?>,
  pub readonly pairing: Pairing,
  pub readonly purged: List<Bool>,  // whether a purged pointer took each block along
}
  // No block is at null, and no two share an address.
  claim every entry in @blocks {
    if entry is some(block) { block.address > 0 }
  }
  claim every i in 0..@blocks.size, j in 0..i {
    if @blocks[j] is some(earlier) and @blocks[i] is some(later) { earlier.end() < later.address }
  }

// Whether each block that's kept has as many elements as it had, of the same kind.
pub spec fn Placement.is_of(self, saved: Scene) -> Bool {
  @blocks.size == saved.blocks.size and every i, block in saved.blocks {
    if @blocks[i] is some(new) {
      new.count == block.count()
        and retyping.may_become(@pairing, block.element.name, new.element.name)
    }
  }
}

// Whether it's a rule that leaves out a saved block, which is then no loss.
pub fn Placement.is_ruled_out(self, number: Int, block: Block) -> Bool {
  @pairing.drops_blocks_of(block.element.name) or @purged.get(number) == true
}

// The bytes that a block takes in the target. One that's left out takes none.
spec fn new_size(block: Block, element: Frozen<Shape>?, is_purged: Bool) -> Int {
  if is_purged { 0 } else { block.count() * (element?.size else 0) }
}

// Returns the layout that each block's elements have in the target, before any block is purged.
fn new_elements(saved: Scene, target: Catalog, pairing: Pairing) -> List<Frozen<Shape>?> {
  claim result.size == saved.blocks.size

  // There is one exactly when the target has a layout for the block's type and no rule drops it.
  claim every i, name in retyping.element_types(saved, target, pairing) {
    is_dropped = pairing.drops_blocks_of(saved.blocks[i].element.name)
    match result[i] {
      some(element) =>
        not is_dropped and target.shape_of(name) returns shape and identical(element, shape)
      none => is_dropped or target.shape_of(name) fails
    }
  }

  types = retyping.element_types(saved, target, pairing)
  List.filled_by(types.size, i => {
    if pairing.drops_blocks_of(saved.blocks[i].element.name) { return none }
    some(target.shape_of(types[i])) catch _ { none }
  })
}

pub type OutOfAddresses {}

pub fn Placement.new(saved: Scene, target: Catalog, pairing: Pairing = same_names) -> Placement {
  claim if succeeds { result.is_of(saved) and identical(result.pairing, pairing) }

  // A block is purged exactly when it's one of numbers that a purged pointer reaches, and that
  // holds the element of no pointer that's kept, or that becomes null only for its type.
  claim if succeeds {
    layouts = new_elements(saved, target, pairing)
    result.purged.size == saved.blocks.size and every i, is_purged in result.purged {
      is_purged
        == (purging.is_reached(saved, pairing, i)
          and not purging.is_shared(saved, layouts, pairing, i))
    }
  }

  claim if succeeds and not pairing.has_purges() { not result.purged.has(true) }

  // A block is kept, in the target's layout, exactly when the target has a layout for its type and
  // no rule drops or purges it.
  claim if succeeds {
    every i, name in retyping.element_types(saved, target, pairing) {
      is_dropped = pairing.drops_blocks_of(saved.blocks[i].element.name) or result.purged[i]
      match result.blocks[i] {
        some(block) =>
          not is_dropped and target.shape_of(name) returns shape and identical(block.element, shape)
        none => is_dropped or target.shape_of(name) fails
      }
    }
  }

  claim if succeeds {
    every entry in result.blocks {
      if entry is some(block) { block.end() <= target.machine.pointer.largest }
    }
  }

  // It only gives up if the blocks, with a small gap after each, really are too large.
  claim if fails {
    layouts = new_elements(saved, target, pairing)
    gone = purging.purged_blocks(saved, layouts, pairing)
    total = range_list(0, gone.size).sum(i => new_size(saved.blocks[i], layouts[i], gone[i]))
    0x1000 + total + 16 * gone.size > addresses.space_size(target.machine.pointer)
  }

  elements = new_elements(saved, target, pairing)
  purged = purging.purged_blocks(saved, elements, pairing)
  counts = saved.blocks.map(block => block.count())
  sizes = List.filled_by(elements.size, i => {
    BlockSize(if purged[i] { 0 } else { i128(counts[i]) * (elements[i]?.size else 0) })
  })

  prove every i, size in sizes { size == new_size(saved.blocks[i], elements[i], purged[i]) }
  starts = addresses.allocate(sizes, target.machine.pointer) else fail OutOfAddresses {}
  Placement {
    blocks: List.filled_by(elements.size, i => {
      if purged[i] { return none }
      some(NewBlock { address: starts[i], count: counts[i], element: try elements[i] })
    }),
    pairing,
    purged,
  }
}

// Whether it has a block for just those of `elements` that aren't none, at any addresses.
spec fn Placement.has_layouts(self, elements: [Frozen<Shape>?]) -> Bool {
  @blocks.size == elements.size
    and every i, element in elements { identical(@blocks[i]?.element, element) }
}

// A purge gives each pointer the line in the report that a drop would, or none if a drop gives
// none. `dropped` has the blocks that drops would leave.
pub proof fn purge_reports_as_drop_does(
  saved: Scene,
  target: Catalog,
  pairing: Pairing,
  dropped: Placement,
  place: Reference,
  pointer: Pointer,
) {
  claim if Placement(saved, target, pairing) returns purged
      and identical(dropped.pairing, pairing)
      and dropped.has_layouts(new_elements(saved, target, pairing))
      and purged.blocks.get(place.block) is some(some(holder))
      and slots.is_pointer_at(saved, place, :paired_with(holder.element), pairing, pointer)
      and pointers.outcome(saved, purged, pointer) returns after_purge
      and pointers.outcome(saved, dropped, pointer) returns after_drop {
    after_purge == after_drop
  }

  if Placement(saved, target, pairing) returns purged
      and identical(dropped.pairing, pairing)
      and dropped.has_layouts(new_elements(saved, target, pairing))
      and purged.blocks.get(place.block) is some(some(holder))
      and slots.is_pointer_at(saved, place, :paired_with(holder.element), pairing, pointer) {
    elements = new_elements(saved, target, pairing)
    prove identical(elements[place.block], some(holder.element))
    prove every home: Size {
      if purging.has_element_in(saved, elements, pairing, pointer, home) {
        purging.is_shared(saved, elements, pairing, home)
      }
    }

    pointers.only_its_element_matters(saved, purged, dropped, pointer)
  }
}
