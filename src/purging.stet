// Finds the blocks of numbers that `purge` rules take along with the pointers that they drop.
import ./pairing { Pairing }
import ./pointers
import ./references
import ./retyping
import ./scene { Scene }
import ./shapes { Shape }
import ./type_names { TypeName }

// Says of each saved block whether a purge takes it along. `elements` has what each block's
// elements would be in the target if the purges were only drops.
pub fn purged_blocks(saved: Scene, elements: [Frozen<Shape>?], pairing: Pairing) -> List<Bool> {
  if pairing.purges.is_empty() { return List.filled(saved.blocks.size, false) }

  // Every pointer that's kept has to reach its element, so a block that one shares has to stay.
  var purged = reached_blocks(saved, pairing)
  for number, element in elements {
    for pointer in retyping.kept_pointers(saved, number, element else continue, pairing) {
      home = saved.addresses.find(pointer.address)?.block else continue
      if purged[home]
          and elements[home] is some(new_element)
          and pointers.would_be_kept(saved, pairing, pointer, new_element) {
        purged[home] = false
      }
    }
  }

  purged
}

// Says of each saved block whether it's one of numbers that a purged pointer points to or into.
fn reached_blocks(saved: Scene, pairing: Pairing) -> List<Bool> {
  machine = saved.catalog.machine
  var reached = List.filled(saved.blocks.size, false)
  for block in saved.blocks {
    var slots = List<Slot>()
    add_slots(edit slots, block.element, pairing, pairing.purges_blocks_of(block.element.name), 0)
    for slot in slots {
      for index in 0..block.count() {
        at = index * block.element.size + slot.offset
        address = machine.order.load(block.bytes, at, machine.pointer)
        home = references.referent(saved, address, slot.pointee)?.block else continue
        if holds_numbers(saved.blocks[home].element.name) { reached[home] = true }
      }
    }
  }

  reached
}

fn holds_numbers(name: TypeName) -> Bool {
  if name is :array(_, item) { holds_numbers(item) } else { name is :number(_) }
}

// A place in an element that holds a purged pointer.
data Slot { offset: Size, pointee: read TypeName }

// `is_purged` says whether a rule purges the whole of this value.
fn add_slots(
  edit slots: List<Slot>,
  shape: Shape,
  pairing: Pairing,
  is_purged: Bool,
  offset: Size,
) {
  from shape

  match shape.parts {
    :number(_) => {}
    :pointer(pointee) => if is_purged { slots.push(Slot { offset, pointee }) }
    :array(length, item) => for index in 0..length {
      add_slots(edit slots, item, pairing, is_purged, offset + index * item.size)
    }
    :record(record) => for field in record.fields {
      is_field_purged = is_purged or pairing.purges_field(record.name, field.name)
      add_slots(edit slots, field.shape, pairing, is_field_purged, offset + field.offset)
    }
  }
}
