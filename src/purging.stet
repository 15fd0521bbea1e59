// Finds the blocks of numbers that `purge` rules take along with the pointers that they drop.
import ./pairing { Pairing, same_names }
import ./pointers
import ./references { Pointer, Reference, address_in, is_end_pointer, old_address }
import ./retyping
import ./routes { Route, offset_along, pointee_along }
import ./scene { Block, Scene }
import ./shapes { Shape }
import ./type_names { TypeName }

part purging_spec

// Says of each saved block whether a purge takes it along. `elements` has what each block's
// elements would be in the target if the purges were only drops.
pub fn purged_blocks(saved: Scene, elements: [Frozen<Shape>?], pairing: Pairing) -> List<Bool> {
  claim result.size == saved.blocks.size
  claim every home, is_purged in result {
    is_purged
      == (is_reached(saved, pairing, home) and not is_shared(saved, elements, pairing, home))
  }

  claim if not pairing.has_purges() { not result.has(true) }

  if not pairing.has_purges() {
    prove every home: Size { not is_reached(saved, pairing, home) } by {
      prove every place: Reference { not is_purged_pointer_into(saved, pairing, place, home) } by {
        if saved.blocks.get(place.block) is some(block) {
          no_struct_is_purged(pairing, block.element.name)
          no_field_is_purged(pairing, place.route)
        }
      }
    }

    return List.filled(saved.blocks.size, false)
  }

  // Every pointer that's kept has to reach its element, so a block that one shares has to stay. So
  // does one that a pointer only loses for its type, since the data may still be in use.
  var purged = reached_blocks(saved, pairing)
  for number in 0..elements.size {
    invariant every home, flag in purged {
      flag
        == (is_reached(saved, pairing, home) and not any other: Size {
          other < number and is_shared_by(saved, elements, pairing, other, home)
        })
    }

    spare_shared(saved, elements, pairing, number, edit purged)
  }

  purged
}

// Takes out of `purged` each block that holds the element of a pointer in the block `number`.
fn spare_shared(
  saved: Scene,
  elements: [Frozen<Shape>?],
  pairing: Pairing,
  number: Size,
  edit purged: [Bool],
) {
  claim every home, flag in purged {
    flag == ((old purged)[home] and not is_shared_by(saved, elements, pairing, number, home))
  }

  new_element = elements[number] else return
  found = retyping.paired_pointers(saved, number, new_element, pairing)
  for done, pointer in found {
    invariant every home, flag in purged {
      flag
        == ((old purged)[home] and not any each in found[..done] {
          has_element_in(saved, elements, pairing, each, home)
        })
    }

    home = saved.addresses.find(pointer.address)?.block else continue
    if purged[home]
        and elements[home] is some(element)
        and pointers.finds_element(saved, pairing, pointer, element) {
      purged[home] = false
    }
  }
}

// Says of each saved block whether it's one of numbers that a purged pointer points to or into.
fn reached_blocks(saved: Scene, pairing: Pairing) -> List<Bool> {
  claim result.size == saved.blocks.size
  claim every home, flag in result { flag == is_reached(saved, pairing, home) }

  var reached = List.filled(saved.blocks.size, false)
  for number in 0..saved.blocks.size {
    invariant every home, flag in reached {
      flag == any place: Reference {
        place.block < number and is_purged_pointer_into(saved, pairing, place, home)
      }
    }

    spec before = reached
    homes = blocks_pointed_into(saved, number, pairing)
    for done, home in homes {
      invariant every i, flag in reached { flag == (before[i] or homes[..done].has(i)) }

      reached[home] = true
    }
  }

  List.filled_by(
    reached.size,
    i => reached[i] and saved.blocks[i].element.name.innermost() is :number(_),
  )
}

// Returns the blocks that the purged pointers in one block point to or into.
fn blocks_pointed_into(saved: Scene, number: Size, pairing: Pairing) -> List<Size> {
  claim every home in result {
    any place: Reference {
      place.block == number and is_purged_pointer_into(saved, pairing, place, home)
    }
  }

  claim every place: Reference, home: Size {
    if place.block == number and is_purged_pointer_into(saved, pairing, place, home) {
      result.has(home)
    }
  }

  block = saved.blocks[number]
  machine = saved.catalog.machine
  is_purged = pairing.purges_blocks_of(block.element.name)
  var slots = List<Slot>(), found = List<Size>()
  add_slots(edit slots, block.element, pairing, is_purged, 0)
  for done, slot in slots {
    invariant every home in found {
      any place: Reference {
        place.block == number and is_purged_pointer_into(saved, pairing, place, home)
      }
    }

    invariant every each in slots[..done], i in 0..block.count(), home: Size {
      if slot_points_into(saved, block, i, each, home) { found.has(home) }
    }

    for index in 0..block.count() {
      invariant every home in found {
        any place: Reference {
          place.block == number and is_purged_pointer_into(saved, pairing, place, home)
        }
      }

      invariant every i in 0..index, home: Size {
        if slot_points_into(saved, block, i, slot, home) { found.has(home) }
      }

      at = index * block.element.size + slot.offset
      address = machine.order.load(block.bytes, at, machine.pointer)
      home = block_pointed_into(saved, address, slot.pointee) else continue
      prove every route: Route {
        if leads_to(block.element, pairing, is_purged, 0, route, slot) {
          is_purged_pointer_into(saved, pairing, Reference { block: number, index, route }, home)
        }
      }

      found.push(home)
    }
  }

  prove every slot: Slot, i: Size, home: Size {
    if slots.has(slot) and i < block.count() and slot_points_into(saved, block, i, slot, home) {
      found.has(home)
    }
  }

  prove every place: Reference, home: Size {
    if place.block == number and is_purged_pointer_into(saved, pairing, place, home) {
      offset_along(block.element, place.route) is some(offset)
        and pointee_along(block.element, place.route, same_names) is some(pointee)
        and slots.has(Slot { offset, pointee })
        and place.index < block.count()
        and slot_points_into(saved, block, place.index, Slot { offset, pointee }, home)
    }
  }

  found
}

spec fn slot_points_into(saved: Scene, block: Block, index: Int, slot: Slot, home: Int) -> Bool {
  block.address_at(saved.catalog.machine, index * block.element.size + slot.offset) is some(address)
    and points_into(saved, address, slot.pointee, home)
}

fn block_pointed_into(saved: Scene, address: u64, pointee: TypeName) -> Size? {
  claim every home: Size {
    (result == home) == points_into(saved, address, pointee, home)
  }

  found = references.referent(saved, Pointer.as_saved(address, pointee)) catch _ { return none }
  found.reference.block
}

// A place in an element that holds a purged pointer.
data Slot { offset: Size, pointee: read TypeName }

// Whether a route leads to this slot, in a value that starts at `offset`.
spec fn leads_to(
  shape: Shape,
  pairing: Pairing,
  is_purged: Bool,
  offset: Int,
  route: Route,
  slot: Slot,
) -> Bool {
  (is_purged or has_purged_field(pairing, route))
    and offset_along(shape, route) == slot.offset - offset
    and pointee_along(shape, route, same_names) == slot.pointee
}

// `is_purged` says whether a rule purges the whole of this value.
fn add_slots(
  edit slots: List<Slot>,
  shape: Shape,
  pairing: Pairing,
  is_purged: Bool,
  offset: Size,
) {
  from shape

  claim every slot: Slot {
    slots.has(slot)
      == ((old slots).has(slot)
        or any route: Route { leads_to(shape, pairing, is_purged, offset, route, slot) })
  }

  match shape.parts {
    :number(_) => {}
    :pointer(pointee) => if is_purged {
      slot = Slot { offset, pointee }
      prove leads_to(shape, pairing, is_purged, offset, :here, slot)
      slots.push(slot)
    }
    :array(length, item) => for index in 0..length {
      invariant every slot: Slot {
        slots.has(slot)
          == ((old slots).has(slot) or any route: Route {
            leads_to(shape, pairing, is_purged, offset, route, slot)
              and route is :item(i, _)
              and i < index
          })
      }

      prove every rest: Route, slot: Slot {
        leads_to(item, pairing, is_purged, offset + index * item.size, rest, slot)
          == leads_to(shape, pairing, is_purged, offset, :item(index, rest), slot)
      }

      add_slots(edit slots, item, pairing, is_purged, offset + index * item.size)
    }
    :record(record) => for done, field in record.fields {
      invariant every slot: Slot {
        slots.has(slot)
          == ((old slots).has(slot) or any route: Route {
            leads_to(shape, pairing, is_purged, offset, route, slot)
              and route.enters(record.fields[..done])
          })
      }

      is_field_purged = is_purged or pairing.purges_field(record.name, field.name)
      prove every rest: Route, slot: Slot {
        leads_to(field.shape, pairing, is_field_purged, offset + field.offset, rest, slot)
          == leads_to(
            shape,
            pairing,
            is_purged,
            offset,
            :field(record.name, field.name, rest),
            slot,
          )
      }

      add_slots(edit slots, field.shape, pairing, is_field_purged, offset + field.offset)
    }
  }
}
