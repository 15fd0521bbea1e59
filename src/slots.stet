// The walk over the pointers that a saved block holds.
import ./pairing { Pairing, same_names }
import ./references { Pointer, Reference, address_in }
import ./routes { Route, offset_along, pointee_along }
import ./scene { Scene }
import ./shapes { Field, Record, Shape }
import ./type_names { TypeName }

part slots_spec

// Which of a saved value's pointers a walk finds. Only `paired_with` has a target to give them new
// types, so the others find them as they were saved.
pub type Selection =
  | all
  | in_purged_fields         // those in a field that a rule purges, at any depth
  | paired_with(read Shape)  // those that the value's new shape has a pointer for

// Returns the selected pointers of the block `number`, in order, but for those that are null.
pub fn pointers_in(
  saved: Scene,
  number: Size,
  selection: Selection,
  pairing: Pairing,
) -> List<Pointer> {
  claim every pointer in result {
    pointer.address != 0 and any place: Reference {
      place.block == number and is_pointer_at(saved, place, selection, pairing, pointer)
    }
  }

  claim every place: Reference, pointer: Pointer {
    if place.block == number and is_pointer_at(saved, place, selection, pairing, pointer) {
      pointer.address == 0 or result.has(pointer)
    }
  }

  block = saved.blocks[number]
  if is_all_numbers(block.element) { return [] }

  machine = saved.catalog.machine
  var slots = List<Slot>(), found = List<Pointer>()
  add_slots(edit slots, block.element, selection, pairing, 0)
  for index in 0..block.count() {
    invariant every pointer in found {
      pointer.address != 0 and any place: Reference {
        place.block == number and is_pointer_at(saved, place, selection, pairing, pointer)
      }
    }

    invariant every place: Reference, pointer: Pointer {
      if place.block == number
          and place.index < index
          and is_pointer_at(saved, place, selection, pairing, pointer) {
        pointer.address == 0 or found.has(pointer)
      }
    }

    spec before = found
    for done, slot in slots {
      invariant every pointer in found {
        pointer.address != 0 and any place: Reference {
          place.block == number and is_pointer_at(saved, place, selection, pairing, pointer)
        }
      }

      invariant every pointer in before { found.has(pointer) }
      invariant every each in slots[..done] {
        if block.address_at(machine, index * block.element.size + each.offset) is some(held) {
          held == 0 or found.has(Pointer {
            address: held,
            pointee: each.pointee,
            new_pointee: each.new_pointee,
          })
        }
      }

      at = index * block.element.size + slot.offset
      address = machine.order.load(block.bytes, at, machine.pointer)
      if address == 0 { continue }
      pointer = Pointer { address, pointee: slot.pointee, new_pointee: slot.new_pointee }
      prove every route: Route {
        if leads_to(block.element, selection, pairing, 0, route, slot) {
          is_pointer_at(
            saved,
            Reference { block: number, index, route },
            selection,
            pairing,
            pointer,
          )
        }
      }

      found.push(pointer)
    }

    prove every place: Reference, pointer: Pointer {
      if place.block == number and is_pointer_at(saved, place, selection, pairing, pointer) {
        offset_along(block.element, place.route) is some(offset)
          and slots.has(Slot { offset, pointee: pointer.pointee, new_pointee: pointer.new_pointee })
      }
    }
  }

  found
}

// A place in an element that holds a selected pointer.
data Slot { offset: Size, pointee: read TypeName, new_pointee: read TypeName }

// Adds the slots of a value that starts at `offset`.
fn add_slots(
  edit slots: List<Slot>,
  shape: Shape,
  selection: Selection,
  pairing: Pairing,
  offset: Size,
) {
  from shape, selection

  claim every slot: Slot {
    slots.has(slot)
      == ((old slots).has(slot)
        or any route: Route { leads_to(shape, selection, pairing, offset, route, slot) })
  }

  match shape.parts {
    :number(_) => {}
    :pointer(pointee) => {
      slot = Slot { offset, pointee, new_pointee: selection.of_pointer(pointee) else return }
      prove leads_to(shape, selection, pairing, offset, :here, slot)
      slots.push(slot)
    }
    :array(length, item) => {
      (count, inner) = selection.of_items(length) else return
      for index in 0..count {
        invariant every slot: Slot {
          slots.has(slot)
            == ((old slots).has(slot) or any route: Route {
              leads_to(shape, selection, pairing, offset, route, slot)
                and route is :item(i, _)
                and i < index
            })
        }

        prove every rest: Route, slot: Slot {
          leads_to(item, inner, pairing, offset + index * item.size, rest, slot)
            == leads_to(shape, selection, pairing, offset, :item(index, rest), slot)
        }

        add_slots(edit slots, item, inner, pairing, offset + index * item.size)
      }
    }
    :record(record) => for done, field in record.fields {
      invariant every slot: Slot {
        slots.has(slot)
          == ((old slots).has(slot) or any route: Route {
            leads_to(shape, selection, pairing, offset, route, slot)
              and route.enters(record.fields[..done])
          })
      }

      if is_all_numbers(field.shape) { continue }
      inner = selection.of_field(record, field, pairing) else continue
      prove every rest: Route, slot: Slot {
        leads_to(field.shape, inner, pairing, offset + field.offset, rest, slot) == leads_to(
          shape,
          selection,
          pairing,
          offset,
          :field(record.name, field.name, rest),
          slot,
        )
      }

      add_slots(edit slots, field.shape, inner, pairing, offset + field.offset)
    }
  }
}

// Most of a scene is numbers, which the walk needn't look at.
inline fn is_all_numbers(shape: Shape) -> Bool {
  claim every route: Route {
    if result { pointee_along(shape, route, same_names) is none }
  } by {
    numbers_hold_no_pointer(shape, route)
  }

  shape.name.innermost() is :number(_)
}

// Returns a pointer's new pointee, or none if it isn't selected.
inline fn Selection.of_pointer(self, pointee: TypeName) -> read TypeName? {
  from self, pointee

  match self {
    :all => pointee
    :in_purged_fields => none
    :paired_with(new) => if new.parts is :pointer(new_pointee) { new_pointee } else { none }
  }
}

// Returns how many of an array's items to walk, and what's selected in each.
inline fn Selection.of_items(self, length: Size) -> (Size, Selection)? {
  from self

  :paired_with(new) = self else return (length, self)
  :array(new_length, new_item) = new.parts else return none
  (min(length, new_length), :paired_with(new_item))
}

// Returns what's selected in one of a struct's fields, or none if it isn't walked.
inline fn Selection.of_field(self, owner: Record, field: Field, pairing: Pairing) -> Selection? {
  from self

  match self {
    :all => self
    :in_purged_fields => if pairing.purges_field(owner.name, field.name) { :all } else { self }
    :paired_with(new) => {
      :record(new_record) = new.parts else return none
      if new_record.name != pairing.struct_name(owner.name) { return none }
      :paired_with((try pairing.partner(owner.name, field.name, new_record)).shape)
    }
  }
}
