// Which blocks a purge has to take, in the terms that its claims use. None of this is ever run.
part of purging

// Whether `home` is a block of numbers that a purged pointer points to or into.
pub spec fn is_reached(saved: Scene, pairing: Pairing, home: Int) -> Bool {
  saved.blocks.get(home) is some(block)
    and block.element.name.holds_numbers()
    and any place: Reference { is_purged_pointer_into(saved, pairing, place, home) }
}

spec fn is_purged_pointer_into(
  saved: Scene,
  pairing: Pairing,
  place: Reference,
  home: Int,
) -> Bool {
  any pointer: Pointer {
    is_purged_at(saved, pairing, place, pointer) and points_into(saved, pointer, home)
  }
}

// Whether the saved scene has this pointer at `place`, and a rule purges it.
spec fn is_purged_at(saved: Scene, pairing: Pairing, place: Reference, pointer: Pointer) -> Bool {
  saved.blocks.get(place.block) is some(block)
    and (pairing.purges_blocks_of(block.element.name) or has_purged_field(pairing, place.route))
    and slots.is_pointer_at(saved, place, :all, pairing, pointer)
}

// An end pointer doesn't count, and nor does one where no element starts.
spec fn points_into(saved: Scene, pointer: Pointer, home: Int) -> Bool {
  opaque

  not is_end_pointer(saved, pointer.address, pointer.pointee) and any element: Reference {
    element.block == home and old_address(saved, element) == pointer.address
  }
}

// Whether a pointer into the block `home` would be kept, or become null only for its type, if the
// purges were only drops.
pub spec fn is_shared(
  saved: Scene,
  elements: [Frozen<Shape>?],
  pairing: Pairing,
  home: Int,
) -> Bool {
  any number: Size { is_shared_by(saved, elements, pairing, number, home) }
}

spec fn is_shared_by(
  saved: Scene,
  elements: [Frozen<Shape>?],
  pairing: Pairing,
  number: Int,
  home: Int,
) -> Bool {
  elements.get(number) is some(some(element)) and any place: Reference, pointer: Pointer {
    place.block == number
      and slots.is_pointer_at(saved, place, :paired_with(element), pairing, pointer)
      and has_element_in(saved, elements, pairing, pointer, home)
  }
}

// Whether this pointer's element is in the block `home`, and would survive if that block did.
pub spec fn has_element_in(
  saved: Scene,
  elements: [Frozen<Shape>?],
  pairing: Pairing,
  pointer: Pointer,
  home: Int,
) -> Bool {
  saved.blocks.get(home) is some(block)
    and pointer.address != 0
    and block.has(pointer.address)
    and elements.get(home) is some(some(new_element))
    and pointers.has_element(saved, pairing, pointer, new_element)
}

proof fn no_field_is_purged(pairing: Pairing, route: Route) {
  require not pairing.has_purges()

  claim not has_purged_field(pairing, route)
}
