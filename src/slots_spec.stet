// Which pointers a walk has to find, in the terms that its claims use. None of this is ever run.
part of slots

// Whether the saved scene has this pointer at `place`, and it's one that's selected in its block.
pub spec fn is_pointer_at(
  saved: Scene,
  place: Reference,
  selection: Selection,
  pairing: Pairing,
  pointer: Pointer,
) -> Bool {
  opaque

  saved.blocks.get(place.block) is some(block)
    and address_in(saved, place) == pointer.address
    and pointee_along(block.element, place.route, same_names) == pointer.pointee
    and selected_along(block.element, selection, pairing, place.route) == pointer.new_pointee
}

// Whether a route leads to this slot, in a value that starts at `offset`.
spec fn leads_to(
  shape: Shape,
  selection: Selection,
  pairing: Pairing,
  offset: Int,
  route: Route,
  slot: Slot,
) -> Bool {
  offset_along(shape, route) == slot.offset - offset
    and pointee_along(shape, route, same_names) == slot.pointee
    and selected_along(shape, selection, pairing, route) == slot.new_pointee
}

// The new pointee of the pointer at the end of a route, or none if no pointer there is selected.
spec fn selected_along(
  shape: Shape,
  selection: Selection,
  pairing: Pairing,
  route: Route,
) -> TypeName? {
  match selection {
    :all => pointee_along(shape, route, same_names)
    :in_purged_fields if has_purged_field(pairing, route) => pointee_along(shape, route, same_names)
    :in_purged_fields => none
    :paired_with(new) => pointee_along(new, route, pairing)
  }
}

pub spec fn has_purged_field(pairing: Pairing, route: Route) -> Bool {
  match route {
    :here => false
    :item(_, rest) => has_purged_field(pairing, rest)
    :field(owner, name, rest) =>
      pairing.purges_field(owner, name) or has_purged_field(pairing, rest)
  }
}

proof fn numbers_hold_no_pointer(shape: Shape, route: Route) {
  claim if shape.name.holds_numbers() { pointee_along(shape, route, same_names) is none }

  if shape.parts is :array(_, item) and route is :item(_, rest) {
    numbers_hold_no_pointer(item, rest)
  }
}
