// What becomes of a pointer, in the terms that claims use. None of this is ever run.
part of pointers

// Returns the address of a reference's element in the converted scene.
spec fn new_address(placed: Placement, reference: Reference) -> Int? {
  block = try try placed.blocks.get(reference.block)
  inside = try new_offset_along(block.element, reference.route, placed.pairing)
  block.address + reference.index * block.element.size + inside
}

spec fn new_shape(placed: Placement, reference: Reference) -> Shape? {
  block = try try placed.blocks.get(reference.block)
  new_shape_along(block.element, reference.route, placed.pairing)
}

// Whether the target still has an element, if the elements of its block become `new_element`s.
spec fn survives_in(
  saved: Scene,
  pairing: Pairing,
  reference: Reference,
  new_element: Shape,
) -> Bool {
  saved.blocks.get(reference.block) is some(block)
    and routes.survives(block.element, new_element, pairing, reference.route)
}

// The same, once the blocks have been placed.
spec fn survives(saved: Scene, placed: Placement, reference: Reference) -> Bool {
  placed.blocks.get(reference.block) is some(some(block))
    and survives_in(saved, placed.pairing, reference, block.element)
}

// Whether the scene can't settle that `kept` is where a pointer should go. That's so if it was
// cast, or if it has no type in either build and something that it may have meant isn't there.
pub spec fn is_guess(saved: Scene, placed: Placement, pointer: Pointer, kept: u64) -> Bool {
  if pointer.address == 0 { return false }
  if pointer.pointee is not :void {
    return not references.starts_there(saved, pointer.address, pointer.pointee)
  }

  pointer.new_pointee is :void and any meaning: Reference {
    old_address(saved, meaning) == pointer.address
      and not (survives(saved, placed, meaning) and new_address(placed, meaning) == kept)
  }
}

// Whether a pointer means an element that survives, if the elements of the block that it's in
// become `new_element`s. Such a pointer is kept, or becomes null only for its type.
pub spec fn has_element(
  saved: Scene,
  pairing: Pairing,
  pointer: Pointer,
  new_element: Shape,
) -> Bool {
  opaque

  not is_end_pointer(saved, pointer.address, pointer.pointee) and any reference: Reference {
    means(saved, pointer.address, wanted_by(pointer, pairing), reference)
      and survives_in(saved, pairing, reference, new_element)
  }
}

// What the report says of a pointer.
pub type Outcome = exact | guessed | nulled(NullReason)

// Only claims call this. It isn't a spec function, since `translate` isn't proved to return.
pub fn outcome(saved: Scene, placed: Placement, pointer: Pointer) -> Outcome {
  translated = translate(saved, placed, pointer) catch reason { return :nulled(reason) }
  if translated.is_guess { :guessed } else { :exact }
}

// A pointer's outcome doesn't depend on where the blocks go, or on whether one that lacks its
// element is left out.
pub proof fn only_its_element_matters(
  saved: Scene,
  placed: Placement,
  other: Placement,
  pointer: Pointer,
) {
  require identical(placed.pairing, other.pairing)
  require placed.blocks.size == saved.blocks.size, other.blocks.size == saved.blocks.size
  require every i, block in saved.blocks {
    if pointer.address != 0 and block.has(pointer.address) {
      identical(placed.blocks[i]?.element, other.blocks[i]?.element)
        or (placed.blocks[i] is none
          and other.blocks[i] is some(new)
          and not has_element(saved, other.pairing, pointer, new.element))
    }
  }

  claim if outcome(saved, placed, pointer) returns own
      and outcome(saved, other, pointer) returns others {
    own == others
  }
}

// Two elements share no byte in the target, unless one was a part of the other all along. What was
// shared needs no such proof, since an element has only one `new_address`.
pub proof fn separate_elements_stay_separate(
  saved: Scene,
  placed: Placement,
  one: Reference,
  other: Reference,
) {
  require placed.is_of(saved)
  require old_address(saved, one) is not none, old_address(saved, other) is not none
  require not one.contains(other), not other.contains(one)

  claim if new_address(placed, one) is some(start)
      and new_shape(placed, one) is some(shape)
      and new_address(placed, other) is some(other_start)
      and new_shape(placed, other) is some(other_shape) {
    start + shape.size <= other_start or other_start + other_shape.size <= start
  }

  if placed.blocks[one.block] is some(block) and placed.blocks[other.block] is some(other_block) {
    shapes.items_are_apart(one.index, block.count, block.element.size)
    shapes.items_are_apart(other.index, other_block.count, other_block.element.size)
    if one.block == other.block and one.index == other.index {
      element = saved.blocks[one.block].element
      routes.parts_are_apart(element, block.element, placed.pairing, one.route, other.route)
    }
  }
}
