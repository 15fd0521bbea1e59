// Translates one pointer from the saved scene's addresses to the target's.
import ./pairing { Pairing }
import ./placement { Placement }
import ./references {
  Dangling, Pointer, Reference, Referent, is_end_pointer, is_saved, means, old_address, old_shape,
  wanted_by,
}
import ./routes { Part, Route, new_offset_along, new_shape_along, offset_along }
import ./scene { Scene }
import ./shapes { Shape }

part pointers_spec

// Why a pointer has to become null. With the first three, it was already dangling.
pub table NullReason | explanation: Str {
  nothing_saved      | "points to nothing saved"
  past_end           | "points just past the end of an array or a block"
  no_element         | "points into padding, or into the middle of a value"
  element_dropped    | "points to an element that the target doesn't have"
  wrong_type         | "points to an element whose type the target's pointer doesn't allow"
}

pub data Translated { address: u64, is_guess: Bool }

pub fn translate(saved: Scene, placed: Placement, pointer: Pointer) -> Translated {
  spec address = pointer.address
  spec wanted = wanted_by(pointer, placed.pairing)
  spec seeks_element = address != 0 and not is_end_pointer(saved, address, pointer.pointee)

  // The new address is that of the very element that the pointer meant, and not of another that
  // shared its old address.
  claim if succeeds and address != 0 {
    any reference: Reference {
      means(saved, address, wanted, reference) and new_address(placed, reference) == result.address
    }
  }

  // An end pointer never comes out pointing at anything, and no other pointer is taken for one.
  claim (fails NullReason.past_end) == is_end_pointer(saved, address, pointer.pointee)

  // A pointer whose element survives is kept, unless the target would read it as another type.
  claim every reference: Reference {
    if seeks_element and means(saved, address, wanted, reference) {
      new_type = new_shape(placed, reference)?.name
      is_as_before = pointer.new_pointee == placed.pairing.renamed(pointer.pointee)
        and old_shape(saved, reference) is some(own)
        and new_type == placed.pairing.renamed(own.name)
      if not survives(saved, placed, reference) {
        fails NullReason.element_dropped
      } else if pointer.new_pointee is :void or new_type == pointer.new_pointee or is_as_before {
        succeeds and new_address(placed, reference) == result.address
      } else {
        fails NullReason.wrong_type
      }
    }
  }

  // So a purge, which has to know before the blocks are placed, can tell which pointers need one.
  claim every number, block in saved.blocks {
    if address != 0 and block.has(address) and placed.blocks.get(number) is some(some(new)) {
      (succeeds or fails NullReason.wrong_type)
        == has_element(saved, placed.pairing, pointer, new.element)
    }
  }

  // The whole of the element that it points to is inside that element's new block.
  claim every reference: Reference {
    if succeeds
        and address != 0
        and placed.is_of(saved)
        and means(saved, address, wanted, reference) {
      placed.blocks[reference.block] is some(home)
        and new_shape(placed, reference) is some(shape)
        and home.address <= result.address
        and result.address + shape.size <= home.end()
    }
  }

  // The caller is told of each guess, and of nothing else as one.
  claim if succeeds {
    result.is_guess == is_guess(saved, placed, pointer, result.address)
  }

  // Null stays null, and no other pointer becomes null unless the caller is told.
  claim if address == 0 {
    succeeds and result.address == 0
  } else if succeeds {
    result.address != 0
  }

  claim (fails NullReason.nothing_saved) == (seeks_element and not is_saved(saved, address))
  claim (fails NullReason.no_element)
    == (seeks_element
      and is_saved(saved, address)
      and every reference: Reference { old_address(saved, reference) != address })

  if pointer.address == 0 { return Translated { address: 0, is_guess: false } }

  pairing = placed.pairing
  Referent { reference, part } = references.referent(saved, pointer, pairing) catch dangling {
    fail reason_to_report(saved, pointer, dangling)
  }

  block = placed.blocks[reference.block] else fail NullReason.element_dropped
  new_part = surviving_part(part.shape, block.element, reference.route, pairing)
    else fail NullReason.element_dropped

  // A pointer that was cast is kept, as a guess, so long as neither type has changed.
  is_allowed = pointer.new_pointee is :void
    or pointer.new_pointee == new_part.shape.name
    or (pairing.becomes(pointer.pointee, pointer.new_pointee)
      and pairing.becomes(part.shape.name, new_part.shape.name))
  if not is_allowed { fail NullReason.wrong_type }

  // Each part of the block's element that starts there is something that a `*void` may have meant.
  element = saved.blocks[reference.block].element
  prove every route: Route {
    meaning = Reference { ..reference, route }
    if offset_along(element, route) == part.offset {
      old_address(saved, meaning) == pointer.address
    }
  }

  Translated {
    address: u64(block.address + reference.index * block.element.size + new_part.offset),
    is_guess: if pointer.pointee is :void {
      pointer.new_pointee is :void
        and not move_together(element, part.offset, block.element, new_part.offset, pairing)
    } else {
      part.shape.name != pointer.pointee
    },
  }
}

// Whether `translate` would find a pointer's element, were its block placed with elements of
// `new_element`.
pub fn finds_element(saved: Scene, pairing: Pairing, pointer: Pointer, new_element: Shape) -> Bool {
  claim result == has_element(saved, pairing, pointer, new_element)

  found = references.referent(saved, pointer, pairing) catch _ { return false }
  surviving_part(found.part.shape, new_element, found.reference.route, pairing) is not none
}

// An end pointer is reported as one even if it's also in padding or in no block. That takes another
// search, which `referent` leaves to the one caller that needs a reason.
inline fn reason_to_report(saved: Scene, pointer: Pointer, dangling: Dangling) -> NullReason {
  if dangling is :past_end or references.is_at_end(saved, pointer.address, pointer.pointee) {
    return :past_end
  }

  if dangling is :nothing_saved { :nothing_saved } else { :no_element }
}

// Returns what the saved `shape` at the end of `route` becomes in its block's new element, or none
// if it's dropped.
inline fn surviving_part(
  shape: Shape,
  new_element: Shape,
  route: Route,
  pairing: Pairing,
) -> Part? {
  from new_element

  new_part = try routes.follow(new_element, route, pairing)
  if pairing.converts(shape.name, new_part.shape.name) { new_part } else { none }
}

// Whether all the parts that start at `offset` survive, and start at `new_offset`, given that the
// outermost does. The others lie between it and the innermost, so that one settles it.
fn move_together(
  shape: Shape,
  offset: Size,
  new: Shape,
  new_offset: Size,
  pairing: Pairing,
) -> Bool {
  claim result or any stray: Route {
    offset_along(shape, stray) == offset
      and not (routes.survives(shape, new, pairing, stray)
        and new_offset_along(new, stray, pairing) == new_offset)
  }

  claim every outer: Route, other: Route {
    if result
        and new_offset_along(new, outer, pairing) == new_offset
        and outer.contains(other)
        and offset_along(shape, other) == offset {
      routes.survives(shape, new, pairing, other)
        and new_offset_along(new, other, pairing) == new_offset
    }
  } by {
    routes.outer_survives_if_inner_does(shape, new, pairing, outer, other)
    if routes.innermost(shape, offset) is some(inner) {
      routes.outer_survives_if_inner_does(shape, new, pairing, other, inner)
    }
  }

  route = routes.innermost(shape, offset) else panic("a part starts at this offset")
  part = routes.follow(shape, route) else panic("the route was found in this shape")
  surviving_part(part.shape, new, route, pairing)?.offset == new_offset
}
