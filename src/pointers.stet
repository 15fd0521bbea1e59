// Translates one pointer from the saved scene's addresses to the target's.
import ./placement { Placement }
import ./references { Miss, Reference, is_saved, old_address }
import ./routes { offset_along }
import ./scene { Scene }
import ./type_names { TypeName }

// Why a pointer has to become null.
pub table Dangling | explanation: Str {
  nothing_saved    | "points to nothing saved"
  no_element       | "points into padding, or into the middle of a value"
  element_dropped  | "points to an element that the target doesn't have"
  wrong_type       | "points to an element whose type the target's pointer doesn't allow"
}

// Returns the address of a reference's element in the converted scene.
spec fn new_address(placed: Placement, reference: Reference) -> Int? {
  block = try try placed.blocks.get(reference.block)
  inside = try offset_along(block.element, reference.route)
  block.address + reference.index * block.element.size + inside
}

// `pointee` is the type that the saved pointer was declared to point to, and `new_pointee` is the
// one that the target declares.
pub fn translate(
  saved: Scene,
  placed: Placement,
  address: u64,
  pointee: TypeName,
  new_pointee: TypeName,
) -> u64 {
  // The old address and the new one are of the same block, index and fields.
  claim if succeeds and address != 0 {
    any reference: Reference {
      old_address(saved, reference) == address and new_address(placed, reference) == result
    }
  }

  // Null stays null, and no other pointer becomes null unless the caller is told.
  claim if address == 0 { succeeds and result == 0 } else if succeeds { result != 0 }
  claim (fails Dangling.nothing_saved) == (address != 0 and not is_saved(saved, address))

  if address == 0 { return 0 }

  // Where the saved pointer has no type, the target's may still say which element is meant.
  meant = if pointee is :void { new_pointee } else { pointee }
  reference = references.resolve(saved, address, meant) catch miss {
    match miss {
      :nothing_saved => fail Dangling.nothing_saved
      :no_element => fail Dangling.no_element
    }
  }

  part = routes.follow(saved.blocks[reference.block].element, reference.route)
    else panic("a reference's route was found in its block's element")
  block = placed.blocks[reference.block] else fail Dangling.element_dropped
  new_part = routes.follow(block.element, reference.route) else fail Dangling.element_dropped
  if not part.shape.name.converts_to(new_part.shape.name) { fail Dangling.element_dropped }

  // A pointer that was cast is as good as it ever was, so long as neither type has changed.
  is_unchanged = new_pointee == pointee and new_part.shape.name == part.shape.name
  if not (new_pointee is :void or new_pointee == new_part.shape.name or is_unchanged) {
    fail Dangling.wrong_type
  }

  u64(block.address + reference.index * block.element.size + new_part.offset)
}
