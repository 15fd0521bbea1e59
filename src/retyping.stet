// Chooses the type that each block's elements have in the target.
//
// A struct is found by its new name. But no catalog mentions a loose block of numbers or pointers,
// except through the pointers to it. So when `indices: *u16` becomes `indices: *u32`, the block
// that it points to has to become one of u32s.
import ./catalog { Catalog }
import ./pairing { Pairing, same_names }
import ./references { Pointer }
import ./routes { Route }
import ./scene { Scene }
import ./slots
import ./type_names { TypeName, max_nesting }

// A loose block follows the first pointer that names its type, and keeps its type if none does. A
// pointer to an item says nothing about the arrays around it, so a later one may still resize them.
pub fn element_types(
  saved: Scene,
  target: Catalog,
  pairing: Pairing = same_names,
) -> List<TypeName> {
  claim result.size == saved.blocks.size
  claim every i, block in saved.blocks { may_become(pairing, block.element.name, result[i]) }

  var types = saved.blocks.map(block => pairing.new_type(block.element.name))

  // How many levels of each type, from the outside in, no pointer has decided yet.
  var open_levels = saved.blocks.map(block => {
    if block.element.name.is_loose() { level_count(block.element.name) } else { 0 }
  })

  var open_count = open_levels.count(levels => levels > 0)

  // A loose block joins the queue once its innermost type is decided, since its own pointers then
  // have new types.
  var queue = Deque<Size>()
  for number, levels in open_levels {
    if levels == 0 { queue.push_back(number) }
  }

  while open_count > 0 and queue.pop_front() is some(number) {
    // No decision changes a block's kind.
    invariant every i, block in saved.blocks { may_become(pairing, block.element.name, types[i]) }

    // That's because only a loose block is ever open.
    invariant every i, block in saved.blocks {
      if open_levels[i] > 0 { not block.element.name.holds_structs() }
    }

    // The pointers in a block that's dropped decide nothing.
    if pairing.drops_blocks_of(saved.blocks[number].element.name) { continue }
    new_element = target.shape_of(types[number]) catch _ { continue }
    for pointer in slots.pointers_in(saved, number, :paired_with(new_element), pairing) {
      reference = references.resolve(saved, pointer.address, :of_type(pointer.pointee)) catch _ {
        continue
      }

      (block, open) = (reference.block, open_levels[reference.block])
      if open == 0 { continue }

      name = saved.blocks[block].element.name
      level = level_count(name) - level_count(pointer.pointee)
      if level >= open { continue }
      proposed = retyped(name, reference.route, pointer, pairing) else continue
      prove may_become(pairing, name, proposed)
      if open == level_count(name) {
        queue.push_back(block)
      } else if not agree_from(open, proposed, types[block]) {
        continue
      }

      types[block] = proposed
      open_levels[block] = level
      if level == 0 { open_count -= 1 }
    }
  }

  types
}

// `[2][3]u8` has three levels. Level 0 is the whole, level 1 is `[3]u8` and level 2 is `u8`.
fn level_count(name: TypeName) -> Int {
  if name is :array(_, item) { 1 + level_count(item) } else { 1 }
}

// Whether two types are the same at `level`, whatever the lengths of the arrays around it.
fn agree_from(level: Int, one: TypeName, other: TypeName) -> Bool {
  match (one, other) {
    (:array(_, item), :array(_, other_item)) if level > 0 => agree_from(level - 1, item, other_item)
    else => one == other
  }
}

// A block of structs keeps its type, under its new name, and any other stays the same kind of
// value.
pub spec fn may_become(pairing: Pairing, name: TypeName, new: TypeName) -> Bool {
  new == pairing.renamed(name) or (not name.holds_structs() and pairing.converts(name, new))
}

// Returns `name` with the part at the end of `route` changed as the pointer's own type changed, or
// none if the pointer says nothing about that part.
fn retyped(
  name: TypeName,
  route: Route,
  pointer: Pointer,
  pairing: Pairing,
  depth: Size = 0,
) -> TypeName? {
  claim if result is some(new) { pairing.converts(name, new) }

  if route is :item(_, rest) and name is :array(length, item) {
    return :array(length, try retyped(item, rest, pointer, pairing, depth + 1))
  }

  if name != pointer.pointee or not pairing.converts(name, pointer.new_pointee) { return none }
  if depth + pointer.new_pointee.depth() > max_nesting { return none }
  copy pointer.new_pointee
}
