// Chooses the type that each block's elements have in the target.
//
// A struct is found by its name. But no catalog mentions a loose block of numbers or pointers,
// except through the pointers to it. So when `indices: *u16` becomes `indices: *u32`, the block
// that it points to has to become one of u32s.
import ./catalog { Catalog }
import ./references
import ./routes { Route }
import ./scene { Scene }
import ./shapes { Shape }
import ./type_names { TypeName, max_nesting }

// A loose block follows the first pointer that names its type, and keeps its type if none does.
pub fn element_types(saved: Scene, target: Catalog) -> List<TypeName> {
  claim result.size == saved.blocks.size
  claim every i, block in saved.blocks { may_become(block.element.name, result[i]) }

  var types = saved.blocks.map(block => block.element.name)
  var is_open = types.map(name => is_loose(name))
  var open_count = is_open.count(each => each)

  // A loose block joins the queue once it's settled, since its own pointers then have new types.
  var queue = Deque<Size>()
  for number, is_undecided in is_open {
    if not is_undecided { queue.push_back(number) }
  }

  while open_count > 0 and queue.pop_front() is some(number) {
    invariant every i, block in saved.blocks { may_become(block.element.name, types[i]) }
    invariant every i, block in saved.blocks {
      if is_open[i] { types[i] == block.element.name and is_loose(types[i]) }
    }

    new_element = target.shape_of(types[number]) catch _ { continue }  // The block is dropped.
    for pointer in kept_pointers(saved, number, new_element) {
      reference = references.resolve(saved, pointer.address, pointer.pointee) catch _ { continue }
      if not is_open[reference.block] { continue }
      types[reference.block] =
        retyped(types[reference.block], reference.route, pointer) else continue
      is_open[reference.block] = false
      open_count -= 1
      queue.push_back(reference.block)
    }
  }

  types
}

// A block of structs keeps its type, and any other stays the same kind of value.
pub spec fn may_become(name: TypeName, new: TypeName) -> Bool {
  new == name or (not holds_structs(name) and name.converts_to(new))
}

pub spec fn holds_structs(name: TypeName) -> Bool {
  if name is :array(_, item) { holds_structs(item) } else { name is :record(_) }
}

fn is_loose(name: TypeName) -> Bool {
  claim result == not holds_structs(name)

  match name {
    :array(_, item) => is_loose(item)
    :record(_) => false
    :void | :number(_) | :pointer(_) => true
  }
}

data Pointer { address: u64, pointee: read TypeName, new_pointee: read TypeName }

// Returns `name` with the part at the end of `route` changed as the pointer's own type changed, or
// none if the pointer says nothing about that part.
fn retyped(name: TypeName, route: Route, pointer: Pointer, depth: Size = 0) -> TypeName? {
  claim if result is some(new) { name.converts_to(new) }

  if route is :item(_, rest) and name is :array(length, item) {
    return :array(length, try retyped(item, rest, pointer, depth + 1))
  }

  if name != pointer.pointee or not name.converts_to(pointer.new_pointee) { return none }
  if depth + pointer.new_pointee.depth() > max_nesting { return none }
  copy pointer.new_pointee
}

// Returns the pointers in a block that aren't null, and that the target still has a place for.
fn kept_pointers(saved: Scene, number: Size, new_element: Shape) -> List<Pointer> {
  block = saved.blocks[number]
  machine = saved.catalog.machine
  var slots = List<Slot>(), found = List<Pointer>()
  add_slots(edit slots, block.element, new_element, 0)
  for index in 0..block.count() {
    for slot in slots {
      at = index * block.element.size + slot.offset
      address = machine.order.load(block.bytes, at, machine.pointer)
      if address == 0 { continue }
      found.push(Pointer { address, pointee: slot.pointee, new_pointee: slot.new_pointee })
    }
  }

  found
}

// A place in an element that holds a pointer in both builds.
data Slot { offset: Size, pointee: read TypeName, new_pointee: read TypeName }

fn add_slots(edit slots: List<Slot>, shape: Shape, new: Shape, offset: Size) {
  from shape, new

  match (shape.parts, new.parts) {
    (:pointer(pointee), :pointer(new_pointee)) => slots.push(Slot { offset, pointee, new_pointee })
    (:array(length, item), :array(new_length, new_item)) => for index in 0..min(
      length, new_length,
    ) {
      add_slots(edit slots, item, new_item, offset + index * item.size)
    }
    (:record(record), :record(new_record)) if record.name == new_record.name => {
      for field in record.fields {
        partner = new_record.field_named(field.name) else continue
        add_slots(edit slots, field.shape, partner.shape, offset + field.offset)
      }
    }
    else => {}
  }
}
