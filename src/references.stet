// What a saved pointer means: an element of the scene, named without any address.
import ./pairing { Pairing, same_names }
import ./routes { Part, Route, Wanted, offset_along, shape_along }
import ./scene { Scene }
import ./shapes { Shape }
import ./type_names { TypeName }

// `pointee` is the type that the saved pointer was declared to point to, and `new_pointee` is the
// one that the target declares.
pub data Pointer { address: u64, pointee: read TypeName, new_pointee: read TypeName }

// A pointer by itself, with no target to change its type.
pub fn Pointer.as_saved(address: u64, pointee: TypeName) -> Pointer {
  from pointee

  Pointer { address, pointee, new_pointee: pointee }
}

// The part that `route` leads to, in element `index` of a block.
pub data Reference { block: Size, index: Size, route: Route }

// The element that a pointer means, and where that is in its block's element.
pub data Referent { reference: Reference, part: Part }

// Why a pointer means no element.
pub type Dangling = nothing_saved | past_end | no_element

// Returns the address of a reference's element in the editor that saved the scene.
pub spec fn old_address(saved: Scene, reference: Reference) -> Int? {
  claim if result is some(address) and saved.blocks.get(reference.block) is some(home) {
    home.address <= address < home.address + home.bytes.size
  }

  block = try saved.blocks.get(reference.block)
  if reference.index >= block.count() { return none }
  inside = try offset_along(block.element, reference.route)
  shapes.items_are_apart(reference.index, block.count(), block.element.size)
  block.address + reference.index * block.element.size + inside
}

pub spec fn old_shape(saved: Scene, reference: Reference) -> Shape? {
  shape_along((try saved.blocks.get(reference.block)).element, reference.route)
}

// Returns the address that the saved pointer at `place` holds.
pub spec fn address_in(saved: Scene, place: Reference) -> u64? {
  block = try saved.blocks.get(place.block)
  if place.index >= block.count() { return none }
  inside = try offset_along(block.element, place.route)
  block.address_at(saved.catalog.machine, place.index * block.element.size + inside)
}

// Returns the address just past a reference's element.
spec fn old_end(saved: Scene, reference: Reference) -> Int? {
  claim if result is some(end) { is_saved(saved, end - 1) }

  block = try saved.blocks.get(reference.block)
  shapes.items_are_apart(reference.index, block.count(), block.element.size)
  (try old_address(saved, reference)) + (try old_shape(saved, reference)).size
}

// Whether `inner` is this element, or is a part of it.
pub spec fn Reference.contains(self, inner: Reference) -> Bool {
  @block == inner.block and @index == inner.index and @route.contains(inner.route)
}

// Which of the elements at its address a pointer asks for.
pub spec fn wanted_by(pointer: Pointer, pairing: Pairing) -> Wanted {
  match (pointer.pointee, pointer.new_pointee) {
    (:void, :void) => Wanted.anything
    (:void, _) => Wanted.becoming(pointer.new_pointee, pairing)
    else => Wanted.of_type(pointer.pointee)
  }
}

// Whether `reference` is the element that a pointer means. Of all those that start at its address,
// that's the outermost one of the wanted type, or the outermost of all if none has that type.
pub spec fn means(saved: Scene, address: u64, wanted: Wanted, reference: Reference) -> Bool {
  has_type = old_shape(saved, reference) is some(own) and wanted.accepts(own)
  old_address(saved, reference) == address and every other: Reference {
    if old_address(saved, other) == address {
      if old_shape(saved, other) is some(shape) and wanted.accepts(shape) {
        has_type and reference.contains(other)
      } else {
        has_type or reference.contains(other)
      }
    }
  }
}

// A pointer never means two elements.
pub proof fn meaning_is_unique(
  saved: Scene,
  address: u64,
  wanted: Wanted,
  one: Reference,
  other: Reference,
) {
  require means(saved, address, wanted, one), means(saved, address, wanted, other)

  claim one == other

  routes.only_equals_contain_each_other(one.route, other.route)
}

pub spec fn is_saved(saved: Scene, address: Int) -> Bool {
  any block in saved.blocks { block.address <= address < block.address + block.bytes.size }
}

// Whether an element of this type starts at `address`.
pub spec fn starts_there(saved: Scene, address: u64, name: TypeName) -> Bool {
  any reference: Reference {
    old_address(saved, reference) == address and old_shape(saved, reference)?.name == name
  }
}

// Whether an array or a block of `item`s ends exactly at `address`.
pub spec fn ends_there(saved: Scene, address: u64, item: TypeName) -> Bool {
  (any block in saved.blocks {
    block.element.name == item and block.address + block.bytes.size == address
  })
    or any array: Reference {
      old_end(saved, array) == address
        and old_shape(saved, array)?.name is some(:array(_, own))
        and own == item
    }
}

// An end pointer only marks where its items stop, so it means no element, whatever comes next.
pub spec fn is_end_pointer(saved: Scene, address: u64, pointee: TypeName) -> Bool {
  ends_there(saved, address, pointee) and not starts_there(saved, address, pointee)
}

// Returns the element of the wanted type that starts at `address`. If there's none, as with a
// `*void` or a pointer that was cast, it returns the outermost element that starts there.
pub fn resolve(saved: Scene, address: u64, wanted: Wanted) -> Reference {
  from saved

  claim if succeeds { old_address(saved, result) == address }
  claim if succeeds { means(saved, address, wanted, result) }
  claim every other: Reference {
    if succeeds and means(saved, address, wanted, other) { other == result }
  } by {
    meaning_is_unique(saved, address, wanted, other, result)
  }

  claim if fails {
    every other: Reference { old_address(saved, other) != address }
  }

  claim (fails Dangling.nothing_saved) == not is_saved(saved, address)
  claim never fails Dangling.past_end

  spot = saved.addresses.find(address) else fail Dangling.nothing_saved
  element = saved.blocks[spot.block].element
  (index, offset) = (Size(spot.offset) / element.size, Size(spot.offset) % element.size)
  prove every other: Reference {
    if old_address(saved, other) == address { other.block == spot.block }
  }

  route = routes.locate(element, offset, wanted)
    else routes.locate(element, offset, :anything)
    else fail Dangling.no_element
  Reference { block: spot.block, index, route }
}

// Whether `address` is just past an array or a block of `item`s.
pub fn is_at_end(saved: Scene, address: u64, item: TypeName) -> Bool {
  claim result == ends_there(saved, address, item)

  if address == 0 or item is :void { return false }
  last = saved.addresses.find(address - 1) else return false
  block = saved.blocks[last.block]
  if last.offset + 1 == block.bytes.size and block.element.name == item { return true }

  spec index = Size(last.offset) / block.element.size
  prove every array: Reference {
    if old_end(saved, array) == address { array.block == last.block and array.index == index }
  }

  route = routes.array_ending(block.element, Size(last.offset) % block.element.size, item)
    else return false
  prove old_end(saved, Reference { block: last.block, index, route }) == address
  true
}

// Returns the element that a pointer means, or fails if it dangles, as an end pointer does.
pub inline fn referent(saved: Scene, pointer: Pointer, pairing: Pairing = same_names) -> Referent {
  from saved

  claim if succeeds {
    means(saved, pointer.address, wanted_by(pointer, pairing), result.reference)
  }

  claim fails
    == (is_end_pointer(saved, pointer.address, pointer.pointee)
      or every other: Reference { old_address(saved, other) != pointer.address })

  // Where the saved pointer has no type, the target's may still say which element is meant.
  wanted: Wanted = match (pointer.pointee, pointer.new_pointee) {
    (:void, :void) => :anything
    (:void, _) => :becoming(pointer.new_pointee, pairing)
    else => :of_type(pointer.pointee)
  }

  reference = resolve(saved, pointer.address, wanted)
  part = routes.follow(saved.blocks[reference.block].element, reference.route)
    else panic("a reference's route was found in its block's element")
  if part.shape.name != pointer.pointee and is_at_end(saved, pointer.address, pointer.pointee) {
    fail Dangling.past_end
  }

  Referent { reference, part }
}

pub fn Reference.spelling(self) -> Text { "#{@block}[{@index}]{@route.spelling()}" }
