// What a saved pointer means: an element of the scene, named without any address.
import ./routes { Route, offset_along }
import ./scene { Scene }
import ./type_names { TypeName }

// The part that `route` leads to, in element `index` of a block.
pub data Reference { block: Size, index: Size, route: Route }

pub type Miss = nothing_saved | no_element

// Returns the address of a reference's element in the editor that saved the scene.
pub spec fn old_address(saved: Scene, reference: Reference) -> Int? {
  block = try saved.blocks.get(reference.block)
  if reference.index * block.element.size >= block.bytes.size { return none }
  inside = try offset_along(block.element, reference.route)
  block.address + reference.index * block.element.size + inside
}

pub spec fn is_saved(saved: Scene, address: u64) -> Bool {
  any block in saved.blocks { block.address <= address < block.address + block.bytes.size }
}

// Returns the element of type `pointee` that starts at `address`. If there's none, as with a
// `*void` or a pointer that was cast, it returns the outermost element that starts there.
pub fn resolve(saved: Scene, address: u64, pointee: TypeName) -> Reference {
  from saved

  claim if succeeds { old_address(saved, result) == address }
  claim (fails Miss.nothing_saved) == not is_saved(saved, address)

  spot = saved.addresses.find(address) else fail Miss.nothing_saved
  element = saved.blocks[spot.block].element
  (index, offset) = (Size(spot.offset) / element.size, Size(spot.offset) % element.size)
  route = routes.locate(element, offset, :of_type(pointee))
    else routes.locate(element, offset, :anything)
    else fail Miss.no_element
  Reference { block: spot.block, index, route }
}

pub fn Reference.spelling(self) -> Text { "#{@block}[{@index}]{@route.spelling()}" }
