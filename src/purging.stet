// Finds the blocks of numbers that `purge` rules take along with the pointers that they drop.
import ./pairing { Pairing }
import ./pointers
import ./references { Pointer, Reference, is_end_pointer, old_address }
import ./routes { Route }
import ./scene { Scene }
import ./shapes { Shape }
import ./slots { has_purged_field }

part purging_spec

// Says of each saved block whether a purge takes it along. `elements` has what each block's
// elements would be in the target if the purges were only drops.
pub fn purged_blocks(saved: Scene, elements: [Frozen<Shape>?], pairing: Pairing) -> List<Bool> {
  claim result.size == saved.blocks.size
  claim every home, is_purged in result {
    is_purged
      == (is_reached(saved, pairing, home) and not is_shared(saved, elements, pairing, home))
  }

  claim if not pairing.has_purges() { not result.has(true) }

  if not pairing.has_purges() {
    prove every home: Size { not is_reached(saved, pairing, home) } by {
      prove every place: Reference { not is_purged_pointer_into(saved, pairing, place, home) } by {
        no_field_is_purged(pairing, place.route)
      }
    }

    return List.filled(saved.blocks.size, false)
  }

  // Every pointer that's kept has to reach its element, so a block that one shares has to stay. So
  // does one that a pointer only loses for its type, since the data may still be in use.
  var purged = reached_blocks(saved, pairing)
  for number in 0..elements.size {
    invariant every home, flag in purged {
      flag
        == (is_reached(saved, pairing, home) and not any other: Size {
          other < number and is_shared_by(saved, elements, pairing, other, home)
        })
    }

    spare_shared(saved, elements, pairing, number, edit purged)
  }

  purged
}

// Takes out of `purged` each block that holds the element of a pointer in the block `number`.
fn spare_shared(
  saved: Scene,
  elements: [Frozen<Shape>?],
  pairing: Pairing,
  number: Size,
  edit purged: [Bool],
) {
  claim every home, flag in purged {
    flag == ((old purged)[home] and not is_shared_by(saved, elements, pairing, number, home))
  }

  new_element = elements[number] else return
  found = slots.pointers_in(saved, number, :paired_with(new_element), pairing)
  for done, pointer in found {
    invariant every home, flag in purged {
      flag
        == ((old purged)[home] and not any each in found[..done] {
          has_element_in(saved, elements, pairing, each, home)
        })
    }

    home = saved.addresses.find(pointer.address)?.block else continue
    if purged[home]
        and elements[home] is some(element)
        and pointers.finds_element(saved, pairing, pointer, element) {
      purged[home] = false
    }
  }
}

// Says of each saved block whether it's one of numbers that a purged pointer points to or into.
fn reached_blocks(saved: Scene, pairing: Pairing) -> List<Bool> {
  claim result.size == saved.blocks.size
  claim every home, flag in result { flag == is_reached(saved, pairing, home) }

  var reached = List.filled(saved.blocks.size, false)
  for number in 0..saved.blocks.size {
    invariant every home, flag in reached {
      flag == any place: Reference {
        place.block < number and is_purged_pointer_into(saved, pairing, place, home)
      }
    }

    spec before = reached
    found = purged_pointers(saved, number, pairing)
    for done, pointer in found {
      invariant every home, flag in reached {
        flag == (before[home] or any each in found[..done] { points_into(saved, each, home) })
      }

      if block_pointed_into(saved, pointer) is some(home) { reached[home] = true }
    }
  }

  List.filled_by(
    reached.size,
    i => reached[i] and saved.blocks[i].element.name.innermost() is :number(_),
  )
}

// Returns the pointers in one block that a rule purges.
fn purged_pointers(saved: Scene, number: Size, pairing: Pairing) -> List<Pointer> {
  claim every pointer in result {
    any place: Reference {
      place.block == number and is_purged_at(saved, pairing, place, pointer)
    }
  }

  claim every place: Reference, pointer: Pointer {
    if place.block == number and is_purged_at(saved, pairing, place, pointer) {
      pointer.address == 0 or result.has(pointer)
    }
  }

  is_purged = pairing.purges_blocks_of(saved.blocks[number].element.name)
  slots.pointers_in(saved, number, if is_purged { :all } else { :in_purged_fields }, pairing)
}

fn block_pointed_into(saved: Scene, pointer: Pointer) -> Size? {
  claim every home: Size { (result == home) == points_into(saved, pointer, home) }

  some(references.referent(saved, pointer).reference.block) catch _ { none }
}
