// A scene as text, for a person to read. Pointers are shown by what they reach, so the listings of
// a scene before and after a conversion can be compared.
import codec
import ./references { Pointer }
import ./scene { Block, Scene }
import ./shapes { Shape }

// Passes the listing to `add`, a few lines at a time.
pub fn write<E>(saved: Scene, add: fn([u8]) fails E) {
  add(saved.catalog.spelling())
  for number, block in saved.blocks {
    add("\n#{number}: {block.count()} of {block.element.name.spelling()}\n")
    write_elements(saved, block, add)
  }
}

fn write_elements<E>(saved: Scene, block: Block, add: fn([u8]) fails E) {
  if block.element.parts is :number(:char) { return add("  {quoted(block.bytes)}\n") }

  for index in 0..block.count() {
    var line = "  [{index}] "
    add_value(edit line, saved, block.element, block.bytes[index * block.element.size..])
    line.push('\n')
    add(line)
  }
}

// The value is at the start of `memory`.
fn add_value(edit line: Text, saved: Scene, shape: Shape, memory: [u8]) {
  machine = saved.catalog.machine
  match shape.parts {
    :number(number) => line.add(number.show(machine.order.load(memory, 0, number.width)))
    :pointer(pointee) => {
      address = machine.order.load(memory, 0, machine.pointer)
      line.add(pointer_text(saved, Pointer.as_saved(address, pointee)))
    }
    :array(length, item) if item.parts is :number(:char) => line.add(quoted(memory[..length]))
    :array(length, item) => {
      line.add("[")
      for index in 0..length {
        if index > 0 { line.add(", ") }
        add_value(edit line, saved, item, memory[index * item.size..])
      }

      line.add("]")
    }
    :record(record) => {
      for index, field in record.fields {
        line.add(if index == 0 { "\{ " } else { ", " })
        line.add("{field.name}: ")
        add_value(edit line, saved, field.shape, memory[field.offset..])
      }

      line.add(" }")
    }
  }
}

fn pointer_text(saved: Scene, pointer: Pointer) -> Text {
  if pointer.address == 0 { return "null" }
  found = references.referent(saved, pointer) catch _ {
    return "dangling(0x{pointer.address.hex(1)})"
  }

  "&{found.reference.spelling()}"
}

// Only the zeros at the end are left out, so that anything after a text's terminator is shown too.
fn quoted(text: [u8]) -> Text {
  end = if text.find_last_where(byte => byte != 0) is some(last) { last + 1 } else { 0 }
  "\"{codec.escape_bytes(text[..end])}\""
}
