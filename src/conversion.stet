// Rewrites a whole scene for a target catalog.
import ./catalog { Catalog }
import ./losses { Loss, Report, Site }
import ./machine { Machine }
import ./numbers { Number }
import ./placement { Placement }
import ./pointers
import ./references
import ./scene { Block, Scene }
import ./shapes { Record, Shape }
import ./type_names { TypeName }

pub data Converted { file: List<u8>, losses: List<Text> }

pub data NumberTooLarge { place: Text, value: Text, target: Number }

pub fn convert(saved: Scene, target: Catalog) -> Converted {
  placed = Placement(saved, target)
  var converter = Converter { saved, placed, target: target.machine, report: Report() }
  var writer = scene.Writer(target, placed.blocks.count(entry => entry is not none))
  for number, block in saved.blocks {
    if placed.blocks[number] is some(new) {
      writer.add_block(u64(new.address), new.element, new.count, (edit memory) => {
        converter.convert_block(block, new.element, edit memory)
      })
    } else {
      converter.report.add(:elements(block.element.name), :no_type, block.count(), () => {
        "#{number}[0]"
      })
    }
  }

  Converted { file: writer.finish(), losses: converter.report.lines() }
}

type Converter { saved: read Scene, placed: read Placement, target: Machine, report: Report }

// A saved value, which starts `at` that many bytes into its block.
data Value { block: read Block, at: Size, shape: read Shape, site: Site }

fn Converter.convert_block(edit self, block: Block, new_element: Shape, edit memory: [u8]) {
  from block

  site = Site.elements(block.element.name)
  for index in 0..block.count() {
    value = Value { block, at: index * block.element.size, shape: block.element, site }
    @convert_value(value, new_element, edit memory[index * new_element.size..])
  }
}

// Writes the value at the start of `memory`, which holds zeros. What isn't written stays zero.
fn Converter.convert_value(edit self, value: Value, new: Shape, edit memory: [u8]) {
  from value

  match (value.shape.parts, new.parts) {
    (:number(number), :number(new_number)) =>
      @convert_number(value, number, new_number, edit memory)
    (:pointer(pointee), :pointer(new_pointee)) =>
      @convert_pointer(value, pointee, new_pointee, edit memory)
    (:record(record), :record(new_record)) =>
      @convert_record(value, record, new_record, edit memory)
    (:array(_, item), :array(new_length, new_item))
      if item.parts is :number(:char) and new_item.parts is :number(:char) =>
        @convert_text(value, edit memory[..new_length])
    (:array(length, item), :array(new_length, new_item)) => {
      if new_length < length { @lose(value, :shortened) }
      for index in 0..min(length, new_length) {
        item_value = Value { ..value, at: value.at + index * item.size, shape: item }
        @convert_value(item_value, new_item, edit memory[index * new_item.size..])
      }
    }
    else => panic("a value is only paired with a type that it converts to")
  }
}

fn Converter.convert_record(
  edit self,
  value: Value,
  record: Record,
  new: Record,
  edit memory: [u8],
) {
  from value, record

  for field in record.fields {
    site = Site.field(record.name, field.name)
    field_value = Value {
      block: value.block,
      at: value.at + field.offset,
      shape: field.shape,
      site,
    }

    match new.field_named(field.name) {
      none => @lose(field_value, :no_field)
      some(partner) if field.shape.name.converts_to(partner.shape.name) =>
        @convert_value(field_value, partner.shape, edit memory[partner.offset..])
      some(_) => @lose(field_value, :other_kind)
    }
  }
}

fn Converter.convert_number(
  edit self,
  value: Value,
  number: Number,
  new: Number,
  edit memory: [u8],
) {
  from value

  word = @saved.catalog.machine.order.load(value.block.bytes, value.at, number.width)
  converted = numbers.convert(word, number, new) else fail NumberTooLarge {
    place: place_of(@saved, value),
    value: number.show(word),
    target: new,
  }

  if not converted.is_exact { @lose(value, :rounded) }
  @target.order.store(edit memory, 0, new.width, converted.word)
}

fn Converter.convert_pointer(
  edit self,
  value: Value,
  pointee: TypeName,
  new_pointee: TypeName,
  edit memory: [u8],
) {
  source = @saved.catalog.machine
  address = source.order.load(value.block.bytes, value.at, source.pointer)
  new_address = pointers.translate(@saved, @placed, address, pointee, new_pointee) catch reason {
    return @report.add_pointer(place_of(@saved, value), address, reason)
  }

  @target.order.store(edit memory, 0, @target.pointer, new_address)
}

// A text ends at its first zero, so a shorter array loses nothing if the text and that zero fit.
fn Converter.convert_text(edit self, value: Value, edit memory: [u8]) {
  from value

  text = value.block.bytes[value.at..value.at + value.shape.size]
  var kept = text.first_items(memory.size)
  if kept.size < text.size and not kept.has(0) {
    kept = text[..memory.size - 1].trim_partial_char()
    @lose(value, :text_cut)
  }

  memory[..kept.size].copy_from(kept)
}

fn Converter.lose(edit self, value: Value, loss: Loss) {
  from value

  @report.add(value.site, loss, 1, () => place_of(@saved, value))
}

// Names a value as `show` does, as in `#2[1].position[0]`.
fn place_of(saved: Scene, value: Value) -> Text {
  address = value.block.address + u64(value.at)
  reference = references.resolve(saved, address, value.shape.name) catch _ {
    panic("a saved value is at its own address")
  }

  reference.spelling()
}
