// Rewrites a whole scene for a target catalog.
import ./catalog { Catalog }
import ./defaults { Defaults }
import ./losses { Loss, Notice, Nulled, Report, Site }
import ./machine { Machine, Width }
import ./numbers { Number }
import ./pairing { Pairing, same_names }
import ./placement { NewBlock, Placement }
import ./pointers { Translated }
import ./references { Pointer, Reference }
import ./routes { Route, new_offset_along, new_shape_along, offset_along, shape_along }
import ./scene { Block, Scene }
import ./shapes {
  Field, Record, Shape, bytes_at, field_bytes, holds_start, is_zero_from, item_bytes,
}
import ./type_names { TypeName }

part conversion_spec

pub data ConvertedScene { file: List<u8>, losses: List<Text> }

pub data NumberTooLarge { place: Text, value: Text, target: Number }

pub fn convert(
  saved: Scene,
  target: Catalog,
  pairing: Pairing = same_names,
  defaults: Defaults = Defaults {},
) -> ConvertedScene {
  // The file has each block that's kept, and each of its values is in the field that it pairs with.
  // What gets no saved value has its default, or is zero.
  claim if succeeds and Placement(saved, target, pairing) returns plan {
    holds_blocks(result.file, saved, plan, target, defaults, saved.blocks.size)
  }

  // A number that's too large stops the whole conversion. Once the blocks have been placed, nothing
  // else does.
  claim if Placement(saved, target, pairing) returns plan {
    if has_too_large_block(saved, plan, target.machine, saved.blocks.size) {
      fails NumberTooLarge
    } else {
      succeeds
    }
  }

  // Each loss is reported, and each pointer that's now null or a guess. With none, nothing is.
  claim if succeeds and Placement(saved, target, pairing) returns plan {
    every notice: Notice {
      if blocks_owe(saved, plan, target.machine, saved.blocks.size, notice) {
        losses.tells(result.losses, notice)
      }
    }
  }

  claim if succeeds and Placement(saved, target, pairing) returns plan {
    result.losses.is_empty() or any notice: Notice {
      blocks_owe(saved, plan, target.machine, saved.blocks.size, notice)
    }
  }

  placed = Placement(saved, target, pairing)
  var converter = Converter { saved, placed, target: target.machine, report: Report() }
  var writer = scene.Writer(target, placed.blocks.count(entry => entry is not none))
  for number, block in saved.blocks {
    invariant identical(converter.saved, saved) and identical(converter.placed, placed)
    invariant converter.target == target.machine and writer.machine == target.machine
    invariant holds_blocks(writer.bytes, saved, placed, target, defaults, number)
    invariant not has_too_large_block(saved, placed, target.machine, number)
    invariant every notice: Notice {
      converter.report.has(notice) == blocks_owe(saved, placed, target.machine, number, notice)
    }

    if placed.blocks[number] is some(new) {
      spec before = writer.bytes
      converter.convert_block(block, new, defaults, edit writer)
      prove writer.bytes[..before.size] == before
    } else if not placed.is_ruled_out(number, block) {
      converter.report.add(:elements(block.element.name), :no_type, block.count(), () => {
        "#{number}[0]"
      })
    }
  }

  ConvertedScene { file: writer.finish(), losses: converter.report.lines() }
}

type Converter { saved: read Scene, placed: read Placement, target: Machine, report: Report }

// A saved value, which starts `at` that many bytes into its block.
data SavedValue { block: read Block, at: Size, shape: read Shape, site: Site }

fn Converter.convert_block(
  edit self,
  block: Block,
  new: NewBlock,
  defaults: Defaults,
  edit writer: scene.Writer,
) {
  from block

  spec job = (old self).job(block)
  spec site = Site.elements(block.element.name)
  proved require writer.machine == @target

  claim if succeeds {
    (old writer.bytes).is_prefix_of(writer.bytes)
      and writer.bytes.size == old writer.bytes.size + size_in_file(new, job.target)
      and is_block_converted(job, new, defaults, writer.bytes[old writer.bytes.size..])
  }

  claim fails == has_too_large_item(job, 0, block.element, block.count(), new.element)
  claim if succeeds {
    every notice: Notice {
      @report.has(notice)
        == ((old @report).has(notice)
          or items_owe(job, 0, block.element, site, block.count(), new.element, notice))
    }
  }

  first = SavedValue { block, at: 0, shape: block.element, site: :elements(block.element.name) }
  writer.add_block(u64(new.address), new.element, new.count, (edit memory) => {
    // The saved values go in last, so that no default can replace one.
    defaults.fill(new.element, new.count, @target.order, edit memory)
    @convert_items(first, block.count(), new.element, edit memory)
  })
}

// Converts `count` values that lie end to end, as in a block or an array.
fn Converter.convert_items(
  edit self,
  first: SavedValue,
  count: Size,
  new: Shape,
  edit memory: [u8],
) {
  from first

  spec job = (old self).job(first.block)
  spec item = first.shape

  claim if succeeds {
    are_items_converted(job, first.at, item, count, new, old memory, memory)
  }

  claim fails == has_too_large_item(job, first.at, item, count, new)
  claim if succeeds {
    every notice: Notice {
      @report.has(notice)
        == ((old @report).has(notice)
          or items_owe(job, first.at, item, first.site, count, new, notice))
    }
  }

  for index in 0..count {
    invariant are_items_converted(job, first.at, item, index, new, old memory, memory)
    invariant not has_too_large_item(job, first.at, item, index, new)
    invariant every notice: Notice {
      @report.has(notice)
        == ((old @report).has(notice)
          or items_owe(job, first.at, item, first.site, index, new, notice))
    }

    spec before = memory
    value = SavedValue { ..first, at: first.at + index * first.shape.size }
    start = index * new.size
    @convert_value(value, new, edit memory[start..start + new.size])
    prove every i in 0..index { item_bytes(memory, i, new) == item_bytes(before, i, new) } by {
      shapes.items_are_apart(i, index, new.size)
    }
  }
}

// Writes the value over `memory`. Whatever gets nothing from the value stays as it was.
fn Converter.convert_value(edit self, value: SavedValue, new: Shape, edit memory: [u8]) {
  from value

  spec job = (old self).job(value.block)
  proved require memory.size == new.size

  claim if succeeds {
    is_converted(job, value.at, value.shape, new, old memory, memory)
  }

  claim fails == is_too_large(job, value.at, value.shape, new)
  claim if succeeds {
    every notice: Notice {
      @report.has(notice)
        == ((old @report).has(notice) or owes(job, value.at, value.shape, value.site, new, notice))
    }
  }

  match (value.shape.parts, new.parts) {
    (:number(number), :number(new_number)) =>
      @convert_number(value, number, new_number, edit memory)
    (:pointer(pointee), :pointer(new_pointee)) =>
      @convert_pointer(value, pointee, new_pointee, edit memory)
    (:record(record), :record(new_record)) =>
      @convert_record(value, record, new_record, edit memory)
    (:array(_, item), :array(_, new_item))
      if item.parts is :number(:char) and new_item.parts is :number(:char) =>
        @convert_text(value, edit memory)
    (:array(length, item), :array(new_length, new_item)) => {
      if new_length < length { @lose(value, :shortened) }

      // A text takes nothing from its default, even if it was saved as other numbers.
      if new_item.parts is :number(:char) { memory.fill(0) }
      @convert_items(
        SavedValue { ..value, shape: item },
        min(length, new_length),
        new_item,
        edit memory,
      )
    }
    else => panic("a value is only paired with a type that it converts to")
  }
}

fn Converter.convert_record(
  edit self,
  value: SavedValue,
  record: Record,
  new: Record,
  edit memory: [u8],
) {
  from value, record

  spec job = (old self).job(value.block)
  proved require every partner in new.fields { partner.end() <= memory.size }

  claim if succeeds {
    are_fields_converted(job, value.at, record, record.fields.size, new, old memory, memory)
  }

  claim fails == has_too_large_field(job, value.at, record, record.fields.size, new)
  claim if succeeds {
    every notice: Notice {
      @report.has(notice)
        == ((old @report).has(notice)
          or fields_owe(job, value.at, record, record.fields.size, new, notice))
    }
  }

  pairing = @placed.pairing
  for done, field in record.fields {
    invariant are_fields_converted(job, value.at, record, done, new, old memory, memory)
    invariant not has_too_large_field(job, value.at, record, done, new)
    invariant every notice: Notice {
      @report.has(notice)
        == ((old @report).has(notice) or fields_owe(job, value.at, record, done, new, notice))
    }

    site = Site.field(record.name, field.name)
    field_value = SavedValue {
      block: value.block,
      at: value.at + field.offset,
      shape: field.shape,
      site,
    }

    match pairing.partner(record.name, field.name, new) {
      none if pairing.field_name(record.name, field.name) is none => {}  // A rule drops it.
      none => @lose(field_value, :no_field)
      some(partner) if pairing.converts(field.shape.name, partner.shape.name) => {
        spec before = memory
        prove field_bytes(memory, partner) == field_bytes(old memory, partner)
        @convert_value(field_value, partner.shape, edit memory[partner.offset..partner.end()])
        prove every other in new.fields {
          if other.name != partner.name { field_bytes(memory, other) == field_bytes(before, other) }
        }
      }
      some(_) => @lose(field_value, :other_kind)
    }
  }
}

fn Converter.convert_number(
  edit self,
  value: SavedValue,
  number: Number,
  new: Number,
  edit memory: [u8],
) {
  from value

  spec expected = (old self).job(value.block).number_at(value.at, number, new)
  proved require memory.size == new.width.bytes

  claim if succeeds { expected?.word == @target.order.word_in(memory) }
  claim fails == (expected is none)
  claim every notice: Notice {
    @report.has(notice)
      == ((old @report).has(notice)
        or (expected?.is_exact == false and notice == :lost(value.site, :rounded)))
  }

  word = @saved.catalog.machine.order.load(value.block.bytes, value.at, number.width)
  converted = numbers.convert(word, number, new) else fail NumberTooLarge {
    place: place_of(@saved, value).spelling(),
    value: number.show(word),
    target: new,
  }

  if not converted.is_exact { @lose(value, :rounded) }
  @target.order.store(edit memory, 0, new.width, converted.word)
}

fn Converter.convert_pointer(
  edit self,
  value: SavedValue,
  pointee: TypeName,
  new_pointee: TypeName,
  edit memory: [u8],
) {
  from value

  spec job = (old self).job(value.block)
  spec saved_pointer = job.pointer_at(value.at, pointee, new_pointee)
  proved require value.shape.name == :pointer(pointee)

  claim pointer_in(memory, @target) == (job.new_address(saved_pointer) else 0)
  claim every notice: Notice {
    @report.has(notice)
      == ((old @report).has(notice)
        or job.nulls(value.at, saved_pointer, notice)
        or (job.guesses(saved_pointer) and notice == :lost(value.site, :guessed)))
  }

  source = @saved.catalog.machine
  address = source.order.load(value.block.bytes, value.at, source.pointer)
  pointer = Pointer { address, pointee, new_pointee }
  translated = pointers.translate(@saved, @placed, pointer) catch reason {
    place = place_of(@saved, value)
    @report.add_pointer(Nulled { place, address, reason })
    Translated { address: 0, is_guess: false }
  }

  if translated.is_guess { @lose(value, :guessed) }
  @target.order.store(edit memory, 0, @target.pointer, translated.address)
}

// What follows a zero may be another text. So a shorter array only loses nothing if it has room for
// the last byte that isn't zero, and for a zero after it.
fn Converter.convert_text(edit self, value: SavedValue, edit memory: [u8]) {
  from value

  spec saved_text = bytes_at(value.block.bytes, value.at, value.shape.size)

  claim is_text_converted(saved_text, memory)
  claim every notice: Notice {
    @report.has(notice)
      == ((old @report).has(notice) or text_owes(saved_text, memory.size, value.site, notice))
  }

  // Whatever a text is taken to be, nothing but zeros is lost without a report.
  claim @report.has(:lost(value.site, :text_cut))
    or @report.has(:lost(value.site, :after_zero))
    or every i, byte in saved_text { byte == (memory.get(i) else 0) }

  // Unless it's reported as cut short, all that comes before its first zero is kept.
  claim @report.has(:lost(value.site, :text_cut))
    or every i, byte in saved_text { byte == (memory.get(i) else 0) or saved_text[..i].has(0) }

  text = value.block.bytes[value.at..value.at + value.shape.size]
  var kept = text.first_items(memory.size)
  if kept.size < text.size and text[memory.size - 1..].any(byte => byte != 0) {
    kept = text[..memory.size - 1]
    if text[kept.size] != 0 { kept = kept.trim_partial_char() }
    @lose(value, if text[..memory.size].has(0) { :after_zero } else { :text_cut })
  }

  memory[..kept.size].copy_from(kept)
  memory[kept.size..].fill(0)  // It may hold a default.
  prove holds_start(text, kept.size, memory)
}

fn Converter.lose(edit self, value: SavedValue, loss: Loss) {
  from value

  @report.add(value.site, loss, 1, () => place_of(@saved, value).spelling())
}

// Names a value as `show` does, as in `#2[1].position[0]`.
fn place_of(saved: Scene, value: SavedValue) -> Reference {
  from saved

  address = value.block.address + u64(value.at)
  references.resolve(saved, address, :of_type(value.shape.name)) catch _ {
    panic("a saved value is at its own address")
  }
}
