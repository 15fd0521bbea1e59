// What a conversion has to do, in the terms that its claims use. None of this is ever run.
part of conversion

// The conversion of one block.
pub spec data Job { saved: Scene, placed: Placement, target: Machine, block: Block }

spec fn Converter.job(self, block: Block) -> Job {
  Job { saved: @saved, placed: @placed, target: @target, block }
}

// Whether `file` is the target's header, followed by those of the first `count` blocks that are
// kept, in order, and by nothing else.
spec fn holds_blocks(
  file: [u8],
  saved: Scene,
  placed: Placement,
  target: Catalog,
  defaults: Defaults,
  count: Int,
) -> Bool {
  decreases count

  if count <= 0 {
    kept = placed.blocks.count(entry => entry is not none)
    return target.spelling() returns _
      and scene.is_header(file, target.machine, target.spelling(), kept)
  }

  block = saved.blocks.get(count - 1) else return false
  new = new_block(placed, count - 1)
    else return holds_blocks(file, saved, placed, target, defaults, count - 1)
  start = file.size - size_in_file(new, target.machine)
  0 <= start <= file.size
    and holds_blocks(file[..start], saved, placed, target, defaults, count - 1)
    and is_block_converted(
      Job { saved, placed, target: target.machine, block },
      new,
      defaults,
      file[start..],
    )
}

spec fn is_block_converted(job: Job, new: NewBlock, defaults: Defaults, bytes: [u8]) -> Bool {
  opaque

  start = scene.label_size(job.target, type_text(new))
  start <= bytes.size
    and scene.is_label(bytes[..start], job.target, type_text(new), new.address, new.count)
    and any blank: List<u8> {
      defaults.are_blank(new.element, new.count, job.target.order, blank)
        and are_items_converted(
          job,
          0,
          job.block.element,
          job.block.count(),
          new.element,
          blank,
          bytes[start..],
        )
    }
}

spec fn size_in_file(new: NewBlock, target: Machine) -> Int {
  scene.label_size(target, type_text(new)) + new.count * new.element.size
}

spec fn type_text(new: NewBlock) -> [u8] {
  if new.element.name.spelling() returns _ { new.element.name.spelling() } else { [] }
}

spec fn has_too_large_block(saved: Scene, placed: Placement, target: Machine, count: Int) -> Bool {
  any number, block in saved.blocks {
    job = Job { saved, placed, target, block }
    number < count
      and new_block(placed, number) is some(new)
      and has_too_large_item(job, 0, block.element, block.count(), new.element)
  }
}

// Whether the user has to be given this notice for one of the first `count` blocks.
spec fn blocks_owe(
  saved: Scene,
  placed: Placement,
  target: Machine,
  count: Int,
  notice: Notice,
) -> Bool {
  decreases count

  block = saved.blocks.get(count - 1) else return false
  job = Job { saved, placed, target, block }
  site = Site.elements(block.element.name)
  blocks_owe(saved, placed, target, count - 1, notice) or match new_block(placed, count - 1) {
    some(new) => items_owe(job, 0, block.element, site, block.count(), new.element, notice)
    none => not placed.is_ruled_out(count - 1, block) and notice == :lost(site, :no_type)
  }
}

spec fn new_block(placed: Placement, number: Int) -> NewBlock? { try placed.blocks.get(number) }

// Whether `memory` holds the saved value that starts `at` that far into the block, as a `new`. Each
// field or item that gets nothing from the value is as it is in `blank`.
spec fn is_converted(
  job: Job,
  at: Int,
  shape: Shape,
  new: Shape,
  blank: [u8],
  memory: [u8],
) -> Bool {
  memory.size == new.size and match (shape.parts, new.parts) {
    (:number(number), :number(new_number)) =>
      job.number_at(at, number, new_number)?.word == job.target.order.word_in(memory)
    (:pointer(pointee), :pointer(new_pointee)) => pointer_in(memory, job.target)
      == (job.new_address(job.pointer_at(at, pointee, new_pointee)) else 0)
    (:array(length, item), :array(new_length, new_item)) => if are_texts(item, new_item) {
      is_text_converted(bytes_at(job.block.bytes, at, length), memory)
    } else {
      filler = array_filler(new_item, blank)
      are_items_converted(job, at, item, min(length, new_length), new_item, filler, memory)
    }
    (:record(record), :record(new_record)) =>
      are_fields_converted(job, at, record, record.fields.size, new_record, blank, memory)
    else => false
  }
}

// A text grows with zeros, whatever its default.
spec fn array_filler(new_item: Shape, blank: [u8]) -> [u8] {
  if new_item.parts is :number(:char) { repeated_byte(0, blank.size) } else { blank }
}

// Each item keeps its index, and any that are new are blank.
spec fn are_items_converted(
  job: Job,
  at: Int,
  item: Shape,
  count: Int,
  new: Shape,
  blank: [u8],
  memory: [u8],
) -> Bool {
  blank.size == memory.size
    and (every i in max(count * new.size, 0)..memory.size { memory[i] == blank[i] })
    and every i in 0..count {
      is_converted(
        job,
        at + i * item.size,
        item,
        new,
        item_bytes(blank, i, new),
        item_bytes(memory, i, new),
      )
    }
}

// Each of the target's fields holds the saved one that's paired with it, or else is blank.
spec fn are_fields_converted(
  job: Job,
  at: Int,
  owner: Record,
  count: Size,
  new: Record,
  blank: [u8],
  memory: [u8],
) -> Bool {
  (every field in owner.fields.first_items(count), partner in new.fields {
    if job.are_paired(owner, field, partner) {
      is_converted(
        job,
        at + field.offset,
        field.shape,
        partner.shape,
        field_bytes(blank, partner),
        field_bytes(memory, partner),
      )
    }
  })
    and every partner in new.fields {
      field_bytes(memory, partner) == field_bytes(blank, partner)
        or any field in owner.fields.first_items(count) { job.are_paired(owner, field, partner) }
    }
}

// Whether the saved value has a number that's too large for its place in a `new`.
spec fn is_too_large(job: Job, at: Int, shape: Shape, new: Shape) -> Bool {
  match (shape.parts, new.parts) {
    (:number(number), :number(new_number)) => job.number_at(at, number, new_number) is none
    (:array(length, item), :array(new_length, new_item)) if not are_texts(item, new_item) =>
      has_too_large_item(job, at, item, min(length, new_length), new_item)
    (:record(record), :record(new_record)) =>
      has_too_large_field(job, at, record, record.fields.size, new_record)
    else => false
  }
}

spec fn has_too_large_item(job: Job, at: Int, item: Shape, count: Int, new: Shape) -> Bool {
  any i in 0..count { is_too_large(job, at + i * item.size, item, new) }
}

spec fn has_too_large_field(job: Job, at: Int, owner: Record, count: Size, new: Record) -> Bool {
  any field in owner.fields.first_items(count), partner in new.fields {
    job.are_paired(owner, field, partner)
      and is_too_large(job, at + field.offset, field.shape, partner.shape)
  }
}

// Whether the user has to be given this notice when the saved value becomes a `new`.
spec fn owes(job: Job, at: Int, shape: Shape, site: Site, new: Shape, notice: Notice) -> Bool {
  match (shape.parts, new.parts) {
    (:number(number), :number(new_number)) =>
      job.number_at(at, number, new_number)?.is_exact == false and notice == :lost(site, :rounded)
    (:pointer(pointee), :pointer(new_pointee)) => {
      pointer = job.pointer_at(at, pointee, new_pointee)
      job.nulls(at, pointer, notice) or (job.guesses(pointer) and notice == :lost(site, :guessed))
    }
    (:array(length, item), :array(new_length, new_item)) => if are_texts(item, new_item) {
      text_owes(bytes_at(job.block.bytes, at, length), new_length, site, notice)
    } else {
      (new_length < length and notice == :lost(site, :shortened))
        or items_owe(job, at, item, site, min(length, new_length), new_item, notice)
    }
    (:record(record), :record(new_record)) =>
      fields_owe(job, at, record, record.fields.size, new_record, notice)
    else => false
  }
}

spec fn items_owe(
  job: Job,
  at: Int,
  item: Shape,
  site: Site,
  count: Int,
  new: Shape,
  notice: Notice,
) -> Bool {
  any i in 0..count { owes(job, at + i * item.size, item, site, new, notice) }
}

spec fn fields_owe(
  job: Job,
  at: Int,
  owner: Record,
  count: Size,
  new: Record,
  notice: Notice,
) -> Bool {
  any field in owner.fields.first_items(count) {
    site = Site.field(owner.name, field.name)

    // A field that a rule drops owes nothing.
    job.placed.pairing.field_name(owner.name, field.name) is some(name)
      and match new.field_named(name) {
        none => notice == :lost(site, :no_field)
        some(partner) if job.are_paired(owner, field, partner) =>
          owes(job, at + field.offset, field.shape, site, partner.shape, notice)
        some(_) => notice == :lost(site, :other_kind)
      }
  }
}

spec fn Job.are_paired(self, owner: Record, field: Field, partner: Field) -> Bool {
  @placed.pairing.field_name(owner.name, field.name) == partner.name
    and @placed.pairing.converts(field.shape.name, partner.shape.name)
}

// Whether arrays of these items are both texts.
spec fn are_texts(item: Shape, new_item: Shape) -> Bool {
  item.parts is :number(:char) and new_item.parts is :number(:char)
}

spec fn is_cut(text: [u8], room: Int) -> Bool {
  0 < room < text.size and not is_zero_from(text, room - 1)
}

// A text is only called cut short if the target has no room for its first zero.
spec fn text_owes(text: [u8], room: Int, site: Site, notice: Notice) -> Bool {
  is_cut(text, room)
    and if any i in 0..room { text[i] == 0 } {
      notice == :lost(site, :after_zero)
    } else {
      notice == :lost(site, :text_cut)
    }
}

// A text that's cut ends with a zero, and loses at most three more bytes, to end at a character.
spec fn is_text_converted(text: [u8], memory: [u8]) -> Bool {
  if is_cut(text, memory.size) {
    any size in max(memory.size - 4, 0)..memory.size { holds_start(text, size, memory) }
  } else {
    holds_start(text, min(text.size, memory.size), memory)
  }
}

spec fn Job.word_at(self, at: Int, width: Width) -> u64 {
  claim result <= width.largest

  if not 0 <= at <= @block.bytes.size - width.bytes { return 0 }
  @saved.catalog.machine.order.load(@block.bytes, at, width)
}

spec fn Job.pointer_at(self, at: Int, pointee: TypeName, new_pointee: TypeName) -> Pointer {
  Pointer { address: @word_at(at, @saved.catalog.machine.pointer), pointee, new_pointee }
}

spec fn Job.number_at(self, at: Int, number: Number, new: Number) -> numbers.ConvertedNumber? {
  opaque

  word = @word_at(at, number.width)
  if numbers.convert(word, number, new) returns _ {
    numbers.convert(word, number, new)
  } else {
    none
  }
}

// This is none if the pointer has to become null.
spec fn Job.new_address(self, pointer: Pointer) -> u64? {
  opaque

  if not pointers.translate(@saved, @placed, pointer) returns _ { return none }
  some(pointers.translate(@saved, @placed, pointer).address) catch _ { none }
}

// Whether the pointer has to become null, and the notice has its place, its address and the reason.
spec fn Job.nulls(self, at: Int, pointer: Pointer, notice: Notice) -> Bool {
  opaque

  :nulled(nulled) = notice else return false
  own_type = TypeName.pointer(pointer.pointee)
  @new_address(pointer) is none
    and references.means(@saved, u64.wrap(@block.address + at), :of_type(own_type), nulled.place)
    and nulled.address == pointer.address
    and if pointers.translate(@saved, @placed, pointer) fails reason { nulled.reason == reason }
}

// Whether the pointer is kept, but only by a guess.
spec fn Job.guesses(self, pointer: Pointer) -> Bool {
  opaque

  @new_address(pointer) is some(kept) and pointers.is_guess(@saved, @placed, pointer, kept)
}

spec fn pointer_in(memory: [u8], target: Machine) -> Int {
  target.order.word_in(bytes_at(memory, 0, target.pointer.bytes))
}

// Values and pointers agree: where a route leads in the target, which is where a translated pointer
// points, there's the converted value of the part that the same route led to in the saved scene.
// A `char` is left out, since it may be in a text that was cut.
pub proof fn each_part_is_converted(
  job: Job,
  at: Int,
  shape: Shape,
  new: Shape,
  blank: [u8],
  memory: [u8],
  route: Route,
) {
  spec pairing = job.placed.pairing

  require blank.size == memory.size, is_converted(job, at, shape, new, blank, memory)

  claim if shape_along(shape, route) is some(part)
      and new_shape_along(new, route, pairing) is some(new_part)
      and offset_along(shape, route) is some(offset)
      and new_offset_along(new, route, pairing) is some(new_offset)
      and pairing.converts(part.name, new_part.name)
      and not are_texts(part, new_part) {
    is_converted(
      job,
      at + offset,
      part,
      new_part,
      bytes_at(blank, new_offset, new_part.size),
      bytes_at(memory, new_offset, new_part.size),
    )
  }

  if route is :item(index, rest)
      and shape.parts is :array(length, item)
      and new.parts is :array(new_length, new_item) {
    if index < min(length, new_length) and not are_texts(item, new_item) {
      bytes = item_bytes(memory, index, new_item)
      item_blank = item_bytes(array_filler(new_item, blank), index, new_item)
      each_part_is_converted(job, at + index * item.size, item, new_item, item_blank, bytes, rest)
    }
  }

  if route is :field(owner, name, rest)
      and shape.parts is :record(record)
      and new.parts is :record(new_record) {
    if record.field_named(name) is some(field)
        and pairing.partner(owner, name, new_record) is some(partner) {
      routes.whole_converts_if_part_does(field.shape, partner.shape, pairing, rest)
      if job.are_paired(record, field, partner) {
        bytes = field_bytes(memory, partner)
        each_part_is_converted(
          job,
          at + field.offset,
          field.shape,
          partner.shape,
          field_bytes(blank, partner),
          bytes,
          rest,
        )
      }
    }
  }
}
