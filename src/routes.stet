// A route names a part of a value by fields and indexes, as `.corners[2].x` does. Unlike an offset,
// it means the same in every build, which is how a pointer keeps its meaning. Its names are the
// saved scene's, so it takes a Pairing to follow it in the target.
import ./pairing { Pairing, same_names }
import ./shapes { Field, Shape }
import ./type_names { TypeName }

pub type Route = here | item(index: Size, rest: Route) | field(record: Str, name: Str, rest: Route)

// Several parts can start at one offset, as a struct and its first field do. This says which
// counts. The type in `becoming` is the target's.
pub type Wanted = anything | of_type(read TypeName) | becoming(read TypeName, read Pairing)

pub data Part { offset: Size, shape: read Shape }

// What a route means in a build: how far into a value it leads, or none if there's no such part.
pub spec fn new_offset_along(shape: Shape, route: Route, pairing: Pairing) -> Int? {
  claim if result is some(offset) { 0 <= offset < shape.size }

  match (route, shape.parts) {
    (:here, _) => 0
    (:item(index, rest), :array(length, item)) if index < length =>
      index * item.size + try new_offset_along(item, rest, pairing)
    (:field(owner, name, rest), :record(record)) if record.name == pairing.struct_name(owner) => {
      field = try pairing.partner(owner, name, record)
      field.offset + try new_offset_along(field.shape, rest, pairing)
    }
    else => none
  }
}

// The part that a route leads to in a build, or none if there's no such part.
pub spec fn new_shape_along(shape: Shape, route: Route, pairing: Pairing) -> Shape? {
  claim (result is none) == (new_offset_along(shape, route, pairing) is none)

  // A part is inside the whole.
  claim if result is some(part) and new_offset_along(shape, route, pairing) is some(offset) {
    0 <= offset and offset + part.size <= shape.size
  }

  match (route, shape.parts) {
    (:here, _) => shape
    (:item(index, rest), :array(length, item)) if index < length =>
      new_shape_along(item, rest, pairing)
    (:field(owner, name, rest), :record(record)) if record.name == pairing.struct_name(owner) =>
      new_shape_along((try pairing.partner(owner, name, record)).shape, rest, pairing)
    else => none
  }
}

// The same two for a saved value, whose names are the route's own.
pub spec fn offset_along(shape: Shape, route: Route) -> Int? {
  new_offset_along(shape, route, same_names)
}

pub spec fn shape_along(shape: Shape, route: Route) -> Shape? {
  new_shape_along(shape, route, same_names)
}

// The type that the pointer at the end of a route names, or none if there's no pointer there.
pub spec fn pointee_along(shape: Shape, route: Route, pairing: Pairing) -> TypeName? {
  :pointer(pointee) = (try new_shape_along(shape, route, pairing)).parts else return none
  pointee
}

// Whether `inner` leads to this route's part, or on to something inside it.
pub spec fn Route.contains(self, inner: Route) -> Bool {
  match (self, inner) {
    (:here, _) => true
    (:item(index, rest), :item(inner_index, inner_rest)) =>
      index == inner_index and rest.contains(inner_rest)
    (:field(record, name, rest), :field(inner_record, inner_name, inner_rest)) =>
      record == inner_record and name == inner_name and rest.contains(inner_rest)
    else => false
  }
}

// Whether the route's first step is into one of these fields.
pub spec fn Route.enters(self, fields: [Field]) -> Bool {
  self is :field(_, name, _) and any field in fields { field.name == name }
}

pub proof fn only_equals_contain_each_other(one: Route, other: Route) {
  claim (one.contains(other) and other.contains(one)) == (one == other)
}

// Two of a saved value's parts share no byte in the target, unless one is inside the other.
pub proof fn parts_are_apart(shape: Shape, new: Shape, pairing: Pairing, one: Route, other: Route) {
  require offset_along(shape, one) is not none, offset_along(shape, other) is not none
  require not one.contains(other), not other.contains(one)

  claim if new_offset_along(new, one, pairing) is some(start)
      and new_shape_along(new, one, pairing) is some(part)
      and new_offset_along(new, other, pairing) is some(other_start)
      and new_shape_along(new, other, pairing) is some(other_part) {
    start + part.size <= other_start or other_start + other_part.size <= start
  }

  if shape.parts is :array(_, item)
      and new.parts is :array(_, new_item)
      and one is :item(index, rest)
      and other is :item(other_index, other_rest) {
    if index == other_index { parts_are_apart(item, new_item, pairing, rest, other_rest) }
  }

  if shape.parts is :record(record)
      and new.parts is :record(new_record)
      and one is :field(owner, name, rest)
      and other is :field(_, other_name, other_rest) {
    if name == other_name
        and record.field_named(name) is some(field)
        and pairing.partner(owner, name, new_record) is some(partner) {
      parts_are_apart(field.shape, partner.shape, pairing, rest, other_rest)
    }
  }
}

// A part that survives is never inside a field that was dropped for changing its kind.
pub proof fn whole_converts_if_part_does(shape: Shape, new: Shape, pairing: Pairing, route: Route) {
  claim if shape_along(shape, route) is some(part)
      and new_shape_along(new, route, pairing) is some(new_part)
      and pairing.converts(part.name, new_part.name) {
    pairing.converts(shape.name, new.name)
  }
}

// Whether `new` still has the part that a route leads to, as the same kind of value.
pub spec fn survives(shape: Shape, new: Shape, pairing: Pairing, route: Route) -> Bool {
  shape_along(shape, route) is some(part)
    and new_shape_along(new, route, pairing) is some(new_part)
    and pairing.converts(part.name, new_part.name)
}

// If a part survives, so does each that it's inside, and none of those starts after it.
pub proof fn outer_survives_if_inner_does(
  shape: Shape,
  new: Shape,
  pairing: Pairing,
  outer: Route,
  inner: Route,
) {
  claim if outer.contains(inner) and survives(shape, new, pairing, inner) {
    survives(shape, new, pairing, outer)
      and new_offset_along(new, outer, pairing) is some(start)
      and new_offset_along(new, inner, pairing) is some(inner_start)
      and start <= inner_start
  }

  whole_converts_if_part_does(shape, new, pairing, inner)
  if shape.parts is :array(_, item)
      and new.parts is :array(_, new_item)
      and outer is :item(_, rest)
      and inner is :item(_, inner_rest) {
    outer_survives_if_inner_does(item, new_item, pairing, rest, inner_rest)
  }

  if shape.parts is :record(record)
      and new.parts is :record(new_record)
      and outer is :field(owner, name, rest)
      and inner is :field(_, _, inner_rest) {
    if record.field_named(name) is some(field)
        and pairing.partner(owner, name, new_record) is some(partner) {
      outer_survives_if_inner_does(field.shape, partner.shape, pairing, rest, inner_rest)
    }
  }
}

pub spec fn starts_at(shape: Shape, route: Route, offset: Int, wanted: Wanted) -> Bool {
  offset_along(shape, route) == offset
    and shape_along(shape, route) is some(part)
    and wanted.accepts(part)
}

// Returns the route to the outermost wanted part that starts exactly at `offset`.
pub fn locate(shape: Shape, offset: Size, wanted: Wanted) -> Route? {
  from shape

  claim if result is some(route) { starts_at(shape, route, offset, wanted) }

  // No wanted part is missed, and any other that starts there is inside the one that's found.
  claim every other: Route {
    if starts_at(shape, other, offset, wanted) { result is some(route) and route.contains(other) }
  }

  if offset == 0 and wanted.accepts(shape) { return :here }
  match shape.parts {
    :number(_) | :pointer(_) => none
    :array(length, item) => {
      index = offset / item.size
      if index >= length { return none }
      :item(index, try locate(item, offset % item.size, wanted))
    }
    :record(record) => {
      field = try record.field_at(offset)
      :field(record.name, field.name, try locate(field.shape, offset - field.offset, wanted))
    }
  }
}

// Returns the route to the innermost part that starts exactly at `offset`.
pub fn innermost(shape: Shape, offset: Size) -> Route? {
  from shape

  claim if result is some(route) { offset_along(shape, route) == offset }
  claim every other: Route {
    if offset_along(shape, other) == offset { result is some(route) and other.contains(route) }
  }

  if shape.parts is :array(length, item) and offset / item.size < length {
    return :item(offset / item.size, try innermost(item, offset % item.size))
  }

  if shape.parts is :record(record) and record.field_at(offset) is some(field) {
    return :field(record.name, field.name, try innermost(field.shape, offset - field.offset))
  }

  if offset == 0 { :here } else { none }
}

pub spec fn is_array_ending_at(shape: Shape, route: Route, end: Int, item: TypeName) -> Bool {
  offset_along(shape, route) is some(start)
    and shape_along(shape, route) is some(part)
    and part.name is :array(_, own)
    and own == item
    and start + part.size == end
}

// Returns the route to the array of `item`s whose last byte is at `last`.
pub fn array_ending(shape: Shape, last: Size, item: TypeName) -> Route? {
  from shape

  claim if result is some(route) { is_array_ending_at(shape, route, last + 1, item) }
  claim every other: Route {
    if is_array_ending_at(shape, other, last + 1, item) { result is not none }
  }

  match shape.parts {
    :number(_) | :pointer(_) => none
    :array(length, own) => {
      if last + 1 == shape.size and own.name == item { return :here }
      index = last / own.size
      if index >= length { return none }
      :item(index, try array_ending(own, last % own.size, item))
    }
    :record(record) => {
      field = try record.field_at(last)
      :field(record.name, field.name, try array_ending(field.shape, last - field.offset, item))
    }
  }
}

pub fn follow(shape: Shape, route: Route, pairing: Pairing = same_names) -> Part? {
  from shape

  claim result?.offset == new_offset_along(shape, route, pairing)
  claim if result is some(part) { part.offset + part.shape.size <= shape.size }
  claim result?.shape.name == new_shape_along(shape, route, pairing)?.name

  match (route, shape.parts) {
    (:here, _) => Part { offset: 0, shape }
    (:item(index, rest), :array(length, item)) if index < length => {
      part = try follow(item, rest, pairing)
      Part { offset: index * item.size + part.offset, shape: part.shape }
    }
    (:field(owner, name, rest), :record(record)) if record.name == pairing.struct_name(owner) => {
      field = try pairing.partner(owner, name, record)
      part = try follow(field.shape, rest, pairing)
      Part { offset: field.offset + part.offset, shape: part.shape }
    }
    else => none
  }
}

pub fn Wanted.accepts(self, shape: Shape) -> Bool {
  match self {
    :anything => true
    :of_type(name) => shape.name == name
    :becoming(new, pairing) => pairing.becomes(shape.name, new)
  }
}

pub fn Route.spelling(self) -> Text {
  match self {
    :here => ""
    :item(index, rest) => "[{index}]{rest.spelling()}"
    :field(_, name, rest) => ".{name}{rest.spelling()}"
  }
}
