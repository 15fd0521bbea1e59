// A route names a part of a value by fields and indexes, as `.corners[2].x` does. Unlike an offset,
// it means the same in every build, which is how a pointer keeps its meaning.
import ./shapes { Shape }
import ./type_names { TypeName }

pub type Route = here | item(index: Size, rest: Route) | field(record: Str, name: Str, rest: Route)

// Several parts can start at one offset, as a struct and its first field do. This says which
// counts.
pub type Wanted = anything | scalar | of_type(read TypeName)

pub data Part { offset: Size, shape: read Shape }

// What a route means in a build: how far into a value it leads, or none if there's no such part.
pub spec fn offset_along(shape: Shape, route: Route) -> Int? {
  match (route, shape.parts) {
    (:here, _) => 0
    (:item(index, rest), :array(length, item)) if index < length =>
      index * item.size + try offset_along(item, rest)
    (:field(record_name, name, rest), :record(record)) if record.name == record_name => {
      field = try record.field_named(name)
      field.offset + try offset_along(field.shape, rest)
    }
    else => none
  }
}

// Returns the route to the outermost wanted part that starts exactly at `offset`.
pub fn locate(shape: Shape, offset: Size, wanted: Wanted) -> Route? {
  from shape

  claim if result is some(route) { offset_along(shape, route) == offset }

  if offset == 0 and wanted.accepts(shape) { return :here }
  match shape.parts {
    :number(_) | :pointer(_) => none
    :array(length, item) => {
      index = offset / item.size
      if index >= length { return none }
      :item(index, try locate(item, offset % item.size, wanted))
    }
    :record(record) => {
      field = try record.field_at(offset)
      :field(record.name, field.name, try locate(field.shape, offset - field.offset, wanted))
    }
  }
}

pub fn follow(shape: Shape, route: Route) -> Part? {
  from shape

  claim result?.offset == offset_along(shape, route)
  claim if result is some(part) { part.offset + part.shape.size <= shape.size }

  match (route, shape.parts) {
    (:here, _) => Part { offset: 0, shape }
    (:item(index, rest), :array(length, item)) if index < length => {
      part = try follow(item, rest)
      Part { offset: index * item.size + part.offset, shape: part.shape }
    }
    (:field(record_name, name, rest), :record(record)) if record.name == record_name => {
      field = try record.field_named(name)
      part = try follow(field.shape, rest)
      Part { offset: field.offset + part.offset, shape: part.shape }
    }
    else => none
  }
}

fn Wanted.accepts(self, shape: Shape) -> Bool {
  match self {
    :anything => true
    :scalar => shape.parts is :number(_) | :pointer(_)
    :of_type(name) => shape.name == name
  }
}

pub fn Route.spelling(self) -> Text {
  match self {
    :here => ""
    :item(index, rest) => "[{index}]{rest.spelling()}"
    :field(_, name, rest) => ".{name}{rest.spelling()}"
  }
}
