import ./catalog
import ./dumps { old_build }
import ./type_names

fn shape_in(structs: Str, name: Str) -> Frozen<Shape> {
  catalog.parse(old_build(structs)).shape_of(type_names.of_text(name))
}

const boxes = `struct Point { x: u8  y: u32 }  struct Box { corners: [2]Point  next: *Box }`

fn located(offset: Size, wanted: Wanted) -> Text? {
  shape = shape_in(boxes, "Box")
  locate(shape, offset, wanted).map(route => route.spelling())
}

test "the wanted type chooses among the parts that start at one offset" {
  (point, byte) = (TypeName.record("Point"), TypeName.number(:u8))
  expect located(0, :anything) == ""
  expect located(0, :of_type(point)) == ".corners[0]"
  expect located(0, :of_type(byte)) == ".corners[0].x"
  expect located(8, :anything) == ".corners[1]"
  expect located(12, :anything) == ".corners[1].y"
  expect located(12, :of_type(point)) is none
}

test "no part starts in padding, inside a number or past the end" {
  expect located(each(1, 3, 5, 17, 20), :anything) is none
}

test "a route leads to the same part in another build, if that still has it" {
  shape = shape_in(boxes, "Box")
  route = try locate(shape, 12, :anything)
  followed = each(
    (`struct Point { y: f64  x: u8 }  struct Box { id: u8  corners: [3]Point }`, some(24)),
    (`struct Point { y: u32 }  struct Box { corners: [1]Point }`, none),
    (`struct Point { x: u32 }  struct Box { corners: [2]Point }`, none),
    (`struct Pixel { y: u32 }  struct Box { corners: [2]Pixel }`, none),
  )

  other = shape_in(followed.0, "Box")
  expect follow(other, route)?.offset == followed.1
}
