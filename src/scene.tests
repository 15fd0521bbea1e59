import ./dumps { Dump, dump, scene_file }

const pairs =
  "pointer 4\norder big\nalign 8\n\nstruct Pair size 2 \{\n  a: u8 @ 0\n  b: u8 @ 1\n}\n"

fn sample() -> List<u8> {
  scene_file(pairs, [dump("Pair", 0xffff_fffc, 2, "0102 0304"), dump("*u8", 8, 1, "fffffffd")])
}

test "a scene is read, and written back as it was" {
  file = sample()
  read = decode(file)
  expect read.blocks.map(block => Int(block.count())) == [2, 1]
  expect read.addresses.find(0xffff_ffff)?.offset == 3

  var writer = Writer(read.catalog, read.blocks.size)
  for block in read.blocks {
    writer.add_block(block.address, block.element, block.count(), (edit memory) => {
      memory.copy_from(block.bytes)
    })
  }

  expect writer.finish() == file
}

fn complaint(file: [u8]) -> Text {
  _ = decode(file) catch e { return e.reason }
  "accepted"
}

test "a scene that's cut short anywhere, or goes on, is refused" {
  file = sample()
  for size in 0..file.size { expect decode(file[..size]) fails Malformed { .. } }
  expect complaint(file[..20]) == "the scene is cut short"
  expect complaint(file + [0]) == "there are bytes after the last block"
  expect complaint("hello") == "it isn't a scene file"
  expect complaint(scene_file("pointer 4\norder", []))
    == "line 2 of its catalog: expected little or big"
}

fn block_complaint(block: Dump) -> Text {
  complaint(scene_file(pairs, [dump("u16", 8, 1, "0000"), block]))
}

test "a block that no editor could have had is refused" {
  expect block_complaint(dump("u8", 0, 1, "00")) == "block #1: its address is null"
  expect block_complaint(dump("u8", 16, 0, "")) == "block #1: it has no elements"
  expect block_complaint(dump("Mesh", 16, 1, "00")) == "block #1: Mesh hasn't been defined"
  expect block_complaint(dump("*", 16, 1, "00")) == "block #1: in its type, expected a type"
  expect block_complaint(dump("u8", 9, 1, "00")) == "blocks #0 and #1 overlap"
  expect block_complaint(dump("u16", 0xffff_ffff, 1, "0000"))
    == "block #1: it runs past the end of memory"
  expect block_complaint(dump("u8", 16, 0x7fff_ffff, "00"))
    == "block #1: it runs past the end of the file"
}
