# sceneconv

Converts a scene that was saved as raw memory, with its own type catalog, for another build: one with
a different pointer size, byte order, padding or set of fields.

Build it with `stet build -o sceneconv`. Then:

    ./sceneconv show examples/room.scene
    ./sceneconv convert examples/room.scene --to examples/new.catalog -o new.scene
    ./sceneconv show new.scene

`--to` takes a catalog, or any scene that the other build saved. `show` prints a scene's catalog and
values, with each pointer as the element that it reaches. `&#2[1].position[2]` is in element 1 of
block 2. `convert` reports on standard error what it couldn't keep:

    Vertex.flags: dropped, as the target has no such field (#2[0].flags and 2 more)
    #1[0].gpu_buffer: now null, as 0xdead00 points to nothing saved

| Exit code | Meaning | Output |
|-|-|-|
| 0 | Nothing was lost | saved |
| 1 | Something was lost, and has been reported | saved |
| 2 | A wrong command line, a damaged input, or a file that can't be read or written | not saved |
| 3 | A number is too large for its new field, or the scene for the target's addresses | not saved |

Both scenes are held in memory. One of 330 MB, with three million blocks, takes about 7 s and 1.2 GB.
If memory runs out, the exit code is 102 and nothing is saved.

## What converts to what
- **Structs and fields** pair by name. A new field is zero. A field or a struct that the target
  lacks is dropped and reported, as is a field that changes kind (number, pointer, array or struct).
- **Numbers** convert between any two types. One that has to be rounded is reported, and one that's
  out of range stops the conversion.
- **Arrays** keep their indexes, and grow with zeros. One that shrinks is reported. An array of
  `char` is a text, and is only reported if the text doesn't fit. It's then cut at a whole UTF-8
  character, and ends with a zero.
- **Pointers** reach the same element as before, even inside an array or a struct. One becomes null
  and is reported if it points to nothing saved, if its element is dropped, or if the element's new
  type isn't one that it can point to.
- **Loose blocks** of numbers or pointers follow the pointers to them. If `indices: *u16` becomes
  `indices: *u32`, the block that it points to is widened.

## Catalogs
    pointer 4                # 4 or 8 bytes
    order big                # or little
    align 4                  # optional: the most that anything is aligned to (1, 2, 4 or 8)

    struct Vertex { position: [3]f32  flags: u8 }
    struct Mesh size 32 {    # the size is optional
      vertices: *Vertex
      next: *Mesh @ 8        # and so is an offset
      corner: Vertex
    }

The types are `char`, `u8` to `u64`, `i8` to `i64`, `f32`, `f64`, a struct's name, `[N]T`, `*T` and
`*void`. Offsets and sizes that aren't stated are those of C. Fields are listed in the order of their
offsets. A struct has to be defined before another holds it, but a pointer may name any. A type is
smaller than 4 GiB, and nests at most 256 deep.

## Scene files
A *word* has the catalog's pointer size and byte order. A *text* is a big-endian 32-bit count of
bytes, and then that much UTF-8. examples/old_editor.py writes such a file.

| Part | Contents |
|-|-|
| Header | `SDSCENE1`, the catalog as a text, and the number of blocks as a word |
| Each block | Its elements' type as a text, its address and its number of elements as words, and then the elements as they were in memory |

A block has at least one element, isn't at address 0 and overlaps no other.

## What's proved, and what's only tested
Proved, for every input:
- A translated pointer has the new address of the same block, index and fields that were at its old
  address. Null stays null, and translating gives null for nothing else without giving a reason. That
  reason is "nothing saved" exactly when the address is in no block.
- The new blocks are given addresses that aren't null, don't overlap and fit in the target's pointers.
- An integer that goes to an integer type keeps its value, and is refused exactly when that type has
  no room for it. A number that keeps its type keeps every bit.
- A struct's fields are inside it and don't overlap. A word that's stored reads back, and changes no
  other byte.
- One function writes files, and it's only ever given the result of a conversion that succeeded.

Only tested:
- Choosing among elements that share an address, and the other reasons for a null.
- The walk that pairs fields and writes each value and pointer in its place, and the report. These
  are compared with a plain model, on random builds and scenes.
- Floats, texts, loose blocks, C's padding, and reading and writing the two formats.
- That an input is never overwritten, and that a crash or a failing disk leaves the old output or the
  new one.
