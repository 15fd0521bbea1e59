# sceneconv

Converts a scene that was saved as raw memory, with its own type catalog, for another build: one with
a different pointer size, byte order, padding or set of fields.

Build it with `stet build -o sceneconv`. Then:

    ./sceneconv show examples/room.scene
    ./sceneconv convert examples/room.scene --to examples/new.catalog -o new.scene
    ./sceneconv show new.scene

`--to` takes a catalog, or any scene that the other build saved. No option can be given twice.

`show` prints a scene's catalog and values, with each pointer as the element that it reaches.
`&#2[1].position[2]` is in element 1 of block 2, and a pointer that reaches none, such as an end
pointer, is shown as `dangling(0x14)`. There and in messages, a whole float below 1e21 in size is
printed exactly, as in `2147483648` or `-0`. Any other has the fewest digits that identify it, as in
`0.1` or `3e+38`.

Before it saves, `convert` reports on standard error what it couldn't keep, or had to guess:

    Vertex.flags: dropped, as the target has no such field (#2[0].flags and 2 more)
    #1[0].gpu_buffer: now null, as 0xdead00 points to nothing saved

| Exit code | Meaning | Output |
|-|-|-|
| 0 | Nothing was lost or guessed, but for what a rule drops or purges | saved |
| 1 | Something was lost or guessed, and has been reported | saved |
| 2 | A wrong command line, a damaged input, a wrong rule, or a file or a report that can't be read or written | not saved |
| 3 | A number is too large for its new field, or the scene for the target's addresses | not saved |

Both scenes are held in memory. One of 330 MB, with three million blocks, takes about 7 s and 1.2 GB.
It takes twice as long if it has a loose block that no pointer gives a type, as when a rule drops
that pointer. A purge takes up to half as long again as a drop. If memory runs out, the exit code is
102 and nothing is saved.

## What converts to what
This is what happens where no rule says otherwise.
- **Structs and fields** pair by name. A new field is zero. A field or a struct that the target
  lacks is dropped and reported, as is a field that changes kind (number, pointer, array or struct).
- **Numbers** convert between any two types. One that has to be rounded is reported, and one that's
  out of range stops the conversion.
- **Arrays** keep their indexes, and grow with zeros. One that shrinks is reported. An array of
  `char` is a text, and is only reported if the text and a zero after it don't fit. It's then cut at
  a whole UTF-8 character, and ends with a zero. A text runs to the last byte that isn't zero, as in
  `show`. If the target's array has room for the text's first zero, the line is `lost bytes after the
  text's first zero`. Those are counted apart from the texts that are `cut short`.
- **Pointers** reach the same element as before, even inside an array or a struct. One becomes null
  and is reported if it points to nothing saved, if its element is dropped, or if the element's new
  type isn't one that it can point to.
- **End pointers** become null and are reported. A saved `*T` is one if no `T` starts at its address,
  and an array or a block of `T` ends exactly there. That leaves two limits: a pointer just past an
  array is taken for a `T` that starts there, and a `*void` just past an array isn't recognized.
- **Guesses** are kept, and counted in the report as `kept, but what it points to is a guess`. A cast
  pointer, whose own type doesn't start at its address, is always a guess. So is a `*void` that stays
  a `*void`, unless every element that started at its old address survives and starts at its new one.
- **Loose blocks** of numbers or pointers follow the pointers to them. If `indices: *u16` becomes
  `indices: *u32`, the block that it points to is widened.

## Rules
`convert --rules FILE` says what a release changed that its catalog can't show. With
`--rules examples/new.rules`, the sample above has nothing left to report. The file has one rule to a
line, in any order. Line endings, blank lines, `#` comments and a byte-order mark are as in a
catalog.

    rename Lamp to Light
    rename Light.energy to power
    default Object.scale = [1, 1, 1]
    drop Mesh.gpu_buffer
    drop UndoStep
    purge Mesh.cache

Before a dot, a struct has the target's name. Renaming, dropping or purging what a scene lacks does
nothing, so one file can serve scenes from many releases.

- **rename** pairs a saved struct or field with the target's of the new name, in blocks, fields,
  arrays and pointers' types. Renames apply all at once, so they can swap two names, and never chain.
  The report, and the message for a number that's too large, keep the saved names.
- **default** gives a value to a target's field that gets none from the scene, wherever its struct
  occurs, and isn't reported. An array that grows takes just its new items from it, but a text grows
  with zeros. A number takes a decimal, such as `-3` or `0.5`, and a float the nearest that it can
  hold. An array of `char` takes a text in double quotes, with no escapes. Any other array takes a
  list, with a value for each item. Pointers and structs take no value.
- **drop** leaves out a saved field, or every block of a saved struct or of arrays of it, with no line
  in the report. A pointer to or into what's dropped still becomes null, and is reported.
- **purge** does all that `drop` does. It also leaves out each block of numbers that a pointer in that
  field, or in that struct's blocks, points to or into, again with no line. That goes for pointers in
  arrays and inner structs, and for a `*void`, but not for one that `show` prints as dangling. A block
  of numbers is one of numbers, `char` included, or of arrays of them. A block of structs or of
  pointers stays. **So does a block that a kept pointer also reaches,** so that the pointer still
  works. It stays whole and with no line in the report, even if that pointer is in a table that
  nothing reaches. A pointer that becomes null only for its type saves a block too, but not one that's
  dropped, or that `show` prints as dangling.

These are refused with code 2, and a message that names the line, as in `my.rules:3:`
- a line that isn't a rule;
- a new name, a default's field, or a struct before a dot, that the target lacks;
- a second default for one field, or a second rename, drop or purge of one saved name;
- a struct that's both renamed and dropped or purged, by either name, whatever the scene holds. The
  later line is named. A field may still be renamed to the name of a dropped one;
- a value of the wrong form, out of its field's range, with a decimal point for an integer, or a text
  with no room for its zero;
- a rename that gives one name to two of the scene's structs, or to two undropped fields of one struct.

## Limits
- An end pointer at the very start of another block can be taken to point there, and so can change
  that block's type, or get it purged.
- A kept pointer reaches its own element, but what follows that may be spaced or typed differently.
- Bytes that the catalog doesn't describe become zeros, and a lone `char` is unsigned.
- A run that's killed while saving can leave a hidden file, until the next save to that name.
- Blocks of arrays take more memory: 2.8 GB for 255 MB in three million blocks of `[4][4]f32`.

## Catalogs
    pointer 4                # 4 or 8 bytes
    order big                # or little
    align 4                  # optional: the most that anything is aligned to (1, 2, 4 or 8)

    struct Vertex { position: [3]f32  flags: u8 }
    struct Mesh size 32 {    # the size is optional
      vertices: *Vertex
      next: *Mesh @ 8        # and so is an offset
      corner: Vertex
    }

The types are `char`, `u8` to `u64`, `i8` to `i64`, `f32`, `f64`, a struct's name, `[N]T`, `*T` and
`*void`. Offsets and sizes that aren't stated are those of C. Fields are listed in the order of their
offsets. A struct has to be defined before another holds it, but a pointer may name any. A type is
smaller than 4 GiB, and nests at most 256 deep. A target's catalog, as `show` would print it, is at
most 4 GB. The catalog file that's given to `--to` may begin with one UTF-8 byte-order mark. In
any catalog, LF, CR LF and a lone CR each end one line, also for a message's line number.

## Scene files
A *word* has the catalog's pointer size and byte order. A *text* is a big-endian 32-bit count of
bytes, and then that much UTF-8. examples/old_editor.py writes such a file.

| Part | Contents |
|-|-|
| Header | `SDSCENE1`, the catalog as a text, and the number of blocks as a word |
| Each block | Its elements' type as a text, its address and its number of elements as words, and then the elements as they were in memory |

A block has at least one element, isn't at address 0 and overlaps no other.

## What's proved, and what's only tested
The proofs start from a scene, a catalog and any rules that have been read, and end at the bytes that
are handed over to be saved and the report that's handed over to be printed. They cover every run
that doesn't panic or run out of memory. src/conversion_spec.stet defines a correct conversion for
them. Wherever they compare a saved name or type with the target's, it's after any renames.

Two steps are only tested, and the proofs take their answers as given: looking up a struct's or a
field's rename, default or purge, and choosing a loose block's new type.

**Proved of pointers**
- A pointer that's kept reaches the very element that it meant. If several start at its old address,
  as a struct and its first field do, it means the one of its own type, or else the outermost. A
  `*void` goes by the type that the target gives it, but that's only tested.
- An end pointer always becomes null, with that as its reason, and no other pointer is taken for one.
  That leaves out the two cases under "End pointers", above, which can point elsewhere with no report.
- Any other pointer is kept exactly when the target still has its element, with a type that the
  pointer allows. Otherwise it becomes null, for the right reason. Null stays null.
- A pointer that's kept is called a guess exactly when "Guesses", above, says that it's one.
- An element has one new address, so what was shared stays shared. Two elements share no byte unless
  one was a part of the other, and all of the element that a pointer reaches is inside its new block.

**Proved of blocks**
- A block is kept, with all its elements, unless a rule drops or purges it, the target lacks its
  struct, or its new type is too large or too deep. In those cases it's left out.
- A block of structs keeps its type. In a loose block, numbers stay numbers and pointers stay pointers.
- A purge takes a block along exactly when it's one of numbers, a purged pointer that isn't dangling
  points to or into it, and no pointer into it would be kept, or become null only for its type. With
  no `purge` rule, none is taken.
- Taking those blocks changes no pointer's outcome. It's kept, called a guess, or nulled for the same
  reason, just as if they had stayed.
- The new blocks aren't at null, don't overlap and fit in the target's pointers. A scene is only
  refused for its size if they wouldn't fit above 0x1000 with 16 bytes to spare for each saved block.

**Proved of numbers**
- An integer that goes to an integer type keeps its value, and is refused exactly when that type has
  no room for it. A number that keeps its type keeps every bit.
- A float that goes to an integer type is refused exactly when it isn't finite or its nearest whole
  number is out of range. A finite `f64` is refused as an `f32` exactly when it would become infinite,
  and nothing else is too large for a float. The rounding is Stet's own, and is taken as given.

**Proved of the whole conversion**
- The new file is a header and then each kept block, in order, with its type, address and count.
- Each number, pointer and text that's kept is written in the field of the same name, at the same
  indexes, in the target's byte order. A struct's fields are inside it and don't overlap.
- A field or an item that gets no saved value has its default, at any depth, or else is zero. A text
  grows with zeros. No default replaces a saved value that's kept.
- A struct or a field that's renamed pairs by its new name. No two fields of a struct go to one place.
- If any number that's kept is too large, the conversion stops, nothing is saved, and the command
  fails with code 3. Once the blocks have addresses, nothing else stops the conversion.
- The report has a line for each pointer that becomes null, for each field that's dropped without a
  rule, and for each field or type of block whose values are shortened, cut, rounded or guessed.
- A type of block that's left out has a line too, unless a rule left it out. That the exception
  covers no other block is only tested.
- If there's nothing of those kinds to report, the report is empty.
- A text that's kept, but loses a byte that isn't zero, is reported. It's `cut short` if the target
  has no room for its first zero. Otherwise it only loses bytes after that zero, and the line says so.
- Nothing is saved until standard error has taken the whole report. Once the file is saved, the code
  is 0 if the report is empty and 1 if it isn't.
- One function writes files, and it's only ever given the result of a conversion that succeeded.

**Only tested**
- Reading the two formats, C's padding, and how a catalog or a type is spelled in the new file. So
  it's only tested that the new file reads back.
- Reading a rules file, including the number that a decimal stands for, and which rules are refused.
- That a purge also does all that a drop does, and so that the two give each pointer the same line.
- That a renamed scene gives the very same file as one that was saved under the new names.
- That padding is zero, and that a text is cut at a whole character.
- The exact `f64` at which an `f32` overflows, and where the target's addresses end.
- What the report's lines say, including their names, places, addresses, reasons and counts.
- The order of those lines, that there's no extra one among them, which number is named as too large,
  and how it's printed.
- That the command refuses a repeated option, reads and writes the files that were named, and hands
  the rules to the conversion, and that `main` exits with the command's code.
- All of `show`.
- That an input is never overwritten, that a crash or a failing disk leaves the old output or the new
  one, and that no input causes a panic.

src/model.tests works out the new file and the report with a plain model, on random builds,
scenes and rules, and compares every byte and every line. It takes only the blocks' new addresses from
the program. Its lists of `cases`, `rule_cases` and `purge_cases` say what the random scenes have to
reach.

**Checked at run time:** that a block holds a whole number of elements, and any index or sum that the
compiler couldn't prove safe. A failure there is a panic, with exit code 101.
