# sceneconv

An old editor saves a scene by dumping its structures from memory, with their addresses and a
catalog of their types. Another build of the editor can't load that file if it has a different
pointer size, byte order, padding or set of fields. sceneconv rewrites the scene for that build, the
*target*. It pairs fields by name, moves each pointer along with its element, and reports what the
target can't hold.

The conversion itself is proved. A pointer that's kept reaches the same element, a value arrives in
the right field, a loss is reported, and a number that's too large stops the run. Reading the files,
the wording of the report and all of `show` are only tested. The last section has the details.

## An example
Build the program with `stet build -o sceneconv`. Then convert the sample, which a 32-bit, big-endian
editor saved, for a 64-bit, little-endian one:

    $ ./sceneconv convert examples/room.scene --to examples/new.catalog -o new.scene
    Vertex.flags: dropped, as the target has no such field (#2[0].flags and 2 more)
    #1[0].gpu_buffer: now null, as 0xdead00 points to nothing saved
    $ echo $?
    1

It has saved new.scene, and exits with 1 because it had two losses to report. A place such as
`#2[0].flags` is the field `flags` in element 0 of block 2.

A rules file can say that those losses are intended, and give the new field `weight` a value. Then
there's nothing to report, and the exit code is 0:

    $ cat examples/new.rules
    # What the new editor means by the changes in new.catalog.
    default Vertex.weight = 1
    drop Vertex.flags
    drop Mesh.gpu_buffer  # It's stale in every scene.
    $ ./sceneconv convert examples/room.scene --to examples/new.catalog --rules examples/new.rules -o new.scene
    $ echo $?
    0
    $ ./sceneconv show new.scene | grep -A 3 'of Vertex'
    #2: 3 of Vertex
      [0] { weight: 1, position: [0, 0, 0] }
      [1] { weight: 1, position: [1, 0, 0.5] }
      [2] { weight: 1, position: [0, -1, 0] }

## The commands
**`sceneconv convert SCENE --to CATALOG -o FILE [--rules FILE]`** converts a scene. `--to` takes a
catalog, or any scene that the target saved. No option can be given twice, and the output can't be one
of the inputs. The report goes to standard error, before anything is saved.

| Exit code | Meaning | Output |
|-|-|-|
| 0 | Nothing was lost or guessed, but for what a rule drops or purges | saved |
| 1 | Something was lost or guessed, and has been reported | saved |
| 2 | A wrong command line, a damaged input, a wrong rule, or a file or a report that can't be read or written | not saved |
| 3 | A number is too large for its new field, or the scene for the target's addresses | not saved |
| 102 | Memory ran out | not saved |

**`sceneconv show SCENE`** prints a scene's catalog and values. It shows each pointer as the element
that it reaches, as in `&#2[1].position[2]`. One that reaches none, such as an end pointer, is shown
as `dangling(0x14)`. There and in messages, a whole float below 1e21 in size is printed exactly, as
in `2147483648` or `-0`. Any other has the fewest digits that identify it, as in `0.1` or `3e+38`.

## What converts to what
This is what happens where no rule says otherwise.
- **Blocks** keep their order and all their elements, even if nothing points to them. So a block of
  `char` is copied whole. A block is left out, and reported, if the target lacks its struct or its
  new type is too large or too deep.
- **Structs and fields** pair by name. A new field is zero, and so is padding. A field that the
  target lacks is dropped and reported, as is one that changes kind (number, pointer, array or
  struct).
- **Numbers** convert between any two types. One that has to be rounded is reported, and one that's
  out of range stops the conversion. A number is only too large for a float if it's a finite `f64`
  that would be infinite as an `f32`. A lone `char` is unsigned.
- **Arrays** keep their indexes, and grow with zeros. One that shrinks is reported. An array of
  `char` is a text, and is only reported if the text and a zero after it don't fit. It's then cut at
  a whole UTF-8 character, and ends with a zero. A text runs to the last byte that isn't zero, as in
  `show`. If the target's array has room for the text's first zero, the line is
  `lost bytes after the text's first zero`. Those are counted apart from the texts that are
  `cut short`.
- **Pointers** reach the same element as before, even inside an array or a struct. If several start
  at one address, as a struct and its first field do, a pointer means the one of its own type, or
  else the outermost. A `*void` goes by the type that the target gives it. A pointer becomes null
  and is reported if it points to nothing saved, if its element is dropped, or if the element's new
  type isn't one that it can point to.
- **End pointers** become null and are reported. A saved `*T` is one if no `T` starts at its
  address, and an array or a block of `T` ends exactly there.
- **Guesses** are kept, and counted in the report as `kept, but what it points to is a guess`. A
  cast pointer, whose own type doesn't start at its address, is always a guess. So is a `*void` that
  stays a `*void`, unless every element that started at its old address survives and starts at its
  new one.
- **Loose blocks,** which are those of numbers or pointers, follow the pointers to them. If
  `indices: *u16` becomes `indices: *u32`, the block that it points to is widened.

## Rules
`convert --rules FILE` says what a release changed that its catalog can't show. The file has one rule
to a line, in any order. Line endings, blank lines, `#` comments and a byte-order mark are as in a
catalog.

    rename Lamp to Light
    rename Light.energy to power
    default Object.scale = [1, 1, 1]
    drop Mesh.gpu_buffer
    drop UndoStep
    purge Mesh.cache

Before a dot, a struct has the target's name. Renaming, dropping or purging what a scene lacks does
nothing, so one file can serve scenes from many releases.

- **rename** pairs a saved struct or field with the target's of the new name, in blocks, fields,
  arrays and pointers' types. Renames apply all at once, so they can swap two names, and never
  chain. The report, and the message for a number that's too large, keep the saved names.
- **default** gives a value to a target's field that gets none from the scene, wherever its struct
  occurs, and isn't reported. An array that grows takes just its new items from it, but a text grows
  with zeros. A number takes a decimal, such as `-3` or `0.5`, and a float the nearest that it can
  hold. An array of `char` takes a text in double quotes, with no escapes. Any other array takes a
  list, with a value for each item. Pointers and structs take no value.
- **drop** leaves out a saved field, or every block of a saved struct or of arrays of it, with no
  line in the report. A pointer to or into what's dropped still becomes null, and is reported. A
  block that a dropped pointer pointed to is kept.
- **purge** does all that `drop` does. It also leaves out each block of numbers that a pointer in
  that field, or in that struct's blocks, points to or into, again with no line. That goes for
  pointers in arrays and inner structs, and for a `*void`, but not for one that `show` prints as
  dangling. A block of numbers is one of numbers, `char` included, or of arrays of them. A block of
  structs or of pointers stays. **So does a block that a kept pointer also reaches,** so that the
  pointer still works. It stays whole and with no line in the report, even if that pointer is in a
  table that nothing reaches. A pointer that becomes null only for its type saves a block too, but
  not one that's dropped, or that `show` prints as dangling.

These are refused with code 2, and a message that names the line, as in `my.rules:3:`
- a line that isn't a rule;
- a new name, a default's field, or a struct before a dot, that the target lacks;
- a second default for one field, or a second rename, drop or purge of one saved name;
- a struct that's both renamed and dropped or purged, by either name, whatever the scene holds. The
  later line is named. A field may still be renamed to the name of a dropped one;
- a value of the wrong form, out of its field's range, with a decimal point for an integer, or a
  text with no room for its zero;
- a rename that gives one name to two of the scene's structs, or to two undropped fields of one
  struct.

## Catalogs
A catalog describes one build: its machine, and then each of its structs.

    pointer 4                # 4 or 8 bytes
    order big                # or little
    align 4                  # optional: the most that anything is aligned to (1, 2, 4 or 8)

    struct Vertex { position: [3]f32  flags: u8 }
    struct Mesh size 32 {    # the size is optional
      vertices: *Vertex
      next: *Mesh @ 8        # and so is an offset
      corner: Vertex
    }

The types are `char`, `u8` to `u64`, `i8` to `i64`, `f32`, `f64`, a struct's name, `[N]T`, `*T` and
`*void`. Offsets and sizes that aren't stated are those of C. Fields are listed in the order of
their offsets. A struct has to be defined before another holds it, but a pointer may name any. The
catalog file that's given to `--to` may begin with one UTF-8 byte-order mark. In any catalog, LF, CR
LF and a lone CR each end one line, also for a message's line number.

## Scene files
A *word* has the catalog's pointer size and byte order. A *text* is a big-endian 32-bit count of
bytes, and then that much UTF-8. examples/old_editor.py writes such a file.

| Part | Contents |
|-|-|
| Header | `SDSCENE1`, the catalog as a text, and the number of blocks as a word |
| Each block | Its elements' type as a text, its address and its number of elements as words, and then the elements as they were in memory |

A block has at least one element, isn't at address 0 and overlaps no other.

## Limits
- Two kinds of end pointer aren't recognized, and can point elsewhere with no report. A `*T` just
  past an array is taken for a `T` that starts there, and a `*void` is never taken for an end
  pointer. So one at the very start of another block can change that block's type, or get it purged.
- A kept pointer reaches its own element, but what follows that may be spaced or typed differently.
- Bytes that the catalog doesn't describe become zeros.
- A run that's killed while saving can leave a hidden file, until the next save to that name.
- A type is smaller than 4 GiB, and nests at most 256 deep. A target's catalog, as `show` would
  print it, is at most 4 GB.
- Both scenes are held in memory. One of 330 MB, with three million blocks, takes about 7 s and
  1.2 GB. Blocks of arrays take more: 2.8 GB for 255 MB in three million blocks of `[4][4]f32`.
- A scene takes twice as long if it has a loose block that no pointer gives a type, as when a rule
  drops that pointer. A purge takes up to half as long again as a drop.

## What's proved, and what's only tested
The proofs start from a scene, a catalog and rules that have been read. They end at the bytes that are
handed over to be saved, and the report that's handed over to be printed. They cover every run that
doesn't panic or run out of memory. The files src/*_spec.stet define their main terms, and
`stet prove` checks them.

### Proved
- **Pointers.** A pointer that's kept reaches the very element that it meant, inside that element's
  new block. What was shared stays shared, and what was separate stays separate. Each pointer is
  kept, called a guess or made null just as "What converts to what" says, and for the right reason.
- **Blocks.** The new file is a header and then the blocks, in order and with all their elements.
  One is left out exactly when a rule drops or purges it, or the target can't lay out its new type.
  Structs keep their type, numbers stay numbers and pointers stay pointers. The new blocks aren't at
  null, don't overlap and fit in the target's pointers. A scene is only refused for its size if they
  wouldn't fit above 0x1000 with 16 bytes to spare for each saved block.
- **Values.** Each number, pointer and text that's kept is written in the field of the same name
  after any renames, at the same indexes and in the target's byte order. No two fields go to one
  place or overlap. What gets no saved value has its default or is zero, and no default replaces a
  saved value that's kept.
- **Numbers.** An integer that stays an integer keeps its value, and a number that keeps its type
  keeps every bit. Once the blocks have addresses, the conversion stops exactly when a number that's
  kept is too large for its new type. Then nothing is saved, and the command fails with code 3.
- **Purges.** A purge takes along just the blocks that "Rules" says. Taking them changes no
  pointer's outcome: it's kept, called a guess or made null just as if they had stayed.
- **The report.** It has a line for each pointer that becomes null, for each field or type of block
  that's dropped without a rule, and for each whose values are shortened, cut, rounded or guessed. A
  kept text that loses a byte that isn't zero is reported. With none of those, the report is empty.
- **Saving.** Only the result of a conversion that succeeded is ever saved, and not until standard
  error has taken the whole report. The code is then 0 if the report is empty, and 1 if it isn't.

### Only tested
- **Steps whose answers the proofs take as given.** They are looking up a rename, a default or a
  purge, choosing a loose block's new type, telling which element a `*void` means once the target
  gives it a type, telling that it's a rule that left out a block, and Stet's own rounding.
- **The formats.** That covers reading scenes, catalogs and rules, the value of a decimal, which
  rules are refused, C's padding, and how catalogs and types are spelled in the new file, so that it
  reads back.
- **Details of the new file.** Padding is zero, a text is cut at a whole character, an `f32`
  overflows and the target's addresses end at just the right places, and a renamed scene gives the
  very same file as one that was saved under the new names.
- **That a purge does all that a drop does,** and so that the two give each pointer the same line.
- **What the report says.** That covers its names, places, addresses, reasons and counts, its order,
  that it has no extra line, and which number is named as too large and how it's printed.
- **The command.** It refuses a repeated option, uses the files and the rules that were named, and
  exits with the right code. An input is never overwritten, a crash or a failing disk leaves the old
  output or the new one, and no input causes a panic.
- **All of `show`.**

`stet test --scripts` runs the tests. Among them, src/model.tests works out the new file and the
report with a plain model, on random builds, scenes and rules, and compares every byte and every
line. It takes only the blocks' new addresses from the program.

### Checked as it runs
The program checks that a block holds a whole number of elements, and any index or sum that the
compiler couldn't prove safe. A failure there is a panic, with exit code 101.
