# Reviews

## 2027-01-09, of d56306c
One small bug, in a message. No converted scene broke a rule, beyond the gaps that are listed below.

### What was tried
- 20,000 random builds, scenes and rules, against a new model that isn't committed. It checked each
  pointer, guess and default, which blocks a purge takes, and small numbers. It took the loose blocks'
  new types from the program. All agreed.
- 60,000 damaged or cut-short scenes, catalogs and rules files. None panicked, none that was refused
  left a file, and each result read back.
- By hand: numbers and defaults at the ends of their ranges, keywords as names, `#` in a text, swaps
  with purges, end pointers, tables of pointers, and a block at the top of memory.
- The output as an input, by symbolic and hard links and `/dev/stdout`; the program piped into itself;
  a full or closed standard error; a limit on file size; an input emptied in use; three runs at once.
- Three million blocks (345 MB), two million pointers to nothing, 50,000 structs and 400,000 rules.
  The largest took under 4 s.

### Bug: a large float is printed as another whole number, so a refusal can be untrue
- **Input:** `struct T { a: f32 }`, where `a` is 2147483648 (bits 0x4f000000, which is C's
  `(float)INT_MAX`), converted to `struct T { a: i32 }`.
- **Right answer:** code 3, and a message that names a number that doesn't fit, as in
  `#0[0].a is 2147483648`.
- **What it did:** code 3, rightly, but with `#0[0].a is 2147483600, which doesn't fit in the target's
  i32`. That number does fit, and an `f64` that holds it converts with code 0. `show` prints
  2147483600 too, so it backs up the wrong message. An `f32` of 2^63 for an `i64` is likewise refused
  as 9223372000000000000, which fits. No data is harmed.

### For the owner to decide
Each of these was seen, and could be what's wanted. The first six give code 0 and no report.
1. **A purged end pointer can take the next block along.** Purge a field that holds
   `{ begin: *f32  end: *f32 }`, where an unrelated block of `f32` starts just where the cache ends,
   and no kept pointer reaches it. Both blocks go. With `end: *void`, any block of numbers goes, such
   as a title of `char`. This follows from README.md's two limits on end pointers, but here they
   delete data.
2. **Those two limits still give wrong pointers, though NOTES.md's rule 8 says never.** With blocks of
   `f32` end to end, the first's end pointer follows the second, across the new gap. In
   `{ d: [2]u16  n: u32  e: *void }`, an `e` just past `d` ends up before it if `n` moves first.
3. **A second `--rules` replaces the first.** Split examples/new.rules into its default and its drops,
   and give both files in that order. Every `weight` comes out 0, and not 1.
4. **A rules file whose lines end in a lone CR is all one comment, if it starts with one.** So
   `# c\rdefault T.x = 3\r` leaves `x` 0.
5. **A `*void` is kept when another pointer changes its block's type.** If `i: *u16` becomes `*u32`, a
   `v: *void` to the same block now reaches `u32`s. NOTES.md says that this isn't a guess.
6. **Bytes that the catalog doesn't describe become zeros,** as in `struct M size 8 { a: u32 }`, even
   for the same build. They're taken for padding.
7. **A purge can remove data whose other pointer was lost by mistake.** If `co` shares the cache's
   floats, and the target calls it `coords` with no rename, the floats go. The code is 1, but the
   report only says that `co` was dropped.
8. **Ctrl-C or SIGTERM during the save leaves a hidden, half-written `.NAME.….saving~`** beside the
   output, until the next save to that name. The old output is intact. Rule 7 may be meant to cover
   this.

## 2027-01-09, second review, of 93c67fb
No new bug. The bug above is still there, and also shows when an `f32` of 2^64 goes to a `u64`.

### What was tried
- 6,000 random scenes, with one run compared against another. Rules in another order gave the same
  answer, renames gave the same file as a scene saved under the new names, and a purge nulled the same
  pointers as a drop. With no purge, the code, report and file matched a build of c82e7ea, from before
  purges. About 2,000 were widened and converted back with code 0, and `show` listed the same values.
- The offsets and sizes of 6,000 random structs against gcc, for both pointer sizes and each `align`.
- 62,000 edge values, over every pair of number types, and 12,000 float defaults at or beside a tie,
  with up to 1,200 decimal places. All matched exact fractions.
- A block of over 4 GiB with a pointer to its last item (23 s, 8 GB), a struct of 4 GiB less a byte,
  and the largest block that a 32-bit target takes, and one byte more.
- Large inputs of other shapes: 80,000 rules with two million pointers, a chain of a million tables,
  a 200 MB array in a struct, and 500,000 distinct types. Each converted in under 4 s.
- 60 command lines: `..` after a link, looping and dangling links, named pipes, `/dev/fd`, names that
  are 255 bytes long or not UTF-8, and an old output's permissions. No input was harmed.

### For the owner to decide
Each of these was seen, and could be what's wanted. The first four give code 0 and no report.

9. **A purge frees nothing if the purged struct also has a table of rows.** Take `purge U`, with
   `struct U { cache: *f32  rows: **f32 }`, where `rows` points into the cache. The table stays, though
   nothing points to it any more, and so it keeps the cache. NOTES.md's open question covers this.
10. **A purge of a struct's new name does nothing.** With `rename Undo to Step`, `purge Undo` is
    refused, but `purge Step` is accepted, and keeps every block.
11. **A pointer that's used to walk a whole block isn't flagged when the block's spacing changes.** If a
    block of `[3]f32` becomes one of `[4]f32`, a `*f32` to its start is kept, and now reads
    1, 2, 3, 0, 4. That follows rule 10. A `*void` to floats that were saved as `u8`s is likewise kept,
    and they stay in the old byte order.
12. **A lone `char` is unsigned.** One that an editor with signed `char`s saved as -1 becomes 255 in an
    `i32`. NOTES.md says so, but README.md doesn't.
13. **An end pointer can change the next block's type.** This is one more result of case 2. Take
    `{ begin: *u16  end: *u16  other: *u16 }`, where the block of `other` starts at `end`. If only
    `begin` and `end` become `*u32`, both blocks are widened, and `other` is nulled and reported. If they
    become `*u8`, a 300 in the block of `other` stops the conversion with code 3.
14. **A purge can take data whose live pointer only changed type.** This is like case 7. `M.co` goes
    from `*f32` to `*[3]f32`, and shares its floats with a purged struct. They go, and the report says
    that `co` "points to an element that the target doesn't have". With `drop` they stay, and the report
    names the real trouble, which is the pointer's type.
15. **A kept guess can come out as an end pointer.** In `{ z: u32  n: u32  d: [2]u16  p: *u16 }`, `p`
    points to `n`, and the target swaps `n` and `d`. The address is right and is reported as a guess, but
    `show` now prints it as dangling, and the next conversion nulls and reports it.
16. **Blocks of arrays take more memory than README.md suggests.** Three million blocks of `[4][4]f32`
    (255 MB) take 2.8 GB. At the extreme, 10,000 one-byte blocks whose type nests 200 arrays (6 MB) take
    6.7 GB and 7 to 11 s. The limits allow that, but no real editor would save it.
