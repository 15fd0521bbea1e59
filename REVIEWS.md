# Reviews

## 2027-01-09, of d56306c
One small bug, in a message. No converted scene broke a rule, beyond the gaps that are listed below.

### What was tried
- 20,000 random builds, scenes and rules, against a new model that isn't committed. It checked each
  pointer, guess and default, which blocks a purge takes, and small numbers. It took the loose blocks'
  new types from the program. All agreed.
- 60,000 damaged or cut-short scenes, catalogs and rules files. None panicked, none that was refused
  left a file, and each result read back.
- By hand: numbers and defaults at the ends of their ranges, keywords as names, `#` in a text, swaps
  with purges, end pointers, tables of pointers, and a block at the top of memory.
- The output as an input, by symbolic and hard links and `/dev/stdout`; the program piped into itself;
  a full or closed standard error; a limit on file size; an input emptied in use; three runs at once.
- Three million blocks (345 MB), two million pointers to nothing, 50,000 structs and 400,000 rules.
  The largest took under 4 s.

### Bug: a large float is printed as another whole number, so a refusal can be untrue
- **Input:** `struct T { a: f32 }`, where `a` is 2147483648 (bits 0x4f000000, which is C's
  `(float)INT_MAX`), converted to `struct T { a: i32 }`.
- **Right answer:** code 3, and a message that names a number that doesn't fit, as in
  `#0[0].a is 2147483648`.
- **What it did:** code 3, rightly, but with `#0[0].a is 2147483600, which doesn't fit in the target's
  i32`. That number does fit, and an `f64` that holds it converts with code 0. `show` prints
  2147483600 too, so it backs up the wrong message. An `f32` of 2^63 for an `i64` is likewise refused
  as 9223372000000000000, which fits. No data is harmed.

### For the owner to decide
Each of these was seen, and could be what's wanted. The first six give code 0 and no report.
1. **A purged end pointer can take the next block along.** Purge a field that holds
   `{ begin: *f32  end: *f32 }`, where an unrelated block of `f32` starts just where the cache ends,
   and no kept pointer reaches it. Both blocks go. With `end: *void`, any block of numbers goes, such
   as a title of `char`. This follows from README.md's two limits on end pointers, but here they
   delete data.
2. **Those two limits still give wrong pointers, though NOTES.md's rule 8 says never.** With blocks of
   `f32` end to end, the first's end pointer follows the second, across the new gap. In
   `{ d: [2]u16  n: u32  e: *void }`, an `e` just past `d` ends up before it if `n` moves first.
3. **A second `--rules` replaces the first.** Split examples/new.rules into its default and its drops,
   and give both files in that order. Every `weight` comes out 0, and not 1.
4. **A rules file whose lines end in a lone CR is all one comment, if it starts with one.** So
   `# c\rdefault T.x = 3\r` leaves `x` 0.
5. **A `*void` is kept when another pointer changes its block's type.** If `i: *u16` becomes `*u32`, a
   `v: *void` to the same block now reaches `u32`s. NOTES.md says that this isn't a guess.
6. **Bytes that the catalog doesn't describe become zeros,** as in `struct M size 8 { a: u32 }`, even
   for the same build. They're taken for padding.
7. **A purge can remove data whose other pointer was lost by mistake.** If `co` shares the cache's
   floats, and the target calls it `coords` with no rename, the floats go. The code is 1, but the
   report only says that `co` was dropped.
8. **Ctrl-C or SIGTERM during the save leaves a hidden, half-written `.NAME.….saving~`** beside the
   output, until the next save to that name. The old output is intact. Rule 7 may be meant to cover
   this.
