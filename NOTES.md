# Notes

## Rules that must always hold
1. Every pointer reaches the same element afterward, even in the middle of an array or a struct. One
   whose own type starts at its address means that element, and is never taken for an end pointer or
   a guess.
2. What was shared stays shared, and what was separate stays separate.
3. A pointer to nothing saved becomes null, and I'm told.
4. A value arrives in the field of the same name, whatever the padding, pointer size or byte order.
   What's renamed converts just as if it had been saved under its new name, and so does every pointer
   to or into it.
5. A number too large for its new field stops the conversion. It's never wrapped or clamped.
6. Nothing that the target can't hold is lost without my being told, except for just what a rule
   names. A purge leaves out no more than `drop` would, but for blocks of numbers that the purged
   pointers reach, and it gives each pointer the same line in the report.
7. My inputs are never harmed, and a conversion that stops leaves no new or half-written file.
8. An end pointer never comes out pointing at something else.
9. A cast pointer, or a `*void` whose possible meanings come apart, is never kept without my being
   told. The one exception is a `*void` that the target gives a type.
10. A default never replaces a saved value that's kept, even a zero.
11. Every rule in every rules file that I name is read, or the run is refused.
12. A number that's printed with no point or exponent is exact.

README.md gives the limits that the owner has accepted for rules 7 and 8.

## Other rules
**Pointers**
- A cast pointer is kept if it becomes a `*void` or a pointer to its element's type, or if neither its
  own type nor the element's has changed.
- A `*void` that the target gives a type means the element that had that type in the saved scene,
  after any renames, if one starts there.
- A `*void`'s meanings don't come apart just because one of them becomes another type of number or
  pointer, or an array of another length. They do if one changes kind, or if a rule drops one, such as
  a struct's first field.
- A pointer into padding, or into the middle of a number or a pointer, becomes null and is reported.
  An end pointer is reported as one even if it's also in padding or in no block. Each keeps its reason
  even if what's at its address is dropped.
- A pointer into a text that's cut keeps its index if the array still has it, even if the cut has
  put a zero there. Only the text is reported.

**Blocks**
- If pointers to one loose block disagree about its new type, the first decides, and the others
  become null and are reported. Pointers in structs come first, in the file's order. A `*void`, a cast
  pointer or one that a rule drops never decides. A pointer to an array's item decides only the item's
  type, so a later one that agrees about that may still give the array a new length.
- The blocks' new addresses start at 0x1000, are multiples of 16, and leave at least one byte between
  blocks. A 64-bit target has 47 bits of addresses.

**Fields and numbers**
- A dropped field or array item is reported even if it held only zeros. A number that's dropped
  can't stop the conversion, and a pointer that's dropped has no line of its own.
- A field whose struct has another name in the target, as from `v: Vec3f` to `v: Vec3d`, is dropped
  and reported, unless a rule renames the struct.
- A float that's halfway between two integers goes to the even one. A number that's still negative
  once rounded is too large for an unsigned field, as an infinity or a NaN is for any integer field.
- A NaN that changes width stays a NaN, and -0 becomes the integer 0. Neither is reported, even if the
  NaN loses some of its bits.
- Only the first number that's too large is named, and no losses are reported with it.
- Names have no limit on their length. Each value costs time for the length of its field's name, and
  with rules, of its struct's.

**Rules files**
- `drop` or `purge` of a struct goes only for its blocks. Where another struct holds it, it converts
  as usual. A rule that names a type of number, as in `drop u8`, does nothing.
- `purge` of a field goes for every saved value of its struct, even one in a block or a field that's
  dropped.
- A pointer whose own element the target wouldn't have, even after a `drop`, saves no block from a
  purge.
- A rename applies to a struct that only pointers name, but that's never a reason to refuse it. If
  such a pointer comes to name the struct that it points to, it was still cast, so it's reported as a
  guess. There rule 9 outranks rule 4.
- A field that's dropped for changing its kind takes its default, and is still reported.
- It's the target's type that says whether an array that grows is a text, and so gets zeros.
- A decimal is digits, with an optional `-` before them and an optional point between them. So `+1`,
  `.5`, `5.` and `1e3` are refused. A float's default is out of range if it would be infinite.
- Only the first wrong line of a rules file is named. One that isn't UTF-8 isn't a rule. If two
  renames give one name, the later is named.
