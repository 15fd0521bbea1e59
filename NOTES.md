# Notes

## Open questions
SPEC.md leaves these open. Each has the answer that the program gives today.

- **What does a `*void` mean, where a struct and its first field share an address?** The outermost
  element that starts there. A typed pointer means the element of its own type.
- **Is a pointer just past the end of an array a pointer to something saved?** No. It becomes null
  and is reported, unless another saved element starts there, which it's then taken to mean.
- **What if an element survives, but as a type that the target's pointer can't point to,** such as
  a `*f32` whose element is now an `f64`? It becomes null and is reported, since the target build
  would read garbage through it.
- **Is a number that only loses precision "too large"?** No. It's rounded to the nearest, and
  reported. A negative number for an unsigned field, and an infinity or a NaN for an integer field,
  do stop the conversion.

## Rules that must always hold
1. Every pointer reaches the same element afterward, even in the middle of an array or a struct.
2. What was shared stays shared, and what was separate stays separate.
3. A pointer to nothing saved becomes null, and I'm told.
4. A value arrives in the field of the same name, whatever the padding, pointer size or byte order.
5. A number too large for its new field stops the conversion. It's never wrapped or clamped.
6. Nothing that the target can't hold is lost without my being told.
7. My original is never harmed, and a conversion that stops leaves no new or half-written file.

## Other rules
- A pointer that was cast, so that no element of its type starts at its address, means the outermost
  element that does. It's kept if it becomes a `*void` or a pointer to that element's type, or if
  neither its type nor the element's has changed.
- A `*void` that the target gives a type means the element of that type, if one starts there.
- A pointer into padding, or into the middle of a number or a pointer, becomes null and is reported.
- If pointers to one loose block disagree about its new type, the first decides, and the others
  become null and are reported. Pointers in structs come first, in the file's order. A `*void` or a
  cast pointer never decides. A pointer to an array's item decides only the item's type, so a later
  one that agrees about that may still give the array a new length.
- A block that nothing points to is kept.
- A dropped field or array item is reported even if it held only zeros. A number that's dropped
  can't stop the conversion, and a pointer that's dropped has no line of its own.
- A float that's halfway between two integers goes to the even one.
- A block of `char` is copied whole. A lone `char` converts as a `u8` does.
- Blocks keep their order. Their new addresses start at 0x1000, are multiples of 16, and leave at
  least one byte between blocks. A 64-bit target has 47 bits of addresses.
- Only the first number that's too large is named, and no losses are reported with it.
