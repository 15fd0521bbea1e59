# Notes

## Open questions
SPEC.md leaves these open. Each has the answer that the program gives today.

- **What does a `*void` mean, where a struct and its first field share an address?** The outermost
  element that starts there. A typed pointer means the element of its own type.
- **Is a pointer just past the end of an array a pointer to something saved?** No. It becomes null
  and is reported, unless another saved element starts there, which it's then taken to mean.
- **What if an element survives, but as a type that the target's pointer can't point to,** such as
  a `*f32` whose element is now an `f64`? It becomes null and is reported, since the target build
  would read garbage through it.
- **Is a number that only loses precision "too large"?** No. It's rounded to the nearest, and
  reported. A negative number for an unsigned field, and an infinity or a NaN for an integer field,
  do stop the conversion.

## Rules that must always hold
1. Every pointer reaches the same element afterward, even in the middle of an array or a struct.
2. What was shared stays shared, and what was separate stays separate.
3. A pointer to nothing saved becomes null, and I'm told.
4. A value arrives in the field of the same name, whatever the padding, pointer size or byte order.
5. A number too large for its new field stops the conversion. It's never wrapped or clamped.
6. Nothing that the target can't hold is lost without my being told.
7. My original is never harmed, and a conversion that stops leaves no new or half-written file.
