# Notes

## Open questions about the spec
- **Which values take a slot?** The spec has one limit on "values passed between stages". So any
  value that's read in a later stage than it's made in takes one slot, however many read it and
  however wide it is. That includes a per-object value, which real hardware would pass as a uniform
  and not through an interpolator. This reading can't exceed the limit under the narrower one, but
  it may save less.
- **Is "survives blending" a yes or a no?** A product survives only if one factor is the same at
  every corner. So beside `safe` and `unsafe`, a maintainer can declare `safe_if_one_varies`.
- **What if the shader can't fit the slots?** No plan is given. Work is never moved to a later stage
  than it was written in, even to free a slot, since that can change the picture.

## Rules that must always hold
1. No calculation is placed earlier than any of its inputs.
2. Work moves from pixels to corners only when a maintainer has declared it safe to blend.
3. The values passed between stages never exceed the slot limit.
4. A shared calculation is costed once, however many results or groups use it.
5. If my shader already fits the slots, I'm never offered a plan that costs more.
6. Only maintainers change what an operation costs or whether it blends, and nobody else sees or
   deletes my shaders.
