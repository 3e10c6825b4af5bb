# Notes

## Open questions about the spec
None.

## Rules that must always hold
1. No calculation is placed earlier than any of its inputs.
2. Work moves from pixels to corners only when a maintainer has declared it safe to blend.
3. The values passed between stages never exceed the limits on slots, and a layout can be used as
   it's given. Each value has room for its whole width, no two overlap, and none of width 4 or less
   is split.
4. A shared calculation is costed once and passed once, however many results or groups use it, and
   whichever stages they were written in.
5. If a shader already fits the slots, it always gets a plan, and never one that costs more.
6. A plan is only called optimal if none is cheaper, and a shader only gets `too_few_slots` if none
   fits, however its values are packed. No packing of a plan's values takes fewer slots than its own.
7. Only maintainers change the catalog, and no other account sees or deletes an account's shaders,
   whatever it sends and whatever it does with the replies. Only the holder of the current
   `ADMIN_TOKEN` is trusted beyond that, and nobody else signs in as account 1, adds accounts or
   issues tokens.
8. Giving a node a width changes nothing in the catalog, or in any shader that doesn't have that node.
9. A later change to an operation that only unused nodes apply never costs a saved shader its trace
   or its plans.
10. No build starts on a database whose saved definitions it would misread.

## Other rules

### Repeats
- Two calculations are the same if they have the same operation, the same inputs in the same order,
  and the same stage. Their widths may differ.
- Those that are written the same are merged before anything is costed, so that isn't counted as a
  saving. Nor is leaving out what no output needs, which a trace lists as `unused`. Those that a plan
  makes the same stay separate nodes, and dropping the repeat is a saving.
- A merged node has the widest of its repeats' widths, even if one is in someone else's group. Nodes
  that a plan makes the same each report their own, and their place in the layout is as wide as the
  widest of them, even if only a narrower one is read later.
- A repeat that no output needs widens nothing. Nor does a repeat widen another node's readers:
  `"widest"` goes by the widths of the very nodes that were named as its inputs.

### Placement
- Moving work to the object needs no declaration about blending, since nothing is blended.
- Under `safe_if_one_varies`, each input that the plan doesn't place per object counts as varying, so
  a product of a per-corner value with itself stays at pixels. It doesn't say which input may vary,
  so a division is declared `unsafe`.
- Every value that's read in a later stage than it's made in is passed, once, however many read it.
  Outputs are read at pixels. Per-object values are passed too, and a constant is one of those.
- A shader that takes too many slots as it's written is made to fit, even if its savings are then
  negative. But work never moves later than it was written, even to free a slot.
- A shader's trace and plans give its nodes the same ids, whatever the limits and the frame. The ids
  can change if an operation that an output needs is recorded with another `blend` or `earliest`.

### The catalog, groups and accounts
- Submitting a shader or a group checks every node, even an unused one. Traces and plans use the
  catalog as it is when they're asked for, and get 422 if a node that an output needs is written in a
  stage that its operation has since lost.
- Recording an operation replaces all of it, so an `earliest` that's left out goes back to `object`,
  and a `width` to 4. Its arity never changes, and it's never deleted.
- A `width` of null gets 400, as does a limit that's sent with no value. So does a `width` of
  `"widest"` on a node, and any `width` on a node that uses a group.
- A group never changes and is never deleted. To revise one, add another, which may have the same
  name. It has to be valid when it's used at pixels on per-object inputs.
- A use of a group can't read its own outputs, even through an input that they don't depend on.
- No account can be listed, demoted or removed, and none can replace its own token.

### Limits
- A shader has up to 2,000 nodes once its groups are expanded, 128 inputs and 32 outputs. A group has
  up to 32 inputs and 32 outputs, and groups nest 16 deep. A definition's JSON can be up to 2 MiB,
  and a larger one gets 413.
- An account can have 10,000 shaders and 10,000 groups. Those quotas don't count bytes, so it can
  store up to 20 GiB of each.
- Shaders are numbered from one counter, so a new shader's id shows how many all accounts have
  submitted. It shows nothing else about them.
- A name is 1 to 40 ASCII letters, digits or underscores. An operation has up to 8 inputs and costs 0
  to 1,000,000, and a stage runs 1 to 1,000,000,000 times a frame. Totals are exact, and can be too
  large for a JavaScript number.
