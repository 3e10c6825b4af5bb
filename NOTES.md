# Notes

## Open questions about the spec
None.

## Rules that must always hold
1. No calculation is placed earlier than any of its inputs.
2. Work moves from pixels to corners only when a maintainer has declared it safe to blend.
3. The values passed between stages never exceed the slot limit, or either of the two limits.
4. A shared calculation is costed once and passed once, however many results or groups use it, and
   whichever stages they were written in.
5. If my shader already fits the slots, I always get a plan, and never one that costs more.
6. Only maintainers change an operation's cost, its width or whether it blends, and no other account
   sees or deletes my shaders, whatever it sends and whatever it does with the replies. Only the
   holder of `ADMIN_TOKEN` is trusted beyond that.
7. A plan is only called optimal if none is cheaper, and I'm only told `too_few_slots` if none fits.
8. Once `ADMIN_TOKEN` is changed, only the new one signs in as account 1, adds accounts or issues
   tokens.
9. I can use a layout as it's given. Every passed value has room for its whole width, no two overlap,
   no value of width 4 or less is split, and nothing lies past either limit.
10. No packing of the same values takes fewer slots, so I'm never refused, or told that a dearer plan
    is optimal, because of poor packing.
11. Giving a node a width changes nothing in the catalog, or in any shader that doesn't have that
    node. A shader in which no node gives one has just its inputs' and its operations' widths.
12. A later change to an operation that only unused nodes apply never costs a saved shader its trace
    or its plans.
13. No build starts on a database whose saved definitions it would misread.

## Other rules
- Two calculations are the same if they have the same operation, the same inputs in the same order,
  and the same stage. Those that are written the same are merged before anything is costed, so that
  isn't counted as a saving. Nor is leaving out what no output needs, which a trace lists as
  `unused`. Those that a plan makes the same stay separate nodes, and dropping the repeat is a saving.
- Widths don't tell calculations apart. Nodes that are written the same are reported as one, with the
  widest of their widths, even if a repeat is in someone else's group. Those that a plan makes the
  same each report their own, and share a place in the layout that's as wide as the widest of them,
  even if only a narrower one is read later.
- A repeat that no output needs widens nothing. Nor does a repeat widen another node's readers:
  `"widest"` goes by the widths of the very nodes that were named as its inputs.
- Moving work to the object needs no declaration about blending, since nothing is blended.
- `safe_if_one_varies` doesn't say which input may vary, so a division is declared `unsafe`.
- Under `safe_if_one_varies`, each input that the plan doesn't place per object counts as varying,
  so a product of a per-corner value with itself stays at pixels.
- Every value that's read in a later stage than it's made in is passed, including a per-object value,
  and only once, however many read it. Under `slot_limit` it takes one slot, however wide it is.
- With `corner_slots` and `object_slots`, a passed value goes in the slots of the stage that it's
  placed in. So moving work can free one kind of slot and take the other.
- Every output is read at pixels, so one that's placed earlier is passed. A constant is a per-object
  input, and is passed too.
- A shader that takes too many slots as it's written is made to fit, even if its savings are then
  negative.
- Work never moves later than it was written, even to free a slot, so a shader that can't fit gets no
  plan.
- A plan from a search that was cut short is good enough, so long as it says so. README.md says when
  that happens, and which materials have to get their cheapest plans.
- A shader's trace and plans give its nodes the same ids, whatever the limits and the frame. The ids
  can change if an operation that an output needs is recorded with another `blend` or `earliest`.
- Traces and plans aren't saved. Each uses the catalog as it is then, so a shader gets 422 if a
  node that an output needs is written in a stage that its operation has since lost. Submitting a
  shader or a group checks every node, even an unused one.
- Recording an operation replaces all of it, so an `earliest` that's left out goes back to `object`,
  and a `width` to 4.
- A `width` of null gets 400, as does a limit that's sent with no value. Neither counts as left out.
- A node's `width` is a number from 1 to 16. `"widest"` gets 400 there, and so does any `width` on a
  node that uses a group.
- An operation's arity never changes, and an operation is never deleted.
- A group never changes and is never deleted. To revise one, add another, which may have the same
  name. It has to be valid when it's used at pixels on per-object inputs.
- A use of a group can't read its own outputs, even through an input that they don't depend on.
- A maintainer can do all that an engineer can.
- No account can be listed, demoted or removed, and none can replace its own token.
- Tokens that maintainers once issued stay as they are, whoever holds them, and the admin can replace
  them.
- Shaders are numbered from one counter, so a new shader's id shows how many all accounts have
  submitted. It shows nothing else about them.
- A shader has up to 2,000 nodes once its groups are expanded, 128 inputs and 32 outputs. A group has
  up to 32 inputs and 32 outputs, and groups nest 16 deep. An account can have 10,000 of each.
  A definition's JSON can be up to 2 MiB, and a larger one gets 413.
- Quotas count rows, and not bytes, so an account can store up to 20 GiB of shaders, and as much of
  groups.
- A name is 1 to 40 ASCII letters, digits or underscores. An operation has up to 8 inputs and costs 0
  to 1,000,000, and a stage runs 1 to 1,000,000,000 times a frame. Totals are exact, and can be too
  large for a JavaScript number.
