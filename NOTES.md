# Notes

## Open questions about the spec
- **Should the tokens that maintainers once issued be ended?** Existing tokens have to keep working,
  and nothing stored says who issued one. So a maintainer who kept the token that they issued for
  another account can still use it, despite rule 6, until the admin issues that account a new one.
  The alternative is to end every token once.

## Rules that must always hold
1. No calculation is placed earlier than any of its inputs.
2. Work moves from pixels to corners only when a maintainer has declared it safe to blend.
3. The values passed between stages never exceed the slot limit.
4. A shared calculation is costed once and takes one slot, however many results or groups use it,
   and whichever stages they were written in.
5. If my shader already fits the slots, I'm never offered a plan that costs more.
6. Only maintainers change what an operation costs or whether it blends, and no other account sees or
   deletes my shaders, whatever it sends and whatever it does with the replies. Only the holder of
   `ADMIN_TOKEN` is trusted beyond that.
7. A plan is only called optimal if none is cheaper, and I'm only told `too_few_slots` if none fits.
8. Once `ADMIN_TOKEN` is changed, only the new one signs in as account 1, adds accounts or issues
   tokens.

## Other rules
- Two calculations are the same if they have the same operation, the same inputs in the same order,
  and the same stage. Those that are written the same are merged before anything is costed, so that
  isn't counted as a saving. Nor is leaving out what no output needs, which a trace lists as
  `unused`. Those that a plan makes the same stay separate nodes, and dropping the repeat is a saving.
- Moving work to the object needs no declaration about blending, since nothing is blended.
- `safe_if_one_varies` doesn't say which input may vary, so a division is declared `unsafe`.
- Under `safe_if_one_varies`, each input that the plan doesn't place per object counts as varying,
  so a product of a per-corner value with itself stays at pixels.
- Every value that's read in a later stage than it's made in takes one slot, including a per-object
  value, however many read it and however wide it is.
- Every output is read at pixels, so one that's placed earlier takes a slot. A constant is a
  per-object input, and takes one too.
- A shader that takes too many slots as it's written is made to fit, even if its savings are then
  negative.
- Work never moves later than it was written, even to free a slot, so a shader that can't fit gets no
  plan.
- A plan from a search that was cut short is good enough, so long as it says so. If slots are tight,
  that's common from about 200 calculations on, or sooner if a large group is used in two stages. One
  more slot can then give a slightly worse plan.
- Traces and plans aren't saved. Each uses the catalog as it is then, so a shader gets 422 if it's
  written in a stage that one of its operations has since lost.
- Recording an operation replaces all of it, so an `earliest` that's left out goes back to `object`.
- An operation's arity never changes, and an operation is never deleted.
- A group never changes and is never deleted. To revise one, add another, which may have the same
  name. It has to be valid when it's used at pixels on per-object inputs.
- A use of a group can't read its own outputs, even through an input that they don't depend on.
- A maintainer can do all that an engineer can.
- No account can be listed, demoted or removed, and none can replace its own token.
- Shaders are numbered from one counter, so a new shader's id shows how many all accounts have
  submitted. It shows nothing else about them.
- A shader has up to 2,000 nodes once its groups are expanded, 128 inputs and 32 outputs. A group has
  up to 32 inputs and 32 outputs, and groups nest 16 deep. An account can have 10,000 of each.
  A definition's JSON can be up to 2 MiB, and a larger one gets 413.
- Quotas count rows, and not bytes, so an account can store up to 20 GiB of shaders, and as much of
  groups.
- A name is 1 to 40 ASCII letters, digits or underscores. An operation has up to 8 inputs and costs 0
  to 1,000,000, and a stage runs 1 to 1,000,000,000 times a frame. Totals are exact, and can be too
  large for a JavaScript number.
