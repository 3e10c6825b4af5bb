# Reviews

## 2027-01-09, at a7cab8c: no bug found

### What was tried
All of it went through the server, on Postgres.
- 13,500 drawn shaders with nested groups, repeats across stages and nodes' own widths, against a
  separate model that tries every placement. The refusals, 7,400 traces and 59,000 requests for a
  plan all agreed with it.
- Several hundred layered materials and tangles of up to about 300 calculations, at and around the
  tightest limits. About 200 were compared with a known best answer. No plan was wrongly called
  optimal, and none was refused where a fit was known.
- Odd widths, names, ids, limits and pages, repeated fields, and the edges of nesting and group size.
- Strangers, other engineers and maintainers on someone's shader, 32 callers at once with one
  idempotency key and with none, a delete during a plan, and a restart with a new `ADMIN_TOKEN`.
- Shaders of about 2,000 nodes with a width on each. The slowest plan took 8 s. Of 24 such plans
  asked for at once, 14 got 504 after 30 s, while another engineer's small plan came at once.

### For the owner to decide
NOTES.md allows each of these, but they could hurt a user. The operations are those of the ticket
"Let a node give its own width", and `sin` (cost 8, `unsafe`, `"widest"`). `a:4` has width 4.

1. **A search that's cut short can miss much of the savings, and one more slot can lose 12% of
   them.** NOTES.md says "slightly worse". Each of these replies does say `is_optimal: false`.
   - The shader has the corner input `n:3`, the object input `time:1`, and 20 layers, which take turns
     between two kinds. Each has its own object inputs `p` and `s`.
     - With `p:4`, `s:1` and `w = sin(s)`: `sample(add(mul(p, w), w))` and `sample(sin(add(p, s)))`.
     - With `p:4`, `s:2` and `v = mul(s, n)`: `sample(sin(s))`, `sample(mul(v, time))` and a `sample`
       of `transform(p, v)`, which gives width 2.
   - Its three outputs add up the layers' first, second and third samples, in order. That's 187
     calculations, all written at pixels. The frame has 1,000 corners and 1,000,000 pixels.
   - With 16 corner slots and 32 object slots, the plan saves 154,949,895 of 1,417,000,000. A
     placement that saves 217,897,884 fits, and the service accepts it when it's written that way.
     So 29% of the savings are missed.
   - With 36 object slots, 10 corner slots save 231 million, and 11 save 204 million.
2. **A repeat overrides a node's own width, even from inside someone else's group.** This is the open
   question in NOTES.md. `x:2 = transform(a, uv)` is reported as 4 once the shader also uses a group
   that works out the same thing and gives no width. README.md says to give the width on each repeat,
   but a group can't be changed, so the engineer has to copy it. With both written at the corners, and
   `uv:2` passed too, one corner slot gets `too_few_slots`, though the true widths would fit.
3. **A node that no output needs can stop a saved shader from getting plans.** Write an unused node
   at the corners, and then record its operation with `"earliest": "pixel"`. The plan gets 422
   `stage_lacks_operation`, though that node would be left out of it.
