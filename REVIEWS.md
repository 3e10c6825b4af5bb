# Reviews

## 2027-01-09, at a7cab8c: no bug found

### What was tried
All of it went through the server, on Postgres.
- 13,500 drawn shaders with nested groups, repeats across stages and nodes' own widths, against a
  separate model that tries every placement. The refusals, 7,400 traces and 59,000 requests for a
  plan all agreed with it.
- Several hundred layered materials and tangles of up to about 300 calculations, at and around the
  tightest limits. About 200 were compared with a known best answer. No plan was wrongly called
  optimal, and none was refused where a fit was known.
- Odd widths, names, ids, limits and pages, repeated fields, and the edges of nesting and group size.
- Strangers, other engineers and maintainers on someone's shader, 32 callers at once with one
  idempotency key and with none, a delete during a plan, and a restart with a new `ADMIN_TOKEN`.
- Shaders of about 2,000 nodes with a width on each. The slowest plan took 8 s. Of 24 such plans
  asked for at once, 14 got 504 after 30 s, while another engineer's small plan came at once.

### For the owner to decide
NOTES.md allows each of these, but they could hurt a user. The operations are those of the ticket
"Let a node give its own width", and `sin` (cost 8, `unsafe`, `"widest"`). `a:4` has width 4.

1. **A search that's cut short can miss much of the savings, and one more slot can lose 12% of
   them.** NOTES.md says "slightly worse". Each of these replies does say `is_optimal: false`.
   - The shader has the corner input `n:3`, the object input `time:1`, and 20 layers, which take turns
     between two kinds. Each has its own object inputs `p` and `s`.
     - With `p:4`, `s:1` and `w = sin(s)`: `sample(add(mul(p, w), w))` and `sample(sin(add(p, s)))`.
     - With `p:4`, `s:2` and `v = mul(s, n)`: `sample(sin(s))`, `sample(mul(v, time))` and a `sample`
       of `transform(p, v)`, which gives width 2.
   - Its three outputs add up the layers' first, second and third samples, in order. That's 187
     calculations, all written at pixels. The frame has 1,000 corners and 1,000,000 pixels.
   - With 16 corner slots and 32 object slots, the plan saves 154,949,895 of 1,417,000,000. A
     placement that saves 217,897,884 fits, and the service accepts it when it's written that way.
     So 29% of the savings are missed.
   - With 36 object slots, 10 corner slots save 231 million, and 11 save 204 million.
2. **A repeat overrides a node's own width, even from inside someone else's group.** This is the open
   question in NOTES.md. `x:2 = transform(a, uv)` is reported as 4 once the shader also uses a group
   that works out the same thing and gives no width. README.md says to give the width on each repeat,
   but a group can't be changed, so the engineer has to copy it. With both written at the corners, and
   `uv:2` passed too, one corner slot gets `too_few_slots`, though the true widths would fit.
3. **A node that no output needs can stop a saved shader from getting plans.** Write an unused node
   at the corners, and then record its operation with `"earliest": "pixel"`. The plan gets 422
   `stage_lacks_operation`, though that node would be left out of it.

## 2027-01-09, at ecb444c: no bug found

### What was tried
This review looked where the last one didn't. All of it went through the server, on Postgres.
- Upgrades: 200 drawn shaders were saved by two earlier builds (7a89d6d and c8c980b). Today's build
  fetches them unchanged, and gives the same traces and 1,200 answers about plans as c8c980b does,
  including searches that are cut short. Listing the nodes in another order changed no savings, and
  under `slot_limit`, giving every node a width changed nothing but the widths reported.
- Two copies on one database: replaced tokens, a catalog that changes during plans, 7,100 submissions
  racing up to the quota, and paging through all 10,000. 3,000 writes were retried across a `kill -9`
  and dropped database connections, and each was saved once.
- Definitions of nearly 2 MiB, 2,000 different groups in one shader, a cycle of 2,000 nodes, a node
  with 500,000 inputs, misspelled fields, operations named like `null` or `007`, callers who hang up,
  and README.md's examples.
- About 39,000 plans for 1,250 drawn shaders, at one limit after another, and layered materials
  whose best plan is known. Those gave the first two points below.

### For the owner to decide
The first two are worse cases of the last review's first point. They aren't counted as bugs, since
NOTES.md accepts a search that's cut short, and each reply says that it was. But NOTES.md only warns
that one more slot can give "a slightly worse plan".

Both use that review's operations and frame. All inputs are per object and of width 4, and all nodes
are written at pixels. The layers take turns between two kinds, and have their own inputs, apart from
`time`. Each gives two values, and each value is read by a `sample`. The two outputs add up the
layers' first and second samples, in order.

1. **A shader that fits can be refused, even with more slots than it just got a plan for.**
   - The first kind of layer gives `add(mul(a, b), c)` and `add(mul(a, c), b)`. The second gives
     `mul(v, v)`, where `v = sin(q)`, and `mul(q, q)`. 16 layers are 118 calculations.
   - `slot_limit=25` gets a plan that saves 41,999,958. **`slot_limit=26` gets 422 `no_fit_found`,**
     though that same plan fits it.
   - With 8 corner slots, 24 to 28 object slots all get `no_fit_found`, as does `slot_limit=24`. Yet
     moving just the first kind's `add`s and `mul`s to the object takes 24, and the service accepts
     the shader when it's written that way.
   - With 12 layers (88 calculations) and 8 corner slots, 18 and 19 object slots are refused, and 18
     would do.
2. **One more slot can lose two thirds of the savings, at 102 calculations and under one limit.**
   - With `v = mul(p, time)`, the first kind of layer gives `mul(s, v)` and `transform(v, s)`. The
     second gives `sin(q)` and `mul(q, q)`. There are 16 layers.
   - `slot_limit=24` saves 79,999,920, and **`slot_limit=25` saves 25,999,974.** 26 and 27 save less
     than 24 does too. At 25, moving all of the first kind and one of the second saves 88,999,911.
3. **An older build ignores a node's width, without warning.** This matters during a rollout or after
   a rollback. c8c980b runs on today's database, and fetches a shader without its nodes' widths. It
   laid out `b:2 = sin(a)` with width 4. So a node that's wider than its operation would get too
   little room.
4. **An `ADMIN_TOKEN` that ends in a newline, as one from a file may, locks the admin out.** The
   service starts, and the token without its newline gets 401.
