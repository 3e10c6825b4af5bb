// Dropping candidates when there are too many to keep. This is what cuts a search short.
part of search

// Under two limits more of the candidates' branches fit, and each is a copy of every node. So a
// shader with more nodes than this gets half the effort.
const large_size = 1_000

// A decision looks through a node's twins, and this many take as long as the rest of it does.
const twins_per_step = 32

// The most that are kept at once, which bounds its memory, since each holds a stage for every node.
const max_candidates = 4_000

// How many candidates can be kept after each decision, for this much effort in all. It's inline
// because its loop has `cheapest` built with vector instructions, which also move candidates
// faster.
inline fn Problem.most_to_keep(self, effort: Size) -> Int {
  claim never panics
  claim 0 <= result <= max_candidates

  is_slow = @limits is :by_kind(_, _) and @shader.nodes.size > large_size
  most_twins = @twins.map(twin => @twins.count(other => other == twin)).max() else 0
  steps = @can_change.count(it => it) * most_twins.ceil_div(twins_per_step)
  min((if is_slow { effort / 2 } else { effort }) / max(steps, 1), max_candidates)
}

// Keeps the cheapest candidate for each number of slots, and then the next cheapest for each, until
// there are `most_kept`. Keeping just the cheapest of all would spend every slot on the first
// nodes. Slots are counted both ways, so that a candidate halfway through moves that free them
// survives.
fn thinned(
  take candidates: List<Candidate>,
  limits: Limits,
  harmless: Load,
  most_kept: Int,
) -> List<Candidate> {
  proved require every candidate in candidates {
    candidate.sure.is_between(0, 1 << 48) and candidate.waiting.is_between(-(1 << 48), 1 << 48)
  }

  proved require harmless.is_between(-(1 << 48), 1 << 58) and most_kept <= max_candidates
  claim never panics
  claim every kept in result { (old candidates).has(kept) }

  candidates.sort_by(candidate => (candidate.cost, candidate.sure.plus(candidate.waiting).total()))

  bands = max(most_kept / 2, 1)
  by_slots = ranks(
    candidates.map(
      candidate => candidate.sure.plus(candidate.waiting).at_least(harmless).spare(limits)
    ),
    bands,
  )
  by_sure_slots =
    ranks(candidates.map(candidate => candidate.sure.at_least(harmless).spare(limits)), bands)

  var ranked = List<(Int, Candidate)>()
  for at, candidate in take candidates {
    // This makes the proof quick.
    invariant every pair in ranked { (old candidates).has(pair.1) }

    ranked.push((min(by_slots[at], by_sure_slots[at]), candidate))
  }

  ranked.sort_by_int(((rank, _)) => rank)
  ranked.truncate(max(most_kept, ranked.count(((rank, _)) => rank == 0)))

  var kept = List<Candidate>()
  for (_, candidate) in take ranked { kept.push(candidate) }
  kept
}

// For each pair of amounts of spare room, how many before it are in the same band of both. A band
// is one amount, or more if it would otherwise take too many bands. None has both candidates that
// fit and ones that don't, so the cheapest that fits is always first in its band.
fn ranks(spare: [(Int, Int)], bands: Int) -> List<Int> {
  proved require bands > 0
    and every pair in spare { pair.0.abs() <= 1 << 60 and pair.1.abs() <= 1 << 60 }
  claim never panics
  claim result.size == spare.size

  // The limits share the bands evenly, unless one of them needs fewer.
  (first_range, second_range) = (range(spare.map(pair => pair.0)), range(spare.map(pair => pair.1)))
  first_bands = min(first_range, max(bands.isqrt(), bands / second_range))
  sizes = (first_range.ceil_div(first_bands), second_range.ceil_div(bands / first_bands))

  var found = List<Int>(), seen = Map<(Int, Int), Int>()
  for done, (first, second) in spare {
    invariant every _, count in seen { count <= done }

    edit count = seen.get_or_insert((first.floor_div(sizes.0), second.floor_div(sizes.1)), 0)
    found.push(count)
    count += 1
  }

  found
}

// How many whole numbers there are from the lowest of these to the highest.
fn range(amounts: [Int]) -> Int {
  proved require every amount in amounts { amount.abs() <= 1 << 60 }
  claim never panics
  claim 1 <= result <= 1 << 62

  (amounts.max() else 0) - (amounts.min() else 0) + 1
}
