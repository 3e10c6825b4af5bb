// Dropping the candidates that another is sure to do as well as. This keeps the search exact.
part of search

// How many others a candidate is compared with, which bounds the time when few beat each other.
const max_rivals = 64

// Two candidates that agree on the frontier have the same moves left, at the same prices. So one is
// dropped if the other is no dearer and takes no more room by any measure.
fn without_dominated(
  take candidates: List<Candidate>,
  frontier: [Size],
  twins: [Position],
  harmless: Load,
) -> List<Candidate> {
  proved require every value in frontier { value < twins.size }
  proved require every candidate in candidates {
    candidate.stages.size == candidate.firsts.size == candidate.is_passed.size == twins.size
  }

  proved require harmless.is_between(-(1 << 48), 1 << 58)
  proved require every candidate in candidates { candidate.sure.is_between(0, 1 << 48) }
  claim never panics
  claim every kept in result { (old candidates).has(kept) }
  claim every dropped in old candidates {
    any kept in result { dominates(kept, dropped, frontier, twins, harmless) }
  }

  candidates.sort_by(candidate => {
    sure = candidate.sure.at_least(harmless)
    (sure.values + sure.corner_numbers, candidate.cost, sure.total())
  })

  spec sorted = candidates

  may_repeat = frontier.filter(value => twins[value] != value)
  var kept = List<Candidate>(), scores = Map<(List<u8>, List<Position>), List<Score>>()
  for done, candidate in take candidates {
    invariant every one in kept { sorted[..done].has(one) }
    invariant every dropped in sorted[..done] {
      any one in kept { dominates(one, dropped, frontier, twins, harmless) }
    }

    invariant every key, rivals in scores {
      every rival in rivals {
        any one in kept {
          one.cost == rival.cost
            and one.sure.is_within(rival.sure)
            and is_key(key, one, frontier, may_repeat)
        }
      }
    }

    var states = List.filled(frontier.size, u8(0))
    for at, value in frontier {
      invariant states.size == frontier.size and every before, other in frontier[..at] {
        Int(states[before]) == Int(candidate.stages[other]) * 2 + Int(candidate.is_passed[other])
      }

      states[at] = candidate.state_of(value)
    }

    key = (states, may_repeat.map(value => candidate.firsts[value]))

    score = Score { sure: candidate.sure.at_least(harmless), cost: candidate.cost }
    edit rivals = scores.get_or_insert(key, [])
    if rivals.any(rival => rival.is_as_good_as(score)) { continue }

    // They're sorted, so those to come take at least as much by the first measure that counts. A
    // rival that's only better by that one has nothing left to beat.
    lightest = Score { ..score, sure: Load { ..score.sure, values: 0, corner_numbers: 0 } }
    rivals.retain(rival => not lightest.is_as_good_as(rival))
    if rivals.size == max_rivals { rivals.remove_range(0, max_rivals / 2) }
    rivals.push(score)
    kept.push(candidate)
  }

  kept
}

// A value's stage and whether it's passed, with a different number for each of the six pairs. A key
// has one for every value on the frontier, and one byte apiece keeps it quick to hash and compare.
fn Candidate.state_of(self, value: Size) -> u8 {
  u8(Int(@stages[value]) * 2 + if @is_passed[value] { 1 } else { 0 })
}

data Score { sure: Load, cost: Int }

fn Score.is_as_good_as(self, other: Score) -> Bool {
  @cost <= other.cost and @sure.is_within(other.sure)
}

// The values that matter both to a decision before `at` and to one that's still to be made.
fn Problem.frontier(self, at: Int) -> List<Size> {
  claim never panics
  claim @is_frontier(result, at) and every value in result { value < @twins.size }

  var frontier = List<Size>()
  for value, twin in @twins {
    if @spans[twin].first < at <= @spans[twin].last { frontier.push(value) }
  }

  frontier
}

// A load that's sure to fit, whatever is decided from `at` on, so that taking less is worth
// nothing. Without it, a generous limit on one kind of slot would multiply the candidates for the
// other.
fn Problem.harmless_load(self, at: Int) -> Load {
  claim never panics
  claim @is_harmless(result, at) and result.is_between(-(1 << 48), 1 << 58)

  // There's no other kind, and a plan that takes fewer slots wins a tie.
  if @limits is :in_all(_) { return Load {} }

  var left = load.capacity(@limits)
  for value, twin in @twins {
    invariant left.is_between(-32 * value, 1 << 58)

    // It's the room that would be left if every open value so far were passed, in both kinds.
    invariant every measure: Measure {
      left.of(measure) + range_list(0, value).sum(done => @most_weight(at, done, measure))
        == load.capacity(@limits).of(measure)
    }

    if @spans[twin].last < at { continue }
    width = @widest[twin]
    left = left
      .minus(load.of_value(@limits, :corner, width))
      .minus(load.of_value(@limits, :object, width))
  }

  left
}
