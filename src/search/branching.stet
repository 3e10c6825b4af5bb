// Deciding one node: trying each stage for it, and keeping each candidate's cost and load up to
// date.
part of search

import ../rules

// Each candidate with the node `at` in each stage that allows it, if it could still fit.
fn Problem.branches(self, candidates: [Candidate], at: Size) -> List<Candidate> {
  proved require at < @can_change.size and @can_change[at] and @are_sound(candidates, at)
  claim never panics
  claim @are_sound(result, at + 1)
  claim every candidate in candidates {
    every stage: Stage { @has_branch(result, candidate, at, stage) }
  }

  (affected, capacity) = (@affected_by(at), load.capacity(@limits))
  var next = List<Candidate>()
  for done, candidate in candidates {
    invariant @are_sound(next, at + 1)
    invariant every other in candidates[..done] {
      every stage: Stage { @has_branch(next, other, at, stage) }
    }

    waited = @waiting(candidate, affected, each => each.read_before)
    for position, stage in reverse Stage.all {
      invariant @are_sound(next, at + 1)
      invariant every other in candidates[..done] {
        every other_stage: Stage { @has_branch(next, other, at, other_stage) }
      }

      invariant every other_stage: Stage {
        if Int(other_stage) >= position { @has_branch(next, candidate, at, other_stage) }
      }

      if not rules.allows(@shader.nodes[at], stage, candidate.stages) { continue }
      var tried = @placed(candidate, at, stage)
      tried.waiting =
        tried.waiting.minus(waited).plus(@waiting(tried, affected, each => each.read_after))
      if tried.sure.is_within(capacity) { next.push(tried) }
    }
  }

  next
}

fn Problem.placed(self, candidate: Candidate, at: Size, stage: Stage) -> Candidate {
  proved require at < @can_change.size and @can_change[at] and @is_sound(candidate, at)
  proved require stage == @shader.nodes[at].written
    or rules.may_move(@shader.nodes[at], stage, candidate.stages)
  claim never panics
  claim result.stages == candidate.stages.with_item_at(at, stage)
  claim result.waiting == candidate.waiting and @is_sound(result, at + 1)

  node = @shader.nodes[at]
  var tried = copy candidate
  tried.stages[at] = stage
  proof placing_is_sound(self, candidate.stages, tried.stages, at, stage)
  proof firsts_are_among_twins(self, tried.stages)
  proof cost_of_one_move(self, candidate.stages, tried.stages, at, stage)
  proof moving_keeps_the_count(self, candidate, tried, at, stage)
  first = sharing.find_first(@shader, tried.stages, tried.firsts, at, from: @twins[at])
  tried.firsts[at] = first
  @widen(edit tried, first, @shader.widths[at])
  proof placing_widens_one(self, candidate.stages, tried.stages, at, stage)
  prove @are_widths(tried.widths.value, tried.stages, at + 1)

  tried.cost -= node.cost() * @workload.runs(node.written)
  if first == at { tried.cost += node.cost() * @workload.runs(stage) }

  if Int(@readers[at].last_fixed) > Int(stage) { @pass(edit tried, at) }
  spec settled = tried
  for done, input in node.inputs {
    invariant tried.stages == settled.stages and tried.firsts == settled.firsts
    invariant tried.widths == settled.widths
    invariant tried.cost == settled.cost and tried.waiting == settled.waiting
    invariant @is_counted(tried)
    invariant every slot, is_passed in tried.is_passed {
      is_passed
        == (settled.is_passed[slot] or any value in node.inputs[..done] {
          settled.firsts[value] == slot and Int(stage) > Int(settled.stages[value])
        })
    }

    if Int(stage) > Int(tried.stages[input]) { @pass(edit tried, input) }
  }

  proof sure_load_is_counted(self, tried, at + 1)
  tried
}

// ## The room that's sure to be taken

// Makes a first's value at least this wide.
fn Problem.widen(self, edit candidate: Candidate, first: Size, width: Width) {
  proved require first < candidate.stages.size and @is_counted(candidate)
  claim never panics
  claim @is_counted(candidate)
  claim identical(candidate, Candidate {
    ..old candidate,
    widths: candidate.widths,
    sure: candidate.sure,
  })

  claim every other, found in candidate.widths.value {
    Int(found)
      == max(Int((old candidate).widths.value[other]), if other == first { width } else { 1 })
  }

  if width <= Int(candidate.widths.value[first]) { return }

  spec before = candidate
  narrow = @load_of(candidate, first)
  candidate.widths.edit_value(widths => widths[first] = SmallWidth(width))
  if candidate.is_passed[first] {
    candidate.sure = candidate.sure.minus(narrow).plus(@load_of(candidate, first))
  }

  proof one_weight_changes(self, before, candidate, first)
}

// Counts the room for a value, unless it's counted already.
fn Problem.pass(self, edit candidate: Candidate, value: Size) {
  proved require value < candidate.firsts.size and candidate.firsts[value] < candidate.stages.size
  proved require @is_counted(candidate)
  claim never panics
  claim @is_counted(candidate)
  claim candidate.widths == old candidate.widths
  claim candidate.stages == old candidate.stages and candidate.firsts == old candidate.firsts
  claim candidate.cost == old candidate.cost and candidate.waiting == old candidate.waiting
  claim candidate.is_passed == (old candidate.is_passed).with_item_at(candidate.firsts[value], true)

  first = candidate.firsts[value]
  if candidate.is_passed[first] { return }

  spec before = candidate
  candidate.is_passed[first] = true
  candidate.sure = candidate.sure.plus(@load_of(candidate, first))
  proof one_weight_changes(self, before, candidate, first)
}

fn Problem.load_of(self, candidate: Candidate, first: Size) -> Load {
  load.of_value(@limits, candidate.stages[first], Int(candidate.widths.value[first]))
}

// ## The room that may still be taken

// A value whose need of a slot a decision can change. The stages are the last in which it's still
// to be read, before and after that decision.
data Affected { value: Size, read_before: Stage, read_after: Stage }

// The node itself and its inputs, with their twins.
fn Problem.affected_by(self, at: Size) -> List<Affected> {
  proved require at < @twins.size
  claim never panics
  claim result.size <= @twins.size and every each in result { each.value < @twins.size }

  inputs = @shader.nodes[at].inputs
  var affected = List<Affected>()
  for value, twin in @twins {
    if twin == @twins[at] or inputs.any(input => twin == @twins[input]) {
      affected.push(Affected {
        value,
        read_before: last_read(@shader, @readers[value], from: at),
        read_after: last_read(@shader, @readers[value], from: at + 1),
      })
    }
  }

  affected
}

// The last stage that a value is read in by what's fixed, or by a node from a position on.
fn last_read(shader: Network, readers: Readers, from: Int) -> Stage {
  var last = readers.last_fixed
  for reader in readers.changeable {
    if reader >= from { last = later(last, shader.nodes[reader].written) }
  }

  last
}

// The room for those of the values that are still to be read in a later stage, and have none yet.
fn Problem.waiting(
  self,
  candidate: Candidate,
  affected: [Affected],
  read_in: fn(Affected) -> Stage,
) -> Load {
  var total = Load {}
  for done, each in affected {
    invariant total.is_between(0, 16 * done)

    first = candidate.firsts[each.value]
    if Int(read_in(each)) > Int(candidate.stages[each.value]) and not candidate.is_passed[first] {
      total = total.plus(@load_of(candidate, first))
    }
  }

  total
}
