// A placement that has been checked against the rules. The search's stages have to become a Plan to
// be reported, and only this module can make one.
import ./limits { Limits }
import ./network { Network }
import ./operation { Stage }
import ./packing { Slots }
import ./passing { Passed }
import ./rules
import ./sharing { Position }

pub type Plan {
  pub readonly shader: Network,
  pub readonly limits: Limits,
  pub readonly stages: List<Stage>,     // One for each of the shader's nodes.
  pub readonly firsts: List<Position>,  // For each node, the one that does its work.
  pub readonly passed: List<Size>,
  pub readonly corner_slots: Slots?,  // These two are none unless the limits are by kind.
  pub readonly object_slots: Slots?,
}
  claim @stages.size == @shader.nodes.size == @firsts.size

  // Two nodes are worked out as one just if they're the same calculation.
  claim every at, first in @firsts { first == sharing.first_of(@shader, @stages, at) }

  // No calculation is placed earlier than any of its inputs.
  claim every at, node in @shader.nodes {
    every input in node.inputs { Int(@stages[input]) <= Int(@stages[at]) }
  }

  // Work moves from pixels to corners only when it's declared safe to blend.
  claim every at, node in @shader.nodes {
    if node.written == :pixel and @stages[at] == :corner { rules.is_declared_safe(node, @stages) }
  }

  // The values passed between stages never exceed the slot limit.
  claim match @limits {
    :in_all(limit) => @passed.size <= limit and @corner_slots is none and @object_slots is none
    :by_kind(corner, object) => @corner_slots is some(blended)
      and @object_slots is some(uniform)
      and passing.is_laid_out(blended, corner, @shader, @stages, :corner)
      and passing.is_laid_out(uniform, object, @shader, @stages, :object)
  }

  // Every value that a later stage reads has room for its whole width, even if it's a repeat.
  claim every value, first in @firsts {
    if @limits is :by_kind(_, _) and passing.is_passed(@shader, @stages, value) {
      passing.has_room(
        if @stages[value] == :corner { @corner_slots } else { @object_slots },
        first,
        @shader.widths[value],
      )
    }
  }

  claim every value, first in @firsts {
    if passing.is_passed(@shader, @stages, value) { @passed.has(first) }
  }

  claim every value in @passed { passing.takes_slot(@shader, @stages, value) }

  // Inputs stay where they're supplied. Work never moves later, or to a stage that can't run it.
  claim every at, node in @shader.nodes {
    @stages[at] == node.written
      or (node.kind is :calculation(applied)
        and Int(applied.earliest) <= Int(@stages[at]) < Int(node.written))
  }

// Returns none if the stages break a rule.
pub fn Plan.checked(shader: Network, limits: Limits, stages: [Stage]) -> Plan? {
  require stages.size == shader.nodes.size <= sharing.position_count
  claim if result is some(made) {
    identical(made.shader, shader) and made.limits == limits and made.stages == stages
  }

  claim never panics
  claim (result is not none) == rules.is_legal(shader, limits, stages)

  for at, node in shader.nodes {
    if not rules.allows(node, stages[at], stages) { return none }
  }

  passed = Passed(shader, stages)
  if not limits.allow(passed.taken()) { return none }

  (corner_slots, object_slots): (Slots?, Slots?) = match limits {
    :in_all(_) => (none, none)
    :by_kind(corner, object) => (passed.laid_out(:corner, corner), passed.laid_out(:object, object))
  }

  proof passing.repeats_have_room(shader, stages, corner_slots, :corner)
  proof passing.repeats_have_room(shader, stages, object_slots, :object)
  Plan {
    shader,
    limits,
    stages,
    firsts: passed.firsts,
    passed: passed.values,
    corner_slots,
    object_slots,
  }
}
