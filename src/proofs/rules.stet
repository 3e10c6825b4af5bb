// What follows from the rules of placement.
part of rules

pub proof fn only_inputs_matter(node: Node, stages: [Stage], other: [Stage]) {
  require every input in node.inputs { stages.get(input) == other.get(input) }
  claim every stage: Stage {
    may_move(node, stage, stages) == may_move(node, stage, other)
  }
}

// No placement that keeps the rules has any node before its earliest stage.
pub proof fn nothing_is_earlier(shader: Network, earliest: [Stage], other: [Stage]) {
  require is_allowed(shader, earliest), is_allowed(shader, other)
  require every at, node in shader.nodes { is_first_stage(node, earliest[at], earliest) }
  claim every at in 0..shader.nodes.size { Int(earliest[at]) <= Int(other[at]) }
}

// Nothing runs before an input that it depends on is supplied, however many nodes lie between.
pub proof fn nothing_runs_before_its_sources(
  shader: Network,
  stages: [Stage],
  at: Int,
  source: Int,
) {
  require is_allowed(shader, stages), shader.depends_on(at, source)
  claim Int(shader.nodes[source].written) <= Int(stages[at])
  decreases max(at, 0)

  if shader.nodes[at].inputs.first_where(input => shader.depends_on(input, source)) is some(input) {
    nothing_runs_before_its_sources(shader, stages, input, source)
  }
}
