// Reads what a definition uses from the database.
import json
import server/db { Tx }
import ./access
import ./definition { Group, Step, max_nodes }
import ./fault { Invalid }
import ./flatten { Library }
import ./operation { Operation }

// The groups and operations that these nodes use, at any depth. One that doesn't exist is left out,
// for the expansion to report.
pub fn load(edit tx: Tx, nodes: [Step]) -> Library {
  var waiting = copy nodes, size = nodes.size
  var names = Set<Text>(), groups = Map<Int, Group>()
  while waiting.pop() is some(step) {
    if step.operation is some(name) { names.add(name) }
    id = step.group else continue
    if groups.has(id) { continue }
    group = find_group(edit tx, id) else continue

    // Each group is expanded at least once, so there's no need to read on past the limit.
    size += group.nodes.size
    if size > max_nodes { fail Invalid { fault: :too_large, path: "nodes" } }

    waiting.extend(group.nodes)
    groups[id] = group
  }

  operations =
    tx.all<Operation>("select * from {access.operations()} where name = any({names.keys()})")
  Library { operations: Map.of(operations, each => (copy each.name, each)), groups }
}

pub fn find_group(edit tx: Tx, id: Int) -> Group? {
  saved = try tx.one<json.AsText<Group>>("select definition from {access.groups()} where id = {id}")
  saved.value
}
