import json

// A build silently skips any field of a saved definition that it doesn't know. These are the fields
// of the oldest build that can start, so add a migration that blocks rollback with any other.
test "a saved definition has no field that a build which can start would skip" (
  shader: Shader,
  group: Group,
) {
  (saved_shader, saved_group) = (json.encode(shader), json.encode(group))
  for saved in [saved_shader, saved_group] {
    parsed = json.parse(saved)
    parsed.root().deny_unknown_names(["name", "inputs", "nodes", "outputs"])
    for output in parsed.at("outputs").items() { output.deny_unknown_names(["name", "from"]) }
    for node in parsed.at("nodes").items() {
      node.deny_unknown_names(["name", "operation", "group", "inputs", "stage", "width"])
    }
  }

  for input in json.parse(saved_shader).at("inputs").items() {
    input.deny_unknown_names(["name", "stage", "width"])
  }
}
