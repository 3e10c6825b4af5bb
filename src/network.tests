import ./samples { add, apply, input, mul, operation_with_width, square }

test "a repeated calculation is one node, with both names" {
  var shader = Network()
  uv = input(edit shader, "uv", :corner)
  node = Node { kind: :calculation(square), inputs: [uv], written: :pixel }
  expect shader.add("first", node, 4) == 1 and shader.add("second", node, 4) == 1
  expect shader.nodes.size == 2 and shader.names[1] == ["first", "second"]
}

test "another operation, order of inputs or stage makes another node" {
  var shader = Network()
  (a, b) = (input(edit shader, "a", :corner), input(edit shader, "b", :corner))
  _ = apply(edit shader, add, [a, b])
  _ = apply(edit shader, mul, [a, b])
  _ = apply(edit shader, add, [b, a])
  _ = apply(edit shader, add, [a, b], :corner)
  expect shader.nodes.size == 6
}

test "a node depends on each input that it can reach, once" {
  var shader = Network()
  (time, uv) = (input(edit shader, "time", :object), input(edit shader, "uv", :corner))
  wave = apply(edit shader, square, [time])
  moved = apply(edit shader, add, [uv, wave])
  _ = apply(edit shader, mul, [moved, wave])
  expect shader.sources() == [[time], [uv], [time], [time, uv], [time, uv]]
}

test "a node is as wide as it's declared to be, or as its widest input" {
  var shader = Network()
  (uv, tint) = (input(edit shader, "uv", :corner, 2), input(edit shader, "tint", :object, 3))
  (sum, dot) =
    (operation_with_width(add, :like_input(:widest)), operation_with_width(mul, :fixed(1)))
  _ = apply(edit shader, sum, [uv, tint])
  _ = apply(edit shader, sum, [uv, apply(edit shader, dot, [tint, tint])])
  _ = apply(edit shader, square, [uv])
  expect shader.widths == [2, 3, 3, 1, 2, 4]
}

test "a width that's given takes the place of the operation's, even of its widest input's" {
  var shader = Network()
  uv = input(edit shader, "uv", :corner, 2)
  sum = operation_with_width(add, :like_input(:widest))
  wide = apply(edit shader, square, [uv], width: 9)
  _ = apply(edit shader, sum, [uv, wide])
  _ = apply(edit shader, sum, [wide, uv], width: 1)
  expect shader.widths == [2, 9, 9, 1]
}

test "a calculation that's repeated with other widths is one node, with the widest" {
  var shader = Network()
  uv = input(edit shader, "uv", :corner, 2)
  widths: List<Width> = each([1, 2, 3], [3, 1, 2])
  for width in widths { expect apply(edit shader, square, [uv], width: width) == 1 }
  expect shader.widths == [2, 3]
}
