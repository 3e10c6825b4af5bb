import ./operation { Operation }
import ./packing { Spot }
import ./passing { Passed }
import ./rules
import ./samples { add, apply, input, mul, slope, square }

// Its nodes are time, uv and normal, and then the operation, which is the output.
fn applying(applied: Operation, inputs: [Size], written: Stage = :pixel) -> Network {
  var shader = Network()
  _ = input(edit shader, "time", :object)
  _ = input(edit shader, "uv", :corner)
  _ = input(edit shader, "normal", :corner)
  shader.add_output("color", apply(edit shader, applied, inputs, written))
  shader
}

fn accepts(shader: Network, stage: Stage, slot_limit: Size = 9) -> Bool {
  Plan.checked(shader, :in_all(slot_limit), [:object, :corner, :corner, stage]) is not none
}

test "a calculation can't go before its input" {
  expect accepts(applying(add, [0, 1]), :corner) and not accepts(applying(add, [0, 1]), :object)
}

test "only what's declared safe moves to corners" {
  expect accepts(applying(add, [1, 2]), :corner)
  expect not accepts(applying(square, [1]), :corner)
  expect accepts(applying(mul, [0, 1]), :corner)
  expect not accepts(applying(mul, [1, 2]), :corner) and not accepts(applying(mul, [1, 1]), :corner)
}

test "unsafe work can move to the object, or stay at corners if it's written there" {
  expect accepts(applying(square, [0]), :object) and not accepts(applying(square, [0]), :corner)
  expect accepts(applying(square, [1], :corner), :corner)
}

test "nothing moves later, or before its operation exists, and inputs don't move" {
  expect not accepts(applying(add, [1, 2], :corner), :pixel)
  expect not accepts(applying(slope, [0]), each(Stage.object, Stage.corner))
  expect Plan.checked(applying(add, [0, 1]), :in_all(9), [:object, :object, :corner, :pixel])
    is none
}

test "a value takes one slot if any later stage reads it" {
  shader = applying(add, [0, 1])
  expect Passed(shader, [:object, :corner, :corner, :pixel]).values == [0, 1]
  expect Passed(shader, [:object, :corner, :corner, :corner]).values == [0, 3]
  expect accepts(shader, :pixel, 2) and not accepts(shader, :pixel, 1)
  expect accepts(applying(mul, [1, 1]), :pixel, 1)
}

test "the earliest stages follow the inputs and the declarations" {
  expect rules.earliest_stages(applying(square, [0]))[3] == :object
  expect rules.earliest_stages(applying(mul, [0, 1]))[3] == :corner
  expect rules.earliest_stages(applying(mul, [1, 2]))[3] == :pixel
  expect rules.earliest_stages(applying(slope, [0]))[3] == :pixel
}

test "a passed value is packed with the others from its stage, once, whichever stages read it" {
  var shader = Network()
  (time, uv) = (input(edit shader, "time", :object, 1), input(edit shader, "uv", :corner, 2))
  shader.add_output("moved", apply(edit shader, add, [time, uv]))
  shader.add_output("slope", apply(edit shader, slope, [time]))
  shader.add_output("uv", uv)

  stages = [Stage.object, :corner, :corner, :pixel]
  expect Passed(shader, stages).taken() == limits.Taken { in_all: 3, corner: 2, object: 1 }
  expect Plan.checked(shader, each(Limits.by_kind(1, 9), Limits.by_kind(9, 0)), stages) is none

  made = Plan.checked(shader, :by_kind(2, 3), stages) else panic("it fits")
  expect made.corner_slots?.layout
    == [Spot { id: 1, slot: 1, offset: 0, width: 2 }, Spot { id: 2, slot: 0, offset: 0, width: 4 }]
  expect made.object_slots
    == Slots { limit: 3, used: 1, layout: [Spot { id: 0, slot: 0, offset: 0, width: 1 }] }
}

test "twins that are placed alike have one spot, as wide as the wider, and apart each has its own" {
  (early, late): (operation.Width, operation.Width) = each((2, 5), (5, 2))
  var shader = Network()
  uv = input(edit shader, "uv", :corner, 1)
  shader.add_output("early", apply(edit shader, add, [uv, uv], :corner, early))
  shader.add_output("late", apply(edit shader, add, [uv, uv], :pixel, late))

  alike = [Stage.corner, :corner, :corner]
  expect Plan.checked(shader, :by_kind(1, 0), alike) is none
  shared = Plan.checked(shader, :by_kind(2, 0), alike) else panic("it fits")
  expect shared.corner_slots?.layout == [Spot { id: 1, slot: 0, offset: 0, width: 5 }]

  apart = Plan.checked(shader, :by_kind(3, 0), [:corner, :corner, :pixel]) else panic("it fits")
  expect apart.corner_slots?.layout.map(spot => spot.width) == [1, early]
}
