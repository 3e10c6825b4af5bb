import random
import ./model
import ./samples { apply, input, repetitive_shader, square }

test "twins are one calculation only if they and all that they read are placed alike" {
  var shader = Network()
  time = input(edit shader, "time", :object)
  for written in [Stage.corner, :pixel] {
    _ = apply(edit shader, square, [apply(edit shader, square, [time], written)])
  }

  expect firsts(shader, [:object, :corner, :pixel, :pixel, :pixel]) == [0, 1, 2, 3, 4]
  expect firsts(shader, [:object, :object, :object, :object, :pixel]) == [0, 1, 2, 1, 4]
  expect firsts(shader, [:object, :object, :pixel, :object, :pixel]) == [0, 1, 2, 1, 2]
}

test "the firsts are the model's, in every placement" (seed: u32) {
  var rng = random.new(seed)
  shader = repetitive_shader(edit rng, rng.below(5), uses: 3)
  for stages in model.placements(shader) {
    expect firsts(shader, stages).map(first => Int(first)) == model.work(shader, stages)
  }
}
