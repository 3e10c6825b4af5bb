import ./samples { add, apply, input, mul, square }

test "a calculation that two others read is costed once, as often as its stage runs" {
  var shader = Network()
  (time, uv) = (input(edit shader, "time", :object), input(edit shader, "uv", :corner))
  wave = apply(edit shader, square, [time])
  moved = apply(edit shader, add, [uv, wave])
  _ = apply(edit shader, mul, [moved, apply(edit shader, square, [time])])

  workload = Workload { objects: 2, corners: 30, pixels: 1000 }
  expect estimate(shader, [:object, :corner, :object, :corner, :pixel], workload)
    == Estimate { per_object: 8, per_corner: 1, per_pixel: 3, total: 16 + 30 + 3000 }
}
