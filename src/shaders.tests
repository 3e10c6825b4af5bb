import ./limits { Taken }

const as_written = Taken { in_all: 9, corner: 2, object: 1 }

test "only a search that was exact says that nothing fits" {
  asked = each(Limits.in_all(0), Limits.by_kind(0, 0))
  expect no_fit_error(NoFit { as_written, is_certain: true }, asked).code == "too_few_slots"
  expect no_fit_error(NoFit { as_written, is_certain: false }, asked).code == "no_fit_found"
}

test "a refusal says what the shader takes as it's written, in the slots that were asked for" {
  no_fit = NoFit { as_written, is_certain: each(true, false) }
  expect "{no_fit_error(no_fit, :in_all(0))}".ends_with("the shader takes 9.")
  expect "{no_fit_error(no_fit, :by_kind(0, 0))}".ends_with(
    "takes 2 corner slots and 1 object slot."
  )
}
