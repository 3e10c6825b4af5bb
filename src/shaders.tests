import ./limits { Taken }

const as_written = Taken { in_all: 9, corner: 2, object: 1 }

test "only a search that was exact says that nothing fits" {
  expect no_fit_error(NoFit { as_written, is_certain: true }).code == "too_few_slots"
  expect no_fit_error(NoFit { as_written, is_certain: false }).code == "no_fit_found"
}
