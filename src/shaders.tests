test "only a search that was exact says that nothing fits" {
  expect no_fit_error(NoFit { slots_as_written: 9, is_certain: true }).code == "too_few_slots"
  expect no_fit_error(NoFit { slots_as_written: 9, is_certain: false }).code == "no_fit_found"
}
