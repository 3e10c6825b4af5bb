// Why no packing beats the slots that are counted, and why a layout has room for every repeat.
part of passing

// However a placement's values are packed, they take no fewer slots than `fits` counts. So nothing
// is refused, or passed over for a dearer plan, because of poor packing.
pub proof fn packed_slots_are_fewest(
  shader: Network,
  stages: [Stage],
  stage: Stage,
  layout: [Spot],
  slots: Size,
) {
  require lists_passed(layout, shader, stages, stage), packing.is_packing(layout, slots)
  claim packed_slots(shader, stages, stage) <= slots

  packing.no_packing_is_tighter(layout, slots)
  prove layout.map(spot => spot.width)
    == widths_of(shader, stages, passed_from(shader, stages, stage))
}

pub proof fn repeats_have_room(shader: Network, stages: [Stage], slots: Slots?, stage: Stage) {
  claim every value in 0..shader.nodes.size {
    if slots is some(given)
        and is_laid_out(given, given.limit, shader, stages, stage)
        and is_passed(shader, stages, value)
        and stages[value] == stage {
      has_room(slots, sharing.first_of(shader, stages, value), shader.widths[value])
    }
  } by {
    first = sharing.first_of(shader, stages, value)
    passed_is_listed(shader, stages, first)

    // The first's spot is as wide as any node that shares it.
    prove shader.widths[value] <= sharing.shared_width(shader, stages, first, stages.size)
  }
}

proof fn passed_is_listed(shader: Network, stages: [Stage], first: Int) {
  require 0 <= first < stages.size == shader.nodes.size, takes_slot(shader, stages, first)
  claim passed_from(shader, stages, stages[first]).has(first)

  all = range_list(0, shader.nodes.size)
  prove all[first] == first
}
