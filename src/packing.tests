import random
import ./model
import ./samples { random_width }

fn laid_out(widths: [Width]) -> Slots { lay_out(List.filled_by(widths.size, id => id), widths, 9) }

fn starts(widths: [Width]) -> List<(Size, Size)> {
  laid_out(widths).layout.map(spot => (spot.slot, spot.offset))
}

test "values go widest first, each in the first slot that has room" {
  expect starts([3, 2, 1, 2, 3]) == [(0, 0), (2, 0), (0, 3), (2, 2), (1, 0)]
  expect starts([1, 1, 1, 1, 2, 3]) == [(0, 3), (1, 2), (1, 3), (2, 0), (1, 0), (0, 0)]
  expect laid_out([]) == Slots { limit: 9, used: 0, layout: [] }
}

test "a wide value takes whole slots in a row, and shares none of them" {
  expect starts([9, 1, 4]) == [(0, 0), (4, 0), (3, 0)]
  expect starts([5, 7, 1]) == [(2, 0), (0, 0), (4, 0)]
}

test "no value is split, even if the numbers would then fit" {
  expect fewest_slots([3, 3, 3, 3]) == 4 and fewest_slots([3, 3, 2]) == 3
}

test "a layout is the model's, and takes as few slots as any packing" (seed: u32) {
  var rng = random.new(seed)
  widths = List.filled_by(rng.below(10), _ => random_width(edit rng))
  expect starts(widths).map(((slot, offset)) => (Int(slot), Int(offset))) == model.starts(widths)
  expect laid_out(widths).used == model.fewest_slots(widths)
  expect fewest_slots(widths) == model.fewest_slots(widths)
}
