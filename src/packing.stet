// Packs values into slots that hold four numbers each.
import json { Json }
import ./operation { Width }

// Where a value starts. One that's wider than a slot runs on through the next ones.
pub data Spot { id: Size, slot: Size, offset: Size, width: Width }

// One kind of slot, and what's in them.
pub data Slots { limit: Size, used: Size, layout: List<Spot> }
pub Slots is Json

// The fewest slots that values of these widths can be packed into.
pub spec fn slots_needed(widths: [Int]) -> Int {
  numbers = widths.sum(width => numbers_in(Width.of(width) else 4))
  halves = widths.sum(width => halves_in(Width.of(width) else 4))
  max(numbers.ceil_div(4), halves.ceil_div(2))
}

// How many numbers' room a value keeps from the others. A wide one shares none of its slots.
pub fn numbers_in(width: Width) -> Int {
  if width <= 4 { width } else { width.round_up(4) }
}

// How many halves of a slot it keeps from other values that are wider than 1. Beside a value of
// width 3, only one of width 1 fits.
pub fn halves_in(width: Width) -> Int {
  if width == 1 { 0 } else { numbers_in(width).ceil_div(2) }
}

// Values fit just if there's room both for their numbers and for their halves.
pub fn fewest_slots(widths: [Width]) -> Size {
  numbers = widths.sum(width => numbers_in(width))
  halves = widths.sum(width => halves_in(width))
  max(numbers.ceil_div(4), halves.ceil_div(2))
}

// Takes the values widest first, and in the order given on a tie. Each goes in the first slot that
// has room for it. They're listed in the order given, and may use more slots than the limit.
pub fn lay_out(ids: [Size], widths: [Width], limit: Size) -> Slots {
  require ids.size == widths.size

  var layout =
    List.filled_by(ids.size, at => Spot { id: ids[at], slot: 0, offset: 0, width: widths[at] })
  var filled = List<Size>()
  for width in reverse 1..17 {
    for at in 0..widths.size {
      if widths[at] == width { layout[at] = place(edit filled, ids[at], widths[at]) }
    }
  }

  Slots { limit, used: filled.size, layout }
}

// `filled` has how many numbers of each slot are taken.
fn place(edit filled: List<Size>, id: Size, width: Width) -> Spot {
  if filled.find_where(count => count + width <= 4) is some(slot) {
    offset = filled[slot]
    filled[slot] += width
    return Spot { id, slot, offset, width }
  }

  slot = filled.size
  filled.grow_by(width.ceil_div(4), min(width, 4))
  Spot { id, slot, offset: 0, width }
}
