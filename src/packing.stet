// Packs values into slots that hold four numbers each.
part proofs/packing

import json { Json }
import ./operation { Width }

// Where a value starts. One that's wider than a slot runs on through the next ones.
pub data Spot { id: Size, slot: Size, offset: Size, width: Width }

// One kind of slot, and what's in them.
pub data Slots { limit: Size, used: Size, layout: List<Spot> }
pub Slots is Json

// Whether a layout can be used as it's given, in this many slots.
pub spec fn is_packing(layout: [Spot], slots: Int) -> Bool {
  every at, spot in layout {
    spot.lies_within(slots) and every before in 0..at { are_apart(layout[before], spot) }
  }
}

// It has room for its whole width. It's in one slot, or starts at the beginning of one.
pub spec fn Spot.lies_within(self, slots: Int) -> Bool {
  @start() + @width <= 4 * slots and if @width <= 4 { @offset + @width <= 4 } else { @offset == 0 }
}

pub spec fn are_apart(a: Spot, b: Spot) -> Bool { a.end() <= b.start() or b.end() <= a.start() }

// These count numbers from the beginning of slot 0. A wide value ends with its last slot.
pub spec fn Spot.start(self) -> Int { 4 * @slot + @offset }

pub spec fn Spot.end(self) -> Int {
  @start() + if @width <= 4 { @width } else { (@width + 3) / 4 * 4 }
}

// The fewest slots that values of these widths can be packed into. `lay_out` takes just this many,
// and no packing takes fewer.
pub spec fn slots_needed(widths: [Width]) -> Int {
  numbers = widths.sum(width => numbers_in(width))
  halves = widths.sum(width => halves_in(width))
  max((numbers + 3) / 4, (halves + 1) / 2)
}

pub proof fn no_packing_is_tighter(layout: [Spot], slots: Int) {
  require slots >= 0, is_packing(layout, slots)
  claim slots_needed(layout.map(spot => spot.width)) <= slots

  runs_fit(layout, 4 * slots, spot => spot.start(), spot => numbers_in(spot.width))
  runs_fit(layout, 2 * slots, spot => spot.start() / 2, spot => halves_in(spot.width))
}

// How many numbers' room a value keeps from the others. A wide one shares none of its slots.
pub fn numbers_in(width: Width) -> Int {
  claim 1 <= result <= 16

  if width <= 4 { width } else { (width + 3) / 4 * 4 }
}

// How many halves of a slot it keeps from other values that are wider than 1. Beside a value of
// width 3, only one of width 1 fits.
pub fn halves_in(width: Width) -> Int {
  claim 0 <= result <= 8

  if width == 1 { 0 } else { (numbers_in(width) + 1) / 2 }
}

// Values fit just if there's room both for their numbers and for their halves.
pub fn fewest_slots(widths: [Width]) -> Size {
  claim never panics
  claim result == slots_needed(widths)

  numbers = widths.sum(width => numbers_in(width))
  halves = widths.sum(width => halves_in(width))
  max(numbers.ceil_div(4), halves.ceil_div(2))
}

// Takes the values widest first, and in the order given on a tie. Each goes in the first slot that
// has room for it. They're listed in the order given, and may use more slots than the limit.
pub fn lay_out(ids: [Size], widths: [Width], limit: Size) -> Slots {
  require ids.size == widths.size
  claim never panics
  claim result.limit == limit and result.layout.size == ids.size
  claim every at, spot in result.layout { spot.id == ids[at] and spot.width == widths[at] }
  claim is_packing(result.layout, result.used) and result.used == slots_needed(widths)

  var layout =
    List.filled_by(ids.size, at => Spot { id: ids[at], slot: 0, offset: 0, width: widths[at] })
  var filled = List<Size>()
  for width in reverse 1..17 {
    invariant layout.size == ids.size
      and every other, spot in layout { spot.id == ids[other] and spot.width == widths[other] }

    // The values that have had their turn don't overlap, and take no more slots than they must.
    invariant are_placed(layout, filled, width, layout.size)
    invariant is_tight(filled, widths, width, widths.size)

    proof next_width(filled, widths, width)
    for at in 0..widths.size {
      invariant are_placed(layout, filled, width, at)
      invariant is_tight(filled, widths, width, at)

      proof next_value(widths, width, at)
      if widths[at] == width { layout[at] = place(edit filled, ids[at], widths[at]) }
    }
  }

  proof no_packing_is_tighter(layout, filled.size)
  Slots { limit, used: filled.size, layout }
}

// `filled` has how many numbers of each slot are taken.
fn place(edit filled: List<Size>, id: Size, width: Width) -> Spot {
  proved require every count in filled { min(width, 4) <= count <= 4 }
  claim never panics
  claim result.id == id and result.width == width and is_held(result, filled)
  claim every other: Spot {
    if is_held(other, old filled) { is_held(other, filled) and are_apart(other, result) }
  }

  claim every count in filled { min(width, 4) <= count <= 4 }
  claim filled.sum() == (old filled).sum() + numbers_in(width)
  claim if width > 1 {
    halves_taken(filled) == halves_taken(old filled) + halves_in(width)
  }

  // Slots are only added when the others are full, or have no half free for a value that needs one.
  claim filled.size == (old filled).size
    or if width == 1 {
      4 * filled.size - 3 <= filled.sum()
    } else {
      2 * filled.size - 1 <= halves_taken(filled)
    }

  if filled.find_where(count => count + width <= 4) is some(slot) {
    offset = filled[slot]
    filled[slot] += width
    return Spot { id, slot, offset, width }
  }

  slot = filled.size
  filled.grow_by(width.ceil_div(4), min(width, 4))
  Spot { id, slot, offset: 0, width }
}
