// Why `lay_out` gives a packing, and why no packing takes fewer slots.
part of packing

// ## Laying out

// Whether a value's turn has come, once those of this width before `at` have had theirs.
spec fn is_done(own: Int, index: Int, width: Int, at: Int) -> Bool {
  own > width or (own == width and index < at)
}

// Whether all the room that a spot keeps from others is marked as taken.
spec fn is_held(spot: Spot, filled: [Size]) -> Bool {
  spot.lies_within(filled.size) and every slot, count in filled {
    if spot.slot <= slot and 4 * slot < spot.end() { min(spot.end() - 4 * slot, 4) <= count }
  }
}

spec fn are_placed(layout: [Spot], filled: [Size], width: Int, at: Int) -> Bool {
  every index, spot in layout {
    if is_done(spot.width, index, width, at) {
      is_held(spot, filled) and every before in 0..index {
        if is_done(layout[before].width, before, width, at) { are_apart(layout[before], spot) }
      }
    }
  }
}

spec fn halves_taken(filled: [Size]) -> Int {
  filled.sum(count => if count > 2 { 2 } else { 1 })
}

// The total of some amount for each value that has had its turn.
spec fn done_sum(widths: [Width], width: Int, at: Int, amount: fn(Width) -> Int) -> Int {
  range_list(0, widths.size).sum(index => {
    if widths.get(index) is some(own) and is_done(own, index, width, at) { amount(own) } else { 0 }
  })
}

// The slots hold just the values so far, and there are no more of them than all the values need.
spec fn is_tight(filled: [Size], widths: [Width], width: Int, at: Int) -> Bool {
  (every count in filled { min(width, 4) <= count <= 4 })
    and filled.sum() == done_sum(widths, width, at, own => numbers_in(own))
    and (width <= 1 or halves_taken(filled) == done_sum(widths, width, at, own => halves_in(own)))
    and filled.size <= slots_needed(widths)
}

proof fn next_width(filled: [Size], widths: [Width], width: Int) {
  require is_tight(filled, widths, width + 1, widths.size)
  claim is_tight(filled, widths, width, 0)
}

proof fn next_value(widths: [Width], width: Int, at: Int) {
  require 0 <= at < widths.size
  claim done_sum(widths, width, at + 1, own => numbers_in(own))
    == done_sum(widths, width, at, own => numbers_in(own))
      + if widths[at] == width { numbers_in(widths[at]) } else { 0 }
  claim done_sum(widths, width, at + 1, own => halves_in(own))
    == done_sum(widths, width, at, own => halves_in(own))
      + if widths[at] == width { halves_in(widths[at]) } else { 0 }
  claim done_sum(widths, width, at + 1, own => numbers_in(own))
    <= widths.sum(own => numbers_in(own))
  claim done_sum(widths, width, at + 1, own => halves_in(own)) <= widths.sum(own => halves_in(own))
}

// ## Counting

// Runs that don't overlap can't add up to more than the room that they're in.
proof fn runs_fit(layout: [Spot], room: Int, start: fn(Spot) -> Int, size: fn(Spot) -> Int) {
  require room >= 0, every spot in layout { start(spot) >= 0 and size(spot) >= 0 }
  require every at, spot in layout {
    every before in 0..at {
      size(spot) == 0
        or size(layout[before]) == 0
        or start(layout[before]) + size(layout[before]) <= start(spot)
        or start(spot) + size(spot) <= start(layout[before])
    }
  }

  claim layout.sum(spot => max(min(size(spot), room - start(spot)), 0)) <= room
  decreases room

  if room > 0 {
    runs_fit(layout, room - 1, start, size)
    prove layout.count(spot => start(spot) < room <= start(spot) + size(spot)) <= 1
  }
}
