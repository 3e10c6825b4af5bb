// What passed values take up, in amounts that can be added up a value at a time, as slots can't be
// once they're shared. A placement fits just if each amount is within its capacity.
import ./limits { Limits }
import ./operation { Stage, Width }
import ./packing

// Only the first counts under one limit, and only the others under two.
pub type Measure = values | corner_numbers | corner_halves | object_numbers | object_halves

pub data Load {
  values: Int = 0,
  corner_numbers: Int = 0,
  corner_halves: Int = 0,
  object_numbers: Int = 0,
  object_halves: Int = 0,
}

pub fn Load.of(self, measure: Measure) -> Int {
  match measure {
    :values => @values
    :corner_numbers => @corner_numbers
    :corner_halves => @corner_halves
    :object_numbers => @object_numbers
    :object_halves => @object_halves
  }
}

pub fn by_measure(amount: fn(Measure) -> Int) -> Load {
  Load {
    values: amount(:values),
    corner_numbers: amount(:corner_numbers),
    corner_halves: amount(:corner_halves),
    object_numbers: amount(:object_numbers),
    object_halves: amount(:object_halves),
  }
}

pub fn Load.plus(self, other: Load) -> Load {
  by_measure(measure => @of(measure) + other.of(measure))
}

pub fn Load.minus(self, other: Load) -> Load {
  by_measure(measure => @of(measure) - other.of(measure))
}

pub fn Load.at_least(self, floor: Load) -> Load {
  by_measure(measure => max(@of(measure), floor.of(measure)))
}

// It's lower for a load that's within another, so it serves to sort them.
pub fn Load.total(self) -> Int {
  @values + @corner_numbers + @corner_halves + @object_numbers + @object_halves
}

pub fn Load.is_within(self, most: Load) -> Bool {
  claim result == every measure: Measure { @of(measure) <= most.of(measure) }

  @of(:values) <= most.of(:values)
    and @of(:corner_numbers) <= most.of(:corner_numbers)
    and @of(:corner_halves) <= most.of(:corner_halves)
    and @of(:object_numbers) <= most.of(:object_numbers)
    and @of(:object_halves) <= most.of(:object_halves)
}

// Whether every amount is in this range.
pub spec fn Load.is_between(self, low: Int, high: Int) -> Bool {
  claim result == every measure: Measure { low <= @of(measure) <= high }

  low <= @of(:values) <= high
    and low <= @of(:corner_numbers) <= high
    and low <= @of(:corner_halves) <= high
    and low <= @of(:object_numbers) <= high
    and low <= @of(:object_halves) <= high
}

pub fn capacity(limits: Limits) -> Load {
  match limits {
    :in_all(limit) => Load { values: limit }
    :by_kind(corner, object) => Load {
      corner_numbers: 4 * corner,
      corner_halves: 2 * corner,
      object_numbers: 4 * object,
      object_halves: 2 * object,
    }
  }
}

// What it takes to pass one value that's made in this stage.
pub fn of_value(limits: Limits, stage: Stage, width: Width) -> Load {
  claim result.is_between(0, 16)

  if limits is :in_all(_) { return Load { values: 1 } }

  (numbers, halves) = (packing.numbers_in(width), packing.halves_in(width))
  match stage {
    :object => Load { object_numbers: numbers, object_halves: halves }
    :corner => Load { corner_numbers: numbers, corner_halves: halves }
    :pixel => Load {}
  }
}

// How much room is left under each limit, which is negative if the load doesn't fit it.
pub fn Load.spare(self, limits: Limits) -> (Int, Int) {
  left = capacity(limits).minus(self)
  match limits {
    :in_all(_) => (left.values, 0)
    :by_kind(_, _) => (
      min(left.corner_numbers, 2 * left.corner_halves),
      min(left.object_numbers, 2 * left.object_halves),
    )
  }
}

pub proof fn wider_takes_no_less(limits: Limits, stage: Stage, narrow: Width, wide: Width) {
  require narrow <= wide
  claim of_value(limits, stage, narrow).is_within(of_value(limits, stage, wide))
}
