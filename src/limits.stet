// The slots that a plan may use.

// Either every passed value takes one slot, or values are packed by their widths into the slots of
// the stage that they're made in.
pub type Limits = in_all(Size) | by_kind(corner: Size, object: Size)

// How many slots a placement takes, counted both ways.
pub data Taken { in_all: Size, corner: Size, object: Size }

pub fn Limits.allow(self, taken: Taken) -> Bool {
  match self {
    :in_all(limit) => taken.in_all <= limit
    :by_kind(corner, object) => taken.corner <= corner and taken.object <= object
  }
}
