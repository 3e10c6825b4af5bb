// The stages of drawing, and what maintainers record about each kind of calculation.
import json { Json }
import sql { Row }

// From the earliest to the latest, so stages are compared by `Int(stage)`.
pub type Stage = object | corner | pixel
pub Stage is Json
pub Stage is Row

// Whether working an operation out at the corners and blending its results gives the same picture
// as blending its inputs and working it out at each pixel. A sum is safe and a sine isn't. A
// product is safe as long as no more than one of its inputs differs from corner to corner.
pub type Blend = safe | safe_if_one_varies | unsafe
pub Blend is Json
pub Blend is Row

// A name has no dot or slash, so that those can join names together.
pub type Name = Text
  where 1 <= it.size <= 40 and it.bytes.all(b => b.is_letter() or b.is_digit() or b == '_'),
    "must be 1 to 40 letters, digits or underscores"

pub type Arity = Int where 0 <= it <= 8
pub type Cost = Int where 0 <= it <= 1_000_000

// How many numbers a value has.
pub type Width = Int where 1 <= it <= 16
pub const default_width: Width = 4

// How wide an operation's result is. It's written as a number, or as "widest" for the width of the
// operation's widest input.
pub type ResultWidth = fixed(Width) | like_input(Which)
pub ResultWidth is Json { tag = :untagged }
pub type Which = widest

pub data Operation {
  name: Name,
  arity: Arity,
  cost: Cost,  // Of running it once.
  blend: Blend,
  earliest: Stage = :object,  // A derivative, for one, only exists at pixels.
  width: json.AsText<ResultWidth> = json.AsText(ResultWidth.fixed(default_width)),
}

pub Operation is Json
pub Operation is Row
