// Operations and networks that several files' tests use.
import ./network { Network, Node }
import ./operation { Operation, Stage }

pub const add = Operation { name: "add", arity: 2, cost: 1, blend: :safe }
pub const mul = Operation { name: "mul", arity: 2, cost: 3, blend: :safe_if_one_varies }
pub const square = Operation { name: "square", arity: 1, cost: 8, blend: :unsafe }
pub const swizzle = Operation { name: "swizzle", arity: 1, cost: 0, blend: :safe }
pub const slope = Operation { name: "slope", arity: 1, cost: 2, blend: :safe, earliest: :pixel }

pub fn input(edit shader: Network, name: Str, written: Stage) -> Size {
  shader.add(name, Node { kind: :input(name), written })
}

pub fn apply(
  edit shader: Network,
  applied: Operation,
  inputs: [Size],
  written: Stage = :pixel,
) -> Size {
  shader.add(applied.name, Node { kind: :calculation(applied), inputs, written })
}
