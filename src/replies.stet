// The replies that several routes have in common.
import error
import json { Json }
import sql { Row }
import ./fault { Invalid }

// The id of a new account, group or shader.
pub data Added { id: Int }
pub Added is Json
pub Added is Row

// Runs some work on a definition, and turns a fault that it finds into a 422.
pub fn refusing_faults<T>(work: fn() -> T fails Invalid | error.Error) -> T {
  work() catch Invalid(invalid) {
    refusal = error.new(422, "{invalid.fault.message}", code: "{invalid.fault}")
    fail error.with_field(refusal, invalid.path)
  }
}
