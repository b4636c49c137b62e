// Refusals that several routes share.
import error

pub fn unknown_name(field: Str) -> error.Error {
  error.with_field(
    error.new(422, "names something that isn't recorded", code: "unknown_name"),
    field,
  )
}

pub fn in_use() -> error.Error { error.conflict("another record mentions it", code: "in_use") }

pub fn already_withdrawn() -> error.Error {
  error.conflict("the credential is already retired or revoked", code: "already_withdrawn")
}

pub fn past_date() -> error.Error {
  error.with_field(error.new(422, "is in the past", code: "past_date"), "on")
}
