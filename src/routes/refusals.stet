// The refusals that registers and movements share.
import error

pub fn future_date() -> error.Error {
  error.conflict("that day hasn't come yet", code: "future_date")
}

pub fn school_closed() -> error.Error {
  error.conflict("school is closed then", code: "school_closed")
}
