import error

// A 409 that tells a clerk which record is in the way. The reason is also logged, so it should only
// name dates and the codes of meters, premises and tariffs, and nothing about a person.
pub fn blocked(code: error.Sentence, take reason: LogLine) -> error.Error {
  error.conflict(error.any_text(reason), code)
}
