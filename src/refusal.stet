// The refusals that forms and applications share.
import error

// The request is well formed, but what it has at `path` can't be accepted.
pub fn invalid(path: Str, reason: error.Sentence) -> error.Error {
  error.with_field(error.new(422, reason, code: "invalid"), path)
}

// Someone else has saved a change since the caller read this, which theirs would undo.
pub fn stale(current_revision: Int) -> error.Error {
  error.conflict("it's now at revision {current_revision}", code: "stale_revision")
}
