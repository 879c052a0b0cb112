// The desk's refusals, and how a failure becomes a reply.
import error
import json
import server/http

pub fn already_approved() -> error.Error {
  error.conflict("This proposal has already been approved.", code: "already_approved")
}

pub fn not_author() -> error.Error {
  error.new(403, "Only its author can correct a proposal.", code: "not_author")
}

pub fn own_proposal() -> error.Error {
  error.new(403, "Another engineer has to approve your proposal.", code: "own_proposal")
}

pub fn stale() -> error.Error {
  error.conflict(
    "The candidate set has changed since this proposal was drafted, or its author has been disabled. Draft it again.",
    code: "stale",
  )
}

pub fn services_changed() -> error.Error {
  error.conflict("The list of services has changed. Read it again.", code: "services_changed")
}

// It doesn't give the version, which an approver should only get along with the list or an impact.
pub fn unreviewed_list() -> error.Error {
  error.conflict(
    "The list of services has changed. Review it, and send its version as services_version in the body.",
    code: "services_changed",
  )
}

// It doesn't give the revision, which an approver should only get along with what it does.
pub fn proposal_changed() -> error.Error {
  error.conflict(
    "A corrected proposal is only approved with its current revision. Review it, and send that.",
    code: "proposal_changed",
  )
}

pub fn outage(service: Str) -> error.Error {
  with_unlogged_message(
    error.conflict("A service would lose its last RP.", code: "outage"),
    "{service} would have groups with no RP. To approve anyway, name it in accept_outage.",
  )
}

// A failure's own message is logged, so it can't have text that an engineer wrote. This gives it
// another, which only the reply shows.
fn with_unlogged_message(take failure: error.Error, take message: Text) -> error.Error {
  error.with_sentence(failure, `{unlogged}`, [("unlogged", message)])
}

// Returns the usual JSON error, with the unlogged message if there is one.
pub fn reply(request: http.Request, failure: error.Error) -> http.Response {
  if failure.sentence() is some((_, [("unlogged", message)])) {
    body = json.object().put("error", message).put("code", failure.code).finish()
    return http.json(failure.status, body)
  }

  http.json_errors(request, failure)
}
