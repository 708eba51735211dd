// How a refusal is worded for the caller.
import error
import json
import server/http
import ./queries
import ./site { Conflict }

// The detail has the caller's own words in it, so it's sent as a value, which isn't logged.
pub fn of_conflict(conflict: Conflict) -> error.Error {
  error.with_sentence(
    error.conflict("the steps disagree with the history"),
    "The steps disagree with the history.",
    [("code", Text(conflict.problem.name)), ("error", "on {conflict.on}, {conflict.detail}")],
  )
}

// A misspelled name in the query is reported ahead of other faults, which it may well have caused.
pub fn respond(request: http.Request, e: error.Error) -> http.Response {
  if e.status is 400 | 404 | 409
      and request.route() != ""
      and queries.refusal(request) is some(first) {
    return worded(request, first)
  }

  worded(request, e)
}

fn worded(request: http.Request, e: error.Error) -> http.Response {
  (_, values) = e.sentence() else return http.json_errors(request, e)
  http.json(e.status, json.encode(Map.of_pairs(values)))
}
