// How a refusal is worded for the caller.
import error
import json
import server/http
import ./site { Conflict }

// The detail has the caller's own words in it, so it's sent as a value, which isn't logged.
pub fn of_conflict(conflict: Conflict) -> error.Error {
  error.with_sentence(
    error.conflict("the steps disagree with the history"),
    "The steps disagree with the history.",
    [("code", Text(conflict.problem.name)), ("error", "on {conflict.on}, {conflict.detail}")],
  )
}

pub fn respond(request: http.Request, e: error.Error) -> http.Response {
  (_, values) = e.sentence() else return http.json_errors(request, e)
  http.json(e.status, json.encode(Map.of_pairs(values)))
}
