// Which names each route's query may have. The library would ignore any other, so a misspelled one
// could make a request mean something else.
import error
import url
import server/http

table names_taken_by(route: Str) -> Str {
  "GET /resolve"                 => "address anchor cited_on"
  "GET /addresses"               => "address page after limit"
  "GET /changes"                 => "status page section after limit"
  "GET /changes/:id/impact"      => "after limit"
  "GET /links"                   => "after limit"
  "GET /reports/changed-meaning" => "after limit"
  "GET /reports/broken"          => "after limit"
  "GET /reports/unknown"         => "after limit"
  "GET /reports/ambiguous"       => "after limit"
  "GET /redirects"               => "on address after limit"
  "GET /redirects/file"          => "on"
  "DELETE /redirects/choice"     => "address anchor"
  else                           => ""
}

// Returns none if the route takes every name in the request's query.
pub fn refusal(request: http.Request) -> error.Error? {
  query = try request.target().cut('?').1
  method = if request.method == "HEAD" { "GET" } else { request.method }
  taken = names_taken_by("{method} {request.route()}").words().list()
  strays = url.parse_query(query).filter(param => not taken.has(param.name))
  if strays.is_empty() { return none }

  // The names are the caller's own words, so they're sent as a value, which isn't logged.
  quoted = strays.map(param => "\"{param.name}\"").join(" or ")
  error.with_sentence(
    error.bad_request("the query has a name that this route doesn't take"),
    "The query has a name that this route doesn't take.",
    [("code", "unknown_query_name"), ("error", "this route's query doesn't take {quoted}")],
  )
}

pub fn check_names(request: http.Request) {
  if refusal(request) is some(refused) { fail refused }
}
