// Adds the routes, and checks the names in their queries. The library would ignore a name that no
// input reads, so a misspelled one could make a request mean something else.
//
// A query may have just the names that its handler's `http.Query` inputs read. A request that has
// reached its route gets the first of these refusals that fits (rule 14):
// 1. 401 for no token, or 403 for too low a role.
// 2. On a `guarded_change`, 413 for too large a body, or 403 from the guard.
// 3. 400 for a stray name in its query. The handler then doesn't run.
// 4. Whatever else is wrong with it.
import error
import runs
import serving
import url
import server/db { Tx }
import server/http { Input, Reply, Verified }
import server/marks
import server/owned
import server/repeats
import server/row_ids
import server/verbs { Outcome, Route, Verbs }

// ## Adding a route

// A handler's first parameter, which is a caller with at least this role. The library's own verbs
// don't take one, so such a handler can't be added without the check.
pub check Admitted<By, least> { pub caller: By }

// What routes are added to: a server's router, or a `QueryNames`.
pub trait Routes: Verbs { note(edit self, route: Str, names: [Text]) uses nothing }

pub http.Router<C: Copy + Owned> is Routes {
  fn note(edit self, _route: Str, _names: [Text]) {}
}

// A handler takes its caller W, the transaction and its inputs A, and returns R.
type Query<W, A, R> = readonly fn(W, edit Tx, ..A) -> R fails error.Error allowing serving.Reads
type Change<W, A, O> = pure fn(W, edit Tx, ..A) -> O fails error.Error allowing marks.InTx

pub inline fn Routes.checked_query<Self: Routes of Text, By: Verified<Text> + Copy, least, A: record of Input + HasNames, R: Reply>(
  edit self,
  route: Route<http.Reads, Text, Checked<By, least, A>, A, R>,
  handler: Query<Admitted<By, least>, A, R>,
) {
  from handler

  @note(route.text(), names_read<A>)
  @query(route, (by: Checked<By, least, A>, edit tx: Tx, ..inputs) => {
    handler(by.admitted, edit tx, ..inputs)
  })
}

pub inline fn Routes.checked_change<Self: Routes of Text, By: Verified<Text> + Copy, least, A: record of Input + HasNames, O: row_ids.Searchable + Outcome of db.Recorded>(
  edit self,
  route: Route<http.Writes, Text, Checked<By, least, A>, A, O>,
  handler: Change<Admitted<By, least>, A, O>,
) {
  from handler

  @note(route.text(), names_read<A>)
  @change(route, (by: Checked<By, least, A>, edit tx: Tx, ..inputs) => {
    handler(by.admitted, edit tx, ..inputs)
  })
}

// The guard takes what the handler does, and runs ahead of it in the same transaction. It's for a
// 403 that depends on what the request touches.
pub inline fn Routes.guarded_change<Self: Routes of Text, By: Verified<Text> + Copy, least, A: Copy + record of Input + HasNames, O: row_ids.Searchable + Outcome of db.Recorded>(
  edit self,
  route: Route<http.Writes, Text, Unchecked<By, least, A>, A, O>,
  handler: Change<Admitted<By, least>, A, O>,
  guard: Change<Admitted<By, least>, A, ()>,
  key: repeats.Use = :optional,
) {
  from guard, handler

  @note(route.text(), names_read<A>)
  @change(route, (by: Unchecked<By, least, A>, edit tx: Tx, ..inputs) => {
    guard(by.admitted, edit tx, ..inputs)
    if by.stray is some(refused) { fail refused }
    handler(by.admitted, edit tx, ..inputs)
  }, key)
}

// ## When the query is checked

// This caller's query is checked as it arrives, ahead of the body and the transaction.
check Checked<By, least, A> { admitted: Admitted<By, least> }

pub Checked<By: Verified<Text>, least, A: record of Input + HasNames> is verbs.Caller<Text> {
  checks = []
  role = least
  never_refuses = true

  fn enter(_by: By, request: http.Request) {
    if stray_names(request, names_read<A>) is some(refused) { fail refused }
  }

  fn admit(take by: By, _given: (), edit _tx: verbs.NoDatabase) -> Checked<By, least, A> {
    Checked { admitted: Admitted { caller: by } }
  }
}

// This one carries its query's refusal, which waits until the guard has run.
check Unchecked<By, least, A> { admitted: Admitted<By, least>, stray: error.Error? }

data Arrival { request: http.Request }

pub Unchecked<By: Verified<Text>, least, A: record of Input + HasNames> is verbs.Caller<Text> {
  checks = []
  role = least
  never_refuses = true

  fn admit(take by: By, given: Arrival, edit _tx: verbs.NoDatabase) -> Unchecked<By, least, A> {
    Unchecked {
      admitted: Admitted { caller: by },
      stray: stray_names(given.request, names_read<A>),
    }
  }
}

// The library or a guard may find another fault before the query has been checked. A stray name is
// reported in its place, since that may well have caused it.
pub fn QueryNames.first_refusal(self, request: http.Request, found: error.Error) -> error.Error {
  if found.status is not 400 | 404 | 409 or request.route() == "" { return found }

  method = if request.method == "HEAD" { "GET" } else { request.method }
  stray_names(request, @by_route.get("{method} {request.route()}") else []) else found
}

// Returns none if the route takes every name in the request's query.
fn stray_names(request: http.Request, taken: [Text]) -> error.Error? {
  sent = url.parse_query(try request.target().cut('?').1)
  strays = sent.filter(param => not taken.has(param.name))
  if strays.is_empty() { return none }

  // The names are the caller's own words, so they're sent as a value, which isn't logged.
  quoted = strays.map(param => "\"{param.name}\"").join(" or ")
  error.with_sentence(
    error.bad_request("the query has a name that this route doesn't take"),
    "The query has a name that this route doesn't take.",
    [("code", "unknown_query_name"), ("error", "this route's query doesn't take {quoted}")],
  )
}

// ## Which names a route takes

// A router that serves nothing, and only keeps each route's names. They have to be known outside
// the route, since the library refuses some requests, such as an unreadable path, before it runs.
pub type QueryNames { by_route: Map<Text, List<Text>> = Map() }

pub QueryNames is Verbs, Routes {
  fn add(edit self, _to: fn(edit http.Router<Text>)) {}
  fn note(edit self, route: Str, names: [Text]) { @by_route[route] = copy names }
}

pub fn QueryNames.of(add_routes: fn(edit QueryNames)) -> QueryNames {
  var names = QueryNames {}
  runs.scope(() => add_routes(edit names))  // The verbs need a scope, though no handler will run.
  names
}

const names_read<A: record of Input + HasNames>: List<Text> = {
  var names = List<Text>()
  for _<F> in A { names += F.query_names }
  names
}

// A handler's input. One that's an `http.Query` reads its fields' names, and any other reads none.
trait HasNames { const query_names: List<Text> = [] }

every record of HasNames is HasNames {
  query_names = {
    var names = List<Text>()
    if Self.facts.has_line<http.Query>() {
      for field in Self { names.push(field.name) }
    }

    names
  }
}

every other type is HasNames {}

// Its fields are private to the library.
owned.Wanted<most> is HasNames { query_names = ["after", "limit"] }
