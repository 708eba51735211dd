import keys
import server/scenarios { TestClient, anonymous }
import server/test_db
import ./sample { publish, rename, split }
import ./scene { admin, first_day, happen, join, with_server }

with scenarios, Keys, keys.KeyChecks = scene.test_keys()

// A request, and the names that README.md lets its query have.
data Call { line: Text, takes: Text = "", body: Text = "" }

const publish_n = `{"on":"2020-01-01","type":"publish","page":"n","address":"/n"}`

// These reach every route but /healthz. Each works for an admin, when they're sent in this order.
const working: List<Call> = [
  Call { line: "GET /resolve?address=/a&cited_on=2020-01-01", takes: "address anchor cited_on" },
  Call { line: "GET /addresses", takes: "address page after limit" },
  Call { line: "GET /changes", takes: "status page section after limit" },
  Call { line: "GET /changes/1" },
  Call { line: "GET /changes/2/impact", takes: "after limit" },
  Call { line: "GET /links", takes: "after limit" },
  Call { line: "GET /links/1" },
  Call { line: "GET /reports/changed-meaning", takes: "after limit" },
  Call { line: "GET /reports/broken", takes: "after limit" },
  Call { line: "GET /reports/unknown", takes: "after limit" },
  Call { line: "GET /reports/ambiguous", takes: "after limit" },
  Call { line: "GET /redirects", takes: "on address after limit" },
  Call { line: "GET /redirects/file", takes: "on" },
  Call { line: "PUT /redirects/choice", body: `{"address":"/a","page":"b"}` },
  Call { line: "DELETE /redirects/choice?address=/a", takes: "address anchor" },
  Call { line: "POST /links", body: `{"source":"a blog","address":"/a","cited_on":"2020-01-01"}` },
  Call { line: "PUT /links/1/choice", body: `{"page":"b"}` },
  Call { line: "DELETE /links/1" },
  Call { line: "DELETE /links/2/choice" },
  Call { line: "DELETE /links/2" },
  Call { line: "POST /changes/2/approve" },
  Call { line: "POST /changes/2/withdraw" },
  Call { line: "POST /records", body: `{"steps":[` + publish_n + `],"replaces":[1]}` },
  Call {
    line: "POST /restructurings",
    body: `{"on":"2040-01-01","steps":[{"type":"retire","page":"n"}]}`,
  },
  Call { line: "POST /accounts", body: `{"name":"new","role":"reader"}` },
  Call { line: "POST /accounts/5/token" },
]

// Something else is wrong with each of these.
const faulty: List<Call> = [
  Call { line: "GET /resolve", takes: "address anchor cited_on" },
  Call { line: "GET /links/99" },
  Call { line: "DELETE /links/99" },
  Call { line: "POST /changes/2/withdraw" },
  Call { line: "POST /records", body: "nonsense" },
]

fn Call.send(self, client: TestClient, more: Str = "") -> scenarios.Reply {
  [method, path] = @line.words().list() else panic("a line is a method and a path")
  client.call(method, "{path}{if path.has('?') { "&" } else { "?" }}{more}", @body)
}

fn saved_rows() -> List<List<Text?>> {
  test_db.rows("""
    select a::text from account a union all select c::text from change c
    union all select l::text from link l union all select p::text from place_choice p order by 1
    """)
}

// Each role in turn sends the call with each of these names that it doesn't take, and then without,
// until that works. Returns whether it did.
fn Call.try_with(self, clients: [TestClient], names: [Text]) -> Bool {
  strays = names.filter(name => not @takes.words().has(name))
  for client in clients {
    before = saved_rows()
    replies = strays.map(name => @send(client, "{name.percent_encode()}=1"))
    expect saved_rows() == before

    usual = @send(client).status()
    for at, reply in replies {
      if usual is 401 | 403 {
        expect reply.status() == usual
      } else {
        expect reply.status() == 400 and reply.text_at("error").contains("\"{strays[at]}\"")
      }
    }

    if usual < 300 { return true }
  }

  false
}

fn try_every_route(names: [Text]) {
  with_server(() => {
    pages = [publish(0, "a", "/a"), publish(0, "b", "/b"), publish(0, "c", "/c")]
    happen(pages[..] + [split(9, "a", ["b", "c"])])
    expect scene.propose(admin(), [rename(first_day + 7, "b", "/b2")]).status() == 201
    _ = scene.cite("/a", 0)

    clients = [
      anonymous(),
      join("rae", "reader"),
      join("wes", "writer"),
      join("eve", "editor"),
      admin(),
    ]
    for call in working { expect call.try_with(clients, names) }
    for call in faulty { expect not call.try_with(clients, names) }
  })
}

test "each route refuses another's query names, and misspellings, after any 401 or 403" {
  set_time_limit(2m)
  known = Set.of(working.flat_map(call => call.takes.words().map(name => Text(name)))).keys()
  try_every_route(known + ["ancor", "Anchor", "anchor ", "anchor[]", "cited-on", "é", ""])
}

test "a writer is told of every stray name, unless they may not do that anyway" {
  with_server(() => {
    happen([publish(0, "i", "/i")])
    wes = join("wes", "writer")
    too_late = `{"steps":[{"on":"2040-01-01","type":"retire","page":"i"}]}`
    refused = wes.post("/records?x=1&y=2", too_late)
    expect refused.status() == 400 and refused.text_at("code") == "unknown_query_name"
    expect refused.text_at("error") == `this route's query doesn't take "x" or "y"`
    expect wes.post("/changes/1/withdraw?x=1", "").status() == 403
    expect wes.post("/accounts?x=1", "").status() == 403
  })
}

test "a stray name is reported ahead of a path that can't be read, or a key that's been used" {
  with_server(() => {
    expect admin().get("/changes/%2F/impact?limit=1").text_at("code") == "odd_path"
    for id in ["%2F", "one"] {
      expect admin().get("/changes/{id}/impact?x=1").text_at("code") == "unknown_query_name"
    }

    retrying = admin().with_header("idempotency-key", "k")
    expect retrying.post("/accounts", `{"name":"new","role":"reader"}`).status() == 201
    for call in [
      Call { line: "POST /accounts", body: `{"name":"other","role":"reader"}` },
      Call { line: "POST /records", body: `{"steps":[` + publish_n + `]}` },
    ] {
      expect call.send(retrying).text_at("code") == "key_reused"
      expect call.send(retrying, "x=1").text_at("code") == "unknown_query_name"
    }
  })
}

test "a stray name is reported ahead of too large a body, except on a guarded change" {
  with_server(() => {
    body = " ".repeat((2 << 20) + 1)
    expect admin().post("/links?x=1", body).status() == 400
    expect admin().post("{each("/records", "/accounts")}?x=1", body).status() == 413
  })
}

test "a path that no route has still gets 404, whatever its query is" {
  with_server(() => { expect admin().get("/nowhere?x=1").status() == 404 })
}

test "each route takes its own query names, and an empty value only matters to a few numbers" {
  with_server(() => {
    var needs_a_value = List<Text>()
    for call in working {
      for name in call.takes.words().filter(each => not call.line.contains("{each}=")) {
        reply = call.send(admin(), "{name}=")
        if reply.body == call.send(admin()).body { continue }

        expect reply.status() == 400 and reply.text_at("field") == name
        needs_a_value.push("{call.line} {name}")
      }
    }

    expect needs_a_value == [
      "GET /addresses limit",
      "GET /changes limit",
      "GET /changes/2/impact after",
      "GET /links after",
      "GET /reports/changed-meaning after",
      "GET /reports/broken after",
      "GET /reports/unknown after",
      "GET /reports/ambiguous after",
      "GET /redirects limit",
    ]

    expect admin().call("HEAD", "/redirects/file?on=2040-01-01", "").status() == 200
    expect anonymous().get("/healthz?x=1").status() == 200
  })
}
