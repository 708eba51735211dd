import keys
import server/scenarios { anonymous }
import ./scene { join, admin, with_server }

with scenarios, Keys, keys.KeyChecks = scene.test_keys()

test "only an admin hands out tokens, and a new token ends the last one" {
  with_server(() => {
    eve = join("eve", "editor")
    expect anonymous().post("/accounts/2/token", "").status() == 401
    expect eve.post("/accounts/2/token", "").status() == 403
    expect eve.post("/accounts", `{"name":"mole","role":"admin"}`).status() == 403
    expect admin().post("/accounts/2/token", "").status() == 201
    expect eve.post("/accounts/2/token", "").status() == 401
  })
}

test "a repeated request for a token gets a new one, despite its idempotency key" {
  with_server(() => {
    id = admin().post("/accounts", `{"name":"rae","role":"reader"}`).int_at("id")
    retrying = admin().with_header("idempotency-key", "t")
    replies = List.filled_by(2, _ => retrying.post("/accounts/{id}/token", ""))
    expect replies.map(reply => reply.status()) == [201, 201]

    clients = replies.map(reply => scene.with_token("rae", reply.text_at("token")))
    expect clients.map(client => client.get("/links").status()) == [401, 200]
  })
}

test "an account outlives the token of the admin who added it" {
  with_server(() => {
    second = join("second", "admin")
    third = join("third", "admin", by: second)
    expect admin().post("/accounts/2/token", "").status() == 201
    expect second.get("/links").status() == 401 and third.get("/links").status() == 200
  })
}

test "the first admin's token is a setting, so the API doesn't pretend to replace it" {
  with_server(() => {
    refused = admin().post("/accounts/1/token", "")
    expect refused.status() == 409 and refused.text_at("code") == "set_at_startup"
  })
}

test "each route refuses strangers, and the role just below the one that it needs" {
  with_server(() => {
    (reader, writer, editor) = (join("rae", "reader"), join("wes", "writer"), join("eve", "editor"))
    for (below, routes) in [
      (
        none,
        "GET /resolve, GET /addresses, GET /links, GET /links/1, GET /changes, GET /changes/1",
      ),
      (none, "GET /reports/changed-meaning, GET /reports/broken, GET /reports/ambiguous"),
      (none, "GET /reports/unknown, GET /changes/1/impact, GET /redirects, GET /redirects/file"),
      (some(copy reader), "POST /records, POST /restructurings, POST /changes/1/withdraw"),
      (some(copy reader), "POST /links, DELETE /links/1"),
      (some(copy writer), "POST /changes/1/approve, PUT /links/1/choice, DELETE /links/1/choice"),
      (some(copy writer), "PUT /redirects/choice, DELETE /redirects/choice"),
      (some(copy editor), "POST /accounts, POST /accounts/2/token"),
    ] {
      for route in routes.split(',') {
        [method, path] = route.words().list() else panic("a route is a method and a path")
        expect anonymous().call(method, path, "").status() == 401
        if below is some(client) { expect client.call(method, path, "").status() == 403 }
      }
    }
  })
}
