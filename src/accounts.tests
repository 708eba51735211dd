import keys
import server/scenarios { anonymous }
import ./scene { join, admin, with_server }

with scenarios, Keys, keys.KeyChecks = scene.test_keys()

test "only an admin hands out tokens, and a new token ends the last one" {
  with_server(() => {
    eve = join("eve", "editor")
    expect anonymous().post("/accounts/2/token", "").status() == 401
    expect eve.post("/accounts/2/token", "").status() == 403
    expect eve.post("/accounts", `{"name":"mole","role":"admin"}`).status() == 403
    expect admin().post("/accounts/2/token", "").status() == 201
    expect eve.post("/accounts/2/token", "").status() == 401
  })
}
