import keys
import server/scenarios
import ./sample { publish, rename }
import ./scene { admin, cite, join, record, with_server }

with scenarios, Keys, keys.KeyChecks = scene.test_keys()

test "a link can be recorded before its history is" {
  with_server(() => {
    id = cite("/a#intro", 5)
    expect admin().get("/links/{id}").text_at("resolution.outcome") == "unknown"

    expect record(admin(), [publish(0, "a", "/a"), rename(10, "a", "/b")]).status() == 201
    link = admin().get("/links/{id}")
    expect link.text_at("anchor") == "intro" and link.text_at("cited_on") == "2020-01-06"
    expect link.text_at("resolution.condition") == "broken"
    expect link.text_at("resolution.successors.0.address") == "/b"
  })
}

test "writers add and delete links, and readers only see them" {
  with_server(() => {
    (rae, wes) = (join("rae", "reader"), join("wes", "writer"))
    body = `{"source":"blog","address":"/a","cited_on":"2027-03-01"}`
    expect rae.post("/links", body).status() == 403
    expect wes.post("/links", body.replace("03-01", "03-02")).text_at("code") == "in_the_future"

    path = "/links/{wes.post("/links", body).int_at("id")}"
    expect rae.get(path).text_at("source") == "blog" and rae.delete(path).status() == 403
    expect wes.delete(path).status() == 204
    expect rae.get(path).status() == 404 and wes.delete(path).status() == 404
  })
}
