// Helpers for the tests that run the real server beside an empty database.
import json { Json }
import keys { FakeKeys }
import server/db { Schema }
import server/scenarios { Reply, TestClient, as_user }
import server/test_db
import ./database
import ./follow { Choice }
import ./main
import ./model { MapItem }
import ./names { PageKey }
import ./sample
import ./steps { Step }

// A scene starts on 2027-03-01, which is this day as sample.tests counts them.
pub const first_day = 2_616

const admin_token: Str = "the admin's token for tests"

// The test database accepts any client, so its password is empty.
pub fn test_keys() -> FakeKeys {
  FakeKeys.with_keys([("DATABASE_URL", "".bytes), ("ADMIN_TOKEN", admin_token.bytes)])
}

pub fn with_server(scene: fn()) { test_db.run(main.main, database.Migrations.steps, scene) }

pub fn with_token(name: Str, token: Str) -> TestClient {
  as_user(name).with_header("authorization", "Bearer {token}")
}

pub fn admin() -> TestClient { with_token("admin", admin_token) }

pub fn join(name: Str, role: Str, by: TestClient = admin()) -> TestClient {
  body = json.object().text("name", name).text("role", role).finish()
  id = by.post("/accounts", body).int_at("id")
  with_token(name, by.post("/accounts/{id}/token", "").text_at("token"))
}

pub fn record(client: TestClient, steps: [Step], replaces: [Int] = []) -> Reply {
  client.post("/records", json.object().put("steps", steps).put("replaces", replaces).finish())
}

// Records steps that have to be accepted, and returns the change's id.
pub fn recorded(steps: [Step], by: TestClient = admin()) -> Int {
  reply = record(by, steps)
  expect reply.status() == 201
  reply.int_at("id")
}

// The same, where the test has no use for the id.
pub fn happen(steps: [Step], by: TestClient = admin()) { _ = recorded(steps, by) }

// Pages a to h, at /a to /h, with just one recorded section. Most of them have moved since 2020.
pub fn with_few_sections(scene: fn()) {
  with_server(() => {
    pages: List<PageKey> = ["a", "b", "c", "d", "e", "f", "g", "h"]
    happen(pages.map(page => sample.publish(0, page, "/{page}")))

    day = sample.day_of("2021-01-01")
    happen([
      sample.add_section(0, "auth", "a", "auth"),
      sample.rename(day, "a", "/a2"),
      sample.merge(day, "c", "d"),
      sample.rename(sample.day_of("2022-01-01"), "d", "/d2"),
      sample.split(day, "e", ["f", "g"]),
      sample.retire(day, "h"),
    ])

    scene()
  })
}

// Records a link to a path, with or without a # and an anchor, and returns its id.
pub fn cite(target: Str, day: Int) -> Int {
  cited = sample.citation(target, day)
  body = json.object()
    .put("source", "a blog")
    .put("address", cited.address)
    .put("anchor", cited.anchor)
    .put("cited_on", cited.cited_on)

  admin().post("/links", body.finish()).int_at("id")
}

// A list that fits in one reply.
pub fn whole_list(path: Str) -> Reply {
  reply = admin().get(path)
  expect not reply.body.contains(`"next":`)
  reply
}

pub fn listed(path: Str) -> List<Int> { ids_in(whole_list(path)) }

pub fn ids_in(reply: Reply) -> List<Int> {
  List.filled_by(reply.int_at("items.size"), i => reply.int_at("items.{i}.id"))
}

// The steps have to be for one day.
pub fn propose(client: TestClient, steps: [Step]) -> Reply {
  actions = steps.map(step => copy step.action.value)
  client.post(
    "/restructurings",
    json.object().put("on", steps[0].on).put("steps", actions).finish(),
  )
}

pub fn plan(steps: [Step]) -> Int { propose(admin(), steps).int_at("id") }

// Each link in a plan's report, with what it would be without the plan and then with it.
pub fn harms(id: Int) -> List<(Int, Text)> {
  report = admin().get("/changes/{id}/impact")
  List.filled_by(report.int_at("items.size"), i => {
    states = ["items.{i}.without_plan", "items.{i}.resolution"].map(path => {
      report.text_at("{path}.outcome") + " and " + report.text_at("{path}.condition")
    })

    (report.int_at("items.{i}.id"), states.join(", then "))
  })
}

pub fn approve(client: TestClient, id: Int) -> Reply { client.post("/changes/{id}/approve", "") }

// Time passes quickest while the server is off.
pub fn pass_days(days: Int) {
  scenarios.kill()
  scenarios.wait(scenarios.day * days)
  scenarios.start([])
}

pub fn withdraw(client: TestClient, id: Int) -> Reply { client.post("/changes/{id}/withdraw", "") }

pub fn choose(client: TestClient, link: Int, page: Str) -> Reply {
  client.put("/links/{link}/choice", json.object().text("page", page).finish())
}

pub fn choose_for(client: TestClient, target: Str, page: Str) -> Reply {
  place = sample.place(target)
  body = json.object().put("address", place.address).put("anchor", place.anchor).text("page", page)
  client.put("/redirects/choice", body.finish())
}

pub fn clear_choice_for(client: TestClient, target: Str) -> Reply {
  client.delete("/redirects/choice?{place_query(target)}")
}

// Asks /resolve about a link to the target that was cited on this day.
pub fn resolved(target: Str, day: Int, by: TestClient = admin()) -> Reply {
  by.get("/resolve?{place_query(target)}&cited_on={sample.date(day)}")
}

// The target is sent as it's written, so that a test can choose its escapes.
fn place_query(target: Str) -> Text { "address={target.replace("#", "&anchor=")}" }

// This reads plain text, since reading an Address or an Anchor would mend a reply's spelling.
pub fn place_in(node: json.Node) -> Text {
  sample.written(node.at("address").text(), node.at("anchor").opt_text())
}

// A resolution's condition, outcome and successors, in a line.
pub fn summary(resolution: Str) -> Text {
  found = json.parse(resolution)
  words: List<Text> = [found.at("condition").text(), found.at("outcome").text()]
  (words + found.at("successors").items().map(home => place_in(home))).join(" ")
}

// The redirect map's items, following `next` to the end.
pub fn map_items(query: Str = "") -> List<MapItem> {
  var items = List<MapItem>(), after = ""
  loop {
    reply = json.parse(admin().get("/redirects?{query}&after={after}").body)
    for item in reply.at("items").items() {
      items.push(MapItem {
        place: place_in(item),
        action: item.at("action").text(),
        targets: item.at("targets").items().map(target => place_in(target)),
        choice: item.decode<WithChoice>().choice,
      })
    }

    after = reply.at("next").opt_text() else return items
  }
}

data WithChoice is Json { choice: Choice? }

pub fn map_lines(query: Str = "") -> List<Text> { map_items(query).map(item => item.line()) }
