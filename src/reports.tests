import json
import keys
import server/scenarios { anonymous }
import ./sample { add_section, day_of, merge, move_section, publish, rename, retire, split }
import ./scene {
  admin, cite, first_day, happen, harms, listed, plan, record, recorded, with_server,
}
import ./steps { Step }

with scenarios, Keys, keys.KeyChecks = scene.test_keys()

test "each report has just its own links" {
  with_server(() => {
    happen([
      publish(0, "rest", "/api"),
      rename(10, "rest", "/legacy"),
      publish(10, "graphql", "/api"),
      publish(0, "guide", "/guide"),
      add_section(0, "tls", "guide", "tls"),
      split(10, "guide", ["guide", "security"]),
      publish(10, "security", "/security"),
      move_section(10, "tls", "security", "tls"),
      publish(0, "beta", "/beta"),
      retire(10, "beta"),
    ])

    (reused, fresh, whole) = (cite("/api", 9), cite("/api", 10), cite("/guide", 0))
    (moved, dead, nowhere) = (cite("/guide#tls", 0), cite("/beta", 0), cite("/nowhere", 0))
    early = cite("/guide", -1)
    expect listed("/reports/changed-meaning") == [reused, whole, moved]
    expect listed("/reports/broken") == [dead, nowhere]
    expect listed("/reports/unknown") == [early]
    expect listed("/reports/ambiguous") == [whole]
    expect listed("/links") == [reused, fresh, whole, moved, dead, nowhere, early]
    expect listed("/links?after={moved}") == [dead, nowhere, early]
    expect anonymous().get("/reports/changed-meaning").status() == 401
  })
}

// The reports under /reports in which a reader finds this link.
fn reports_with(link: Int) -> List<Text> {
  rae = scene.join("rae", "reader")
  names: List<Text> = ["changed-meaning", "broken", "unknown", "ambiguous"]
  names.filter(name => scene.ids_in(rae.get("/reports/{name}")).has(link))
}

test "a link that was dead when it was cited is reported as broken" {
  with_server(() => {
    happen([publish(0, "a", "/a"), rename(day_of("2022-05-01"), "a", "/a2")])
    link = cite("/a", day_of("2022-05-02"))
    answer = `{"outcome":"unknown","meant":null,"successors":[],"condition":"broken","shown":null}`
    expect admin().get("/links/{link}").json_at("resolution") == answer
    expect reports_with(link) == ["broken"]
  })
}

test "a link that's older than its page is in the report of a plan that changes what it shows" {
  with_server(() => {
    happen([publish(0, "b", "/b"), publish(0, "c", "/c")])
    (link, day) = (cite("/b", day_of("2019-06-01")), day_of("2040-01-01"))
    found = admin().get("/links/{link}")
    expect found.text_at("resolution.outcome") == "unknown"
    expect found.text_at("resolution.condition") == "unknown"
    expect found.text_at("resolution.shown.page") == "b"
    expect reports_with(link) == ["unknown"]

    empties = plan([rename(day, "b", "/b2")])
    expect harms(empties) == [(link, "unknown and unknown, then unknown and broken")]
    expect admin().get("/changes/{empties}/impact").text_at("items.0.on") == "2040-01-01"

    swap = plan([rename(day, "b", "/c"), rename(day, "c", "/b")])
    expect harms(swap) == [(link, "unknown and unknown, then unknown and unknown")]
    report = admin().get("/changes/{swap}/impact")
    expect report.text_at("items.0.without_plan.shown.page") == "b"
    expect report.text_at("items.0.resolution.shown.page") == "c"

    expect harms(plan([merge(day, "c", "b")])) == []
  })
}

test "a link isn't intact once a later section has its anchor" {
  with_server(() => {
    happen([publish(0, "d", "/d")])
    (link, whole) = (cite("/d#setup", day_of("2021-01-01")), cite("/d", day_of("2021-01-01")))
    expect admin().get("/links/{link}").text_at("resolution.outcome") == "found"
    expect admin().get("/links/{link}").text_at("resolution.condition") == "intact"
    expect harms(plan([add_section(day_of("2040-01-01"), "s", "d", "setup")]))
      == [(link, "found and intact, then found and unknown")]

    wes = scene.join("wes", "writer")
    late = recorded([add_section(day_of("2023-01-01"), "s", "d", "setup")], by: wes)
    doubted = admin().get("/links/{link}")
    expect doubted.text_at("resolution.outcome") == "found"
    expect doubted.json_at("resolution.successors") == `[{"page":"d","address":"/d","anchor":null}]`
    expect doubted.json_at("resolution.meant") == `{"page":"d","section":null}`
    expect doubted.json_at("resolution.shown") == `{"page":"d","section":"s"}`
    expect doubted.text_at("resolution.condition") == "unknown"
    expect reports_with(link) == ["unknown"]
    expect admin().get("/links/{whole}").text_at("resolution.condition") == "intact"

    // It turns out that the section was there all along.
    expect record(wes, [add_section(0, "s", "d", "setup")], replaces: [late]).status() == 201
    expect admin().get("/links/{link}").text_at("resolution.meant.section") == "s"
    expect admin().get("/links/{link}").text_at("resolution.condition") == "intact"
    expect reports_with(link) == []
  })
}

test "a link to an anchor that a section is known to have left is reported as unknown" {
  with_server(() => {
    happen([
      publish(0, "c", "/c"),
      publish(0, "d", "/d"),
      add_section(day_of("2021-01-01"), "install", "c", "install"),
      move_section(day_of("2022-01-01"), "install", "d", "setup"),
    ])

    link = cite("/c#install", day_of(each("2020-06-01", "2023-06-01")))
    expect reports_with(link) == ["unknown"]
  })
}

test "every list of links keeps to its limit, and loses nothing by it" {
  with_server(() => {
    pages: List<Step> = [publish(0, "a", "/a"), publish(0, "b", "/b"), publish(0, "c", "/c")]
    happen(pages + [split(10, "a", ["a", "b"]), retire(10, "c")])
    for _ in 0..3 {
      _ = (cite("/a", 0), cite("/b", 0), cite("/c", 0), cite("/a", -1))
    }

    impact_path = "/changes/{plan([retire(first_day + 1, "b")])}/impact"
    paths: List<Text> = [
      "/links",
      "/reports/changed-meaning",
      "/reports/broken",
      "/reports/unknown",
      "/reports/ambiguous",
      impact_path,
    ]
    for path in paths {
      expect admin().get("{path}?limit=0").status() == 400
      for limit in [1, 2, 9] {
        var found = List<Int>(), next: Int? = 0
        while next is some(after) {
          reply = admin().get("{path}?limit={limit}&after={after}")
          expect reply.int_at("items.size") <= limit
          found += scene.ids_in(reply)
          next = json.parse(reply.body).at("next").opt_int()
        }

        expect found == listed(path) and found.size >= 3
      }
    }
  })
}
