import keys
import server/scenarios { anonymous }
import ./sample { add_section, day_of, merge, move_section, publish, rename, retire, split }
import ./scene {
  admin, approve, cite, first_day, happen, listed, propose, record, recorded, with_server,
}
import ./steps { Step }

with scenarios, Keys, keys.KeyChecks = scene.test_keys()

test "each report has just its own links" {
  with_server(() => {
    happen([
      publish(0, "rest", "/api"),
      rename(10, "rest", "/legacy"),
      publish(10, "graphql", "/api"),
      publish(0, "guide", "/guide"),
      add_section(0, "tls", "guide", "tls"),
      split(10, "guide", ["guide", "security"]),
      publish(10, "security", "/security"),
      move_section(10, "tls", "security", "tls"),
      publish(0, "beta", "/beta"),
      retire(10, "beta"),
    ])

    (reused, fresh, whole) = (cite("/api", 9), cite("/api", 10), cite("/guide", 0))
    (moved, dead, nowhere) = (cite("/guide#tls", 0), cite("/beta", 0), cite("/nowhere", 0))
    early = cite("/guide", -1)
    expect listed("/reports/changed-meaning") == [reused, whole, moved]
    expect listed("/reports/broken") == [dead, nowhere]
    expect listed("/reports/unknown") == [early]
    expect listed("/reports/ambiguous") == [whole]
    expect listed("/links") == [reused, fresh, whole, moved, dead, nowhere, early]
    expect listed("/links?after={moved}") == [dead, nowhere, early]
    expect anonymous().get("/reports/changed-meaning").status() == 401
  })
}

fn plan(steps: [Step]) -> Int { propose(admin(), steps).int_at("id") }

// Each link in a plan's report, with what it would be without the plan and then with it.
fn harms(id: Int) -> List<(Int, Text)> {
  report = admin().get("/changes/{id}/impact")
  List.filled_by(report.int_at("items.size"), i => {
    states = ["items.{i}.without_plan", "items.{i}.resolution"].map(path => {
      report.text_at("{path}.outcome") + " and " + report.text_at("{path}.condition")
    })

    (report.int_at("items.{i}.id"), states.join(", then "))
  })
}

test "a plan's report has the links that it would break, before and after it's approved" {
  with_server(() => {
    happen([
      publish(0, "guide", "/old"),
      rename(5, "guide", "/guide"),
      add_section(5, "tls", "guide", "tls"),
      add_section(5, "faq", "guide", "faq"),
      publish(0, "other", "/other"),
    ])

    (whole, moved, dead) = (cite("/guide", 5), cite("/guide#tls", 5), cite("/old", 0))
    _ = (cite("/guide#faq", 5), cite("/other", 0))
    day = first_day + 7
    id = plan([
      split(day, "guide", ["guide", "security"]),
      publish(day, "security", "/security"),
      move_section(day, "tls", "security", "tls"),
    ])

    if each(false, true) { expect approve(admin(), id).status() == 200 }
    expect listed("/changes/{id}/impact") == [whole, moved, dead]
    expect listed("/reports/changed-meaning") == []

    report = admin().get("/changes/{id}/impact")
    expect report.text_at("items.1.without_plan.condition") == "intact"
    expect report.text_at("items.1.resolution.condition") == "changed"
    expect report.text_at("items.1.resolution.successors.0.address") == "/security"
    expect report.text_at("items.2.resolution.outcome") == "ambiguous"
    expect listed("/changes/{plan([publish(day, "stranger", "/old")])}/impact") == [dead]
    expect admin().get("/changes/1/impact").text_at("code") == "not_ahead"
  })
}

test "a plan's report has the links that are in trouble already, if it would make that worse" {
  with_server(() => {
    happen([
      publish(0, "a", "/old"),
      publish(0, "b", "/b"),
      rename(5, "a", "/a"),
      split(10, "a", ["a", "b"]),
    ])

    (partial, broken, day) = (cite("/a", 5), cite("/old", 0), first_day + 7)
    swap = plan([rename(day, "a", "/z"), publish(day, "stranger", "/a")])
    expect harms(swap) == [(partial, "ambiguous and partial, then ambiguous and changed")]

    reuse = plan([publish(day, "stranger", "/old")])
    expect harms(reuse) == [(broken, "ambiguous and broken, then ambiguous and changed")]
    expect harms(plan([retire(day, "a"), retire(day, "b")])) == [
      (partial, "ambiguous and partial, then gone and broken"),
      (broken, "ambiguous and broken, then gone and broken"),
    ]

    expect harms(plan([merge(day, "b", "a")])) == []
  })
}

test "a plan's report goes by the page that an editor chose" {
  with_server(() => {
    pages: List<Step> = [publish(0, "a", "/a"), publish(0, "b", "/b"), publish(0, "c", "/c")]
    happen(pages + [split(10, "a", ["a", "b"])])

    (to_a, to_b, undecided, day) = (cite("/a", 0), cite("/a", 0), cite("/a", 0), first_day + 1)
    expect scene.choose(admin(), to_a, "a").status() == 204
    expect scene.choose(admin(), to_b, "b").status() == 204
    expect listed("/reports/changed-meaning") == [to_b, undecided]

    expect harms(plan([retire(day, "b")])) == [(to_b, "found and changed, then gone and changed")]
    expect harms(plan([retire(day, "a")])) == [
      (to_a, "found and intact, then gone and broken"),
      (to_b, "found and changed, then found and broken"),
      (undecided, "ambiguous and partial, then found and broken"),
    ]

    expect harms(plan([split(day, "a", ["a", "c"])]))
      == [(to_a, "found and intact, then ambiguous and partial")]
    expect harms(plan([merge(day, "b", "c")])) == []
  })
}

test "a plan isn't blamed for what another change does" {
  with_server(() => {
    happen([publish(0, "a", "/a"), publish(0, "b", "/b")])
    (to_a, to_b, day) = (cite("/a", 0), cite("/b", 0), first_day + 7)
    first = plan([rename(day, "a", "/z")])
    expect approve(admin(), first).status() == 200

    second = plan([rename(each(day, day + 1), "b", "/y")])
    expect approve(admin(), second).status() == 200
    expect listed("/changes/{first}/impact") == [to_a]
    expect listed("/changes/{second}/impact") == [to_b]
  })
}

// A resolution of a report's first link, and the page that it shows.
fn first_item(id: Int, side: Str) -> Text {
  report = admin().get("/changes/{id}/impact")
  shown = report.text_at("items.0.{side}.shown.page")
  "{scene.summary(report.json_at("items.0.{side}"))}, showing {shown}"
}

test "two plans of one day don't hide a link from each other's reports" {
  with_server(() => {
    pages: List<Step> = [publish(0, "a", "/a"), publish(0, "b", "/b"), publish(0, "j", "/j")]
    happen(pages + [add_section(0, "s", "a", "s")])

    (cited, day) = (day_of("2020-06-01"), day_of("2040-01-01"))
    (link, _) = (cite("/a#s", cited), cite("/b", cited))
    moves = plan([move_section(day, "s", "b", "s")])
    reuses = plan([rename(day, "a", "/a2"), publish(day, "z", "/a")])
    unrelated = plan([rename(day, "j", "/j2")])
    for approved in [moves, reuses, unrelated] {
      expect approve(admin(), approved).status() == 200
      for id in [moves, reuses] {
        expect listed("/changes/{id}/impact") == [link]
        expect admin().get("/changes/{id}/impact").text_at("items.0.on") == "2040-01-01"
      }

      expect listed("/changes/{unrelated}/impact") == []
    }

    for id in [moves, reuses] {
      expect first_item(id, "resolution") == "changed found /b#s, showing z"
    }

    expect first_item(moves, "without_plan") == "changed found /a2#s, showing z"
    expect first_item(reuses, "without_plan") == "changed found /b#s, showing a"
  })
}

test "two approved plans that each bring a section to a link's anchor leave it out of both reports" {
  with_server(() => {
    happen([publish(0, "g", "/g"), publish(0, "h", "/h"), add_section(0, "t", "h", "t")])
    (link, day) = (cite("/g#t", day_of("2020-06-01")), day_of("2040-01-01"))
    plans = [plan([merge(day, "h", "g")]), plan([move_section(day, "t", "g", "t")])]
    for id in plans {
      expect harms(id) == [(link, "found and intact, then found and unknown")]
    }

    for id in plans { expect approve(admin(), id).status() == 200 }
    for id in plans { expect listed("/changes/{id}/impact") == [] }
  })
}

test "a link that breaks on a plan's day is in its report if the plan moves its successor" {
  with_server(() => {
    pages: List<Step> = [publish(0, "a", "/a"), publish(0, "b", "/b")]
    happen(pages + [add_section(0, "s", "a", "s")])

    (link, day) = (cite("/a#s", 0), first_day + 1)
    breaks = plan([each(move_section(day, "s", "b", "s"), merge(day, "a", "b"))])
    expect approve(admin(), breaks).status() == 200

    (same_day, next_day) = (plan([rename(day, "b", "/b2")]), plan([rename(day + 1, "b", "/b3")]))
    if each(false, true) {
      for id in [same_day, next_day] { expect approve(admin(), id).status() == 200 }
    }

    expect listed("/changes/{same_day}/impact") == [link]
    expect listed("/changes/{next_day}/impact") == []
  })
}

test "a plan has a report even if another relies on it, but not once it no longer fits" {
  with_server(() => {
    happen([publish(0, "a", "/a")])
    (link, day) = (cite("/a", 0), first_day + 7)
    (frees, rival) = (plan([rename(day, "a", "/z")]), plan([retire(day, "a")]))
    expect approve(admin(), frees).status() == 200
    expect approve(admin(), plan([publish(each(day, day + 1), "b", "/a")])).status() == 200
    expect listed("/changes/{frees}/impact") == [link]
    expect admin().get("/changes/{rival}/impact").status() == 409
  })
}

test "approving a change that relies on a plan doesn't change which harm is put down to the plan" {
  with_server(() => {
    pages: List<Step> = [publish(0, "a", "/a"), publish(0, "b", "/b"), publish(0, "c", "/c")]
    happen(pages + [split(10, "a", ["a", "b"])])

    // Another change of that day mends the first link, and breaks the second.
    (mended, _, day) = (cite("/a", 0), cite("/c", 0), first_day + 7)
    expect approve(admin(), plan([merge(day, "b", "a"), retire(day, "c")])).status() == 200

    id = plan([publish(day, "new", "/new"), split(day, "a", ["a", "new"])])
    expect approve(admin(), id).status() == 200
    expect listed("/changes/{id}/impact") == [mended]

    expect approve(admin(), plan([add_section(day, "intro", "new", "intro")])).status() == 200
    expect listed("/changes/{id}/impact") == [mended]
  })
}

test "a merge that needs a plan to clear an anchor counts as part of that plan" {
  with_server(() => {
    happen([
      publish(0, "a", "/a"),
      publish(0, "b", "/b"),
      publish(0, "old", "/old"),
      add_section(0, "one", "old", "x"),
      merge(5, "old", "a"),
      add_section(0, "two", "b", "x"),
    ])

    (link, day) = (cite("/a", 0), first_day + 1)
    clears = plan([each(move_section(day, "one", "b", "y"), sample.remove_section(day, "two"))])
    expect approve(admin(), clears).status() == 200 and harms(clears) == []
    expect approve(admin(), plan([merge(day, "a", "b")])).status() == 200
    expect harms(clears) == [(link, "found and intact, then found and broken")]
  })
}

test "a proposal's report has the links that it would put in the way of a later, approved plan" {
  with_server(() => {
    happen([publish(0, "a", "/a"), publish(0, "b", "/b")])
    (link, day) = (cite("/a", 0), first_day + 7)
    retirement = plan([retire(day + 1, "b")])
    expect listed("/changes/{retirement}/impact") == []
    expect approve(admin(), retirement).status() == 200

    id = plan([merge(day, "a", "b"), rename(day, "b", "/a")])
    expect harms(id) == [(link, "found and intact, then gone and broken")]
    expect admin().get("/changes/{id}/impact").text_at("items.0.on") == "{sample.date(day + 1)}"

    // Once both are approved, it's in the report of the plan on whose day it breaks.
    expect approve(admin(), id).status() == 200
    expect listed("/changes/{id}/impact") == []
    expect listed("/changes/{retirement}/impact") == [link]
  })
}

test "a proposal's report has a link once, on the first day of its harm" {
  with_server(() => {
    happen([publish(0, "h", "/h")])
    link = cite("/h", day_of("2021-01-01"))
    expect approve(admin(), plan([add_section(day_of("2040-02-01"), "s", "h", "s")])).status()
      == 200

    id = plan([rename(day_of("2040-01-01"), "h", "/h2")])
    expect harms(id) == [(link, "found and intact, then found and broken")]
    expect admin().get("/changes/{id}/impact").text_at("items.0.on") == "2040-01-01"
  })
}

// The reports under /reports in which a reader finds this link.
fn reports_with(link: Int) -> List<Text> {
  rae = scene.join("rae", "reader")
  names: List<Text> = ["changed-meaning", "broken", "unknown", "ambiguous"]
  names.filter(name => scene.ids_in(rae.get("/reports/{name}")).has(link))
}

test "a link that was dead when it was cited is reported as broken" {
  with_server(() => {
    happen([publish(0, "a", "/a"), rename(day_of("2022-05-01"), "a", "/a2")])
    link = cite("/a", day_of("2022-05-02"))
    answer = `{"outcome":"unknown","meant":null,"successors":[],"condition":"broken","shown":null}`
    expect admin().get("/links/{link}").json_at("resolution") == answer
    expect reports_with(link) == ["broken"]
  })
}

test "a link that's older than its page is in the report of a plan that changes what it shows" {
  with_server(() => {
    happen([publish(0, "b", "/b"), publish(0, "c", "/c")])
    (link, day) = (cite("/b", day_of("2019-06-01")), day_of("2040-01-01"))
    found = admin().get("/links/{link}")
    expect found.text_at("resolution.outcome") == "unknown"
    expect found.text_at("resolution.condition") == "unknown"
    expect found.text_at("resolution.shown.page") == "b"
    expect reports_with(link) == ["unknown"]

    empties = plan([rename(day, "b", "/b2")])
    expect harms(empties) == [(link, "unknown and unknown, then unknown and broken")]
    expect admin().get("/changes/{empties}/impact").text_at("items.0.on") == "2040-01-01"

    swap = plan([rename(day, "b", "/c"), rename(day, "c", "/b")])
    expect harms(swap) == [(link, "unknown and unknown, then unknown and unknown")]
    report = admin().get("/changes/{swap}/impact")
    expect report.text_at("items.0.without_plan.shown.page") == "b"
    expect report.text_at("items.0.resolution.shown.page") == "c"

    expect harms(plan([merge(day, "c", "b")])) == []
  })
}

test "a link isn't intact once a later section has its anchor" {
  with_server(() => {
    happen([publish(0, "d", "/d")])
    (link, whole) = (cite("/d#setup", day_of("2021-01-01")), cite("/d", day_of("2021-01-01")))
    expect admin().get("/links/{link}").text_at("resolution.outcome") == "found"
    expect admin().get("/links/{link}").text_at("resolution.condition") == "intact"
    expect harms(plan([add_section(day_of("2040-01-01"), "s", "d", "setup")]))
      == [(link, "found and intact, then found and unknown")]

    wes = scene.join("wes", "writer")
    late = recorded([add_section(day_of("2023-01-01"), "s", "d", "setup")], by: wes)
    doubted = admin().get("/links/{link}")
    expect doubted.text_at("resolution.outcome") == "found"
    expect doubted.json_at("resolution.successors") == `[{"page":"d","address":"/d","anchor":null}]`
    expect doubted.json_at("resolution.meant") == `{"page":"d","section":null}`
    expect doubted.json_at("resolution.shown") == `{"page":"d","section":"s"}`
    expect doubted.text_at("resolution.condition") == "unknown"
    expect reports_with(link) == ["unknown"]
    expect admin().get("/links/{whole}").text_at("resolution.condition") == "intact"

    // It turns out that the section was there all along.
    expect record(wes, [add_section(0, "s", "d", "setup")], replaces: [late]).status() == 201
    expect admin().get("/links/{link}").text_at("resolution.meant.section") == "s"
    expect admin().get("/links/{link}").text_at("resolution.condition") == "intact"
    expect reports_with(link) == []
  })
}

test "a link to an anchor that a section is known to have left is reported as unknown" {
  with_server(() => {
    happen([
      publish(0, "c", "/c"),
      publish(0, "d", "/d"),
      add_section(day_of("2021-01-01"), "install", "c", "install"),
      move_section(day_of("2022-01-01"), "install", "d", "setup"),
    ])

    link = cite("/c#install", day_of(each("2020-06-01", "2023-06-01")))
    expect reports_with(link) == ["unknown"]
  })
}

test "both sides of a plan's report keep an unrecorded anchor" {
  scene.with_few_sections(() => {
    (_, link) = (cite("/e#install", day_of("2020-06-01")), cite("/b#install", day_of("2020-06-01")))
    report = scene.whole_list("/changes/{plan([rename(day_of("2040-01-01"), "b", "/b2")])}/impact")
    expect scene.ids_in(report) == [link]
    expect scene.summary(report.json_at("items.0.without_plan")) == "intact found /b#install"
    expect scene.summary(report.json_at("items.0.resolution")) == "broken found /b2#install"
  })
}

test "a plan's report doesn't carry an anchor to a section that the plan would put in its way" {
  scene.with_few_sections(() => {
    _ = cite("/b#auth", 0)
    report = scene.whole_list("/changes/{plan([merge(first_day + 7, "b", "a")])}/impact")
    expect scene.summary(report.json_at("items.0.without_plan")) == "intact found /b#auth"
    expect scene.summary(report.json_at("items.0.resolution")) == "broken found /a2"
  })
}

test "every list of links keeps to its limit, and loses nothing by it" {
  with_server(() => {
    pages: List<Step> = [publish(0, "a", "/a"), publish(0, "b", "/b"), publish(0, "c", "/c")]
    happen(pages + [split(10, "a", ["a", "b"]), retire(10, "c")])
    for _ in 0..3 {
      _ = (cite("/a", 0), cite("/b", 0), cite("/c", 0), cite("/a", -1))
    }

    impact_path = "/changes/{plan([retire(first_day + 1, "b")])}/impact"
    paths: List<Text> = [
      "/links",
      "/reports/changed-meaning",
      "/reports/broken",
      "/reports/unknown",
      "/reports/ambiguous",
      impact_path,
    ]
    for path in paths {
      expect admin().get("{path}?limit=0").status() == 400
      for limit in [1, 2, 9] {
        var found = List<Int>(), next: Int? = 0
        while next is some(after) {
          reply = admin().get("{path}?limit={limit}&after={after}")
          expect reply.int_at("items.size") <= limit
          found += scene.ids_in(reply)
          next = json.parse(reply.body).at("next").opt_int()
        }

        expect found == listed(path) and found.size >= 3
      }
    }
  })
}

type Few = Int where 1 <= it <= 4

test "following `next` finds each wanted link once" (
  wanted: List<Bool>,
  size: Few,
  batches: Few,
  enough: Few,
) {
  all = List.filled_by(wanted.size, i => Examined {
    id: i + 1,
    item: if wanted[i] { some(i + 1) } else { none },
  })

  var found = List<Int>(), next: Int? = 0
  while next is some(from) {
    page = scan(
      Cursor { after: from },
      Effort { batch_size: size, batches, enough },
      (after, count) => { copy all[after..].first_items(count) },
    )

    found += page.items
    next = page.next
  }

  expect found == all.filter_map(link => link.item)
}
