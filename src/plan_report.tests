import keys
import server/scenarios
import ./sample { add_section, day_of, merge, move_section, publish, rename, retire, split }
import ./scene { admin, approve, cite, first_day, happen, harms, listed, plan, with_server }
import ./steps { Step }

with scenarios, Keys, keys.KeyChecks = scene.test_keys()

test "a plan's report has the links that it would break, before and after it's approved" {
  with_server(() => {
    happen([
      publish(0, "guide", "/old"),
      rename(5, "guide", "/guide"),
      add_section(5, "tls", "guide", "tls"),
      add_section(5, "faq", "guide", "faq"),
      publish(0, "other", "/other"),
    ])

    (whole, moved, dead) = (cite("/guide", 5), cite("/guide#tls", 5), cite("/old", 0))
    _ = (cite("/guide#faq", 5), cite("/other", 0))
    day = first_day + 7
    id = plan([
      split(day, "guide", ["guide", "security"]),
      publish(day, "security", "/security"),
      move_section(day, "tls", "security", "tls"),
    ])

    if each(false, true) { expect approve(admin(), id).status() == 200 }
    expect listed("/changes/{id}/impact") == [whole, moved, dead]
    expect listed("/reports/changed-meaning") == []

    report = admin().get("/changes/{id}/impact")
    expect report.text_at("items.1.without_plan.condition") == "intact"
    expect report.text_at("items.1.resolution.condition") == "changed"
    expect report.text_at("items.1.resolution.successors.0.address") == "/security"
    expect report.text_at("items.2.resolution.outcome") == "ambiguous"
    expect listed("/changes/{plan([publish(day, "stranger", "/old")])}/impact") == [dead]
    expect admin().get("/changes/1/impact").text_at("code") == "not_ahead"
  })
}

test "a plan's report has the links that are in trouble already, if it would make that worse" {
  with_server(() => {
    happen([
      publish(0, "a", "/old"),
      publish(0, "b", "/b"),
      rename(5, "a", "/a"),
      split(10, "a", ["a", "b"]),
    ])

    (partial, broken, day) = (cite("/a", 5), cite("/old", 0), first_day + 7)
    swap = plan([rename(day, "a", "/z"), publish(day, "stranger", "/a")])
    expect harms(swap) == [(partial, "ambiguous and partial, then ambiguous and changed")]

    reuse = plan([publish(day, "stranger", "/old")])
    expect harms(reuse) == [(broken, "ambiguous and broken, then ambiguous and changed")]
    expect harms(plan([retire(day, "a"), retire(day, "b")])) == [
      (partial, "ambiguous and partial, then gone and broken"),
      (broken, "ambiguous and broken, then gone and broken"),
    ]

    expect harms(plan([merge(day, "b", "a")])) == []
  })
}

test "a plan's report goes by the page that an editor chose" {
  with_server(() => {
    pages: List<Step> = [publish(0, "a", "/a"), publish(0, "b", "/b"), publish(0, "c", "/c")]
    happen(pages + [split(10, "a", ["a", "b"])])

    (to_a, to_b, undecided, day) = (cite("/a", 0), cite("/a", 0), cite("/a", 0), first_day + 1)
    expect scene.choose(admin(), to_a, "a").status() == 204
    expect scene.choose(admin(), to_b, "b").status() == 204
    expect listed("/reports/changed-meaning") == [to_b, undecided]

    expect harms(plan([retire(day, "b")])) == [(to_b, "found and changed, then gone and changed")]
    expect harms(plan([retire(day, "a")])) == [
      (to_a, "found and intact, then gone and broken"),
      (to_b, "found and changed, then found and broken"),
      (undecided, "ambiguous and partial, then found and broken"),
    ]

    expect harms(plan([split(day, "a", ["a", "c"])]))
      == [(to_a, "found and intact, then ambiguous and partial")]
    expect harms(plan([merge(day, "b", "c")])) == []
  })
}

test "a plan isn't blamed for what another change does" {
  with_server(() => {
    happen([publish(0, "a", "/a"), publish(0, "b", "/b")])
    (to_a, to_b, day) = (cite("/a", 0), cite("/b", 0), first_day + 7)
    first = plan([rename(day, "a", "/z")])
    expect approve(admin(), first).status() == 200

    second = plan([rename(each(day, day + 1), "b", "/y")])
    expect approve(admin(), second).status() == 200
    expect listed("/changes/{first}/impact") == [to_a]
    expect listed("/changes/{second}/impact") == [to_b]
  })
}

// A resolution of a report's first link, and the page that it shows.
fn first_item(id: Int, side: Str) -> Text {
  report = admin().get("/changes/{id}/impact")
  shown = report.text_at("items.0.{side}.shown.page")
  "{scene.summary(report.json_at("items.0.{side}"))}, showing {shown}"
}

test "two plans of one day don't hide a link from each other's reports" {
  with_server(() => {
    pages: List<Step> = [publish(0, "a", "/a"), publish(0, "b", "/b"), publish(0, "j", "/j")]
    happen(pages + [add_section(0, "s", "a", "s")])

    (cited, day) = (day_of("2020-06-01"), day_of("2040-01-01"))
    (link, _) = (cite("/a#s", cited), cite("/b", cited))
    moves = plan([move_section(day, "s", "b", "s")])
    reuses = plan([rename(day, "a", "/a2"), publish(day, "z", "/a")])
    unrelated = plan([rename(day, "j", "/j2")])
    for approved in [moves, reuses, unrelated] {
      expect approve(admin(), approved).status() == 200
      for id in [moves, reuses] {
        expect listed("/changes/{id}/impact") == [link]
        expect admin().get("/changes/{id}/impact").text_at("items.0.on") == "2040-01-01"
      }

      expect listed("/changes/{unrelated}/impact") == []
    }

    for id in [moves, reuses] {
      expect first_item(id, "resolution") == "changed found /b#s, showing z"
    }

    expect first_item(moves, "without_plan") == "changed found /a2#s, showing z"
    expect first_item(reuses, "without_plan") == "changed found /b#s, showing a"
  })
}

test "two approved plans that each bring a section to a link's anchor leave it out of both reports" {
  with_server(() => {
    happen([publish(0, "g", "/g"), publish(0, "h", "/h"), add_section(0, "t", "h", "t")])
    (link, day) = (cite("/g#t", day_of("2020-06-01")), day_of("2040-01-01"))
    plans = [plan([merge(day, "h", "g")]), plan([move_section(day, "t", "g", "t")])]
    for id in plans {
      expect harms(id) == [(link, "found and intact, then found and unknown")]
    }

    for id in plans { expect approve(admin(), id).status() == 200 }
    for id in plans { expect listed("/changes/{id}/impact") == [] }
  })
}

test "a link that breaks on a plan's day is in its report if the plan moves its successor" {
  with_server(() => {
    pages: List<Step> = [publish(0, "a", "/a"), publish(0, "b", "/b")]
    happen(pages + [add_section(0, "s", "a", "s")])

    (link, day) = (cite("/a#s", 0), first_day + 1)
    breaks = plan([each(move_section(day, "s", "b", "s"), merge(day, "a", "b"))])
    expect approve(admin(), breaks).status() == 200

    (same_day, next_day) = (plan([rename(day, "b", "/b2")]), plan([rename(day + 1, "b", "/b3")]))
    if each(false, true) {
      for id in [same_day, next_day] { expect approve(admin(), id).status() == 200 }
    }

    expect listed("/changes/{same_day}/impact") == [link]
    expect listed("/changes/{next_day}/impact") == []
  })
}

test "a plan has a report even if another relies on it, but not once it no longer fits" {
  with_server(() => {
    happen([publish(0, "a", "/a")])
    (link, day) = (cite("/a", 0), first_day + 7)
    (frees, rival) = (plan([rename(day, "a", "/z")]), plan([retire(day, "a")]))
    expect approve(admin(), frees).status() == 200
    expect approve(admin(), plan([publish(each(day, day + 1), "b", "/a")])).status() == 200
    expect listed("/changes/{frees}/impact") == [link]
    expect admin().get("/changes/{rival}/impact").status() == 409
  })
}

test "approving a change that relies on a plan doesn't change which harm is put down to the plan" {
  with_server(() => {
    pages: List<Step> = [publish(0, "a", "/a"), publish(0, "b", "/b"), publish(0, "c", "/c")]
    happen(pages + [split(10, "a", ["a", "b"])])

    // Another change of that day mends the first link, and breaks the second.
    (mended, _, day) = (cite("/a", 0), cite("/c", 0), first_day + 7)
    expect approve(admin(), plan([merge(day, "b", "a"), retire(day, "c")])).status() == 200

    id = plan([publish(day, "new", "/new"), split(day, "a", ["a", "new"])])
    expect approve(admin(), id).status() == 200
    expect listed("/changes/{id}/impact") == [mended]

    expect approve(admin(), plan([add_section(day, "intro", "new", "intro")])).status() == 200
    expect listed("/changes/{id}/impact") == [mended]
  })
}

test "a merge that needs a plan to clear an anchor counts as part of that plan" {
  with_server(() => {
    happen([
      publish(0, "a", "/a"),
      publish(0, "b", "/b"),
      publish(0, "old", "/old"),
      add_section(0, "one", "old", "x"),
      merge(5, "old", "a"),
      add_section(0, "two", "b", "x"),
    ])

    (link, day) = (cite("/a", 0), first_day + 1)
    clears = plan([each(move_section(day, "one", "b", "y"), sample.remove_section(day, "two"))])
    expect approve(admin(), clears).status() == 200 and harms(clears) == []
    expect approve(admin(), plan([merge(day, "a", "b")])).status() == 200
    expect harms(clears) == [(link, "found and intact, then found and broken")]
  })
}

test "a proposal's report has the links that it would put in the way of a later, approved plan" {
  with_server(() => {
    happen([publish(0, "a", "/a"), publish(0, "b", "/b")])
    (link, day) = (cite("/a", 0), first_day + 7)
    retirement = plan([retire(day + 1, "b")])
    expect listed("/changes/{retirement}/impact") == []
    expect approve(admin(), retirement).status() == 200

    id = plan([merge(day, "a", "b"), rename(day, "b", "/a")])
    expect harms(id) == [(link, "found and intact, then gone and broken")]
    expect admin().get("/changes/{id}/impact").text_at("items.0.on") == "{sample.date(day + 1)}"

    // Once both are approved, it's in the report of the plan on whose day it breaks.
    expect approve(admin(), id).status() == 200
    expect listed("/changes/{id}/impact") == []
    expect listed("/changes/{retirement}/impact") == [link]
  })
}

test "a proposal's report has a link once, on the first day of its harm" {
  with_server(() => {
    happen([publish(0, "h", "/h")])
    link = cite("/h", day_of("2021-01-01"))
    expect approve(admin(), plan([add_section(day_of("2040-02-01"), "s", "h", "s")])).status()
      == 200

    id = plan([rename(day_of("2040-01-01"), "h", "/h2")])
    expect harms(id) == [(link, "found and intact, then found and broken")]
    expect admin().get("/changes/{id}/impact").text_at("items.0.on") == "2040-01-01"
  })
}

test "both sides of a plan's report keep an unrecorded anchor" {
  scene.with_few_sections(() => {
    (_, link) = (cite("/e#install", day_of("2020-06-01")), cite("/b#install", day_of("2020-06-01")))
    report = scene.whole_list("/changes/{plan([rename(day_of("2040-01-01"), "b", "/b2")])}/impact")
    expect scene.ids_in(report) == [link]
    expect scene.summary(report.json_at("items.0.without_plan")) == "intact found /b#install"
    expect scene.summary(report.json_at("items.0.resolution")) == "broken found /b2#install"
  })
}

test "a plan's report doesn't carry an anchor to a section that the plan would put in its way" {
  scene.with_few_sections(() => {
    _ = cite("/b#auth", 0)
    report = scene.whole_list("/changes/{plan([merge(first_day + 7, "b", "a")])}/impact")
    expect scene.summary(report.json_at("items.0.without_plan")) == "intact found /b#auth"
    expect scene.summary(report.json_at("items.0.resolution")) == "broken found /a2"
  })
}
