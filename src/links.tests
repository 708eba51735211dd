import keys
import tasks
import server/access_test { Customer }
import server/scenarios
import server/test_db
import ./names { PageKey }
import ./sample { add_section, merge, move_section, publish, rename, retire, split }
import ./scene { admin, cite, first_day, happen, join, listed, record, recorded, with_server }

with scenarios, Keys, keys.KeyChecks = scene.test_keys()

test "a link can be recorded before its history is" {
  with_server(() => {
    id = cite("/a#intro", 5)
    expect admin().get("/links/{id}").text_at("resolution.outcome") == "unknown"

    happen([publish(0, "a", "/a"), rename(10, "a", "/b")])
    link = admin().get("/links/{id}")
    expect link.text_at("anchor") == "intro" and link.text_at("cited_on") == "2020-01-06"
    expect link.text_at("resolution.condition") == "broken"
    expect link.text_at("resolution.successors.0.address") == "/b"
  })
}

test "a link that's cited on the day of a move means what the address held after it" {
  with_server(() => {
    happen([publish(0, "c", "/c")])
    path = "/links/{cite("/c", first_day)}"
    expect admin().get(path).text_at("resolution.meant.page") == "c"

    happen([rename(first_day, "c", "/c2"), publish(first_day, "n", "/c")])
    expect admin().get(path).text_at("resolution.meant.page") == "n"
    expect scene.summary(admin().get(path).json_at("resolution")) == "intact found /c"
  })
}

test "writers add and delete links, and readers only see them" {
  with_server(() => {
    (rae, wes) = (join("rae", "reader"), join("wes", "writer"))
    body = `{"source":"blog","address":"/a","cited_on":"2027-03-01"}`
    expect rae.post("/links", body).status() == 403
    expect wes.post("/links", body.replace("03-01", "03-02")).text_at("code") == "in_the_future"

    path = "/links/{wes.post("/links", body).int_at("id")}"
    expect rae.get(path).text_at("source") == "blog" and rae.delete(path).status() == 403
    expect wes.delete(path).status() == 204
    expect rae.get(path).status() == 404 and wes.delete(path).status() == 404
  })
}

// Splits /guide into /a and /b, and returns the id of the split.
fn split_guide() -> Int {
  pages = [publish(0, "guide", "/guide"), publish(0, "a", "/a"), publish(0, "b", "/b")]
  happen(pages[..] + [add_section(0, "faq", "guide", "faq")])
  recorded([split(10, "guide", ["a", "b"])])
}

fn successors(id: Int) -> Text {
  link = admin().get("/links/{id}")
  List
    .filled_by(link.int_at("resolution.successors.size"), i => {
      link.text_at("resolution.successors.{i}.address")
    })
    .join(" ")
}

test "an editor chooses among one link's successors, and can think again" {
  with_server(() => {
    _ = split_guide()
    (wes, eve) = (join("wes", "writer"), join("eve", "editor"))
    (id, twin, settled) = (cite("/guide", 0), cite("/guide", 0), cite("/a", 0))
    expect scene.choose(wes, id, "a").status() == 403
    expect scene.choose(eve, id, "guide").text_at("code") == "not_a_successor"
    expect scene.choose(eve, settled, "a").text_at("code") == "not_ambiguous"
    expect scene.choose(eve, id, "a").status() == 204 and successors(id) == "/a"
    expect successors(twin) == "/a /b" and listed("/reports/ambiguous") == [twin]

    expect scene.choose(eve, id, "b").status() == 204 and successors(id) == "/b"
    expect wes.delete("/links/{id}/choice").status() == 403
    expect eve.delete("/links/{id}/choice").status() == 204 and successors(id) == "/a /b"
  })
}

test "an unrecorded anchor is kept through a split and an editor's choice" {
  scene.with_few_sections(() => {
    id = cite("/e#install", sample.day_of("2020-06-01"))
    for path in ["/links", "/reports/ambiguous", "/reports/broken"] {
      expect listed(path) == [id]
      expect scene.summary(admin().get(path).json_at("items.0.resolution"))
        == "broken ambiguous /f#install /g#install"
    }

    expect scene.choose(join("eve", "editor"), id, "g").status() == 204
    expect scene.summary(admin().get("/links/{id}").json_at("resolution"))
      == "broken found /g#install"
  })
}

test "a carried anchor is spelled as its link's is" {
  scene.with_few_sections(() => {
    body = `{"source":"blog","address":"/b","anchor":"café","cited_on":"2020-06-01"}`
    link = admin().get("/links/{admin().post("/links", body).int_at("id")}")
    expect link.text_at("anchor") == "caf%C3%A9"
    expect link.text_at("resolution.successors.0.anchor") == "caf%C3%A9"
  })
}

test "only an editor deletes a link that shows a choice, even a lapsed one" {
  with_server(() => {
    split_id = split_guide()
    (wes, eve) = (join("wes", "writer"), join("eve", "editor"))
    body = `{"source":"blog","address":"/guide","cited_on":"2020-01-02"}`
    (id, twin, lapsed) =
      (wes.post("/links", body).int_at("id"), cite("/guide", 0), cite("/guide", 0))
    for link in [id, twin, lapsed] { expect scene.choose(eve, link, "a").status() == 204 }

    expect wes.delete("/links/{id}").status() == 403
    expect wes.get("/links/{id}").text_at("resolution.outcome") == "found"
      and successors(id) == "/a"
    expect eve.delete("/links/{id}/choice").status() == 204
    expect wes.delete("/links/{id}").status() == 204
    expect eve.delete("/links/{twin}").status() == 204

    expect scene.withdraw(eve, split_id).status() == 200 and successors(lapsed) == "/guide"
    expect wes.delete("/links/{lapsed}").status() == 403 and listed("/links") == [lapsed]
    expect admin().delete("/links/{lapsed}").status() == 204 and listed("/links") == []
  })
}

fn with_split_guide(run: fn()) {
  with_server(() => {
    _ = split_guide()
    run()
  })
}

// An editor, a writer and a reader, with a link and a place that the editor has chosen for.
fn set_up_team(name: Str) -> Customer {
  (eve, wes, rae) = (join(name, "editor"), join(name, "writer"), join(name, "reader"))
  body = json.object().put("source", name).put("address", "/guide").put("cited_on", "2020-01-02")
  expect scene.choose(eve, wes.post("/links", body.finish()).int_at("id"), "a").status() == 204
  expect scene.choose_for(eve, "/guide", "a").status() == 204
  expect scene.clear_choice_for(eve, "/guide").status() == 204
  expect scene.choose_for(eve, "/guide", "b").status() == 204

  // The access test copies these, since it can't make up steps that fit the history.
  page = PageKey.of(name) else panic("a customer's name is a valid key")
  happen([publish(0, page, "/{name}")], by: wes)
  plan = [rename(first_day + 7, page, "/{name}/new"), split(first_day + 7, page, [page, "b"])]
  expect scene.approve(eve, scene.propose(wes, plan).int_at("id")).status() == 200

  Customer {
    people: [eve, wes, rae],
    never_changes: [
      ([wes, rae], "select * from link where chosen_page is not null"),
      ([wes, rae], "select * from place_choice"),
    ],
    refused: [(wes, "PUT DELETE /redirects/choice"), (rae, "PUT DELETE /redirects/choice")],
  }
}

test "no route lets a writer or a reader make, change or erase a choice" {
  set_time_limit(5m)
  access_test.run(with_split_guide, set_up_team, [:shared("/*")], read_rows: test_db.rows)
}

test "a writer's delete that races an editor's choice never erases it" {
  with_server(() => {
    _ = split_guide()
    (wes, id, chooser) = (join("wes", "writer"), cite("/guide", 0), each(0, 1))
    statuses = simulate(only: [], () => tasks.map_index(2, i => {
      if i == chooser {
        scene.choose(admin(), id, "a").status()
      } else {
        wes.delete("/links/{id}").status()
      }
    }))

    outcome = (statuses[chooser], statuses[1 - chooser], admin().get("/links/{id}").status())
    expect outcome == (204, 403, 200) or outcome == (404, 204, 404)
  })
}

test "a chosen page is followed onward" {
  with_server(() => {
    _ = split_guide()
    id = cite(each("/guide", "/guide#faq"), 0)
    expect scene.choose(admin(), id, "a").status() == 204

    scene.pass_days(1)
    day = first_day + 1
    happen([split(day, "a", ["c", "d"]), publish(day, "c", "/c"), publish(day, "d", "/d")])
    expect successors(id) == "/c /d"
  })
}

test "a chosen page that ends is followed, even on the day of the choice" {
  with_server(() => {
    _ = split_guide()
    happen([publish(0, "c", "/c"), publish(0, "d", "/d")])
    ids = [cite("/guide", 0), cite("/guide#faq", 0)]
    for id in ids { expect scene.choose(admin(), id, "a").status() == 204 }

    days_later = each(0, 1)
    scene.pass_days(days_later)
    day = first_day + days_later
    for (ending, homes) in [
      (retire(day, "a"), ""),
      (merge(day, "a", "c"), "/c"),
      (split(day, "a", ["c", "d"]), "/c /d"),
    ] {
      change = recorded([copy ending])
      for id in ids { expect successors(id) == homes }

      expect scene.withdraw(admin(), change).status() == 200
      for id in ids { expect successors(id) == "/a" }
    }
  })
}

test "a chosen page's ending is followed, even if it's only recorded after the choice" {
  with_server(() => {
    _ = split_guide()
    happen([publish(0, "c", "/c"), publish(0, "d", "/d")])
    ids = [cite("/guide", 0), cite("/guide#faq", 0)]
    for id in ids { expect scene.choose(admin(), id, "a").status() == 204 }

    day = each(11, first_day - 1)
    for (ending, homes) in [
      (retire(day, "a"), ""),
      (merge(day, "a", "c"), "/c"),
      (split(day, "a", ["c", "d"]), "/c /d"),
    ] {
      change = recorded([copy ending])
      for id in ids { expect successors(id) == homes }

      expect scene.withdraw(admin(), change).status() == 200
    }
  })
}

test "a page that carries on after a split on the day of the choice is still the one chosen" {
  with_server(() => {
    _ = split_guide()
    (id, is_chosen_first) = (cite("/guide", 0), each(true, false))
    if is_chosen_first { expect scene.choose(admin(), id, "a").status() == 204 }

    steps = [split(first_day, "a", ["a", "c"]), publish(first_day, "c", "/c")]
    happen(steps)
    if not is_chosen_first { expect scene.choose(admin(), id, "a").status() == 204 }

    expect successors(id) == "/a"
    expect scene.choose(admin(), id, "c").status() == 204 and successors(id) == "/c"
  })
}

test "a choice that races its page's merge is either refused or followed" {
  with_server(() => {
    _ = split_guide()
    (id, chooser) = (cite("/guide", 0), each(0, 1))
    steps = [publish(first_day, "c", "/c"), merge(first_day, "a", "c")]
    statuses = tasks.map_index(2, i => {
      if i == chooser {
        scene.choose(admin(), id, "a").status()
      } else {
        record(admin(), steps).status()
      }
    })

    expect statuses[1 - chooser] == 201
    expect [(204, "/c"), (409, "/b /c")].any(
      ((status, homes)) => statuses[chooser] == status and successors(id) == homes
    )
    expect scene.choose(admin(), id, "a").text_at("code") == "not_a_successor"
  })
}

test "a choice gives way to a correction of the history" {
  with_server(() => {
    split_id = split_guide()
    (whole, section) = (cite("/guide", 0), cite("/guide#faq", 0))
    for id in [whole, section] { expect scene.choose(admin(), id, "a").status() == 204 }

    happen([move_section(10, "faq", "b", "faq")])
    expect successors(section) == "/b" and successors(whole) == "/a"
    expect scene.withdraw(admin(), split_id).status() == 200 and successors(whole) == "/guide"
  })
}

test "a link still shows a choice that a writer's correction has made lapse" {
  with_server(() => {
    (wes, day) = (join("wes", "writer"), sample.day_of("2021-01-01"))
    happen([publish(0, "d", "/d"), publish(0, "e", "/e"), publish(0, "f", "/f")])
    mistake = recorded([split(day, "d", ["e", "f"])], by: wes)
    id = cite("/d", sample.day_of("2020-06-01"))
    expect scene.choose(admin(), id, "f").status() == 204

    expect record(wes, [merge(day, "d", "e")], replaces: [mistake]).status() == 201
    link = admin().get("/links/{id}")
    expect scene.summary(link.json_at("resolution")) == "broken found /e"
    expect link.text_at("choice.page") == "f"
  })
}
