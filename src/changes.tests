import error
import keys
import tasks
import server/db
import server/scenarios { anonymous }
import server/test_db
import ./sample { add_section, merge, move_section, publish, rename, retire }
import ./scene { admin, first_day, happen, join, pass_days, record, recorded, with_server }
import ./names

with scenarios, Keys, keys.KeyChecks = scene.test_keys()

test "only writers record, and only up to today" {
  with_server(() => {
    (rae, wes, today) = (join("rae", "reader"), join("wes", "writer"), first_day)
    expect record(anonymous(), [publish(today, "a", "/x")]).status() == 401
    expect record(rae, [publish(today, "a", "/x")]).status() == 403
    expect record(wes, [publish(today + 1, "a", "/x")]).text_at("code") == "in_the_future"
    expect record(wes, []).status() == 400
    expect record(wes, [publish(today, "a", "/x")]).status() == 201
  })
}

test "an earlier holder of an address can be recorded later, if it left in time" {
  with_server(() => {
    happen([publish(10, "new", "/x")])

    refused = record(admin(), [publish(0, "first", "/x"), rename(11, "first", "/y")])
    expect refused.status() == 409 and refused.text_at("code") == "address_taken"
    expect refused.text_at("error") == "on 2020-01-11, /x would belong to both first and new"
    expect test_db.rows("select id from change").size == 1

    expect record(admin(), [publish(0, "first", "/x"), rename(10, "first", "/y")]).status() == 201
  })
}

test "a page can't end before another is merged into it" {
  with_server(() => {
    steps = [publish(0, "a", "/x"), publish(0, "b", "/y"), merge(10, "a", "b")]
    happen(steps)
    expect record(admin(), [retire(5, "b")]).text_at("code") == "no_such_page"
    expect record(admin(), [retire(11, "b")]).status() == 201
  })
}

test "a section that's recorded late can't collide with one on a distant relative" {
  with_server(() => {
    pages: List<Step> = [publish(0, "a", "/a"), publish(0, "b", "/b"), publish(0, "c", "/c")]
    merges = [merge(10, "a", "c"), merge(20, "b", "c")]
    happen(pages + merges + [add_section(0, "one", "a", "intro")])

    late = add_section(0, "two", "b", "intro")
    expect record(admin(), [copy late]).text_at("code") == "anchor_taken"
    expect record(admin(), [late, move_section(20, "two", "c", "more")]).status() == 201
  })
}

test "when writers claim an address at once, only one gets it" {
  with_server(() => {
    (wes, pages) = (join("wes", "writer"), ["a", "b", "c"])
    statuses =
      tasks.map_index(3, i => record(wes, [publish(i, names.PageKey(pages[i]), "/x")]).status())
    expect statuses.sorted() == [201, 409, 409]
    expect test_db.rows("select page from page_address").size == 1
  })
}

test "the database itself refuses a second page at an address" {
  with_server(() => {
    happen([publish(0, "a", "/x"), retire(10, "a")])
    with db.Pool = db.new_pool(), db.Db = test_db.of_scene() {
      expect db.execute(
        "insert into page_address values ('b', '/x', '2020-01-10', null)"
      ) fails error.Error { status: 409, .. }
      expect db.execute("insert into page_address values ('b', '/x', '2020-01-11', null)") == 1
    }
  })
}

test "a retry isn't refused for the record that it made itself" {
  with_server(() => {
    wes = join("wes", "writer").with_header("idempotency-key", "k")
    _ = simulate(only: [:lost_reply], () => record(wes, [publish(0, "a", "/x")]))
    happen([publish(0, "a", "/x")], by: wes)
    expect test_db.rows("select id from change").size == 1
  })
}

// Where a link to /x that was cited on day 0 leads today.
fn home_of_x() -> Text { scene.resolved("/x", 0).text_at("successors.0.address") }

test "a restructuring takes effect on its day, and only if an editor approved it" {
  with_server(() => {
    (wes, eve) = (join("wes", "writer"), join("eve", "editor"))
    happen([publish(0, "a", "/x")], by: wes)
    ignored = scene.propose(wes, [rename(first_day + 1, "a", "/ignored")]).int_at("id")
    id = scene.propose(wes, [rename(first_day + 2, "a", "/y")]).int_at("id")
    expect scene.approve(wes, id).status() == 403
    expect scene.approve(eve, id).text_at("status") == "approved"
    expect scene.approve(eve, id).text_at("code") == "not_proposed"
    expect admin().get("/changes?status=proposed").int_at("items.0.id") == ignored

    shown = wes.get("/changes/{id}")
    expect shown.int_at("author_id") == 2 and shown.int_at("approved_by") == 3
    expect shown.json_at("steps")
      == `[{"type":"rename","on":"2027-03-03","page":"a","address":"/y"}]`

    expect home_of_x() == "/x"
    pass_days(1)
    expect home_of_x() == "/x"
    expect scene.approve(eve, ignored).text_at("code") == "not_ahead"
    pass_days(1)
    expect home_of_x() == "/y"
  })
}

test "the database itself keeps a change in force just while it's recorded or approved" {
  with_server(() => {
    expect recorded([publish(0, "a", "/x")]) == 1
    expect scene.plan([retire(first_day + 1, "a")]) == 2
    with db.Pool = db.new_pool(), db.Db = test_db.of_scene() {
      expect db.execute(
        "insert into step (change_id, page, body) select id, 'a', steps -> 0 from change where id = 2"
      ) fails error.Error { status: 500, .. }
      expect db.execute("update change set status = 'withdrawn' where id = 1") fails error.Error {
        status: 500,
        ..,
      }

      expect db.execute("delete from step") fails error.Error { status: 500, .. }
      expect db.execute(
        "update change set status = 'approved', scheduled_on = '2040-01-01' where id = 1"
      ) fails error.Error { status: 400, .. }
      expect db.execute("update change set status = 'withdrawn' where id = 2") == 1
    }
  })
}

test "a plan's day begins at midnight in UTC, on a server that stays up" {
  with_server(() => {
    happen([publish(0, "a", "/x")])
    in_time = scene.plan([rename(first_day + 1, "a", "/y")])
    too_late = scene.plan([publish(first_day + 1, "b", "/z")])

    scenarios.move_clock(sample.date(first_day + 1).start_of_day() - Clock.now() - 10s)
    expect scene.approve(admin(), in_time).status() == 200 and home_of_x() == "/x"

    scenarios.wait(11s)
    expect home_of_x() == "/y"
    expect scene.approve(admin(), too_late).text_at("code") == "not_ahead"
  })
}

test "only an editor can undo a plan whose day has come" {
  with_server(() => {
    (wes, eve, day) = (join("wes", "writer"), join("eve", "editor"), first_day + 1)
    happen([publish(0, "a", "/x")], by: wes)
    plan = scene.propose(wes, [rename(day, "a", "/y")]).int_at("id")
    expect scene.approve(eve, plan).status() == 200

    pass_days(each(1, 2))
    expect scene.withdraw(wes, plan).status() == 403
    expect record(wes, [rename(day, "a", "/z")], replaces: [plan]).status() == 403
    expect home_of_x() == "/y"
    expect scene.withdraw(eve, plan).status() == 200 and home_of_x() == "/x"
  })
}

test "a proposal has to be for a later day, and to fit the history" {
  with_server(() => {
    step = publish(first_day + 1, "a", "/x")
    expect scene.propose(join("rae", "reader"), [step]).status() == 403
    expect scene.propose(admin(), [publish(first_day, "a", "/x")]).text_at("code") == "not_ahead"
    expect scene.propose(admin(), [retire(first_day + 1, "a")]).text_at("code") == "no_such_page"
    expect scene.approve(admin(), 1).status() == 404
  })
}

test "of two plans for one address only one is approved, and then the address is reserved" {
  with_server(() => {
    ids = [publish(first_day + 5, "a", "/x"), publish(first_day + 9, "b", "/x")].map(
      step => scene.plan([copy step])
    )

    expect tasks.map_index(2, i => scene.approve(admin(), ids[i]).status()).sorted() == [200, 409]
    expect record(admin(), [publish(0, "c", "/x")]).text_at("code") == "address_taken"
  })
}

test "a writer withdraws only their own changes, and none that an editor has approved" {
  with_server(() => {
    (wes, wyn, eve) = (join("wes", "writer"), join("wyn", "writer"), join("eve", "editor"))
    happen([publish(0, "a", "/x")], by: wes)
    mistake = recorded([rename(5, "a", "/typo")], by: wes)
    expect scene.withdraw(wyn, mistake).status() == 403
    expect record(wyn, [rename(5, "a", "/y")], replaces: [mistake]).status() == 403
    expect scene.withdraw(wes, mistake).status() == 200 and home_of_x() == "/x"
    expect scene.withdraw(wes, mistake).text_at("code") == "withdrawn"

    dropped = scene.propose(wes, [retire(first_day + 1, "a")]).int_at("id")
    expect scene.withdraw(wes, dropped).status() == 200
    expect scene.approve(eve, dropped).text_at("code") == "not_proposed"

    plan = scene.propose(wes, [rename(first_day + 1, "a", "/y")]).int_at("id")
    expect scene.approve(eve, plan).status() == 200
    expect scene.withdraw(wes, plan).status() == 403 and scene.withdraw(eve, plan).status() == 200
    expect wes.get("/changes/{plan}").int_at("withdrawn_by") == 4
    pass_days(1)
    expect home_of_x() == "/x"
  })
}

test "a change that another relies on can be replaced, but not just withdrawn" {
  with_server(() => {
    happen([publish(0, "a", "/x")])
    mistake = recorded([rename(5, "a", "/typo")])
    happen([publish(9, "b", "/x")])
    expect scene.withdraw(admin(), mistake).text_at("code") == "address_taken"
    expect admin().get("/changes/{mistake}").text_at("status") == "recorded"

    twice = record(admin(), [rename(5, "a", "/y")], replaces: [mistake, mistake])
    expect twice.text_at("code") == "withdrawn"

    expect record(admin(), [rename(5, "a", "/y")], replaces: [mistake]).status() == 201
    expect admin().get("/changes/{mistake}").text_at("status") == "withdrawn"
    expect home_of_x() == "/y"
  })
}

test "a plan that's approved and withdrawn at once doesn't stay in force" {
  with_server(() => {
    id = scene.plan([publish(first_day + 1, "a", "/x")])
    verbs = each(["approve", "withdraw"], ["withdraw", "approve"])
    _ = tasks.map_index(2, i => admin().post("/changes/{id}/{verbs[i]}", "").status())
    expect admin().get("/changes/{id}").text_at("status") == "withdrawn"
    expect test_db.rows("select body from step").is_empty()
  })
}

test "an editor can find the proposals for a page, and the merges into it" {
  with_server(() => {
    first = recorded([publish(0, "a", "/a"), publish(0, "b", "/b")])
    added = recorded([add_section(0, "tls", "b", "tls")])
    merged = recorded([merge(5, "a", "b")])
    proposal = scene.plan([retire(first_day + 1, "b")])

    expect scene.listed("/changes?status=proposed&page=b") == [proposal]
    expect scene.listed("/changes?page=b") == [first, added, merged, proposal]
    expect scene.listed("/changes?page=b&section=tls") == [added]
  })
}
