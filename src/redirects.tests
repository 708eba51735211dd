import keys
import tasks
import server/scenarios { anonymous }
import server/test_db
import ./names { PageKey }
import ./sample { add_section, merge, move_section, publish, rename, retire, split }
import ./scene {
  admin, choose_for, clear_choice_for, happen, join, map_lines, record, recorded, with_server,
}

with scenarios, Keys, keys.KeyChecks = scene.test_keys()

fn new_year(year: Int) -> Int { sample.day_of("{year}-01-01") }

fn file(query: Str = "") -> Text { admin().get("/redirects/file?{query}").body }

// Pages a to k, at /a to /k, with four sections among them.
fn with_site(run: fn()) {
  with_server(() => {
    pages: List<PageKey> = ["a", "b", "c", "d", "e", "f", "g", "h", "i", "j", "k"]
    happen(pages.map(page => publish(0, page, "/{page}")))
    happen([
      add_section(0, "auth", "a", "auth"),
      add_section(0, "faq", "a", "faq"),
      add_section(0, "old", "d", "old"),
      add_section(0, "tls", "e", "tls"),
    ])

    run()
  })
}

fn move_a_and_retire_d() {
  happen([
    rename(new_year(2021), "a", "/a2"),
    rename(new_year(2022), "a", "/a3"),
    move_section(new_year(2023), "auth", "b", "login"),
    retire(new_year(2022), "d"),
  ])
}

test "the map sends each old place straight to its present home" {
  with_site(() => {
    rae = join("rae", "reader")
    expect anonymous().get("/redirects").status() == 401
    expect rae.get("/redirects").body == `{"items":[]}`

    move_a_and_retire_d()
    expect map_lines() == [
      "/a redirect /a3",
      "/a#auth redirect /b#login",
      "/a2 redirect /a3",
      "/a2#auth redirect /b#login",
      "/a3#auth redirect /b#login",
      "/d gone",
    ]

    expect rae.get("/redirects").json_at("items.0")
      == `{"address":"/a","anchor":null,"action":"redirect","targets":[{"page":"a","address":"/a3","anchor":null}],"choice":null}`
  })
}

test "an unrecorded anchor is nowhere in the map or the file" {
  scene.with_few_sections(() => {
    happen([move_section(new_year(2022), "auth", "b", "login")])
    cited = sample.day_of("2020-06-01")
    expect scene.choose(admin(), scene.cite("/e#install", cited), "g").status() == 204
    _ = scene.cite("/b#install", cited)
    expect scene.propose(admin(), [rename(new_year(2040), "b", "/b2")]).status() == 201

    expect map_lines() == [
      "/a redirect /a2",
      "/a#auth redirect /b#login",
      "/a2#auth redirect /b#login",
      "/c redirect /d2",
      "/d redirect /d2",
      "/e choose /f /g",
      "/h gone",
    ]

    expect file() == "/a /a2 301\n/c /d2 301\n/d /d2 301\n"
  })
}

test "the file has a line for each redirect of a whole address" {
  with_site(() => {
    expect anonymous().get("/redirects/file").status() == 401
    empty = join("rae", "reader").get("/redirects/file")
    expect empty.status() == 200 and empty.body == ""
    expect empty.header("content-type") == "text/plain; charset=utf-8"

    move_a_and_retire_d()
    expect file() == "/a /a3 301\n/a2 /a3 301\n"
  })
}

test "the file leaves * and : as they are, and drops trailing slashes" {
  with_site(() => {
    day = new_year(2021)
    happen([publish(0, "x", "/old/"), publish(0, "y", "/docs/*"), publish(0, "z", "/u/:id")])
    happen([rename(day, "x", "/guide/"), rename(day, "y", "/all"), rename(day, "z", "/user")])
    expect file() == "/docs/* /all 301\n/old /guide 301\n/u/:id /user 301\n"
  })
}

test "a retired page's address is gone, even if all of its sections live on" {
  with_server(() => {
    happen([publish(0, "a", "/a"), publish(0, "b", "/b"), add_section(0, "s", "a", "s")])
    happen([move_section(new_year(2021), "s", "b", "s"), retire(new_year(2022), "a")])
    expect map_lines("address=/a") == ["/a gone", "/a#s redirect /b#s"]
    expect choose_for(admin(), "/a", "b").text_at("code") == "nothing_to_choose"
  })
}

test "the map can be read a few addresses at a time, or for one address" {
  with_site(() => {
    move_a_and_retire_d()
    for limit in [1, 2, 500] { expect map_lines("limit={limit}") == map_lines() }
    expect admin().get("/redirects?limit=1").int_at("items.size") == 2
    expect map_lines("address=/a2/") == ["/a2 redirect /a3", "/a2#auth redirect /b#login"]
    expect admin().get("/redirects?address=/b&limit=1").body == `{"items":[]}`
    for query in ["address=nonsense", "limit=0", "limit=501", "after=nonsense"] {
      expect admin().get("/redirects?{query}").status() == 400
    }
  })
}

test "addresses come in byte order, and `next` needs no escaping" {
  with_server(() => {
    paths = ["/", "/Z", "/a%2Fb", "/a&b", "/a-b", "/a/b", "/c++", "/c++/x"]
    happen([publish(0, "a", "/c")])
    for at, path in paths { happen([rename(20 - at, "a", path)]) }
    happen([rename(30, "a", "/c")])
    expect map_lines("limit=1") == paths.map(path => "{path} redirect /c")
  })
}

test "anchors come in the byte order of the spelling that's shown" {
  with_server(() => {
    happen([publish(0, "a", "/a"), add_section(0, "s", "a", "z")])
    anchors = ["%20", "%C3%A9", "-", "/", "0", "?", "A"]
    for at, anchor in anchors { happen([move_section(20 - at, "s", "a", anchor)]) }
    happen([move_section(30, "s", "a", "z")])
    expect map_lines() == anchors.map(anchor => "/a#{anchor} redirect /a#z")
  })
}

test "a reused address is redirected only while all of its pages lead to one" {
  with_site(() => {
    happen([rename(new_year(2021), "c", "/c2"), publish(new_year(2022), "n", "/c")])
    expect map_lines() == ["/c in_use /c2"] and file() == ""

    happen([rename(new_year(2023), "n", "/n")])
    expect map_lines() == ["/c conflict /c2 /n"] and file() == ""
    expect choose_for(admin(), "/c", each("c", "n")).status() == 409

    merged = recorded([merge(new_year(2024), "n", "c")])
    expect map_lines() == ["/c redirect /c2", "/n redirect /c2"]
    expect scene.withdraw(admin(), merged).status() == 200
    expect map_lines() == ["/c conflict /c2 /n"]
  })
}

test "a section that a merge carried has a place on its new page" {
  with_site(() => {
    happen([merge(10, "e", "f"), move_section(20, "tls", "g", "https")])
    expect map_lines("address=/f") == ["/f#tls redirect /g#https"]
  })
}

test "there's a choice only among the successors that all of a place's links share" {
  with_site(() => {
    happen([
      split(new_year(2021), "i", ["j", "k"]),
      rename(new_year(2022), "j", "/i"),
      rename(new_year(2023), "j", "/j"),
    ])

    expect map_lines() == ["/i choose /j"] and file() == ""
    expect choose_for(admin(), "/i", "k").status() == 409
    expect choose_for(admin(), "/i", "j").status() == 204 and map_lines() == ["/i redirect /j"]
  })
}

test "a map is for today or a later day" {
  with_site(() => {
    for path in ["/redirects", "/redirects/file"] {
      for on in ["2020-01-01", "2027-02-28", "soon"] {
        expect admin().get("{path}?on={on}").status() == 400
      }

      expect admin().get("{path}?on=2027-03-01").status() == 200
    }
  })
}

test "a map counts the approved plans that are due by its day, and no others" {
  with_site(() => {
    plan = scene.plan([rename(new_year(2040), "k", "/z")])
    expect map_lines("on=2040-01-01") == [] and file("on=2040-01-01") == ""

    expect scene.approve(admin(), plan).status() == 200
    for query in ["", "on=2039-12-31"] {
      expect admin().get("/redirects?limit=11&{query}").body == `{"items":[]}` and file(query) == ""
    }

    for query in ["on=2040-01-01", "on=9999-12-31"] {
      expect map_lines(query) == ["/k redirect /z"] and file(query) == "/k /z 301\n"
    }
  })
}

fn split_e() -> Int { recorded([split(new_year(2022), "e", ["f", "g"])]) }

const undecided: List<Text> = ["/e choose /f /g", "/e#tls choose /f#tls /g#tls"]

test "an editor's choice binds that place's item alone" {
  with_site(() => {
    _ = split_e()
    (wes, eve) = (join("wes", "writer"), join("eve", "editor"))
    link = scene.cite("/e", new_year(2021))
    expect map_lines() == undecided
    expect scene.choose(eve, link, "g").status() == 204 and map_lines() == undecided

    expect choose_for(wes, "/e", "f").status() == 403
    expect choose_for(eve, "/e", "h").status() == 409
    expect choose_for(eve, "/e", "f").status() == 204
    expect map_lines() == ["/e redirect /f", "/e#tls choose /f#tls /g#tls"]
      and file() == "/e /f 301\n"
    expect wes.get("/redirects").json_at("items.0.choice") == `{"page":"f","on":"2027-03-01"}`

    recorded = wes.get("/links/{link}")
    expect recorded.text_at("resolution.outcome") == "found"
    expect recorded.text_at("resolution.successors.0.page") == "g"
    expect scene.resolved("/e", new_year(2021), by: wes).text_at("outcome") == "ambiguous"
  })
}

test "a place's chosen page is followed into a plan, until an editor deletes the choice" {
  with_site(() => {
    _ = split_e()
    (wes, eve) = (join("wes", "writer"), join("eve", "editor"))
    expect choose_for(eve, "/e", "f").status() == 204

    before = scene.map_items()
    plan = scene.propose(wes, [merge(new_year(2040), "f", "h")]).int_at("id")
    expect scene.map_items("on=2040-01-01") == before
    expect scene.approve(eve, plan).status() == 200
    expect scene.map_items() == before and scene.map_items("on=2039-12-31") == before
    expect map_lines("on=2040-01-01")
      == ["/e redirect /h", "/e#tls choose /g#tls /h#tls", "/f redirect /h"]
    expect file("on=2040-01-01") == "/e /h 301\n/f /h 301\n"

    expect clear_choice_for(wes, "/e").status() == 403 and scene.map_items() == before
    for _ in 0..2 {
      expect clear_choice_for(eve, "/e").status() == 204 and map_lines() == undecided
    }
  })
}

test "an address's choice and its anchor's are replaced and deleted apart" {
  with_site(() => {
    _ = split_e()
    for place in ["/e", "/e#tls"] { expect choose_for(admin(), place, "f").status() == 204 }
    expect map_lines() == ["/e redirect /f"]

    expect choose_for(admin(), "/e", "g").status() == 204
    expect choose_for(admin(), "/e", "h").text_at("code") == "not_a_target"
    expect map_lines() == ["/e redirect /g", "/e#tls redirect /f#tls"]

    expect admin().delete("/redirects/choice?address=/e/&anchor=").status() == 204
    expect map_lines() == ["/e choose /f /g", "/e#tls redirect /f#tls"]
    expect clear_choice_for(admin(), "/e#tls").status() == 204 and map_lines() == undecided
    for place in ["/f", "/never", "/e#never"] {
      expect choose_for(admin(), place, "f").text_at("code") == "nothing_to_choose"
    }
  })
}

test "a misspelled name erases no choice, and gets no answer to another question" {
  with_site(() => {
    _ = split_e()
    eve = join("eve", "editor")
    expect choose_for(eve, "/e", "f").status() == 204
    expect choose_for(eve, "/e#tls", "g").status() == 204

    refused = eve.delete("/redirects/choice?address=/e&ancor=tls")
    expect refused.status() == 400 and refused.text_at("error").contains("ancor")
    expect map_lines() == ["/e redirect /f", "/e#tls redirect /g#tls"] and file() == "/e /f 301\n"
    for path in [
      "/redirects/file?date=2040-01-01",
      "/resolve?address=/e&ancor=tls&cited_on=2020-06-01",
      "/links/1?x=1",
    ] {
      expect eve.get(path).status() == 400
    }

    expect eve.delete("/redirects/choice?address=/e&{each("anchor", "%61nchor")}=tls").status()
      == 204
    expect map_lines() == ["/e redirect /f", "/e#tls choose /f#tls /g#tls"]
  })
}

test "an item still shows a choice that a correction has made lapse" {
  with_site(() => {
    id = split_e()
    expect choose_for(admin(), "/e", "f").status() == 204
    expect record(admin(), [split(new_year(2022), "e", ["g", "h"])], replaces: [id]).status() == 201
    expect map_lines()[0] == "/e choose /g /h" and scene.map_items()[0].choice?.page == "f"
    expect file() == ""
  })
}

test "editors who choose for a place at once leave one choice" {
  with_site(() => {
    _ = split_e()
    pages: List<Text> = ["f", "g"]
    statuses =
      simulate(only: [], () => tasks.map(pages, page => choose_for(admin(), "/e", page).status()))
    expect statuses == [204, 204] and test_db.rows("select * from place_choice").size == 1
    expect pages.any(page => file() == "/e /{page} 301\n")
  })
}

test "a place's choice that races its page's merge is either refused or followed" {
  with_site(() => {
    _ = split_e()
    chooser = each(0, 1)
    statuses = simulate(only: [], () => tasks.map_index(2, i => {
      if i == chooser {
        choose_for(admin(), "/e", "f").status()
      } else {
        record(admin(), [merge(scene.first_day, "f", "h")]).status()
      }
    }))

    outcome = (statuses[chooser], statuses[1 - chooser], map_lines()[0])
    expect outcome == (204, 201, "/e redirect /h") or outcome == (409, 201, "/e choose /g /h")
  })
}
