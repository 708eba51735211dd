import keys
import server/scenarios { anonymous }
import ./names { PageKey }
import ./sample { add_section, merge, move_section, publish, rename, retire, split }
import ./scene { admin, join, record, with_server }
import ./steps { Step }

with scenarios, Keys, keys.KeyChecks = scene.test_keys()

fn new_year(year: Int) -> Int { sample.day_of("{year}-01-01") }

fn happen(steps: [Step]) { expect record(admin(), steps).status() == 201 }

fn lines(query: Str = "") -> List<Text> { scene.map_items(query).map(item => item.line()) }

fn file(query: Str = "") -> Text { admin().get("/redirects/file?{query}").body }

// Pages a to k, at /a to /k, with four sections among them.
fn with_site(run: fn()) {
  with_server(() => {
    pages: List<PageKey> = ["a", "b", "c", "d", "e", "f", "g", "h", "i", "j", "k"]
    happen(pages.map(page => publish(0, page, "/{page}")))
    happen([
      add_section(0, "auth", "a", "auth"),
      add_section(0, "faq", "a", "faq"),
      add_section(0, "old", "d", "old"),
      add_section(0, "tls", "e", "tls"),
    ])

    run()
  })
}

fn move_a_and_retire_d() {
  happen([
    rename(new_year(2021), "a", "/a2"),
    rename(new_year(2022), "a", "/a3"),
    move_section(new_year(2023), "auth", "b", "login"),
    retire(new_year(2022), "d"),
  ])
}

test "the map sends each old place straight to its present home" {
  with_site(() => {
    rae = join("rae", "reader")
    expect anonymous().get("/redirects").status() == 401
    expect rae.get("/redirects").body == `{"items":[]}`

    move_a_and_retire_d()
    expect lines() == [
      "/a redirect /a3",
      "/a#auth redirect /b#login",
      "/a2 redirect /a3",
      "/a2#auth redirect /b#login",
      "/a3#auth redirect /b#login",
      "/d gone",
    ]

    expect rae.get("/redirects").json_at("items.0")
      == `{"address":"/a","anchor":null,"action":"redirect","targets":[{"page":"a","address":"/a3","anchor":null}],"choice":null}`
  })
}

test "the file has a line for each redirect of a whole address" {
  with_site(() => {
    expect anonymous().get("/redirects/file").status() == 401
    empty = join("rae", "reader").get("/redirects/file")
    expect empty.status() == 200 and empty.body == ""
    expect empty.header("content-type") == "text/plain; charset=utf-8"

    move_a_and_retire_d()
    expect file() == "/a /a3 301\n/a2 /a3 301\n"
  })
}

test "the map can be read a few addresses at a time, or for one address" {
  with_site(() => {
    move_a_and_retire_d()
    for limit in [1, 2, 500] { expect lines("limit={limit}") == lines() }
    expect admin().get("/redirects?limit=1").int_at("items.size") == 2
    expect lines("address=/a2/") == ["/a2 redirect /a3", "/a2#auth redirect /b#login"]
    expect admin().get("/redirects?address=/b&limit=1").body == `{"items":[]}`
    for query in ["address=nonsense", "limit=0", "limit=501", "after=nonsense"] {
      expect admin().get("/redirects?{query}").status() == 400
    }
  })
}

test "addresses come in byte order, and `next` needs no escaping" {
  with_server(() => {
    paths = ["/", "/Z", "/a%2Fb", "/a&b", "/a-b", "/a/b", "/c++", "/c++/x"]
    happen([publish(0, "a", "/c")])
    for at, path in paths { happen([rename(20 - at, "a", path)]) }
    happen([rename(30, "a", "/c")])
    expect lines("limit=1") == paths.map(path => "{path} redirect /c")
  })
}

test "a reused address is redirected only while all of its pages lead to one" {
  with_site(() => {
    happen([rename(new_year(2021), "c", "/c2"), publish(new_year(2022), "n", "/c")])
    expect lines() == ["/c in_use /c2"] and file() == ""

    happen([rename(new_year(2023), "n", "/n")])
    expect lines() == ["/c conflict /c2 /n"] and file() == ""

    merged = record(admin(), [merge(new_year(2024), "n", "c")]).int_at("id")
    expect lines() == ["/c redirect /c2", "/n redirect /c2"]
    expect scene.withdraw(admin(), merged).status() == 200
    expect lines() == ["/c conflict /c2 /n"]
  })
}

test "a section that a merge carried has a place on its new page" {
  with_site(() => {
    happen([merge(10, "e", "f"), move_section(20, "tls", "g", "https")])
    expect lines("address=/f") == ["/f#tls redirect /g#https"]
  })
}

test "there's a choice only among the successors that all of a place's links share" {
  with_site(() => {
    happen([
      split(new_year(2021), "i", ["j", "k"]),
      rename(new_year(2022), "j", "/i"),
      rename(new_year(2023), "j", "/j"),
    ])

    expect lines() == ["/i choose /j"] and file() == ""
  })
}

test "a map is for today or a later day" {
  with_site(() => {
    for path in ["/redirects", "/redirects/file"] {
      for on in ["2020-01-01", "2027-02-28", "soon"] {
        expect admin().get("{path}?on={on}").status() == 400
      }

      expect admin().get("{path}?on=2027-03-01").status() == 200
    }
  })
}

test "a map counts the approved plans that are due by its day, and no others" {
  with_site(() => {
    plan = scene.propose(admin(), [rename(new_year(2040), "k", "/z")]).int_at("id")
    expect lines("on=2040-01-01") == [] and file("on=2040-01-01") == ""

    expect scene.approve(admin(), plan).status() == 200
    for query in ["", "on=2039-12-31"] {
      expect admin().get("/redirects?limit=11&{query}").body == `{"items":[]}` and file(query) == ""
    }

    for query in ["on=2040-01-01", "on=9999-12-31"] {
      expect lines(query) == ["/k redirect /z"] and file(query) == "/k /z 301\n"
    }
  })
}
