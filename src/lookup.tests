import keys
import server/scenarios { anonymous, kill, start }
import ./sample { add_section, day_of, merge, move_section, publish, rename, split }
import ./scene { admin, happen, join, recorded, resolved, summary, with_server }
import ./steps { Step }

with scenarios, Keys, keys.KeyChecks = scene.test_keys()

test "an old link is followed through a rename, a merge and a split, after a restart too" {
  with_server(() => {
    for steps in [
      [publish(0, "rest", "/api"), publish(0, "web", "/web")],
      [rename(10, "rest", "/legacy"), publish(10, "graphql", "/api")],
      [merge(20, "rest", "web"), rename(20, "web", "/http")],
      [split(30, "web", ["web", "sockets"]), publish(30, "sockets", "/ws")],
    ] {
      happen(steps)
    }

    kill()
    start([])
    rae = join("rae", "reader")
    early = resolved("/api/", 9, by: rae)
    expect early.text_at("outcome") == "ambiguous" and early.text_at("meant.page") == "rest"
    expect early.int_at("successors.size") == 2
    expect early.text_at("successors.0.address") == "/ws"
    expect early.text_at("successors.1.address") == "/http"
    expect early.text_at("condition") == "changed" and early.text_at("shown.page") == "graphql"

    late = resolved("/api", 10, by: rae)
    expect late.text_at("outcome") == "found"
    expect late.json_at("meant") == `{"page":"graphql","section":null}`
    expect late.json_at("successors") == `[{"page":"graphql","address":"/api","anchor":null}]`
  })
}

test "a section that a merge carried is followed from its new page" {
  with_server(() => {
    for steps in [
      [publish(0, "a", "/a"), add_section(0, "tls", "a", "tls")],
      [publish(0, "b", "/b"), merge(10, "a", "b")],
      [publish(20, "c", "/c"), move_section(20, "tls", "c", "https")],
    ] {
      happen(steps)
    }

    reply = resolved("/b#tls", 14)
    expect reply.json_at("meant") == `{"page":"b","section":"tls"}`
    expect reply.json_at("successors") == `[{"page":"c","address":"/c","anchor":"https"}]`
  })
}

const mid_2020 = day_of("2020-06-01")

test "an unrecorded anchor is kept on a page that never moved, and through renames and merges" {
  scene.with_few_sections(() => {
    expect resolved("/a#install", mid_2020).body
      == `{"outcome":"found","meant":{"page":"a","section":null},"successors":[{"page":"a","address":"/a2","anchor":"install"}],"condition":"broken","shown":null}`
    expect summary(resolved("/a", mid_2020).body) == "broken found /a2"
    expect summary(resolved("/b#install", mid_2020).body) == "intact found /b#install"
    expect summary(resolved("/b#caf%c3%a9", mid_2020).body) == "intact found /b#caf%C3%A9"

    moved = move_section(day_of("2022-01-01"), "auth", "b", "login")
    happen([moved])
    expect summary(resolved("/a#auth", mid_2020).body) == "broken found /b#login"
    expect summary(resolved("/a#install", mid_2020).body) == "broken found /a2#install"

    expect summary(resolved("/c#install", mid_2020).body) == "broken found /d2#install"
    expect summary(resolved("/h#install", mid_2020).body) == "broken gone"
    expect summary(resolved("/nowhere#install", mid_2020).body) == "broken unknown"
  })
}

test "an anchor comes back with its / and ? unescaped, and an address with its own escaped" {
  with_server(() => {
    steps = [publish(0, "h", "/h"), rename(day_of("2021-01-01"), "h", "/h2")]
    happen(steps)
    for (written, given) in [
      ("/pets/addPet", "/pets/addPet"),
      ("%2Fpets%2FaddPet", "/pets/addPet"),
      ("!/pets?x=1", "!/pets?x=1"),
      ("café", "caf%C3%A9"),
    ] {
      expect summary(resolved("/h#{written.percent_encode()}", mid_2020).body)
        == "broken found /h2#{given}"
      expect admin().get("/links/{scene.cite("/h#{written}", 0)}").text_at("anchor") == given
    }

    expect admin().get("/links/{scene.cite("/x%2Fy", 0)}").text_at("address") == "/x%2Fy"
  })
}

test "an unrecorded anchor isn't carried to a stranger's section, however that got there" {
  with_server(() => {
    stranger: List<Step> = each(
      [add_section(0, "other", "d", "install")],
      [add_section(0, "other", "e", "install"), merge(20, "e", "d")],
      [add_section(0, "other", "e", "setup"), move_section(20, "other", "d", "install")],
    )

    pages: List<Step> = [publish(0, "c", "/c"), publish(0, "d", "/d"), publish(0, "e", "/e")]
    happen(pages + [merge(10, "c", "d")])
    expect resolved("/c#install", 1).text_at("successors.0.anchor") == "install"

    happen(stranger)
    expect resolved("/c#install", 1).json_at("successors")
      == `[{"page":"d","address":"/d","anchor":null}]`
  })
}

test "a link isn't intact at an anchor that a section is known to have left" {
  with_server(() => {
    happen([
      publish(0, "c", "/c"),
      publish(0, "d", "/d"),
      add_section(day_of("2021-01-01"), "install", "c", "install"),
      move_section(day_of("2022-01-01"), "install", "d", "setup"),
    ])

    cited = day_of(each("2020-06-01", "2023-06-01"))
    expect resolved("/c#install", cited).body
      == `{"outcome":"found","meant":{"page":"c","section":null},"successors":[{"page":"c","address":"/c","anchor":"install"}],"condition":"unknown","shown":{"page":"c","section":null}}`

    expect summary(resolved("/c#install", day_of("2021-06-01")).body) == "changed found /d#setup"
    expect summary(resolved("/c", cited).body) == "intact found /c"
    expect summary(resolved("/c#usage", cited).body) == "intact found /c#usage"
    expect scene.map_lines() == ["/c#install redirect /d#setup"]
  })
}

test "a section that another page had at an address, or that's still to come, raises no doubt" {
  with_server(() => {
    happen([
      publish(0, "i", "/i"),
      add_section(0, "auth", "i", "auth"),
      rename(day_of("2021-01-01"), "i", "/i2"),
      publish(day_of("2021-01-01"), "y", "/i"),
    ])

    adds = scene.plan([add_section(day_of("2041-01-01"), "new", "y", "auth")])
    expect scene.approve(admin(), adds).status() == 200
    expect summary(resolved("/i#auth", day_of("2023-06-01")).body) == "intact found /i#auth"
  })
}

test "an address that had no page when it was cited means nothing, and is broken" {
  with_server(() => {
    happen([publish(0, "a", "/a"), rename(day_of("2022-05-01"), "a", "/a2")])
    expect resolved("/a", day_of("2022-05-02")).body
      == `{"outcome":"unknown","meant":null,"successors":[],"condition":"broken","shown":null}`
  })
}

test "a question needs a token, a path, and a date that has come" {
  with_server(() => {
    expect anonymous().get("/resolve?address=/a&cited_on=2027-03-01").status() == 401
    expect admin().get("/resolve?address=/a&cited_on=2027-03-01").text_at("outcome") == "unknown"
    expect admin().get("/resolve?address=/a&cited_on=2027-03-02").text_at("code") == "in_the_future"
    expect admin().get("/resolve?address=/a&cited_on=2027-02-30").status() == 400
    expect admin().get("/resolve?address=a&cited_on=2027-03-01").status() == 400
    expect admin().get("/resolve?address=/a").status() == 400
  })
}

test "a writer can see who has had an address, and which changes say so" {
  with_server(() => {
    first = recorded([publish(0, "a", "/x"), add_section(0, "tls", "a", "tls")])
    second = recorded([rename(5, "a", "/y"), publish(9, "b", "/x")])

    holders = admin().get("/addresses?address=/x")
    expect holders.json_at("items.0")
      == `{"page":"a","address":"/x","from_day":"2020-01-01","until_day":"2020-01-06"}`
    expect holders.text_at("items.1.page") == "b" and holders.json_at("items.1.until_day") == "null"

    one = admin().get("/addresses?page=a&limit=1")
    expect admin().get("/addresses?page=a&after={one.text_at("next")}").text_at("items.0.address")
      == "/y"
    expect scene.listed("/changes?page=a") == [first, second]
    expect scene.listed("/changes?page=b") == [second]
    expect scene.listed("/changes?section=tls") == [first]
  })
}
