import ./sample { address, date, merge, publish, rename, retire, split }
import ./steps { Step }

// The outcome and the successors' addresses, in a line.
fn answer(steps: [Step], target: Str, cited: Int, today: Int) -> Text {
  found = resolve(
    Site.of(steps),
    Citation { address: address(target), cited_on: date(cited) },
    date(today),
  )
  ([Text(found.outcome.name)] + found.successors.map(home => home.address.text())).join(" ")
}

test "a reused address leads where its content went, by the day that it was cited" {
  steps = [
    publish(0, "rest", "/api"),
    rename(10, "rest", "/legacy"),
    publish(20, "graphql", "/api"),
    rename(30, "rest", "/archive/rest"),
  ]

  expect answer(steps, "/api", each(0, 9), 99) == "found /archive/rest"
  expect answer(steps, "/api", each(-1, 10, 19), 99) == "unknown"
  expect answer(steps, "/api", 20, 99) == "found /api"
  expect answer(steps, "/api", 0, 29) == "found /legacy"
}

test "a split lists each part that's left, once" {
  steps = [
    publish(0, "guide", "/guide"),
    split(10, "guide", ["c", "b", "a"]),
    publish(10, "a", "/a"),
    publish(10, "b", "/b"),
    publish(10, "c", "/c"),
    merge(20, "c", "a"),
    retire(30, "b"),
    retire(40, "a"),
  ]

  expect answer(steps, "/guide", 0, 10) == "ambiguous /a /b /c"
  expect answer(steps, "/guide", 0, 20) == "ambiguous /a /b"
  expect answer(steps, "/guide", 0, 30) == "found /a"
  expect answer(steps, "/guide", 0, 40) == "gone"
}
