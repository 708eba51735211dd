import keys
import server/scenarios { anonymous }
import ./sample { add_section, move_section, publish, rename, retire, split }
import ./scene { admin, cite, listed, record, with_server }

with scenarios, Keys, keys.KeyChecks = scene.test_keys()

test "each report has just its own links" {
  with_server(() => {
    expect record(admin(), [
      publish(0, "rest", "/api"),
      rename(10, "rest", "/legacy"),
      publish(10, "graphql", "/api"),
      publish(0, "guide", "/guide"),
      add_section(0, "tls", "guide", "tls"),
      split(10, "guide", ["guide", "security"]),
      publish(10, "security", "/security"),
      move_section(10, "tls", "security", "tls"),
      publish(0, "beta", "/beta"),
      retire(10, "beta"),
    ]).status() == 201

    (reused, fresh, whole) = (cite("/api", 9), cite("/api", 10), cite("/guide", 0))
    (moved, dead, unknown) = (cite("/guide#tls", 0), cite("/beta", 0), cite("/nowhere", 0))
    expect listed("/reports/changed-meaning") == [reused, whole, moved]
    expect listed("/reports/broken") == [dead]
    expect listed("/reports/ambiguous") == [whole]
    expect listed("/links") == [reused, fresh, whole, moved, dead, unknown]
    expect listed("/links?after={moved}") == [dead, unknown]
    expect anonymous().get("/reports/changed-meaning").status() == 401
  })
}

type Few = Int where 1 <= it <= 4

test "following `next` finds each wanted link once" (
  wanted: List<Bool>,
  size: Few,
  batches: Few,
  enough: Few,
) {
  all = List.filled_by(wanted.size, i => Examined {
    id: i + 1,
    item: if wanted[i] { some(i + 1) } else { none },
  })

  var found = List<Int>(), next: Int? = 0
  while next is some(from) {
    page = scan(
      Cursor { after: from },
      Effort { batch_size: size, batches, enough },
      (after, count) => { copy all[after..].first_items(count) },
    )

    found += page.items
    next = page.next
  }

  expect found == all.filter_map(link => link.item)
}
