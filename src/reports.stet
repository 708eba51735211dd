// Lists of the links that need someone's attention.
import json { Json }
import server/db { Tx }
import server/http
import server/verbs { Verbs }
import ./access { Reader }
import ./calendar
import ./history
import ./links { Link, LinkView }
import ./resolve { Resolution }

pub fn add_routes(edit router: http.Router<Text>) {
  router.query("GET /links", (_: Reader, edit tx: Tx, cursor: Cursor) => {
    list_links(edit tx, cursor, _ => true)
  })

  router.query("GET /reports/changed-meaning", (_: Reader, edit tx: Tx, cursor: Cursor) => {
    list_links(edit tx, cursor, found => found.condition.is_misleading())
  })

  router.query("GET /reports/broken", (_: Reader, edit tx: Tx, cursor: Cursor) => {
    list_links(edit tx, cursor, found => found.condition is :broken)
  })

  router.query("GET /reports/ambiguous", (_: Reader, edit tx: Tx, cursor: Cursor) => {
    list_links(edit tx, cursor, found => found.outcome is :ambiguous)
  })
}

data Cursor is http.Query { after: Int = 0 }

// The list is complete only once `next` is none. Until then, pass it as `after`.
data Listing<T> { items: List<T>, next: Int? }
Listing<T: Json> is Json { writes_null = true }

// A request reads links a batch at a time, until it has enough to show or has read too many.
data Effort { batch_size: Int = 500, batches: Int = 40, enough: Int = 100 }

fn list_links(edit tx: Tx, cursor: Cursor, is_wanted: fn(Resolution) -> Bool) -> Listing<LinkView> {
  today = calendar.today()
  scan(cursor, Effort {}, (after, count) => {
    batch = links.after(edit tx, after, count)
    site = history.site_for(edit tx, batch.map(link => link.citation()))
    batch.map(link => {
      view = link.view(site, today)
      Examined { id: link.id, item: if is_wanted(view.resolution) { view } else { none } }
    })
  })
}

data Examined<T> { id: Int, item: T? }

// `examine` looks at up to so many links after an id, in order.
fn scan<T: Copy + Owned, E>(
  cursor: Cursor,
  effort: Effort,
  examine: fn(Int, Int) -> List<Examined<T>> fails E,
) -> Listing<T> {
  var items = List<T>(), after = cursor.after
  for _ in 0..effort.batches {
    batch = examine(after, effort.batch_size)
    items.append(batch.filter_map(link => link.item))
    if batch.size < effort.batch_size { return Listing { items, next: none } }

    after = batch[batch.size - 1].id
    if items.size >= effort.enough { break }
  }

  Listing { items, next: after }
}
