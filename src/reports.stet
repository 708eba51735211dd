// Lists the recorded links, or those that need someone's attention today.
import server/db { Tx }
import ./access { Reader }
import ./calendar
import ./history
import ./links { LinkView }
import ./listing { Cursor, Examined, Listing }
import ./resolve { Resolution }
import ./routes { Routes }

pub fn add_routes(edit router: any Routes of Text) {
  router.checked_query("GET /links", (_: Reader, edit tx: Tx, cursor: Cursor) => {
    list_links(edit tx, cursor, _ => true)
  })

  router.checked_query("GET /reports/changed-meaning", (_: Reader, edit tx: Tx, cursor: Cursor) => {
    list_links(edit tx, cursor, found => found.condition.is_misleading())
  })

  router.checked_query("GET /reports/broken", (_: Reader, edit tx: Tx, cursor: Cursor) => {
    list_links(edit tx, cursor, found => found.condition is :broken)
  })

  router.checked_query("GET /reports/unknown", (_: Reader, edit tx: Tx, cursor: Cursor) => {
    list_links(edit tx, cursor, found => found.condition is :unknown)
  })

  router.checked_query("GET /reports/ambiguous", (_: Reader, edit tx: Tx, cursor: Cursor) => {
    list_links(edit tx, cursor, found => found.outcome is :ambiguous)
  })
}

fn list_links(edit tx: Tx, cursor: Cursor, is_wanted: fn(Resolution) -> Bool) -> Listing<LinkView> {
  today = calendar.today()
  listing.scan(cursor, cursor.effort(), (after, count) => {
    batch = links.after(edit tx, after, count)
    site = history.site_for_citations(edit tx, batch.map(link => link.citation()))
    batch.map(link => {
      view = link.view(site, today)
      Examined { id: link.id, item: if is_wanted(view.resolution) { view } else { none } }
    })
  })
}
