// Serves the redirect map.
import codec
import error
import json { Json }
import time { Date }
import server/db { Tx }
import server/http
import ./access { Reader }
import ./calendar
import ./history
import ./names { Address }
import ./place_choices
import ./redirect_map { Item }
import ./routes { Routes }

pub fn add_routes(edit router: any Routes of Text) {
  router.checked_query("GET /redirects", list_items)
  router.checked_query("GET /redirects/file", send_file)
}

data Day is http.Query { on: Date? = none }

fn Day.checked(self) -> Date {
  today = calendar.today()
  on = @on else today
  if on < today {
    fail error.bad_request("a map is for today or a later day", code: "in_the_past")
  }

  on
}

const max_batch = 500

type Limit = Int where 1 <= it <= max_batch

// The last address that was examined. It's written in base64 so that, like the other lists' `next`,
// it can go in a query as it is. An address with a + or an & couldn't.
data Bookmark { address: Address }

Bookmark is Shown {
  fn text(self) -> Text { codec.base64_url("{@address}") }
}

Bookmark is FromText {
  misfit = "must be the `next` of an earlier reply"

  fn read(text: Str) -> Bookmark? {
    decoded = try codec.from_base64_exact(text, codec.base64_url_safe)
    Bookmark { address: try Address.read(try decoded.utf8()) }
  }
}

data Cursor is http.Query { after: Bookmark? = none, limit: Limit = max_batch }
data Filter is http.Query { address: Address? = none }
data Listing is Json { items: List<Item>, next: Bookmark? }

fn list_items(_: Reader, edit tx: Tx, day: Day, filter: Filter, cursor: Cursor) -> Listing {
  on = day.checked()
  found =
    history.addresses_by(edit tx, on, cursor.after?.address, cursor.limit + 1, only: filter.address)
  batch = found.first_items(cursor.limit)
  choices = place_choices.at(edit tx, batch)
  Listing {
    items: redirect_map.items(history.site_for_addresses(edit tx, batch), batch, choices, on),
    next: if found.size > batch.size { Bookmark { address: batch[batch.size - 1] } } else { none },
  }
}

// Every batch is read from the same snapshot, and only one batch's history is in memory at a time.
// No sections are loaded, so no item has an anchor.
fn send_file(_: Reader, edit tx: Tx, day: Day) -> http.Response {
  on = day.checked()
  var file = "", after: Address? = none
  loop {
    batch = history.addresses_by(edit tx, on, after, max_batch)
    if batch.is_empty() { break }

    choices = place_choices.at(edit tx, batch)
    site = history.site_without_sections(edit tx, batch)
    for item in redirect_map.items(site, batch, choices, on) {
      if item.action is :redirect {
        file.add("{item.place.value.address} {item.targets[0].address} 301\n")
      }
    }

    after = batch.last()
  }

  // The library would leave this header off an empty file.
  http.text(200, file).header("content-type", "text/plain; charset=utf-8")
}
