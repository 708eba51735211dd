// Answers questions about addresses.
import time { Date }
import server/db { Page, Tx }
import server/http
import server/owned
import ./access { Reader }
import ./calendar
import ./follow { Citation }
import ./history { StayRow }
import ./names { Address, Anchor, PageKey }
import ./resolve { Resolution }
import ./routes { Routes }

pub fn add_routes(edit router: any Routes of Text) {
  router.checked_query("GET /resolve", resolve_citation)
  router.checked_query("GET /addresses", list_stays)
}

data Question is http.Query { address: Address, anchor: Anchor? = none, cited_on: Date }

fn resolve_citation(_: Reader, edit tx: Tx, question: Question) -> Resolution {
  calendar.check_has_come(question.cited_on)
  citation = Citation {
    address: question.address,
    anchor: question.anchor,
    cited_on: question.cited_on,
  }

  resolve.resolve(history.site_for_citations(edit tx, [copy citation]), citation, calendar.today())
}

data Filter is http.Query { address: Address? = none, page: PageKey? = none }

// Which page has had which address and when, including what's approved for days to come.
fn list_stays(_: Reader, edit tx: Tx, filter: Filter, paging: owned.Wanted<200>) -> Page<StayRow> {
  var rows = history.stays()
  if filter.address is some(address) { rows = rows.where("address = {address}") }
  if filter.page is some(page) { rows = rows.where("page = {page}") }
  tx.page<StayRow>(rows, "from_day, page", paging.page())
}
