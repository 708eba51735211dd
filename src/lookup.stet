// Answers questions about one address.
import error
import time { Date }
import server/db { Tx }
import server/http
import server/verbs { Verbs }
import ./access { Reader }
import ./follow { Citation }
import ./history
import ./names { Address, Anchor }
import ./resolve { Resolution }

pub fn add_routes(edit router: http.Router<Text>) { router.query("GET /resolve", resolve_citation) }

data Question is http.Query { address: Address, anchor: Anchor? = none, cited_on: Date }

fn resolve_citation(_: Reader, edit tx: Tx, question: Question) -> Resolution {
  today = time.date(Clock.now())
  if question.cited_on > today {
    fail error.bad_request("cited_on is after today", code: "in_the_future")
  }

  citation = Citation {
    address: question.address,
    anchor: question.anchor,
    cited_on: question.cited_on,
  }

  resolve.resolve(history.site_for(edit tx, [copy citation]), citation, today)
}
