// Answers questions about one address.
import error
import time { Date }
import server/db { Tx }
import server/http
import server/verbs { Verbs }
import ./access { Reader }
import ./history
import ./names { Address }
import ./resolve { Citation, Resolution }

pub fn add_routes(edit router: http.Router<Text>) { router.query("GET /resolve", resolve_citation) }

data Question is http.Query { address: Address, cited_on: Date }

fn resolve_citation(_: Reader, edit tx: Tx, question: Question) -> Resolution {
  today = time.date(Clock.now())
  if question.cited_on > today {
    fail error.bad_request("cited_on is after today", code: "in_the_future")
  }

  citation = Citation { address: question.address, cited_on: question.cited_on }
  resolve.resolve(history.site_for(edit tx, [copy citation]), citation, today)
}
