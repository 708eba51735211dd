// Answers questions about one address.
import time { Date }
import server/db { Tx }
import server/http
import server/verbs { Verbs }
import ./access { Reader }
import ./calendar
import ./follow { Citation }
import ./history
import ./names { Address, Anchor }
import ./resolve { Resolution }

pub fn add_routes(edit router: http.Router<Text>) { router.query("GET /resolve", resolve_citation) }

data Question is http.Query { address: Address, anchor: Anchor? = none, cited_on: Date }

fn resolve_citation(_: Reader, edit tx: Tx, question: Question) -> Resolution {
  calendar.check_has_come(question.cited_on)
  citation = Citation {
    address: question.address,
    anchor: question.anchor,
    cited_on: question.cited_on,
  }

  resolve.resolve(history.site_for(edit tx, [copy citation]), citation, calendar.today())
}
