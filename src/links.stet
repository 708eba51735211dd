// The links that writers have recorded.
import error
import json { Json }
import sql { Row }
import time { Date }
import server/db { Tx }
import server/http { Created }
import server/row
import server/tables
import server/verbs { Verbs }
import ./access { Reader, Writer }
import ./calendar
import ./follow { Citation }
import ./history
import ./names { Address, Anchor }
import ./resolve { Resolution }
import ./site { Site }

pub fn add_routes(edit router: http.Router<Text>) {
  router.change("POST /links", add_link)
  router.query("GET /links/:id", show_link)
  router.change("DELETE /links/:id", delete_link)
}

pub data Link is Row { id: Int, source: Text, address: Address, anchor: Anchor?, cited_on: Date }
Link is tables.Shared { name = "link" }

pub fn Link.citation(self) -> Citation {
  Citation { address: @address, anchor: @anchor, cited_on: @cited_on }
}

pub fn after(edit tx: Tx, id: Int, count: Int) -> List<Link> {
  tx.all<Link>("select * from {Link.rows()} where id > {id} order by id limit {count}")
}

pub fn after_among(edit tx: Tx, addresses: [Address], id: Int, count: Int) -> List<Link> {
  tx.all<Link>("""
    select * from {Link.rows()} where address = any({addresses}) and id > {id}
    order by id limit {count}
    """)
}

pub data LinkView {
  id: Int,
  source: Text,
  address: Address,
  anchor: Anchor?,
  cited_on: Date,
  resolution: Resolution,
}

pub LinkView is Json { writes_null = true }

pub fn Link.view(self, site: Site, on: Date) -> LinkView {
  LinkView {
    id: @id,
    source: @source,
    address: @address,
    anchor: @anchor,
    cited_on: @cited_on,
    resolution: resolve.resolve(site, @citation(), on),
  }
}

// Where the link appears, such as a URL or a ticket's number.
type Source = Text where 1 <= it.char_count() <= 2_000

data NewLink is Json { source: Source, address: Address, anchor: Anchor? = none, cited_on: Date }
data Saved is Json { id: Int }

// The address needn't be known yet, since its history may be recorded later.
fn add_link(writer: Writer, edit tx: Tx, new: NewLink) -> Created<Saved> {
  calendar.check_has_come(new.cited_on)
  id = row.required(tx.execute_one<Int>("""
    insert into {Link.rows()} (source, address, anchor, cited_on, author_id)
    values ({new.source}, {new.address}, {new.anchor}, {new.cited_on},
      {access.account_id(writer.caller)})
    returning id
    """))

  Created(Saved { id })
}

fn show_link(_: Reader, edit tx: Tx, id: Int) -> LinkView {
  link = error.found(tx.find<Link>(Link.rows(), id))
  link.view(history.site_for(edit tx, [link.citation()]), calendar.today())
}

fn delete_link(_: Writer, edit tx: Tx, id: Int) {
  tx.must_change("delete from {Link.rows()} where id = {id}")
}
