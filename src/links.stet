// The links that writers have recorded.
import error
import json { Json }
import sql { Row }
import time { Date }
import server/db { Tx }
import server/http { Created }
import server/row
import server/tables
import ./access { Editor, Reader, Writer }
import ./calendar
import ./follow { Choice, Citation }
import ./history
import ./names { Address, Anchor, PageKey }
import ./resolve { Resolution }
import ./routes { Routes }
import ./site { Site }

pub fn add_routes(edit router: any Routes of Text) {
  router.checked_change("POST /links", add_link)
  router.checked_query("GET /links/:id", show_link)
  router.guarded_change("DELETE /links/:id", delete_link, guard: check_may_delete)
  router.checked_change("PUT /links/:id/choice", choose)
  router.checked_change("DELETE /links/:id/choice", clear_choice)
}

pub data Link is Row {
  id: Int,
  source: Text,
  address: Address,
  anchor: Anchor?,
  cited_on: Date,
  chosen_page: PageKey?,
  chosen_on: Date?,
}

Link is tables.Shared { name = "link" }

pub fn Link.citation(self) -> Citation {
  Citation { address: @address, anchor: @anchor, cited_on: @cited_on, choice: @choice() }
}

fn Link.choice(self) -> Choice? { Choice { page: try @chosen_page, on: try @chosen_on } }

pub fn after(edit tx: Tx, id: Int, count: Int) -> List<Link> {
  tx.all<Link>("select * from {Link.rows()} where id > {id} order by id limit {count}")
}

pub fn after_among(edit tx: Tx, addresses: [Address], id: Int, count: Int) -> List<Link> {
  tx.all<Link>("""
    select * from {Link.rows()} where address = any({addresses}) and id > {id}
    order by id limit {count}
    """)
}

pub data LinkView {
  id: Int,
  source: Text,
  address: Address,
  anchor: Anchor?,
  cited_on: Date,
  choice: Choice?,
  resolution: Resolution,
}

pub LinkView is Json { writes_null = true }

pub fn Link.view(self, site: Site, on: Date) -> LinkView {
  @view_with(resolve.resolve(site, @citation(), on))
}

pub fn Link.view_with(self, take resolution: Resolution) -> LinkView {
  LinkView {
    id: @id,
    source: @source,
    address: @address,
    anchor: @anchor,
    cited_on: @cited_on,
    choice: @choice(),
    resolution,
  }
}

// Where the link appears, such as a URL or a ticket's number.
type Source = Text where 1 <= it.char_count() <= 2_000

data NewLink is Json { source: Source, address: Address, anchor: Anchor? = none, cited_on: Date }
data Saved is Json { id: Int }

// The address needn't be known yet, since its history may be recorded later.
fn add_link(writer: Writer, edit tx: Tx, new: NewLink) -> Created<Saved> {
  calendar.check_has_come(new.cited_on)
  id = row.required(tx.execute_one<Int>("""
    insert into {Link.rows()} (source, address, anchor, cited_on, author_id)
    values ({new.source}, {new.address}, {new.anchor}, {new.cited_on},
      {access.account_id(writer.caller)})
    returning id
    """))

  Created(Saved { id })
}

fn show_link(_: Reader, edit tx: Tx, id: Int) -> LinkView {
  link = error.found(tx.find<Link>(Link.rows(), id))
  link.view(history.site_for_citations(edit tx, [link.citation()]), calendar.today())
}

// A link's choice goes with it. A lapsed one counts too, since a correction can make it bind again.
fn check_may_delete(writer: Writer, edit tx: Tx, id: Int) {
  link = error.found(tx.find<Link>(Link.rows(), id))
  if link.choice() is not none and not access.is_editor(writer.caller) {
    fail error.forbidden("only an editor can delete a link that has a choice")
  }
}

fn delete_link(_: Writer, edit tx: Tx, id: Int) {
  tx.must_change("delete from {Link.rows()} where id = {id}")
}

data NewChoice is Json { page: PageKey }

// This replaces any earlier choice, so the editor picks from all of the link's successors.
fn choose(editor: Editor, edit tx: Tx, id: Int, new: NewChoice) {
  link = error.found(tx.find<Link>(Link.rows(), id))
  (citation, today) = (Citation { ..link.citation(), choice: none }, calendar.today())
  found = resolve.resolve(history.site_for_citations(edit tx, [copy citation]), citation, today)
  if found.outcome != :ambiguous {
    fail error.conflict("this link has no successors to choose between", code: "not_ambiguous")
  }

  if not found.successors.any(home => home.page == new.page) {
    fail error.conflict("that page isn't one of this link's successors", code: "not_a_successor")
  }

  tx.must_change("""
    update {Link.rows()}
    set chosen_page = {new.page}, chosen_on = {today}, chosen_by = {access.account_id(editor.caller)}
    where id = {id}
    """)
}

fn clear_choice(_: Editor, edit tx: Tx, id: Int) {
  tx.must_change("""
    update {Link.rows()} set chosen_page = null, chosen_on = null, chosen_by = null where id = {id}
    """)
}
