// A change is some steps that stand or fall together. A writer's record of the past is in force at
// once. A restructuring is for a day to come, and is in force once an editor has approved it. Its
// steps are dated, so nothing has to run when that day comes.
import error
import format { Flat }
import json { Json }
import sql { Row }
import time { Date }
import server/db { Page, Tx }
import server/http { Created, SignedIn }
import server/owned
import server/row
import server/tables
import ./access { Editor, Reader, Writer }
import ./calendar
import ./history { Addition }
import ./names { PageKey, SectionKey }
import ./routes { Routes }
import ./steps { Action, Step }

pub fn add_routes(edit router: any Routes of Text) {
  router.guarded_change("POST /records", add_record, guard: check_may_record)
  router.checked_change("POST /restructurings", propose)
  router.checked_query("GET /changes", list_changes)
  router.checked_query("GET /changes/:id", (_: Reader, edit tx: Tx, id: Int) => find(edit tx, id))
  router.checked_change("POST /changes/:id/approve", approve)
  router.guarded_change("POST /changes/:id/withdraw", withdraw, guard: check_may_withdraw)
}

pub type Status = recorded | proposed | approved | withdrawn
pub Status is Row

pub data Change is Row {
  id: Int,
  status: Status,
  scheduled_on: Date?,  // Only a restructuring has one.
  note: Text,
  author_id: Int,
  approved_by: Int?,
  withdrawn_by: Int?,
  created_at: Moment,
  steps: json.AsText<List<Step>>,
}

pub Change is Json { writes_null = true }
Change is tables.Shared { name = "change" }

pub fn find(edit tx: Tx, id: Int) -> Change { error.found(tx.find<Change>(Change.rows(), id)) }

// The day of a restructuring that has yet to happen. Once that has come, links may have been cited
// without it, so putting it in force would change what they meant.
pub fn Change.day_ahead(self, today: Date) -> Date? {
  claim every ahead: Date {
    (result == ahead) == (@scheduled_on == ahead and ahead > today and @status is not :withdrawn)
  }

  day = try @scheduled_on
  if day > today and @status != :withdrawn { day } else { none }
}

pub fn approved_for(edit tx: Tx, day: Date) -> List<Int> {
  tx.all<Int>(
    "select id from {Change.rows()} where status = 'approved' and scheduled_on = {day} order by id"
  )
}

pub fn approved_for_after(edit tx: Tx, day: Date) -> List<Int> {
  tx.all<Int>("select id from {Change.rows()} where status = 'approved' and scheduled_on > {day}")
}

data Filter is http.Query {
  status: Status? = none,
  page: PageKey? = none,
  section: SectionKey? = none,
}

fn list_changes(_: Reader, edit tx: Tx, filter: Filter, paging: owned.Wanted<20>) -> Page<Change> {
  var rows = Change.rows()
  if filter.status is some(status) { rows = rows.where("status = {status}") }
  if filter.page is some(page) {
    named = step_with("page", json.encode(page))
    merged_into = step_with("into", json.encode(page))
    split_into = step_with("into", "[{json.encode(page)}]")
    rows = rows.where(
      "(steps @> {named}::jsonb or steps @> {merged_into}::jsonb or steps @> {split_into}::jsonb)"
    )
  }

  if filter.section is some(section) {
    rows = rows.where("steps @> {step_with("section", json.encode(section))}::jsonb")
  }

  tx.page<Change>(rows, "id", paging.page())
}

// A pattern for Postgres's @>, which matches a list of steps if one has this JSON in this field.
fn step_with(field: Str, value: Str) -> Text { "[\{{json.quote(field)}:{value}}]" }

const max_steps = 1_000

type Note = Text where it.char_count() <= 2_000
type Steps = List<Step> where 1 <= it.size <= max_steps
type ChangeIds = List<Int> where it.size <= 100
type Actions = List<Action> where 1 <= it.size <= max_steps

// A mistake that later changes rely on can't be withdrawn by itself, so a record can replace it.
data NewRecord is Json { note: Note = "", steps: Steps, replaces: ChangeIds = [] }

data NewRestructuring is Json { on: Date, note: Note = "", steps: Actions }
data Saved is Json, Row { id: Int, status: Status }

fn check_may_record(writer: Writer, edit tx: Tx, new: NewRecord) {
  for step in new.steps { calendar.check_has_come(step.on) }
  for at, id in new.replaces {
    if new.replaces[..at].has(id) { fail already_withdrawn() }
    check_may_withdraw(writer, edit tx, id)
  }
}

fn add_record(writer: Writer, edit tx: Tx, new: NewRecord) -> Created<Saved> {
  for id in new.replaces { mark_withdrawn(edit tx, writer, id) }
  saved = insert(edit tx, writer.caller, none, new.note, new.steps)
  history.revise(edit tx, new.replaces, Addition { change_id: saved.id, steps: new.steps })
  Created(saved)
}

// A proposal reserves nothing, so it's checked again when it's approved.
fn propose(writer: Writer, edit tx: Tx, new: NewRestructuring) -> Created<Saved> {
  claim history.revise never called

  // Approval goes by the day that's saved here, so no step may be for another.
  claim before insert(_, _, scheduled_on, _, saved) {
    scheduled_on == new.on
      and (every step in saved { step.on == new.on })
      and any calendar.today() returned today { new.on > today }
  }

  if new.on <= calendar.today() {
    fail error.bad_request("a restructuring has to be for a day after today", code: "not_ahead")
  }

  steps = new.steps.map(action => Step { on: new.on, action: Flat(copy action) })
  scope = history.affected_by(edit tx, steps)
  _ = history.site_if_revised(edit tx, scope, steps)
  Created(insert(edit tx, writer.caller, new.on, new.note, steps))
}

fn insert(
  edit tx: Tx,
  author: SignedIn<Text>,
  scheduled_on: Date?,
  note: Str,
  steps: List<Step>,
) -> Saved {
  status: Status = if scheduled_on is none { :recorded } else { :proposed }
  author_id = access.account_id(author)
  row.required(tx.execute_one<Saved>("""
    insert into {Change.rows()} (status, scheduled_on, note, steps, author_id)
    values ({status}, {scheduled_on}, {note}, {json.AsText(copy steps)}, {author_id})
    returning id, status
    """))
}

fn approve(editor: Editor, edit tx: Tx, id: Int) -> Saved {
  // A proposal whose day is still to come is never turned away before its steps are tried.
  claim after find(_, _) returned found {
    found.status is not :proposed
      or history.revise called
      or any calendar.today() returned today { found.day_ahead(today) is none }
  }

  claim if succeeds {
    any history.revise(_, _, added) returned _ { added?.change_id == id }
  }

  change = find(edit tx, id)
  if change.status != :proposed {
    fail error.conflict("only a proposal can be approved", code: "not_proposed")
  }

  if change.day_ahead(calendar.today()) is none {
    fail error.conflict("its day has come, so propose it for another", code: "not_ahead")
  }

  mark_approved(edit tx, editor, id)
  history.revise(edit tx, added: Addition { change_id: id, steps: change.steps.value })
  Saved { id, status: :approved }
}

fn mark_approved(edit tx: Tx, editor: Editor, id: Int) {
  tx.must_change("""
    update {Change.rows()} set status = 'approved', approved_by = {access.account_id(editor.caller)}
    where id = {id}
    """)
}

fn withdraw(writer: Writer, edit tx: Tx, id: Int) -> Saved {
  claim if succeeds {
    any history.revise(_, removed, _) returned _ { removed.has(id) }
  }

  mark_withdrawn(edit tx, writer, id)
  history.revise(edit tx, removed: [id])
  Saved { id, status: :withdrawn }
}

fn check_may_withdraw(writer: Writer, edit tx: Tx, id: Int) {
  (change, me) = (find(edit tx, id), access.account_id(writer.caller))
  if change.status == :withdrawn { fail already_withdrawn() }

  if not access.is_editor(writer.caller)
      and (change.author_id != me or change.status == :approved) {
    fail error.forbidden("only an editor can withdraw an approved change, or someone else's")
  }
}

fn already_withdrawn() -> error.Error {
  error.conflict("that change has already been withdrawn", code: "withdrawn")
}

fn mark_withdrawn(edit tx: Tx, writer: Writer, id: Int) {
  me = access.account_id(writer.caller)
  tx.must_change(
    "update {Change.rows()} set status = 'withdrawn', withdrawn_by = {me} where id = {id}"
  )
}
