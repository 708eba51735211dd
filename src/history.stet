// Keeps the steps that are in force. A site can be large, so each request loads only the part that
// it depends on.
import json { Json }
import sql { Row }
import time { Date }
import server/db { Tx }
import server/tables
import ./follow { Citation }
import ./names { Address, Anchor, PageKey, SectionKey }
import ./refusals
import ./site { Site }
import ./steps { Action, Step }

data StepRow is Row {
  change_id: Int,
  page: PageKey?,
  section: SectionKey?,
  anchor: Anchor?,
  body: json.AsText<Step>,
}

StepRow is tables.Shared { name = "step" }

data HeirRow is Row { change_id: Int, page: PageKey, heir: PageKey }
HeirRow is tables.Shared { name = "page_heir" }

pub data StayRow is Row { page: PageKey, address: Address, from_day: Date, until_day: Date? }
pub StayRow is Json { writes_null = true }
StayRow is tables.Shared { name = "page_address" }

pub fn stays() -> sql.Rows<StayRow> { StayRow.rows().read_only() }

// The next few addresses that a page has had by this day, in byte order, whatever the database's
// own order is.
pub fn addresses_by(
  edit tx: Tx,
  day: Date,
  after: Address?,
  count: Int,
  only: Address? = none,
) -> List<Address> {
  var rows = stays().where("from_day <= {day}")
  if after is some(last) { rows = rows.where("address collate \"C\" > {last}") }
  if only is some(address) { rows = rows.where("address = {address}") }
  tx.all<Address>("""
    select distinct address collate "C" from {rows} order by 1 limit {count}
    """)
}

// The page that has each of these addresses on this day, if any does.
pub fn holders_on(edit tx: Tx, addresses: [Address], day: Date) -> Map<Address, PageKey> {
  // With `any`, Postgres may compare each row with the whole list.
  held = tx.all<StayRow>("""
    select * from {StayRow.rows()}
    where address in (select unnest({addresses}::text[]))
      and from_day <= {day} and (until_day is null or until_day > {day})
    """)

  Map.of(held, stay => (copy stay.address, copy stay.page))
}

// The pages and sections whose steps are to be loaded.
pub type Scope { pages: List<PageKey>, sections: List<SectionKey> }

pub fn Scope.joined(self, other: Scope) -> Scope {
  Scope { pages: @pages + other.pages, sections: @sections + other.sections }
}

// As much of the site as it takes to resolve these citations, on any day.
pub fn site_for_citations(edit tx: Tx, citations: [Citation]) -> Site {
  site_in_force(edit tx, cited_by(edit tx, citations))
}

// As much of the site as it takes to resolve any citation of these addresses, with any anchor.
pub fn site_for_addresses(edit tx: Tx, addresses: [Address]) -> Site {
  pages = holders(edit tx, addresses)
  site_in_force(edit tx, Scope { pages, sections: sections_ever_on(edit tx, pages) })
}

// The same without any sections, for citations that have no anchor.
pub fn site_without_sections(edit tx: Tx, addresses: [Address]) -> Site {
  site_in_force(edit tx, Scope { pages: holders(edit tx, addresses), sections: [] })
}

// As much of the site as it takes to tell where these sections are, on any day.
pub fn site_for_sections(edit tx: Tx, sections: [SectionKey]) -> Site {
  site_in_force(edit tx, Scope { pages: [], sections: copy sections })
}

fn site_in_force(edit tx: Tx, scope: Scope) -> Site {
  claim if succeeds { result.is_consistent() }

  Site.of(load(edit tx, scope)) catch _ {
    panic("the steps in force agree, since each change was checked")
  }
}

// The scope's part of the site, as it would be with these steps in force and without the changes in
// `except`. Fails with 409 if what's left disagrees.
pub fn site_if_revised(edit tx: Tx, scope: Scope, steps: [Step], except: [Int] = []) -> Site {
  others = load(edit tx, scope, except)
  Site.of(others + steps) catch conflict { fail refusals.of_conflict(conflict) }
}

// The days after this one on which anything happens in the scope, in order.
pub fn days_after(edit tx: Tx, scope: Scope, day: Date) -> List<Date> {
  claim if succeeds {
    result.is_sorted() and every later in result { later > day }
  }

  Set.of(load(edit tx, scope).map(step => step.on).filter(on => on > day)).keys().sorted()
}

pub data Addition { change_id: Int, steps: List<Step> }

// Takes some changes out of force and puts another in, or fails with 409 if the history would then
// disagree with itself. Nothing else writes to these tables.
pub fn revise(edit tx: Tx, removed: [Int] = [], added: Addition? = none) {
  steps = added?.steps else []
  touched = steps + steps_of(edit tx, removed)
  scope = affected_by(edit tx, touched)
  site = site_if_revised(edit tx, scope, steps, except: removed)

  tx.execute("delete from {StepRow.rows()} where change_id = any({removed})")
  tx.execute("delete from {HeirRow.rows()} where change_id = any({removed})")
  if added is some(addition) { save_steps(edit tx, addition.change_id, addition.steps) }
  save_stays(edit tx, site, pages_named(touched))
}

pub fn steps_of(edit tx: Tx, changes: [Int]) -> List<Step> {
  tx.all<json.AsText<Step>>("select body from {StepRow.rows()} where change_id = any({changes})")
    .map(body => copy body.value)
}

// What each step of these changes does, after the id of its change.
pub fn actions_of(edit tx: Tx, changes: [Int]) -> List<(Int, Action)> {
  tx.all<StepRow>("select * from {StepRow.rows()} where change_id = any({changes})")
    .map(row => (row.change_id, copy row.body.value.action.value))
}

fn save_steps(edit tx: Tx, change_id: Int, steps: [Step]) {
  var rows = List<StepRow>(), heirs = List<HeirRow>()
  for step in steps {
    action = step.action.value
    rows.push(StepRow {
      change_id,
      page: action.page(),
      section: action.section(),
      anchor: action.anchor(),
      body: json.AsText(copy step),
    })

    page = action.page() else continue
    for heir in action.heirs() else continue { heirs.push(HeirRow { change_id, page, heir }) }
  }

  _ = tx.insert_all(StepRow.rows(), rows)
  _ = tx.insert_all(HeirRow.rows(), heirs)
}

fn save_stays(edit tx: Tx, site: Site, pages: [PageKey]) {
  var rows = List<StayRow>()
  for page in pages {
    for stay in site.stays.get(page) else continue {
      rows.push(StayRow {
        page,
        address: stay.address,
        from_day: stay.from_date(),
        until_day: stay.until_date(),
      })
    }
  }

  tx.execute("delete from {StayRow.rows()} where page = any({pages})")
  _ = tx.insert_all(StayRow.rows(), rows)
}

fn pages_named(steps: [Step]) -> List<PageKey> {
  Set.of(steps.flat_map(step => step.action.value.pages())).keys()
}

pub fn cited_by(edit tx: Tx, citations: [Citation]) -> Scope {
  pages = holders(edit tx, citations.map(citation => citation.address))
  anchors = citations.filter_map(citation => citation.anchor)
  if anchors.is_empty() { return Scope { pages, sections: [] } }

  // Whether an unrecorded anchor is carried to a successor depends on the sections there. With the
  // whole family in the scope, `load` needn't walk a long lineage a second time.
  family = with_descendants(edit tx, pages)
  Scope { pages: family, sections: sections_at(edit tx, family, anchors) }
}

// Everything that these steps could disagree with. A section can be carried to any descendant of
// its page, and meet one that was carried from any ancestor of that.
pub fn affected_by(edit tx: Tx, steps: [Step]) -> Scope {
  named = pages_named(steps)
  moved = steps.filter_map(step => step.action.value.section())
  family = with_ancestors(edit tx, with_descendants(edit tx, named + pages_of(edit tx, moved)))
  neighbors = sections_on(edit tx, family)
  addresses = steps.filter_map(step => step.action.value.address())
    + tx.all<Address>("select address from {StayRow.rows()} where page = any({named})")

  Scope { pages: family + holders(edit tx, addresses), sections: moved + neighbors }
}

// All the steps of the scope's sections, of its pages and the sections' pages, and of their heirs.
// Nothing that those steps refer to is left out, so they make a Site by themselves, unless `except`
// names changes to leave out.
pub fn load(edit tx: Tx, scope: Scope, except: [Int] = []) -> List<Step> {
  family = with_descendants(edit tx, scope.pages + pages_of(edit tx, scope.sections))
  bodies = tx.all<json.AsText<Step>>("""
    select body from {StepRow.rows()}
    where ((section is null and page = any({family})) or section = any({scope.sections}))
      and change_id <> all({except})
    """)

  bodies.map(body => copy body.value)
}

// The sections that may ever have had one of these anchors on one of these pages.
fn sections_at(edit tx: Tx, pages: [PageKey], anchors: [Anchor]) -> List<SectionKey> {
  sources = with_ancestors(edit tx, pages)
  tx.all<SectionKey>("""
    select distinct section from {StepRow.rows()}
    where page = any({sources}) and anchor = any({anchors}) and section is not null
    """)
}

// The sections that may ever have been on one of these pages, whether put or carried there.
pub fn sections_ever_on(edit tx: Tx, pages: [PageKey]) -> List<SectionKey> {
  sections_on(edit tx, with_ancestors(edit tx, pages))
}

// The sections that a step has put on one of these pages.
fn sections_on(edit tx: Tx, pages: [PageKey]) -> List<SectionKey> {
  tx.all<SectionKey>("""
    select distinct section from {StepRow.rows()} where page = any({pages}) and section is not null
    """)
}

fn pages_of(edit tx: Tx, sections: [SectionKey]) -> List<PageKey> {
  tx.all<PageKey?>("select distinct page from {StepRow.rows()} where section = any({sections})")
    .filter_map(page => page)
}

fn holders(edit tx: Tx, addresses: [Address]) -> List<PageKey> {
  tx.all<PageKey>("select distinct page from {StayRow.rows()} where address = any({addresses})")
}

fn with_descendants(edit tx: Tx, pages: [PageKey]) -> List<PageKey> {
  tx.all<PageKey>("""
    with recursive family (member) as (
      select unnest({pages}::text[])
      union select heir from {HeirRow.rows()} join family on page = member)
    select member from family
    """)
}

fn with_ancestors(edit tx: Tx, pages: [PageKey]) -> List<PageKey> {
  tx.all<PageKey>("""
    with recursive family (member) as (
      select unnest({pages}::text[])
      union select page from {HeirRow.rows()} join family on heir = member)
    select member from family
    """)
}
