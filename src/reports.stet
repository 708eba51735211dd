// Lists of the links that need someone's attention.
import error
import format { Flat }
import json { Json }
import time { Date }
import server/db { Tx }
import server/http
import ./access { Reader }
import ./calendar
import ./changes
import ./condition
import ./history
import ./impact
import ./links { Link, LinkView }
import ./resolve { Resolution }
import ./routes { Routes }
import ./site { Site }

pub fn add_routes(edit router: any Routes of Text) {
  router.checked_query("GET /links", (_: Reader, edit tx: Tx, cursor: Cursor) => {
    list_links(edit tx, cursor, _ => true)
  })

  router.checked_query("GET /reports/changed-meaning", (_: Reader, edit tx: Tx, cursor: Cursor) => {
    list_links(edit tx, cursor, found => found.condition.is_misleading())
  })

  router.checked_query("GET /reports/broken", (_: Reader, edit tx: Tx, cursor: Cursor) => {
    list_links(edit tx, cursor, found => found.condition is :broken)
  })

  router.checked_query("GET /reports/unknown", (_: Reader, edit tx: Tx, cursor: Cursor) => {
    list_links(edit tx, cursor, found => found.condition is :unknown)
  })

  router.checked_query("GET /reports/ambiguous", (_: Reader, edit tx: Tx, cursor: Cursor) => {
    list_links(edit tx, cursor, found => found.outcome is :ambiguous)
  })

  router.checked_query("GET /changes/:id/impact", list_harmed)
}

const max_batch = 500

type Limit = Int where 1 <= it <= max_batch

data Cursor is http.Query { after: Int = 0, limit: Limit? = none }

// The list is complete only once `next` is none. Until then, pass it as `after`.
data Listing<T> { items: List<T>, next: Int? }
Listing<T: Json> is Json

// A request reads links a batch at a time, until it has enough to show or has read too many.
data Effort { batch_size: Int = max_batch, batches: Int = 40, enough: Int = 100 }

fn Cursor.effort(self) -> Effort {
  if @limit is some(limit) { Effort { batch_size: limit, batches: 1 } } else { Effort {} }
}

fn list_links(edit tx: Tx, cursor: Cursor, is_wanted: fn(Resolution) -> Bool) -> Listing<LinkView> {
  today = calendar.today()
  scan(cursor, cursor.effort(), (after, count) => {
    batch = links.after(edit tx, after, count)
    site = history.site_for(edit tx, batch.map(link => link.citation()))
    batch.map(link => {
      view = link.view(site, today)
      Examined { id: link.id, item: if is_wanted(view.resolution) { view } else { none } }
    })
  })
}

// The two sites are compared on each of the days, in order. The first is the plan's own, and `eve`
// is the day before that.
data Forecast { without_plan: Site, with_plan: Site, eve: Date, days: List<Date> }

// `on` is the first day of the harm. The link's own resolution is for that day, with the plan in
// force.
data Harmed { link: Flat<LinkView>, on: Date, without_plan: Resolution }
Harmed is Json { writes_null = true }

fn list_harmed(_: Reader, edit tx: Tx, id: Int, cursor: Cursor) -> Listing<Harmed> {
  change = changes.find(edit tx, id)
  on = change.day_ahead(calendar.today())
    else fail error.conflict("this change isn't planned for a day to come", code: "not_ahead")
  eve = on.plus_days(-1) else panic("a plan's day is after today")

  // An approved plan can't be taken away from the changes that rely on it, so those of its day go
  // with it. Those of later days have reports of their own, which take it into account.
  var later = List<Int>(), reliant = List<Int>()
  if change.status == :approved {
    later = changes.approved_for_after(edit tx, on)
    peers = changes.approved_for(edit tx, on).filter(peer => peer != id)
    reliant = history.reliant_on(edit tx, id, eve, peers, later)
  }

  plan = change.steps.value
  affected = history.affected_by(edit tx, plan + history.steps_of(edit tx, reliant))
  addresses = history.site_with(edit tx, affected, plan, except: [id]).all_addresses()

  // A proposal can put a link in the way of a later plan, which no editor will look at again.
  var days: List<Date> = [on]
  if change.status == :proposed { days += history.days_after(edit tx, affected, on) }

  var effort = cursor.effort()
  effort.batches = effort.batches.ceil_div(days.size)
  scan(cursor, effort, (after, count) => {
    batch = links.after_among(edit tx, addresses, after, count)
    scope = affected.joined(history.cited_by(edit tx, batch.map(link => link.citation())))
    forecast = Forecast {
      without_plan: history.site_with(edit tx, scope, [], except: later + reliant + [id]),
      with_plan: history.site_with(edit tx, scope, plan, except: [id]),
      eve,
      days,
    }

    batch.map(link => Examined { id: link.id, item: harm_to(link, forecast) })
  })
}

fn harm_to(link: Link, forecast: Forecast) -> Harmed? {
  proved require forecast.days.is_sorted()
  claim (result is not none) == any on in forecast.days { is_harmed_on(link, forecast, on) }
  claim if result is some(harmed) { is_harmed_on(link, forecast, harmed.on) }
  claim if result is some(harmed) {
    every on in forecast.days {
      if on < harmed.on { not is_harmed_on(link, forecast, on) }
    }
  }

  for on in forecast.days {
    view = link.view(forecast.with_plan, on)
    without_plan = link.view(forecast.without_plan, on).resolution
    if impact.is_harmed(without_plan, view.resolution)
        or (on == forecast.days[0] and helps_break(link, forecast, without_plan, view.resolution)) {
      return Harmed { link: Flat(view), on, without_plan }
    }
  }

  none
}

// If several plans of one day would each break a link, it fares no better without any one of them.
// So a link that stops being intact that day is put down to each plan that changes its resolution.
fn helps_break(
  link: Link,
  forecast: Forecast,
  without_plan: Resolution,
  with_plan: Resolution,
) -> Bool {
  with_plan.condition is not :intact
    and with_plan != without_plan
    and condition.of(forecast.with_plan, link.citation(), forecast.eve) is :intact
}

spec fn is_harmed_on(link: Link, forecast: Forecast, on: Date) -> Bool {
  on_the_eve = condition.of(forecast.with_plan, link.citation(), forecast.eve)
  without_plan = resolve.resolve(forecast.without_plan, link.citation(), on)
  with_plan = resolve.resolve(forecast.with_plan, link.citation(), on)
  breaks = on_the_eve is :intact and with_plan.condition is not :intact
  impact.is_harmed(without_plan, with_plan)
    or (forecast.days.first() == on and breaks and with_plan != without_plan)
}

data Examined<T> { id: Int, item: T? }

// `examine` looks at up to so many links after an id, in order.
fn scan<T: Copy + Owned, E>(
  cursor: Cursor,
  effort: Effort,
  examine: fn(Int, Int) -> List<Examined<T>> fails E,
) -> Listing<T> {
  var items = List<T>(), after = cursor.after
  for _ in 0..effort.batches {
    batch = examine(after, effort.batch_size)
    items.append(batch.filter_map(link => link.item))
    if batch.size < effort.batch_size { return Listing { items, next: none } }

    after = batch[batch.size - 1].id
    if items.size >= effort.enough { break }
  }

  Listing { items, next: after }
}
