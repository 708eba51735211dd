// Lists the links that a planned restructuring would harm (rule 8).
import error
import format { Flat }
import json { Json }
import time { Date }
import server/db { Tx }
import ./access { Reader }
import ./calendar
import ./changes
import ./condition
import ./history
import ./impact
import ./links { Link, LinkView }
import ./listing { Cursor, Examined, Listing }
import ./reliance
import ./resolve { Resolution }
import ./routes { Routes }
import ./site { Site }

pub fn add_routes(edit router: any Routes of Text) {
  router.checked_query("GET /changes/:id/impact", list_harmed)
}

// The two sites are compared on each of the days, in order. The first is the plan's own, and `eve`
// is the day before that.
data Forecast { without_plan: Site, with_plan: Site, eve: Date, days: List<Date> }

// `on` is the first day of the harm. The link's own resolution is for that day, with the plan in
// force.
data Harmed { link: Flat<LinkView>, on: Date, without_plan: Resolution }
Harmed is Json { writes_null = true }

fn list_harmed(_: Reader, edit tx: Tx, id: Int, cursor: Cursor) -> Listing<Harmed> {
  change = changes.find(edit tx, id)
  on = change.day_ahead(calendar.today())
    else fail error.conflict("this change isn't planned for a day to come", code: "not_ahead")
  eve = on.plus_days(-1) else panic("a plan's day is after today")

  // An approved plan can't be taken away from the changes that rely on it, so those of its day go
  // with it. Those of later days have reports of their own, which take it into account.
  var later = List<Int>(), reliant = List<Int>()
  if change.status == :approved {
    later = changes.approved_for_after(edit tx, on)
    peers = changes.approved_for(edit tx, on).filter(peer => peer != id)
    reliant = reliance.reliant_on(edit tx, id, eve, peers, later)
  }

  plan = change.steps.value
  affected = history.affected_by(edit tx, plan + history.steps_of(edit tx, reliant))
  addresses = history.site_with(edit tx, affected, plan, except: [id]).all_addresses()

  // A proposal can put a link in the way of a later plan, which no editor will look at again.
  var days: List<Date> = [on]
  if change.status == :proposed { days += history.days_after(edit tx, affected, on) }

  var effort = cursor.effort()
  effort.batches = effort.batches.ceil_div(days.size)
  listing.scan(cursor, effort, (after, count) => {
    batch = links.after_among(edit tx, addresses, after, count)
    scope = affected.joined(history.cited_by(edit tx, batch.map(link => link.citation())))
    forecast = Forecast {
      without_plan: history.site_with(edit tx, scope, [], except: later + reliant + [id]),
      with_plan: history.site_with(edit tx, scope, plan, except: [id]),
      eve,
      days,
    }

    batch.map(link => Examined { id: link.id, item: harm_to(link, forecast) })
  })
}

fn harm_to(link: Link, forecast: Forecast) -> Harmed? {
  proved require forecast.days.is_sorted()
  claim (result is not none) == any on in forecast.days { is_harmed_on(link, forecast, on) }
  claim if result is some(harmed) { is_harmed_on(link, forecast, harmed.on) }
  claim if result is some(harmed) {
    every on in forecast.days {
      if on < harmed.on { not is_harmed_on(link, forecast, on) }
    }
  }

  for on in forecast.days {
    view = link.view(forecast.with_plan, on)
    without_plan = link.view(forecast.without_plan, on).resolution
    if impact.is_harmed(without_plan, view.resolution)
        or (on == forecast.days[0] and helps_break(link, forecast, without_plan, view.resolution)) {
      return Harmed { link: Flat(view), on, without_plan }
    }
  }

  none
}

// If several plans of one day would each break a link, it fares no better without any one of them.
// So a link that stops being intact that day is put down to each plan that changes its resolution.
fn helps_break(
  link: Link,
  forecast: Forecast,
  without_plan: Resolution,
  with_plan: Resolution,
) -> Bool {
  with_plan.condition is not :intact
    and with_plan != without_plan
    and condition.of(forecast.with_plan, link.citation(), forecast.eve) is :intact
}

spec fn is_harmed_on(link: Link, forecast: Forecast, on: Date) -> Bool {
  on_the_eve = condition.of(forecast.with_plan, link.citation(), forecast.eve)
  without_plan = resolve.resolve(forecast.without_plan, link.citation(), on)
  with_plan = resolve.resolve(forecast.with_plan, link.citation(), on)
  breaks = on_the_eve is :intact and with_plan.condition is not :intact
  impact.is_harmed(without_plan, with_plan)
    or (forecast.days.first() == on and breaks and with_plan != without_plan)
}
