// Lists the links that a planned restructuring would harm (rule 8).
import error
import format { Flat }
import json { Json }
import time { Date }
import server/db { Tx }
import ./access { Reader }
import ./calendar
import ./changes { Change }
import ./history { Scope }
import ./impact { Forecast, Harm }
import ./links { Link, LinkView }
import ./listing { Cursor, Examined, Listing }
import ./names { Address }
import ./reliance
import ./resolve { Resolution }
import ./routes { Routes }

pub fn add_routes(edit router: any Routes of Text) {
  router.checked_query("GET /changes/:id/impact", list_harmed)
}

// `on` is the first day of the harm. The link's own resolution is for that day, with the plan in
// force.
data Harmed { link: Flat<LinkView>, on: Date, without_plan: Resolution }
Harmed is Json { writes_null = true }

fn Harmed.of(link: Link, take harm: Harm?) -> Harmed? {
  claim result?.on == harm?.on

  Harm { on, without_plan, with_plan } = try take harm
  Harmed { link: Flat(link.view_with(with_plan)), on, without_plan }
}

fn list_harmed(_: Reader, edit tx: Tx, id: Int, cursor: Cursor) -> Listing<Harmed> {
  comparison = Comparison.of(edit tx, changes.find(edit tx, id))
  addresses = comparison.addresses(edit tx)

  // Each link is resolved again for every day, so more days leave time for fewer batches.
  var effort = cursor.effort()
  effort.batches = effort.batches.ceil_div(comparison.days.size)

  listing.scan(cursor, effort, (after, count) => {
    batch = links.after_among(edit tx, addresses, after, count)
    forecast = comparison.forecast_for(edit tx, batch)
    batch.map(link => {
      harm = forecast.first_harm(link.citation(), comparison.days)
      Examined { id: link.id, item: Harmed.of(link, harm) }
    })
  })
}

// What a plan's report compares, whichever links it examines.
data Comparison {
  plan: Change,
  plan_day: Date,
  affected: Scope,
  days: List<Date>,
  set_aside: List<Int> = [],  // other changes that the site without the plan lacks too
}

fn Comparison.of(edit tx: Tx, take plan: Change) -> Comparison {
  claim if succeeds {
    result.days.is_sorted() and result.days.first() == result.plan_day
  }

  plan_day = plan.day_ahead(calendar.today())
    else fail error.conflict("this change isn't planned for a day to come", code: "not_ahead")
  if plan.status == :approved { return Comparison.of_approved(edit tx, plan, plan_day) }
  Comparison.of_proposal(edit tx, plan, plan_day)
}

// A proposal can put a link in the way of a later plan, which no editor will look at again.
fn Comparison.of_proposal(edit tx: Tx, take plan: Change, plan_day: Date) -> Comparison {
  affected = history.affected_by(edit tx, plan.steps.value)
  days = [plan_day] + history.days_after(edit tx, affected, plan_day)
  Comparison { plan, plan_day, affected, days }
}

// An approved plan can't be taken away from the changes that rely on it, so those of its day go
// with it. Those of later days have reports of their own, which take it into account.
fn Comparison.of_approved(edit tx: Tx, take plan: Change, plan_day: Date) -> Comparison {
  later = changes.approved_for_after(edit tx, plan_day)
  peers = changes.approved_for(edit tx, plan_day).filter(peer => peer != plan.id)
  reliant = reliance.reliant_on(edit tx, plan.id, eve_of(plan_day), peers, later)
  affected = history.affected_by(edit tx, plan.steps.value + history.steps_of(edit tx, reliant))
  Comparison { plan, plan_day, affected, days: [plan_day], set_aside: later + reliant }
}

// Only links to these can be harmed. Fails with 409 if a proposal no longer fits the history.
fn Comparison.addresses(self, edit tx: Tx) -> List<Address> {
  history.site_if_revised(edit tx, @affected, @plan.steps.value, except: [@plan.id]).all_addresses()
}

fn Comparison.forecast_for(self, edit tx: Tx, batch: [Link]) -> Forecast {
  scope = @affected.joined(history.cited_by(edit tx, batch.map(link => link.citation())))
  Forecast {
    without_plan: history.site_if_revised(edit tx, scope, [], except: @set_aside + [@plan.id]),
    with_plan: history.site_if_revised(edit tx, scope, @plan.steps.value, except: [@plan.id]),
    plan_day: @plan_day,
    eve: eve_of(@plan_day),
  }
}

fn eve_of(plan_day: Date) -> Date {
  plan_day.plus_days(-1) else panic("a plan's day is after today")
}
