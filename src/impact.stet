// What a planned restructuring would do to links.
import time { Date }
import ./condition { Condition }
import ./follow { Citation }
import ./resolve { Outcome, Resolution, resolve }
import ./site { Site }

// The site as it would be without a plan and with it. `eve` is the day before the plan's.
pub data Forecast { without_plan: Site, with_plan: Site, plan_day: Date, eve: Date }

// How a link would resolve on a day that the plan harms it.
pub data Harm { on: Date, without_plan: Resolution, with_plan: Resolution }

pub fn Forecast.first_harm(self, citation: Citation, days: [Date]) -> Harm? {
  proved require days.is_sorted()
  claim (result is not none) == any on in days { @harms_on(citation, on) }
  claim if result is some(harm) { @harms_on(citation, harm.on) }
  claim if result is some(harm) {
    every on in days {
      if on < harm.on { not @harms_on(citation, on) }
    }
  }

  for on in days {
    with_plan = resolve(@with_plan, citation, on)
    without_plan = resolve(@without_plan, citation, on)
    if is_harmed(without_plan, with_plan)
        or (on == @plan_day and @helps_break(citation, without_plan, with_plan)) {
      return Harm { on, without_plan, with_plan }
    }
  }

  none
}

spec fn Forecast.harms_on(self, citation: Citation, on: Date) -> Bool {
  on_the_eve = condition.of(@with_plan, citation, @eve)
  without_plan = resolve(@without_plan, citation, on)
  with_plan = resolve(@with_plan, citation, on)
  breaks = on_the_eve is :intact and with_plan.condition is not :intact
  is_harmed(without_plan, with_plan) or (on == @plan_day and breaks and with_plan != without_plan)
}

// If several plans of one day would each break a link, it fares no better without any one of them.
// So a link that stops being intact that day is put down to each plan that changes its resolution.
fn Forecast.helps_break(
  self,
  citation: Citation,
  without_plan: Resolution,
  with_plan: Resolution,
) -> Bool {
  with_plan.condition is not :intact
    and with_plan != without_plan
    and condition.of(@with_plan, citation, @eve) is :intact
}

// A link is harmed if its readers would fare worse, or if this service could no longer send them to
// the right place. If it can't be judged, any change in what it shows may be for the worse.
pub fn is_harmed(without_plan: Resolution, with_plan: Resolution) -> Bool {
  spec was = without_plan.condition
  spec now = with_plan.condition
  spec stops_being_intact = was is :intact and now is not :intact
  spec goes_wrong = now != was and now is :broken | :changed
  spec loses_its_home = without_plan.outcome is :found and with_plan.outcome is :ambiguous
  spec vanishes = without_plan.outcome is :found | :ambiguous and with_plan.outcome is :gone
  spec may_go_wrong = (was is :unknown or now is :unknown) and without_plan.shown != with_plan.shown
  claim result == (stops_being_intact or goes_wrong or loses_its_home or vanishes or may_go_wrong)

  // These follow from the claim above, but would catch a slip in its terms. Nobody who finds some
  // of what was meant loses it, or starts to be misled, without a report. And a plan isn't blamed
  // for a link that it makes no difference to.
  claim if was is :intact | :partial and now is :changed | :broken { result }
  claim if was is :broken and now is :changed { result }
  claim if without_plan == with_plan { not result }

  is_unknown = without_plan.condition is :unknown or with_plan.condition is :unknown
  harms_readers(without_plan.condition, with_plan.condition)
    or harms_resolving(without_plan.outcome, with_plan.outcome)
    or (is_unknown and without_plan.shown != with_plan.shown)
}

table harms_readers(before: Condition, after: Condition) -> Bool {
  :intact  | :partial or :changed or :broken or :unknown => true
  :partial | :changed or :broken => true
  :unknown | :changed or :broken => true
  :changed | :broken             => true
  :broken  | :changed            => true  // It would start to mislead.
  _        | _                   => false
}

table harms_resolving(before: Outcome, after: Outcome) -> Bool {
  :found     | :ambiguous or :gone => true
  :ambiguous | :gone               => true
  _          | _                   => false
}
