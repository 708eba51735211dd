// What a planned restructuring would do to links.
import time { Date }
import ./condition { Condition }
import ./resolve { Outcome, Resolution }
import ./site { Site }
import ./steps { Step }

// The site on a plan's day, with every other change that's in force by then.
pub data Forecast { without_plan: Site, with_plan: Site }

// `others` are the steps in force, apart from the plan's own. Fails if the plan disagrees with
// them.
pub fn forecast(others: [Step], plan: [Step], on: Date) -> Forecast {
  with_plan = Site.of(others + plan)

  // Another change of that day may rely on an approved plan, as by taking an address that it frees.
  // They then can't be told apart, so they're compared with the day before.
  without_plan = Site.of(others.filter(step => step.on <= on)) catch _ {
    Site.of(others.filter(step => step.on < on))
  }

  Forecast { without_plan, with_plan }
}

// A link is harmed if its readers would fare worse, or if this service could no longer send them to
// the right place.
pub fn is_harmed(without_plan: Resolution, with_plan: Resolution) -> Bool {
  spec was = without_plan.condition
  spec now = with_plan.condition
  spec stops_being_intact = was is :intact and now is not :intact
  spec goes_wrong = was is not :unknown and now != was and now is :broken | :changed
  spec loses_its_home = without_plan.outcome is :found and with_plan.outcome is :ambiguous
  spec vanishes = without_plan.outcome is :found | :ambiguous and with_plan.outcome is :gone
  claim result == (stops_being_intact or goes_wrong or loses_its_home or vanishes)

  // Nobody who finds some of what was meant loses it, or starts to be misled, without a report.
  claim if was is :intact | :partial and now is :changed | :broken { result }
  claim if was is :broken and now is :changed { result }
  claim if without_plan == with_plan { not result }

  harms_readers(without_plan.condition, with_plan.condition)
    or harms_resolving(without_plan.outcome, with_plan.outcome)
}

table harms_readers(before: Condition, after: Condition) -> Bool {
  :intact  | :partial or :changed or :broken or :unknown => true
  :partial | :changed or :broken => true
  :changed | :broken             => true
  :broken  | :changed            => true  // It would start to mislead.
  _        | _                   => false
}

table harms_resolving(before: Outcome, after: Outcome) -> Bool {
  :found     | :ambiguous or :gone => true
  :ambiguous | :gone               => true
  _          | _                   => false
}
