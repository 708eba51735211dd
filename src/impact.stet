// What a planned restructuring would do to links.
import ./condition { Condition }
import ./resolve { Outcome, Resolution }

// A link is harmed if its readers would fare worse, or if this service could no longer send them to
// the right place. If it can't be judged, any change in what it shows may be for the worse.
pub fn is_harmed(without_plan: Resolution, with_plan: Resolution) -> Bool {
  spec was = without_plan.condition
  spec now = with_plan.condition
  spec stops_being_intact = was is :intact and now is not :intact
  spec goes_wrong = now != was and now is :broken | :changed
  spec loses_its_home = without_plan.outcome is :found and with_plan.outcome is :ambiguous
  spec vanishes = without_plan.outcome is :found | :ambiguous and with_plan.outcome is :gone
  spec may_go_wrong = (was is :unknown or now is :unknown) and without_plan.shown != with_plan.shown
  claim result == (stops_being_intact or goes_wrong or loses_its_home or vanishes or may_go_wrong)

  // Nobody who finds some of what was meant loses it, or starts to be misled, without a report.
  claim if was is :intact | :partial and now is :changed | :broken { result }
  claim if was is :broken and now is :changed { result }
  claim if without_plan == with_plan { not result }

  is_unknown = without_plan.condition is :unknown or with_plan.condition is :unknown
  harms_readers(without_plan.condition, with_plan.condition)
    or harms_resolving(without_plan.outcome, with_plan.outcome)
    or (is_unknown and without_plan.shown != with_plan.shown)
}

table harms_readers(before: Condition, after: Condition) -> Bool {
  :intact  | :partial or :changed or :broken or :unknown => true
  :partial | :changed or :broken => true
  :unknown | :changed or :broken => true
  :changed | :broken             => true
  :broken  | :changed            => true  // It would start to mislead.
  _        | _                   => false
}

table harms_resolving(before: Outcome, after: Outcome) -> Bool {
  :found     | :ambiguous or :gone => true
  :ambiguous | :gone               => true
  _          | _                   => false
}
