import random { Rng }
import ./model { Model }
import ./sample { add_section, merge, move_section, publish, remove_section, rename, split }
import ./steps { Step }

const plan_day = 3

// Plans are numbered by their position.
fn reliant(past: [Step], plans: [List<Step>], on: Int) -> List<Int> {
  var actions = List<Planned>()
  for plan, steps in plans {
    actions += steps.map(step => Planned { plan, action: copy step.action.value })
  }

  (site, day) = (Site.of(past), sample.date(plan_day - 1))
  var eve = Eve { addresses: Map() }
  eve.add_sections(site, day)
  for address in site.all_addresses() {
    eve.addresses[address] = site.addresses.holder(address, day.day_number()) else continue
  }

  left_waiting(eve, actions, peers_of(plans, on))
}

fn peers_of(plans: [List<Step>], plan: Int) -> List<Int> {
  List.filled_by(plans.size, at => at).filter(at => at != plan)
}

fn three_pages() -> List<Step> {
  [publish(0, "a", "/a"), publish(0, "b", "/b"), publish(0, "c", "/c")]
}

test "a merge relies on the plan that clears an anchor, on either page" {
  past = three_pages() + [add_section(0, "one", "a", "x"), add_section(0, "two", "b", "x")]
  clears = each(remove_section(plan_day, "one"), move_section(plan_day, "two", "c", "x"))
  expect reliant(past, [[clears], [merge(plan_day, "a", "b")]], on: 0) == [1]
}

test "a section that may be on two parts of a split isn't in its own way" {
  past = three_pages() + [add_section(0, "one", "a", "x"), split(1, "a", ["b", "c"])]
  expect reliant(past, [[remove_section(plan_day, "one")], [merge(plan_day, "b", "c")]], on: 0)
    == []
}

test "plans that only fit together can't be approved one at a time" {
  plans: List<List<Step>> = [
    [rename(plan_day, "c", "/z")],
    [rename(plan_day, "a", "/b")],
    [rename(plan_day, "b", "/a")],
  ]
  expect reliant(three_pages(), plans, on: 0) == [1, 2]
}

// The model tries each approval on the whole history.
fn reliant_by_model(past: [Step], plans: [List<Step>], on: Int) -> List<Int> {
  var steps = copy past, waiting = peers_of(plans, on)
  for _ in plans {
    for peer in copy waiting {
      if Model.of(steps + plans[peer], 0) is none { continue }
      steps += plans[peer]
      waiting.retain(each => each != peer)
    }
  }

  waiting
}

test "a random day's plans rely on each other as the model says, in any order" (seed: u64) {
  var rng = random.new(seed), past = model.opening(0), plans = List<List<Step>>()
  past += [add_section(0, "three", "c", "x")]
  for _ in 0..rng.below(8) {
    tried = past + model.random_steps(edit rng, rng.below(plan_day))
    if Model.of(tried, 0) is not none { past = tried }
  }

  var all = copy past
  for _ in 0..40 {
    steps = model.random_steps(edit rng, plan_day)
    if Model.of(all + steps, 0) is none { continue }
    all += steps
    if rng.chance(0.5) {
      plans.push(steps)
    } else {
      for step in steps { plans.push([copy step]) }
    }
  }

  rng.shuffle(edit plans)
  for on in 0..plans.size {
    expect reliant(past, plans, on) == reliant_by_model(past, plans, on)
  }
}
