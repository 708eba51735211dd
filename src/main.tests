// The whole server against the model. Each request loads only part of the history, so this is what
// shows that it loads enough.
import json
import keys
import random { Rng }
import server/scenarios
import ./model { Model }
import ./scene { admin, with_server }
import ./steps { Step }

with scenarios, Keys, keys.KeyChecks = scene.test_keys()

// The model's calendar ends two days after today.
const today = scene.first_day
const start = today + 3 - model.day_count

data Cited { id: Int, target: Text, day: Int }

// The steps of each change that's in force, by its id.
type InForce = Map<Int, List<Step>>

fn model_of(in_force: InForce) -> Model? {
  Model.of(in_force.values().flat_map(steps => copy steps), start)
}

fn answer_in(resolution: json.Node) -> model.Answer {
  var homes = List<Text>()
  for home in resolution.at("successors").items() {
    anchor = home.at("anchor").opt_text().map(text => "#{text}") else ""
    homes.push("{home.at("address").text()}{anchor}")
  }

  model.Answer { homes, condition: resolution.at("condition").text() }
}

// Adds, withdraws or replaces a change, which has to be accepted just if the model accepts it.
fn revise_at_random(edit rng: Rng, edit in_force: InForce, links: [Cited]) {
  day = start + rng.below(model.day_count)
  steps = model.random_steps(edit rng, day)
  removed = if day <= today and rng.chance(0.25) { rng.sample(in_force.keys(), 1) } else { [] }
  var tried = copy in_force
  tried.retain((id, _) => not removed.has(id))

  if not removed.is_empty() and rng.chance(0.5) {
    is_sound = model_of(tried) is not none
    expect scene.withdraw(admin(), removed[0]).status() == if is_sound { 200 } else { 409 }
    if is_sound { in_force = tried }
    return
  }

  tried[0] = copy steps
  reply = if day <= today {
    scene.record(admin(), steps, removed)
  } else {
    scene.propose(admin(), steps)
  }

  planned = model_of(tried) else {
    expect reply.status() == 409
    return
  }

  id = reply.int_at("id")
  if day > today {
    harmed = harmed_links(model_of(in_force) else panic("it was accepted"), planned, links, day)
    expect scene.listed("/changes/{id}/impact") == harmed
    expect scene.approve(admin(), id).status() == 200
    expect scene.listed("/changes/{id}/impact") == harmed
  }

  _ = tried.swap_remove(0)
  tried[id] = steps
  in_force = tried
}

fn harmed_links(before: Model, after: Model, links: [Cited], day: Int) -> List<Int> {
  harmed = links.filter(link => {
    (was, now) =
      (before.answer(link.target, link.day, day), after.answer(link.target, link.day, day))
    is_worse = now.condition != was.condition
      and (was.condition == "intact" or now.condition == "changed" or now.condition == "broken")

    is_worse
      or (was.homes.size == 1 and now.homes.size > 1)
      or (was.homes.size > 0 and now.homes.is_empty())
  })

  harmed.map(link => link.id)
}

type Seed = Int where 0 <= it < 1_000_000

test "the server agrees with the model" (seed: Seed) {
  set_time_limit(5m)
  with_server(() => {
    var rng = random.new(u64(seed)), in_force: InForce = Map()
    for step in model.opening(start) {
      in_force[scene.record(admin(), [copy step]).int_at("id")] = [copy step]
    }

    links = model.targets().map(target => {
      day = rng.between(start, today)
      Cited { id: scene.cite(target, day), target, day }
    })

    for _ in 0..40 { revise_at_random(edit rng, edit in_force, links) }

    plain = model_of(in_force) else panic("each change was accepted")
    var misleading = List<Int>()
    for link in links {
      expected = plain.answer(link.target, link.day, today)
      shown = json.parse(admin().get("/links/{link.id}").body)
      expect answer_in(shown.at("resolution")) == expected
      if expected.condition == "changed" or expected.condition == "partial" {
        misleading.push(link.id)
      }
    }

    expect scene.listed("/reports/changed-meaning") == misleading
  })
}
