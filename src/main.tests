// The whole server against the model. Each request loads only part of the history, so this is what
// shows that it loads enough.
import json
import keys
import random { Rng }
import server/scenarios
import ./changes { Status }
import ./follow { Choice, Content }
import ./model { Model }
import ./names { PageKey }
import ./sample
import ./scene { admin, with_server }
import ./steps { Step }

with scenarios, Keys, keys.KeyChecks = scene.test_keys()

// The model's calendar has four days up to a scene's first, and four that are still to come.
const start = scene.first_day - 3
const last_day = start + model.day_count - 1

data Cited { id: Int, target: Text, day: Int, choice: Choice? = none }
data Entry { status: Status, steps: List<Step>, day: Int }

// What the server should know by now.
data World {
  today: Int = scene.first_day,
  changes: Map<Int, Entry> = Map(),
  links: List<Cited> = [],
  place_choices: Map<Text, Choice> = Map(),
}

fn World.ids(self, statuses: [Status]) -> List<Int> {
  @changes.keys().filter(id => statuses.has(@changes[id].status))
}

fn World.approved_for(self, day: Int) -> List<Int> {
  @ids([:approved]).filter(id => @changes[id].day == day)
}

fn World.in_force(self, except: [Int] = []) -> List<Step> {
  @ids([:recorded, :approved])
    .filter(id => not except.has(id))
    .flat_map(id => copy @changes[id].steps)
}

// This is never shown a proposal, or a plan whose day is still to come.
fn World.as_of_today(self) -> Model {
  Model.of(@in_force().filter(step => step.on <= sample.date(@today)), start)
    else panic("each change was accepted")
}

fn Cited.answer(self, plain: Model, on: Int) -> model.Answer {
  plain.answer(@target, @day, on, @choice)
}

fn is_sound(steps: [Step]) -> Bool { Model.of(steps, start) is not none }

fn answer_in(resolution: json.Node) -> model.Answer {
  homes = resolution.at("successors").items().map(home => scene.place_in(home))
  shown = resolution.at("shown").decode<Content?>()
  model.Answer { homes, condition: resolution.at("condition").text(), shown }
}

// Records the steps, or proposes them if their day is still to come.
fn World.send(edit self, steps: [Step], day: Int, replaces: [Int] = []) {
  reply = if day <= @today {
    scene.record(admin(), steps, replaces)
  } else {
    scene.propose(admin(), steps)
  }

  is_allowed = is_sound(@in_force(except: replaces) + steps)
  expect reply.status() == if is_allowed { 201 } else { 409 }
  if not is_allowed { return }

  for id in replaces { @changes[id].status = :withdrawn }
  status: Status = if day <= @today { :recorded } else { :proposed }
  id = reply.int_at("id")
  @changes[id] = Entry { status, steps: copy steps, day }
  @check_impact(id)
}

fn World.approve(edit self, id: Int) {
  change = @changes[id]
  is_allowed =
    change.status == :proposed and change.day > @today and is_sound(@in_force() + change.steps)
  expect scene.approve(admin(), id).status() == if is_allowed { 200 } else { 409 }
  if is_allowed { @changes[id].status = :approved }
  @check_impact(id)
}

fn World.withdraw(edit self, id: Int) {
  is_allowed = @changes[id].status != :withdrawn and is_sound(@in_force(except: [id]))
  expect scene.withdraw(admin(), id).status() == if is_allowed { 200 } else { 409 }
  if is_allowed { @changes[id].status = :withdrawn }
}

fn World.choose(edit self, at: Int, page: PageKey) {
  (link, plain) = (@links[at], @as_of_today())
  homes = plain.answer(link.target, link.day, @today).homes
  is_allowed = homes.size > 1 and homes.any(home => plain.content_at(home, @today)?.page == page)
  expect scene.choose(admin(), link.id, Text(page)).status() == if is_allowed { 204 } else { 409 }
  if is_allowed { @links[at].choice = Choice { page, on: sample.date(@today) } }
}

fn World.clear_choice(edit self, at: Int) {
  expect admin().delete("/links/{@links[at].id}/choice").status() == 204
  @links[at].choice = none
}

// Most tries go to the links that have something to choose between.
fn World.choose_at_random(edit self, edit rng: Rng) {
  plain = @as_of_today()
  for at in 0..@links.size {
    if @links[at].choice is not none and rng.chance(0.1) { @clear_choice(at) }
    if @links[at].answer(plain, @today).homes.size > 1 or rng.chance(0.1) {
      @choose(at, model.pick(edit rng, model.page_keys))
    }
  }
}

fn World.choose_for_places(edit self, edit rng: Rng) {
  plain = @as_of_today()
  for place in model.targets() {
    if @place_choices.has(place) and rng.chance(0.1) {
      expect scene.clear_choice_for(admin(), place).status() == 204
      _ = @place_choices.swap_remove(place)
    }

    item = plain.map_item(place, @today) else continue
    tries = if item.action == "choose" { 3 } else if rng.chance(0.3) { 1 } else { 0 }
    for page in rng.sample(model.page_keys, tries) {
      is_allowed = item.action == "choose"
        and item.targets.any(home => plain.content_at(home, @today)?.page == page)
      expect scene.choose_for(admin(), place, Text(page)).status()
        == if is_allowed { 204 } else { 409 }
      if is_allowed {
        @place_choices[place] = Choice { page, on: sample.date(@today) }
      }
    }
  }
}

fn World.act_at_random(edit self, edit rng: Rng) {
  match rng.below(12) {
    0 | 1 => for id in rng.sample(@ids([:proposed]), 2) { @approve(id) }
    2 => @approve(model.pick(edit rng, @changes.keys()))
    3 => @withdraw(model.pick(edit rng, @changes.keys()))
    4 | 5 => @choose_at_random(edit rng)
    else => {
      day = if rng.chance(0.2) { @today } else { rng.between(start, last_day) }
      replaces = if day <= @today and rng.chance(0.15) {
        rng.sample(@ids([:recorded, :approved]), 1)
      } else {
        []
      }

      @send(model.random_steps(edit rng, day), day, replaces)
    }
  }
}

fn harmed_links(before: Model, after: Model, links: [Cited], plan_day: Int, day: Int) -> List<Int> {
  harmed = links.filter(link => {
    (was, now) = (link.answer(before, day), link.answer(after, day))
    is_worse = now.condition != was.condition
      and (was.condition == "intact" or now.condition == "changed" or now.condition == "broken")

    is_unknown = was.condition == "unknown" or now.condition == "unknown"
    breaks_that_day = day == plan_day
      and link.answer(after, day - 1).condition == "intact"
      and now.condition != "intact"

    is_worse
      or (breaks_that_day and was != now)
      or (is_unknown and was.shown != now.shown)
      or (was.homes.size == 1 and now.homes.size > 1)
      or (was.homes.size > 0 and now.homes.is_empty())
  })

  harmed.map(link => link.id)
}

fn World.check_impact(self, id: Int) {
  (change, others, path) = (@changes[id], @in_force(except: [id]), "/changes/{id}/impact")
  is_ahead = change.status != :withdrawn and change.day > @today
  if not is_ahead or not is_sound(others + change.steps) {
    expect admin().get(path).status() == 409
    return
  }

  after = Model.of(others + change.steps, start) else panic("it's sound")

  // An editor is told of all the harm that an approval would do, on whichever day that comes.
  if change.status == :proposed {
    plain = Model.of(others, start) else panic("those were accepted")
    var first_harmed = Map<Int, Int>()
    for day in @today..=last_day {
      for link in harmed_links(plain, after, @links, change.day, day) {
        if not first_harmed.has(link) { first_harmed[link] = day }
      }
    }

    report = scene.whole_list(path)
    expect scene.ids_in(report) == first_harmed.keys().sorted()
    for at, link in scene.ids_in(report) {
      expect report.text_at("items.{at}.on") == "{sample.date(first_harmed[link])}"
    }

    return
  }

  (before, report) = (@without_plan(id), scene.whole_list(path))
  harmed = harmed_links(before, after, @links, change.day, change.day)
  expect scene.ids_in(report) == harmed

  items = json.parse(report.body)
  for at, link in @links.filter(each => harmed.has(each.id)) {
    item = items.at("items").item(at)
    expect answer_in(item.at("without_plan")) == link.answer(before, change.day)
    expect answer_in(item.at("resolution")) == link.answer(after, change.day)
  }
}

// The site up to a plan's day, with these changes left out, if it can do without them.
fn World.without(self, left_out: [Int], day: Int) -> Model? {
  Model.of(@in_force(except: left_out).filter(step => step.on <= sample.date(day)), start)
}

// If the site can't do without just this plan, the others of its day are approved again one at a
// time, the oldest first, for as long as any of them fits.
fn World.without_plan(self, id: Int) -> Model {
  day = @changes[id].day
  if @without([id], day) is some(plain) { return plain }

  peers = @approved_for(day).filter(each => each != id)
  var left_out = peers + [id]
  for _ in peers {
    for peer in peers {
      rest = left_out.filter(each => each != peer)
      if @without(rest, day) is not none { left_out = rest }
    }
  }

  @without(left_out, day) else panic("each of them fitted")
}

fn World.check_links(self) {
  plain = @as_of_today()
  for link in @links {
    shown = json.parse(admin().get("/links/{link.id}").body)
    expect answer_in(shown.at("resolution")) == link.answer(plain, @today)

    // A choice binds only its own link, and not a question about the same citation.
    resolved = json.parse(scene.resolved(link.target, link.day).body)
    expect answer_in(resolved.root()) == plain.answer(link.target, link.day, @today)
  }

  expect scene.listed("/reports/changed-meaning")
    == @links_where(answer => answer.condition == "changed" or answer.condition == "partial")
  expect scene.listed("/reports/broken") == @links_where(answer => answer.condition == "broken")
  expect scene.listed("/reports/unknown") == @links_where(answer => answer.condition == "unknown")
  expect scene.listed("/reports/ambiguous") == @links_where(answer => answer.homes.size > 1)
}

fn World.links_where(self, is_wanted: fn(model.Answer) -> Bool) -> List<Int> {
  plain = @as_of_today()
  @links.filter(link => is_wanted(link.answer(plain, @today))).map(link => link.id)
}

fn World.check_redirects(self, on: Int, limit: Int) {
  due = @without([], on) else panic("each change was accepted")
  expected = due.redirect_map(on, @place_choices)
  expect scene.map_items("on={sample.date(on)}&limit={limit}") == expected

  lines = expected
    .filter(item => item.action == "redirect" and not item.place.has('#'))
    .map(item => "{item.place} {item.targets[0]} 301\n")
  expect admin().get("/redirects/file?on={sample.date(on)}").body == lines.join("")
}

fn World.check_changes(self) {
  for status in Status.all {
    first_page = admin().get("/changes?status={status.name}")
    expect scene.ids_in(first_page) == @ids([status]).first_items(20)
  }

  for id in @ids([:proposed, :approved]) { @check_impact(id) }
  for day in @today + 1..=last_day { @check_nothing_breaks_unreported(day) }
}

// However a day's plans share the blame, an editor who reads all of their reports sees each link
// that stops working on that day.
fn World.check_nothing_breaks_unreported(self, day: Int) {
  planned = Model.of(@in_force(), start) else panic("each change was accepted")
  reported = @approved_for(day).flat_map(id => scene.listed("/changes/{id}/impact"))
  for link in @links.filter(each => each.answer(planned, day - 1).condition == "intact") {
    if ["changed", "partial", "broken"].has(link.answer(planned, day).condition) {
      expect reported.has(link.id)
    }
  }
}

// Any mix of filters lists just the changes that fit them all.
fn World.check_filter(self, edit rng: Rng) {
  var query = List<Text>(), ids = @changes.keys()
  if rng.chance(0.5) {
    status = model.pick(edit rng, Status.all)
    query.push("status={status.name}")
    ids = @ids([status])
  }

  page = Text(model.pick(edit rng, model.page_keys))
  section = Text(model.pick(edit rng, model.section_keys))
  for (field, key) in [("page", page), ("section", section)] {
    if rng.chance(0.5) { continue }
    query.push("{field}={key}")
    ids.retain(id => json.encode(@changes[id].steps).contains(json.quote(key)))
  }

  expect scene.ids_in(admin().get("/changes?{query.join("&")}")) == ids.first_items(20)
}

fn World.live_a_day(edit self, edit rng: Rng, actions: Int) {
  for _ in 0..actions { @act_at_random(edit rng) }
  @check_links()
  @check_changes()
  @check_filter(edit rng)
  @choose_for_places(edit rng)
  @check_redirects(on: rng.between(@today, last_day), limit: rng.between(1, 3))
}

type Seed = Int where 0 <= it < 1_000_000

test "the server agrees with the model, as the days go by" (seed: Seed) {
  set_time_limit(5m)
  with_server(() => {
    var rng = random.new(u64(seed)), world = World {}
    for step in model.opening(start) { world.send([copy step], start) }

    world.links = model.targets().map(target => {
      day = rng.between(start - 1, scene.first_day)
      Cited { id: scene.cite(target, day), target, day }
    })

    world.live_a_day(edit rng, actions: 60)
    while world.today < last_day {
      scene.pass_days(1)
      world.today += 1
      world.check_links()

      // It's too late to approve a plan on its day, but not to withdraw it.
      for id in world.ids([:proposed, :approved])
          .filter(id => world.changes[id].day == world.today) {
        world.approve(id)
        if rng.chance(0.3) { world.withdraw(id) }
      }

      world.live_a_day(edit rng, actions: 15)
    }
  })
}

// The opening site, with links to each target from its first day, and from before its history.
fn World.with_old_links() -> World {
  var world = World {}
  world.send(model.opening(start), start)
  for day in [start, start - 1] {
    world.links += model.targets().map(target => Cited { id: scene.cite(target, day), target, day })
  }

  world
}

fn World.schedule(edit self, steps: [Step], day: Int) {
  @send(steps, day)
  for id in @ids([:proposed]) { @approve(id) }
}

test "each plan's report agrees with the model, when many plans are close together" (seed: Seed) {
  set_time_limit(5m)
  with_server(() => {
    var rng = random.new(u64(seed)), world = World.with_old_links()
    for _ in 0..25 {
      day = world.today + rng.between(1, 2)
      world.schedule(model.random_steps(edit rng, day), day)
    }

    world.check_changes()
  })
}

// One page leaves its address, and another takes it.
fn World.random_takeover(self, edit rng: Rng, day: Int) -> List<Step> {
  (paths, heir) = (rng.sample(model.paths, 2), model.pick(edit rng, model.page_keys))
  arrives = if rng.chance(0.5) {
    sample.publish(day, heir, paths[0])
  } else {
    sample.rename(day, heir, paths[0])
  }

  holder = @as_of_today().content_at(paths[0], @today) else return [arrives]
  [arrives, sample.rename(day, holder.page, paths[1])]
}

test "a busy day's reports agree with the model, and miss no link between them" (seed: Seed) {
  set_time_limit(5m)
  with_server(() => {
    var rng = random.new(u64(seed)), world = World.with_old_links()
    for _ in 0..10 {
      past = rng.between(start, world.today)
      world.send(model.random_steps(edit rng, past), past)
    }

    day = world.today + rng.between(1, 2)
    for _ in 0..60 {
      steps = if rng.chance(0.3) {
        world.random_takeover(edit rng, day)
      } else {
        model.random_steps(edit rng, day)
      }

      if world.approved_for(day).size < 7 and is_sound(world.in_force() + steps) {
        world.schedule(steps, day)
      }
    }

    world.check_changes()
  })
}

test "each proposal's report agrees with the model, when later plans are approved" (seed: Seed) {
  set_time_limit(5m)
  with_server(() => {
    var rng = random.new(u64(seed)), world = World.with_old_links()

    // Links that are already broken aren't harmed by a mere move, so any harm comes later.
    today = world.today
    world.send([sample.rename(today, "a", "/t"), sample.rename(today, "b", "/u")], today)
    for day in today + 2..=last_day {
      for _ in 0..2 { world.schedule(model.random_steps(edit rng, day), day) }
    }

    for _ in 0..20 {
      world.send(model.random_steps(edit rng, today + 1), today + 1)
    }
  })
}
