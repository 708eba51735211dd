import random { Rng }
import ./model { MapItem, Model }
import ./sample { add_section, date, move_section, publish, remove_section, rename, retire, split }
import ./steps { Step }

fn map_of(steps: [Step], on: Int, choices: Map<Text, Choice> = Map()) -> List<MapItem> {
  site = Site.of(steps)
  chosen = Map.of_pairs(choices.map((place, choice) => (sample.place(place), copy choice)))
  items(site, site.all_addresses().sorted(), chosen, date(on)).map(each => MapItem {
    place: sample.written(each.place.value.address, each.place.value.anchor),
    action: each.action.name,
    targets: each.targets.map(home => sample.written(home.address, home.anchor)),
    choice: each.choice,
  })
}

fn lines(steps: [Step], choices: Map<Text, Choice> = Map()) -> List<Text> {
  map_of(steps, 99, choices).map(each => each.line())
}

test "an address is a conflict if one of its pages is gone and another isn't" {
  steps = [publish(0, "a", "/p"), retire(1, "a"), publish(2, "b", "/p"), rename(3, "b", "/q")]
  expect lines(steps) == ["/p conflict /q"]
  expect lines(steps[..] + [retire(4, "b")]) == ["/p gone", "/q gone"]
  expect lines(steps[..3]) == ["/p in_use"]
}

test "an anchor has an item unless its address's gives the same result" {
  steps = [
    publish(0, "a", "/p"),
    add_section(0, "kept", "a", "kept"),
    add_section(0, "lost", "a", "lost"),
    add_section(0, "renamed", "a", "Old"),
    rename(1, "a", "/q"),
    remove_section(1, "lost"),
    move_section(1, "renamed", "a", "new"),
  ]

  expect lines(steps) == ["/p redirect /q", "/p#Old redirect /q#new", "/p#lost gone"]
  expect lines(steps[..] + [publish(2, "b", "/p")])
    == ["/p in_use /q", "/p#Old redirect /q#new", "/p#kept redirect /q#kept", "/p#lost gone"]
}

test "a choice doesn't redirect the links that were cited after its page was split off" {
  steps = [
    publish(0, "a", "/p"),
    publish(0, "b", "/b"),
    publish(0, "c", "/c"),
    split(1, "a", ["a", "b"]),
    split(2, "a", ["a", "c"]),
    rename(3, "a", "/z"),
  ]

  expect lines(steps) == ["/p choose /z"]
  expect lines(steps, Map.of_pairs([("/p", Choice { page: "b", on: date(5) })]))
    == ["/p conflict /b /c /z"]
}

test "a place is gone once its chosen page is retired" {
  steps = model.opening(0) + [split(1, "c", ["a", "d"]), retire(3, "d")]
  expect lines(steps) == ["/r redirect /p", "/s gone"]
  expect lines(steps, Map.of_pairs([("/r", Choice { page: "d", on: date(2) })]))
    == ["/r gone", "/s gone"]
}

// A third of the tries split a page that carries on, since its links then differ within one stay.
fn random_history(edit rng: Rng) -> List<Step> {
  var steps = model.opening(0)
  for _ in 0..rng.between(10, 80) {
    day = rng.below(model.day_count)
    pages = rng.sample(model.page_keys, 2)
    tried = steps
      + if rng.chance(0.3) {
        [split(day, pages[0], pages)]
      } else {
        model.random_steps(edit rng, day)
      }

    if Model.of(tried, 0) is not none { steps = tried }
  }

  steps
}

// After a correction, a choice may name any page at all.
fn random_choices(edit rng: Rng, on: Int) -> Map<Text, Choice> {
  var choices = Map<Text, Choice>()
  for place in rng.sample(model.targets(), 12) {
    choices[place] = Choice {
      page: model.pick(edit rng, model.page_keys),
      on: date(rng.between(0, on)),
    }
  }

  choices
}

test "each day's map is what citing every place on every day gives" (seed: u64) {
  var rng = random.new(seed)
  steps = random_history(edit rng)
  plain = Model.of(steps, 0) else panic("each step was accepted")
  for on in 0..model.day_count {
    choices = random_choices(edit rng, on)
    expect map_of(steps, on, choices) == plain.redirect_map(on, choices)
  }
}

test "a browser that obeys the map lands, in one hop, on what its link meant" (seed: u64) {
  var rng = random.new(seed)
  (steps, on) = (random_history(edit rng), model.day_count - 1)
  plain = Model.of(steps, 0) else panic("each step was accepted")
  choices = random_choices(edit rng, on)
  listed = Map.of(map_of(steps, on, choices), each => (copy each.place, copy each))
  for place in model.targets() {
    links = plain.links_of(place, on, choices.get(place))
    if links.all(link => link.condition == "intact") { continue }

    path = place.cut('#').0
    obeyed = listed.get(place) else listed[path]
    kept_anchor = if listed.has(place) { "" } else { place[path.size..] }
    targets = obeyed.targets.map(target => "{target}{kept_anchor}")
    expect targets.all(target => plain.is_in_use(target, on))
    expect (obeyed.action == "in_use") == plain.is_in_use(place, on)
    if obeyed.action == "gone" { expect links.all(link => link.homes.is_empty()) }
    if obeyed.action != "redirect" { continue }

    for link in plain.links_of(place, on, none) {
      expect link.homes == targets or (choices.has(place) and link.homes.has(targets[0]))
    }
  }
}
