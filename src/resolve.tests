import random { Rng }
import ./follow { Choice }
import ./model { Model }
import ./sample {
  add_section, date, merge, move_section, publish, remove_section, rename, retire, split,
}
import ./names { PageKey }
import ./steps { Step }

// The outcome and the successors' addresses, in a line.
fn answer(steps: [Step], target: Str, cited: Int, today: Int) -> Text {
  found = resolve(Site.of(steps), sample.citation(target, cited), date(today))
  ([Text(found.outcome.name)] + successors(found)).join(" ")
}

fn successors(found: Resolution) -> List<Text> {
  found.successors.map(home => sample.written(home.address, home.anchor))
}

test "a reused address leads where its content went, by the day that it was cited" {
  steps = [
    publish(0, "rest", "/api"),
    rename(10, "rest", "/legacy"),
    publish(20, "graphql", "/api"),
    rename(30, "rest", "/archive/rest"),
  ]

  expect answer(steps, "/api", each(0, 9), 99) == "found /archive/rest"
  expect answer(steps, "/api", each(-1, 10, 19), 99) == "unknown"
  expect answer(steps, "/api", 20, 99) == "found /api"
  expect answer(steps, "/api", 0, 29) == "found /legacy"
}

test "a split lists each part that's left, once" {
  steps = [
    publish(0, "guide", "/guide"),
    split(10, "guide", ["c", "b", "a"]),
    publish(10, "a", "/a"),
    publish(10, "b", "/b"),
    publish(10, "c", "/c"),
    merge(20, "c", "a"),
    retire(30, "b"),
    retire(40, "a"),
  ]

  expect answer(steps, "/guide", 0, 10) == "ambiguous /a /b /c"
  expect answer(steps, "/guide", 0, 20) == "ambiguous /a /b"
  expect answer(steps, "/guide", 0, 30) == "found /a"
  expect answer(steps, "/guide", 0, 40) == "gone"
}

// A guide with three sections, which is split on day 10. Only one section's place is recorded.
fn split_guide(parts: List<PageKey>) -> List<Step> {
  [
    publish(0, "guide", "/guide"),
    add_section(0, "install", "guide", "install"),
    add_section(0, "faq", "guide", "faq"),
    add_section(0, "news", "guide", "news"),
    publish(10, "a", "/a"),
    publish(10, "b", "/b"),
    split(10, "guide", parts),
    move_section(10, "install", "b", "setup"),
    remove_section(10, "news"),
  ]
}

test "a section is followed when its page is split, and through what happens afterward" {
  steps = split_guide(["a", "b"]) + [merge(20, "b", "a"), rename(30, "a", "/c"), retire(40, "a")]
  expect answer(steps, "/guide#install", 0, 9) == "found /guide#install"
  expect answer(steps, "/guide#install", 0, 10) == "found /b#setup"
  expect answer(steps, "/guide#install", 0, 30) == "found /c#setup"
  expect answer(steps, "/a#setup", 20, 30) == "found /c#setup"
  expect answer(steps, "/guide#install", 0, 40) == "gone"
  expect answer(steps, "/guide#news", 0, 10) == "gone"
}

test "a section that a split doesn't place may be in any part, until its move is recorded" {
  steps = split_guide(["a", "b"])
  expect answer(steps, "/guide#faq", 0, 99) == "ambiguous /a#faq /b#faq"
  expect answer(steps, "/b#faq", 50, 99) == "found /b#faq"
  expect answer(steps + [move_section(10, "faq", "a", "faq")], "/guide#faq", 0, 99)
    == "found /a#faq"
}

test "a section stays on a page that carries on after a split" {
  steps = split_guide(["guide", "b"])
  expect answer(steps, "/guide#faq", 0, 99) == "found /guide#faq"
  expect answer(steps, "/guide#install", 0, 99) == "found /b#setup"
  expect answer(steps, "/guide", 0, 99) == "ambiguous /b /guide"
}

test "a reused anchor means the section that had it then" {
  steps = split_guide(["guide", "b"]) + [add_section(20, "plugins", "guide", "install")]
  expect answer(steps, "/guide#install", 9, 99) == "found /b#setup"
  expect answer(steps, "/guide#install", 20, 99) == "found /guide#install"
}

test "an anchor that no section had is followed as its page, and carried along" {
  expect answer(split_guide(["a", "b"]), "/guide#unheard-of", 0, 99)
    == "ambiguous /a#unheard-of /b#unheard-of"
  expect answer(split_guide(["guide", "b"]), "/guide#unheard-of", 0, 99)
    == "ambiguous /b#unheard-of /guide#unheard-of"

  // These sections had left their anchors by the day that they were cited.
  expect answer(split_guide(["guide", "b"]), "/guide#install", 10, 99) == "found /guide#install"
  expect answer(split_guide(["guide", "b"]), "/guide#news", 10, 99) == "found /guide#news"
}

test "an unrecorded anchor is left off a successor just while a section has it there" {
  steps = split_guide(["a", "b"]) + [remove_section(20, "install")]
  expect answer(steps, "/guide#setup", 0, 9) == "found /guide#setup"
  expect answer(steps, "/guide#setup", 0, each(10, 19)) == "ambiguous /a#setup /b"
  expect answer(steps, "/guide#setup", 0, 20) == "ambiguous /a#setup /b#setup"
}

test "an unrecorded anchor is left off a part of a split that may have a section there" {
  steps = split_guide(["a", "b"]) + [publish(0, "c", "/c"), merge(5, "c", "guide")]
  expect answer(steps, "/c#faq", 0, 99) == "ambiguous /a /b"
}

// Each step has to be accepted just if the model accepts it.
fn random_history(edit rng: Rng) -> (Site, Model) {
  var steps = model.opening(0)
  for _ in 0..30 {
    tried = steps + model.random_steps(edit rng, rng.below(model.day_count))
    is_accepted = {
      _ = Site.of(tried)
      true
    } catch _ {
      false
    }

    expect is_accepted == (Model.of(tried, 0) is not none)
    if is_accepted { steps = tried }
  }

  (Site.of(steps), Model.of(steps, 0) else panic("each step was accepted"))
}

fn as_answer(found: Resolution) -> model.Answer {
  model.Answer { homes: successors(found), condition: found.condition.name, shown: found.shown }
}

test "random histories are accepted and resolved as the model says" (seed: u64) {
  var rng = random.new(seed)
  (site, plain) = random_history(edit rng)
  today = rng.between(model.day_count / 2, model.day_count - 1)
  for target in model.targets() {
    for cited in -1..=today {
      found = resolve(site, sample.citation(target, cited), date(today))
      expect as_answer(found) == plain.answer(target, cited, today)
    }
  }
}

// After a correction, a choice may name any page at all.
test "every choice on every day is followed as the model says" (seed: u64) {
  var rng = random.new(seed)
  (site, plain) = random_history(edit rng)
  today = rng.between(model.day_count / 2, model.day_count - 1)
  for target in ["/p", "/q", "/r", "/p#x", "/q#y"] {
    for page in model.page_keys {
      for day in 0..model.day_count {
        choice = Choice { page, on: date(day) }
        found = resolve(site, Citation { ..sample.citation(target, 0), choice }, date(today))
        expect as_answer(found) == plain.answer(target, 0, today, choice)
      }
    }
  }
}
