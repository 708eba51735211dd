import ./sample {
  add_section, address, date, merge, move_section, publish, remove_section, rename, retire, split,
}

fn Site.holder(self, path: Str, day: Int) -> PageKey? {
  @addresses.holder(address(path), date(day).day_number())
}

// What's wrong with the steps and on which day, which mustn't depend on their order.
fn problem_with(steps: [Step]) -> (Problem, Date)? {
  _ = Site.of(if each(true, false) { steps.reversed() } else { copy steps }) catch e {
    return (e.problem, e.on)
  }

  none
}

test "an address can be reused once it's free" {
  site = Site.of([publish(20, "b", "/x"), rename(10, "a", "/y"), publish(0, "a", "/x")])
  expect site.holder("/x", each(-1, 10, 19)) is none
  expect site.holder("/x", each(0, 9)) == "a" and site.holder("/y", 10) == "a"
  expect site.holder("/x", 20) == "b"
}

test "two pages can swap addresses" {
  before = [publish(0, "a", "/x"), publish(0, "b", "/y")]
  site = Site.of(before + [rename(5, "a", "/y"), rename(5, "b", "/x")])
  expect site.holder("/x", 5) == "b" and site.holder("/y", 5) == "a"
}

test "two pages can't share an address for even a day" {
  steps = [publish(0, "a", "/x"), retire(10, "a"), publish(9, "b", "/x/")]
  expect problem_with(steps) == (Problem.address_taken, date(9))
}

test "a key is never used again" {
  steps = [publish(0, "a", "/x"), retire(1, "a"), publish(2, "a", "/y")]
  expect problem_with(steps) == (Problem.key_taken, date(2))
}

test "nothing happens to a page before it's published or after it has ended" {
  life = [publish(0, "b", "/y"), publish(10, "a", "/x"), retire(20, "a")]
  day = each(9, 20, 21)
  step = each(rename(day, "a", "/z"), merge(day, "a", "b"), merge(day, "b", "a"))
  expect problem_with(life + [step]) == (Problem.no_such_page, date(day))
}

test "a page has one new address and one handover in a day" {
  pages = [publish(0, "a", "/x"), publish(0, "b", "/y"), split(1, "a", ["a", "b"])]
  expect problem_with(pages + [rename(1, "a", "/z")]) is none
  expect problem_with(pages + [rename(0, "a", "/z")]) == (Problem.twice_in_a_day, date(0))
  expect problem_with(pages + [split(1, "a", ["b", "a"])]) == (Problem.twice_in_a_day, date(1))
}

test "two pages can't vanish into each other" {
  steps = [publish(0, "a", "/x"), publish(0, "b", "/y"), merge(1, "a", "b"), merge(1, "b", "a")]
  expect problem_with(steps) == (Problem.no_such_page, date(1))
}

fn two_intros() -> List<Step> {
  [
    publish(0, "a", "/x"),
    publish(0, "b", "/y"),
    add_section(0, "a-intro", "a", "intro"),
    add_section(0, "b-intro", "b", "intro"),
  ]
}

test "a merge can't put two sections at one anchor" {
  merged = two_intros() + [merge(5, "a", "b")]
  expect problem_with(merged) == (Problem.anchor_taken, date(5))
  expect problem_with(merged + [move_section(6, "a-intro", "b", "more")])
    == (Problem.anchor_taken, date(5))
  expect problem_with(merged + [move_section(5, "a-intro", "b", "more")]) is none
  expect problem_with(merged + [remove_section(5, "b-intro")]) is none
}

test "a split keeps a section's anchor free on every part that may have it" {
  expect problem_with(two_intros() + [split(5, "a", ["a", "b"])]) is none
  expect problem_with(two_intros() + [publish(5, "c", "/z"), split(5, "a", ["c", "b"])])
    == (Problem.anchor_taken, date(5))
}

test "a section is added once, placed once a day on a live page, and removed for good" {
  steps = two_intros() + [remove_section(5, "a-intro")]
  for (step, problem) in [
    (add_section(9, "a-intro", "a", "new"), Problem.key_taken),
    (move_section(9, "a-intro", "a", "new"), Problem.no_such_section),
    (move_section(-1, "b-intro", "b", "new"), Problem.no_such_page),
    (remove_section(9, "unheard-of"), Problem.no_such_section),
    (move_section(0, "b-intro", "b", "new"), Problem.twice_in_a_day),
    (add_section(9, "new", "unheard-of", "new"), Problem.no_such_page),
  ] {
    expect problem_with(steps + [copy step]) == (problem, step.on)
  }
}
