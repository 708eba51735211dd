import ./sample { add_section, date, merge, move_section, publish, remove_section, rename, split }
import ./steps { Step }

fn days(steps: [Step], target: Str, on: Int, choice: Choice? = none) -> List<Int> {
  sample.place(target)
    .sample_days(Site.of(steps), choice, date(on))
    .map(day => day - date(0).day_number())
}

test "each of an address's stays is cited, up to the map's day" {
  steps = [
    publish(0, "a", "/p"),
    rename(10, "a", "/q"),
    publish(20, "b", "/p"),
    merge(30, "b", "a"),
    rename(30, "a", "/p"),
  ]

  expect days(steps, "/p", 30).sorted() == [0, 20, 30]
  expect days(steps, "/p", 29) == [0, 20]
  expect days(steps, "/q", 9) == [] and days(steps, "/p#x", 99) == []
}

test "an anchor is cited only while a section has it at that address" {
  steps = [
    publish(0, "a", "/p"),
    add_section(5, "one", "a", "x"),
    move_section(10, "one", "a", "y"),
    add_section(15, "two", "a", "x"),
    rename(20, "a", "/q"),
    remove_section(20, "one"),
  ]

  expect days(steps, "/p#x", 99) == [5, 15] and days(steps, "/p#y", 99) == [10]
  expect days(steps, "/q#x", 99) == [20] and days(steps, "/q#y", 99) == []
  expect sample.place("/q#x").is_in_use(Site.of(steps), date(20).day_number())
  expect not sample.place(each("/q#y", "/p")).is_in_use(Site.of(steps), date(20).day_number())
}

test "a much-split page is cited at each end of its stay, unless a choice binds only some links" {
  var steps: List<Step> = [publish(0, "a", "/p"), rename(40, "a", "/a")]
  parts: List<PageKey> = ["b", "c", "d"]
  for at, part in parts {
    steps += [publish(0, part, "/{part}"), split(10 * (at + 1), "a", ["a", part])]
  }

  expect days(steps, "/p", 99) == [0, 39]
  expect days(steps, "/p", 99, Choice { page: "a", on: date(50) }) == [0, 39]
  expect days(steps, "/p", 99, Choice { page: "b", on: date(50) }) == [0, 10, 20, 30]
}

expect ["/B", "/a", "/a#Z", "/a#x", "/a-b", "/a/b"]
  .map(target => sample.place(target).sort_key())
  .is_sorted()
