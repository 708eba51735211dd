import ./sample {
  add_section, citation, date, merge, move_section, publish, remove_section, rename, retire, split,
}
import ./steps { Step }

// The condition of a link that was cited on day 0, once these steps have been taken.
fn after(target: Str, steps: [Step]) -> Condition {
  start = [publish(0, "a", "/a"), publish(0, "b", "/b"), add_section(0, "tls", "a", "tls")]
  of(Site.of(start[..] + steps), citation(target, 0), date(99))
}

test "a link is broken while its address is empty, and changed once a stranger has it" {
  target = each("/a", "/a#tls")
  leaves = each(rename(5, "a", "/z"), merge(5, "a", "b"), retire(5, "a"))
  expect after(target, []) == :intact
  expect after(target, [copy leaves]) == :broken
  expect after(target, [leaves, publish(6, "stranger", "/a")]) == :changed
}

test "a link is intact if its content comes back, or its heir takes the address" {
  target = each("/a", "/a#tls", "/a#unheard-of")
  expect after(target, [rename(5, "a", "/z"), rename(6, "a", "/a")]) == :intact
  expect after(target, [merge(5, "a", "b"), rename(5, "b", "/a")]) == :intact
  expect after(target, [merge(5, "b", "a")]) == :intact
}

test "a link to a page that was split shows only part of what was meant" {
  steps = [split(5, "a", ["a", "b"])]
  expect after("/a", steps) == :partial
  expect after("/a#tls", steps) == :intact and after("/b", steps) == :intact
}

test "a link to a section has changed if the page opens without that section" {
  leaves = each(
    move_section(5, "tls", "b", "tls"),
    move_section(5, "tls", "a", "https"),
    remove_section(5, "tls"),
  )

  expect after("/a#tls", [copy leaves]) == :changed and after("/a", [copy leaves]) == :intact
  expect after("/a#tls", [leaves, add_section(5, "stranger", "a", "tls")]) == :changed
}

test "a section that comes to an unrecorded anchor makes an intact link unknown, and no other" {
  arrives: List<Step> = each(
    [add_section(5, "new", "a", "setup")],
    [move_section(5, "tls", "a", "setup")],
    [add_section(0, "new", "b", "setup"), merge(5, "b", "a")],
  )

  expect after("/a#setup", arrives) == :unknown and after("/a", arrives) == :intact
  expect after("/a#setup", arrives + [split(9, "a", ["a", "c"]), publish(9, "c", "/c")]) == :partial

  leaves = arrives + [rename(9, "a", "/z")]
  expect after("/a#setup", leaves) == :broken
  expect after("/a#setup", leaves + [publish(9, "c", "/a"), add_section(9, "other", "c", "setup")])
    == :changed
}

test "an unrecorded anchor stays in doubt once a section has left it, however that came and went" {
  arrives: List<Step> = each(
    [add_section(5, "new", "a", "setup")],
    [add_section(0, "new", "b", "setup"), merge(5, "b", "a")],
    [add_section(0, "new", "b", "setup"), publish(0, "c", "/c"), split(5, "b", ["a", "c"])],
  )

  leaves = each(remove_section(6, "new"), move_section(6, "new", "a", "elsewhere"))
  expect after("/a#setup", arrives + [leaves]) == :unknown
}

test "a section raises doubt from its first day at an anchor, and only on its own page" {
  expect after("/a#setup", [add_section(99, "new", "a", "setup")]) == :unknown
  expect after("/a#setup", [add_section(100, "new", "a", "setup")]) == :intact

  came_and_went: List<Step> = [add_section(5, "new", "a", "setup"), remove_section(6, "new")]
  expect after("/a#setup", came_and_went + [merge(6, "a", "b"), rename(6, "b", "/a")]) == :intact
}

expect after("/z", [publish(5, "z", "/z")]) == :unknown
