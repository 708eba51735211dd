fn lineage_of(handovers: [(PageKey, Int, List<PageKey>)]) -> Lineage {
  var lineage = Lineage {}
  for (page, day, heirs) in handovers {
    lineage.handovers.get_or_insert(page, []).push(Handover { day, heirs })
  }

  lineage
}

fn Lineage.listed(self, page: PageKey, from: Int, to: Int) -> Text {
  @successors(page, from, to).keys().sorted().map(key => Text(key)).join(" ")
}

test "a page is followed through a split, a merge and a retirement" {
  lineage = lineage_of([("a", 10, ["b", "c", "d"]), ("c", 30, []), ("d", 20, ["b"])])
  expect lineage.listed("a", 0, 9) == "a"
  expect lineage.listed("a", 0, 10) == "b c d"
  expect lineage.listed("a", 0, 29) == "b c"
  expect lineage.listed("a", 0, 30) == "b"
  expect lineage.listed("c", 10, 30) == ""
}

test "what left a page before content came to it isn't a successor" {
  lineage = lineage_of([("a", 20, ["b"]), ("b", each(10, 20), ["b", "c"])])
  expect lineage.listed("a", 0, 99) == "b"
  expect lineage.listed("b", 0, 99) == "b c"
  expect lineage.listed("b", 20, 99) == "b"
}

test "a part that's merged back leaves one successor" {
  lineage = lineage_of([("a", 10, ["a", "b"]), ("b", 20, ["a"])])
  expect lineage.listed("a", 0, 20) == "a"
}
