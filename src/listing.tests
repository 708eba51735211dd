type Few = Int where 1 <= it <= 4

test "following `next` finds each wanted link once" (
  wanted: List<Bool>,
  size: Few,
  batches: Few,
  enough: Few,
) {
  all = List.filled_by(wanted.size, i => Examined {
    id: i + 1,
    item: if wanted[i] { some(i + 1) } else { none },
  })

  var found = List<Int>(), next: Int? = 0
  while next is some(from) {
    page = scan(
      Cursor { after: from },
      Effort { batch_size: size, batches, enough },
      (after, count) => { copy all[after..].first_items(count) },
    )

    found += page.items
    next = page.next
  }

  expect found == all.filter_map(link => link.item)
}
