// Follows a page through merges, splits and retirement.
import ./names { PageKey }
import ./register { no_end }

// On this day a page's content passed to its heirs. A merge has one, a split has several, which may
// include the page itself, and a retirement has none.
pub data Handover { day: Int, heirs: List<PageKey> }

pub data Lineage { handovers: Map<PageKey, List<Handover>> = Map() }

pub spec fn Lineage.has(self, page: PageKey, handover: Handover) -> Bool {
  @handovers.get(page) is some(handovers) and handovers.has(handover)
}

// Each page's handovers are on different days, in order, and none is after `latest`.
pub spec fn Lineage.is_in_order(self, latest: Int) -> Bool {
  every _, handovers in @handovers {
    every j in 0..handovers.size {
      handovers[j].day <= latest and every i in 0..j { handovers[i].day < handovers[j].day }
    }
  }
}

// Whether some of what `page` had on the day `from` is in `target` on the day `to`. This goes a day
// at a time, and says what `successors` has to find.
pub spec fn Lineage.leads_to(self, page: PageKey, from: Int, to: Int, target: PageKey) -> Bool {
  claim if not @handovers.has(page) { result == (page == target) }
  decreases to - from

  if from >= to { return page == target }

  if @handovers.get(page) is some(handovers)
      and handovers.first_where(handover => handover.day == from + 1) is some(handover) {
    any heir in handover.heirs { @leads_to(heir, from + 1, to, target) }
  } else {
    @leads_to(page, from + 1, to, target)
  }
}

// The pages that have, on the day `to`, what `page` had on the day `from`.
pub fn Lineage.successors(self, page: PageKey, from: Int, to: Int) -> Set<PageKey> {
  require to < no_end
  claim every target: PageKey { result.has(target) == @leads_to(page, from, to, target) }

  var pages = Set.of([copy page]), day = from
  loop {
    invariant every target: PageKey {
      @leads_to(page, from, to, target) == any each in pages { @leads_to(each, day, to, target) }
    }

    next = @next_handover(pages, day)
    spec last_quiet = min(next - 1, to)
    prove every target: PageKey {
      every each in pages {
        @leads_to(each, day, to, target) == @leads_to(each, max(day, last_quiet), to, target)
      }
    } by {
      skips_quiet_days(self, each, day, last_quiet, to, target)
    }

    if next > to { return pages }

    prove every target: PageKey {
      every each in pages {
        @leads_to(each, day, to, target)
          == any heir in @heirs(each, next) { @leads_to(heir, next, to, target) }
      }
    }

    pages = @hand_over(pages, next)
    day = next
  }
}

// The last of the days `from` to `to` on which `page` leads to `target`.
pub spec fn Lineage.last_leads_to(
  self,
  page: PageKey,
  from: Int,
  to: Int,
  target: PageKey,
) -> Int? {
  claim if result is some(last) { from <= last <= to and @leads_to(page, from, last, target) }
  claim every day: Int {
    if from <= day <= to and @leads_to(page, from, day, target) {
      result is some(last) and day <= last
    }
  }

  decreases to - from + 1

  if to < from { return none }
  if @leads_to(page, from, to, target) { to } else { @last_leads_to(page, from, to - 1, target) }
}

// A page only stops being a successor by ending, so that day is `to` or the eve of its ending.
pub fn Lineage.last_day_as_successor(
  self,
  page: PageKey,
  from: Int,
  to: Int,
  target: PageKey,
) -> Int? {
  require to < no_end
  claim result == @last_leads_to(page, from, to, target)

  proof stays_until_it_ends(self, page, from, to, target)
  if from <= to and @successors(page, from, to).has(target) { return to }

  handovers = try @handovers.get(target)
  endings = handovers.filter(each => from < each.day <= to and not each.heirs.has(target))
  endings
    .map(ending => ending.day - 1)
    .filter(eve => @successors(page, from, eve).has(target))
    .max()
}

proof fn stays_until_it_ends(lineage: Lineage, page: PageKey, from: Int, to: Int, target: PageKey) {
  claim if lineage.last_leads_to(page, from, to, target) is some(last) and last < to {
    lineage.handovers.get(target) is some(handovers)
      and any ending in handovers { ending.day == last + 1 and not ending.heirs.has(target) }
  }

  if lineage.last_leads_to(page, from, to, target) is some(last) and last < to {
    leads_on(lineage, page, from, target, last, target, last + 1)
  }
}

pub spec fn Lineage.is_quiet(self, page: PageKey, after: Int, before: Int) -> Bool {
  @handovers.get(page) is not some(_)
    or every handover in @handovers[page] { not (after < handover.day < before) }
}

// The first day after this one on which any of the pages hands over, or `no_end`.
pub fn Lineage.next_handover(self, pages: Set<PageKey>, after: Int) -> Int {
  claim result == no_end or result > after
  claim every page in pages { @is_quiet(page, after, result) }

  var next = no_end
  for page in pages {
    for handover in @handovers.get(page) else continue {
      if after < handover.day < next { next = handover.day }
    }
  }

  next
}

fn Lineage.heirs(self, page: PageKey, day: Int) -> List<PageKey> {
  handover = @handovers.get(page)?.first_where(each => each.day == day) else return [copy page]
  copy handover.heirs
}

// Where the content of these pages is once this day's handovers have been made.
pub fn Lineage.hand_over(self, pages: Set<PageKey>, day: Int) -> Set<PageKey> {
  claim every heir: PageKey {
    result.has(heir) == any page in pages { @heirs(page, day).has(heir) }
  }

  var heirs = Set<PageKey>()
  for page in pages { heirs.extend(@heirs(page, day)) }
  heirs
}

pub proof fn skips_quiet_days(
  lineage: Lineage,
  page: PageKey,
  from: Int,
  last: Int,
  to: Int,
  target: PageKey,
) {
  require last <= to, lineage.is_quiet(page, from, last + 1)
  claim lineage.leads_to(page, from, to, target)
    == lineage.leads_to(page, max(from, last), to, target)
  decreases last - from

  if from < last { skips_quiet_days(lineage, page, from + 1, last, to, target) }
}

// A successor's successor is a successor.
pub proof fn leads_on(
  lineage: Lineage,
  page: PageKey,
  from: Int,
  middle: PageKey,
  day: Int,
  target: PageKey,
  to: Int,
) {
  require from <= day <= to
  claim if lineage.leads_to(page, from, day, middle) and lineage.leads_to(middle, day, to, target) {
    lineage.leads_to(page, from, to, target)
  }

  decreases day - from

  if from < day {
    prove every heir: PageKey {
      if lineage.leads_to(heir, from + 1, day, middle)
          and lineage.leads_to(middle, day, to, target) {
        lineage.leads_to(heir, from + 1, to, target)
      }
    } by {
      leads_on(lineage, heir, from + 1, middle, day, target, to)
    }
  }
}

// From `day` on, following `pages` is the same as following what `page` had on the day `from`.
pub spec fn Lineage.passes_through(
  self,
  page: PageKey,
  from: Int,
  pages: Set<PageKey>,
  day: Int,
) -> Bool {
  every to: Int, target: PageKey {
    if day <= to {
      @leads_to(page, from, to, target) == any each in pages { @leads_to(each, day, to, target) }
    }
  }
}

// Those pages are the successors until the next of them hands over, and then their heirs are.
pub proof fn passes_on(
  lineage: Lineage,
  page: PageKey,
  from: Int,
  pages: Set<PageKey>,
  day: Int,
  heirs: Set<PageKey>,
  next: Int,
) {
  require lineage.passes_through(page, from, pages, day)
  require day < next, every each in pages { lineage.is_quiet(each, day, next) }
  require every heir: PageKey {
    heirs.has(heir) == any each in pages { lineage.heirs(each, next).has(heir) }
  }

  claim every to: Int, target: PageKey {
    if day <= to < next {
      lineage.leads_to(page, from, to, target) == pages.has(target)
    }
  }

  claim lineage.passes_through(page, from, heirs, next)

  prove every to: Int, target: PageKey {
    every each in pages {
      if day <= to {
        lineage.leads_to(each, day, to, target)
          == lineage.leads_to(each, min(next - 1, to), to, target)
      }
    }
  } by {
    skips_quiet_days(lineage, each, day, min(next - 1, to), to, target)
  }

  prove every to: Int, target: PageKey {
    every each in pages {
      if next <= to {
        lineage.leads_to(each, day, to, target)
          == any heir in lineage.heirs(each, next) { lineage.leads_to(heir, next, to, target) }
      }
    }
  }

  prove every each in pages {
    every heir in lineage.heirs(each, next) { heirs.has(heir) }
  }
}
