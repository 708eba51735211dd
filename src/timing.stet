// Rule 5: an approved plan is stored with the rest of the history, but it changes no answer until
// its day has come.
import time { Date, DayNumber }
import ./condition
import ./effects { day_of, is_at }
import ./follow { Citation, Whereabouts }
import ./lineage { Handover, Lineage }
import ./names { Address, Anchor, PageKey, SectionKey }
import ./register { no_end }
import ./resolve { Home, Resolution, has_right_anchors, lists_exactly, resolve }
import ./site { Placement, Site, Spot }
import ./steps { Step }

pub proof fn a_plan_waits_for_its_day(
  steps: [Step],
  plan: [Step],
  plain: Site,
  planned: Site,
  citation: Citation,
  today: Date,
) {
  spec day = today.day_number()

  require plain.is_built_from(steps), planned.is_built_from(steps + plan)
  require every step in plan { day_of(step) > day }
  require citation.cited_on.day_number() <= day

  claim if resolve(plain, citation, today) returns one
      and resolve(planned, citation, today) returns other {
    is_same_answer(one, other)
  }

  // The rest follows from the two sites having the same history up to today.
  sites_agree(steps, plan, plain, planned, day)
  contents_agree(
    plain,
    planned,
    day,
    citation.address,
    citation.anchor,
    citation.cited_on.day_number(),
  )
  contents_agree(plain, planned, day, citation.address, citation.anchor, day)
  whereabouts_agree(plain, planned, citation, today)
  past_sections_agree(plain, planned, citation, today)
  prove condition.of(plain, citation, today) == condition.of(planned, citation, today)
  if follow.whereabouts(plain, citation, today) is some(one)
      and follow.whereabouts(planned, citation, today) is some(other) {
    prove every ours: List<Home>, theirs: List<Home> {
      if lists(plain, citation, one, day, ours) and lists(planned, citation, other, day, theirs) {
        are_same_homes(ours, theirs)
      }
    } by {
      homes_carry_over(plain, planned, citation, day, one, other, ours, theirs)
      homes_carry_over(planned, plain, citation, day, other, one, theirs, ours)
    }
  }
}

spec fn is_same_answer(a: Resolution, b: Resolution) -> Bool {
  a.outcome == b.outcome
    and a.meant == b.meant
    and a.condition == b.condition
    and a.shown == b.shown
    and are_same_homes(a.successors, b.successors)
}

spec fn are_same_homes(a: [Home], b: [Home]) -> Bool {
  a.size == b.size and (every home in a { b.has(home) }) and every home in b { a.has(home) }
}

// The two sites have the same history, up to and including the day `last`.
spec fn agree(a: Site, b: Site, last: Int) -> Bool {
  a.is_consistent()
    and b.is_consistent()
    and have_same_handovers(a.lineage, b.lineage, last)
    and have_same_handovers(a.endings, b.endings, last)
    and (every page: PageKey, address: Address, day: Int {
      if day <= last {
        a.has_stay(page, address, day) == b.has_stay(page, address, day)
      }
    })
    and every section: SectionKey, placement: Placement {
      if placement.day <= last {
        a.has_placement(section, placement) == b.has_placement(section, placement)
      }
    }
}

spec fn have_same_handovers(a: Lineage, b: Lineage, last: Int) -> Bool {
  a.is_in_order(no_end) and b.is_in_order(no_end) and every page: PageKey, handover: Handover {
    if handover.day <= last { a.has(page, handover) == b.has(page, handover) }
  }
}

proof fn sites_agree(steps: [Step], plan: [Step], a: Site, b: Site, last: Int) {
  require a.is_built_from(steps), b.is_built_from(steps + plan)
  require every step in plan { day_of(step) > last }
  claim agree(a, b, last)

  prove every page: PageKey, address: Address, day: Int {
    if day <= last {
      is_at(steps, page, address, day) == is_at(steps + plan, page, address, day)
    }
  }
}

proof fn successors_agree(a: Lineage, b: Lineage, last: Int, from: Int, to: Int) {
  require have_same_handovers(a, b, last), to <= last
  claim every page: PageKey, target: PageKey {
    a.leads_to(page, from, to, target) == b.leads_to(page, from, to, target)
  }

  decreases to - from

  if from < to {
    successors_agree(a, b, last, from + 1, to)
    prove every page: PageKey {
      handover_on(a, page, from + 1) == handover_on(b, page, from + 1)
    }
  }
}

spec fn handover_on(lineage: Lineage, page: PageKey, day: Int) -> Handover? {
  claim if result is some(found) { lineage.has(page, found) and found.day == day }
  claim every handover: Handover {
    if lineage.is_in_order(no_end) and lineage.has(page, handover) and handover.day == day {
      result == handover
    }
  }

  lineage.handovers.get(page)?.first_where(handover => handover.day == day)
}

proof fn anchors_carry_over(
  a: Site,
  b: Site,
  last: Int,
  section: SectionKey,
  spot: Spot,
  day: Int,
) {
  require agree(a, b, last), day <= last
  claim if a.may_be_at(section, spot, day) { b.may_be_at(section, spot, day) }

  if a.placements.get(section) is some(placements) {
    prove every placement in placements {
      if placement.day <= day {
        b.has_placement(section, placement) and every page: PageKey {
          a.endings.leads_to(page, placement.day, day, spot.page)
            == b.endings.leads_to(page, placement.day, day, spot.page)
        }
      }
    } by {
      successors_agree(a.endings, b.endings, last, placement.day, day)
    }
  }

  if b.placements.get(section) is some(placements) {
    prove every placement in placements {
      if placement.day <= day { a.has_placement(section, placement) }
    }
  }
}

proof fn contents_agree(
  a: Site,
  b: Site,
  last: Int,
  address: Address,
  anchor: Anchor?,
  day: DayNumber,
) {
  require agree(a, b, last), day <= last
  claim follow.content_at(a, address, anchor, day) == follow.content_at(b, address, anchor, day)

  prove every page: PageKey {
    a.addresses.holds(address, page, day) == b.addresses.holds(address, page, day)
  }

  prove every section: SectionKey, spot: Spot {
    a.anchors.holds(spot, section, day) == b.anchors.holds(spot, section, day)
  } by {
    anchors_carry_over(a, b, last, section, spot, day)
    anchors_carry_over(b, a, last, section, spot, day)
  }
}

proof fn past_sections_agree(a: Site, b: Site, citation: Citation, today: Date) {
  spec last = today.day_number()

  require agree(a, b, last)

  claim every page: PageKey {
    condition.has_had_a_section(a, citation, page, today)
      == condition.has_had_a_section(b, citation, page, today)
  }

  prove every section: SectionKey, spot: Spot, day: Int {
    if day <= last {
      a.anchors.holds(spot, section, day) == b.anchors.holds(spot, section, day)
    }
  } by {
    anchors_carry_over(a, b, last, section, spot, day)
    anchors_carry_over(b, a, last, section, spot, day)
  }
}

proof fn whereabouts_agree(a: Site, b: Site, citation: Citation, today: Date) {
  spec cited = citation.cited_on.day_number()
  spec day = today.day_number()

  require agree(a, b, day), follow.meaning(a, citation) == follow.meaning(b, citation)

  claim follow.whereabouts(a, citation, today) == follow.whereabouts(b, citation, today)

  prove every section: SectionKey {
    follow.last_move(a, section, cited, day) == follow.last_move(b, section, cited, day)
  }

  prove every page: PageKey, from: Int, to: Int, target: PageKey {
    if to <= day {
      a.lineage.leads_to(page, from, to, target) == b.lineage.leads_to(page, from, to, target)
        and a.endings.leads_to(page, from, to, target) == b.endings.leads_to(page, from, to, target)
    }
  } by {
    successors_agree(a.lineage, b.lineage, day, from, to)
    successors_agree(a.endings, b.endings, day, from, to)
  }

  prove if follow.whereabouts(a, citation, today) is some(one)
      and follow.whereabouts(b, citation, today) is some(other) {
    one.anchor == other.anchor
      and every page: PageKey { one.pages.has(page) == other.pages.has(page) }
  }
}

spec fn lists(site: Site, citation: Citation, found: Whereabouts, day: Int, homes: [Home]) -> Bool {
  lists_exactly(homes, found)
    and has_right_anchors(homes, site, citation, found, day)
    and every home in homes { site.has_stay(home.page, home.address, day) }
}

proof fn homes_carry_over(
  a: Site,
  b: Site,
  citation: Citation,
  day: DayNumber,
  one: Whereabouts,
  other: Whereabouts,
  ours: [Home],
  theirs: [Home],
) {
  require agree(a, b, day),
    one == other,
    lists(a, citation, one, day, ours),
    lists(b, citation, other, day, theirs)
  claim every home in ours { theirs.has(home) }

  prove every home in ours {
    other.pages.has(home.page) and b.has_stay(home.page, home.address, day)
  }

  prove every section: SectionKey, spot: Spot {
    a.anchors.holds(spot, section, day) == b.anchors.holds(spot, section, day)
  } by {
    anchors_carry_over(a, b, day, section, spot, day)
    anchors_carry_over(b, a, day, section, spot, day)
  }

  prove every home in ours {
    every twin in theirs {
      if twin.page == home.page { twin == home }
    }
  }
}
