// The rules in NOTES.md, from the steps that writers send to the answer that a reader gets. Site.of
// claims the `is_built_from` that each requires. Loading the steps from the database is only
// tested.
import time { Date }
import ./citing_days
import ./condition
import ./effects { day_of, is_at }
import ./follow { Citation }
import ./impact
import ./lineage
import ./names { Address, PageKey, SectionKey }
import ./resolve { Home, resolve }
import ./site { Placement, Site, Spot }
import ./steps { Step }

// Rule 1: steps that would put two pages at one address on any day are refused.
pub proof fn no_address_is_shared(
  site: Site,
  steps: [Step],
  address: Address,
  day: Int,
  a: PageKey,
  b: PageKey,
) {
  require site.is_built_from(steps)
  claim if is_at(steps, a, address, day) and is_at(steps, b, address, day) { a == b }

  prove every page: PageKey {
    site.addresses.holds(address, page, day) == is_at(steps, page, address, day)
  }
}

// Rule 2: a link means the page that the steps put at its address when it was cited, and each
// successor is listed at the address that they give it today.
pub proof fn addresses_are_as_recorded(site: Site, steps: [Step], citation: Citation, today: Date) {
  require site.is_built_from(steps)
  claim if resolve(site, citation, today) returns answer {
    every page: PageKey {
      (answer.meant?.page == page)
        == is_at(steps, page, citation.address, citation.cited_on.day_number())
    }
  }

  claim if resolve(site, citation, today) returns answer {
    every home in answer.successors { is_at(steps, home.page, home.address, today.day_number()) }
  }
}

// Rule 2: a link means the section that was at its anchor on that page when it was cited.
pub proof fn anchors_are_as_recorded(site: Site, steps: [Step], citation: Citation, today: Date) {
  require site.is_built_from(steps)
  claim if resolve(site, citation, today) returns answer and answer.meant is some(meant) {
    every section: SectionKey {
      (meant.section == section)
        == (citation.anchor is some(anchor)
          and site.may_be_at(
            section,
            Spot { page: meant.page, anchor },
            citation.cited_on.day_number(),
          ))
    }
  }
}

// Rule 2: a reader who follows a successor's anchor lands on no section but the one that was meant.
pub proof fn no_anchor_leads_to_a_stranger(
  site: Site,
  steps: [Step],
  citation: Citation,
  today: Date,
  home: Home,
) {
  spec cited = citation.cited_on.day_number()
  spec day = today.day_number()

  require site.is_built_from(steps), cited <= day

  claim if resolve(site, citation, today) returns answer
      and answer.successors.has(home)
      and home.anchor is some(anchor) {
    every section: SectionKey {
      site.may_be_at(section, Spot { page: home.page, anchor }, day)
        == (answer.meant?.section == section)
    }
  }

  prove every spot: Spot, a: SectionKey, b: SectionKey {
    if site.may_be_at(a, spot, day) and site.may_be_at(b, spot, day) { a == b }
  } by {
    prove site.anchors.holds(spot, a, day) == site.may_be_at(a, spot, day)
    prove site.anchors.holds(spot, b, day) == site.may_be_at(b, spot, day)
  }

  if follow.meaning(site, citation) is some(meant)
      and meant.section is some(section)
      and citation.anchor is some(anchor)
      and follow.may_have(site, meant, cited, none, day, home.page) {
    citing_days.a_section_is_where_it_is_followed_to(
      site,
      section,
      Spot { page: meant.page, anchor },
      cited,
      day,
      home.page,
    )
  }
}

// Rule 3: a link to a section that has since been moved leads just where the latest step put it,
// unless that page has ended since. No split of another page, and no choice, makes a difference.
pub proof fn a_section_is_followed(
  site: Site,
  steps: [Step],
  citation: Citation,
  today: Date,
  section: SectionKey,
  spot: Spot,
  moved_on: Int,
) {
  require site.is_built_from(steps)

  spec day = today.day_number()

  require citation.cited_on.day_number() < moved_on <= day
  require any step in steps {
    effects.places(step, section, Placement { day: moved_on, spot })
  }

  require every step in steps {
    if moved_on < day_of(step) <= day {
      not effects.ends(step, spot.page)
        and every later: Placement { not effects.places(step, section, later) }
    }
  }

  claim if resolve(site, citation, today) returns answer and answer.meant?.section == section {
    answer.outcome is :found
      and every home in answer.successors { home.page == spot.page and home.anchor == spot.anchor }
  } by {
    prove site.has_placement(section, Placement { day: moved_on, spot })
    prove every later: Placement {
      if site.has_placement(section, later) { not (moved_on < later.day <= day) }
    }

    prove follow.last_move(site, section, citation.cited_on.day_number(), day)
      == Placement { day: moved_on, spot }
    prove every ending: lineage.Handover {
      if site.endings.has(spot.page, ending) { not (moved_on < ending.day <= day) }
    }

    prove every from: Int, to: Int, target: PageKey {
      if moved_on <= from <= to <= day {
        site.endings.leads_to(spot.page, from, to, target) == (target == spot.page)
      }
    } by {
      lineage.skips_quiet_days(site.endings, spot.page, from, to, to, target)
    }

    if follow.whereabouts(site, citation, today) is some(found) {
      has_one_page(found.pages, spot.page)
    }
  }
}

pub proof fn has_one_page(pages: Set<PageKey>, page: PageKey) {
  require every other: PageKey { pages.has(other) == (other == page) }
  claim pages.size == 1
}

// Rule 6: an intact link has one successor, which is at the very address that was cited.
pub proof fn an_intact_link_needs_no_mending(
  site: Site,
  steps: [Step],
  citation: Citation,
  today: Date,
) {
  require site.is_built_from(steps)
  claim if resolve(site, citation, today) returns answer and answer.condition is :intact {
    answer.outcome is :found
      and every home in answer.successors { home.address == citation.address }
  }
}

// Rule 6: an intact link's anchor has just the section that it had when it was cited, so none if it
// had none.
pub proof fn an_intact_link_keeps_its_section(
  site: Site,
  steps: [Step],
  citation: Citation,
  today: Date,
) {
  require site.is_built_from(steps)
  claim if resolve(site, citation, today) returns answer
      and answer.condition is :intact
      and citation.anchor is some(anchor) {
    answer.meant is some(meant) and answer.shown is some(shown) and every section: SectionKey {
      site.may_be_at(section, Spot { page: shown.page, anchor }, today.day_number())
        == site.may_be_at(
          section,
          Spot { page: meant.page, anchor },
          citation.cited_on.day_number(),
        )
    }
  }
}

// Rule 7: whenever a link was cited, it's broken just when the steps put no page at its address.
pub proof fn a_dead_link_is_broken(site: Site, steps: [Step], citation: Citation, today: Date) {
  require site.is_built_from(steps)
  claim if resolve(site, citation, today) returns answer {
    (answer.condition is :broken) == not opens_a_page(steps, citation.address, today.day_number())
  }
}

// Rule 8: whenever a link was cited, a plan harms it by leaving no page at its address.
pub proof fn killing_a_link_harms_it(
  plain: Site,
  without_plan: [Step],
  planned: Site,
  with_plan: [Step],
  citation: Citation,
  on: Date,
) {
  require plain.is_built_from(without_plan), planned.is_built_from(with_plan)
  require opens_a_page(without_plan, citation.address, on.day_number())
  require not opens_a_page(with_plan, citation.address, on.day_number())

  claim if resolve(plain, citation, on) returns was and resolve(planned, citation, on) returns now {
    impact.is_harmed(was, now)
  }
}

spec fn opens_a_page(steps: [Step], address: Address, day: Int) -> Bool {
  any page: PageKey { is_at(steps, page, address, day) }
}

// Rule 13: a link to an unrecorded anchor leads to the same pages as one to its whole page. It has
// the same condition too, but for being unknown where a section has had its anchor.
pub proof fn an_unrecorded_anchor_follows_its_page(
  site: Site,
  steps: [Step],
  citation: Citation,
  today: Date,
) {
  require site.is_built_from(steps)
  claim if resolve(site, citation, today) returns answer
      and resolve(site, Citation { ..citation, anchor: none }, today) returns whole
      and answer.meant?.section is none {
    is_doubted = whole.condition is :intact
      and answer.shown is some(shown)
      and condition.has_had_a_section(site, citation, shown.page, today)
    answer.outcome == whole.outcome
      and answer.condition == (if is_doubted { :unknown } else { whole.condition })
      and every page: PageKey {
        (any home in answer.successors { home.page == page })
          == any home in whole.successors { home.page == page }
      }
  }
}

// Rule 13: a link that meant no section has the anchor that it cited, if any, on each successor.
// The one exception is a successor where a section has that anchor, and there it has none.
pub proof fn an_unrecorded_anchor_is_kept(
  site: Site,
  steps: [Step],
  citation: Citation,
  today: Date,
) {
  require site.is_built_from(steps)
  claim if resolve(site, citation, today) returns answer and answer.meant?.section is none {
    every home in answer.successors {
      is_taken = citation.anchor is some(anchor) and any section: SectionKey {
        site.may_be_at(section, Spot { page: home.page, anchor }, today.day_number())
      }

      if is_taken { home.anchor is none } else { home.anchor == citation.anchor }
    }
  }
}

// Rule 13: whenever it was cited, a link to an unrecorded anchor is intact only on a page where no
// section has ever had that anchor, or may have after a split.
pub proof fn a_used_anchor_is_never_taken_on_trust(
  site: Site,
  steps: [Step],
  citation: Citation,
  today: Date,
) {
  require site.is_built_from(steps)
  claim if resolve(site, citation, today) returns answer
      and answer.condition is :intact
      and answer.meant?.section is none
      and citation.anchor is some(anchor) {
    answer.shown is some(shown) and every section: SectionKey, day: Int {
      if site.may_be_at(section, Spot { page: shown.page, anchor }, day) {
        day > today.day_number()
      }
    }
  }
}
