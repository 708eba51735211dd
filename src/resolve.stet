// The answer to "where should this link lead?"
import json { Json }
import time { Date }
import ./condition { Condition }
import ./follow { Citation, Content, Whereabouts }
import ./names { Address, Anchor, PageKey, SectionKey }
import ./site { Site, Spot }

pub type Outcome =
  | found      // It has one home.
  | ambiguous  // Several are possible, and an editor has to choose.
  | gone       // It has been taken off the site.
  | unknown    // No page had the address when it was cited.

// With no anchor, it's the whole page.
pub data Home { page: PageKey, address: Address, anchor: Anchor? }
pub Home is Json { writes_null = true }

pub data Resolution {
  outcome: Outcome,
  meant: Content?,
  successors: List<Home>,
  condition: Condition,
  shown: Content?,  // what's at the cited address now
}

pub Resolution is Json { writes_null = true }

pub fn resolve(site: Site, citation: Citation, today: Date) -> Resolution {
  claim result.meant == follow.meaning(site, citation)
  claim result.condition == condition.of(site, citation, today)
  claim result.shown
    == follow.content_at(site, citation.address, citation.anchor, today.day_number())
  claim (result.outcome is :unknown) == (result.meant is none)
  claim (result.outcome is :found) == (result.successors.size == 1)
  claim (result.outcome is :ambiguous) == (result.successors.size > 1)
  claim every home in result.successors {
    site.has_stay(home.page, home.address, today.day_number())
  }

  claim match follow.whereabouts(site, citation, today) {
    some(found) => lists_exactly(result.successors, found)
      and has_right_anchors(result.successors, site, citation, found, today.day_number())
    none => result.successors.is_empty()
  }

  day = today.day_number()
  found = follow.whereabouts(site, citation, today)
  successors = if found is some(known) { homes(site, citation, known, day) } else { [] }
  Resolution {
    outcome: if found is none { :unknown } else { outcome_of(successors.size) },
    meant: follow.meaning(site, citation),
    successors,
    condition: condition.of(site, citation, today),
    shown: follow.content_at(site, citation.address, citation.anchor, day),
  }
}

pub spec fn lists_exactly(homes: [Home], found: Whereabouts) -> Bool {
  homes.size == found.pages.size
    and (every home in homes { found.pages.has(home.page) })
    and every page in found.pages {
      any home in homes { home.page == page }
    }
}

// A section has its own anchor. Any other link has the one that it cited, if no section has that.
pub spec fn has_right_anchors(
  homes: [Home],
  site: Site,
  citation: Citation,
  found: Whereabouts,
  day: Int,
) -> Bool {
  every home in homes {
    if found.anchor is none and citation.anchor is some(anchor) {
      spot = Spot { page: home.page, anchor }
      is_taken = any section: SectionKey { site.anchors.holds(spot, section, day) }
      if is_taken { home.anchor is none } else { home.anchor == anchor }
    } else {
      home.anchor == found.anchor
    }
  }
}

table outcome_of(successors: Size) -> Outcome {
  0    => :gone
  1    => :found
  else => :ambiguous
}

fn homes(site: Site, citation: Citation, found: Whereabouts, day: Int) -> List<Home> {
  claim lists_exactly(result, found)
  claim has_right_anchors(result, site, citation, found, day)
  claim every home in result { site.has_stay(home.page, home.address, day) }

  found.pages.keys().sorted().map(page => {
    address = site.address_of(page, day) else panic("a page only ends by handing over to live ones")
    Home { page, address, anchor: found.anchor else carried_anchor(site, citation, page, day) }
  })
}

// An anchor that no section had when it was cited goes along with its page. But where a section has
// it now, it would take readers to that section, which isn't known to be what was cited.
fn carried_anchor(site: Site, citation: Citation, page: PageKey, day: Int) -> Anchor? {
  anchor = try citation.anchor
  if site.anchors.holder(Spot { page, anchor }, day) is none { anchor } else { none }
}
