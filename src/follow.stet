// Works out what a citation meant, and which pages have that on a later day.
import json { Json }
import time { Date }
import ./lineage { Lineage, leads_on }
import ./names { Address, Anchor, PageKey, SectionKey }
import ./site { Placement, Site, Spot }

pub data Citation {
  address: Address,
  anchor: Anchor? = none,
  cited_on: Date,
  choice: Choice? = none,
}

// On this day, an editor picked this page from the citation's possible successors.
pub data Choice { page: PageKey, on: Date }

// With no section, it's the whole page.
pub data Content { page: PageKey, section: SectionKey? }
pub Content is Json { writes_null = true }

// The pages that may have some content, and its anchor there if it's a section.
pub data Whereabouts { pages: Set<PageKey>, anchor: Anchor? }

// What a reader finds at this address on this day. An anchor that no section has is ignored, as a
// browser ignores it.
pub fn content_at(site: Site, address: Address, anchor: Anchor?, day: Int) -> Content? {
  claim every page: PageKey {
    site.addresses.holds(address, page, day) == (result?.page == page)
  }

  claim if result is some(content) {
    every section: SectionKey {
      (content.section == section)
        == (anchor is some(named)
          and site.anchors.holds(Spot { page: content.page, anchor: named }, section, day))
    }
  }

  page = try site.addresses.holder(address, day)
  named = anchor else return Content { page, section: none }
  Content { page, section: site.anchors.holder(Spot { page, anchor: named }, day) }
}

pub fn meaning(site: Site, citation: Citation) -> Content? {
  content_at(site, citation.address, citation.anchor, citation.cited_on.day_number())
}

// Where the content that a citation meant is on this day, or none if it meant nothing.
pub fn whereabouts(site: Site, citation: Citation, today: Date) -> Whereabouts? {
  spec cited = citation.cited_on.day_number()
  spec day = today.day_number()
  claim (result is none) == (meaning(site, citation) is none)
  claim if result is some(found) and meaning(site, citation) is some(meant) {
    found.anchor == anchor_on(site, citation, meant, day) and every target: PageKey {
      found.pages.has(target) == may_have(site, meant, cited, citation.choice, day, target)
    }
  }

  // The next two follow from the claim above, but would catch a slip in what `is_open` makes of a
  // choice. First, no choice can send a link to a stranger.
  claim if result is some(found) and meaning(site, citation) is some(meant) {
    every target: PageKey {
      if found.pages.has(target) { may_have(site, meant, cited, none, day, target) }
    }
  }

  // Second, once an editor has chosen among a whole page's successors, the link leads there and
  // nowhere else, if the chosen page has no merge, split or retirement on record.
  claim if result is some(found)
      and meaning(site, citation) is some(meant)
      and citation.choice is some(choice)
      and cited <= choice.on.day_number() <= day
      and may_have(site, meant, cited, none, choice.on.day_number(), choice.page)
      and meant.section is none
      and not site.lineage.handovers.has(choice.page) {
    every target: PageKey { found.pages.has(target) == (target == choice.page) }
  }

  meant = try meaning(site, citation)
  trail = trail_of(site, citation, meant, today.day_number())
    else return Whereabouts { pages: Set(), anchor: none }

  Whereabouts {
    pages: trail.follow(site, citation.choice, today.day_number()),
    anchor: trail.anchor,
  }
}

// Whether `target` is, on `day`, a possible successor of what was meant on the day `cited`.
pub spec fn may_have(
  site: Site,
  meant: Content,
  cited: Int,
  choice: Choice?,
  day: Int,
  target: PageKey,
) -> Bool {
  section = meant.section else return is_open(site.lineage, meant.page, cited, choice, day, target)
  moved = last_move(site, section, cited, day)
    else return is_open(site.endings, meant.page, cited, choice, day, target)

  moved.spot is some(spot) and is_open(site.endings, spot.page, moved.day, choice, day, target)
}

// Whether `target` is a successor, on `day`, of what `page` had on the day `since`, and one that
// the choice leaves open. A choice binds if its page had been a successor by the day it was made.
pub spec fn is_open(
  lineage: Lineage,
  page: PageKey,
  since: Int,
  choice: Choice?,
  day: Int,
  target: PageKey,
) -> Bool {
  if choice is some(chosen)
      and chosen.on.day_number() <= day
      and lineage.last_leads_to(page, since, chosen.on.day_number(), chosen.page) is some(last) {
    return lineage.leads_to(chosen.page, last, day, target)
  }

  lineage.leads_to(page, since, day, target)
}

// A section keeps the anchor that was cited until it's placed again.
pub spec fn anchor_on(site: Site, citation: Citation, meant: Content, day: Int) -> Anchor? {
  section = meant.section else return none
  moved = last_move(site, section, citation.cited_on.day_number(), day) else return citation.anchor
  moved.spot?.anchor
}

// The last page that some content is known to have been on, and when. Only a section has an anchor.
data Trail { page: PageKey, anchor: Anchor?, since: Int }

// Returns none for a section that has been removed.
fn trail_of(site: Site, citation: Citation, meant: Content, day: Int) -> Trail? {
  cited = citation.cited_on.day_number()
  section = meant.section else return Trail { page: meant.page, anchor: none, since: cited }
  moved = last_move(site, section, cited, day)
    else return Trail { page: meant.page, anchor: citation.anchor, since: cited }

  spot = try moved.spot
  Trail { page: spot.page, anchor: spot.anchor, since: moved.day }
}

fn Trail.follow(self, site: Site, choice: Choice?, day: Int) -> Set<PageKey> {
  if @anchor is none { return @through(site.lineage, choice, day) }
  @through(site.endings, choice, day)
}

fn Trail.through(self, lineage: Lineage, choice: Choice?, day: Int) -> Set<PageKey> {
  claim every target: PageKey {
    result.has(target) == is_open(lineage, @page, @since, choice, day, target)
  }

  // `whereabouts` needs this to prove that no choice sends a link to a stranger.
  claim every target: PageKey {
    if result.has(target) { lineage.leads_to(@page, @since, day, target) }
  }

  // This would catch a slip in when `is_open` lets a choice lapse. Unless the chosen page never had
  // the content, the link goes only where that page's content went, and not to a page that the
  // editor turned down.
  claim if choice is some(chosen) and chosen.on.day_number() <= day {
    every held: Int, target: PageKey {
      if @since <= held <= chosen.on.day_number()
          and lineage.leads_to(@page, @since, held, chosen.page)
          and result.has(target) {
        any from: Int {
          held <= from <= day and lineage.leads_to(chosen.page, from, day, target)
        }
      }
    }
  }

  if choice is some(chosen) and @settled_on(lineage, chosen, day) is some(settled) {
    prove every target: PageKey {
      if lineage.leads_to(chosen.page, settled, day, target) {
        lineage.leads_to(@page, @since, day, target)
      }
    } by {
      leads_on(lineage, @page, @since, chosen.page, settled, target, day)
    }

    return lineage.successors(chosen.page, settled, day)
  }

  lineage.successors(@page, @since, day)
}

// The day from which a chosen page is followed. That's before the day of the choice if the page
// turns out to have ended by then, since an ending can be recorded late.
//
// It's none if the choice has lapsed, because the history was corrected so that its page was never
// a successor, or because the section has been placed since.
fn Trail.settled_on(self, lineage: Lineage, choice: Choice, day: Int) -> Int? {
  on = choice.on.day_number()
  if on > day { return none }
  lineage.last_day_as_successor(@page, @since, on, choice.page)
}

// The section's latest placement after the day `after`, up to and including `day`.
pub fn last_move(site: Site, section: SectionKey, after: Int, day: Int) -> Placement? {
  claim site.placements.has(section) or result is none
  claim if site.placements.get(section) is some(placements) {
    (if result is some(last) { placements.has(last) and after < last.day <= day })
      and every other in placements {
        if after < other.day <= day { result is some(last) and other.day <= last.day }
      }
  }

  placements = try site.placements.get(section)
  placements.filter(each => after < each.day <= day).max_by(each => each.day)
}
