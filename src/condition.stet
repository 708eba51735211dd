// What happens to a reader who follows a link as it was written.
import time { Date }
import ./follow { Citation, Content, Whereabouts }
import ./names { PageKey, SectionKey }
import ./site { Site, Spot }

pub type Condition =
  | intact   // They find what was meant.
  | partial  // They find one of its several possible successors.
  | changed  // A page opens, but it has something else, or no longer has the section.
  | broken   // No page has the address.
  | unknown  // A page opens, but nothing shows whether it has what was meant.

pub fn of(site: Site, citation: Citation, today: Date) -> Condition {
  spec meaning = follow.meaning(site, citation)
  spec finding = follow.content_at(site, citation.address, citation.anchor, today.day_number())
  claim (result is :broken) == (finding is none)
  claim if meaning is none and finding is not none { result is :unknown }
  claim if meaning is some(meant)
      and finding is some(content)
      and follow.whereabouts(site, citation, today) is some(found) {
    if shows_a_successor(content, meant, found) {
      is_doubted = content.section != meant.section
        or (meant.section is none and has_had_a_section(site, citation, content.page, today))
      (result is :intact) == (found.pages.size == 1 and not is_doubted)
        and (result is :unknown) == (found.pages.size == 1 and is_doubted)
        and (result is :partial) == (found.pages.size > 1)
    } else {
      result is :changed
    }
  }

  shown = follow.content_at(site, citation.address, citation.anchor, today.day_number())
    else return :broken

  meant = follow.meaning(site, citation) else return :unknown
  pages = follow.whereabouts(site, citation, today)?.pages else panic("it meant something")
  if meant.section is not none and shown.section != meant.section { return :changed }
  if not pages.has(shown.page) { return :changed }
  if pages.size > 1 { return :partial }

  // A section that has had an unrecorded anchor may or may not be what was meant. If it has left,
  // it may have taken the heading with it.
  if meant.section is none
      and citation.anchor is some(anchor)
      and site.anchors.has_been_held(Spot { page: shown.page, anchor }, today.day_number()) {
    return :unknown
  }

  :intact
}

// Whether a section has had the cited anchor on this page, on any day up to today.
pub spec fn has_had_a_section(site: Site, citation: Citation, page: PageKey, today: Date) -> Bool {
  citation.anchor is some(anchor) and any section: SectionKey, day: Int {
    day <= today.day_number() and site.anchors.holds(Spot { page, anchor }, section, day)
  }
}

spec fn shows_a_successor(shown: Content, meant: Content, found: Whereabouts) -> Bool {
  found.pages.has(shown.page) and (meant.section is none or shown.section == meant.section)
}

// The link still works, so nobody is told that it has lost some or all of its meaning.
pub fn Condition.is_misleading(self) -> Bool { self is :partial | :changed }
