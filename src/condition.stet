// What happens to a reader who follows a link as it was written.
import time { Date }
import ./follow { Citation, Content, Whereabouts }
import ./site { Site }

pub type Condition =
  | intact   // They find what was meant.
  | partial  // They find one of its several possible successors.
  | changed  // A page opens, but it has something else, or no longer has the section.
  | broken   // No page has the address.
  | unknown  // A page opens, but nothing shows whether it has what was meant.

pub fn of(site: Site, citation: Citation, today: Date) -> Condition {
  spec meaning = follow.meaning(site, citation)
  spec finding = follow.content_at(site, citation.address, citation.anchor, today.day_number())
  claim (result is :broken) == (finding is none)
  claim if meaning is none and finding is not none { result is :unknown }
  claim if meaning is some(meant)
      and finding is some(content)
      and follow.whereabouts(site, citation, today) is some(found) {
    if shows_a_successor(content, meant, found) {
      (result is :intact) == (found.pages.size == 1 and content.section == meant.section)
        and (result is :unknown) == (found.pages.size == 1 and content.section != meant.section)
        and (result is :partial) == (found.pages.size > 1)
    } else {
      result is :changed
    }
  }

  shown = follow.content_at(site, citation.address, citation.anchor, today.day_number())
    else return :broken

  meant = follow.meaning(site, citation) else return :unknown
  pages = follow.whereabouts(site, citation, today)?.pages else panic("it meant something")
  if meant.section is not none and shown.section != meant.section { return :changed }
  if not pages.has(shown.page) { return :changed }
  if pages.size > 1 { return :partial }

  // A section that has come to the anchor since it was cited may or may not be what was meant.
  if meant.section is none and shown.section is not none { :unknown } else { :intact }
}

spec fn shows_a_successor(shown: Content, meant: Content, found: Whereabouts) -> Bool {
  found.pages.has(shown.page) and (meant.section is none or shown.section == meant.section)
}

// The link still works, so nobody is told that it has lost some or all of its meaning.
pub fn Condition.is_misleading(self) -> Bool { self is :partial | :changed }
