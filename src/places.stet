// The places that old links point to, and where their links lead.
import json { Json }
import time { Date }
import ./follow { Choice, Citation }
import ./names { Address, Anchor, PageKey }
import ./register { Tenure }
import ./resolve { Home, Resolution }
import ./site { Site, Spot }

// A place has a link for each day on which it's in use, up to the map's day.
pub data Place { address: Address, anchor: Anchor? = none }
pub Place is Json { writes_null = true }

pub fn Place.of(home: Home) -> Place { Place { address: home.address, anchor: home.anchor } }

// By the bytes of the address and then of the anchor, with no anchor first.
pub fn Place.sort_key(self) -> (Address, Text) {
  (@address, @anchor.map(anchor => "{anchor}") else "")
}

pub fn Place.is_in_use(self, site: Site, day: Int) -> Bool {
  content = follow.content_at(site, @address, @anchor, day) else return false
  @anchor is none or content.section is not none
}

pub fn Place.link(self, cited: Int, choice: Choice?) -> Citation {
  Citation { address: @address, anchor: @anchor, cited_on: Date.from_day_number(cited), choice }
}

// A place can have millions of links, so this resolves just enough of them to stand for the rest.
// These have the same successors between them as all of the links do, and share the same ones.
pub fn Place.sample_links(self, site: Site, choice: Choice?, on: Date) -> List<Resolution> {
  @sample_days(site, choice, on.day_number())
    .map(cited => resolve.resolve(site, @link(cited, choice), on))
}

fn Place.sample_days(self, site: Site, choice: Choice?, day: Int) -> List<Int> {
  site.addresses.tenures_of(@address).flat_map(whole => {
    stay = Tenure { ..whole, until: min(whole.until, day + 1) }
    match @anchor {
      some(anchor) => section_days(site, stay, anchor)
      none => page_days(site, stay, choice)
    }
  })
}

// For as long as one section has the anchor, its links all lead the same way.
fn section_days(site: Site, stay: Tenure<PageKey>, anchor: Anchor) -> List<Int> {
  site.anchors.tenures_of(Spot { page: stay.holder, anchor }).filter_map(held => {
    first = max(stay.from, held.from)
    if first < min(stay.until, held.until) { first } else { none }
  })
}

// A link leads to the parts that were split off its page after it was cited. So of one stay's
// links, the first has the most successors and the last has the fewest. That needn't be so if a
// choice binds only the earlier ones, and then each split has to be tried.
fn page_days(site: Site, stay: Tenure<PageKey>, choice: Choice?) -> List<Int> {
  if stay.until <= stay.from { return [] }

  last = stay.until - 1
  splits = site.lineage.handovers.get(stay.holder)?.map(handover => handover.day) else []
  days = [stay.from] + splits.filter(day => stay.from < day <= last)
  if days.size > 2 and binds_alike(site, stay.holder, last, choice) {
    [stay.from, last]
  } else {
    days
  }
}

// Whether the choice is sure to do the same for the page's link of this day as for its earlier
// ones.
fn binds_alike(site: Site, page: PageKey, cited: Int, choice: Choice?) -> Bool {
  chosen = choice else return true
  on = chosen.on.day_number()
  cited <= on and site.lineage.successors(page, cited, on).has(chosen.page)
}
