// Works out what a citation meant, and where that is on a later day.
import json { Json }
import time { Date }
import ./names { Address, PageKey }
import ./site { Site }

pub data Citation { address: Address, cited_on: Date }

pub data Content { page: PageKey }

pub type Outcome =
  | found      // It has one home.
  | ambiguous  // Several are possible, and an editor has to choose.
  | gone       // It has been taken off the site.
  | unknown    // No page had the address when it was cited.

pub data Home { page: PageKey, address: Address }

pub data Resolution { outcome: Outcome, meant: Content?, successors: List<Home> }
pub Resolution is Json { writes_null = true }

pub fn resolve(site: Site, citation: Citation, today: Date) -> Resolution {
  (cited, day) = (citation.cited_on.day_number(), today.day_number())
  page = site.addresses.holder(citation.address, cited)
    else return Resolution { outcome: :unknown, meant: none, successors: [] }

  successors = homes(site, site.lineage.successors(page, cited, day), day)
  Resolution { outcome: outcome_of(successors.size), meant: Content { page }, successors }
}

table outcome_of(successors: Size) -> Outcome {
  0    => :gone
  1    => :found
  else => :ambiguous
}

fn homes(site: Site, pages: Set<PageKey>, day: Int) -> List<Home> {
  pages.keys().sorted().map(page => {
    address = site.address_of(page, day) else panic("a page only ends by handing over to live ones")
    Home { page, address }
  })
}
