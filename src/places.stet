// The places that old links point to, and where their links lead.
part place_specs

import json { Json }
import time { Date, DayNumber }
import ./citing_days { could_be_chosen, rests_at }
import ./follow { Choice, Citation, Whereabouts }
import ./guarantees
import ./lineage { Lineage }
import ./names { Address, Anchor, PageKey, SectionKey }
import ./register { Tenure }
import ./resolve { Home, Resolution }
import ./site { Site, Spot }

// A place has a link for each day on which it's in use, up to the map's day.
pub data Place { address: Address, anchor: Anchor? = none }
pub Place is Json { writes_null = true }

pub fn Place.of(home: Home) -> Place { Place { address: home.address, anchor: home.anchor } }

// By the bytes of the address and then of the anchor, with no anchor first.
pub fn Place.sort_key(self) -> (Address, Text) {
  (@address, @anchor.map(anchor => "{anchor}") else "")
}

pub fn Place.is_in_use(self, site: Site, day: Int) -> Bool {
  content = follow.content_at(site, @address, @anchor, day) else return false
  @anchor is none or content.section is not none
}

pub fn Place.link(self, cited: DayNumber, choice: Choice?) -> Citation {
  Citation { address: @address, anchor: @anchor, cited_on: Date.from_day_number(cited), choice }
}

// A place can have millions of links, so this resolves just enough of them to stand for the rest.
// These have the same successors between them as all of the links do, and share the same ones.
pub fn Place.sample_links(self, site: Site, choice: Choice?, on: Date) -> List<Resolution> {
  proved require site.is_consistent()
  claim every home: Home {
    (any link in result { link.successors.has(home) }) == @some_lead(site, choice, on, home)
  }

  claim every home: Home {
    (every link in result { link.successors.has(home) }) == @all_lead(site, choice, on, home)
  }

  claim (every link in result { link.condition is :intact }) == @all_are_intact(site, choice, on)

  @sample_days(site, choice, on).map(cited => @resolve(site, cited, choice, on))
}

pub fn Place.resolve(self, site: Site, cited: DayNumber, choice: Choice?, on: Date) -> Resolution {
  proved require site.is_consistent(), @has_link(site, cited, on)
  claim every home: Home {
    result.successors.has(home) == @leads(site, cited, choice, on, home)
  }

  claim (result.condition is :intact) == @is_intact(site, cited, choice, on)

  link = resolve.resolve(site, @link(cited, choice), on)
  prove every home: Home {
    link.successors.has(home) == @leads(site, cited, choice, on, home)
  }

  prove every home in link.successors { @finds_what_was_meant(site, cited, on, home) } by {
    a_successor_has_what_was_meant(self, site, cited, choice, on, home)
  }

  prove (link.condition is :intact) == is_only(self, link.successors) by {
    if follow.whereabouts(site, @link(cited, choice), on) is some(found) {
      an_intact_link_leads_to_its_place(self, site, cited, on, found, link.successors)
    }
  }

  link
}

fn Place.sample_days(self, site: Site, choice: Choice?, on: Date) -> List<DayNumber> {
  proved require site.is_consistent()
  claim every cited in result { @has_link(site, cited, on) }
  claim every cited: DayNumber {
    if @has_link(site, cited, on) { @stand_for(site, result, cited, choice, on) }
  }

  tenures = site.addresses.tenures_of(@address)
  var days = List<DayNumber>()
  for at, tenure in tenures {
    invariant every done in tenures[..at] {
      every cited: DayNumber {
        if done.from <= cited < done.until and @has_link(site, cited, on) {
          @stand_for(site, days, cited, choice, on)
        }
      }
    }

    days += @days_of(site, tenure, choice, on)
  }

  days
}

fn Place.days_of(
  self,
  site: Site,
  whole: Tenure<PageKey>,
  choice: Choice?,
  on: Date,
) -> List<DayNumber> {
  proved require site.is_consistent()
  proved require every day: Int {
    if whole.from <= day < whole.until { site.addresses.holds(@address, whole.holder, day) }
  }

  claim every cited in result { @has_link(site, cited, on) }
  claim every cited: DayNumber {
    if whole.from <= cited < whole.until and @has_link(site, cited, on) {
      @stand_for(site, result, cited, choice, on)
    }
  }

  tenure = Tenure { ..whole, until: min(whole.until, on.day_number() + 1) }
  if @anchor is some(anchor) {
    proof section_links_agree(self, site, tenure, anchor, choice, on)
    return section_days(site, tenure, anchor)
  }

  proof page_links_agree(self, site, tenure, choice, on)
  page_days(site, tenure, choice)
}

// For as long as one section has the anchor, its links all lead the same way.
fn section_days(site: Site, tenure: Tenure<PageKey>, anchor: Anchor) -> List<DayNumber> {
  spec spot = Spot { page: tenure.holder, anchor }
  claim every first in result {
    tenure.from <= first < tenure.until
      and any section: SectionKey { site.anchors.holds(spot, section, first) }
  }

  claim every section: SectionKey, cited: DayNumber {
    if tenure.from <= cited < tenure.until and site.anchors.holds(spot, section, cited) {
      any first in result { rests_at(site, section, spot, first, cited) }
    }
  }

  site.anchors.tenures_of(Spot { page: tenure.holder, anchor }).filter_map(held => {
    first = max(tenure.from, held.from)
    if first < min(tenure.until, held.until) { first } else { none }
  })
}

// A link leads to the parts that were split off its page after it was cited. So of one tenure's
// links, the first has the most successors and the last has the fewest. That needn't be so if a
// choice binds only the earlier ones, and then each split has to be tried.
fn page_days(site: Site, tenure: Tenure<PageKey>, choice: Choice?) -> List<DayNumber> {
  claim every day in result { tenure.from <= day < tenure.until }
  claim has_each_turn(site.lineage, tenure, result)
    or (has_both_ends(tenure, result)
      and could_be_chosen(site.lineage, tenure.holder, tenure.until - 1, choice))

  (days, last) = (turning_days(site.lineage, tenure), tenure.until - 1)
  if days.size > 2 and binds_alike(site, tenure.holder, last, choice) { return [tenure.from, last] }
  days
}

// A tenure's first day, and each later one on which its page was split.
fn turning_days(lineage: Lineage, tenure: Tenure<PageKey>) -> List<DayNumber> {
  claim every day in result { tenure.from <= day < tenure.until }
  claim has_each_turn(lineage, tenure, result)

  splits = lineage.handovers.get(tenure.holder)?.map(handover => handover.day) else []
  days = ([tenure.from] + splits.filter(day => day > tenure.from))
    .filter(day => day < tenure.until)
    .map(day => DayNumber(day))
  prove every cited: DayNumber {
    if tenure.from <= cited < tenure.until {
      days.filter(day => day <= cited).max() is some(latest)
        and lineage.is_quiet(tenure.holder, latest, cited + 1)
    }
  }

  days
}

// Whether the choice is sure to do the same for the page's link of this day as for its earlier
// ones.
fn binds_alike(site: Site, page: PageKey, cited: Int, choice: Choice?) -> Bool {
  chosen = choice else return true
  on = chosen.on.day_number()
  cited <= on and site.lineage.successors(page, cited, on).has(chosen.page)
}
