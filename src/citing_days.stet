// When two links to the same content, cited on different days, lead the same way.
import time { DayNumber }
import ./follow { Choice, Content, is_open, last_move, may_have }
import ./lineage { Handover, Lineage, leads_on, skips_quiet_days }
import ./names { Address, PageKey, SectionKey }
import ./site { Site, Spot }

// If nothing happened to a page between two days, it makes no difference which it was cited on.
pub proof fn quiet_days_agree(
  lineage: Lineage,
  page: PageKey,
  early: Int,
  late: Int,
  choice: Choice?,
  day: Int,
) {
  require early <= late <= day, lineage.is_quiet(page, early, late + 1)
  claim every target: PageKey {
    is_open(lineage, page, early, choice, day, target)
      == is_open(lineage, page, late, choice, day, target)
  }

  prove every from: Int, to: Int, target: PageKey {
    if early <= from <= late and from <= to {
      lineage.leads_to(page, from, to, target) == lineage.leads_to(page, min(late, to), to, target)
    }
  } by {
    skips_quiet_days(lineage, page, from, min(late, to), to, target)
  }
}

pub proof fn a_live_page_has_not_ended(site: Site, page: PageKey, address: Address, day: Int) {
  require site.is_consistent(), site.has_stay(page, address, day)
  claim every ending: Handover {
    if site.endings.has(page, ending) { day < ending.day }
  }
}

pub proof fn a_live_page_leads_to_itself(
  site: Site,
  page: PageKey,
  address: Address,
  from: Int,
  to: Int,
) {
  require site.is_consistent(), site.has_stay(page, address, to)
  claim site.lineage.leads_to(page, from, to, page)
  decreases to - from

  if from < to {
    a_live_page_leads_to_itself(site, page, address, from + 1, to)
  }
}

// There's no choice, or on its day it was one of the successors of what the page had when cited.
pub spec fn could_be_chosen(lineage: Lineage, page: PageKey, cited: Int, choice: Choice?) -> Bool {
  chosen = choice else return true
  cited <= chosen.on.day_number()
    and lineage.leads_to(page, cited, chosen.on.day_number(), chosen.page)
}

// While a page carries on, its earlier links lead everywhere that its later ones do.
pub proof fn an_earlier_link_leads_further(
  lineage: Lineage,
  page: PageKey,
  early: Int,
  late: Int,
  choice: Choice?,
  day: Int,
) {
  require early <= late <= day, lineage.leads_to(page, early, late, page)
  require could_be_chosen(lineage, page, late, choice)
  claim could_be_chosen(lineage, page, early, choice)
  claim every target: PageKey {
    if is_open(lineage, page, late, choice, day, target) {
      is_open(lineage, page, early, choice, day, target)
    }
  }

  prove every to: Int, target: PageKey {
    if late <= to and lineage.leads_to(page, late, to, target) {
      lineage.leads_to(page, early, to, target)
    }
  } by {
    leads_on(lineage, page, early, page, late, target, to)
  }
}

pub spec fn rests_at(site: Site, section: SectionKey, spot: Spot, first: Int, last: Int) -> Bool {
  first <= last and every day: Int {
    if first <= day <= last { site.anchors.holds(spot, section, day) }
  }
}

// A section's links lead the same way for as long as it has one anchor on one page.
pub proof fn a_section_at_rest_agrees(
  site: Site,
  section: SectionKey,
  spot: Spot,
  address: Address,
  early: DayNumber,
  late: DayNumber,
  choice: Choice?,
  day: DayNumber,
) {
  spec meant = Content { page: spot.page, section }

  require site.is_consistent(), early <= late <= day, site.has_stay(spot.page, address, late)
  require rests_at(site, section, spot, early, late)

  claim every target: PageKey {
    may_have(site, meant, early, choice, day, target)
      == may_have(site, meant, late, choice, day, target)
  }

  claim last_move(site, section, early, day) == last_move(site, section, late, day)
    or (last_move(site, section, late, day) is none
      and last_move(site, section, early, day)?.spot == spot)

  a_live_page_has_not_ended(site, spot.page, address, late)
  if last_move(site, section, late, day) is none {
    since = last_move(site, section, early, day)?.day else early
    prove site.may_be_at(section, spot, since)
    quiet_days_agree(site.endings, spot.page, since, late, choice, day)
  }
}

pub proof fn a_choice_only_narrows(
  site: Site,
  meant: Content,
  cited: DayNumber,
  choice: Choice?,
  day: DayNumber,
  target: PageKey,
) {
  require may_have(site, meant, cited, choice, day, target)
  claim may_have(site, meant, cited, none, day, target)

  prove every lineage: Lineage, page: PageKey, since: Int {
    if is_open(lineage, page, since, choice, day, target) {
      lineage.leads_to(page, since, day, target)
    }
  } by {
    if choice is some(chosen)
        and chosen.on.day_number() <= day
        and lineage.last_leads_to(page, since, chosen.on.day_number(), chosen.page) is some(last) {
      leads_on(lineage, page, since, chosen.page, last, target, day)
    }
  }
}

pub proof fn a_section_is_where_it_is_followed_to(
  site: Site,
  section: SectionKey,
  spot: Spot,
  cited: DayNumber,
  day: DayNumber,
  target: PageKey,
) {
  spec anchor = last_move(site, section, cited, day)?.spot?.anchor else spot.anchor

  require site.is_consistent(), cited <= day, site.may_be_at(section, spot, cited)
  require may_have(site, Content { page: spot.page, section }, cited, none, day, target)

  claim site.may_be_at(section, Spot { page: target, anchor }, day)

  prove every put: PageKey, since: Int {
    if since <= cited
        and site.endings.leads_to(put, since, cited, spot.page)
        and site.endings.leads_to(spot.page, cited, day, target) {
      site.endings.leads_to(put, since, day, target)
    }
  } by {
    leads_on(site.endings, put, since, spot.page, cited, target, day)
  }
}
