// A site's whole past and its approved future, worked out from steps. A Site can only be made from
// steps that agree with each other.
part site_specs

import time { Date }
import ./effects
import ./lineage { Handover, Lineage }
import ./names { Address, Anchor, PageKey, SectionKey }
import ./register { Register, Tenure, no_end }
import ./steps { Action, SectionAt, Step }

pub type Problem =
  | address_taken
  | anchor_taken
  | key_taken
  | no_such_page
  | no_such_section
  | twice_in_a_day

pub data Conflict { problem: Problem, on: Date, detail: Text }

// A page's time at one address, up to but not including the day `until`.
pub data Stay { address: Address, from: Int, until: Int = no_end }

pub fn Stay.from_date(self) -> Date { Date.from_day_number(@from) }

pub fn Stay.until_date(self) -> Date? {
  if @until == no_end { none } else { Date.from_day_number(@until) }
}

pub data Spot { page: PageKey, anchor: Anchor }

// A section was put at this spot, or removed if there's none.
pub data Placement { day: Int, spot: Spot? }

pub type Site {
  pub readonly stays: Map<PageKey, List<Stay>> = Map(),  // each page's, in order
  pub readonly addresses: Register<Address, PageKey> = Register.new(),
  pub readonly lineage: Lineage = Lineage {},

  // A section stays on its page until it's placed again or the page ends, and then it goes to the
  // page's heirs. So sections follow only the handovers that end a page.
  pub readonly placements: Map<SectionKey, List<Placement>> = Map(),  // each section's, in order
  pub readonly endings: Lineage = Lineage {},
  pub readonly anchors: Register<Spot, SectionKey> = Register.new(),
}

// The steps may be in any order. Those of one day take effect together, so two pages can swap
// addresses, and a page can be split into pages that are published that day.
pub fn Site.of(steps: [Step]) -> Site {
  claim if succeeds { result.is_built_from(steps) }

  var site = Site {}
  ordered = steps.sorted_by(step => (step.day(), turn_in_day(step.action.value)))
  for at, step in ordered {
    spec latest = if at < ordered.size { effects.day_of(ordered[at]) } else { no_end }

    invariant site.is_in_order(latest)
    invariant site.has_placements_of(ordered[..at])
    invariant site.has_lineage_of(ordered[..at]) and site.has_its_endings()
    invariant site.has_stays_of(ordered[..at]) and site.has_moved_for(ordered[..at])

    site.apply(step)
    prove every page: PageKey, address: Address, day: Int {
      site.has_stay(page, address, day) == effects.is_at(ordered[..at + 1], page, address, day)
    }
  }

  prove site.has_placements_of(steps)
  prove site.has_lineage_of(steps)
  prove site.has_stays_of(steps)

  for step in steps {
    for heir in step.action.value.heirs() else continue { site.check_live(heir, step.on) }
  }

  site.register_addresses()
  site.register_anchors()
  site
}

pub fn Site.address_of(self, page: PageKey, day: Int) -> Address? {
  claim if result is some(found) { @has_stay(page, found, day) }
  claim if @has_stays_in_order(no_end) {
    every address: Address {
      if @has_stay(page, address, day) { result == address }
    }
  }

  @stays.get(page)?.first_where(stay => stay.from <= day < stay.until)?.address
}

// Every address that a page has had or will have.
pub fn Site.all_addresses(self) -> List<Address> {
  Set.of(@stays.values().flat_map(stays => stays.map(stay => stay.address))).keys()
}

// A page has to be there before a day to hand over on it, and to outlast that to be renamed on it.
// Sections are placed on the pages that the day ends with.
fn turn_in_day(action: Action) -> Int {
  match action {
    :merge(_) | :split(_) | :retire(_) => 0
    :publish(_) => 1
    :rename(_) => 2
    :add_section(_) => 3
    :move_section(_) | :remove_section(_) => 4
  }
}

fn Site.apply(edit self, step: Step) {
  proved require @is_in_order(step.day()) and @has_its_endings()
  claim if succeeds { @is_in_order(step.day()) }
  claim if succeeds { @has_lineage_after(old self, step) and @has_its_endings() }
  claim if succeeds { @has_placements_after(old self, step) }
  claim if succeeds {
    @has_stays_after(old self, step) and @moves_pages_once(old self, step)
  }

  match step.action.value {
    :publish(new) => @publish(new.page, new.address, step.on)
    :rename(new) => @rename(new.page, new.address, step.on)
    :merge(merge) => @hand_over(merge.page, [copy merge.into], step.on)
    :split(split) => @hand_over(split.page, split.into, step.on)
    :retire(retire) => @hand_over(retire.page, [], step.on)
    :add_section(new) => @add_section(new, step.on)
    :move_section(new) => @move_section(new.section, @spot_for(new, step.on), step.on)
    :remove_section(removed) => @move_section(removed.section, none, step.on)
  }
}

fn Site.publish(edit self, page: PageKey, address: Address, on: Date) {
  if @stays.has(page) {
    fail Conflict { problem: :key_taken, on, detail: "page {page} has already been published" }
  }

  @stays[page] = [Stay { address, from: on.day_number() }]
}

fn Site.rename(edit self, page: PageKey, address: Address, on: Date) {
  @vacate(page, on)
  @stays[page].push(Stay { address, from: on.day_number() })
}

fn Site.hand_over(edit self, page: PageKey, heirs: [PageKey], on: Date) {
  @check_live(page, on)
  day = on.day_number()
  edit handovers = @lineage.handovers.get_or_insert(page, [])
  if handovers.last()?.day == day {
    fail Conflict { problem: :twice_in_a_day, on, detail: "page {page} is divided up twice" }
  }

  handovers.push(Handover { day, heirs: copy heirs })
  if not heirs.has(page) {
    @vacate(page, on)
    @endings.handovers[page] = [Handover { day, heirs: copy heirs }]
  }
}

fn Site.vacate(edit self, page: PageKey, on: Date) {
  @check_live(page, on)
  edit stays = @stays[page]
  edit stay = stays[stays.size - 1]
  if stay.from == on.day_number() {
    fail Conflict { problem: :twice_in_a_day, on, detail: "page {page} is given two addresses" }
  }

  stay.until = on.day_number()
}

fn Site.check_live(self, page: PageKey, on: Date) {
  if @address_of(page, on.day_number()) is none {
    fail Conflict { problem: :no_such_page, on, detail: "page {page} isn't on the site" }
  }
}

fn Site.add_section(edit self, new: SectionAt, on: Date) {
  if @placements.has(new.section) {
    fail Conflict {
      problem: :key_taken,
      on,
      detail: "section {new.section} has already been added",
    }
  }

  @placements[new.section] = [Placement { day: on.day_number(), spot: @spot_for(new, on) }]
}

fn Site.move_section(edit self, section: SectionKey, spot: Spot?, on: Date) {
  last = @placements.get(section)?.last()
  if last?.spot is none {
    fail Conflict { problem: :no_such_section, on, detail: "section {section} isn't on the site" }
  }

  if last?.day == on.day_number() {
    fail Conflict { problem: :twice_in_a_day, on, detail: "section {section} is placed twice" }
  }

  @placements[section].push(Placement { day: on.day_number(), spot })
}

fn Site.spot_for(self, new: SectionAt, on: Date) -> Spot {
  @check_live(new.page, on)
  Spot { page: new.page, anchor: new.anchor }
}

fn Site.register_addresses(edit self) {
  claim if succeeds {
    every holder: PageKey, address: Address, day: Int {
      @addresses.holds(address, holder, day)
        == ((old @addresses).holds(address, holder, day) or @has_stay(holder, address, day))
    }
  }

  for page, stays in @stays {
    invariant every holder: PageKey, address: Address, day: Int {
      @addresses.holds(address, holder, day)
        == ((old @addresses).holds(address, holder, day)
          or (not _rest.has(holder) and @has_stay(holder, address, day)))
    }

    spec before = @addresses
    for at, stay in stays {
      invariant every holder: PageKey, address: Address, day: Int {
        @addresses.holds(address, holder, day)
          == (before.holds(address, holder, day)
            or (holder == page and covers(stays[..at], address, day)))
      }

      tenure = Tenure { holder: copy page, from: stay.from, until: stay.until }
      if @addresses.add(stay.address, tenure) is some(rival) {
        fail Conflict {
          problem: :address_taken,
          on: Date.from_day_number(max(rival.from, stay.from)),
          detail: "{stay.address} would belong to both {rival.holder} and {page}",
        }
      }
    }
  }
}

fn Site.register_anchors(edit self) {
  proved require @has_placements_in_order(no_end)
  claim if succeeds {
    every holder: SectionKey, spot: Spot, day: Int {
      @anchors.holds(spot, holder, day)
        == ((old @anchors).holds(spot, holder, day) or @may_be_at(holder, spot, day))
    }
  }

  for section, placements in @placements {
    invariant every holder: SectionKey, spot: Spot, day: Int {
      @anchors.holds(spot, holder, day)
        == ((old @anchors).holds(spot, holder, day)
          or (not _rest.has(holder) and @may_be_at(holder, spot, day)))
    }

    spec before = @anchors
    for at, placement in placements {
      invariant every holder: SectionKey, spot: Spot, day: Int {
        @anchors.holds(spot, holder, day)
          == (before.holds(spot, holder, day)
            or (holder == section and any done in placements[..at] {
              is_latest(placements, done, day) and carries(@endings, done, spot, day)
            }))
      }

      put = placement.spot else continue
      until = placements.get(at + 1)?.day else no_end
      tenure = Tenure { holder: copy section, from: placement.day, until }
      register_carried(edit @anchors, @endings, put, tenure)
    }
  }
}

// Gives a section its anchor on the page where it was put, and on each page that it may have been
// carried to before it was placed again.
fn register_carried(
  edit anchors: Register<Spot, SectionKey>,
  endings: Lineage,
  put: Spot,
  whole: Tenure<SectionKey>,
) {
  claim if succeeds {
    has_carried(anchors, old anchors, endings, put, whole, whole.until)
  }

  var pages = Set.of([copy put.page]), from = whole.from
  while from < whole.until {
    invariant whole.from <= from <= max(whole.from, whole.until)

    // `pages` is where the section may be on the day `from`, and the days before that are done.
    invariant endings.passes_through(put.page, whole.from, pages, from)
      and has_carried(anchors, old anchors, endings, put, whole, from)

    until = min(endings.next_handover(pages, from), whole.until)
    heirs = endings.hand_over(pages, until)
    proof lineage.passes_on(endings, put.page, whole.from, pages, from, heirs, until)
    spec before = anchors
    for page in pages {
      invariant every holder: SectionKey, spot: Spot, day: Int {
        anchors.holds(spot, holder, day)
          == (before.holds(spot, holder, day)
            or (holder == whole.holder
              and spot.anchor == put.anchor
              and from <= day < until
              and pages.has(spot.page)
              and not _rest.has(spot.page)))
      }

      tenure = Tenure { holder: copy whole.holder, from, until }
      if anchors.add(Spot { page, anchor: put.anchor }, tenure) is some(rival) {
        fail Conflict {
          problem: :anchor_taken,
          on: Date.from_day_number(max(rival.from, from)),
          detail: "#{put.anchor} on page {page} would belong to both {rival.holder} and {whole.holder}",
        }
      }
    }

    pages = heirs
    from = until
  }
}
