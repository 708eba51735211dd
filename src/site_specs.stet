// The terms that the claims in site.stet use.
part of site

// The site says all that the steps say, and nothing else.
pub spec fn Site.is_built_from(self, steps: [Step]) -> Bool {
  @is_consistent() and @has_placements_of(steps) and @has_lineage_of(steps) and @has_stays_of(steps)
}

// The endings and the two registers follow from the rest.
pub spec fn Site.is_consistent(self) -> Bool {
  @is_in_order(no_end)
    and @has_its_endings()
    and @registers_its_stays()
    and @registers_its_sections()
}

pub spec fn Site.is_in_order(self, latest: Int) -> Bool {
  @has_placements_in_order(latest)
    and @has_stays_in_order(latest)
    and @lineage.is_in_order(latest)
    and @endings.is_in_order(latest)
    and @keeps_ended_pages_off()
}

// ## Placements

pub spec fn Site.has_placement(self, section: SectionKey, placement: Placement) -> Bool {
  @placements.get(section) is some(placements) and placements.has(placement)
}

// Each placement was made by a step, and each step for a section made one.
pub spec fn Site.has_placements_of(self, steps: [Step]) -> Bool {
  every section: SectionKey, placement: Placement {
    @has_placement(section, placement)
      == any step in steps { effects.places(step, section, placement) }
  }
}

// Each section's placements are on different days, in order, and none is after `latest`.
pub spec fn Site.has_placements_in_order(self, latest: Int) -> Bool {
  every _, placements in @placements {
    every j in 0..placements.size {
      placements[j].day <= latest and every i in 0..j { placements[i].day < placements[j].day }
    }
  }
}

spec fn Site.has_placements_after(self, before: Site, step: Step) -> Bool {
  every section: SectionKey, placement: Placement {
    @has_placement(section, placement)
      == (before.has_placement(section, placement) or effects.places(step, section, placement))
  }
}

// ## Handovers

// Each merge, split and retirement is in the lineage, and nothing else is.
pub spec fn Site.has_lineage_of(self, steps: [Step]) -> Bool {
  every page: PageKey, handover: Handover {
    @lineage.has(page, handover) == any step in steps { effects.hands_over(step, page, handover) }
  }
}

pub spec fn Site.has_its_endings(self) -> Bool {
  every page: PageKey, handover: Handover {
    @endings.has(page, handover) == (@lineage.has(page, handover) and not handover.heirs.has(page))
  }
}

spec fn Site.has_lineage_after(self, before: Site, step: Step) -> Bool {
  every page: PageKey, handover: Handover {
    @lineage.has(page, handover)
      == (before.lineage.has(page, handover) or effects.hands_over(step, page, handover))
  }
}

spec fn Site.keeps_ended_pages_off(self) -> Bool {
  every page, endings in @endings.handovers {
    @stays.get(page) is some(stays)
      and stays.last() is some(last)
      and last.until != no_end
      and every ending in endings { last.until <= ending.day }
  }
}

// ## Addresses

pub spec fn Site.has_stay(self, page: PageKey, address: Address, day: Int) -> Bool {
  @stays.get(page) is some(stays) and covers(stays, address, day)
}

spec fn covers(stays: [Stay], address: Address, day: Int) -> Bool {
  any stay in stays { stay.address == address and stay.from <= day < stay.until }
}

pub spec fn Site.has_stays_of(self, steps: [Step]) -> Bool {
  every page: PageKey, address: Address, day: Int {
    @has_stay(page, address, day) == effects.is_at(steps, page, address, day)
  }
}

// The register, which says what a link meant, agrees with the stays, which say where that is now.
pub spec fn Site.registers_its_stays(self) -> Bool {
  every page: PageKey, address: Address, day: Int {
    @addresses.holds(address, page, day) == @has_stay(page, address, day)
  }
}

// Each of a page's stays is over before the next begins, and none begins or ends after `latest`.
pub spec fn Site.has_stays_in_order(self, latest: Int) -> Bool {
  every _, stays in @stays {
    stays.size > 0 and every j in 0..stays.size {
      stays[j].from < stays[j].until
        and stays[j].last_change() <= latest
        and every i in 0..j { stays[i].until <= stays[j].from }
    }
  }
}

spec fn Stay.last_change(self) -> Int {
  if @until == no_end { @from } else { @until }
}

// Whether the page has been given an address, or ended, on this day or a later one.
spec fn Site.has_moved_since(self, page: PageKey, day: Int) -> Bool {
  @stays.get(page) is some(stays) and stays.last() is some(last) and day <= last.last_change()
}

spec fn Site.has_moved_for(self, steps: [Step]) -> Bool {
  every page: PageKey {
    every step in steps {
      if effects.moves(step, page) { @has_moved_since(page, effects.day_of(step)) }
    }
  }
}

spec fn Site.has_stays_after(self, before: Site, step: Step) -> Bool {
  every page: PageKey, address: Address, day: Int {
    @has_stay(page, address, day)
      == if effects.moves(step, page) and step.day() <= day {
        day < no_end and effects.gives_address(step, page, address)
      } else {
        before.has_stay(page, address, day)
      }
  }
}

// The step moves no page that has already been moved that day.
spec fn Site.moves_pages_once(self, before: Site, step: Step) -> Bool {
  every page: PageKey {
    if effects.moves(step, page) {
      @has_moved_since(page, step.day()) and not before.has_moved_since(page, step.day())
    } else {
      @stays.get(page) == before.stays.get(page)
    }
  }
}

// ## Anchors

// A section has the anchor of its latest placement, on each page that it may have been carried to.
pub spec fn Site.registers_its_sections(self) -> Bool {
  every section: SectionKey, spot: Spot, day: Int {
    @anchors.holds(spot, section, day) == @may_be_at(section, spot, day)
  }
}

pub spec fn Site.may_be_at(self, section: SectionKey, spot: Spot, day: Int) -> Bool {
  @placements.get(section) is some(placements) and any placement in placements {
    is_latest(placements, placement, day) and carries(@endings, placement, spot, day)
  }
}

spec fn is_latest(placements: [Placement], placement: Placement, day: Int) -> Bool {
  placement.day <= day < no_end
    and every other in placements { not (placement.day < other.day <= day) }
}

spec fn carries(endings: Lineage, placement: Placement, spot: Spot, day: Int) -> Bool {
  placement.spot is some(put)
    and put.anchor == spot.anchor
    and endings.leads_to(put.page, placement.day, day, spot.page)
}

// What `register_carried` has added to a register, for the days before `until`.
spec fn has_carried(
  anchors: Register<Spot, SectionKey>,
  before: Register<Spot, SectionKey>,
  endings: Lineage,
  put: Spot,
  whole: Tenure<SectionKey>,
  until: Int,
) -> Bool {
  every holder: SectionKey, spot: Spot, day: Int {
    anchors.holds(spot, holder, day)
      == (before.holds(spot, holder, day)
        or (holder == whole.holder
          and spot.anchor == put.anchor
          and whole.from <= day < until
          and endings.leads_to(put.page, whole.from, day, spot.page)))
  }
}
