// The terms that the claims about places use. They go through every one of a place's links.
part of places

pub spec fn Place.has_link(self, site: Site, cited: DayNumber, on: Date) -> Bool {
  cited <= on.day_number() and @is_in_use(site, cited)
}

// Whether `home` is a successor, on the map's day, of the link that was cited on the day `cited`.
pub spec fn Place.leads(
  self,
  site: Site,
  cited: DayNumber,
  choice: Choice?,
  on: Date,
  home: Home,
) -> Bool {
  follow.content_at(site, @address, @anchor, cited) is some(meant)
    and follow.may_have(site, meant, cited, choice, on.day_number(), home.page)
    and home.anchor == follow.anchor_on(site, @link(cited, none), meant, on.day_number())
    and site.has_stay(home.page, home.address, on.day_number())
}

pub spec fn Place.some_lead(self, site: Site, choice: Choice?, on: Date, home: Home) -> Bool {
  opaque
  any cited: DayNumber {
    @has_link(site, cited, on) and @leads(site, cited, choice, on, home)
  }
}

pub spec fn Place.all_lead(self, site: Site, choice: Choice?, on: Date, home: Home) -> Bool {
  opaque
  every cited: DayNumber {
    if @has_link(site, cited, on) { @leads(site, cited, choice, on, home) }
  }
}

// The link leads to its own place and nowhere else, which `Place.resolve` shows is to be intact.
pub spec fn Place.is_intact(self, site: Site, cited: DayNumber, choice: Choice?, on: Date) -> Bool {
  (any home: Home { @leads(site, cited, choice, on, home) }) and every home: Home {
    if @leads(site, cited, choice, on, home) { Place.of(home) == self }
  }
}

pub spec fn Place.all_are_intact(self, site: Site, choice: Choice?, on: Date) -> Bool {
  opaque
  every cited: DayNumber {
    if @has_link(site, cited, on) { @is_intact(site, cited, choice, on) }
  }
}

// A reader who goes to `home` finds its page there, with the section that the link meant.
pub spec fn Place.finds_what_was_meant(
  self,
  site: Site,
  cited: DayNumber,
  on: Date,
  home: Home,
) -> Bool {
  follow.content_at(site, @address, @anchor, cited) is some(meant)
    and follow.content_at(site, home.address, home.anchor, on.day_number()) is some(shown)
    and shown.page == home.page
    and shown.section == meant.section
    and (home.anchor is none) == (meant.section is none)
}

// The link of the day `wide` leads everywhere that the link of the day `narrow` does.
spec fn Place.covers(
  self,
  site: Site,
  wide: DayNumber,
  narrow: DayNumber,
  choice: Choice?,
  on: Date,
) -> Bool {
  opaque
  every home: Home {
    if @leads(site, narrow, choice, on, home) { @leads(site, wide, choice, on, home) }
  }
}

// The link of the day `cited` adds no successor to those of these days, and lacks none that they
// share.
spec fn Place.stand_for(
  self,
  site: Site,
  days: [DayNumber],
  cited: DayNumber,
  choice: Choice?,
  on: Date,
) -> Bool {
  (any wide in days { @covers(site, wide, cited, choice, on) })
    and any narrow in days { @covers(site, cited, narrow, choice, on) }
}

spec fn has_both_ends(tenure: Tenure<PageKey>, days: [DayNumber]) -> Bool {
  (any day in days { day == tenure.from }) and any day in days { day == tenure.until - 1 }
}

// Each day of the tenure follows one of these days, with no handover between them.
spec fn has_each_turn(lineage: Lineage, tenure: Tenure<PageKey>, days: [DayNumber]) -> Bool {
  every cited: DayNumber {
    if tenure.from <= cited < tenure.until {
      any day in days {
        day <= cited and lineage.is_quiet(tenure.holder, day, cited + 1)
      }
    }
  }
}

// The tenure's page has this place's address on all of its days, and none is after the map's.
spec fn Place.is_held_during(self, site: Site, tenure: Tenure<PageKey>, on: Date) -> Bool {
  tenure.until <= on.day_number() + 1 and every day: Int {
    if tenure.from <= day < tenure.until { site.addresses.holds(@address, tenure.holder, day) }
  }
}

pub proof fn a_successor_has_what_was_meant(
  place: Place,
  site: Site,
  cited: DayNumber,
  choice: Choice?,
  on: Date,
  home: Home,
) {
  spec day = on.day_number()

  require site.is_consistent(),
    place.has_link(site, cited, on),
    place.leads(site, cited, choice, on, home)

  claim place.leads(site, cited, none, on, home)
  claim place.finds_what_was_meant(site, cited, on, home)

  if follow.content_at(site, place.address, place.anchor, cited) is some(meant) {
    citing_days.a_choice_only_narrows(site, meant, cited, choice, day, home.page)
    if meant.section is some(section) and place.anchor is some(anchor) {
      citing_days.a_section_is_where_it_is_followed_to(
        site,
        section,
        Spot { page: meant.page, anchor },
        cited,
        day,
        home.page,
      )
    }
  }
}

spec fn is_only(place: Place, homes: [Home]) -> Bool {
  not homes.is_empty() and every home in homes { Place.of(home) == place }
}

proof fn an_intact_link_leads_to_its_place(
  place: Place,
  site: Site,
  cited: DayNumber,
  on: Date,
  found: Whereabouts,
  homes: [Home],
) {
  spec meant = follow.content_at(site, place.address, place.anchor, cited)
  spec finding = follow.content_at(site, place.address, place.anchor, on.day_number())

  require site.is_consistent(), place.has_link(site, cited, on), resolve.lists_exactly(homes, found)
  require every home in homes { place.finds_what_was_meant(site, cited, on, home) }

  claim is_only(place, homes)
    == (finding is some(shown)
      and shown.section == meant?.section
      and found.pages.has(shown.page)
      and found.pages.size == 1)

  if homes.first() is some(first) {
    prove place.finds_what_was_meant(site, cited, on, first)
    if is_only(place, homes) { guarantees.has_one_page(found.pages, first.page) }
  }
}

proof fn section_links_agree(
  place: Place,
  site: Site,
  tenure: Tenure<PageKey>,
  anchor: Anchor,
  choice: Choice?,
  on: Date,
) {
  spec spot = Spot { page: tenure.holder, anchor }

  require site.is_consistent(), place.anchor == anchor, place.is_held_during(site, tenure, on)

  claim every section: SectionKey, early: DayNumber, late: DayNumber {
    if tenure.from <= early and late < tenure.until and rests_at(site, section, spot, early, late) {
      place.covers(site, early, late, choice, on) and place.covers(site, late, early, choice, on)
    }
  } by {
    citing_days.a_section_at_rest_agrees(
      site,
      section,
      spot,
      place.address,
      early,
      late,
      choice,
      on.day_number(),
    )
  }
}

proof fn page_links_agree(
  place: Place,
  site: Site,
  tenure: Tenure<PageKey>,
  choice: Choice?,
  on: Date,
) {
  spec page = tenure.holder

  require site.is_consistent(), place.anchor is none, place.is_held_during(site, tenure, on)

  claim every early: DayNumber, late: DayNumber {
    if tenure.from <= early <= late < tenure.until
        and site.lineage.is_quiet(page, early, late + 1) {
      place.covers(site, early, late, choice, on) and place.covers(site, late, early, choice, on)
    }
  } by {
    citing_days.quiet_days_agree(site.lineage, page, early, late, choice, on.day_number())
  }

  claim every early: DayNumber, late: DayNumber {
    if tenure.from <= early <= late < tenure.until
        and could_be_chosen(site.lineage, page, tenure.until - 1, choice) {
      place.covers(site, early, late, choice, on)
    }
  } by {
    citing_days.a_live_page_leads_to_itself(site, page, place.address, early, late)
    citing_days.a_live_page_leads_to_itself(site, page, place.address, late, tenure.until - 1)
    citing_days.an_earlier_link_leads_further(
      site.lineage,
      page,
      late,
      tenure.until - 1,
      choice,
      on.day_number(),
    )
    citing_days.an_earlier_link_leads_further(
      site.lineage,
      page,
      early,
      late,
      choice,
      on.day_number(),
    )
  }
}
