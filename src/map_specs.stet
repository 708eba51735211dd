// The terms that the claims in redirect_map.stet use.
part of redirect_map

// The rule for each action, in terms of all of the place's links.
pub spec fn Item.is_right(self, site: Site, on: Date) -> Bool {
  opaque
  place = @place.value
  if place.all_are_intact(site, @choice, on) { return false }

  (@action is :in_use) == place.is_in_use(site, on.day_number()) and match @action {
    :in_use => every home: Home {
      @targets.has(home) == (place.some_lead(site, @choice, on, home) and Place.of(home) != place)
    }
    :gone => @targets.is_empty() and @lists_all(site, on)
    :redirect => @targets.size == 1 and @lists_all(site, on) and @lists_shared(site, on)
    :choose => not @targets.is_empty()
      and @lists_shared(site, on)
      and not (@targets.size == 1 and @lists_all(site, on))
    :conflict => not @targets.is_empty()
      and @lists_all(site, on)
      and every home: Home { not place.all_lead(site, @choice, on, home) }
  }
}

spec fn Item.lists_all(self, site: Site, on: Date) -> Bool {
  every home: Home {
    @targets.has(home) == @place.value.some_lead(site, @choice, on, home)
  }
}

spec fn Item.lists_shared(self, site: Site, on: Date) -> Bool {
  every home: Home {
    @targets.has(home) == @place.value.all_lead(site, @choice, on, home)
  }
}

pub spec fn are_right(map: [Item], site: Site, choices: Map<Place, Choice>, on: Date) -> Bool {
  every listed in map {
    listed.is_right(site, on) and listed.choice == choices.get(listed.place.value)
  }
}

// The place needs no item, or has one, or its address's gives the same result.
pub spec fn accounts_for(
  map: [Item],
  site: Site,
  place: Place,
  choices: Map<Place, Choice>,
  on: Date,
) -> Bool {
  choice = choices.get(place)
  place.all_are_intact(site, choice, on)
    or any listed in map { listed.speaks_for(site, place, choice, on) }
}

spec fn Item.speaks_for(self, site: Site, place: Place, choice: Choice?, on: Date) -> Bool {
  opaque
  if @place.value == place { return true }

  @place.value == Place { address: place.address } and match @action {
    :gone => every home: Home { not place.some_lead(site, choice, on, home) }
    :redirect => every home: Home {
      place.some_lead(site, choice, on, home) == place.all_lead(site, choice, on, home)
        and place.all_lead(site, choice, on, home)
          == (home.anchor == place.anchor and any target in @targets {
            home.page == target.page and home.address == target.address
          })
    }
    :in_use | :choose | :conflict => false
  }
}

proof fn an_implied_item_is_spoken_for(site: Site, whole: Item, part: Item, on: Date) {
  require whole.is_right(site, on), part.is_right(site, on), whole.implies(part)
  require whole.place.value == Place { address: part.place.value.address }
  claim whole.speaks_for(site, part.place.value, part.choice, on)
}

proof fn a_lone_successor_is_shared(all: Set<Home>, common: Set<Home>) {
  require every home in common { all.has(home) }
  claim (all.size == 1 and common.size > 0)
    == (common.size == 1 and every home in all { common.has(home) })
}
