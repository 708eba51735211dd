// What a web server, which never knows when a link was cited, can safely do with each old place.
import format { Flat }
import json { Json }
import time { Date }
import ./follow { Choice }
import ./names { Address, Anchor, PageKey }
import ./places { Place }
import ./resolve { Home, Resolution }
import ./site { Site }

pub type Action =
  | in_use    // It has a page, or with an anchor a section, so it has to be left alone.
  | gone      // All of its links are gone.
  | redirect  // All of its links are found at one successor.
  | choose    // Its links share some successors, and an editor can pick one.
  | conflict  // Any redirect would be wrong for one of its links.

pub data Item { place: Flat<Place>, action: Action, targets: List<Home>, choice: Choice? }
pub Item is Json { writes_null = true }

// Returns none if all of the place's links are intact.
pub fn item(site: Site, place: Place, choice: Choice?, on: Date) -> Item? {
  proved require site.is_consistent()
  claim (result is none) == place.all_are_intact(site, choice, on)
  claim if result is some(found) {
    found.place.value == place and found.choice == choice and found.is_right(site, on)
  }

  links = place.sample_links(site, choice, on)
  if links.all(link => link.condition is :intact) { return none }

  decide(site, place, choice, on, all_successors(links), shared_successors(links))
}

// The rule for each action, in terms of all of the place's links.
pub spec fn Item.is_right(self, site: Site, on: Date) -> Bool {
  place = @place.value
  if place.all_are_intact(site, @choice, on) { return false }

  (@action is :in_use) == place.is_in_use(site, on.day_number()) and match @action {
    :in_use => every home: Home {
      @targets.has(home) == (place.some_lead(site, @choice, on, home) and Place.of(home) != place)
    }
    :gone => @targets.is_empty() and @lists_all(site, on)
    :redirect => @targets.size == 1 and @lists_all(site, on) and @lists_shared(site, on)
    :choose => not @targets.is_empty()
      and @lists_shared(site, on)
      and not (@targets.size == 1 and @lists_all(site, on))
    :conflict => not @targets.is_empty()
      and @lists_all(site, on)
      and every home: Home { not place.all_lead(site, @choice, on, home) }
  }
}

spec fn Item.lists_all(self, site: Site, on: Date) -> Bool {
  every home: Home {
    @targets.has(home) == @place.value.some_lead(site, @choice, on, home)
  }
}

spec fn Item.lists_shared(self, site: Site, on: Date) -> Bool {
  every home: Home {
    @targets.has(home) == @place.value.all_lead(site, @choice, on, home)
  }
}

proof fn a_lone_successor_is_shared(all: Set<Home>, common: Set<Home>) {
  require every home in common { all.has(home) }
  claim (all.size == 1 and common.size > 0)
    == (common.size == 1 and every home in all { common.has(home) })
}

fn decide(
  site: Site,
  place: Place,
  choice: Choice?,
  on: Date,
  all: Set<Home>,
  common: Set<Home>,
) -> Item {
  proved require every home: Home { all.has(home) == place.some_lead(site, choice, on, home) }
  proved require every home: Home { common.has(home) == place.all_lead(site, choice, on, home) }
  proved require not place.all_are_intact(site, choice, on)
  claim result.place.value == place and result.choice == choice and result.is_right(site, on)

  prove every home in common { all.has(home) }
  proof a_lone_successor_is_shared(all, common)
  action: Action = if place.is_in_use(site, on.day_number()) {
    :in_use
  } else {
    action_for(all.size, common.size)
  }

  targets = match action {
    :in_use => in_order(all.filter(home => Place.of(home) != place))
    :choose => in_order(common)
    :gone | :redirect | :conflict => in_order(all)
  }

  prove every home: Home {
    targets.has(home)
      == if action is :choose {
        common.has(home)
      } else {
        all.has(home) and not (action is :in_use and Place.of(home) == place)
      }
  }

  Item { place: Flat(copy place), action, targets, choice }
}

table action_for(successors: Size, shared_by_all: Size) -> Action {
  0 | _ => :gone
  _ | 0 => :conflict
  1 | _ => :redirect
  _ | _ => :choose
}

fn in_order(homes: Set<Home>) -> List<Home> {
  claim result.size == homes.size and every home: Home { result.has(home) == homes.has(home) }

  homes.keys().sorted_by(home => Place.of(home).sort_key())
}

fn all_successors(links: [Resolution]) -> Set<Home> {
  claim every home: Home {
    result.has(home) == any link in links { link.successors.has(home) }
  }

  var all = Set<Home>()
  for link in links { all.extend(link.successors) }
  all
}

fn shared_successors(links: [Resolution]) -> Set<Home> {
  require not links.is_empty()
  claim every home: Home {
    result.has(home) == every link in links { link.successors.has(home) }
  }

  var common = Set.of(links[0].successors)
  for link in links[1..] { common.retain_all(Set.of(link.successors)) }
  common
}

// The items of these addresses, each followed by those of its anchors.
pub fn items(
  site: Site,
  addresses: [Address],
  choices: Map<Place, Choice>,
  on: Date,
) -> List<Item> {
  proved require site.is_consistent()

  anchors = anchors_on(site, Set.of(addresses.flat_map(address => holders(site, address))))
  addresses.flat_map(address => {
    held = Set.of(holders(site, address).flat_map(page => copy anchors.get(page) else []))
    items_at(site, address, held.keys().sorted(), choices, on)
  })
}

fn holders(site: Site, address: Address) -> List<PageKey> {
  Set.of(site.addresses.tenures_of(address).map(stay => stay.holder)).keys()
}

// The anchors that each of these pages has ever had.
fn anchors_on(site: Site, pages: Set<PageKey>) -> Map<PageKey, List<Anchor>> {
  var anchors = Map<PageKey, List<Anchor>>()
  for spot in site.anchors.names_where(each => pages.has(each.page)) {
    anchors.get_or_insert(spot.page, []).push(spot.anchor)
  }

  anchors
}

fn items_at(
  site: Site,
  address: Address,
  anchors: [Anchor],
  choices: Map<Place, Choice>,
  on: Date,
) -> List<Item> {
  proved require site.is_consistent()

  whole = item(site, Place { address }, choices.get(Place { address }), on)
  parts = anchors.filter_map(anchor => {
    place = Place { address, anchor }
    item(site, place, choices.get(place), on)
  })

  first = whole else return parts
  [first] + parts.filter(part => not first.implies(part))
}

// Whether an address's item gives the same result as its anchor's would, since a browser keeps its
// anchor across a redirect.
fn Item.implies(self, part: Item) -> Bool {
  if @action is :gone { return part.action is :gone }

  @action is :redirect
    and part.action is :redirect
    and part.targets[0] == Home { ..@targets[0], anchor: part.place.value.anchor }
}
