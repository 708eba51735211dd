// What a web server, which never knows when a link was cited, can safely do with each old place.
part map_specs

import format { Flat }
import json { Json }
import time { Date, DayNumber }
import ./follow { Choice }
import ./names { Address, Anchor, PageKey, SectionKey }
import ./places { Place }
import ./resolve { Home, Resolution }
import ./site { Site, Spot }

pub type ItemAction =
  | in_use    // It has a page, or with an anchor a section, so it has to be left alone.
  | gone      // All of its links are gone.
  | redirect  // All of its links are found at one successor.
  | choose    // Its links share some successors, and an editor can pick one.
  | conflict  // Any redirect would be wrong for one of its links.

pub data Item { place: Flat<Place>, action: ItemAction, targets: List<Home>, choice: Choice? }
pub Item is Json { writes_null = true }

// Returns none if all of the place's links are intact.
pub fn item(site: Site, place: Place, choice: Choice?, on: Date) -> Item? {
  proved require site.is_consistent()
  claim (result is none) == place.all_are_intact(site, choice, on)
  claim if result is some(found) {
    found.place.value == place and found.choice == choice and found.is_right(site, on)
  }

  links = place.sample_links(site, choice, on)
  if links.all(link => link.condition is :intact) { return none }

  decide(site, place, choice, on, all_successors(links), shared_successors(links))
}

fn decide(
  site: Site,
  place: Place,
  choice: Choice?,
  on: Date,
  all: Set<Home>,
  common: Set<Home>,
) -> Item {
  proved require every home: Home { all.has(home) == place.some_lead(site, choice, on, home) }
  proved require every home: Home { common.has(home) == place.all_lead(site, choice, on, home) }
  proved require not place.all_are_intact(site, choice, on)
  claim result.place.value == place and result.choice == choice and result.is_right(site, on)

  prove every home in common { all.has(home) }
  proof a_lone_successor_is_shared(all, common)
  action: ItemAction = if place.is_in_use(site, on.day_number()) {
    :in_use
  } else {
    action_for(all.size, common.size)
  }

  targets = match action {
    :in_use => in_order(all.filter(home => Place.of(home) != place))
    :choose => in_order(common)
    :gone | :redirect | :conflict => in_order(all)
  }

  prove every home: Home {
    targets.has(home)
      == if action is :choose {
        common.has(home)
      } else {
        all.has(home) and not (action is :in_use and Place.of(home) == place)
      }
  }

  Item { place: Flat(copy place), action, targets, choice }
}

table action_for(successors: Size, shared_by_all: Size) -> ItemAction {
  0 | _ => :gone
  _ | 0 => :conflict
  1 | _ => :redirect
  _ | _ => :choose
}

fn in_order(homes: Set<Home>) -> List<Home> {
  claim result.size == homes.size and every home: Home { result.has(home) == homes.has(home) }

  homes.keys().sorted_by(home => Place.of(home).sort_key())
}

fn all_successors(links: [Resolution]) -> Set<Home> {
  claim every home: Home {
    result.has(home) == any link in links { link.successors.has(home) }
  }

  var all = Set<Home>()
  for link in links { all.extend(link.successors) }
  all
}

fn shared_successors(links: [Resolution]) -> Set<Home> {
  require not links.is_empty()
  claim every home: Home {
    result.has(home) == every link in links { link.successors.has(home) }
  }

  var common = Set.of(links[0].successors)
  for link in links[1..] { common.retain_all(Set.of(link.successors)) }
  common
}

// The items of these addresses, each followed by those of its anchors.
pub fn items(
  site: Site,
  addresses: [Address],
  choices: Map<Place, Choice>,
  on: Date,
) -> List<Item> {
  proved require site.is_consistent()
  claim are_right(result, site, choices, on)

  claim every place: Place {
    if addresses.has(place.address) { accounts_for(result, site, place, choices, on) }
  }

  anchors = anchors_by_page(site, holders(site, addresses))
  var map = List<Item>()
  for at, address in addresses {
    invariant are_right(map, site, choices, on)
    invariant every place: Place {
      if addresses[..at].has(place.address) { accounts_for(map, site, place, choices, on) }
    }

    held = anchors_of(holders(site, [copy address]), anchors)
    prove every anchor: Anchor, cited: DayNumber {
      if Place { address, anchor }.has_link(site, cited, on) { held.has(anchor) }
    }

    map += items_at(site, address, held, choices, on)
  }

  map
}

fn holders(site: Site, addresses: [Address]) -> Set<PageKey> {
  claim every address in addresses {
    every page: PageKey, day: Int {
      if site.addresses.holds(address, page, day) { result.has(page) }
    }
  }

  var pages = Set<PageKey>()
  for address in addresses {
    for tenure in site.addresses.tenures_of(address) { pages.add(tenure.holder) }
  }

  pages
}

fn anchors_of(pages: Set<PageKey>, anchors: Map<PageKey, List<Anchor>>) -> List<Anchor> {
  claim every page in pages {
    if anchors.get(page) is some(held) {
      every anchor in held { result.has(anchor) }
    }
  }

  var all = Set<Anchor>()
  for page in pages {
    invariant every done in pages {
      if not _rest.has(done) and anchors.get(done) is some(held) {
        every anchor in held { all.has(anchor) }
      }
    }

    all.extend(anchors.get(page) else continue)
  }

  all.keys().sorted_by(anchor => "{anchor}")
}

// The anchors that each of these pages has ever had.
fn anchors_by_page(site: Site, pages: Set<PageKey>) -> Map<PageKey, List<Anchor>> {
  claim every spot: Spot, section: SectionKey, day: Int {
    if pages.has(spot.page) and site.anchors.holds(spot, section, day) {
      result.get(spot.page) is some(held) and held.has(spot.anchor)
    }
  }

  var anchors = Map<PageKey, List<Anchor>>()
  for spot in site.anchors.names_where(each => pages.has(each.page)) {
    anchors.get_or_insert(spot.page, []).push(spot.anchor)
  }

  anchors
}

fn items_at(
  site: Site,
  address: Address,
  anchors: [Anchor],
  choices: Map<Place, Choice>,
  on: Date,
) -> List<Item> {
  proved require site.is_consistent()
  claim are_right(result, site, choices, on)

  claim every place: Place {
    if place.address == address and (place.anchor is not some(anchor) or anchors.has(anchor)) {
      accounts_for(result, site, place, choices, on)
    }
  }

  whole = item(site, Place { address }, choices.get(Place { address }), on)
  var map: List<Item> = if whole is some(first) { [copy first] } else { [] }
  for at, anchor in anchors {
    invariant are_right(map, site, choices, on)
    invariant if whole is some(first) { map.has(first) }
    invariant every done in anchors[..at] {
      accounts_for(map, site, Place { address, anchor: done }, choices, on)
    }

    place = Place { address, anchor }
    part = item(site, place, choices.get(place), on) else continue
    if whole is some(first) and first.implies(part) {
      proof an_implied_item_is_spoken_for(site, first, part, on)
      continue
    }

    map.push(part)
  }

  map
}

// Whether an address's item gives the same result as its anchor's would, since a browser keeps its
// anchor across a redirect.
fn Item.implies(self, part: Item) -> Bool {
  if @action is :gone { return part.action is :gone }

  @action is :redirect
    and part.action is :redirect
    and part.targets[0] == Home { ..@targets[0], anchor: part.place.value.anchor }
}
