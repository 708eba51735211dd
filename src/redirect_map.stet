// What a web server, which never knows when a link was cited, can safely do with each old place.
import format { Flat }
import json { Json }
import time { Date }
import ./follow { Choice }
import ./names { Address, Anchor, PageKey }
import ./places { Place }
import ./resolve { Home, Resolution }
import ./site { Site }

pub type Action =
  | in_use    // It has a page, or with an anchor a section, so it has to be left alone.
  | gone      // All of its links are gone.
  | redirect  // All of its links are found at one successor.
  | choose    // Its links share some successors, and an editor can pick one.
  | conflict  // Any redirect would be wrong for one of its links.

pub data Item { place: Flat<Place>, action: Action, targets: List<Home>, choice: Choice? }
pub Item is Json { writes_null = true }

// Returns none if all of the place's links are intact.
pub fn item(site: Site, place: Place, choice: Choice?, on: Date) -> Item? {
  proved require site.is_consistent()

  links = place.sample_links(site, choice, on)
  if links.all(link => link.condition is :intact) { return none }

  (action, targets) = decide(place, place.is_in_use(site, on.day_number()), links)
  Item {
    place: Flat(copy place),
    action,
    targets: targets.keys().sorted_by(home => Place.of(home).sort_key()),
    choice,
  }
}

fn decide(place: Place, is_in_use: Bool, links: [Resolution]) -> (Action, Set<Home>) {
  var all = Set<Home>(), common = Set.of(links[0].successors)
  for link in links {
    all.extend(link.successors)
    common.retain_all(Set.of(link.successors))
  }

  if is_in_use {
    return (:in_use, all.filter(home => Place.of(home) != place))
  }

  if all.is_empty() { return (:gone, all) }
  if common.is_empty() { return (:conflict, all) }
  if all.size == 1 { (:redirect, all) } else { (:choose, common) }
}

// The items of these addresses, each followed by those of its anchors.
pub fn items(
  site: Site,
  addresses: [Address],
  choices: Map<Place, Choice>,
  on: Date,
) -> List<Item> {
  proved require site.is_consistent()

  anchors = anchors_on(site, Set.of(addresses.flat_map(address => holders(site, address))))
  addresses.flat_map(address => {
    held = Set.of(holders(site, address).flat_map(page => copy anchors.get(page) else []))
    items_at(site, address, held.keys().sorted(), choices, on)
  })
}

fn holders(site: Site, address: Address) -> List<PageKey> {
  Set.of(site.addresses.tenures_of(address).map(stay => stay.holder)).keys()
}

// The anchors that each of these pages has ever had.
fn anchors_on(site: Site, pages: Set<PageKey>) -> Map<PageKey, List<Anchor>> {
  var anchors = Map<PageKey, List<Anchor>>()
  for spot in site.anchors.names_where(each => pages.has(each.page)) {
    anchors.get_or_insert(spot.page, []).push(spot.anchor)
  }

  anchors
}

fn items_at(
  site: Site,
  address: Address,
  anchors: [Anchor],
  choices: Map<Place, Choice>,
  on: Date,
) -> List<Item> {
  proved require site.is_consistent()

  whole = item(site, Place { address }, choices.get(Place { address }), on)
  parts = anchors.filter_map(anchor => {
    place = Place { address, anchor }
    item(site, place, choices.get(place), on)
  })

  first = whole else return parts
  [first] + parts.filter(part => not first.implies(part))
}

// Whether an address's item gives the same result as its anchor's would, since a browser keeps its
// anchor across a redirect.
fn Item.implies(self, part: Item) -> Bool {
  if @action is :gone { return part.action is :gone }

  @action is :redirect
    and part.action is :redirect
    and part.targets[0] == Home { ..@targets[0], anchor: part.place.value.anchor }
}
