// What the redirect map means for someone who follows an old link. redirect_map.item claims the
// `is_right` that each requires.
import time { Date, DayNumber }
import ./places { Place }
import ./redirect_map { Item }
import ./resolve { Home }
import ./site { Site }

// Rule 10: whenever a link was cited, a redirect takes its reader to one of the successors that
// /resolve lists, with the section that it meant. With no choice, that's its only successor.
pub proof fn a_redirect_suits_every_link(site: Site, item: Item, on: Date, cited: DayNumber) {
  spec place = item.place.value

  require site.is_consistent(), item.is_right(site, on), item.action is :redirect
  require place.has_link(site, cited, on)

  claim place.finds_what_was_meant(site, cited, on, item.targets[0])
  claim if place.resolve(site, cited, none, on) returns answer {
    answer.successors.has(item.targets[0])
      and (item.choice is not none or every home in answer.successors { home == item.targets[0] })
  }

  places.a_successor_has_what_was_meant(place, site, cited, item.choice, on, item.targets[0])
}

// Rule 11: every target is in use, so it's never redirected or called gone itself.
pub proof fn there_are_no_chains(site: Site, item: Item, on: Date, target: Home, next: Item) {
  require site.is_consistent(), item.is_right(site, on), item.targets.has(target)
  claim Place.of(target).is_in_use(site, on.day_number())
  claim if next.is_right(site, on) and next.place.value == Place.of(target) {
    next.action is :in_use
  }

  place = item.place.value
  prove every cited: DayNumber {
    if place.has_link(site, cited, on) and place.leads(site, cited, item.choice, on, target) {
      Place.of(target).is_in_use(site, on.day_number())
    }
  } by {
    places.a_successor_has_what_was_meant(place, site, cited, item.choice, on, target)
  }
}
