// Which of a day's approved plans could be approved again, one at a time, without another.
//
// Building a Site for each try would be too slow for a busy day, and isn't needed. The plans are
// known to agree when all are in force. So some of them can only disagree by using a page that
// hasn't been published, or by putting something at an address or an anchor that hasn't been left.
import time { Date }
import server/db { Tx }
import ./history
import ./names { Address, PageKey, SectionKey }
import ./site { Site, Spot }
import ./steps { Action }

// Which of its day's other changes, `peers`, rely on an approved plan, as by taking an address that
// it frees. The changes of later days are set aside.
pub fn reliant_on(edit tx: Tx, plan: Int, eve: Date, peers: [Int], later: [Int]) -> List<Int> {
  if can_do_without(edit tx, plan, later) { return [] }

  var actions = List<Planned>()
  for (id, action) in take history.actions_of(edit tx, peers + [plan]) {
    actions.push(Planned { plan: id, action })
  }

  left_waiting(Eve.in_the_way_of(edit tx, actions, eve), actions, peers)
}

fn can_do_without(edit tx: Tx, plan: Int, later: [Int]) -> Bool {
  affected = history.affected_by(edit tx, history.steps_of(edit tx, [plan]))
  others = history.load(edit tx, affected, except: later + [plan])
  _ = Site.of(others) catch _ { return false }
  true
}

data Planned { plan: Int, action: Action }

// What was where on the day before the plans. It needs only what could be in their way.
data Eve { addresses: Map<Address, PageKey>, anchors: Map<Spot, SectionKey> = Map() }

// What the eve has at the addresses that these actions take, and on the pages that they take
// sections from or to. There can be very many, so only one batch's history is loaded at a time.
fn Eve.in_the_way_of(edit tx: Tx, actions: [Planned], day: Date) -> Eve {
  taken = actions.filter_map(each => each.action.address())
  var eve = Eve { addresses: history.holders_on(edit tx, taken, day) }
  pages =
    actions.filter(each => each.action.address() is none).flat_map(each => each.action.pages())
  for batch in history.sections_ever_on(edit tx, pages).chunks(1_000) {
    eve.add_sections(history.site_for_sections(edit tx, batch), day)
  }

  eve
}

fn Eve.add_sections(edit self, site: Site, day: Date) {
  for spot in site.anchors.names_where(_ => true) {
    @anchors[spot] = site.anchors.holder(spot, day.day_number()) else continue
  }
}

// Returns those of `peers` that never fit, when they're tried in order until no more do. `actions`
// are those of all of the day's plans.
fn left_waiting(eve: Eve, actions: [Planned], peers: [Int]) -> List<Int> {
  day = Day.of(eve, actions)
  var approved = Set<Int>()
  loop {
    waiting = peers.filter(peer => not approved.has(peer))
    for peer in waiting {
      approved.add(peer)
      if not day.fits(peer, approved) { _ = approved.swap_remove(peer) }
    }

    if not waiting.any(peer => approved.has(peer)) { return waiting }
  }
}

type Slot = address(Address) | anchor(Spot)
type Holder = page(PageKey) | section(SectionKey)

// With no plan to come with, the holder is there on the eve. With none to leave with, it stays.
data Tenant { holder: Holder, comes_with: Int? = none, leaves_with: Int? = none }

fn Tenant.is_there(self, approved: Set<Int>) -> Bool {
  has_come = @comes_with is not some(plan) or approved.has(plan)
  has_left = @leaves_with is some(plan) and approved.has(plan)
  has_come and not has_left
}

// The plans that publish a plan's pages, and the slots that it puts something in.
data Needs { publishers: Set<Int> = Set(), slots: List<Slot> = [] }

data Day { needs: Map<Int, Needs> = Map(), tenants: Map<Slot, List<Tenant>> = Map() }

// Whether these plans agree, given that they do without `plan`.
fn Day.fits(self, plan: Int, approved: Set<Int>) -> Bool {
  needs = @needs[plan]
  approved.has_all(needs.publishers) and needs.slots.all(slot => {
    there = @tenants[slot].filter(tenant => tenant.is_there(approved))
    there.all(tenant => tenant.holder == there[0].holder)
  })
}

fn Day.of(eve: Eve, actions: [Planned]) -> Day {
  // Which plan publishes each page, and which takes each page or section from where it was.
  var publishers = Map<PageKey, Int>(), movers = Map<Holder, Int>()
  var endings = Map<PageKey, List<PageKey>>()
  for Planned { plan, action } in actions {
    if action is :publish(new) { publishers[new.page] = plan }
    if action is :rename(new) { movers[:page(new.page)] = plan }
    if action.section() is some(section) { movers[:section(section)] = plan }
    if action.page() is some(page) and action.heirs() is some(heirs) and not heirs.has(page) {
      movers[:page(page)] = plan
      endings[page] = heirs
    }
  }

  var day = Day {}
  for Planned { plan, action } in actions {
    edit needs = day.needs.get_or_insert(plan, Needs {})
    needs.publishers.extend(action.pages().filter_map(page => publishers.get(page)))
    match action {
      :publish(new) | :rename(new) => day.bring(plan, :page(new.page), :address(new.address))
      :add_section(new) | :move_section(new) =>
        day.bring(plan, :section(new.section), :anchor(Spot { page: new.page, anchor: new.anchor }))
      :merge(_) | :split(_) | :retire(_) | :remove_section(_) => {}
    }
  }

  // A page that ends passes each section to its heirs, unless that's been placed somewhere else.
  for spot, section in eve.anchors {
    for heir in endings.get(spot.page) else continue {
      (plan, holder) = (movers[:page(spot.page)], Holder.section(section))
      day.bring(plan, holder, :anchor(Spot { ..spot, page: heir }), movers.get(holder))
    }
  }

  for slot, edit tenants in day.tenants {
    holder = eve.holder(slot) else continue
    tenants.push(Tenant { holder, leaves_with: movers.get(holder) })
  }

  day
}

fn Day.bring(edit self, plan: Int, holder: Holder, slot: Slot, leaves_with: Int? = none) {
  @needs[plan].slots.push(slot)
  @tenants.get_or_insert(slot, []).push(Tenant { holder, comes_with: plan, leaves_with })
}

fn Eve.holder(self, slot: Slot) -> Holder? {
  match slot {
    :address(address) => :page(try @addresses.get(address))
    :anchor(spot) => :section(try @anchors.get(spot))
  }
}
