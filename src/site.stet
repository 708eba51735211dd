// A site's whole past and its approved future, worked out from steps. A Site can only be made from
// steps that agree with each other.
import time { Date }
import ./lineage { Handover, Lineage }
import ./names { Address, PageKey }
import ./register { Register, Tenure, no_end }
import ./steps { Action, Step }

pub type Problem = address_taken | key_taken | no_such_page | twice_in_a_day

pub data Conflict { problem: Problem, on: Date, detail: Text }

// A page's time at one address, up to but not including the day `until`.
pub data Stay { address: Address, from: Int, until: Int = no_end }

pub fn Stay.from_date(self) -> Date { Date.from_day_number(@from) }

pub fn Stay.until_date(self) -> Date? {
  if @until == no_end { none } else { Date.from_day_number(@until) }
}

pub type Site {
  pub readonly stays: Map<PageKey, List<Stay>> = Map(),  // each page's, in order
  pub readonly addresses: Register<Address, PageKey> = Register.new(),
  pub readonly lineage: Lineage = Lineage {},
}

// The steps may be in any order. Those of one day take effect together, so two pages can swap
// addresses, and a page can be split into pages that are published that day.
pub fn Site.of(steps: [Step]) -> Site {
  var site = Site {}
  for step in steps.sorted_by(step => (step.day(), turn_in_day(step.action.value))) {
    site.apply(step)
  }

  for step in steps {
    for heir in step.action.value.heirs() else continue { site.check_live(heir, step.on) }
  }

  site.register_addresses()
  site
}

pub fn Site.address_of(self, page: PageKey, day: Int) -> Address? {
  @stays.get(page)?.first_where(stay => stay.from <= day < stay.until)?.address
}

// A page has to be there before a day to hand over on it, and to outlast that to be renamed on it.
fn turn_in_day(action: Action) -> Int {
  match action {
    :merge(_) | :split(_) | :retire(_) => 0
    :publish(_) => 1
    :rename(_) => 2
  }
}

fn Site.apply(edit self, step: Step) {
  match step.action.value {
    :publish(new) => @publish(new.page, new.address, step.on)
    :rename(new) => @rename(new.page, new.address, step.on)
    :merge(merge) => @hand_over(merge.page, [copy merge.into], step.on)
    :split(split) => @hand_over(split.page, split.into, step.on)
    :retire(retire) => @hand_over(retire.page, [], step.on)
  }
}

fn Site.publish(edit self, page: PageKey, address: Address, on: Date) {
  if @stays.has(page) {
    fail Conflict { problem: :key_taken, on, detail: "page {page} has already been published" }
  }

  @stays[page] = [Stay { address, from: on.day_number() }]
}

fn Site.rename(edit self, page: PageKey, address: Address, on: Date) {
  @vacate(page, on)
  @stays[page].push(Stay { address, from: on.day_number() })
}

fn Site.hand_over(edit self, page: PageKey, heirs: [PageKey], on: Date) {
  @check_live(page, on)
  day = on.day_number()
  edit handovers = @lineage.handovers.get_or_insert(page, [])
  if handovers.last()?.day == day {
    fail Conflict { problem: :twice_in_a_day, on, detail: "page {page} is divided up twice" }
  }

  handovers.push(Handover { day, heirs: copy heirs })
  if not heirs.has(page) { @vacate(page, on) }
}

fn Site.vacate(edit self, page: PageKey, on: Date) {
  @check_live(page, on)
  edit stays = @stays[page]
  edit stay = stays[stays.size - 1]
  if stay.from == on.day_number() {
    fail Conflict { problem: :twice_in_a_day, on, detail: "page {page} is given two addresses" }
  }

  stay.until = on.day_number()
}

fn Site.check_live(self, page: PageKey, on: Date) {
  if @address_of(page, on.day_number()) is none {
    fail Conflict { problem: :no_such_page, on, detail: "page {page} isn't on the site" }
  }
}

fn Site.register_addresses(edit self) {
  for page, stays in @stays {
    for stay in stays {
      tenure = Tenure { holder: copy page, from: stay.from, until: stay.until }
      if @addresses.add(stay.address, tenure) is some(rival) {
        fail Conflict {
          problem: :address_taken,
          on: Date.from_day_number(max(rival.from, stay.from)),
          detail: "{stay.address} would belong to both {rival.holder} and {page}",
        }
      }
    }
  }
}
