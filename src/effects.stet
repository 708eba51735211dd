// What each step means, for the claims about a Site. None of this runs, and it calls none of the
// code that builds a Site.
import ./lineage { Handover }
import ./names { Address, PageKey, SectionKey }
import ./register { no_end }
import ./site { Placement, Spot }
import ./steps { Step }

pub spec fn day_of(step: Step) -> Int { step.on.day_number() }

pub spec fn places(step: Step, section: SectionKey, placement: Placement) -> Bool {
  placement.day == day_of(step) and match step.action.value {
    :add_section(new) | :move_section(new) => new.section == section
      and placement.spot == Spot { page: new.page, anchor: new.anchor }
    :remove_section(removed) => removed.section == section and placement.spot is none
    :publish(_) | :rename(_) | :merge(_) | :split(_) | :retire(_) => false
  }
}

pub spec fn hands_over(step: Step, page: PageKey, handover: Handover) -> Bool {
  handover.day == day_of(step) and match step.action.value {
    :merge(merge) => merge.page == page and handover.heirs == [merge.into]
    :split(split) => split.page == page and handover.heirs == split.into
    :retire(retire) => retire.page == page and handover.heirs.is_empty()
    :publish(_) | :rename(_) | :add_section(_) | :move_section(_) | :remove_section(_) => false
  }
}

pub spec fn gives_address(step: Step, page: PageKey, address: Address) -> Bool {
  step.action.value is :publish(new) | :rename(new) and new.page == page and new.address == address
}

pub spec fn ends(step: Step, page: PageKey) -> Bool {
  match step.action.value {
    :merge(merge) => merge.page == page
    :split(split) => split.page == page and not split.into.has(page)
    :retire(retire) => retire.page == page
    :publish(_) | :rename(_) | :add_section(_) | :move_section(_) | :remove_section(_) => false
  }
}

// Whether the step gives the page an address, or leaves it with none.
pub spec fn moves(step: Step, page: PageKey) -> Bool {
  ends(step, page) or (step.action.value is :publish(new) | :rename(new) and new.page == page)
}

// A page is at an address from the day that it's given it until it's next moved.
pub spec fn is_at(steps: [Step], page: PageKey, address: Address, day: Int) -> Bool {
  day < no_end and any step in steps {
    gives_address(step, page, address) and day_of(step) <= day and every other in steps {
      not (moves(other, page) and day_of(step) < day_of(other) <= day)
    }
  }
}
