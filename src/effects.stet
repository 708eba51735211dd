// What each step means, for the claims about a Site. None of this runs, and it calls none of the
// code that builds a Site.
import ./names { Address, PageKey, SectionKey }
import ./site { Placement, Spot }
import ./steps { Step }

pub spec fn day_of(step: Step) -> Int { step.on.day_number() }

pub spec fn places(step: Step, section: SectionKey, placement: Placement) -> Bool {
  placement.day == day_of(step) and match step.action.value {
    :add_section(new) | :move_section(new) => new.section == section
      and placement.spot == Spot { page: new.page, anchor: new.anchor }
    :remove_section(removed) => removed.section == section and placement.spot is none
    :publish(_) | :rename(_) | :merge(_) | :split(_) | :retire(_) => false
  }
}
