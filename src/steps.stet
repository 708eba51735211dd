// The things that can happen to a site, as writers send them.
import format { Flat }
import json { Json }
import time { Date }
import ./names { Address, Anchor, PageKey, SectionKey }

// An action holds from the start of its day.
pub data Step { on: Date, action: Flat<Action> }
pub Step is Json { is_saved = true }

pub type Action =
  | publish(PageAt)
  | rename(PageAt)
  | merge(Merge)
  | split(Split)
  | retire(Retire)
  | add_section(SectionAt)
  | move_section(SectionAt)
  | remove_section(RemoveSection)

pub Action is Json { tag = :member("type") }

pub data PageAt { page: PageKey, address: Address }
pub data Merge { page: PageKey, into: PageKey } where page != into, "can't merge a page into itself"
pub data Retire { page: PageKey }
pub data SectionAt { section: SectionKey, page: PageKey, anchor: Anchor }
pub data RemoveSection { section: SectionKey }

// The page carries on if it's one of the parts.
pub data Split { page: PageKey, into: Parts }

pub type Parts = List<PageKey>
  where 2 <= it.size <= 100 and Set.of(it).size == it.size, "must be 2 to 100 different pages"

pub fn Step.day(self) -> Int { @on.day_number() }

// The pages that the action passes its page's content to, if it's one that does.
pub fn Action.heirs(self) -> List<PageKey>? {
  match self {
    :merge(merge) => [copy merge.into]
    :split(split) => copy split.into
    :retire(_) => List<PageKey>()
    :publish(_) | :rename(_) | :add_section(_) | :move_section(_) | :remove_section(_) => none
  }
}

// The page that the action is done to, or that it puts a section on.
pub fn Action.page(self) -> PageKey? {
  match self {
    :publish(new) | :rename(new) => new.page
    :merge(merge) => merge.page
    :split(split) => split.page
    :retire(retire) => retire.page
    :add_section(new) | :move_section(new) => new.page
    :remove_section(_) => none
  }
}

pub fn Action.pages(self) -> List<PageKey> { [@page() else return []] + (@heirs() else []) }

pub fn Action.section(self) -> SectionKey? {
  match self {
    :add_section(new) | :move_section(new) => new.section
    :remove_section(removed) => removed.section
    :publish(_) | :rename(_) | :merge(_) | :split(_) | :retire(_) => none
  }
}

pub fn Action.anchor(self) -> Anchor? {
  if self is :add_section(new) | :move_section(new) { new.anchor } else { none }
}

pub fn Action.address(self) -> Address? {
  if self is :publish(new) | :rename(new) { new.address } else { none }
}
