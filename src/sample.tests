// Short ways for tests to write steps and sites. A day is a number of days after 2020-01-01.
import format { Flat }
import time { Date }
import ./follow { Citation }
import ./names { Address, Anchor, PageKey, SectionKey }
import ./places { Place }
import ./steps { Action, Merge, PageAt, RemoveSection, Retire, SectionAt, Split, Step }

pub fn date(day: Int) -> Date {
  Date { year: 2020, month: 1, day: 1 }.plus_days(day) else panic("a test's day is a date")
}

pub fn day_of(text: Str) -> Int {
  parsed = Date.parse(text) else panic("a test's date is valid")
  parsed.day_number() - date(0).day_number()
}

pub fn address(path: Str) -> Address { Address.read(path) else panic("a test's path is valid") }

pub fn anchor(text: Str) -> Anchor { Anchor.read(text) else panic("a test's anchor is valid") }

// The target is a path, with or without a # and an anchor.
pub fn citation(target: Str, day: Int) -> Citation {
  (path, fragment) = target.cut('#')
  Citation {
    address: address(path),
    anchor: fragment.map(text => anchor(text)),
    cited_on: date(day),
  }
}

pub fn place(target: Str) -> Place {
  cited = citation(target, 0)
  Place { address: cited.address, anchor: cited.anchor }
}

// Writes a place as `citation` and `place` read one.
pub fn written<P: Shown, F: Shown>(path: P, fragment: F?) -> Text {
  if fragment is some(text) { "{path}#{text}" } else { "{path}" }
}

fn step(day: Int, action: Action) -> Step { Step { on: date(day), action: Flat(action) } }

pub fn publish(day: Int, page: PageKey, path: Str) -> Step {
  step(day, :publish(PageAt { page, address: address(path) }))
}

pub fn rename(day: Int, page: PageKey, path: Str) -> Step {
  step(day, :rename(PageAt { page, address: address(path) }))
}

pub fn merge(day: Int, page: PageKey, into: PageKey) -> Step {
  step(day, :merge(Merge { page, into }))
}

pub fn split(day: Int, page: PageKey, into: List<PageKey>) -> Step {
  step(day, :split(Split { page, into }))
}

pub fn retire(day: Int, page: PageKey) -> Step { step(day, :retire(Retire { page })) }

pub fn add_section(day: Int, section: SectionKey, page: PageKey, at: Str) -> Step {
  step(day, :add_section(SectionAt { section, page, anchor: anchor(at) }))
}

pub fn move_section(day: Int, section: SectionKey, page: PageKey, at: Str) -> Step {
  step(day, :move_section(SectionAt { section, page, anchor: anchor(at) }))
}

pub fn remove_section(day: Int, section: SectionKey) -> Step {
  step(day, :remove_section(RemoveSection { section }))
}
