// A slow, plain model of the rules, which calls none of the code's logic. It keeps a picture of the
// whole site for each day of a short calendar.
import random { Rng }
import ./follow { Choice, Content }
import ./names { PageKey, SectionKey }
import ./sample
import ./steps { Action, Step }

pub const day_count = 8

pub const paths: List<Text> = ["/p", "/q", "/r", "/s", "/t", "/u"]
const anchors: List<Text> = ["x", "y"]
pub const page_keys: List<PageKey> = ["a", "b", "c", "d", "e", "f"]
pub const section_keys: List<SectionKey> = ["one", "two", "three", "four"]

data Position { pages: List<PageKey>, anchor: Text }

data Picture {
  addresses: Map<PageKey, Text> = Map(),
  sections: Map<SectionKey, Position> = Map(),
  used_keys: Set<Text> = Set(),
}

pub data Model { first_day: Int, steps: List<Step>, pictures: List<Picture> }

fn actions_on(steps: [Step], day: Int) -> List<Action> {
  steps.filter(step => step.on == sample.date(day)).map(step => copy step.action.value)
}

fn heirs_of(actions: [Action], page: PageKey) -> List<PageKey>? {
  for action in actions {
    if action is :merge(merge) and merge.page == page { return [copy merge.into] }
    if action is :split(split) and split.page == page { return copy split.into }
    if action is :retire(retire) and retire.page == page { return List<PageKey>() }
  }

  none
}

// A section keeps to a page that carries on, where a whole page's content spreads to every part.
fn passed_on(actions: [Action], pages: [PageKey], is_section: Bool) -> List<PageKey> {
  Set.of(pages.flat_map(page => {
    heirs = heirs_of(actions, page) else [copy page]
    if is_section and heirs.has(page) { [copy page] } else { heirs }
  }))
    .keys()
    .sorted()
}

// Returns none if the day's actions make no sense, or leave two things in one place.
fn next_picture(before: Picture, actions: [Action]) -> Picture? {
  var after = copy before, done = Set<Text>()
  after.addresses.retain((page, _) => heirs_of(actions, page)?.has(page) else true)
  for _, edit position in after.sections {
    position.pages = passed_on(actions, position.pages, true)
  }

  var needed = List<PageKey>()
  for action in actions {
    (what, is_allowed) = match action {
      :publish(new) => ("address {new.page}", after.used_keys.add("page {new.page}"))
      :rename(new) =>
        ("address {new.page}", before.addresses.has(new.page) and after.addresses.has(new.page))
      :merge(merge) => ("divide {merge.page}", before.addresses.has(merge.page))
      :split(split) => ("divide {split.page}", before.addresses.has(split.page))
      :retire(retire) => ("divide {retire.page}", before.addresses.has(retire.page))
      :add_section(new) => ("place {new.section}", after.used_keys.add("section {new.section}"))
      :move_section(new) => ("place {new.section}", before.sections.has(new.section))
      :remove_section(gone) => ("place {gone.section}", before.sections.has(gone.section))
    }

    if not is_allowed or not done.add(what) { return none }

    match action {
      :publish(new) | :rename(new) => after.addresses[new.page] = "{new.address}"
      :merge(merge) => needed.push(merge.into)
      :split(split) => needed.extend(split.into)
      :retire(_) => {}
      :add_section(new) | :move_section(new) => {
        after.sections[new.section] = Position { pages: [copy new.page], anchor: "{new.anchor}" }
        needed.push(new.page)
      }
      :remove_section(gone) => _ = after.sections.swap_remove(gone.section)
    }
  }

  taken = after.addresses.values() + after.sections.values()
    .flat_map(position => position.pages.map(page => "{page}#{position.anchor}"))

  is_sound = needed.all(page => after.addresses.has(page)) and Set.of(taken).size == taken.size
  if is_sound { after } else { none }
}

// Returns none if the steps disagree.
pub fn Model.of(steps: [Step], first_day: Int) -> Model? {
  var pictures = List<Picture>(), picture = Picture {}
  for day in first_day..first_day + day_count {
    picture = try next_picture(picture, actions_on(steps, day))
    pictures.push(picture)
  }

  Model { first_day, steps: copy steps, pictures }
}

fn Picture.find(self, target: Str) -> Content? {
  (path, anchor) = target.cut('#')
  page = try @addresses.keys().first_where(key => @addresses[key] == path)
  section = @sections.keys().first_where(key => {
    @sections[key].pages.has(page) and anchor == @sections[key].anchor
  })

  Content { page, section }
}

pub fn Model.content_at(self, target: Str, day: Int) -> Content? {
  if day < @first_day { none } else { @pictures[day - @first_day].find(target) }
}

pub data Answer { homes: List<Text>, condition: Text, shown: Content? }

pub fn Model.answer(self, target: Str, cited: Int, today: Int, choice: Choice? = none) -> Answer {
  shown = @content_at(target, today)
  meant = @content_at(target, cited) else return Answer {
    homes: [],
    condition: if shown is none { "broken" } else { "unknown" },
    shown,
  }

  section = meant.section
  var pages: List<PageKey> = [copy meant.page]

  // `kept` is where the content has gone since it was last on the chosen page.
  var kept: List<PageKey>? = if choice?.page == pages[0] { copy pages } else { none }
  for day in cited + 1..=today {
    actions = actions_on(@steps, day)
    pages = passed_on(actions, pages, section is not none)
    kept = kept.map(earlier => passed_on(actions, earlier, section is not none))
    for action in actions {
      match action {
        :move_section(new) if section == new.section => pages = [copy new.page]
        :remove_section(gone) if section == gone.section => pages = []
        else => continue
      }

      kept = none
    }

    chosen = choice else continue
    if pages.has(chosen.page) { kept = [copy chosen.page] }
    if chosen.on == sample.date(day) and kept is some(left) { pages = left }
  }

  now = @pictures[today - @first_day]
  homes = pages.map(page => {
    "{now.addresses[page]}" + if section is some(key) { "#{now.sections[key].anchor}" } else { "" }
  })

  path = target.cut('#').0
  condition = if homes.has(if section is none { path } else { target }) {
    is_doubted = section is none and @has_had_a_section(target, today)
    if homes.size > 1 { "partial" } else if is_doubted { "unknown" } else { "intact" }
  } else if now.addresses.values().has(path) {
    "changed"
  } else {
    "broken"
  }

  if section is none and target.cut('#').1 is some(anchor) {
    return Answer { homes: homes.map(home => now.with_heading(home, anchor)), condition, shown }
  }

  Answer { homes, condition, shown }
}

// Whether any day's picture so far has a section at the target's anchor, on the page that it opens.
fn Model.has_had_a_section(self, target: Str, today: Int) -> Bool {
  shown = @content_at(target, today) else return false
  @pictures.first_items(today - @first_day + 1).any(picture => {
    picture.sections.values().any(position => {
      position.pages.has(shown.page) and target.cut('#').1 == position.anchor
    })
  })
}

// A reader is sent to an unrecorded heading, unless they'd land on a recorded section.
fn Picture.with_heading(self, path: Str, anchor: Str) -> Text {
  target = "{path}#{anchor}"
  if @find(target)?.section is none { target } else { path }
}

// ## The redirect map

// A place or a target is a path, with or without a # and an anchor.
pub data MapItem { place: Text, action: Text, targets: List<Text>, choice: Choice? = none }

pub fn MapItem.line(self) -> Text { ([@place, @action] + @targets).join(" ") }

pub fn Model.is_in_use(self, place: Str, day: Int) -> Bool {
  content = @content_at(place, day)
  if place.has('#') { content?.section is not none } else { content is not none }
}

pub fn Model.links_of(self, place: Str, on: Int, choice: Choice?) -> List<Answer> {
  var links = List<Answer>()
  for day in @first_day..=on {
    if @is_in_use(place, day) { links.push(@answer(place, day, on, choice)) }
  }

  links
}

pub fn Model.map_item(self, place: Str, on: Int, choice: Choice? = none) -> MapItem? {
  links = @links_of(place, on, choice)
  if not links.any(link => link.condition != "intact") { return none }

  homes = Set.of(links.flat_map(link => copy link.homes)).keys().sorted()
  common = homes.filter(home => links.all(link => link.homes.has(home)))
  (action, listed) = if @is_in_use(place, on) {
    ("in_use", homes.filter(home => home != place))
  } else if links.all(link => link.homes.is_empty()) {
    ("gone", List<Text>())
  } else if links.all(link => link.homes.size == 1 and link.homes == links[0].homes) {
    ("redirect", links[0].homes)
  } else if not common.is_empty() {
    ("choose", common)
  } else {
    ("conflict", homes)
  }

  MapItem { place, action, targets: listed, choice }
}

pub fn Model.redirect_map(self, on: Int, choices: Map<Text, Choice>) -> List<MapItem> {
  all = targets().sorted().filter_map(place => @map_item(place, on, choices.get(place)))
  all.filter(item => {
    (path, fragment) = item.place.cut('#')
    anchor = fragment else return true
    whole = all.first_where(other => other.place == path) else return true
    match (whole.action[..], item.action[..]) {
      ("gone", "gone") => false
      ("redirect", "redirect") => item.targets[0] != "{whole.targets[0]}#{anchor}"
      else => true
    }
  })
}

// ## Random histories

pub fn targets() -> List<Text> {
  paths + paths.flat_map(path => anchors.map(anchor => "{path}#{anchor}"))
}

pub fn pick<T: Copy>(edit rng: Rng, items: [T]) -> T {
  rng.choice(items) else panic("it has items")
}

// One or two steps for this day, which may well not fit the history.
pub fn random_steps(edit rng: Rng, day: Int) -> List<Step> {
  pages = rng.sample(page_keys, 3)
  (page, other, third) = (pages[0], pages[1], pages[2])
  (path, anchor) = (pick(edit rng, paths), pick(edit rng, anchors))
  section = pick(edit rng, section_keys)
  match rng.below(12) {
    0 => [sample.publish(day, page, path)]
    1 => [sample.rename(day, page, path)]
    2 => [sample.merge(day, page, other)]
    3 => [sample.merge(day, page, other), sample.rename(day, other, path)]
    4 => [sample.split(day, page, [page, other])]
    5 => [sample.split(day, page, [other, third])]
    6 => [sample.split(day, page, [other, third]), sample.publish(day, third, path)]
    7 => [
      if rng.chance(0.5) { sample.retire(day, page) } else { sample.remove_section(day, section) },
    ]
    8 | 9 => [sample.add_section(day, section, page, anchor)]
    else => [sample.move_section(day, section, page, anchor)]
  }
}

// Enough of a site for most random steps to have something to work on.
pub fn opening(day: Int) -> List<Step> {
  [
    sample.publish(day, "a", "/p"),
    sample.publish(day, "b", "/q"),
    sample.publish(day, "c", "/r"),
    sample.publish(day, "d", "/s"),
    sample.add_section(day, "one", "a", "x"),
    sample.add_section(day, "two", "b", "y"),
  ]
}
