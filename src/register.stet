// Says who held each name on each day: which page an address, or which section an anchor. Days are
// counted as Date.day_number counts them.

// The `until` of a tenure that hasn't ended. It's later than any date.
pub const no_end = Int.max_value()

// The holder has the name on the day `from`, and no longer has it on the day `until`.
pub data Tenure<Holder> { holder: Holder, from: Int, until: Int }

pub type Register<Name: Key + Copy + Owned, Holder: Equal + Copy + Owned> {
  tenures: Map<Name, List<Tenure<Holder>>> = Map(),
}
  claim every _, tenures in @tenures {
    every a in tenures {
      every b in tenures { a.holder == b.holder or not overlap(a, b) }
    }
  }

  // A holder who just carries on takes no more room, however many pieces that's added in.
  claim every _, tenures in @tenures {
    every at in 1..tenures.size { not runs_into(tenures[at - 1], tenures[at]) }
  }

fn runs_into<Holder: Equal>(a: Tenure<Holder>, b: Tenure<Holder>) -> Bool {
  a.holder == b.holder and a.from < a.until and a.until == b.from and b.from < b.until
}

fn overlap<Holder>(a: Tenure<Holder>, b: Tenure<Holder>) -> Bool {
  max(a.from, b.from) < min(a.until, b.until)
}

pub fn Register.new<Name: Key + Copy + Owned, Holder: Equal + Copy + Owned>() -> Register<Name, Holder> {
  Register {}
}

pub spec fn Register.holds(self, name: Name, holder: Holder, day: Int) -> Bool {
  @tenures.get(name) is some(tenures) and any tenure in tenures {
    tenure.holder == holder and tenure.from <= day < tenure.until
  }
}

pub fn Register.holder(self, name: Name, day: Int) -> Holder? {
  claim every holder: Holder { @holds(name, holder, day) == (result == some(holder)) }

  tenures = try @tenures.get(name)
  tenures.first_where(tenure => tenure.from <= day < tenure.until)?.holder
}

// Whether anyone has had the name, on this day or an earlier one.
pub fn Register.has_been_held(self, name: Name, last: Int) -> Bool {
  claim result == any holder: Holder, day: Int { day <= last and @holds(name, holder, day) }

  begun =
    @tenures_of(name).first_where(tenure => tenure.from <= last and tenure.from < tenure.until)
  prove if begun is some(tenure) { @holds(name, tenure.holder, tenure.from) }
  begun is not none
}

// A register can have millions of names, so this copies only those that are wanted.
pub fn Register.names_where(self, is_wanted: pure fn(Name) -> Bool) -> List<Name> {
  claim every name: Name, holder: Holder, day: Int {
    if @holds(name, holder, day) and is_wanted(name) { result.has(name) }
  }

  @tenures.filter_map((name, _) => if is_wanted(name) { copy name } else { none })
}

pub fn Register.tenures_of(self, name: Name) -> [Tenure<Holder>] {
  @tenures.get(name) else return []
}

// If someone else has the name on one of those days, adds nothing, and returns their tenure.
pub fn Register.add(edit self, name: Name, new: Tenure<Holder>) -> Tenure<Holder>? {
  claim if result is some(rival) {
    identical(self, old self)
      and rival.holder != new.holder
      and new.from <= max(rival.from, new.from) < new.until
      and @holds(name, rival.holder, max(rival.from, new.from))
  }

  claim if result is none {
    every other: Name, holder: Holder, day: Int {
      @holds(other, holder, day)
        == ((old self).holds(other, holder, day)
          or (other == name and holder == new.holder and new.from <= day < new.until))
    }
  }

  if @tenures.get(name) is some(tenures) {
    rival = tenures.first_where(held => held.holder != new.holder and overlap(held, new))
    if rival is not none { return rival }
  }

  edit kept = @tenures.get_or_insert(name, [])
  if kept.last() is some(last) and runs_into(last, new) {
    kept[kept.size - 1].until = new.until
  } else {
    kept.push(new)
  }

  none
}

// No name has two holders on one day.
pub proof fn is_never_shared<Name: Key + Copy + Owned, Holder: Equal + Copy + Owned>(
  register: Register<Name, Holder>,
  name: Name,
  a: Holder,
  b: Holder,
  day: Int,
) {
  claim if register.holds(name, a, day) and register.holds(name, b, day) { a == b }
}
