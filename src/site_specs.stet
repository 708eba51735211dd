// The terms that the claims in site.stet use.
part of site

// ## Placements

pub spec fn Site.has_placement(self, section: SectionKey, placement: Placement) -> Bool {
  @placements.get(section) is some(placements) and placements.has(placement)
}

// Each placement was made by a step, and each step for a section made one.
pub spec fn Site.has_placements_of(self, steps: [Step]) -> Bool {
  every section: SectionKey, placement: Placement {
    @has_placement(section, placement)
      == any step in steps { effects.places(step, section, placement) }
  }
}

// Each section's placements are on different days, in order, and none is after `latest`.
pub spec fn Site.has_placements_in_order(self, latest: Int) -> Bool {
  every _, placements in @placements {
    every j in 0..placements.size {
      placements[j].day <= latest and every i in 0..j { placements[i].day < placements[j].day }
    }
  }
}
