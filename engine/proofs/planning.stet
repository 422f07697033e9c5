// What the planned paths mean.

part of paths

// One of the first `count` paths is this campaign's, and has all of its needs met.
pub spec fn Paths.lead_to(self, campaign: Campaign, count: Int, truths: Truths) -> Bool {
  any at in 0..min(count, min(@paths.size, @rests.all.size)) {
    @paths[at].campaign == campaign
      and truths.meets(@paths[at].leader)
      and truths.meets_all(@rests.all[at])
  }
}

// The paths lead to just those of the first `count` campaigns that suit a request.
pub spec fn Paths.cover(self, count: Int, catalog: Catalog) -> Bool {
  every truths: Truths {
    every campaign: Campaign {
      if catalog.allows(truths) {
        @lead_to(campaign, @count(), truths)
          == (campaign < count and catalog.suits(campaign, truths))
      }
    }
  }
}

// The paths that have been added lead to this campaign just when these needs are met.
pub spec fn Paths.have_added(
  self,
  before: Paths,
  added: Campaign,
  needs: [Need],
  catalog: Catalog,
) -> Bool {
  every truths: Truths {
    every campaign: Campaign {
      if catalog.allows(truths) {
        @lead_to(campaign, @count(), truths)
          == (before.lead_to(campaign, before.count(), truths)
            or (campaign == added and truths.meets_all(needs)))
      }
    }
  }
}

spec fn are_counts(rows: [u32], leaders: [Need]) -> Bool {
  every need: Need { rows_of(rows, need) == leaders.count_of(need) }
}

spec fn Paths.are_valid(self, catalog: Catalog) -> Bool {
  @rests.all.size == @paths.size and every path in @paths { path.is_valid(catalog) }
}

// This holds until the rows are laid out.
pub spec fn Paths.are_counted(self, catalog: Catalog) -> Bool {
  @are_valid(catalog) and are_counts(@rows, leaders_of(@paths, catalog))
}
