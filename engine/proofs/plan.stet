// What the planned paths mean.

part of plan

// One of the first `count` paths is this campaign's, and has all of its needs met.
pub spec fn Plan.leads_to(self, campaign: Campaign, count: Int, truths: Truths) -> Bool {
  any at in 0..min(count, min(@paths.size, @rests.all.size)) {
    @paths[at].campaign == campaign
      and truths.meets(@paths[at].leader)
      and truths.meets_all(@rests.all[at])
  }
}

// The paths lead to just those of the first `count` campaigns that suit a request.
pub spec fn Plan.covers(self, count: Int, catalog: Catalog) -> Bool {
  every truths: Truths {
    every campaign: Campaign {
      if catalog.allows(truths) {
        @leads_to(campaign, @count(), truths)
          == (campaign < count and catalog.suits(campaign, truths))
      }
    }
  }
}

// The paths that have been added lead to this campaign just when these needs are met.
pub spec fn Plan.has_added(
  self,
  before: Plan,
  added: Campaign,
  needs: [Need],
  catalog: Catalog,
) -> Bool {
  every truths: Truths {
    every campaign: Campaign {
      if catalog.allows(truths) {
        @leads_to(campaign, @count(), truths)
          == (before.leads_to(campaign, before.count(), truths)
            or (campaign == added and truths.meets_all(needs)))
      }
    }
  }
}

pub spec fn Plan.is_valid(self, catalog: Catalog) -> Bool {
  @rests.all.size == @paths.size and every path in @paths { path.is_valid(catalog) }
}

// This holds until the counts are taken.
pub spec fn Plan.is_counted(self, catalog: Catalog) -> Bool {
  @is_valid(catalog) and are_counts(@counts.led, leaders_of(@paths, catalog))
}
