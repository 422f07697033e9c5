// A path is one way for a campaign to match: a leader, and then the rest of its needs.

import ./bytecode { Campaign }
import ./catalog { Catalog }
import ./need { Need }

// If it's forked, the leader is an "or" of tests. Then each of those has a row for the same code.
pub data Path { campaign: Campaign, leader: Need, is_forked: Bool }

// Adds the path's rows to how many each need leads.
pub inline fn Path.count_rows(self, edit rows: [u32], catalog: Catalog) {
  claim every need: Need {
    rows_of(rows, need) == rows_of(old rows, need) + @leaders(catalog).count_of(need)
  }

  if not @is_forked {
    rows[@leader.number] += 1
    return
  }

  for at, part in catalog.inputs_of(@leader.slot()) {
    invariant every need: Need {
      rows_of(rows, need) == rows_of(old rows, need) + @leaders(catalog)[..at].count_of(need)
    }

    rows[part.negated().number] += 1
  }
}

pub spec fn Path.leaders(self, catalog: Catalog) -> [Need] {
  if not @is_forked or @leader.slot() >= catalog.inputs.all.size { return [@leader] }
  catalog.inputs.all[@leader.slot()].map(part => part.negated())
}

// There's one for each row that these paths need.
pub spec fn leaders_of(paths: [Path], catalog: Catalog) -> [Need] {
  paths.flat_map(path => path.leaders(catalog))
}

// Only an "or" of tests is forked.
pub spec fn Path.is_valid(self, catalog: Catalog) -> Bool {
  if @is_forked {
    @leader.is_negated()
      and catalog.test_count <= @leader.slot() < catalog.inputs.all.size
      and every part in catalog.inputs.all[@leader.slot()] { part.slot() < catalog.test_count }
  }
}

pub spec fn differ_only_in_forks(paths: [Path], others: [Path]) -> Bool {
  paths.size == others.size and every at, path in paths {
    path.campaign == others[at].campaign and path.leader == others[at].leader
  }
}

pub spec fn rows_of(rows: [u32], need: Need) -> Int {
  if need.number < rows.size { rows[need.number] } else { 0 }
}

pub spec fn are_counts(rows: [u32], leaders: [Need]) -> Bool {
  every need: Need { rows_of(rows, need) == leaders.count_of(need) }
}
