// Finds how widely each test and group is shared, which doesn't change once a machine is built.

import ./condition { Condition }
import ./graph { Graph }

pub type Sharing {
  // How many campaigns, groups and protected tests use each test and group directly. A group that
  // no campaign leads to doesn't count as a user.
  pub readonly test_users: List<Size>,
  pub readonly group_users: List<Size>,

  // Whether each group is the whole of a campaign's condition, or of one of its alternatives.
  pub readonly is_outermost: List<Bool>,
}

pub fn Sharing.new(graph: Graph, campaigns: [Condition]) -> Sharing {
  var sharing = Sharing {
    test_users: List.filled(graph.test_count(), 0),
    group_users: List.filled(graph.groups.size, 0),
    is_outermost: List.filled(graph.groups.size, false),
  }

  sharing.add_user(campaigns)
  for protectors in graph.protectors { sharing.add_user(protectors) }
  for group, parts in reverse graph.groups {
    if sharing.group_users[group] > 0 { sharing.add_user(parts) }
  }

  for condition in campaigns {
    sharing.mark_outermost(condition)
    if condition.is_negated() {
      for part in graph.parts_of(condition) { sharing.mark_outermost(part.negated()) }
    }
  }

  sharing
}

fn Sharing.add_user(edit self, used: [Condition]) {
  for condition in used {
    edit users = if condition.is_group() { @group_users } else { @test_users }
    users[condition.index()] += 1
  }
}

fn Sharing.mark_outermost(edit self, condition: Condition) {
  if condition.is_group() and not condition.is_negated() { @is_outermost[condition.index()] = true }
}
