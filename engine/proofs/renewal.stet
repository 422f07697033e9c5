// What stays true as the next edition is made.

part of renewal

// The work so far is right for the campaigns as they now are, apart from one that has just changed.
pub spec fn Renewal.is_right(self, present: Roster<T>, changed: Campaign?) -> Bool {
  @stage.is_right(present, @copies, @behind, changed)
}

spec fn Stage.next_roster(self) -> Roster<T> {
  match self {
    :copying(next, _) | :cataloging(next, _, _) | :compiling(next, _, _, _, _) => next
    :catching_up(next) => next.roster
  }
}

spec fn Stage.is_right(
  self,
  present: Roster<T>,
  made: Copies,
  behind: Set<Campaign>,
  changed: Campaign?,
) -> Bool {
  made.are_right(present.conditions, @next_roster().conditions)
    and @is_consistent()
    and every campaign: Campaign {
      campaign == changed
        or behind.has(campaign)
        or (self is :copying(_, uncopied) and uncopied.has(campaign))
        or @next_roster().agrees_on(campaign, present)
    }
}

spec fn Stage.is_consistent(self) -> Bool {
  match self {
    :copying(next, _) => every _, entry in next.entries { entry.state == :active }
    :cataloging(next, compiled, outline) =>
      next.are_all_active(compiled) and outline.is_right(next.conditions.graph, compiled)
    :compiling(next, compiled, slots, _, draft) => next.are_all_active(compiled)
      and slots.stands_for(next.conditions.graph, compiled)
      and draft.is_right(slots)
    :catching_up(_) => true
  }
}
