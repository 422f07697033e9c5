// Every test and group in a machine has a numbered slot. Tests have the first slots, and groups the
// rest. A need asks that one of them be true, or that it be false.

pub type Slot = u32

// A slot's two needs are numbered next to each other, so a list can have an item for each need.
pub data Need { number: u32 }

pub fn Need.of(slot: Size, is_negated: Bool = false) -> Need {
  claim result.slot() == slot and result.is_negated() == is_negated

  Need { number: u32(slot * 2 + Int(is_negated)) }
}

pub fn Need.slot(self) -> Slot { @number >> 1 }
pub fn Need.is_negated(self) -> Bool { (@number & 1) != 0 }

pub fn Need.negated(self) -> Need {
  claim result.slot() == @slot() and result.is_negated() != @is_negated()

  Need { number: @number ^ 1 }
}

// For claims: which tests and groups are true of some request, by their numbers.
pub spec data Truths { slots: List<Bool> }

pub spec fn Truths.is_true(self, slot: Int) -> Bool { 0 <= slot < @slots.size and @slots[slot] }
pub spec fn Truths.meets(self, need: Need) -> Bool { @is_true(need.slot()) != need.is_negated() }

pub spec fn Truths.meets_all(self, needs: [Need]) -> Bool {
  every need in needs { @meets(need) }
}
