// The branching code that conditions are compiled to.
//
// Every test and group has a slot, which remembers its answer for the current request. Tests have
// the first slots, and groups the rest. The first branch to need an answer gets it by running the
// test or calling the group's routine, and later ones just read the slot.

import ./need { Need, Slot }

pub type Address = u32
pub type Campaign = u32
pub type Answer = unknown | failed | passed

pub type Instruction =
  // Goes on if the slot has the wanted answer, and otherwise jumps.
  | branch(slot: Slot, wanted: Answer, otherwise: Address)
  // Adds a campaign to the matches, unless it's already there.
  | accept(Campaign)
  // Ends a group's routine. It fills the slot, and goes back to the branch that needed it.
  | finish(slot: Slot, answer: Answer)
  | stop

pub type Program {
  pub readonly test_count: Size,
  pub readonly code: List<Instruction> = [],
  pub readonly routines: List<Address> = [],  // Where each group's routine starts.
  pub readonly start: Address = 0,            // The main code comes after all the routines.
}

pub fn Program.new(test_count: Size) -> Program { Program { test_count } }

pub fn Program.reserve(edit self, instruction_count: Int) { @code.reserve(instruction_count) }

// Adds the next group's routine, which tries the parts in this order until one is false.
pub fn Program.add_routine(edit self, parts: [Need]) {
  slot = Slot(@test_count + @routines.size)
  on_failure = Address(@code.size + parts.size + 1)
  @routines.push(@end())
  for part in parts { @code.push(@branch_on(part, on_failure)) }
  @code.push(:finish(slot, :passed))
  @code.push(:finish(slot, :failed))
  @start = @end()
}

// The code from here until `close_branch` only runs if the condition is true.
pub fn Program.open_branch(edit self, condition: Need) -> Address {
  branch = @end()
  @code.push(@branch_on(condition, branch))
  branch
}

pub fn Program.close_branch(edit self, branch: Address) {
  :branch(slot, wanted, _) = @code[branch] else panic("the address came from open_branch")
  @code[branch] = :branch(slot, wanted, @end())
}

pub fn Program.add_accept(edit self, campaign: Campaign) { @code.push(:accept(campaign)) }
pub fn Program.add_stop(edit self) { @code.push(:stop) }

fn Program.end(self) -> Address { Address(@code.size) }

fn Program.branch_on(self, condition: Need, otherwise: Address) -> Instruction {
  :branch(condition.slot(), if condition.is_negated() { :failed } else { :passed }, otherwise)
}
