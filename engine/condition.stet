// A condition is a small handle for a test or a group in a graph, or for the opposite of one.

const negated_bit: u32 = 1
const group_bit: u32 = 2

// The index is packed above the two flags, since a machine keeps hundreds of thousands of these.
pub type Condition { bits: u32 }

pub Condition is Equal

internal fn Condition.of_test(index: Size) -> Condition {
  claim result.index() == index and not result.is_group() and not result.is_negated()

  Condition { bits: u32(index * 4) }
}

internal fn Condition.of_group(index: Size) -> Condition {
  claim result.index() == index and result.is_group() and not result.is_negated()

  Condition { bits: u32(index * 4) + group_bit }
}

// Returns the condition that's true exactly when this one is false.
pub fn Condition.negated(self) -> Condition {
  claim result.index() == @index() and result.is_group() == @is_group()
  claim result.is_negated() != @is_negated()

  Condition { bits: @bits ^ negated_bit }
}

// Returns the test or group itself, which is called a node.
internal fn Condition.node(self) -> Condition {
  claim result.index() == @index() and result.is_group() == @is_group() and not result.is_negated()

  Condition { bits: @bits & ~negated_bit }
}

// Tests and groups are numbered separately, each from 0.
internal fn Condition.index(self) -> Size { @bits >> 2 }
internal fn Condition.is_group(self) -> Bool { (@bits & group_bit) != 0 }
internal fn Condition.is_negated(self) -> Bool { (@bits & negated_bit) != 0 }

// The opposite of a group is an "or".
internal fn Condition.is_and(self) -> Bool { @is_group() and not @is_negated() }

// This numbers the nodes of both kinds together.
internal fn Condition.number(self) -> Size {
  claim result == @index() * 2 + Int(@is_group())

  @bits >> 1
}

// Different conditions have different keys, and an earlier test has a smaller one.
internal fn Condition.sort_key(self) -> Int { @bits }
