// A handle is what a caller gets for a condition. It lets a builder refuse another builder's.
//
// A builder has no identity to put in it, since it uses no randomness and can be copied. So a
// handle has a fingerprint of what its condition says, and is only taken where it still says that.

import splitmix
import xxh
import ../sieve { Test }
import ./condition { Condition }
import ./graph { Graph }
import ./labeled_graph { LabeledGraph }

// T is the type of its tests. Two types' tests may print alike, so only that tells them apart.
pub type Handle<T: Any> { condition: Condition, fingerprint: u64 }

pub Handle is Equal

pub spec fn named_by<T: Any>(handle: Handle<T>) -> Condition { handle.condition }

// Returns the condition that's true exactly when this one is false.
pub fn Handle.negated(self) -> Handle<T> { Handle { ..self, condition: @condition.negated() } }

// There's one for each of a graph's tests and groups.
pub type Fingerprints { tests: List<u64> = [], groups: List<u64> = [] }

pub fn Fingerprints.new() -> Fingerprints { Fingerprints {} }

pub fn Fingerprints.add_new<T: Test>(edit self, source: LabeledGraph<T>) {
  graph = source.graph
  for test in @tests.size..graph.test_count() { @tests.push(xxh.xxh64("{source.test(test)}")) }
  for group in @groups.size..graph.group_count() {
    var hash = splitmix.increment
    for part in graph.parts_of(group) {
      hash = splitmix.mix(hash ^ @of(part)) +% u64(Int(part.is_negated()))
    }

    @groups.push(splitmix.mix(hash))
  }
}

pub fn Fingerprints.handle_of<T: Any>(self, condition: Condition) -> Handle<T> {
  Handle { condition, fingerprint: @of(condition) }
}

pub fn Fingerprints.condition_of<T: Any>(self, handle: Handle<T>, graph: Graph) -> Condition {
  claim result == named_by(handle) and graph.has(result)

  if not graph.has(handle.condition) or @of(handle.condition) != handle.fingerprint {
    panic("this condition was made by another builder")
  }

  handle.condition
}

fn Fingerprints.of(self, condition: Condition) -> u64 {
  if condition.is_group() { @groups[condition.index()] } else { @tests[condition.index()] }
}
