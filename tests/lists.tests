// Checks what long lists of tests cost, such as blocked words or wanted postcodes.

import sieve { Builder, Condition, Machine, Options, Outcome, Test }

data Numbered { number: Int }

Numbered is Test {
  fn protectors(self) -> List<Numbered> { [] }
}

// A test that's in no list.
const other = Numbered { number: -1 }

// A campaign may want one of a list's tests to pass, or none of them.
type Kind = wanted | blocked

fn add_list(edit builder: Builder<Numbered>, kind: Kind, size: Size) -> Condition {
  any = builder.any_of(List.filled_by(size, number => builder.passes(Numbered { number })))
  if kind is :wanted { any } else { any.negated() }
}

// Makes a machine whose one campaign needs a list and the other test, and that samples everything.
fn list_and_other(kind: Kind, size: Size) -> Machine<Numbered> {
  var builder = Builder<Numbered>.new()
  builder.add_campaign(builder.all_of([add_list(edit builder, kind, size), builder.passes(other)]))
  builder.build(Options { sample_every: 1, reorder_every: none })
}

test "a long list whose tests never pass is decisive if it's wanted, and not if it's blocked" {
  (kind, other_steps) = each((Kind.wanted, u32(90_000)), (Kind.blocked, u32(750)))
  var machine = list_and_other(kind, 3000)
  for request in 0..200 {
    _ = machine.find_matches(numbered => {
      if numbered != other { return Outcome { passed: false } }
      Outcome { passed: request % 2 == 0, steps: other_steps }
    })
  }

  machine.reorder()
  expect (machine.test_order(0)[0] == other) == (kind is :blocked)
}
