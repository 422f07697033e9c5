// Checks when a costly test counts as cheap because campaigns share it.

import random
import sieve { Builder, Outcome, Test }
import ./traffic { settled_steps }

type Check = scan | rare | own(Int)

Check is Test {
  fn protectors(self) -> List<Check> { [] }
}

type Request { is_safe: Bool, is_rare: Bool, passing_own: Int? }

fn Check.run(self, request: Request) -> Outcome {
  match self {
    :scan => Outcome { passed: request.is_safe, steps: 10_000 }
    :rare => Outcome { passed: request.is_rare, steps: 40 }
    :own(number) => Outcome { passed: request.passing_own == number }
  }
}

test "a scan goes last if its sharers seldom reach it, even after a time when they always did" {
  set_time_limit(120s)
  var builder = Builder<Check>.new(), rng = random.new(1)
  scan = builder.passes(:scan)
  builder.add_campaign(builder.all_of([scan, builder.passes(:rare)]))
  for number in 0..1000 {
    builder.add_campaign(builder.all_of([builder.passes(:own(number)), scan]))
  }

  var machine = builder.build()
  for reach in [0.01, 1.0, 0.01] {
    steps = settled_steps(
      edit machine,
      () => Request {
        is_safe: rng.chance(0.5),
        is_rare: rng.chance(0.02),
        passing_own: if rng.chance(reach) { rng.below(1000) } else { none },
      },
      (check, request) => check.run(request),
    )

    if reach == 1.0 {
      expect steps <= 11_040.0
    } else {
      expect steps < 2000.0 and machine.test_order(0)[0] == :rare
    }
  }
}
