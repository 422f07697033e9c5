# sieve
A Stet package that decides which of thousands of advertising campaigns suit a request. You build each campaign's condition from ands, ors and small tests. They're compiled into branching bytecode that runs each test at most once for a request. The machine samples how often each test passes and how many steps it costs, and keeps rewiring its branches so that cheap, decisive tests come first.

## Using it
Add this folder to your project with `stet add DIR ads/sieve`.

```stet
import ads/sieve { Builder }
import ads/sieve/pages { Page, PageTest }

fn main() {
  var builder = Builder<PageTest>.new()
  is_sports = builder.passes(:topic(1))
  is_travel = builder.passes(:topic(2))
  is_box = builder.passes(:size(300, 250))
  is_safe = builder.passes(:url_contains("crash")).negated()

  builder.add_campaign(builder.all_of([is_safe, builder.any_of([is_sports, is_travel])]))
  builder.add_campaign(builder.all_of([is_travel, is_box]))
  builder.add_campaign(is_box)
  var machine = builder.build()

  page = Page { topics: [1], width: 300, height: 250, placement: :sidebar }
  Console.print("{machine.find_matches(test => test.run(page))}")  // [0, 2]
}
```

| Call | What it does |
|-|-|
| `passes(test)`, `all_of(parts)`, `any_of(parts)`, `negated()` | Make conditions. Equal ones are shared. Use a condition with the builder that made it. Another builder panics, unless it means the same there. |
| `add_campaign(condition)` | Returns the campaign's number. They count up from 0. |
| `build(options)` | Compiles the machine. To change the campaigns, build another. |
| `find_matches(run)` | Returns the campaigns that suit one request, in ascending order. `run` tries a test on that request. |
| `reorder()` | Rewires all the branches now. |
| `test_order(campaign)` | Lists a campaign's tests in the order that it now tries them. |

| In `Options` | Default | |
|-|-|-|
| `sample_every` | 64 | Each test is sampled once in this many requests, even if no campaign needs its answer. |
| `reorder_every` | 4096 | The requests between one reordering and the next. With `none`, only `reorder()` changes the order. |

A machine learns from each request, so give each thread its own. To watch an order change with the traffic, run `stet build demo/main.stet -o tmp/demo && tmp/demo`.

### Your own tests
pages.stet has tests of a page's topic, size, placement, URL and viewability, but any type that can be a Map's key and can be printed can be a `Test`. Different values should print differently, since a builder knows its own conditions by a 64-bit hash of that text. The type has to say which tests protect each of its values. The machine runs those first, even if no condition mentions them. If one fails, the protected test fails without being run.

```stet
import ads/sieve { Builder, Outcome, Test }

type AgeTest = is_known | at_least(Int)

AgeTest is Test {
  fn protectors(self) -> List<AgeTest> { if self is :at_least(_) { [:is_known] } else { [] } }
}

fn AgeTest.run(self, age: Int?) -> Outcome {
  match self {
    :is_known => Outcome { passed: age is not none, steps: 1 }
    :at_least(least) => Outcome { passed: (age else panic("it's protected")) >= least, steps: 1 }
  }
}

fn main() {
  var builder = Builder<AgeTest>.new()
  builder.add_campaign(builder.passes(:at_least(18)))
  var machine = builder.build()
  Console.print("{machine.find_matches(test => test.run(30))}")  // [0]
  Console.print("{machine.find_matches(test => test.run(none))}")  // []
}
```

A test counts its own steps, at about one for each comparison. Its outcome should depend only on the request.

## How it works
- Every test and group has a slot for its answer, which is filled the first time that a request needs it (engine/answers.stet).
- A group's parts are sorted by what they cost for each time that they decide it. The users of a shared test divide its cost between them. Until a test has been sampled, it's guessed to be rare if few campaigns ask about it (engine/estimates.stet).
- Campaigns that start with the same test share that branch, so one failed test skips them all (engine/bytecode.stet, engine/paths.stet).
- Cheap tests that many of the remaining campaigns need, such as those of size, run next. Their answers rule campaigns out eight at a time (engine/gates.stet). The few that are left follow their own branches (engine/interpreter.stet).
- Each request samples a few tests, and does a little of any reordering that's under way. The old code stays in use until the new code is complete (engine/compiler.stet).

## Speed
Run a benchmark as `stet build bench/load.stet -o tmp/load && tmp/load`. These times are from one core of a shared x86-64 machine with AVX-512, and vary by a fifth from run to run.

bench/load.stet builds 20,000 made-up campaigns, of which about 200 suit an average page. It then answers 200,000 requests from a cold start, while the traffic shifts. That takes about 0.85 s in all, of which building is 20 ms. The machine needs about 5 MB at its peak, which is during a reordering.

bench/main.stet times each request, on the same kind of campaigns:

| | Median | 99th percentile |
|-|-:|-:|
| Walking each condition as it was written | 920 µs | 1,200 µs |
| A machine that's sampling and reordering | 4 µs | 10 µs |

In that market a new machine's guesses are good, so it's as fast from its first request. Where they're bad, it's slower until its first reordering is done, after some 6,000 requests. To skip that, replay a thousand recent requests and call `reorder()`.

bench/unusual.stet times tiny, huge and oddly shaped loads.

About half of a request's time goes on the tests themselves, so mark the `run` of your own test type `inline`, as pages.stet does.

package.counts tells the compiler which branches are common. After rewriting the engine, take it again with `stet build bench/load.stet -o tmp/load --profile --for-package -- tmp/load`.

## What's proved, and what's tested
Proved:
- A condition's handle gives back what was packed into it, and `negated()` changes only its sense.
- A test's sample counts can't overflow, however long the machine runs.
- The quick check that comes before a search of a page's topics never rules out a topic that's there.

The compiler checks that the machine uses no clock, outside randomness or other input.

Two claims are only tested so far: that putting a group's parts in order never loses or adds one, and that the quick check of a URL never rules out a word that's there.

The main rules are only tested too. Generated conditions and traffic are compared with a plain model before, during and after reorderings, to see that the matches are right, that protectors run first, and that no test runs twice. The matches are also compared for 20,000 campaigns, and the searches of topics and URLs are compared with a plain search. Examples check which orders are chosen, and that the same requests give the same ones.
