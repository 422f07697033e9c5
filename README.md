# sieve
A Stet package that decides which of thousands of advertising campaigns suit a request. You build each campaign's condition from ands, ors and small tests. They're compiled into branching bytecode that runs each test at most once for a request. The machine samples how often each test passes and how many steps it costs, and keeps rewiring its branches so that cheap, decisive tests come first. Campaigns can be added, changed, paused and removed while it runs, and it can report why one missed a request.

## Using it
Add this folder to your project with `stet add DIR ads/sieve`.

```stet
import ads/sieve { Builder }
import ads/sieve/pages { Page, PageTest }

fn main() {
  var builder = Builder<PageTest>.new()
  is_sports = builder.passes(:topic(1))
  is_travel = builder.passes(:topic(2))
  is_box = builder.passes(:size(300, 250))
  is_safe = builder.passes(:url_contains("crash")).negated()

  builder.add_campaign(builder.all_of([is_safe, builder.any_of([is_sports, is_travel])]))
  builder.add_campaign(builder.all_of([is_travel, is_box]))
  builder.add_campaign(is_box)
  var machine = builder.build()

  page = Page { topics: [1], width: 300, height: 250, placement: :sidebar }
  Console.print("{machine.find_matches(test => test.run(page))}")  // [0, 2]
}
```

| Call | What it does |
|-|-|
| `passes(test)`, `all_of(parts)`, `any_of(parts)`, `negated()` | Make a `Condition<T>`, where T is the type of test. Equal ones are shared. Use a condition with the builder that made it. Giving it to a builder of another type doesn't compile. Another of the same type panics, unless it means the same there. |
| `add_campaign(condition)` | Returns the campaign's number. They count up from 0. |
| `build(options)` | Compiles the machine. |
| `find_matches(run)` | Returns the active campaigns that suit one request, in ascending order. `run` tries a test on that request. |
| `find_matches_with_report(campaign, run)` | Returns the same matches, and a report of how each of one campaign's tests did. |
| `reorder()` | Rewires all the branches now. |
| `test_order(campaign)` | Lists a campaign's tests in the order that it now prefers. Shared tests may run sooner, and the alternatives of a leading "or" may run in any order. It panics for a number that was never given. |

| In `Options` | Default | |
|-|-|-|
| `sample_every` | 64 | Each test is sampled once in this many requests, even if no campaign needs its answer. A long list is sampled at most that often. |
| `reorder_every` | 4096 | The requests between one reordering and the next. With `none`, only `reorder()` changes the order. |

Every test that the builder made is sampled, even if no campaign uses it. Only a reordering after a change drops those.

A machine learns from each request, so give each thread its own. To watch an order change with the traffic, run `stet build demo/main.stet -o tmp/demo && tmp/demo`.

### Changing campaigns
Make a change between any two requests, and it holds from the next one. Make a new condition with any builder, and give the machine both. It copies what it needs, so the builder can then be dropped or used again.

```stet
import ads/sieve { Builder }
import ads/sieve/pages { Page, PageTest }

fn main() {
  var builder = Builder<PageTest>.new()
  skis = builder.add_campaign(builder.passes(:topic(1)))
  flights = builder.add_campaign(builder.passes(:topic(2)))
  var machine = builder.build()
  page = Page { topics: [1], width: 300, height: 250, placement: :sidebar }

  var maker = Builder<PageTest>.new()
  is_box = maker.passes(:size(300, 250))
  boots = machine.add_campaign(maker.all_of([maker.passes(:topic(1)), is_box]), maker)
  machine.replace_condition(flights, is_box, maker)
  machine.pause(skis)
  Console.print("{machine.find_matches(test => test.run(page))}")  // [1, 2]

  machine.resume(skis)
  machine.remove(boots)
  Console.print("{machine.find_matches(test => test.run(page))}")  // [0, 1]

  machine.pause(boots) catch e { Console.print("{e}") }  // that campaign has been removed
}
```

| On a machine | What it does |
|-|-|
| `add_campaign(condition, maker)` | Adds an active campaign, and returns the next number. Numbers never shift, and are never given twice. `maker` is the builder that made the condition, and any other is refused as above. |
| `replace_condition(campaign, condition, maker)` | The campaign keeps its number, and stays paused if it was. |
| `pause(campaign)`, `resume(campaign)` | Pausing a paused campaign, or resuming an active one, does nothing. A paused one's `test_order` still lists its tests. |
| `remove(campaign)` | Removes it for good. Its `test_order` is then empty. |
| `status(campaign)` | Returns `:active`, `:paused`, `:removed` or `:never_given`. |
| `campaign_count()` | Returns how many numbers have been given. |

Changing a removed campaign, or a number that was never given, fails with a `ChangeError` of `:removed` or `:never_given`, and changes nothing.

Equal tests are shared whenever they arrived, and a test keeps its samples while any active or paused campaign uses it. A new condition is at once ordered by them. Tests that are new to the machine have no samples, so they may be in a poor order until a reordering. The next one to begin compiles the condition with the rest, and drops the tests that no active campaign needs. Until then, those may still run. So with `reorder_every: none`, call `reorder()` now and then if you make changes.

### Why a campaign missed
Name one campaign with a request, to get a report on it along with the matches.

```stet
import ads/sieve { Builder }
import ads/sieve/pages { Page, PageTest }

fn main() {
  var builder = Builder<PageTest>.new()
  is_travel = builder.passes(:topic(2))
  is_box = builder.passes(:size(300, 250))
  flights = builder.add_campaign(builder.all_of([is_travel, is_box]))
  builder.add_campaign(is_box)
  var machine = builder.build()

  page = Page { topics: [1], width: 300, height: 250, placement: :sidebar }
  (matches, report) = machine.find_matches_with_report(flights, test => test.run(page))
  answers = report.map(line => (line.test, line.passed))
  Console.print("{matches}")  // [1]
  Console.print("{answers}")  // [(size(300, 250), true), (topic(2), false)]
}
```

A report has a `ReportLine { test, passed }` for each test in the campaign's `test_order`, as that stood just before the request. `passed` is the test's own answer, even where the condition asks for its opposite. The report is empty if the campaign is paused or removed, or its number was never given.

Every test is tried, even once an earlier one has settled the campaign, and whether or not it matched. The exception is a test whose protector fails, which is reported as failed without being run. Its protector has an earlier line.

The call counts as one ordinary request, and still runs no test twice. The machine learns nothing from the extra tests, so a report changes no match or order.

### Pages with no URL
A test whose protector fails is false, so its opposite is true. That's why the page above, which has no URL, counts as safe. To have a block list keep out such pages, also ask for `has_url`:

```stet
blocked = ["crash", "fraud"].map(word => builder.passes(:url_contains(word)))
is_safe = builder.all_of([builder.passes(:has_url), builder.any_of(blocked).negated()])
```

Capitals matter in a URL, so `news.example/Crash` doesn't contain `crash`. To ignore them, put the URL and the words in lower case.

### Your own tests
pages.stet has tests of a page's topic, size, placement, URL and viewability, but any type that can be a Map's key and can be printed can be a `Test`. Different tests should print differently, since a builder knows its own conditions by a 64-bit hash of that text. If Stet can't print your type by itself, as when it has private fields, give it a line for `Shown`, as pages.stet does.

The type has to say which tests protect each of its values. The machine runs those first, even if no condition mentions them. If one fails, the protected test fails without being run.

```stet
import ads/sieve { Builder, Outcome, Test }

type AgeTest = is_known | at_least(Int)

AgeTest is Test {
  fn protectors(self) -> List<AgeTest> { if self is :at_least(_) { [:is_known] } else { [] } }
}

fn AgeTest.run(self, age: Int?) -> Outcome {
  match self {
    :is_known => Outcome { passed: age is not none, steps: 1 }
    :at_least(least) => Outcome { passed: (age else panic("it's protected")) >= least, steps: 1 }
  }
}

fn main() {
  var builder = Builder<AgeTest>.new()
  builder.add_campaign(builder.passes(:at_least(18)))
  var machine = builder.build()
  Console.print("{machine.find_matches(test => test.run(30))}")  // [0]
  Console.print("{machine.find_matches(test => test.run(none))}")  // []
}
```

A test counts its own steps, at about one for each comparison. Its outcome should depend only on the request.

## How it works
- Every test and group has a slot for its answer, which is filled the first time that a request needs it (engine/answers.stet).
- An "and" or an "or" that was built a few parts at a time is merged into one list, if nothing else uses its pieces (engine/merges.stet).
- A group's parts are sorted by what they cost for each time that they decide it. Until a test has been sampled, it's guessed to be rare if few campaigns ask about it (engine/estimates.stet).
- A shared test's cost is divided among the campaigns that would reach it on the same request. Each reordering works those out afresh from the samples, and raises the test's price, up to eight times, until those that keep it early gain enough to pay for it (engine/survey.stet).
- Campaigns that start with the same test share that branch, so one failed test skips them all. Getting past that branch takes time, so a rare test starts them if it's cheap, even where a common one would save a few steps (engine/bytecode.stet, engine/plan.stet).
- Cheap tests that many of the remaining campaigns need, such as those of size, run next. Their answers rule campaigns out eight at a time (engine/gates.stet). The few that are left follow their own branches (engine/interpreter.stet).
- Each request samples a few tests and long lists, and does a little of any reordering that's under way. The old code stays in use until the new code is complete (engine/compiler.stet).
- A change leaves the code alone. Its matches are passed over for a campaign that has changed, and a new condition is walked after it, with the same answers (engine/edition.stet, engine/walker.stet).
- A reordering after a change copies the remaining campaigns and their samples into a new graph, and compiles that. It then catches up with any changes that came meanwhile, so they never make it start again (engine/renewal.stet).
- A report comes after the request's samples, and before its share of any reordering. It reads the request's answers, and tries the remaining tests with a walker of its own (engine/report.stet).

## Speed
Run a benchmark as `stet build bench/load.stet -o tmp/load && tmp/load`. These times are from one core of a shared x86-64 machine with AVX-512, and vary by a fifth from run to run.

bench/load.stet builds 20,000 made-up campaigns, of which about 200 suit an average page. It then answers 200,000 requests from a cold start, while the traffic shifts. That takes about 0.85 s in all, of which building is 20 ms. The machine needs about 10 MB at its peak, which is during a reordering.

bench/main.stet times each request, on the same kind of campaigns:

| | Median | 99th percentile |
|-|-:|-:|
| Walking each condition as it was written | 920 µs | 1,200 µs |
| A machine that's sampling and reordering | 4 µs | 10 µs |

In that market a new machine's guesses are good, so it's as fast from its first request. Where they're bad, it's slower until its first reordering is done, after some 6,000 requests. To skip that, replay a thousand recent requests and call `reorder()`.

A list of more than 16 parts is sampled as a whole, so it's judged by how often it's really true. The machine supposes that the tests of a shorter list are independent, and so are the separate parts of a condition. Where they aren't, the order can stay poor. A long list isn't sampled while its parts seem to decide it on under a tenth of requests, since they can't then be far out. If sampling all the lists would cost much more than sampling the tests, they take turns, and follow the traffic more slowly.

A campaign doesn't count on sharers that each reach a test far less often than it does, since they may all come on the same requests. If between them they do always run the test, that campaign may try its other parts first for nothing. All of a test's users are taken to share it if it costs under 16 steps, or if moving it could save an average request under 4. Sampling a test runs its protectors, so one that protects hundreds of tests runs on nearly every request, and should be cheap.

The time grows no faster than the campaigns' lists of topics. If 20,000 campaigns each have their own, out of 5,000, a request takes 6 µs with 16 or 17 topics a campaign, 9 µs with 64 and 24 µs with 256. The code takes 8 bytes for each topic of each campaign.

Two limits keep that code small. If an "or" has more than 16 alternatives, and their number times its uses is over 65,536, it's tried as a whole, once for all of those uses. Each campaign counts as a use, and so does each further alternative that it's in. That costs a request about 1 ns for each alternative of each such list. So if each list of 256 topics is shared by 260 campaigns and not 250, a request takes 33 µs and not 22. A list is also tried as a whole if it starts many of one campaign's alternatives: if its length times their number is over 16 times the sum of the two. So ten campaigns that each use 6,500 topics in 3,000 alternatives take about 20 MB.

bench/changes.stet times bench/load.stet's day with changes, which take turns to add, pause, resume, replace and remove a campaign. A change's time includes making its condition. The build takes about 16,000 µs.

| Changes | The whole day | A request | The slowest request | A change | The slowest change | `reorder()` |
|-|-:|-:|-:|-:|-:|-:|
| None | 0.85 s | 4 µs | 200 µs | | | 4,000 µs |
| Before every 100th request | 1.3 s | 6.5 µs | 750 µs | 4.5 µs | 40 µs | 12,000 µs |
| Before every request | 5 s | 22 µs | 800 µs | 2.5 µs | 700 µs | 15,000 µs |

Until it has been reordered, each changed campaign adds a few tens of nanoseconds to a request. A change takes time in proportion to its condition's size, counting any long list that it shares. Beside a huge shared block list, changes can delay requests too: with 50,000 words, the slowest can take over 30 ms. A reordering after a change holds two machines' worth of memory, which here is about 16 MB at the peak. It keeps nothing of the campaigns that were removed before it began.

bench/reports.stet asks for a report on a drawn campaign with every 100th request of bench/load.stet's day. Such a request takes about four times as long as another, which adds 1 to 3% to the day.

bench/unusual.stet times tiny, huge and oddly shaped loads.

About half of a request's time goes on the tests themselves, so mark the `run` of your own test type `inline`, as pages.stet does.

package.counts tells the compiler which branches are common. After rewriting the engine, take it again with `stet build bench/load.stet -o tmp/load --profile --for-package -- tmp/load`.

### Ways of writing a condition
It hardly matters whether a list is made at once or a part at a time, whether topics are excluded one by one or together, or whether a size goes with one topic or several. bench/counterparts.stet times each of those beside its fast counterpart, and marks any that takes over twice as long and over 5 µs longer.

These ways are known to be still slow, if thousands of campaigns are written in them:

| Way of writing it | A request takes | Write this instead |
|-|-|-|
| A campaign's own list of topics is repeated in so many alternatives that it's tried as a whole, as 64 topics are in 22, and nothing else in them is rare. | Over 50 times as long | "The list, and any of the rest" |
| More than four campaigns each extend the "or" of the one before. | About 30 times as long | One list for each campaign |
| "And" and "or" take turns to nest, more than about 50 times, as in `((a and size or b) and size or c) and size`. | Over 100 times as long | "Any of the topics, and the size" |
| One "and" of more than 64 parts has a list of wanted topics and a size, as well as the excluded topics. | Two or three times as long | "Not any of these", as one part |

A list's length can also mislead a new machine. It guesses that a topic is common if many campaigns name it, so where each names a third of all the topics, it's slow until its first reordering.

## What's proved, and what's tested
### Proved
These hold for any conditions, protectors, changes, options and samples, before, during and after a reordering.
- **The matches are right in any order.** `find_matches` returns just the active campaigns whose present conditions are true, once each and in ascending order. The proof runs from the builder's calls and the changes, through the compiler, to the interpreter and the walker. It assumes nothing about the estimates, so a bad one can cost time but can't change a match.
- **A change does just what it says.** An added campaign gets the next number, and a new condition means what it did to its builder. No change, request or reordering alters another campaign's status or meaning. A change fails just when its campaign is removed or was never given, says which, and then leaves the machine as it was.
- **Protectors come first.** A test only runs once all of its protectors have run and passed on the same request.
- **No test runs twice** for one request, even if it's sampled or reported. This rule and the one before are proved of the runs that the machine records, as explained below.
- **A report agrees with its request.** An active campaign is among the matches just when its condition is true of the reported answers.
- **A report's lines are right.** They're the tests that `test_order` listed before the request, in that order. Each has the answer that its test gave, or says that it failed if one of its protectors did. The report is empty if the campaign isn't active.
- **A report changes nothing else.** The request has the same matches as it would without one, and leaves the machine the same. That's proved of a machine with page tests (proved.stet).
- **The same changes and requests give the same orders.** That's proved of two machines with page tests, built from one builder (proved.stet). It rests on the machine's using no clock, outside randomness or other input, which the compiler checks for every type of test.
- Each page test passes just when what it asks is true of the page, so a quick check never hides a topic or a word that's there. Its protectors see to it that the field it reads is there.
- Putting a group's parts in order never loses or adds one, and merging groups never changes what they mean.
- A test's sample counts can't overflow, however long the machine runs.

The main claims are in sieve.stet, and `stet prove --list-claims` prints them. engine/proofs/bytecode.stet says what a program means, and the compiler and the interpreter are each proved against that.

### Where the proofs stop
- They're about calls that return. Apart from the sample counts, nothing is proved not to panic, or to end.
- They rely on a record of which tests ran for a request, and what each answered (engine/history.stet). It's only tested that this record is of your `run`, and has every call of it. So the proofs wouldn't notice if the machine ran a test again and threw that work away, as by making a report twice.
- They're made for page tests, and for a stand-in for any other type of test, whose `protectors` is assumed to return. If your own proofs rely on a claim, your release proves it again for your type.

### Checked as it runs
A builder checks each condition that it's given against a fingerprint of what the condition says, and panics if that differs. A machine has a new condition's maker check it in the same way. It could miss another builder's condition if two different tests of one type print alike, or if two 64-bit hashes collide.

### Only tested
- Which orders are chosen: that cheap, decisive tests come first, even if many campaigns share a costly one, that the order follows the traffic, and that a reordering finishes, however often changes come.
- That samples outlast changes, that a new condition is ordered by them, and that paused and removed campaigns stop counting as sharers and having their tests run.
- That a change is quick, that nothing stalls, and that memory and time don't grow with the campaigns that have gone. The tests count steps, and the times above are measured by hand.
- That a long list of tests is weighed rightly, even if they pass together, and that it stops early and is built quickly, however many campaigns share it.
- That a request's time doesn't jump as the campaigns' lists of topics grow.
- That the ways of writing a condition take about as long as their fast counterparts, and that using a list in many alternatives doesn't multiply the memory or a reordering's time. The tests count steps and bytes, and have fewer campaigns where the lists are long. bench/counterparts.stet has the full sizes and the real times.
- Which tests and lists are sampled, and the steps that they report.
- That `test_order`, and so a report, lists each protector ahead of its test, and no test twice or that isn't the campaign's.
- That reports add little to a run's time. That a request without one is no slower is measured by hand.
- That a builder refuses another's conditions and takes its own, and that it refuses protectors that lead back to themselves.
- That a program doesn't compile if it gives a builder or a machine a condition for another type of test (test/mixing.sh).
- That calls return. Generated conditions, changes and traffic, with up to 1,024 tests and generated protectors, are compared with a plain model while each test that runs is watched. Other tests have 20,000 campaigns, conditions nested 100,000 deep and a chain of 5,000 protectors.
- That another project can import and use the package, and isn't left to prove anything about it, and that each whole program here prints what its comments say (test/importing.sh).
