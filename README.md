# sieve
sieve is a Stet package for a bidding server, which has only a moment to decide which of thousands of advertising campaigns suit a page. You build each campaign's condition from ands, ors and small tests, and compile them all into a machine. The machine runs each test at most once for a request. It also learns from the traffic, and moves cheap, decisive tests to the front without ever changing which campaigns match. With 20,000 campaigns, a request takes about 4 µs.

Start with [the example](#matching-campaigns) below. Before you go live, read [the limits](#limits) and [what's proved](#whats-proved-and-whats-tested). To work on the package itself, read AGENTS.md.

## Matching campaigns
Make a project with `stet new bidder tool empty`. In its folder, run `stet add DIR ads/sieve`, where DIR is this package's folder. Put this program in src/main.stet, and run it with `stet run src/main.stet`.

```stet
import ads/sieve { Builder }
import ads/sieve/pages { Page, PageTest }

fn main() {
  var builder = Builder<PageTest>.new()
  is_sports = builder.passes(:topic(1))
  is_travel = builder.passes(:topic(2))
  is_box = builder.passes(:size(300, 250))
  is_safe = builder.passes(:url_contains("crash")).negated()

  builder.add_campaign(builder.all_of([is_safe, builder.any_of([is_sports, is_travel])]))
  builder.add_campaign(builder.all_of([is_travel, is_box]))
  builder.add_campaign(is_box)
  var machine = builder.build()

  page = Page { topics: [1], width: 300, height: 250, placement: :sidebar }
  Console.print("{machine.find_matches(test => test.run(page))}")  // [0, 2]
}
```

A builder makes conditions with `passes`, `all_of`, `any_of` and `negated`, and shares the ones that are equal. `add_campaign` numbers the campaigns from 0, and `build` compiles them. `find_matches` answers one request. You give it a function that runs a test on that request, and it returns the campaigns that suit it, in ascending order.

The machine reorders itself as requests come. You can call `reorder()` to have it do so now, and `test_order(campaign)` to see the order in which it prefers one campaign's tests. To watch an order follow the traffic, run `stet run demo/main.stet` in this folder.

The default options suit most servers. To change one, import `Options`, and write `builder.build(Options { sample_every: 16 })`.

| Option | Default | Meaning |
|-|-|-|
| `sample_every` | 64 | Each test is sampled once in this many requests, even if no campaign needs its answer. A long list, which has more than 16 parts, is sampled as a whole at most that often. |
| `reorder_every` | 4096 | This many requests pass between one reordering and the next. With `none`, only `reorder()` changes the order. |

## Your own tests
pages.stet has tests of a page's topic, size, placement, URL and viewability. For anything else, make a type of your own a `Test`. It has to be usable as a Map's key, and it has to print. If Stet can't print it by itself, give it a line for `Shown`, as pages.stet does.

The type says which tests *protect* each of its values. The machine runs those first, even if no condition mentions them. If one fails, the protected test is false without being run.

```stet
import ads/sieve { Builder, Outcome, Test }

type AgeTest = is_known | at_least(Int)

AgeTest is Test {
  fn protectors(self) -> List<AgeTest> { if self is :at_least(_) { [:is_known] } else { [] } }
}

fn AgeTest.run(self, age: Int?) -> Outcome {
  match self {
    :is_known => Outcome { passed: age is not none, steps: 1 }
    :at_least(least) => Outcome { passed: (age else panic("it's protected")) >= least, steps: 1 }
  }
}

fn main() {
  var builder = Builder<AgeTest>.new()
  builder.add_campaign(builder.passes(:at_least(18)))
  var machine = builder.build()
  Console.print("{machine.find_matches(test => test.run(30))}")  // [0]
  Console.print("{machine.find_matches(test => test.run(none))}")  // []
}
```

A test's outcome should depend only on the request. The machine has no clock, so each test counts its own steps, at about one for each comparison. About half of a request's time goes on the tests, so mark your `run` as `inline` if it's short.

## Changing campaigns
You can make a change between any two requests, and it holds from the next one. Make a new condition with any builder, and give the machine both. It copies what it needs, so you can then drop the builder or use it again.

```stet
import ads/sieve { Builder }
import ads/sieve/pages { Page, PageTest }

fn main() {
  var builder = Builder<PageTest>.new()
  skis = builder.add_campaign(builder.passes(:topic(1)))
  flights = builder.add_campaign(builder.passes(:topic(2)))
  var machine = builder.build()
  page = Page { topics: [1], width: 300, height: 250, placement: :sidebar }

  var maker = Builder<PageTest>.new()
  is_box = maker.passes(:size(300, 250))
  boots = machine.add_campaign(maker.all_of([maker.passes(:topic(1)), is_box]), maker)
  machine.replace_condition(flights, is_box, maker)
  machine.pause(skis)
  Console.print("{machine.find_matches(test => test.run(page))}")  // [1, 2]

  machine.resume(skis)
  machine.remove(boots)
  Console.print("{machine.find_matches(test => test.run(page))}")  // [0, 1]

  machine.pause(boots) catch e { Console.print("{e}") }  // that campaign has been removed
}
```

A campaign's number never shifts, and is never given twice. `campaign_count()` says how many have been given, and `status(campaign)` returns `:active`, `:paused`, `:removed` or `:never_given`. Changing a campaign with one of the last two fails with a `ChangeError` of the same name, and changes nothing.

Pausing a paused campaign does nothing, and nor does resuming an active one. A paused campaign stays paused if its condition is replaced, and `test_order` still lists its tests. A removed one has none.

## Finding out why a campaign missed
Name one campaign with a request, and you get a report on it along with the matches.

```stet
import ads/sieve { Builder }
import ads/sieve/pages { Page, PageTest }

fn main() {
  var builder = Builder<PageTest>.new()
  is_travel = builder.passes(:topic(2))
  is_box = builder.passes(:size(300, 250))
  flights = builder.add_campaign(builder.all_of([is_travel, is_box]))
  builder.add_campaign(is_box)
  var machine = builder.build()

  page = Page { topics: [1], width: 300, height: 250, placement: :sidebar }
  (matches, report) = machine.find_matches_with_report(flights, test => test.run(page))
  answers = report.map(line => (line.test, line.passed))
  Console.print("{matches}")  // [1]
  Console.print("{answers}")  // [(size(300, 250), true), (topic(2), false)]
}
```

The report has a `ReportLine` for each test in the campaign's `test_order`, as that stood just before the request. `passed` is the test's own answer, even where the condition asks for its opposite. Every test is tried, except that one whose protector fails is reported as failed without being run. The report is empty unless the campaign is active.

The call counts as one ordinary request, and changes no match or order.

## Limits
### What may surprise you
| Limit | What to do |
|-|-|
| A page with no URL passes a block list, as it does in the first example. A test whose protector fails is false, so its opposite is true. | To keep such pages out, also ask for `:has_url`. |
| Capitals matter in a URL, so `news.example/Crash` doesn't contain `crash`. | Put the URL and the words in lower case. |
| A machine learns from each request, so threads can't share one. | Give each thread its own copy. Each copy then learns and changes separately. |
| A condition belongs to the builder that made it. Another builder panics unless it means the same there, but may not notice if two different tests print alike. | Keep each condition with its builder, and have different tests print differently. |
| `test_order` panics for a number that was never given. | Ask for its `status` first. |
| `passes` runs out of stack and panics if a test's protectors lead back to it. | Don't let protectors form a loop. |
| Tests may run sooner than `test_order` says if they're shared, and the alternatives of a leading "or" may run in any order. | If one test has to come before another, make it a protector. |

### Slow ways to write a condition
**Write a list once in a condition, however few the alternatives.** Say that 5,000 campaigns each have their own 64 topics out of 5,000, and eight sizes out of 40. "The list and this size, or the list and that size" takes about 400 µs a request, and "the list, and any of the sizes" takes 28. If the list is repeated in 22 or more alternatives, and nothing else in them is rare, it can take over 50 times as long.

These ways are slow too, if thousands of campaigns are written in them:

| Limit | What to do |
|-|-|
| If more than four campaigns each extend the "or" of the one before, a request takes about 30 times as long. | Give each campaign one list. |
| If "and" and "or" take turns to nest more than about 50 times, as in `((a and size or b) and size or c) and size`, it takes over 100 times as long. | Write "any of the topics, and the size". |
| If one "and" of more than 64 parts has a list of wanted topics, a size and the excluded topics, it takes two or three times as long. | Write "not any of these" as one part. |
| Each topic in a campaign's list takes 8 bytes and a little time. With 20,000 campaigns, a request takes 6 µs with 16 topics each, 9 µs with 64 and 24 µs with 256. | Leave out the topics that you don't need. |
| A long "or" is tried as a whole once its length times its uses passes 65,536, which keeps the code small. Each of its alternatives then adds about 1 ns to a request. | Shorten the list, or allow for the time. If each list of 256 topics is shared by 260 campaigns and not 250, a request takes 33 µs and not 22. |

Otherwise it hardly matters whether you make a list at once or a part at a time, whether you exclude topics one by one or together, or whether a size goes with one topic or several.

### Where the order can be poor
| Limit | What to do |
|-|-|
| A new machine guesses that a test is common if many campaigns name it. If that's wrong, as when each names a third of all the topics, it's slow for some 6,000 requests. | Replay a thousand recent requests, and call `reorder()`. |
| The machine supposes that a condition's parts are independent, except within a long list. If they pass together, the order can stay poor. | Make them one test of your own. |
| Cheap tests don't move out of an inner "and" that's a long list, or that has over eight parts and other users. The same goes for "or". | Put them in the outer list yourself. |
| If sampling all the long lists would be costly, they take turns, and follow the traffic more slowly. | Lower `sample_every`, if you can afford the samples. |
| A campaign doesn't count on sharing a costly test with others that each need it far less often. If between them they do always run it, it may try its other parts first for nothing. | Allow for it to cost what it would if it shared nothing. |
| Sampling a test runs its protectors, so one that protects hundreds of tests runs on nearly every request. | Keep such a protector cheap. |
| Every test that the builder made is sampled, even if no campaign uses it, until the first reordering after a change. | Only make the tests that you use. |

### What changes cost
| Limit | What to do |
|-|-|
| Until the next reordering, each changed campaign adds a few tens of nanoseconds to a request. Its new tests have no samples, so they may be in a poor order, and tests that no active campaign needs may still run. | With `reorder_every: none`, call `reorder()` now and then. |
| A change takes time in proportion to its condition, including any list that it shares. Beside a block list of 50,000 words, a change can take 7 ms, and can delay a request by over 30 ms. | Make a huge list one test of your own, or build a new machine to change many campaigns. |
| A reordering after a change holds two machines' worth of memory. | Leave room for that. With 20,000 campaigns, the peak is about 16 MB and not 10. |

## Speed
These times are for 20,000 made-up campaigns, of which about 200 suit an average page. They're from one core of a shared x86-64 machine with AVX-512, and vary by a fifth from run to run. A build takes about 20 ms.

| Load | A request | A change | `reorder()` |
|-|-:|-:|-:|
| Walking each condition, with no machine | 920 µs | | |
| A machine with no changes | 4 µs | | 4 ms |
| A change before every 100th request | 6.5 µs | 4.5 µs | 12 ms |
| A change before every request | 22 µs | 2.5 µs | 15 ms |

Without changes, 99 requests in 100 take under 10 µs. The machine's own reorderings are spread over many requests, so even with changes the slowest takes under 1 ms. A request with a report takes about four times as long as one without.

To time it on your own computer, run `stet build bench/load.stet -o tmp/load && tmp/load`. AGENTS.md lists the other benchmarks.

## What's proved, and what's tested
### Proved
These hold for any conditions, protectors, changes, options and samples, before, during and after a reordering. The main claims are in sieve.stet.
- **The matches are right in any order.** `find_matches` returns just the active campaigns whose present conditions are true, once each and in ascending order. A bad estimate can cost time, but can't change a match.
- **A change does just what it says.** An added campaign gets the next number, and a new condition means what it did to its builder. No change, request or reordering alters another campaign's status or meaning. A change fails just when its campaign is removed or was never given, says which, and leaves the machine as it was.
- **No test runs twice for one request, or before its protectors have run and passed,** even for a sample or a report. That's proved of the runs that the machine records.
- **A report is right.** It has the tests that `test_order` listed before the request, in that order, or none if the campaign isn't active. Each has the answer that its test gave, or has failed if a protector did. An active campaign matches just when its condition is true of those answers.
- **A report changes nothing else, and the same changes and requests give the same orders.** These two are proved of machines with page tests (proved.stet). For every type of test, the compiler checks that the machine uses no clock or other outside input.
- **Each page test passes just when what it asks is true of the page,** and its protectors see to it that the field it reads is there.
- **A test's sample counts can't overflow,** however long the machine runs.

The proofs are about calls that return. Apart from the sample counts, nothing is proved to end, or not to panic. They're made for page tests, and for a stand-in for any other type, whose `protectors` is assumed to return. If your own proofs rely on a claim, your release proves it again for your type.

### Checked on every call
A builder checks each condition that it's given against a 64-bit hash of what the condition says, and panics if that differs. A machine has a new condition's maker check it in the same way. This could miss another builder's condition if two tests print alike, or if two hashes collide.

### Only tested
- The machine's record of runs has every call of your `run`. The proofs wouldn't notice if it ran a test again and threw that work away.
- Cheap, decisive tests come first, even among long lists and shared costly tests. The order follows the traffic, and reorderings finish however often changes come.
- The right tests and lists are sampled, with the right steps. Samples outlast changes, and order a new condition. Paused and removed campaigns stop counting as sharers, and their tests stop running.
- `test_order`, and so a report, lists each protector ahead of its test, and no test twice or that isn't the campaign's.
- Builds, changes and reports are quick, nothing stalls, and memory and time don't grow with the campaigns that have gone. Neither jumps with a list's length or its repeats, or with how a condition is written, apart from the limits above. These tests count steps and bytes. The times on this page are measured by hand, and so is the fact that only a request with a report pays for it.
- A builder takes its own conditions, and refuses another's, and protectors that form a loop. A program that mixes two types of test doesn't compile.
- Calls return. Generated conditions, protectors, changes and traffic are compared with a plain model. Other tests have 20,000 campaigns, conditions nested 100,000 deep and a chain of 5,000 protectors.
- Another project can import the package, with nothing left to prove about it, and each program on this page prints what its comments say.
