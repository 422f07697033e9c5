# Reviews

## 2027-01-08, of de4ad7a
I found no wrong match or report, and no test that ran twice or ahead of its protectors. I found two
bugs in cost. Times are from `stet build` with the default options, on a machine where
bench/load.stet takes README.md's 0.85 s.

### What I tried
- 15,000 generated machines, of 400 requests each, against a plain model. They had deep conditions
  with shared parts, empty and long lists, generated protectors, tests of 0 to 2^32 - 1 steps, the
  extreme options and every kind of change. I checked the matches, the reports, that an order has
  just its campaign's tests, that dropped tests stop running, and that a twin which is asked for no
  reports keeps the same orders. All held.
- Pausing, resuming, replacing, removing and adding 20,000 ordinary campaigns at once, with a report
  on every 100th request. No change took over 0.2 ms, and reports took under 2% of the time.
- The same list written in four ways, lists shared within one campaign, shared block lists of up to
  50,000 words, empty and non-ASCII words and URLs, and the gaps that README.md and NOTES.md name.

### Bugs
**1. An "or" that's built one topic at a time is over 100 times slower from 18 topics on.**
Make 20,000 campaigns, each with its own n different topics, drawn from 5,000. Join them in pairs, as
a loop or a parser of `a or b or c` would:

```stet
var wanted = topics[0]  // Each is a `builder.passes(:topic(t))`.
for topic in topics[1..] { wanted = builder.any_of([wanted, topic]) }
builder.add_campaign(wanted)
```

Each page has three drawn topics. This is a request's time after 1,000 requests and a `reorder()`:

| n | 17 | 18 | 32 | 64 | 256 |
|-|-:|-:|-:|-:|-:|
| One `any_of(topics)` | 4 µs | 4 µs | 5 µs | 7 µs | 14 µs |
| Joined as above | 4 µs | 518 µs | 741 µs | 1,736 µs | 15,425 µs |

- Right: about the first row's times, since the conditions mean the same. README.md says that "the
  time grows no faster than the campaigns' lists of topics", and that it doesn't jump. Its one limit
  is for lists that many campaigns share, and these aren't shared.
- Seen: the second row. With 18 topics, 200,000 requests took 94 s, and 0.87 s with one `any_of`. The
  number of matches was the same. Joining by halves, or in lists of ten, was as fast as one `any_of`.

**2. Ten campaigns that use one list in many alternatives take gigabytes, and stall requests.**
Let `sites` be `any_of` the 6,500 topics from 1,000,000 up. Make ten campaigns, each an `any_of` of
3,000 alternatives `all_of([sites, passes(:topic(t))])`, with a different t below 30,000 for each.
Send 20,000 pages with two topics: one drawn below 60,000, and one from the 650,000 that start at
1,000,000. So `sites` is true of 1% of them.

| Alternatives in a campaign | Topics in `sites` | Peak memory | The slowest request | `reorder()` |
|-:|-:|-:|-:|-:|
| 1,000 | 6,500 | 999 MB | 350 ms | 540 ms |
| 3,000 | 6,500 | 2,992 MB | 1,074 ms | 1,865 ms |
| 3,000 | 6,600 | 18 MB | 1.2 ms | 6 ms |

- Right: about what the last row takes, with its longer list. There are only 36,500 tests. README.md
  says that the code takes 8 bytes for each topic of each campaign, and that a limit keeps it small.
- Seen: the first two rows. The build took 13 ms or less, and the cost came later, while it was
  answering requests. One campaign of 10,000 alternatives, with a list of 5,000, took 770 MB.

### For the owner to decide
These are named in the documents or look deliberate, but could hurt a user. I saw each one.
- **A shared block list makes changes slow.** With 20,000 campaigns that share a list of 50,000 words,
  pause them all, send 10,000 requests and resume them all. Resuming took 132 s, or 6.6 ms each, where
  a new build took 29 ms. With 1,000 words, a resume took 56 µs.
- **A block list misses capitals.** "The URL doesn't contain `crash`" is true of `news.example/Crash`.
  Neither README.md nor NOTES.md says that case matters.
- **A costly protector of many tests runs on every request.** One of 10,000 steps is needed on 0.1% of
  requests. An average request took 323 steps when it protected one test, and 10,004 with 200.
- **Short lists whose tests pass together are misjudged.** Take an "or" of 100-step tests that all
  pass on the same 30% of requests, and a 10,000-step scan that passes on half. A request took 10,589
  steps with 16 in the list, and 4,350 with 17.
- **Cheap tests don't move out of an inner "and" of more than eight parts.** Take an "and" of five
  "and"s. Each has a 10,000-step scan that passes on 95%, a one-step test that passes on 30%, and
  one-step tests that always pass. A request took 939 steps with eight parts each, and 4,956 with nine.
- **Tests that print alike defeat the builder's check.** Given another builder's condition on such a
  test, a builder silently matched by its own test instead.
- **`test_order` panics on a number that was never given.** `status`, the changes and reports all take
  one calmly, and README.md doesn't mention the difference.

### What's called proved
In a scratch copy, I made each report twice and threw the first away. Tests then ran twice for one
request, yet `stet prove` passed. Five tests caught it. So the proofs miss runs on a copy that's
dropped, which is how reports work, and README.md now says so. A wrong answer planted in a report's
78th line did fail the proof.
