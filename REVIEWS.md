# Reviews

## 2027-01-08, of de4ad7a
I found no wrong match or report, and no test that ran twice or ahead of its protectors. I found two
bugs in cost. Times are from `stet build` with the default options, on a machine where
bench/load.stet takes README.md's 0.85 s.

### What I tried
- 15,000 generated machines, of 400 requests each, against a plain model. They had deep conditions
  with shared parts, empty and long lists, generated protectors, tests of 0 to 2^32 - 1 steps, the
  extreme options and every kind of change. I checked the matches, the reports, that an order has
  just its campaign's tests, that dropped tests stop running, and that a twin which is asked for no
  reports keeps the same orders. All held.
- Pausing, resuming, replacing, removing and adding 20,000 ordinary campaigns at once, with a report
  on every 100th request. No change took over 0.2 ms, and reports took under 2% of the time.
- The same list written in four ways, lists shared within one campaign, shared block lists of up to
  50,000 words, empty and non-ASCII words and URLs, and the gaps that README.md and NOTES.md name.

### Bugs
**1. An "or" that's built one topic at a time is over 100 times slower from 18 topics on.**
Make 20,000 campaigns, each with its own n different topics, drawn from 5,000. Join them in pairs, as
a loop or a parser of `a or b or c` would:

```stet
var wanted = topics[0]  // Each is a `builder.passes(:topic(t))`.
for topic in topics[1..] { wanted = builder.any_of([wanted, topic]) }
builder.add_campaign(wanted)
```

Each page has three drawn topics. This is a request's time after 1,000 requests and a `reorder()`:

| n | 17 | 18 | 32 | 64 | 256 |
|-|-:|-:|-:|-:|-:|
| One `any_of(topics)` | 4 µs | 4 µs | 5 µs | 7 µs | 14 µs |
| Joined as above | 4 µs | 518 µs | 741 µs | 1,736 µs | 15,425 µs |

- Right: about the first row's times, since the conditions mean the same. README.md says that "the
  time grows no faster than the campaigns' lists of topics", and that it doesn't jump. Its one limit
  is for lists that many campaigns share, and these aren't shared.
- Seen: the second row. With 18 topics, 200,000 requests took 94 s, and 0.87 s with one `any_of`. The
  number of matches was the same. Joining by halves, or in lists of ten, was as fast as one `any_of`.

**2. Ten campaigns that use one list in many alternatives take gigabytes, and stall requests.**
Let `sites` be `any_of` the 6,500 topics from 1,000,000 up. Make ten campaigns, each an `any_of` of
3,000 alternatives `all_of([sites, passes(:topic(t))])`, with a different t below 30,000 for each.
Send 20,000 pages with two topics: one drawn below 60,000, and one from the 650,000 that start at
1,000,000. So `sites` is true of 1% of them.

| Alternatives in a campaign | Topics in `sites` | Peak memory | The slowest request | `reorder()` |
|-:|-:|-:|-:|-:|
| 1,000 | 6,500 | 999 MB | 350 ms | 540 ms |
| 3,000 | 6,500 | 2,992 MB | 1,074 ms | 1,865 ms |
| 3,000 | 6,600 | 18 MB | 1.2 ms | 6 ms |

- Right: about what the last row takes, with its longer list. There are only 36,500 tests. README.md
  says that the code takes 8 bytes for each topic of each campaign, and that a limit keeps it small.
- Seen: the first two rows. The build took 13 ms or less, and the cost came later, while it was
  answering requests. One campaign of 10,000 alternatives, with a list of 5,000, took 770 MB.

### For the owner to decide
These are named in the documents or look deliberate, but could hurt a user. I saw each one.
- **A shared block list makes changes slow.** With 20,000 campaigns that share a list of 50,000 words,
  pause them all, send 10,000 requests and resume them all. Resuming took 132 s, or 6.6 ms each, where
  a new build took 29 ms. With 1,000 words, a resume took 56 µs.
- **A block list misses capitals.** "The URL doesn't contain `crash`" is true of `news.example/Crash`.
  Neither README.md nor NOTES.md says that case matters.
- **A costly protector of many tests runs on every request.** One of 10,000 steps is needed on 0.1% of
  requests. An average request took 323 steps when it protected one test, and 10,004 with 200.
- **Short lists whose tests pass together are misjudged.** Take an "or" of 100-step tests that all
  pass on the same 30% of requests, and a 10,000-step scan that passes on half. A request took 10,589
  steps with 16 in the list, and 4,350 with 17.
- **Cheap tests don't move out of an inner "and" of more than eight parts.** Take an "and" of five
  "and"s. Each has a 10,000-step scan that passes on 95%, a one-step test that passes on 30%, and
  one-step tests that always pass. A request took 939 steps with eight parts each, and 4,956 with nine.
- **Tests that print alike defeat the builder's check.** Given another builder's condition on such a
  test, a builder silently matched by its own test instead.
- **`test_order` panics on a number that was never given.** `status`, the changes and reports all take
  one calmly, and README.md doesn't mention the difference.

### What's called proved
In a scratch copy, I made each report twice and threw the first away. Tests then ran twice for one
request, yet `stet prove` passed. Five tests caught it. So the proofs miss runs on a copy that's
dropped, which is how reports work, and README.md now says so. A wrong answer planted in a report's
78th line did fail the proof.

## 2027-01-08, of 096fbc4
This review looked where the one above didn't. I found no wrong match, and three bugs in speed. In
the worst, reordering is what makes the machine slow. Times are from `stet build`, on a machine where
bench/load.stet takes 2.3 to 2.7 s, or about three times README.md's figure. The options are the
defaults unless it says otherwise.

### What I tried
- How good the orders are. I made 11,700 machines of 1 to 100 campaigns, with independent tests of 1
  to 10,000 steps, some with protectors, and sent each 24,000 requests. I compared their tests' steps
  with a plain walk in the best order for each campaign alone, allowing for sampling, branches and
  calls. The matches agreed. Only one machine took over twice the steps, which NOTES.md allows: it ran
  both sides of "a protector, or the test that it protects".
- A request's time for a dozen shapes of condition, among 20,000 campaigns. For the slow ones, I
  compared it before and after reordering, with other ways to write them, and with no machine.
- From another project, README.md's four programs, which print what they say. Also 30,000 requests
  with changes and reports, which gave the same matches and reports from a development build, from an
  optimized one, and from four copies of one machine in parallel tasks.
- A chain of 100,000 protectors, a spike in a test's cost, and changes beside a shared block list.

### Bugs
In each of these there are 20,000 campaigns and 200,000 requests. A campaign's topics differ from each
other. A page has three different topics, and one of four sizes. All of them are drawn evenly.

**1. Reordering makes "this topic in one size, or that topic in another" over 50 times slower.**
Draw topics from 700, and give each campaign n alternatives, each with a drawn topic and size:

```stet
alternatives = pairs.map(((topic, size)) => {
  builder.all_of([builder.passes(:topic(topic)), builder.passes(:size(size.0, size.1))])
})
builder.add_campaign(builder.any_of(alternatives))
```

| n | With `reorder_every: none` | By default | A request, before the first reordering | A request, at the end |
|-:|-:|-:|-:|-:|
| 2 | 0.48 s | 26 s | 2 µs | 130 µs |
| 4 | 0.45 s | 45 s | 3 µs | 268 µs |

- Right: about the time with no reordering. SPEC.md says that cheap, decisive tests come first. A
  topic rules out 99.6% of pages and a size 75%, and a new machine does put the topic first.
- Seen: after reordering, `test_order` starts with a size in all 20,000 campaigns, and it still does
  at the end. That saves nothing, since the tests take 2,101 steps a request either way. The machine
  is then no faster than walking every condition without it. The number of matches was the same. With
  n = 1 it stays at 3 µs. It also slows down with 2,000 or 5,000 topics, and with a skewed draw.

**2. A campaign's 64th excluded topic makes requests over 20 times slower.**
Draw topics from 5,000. Each campaign wants one topic, and excludes n others of its own:

| n | 63 | 64 |
|-|-:|-:|
| `all_of([wanted, any_of(excluded).negated()])` | 5.0 s | 5.5 s |
| `all_of([wanted] + excluded.map(each => each.negated()))` | 4.8 s | 117 s |

- Right: about 5 s, since the two mean the same. README.md says that the time grows no faster than the
  campaigns' lists of topics, and that it doesn't jump. It names no limit on an "and".
- Seen: 117 s, with the same number of matches. Excluding them in eight lists of eight is as slow.
  Adding them one at a time, as `all_of([so_far, next.negated()])`, is slow sooner: a request took
  126 µs with 16 and 2,329 µs with 64, where the first row's form took 15 and 19. That looks like the
  first bug of the review above, but for "and".

**3. Campaigns of just one topic and one size are slower than with no machine.**
Draw topics from 5,000. Each campaign is `all_of([any_of(topics), size])`, with n topics:

| n | 1 | 2 | 16 |
|-|-:|-:|-:|
| The whole run | 29 s | 2.4 s | 2.8 s |

- Right: no longer with one topic than with two. One topic and no size takes 2.0 s.
- Seen: a request takes 139 µs, where walking all the conditions in a plain loop takes about 80. The
  size goes first in 19,983 campaigns. Unlike in bug 1, that does save steps in the tests (9,553 a
  request, against 14,995), and a new machine is slow too. With 2,000 topics, a request takes 19 µs
  before the first reordering and 117 after. With 700 it takes 4.

### For the owner to decide
These are named in the documents or look deliberate, but could hurt a user. I saw each one.
- **With a shared block list, changes stall requests too.** Take 20,000 campaigns that share 50,000
  words, and replace one before every 100th request. Of 20,000 requests, 38 took over 5 ms, and the
  worst took 32 to 37 ms, where an average one took 1.4. With no changes, the worst took 5. README.md
  only warns that the change itself is slow.
- **Tests that no campaign uses go on running, even after `reorder()`.** With 100,000 of them left in
  the builder, a machine of one campaign ran 1,563 tests a request. Only a change gets them dropped.
  NOTES.md says so, but README.md doesn't.
- **A new campaign's new tests run in the order that its builder made them, until a reordering.** With
  "scan and rare" from the ticket, the 10,000-step scan ran on all of the first 4,000 requests if it
  was made first, and on 141 if it was made second.
