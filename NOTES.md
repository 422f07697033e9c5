# Notes

## Open questions
There are none.

## Rules that must always hold
1. A request matches exactly the active campaigns whose present conditions are true of it, however the
   branches have been reordered. A change holds from the very next request.
2. On one request, no test runs twice, or before the tests that protect it have run and passed. That
   holds however many campaigns share it and whenever they arrived, and even if it's run for a sample
   or a report.
3. A campaign's number never shifts, and is never given twice. A change to a removed campaign, or to
   a number that was never given, is refused with an error that says which, and changes nothing.
4. A builder never takes another builder's condition to mean something else, and nor does a machine
   that's given a condition with its maker. If their types of test differ, the program doesn't
   compile. Otherwise it panics, which relies on a type's different tests printing differently.
5. A report on an active campaign has a line for each test in its order, as that stood just before the
   request, with the test's own answer. The campaign is among the request's matches just when its
   present condition is true of those answers. A report on any other number is empty.
6. The same campaigns, and the same changes and requests in the same sequence, always give the same
   matches and orders, whichever of the requests ask for reports.
7. Cheap, decisive tests move to the front, however many campaigns share a costly one. The order
   follows the traffic, and reorderings finish, however often changes come.
8. A test keeps its samples while any active or paused campaign uses it, and a new condition is at
   once ordered by them.
9. Once a reordering that began after a change has finished, paused and removed campaigns don't count
   as sharers, and a test that no active campaign needs, even as a protector, isn't run at all. After
   one that the caller asks for, memory and time don't depend on the campaigns that have gone.
10. Among 20,000 ordinary campaigns, a change takes on average under a hundredth of a build's time,
    and neither a change nor a request stalls for a tenth of it. Until it has been reordered, a
    changed campaign may cost a request what it would cost alone. That isn't a stall, however many
    are waiting.
11. Among 20,000 ordinary campaigns, a report with every 100th request makes a run at most a quarter
    longer, and only the requests that ask for one pay for it.
12. A request's time hardly depends on how the parts of an "and" or an "or" were joined, or on whether
    topics are excluded one by one or as a list. A common test beside a rare one doesn't slow it,
    before or after a reordering. Each takes at most twice as long as the fast way, or 5 µs longer,
    apart from the ways that README.md names.
13. Using one list in many alternatives doesn't multiply the memory, the slowest request or a
    reordering's time by the list's length.

## Other rules
### Conditions and changes
- An "and" of nothing is always true, and an "or" of nothing is never true.
- The order in which parts are written protects nothing. Only a test's `protectors` do.
- A condition from another builder of the same type is taken if it has the same place and meaning in
  this one. So a copy of a builder takes the conditions from before it was made.
- A change that's refused is refused before its condition is looked at, so it doesn't panic for
  another builder's.

### Orders
- The machine adds one step for each branch, and 30 for calling a nested group.
- Where steps and time disagree, it's the time that matters. Among more than 128 campaigns and groups,
  getting past a campaign's first test counts as 40 steps. So a rare test may go ahead of a common one
  though that runs more tests, but only if it adds under 8 steps to what the campaign pays.
- A test may run for a request that doesn't need its answer. Besides sampling, that happens to the
  alternatives of a leading "or" that's unlikely, cheap or made of widely shared tests, and to a
  cheap test that many campaigns are waiting on.
- Sharing only makes a costly test cheap so far as campaigns reach it on the same requests. It may
  still go first if that saves those campaigns, together, about as much as it costs. The branches and
  calls that it saves count too. All of a test's users are taken to share it if it costs under 16
  steps, or if moving it could save an average request under 4.
- A list is tried as a whole if it starts many of one campaign's alternatives, which is when its length
  times their number is over 16 times the sum of the two. Each further alternative that it's in also
  counts as a use, toward the limit of 65,536.
- An "and" inside an "and", or an "or" inside an "or", is ordered and sampled as part of the outer one
  if nothing else uses it, unless it's a long list itself.
- Until it has been reordered, a changed campaign is ordered as if it shared nothing. A test with no
  samples is then guessed to take one step, and to pass half the time. A paused campaign's order is
  worked out in the same way, whenever it's asked for.

### Samples
- A protected test is sampled as often as any other, however costly its protector.
- A test's chance is the share of its samples that passed, so it can be 0 or 1.
- A long list's chance comes from its own samples. The chance that it would have if its parts were
  independent counts as one more sample. It isn't sampled while its parts seem to decide it on under
  a tenth of requests.
- Samples fade: a test's counts are halved whenever it has 256 samples. So are a list's, or sooner if
  lists are taking turns, though not before it has 16. A test that only paused campaigns use gets no
  new samples, so its old ones don't fade.
