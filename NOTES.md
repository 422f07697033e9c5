# Notes

## Open questions
There are none.

## Rules that must always hold
1. A request matches exactly the active campaigns whose present conditions are true of it, each under
   the number that it was given, however the branches have been reordered. A paused or removed
   campaign never matches. A change holds from the very next request.
2. A test never runs until the tests that protect it have run and passed, on the same request.
3. No test runs twice for one request, however many campaigns share it, and whenever they arrived.
4. The same campaigns, and the same changes and requests in the same sequence, always give the same
   orders.
5. Cheap, decisive tests move to the front, however many campaigns share a costly one, and the order
   follows the traffic when that changes.
6. A builder never takes another builder's condition to mean something else. If their types of test
   differ, the program doesn't compile. Otherwise the builder panics, which relies on a type's
   different tests printing differently. The same goes for a condition that's given to a machine,
   with the builder that made it.
7. A campaign's number never shifts, and is never given twice. A change to a removed campaign, or to
   a number that was never given, is refused with an error that says which, and changes nothing.
8. A test keeps its samples while any active or paused campaign uses it, and a new condition is at
   once ordered by them. Reorderings finish, however often changes come.
9. Once a reordering that began after a change has finished, paused and removed campaigns don't count
   as sharers, and a test that no active campaign needs, even as a protector, isn't run at all.
10. Among 20,000 ordinary campaigns, a change takes on average under a hundredth of a build's time,
    and neither a change nor a request stalls for a tenth of it. Until it has been reordered, a
    changed campaign may cost a request what it would cost alone. That isn't a stall, however many
    are waiting. After a reordering that the caller asks for, memory and time depend on the campaigns
    that remain, and not on those that have gone.
11. A report on an active campaign has a line for each test in its order, as that stood just before the
    request, with the test's own answer. The campaign is among the request's matches just when its
    present condition is true of those answers. A report on any other number is empty.
12. A request with a report counts as one ordinary request, so rules 2 and 3 cover the report's tests
    too. Asking for one changes neither that request's matches nor any later match or order.
13. Among 20,000 ordinary campaigns, a report with every 100th request makes a run at most a quarter
    longer. A request without one pays nothing for them.
14. A request's time hardly depends on how the parts of an "and" or an "or" were joined, or on whether
    topics are excluded one by one or as a list. A common test beside a rare one doesn't slow it,
    before or after a reordering. Each takes at most twice as long as the fast way, or 5 µs longer,
    apart from the ways that README.md names.
15. Using one list in many alternatives doesn't multiply the memory, the slowest request or a
    reordering's time by the list's length.

## Other rules
- Each test counts its own steps, at about one for each comparison, and no clock is used. The machine
  adds one for each branch, and 30 for calling a nested group.
- Where steps and time disagree, it's the time that matters. Among more than 128 campaigns and groups,
  getting past a campaign's first test counts as 40 steps. So a rare test may go ahead of a common one
  though that runs more tests, but only if it adds under 8 steps to what the campaign pays.
- A test whose protector fails is false without being run, and its opposite is true. So "the URL
  doesn't contain `crash`" is true of a page that has no URL.
- A report doesn't run such a test either, since rule 2 outranks trying every test. Its line says that
  it failed, and comes after its protector's.
- A test's type has to print.
- An "and" of nothing is always true, and an "or" of nothing is never true.
- The order in which parts are written protects nothing. Only a test's `protectors` do.
- A test may run for a request that doesn't need its answer. Besides sampling, that happens to the
  alternatives of a leading "or" that's unlikely, cheap or made of widely shared tests, and to a
  cheap test that many campaigns are waiting on. Its protectors still run first.
- Sharing only makes a costly test cheap so far as campaigns reach it on the same requests. It may
  still go first if that saves those campaigns, together, about as much as it costs. The branches and
  calls that it saves count too.
- A protected test is sampled as often as any other, however costly its protector.
- An "and" inside an "and", or an "or" inside an "or", is ordered and sampled as part of the outer one
  if nothing else uses it, unless it's a long list itself.
- A test's chance is the share of its samples that passed, so it can be 0 or 1.
- A long list's chance comes from its own samples. The chance that it would have if its parts were
  independent counts as one more sample.
- Samples fade: a test's counts are halved whenever it has 256 samples. So are a list's, or sooner if
  lists are taking turns, though not before it has 16.
- Protectors that lead back to themselves are the caller's bug. `passes` follows them until it runs
  out of stack, and panics.
- A condition from another builder of the same type is taken if it has the same place and meaning in
  this one. So a copy of a builder takes the conditions from before it was made.
- A change that's refused is refused before its condition is looked at, so it doesn't panic for
  another builder's.
- A machine samples the tests that its builder made and no campaign uses, until the first reordering
  after a change drops them.
- Until it has been reordered, a changed campaign is ordered as if it shared nothing. A test with no
  samples is then guessed to take one step, and to pass half the time. A paused campaign's order is
  worked out in the same way, whenever it's asked for.
- The samples of a test that only paused campaigns use don't fade, since it gets no new ones.
