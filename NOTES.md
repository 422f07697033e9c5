# Notes

## Open questions
- **May a protected test be sampled less often, to spare a costly protector?** Here each test is
  sampled once in `sample_every` requests, which runs its protectors too. So a scan that protects
  hundreds of tests runs on nearly every request, wherever it is in the order.

## Rules that must always hold
1. A request matches exactly the campaigns whose conditions are true of it, however the branches have
   been reordered.
2. A test never runs until the tests that protect it have run and passed, on the same request.
3. No test runs twice for one request, however many campaigns share it.
4. The same campaigns and the same sequence of requests always give the same orders.
5. Cheap, decisive tests move to the front, however many campaigns share a costly one, and the order
   follows the traffic when that changes.
6. A builder never takes another builder's condition to mean something else. If their types of test
   differ, the program doesn't compile. Otherwise the builder panics, which relies on a type's
   different tests printing differently.

## Other rules
- Each test counts its own steps, at about one for each comparison, and no clock is used. The machine
  adds one for each branch, and 30 for calling a nested group.
- A test whose protector fails is false without being run, and its opposite is true. So "the URL
  doesn't contain `crash`" is true of a page that has no URL.
- A test's type has to print.
- An "and" of nothing is always true, and an "or" of nothing is never true.
- The order in which parts are written protects nothing. Only a test's `protectors` do.
- A test may run for a request that doesn't need its answer. Besides sampling, that happens to the
  alternatives of a leading "or" that's unlikely, cheap or made of widely shared tests, and to a
  cheap test that many campaigns are waiting on. Its protectors still run first.
- Sharing only makes a costly test cheap so far as campaigns reach it on the same requests. It may
  still go first if that saves those campaigns, together, about as much as it costs. The branches and
  calls that it saves count too.
- A test's chance is the share of its samples that passed, so it can be 0 or 1.
- A long list's chance comes from its own samples. The chance that it would have if its parts were
  independent counts as one more sample.
- Samples fade: a test's counts are halved whenever it has 256 samples. So are a list's, or sooner if
  lists are taking turns, though not before it has 16.
- Protectors that lead back to themselves are the caller's bug. `passes` follows them until it runs
  out of stack, and panics.
- A condition from another builder of the same type is taken if it has the same place and meaning in
  this one. So a copy of a builder takes the conditions from before it was made.
