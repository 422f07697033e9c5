// Times bench/load.stet's day again, with changes to the campaigns between the requests.

import random
import sieve { Options }
import ./market { Desk }

const campaign_count = 20_000
const request_count = 200_000

// What some calls took.
type Times { count: Int = 0, total: Duration = 0s, worst: Duration = 0s }

inline fn Times.add<E>(edit self, call: fn() fails E) fails E {
  start = Clock.monotonic()
  call()
  time = Clock.monotonic() - start
  @count += 1
  @total += time
  @worst = max(@worst, time)
}

fn Times.summary(self) -> Text {
  mean = F64(@total.micros()) / F64(max(@count, 1))
  "{mean.to_fixed(1)} us, at worst {@worst.micros()} us"
}

fn time_day(title: Str, change_every: Int?) {
  var rng = random.new(1)
  var build = Times {}
  var requests = Times {}
  var changes = Times {}
  var reorder = Times {}
  rules = List.filled_by(campaign_count, _ => market.random_rule(edit rng))
  var machine = market.machine_for([], Options {}), desk = Desk.new(rules)
  build.add(() => { machine = market.machine_for(rules, Options {}) })

  for request in 0..request_count {
    if change_every is some(period) and request % period == 0 {
      change = desk.next_change()
      changes.add(() => change.apply(edit machine))
    }

    page = market.random_page(edit rng, request / 50_000)
    var matches = List<u32>()
    requests.add(() => { matches = machine.find_matches(test => test.run(page)) })
    if request % 1000 == 0 and matches != desk.plain_matches(page) { panic("the matches differ") }
  }

  reorder.add(() => machine.reorder())
  Console.print("{title}: {(build.total + requests.total + changes.total).ms()} ms in all")
  Console.print(
    "  the build: {build.total.micros()} us, and reorder(): {reorder.total.micros()} us"
  )
  Console.print("  a request: {requests.summary()}")
  if changes.count > 0 { Console.print("  a change: {changes.summary()}") }
}

fn main() {
  time_day("No changes", none)
  time_day("A change before every 100th request", 100)
  time_day("A change before every request", 1)
}
