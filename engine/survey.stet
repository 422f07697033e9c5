// Checks that a costly test or group is shared by as many users as the estimates suppose.
//
// At first they suppose that all its users divide its cost. A survey follows the orders that this
// leads to, and works out how many users would reach it on the same request. If they're fewer, its
// price goes up, and the orders are chosen again. So it only stays at the front if those who keep
// it there gain enough to pay for it.
//
// Counting the running program's calls wouldn't do. A test at the front always runs, so each of its
// users would go on taking it to be paid for by the others.

import ./catalog { Catalog }
import ./compiled_order
import ./estimates { Estimates }
import ./need { Need }

// A slot's price only matters if putting it last could save an average request this many steps.
const min_steps_to_save: F32 = 4.0

// A price is left alone unless a slot has less than this share of the sharers that it supposes.
const min_share_of_sharers: F32 = 0.7

// Where the sharers are only in doubt, a survey raises the price by at most this factor. That way
// it stops rising soon after the users that can't count on them have left.
const max_rise_for_doubt: F32 = 4.0

// A user that reaches a slot this often counts as starting with it.
const min_chance_to_lead: F32 = 0.75

// The samples may say that a slot is never reached, but it still needs a price for when it is.
const min_chance: F32 = 0.000_001

// How one user reaches a slot. Its guard is the least likely need on the way, unless it leads.
// Users with the same guard come on the same requests, and others are taken to be independent.
data Visit { chance: F32 = 1.0, guard: Need? = none, guard_chance: F32 = 1.0 }

fn Visit.is_leading(self) -> Bool { @chance >= min_chance_to_lead }

fn Visit.after(self, need: Need, chance_of_need: F32) -> Visit {
  chance = max(@chance * chance_of_need, min_chance)
  if chance_of_need >= @guard_chance { return Visit { ..self, chance } }
  Visit { chance, guard: need, guard_chance: max(chance_of_need, min_chance) }
}

// The users with one guard: how often some of them reach a slot, and how many then do.
data Crowd { visit: Visit, size: F32 }

// A slot's visits are chained together, which saves a list for each slot.
type Link { visit: Visit, needless_chance: F32, previous: u32? }

pub type Survey {
  links: List<Link> = [],
  last_links: List<u32?>,  // There's one for each slot.

  // For each slot, how many of an average request's visits wouldn't be made if it came last.
  needless_visits: List<F32>,

  starts_path: List<Bool>,  // There's one for each need.
  pub readonly has_raised_prices: Bool = false,

  stack: List<Need> = [],         // The needs that are being followed, with the first on top.
  chances_below: List<F32> = [],  // For each of those, the chance that all the later ones are met.
}

pub fn Survey.new(catalog: Catalog) -> Survey {
  Survey {
    last_links: List<u32?>.filled(catalog.slot_count(), none),
    needless_visits: List.filled(catalog.slot_count(), F32(0)),
    starts_path: List.filled(catalog.slot_count() * 2, false),
  }
}

pub fn Survey.add_campaign(edit self, campaign: Size, catalog: Catalog, estimates: Estimates) {
  if not has_discount(catalog.needs_of(campaign), estimates) { return }

  @stack.clear()
  compiled_order.push_needs(edit @stack, campaign, catalog, estimates)
  @start_path()
  @follow(Visit {}, 1.0, false, estimates)
}

pub fn Survey.last_visited(self, below: Size) -> Size? {
  @last_links[..below].find_last_where(link => link is not none)
}

// Prices a slot that has been visited, and goes on to its inputs. All of its users have to be added
// first, so the slots come after the campaigns, from the last to the first.
pub fn Survey.add_slot(edit self, slot: Size, catalog: Catalog, edit estimates: Estimates) {
  inputs = catalog.inputs_of(slot)
  matters = @needless_visits[slot] * estimates.unshared_steps(slot) > min_steps_to_save
  if not matters and not has_discount(inputs, estimates) { return }

  crowds = @crowds_at(slot)
  if matters { @check_price(slot, crowds, catalog, edit estimates) }

  @stack.clear()
  if catalog.is_group(slot) {
    compiled_order.push_parts(edit @stack, slot, catalog, estimates)
  } else {
    @stack.extend(inputs.reversed())
  }

  (all, any) = (Need.of(slot), Need.of(slot).negated())
  is_forked = @starts_path[any.number] and estimates.is_worth_forking(any)
  if is_forked {
    for part in inputs { @starts_path[part.negated().number] = true }
  }

  if @starts_path[all.number] { @start_path() }

  // The slot is only worked out once, so its inputs get one visit between all of its crowds.
  visit = if crowds is [only] { only.visit } else { Visit {}.after(all, reach_of(crowds)) }
  @follow(visit, 1.0 - min(@needless_visits[slot] / visit.chance, 1.0), is_forked, estimates)
}

fn Survey.check_price(
  edit self,
  slot: Size,
  crowds: [Crowd],
  catalog: Catalog,
  edit estimates: Estimates,
) {
  supposed = estimates.sharers_of(slot, catalog)
  likely = min(sharers_among(crowds), supposed)

  // Many rare crowds may really all come on the same requests. So a user that would otherwise do
  // without the slot can only be sure of those that come about as often as it does.
  var most_needless = F32(0)
  @for_each_link(slot, link => { most_needless = max(most_needless, link.needless_chance) })
  sure = sharers_among(crowds.filter(crowd => crowd.visit.chance >= most_needless / 2.0))

  found = sure.clamp(likely / max_rise_for_doubt, likely)
  if found < supposed * min_share_of_sharers {
    estimates.set_sharers(slot, found)
    @has_raised_prices = true
  }
}

inline fn Survey.for_each_link(self, slot: Size, use: fn(Link)) {
  var next = @last_links[slot]
  while next is some(at) {
    use(@links[at])
    next = @links[at].previous
  }
}

fn has_discount(needs: [Need], estimates: Estimates) -> Bool {
  needs.any(need => estimates.is_discounted(need.slot()))
}

fn Survey.start_path(edit self) {
  if @stack.last() is some(first) { @starts_path[first.number] = true }
}

// Visits each need on the stack if those above it are met, or in any case if they're forked.
// `share_needed` is how often their joint answer couldn't be done without.
inline fn Survey.follow(
  edit self,
  start: Visit,
  share_needed: F32,
  is_forked: Bool,
  estimates: Estimates,
) {
  var below = F32(1), above = F32(1), visit = start
  @chances_below.clear()
  for need in @stack {
    @chances_below.push(below)
    below *= estimates.chance_of(need)
  }

  for at, need in reverse @stack {
    slot = need.slot()
    if estimates.is_discounted(slot) {
      needless_chance = visit.chance * (1.0 - share_needed * above * @chances_below[at])
      @links.push(Link { visit, needless_chance, previous: @last_links[slot] })
      @last_links[slot] = u32(@links.size - 1)
      @needless_visits[slot] += needless_chance
    }

    chance = estimates.chance_of(need)
    if is_forked { above *= chance } else { visit = visit.after(need, chance) }
  }
}

// Returns the crowds that reach a slot, with the largest first.
fn Survey.crowds_at(self, slot: Size) -> List<Crowd> {
  if @last_links[slot] is some(only) and @links[only].previous is none {
    return [Crowd { visit: @links[only].visit, size: 1.0 }]
  }

  var totals = Map<Need?, Visit>()
  @for_each_link(slot, link => {
    kind = if link.visit.is_leading() { Visit {} } else { link.visit }
    totals.get_or_insert(kind.guard, Visit { ..kind, chance: 0.0 }).chance += link.visit.chance
  })

  var crowds = totals.map((_, total) => {
    chance = min(total.chance, total.guard_chance)
    Crowd { visit: Visit { ..total, chance }, size: total.chance / chance }
  })

  crowds.sort_by(crowd => -crowd.size)
  crowds
}

// Returns the chance that any of these crowds comes.
fn reach_of(crowds: [Crowd]) -> F32 {
  var reach = F32(0)
  for crowd in crowds { reach += (1.0 - reach) * crowd.visit.chance }
  reach
}

// Averages a user's share of a slot's cost over the requests that run it, and not over the visits,
// since a large crowd that seldom comes is no help on the other requests. Each crowd in turn is
// taken to be the largest that comes, with the usual number from the smaller ones.
fn sharers_among(crowds: [Crowd]) -> F32 {
  var share = F32(0), from_smaller = F32(0)
  for _, crowd in reverse crowds {
    chance = crowd.visit.chance
    share = chance / (crowd.size + from_smaller) + (1.0 - chance) * share
    from_smaller += chance * crowd.size
  }

  reach_of(crowds) / share
}
