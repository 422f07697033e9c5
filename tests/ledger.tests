// Helpers that make drawn changes to a machine, and keep a plain record of them.

import random { Rng }
import sieve { Builder, Campaign, Machine, Status }
import ./world { Probe, World, random_rule }

pub data Ledger {
  world: World,
  statuses: List<Status>,
  machine: Machine<Probe>,
  maker: Builder<Probe>,
}

pub fn Ledger.new(world: World) -> Ledger {
  statuses = world.rules.map(_ => Status.active)
  Ledger { world, statuses, machine: world.machine(), maker: Builder<Probe>.new() }
}

// A few campaigns get most of the changes, and a new rule is often one that some campaign has.
pub fn Ledger.make_random_change(edit self, edit rng: Rng) {
  if rng.chance(0.3) { @maker = Builder<Probe>.new() }
  known = if rng.chance(0.3) { rng.choice(@world.rules) } else { none }
  rule = known else random_rule(edit rng, @world.probes.size, 3)
  wanted = rule.add_to(edit @maker, @world.probes)
  kind = rng.below(6)
  if kind == 0 {
    expect @machine.add_campaign(wanted, @maker) == @statuses.size
    @world.rules.push(rule)
    return @statuses.push(:active)
  }

  campaign = Campaign(rng.below(if rng.chance(0.5) { 8 } else { @statuses.size + 1 }))
  before = @statuses.get(campaign) else :never_given
  after: Status = [before, before, :paused, :active, :removed][kind - 1]
  match kind {
    3 => @machine.pause(campaign)
    4 => @machine.resume(campaign)
    5 => @machine.remove(campaign)
    else => @machine.replace_condition(campaign, wanted, @maker)
  } catch reason {
    expect reason.name == before.name
    return
  }

  expect before is :active | :paused
  @statuses[campaign] = after
  if kind <= 2 { @world.rules[campaign] = rule }
}
