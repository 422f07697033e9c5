// Writes the main code, where campaigns that start with the same conditions share those branches.
//
// A path is a series of conditions that leads to a campaign's being accepted. The paths are merged
// into a tree, so one failed branch skips all the campaigns that are behind it.

import ./bytecode { Address, Campaign, Program }
import ./catalog { Catalog, max_path_size }
import ./estimates { Estimates, max_paths }
import ./need { Need }
import ./order

// How many more links a path may get, and how many paths it may become.
type Room { links: Int, paths: Int }

// A path is a linked list, and this is the index of its first link.
type Path = u32
type Link = need(condition: Need, rest: Path) | accept(Campaign)

type Task =
  // Write the code for a range of the paths, which all start with the same link.
  | write(start: Size, end: Size)
  | close_branch(Address)

pub type Paths {
  links: List<Link> = [],

  // Paths are gathered by their first conditions as they're added, since sorting them all at once
  // would hold up a request for milliseconds.
  bundles: Deque<List<Path>> = Deque(),
  bundle_positions: Map<Need, Size> = Map(),

  paths: List<Path> = [],  // What's left of each path in the bundle that's being written.
  tasks: List<Task> = [],  // The last is done first.
}

pub fn Paths.new() -> Paths { Paths {} }

pub fn Paths.reserve(edit self, link_count: Int) { @links.reserve(link_count) }

pub fn Paths.add_campaign(edit self, campaign: Campaign, catalog: Catalog, estimates: Estimates) {
  var needs = List<Need>()
  order.push_needs(edit needs, campaign, catalog, estimates)
  var tail = @link(:accept(campaign))
  for need in needs[..needs.size - 1] { tail = @link(:need(need, tail)) }
  room = Room { links: max_path_size - needs.size, paths: max_paths }
  @add_paths(needs[needs.size - 1], tail, room, catalog, estimates)
}

// Writes a little more of the code, or returns false if there's none left. All the campaigns have
// to be added first.
pub fn Paths.write_next(edit self, edit program: Program) -> Bool {
  match @tasks.pop() {
    some(:write(start, end)) => @write_link(start, end, edit program)
    some(:close_branch(branch)) => program.close_branch(branch)
    none => {
      @paths = @bundles.pop_front() else return false
      @write_link(0, @paths.size, edit program)
    }
  }

  true
}

// Adds paths that between them need `first` and then `rest`. A group at the front is taken apart if
// there's room, since its parts are likelier to be shared than it is.
fn Paths.add_paths(
  edit self,
  first: Need,
  rest: Path,
  room: Room,
  catalog: Catalog,
  estimates: Estimates,
) {
  parts = catalog.parts_of(first.slot())
  if not first.is_negated() and 1 < parts.size <= room.links {
    var tail = rest, needs = List<Need>()
    order.push_parts(edit needs, first.slot(), catalog, estimates)
    for need in needs[..needs.size - 1] { tail = @link(:need(need, tail)) }

    // allow(may-not-terminate): each level has less room than the one above.
    @add_paths(
      needs[needs.size - 1],
      tail,
      Room { ..room, links: room.links - parts.size },
      catalog,
      estimates,
    )
  } else if parts.size <= room.paths and estimates.is_worth_forking(first, catalog) {
    share = Room { ..room, paths: room.paths / parts.size }
    for part in parts { @add_paths(part.negated(), rest, share, catalog, estimates) }
  } else {
    @add_to_bundle(first, rest)
  }
}

fn Paths.add_to_bundle(edit self, first: Need, rest: Path) {
  path = @link(:need(first, rest))
  position = @bundle_positions.get_or_insert(first, @bundles.size)
  if position == @bundles.size { @bundles.push_back([]) }
  @bundles[position].push(path)
}

fn Paths.link(edit self, link: Link) -> Path {
  @links.push(link)
  Path(@links.size - 1)
}

// Sorts a range of the paths by their first links, and adds a task for each run that shares one.
fn Paths.split(edit self, start: Size, end: Size) {
  @paths[start..end].sort_by_int(path => @links[path].sort_key())

  var run_end = end
  for at in reverse start..end {
    if at == start or @links[@paths[at - 1]].sort_key() != @links[@paths[at]].sort_key() {
      @tasks.push(:write(at, run_end))
      run_end = at
    }
  }
}

fn Paths.write_link(edit self, start: Size, end: Size, edit program: Program) {
  match @links[@paths[start]] {
    :accept(campaign) => program.add_accept(campaign)
    :need(condition, _) => {
      @tasks.push(:close_branch(program.open_branch(condition)))
      for edit path in @paths[start..end] {
        :need(_, rest) = @links[path] else panic("the paths of a run start alike")
        path = rest
      }

      @split(start, end)
    }
  }
}

// Two links have the same key if one instruction can serve for both.
fn Link.sort_key(self) -> Int {
  match self {
    :need(condition, _) => Int(condition.number) * 2
    :accept(campaign) => Int(campaign) * 2 + 1
  }
}
