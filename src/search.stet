// Finds the scopes and full paths at which some pause saw a value that a pattern stands for.
//
// It walks all the pauses at once, so that a path costs nothing at a pause that didn't reach it.
// Paths that lead to the same tables share the rest of the walk.
import ./globals { Copies }
import ./hiding { Hidden }
import ./labels
import ./origins { Origin, Start }
import ./patterns { Pattern }
import ./pauses { Pause }
import ./tables { Key, Table, TableId, Value }

// An opened table that a path leads to. `slot` says from which of the pause's starts.
data Reach { pause: Size, slot: Size, contents: TableId }

fn Reach.seen(self, all: [Pause]) -> read Table { all[@pause].tables[@contents] }

// A table that has a branch's key, and where the key comes among those that its name stands for.
data Holder { reach: Reach, position: Size }

// All the tables that a path leads to, in order, and the ways on from them.
data Fork {
  reached: List<Reach>,
  branches: List<BranchId> = [],  // those that lead to a value
  eventful: List<BranchId> = [],  // those of them that may lead to a mark or an earlier value
}

data Branch {
  key: Key,
  holders: List<Holder>,
  next: ForkId?,  // none at the end of the path
  has_absence: Bool = false,
  turns: List<Size> = [],  // the pauses at which this key may end a run of unknown rows
}

type ForkId = Size
type BranchId = Size

pub type Search {
  all: [Pause],
  roots: List<ForkId> = [],  // by origin
  forks: List<Fork> = [],
  branches: List<Branch> = [],
}

// A full path from one origin. `start` is the first that saw its value.
pub type Trail {
  pub readonly origin: Size,
  pub readonly start: read Start,
  branches: List<BranchId>,
  positions: List<Size>,  // of its keys, in that start's tables
}

// What's been worked out for one of the pattern's names.
data Layer {
  depth: Size,
  keys: Map<(Size, TableId), List<Key>> = Map(),
  next_forks: Map<List<Reach>, ForkId> = Map(),
}

pub fn Search.new(all: [Pause], known: [Origin], pattern: Pattern, hidden: Hidden) -> Search {
  var search = Search { all }, done = 0
  for origin in known {
    var reached = List<Reach>()
    for pause, starts in origin.starts {
      for slot, start in starts {
        reached.push(Reach { pause, slot, contents: start.contents })
      }
    }

    search.roots.push(search.add_fork(reached))
  }

  for depth in 0..pattern.names.size {
    var layer = Layer { depth }
    end = search.forks.size
    for fork in done..end { search.branch_out(fork, pattern, hidden, edit layer) }
    done = end
  }

  for fork in reverse 0..search.forks.size { search.sum_up(fork) }
  search
}

fn Search.add_fork(edit self, take reached: List<Reach>) -> ForkId {
  @forks.push(Fork { reached })
  @forks.size - 1
}

fn Search.branch_out(edit self, fork: ForkId, pattern: Pattern, hidden: Hidden, edit layer: Layer) {
  var by_key = Map<Key, List<Holder>>()
  for reach in @forks[fork].reached {
    keys = layer.keys.get_or_insert_by(
      (reach.pause, reach.contents),
      () => pattern.keys_in(layer.depth, reach.seen(@all), hidden),
    )

    for position, key in keys {
      by_key.get_or_insert(key, []).push(Holder { reach, position })
    }
  }

  rivals = copies_by_pause(@all, @forks[fork].reached)
  for key, found in take by_key {
    var holders = found, next: ForkId? = none
    if layer.depth < pattern.names.size - 1 {
      if holders.all(holder => step(@all, holder.reach, key) is none) { continue }
      holders = counted_holders(holders, rivals, key)
      reached = holders.filter_map(holder => step(@all, holder.reach, key))
      if reached.is_empty() { continue }
      next = layer.next_forks.get_or_insert_by(reached, () => @add_fork(reached))
    }

    @forks[fork].branches.push(@branches.size)
    @branches.push(Branch { key, holders, next })
  }
}

// Returns the copies of a table of globals, for the pauses at which a path leads to several.
fn copies_by_pause(all: [Pause], reached: [Reach]) -> Map<Size, Copies> {
  from all

  var found = Map<Size, Copies>()
  for group in reached.chunks_by(reach => reach.pause) {
    if group.size == 1 { continue }
    pause = group[0].pause
    found[pause] = Copies.new(all[pause].tables, group.map(reach => reach.contents))
  }

  found
}

// A path doesn't pass through a value that another frame's overrules.
fn counted_holders(
  take holders: List<Holder>,
  rivals: Map<Size, Copies>,
  key: Key,
) -> List<Holder> {
  if rivals.is_empty() { return holders }
  var counted = List<Holder>()
  for group in holders.chunks_by(holder => holder.reach.pause) {
    match rivals.get(group[0].reach.pause) {
      some(copies) => counted.append(copies.counted(key, group, holder => holder.reach.contents))
      none => counted.extend(group)
    }
  }

  counted
}

fn step(all: [Pause], reach: Reach, key: Key) -> Reach? {
  inner = Reach { ..reach, contents: try reach.seen(all).entries[key].value.contents }
  if inner.seen(all).is_unopened() { none } else { inner }
}

// The forks that come after this one have been summed up already.
fn Search.sum_up(edit self, fork: ForkId) {
  complete = @forks[fork].reached.filter(reach => reach.seen(@all).is_complete())
  for id in replace(edit @forks[fork].branches, []) {
    edit branch = @branches[id]
    if branch.next is some(next) and @forks[next].branches.is_empty() { continue }
    branch.turns = complete.filter(reach => branch.position(reach) is none).map(each => each.pause)
    branch.has_absence = not branch.turns.is_empty()
    branch.turns.append(branch.own_turns(@all))
    is_eventful = branch.has_absence or match branch.next {
      some(next) => not @forks[next].eventful.is_empty()
      none => branch.has_other_values(@all)
    }

    @forks[fork].branches.push(id)
    if is_eventful { @forks[fork].eventful.push(id) }
  }
}

// Returns the key's position in the table that's reached from the same start as `reach`.
fn Branch.position(self, reach: Reach) -> Size? {
  wanted = (reach.pause, reach.slot)
  at = @holders.partition_point(each => (each.reach.pause, each.reach.slot) < wanted)
  holder = try @holders.get(at)
  if (holder.reach.pause, holder.reach.slot) == wanted { holder.position } else { none }
}

// Returns the pauses that saw the path's value, or at which a dead end at this key comes or goes.
fn Branch.own_turns(self, all: [Pause]) -> List<Size> {
  if @next is none { return @holders.map(holder => holder.reach.pause) }
  var dead_ends = Set<(Int, Size, Text)>(), turns = List<Size>()
  for holder in @holders {
    value = holder.reach.seen(all).entries[@key].value
    if value.contents is none {
      dead_ends.add((holder.reach.pause, holder.reach.slot, labels.of_value(value)))
    }
  }

  for (pause, slot, text) in dead_ends {
    if not dead_ends.has((pause - 1, slot, text)) { turns.push(pause) }
    if not dead_ends.has((pause + 1, slot, text)) { turns.push(pause + 1) }
  }

  turns
}

// Returns true if two of the key's values differ, or it has an earlier one.
fn Branch.has_other_values(self, all: [Pause]) -> Bool {
  var model: read Value? = none  // It has a type, once any value has had one.
  for holder in @holders {
    entry = holder.reach.seen(all).entries[@key]
    if not entry.earlier_values(all[holder.reach.pause].tables).is_empty() { return true }
    if model is some(value) and not value.looks_like(entry.value) { return true }
    if model?.type_name is none { model = entry.value }
  }

  false
}

pub fn Search.saw_any(self) -> Bool { @roots.any(root => not @forks[root].branches.is_empty()) }

// They're ordered by the first pause that saw each, and then as that pause's tree runs. With
// `only_eventful`, those that can't have a mark or an earlier value are left out.
pub fn Search.trails(self, known: [Origin], only_eventful: Bool) -> List<Trail> {
  var found = List<Trail>(), branches = List<BranchId>()
  for origin, root in @roots {
    var work = @ways_on(root, only_eventful).map(id => (0, id, only_eventful))
    while work.pop() is some((depth, id, is_choosy)) {
      branches.truncate(depth)
      branches.push(id)
      branch = @branches[id]
      if branch.next is some(next) {
        // Below an absence, every value was added or removed.
        stays_choosy = is_choosy and not branch.has_absence
        for inner in @ways_on(next, stays_choosy) { work.push((depth + 1, inner, stays_choosy)) }
        continue
      }

      first = branch.holders[0].reach
      positions = branches.map(each => {
        @branches[each].position(first) else panic("the path passed through it")
      })

      start = known[origin].starts[first.pause][first.slot]
      found.push(Trail { origin, start, branches, positions })
    }
  }

  found.sort_by(trail => (trail.start.rank, trail.positions[..]))
  found
}

fn Search.ways_on(self, fork: ForkId, only_eventful: Bool) -> [BranchId] {
  if only_eventful { @forks[fork].eventful } else { @forks[fork].branches }
}

pub fn Search.keys(self, trail: Trail) -> List<Key> { trail.branches.map(id => @branches[id].key) }

// Returns, in order, every pause whose row may differ from an unknown row just before it.
pub fn Search.turns(self, trail: Trail) -> List<Size> {
  trail.branches.flat_map(id => @branches[id].turns).sorted()
}
