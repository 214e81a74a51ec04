// Moves the links among a few tables at random, and checks the changes against the tables
// themselves. Table 0 is the locals, and every table is fetched whole at both pauses.
import random
import ./changes { Change }
import ./hiding { Hidden }
import ./recorder { Recorder }
import ./session

const table_count = 6
const names: List<Text> = ["p", "q", "r"]

// `links` has where each name of each table leads, at each pause. A table's hp names that table.
data World { texts: List<Text>, links: List<[(Int, Int); 3]>, hp: List<(Text, Text)> }

fn World.new(seed: Int, share_of_addresses: F64) -> World {
  var rng = random.new(seed), world = World { texts: [], links: [], hp: [] }
  for id in 0..table_count {
    var links = [(0, 0); 3]
    for edit link in links {
      was = rng.between(1, table_count - 1)
      link = (was, if rng.chance(0.4) { rng.between(1, table_count - 1) } else { was })
    }

    world.texts.push(if rng.chance(share_of_addresses) { "0x{id}" } else { "table" })
    world.links.push(links)
    world.hp.push(("{id}.0", "{id}.{rng.below(2)}"))
  }

  world
}

fn World.entries(self, id: Int, is_later: Bool) -> Text {
  var entries = "hp={if is_later { @hp[id].1 } else { @hp[id].0 }}"
  for at, (was, now) in @links[id] {
    target = if is_later { now } else { was }
    entries.add(" {names[at]}={@texts[target]}@{target + 1}")
  }

  entries
}

fn World.changes(self) -> List<Change> {
  var log = Recorder {}
  for is_later in [false, true] {
    var issued: List<Int> = [0], next = 0
    while issued.get(next) is some(id) {
      entries = @entries(id, is_later)
      if id == 0 { log.pause(entries) } else { log.open(id + 1, entries) }
      for (was, now) in @links[id] {
        issued.push_unique(if is_later { now } else { was })
      }

      next += 1
    }
  }

  all = session.rebuild(log.text()).pauses
  changes.between(all[0], all[1], Hidden.nothing())
}

// Where a path leads at each pause, and whether its last text or any of them changed.
data End { was: Int = 0, now: Int = 0, has_moved: Bool = false, is_steady: Bool = true }

fn World.step(self, from: End, name: Int) -> End {
  (was, now) = (@links[from.was][name].0, @links[from.now][name].1)
  has_moved = @texts[was] != @texts[now]
  End { was, now, has_moved, is_steady: from.is_steady and not has_moved }
}

fn World.follow(self, path: Str) -> End {
  var end = End {}
  for name in path.split_text(" > ")[2..] {
    end = @step(end, names.find(name) else panic("no link in {path}"))
  }

  end
}

// Returns the ends of all the paths that don't run into one of the `barred` pairs of tables.
fn World.ends(self, barred: [(Int, Int)]) -> List<End> {
  var ends: List<End> = [End {}], next = 0
  while ends.get(next) is some(from) {
    next += 1
    for inner in List.filled_by(names.size, name => @step(from, name)) {
      if not barred.has((inner.was, inner.now)) { ends.push_unique(inner) }
    }
  }

  ends
}

fn World.expect_listed_once(self, found: [Change], end: End) {
  (was, now) = (@hp[end.was].0, @hp[end.now].1)
  expect found.count(change => change.detail == "{was} -> {now}") == if was == now { 0 } else { 1 }
}

test "when tables print their addresses, a link that stays put loses no change" (seed: u32) {
  world = World.new(seed, 1.0)
  found = world.changes()
  relinked = found.filter(each => each.verdict == :relinked).map(each => world.follow(each.path))
  expect relinked.all(end => end.was != end.now)
  for end in world.ends(relinked.map(end => (end.was, end.now))) {
    world.expect_listed_once(found, end)
  }
}

test "a link stands in for its values only if paths as steady as its own compare both tables" (
  seed: u32,
) {
  world = World.new(seed, 0.4)
  found = world.changes()
  var relinked = List<(Int, Int)>()
  for change in found.filter(each => each.verdict == :relinked) {
    (first, some(second)) = change.detail[1..change.detail.size - 1].cut_text("] -> [")
      else panic("no link in {change.detail}")
    (end, from, to) = (world.follow(change.path), world.follow(first), world.follow(second))
    expect from.was == end.was and to.now == end.now
    for other in [from, to] {
      expect (other.is_steady or not end.is_steady) and (end.has_moved or not other.has_moved)
      world.expect_listed_once(found, other)
    }

    relinked.push((end.was, end.now))
  }

  for end in world.ends(relinked) { world.expect_listed_once(found, end) }
}
