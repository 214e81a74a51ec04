// Plays a small made-up game under a careless editor, and checks the printed report against what
// the game held. It has one frame and no edits. game.tests has the larger one.
import random
import ./recorder { Call, Recorder }

// A game has four tables. Table 0 is the locals, and an entry named "t2" always links to table 2,
// so the last name in a path says which table it leads to. Links may form any cycles.
const table_count = 4

// What the tables held at one pause, and how much of that was fetched.
data Snapshot {
  entries: List<Map<Text, Text>>,
  fetched: List<Set<Text>>,
  is_opened: List<Bool>,
  saw_end: List<Bool>,
}

fn link(name: Str) -> Int? {
  if name == "Locals" { 0 } else { (try name.strip_prefix("t")).to_int() }
}

fn Snapshot.new(edit rng: random.Rng) -> Snapshot {
  var entries = List.filled(table_count, Map<Text, Text>())
  for edit contents in entries {
    for name in ["a", "t0", "t1", "b", "t2", "t3", "c"] {
      if rng.chance(0.25) { continue }
      contents[name] = if link(name) is none { "{rng.below(2)}" } else { "table" }
    }
  }

  Snapshot {
    entries,
    fetched: List.filled(table_count, Set<Text>()),
    is_opened: List.filled(table_count, false),
    saw_end: List.filled(table_count, false),
  }
}

fn Snapshot.is_whole(self, id: Int) -> Bool {
  @saw_end[id] and @fetched[id].size == @entries[id].size
}

fn Snapshot.value_text(self, id: Int, name: Str) -> Text {
  if @fetched[id].has(name) { return @entries[id][name] }
  if @is_whole(id) { "<absent>" } else { "<unknown>" }
}

data Game { rng: random.Rng, log: Recorder = Recorder {}, late: List<(Call, Text)> = [] }

// Every pause deals out the same handles afresh. A late reply comes during some later pause.
fn Game.pause(edit self) -> Snapshot {
  var snapshot = Snapshot.new(edit @rng), known: List<Int> = [0]
  var handles = List.filled_by(table_count, id => id + 1)
  @rng.shuffle(edit handles)
  @log.pause()
  @log.scopes(100, "Locals@{handles[0]}")

  var overdue = replace(edit @late, [])
  for _ in 0..@rng.below(30) {
    if @rng.chance(0.3) and overdue.pop() is some((call, page)) { @log.send_page(call, page) }
    id = @rng.below(table_count)
    if not known.has(id) {
      @log.open(handles[id], "stale=1")
      continue
    }

    start = max(@rng.between(-3, 5), 0)
    count = max(@rng.between(-1, 4), 0)
    names = snapshot.entries[id].keys()
    end = if count == 0 { 99 } else { start + count }
    sent = names[min(start, names.size)..min(end, names.size)]
    snapshot.fetched[id].extend(sent)
    snapshot.is_opened[id] = true
    if start <= names.size < end { snapshot.saw_end[id] = true }

    written = sent.map(name => {
      handle = if link(name) is some(target) { handles[target] } else { 0 }
      "{name}={snapshot.entries[id][name]}@{handle}"
    })

    call = @log.ask_page(handles[id], start, count)
    if @rng.chance(0.3) {
      @late.push((call, written.join(" ")))
    } else {
      @log.send_page(call, written.join(" "))
      known.extend(sent.filter_map(name => link(name)))
    }
  }

  @late.append(overdue)
  snapshot
}

fn expected_tree(number: Int, snapshot: Snapshot) -> List<Text> {
  var facts = List<Text>()
  for id, names in snapshot.fetched {
    for name in names {
      facts.push("{number} {id} {name} = {snapshot.entries[id][name]}")
    }

    if snapshot.is_opened[id] and not snapshot.is_whole(id) {
      facts.push("{number} {id} has unknowns")
    }
  }

  facts
}

fn expected_changes(number: Int, before: Snapshot, after: Snapshot) -> List<Text> {
  var facts = List<Text>(), reached: List<Int> = [0], next = 0
  while reached.get(next) is some(id) {
    next += 1
    if before.is_opened[id] != after.is_opened[id] { facts.push("{number} {id} not compared") }
    if not (before.is_opened[id] and after.is_opened[id]) { continue }
    for name in before.fetched[id].union(after.fetched[id]) {
      was = before.value_text(id, name)
      now = after.value_text(id, name)
      verdict = match (was[..], now[..]) {
        ("<unknown>", _) | (_, "<unknown>") => "unknown"
        ("<absent>", _) => "added"
        (_, "<absent>") => "removed"
        else => "changed"
      }

      if was != now { facts.push("{number} {id} {verdict} {name}: {was} -> {now}") }
      if was == now and link(name) is some(target) { reached.push_unique(target) }
    }
  }

  facts
}

// Reads the same facts back from the report's text.
fn printed_facts(report: Str) -> List<Text> {
  var facts = List<Text>(), number = 0, section = "", table_at_indent = Map<Int, Int>()
  for line in report.lines() {
    words = line.words().list()
    indent = line.size - line.trim_start().size
    if words.is_empty() or line == "  none seen" { continue }
    if indent == 0 {
      section = words[0]
      if section == "Pause" { number += 1 }
    } else if section == "Pause" {
      if link(words[0]) is some(id) { table_at_indent[indent + 2] = id }
      parent = table_at_indent.get(indent) else continue
      fact = if words[0] == "<unknown:" { "has unknowns" } else { words[..3].join(" ") }
      facts.push("{number} {parent} {fact}")
    } else if section == "Changes" {
      names = line.split_text(" > ").list()
      last = names[names.size - 1]
      if last.contains("contents not fetched") {
        facts.push("{number} {link(last.cut(':').0) else -1} not compared")
      } else {
        facts.push("{number} {link(names[names.size - 2]) else -1} {words[0]} {last}")
      }
    }
  }

  facts
}

test "the report has each fetched value once, and exactly the differences that were seen" (
  seed: u32,
) {
  var game = Game { rng: random.new(seed) }, snapshots = List<Snapshot>(), expected = List<Text>()
  for at in 0..3 {
    snapshots.push(game.pause())
    expected.append(expected_tree(at + 1, snapshots[at]))
    if at > 0 {
      expected.append(expected_changes(at + 1, snapshots[at - 1], snapshots[at]))
    }
  }

  for (call, page) in game.late { game.log.send_page(call, page) }
  expect printed_facts(game.log.report()).sorted() == expected.sorted()
}
