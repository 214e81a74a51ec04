// Checks --follow against a slow model of its rules, on random logs. The model starts from the
// rebuilt pauses, and takes from the report of changes its frame matches, its verdicts, and which
// frames' globals are overruled.
import random
import ./calls
import ./globals
import ./labels
import ./pauses { Pause }
import ./recorder { Recorder }
import ./session
import ./tables { Key, TableId }
import ./verdicts

fn pick(edit rng: random.Rng, choices: [Str]) -> Text { choices[rng.below(choices.size)] }

// Handles 1 to 3 are tables that any entry may link to. A ~ gives a value a type.
fn random_entries(edit rng: random.Rng) -> Text {
  var entries = List<Text>()
  for name in ["a", "b", "a", "c"] {
    value = pick(edit rng, ["0", "1", "0~", "0~~", "t@1", "t@1", "t@2", "t@3"])
    if rng.chance(0.7) {
      entries.insert(rng.below(entries.size + 1), "{name}={value}")
    }
  }

  entries.join(" ")
}

// Some logs are quiet, so that a star has histories to leave out.
fn random_log(edit rng: random.Rng) -> Text {
  var log = Recorder {}, contents = List<Text>()
  (churn, care) = (F64(rng.below(4)) / 10.0, 0.5 + F64(rng.below(3)) / 4.0)
  for _ in 0..5 { contents.push(random_entries(edit rng)) }
  for _ in 0..rng.between(1, 9) {
    for edit entries in contents {
      if rng.chance(churn) { entries = random_entries(edit rng) }
    }

    thread = if rng.chance(0.85) { 1 } else { 2 }
    log.exchange("continue")
    log.stop(thread, pick(edit rng, ["step", "pause"]))
    var stack = List<Text>()
    for _ in 0..rng.below(3) {
      stack.push(pick(edit rng, ["f@a.lua", "g@b.lua", "f@none", "?@a.lua"]) + ":{rng.below(3)}")
    }

    log.stack((stack + ["main@a.lua:3"]).join(" "), thread)
    var asked = List<Int>()
    for level in 0..=stack.size {
      if not rng.chance(care) { continue }
      (locals, globals) = (10 + level, 20 + rng.below(2))
      log.scopes(100 * thread + level, "Locals@{locals} Globals@{globals}")
      asked.extend([locals, globals])
    }

    if rng.chance(0.3) {
      log.exchange(
        "evaluate",
        `"expression":"a","context":"watch"` + pick(edit rng, ["", `,"frameId":100`]),
        `"result":"t","variablesReference":` + "{rng.below(3)}",
      )
    }

    for handle in asked + [1, 2, 3] {
      if not rng.chance(care) { continue }
      words = contents[handle % 5].words().list()
      (start, count) = if rng.chance(0.6) { (0, 0) } else { (rng.below(2), rng.between(1, 3)) }
      sent = words[min(start, words.size)..].first_items(if count == 0 { 9 } else { count })
      log.open(handle, sent.join(" "), start, count)
      if rng.chance(churn / 3.0) { log.assign(handle, "b=" + pick(edit rng, ["1", "t@2"])) }
    }
  }

  log.text()
    .replace(`~~"`, `","type":"string"`)
    .replace(`~"`, `","type":"number"`)
    .replace(`"path":"none"`, "")
}

// A scope, or a table of expressions, at one pause. Those with one `owner` share their histories.
data Root { owner: Text, title: Text, place: Text, line: Int, pause: Int, contents: TableId }

data Call { pause: Int, thread: Int, level: Int }

fn roots_of(all: [Pause]) -> List<Root> {
  var roots = List<Root>(), latest = List<Call>()
  for at, pause in all {
    before = copy latest
    for thread, stack in pause.stacks {
      for level in stack.levels() {
        matches = List.filled_by(before.size, number => number).filter(number => {
          was = before[number]
          has_stepped = was.pause == at - 1 and pause.stepped_threads().has(thread)
          was.thread == thread
            and calls.pair(all[was.pause].stacks[thread], stack, has_stepped).get(level)
              == was.level
        })

        call = matches.max_by(number => before[number].pause) else latest.size
        latest.grow_to(call + 1, Call { pause: at, thread, level })
        latest[call] = Call { pause: at, thread, level }
        frame = stack.frames[level]
        place = " ({frame.function.source.map(file => "{file}, ") else ""}thread {thread})"
        scopes = pause.tables[frame.scopes].entries.map((key, entry) => {
          (key.name, entry.value.contents else panic("a scope has a handle"))
        })

        for (name, contents) in scopes + [("Evaluated", frame.evaluated)] {
          (owner, title) = if name == "Globals" and frame.function.source is not none {
            (place, name)
          } else {
            ("{call} {name}", "{frame.function.name} > {name}")
          }

          roots.push(Root { owner, title, place, line: frame.line, pause: at, contents })
        }
      }
    }

    roots.push(Root { owner: "", title: "Evaluated", place: "", line: 0, pause: at, contents: 0 })
  }

  roots
}

fn full_paths(pause: Pause, contents: TableId?, names: [Str], hidden: [Text]) -> List<List<Key>> {
  if names.is_empty() { return [[]] }
  seen = pause.tables[contents else return []]
  var found = List<List<Key>>()
  for key in seen.ordered_keys().filter(
    each => (names[0] == "*" and not hidden.has(each.name)) or names[0] == labels.of_key(each)
  ) {
    for rest in full_paths(pause, seen.entries[key].value.contents, names[1..], hidden) {
      found.push([key] + rest)
    }
  }

  found
}

fn table_at(pause: Pause, root: Root, keys: [Key]) -> TableId? {
  var id = root.contents
  for key in keys { id = try pause.tables[id].entries.get(key)?.value.contents }
  id
}

// Returns the roots of one owner and pause that no other overrules at any of the keys.
fn counted(pause: Pause, roots: [Root], keys: [Key]) -> List<Root> {
  key = keys.last() else return copy roots
  above = keys[..keys.size - 1]
  left = counted(pause, roots, above)
  losers =
    globals.overruled(pause.tables, left.filter_map(root => table_at(pause, root, above)), key)
  left.filter(root => not (table_at(pause, root, above) is some(id) and losers.has(id)))
}

// `passed` has the tables in which the names on the way were found.
data Cell { pause: Int, line: Int, text: Text, holder: TableId? = none, passed: List<TableId> = [] }

fn cell_at(pause: Pause, root: Root, contents: TableId, keys: [Key]) -> Cell {
  cell = Cell { pause: root.pause, line: root.line, text: "<unknown>" }
  seen = pause.tables[contents]
  entry = seen.entries.get(keys[0])
    else return if seen.is_complete() { Cell { ..cell, text: "<absent>" } } else { cell }
  text = labels.of_value(entry.value)
  if keys.size == 1 { return Cell { ..cell, text, holder: contents } }
  inner = entry.value.contents
    else return Cell { ..cell, text: "<unknown: {labels.of_key(keys[0])} = {text}>" }
  below = cell_at(pause, root, inner, keys[1..])
  Cell { ..below, passed: [contents] + below.passed }
}

fn mark(all: [Pause], keys: [Key], was: Cell, now: Cell) -> Text? {
  words = try difference(all, keys[keys.size - 1], was, now)
  for at in 0..min(was.passed.size, now.passed.size) {
    (before, after) = (all[was.pause].tables[was.passed[at]], all[now.pause].tables[now.passed[at]])
    if tables.is_ambiguous(before, after, keys[at]) { return "perhaps changed" }
  }

  words
}

fn difference(all: [Pause], key: Key, was: Cell, now: Cell) -> Text? {
  before = was.holder else return now.holder.map(_ => copy "added")
  after = now.holder else return "removed"
  verdict = try verdicts.judge(all[was.pause].tables[before], all[now.pause].tables[after], key)
  if verdict == :unknown { "perhaps changed" } else { "changed" }
}

fn rows(all: [Pause], roots: [Root], keys: [Key]) -> List<Text> {
  var lines = List<Text>(), known: Cell? = none, run: (Int, Text)? = none
  key = keys[keys.size - 1]
  for at, pause in all {
    cells = counted(pause, roots.filter(root => root.pause == at), keys)
      .map(root => cell_at(pause, root, root.contents, keys))
    cell = cells.first_where(each => not each.text.starts_with("<unknown")) else {
      text = cells.first_where(each => each.text != "<unknown>")?.text else "<unknown>"
      if run is some((first, same)) and same == text {
        lines[lines.size - 1] = "  pauses {first + 1}-{at + 1}: {text}"
      } else {
        lines.push("  pause {at + 1}: {text}")
        run = (at, text)
      }

      continue
    }

    var line =
      "  pause {at + 1}{if cell.line > 0 { ", line {cell.line}" } else { "" }}: {cell.text}"
    if known is some(was) and mark(all, keys, was, cell) is some(words) {
      line.add(" [{words} since pause {was.pause + 1}]")
    }

    lines.push(line)
    (known, run) = (cell, none)
    for value in pause.tables[cell.holder else continue].entries[key].earlier_values(pause.tables) {
      lines.push("    earlier: {labels.of_value(value)}")
    }
  }

  lines
}

fn model(all: [Pause], path: Str, hidden: [Text]) -> Text {
  var blocks = List<Text>(), seen = Set<(Text, List<Key>)>()
  roots = roots_of(all)
  for root in roots {
    for keys in full_paths(all[root.pause], root.contents, path.split_text(" > "), hidden) {
      rivals = roots.filter(each => each.owner == root.owner and each.pause == root.pause)
      is_counted = counted(all[root.pause], rivals, keys[..keys.size - 1]).has(root)
      if not is_counted or seen.has((root.owner, keys)) { continue }
      seen.add((root.owner, keys))
      body = rows(all, roots.filter(each => each.owner == root.owner), keys).join("\n")
      if path.contains("*") and not body.contains("since") and not body.contains("earlier") {
        continue
      }

      names = keys.map(key => labels.of_key(key)).join(" > ")
      blocks.push("History of {root.title} > {names}{root.place}\n{body}")
    }
  }

  if seen.is_empty() { return "{path}: never seen" }
  if blocks.is_empty() { "{path}: no change seen" } else { blocks.join("\n\n") }
}

fn check(seed: Int, hidden: [Text] = []) -> Text {
  var rng = random.new(seed), paths = List<Text>()
  rebuilt = session.rebuild(random_log(edit rng))
  expect not rebuilt.is_damaged()
  for depth in 1..=3 {
    var names = List<Text>()
    for _ in 0..depth {
      names.push(pick(edit rng, ["*", "*", "*", "a", "b", "a (#2)"]))
    }

    paths.push(names.join(" > "))
  }

  whole = recorder.report_of(rebuilt, paths.map(path => path[..]), hidden)
  printed = whole.cut_text("\nLeft out").0
  heading = if hidden.is_empty() { "" } else { "Hidden: {hidden.join(", ")}\n\n" }
  expect printed
    == heading + paths.map(path => model(rebuilt.pauses, path, hidden) + "\n").join("\n")
  printed
}

test "--follow prints what the model does" (seed: u32) { _ = check(seed) }

test "so it does with hidden names" (seed: u32) {
  _ = check(seed, ["a"])
  _ = check(seed, ["c", "b", "a (#2)", "Locals", "Globals", "Evaluated"])
}

const kinds_of_line: List<Text> = [
  "[changed",
  "[added",
  "[removed",
  "[perhaps",
  "earlier:",
  "<unknown: b = 0",
  "of Globals",
  "f > Globals",
  "? > Locals",
  "main > Evaluated",
  "of Evaluated",
  "thread 2",
  "(number) [changed",
  "never seen",
  "no change seen",
]

test "the logs lead to every kind of line" {
  var found = Set<Text>(), runs_of_dead_ends = 0
  for seed in 0..1000 {
    printed = check(seed)
    found.extend(kinds_of_line.filter(words => printed.contains(words)))
    runs_of_dead_ends += printed.lines().count(line => line.contains("pauses") and line.has('='))
  }

  expect kinds_of_line.filter(words => not found.has(words)) == []
  expect runs_of_dead_ends >= 100
}
