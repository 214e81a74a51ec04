// Plays a made-up game under a careless editor, and checks the printed report against the truth.
import random
import ./recorder { Call, Recorder }

// A game has four tables. Table 0 is the locals, and an entry named "t2" always links to table 2,
// so the last name in a path says which table it leads to. Links may form any cycles.
const table_count = 4

data Truth {
  entries: List<Map<Text, Text>>,
  fetched: List<Set<Text>>,
  is_opened: List<Bool>,
  saw_end: List<Bool>,
}

fn link(name: Str) -> Int? {
  if name == "Locals" { 0 } else { (try name.strip_prefix("t")).to_int() }
}

fn Truth.new(edit rng: random.Rng) -> Truth {
  var entries = List.filled(table_count, Map<Text, Text>())
  for edit contents in entries {
    for name in ["a", "t0", "t1", "b", "t2", "t3", "c"] {
      if rng.chance(0.25) { continue }
      contents[name] = if link(name) is none { "{rng.below(2)}" } else { "table" }
    }
  }

  Truth {
    entries,
    fetched: List.filled(table_count, Set<Text>()),
    is_opened: List.filled(table_count, false),
    saw_end: List.filled(table_count, false),
  }
}

fn Truth.is_whole(self, id: Int) -> Bool { @saw_end[id] and @fetched[id].size == @entries[id].size }

fn Truth.sighting(self, id: Int, name: Str) -> Text {
  if @fetched[id].has(name) { return @entries[id][name] }
  if @is_whole(id) { "<absent>" } else { "<unknown>" }
}

data Game { rng: random.Rng, log: Recorder = Recorder {}, late: List<(Call, Text)> = [] }

// Every pause deals out the same handles afresh. A late reply comes during some later pause.
fn Game.pause(edit self) -> Truth {
  var truth = Truth.new(edit @rng), known: List<Int> = [0]
  var handles = List.filled_by(table_count, id => id + 1)
  @rng.shuffle(edit handles)
  @log.pause()
  @log.scopes(100, "Locals@{handles[0]}")

  var overdue = replace(edit @late, [])
  for _ in 0..@rng.below(30) {
    if @rng.chance(0.3) and overdue.pop() is some((call, page)) { @log.send_page(call, page) }
    id = @rng.below(table_count)
    if not known.has(id) {
      @log.open(handles[id], "stale=1")
      continue
    }

    start = max(@rng.between(-3, 5), 0)
    count = max(@rng.between(-1, 4), 0)
    names = truth.entries[id].keys()
    end = if count == 0 { 99 } else { start + count }
    sent = names[min(start, names.size)..min(end, names.size)]
    truth.fetched[id].extend(sent)
    truth.is_opened[id] = true
    if start <= names.size < end { truth.saw_end[id] = true }

    written = sent.map(name => {
      handle = if link(name) is some(target) { handles[target] } else { 0 }
      "{name}={truth.entries[id][name]}@{handle}"
    })

    call = @log.ask_page(handles[id], start, count)
    if @rng.chance(0.3) {
      @late.push((call, written.join(" ")))
    } else {
      @log.send_page(call, written.join(" "))
      known.extend(sent.filter_map(name => link(name)))
    }
  }

  @late.append(overdue)
  truth
}

fn expected_tree(number: Int, truth: Truth) -> List<Text> {
  var facts = List<Text>()
  for id, names in truth.fetched {
    for name in names {
      facts.push("{number} {id} {name} = {truth.entries[id][name]}")
    }

    if truth.is_opened[id] and not truth.is_whole(id) { facts.push("{number} {id} has unknowns") }
  }

  facts
}

fn expected_changes(number: Int, before: Truth, after: Truth) -> List<Text> {
  var facts = List<Text>(), reached: List<Int> = [0], next = 0
  while reached.get(next) is some(id) {
    next += 1
    if before.is_opened[id] != after.is_opened[id] { facts.push("{number} {id} not compared") }
    if not (before.is_opened[id] and after.is_opened[id]) { continue }
    for name in before.fetched[id].union(after.fetched[id]) {
      was = before.sighting(id, name)
      now = after.sighting(id, name)
      verdict = match (was[..], now[..]) {
        ("<unknown>", _) | (_, "<unknown>") => "unknown"
        ("<absent>", _) => "added"
        (_, "<absent>") => "removed"
        else => "changed"
      }

      if was != now { facts.push("{number} {id} {verdict} {name}: {was} -> {now}") }
      if was == now and link(name) is some(target) { reached.push_unique(target) }
    }
  }

  facts
}

// Reads the same facts back from the report's text.
fn printed_facts(report: Str) -> List<Text> {
  var facts = List<Text>(), number = 0, section = "", table_at_indent = Map<Int, Int>()
  for line in report.lines() {
    words = line.words().list()
    indent = line.size - line.trim_start().size
    if words.is_empty() or line == "  none seen" { continue }
    if indent == 0 {
      section = words[0]
      if section == "Pause" { number += 1 }
    } else if section == "Pause" {
      if link(words[0]) is some(id) { table_at_indent[indent + 2] = id }
      parent = table_at_indent.get(indent) else continue
      fact = if words[0] == "<unknown:" { "has unknowns" } else { words[..3].join(" ") }
      facts.push("{number} {parent} {fact}")
    } else if section == "Changes" {
      names = line.split_text(" > ").list()
      last = names[names.size - 1]
      if last.contains("contents not fetched") {
        facts.push("{number} {link(last.cut(':').0) else -1} not compared")
      } else {
        facts.push("{number} {link(names[names.size - 2]) else -1} {words[0]} {last}")
      }
    }
  }

  facts
}

test "the report has each fetched value once, and exactly the differences that were seen" (
  seed: u32,
) {
  var game = Game { rng: random.new(seed) }, truths = List<Truth>(), expected = List<Text>()
  for at in 0..3 {
    truths.push(game.pause())
    expected.append(expected_tree(at + 1, truths[at]))
    if at > 0 {
      expected.append(expected_changes(at + 1, truths[at - 1], truths[at]))
    }
  }

  for (call, page) in game.late { game.log.send_page(call, page) }
  expect printed_facts(game.log.report()).sorted() == expected.sorted()
}

test "pauses in which nothing was fetched say so" {
  var log = Recorder {}
  log.stop()
  log.event("stopped", `"reason":"exception","text":"nil index"`)
  expect log.report() == """
    Pause 1 (log line 1): step in thread 1
      <unknown: no stack was fetched>

    Pause 2 (log line 2): exception (nil index)
      <unknown: no stack was fetched>

    Changes from pause 1 to pause 2
      none seen

    """
}

test "two anonymous functions in one file aren't compared" {
  var log = Recorder {}
  log.stop_in("?@hero.lua:10", "dt=0.016 hp=10", reason: "breakpoint")
  log.exchange("continue")
  log.stop_in("?@hero.lua:90", `item=\"key\" hp=3`, reason: "breakpoint")
  expect log.report() == """
    Pause 1 (log line 1): breakpoint in thread 1
      Thread 1
        #0 ? at hero.lua:10
          Locals
            dt = 0.016
            hp = 10

    Pause 2 (log line 10): breakpoint in thread 1
      Thread 1
        #0 ? at hero.lua:90
          Locals
            item = "key"
            hp = 3

    Changes from pause 1 to pause 2
      unknown  #0 ?: no matching frame at the earlier pause
      unknown  #0 ?: no matching frame at the later pause

    """
}

test "an anonymous function is compared at the same line, or after a step at the same depth" {
  var log = Recorder {}
  log.stop_in("<lambda>@hero.lua:10", "hp=10", reason: "breakpoint")
  log.exchange("continue")
  log.stop_in("<lambda>@hero.lua:10", "hp=9", reason: "breakpoint")
  log.exchange("next")
  log.stop_in("<lambda>@hero.lua:11", "hp=8")
  log.exchange("next")
  log.stop_in("<lambda>@hero.lua:90 each@hero.lua:5", "hp=1")
  expect log.report() == """
    Pause 1 (log line 1): breakpoint in thread 1
      Thread 1
        #0 <lambda> at hero.lua:10
          Locals
            hp = 10

    Pause 2 (log line 10): breakpoint in thread 1
      Thread 1
        #0 <lambda> at hero.lua:10
          Locals
            hp = 9

    Changes from pause 1 to pause 2
      changed  #0 <lambda> > Locals > hp: 10 -> 9

    Pause 3 (log line 19): step in thread 1
      Thread 1
        #0 <lambda> at hero.lua:11
          Locals
            hp = 8

    Changes from pause 2 to pause 3
      changed  #0 <lambda> > Locals > hp: 9 -> 8

    Pause 4 (log line 28): step in thread 1
      Thread 1
        #0 <lambda> at hero.lua:90
          Locals
            hp = 1
        #1 each at hero.lua:5 <unknown: not fetched>

    Changes from pause 3 to pause 4
      unknown  #0 <lambda>: no matching frame at the earlier pause
      unknown  #0 <lambda>: no matching frame at the later pause

    """
}

test "the globals and the caller of two anonymous functions are still compared" {
  var log = Recorder {}
  for (line, tick) in [(10, 1), (90, 2)] {
    log.stop_in(
      "(Anonymous+Function)@hero.lua:{line} lambda_loop@hero.lua:{tick}",
      reason: "breakpoint",
    )
    log.scopes(100, "Locals@1 Globals@2")
    log.open(1, "x={tick}")
    log.open(2, "score={100 * tick}")
    log.scopes(101, "Locals@3")
    log.open(3, "tick={tick}")
    log.exchange("continue")
  }

  expect log.report() == """
    Pause 1 (log line 1): breakpoint in thread 1
      Thread 1
        #0 (Anonymous Function) at hero.lua:10
          Locals
            x = 1
          Globals
            score = 100
        #1 lambda_loop at hero.lua:1
          Locals
            tick = 1

    Pause 2 (log line 16): breakpoint in thread 1
      Thread 1
        #0 (Anonymous Function) at hero.lua:90
          Locals
            x = 2
          Globals
            score = 200
        #1 lambda_loop at hero.lua:2
          Locals
            tick = 2

    Changes from pause 1 to pause 2
      changed  #0 (Anonymous Function) > Globals > score: 100 -> 200
      changed  #1 lambda_loop > Locals > tick: 1 -> 2
      unknown  #0 (Anonymous Function): no matching frame at the earlier pause
      unknown  #0 (Anonymous Function): no matching frame at the later pause

    """
}

const hit_stack: Str = "on_hit@hero.lua:4 update@hero.lua:20"

test "two frames whose locals have one handle keep their own" {
  var log = Recorder {}
  log.stop_in(hit_stack, "damage=3 i=1", reason: "breakpoint")
  log.scopes(101, "Locals@1")
  log.open(1, "dt=0.016 i=7")
  log.exchange("continue")
  log.stop_in(hit_stack, "damage=3 i=1", reason: "breakpoint")
  log.exchange("continue")
  expect log.report() == """
    Pause 1 (log line 1): breakpoint in thread 1
      Thread 1
        #0 on_hit at hero.lua:4
          Locals
            damage = 3
            i = 1
        #1 update at hero.lua:20
          Locals
            dt = 0.016
            i = 7

    Pause 2 (log line 14): breakpoint in thread 1
      Thread 1
        #0 on_hit at hero.lua:4
          Locals
            damage = 3
            i = 1
        #1 update at hero.lua:20 <unknown: not fetched>

    Changes from pause 1 to pause 2
      unknown  #1 update: contents not fetched at the later pause

    """
}

test "a late page and a second visit add to their frame's scope, and globals stay shared" {
  var log = Recorder {}
  scopes = "Locals@1 Upvalues@2 Globals@3"
  log.stop_in(hit_stack, reason: "breakpoint")
  log.scopes(100, scopes)
  late = log.ask_page(1, count: 2)
  log.scopes(101, scopes)
  log.open(1, "dt=0.016")
  log.open(2, `world=\"cave\"`)
  log.open(3, "score=100")
  log.send_page(late, "damage=3 hero=table@10")
  log.scopes(100, scopes)
  log.open(1, "i=1", start: 2, count: 2)
  log.open(10, "hp=10")
  expect log.report() == """
    Pause 1 (log line 1): breakpoint in thread 1
      Thread 1
        #0 on_hit at hero.lua:4
          Locals
            damage = 3
            hero = table
              hp = 10
            i = 1
          Upvalues <unknown: not fetched>
          Globals
            score = 100
        #1 update at hero.lua:20
          Locals
            dt = 0.016
          Upvalues
            world = "cave"
          Globals [same table as #0 on_hit > Globals]

    """
}

test "an assignment stays in its frame when another frame's scopes are refused" {
  var log = Recorder {}
  log.stop_in(hit_stack, "i=1", reason: "breakpoint")
  log.scopes(101, "Locals@1")
  log.open(1, "i=7")
  refused = log.ask_scopes(100)
  log.refuse(refused)
  log.assign(1, "i=8")
  expect log.report() == """
    Pause 1 (log line 1): breakpoint in thread 1
      Thread 1
        #0 on_hit at hero.lua:4
          Locals
            i = 1
        #1 update at hero.lua:20
          Locals
            i = 8
            i (earlier) = 7

    Left out
      log line 12: scopes request 12 failed: busy

    """
}

test "the locals of a frame whose stack was lost aren't shown under another frame" {
  var log = Recorder {}
  log.stop_in(hit_stack, "i=1", reason: "breakpoint")
  log.scopes(200, "Locals@1")
  log.open(1, "i=7")
  expect log.report() == """
    Pause 1 (log line 1): breakpoint in thread 1
      Thread 1
        #0 on_hit at hero.lua:4
          Locals
            i = 1
        #1 update at hero.lua:20 <unknown: not fetched>

    Left out
      log line 8: scopes request 8 used a handle that its pause hadn't issued
      log line 10: variables request 10 used a handle that its pause hadn't issued

    """
}

test "a reply whose request was lost doesn't answer one from an earlier session" {
  var log = Recorder {}
  for function in ["f@a.lua:1", "g@b.lua:1"] {
    log.initialize()
    log.stop_in(function, reason: "breakpoint")
    log.scopes(100, "Locals@1")
    if function.starts_with("f") { _ = log.ask_page(1) }
  }

  log.send_page(Call { seq: 8, command: "variables" }, "y=2")
  expect log.report() == """
    Pause 1 (log line 3): breakpoint in thread 1
      Thread 1
        #0 f at a.lua:1
          Locals <unknown: not fetched>

    Pause 2 (log line 11): breakpoint in thread 1
      Thread 1
        #0 g at b.lua:1
          Locals <unknown: not fetched>

    Changes from pause 1 to pause 2
      unknown  #0 g: no matching frame at the earlier pause
      unknown  #0 f: no matching frame at the later pause

    Left out
      log line 8: variables request 8 got no readable reply
      log line 16: reply to variables request 8, which wasn't waiting for one

    """
}

test "an empty path or type counts as missing" {
  var log = Recorder {}
  for (place, locals) in [
    ("hero.lua:4", "hp=10 shield=2"),
    ("door.lua:9", "hp=99~ open=true"),
    ("door.lua:10", "hp=99~number open=false"),
  ] {
    log.stop_in("update@{place}", locals, reason: "breakpoint")
    log.exchange("next")
  }

  for edit line in log.lines {
    line = line.replace(`"path":`, `"path":"","name":`).replace("~", `","type":"`)
  }

  expect log.report() == """
    Pause 1 (log line 1): breakpoint in thread 1
      Thread 1
        #0 update at hero.lua:4
          Locals
            hp = 10
            shield = 2

    Pause 2 (log line 10): breakpoint in thread 1
      Thread 1
        #0 update at door.lua:9
          Locals
            hp = 99
            open = true

    Changes from pause 1 to pause 2
      unknown  #0 update: no matching frame at the earlier pause
      unknown  #0 update: no matching frame at the later pause

    Pause 3 (log line 19): breakpoint in thread 1
      Thread 1
        #0 update at door.lua:10
          Locals
            hp = 99 (number)
            open = false

    Changes from pause 2 to pause 3
      changed  #0 update > Locals > open: true -> false

    """
}

test "the entries past a cut are unknown, and its mark is only in the tree" {
  var log = Recorder {}
  log.pause("t=table@2")
  log.open(2, "a=1 b=2", count: 2)
  log.open(2, "c=3", start: 2, count: 2)
  log.pause("t=table@2")
  log.open(2, "a=1 b=2 more=...@5")
  expect log.report().ends_with("""
            t = table
              a = 1
              b = 2
              more = ... <unknown: not fetched>
              <unknown: any other entries>

    Changes from pause 1 to pause 2
      unknown  #0 update > Locals > t > c: 3 -> <unknown>

    """)
}

test "filtered pages add up to a whole table once they reach its announced sizes" {
  var log = Recorder {}
  for size in [5, 3] {
    log.stop_in("f@a.lua:1", "path=table@2:1+{size}", reason: "breakpoint")
    log.open_filtered(2, "named", "owner=table@2")
    log.open_filtered(2, "indexed", "[1]=1 [2]=2", count: 2)
    if size == 3 {
      log.open_filtered(2, "indexed", "[2]=2 [3]=3", start: 1, count: 2)
    }

    log.exchange("continue")
  }

  expect log.report() == """
    Pause 1 (log line 1): breakpoint in thread 1
      Thread 1
        #0 f at a.lua:1
          Locals
            path = table
              owner = table [cycle back to #0 f > Locals > path]
              [1] = 1
              [2] = 2
              <unknown: at least 3 more not fetched>

    Pause 2 (log line 14): breakpoint in thread 1
      Thread 1
        #0 f at a.lua:1
          Locals
            path = table
              owner = table [cycle back to #0 f > Locals > path]
              [1] = 1
              [2] = 2
              [3] = 3

    Changes from pause 1 to pause 2
      unknown  #0 f > Locals > path > [3]: <unknown> -> 3

    """
}

test "a link that moves is shown in both trees, and listed in place of its values" {
  var log = Recorder {}
  for target in [2, 3] {
    log.stop_in("f@a.lua:1", "orc=table@2 wolf=table@3 target=table@{target}", reason: "breakpoint")
    log.open(2, "hp=9")
    log.open(3, "hp=4")
    log.exchange("continue")
  }

  expect log.report() == """
    Pause 1 (log line 1): breakpoint in thread 1
      Thread 1
        #0 f at a.lua:1
          Locals
            orc = table
              hp = 9
            wolf = table
              hp = 4
            target = table [same table as #0 f > Locals > orc]

    Pause 2 (log line 14): breakpoint in thread 1
      Thread 1
        #0 f at a.lua:1
          Locals
            orc = table
              hp = 9
            wolf = table
              hp = 4
            target = table [same table as #0 f > Locals > wolf]

    Changes from pause 1 to pause 2
      relinked #0 f > Locals > target: [#0 f > Locals > orc] -> [#0 f > Locals > wolf]

    """
}

test "a console command between two pages leaves the rest of their table unknown" {
  var log = Recorder {}
  log.stop_in("f@a.lua:1", "t=table@2", reason: "breakpoint")
  log.open(2, "a=1 b=2 c=3 d=4")
  log.exchange("continue")
  log.stop_in("f@a.lua:1", "t=table@2", reason: "breakpoint")
  log.open(2, "a=1 b=2", count: 2)
  log.exchange("evaluate", `"expression":"t.a=nil","context":"repl"`, `"result":"nil"`)
  log.open(2, "d=4", start: 2, count: 2)
  expect log.report() == """
    Pause 1 (log line 1): breakpoint in thread 1
      Thread 1
        #0 f at a.lua:1
          Locals
            t = table
              a = 1
              b = 2
              c = 3
              d = 4

    Pause 2 (log line 12): breakpoint in thread 1
      Thread 1
        #0 f at a.lua:1
          Locals
            t = table
              a = 1
              b = 2
              d = 4
              <unknown: any other entries>
      Evaluated
        t.a=nil = nil

    Changes from pause 1 to pause 2
      unknown  #0 f > Locals > t > c: 3 -> <unknown>
      unknown  Evaluated: contents not fetched at the earlier pause

    """
}

test "a global's change is under the frame whose value counts, and a removal under the earlier" {
  var log = Recorder {}
  stack = "on_hit@a.lua:1 update@a.lua:9"
  log.stop_in(stack, reason: "breakpoint")
  log.scopes(101, "Globals@3")
  log.open(3, `score=1 boss=\"orc\"`)
  log.exchange("continue")
  log.stop_in(stack, reason: "breakpoint")
  for (frame_id, handle) in [(100, 1), (101, 3)] {
    log.scopes(frame_id, "Globals@{handle}")
    log.open(handle, "score=2")
  }

  log.assign(3, "score=9")
  expect log.report() == """
    Pause 1 (log line 1): breakpoint in thread 1
      Thread 1
        #0 on_hit at a.lua:1 <unknown: not fetched>
        #1 update at a.lua:9
          Globals
            score = 1
            boss = "orc"

    Pause 2 (log line 10): breakpoint in thread 1
      Thread 1
        #0 on_hit at a.lua:1
          Globals
            score = 2
        #1 update at a.lua:9
          Globals
            score = 9
            score (earlier) = 2

    Changes from pause 1 to pause 2
      changed  #1 update > Globals > score: 1 -> 9
      removed  #1 update > Globals > boss: "orc" -> <absent>
      unknown  #0 on_hit: contents not fetched at the earlier pause

    """
}

test "a late reply is shown at its own pause, and a request after the resume is left out" {
  var log = Recorder {}
  log.stop_in("f@a.lua:1", `say=a\nb\u001b[2J bag=table@2`, reason: "breakpoint")
  late = log.ask_page(2)
  log.exchange("continue")
  log.open(2, "gold=99")
  log.stop_in("f@a.lua:1", "say= bag=table@2", reason: "breakpoint")
  log.send_page(late, "gold=5")
  expect log.report() == """
    Pause 1 (log line 1): breakpoint in thread 1
      Thread 1
        #0 f at a.lua:1
          Locals
            say = a\\nb\\u001b[2J
            bag = table
              gold = 5

    Pause 2 (log line 13): breakpoint in thread 1
      Thread 1
        #0 f at a.lua:1
          Locals
            say ={" "}
            bag = table <unknown: not fetched>

    Changes from pause 1 to pause 2
      changed  #0 f > Locals > say: a\\nb\\u001b[2J -> <blank>
      unknown  #0 f > Locals > bag: contents not fetched at the later pause

    Left out
      log line 11: variables request 11 was sent outside any pause

    """
}

test "a thread that moved on before it stopped has its latest stack printed first" {
  var log = Recorder {}
  for (thread, reason, line) in [(1, "breakpoint", 3), (2, "pause", 8)] {
    log.stop(thread, reason)
    log.stack_page("think@ai.lua:{line}", first_id: thread, thread: 2)
    log.scopes(thread, "Locals@{thread}")
    log.open(thread, "n={thread}")
  }

  expect log.report() == """
    Pause 1 (log line 1): breakpoint in thread 1; pause in thread 2
      Thread 2
        #0 think at ai.lua:8
          Locals
            n = 2
      Thread 2 (earlier)
        #0 think at ai.lua:3
          Locals
            n = 1

    """
}
