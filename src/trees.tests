import random
import ./recorder { Recorder }
import ./session

// Returns the lines of the first pause that are indented by at least `from`.
fn tree(log: Recorder, from: Int = 4) -> Text {
  var lines = List<Text>()
  print(1, session.rebuild(log.text()).pauses[0], Hidden.nothing(), (depth, text) => {
    if depth >= from { lines.push("  ".repeat(depth - from) + text) }
  })

  lines.join("\n")
}

test "frames, scopes and tables that weren't fetched are unknown" {
  var log = Recorder {}
  log.stop()
  log.stack("hit update", levels: 2)
  log.scopes(100, "Locals@1 Globals@2")
  log.open(1, "bag=table@3 buffs=table@4 path=table@5")
  log.open(4, "")
  log.open(5, "1=a", count: 1)
  expect tree(log, from: 0) == """
    Pause 1 (log line 1): step in thread 1
      Thread 1
        #0 hit at a.lua:7
          Locals
            bag = table <unknown: not fetched>
            buffs = table <empty>
            path = table
              1 = a
              <unknown: any other entries>
          Globals <unknown: not fetched>
        #1 update at a.lua:7 <unknown: not fetched>
        <unknown: any other frames>
    """
}

test "a table is printed once, at its shortest path" {
  var log = Recorder {}
  log.pause("hero=table@2 orc=table@3")
  log.open(2, "me=table@2 target=table@3 bag=table@4")
  log.open(3, "target=table@2")
  log.open(4, "owner=table@2")
  expect tree(log) == """
    hero = table
      me = table [cycle back to #0 update > Locals > hero]
      target = table [same table as #0 update > Locals > orc]
      bag = table
        owner = table [cycle back to #0 update > Locals > hero]
    orc = table
      target = table [same table as #0 update > Locals > hero]
    """
}

test "an entry that overlapping pages give two handles keeps what was fetched by each" {
  var log = Recorder {}
  log.pause("bag=table@2")
  log.open(2, "1=a 2=table@3", count: 2)
  log.open(3, "x=1", count: 1)
  log.open(2, "2=table@4 3=c", start: 1)
  log.open(4, "y=2", start: 1)
  expect tree(log, from: 5) == "1 = a\n2 = table\n  x = 1\n  y = 2\n3 = c"
}

test "an assignment reaches the innermost local, and what it replaced is still shown" {
  var log = Recorder {}
  log.pause("t=1 t=table@2")
  log.open(2, "x=1")
  log.exchange(
    "setVariable",
    `"variablesReference":1,"name":"t"`,
    `"value":"table","variablesReference":3`,
  )
  expect tree(log) == """
    t = 1
    t (#2) = table <unknown: not fetched>
    t (#2) (earlier) = table
      x = 1
    """
}

test "expressions are shown in their frame, and a hover leaves a table in its scope" {
  var log = Recorder {}
  log.pause("t=table@2")
  log.exchange(
    "evaluate",
    `"expression":"t","frameId":100`,
    `"result":"table","variablesReference":2`,
  )
  log.open(2, "x=1")
  log.exchange("evaluate", `"expression":"1+1"`, `"result":"2","type":"number"`)
  expect tree(log, from: 1) == """
    Thread 1
      #0 update at a.lua:7
        Locals
          t = table
            x = 1
        Evaluated
          t = table [same table as #0 update > Locals > t]
    Evaluated
      1+1 = 2 (number)
    """
}

test "a shadowed local that was first fetched alone is printed once" {
  var log = Recorder {}
  log.pause("t=table@2")
  log.open(2, "i=2", start: 1)
  log.open(2, "i=1 i=2")
  expect tree(log, from: 5) == "i = 1\ni (#2) = 2"
}

test "the shortest path is a table's home, whichever branch comes first" {
  var log = Recorder {}
  log.pause(each("near=table@2 far=table@3", "far=table@3 near=table@2"))
  log.open(2, "orc=table@5")
  log.open(3, "cave=table@4")
  log.open(4, "orc=table@5")
  log.open(5, "hp=1")
  expect tree(log).contains("    orc = table [same table as #0 update > Locals > near > orc]")
}

test "a count of unfetched entries doesn't pass for exact" {
  var log = Recorder {}
  log.pause("route=table@2:+200")
  log.open_filtered(2, "named", "speed=3 loops=true")
  expect tree(log, from: 5) == "speed = 3\nloops = true\n<unknown: at least 198 more not fetched>"
}

test "a stack that's sent again from the top, with new ids, keeps its locals in their frames" {
  var log = Recorder {}
  log.stop()
  log.stack_page("hit main", first_id: 1, levels: 1)
  log.stack_page("hit main", first_id: 3, start: 1, levels: 19)
  log.scopes(3, "Locals@1")
  log.open(1, "damage=3")
  expect tree(log, from: 2) == """
    #0 hit at a.lua:7
      Locals
        damage = 3
    #1 main at a.lua:7 <unknown: not fetched>
    """
}

test "a thread that was looked at before it stopped shows both of its stacks" {
  var log = Recorder {}
  log.stop()
  log.stack_page("idle", first_id: 1, thread: 2)
  log.scopes(1, "Locals@1")
  log.open(1, "env=table@1")
  log.stop(thread: 2)
  log.stack_page("hit think", first_id: 2, thread: 2)
  log.scopes(2, "Locals@2")
  log.open(2, "damage=3")
  expect tree(log, from: 1) == """
    Thread 2
      #0 hit at a.lua:7
        Locals
          damage = 3
      #1 think at a.lua:7 <unknown: not fetched>
    Thread 2 (earlier)
      #0 idle at a.lua:7
        Locals
          env = table [cycle back to thread 2 (earlier) #0 idle > Locals]
    """
}

test "two tables under one name stay apart, though the second was fetched first" {
  var log = Recorder {}
  log.pause("t=table@2")
  log.open(2, "orc=table@4", start: 1)
  log.open(2, "orc=table@3 orc=table@4")
  log.open(3, "hp=1")
  log.open(4, "hp=9")
  expect tree(log, from: 5) == "orc = table\n  hp = 1\norc (#2) = table\n  hp = 9"
}

test "each table under a repeated name is printed once, with only its own values" (seed: u32) {
  var rng = random.new(seed), log = Recorder {}, names = List<Str>(), opened = Set<Text>()
  has_fresh_handles = rng.chance(0.5)
  for _ in 0..6 {
    names.push(if rng.chance(0.7) { "i" } else { "j" })
  }

  // No later page has the last entry, so none can be the whole table sent again.
  log.pause("t=table@2")
  log.open(2, "last=0", start: 6)
  for page in 1..=1 + rng.below(5) {
    start = rng.below(6)
    positions = List.filled_by(1 + rng.below(6 - start), offset => start + offset)
    base = if has_fresh_handles { 10 * page } else { 10 }
    sent = positions.map(at => "{names[at]}=table@{base + at}")
    log.open(2, sent.join(" "), start, sent.size)
    for at in positions {
      log.open(base + at, "id={at}")
      opened.add("id = {at}")
    }
  }

  expect tree(log, from: 6).lines().sorted().join(" ") == opened.keys().sorted().join(" ")
}

test "a debugger that ignores paging and gives new handles repeats no table" {
  var log = Recorder {}
  second = each("a", "b")
  log.pause("t=table@2")
  for page, start in each([0, 1], [0, 2], [2, 0]) {
    log.open(2, "a=table@{10 + page} {second}=table@{20 + page}", start, count: 1)
    log.open(10 + page, "id=1")
    log.open(20 + page, "id=2")
  }

  expect tree(log, from: 6) == "id = 1\nid = 2"
}

test "another filter's page of a table that's already whole repeats no value" {
  var log = Recorder {}
  log.pause("t=table@2")
  log.open(2, "i=1 i=2")
  log.open_filtered(2, "named", "i=2", start: 1)
  expect tree(log, from: 5) == "i = 1\ni (#2) = 2"
}

test "once a table is whole, no true page of it changes how it's printed" (seed: u32) {
  var rng = random.new(seed), log = Recorder {}, whole = List<Text>()
  for _ in 0..6 {
    whole.push("{if rng.chance(0.6) { "i" } else { "j" }}={rng.below(4)}")
  }

  log.pause("t=table@2")
  log.open(2, whole.join(" "))
  printed = tree(log)
  for _ in 0..3 {
    (start, count) = (rng.below(6), 1 + rng.below(3))
    sent = whole[start..].first_items(count).join(" ")
    if rng.chance(0.3) {
      log.open(2, sent, start, count)
    } else {
      log.open_filtered(2, "named", sent, start, count)
    }

    expect tree(log) == printed
  }
}

test "a handle that only one frame's scopes have is one table, whatever else has it" {
  var log = Recorder {}
  log.stop_in("hit main")
  log.scopes(100, "Locals@1 Arguments@1")
  log.open(1, "env=table@1 world=table@2")
  log.open(2, "tick=5")
  log.scopes(101, each("Module@2", "Globals@2"))
  expect tree(log, from: 3).replace("Globals", "Module") == """
    Locals
      env = table [cycle back to #0 hit > Locals]
      world = table [same table as #1 main > Module]
    Arguments [same table as #0 hit > Locals]
    Module
      tick = 5
    """
}

test "a frame's locals may be the globals that other frames share" {
  var log = Recorder {}
  log.stop_in("hit main")
  log.scopes(100, "Globals@1")
  log.scopes(101, each("Locals@1 Globals@1", "Globals@1 Locals@1"))
  log.open(1, "score=1")
  expect tree(log, from: 3).count("[same table as #0 hit > Globals]") == 2
}
