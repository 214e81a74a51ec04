import ./recorder { Recorder }
import ./session

expect parse(["x", "b", "x", "a\tb", `a\tb`, " "]).names.keys() == ["x", "b", `a\tb`, " "]
expect parse(["x", ""]) fails EmptyName {}

// Returns what's shown of all the first pause's tables.
fn shown(log: Recorder, names: [Text]) -> List<Text> {
  hidden = parse(names)
  keys = session.rebuild(log.text()).pauses[0].tables.flat_map(seen => hidden.shown_keys(seen))
  keys.map(key => labels.of_key(key))
}

test "a name hides all of its entries, and no scope" {
  var log = Recorder {}
  log.pause("x=1 Locals=2 x=3")
  expect shown(log, ["x"]) == ["Locals", "Locals"]
  expect shown(log, ["Locals"]) == ["Locals", "x", "x (#2)"]
  expect shown(log, ["x (#2)", "X", " x", "*", "Locals > x"]) == ["Locals", "x", "Locals", "x (#2)"]
}

test "a name is given as it's printed" {
  var log = Recorder {}
  log.pause(`a\tb=1 \udc80=2 hp=3`)
  for expression in ["hp > 0", "hp (#2)", "*"] {
    log.exchange("evaluate", "\"expression\":\"{expression}\"", `"result":"1"`)
  }

  expect shown(log, [each(`a\tb`, "a\tb"), `\udc80`, "hp > 0", "hp (#2)", "*"]) == ["Locals", "hp"]
}

fn cluttered() -> Recorder {
  var log = Recorder {}
  for (dt, hp, count) in [("0.016", 10, 1), ("0.017", 7, 2)] {
    log.stop_in("f@a.lua:1", "dt={dt} hero=table@2", reason: "breakpoint")
    log.open(2, "__index=table@3 hp={hp} dt={dt}")
    log.open(3, "new=function count={count}")
    log.exchange("continue")
  }

  log
}

test "a hidden name is left out of the trees and the changes, at any depth" {
  expect cluttered().report(hidden: ["dt", "__index"]) == """
    Hidden: dt, __index

    Pause 1 (log line 1): breakpoint in thread 1
      Thread 1
        #0 f at a.lua:1
          Locals
            hero = table
              hp = 10

    Pause 2 (log line 14): breakpoint in thread 1
      Thread 1
        #0 f at a.lua:1
          Locals
            hero = table
              hp = 7

    Changes from pause 1 to pause 2
      changed  #0 f > Locals > hero > hp: 10 -> 7

    """
}

test "a star skips hidden names, but a path may spell one out" {
  paths = ["hero > *", "dt", "hero > * > count", "hero > __index > *"]
  expect cluttered().report(paths, hidden: ["dt", "__index"]) == """
    Hidden: dt, __index

    History of f > Locals > hero > hp (a.lua, thread 1)
      pause 1, line 1: 10
      pause 2, line 1: 7 [changed since pause 1]

    History of f > Locals > dt (a.lua, thread 1)
      pause 1, line 1: 0.016
      pause 2, line 1: 0.017 [changed since pause 1]

    hero > * > count: never seen

    History of f > Locals > hero > __index > count (a.lua, thread 1)
      pause 1, line 1: 1
      pause 2, line 1: 2 [changed since pause 1]

    """
}

test "only whole names are hidden, and each is listed once" {
  var log = Recorder {}
  log.stop_in("f@a.lua:1", "x=1 X=2 x=3 xp=4 f=function Locals=5 axis=x", reason: "breakpoint")
  expect log.report(hidden: ["x", "Locals", "f", "x", "*", "zz"]) == """
    Hidden: x, Locals, f, *, zz

    Pause 1 (log line 1): breakpoint in thread 1
      Thread 1
        #0 f at a.lua:1
          Locals
            X = 2
            xp = 4
            axis = x

    """
}

test "a table of hidden entries isn't empty, and hidden changes are none seen" {
  var log = Recorder {}
  for dt, last in ["(*temporary)=1", "dt=5"] {
    log.stop_in("f@a.lua:1", "clock=table@2 bag=table@3 {last}", reason: "breakpoint")
    log.open(2, "dt={dt + 1}")
    log.open(3, "")
    log.exchange("continue")
  }

  expect log.report(hidden: ["dt", "(*temporary)"]) == """
    Hidden: dt, (*temporary)

    Pause 1 (log line 1): breakpoint in thread 1
      Thread 1
        #0 f at a.lua:1
          Locals
            clock = table
            bag = table <empty>

    Pause 2 (log line 14): breakpoint in thread 1
      Thread 1
        #0 f at a.lua:1
          Locals
            clock = table
            bag = table <empty>

    Changes from pause 1 to pause 2
      none seen

    """
}

// The value is written as in "2" or "table@7".
fn Recorder.watch(edit self, expression: Str, value: Str) {
  body = recorder.fields("={value}").replace(`"value"`, `"result"`)
  @exchange(
    "evaluate",
    "\"expression\":\"{expression}\",\"frameId\":100,\"context\":\"watch\"",
    body,
  )
}

test "earlier values and expressions are hidden too" {
  var log = Recorder {}
  log.stop_in("f@a.lua:1", "dt=1 hp=10", reason: "breakpoint")
  log.assign(1, "dt=2")
  log.assign(1, "hp=99")
  log.watch("dt", "2")
  log.watch("dt * 2", "4")
  expect log.report(hidden: ["dt"]) == """
    Hidden: dt

    Pause 1 (log line 1): breakpoint in thread 1
      Thread 1
        #0 f at a.lua:1
          Locals
            hp = 99
            hp (earlier) = 10
          Evaluated
            dt * 2 = 4

    """
}

test "a failed request for a hidden table is still listed as left out" {
  var log = Recorder {}
  log.stop_in("f@a.lua:1", "__index=table@2 bag=table@3", reason: "breakpoint")
  call = log.ask_page(2)
  log.refuse(call)
  expect log.report(hidden: ["__index"]) == """
    Hidden: __index

    Pause 1 (log line 1): breakpoint in thread 1
      Thread 1
        #0 f at a.lua:1
          Locals
            bag = table <unknown: not fetched>

    Left out
      log line 8: variables request 8 failed: busy

    """
}

test "a table that a hidden entry shares is printed and compared under its other name" {
  var log = Recorder {}
  for count in [1, 2] {
    log.stop_in("f@a.lua:1", "__index=table@2 hero=table@3", reason: "breakpoint")
    log.open(2, "count={count} me=table@2")
    log.open(3, "class=table@2")
    log.exchange("continue")
  }

  expect log.report(hidden: ["__index"]).ends_with("""
            hero = table
              class = table
                count = 2
                me = table [cycle back to #0 f > Locals > hero > class]

    Changes from pause 1 to pause 2
      changed  #0 f > Locals > hero > class > count: 1 -> 2

    """)
}

test "a link that leaves a hidden table has its values compared" {
  var log = Recorder {}
  for target in [2, 3] {
    log.stop_in("f@a.lua:1", "bat=table@2 orc=table@3 target=table@{target}", reason: "breakpoint")
    log.open(2, "hp=1")
    log.open(3, "hp=9")
    log.exchange("continue")
  }

  expect log.report(hidden: [each("bat", "orc")])
    .ends_with("to pause 2\n  changed  #0 f > Locals > target > hp: 1 -> 9\n")
}

test "a scope is compared, and may be removed, though its name is hidden" {
  var log = Recorder {}
  log.stop_in("f@a.lua:1", "hp=1", reason: "breakpoint")
  log.scopes(100, "Locals@1 Block@2")
  log.exchange("continue")
  log.stop_in("f@a.lua:1", "hp=2", reason: "breakpoint")
  expect log.report(hidden: ["Locals", "Block"]) == "Hidden: Locals, Block\n\n" + log.report()
}

test "headings and remarks stay when every entry under them is hidden" {
  var log = Recorder {}
  log.stop_in("f@a.lua:1", "clock=table@2:3+0", reason: "breakpoint")
  log.open(2, "dt=1", count: 1)
  log.watch("dt", "1")
  expect log.report(hidden: ["dt"]).lines().last_items(3).map(line => line.trim())
    == ["clock = table", "<unknown: at least 2 more not fetched>", "Evaluated"]
}
