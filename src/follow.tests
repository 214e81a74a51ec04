// Fixed examples of what --follow prints. main.tests tries the option itself, and
// follow_model.tests checks the histories of random logs.
import ./recorder { Recorder }

test "a change is marked across pauses that didn't fetch the value" {
  var log = Recorder {}
  log.pause("hero=table@2", stack: "on_hit@hero.lua:42")
  log.open(2, "hp=10")
  log.pause("amount=3", stack: "apply_armor@armor.lua:7 on_hit@hero.lua:42")
  log.pause("hero=table@2", stack: "on_hit@hero.lua:43")
  for line in [44, 45] {
    log.pause("hero=table@2", stack: "on_hit@hero.lua:{line}")
    log.open(2, "hp=7")
  }

  expect log.report(["hero > hp", "amount", "hero > mp"]) == """
    History of on_hit > Locals > hero > hp (hero.lua, thread 1)
      pause 1, line 42: 10
      pauses 2-3: <unknown>
      pause 4, line 44: 7 [changed since pause 1]
      pause 5, line 45: 7

    History of apply_armor > Locals > amount (armor.lua, thread 1)
      pause 1: <unknown>
      pause 2, line 7: 3
      pauses 3-5: <unknown>

    hero > mp: never seen

    """
}

test "a value is absent only where a complete table lacks a name" {
  var log = Recorder {}
  log.pause("dt=1", stack: "on_hit@hero.lua:40")
  for (line, entries, count) in [(41, "hp=10 shield=2", 0), (42, "hp=10", 1), (43, "hp=10", 0)] {
    log.pause("hero=table@2", stack: "on_hit@hero.lua:{line}")
    log.open(2, entries, count: count)
  }

  for line in [44, 45] { log.pause("hero=nil", stack: "on_hit@hero.lua:{line}") }
  log.stop()
  log.pause("hero=table@2", stack: "on_hit@hero.lua:46")
  log.open(2, "shield=5", count: 1)
  for edit line in log.lines { line = line.replace(`"shield"`, `"shield","type":"number"`) }
  expect log.report(["hero > shield"]) == """
    History of on_hit > Locals > hero > shield (hero.lua, thread 1)
      pause 1, line 40: <absent>
      pause 2, line 41: 2 (number) [added since pause 1]
      pause 3: <unknown>
      pause 4, line 43: <absent> [removed since pause 2]
      pauses 5-6: <unknown: hero = nil>
      pause 7: <unknown>
      pause 8, line 46: 5 (number) [added since pause 4]

    """
}

test "a star prints only what changed, and a path passes through shared tables" {
  var log = Recorder {}
  for foes in ["[1]=table@3 [2]=table@4 [3]=table@5", "", "[1]=table@3 [2]=table@4"] {
    log.pause("foes=table@2", stack: "on_hit@hero.lua:42")
    count = foes.words().count()
    if count == 0 { continue }
    log.open(2, foes, count: count)
    log.open(3, "hp=5 team=red target=table@4")
    log.open(4, "hp={if count == 3 { 8 } else { 0 }} team=red target=table@4")
    if count == 3 { log.open(5, "hp=1") }
  }

  around = "foes > [1] > target > target > hp"
  expect log.report(["foes > * > hp", "foes > * > team", around, "* > * > * > gold"]) == """
    History of on_hit > Locals > foes > [2] > hp (hero.lua, thread 1)
      pause 1, line 42: 8
      pause 2: <unknown>
      pause 3, line 42: 0 [changed since pause 1]

    foes > * > team: no change seen

    History of on_hit > Locals > foes > [1] > target > target > hp (hero.lua, thread 1)
      pause 1, line 42: 8
      pause 2: <unknown>
      pause 3, line 42: 0 [changed since pause 1]

    * > * > * > gold: never seen

    """
}

test "recursive and anonymous frames continue the histories that they match" {
  var log = Recorder {}
  log.pause("n=1", stack: "walk@path.lua:5 walk@path.lua:8", reason: "breakpoint")
  log.scopes(101, "Locals@2")
  log.open(2, "n=2")
  log.pause("n=30", stack: "?@hero.lua:10", reason: "breakpoint")
  log.pause(stack: "?@hero.lua:11")
  log.pause("n=31", stack: "?@hero.lua:12")
  log.pause("n=3", stack: "walk@path.lua:9")
  log.pause("n=99", stack: "?@hero.lua:90")
  log.pause("n=32", stack: "?@hero.lua:12", reason: "breakpoint")
  expect log.report(["n"]) == """
    History of walk > Locals > n (path.lua, thread 1)
      pause 1, line 5: 1
      pauses 2-7: <unknown>

    History of walk > Locals > n (path.lua, thread 1)
      pause 1, line 8: 2
      pauses 2-4: <unknown>
      pause 5, line 9: 3 [changed since pause 1]
      pauses 6-7: <unknown>

    History of ? > Locals > n (hero.lua, thread 1)
      pause 1: <unknown>
      pause 2, line 10: 30
      pause 3: <unknown>
      pause 4, line 12: 31 [changed since pause 2]
      pauses 5-6: <unknown>
      pause 7, line 12: 32 [changed since pause 4]

    History of ? > Locals > n (hero.lua, thread 1)
      pauses 1-5: <unknown>
      pause 6, line 90: 99
      pause 7: <unknown>

    """
}

test "globals and expressions have histories of their own" {
  var log = Recorder {}
  for (functions, score) in [
    ("on_hit@hero.lua:42", 0),
    ("draw@hud.lua:3", 77),
    ("on_coin@hero.lua:60 update@hero.lua:12", 5),
  ] {
    log.pause(stack: functions)
    for level in 0..functions.words().count() { log.scopes(100 + level, "globals@1") }
    log.open(1, "score={score}")
    result = "\"result\":\"{score}\""
    if score != 77 { log.exchange("evaluate", `"expression":"score"`, result) }
    if score == 0 {
      log.exchange("evaluate", `"expression":"score","frameId":100`, result)
    }
  }

  expect log.report(["score"]) == """
    History of globals > score (hero.lua, thread 1)
      pause 1, line 42: 0
      pause 2: <unknown>
      pause 3, line 60: 5 [changed since pause 1]

    History of on_hit > Evaluated > score (hero.lua, thread 1)
      pause 1, line 42: 0
      pauses 2-3: <unknown>

    History of Evaluated > score
      pause 1: 0
      pause 2: <unknown>
      pause 3: 5 [changed since pause 1]

    History of globals > score (hud.lua, thread 1)
      pause 1: <unknown>
      pause 2, line 3: 77
      pause 3: <unknown>

    """
}

test "a repeated name is followed in each thread" {
  var log = Recorder {}
  log.pause("x=1 x=2", stack: "on_hit@hero.lua:42")
  log.pause("x=8 x=9", stack: "on_hit@hero.lua:42", thread: 2)
  log.pause("x=1 x=3", stack: "on_hit@hero.lua:43")
  log.pause(stack: "on_hit@hero.lua:44")
  log.scopes(100, "Locals@1")
  log.open(1, "x=4 x=5", start: 1, count: 2)
  expect log.report(["x (#2)"]) == """
    History of on_hit > Locals > x (#2) (hero.lua, thread 1)
      pause 1, line 42: 2
      pause 2: <unknown>
      pause 3, line 43: 3 [changed since pause 1]
      pause 4, line 44: 5 [perhaps changed since pause 3]

    History of on_hit > Locals > x (#2) (hero.lua, thread 2)
      pause 1: <unknown>
      pause 2, line 42: 9
      pauses 3-4: <unknown>

    """
}

test "a name is given as it's printed, and only a star reaches one with the separator" {
  var log = Recorder {}
  for value in 1..=2 {
    log.pause(`a\tb=\u001b`, stack: "f@a.lua:0")
    log.exchange("evaluate", `"expression":"a > b"`, "\"result\":\"{value}\"")
  }

  expect log.report([`a\tb`, "a > b", "*"]) == """
    History of f > Locals > a\\tb (a.lua, thread 1)
      pause 1: \\u001b
      pause 2: \\u001b

    a > b: never seen

    History of Evaluated > a > b
      pause 1: 1
      pause 2: 2 [changed since pause 1]

    """
}

test "what only an earlier stack or an earlier value held is never seen" {
  var log = Recorder {}
  log.pause("t=table@2", stack: "f")
  log.open(2, "hp=1")
  if each("stack", "value") == "stack" { log.stack("g") } else { log.assign(1, "t=nil") }
  expect log.report(["t > hp", "t (earlier)"]) == "t > hp: never seen\n\nt (earlier): never seen\n"
}

test "a scope that's no longer listed is unknown" {
  var log = Recorder {}
  log.pause("i=1", stack: "f")
  log.pause(stack: "f")
  log.scopes(100, "Globals@1")
  log.open(1, "a=0")
  expect log.report(["i"]).ends_with("pause 1, line 7: 1\n  pause 2: <unknown>\n")
}

test "a history shows the mark of a cut, and what lies past it is unknown" {
  var log = Recorder {}
  for entries in ["a=1 b=2", "a=1 more=..."] {
    log.pause("t=table@2", stack: "f@a.lua:1")
    log.open(2, entries)
  }

  expect log.report(["t > b", "t > more"]) == """
    History of f > Locals > t > b (a.lua, thread 1)
      pause 1, line 1: 2
      pause 2: <unknown>

    History of f > Locals > t > more (a.lua, thread 1)
      pause 1, line 1: <absent>
      pause 2, line 1: ... [added since pause 1]

    """
}
