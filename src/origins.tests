import ./recorder { Recorder }
import ./session

const x: List<Key> = [Key { name: "x" }]

// Lists each origin by its heading, with the pauses that opened it.
fn gathered(log: Str) -> List<Text> {
  gather(session.rebuild(log).pauses).map(origin => {
    heading = origin.heading(origin.starts.values()[0][0], x)
    "{heading.trim_prefix("History of ")} {origin.starts.keys()}"
  })
}

test "locals stay with their call, and globals with their file and thread" {
  var log = Recorder {}
  log.pause("x=1", stack: "hit", scopes: "Locals@1 Globals@2")
  log.pause("x=1", stack: "draw", scopes: "Locals@1 global@2")
  log.pause("x=1", stack: "hit@b.lua", scopes: "Globals@1")
  log.pause("x=1", stack: "hit", thread: 2, scopes: "Globals@1")
  log.pause("x=1", stack: "hit", scopes: "Locals@1")
  expect gathered(log.text()) == [
    "hit > Locals > x (a.lua, thread 1) [0, 4]",
    "Globals > x (a.lua, thread 1) [0, 1]",
    "draw > Locals > x (a.lua, thread 1) [1]",
    "Globals > x (b.lua, thread 1) [2]",
    "Globals > x (a.lua, thread 2) [3]",
  ]
}

test "globals with no source file stay with their function" {
  var log = Recorder {}
  for function in ["hit", "draw", "hit"] { log.pause("x=1", stack: function, scopes: "Globals@1") }
  expect gathered(log.text().replace(`"path"`, `"origin"`))
    == ["hit > Globals > x (thread 1) [0, 2]", "draw > Globals > x (thread 1) [1]"]
}

test "a second scope of globals, or a scope named Evaluated, hides nothing" {
  var log = Recorder {}
  log.pause("x=1", stack: "hit", scopes: "Globals@1 Globals@2 Evaluated@3")
  log.exchange("evaluate", `"expression":"x"`, `"result":"1"`)
  log.exchange("evaluate", `"expression":"x","frameId":100`, `"result":"1"`)
  expect gathered(log.text()) == [
    "Globals > x (a.lua, thread 1) [0]",
    "Globals (#2) > x (a.lua, thread 1) [0]",
    "hit > Evaluated > x (a.lua, thread 1) [0]",
    "hit > Evaluated > x (a.lua, thread 1) [0]",
    "Evaluated > x [0]",
  ]
}

test "a global comes from the innermost frame that saw what was last asked for" {
  var log = Recorder {}
  log.stop_in("hit@a.lua:1 update@a.lua:2")
  log.scopes(101, "Globals@2")
  log.open(2, "x=outer")
  log.scopes(100, "Globals@1")
  (inner, count, is_asked_again, expected) = each(
    ("x=inner", 1, false, "inner at 1"),
    ("y=0", 0, false, "absent at 1"),
    ("y=0", 1, false, "outer at 2"),
    ("x=inner", 1, true, "outer at 2"),
    ("y=0", 0, true, "outer at 2"),
    ("x=outer", 1, true, "outer at 1"),
  )

  log.open(1, inner, count: count)
  if is_asked_again { log.open(2, "x=outer") }
  all = session.rebuild(log.text()).pauses
  known = gather(all)
  (sighting, start) = look(known[0].starts[0], all[0].tables, x)
  text = if sighting is :value(value, _) { value.text } else { "{sighting}".trim_prefix(":") }
  expect "{text} at {start?.line else 0}" == expected
}
