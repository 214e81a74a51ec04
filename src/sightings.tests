import ./recorder { Recorder }
import ./session

// Looks from the first pause's innermost frame, along names with spaces between them.
fn seen(log: Recorder, names: Str) -> Text {
  pause = session.rebuild(log.text()).pauses[0]
  keys = "Locals {names}".words().map(name => Key { name })
  match look(pause.tables, pause.stacks[1].frames[0].scopes, keys) {
    :value(value, _) => value.text
    :absent => "absent"
    :unknown(none) => "unknown"
    :unknown(some(end)) => "ends at {end.key.name}"
  }
}

test "a path passes through a cycle" {
  var log = Recorder {}
  log.pause("t=table@2")
  log.open(2, "me=table@2 hp=3")
  expect seen(log, "t me me hp") == "3"
  expect seen(log, "t me") == "table"
}

test "only a complete table shows that a name is absent" {
  var log = Recorder {}
  log.pause("whole=table@2 part=table@3 shut=table@4:0+0 n=nil")
  log.open(2, "a=1")
  log.open(3, "a=1", count: 1)
  expect ["whole b", "lost b", "part b", "shut b", "n b"].map(names => seen(log, names))
    == ["absent", "absent", "unknown", "unknown", "ends at n"]
}

test "a path doesn't pass through an earlier value" {
  var log = Recorder {}
  log.pause("t=table@2")
  log.open(2, "hp=3")
  log.assign(1, "t=table@3")
  expect seen(log, "t hp") == "unknown"
}
