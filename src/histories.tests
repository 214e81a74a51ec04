import ./recorder { Recorder }
import ./session

// Returns the lines of a history from the log's first scope, along names with spaces between them.
fn history(log: Recorder, names: Str) -> List<Text> {
  all = session.rebuild(log.text()).pauses
  keys = names.words().map(name => Key { name })
  var lines = List<Text>()
  rows = rows_of(all, origins.gather(all)[0], keys, List.filled_by(all.size, at => at))
  print(all, keys[keys.size - 1], rows, (depth, text) => {
    lines.push("  ".repeat(depth - 1) + text.replace(", line 7", ""))
  })

  lines
}

test "a known row is compared with the last known row" {
  var log = Recorder {}
  for locals in ["hp=3", "", "hp=3", "", "", "hp=", "a=0", "a=0", "hp=1"] {
    if locals.is_empty() { log.stop() } else { log.pause(locals) }
  }

  expect history(log, "hp") == [
    "pause 1: 3",
    "pause 2: <unknown>",
    "pause 3: 3",
    "pauses 4-5: <unknown>",
    "pause 6: <blank> [changed since pause 3]",
    "pause 7: <absent> [removed since pause 6]",
    "pause 8: <absent>",
    "pause 9: 1 [added since pause 8]",
  ]
}

test "unknown rows become one only if they have the same text" {
  var log = Recorder {}
  for inner in ["u=nil", "u=nil", "u=", "u=table@3"] {
    log.pause("t=table@2")
    log.open(2, inner)
  }

  log.stop()
  expect history(log, "t u hp") == [
    "pauses 1-2: <unknown: u = nil>",
    "pause 3: <unknown: u = <blank>>",
    "pauses 4-5: <unknown>",
  ]
}

test "earlier values follow their row, latest first, and aren't compared" {
  var log = Recorder {}
  log.pause("hp=3")
  log.pause("hp=1")
  for written in ["hp=2", "hp=3"] { log.assign(1, written) }
  expect history(log, "hp") == ["pause 1: 3", "pause 2: 3", "  earlier: 2", "  earlier: 1"]
}

test "a value that only got a new handle has no earlier value" {
  var log = Recorder {}
  log.pause("t=table@2")
  log.assign(1, "t=table@3")
  expect history(log, "t") == ["pause 1: table"]
}

test "a type is a difference only if both rows have one" {
  var log = Recorder {}
  for typed in [`,"type":"number"`, `,"type":"string"`, ""] {
    log.stop()
    log.exchange("evaluate", `"expression":"a"`, `"result":"1"` + typed)
  }

  expect history(log, "a")
    == ["pause 1: 1 (number)", "pause 2: 1 (string) [changed since pause 1]", "pause 3: 1"]
}

test "a value that shows as absent isn't taken for an absence" {
  var log = Recorder {}
  log.pause("a=<absent>")
  log.pause("b=0")
  expect history(log, "a") == ["pause 1: <absent>", "pause 2: <absent> [removed since pause 1]"]
}

test "a repeated name that may be two entries is perhaps changed" {
  var log = Recorder {}
  log.pause("t=table@2")
  log.open(2, "i=1 i=2")
  log.pause("t=table@2")
  log.open(2, "i=2", start: 1)
  expect history(log, "t i") == ["pause 1: 1", "pause 2: 2 [perhaps changed since pause 1]"]
}

test "so is whatever lies below one, even an absence" {
  var log = Recorder {}
  log.pause("seen=table@2")
  log.open(2, "table=table@3 table=table@4")
  log.open(3, "hp=10 shield=1")
  log.open(4, "hp=20")
  log.pause("seen=table@2")
  log.open(2, "table=table@4", start: 1, count: 1)
  log.open(4, "hp=20")
  expect history(log, "seen table hp")
    == ["pause 1: 10", "pause 2: 20 [perhaps changed since pause 1]"]
  expect history(log, "seen table shield")
    == ["pause 1: 1", "pause 2: <absent> [perhaps changed since pause 1]"]
}
