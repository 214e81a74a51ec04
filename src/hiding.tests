import ./recorder { Recorder }
import ./session

expect parse(["x", "b", "x", "a\tb", `a\tb`, " "]).names.keys() == ["x", "b", `a\tb`, " "]
expect parse(["x", ""]) fails EmptyName {}

// Returns what's shown of all the first pause's tables.
fn shown(log: Recorder, names: [Text]) -> List<Text> {
  hidden = parse(names)
  keys = session.rebuild(log.text()).pauses[0].tables.flat_map(seen => hidden.shown_keys(seen))
  keys.map(key => labels.of_key(key))
}

test "a name hides all of its entries, and no scope" {
  var log = Recorder {}
  log.pause("x=1 Locals=2 x=3")
  expect shown(log, ["x"]) == ["Locals", "Locals"]
  expect shown(log, ["Locals"]) == ["Locals", "x", "x (#2)"]
  expect shown(log, ["x (#2)", "X", " x", "*", "Locals > x"]) == ["Locals", "x", "Locals", "x (#2)"]
}

test "a name is given as it's printed" {
  var log = Recorder {}
  log.pause(`a\tb=1 \udc80=2 hp=3`)
  for expression in ["hp > 0", "hp (#2)", "*"] {
    log.exchange("evaluate", "\"expression\":\"{expression}\"", `"result":"1"`)
  }

  expect shown(log, [each(`a\tb`, "a\tb"), `\udc80`, "hp > 0", "hp (#2)", "*"]) == ["Locals", "hp"]
}
