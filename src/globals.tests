import random
import ./changes
import ./hiding { Hidden }
import ./recorder { Recorder }
import ./session

// Returns a stack in which `update` called the function.
fn calling(function: Str) -> Text { "{function}@a.lua:1 update@a.lua:9" }

// Opens a frame's globals, whose handle is 1 at level 0, and 3 at level 1.
fn Recorder.globals(edit self, level: Int, entries: Str, start: Int = 0, count: Int = 0) {
  @scopes(100 + level, "Globals@{1 + 2 * level}")
  @open(1 + 2 * level, entries, start, count)
}

// Leaves out the lines about the frames themselves.
fn changes_in(log: Recorder) -> List<Text> {
  all = session.rebuild(log.text()).pauses
  changes.between(all[0], all[1], Hidden.nothing())
    .filter(change => change.path.contains(" > "))
    .map(change => "{change.verdict.name} {change.path}: {change.detail}")
}

// Returns the rows of the path's one history.
fn rows(log: Recorder, path: Str) -> List<Text> {
  log.report([path]).lines()[1..].map(line => copy line.trim())
}

test "opening the globals in a second frame loses no change" {
  var log = Recorder {}
  for (function, hp) in [("on_hit", 10), ("on_heal", 7)] {
    log.pause(stack: calling(function))
    log.globals(0, "hero=table@2")
    log.open(2, "hp={hp}")
    log.globals(1, "hero=table@4")
  }

  expect changes_in(log) == ["changed #0 on_heal > Globals > hero > hp: 10 -> 7"]
}

test "what an outer frame saw counts, and so does the value that was last asked for" {
  var log = Recorder {}
  log.pause(stack: calling("on_hit"))
  log.globals(0, "hero=table@2 score=1")
  log.assign(1, "score=5")
  log.globals(1, "hero=table@4 score=5")
  log.assign(3, "score=9")
  log.open(4, "hp=10")
  log.pause(stack: calling("on_heal"))
  log.globals(0, "hero=table@2 score=9")
  log.open(2, "hp=7")
  expect changes_in(log) == ["changed #0 on_heal > Globals > hero > hp: 10 -> 7"]
  expect rows(log, "score") == ["pause 1, line 9: 9", "earlier: 5", "pause 2, line 1: 9"]
}

test "a change is under the innermost frame that saw it, at the earlier pause if it must be" {
  var log = Recorder {}
  log.pause(stack: calling("on_hit"))
  log.globals(0, "a=1 gone=1", count: 2)
  log.globals(1, "a=1 gone=1 b=1 c=1 lost=1")
  log.stop_in("heal on_heal update")
  log.globals(1, "a=2 c=1", count: 2)
  log.globals(2, "a=2 c=1 b=2")
  log.assign(5, "c=2")
  expect changes_in(log) == [
    "changed #1 on_heal > Globals > a: 1 -> 2",
    "removed #0 on_hit > Globals > gone: 1 -> <absent>",
    "changed #2 update > Globals > b: 1 -> 2",
    "changed #2 update > Globals > c: 1 -> 2",
    "removed #2 update > Globals > lost: 1 -> <absent>",
  ]
}

test "a global that a console command removed or made counts as it was last seen" {
  var log = Recorder {}
  log.pause(stack: calling("on_hit"))
  (first, last) = each((0, 1), (1, 0))
  log.globals(first, "gone=1")
  log.exchange("evaluate", `"expression":"f()","context":"repl"`, `"result":"nil"`)
  log.globals(last, "made=1")
  log.open(1 + 2 * first, "", start: 1, count: 1)
  log.pause(stack: calling("on_hit"))
  log.globals(0, "made=1")
  expect changes_in(log) == []
}

test "a table that was replaced through another frame isn't compared or followed" {
  var log = Recorder {}
  log.pause(stack: calling("on_hit"))
  log.globals(0, "hero=table@2")
  log.open(2, "hp=10")
  log.globals(1, "hero=table@4")
  (assigned, line, row) = each(
    ("table@5", "unknown {hero}: contents not fetched at the earlier pause", "<unknown>"),
    ("nil", "changed {hero}: nil -> table", "<unknown: hero = nil>"),
  )

  log.assign(3, "hero={assigned}")
  log.pause(stack: calling("on_hit"))
  log.globals(0, "hero=table@2")
  log.open(2, "hp=7")
  expect changes_in(log) == [line]
  expect rows(log, "hero > hp") == ["pause 1: {row}", "pause 2, line 1: 7"]
}

const hero: Str = "#0 on_hit > Globals > hero"

test "a change is listed once, though a cycle and a local lead to one frame's copy" {
  var log = Recorder {}
  function = each("on_hit", "on_heal")
  for (innermost, hp) in [("on_hit", 10), (function, 7)] {
    log.pause(stack: calling(innermost))
    log.scopes(100, "Locals@9 Globals@1")
    log.open(9, "me=table@2")
    log.open(1, "_G=table@1 hero=table@2")
    log.open(2, "hp={hp}")
    log.globals(1, "_G=table@3 hero=table@4")
    log.open(4, "hp={hp}")
  }

  path = if function == "on_hit" { "Locals > me" } else { "Globals > hero" }
  expect changes_in(log) == ["changed #0 {function} > {path} > hp: 10 -> 7"]
}

test "a link that moves is relinked once, though each frame has its own copies" {
  var log = Recorder {}
  for target in [0, 1] {
    log.pause(stack: calling("f"))
    for level, bat in [10, 20] {
      log.globals(level, "bat=table@{bat} orc=table@{bat + 1} target=table@{bat + target}")
      log.open(bat, "hp=1")
      log.open(bat + 1, "hp=9")
    }
  }

  expect changes_in(log).map(line => line.replace("#0 f > Globals > ", ""))
    == ["relinked target: [bat] -> [orc]"]
}

test "another frame's page that begins at a namesake doesn't stand in for the first entry" {
  var log = Recorder {}
  for x in [1, 5] {
    log.pause(stack: calling("on_hit"))
    log.globals(0, "x={x} x=2")
    log.globals(1, "x=2", start: 1)
  }

  expect changes_in(log) == ["changed #0 on_hit > Globals > x: 1 -> 5"]
}

test "another file's globals overrule nothing" {
  var log = Recorder {}
  for score in [1, 2] {
    log.stop_in("on_hit@a.lua update@b.lua")
    log.globals(0, "score={score}")
    log.globals(1, "score=9")
  }

  expect changes_in(log) == ["changed #0 on_hit > Globals > score: 1 -> 2"]
}

// A game whose globals are `a`, `b` and `t`, a table with the same again, and so on. The editor
// opens them in any of three frames, each with handles of its own, and keeps its own account.
const table_count = 3
const names: List<Text> = ["a", "b"]

// A value is known by its table and its name.
data Account {
  frames: List<Text>,
  last: Map<(Int, Text), Text> = Map(),           // the text that was last asked for, or "<absent>"
  by_level: Map<(Int, Text, Int), Text> = Map(),  // the same, in each frame
}

fn Account.see(edit self, id: Int, name: Str, level: Int, text: Str) {
  @last[(id, name)] = text
  @by_level[(id, name, level)] = text
}

// Returns the innermost frame that saw what was last asked for.
fn Account.witness(self, id: Int, name: Text) -> Int {
  levels = List.filled_by(@frames.size, level => level)
  levels.first_where(level => @by_level.get((id, name, level)) == @last[(id, name)])
    else panic("some frame saw it")
}

fn play_pause(edit rng: random.Rng, edit log: Recorder, innermost: Str) -> Account {
  var account = Account { frames: [innermost, "update", "main"] }
  var game = Map<(Int, Text), Text>(), issued = List<(Int, Int)>()
  for id in 0..table_count {
    for name in names {
      if rng.chance(0.8) { game[(id, name)] = "{rng.below(2)}" }
    }
  }

  log.pause(stack: "{innermost}@a.lua:1 update@a.lua:2 main@a.lua:3")
  for _ in 0..rng.below(25) {
    if issued.is_empty() or rng.chance(0.2) {
      level = rng.below(3)
      log.scopes(100 + level, "Globals@{10 * level + 1}")
      issued.push_unique((level, 0))
      continue
    }

    (level, id) = issued[rng.below(issued.size)]
    handle = 10 * level + id + 1
    present = names.filter(name => game.has((id, name)))
    if rng.chance(0.2) and rng.choice(present) is some(name) {
      game[(id, name)] = "{rng.below(3)}"
      log.assign(handle, "{name}={game[(id, name)]}")
      account.see(id, name, level, game[(id, name)])
      continue
    }

    // A page is the link alone, or the whole table.
    has_link = id + 1 < table_count
    var entries: List<Text> = if has_link { ["t=table@{handle + 1}"] } else { [] }
    if has_link { issued.push_unique((level, id + 1)) }
    if has_link and rng.chance(0.4) {
      log.open(handle, entries[0], count: 1)
      continue
    }

    for name in present { entries.push("{name}={game[(id, name)]}") }
    log.open(handle, entries.join(" "))
    for name in names {
      account.see(id, name, level, game.get((id, name)) else "<absent>")
    }
  }

  account
}

test "the changes and the histories go by what any frame was last asked" (seed: u32) {
  var rng = random.new(seed), log = Recorder {}, expected = List<Text>()
  before = play_pause(edit rng, edit log, "hit")
  after = play_pause(edit rng, edit log, if seed % 2 == 0 { "hit" } else { "heal" })
  for (id, name), was in before.last {
    now = after.last.get((id, name)) else continue
    if was == "<absent>" and now == "<absent>" { continue }
    path = "t > ".repeat(id) + name
    verdict = if was == "<absent>" {
      "added"
    } else if now == "<absent>" {
      "removed"
    } else {
      "changed"
    }

    if was != now {
      seen = if verdict == "removed" { before } else { after }
      level = seen.witness(id, name)
      expected.push("{verdict} #{level} {seen.frames[level]} > Globals > {path}: {was} -> {now}")
    }

    mark = if was == now { "" } else { " [{verdict} since pause 1]" }
    expect rows(log, path).filter(line => line.starts_with("pause")) == [
      "pause 1, line {before.witness(id, name) + 1}: {was}",
      "pause 2, line {after.witness(id, name) + 1}: {now}{mark}",
    ]
  }

  expect changes_in(log).filter(line => not line.starts_with("unknown")).sorted()
    == expected.sorted()
}
