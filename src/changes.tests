import random
import ./recorder { Recorder }
import ./session

fn changes(log: Recorder) -> List<Text> {
  found = session.rebuild(log.text()).pauses
  between(found[0], found[1], Hidden.nothing()).map(change => {
    "{change.verdict.name} {change.path}: {change.detail}".replace("#0 update > Locals > ", "")
  })
}

test "whole tables show what was changed, removed and added" {
  var log = Recorder {}
  log.pause("hp=3 mana=1 shield=2")
  log.pause("hp=2 mana=1 stun=true")
  expect changes(log)
    == ["changed hp: 3 -> 2", "removed shield: 2 -> <absent>", "added stun: <absent> -> true"]
}

test "tables are matched by path when their handles are swapped" {
  var log = Recorder {}
  for (hero, orc) in [(2, 3), (3, 2)] {
    log.pause("hero=table@{hero} orc=table@{orc}")
    log.open(hero, "hp=9")
    log.open(orc, "hp=1")
  }

  expect changes(log).is_empty()
}

test "entries outside the fetched pages are unknown" {
  var log = Recorder {}
  log.pause("t=table@2")
  log.open(2, "1=a 2=b", count: 2)
  log.pause("t=table@2")
  log.open(2, "2=x 3=c", start: 1, count: 2)
  expect changes(log)
    == ["changed t > 2: b -> x", "unknown t > 1: a -> <unknown>", "unknown t > 3: <unknown> -> c"]
}

test "a table that wasn't opened again is unknown" {
  var log = Recorder {}
  log.pause("t=table@2")
  log.open(2, "x=1")
  log.pause(each("t=table@2", "t=table"))
  if each(false, true) {
    call = log.ask_page(2)
    if each(false, true) { log.refuse(call) }
  }

  expect changes(log) == ["unknown t: contents not fetched at the later pause"]
}

test "a change inside a cycle is listed once" {
  var log = Recorder {}
  for hp in [3, 2] {
    log.pause("t=table@2")
    log.open(2, "me=table@2 hp={hp}")
  }

  expect changes(log) == ["changed t > hp: 3 -> 2"]
}

test "a link that moves between two tables is listed, though both look alike" {
  var log = Recorder {}
  for target in [2, 3] {
    log.pause("bat=table@2 orc=table@3 target=table@{target}")
    log.open(2, "hp=1")
    log.open(3, "hp=9")
  }

  expect changes(log) == ["relinked target: [bat] -> [orc]"]
}

test "the locals of another function or thread aren't compared" {
  var log = Recorder {}
  (function, thread) = each(("draw", 1), ("update", 2))
  log.pause("x=1")
  log.stop()
  log.stack(function, thread)
  log.scopes(100 * thread, "Locals@1")
  log.open(1, "x=2")
  expect changes(log) == [
    "unknown #0 {function}: no matching frame at the earlier pause",
    "unknown #0 update: no matching frame at the later pause",
  ]
}

test "a watch is compared by its type too, and is never removed" {
  var log = Recorder {}
  log.stop()
  log.exchange("evaluate", `"expression":"a"`, `"result":"1","type":"number"`)
  log.exchange("evaluate", `"expression":"b"`, `"result":"2"`)
  log.stop()
  log.exchange("evaluate", `"expression":"a"`, `"result":"1","type":"string"`)
  expect changes(log)
    == ["changed Evaluated > a: 1 (number) -> 1 (string)", "unknown Evaluated > b: 2 -> <unknown>"]
}

test "globals are compared across the functions of one file" {
  var log = Recorder {}
  source = each("a.lua", "b.lua")
  for (stack, score) in [("update", 1), ("hit@{source} update", 2)] {
    log.stop_in(stack, "score={score}", scopes: "Globals@1")
  }

  log.scopes(101, "Globals@2")
  new_frame = "unknown #0 hit: no matching frame at the earlier pause"
  if source == "a.lua" {
    expect changes(log) == ["changed #0 hit > Globals > score: 1 -> 2", new_frame]
  } else {
    expect changes(log)
      == [new_frame, "unknown #1 update > Globals: contents not fetched at the later pause"]
  }
}

test "an assignment to a new name doesn't stand in for an entry that wasn't fetched" {
  var log = Recorder {}
  log.pause("t=table@2")
  log.open(2, "a=1 b=2")
  log.pause("t=table@2:2+0")
  log.open(2, "a=1", count: each(0, 1))
  log.assign(2, "z=9")
  expect changes(log) == ["added t > z: <absent> -> 9", "unknown t > b: 2 -> <unknown>"]
}

// Sends an assignment or a console command, which may fail or get no reply.
fn send_edit(edit log: Recorder) {
  call = match each("assignment", "console", "expression") {
    "assignment" => log.ask("setVariable", `"variablesReference":1,"name":"n"`)
    "console" => log.ask("evaluate", `"expression":"f()","context":"repl"`)
    else => log.ask("setExpression", `"expression":"t.a"`)
  }

  outcome = each("done", "refused", "unanswered")
  if outcome == "done" { log.answer(call, `"result":"0","value":"0"`) }
  if outcome == "refused" { log.refuse(call) }
}

fn changes_in_t(log: Recorder) -> List<Text> { changes(log).filter(line => line.contains(" t > ")) }

test "an entry that an edit moves out of the next page is unknown" {
  var log = Recorder {}
  log.pause("n=0 t=table@2")
  log.open(2, "a=1 b=2 c=3 d=4")
  log.pause("n=0 t=table@2")
  log.open(2, "a=1 b=2", count: 2)
  send_edit(edit log)  // This removes a.
  log.open(2, "d=4", start: 2, count: 2)
  expect changes_in_t(log) == ["unknown t > c: 3 -> <unknown>"]
}

test "so is one that moves while a command runs, or when the debugger says that values changed" {
  var log = Recorder {}
  log.pause("t=table@2")
  log.open(2, "a=1 b=2 c=3")
  log.pause("t=table@2")
  if each("slow command", "event") == "event" {
    log.open(2, "a=1", count: 1)
    log.event("invalidated")
  } else {
    command = log.ask("evaluate", `"expression":"t.a=nil","context":"repl"`)
    log.open(2, "a=1", count: 1)
    log.answer(command, `"result":"nil"`)
  }

  log.open(2, "c=3", start: 1)
  expect changes_in_t(log) == ["unknown t > b: 2 -> <unknown>"]
}

test "a size that was announced before an edit doesn't mark the end" {
  var log = Recorder {}
  log.pause("n=0 t=table@2")
  log.open(2, "a=1 b=2 c=3")
  log.pause("n=0 t=table@2:2+0")
  send_edit(edit log)  // This puts a back.
  log.open(2, "a=1 b=2", count: 2)
  expect changes_in_t(log) == ["unknown t > c: 3 -> <unknown>"]
}

test "a table that's fetched whole on either side of an edit is complete" {
  var log = Recorder {}
  log.pause("n=0 t=table@2")
  log.open(2, "a=1 b=2 c=3")
  log.pause("n=0 t=table@2:2+0")
  (first, second) = each(("a=1", "a=1 b=2"), ("a=1 b=2", "a=1"))
  log.open(2, first, count: first.words().count())
  send_edit(edit log)
  log.open(1, "n=0 t=table@2:2+0")
  log.open(2, second, count: second.words().count())
  expect changes_in_t(log) == ["removed t > c: 3 -> <absent>"]
}

test "globals that a matching frame has at both pauses are listed once" {
  var log = Recorder {}
  log.stop_in("update", "score=1", scopes: "Globals@1")
  log.stop_in("hit update")
  for level in 0..2 {
    log.scopes(100 + level, "Globals@{1 + level}")
    log.open(1 + level, "score=2")
  }

  expect changes(log) == [
    "changed #0 hit > Globals > score: 1 -> 2",
    "unknown #0 hit: no matching frame at the earlier pause",
  ]
}

test "a change in a shared table is listed at its shortest path" {
  var log = Recorder {}
  locals = each("near=table@2 far=table@3", "far=table@3 near=table@2")
  for hp in [3, 2] {
    log.pause(locals)
    log.open(2, "orc=table@5")
    log.open(3, "cave=table@4")
    log.open(4, "orc=table@5")
    log.open(5, "hp={hp}")
  }

  expect changes(log) == ["changed near > orc > hp: 3 -> 2"]
}

test "a type that one reply leaves out is no change, but an empty text is" {
  var log = Recorder {}
  typed = each(0, 1)
  for at, locals in ["name=orc", "name="] {
    log.pause(locals)
    log.exchange(
      "evaluate",
      `"expression":"a"`,
      `"result":"1"` + if at == typed { `,"type":"number"` } else { "" },
    )
  }

  expect changes(log) == ["changed name: orc -> <blank>"]
}

test "sizes of 0 don't make a table complete, once a page has shown that it has entries" {
  var log = Recorder {}
  log.pause("t=table@2:0+0")
  log.open(2, "a=1 b=2")
  log.pause("t=table@2:0+0")
  log.open(2, "a=1", count: 1)
  expect changes(log) == ["unknown t > b: 2 -> <unknown>"]
}

test "a named entry doesn't stand in for an indexed one that was announced and never sent" {
  var log = Recorder {}
  for items in ["1=a 2=b 3=c", "1=a 2=b"] {
    log.pause("t=table@2:+3")
    log.open_filtered(2, "named", "n=3")
    log.open_filtered(2, "indexed", items)
  }

  expect changes(log) == ["unknown t > 3: c -> <unknown>"]
}

test "a scope's new handle after a console command hides no change" {
  var log = Recorder {}
  log.pause("hp=10")
  log.pause("hp=7")
  log.exchange("evaluate", `"expression":"print(hp)","context":"repl"`, `"result":"nil"`)
  log.scopes(100, "Locals@2")
  expect changes(log)
    == ["changed hp: 10 -> 7", "unknown Evaluated: contents not fetched at the earlier pause"]
}

test "a page that begins at the second entry of a name lists no false change" {
  var log = Recorder {}
  log.pause("t=table@2")
  log.open(2, "i=1 i=2")
  log.pause("t=table@2")
  log.open(2, "i=2", start: 1)
  expect changes(log) == [
    "unknown t > i: 1 -> 2, which may be two entries with one name",
    "unknown t > i (#2): 2 -> <unknown>",
  ]
}

test "a table that stays the same has no changes, however its repeated names are paged" (
  seed: u32,
) {
  var rng = random.new(seed), log = Recorder {}, whole = List<Text>()
  for at in 0..6 {
    whole.push(if rng.chance(0.5) { "i={at}" } else { "j={at}" })
  }

  // One pause starts by fetching it all, since only a page that repeats a name can show that.
  informed = rng.below(2)
  for pause in 0..2 {
    log.pause("t=table@2")
    if pause == informed { log.open(2, whole.join(" ")) }
    for _ in 0..rng.below(4) {
      (start, count) = (rng.below(6), 1 + rng.below(3))
      sent = whole[start..].first_items(count).join(" ")
      if rng.chance(0.7) {
        log.open(2, sent, start, count)
      } else {
        log.open_filtered(2, "named", sent, start, count)
      }
    }
  }

  expect changes(log).filter(line => not line.starts_with("unknown")) == []
}

test "an entry with a repeated name is changed, if it's counted from the top or hasn't moved" {
  var log = Recorder {}
  log.pause("t=table@2")
  log.open(2, "a=0 i=1 i=2")
  log.pause("t=table@2")
  log.open(2, "i=1 i=5", start: each(0, 1))
  expect changes(log).has("changed t > i (#2): 2 -> 5")
}

test "strings that differ in half a surrogate pair are changed" {
  var log = Recorder {}
  log.pause(`packet=\udc80`)
  log.pause(`packet=\udc81`)
  expect changes(log) == [`changed packet: \udc80 -> \udc81`]
}

test "two recursive calls aren't compared by a total that grows with each page" {
  var log = Recorder {}
  for n in [25, 26] {
    log.stop()
    log.stack_page("fill@a.lua:3", 100, levels: 1, total: 11)
    log.stack_page("fill@a.lua:5 fill@a.lua:5", 101, start: 1, levels: 2, total: 13)
    log.scopes(100, "Locals@1")
    log.open(1, "n={n}")
  }

  expect changes(log) == [
    "unknown #0 fill: no matching frame at the earlier pause",
    "unknown #0 fill: no matching frame at the later pause",
  ]
}

test "two anonymous functions aren't compared by a total that's one more than was fetched" {
  var log = Recorder {}
  for (line, locals) in [(10, "a=1"), (50, "b=1")] {
    log.stop()
    log.stack_page("?@a.lua:{line}", 100, levels: 1, total: 2)
    log.scopes(100, "Locals@1")
    log.open(1, locals)
  }

  expect changes(log) == [
    "unknown #0 ?: no matching frame at the earlier pause",
    "unknown #0 ?: no matching frame at the later pause",
  ]
}

// Fetches a page from a debugger that sends at most `cap` entries, and then a mark if it had more.
// Returns the entries that were sent.
fn open_capped(edit log: Recorder, whole: [Text], start: Int, count: Int, cap: Int) -> List<Text> {
  asked = whole[min(start, whole.size)..].first_items(if count == 0 { whole.size } else { count })
  mark = if asked.size > cap { " more=...@9" } else { "" }
  log.open(2, asked.first_items(cap).join(" ") + mark, start, count)
  copy asked.first_items(cap)
}

test "however its replies are cut, a table that stays the same differs only in what was fetched" (
  seed: u32,
) {
  var rng = random.new(seed), log = Recorder {}, fetched = List<Set<Text>>()
  whole = List.filled_by(rng.between(1, 5), at => "n{at}=0")
  for _ in 0..2 {
    var sent = Set<Text>()
    log.pause(if rng.chance(0.5) { "t=table@2" } else { "t=table@2:{whole.size}+0" })
    for _ in 0..=rng.below(3) {
      start = max(rng.between(-3, 4), 0)
      sent.extend(open_capped(edit log, whole, start, rng.below(5), rng.below(6)))
    }

    fetched.push(sent)
  }

  lost = fetched[0].difference(fetched[1]).map(each => "unknown t > {each[..2]}: 0 -> <unknown>")
  found = fetched[1].difference(fetched[0]).map(each => "unknown t > {each[..2]}: <unknown> -> 0")
  expect changes(log).sorted() == (lost + found).sorted()
}

test "a cut reply doesn't make a table complete, but a later page with the rest does" {
  var log = Recorder {}
  log.pause("t=table@2")
  log.open(2, "a=1 b=2 c=3 d=4")
  log.pause(each("t=table@2", "t=table@2:3+0"))
  (first, last, expected) = each(
    (("a=1 b=2 more=...", 0), ("c=3", 2), "removed t > d: 4 -> <absent>"),
    (("a=1 b=2 c=3", 0), ("a=1 b=2 more=...", 0), "removed t > d: 4 -> <absent>"),
    (("c=3", 2), ("a=1 b=2 more=...", 0), "unknown t > d: 4 -> <unknown>"),
    (("a=1 b=2 c=3 more=...", 0), ("", 3), "unknown t > d: 4 -> <unknown>"),
  )

  for (entries, start) in [first, last] { log.open(2, entries, start) }
  expect changes(log) == [expected]
}

test "only a last entry with just that name and value marks a cut" {
  var log = Recorder {}
  log.pause("a=1 b=2")
  log.pause(each("more=... a=1", "a=1 more=..", "a=1 More=...", "a=1 rest=..."))
  expect changes(log) is ["removed b: 2 -> <absent>", added] and added.starts_with("added")
}

test "a real entry named more may lie past a cut" {
  var log = Recorder {}
  log.pause("a=1 more=5")
  log.pause("a=1 more=...")
  expect changes(log) == ["unknown more: 5 -> <unknown>"]
}

test "its contents aren't compared with what's under the mark" {
  var log = Recorder {}
  log.pause("more=table@5")
  log.open(5, "x=1")
  log.pause("more=...@5")
  log.open(5, "y=1")
  expect changes(log) == ["unknown more: table -> <unknown>"]
}

test "what's opened under the mark of a cut is compared" {
  var log = Recorder {}
  for c in [3, 4] {
    log.pause("a=1 more=...@5")
    log.open(5, "c={c}")
  }

  expect changes(log) == ["changed more > c: 3 -> 4"]
}

test "two tables with one name get one line, and none below it" {
  var log = Recorder {}
  log.pause("seen=table@2")
  log.open(2, "table=table@3 table=table@4")
  log.open(3, "hp=10 shield=1")
  log.open(4, "hp=20")
  log.pause("seen=table@2")
  text = each("table", "other")
  log.open(2, "table={text}@4", start: 1, count: 1)
  log.open(4, "hp=20")
  expect changes(log) == [
    "unknown seen > table: table -> {text}, which may be two entries with one name",
    "unknown seen > table (#2): table -> <unknown>",
  ]
}

test "a table's change is listed, though two variables pass over it" {
  var log = Recorder {}
  (a, b, c) = ("table:0xA@3", "table:0xB@4", "table:0xC@5")
  for (prev, cur, hp) in [(a, b, 20), (b, c, 15)] {
    log.pause("prev={prev} cur={cur} units=table:0xU@2")
    log.open(2, "[1]={a} [2]={b} [3]={c}")
    for at, each_hp in [10, hp, 30] { log.open(3 + at, "hp={each_hp}") }
  }

  expect changes(log) == [
    "changed prev: table:0xA -> table:0xB",
    "changed cur: table:0xB -> table:0xC",
    "changed prev > hp: 10 -> 15",
    "changed cur > hp: 20 -> 30",
    "changed units > [2] > hp: 20 -> 15",
  ]
}

test "so is one further down, when two locals are swapped" {
  var log = Recorder {}
  (a, b) = ("0xA@3", "0xB@4")
  for (attacker, defender, gold) in [(a, b, 1), (b, a, 2)] {
    log.pause("attacker={attacker} defender={defender} units=0xU@2")
    log.open(2, "[1]={a} [2]={b}")
    for unit in [3, 4] { log.open(unit, "bag=table@{unit + 2}") }
    log.open(5, "gold={gold}")
    log.open(6, "gold=9")
  }

  expect changes(log).filter(line => line.contains("units"))
    == ["changed units > [1] > bag > gold: 1 -> 2"]
}

test "so is one in a list whose own text changed" {
  var log = Recorder {}
  for (locals, hp) in [
    ("prev=0xA@3 cur=0xB@4 units=list(2)@2", 20),
    ("prev=0xB@4 cur=0xA@3 units=list(3)@2", 15),
  ] {
    log.pause(locals)
    log.open(2, "[2]=0xB@4")
    log.open(3, "hp=10")
    log.open(4, "hp={hp}")
  }

  expect changes(log).last() == "changed units > [2] > hp: 20 -> 15"
}
