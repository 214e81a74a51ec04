// Plays a debugger that numbers each frame's scopes from 1, and answers for the frame that it was
// last asked about. Each value is named after the scope that it's really in.
import random
import ./recorder { Call, Recorder }
import ./session

// The log has no stack for the last of these. One handle is a scope of globals in some frames only.
const frames: List<(Int, Text, List<Text>)> = [
  (100, "hit", ["Locals", "Upvalues", "Globals"]),
  (101, "update", ["Locals", "Upvalues", "GLOBAL"]),
  (102, "pcall", ["Varargs"]),
  (200, "think", ["Locals", "Varargs", "Upvalues"]),
  (300, "lost", ["Locals", "Upvalues", "Globals"]),
]

// A reply that's on its way.
data Late { call: Call, body: Text }

data Debugger {
  rng: random.Rng,
  log: Recorder = Recorder {},
  late: List<Late> = [],
  meanings: Map<Int, Text> = Map(),  // the scope that each handle stands for now
  shown: List<Text> = [],
  left_out: List<Int> = [],
}

fn scope_name(function: Str, scope: Str) -> Text {
  if scope is "Globals" | "GLOBAL" { "globals" } else { "{function}.{scope}" }
}

fn Debugger.fetch_scopes(edit self) {
  (id, function, scopes) = frames[@rng.below(frames.size)]
  call = @log.ask_scopes(id)
  has_failed = @rng.chance(0.2)
  if has_failed or function == "lost" { @left_out.push(call.seq) }
  if has_failed {
    if @rng.chance(0.5) { @log.refuse(call) }
    return
  }

  var written = List<Text>()
  for at, scope in scopes {
    @meanings[at + 1] = scope_name(function, scope)
    written.push("{scope}@{at + 1}")
  }

  @late.push(Late { call, body: `"scopes":` + recorder.listed(written.join(" ")) })
}

// Fetches or assigns an entry that no other request has.
fn Debugger.fetch_value(edit self) {
  handle = @rng.between(1, 3)
  name = "{@meanings[handle]}/{@log.lines.size}"
  reply = if @rng.chance(0.7) {
    Late { call: @log.ask_page(handle), body: `"variables":` + recorder.listed("{name}=0") }
  } else {
    call = @log.ask("setVariable", "\"variablesReference\":{handle},\"name\":\"{name}\"")
    Late { call, body: `"value":"0"` }
  }

  if name.starts_with("lost") { @left_out.push(reply.call.seq) } else { @shown.push(name) }
  @late.push(reply)
}

fn Debugger.deliver(edit self) {
  reply = @late.remove(@rng.below(@late.size))
  @log.answer(reply.call, reply.body)
}

test "each value is printed once, in the scope that it was fetched from" (seed: u32) {
  var debugger = Debugger { rng: random.new(seed) }
  debugger.log.stop()
  debugger.log.stack("hit update pcall")
  debugger.log.stack("think", thread: 2)
  debugger.log.scopes(100, "Locals@1 Upvalues@2 Globals@3")
  debugger.meanings = Map.of_pairs([(1, "hit.Locals"), (2, "hit.Upvalues"), (3, "globals")])
  for _ in 0..debugger.rng.below(60) {
    match debugger.rng.below(3) {
      0 => debugger.fetch_scopes()
      1 => debugger.fetch_value()
      else => if not debugger.late.is_empty() { debugger.deliver() }
    }
  }

  debugger.log.exchange("continue")
  while not debugger.late.is_empty() { debugger.deliver() }
  rebuilt = session.rebuild(debugger.log.text())

  var function = "", scope = "", shown = List<Text>()
  for line in recorder.report_of(rebuilt).lines() {
    words = line.words().list()
    match line.size - line.trim_start().size {
      4 => function = words[1]
      6 => scope = scope_name(function, words[0])
      8 if words[0] != "<unknown:" => {
        expect words[0].cut('/').0 == scope
        shown.push(words[0])
      }
      else => {}
    }
  }

  expect shown.sorted() == debugger.shown.sorted()
  expect rebuilt.omissions.map(omission => omission.line) == debugger.left_out
}
