// Writes logs for tests, as an editor and a debugger would, and turns them into reports.
import json
import ./hiding
import ./patterns
import ./report
import ./session { Session }

pub data Recorder { lines: List<Text> = [], session_start: Int = 0 }
pub data Call { seq: Int, command: Text }

pub fn Recorder.text(self) -> Text { @lines.join("\n") }

// Returns what the program prints for the log, given those paths to follow and names to hide.
pub fn Recorder.report(self, followed: [Str] = [], hidden: [Text] = []) -> Text {
  report_of(session.rebuild(@text()), followed, hidden)
}

pub fn report_of(rebuilt: Session, followed: [Str] = [], hidden: [Text] = []) -> Text {
  var output = List<u8>()
  paths = followed.map(path => patterns.parse(path))
  report.write(rebuilt, paths, hiding.parse(hidden), piece => output.extend(piece))
  output.utf8_lossy()
}

pub fn Recorder.event(edit self, name: Str, body: Str = "") {
  @lines.push(`{"type":"event","event":"` + name + `","body":{` + body + "}}")
}

pub fn Recorder.ask(edit self, command: Str, arguments: Str = "") -> Call {
  seq = @lines.size + 1 - @session_start
  head = `{"type":"request","seq":` + "{seq}" + `,"command":"` + command
  @lines.push(head + `","arguments":{` + arguments + "}}")
  Call { seq, command }
}

fn Recorder.respond(edit self, call: Call, rest: Str) {
  head = `{"type":"response","request_seq":` + "{call.seq}" + `,"command":"` + call.command
  @lines.push(head + `",` + rest + "}")
}

pub fn Recorder.answer(edit self, call: Call, body: Str = "") {
  @respond(call, `"success":true,"body":{` + body + "}")
}

pub fn Recorder.refuse(edit self, call: Call) { @respond(call, `"success":false,"message":"busy"`) }

pub fn Recorder.exchange(edit self, command: Str, arguments: Str = "", body: Str = "") {
  call = @ask(command, arguments)
  @answer(call, body)
}

// Begins a session, whose requests are numbered afresh.
pub fn Recorder.initialize(edit self) {
  @session_start = @lines.size
  @exchange("initialize")
}

pub fn Recorder.stop(edit self, thread: Int = 1, reason: Str = "step") {
  @event("stopped", "\"reason\":\"{reason}\",\"threadId\":{thread}")
}

// Fetches a stack, innermost first. A function is written "update", "update@enemy.lua" or
// "update@enemy.lua:20", with + for a space. Its frame's id is 100 times its thread, plus its
// level.
pub fn Recorder.stack(edit self, functions: Str, thread: Int = 1, levels: Int = 0) {
  @stack_page(functions, 100 * thread, thread, 0, levels)
}

pub fn Recorder.stack_page(
  edit self,
  functions: Str,
  first_id: Int,
  thread: Int = 1,
  start: Int = 0,
  levels: Int = 0,
  total: Int? = none,
) {
  var frames = List<Text>()
  for offset, function in functions.words().list() {
    (name, place) = function.cut('@')
    (source, line) = (place else "a.lua").cut(':')
    frame = json.object()
      .put("id", first_id + offset)
      .put("name", name.replace("+", " "))
      .put("line", (line else "7").to_int() else panic("a line is a number"))
    frames.push(frame.object("source", json.object().put("path", source)).finish())
  }

  arguments = "\"threadId\":{thread},\"startFrame\":{start},\"levels\":{levels}"
  announced = total.map(size => ",\"totalFrames\":{size}") else ""
  @exchange("stackTrace", arguments, `"stackFrames":[` + frames.join(",") + "]" + announced)
}

// Entries are written as in "hp=3 bag=table@7", where 7 is a handle. "bag=table@7:2+5" also
// announces 2 named entries and 5 indexed ones, and either number may be left out.
pub fn listed(written: Str) -> Text {
  "[" + written.words().map(word => `{` + fields(word) + "}").join(",") + "]"
}

pub fn fields(written: Str) -> Text {
  (entry, reference) = written.cut('@')
  (name, value) = entry.cut('=')
  (handle, sizes) = (reference else "0").cut(':')
  (named, indexed) = (sizes else "").cut('+')
  var text = "\"name\":\"{name}\",\"value\":\"{value else ""}\",\"variablesReference\":{handle}"
  if named.to_int() is some(size) { text.add(",\"namedVariables\":{size}") }
  if (indexed else "").to_int() is some(size) { text.add(",\"indexedVariables\":{size}") }
  text
}

pub fn Recorder.ask_scopes(edit self, frame_id: Int) -> Call {
  @ask("scopes", `"frameId":` + "{frame_id}")
}

pub fn Recorder.scopes(edit self, frame_id: Int, written: Str) {
  call = @ask_scopes(frame_id)
  @answer(call, `"scopes":` + listed(written))
}

pub fn Recorder.ask_page(edit self, handle: Int, start: Int = 0, count: Int = 0) -> Call {
  @ask("variables", "\"variablesReference\":{handle},\"start\":{start},\"count\":{count}")
}

pub fn Recorder.send_page(edit self, call: Call, written: Str) {
  @answer(call, `"variables":` + listed(written))
}

pub fn Recorder.open(edit self, handle: Int, written: Str, start: Int = 0, count: Int = 0) {
  call = @ask_page(handle, start, count)
  @send_page(call, written)
}

pub fn Recorder.open_filtered(
  edit self,
  handle: Int,
  filter: Str,
  written: Str,
  start: Int = 0,
  count: Int = 0,
) {
  window = "\"start\":{start},\"count\":{count}"
  call = @ask("variables", "\"variablesReference\":{handle},\"filter\":\"{filter}\",{window}")
  @send_page(call, written)
}

pub fn Recorder.assign(edit self, handle: Int, written: Str) {
  arguments = "\"variablesReference\":{handle},\"name\":\"{written.cut('=').0}\""
  @exchange("setVariable", arguments, fields(written))
}

// Stops, and fetches the stack. Given `entries`, it also fetches the innermost frame's scopes, and
// opens each to find those entries.
pub fn Recorder.stop_in(
  edit self,
  stack: Str,
  entries: Str? = none,
  reason: Str = "step",
  thread: Int = 1,
  scopes: Str = "Locals@1",
) {
  @stop(thread, reason)
  @stack(stack, thread)
  written = entries else return
  @scopes(100 * thread, scopes)
  for scope in scopes.words() {
    @open(scope.cut('@').1?.to_int() else panic("a scope has a handle"), written)
  }
}

// Resumes, and then does as `stop_in`.
pub fn Recorder.pause(
  edit self,
  entries: Str? = none,
  stack: Str = "update",
  reason: Str = "step",
  thread: Int = 1,
  scopes: Str = "Locals@1",
) {
  @exchange("continue")
  @stop_in(stack, entries, reason, thread, scopes)
}
