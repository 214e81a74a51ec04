// The messages of the Debug Adapter Protocol, cut down to what a report needs.
import json
import ./cuts

// A `variablesReference`. The debugger may give the same number another meaning after a resume.
pub type Handle = Int where it > 0

const max_count = 4_294_967_295  // The protocol's positions and counts have 32 bits.
pub type Count = Int where 0 <= it <= max_count

// Each side numbers its own requests, so it takes the command as well to tell two apart.
pub data CallId { seq: Int, command: Text }

pub type Message =
  | request(CallId, Request)
  | reply(CallId, Reply)
  | stopped(Stop)
  | resumed
  | invalidated
  | damaged(Damage)
  | other

pub data Stop { reason: Text, thread: Int? = none, detail: Text? = none }
pub data Damage { reason: Text, may_hide_resume: Bool }

pub type Request = inspect(Query) | resume | other

pub type Query =
  | stack(thread: Int, window: Window)
  | scopes(frame_id: Int)
  | variables(handle: Handle, filter: Filter, window: Window)
  | set_variable(handle: Handle, name: Text)
  | evaluate(expression: Text, frame_id: Int?, may_edit: Bool)

pub fn Query.may_edit(self) -> Bool { self is :set_variable(_, _) | :evaluate(_, _, true) }

// A table can be listed in three ways, and each counts its positions from 0.
pub type Filter = unfiltered | named | indexed

// The positions that a request asks for. With no count, it asks for all from `start` on.
pub data Window { start: Count = 0, count: Count? = none }

pub type Reply =
  | frames(List<StackFrame>, total: Count?)
  | variables(List<Variable>)
  | value(Reading)
  | refused(Text)
  | done

// The name of a file or a type. Two that are missing mustn't pass for the same, nor one that's
// missing for another, so there's only one way to be missing.
pub type Name = Text where not it.is_empty()

pub data StackFrame { id: Int, function: Function, line: Int }
pub data Function { name: Text, source: Name? }
pub data Variable { name: Text, reading: Reading }

// Returns true for the names that debuggers give to any function that has none.
pub fn Function.is_anonymous(self) -> Bool {
  bare = @name.strip_prefix("(")?.strip_suffix(")")
    else @name.strip_prefix("<")?.strip_suffix(">")
    else @name[..]
  bare.lower_ascii() is "" | "?" | "anonymous" | "anonymous function" | "lambda"
}

// A value as the debugger sent it.
pub data Reading {
  text: Text,
  type_name: Name?,
  handle: Handle?,
  sizes: Sizes,
  marks_cut: Bool = false,  // what that means is up to cuts.stet
}

// How many entries the debugger says that a table has.
pub data Sizes { named: Count? = none, indexed: Count? = none }

const resume_commands: List<Text> = [
  "continue", "next", "stepIn", "stepOut", "stepBack", "reverseContinue", "goto", "restartFrame",
  "restart", "terminate", "disconnect", "initialize",
]

pub fn parse(source: [u8]) -> Message {
  if source.utf8() is none { return parse(escape_stray_bytes(source)) }
  if json.has_lone_surrogate(source) { return parse_json(escape_lone_surrogates(source)) }
  parse_json(source)
}

fn parse_json(source: [u8]) -> Message {
  document = json.parse(source) catch e {
    return :damaged(Damage { reason: "{e}", may_hide_resume: true })
  }

  message = document.root()
  read_message(message) catch e {
    is_harmless = message.at("command").as_text() is some(command) and not is_resume(command)
    :damaged(Damage { reason: "{e}", may_hide_resume: not is_harmless })
  }
}

// A script's strings may hold any bytes, and some debuggers send them as they are. Spelling each
// one out keeps the message readable, and keeps different strings different.
fn escape_stray_bytes(source: [u8]) -> Text {
  var escaped = "", at = 0
  while at < source.size {
    if source.decode_char(at) is some((char, size)) {
      escaped.push_char(char)
      at += size
    } else {
      escaped.add(`\\x` + Int(source[at]).hex(2))
      at += 1
    }
  }

  escaped
}

// Others send them as halves of surrogate pairs, which would all be read as one character.
fn escape_lone_surrogates(source: [u8]) -> List<u8> {
  var escaped = List<u8>(), at = 0
  while at < source.size {
    var size = if source[at] == '\\' { 2 } else { 1 }
    match (escaped_unit(source, at), escaped_unit(source, at + unit_size)) {
      (some(0xD800..=0xDBFF), some(0xDC00..=0xDFFF)) => size = 2 * unit_size
      (some(0xD800..=0xDFFF), _) => escaped.push('\\')
      else => {}
    }

    escaped.extend(source[at..].first_items(size))
    at += size
  }

  escaped
}

const unit_size = 6  // the bytes in an escape such as \u00e9

fn escaped_unit(source: [u8], at: Int) -> Int? {
  (try (try source.slice(at, at + unit_size)).strip_prefix(`\u`)).parse_digits(16)
}

fn is_resume(command: Str) -> Bool { resume_commands.has(command) }

fn read_message(message: json.Node) -> Message {
  match message.at("type").text() {
    "request" => {
      id = CallId { seq: message.at("seq").int(), command: message.at("command").text() }
      :request(id, read_request(id.command, message.at("arguments")))
    }
    "response" => {
      id = CallId { seq: message.at("request_seq").int(), command: message.at("command").text() }
      :reply(id, read_reply(id.command, message))
    }
    "event" => read_event(message.at("event").text(), message.at("body"))
    else => fail message.at("type").error("must be request, response or event")
  }
}

fn read_event(event: Str, body: json.Node) -> Message {
  match event {
    "stopped" => :stopped(Stop {
      reason: body.at("reason").text(),
      thread: body.at("threadId").opt_int(),
      detail: body.at("text").opt_text(),
    })
    "continued" | "terminated" | "exited" => :resumed
    "invalidated" => :invalidated
    else => :other
  }
}

fn read_request(command: Str, arguments: json.Node) -> Request {
  query: Query = match command {
    "stackTrace" => :stack(
      arguments.at("threadId").int(),
      read_window(arguments.at("startFrame"), arguments.at("levels")),
    )
    "scopes" => :scopes(arguments.at("frameId").int())
    "variables" => :variables(
      arguments.at("variablesReference").int(min: 1),
      read_filter(arguments.at("filter")),
      read_window(arguments.at("start"), arguments.at("count")),
    )
    "setVariable" =>
      :set_variable(arguments.at("variablesReference").int(min: 1), arguments.at("name").text())
    "evaluate" | "setExpression" => :evaluate(
      arguments.at("expression").text(),
      arguments.at("frameId").opt_int(),
      not only_looks(arguments.at("context").opt_text()),
    )
    else => return if is_resume(command) { :resume } else { :other }
  }

  :inspect(query)
}

// An expression from anywhere else, such as the console, may be a statement that changes a table.
fn only_looks(context: Text?) -> Bool {
  context is some("watch" | "hover" | "clipboard" | "variables")
}

fn read_filter(filter: json.Node) -> Filter {
  match filter.opt_text() {
    none => :unfiltered
    some("named") => :named
    some("indexed") => :indexed
    else => fail filter.error("must be named or indexed")
  }
}

// In the protocol, a count of 0 asks for everything.
fn read_window(start: json.Node, count: json.Node) -> Window {
  asked = count.opt_int(0, max_count) else 0
  Window { start: start.opt_int(0, max_count) else 0, count: if asked > 0 { asked } else { none } }
}

fn read_reply(command: Str, message: json.Node) -> Reply {
  if not message.at("success").bool() {
    return :refused(message.at("message").opt_text() else "no reason given")
  }

  body = message.at("body")
  match command {
    "stackTrace" => :frames(
      body.at("stackFrames").list(frame => read_frame(frame)),
      read_size(body.at("totalFrames")),
    )
    "scopes" => :variables(body.at("scopes").list(scope => read_variable(scope, "")))
    "variables" => :variables(read_page(body.at("variables")))
    "evaluate" => :value(read_value(body, body.at("result").text()))
    "setVariable" | "setExpression" => :value(read_value(body, body.at("value").text()))
    else => :done
  }
}

fn read_frame(frame: json.Node) -> StackFrame {
  source = read_name(frame.at("source").at("path")) else read_name(frame.at("source").at("name"))
  StackFrame {
    id: frame.at("id").int(),
    function: Function { name: frame.at("name").text(), source },
    line: frame.at("line").opt_int() else 0,  // The protocol's own value for "no line" is 0.
  }
}

fn read_page(page: json.Node) -> List<Variable> {
  var variables = page.list(variable => read_variable(variable, variable.at("value").text()))
  cuts.flag_mark(edit variables)
  variables
}

fn read_variable(variable: json.Node, text: Str) -> Variable {
  Variable { name: variable.at("name").text(), reading: read_value(variable, text) }
}

fn read_value(value: json.Node, text: Str) -> Reading {
  Reading {
    text,
    type_name: read_name(value.at("type")),
    handle: Handle.of(value.at("variablesReference").opt_int() else 0),
    sizes: Sizes {
      named: read_size(value.at("namedVariables")),
      indexed: read_size(value.at("indexedVariables")),
    },
  }
}

// Some debuggers write an empty text for a name that they haven't got.
fn read_name(name: json.Node) -> Name? { Name.of(try name.opt_text()) }

// A negative size is a debugger's way to say that it doesn't know.
fn read_size(size: json.Node) -> Count? { Count.of(try size.opt_int(max: max_count)) }
