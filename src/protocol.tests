fn request(command: Str, arguments: Str) -> Request? {
  source = `{"type":"request","seq":1,"command":"` + command + `","arguments":` + arguments + "}"
  if parse(source) is :request(_, parsed) { parsed } else { none }
}

fn reply(command: Str, rest: Str) -> Reply? {
  source = `{"type":"response","request_seq":1,"command":"` + command + `",` + rest + "}"
  if parse(source) is :reply(_, parsed) { parsed } else { none }
}

test "a request for a page has its handle, filter and window" {
  expect request("variables", `{"variablesReference":7,"filter":"indexed","start":5,"count":2}`)
    == :inspect(:variables(7, :indexed, Window { start: 5, count: 2 }))
  expect request("variables", `{"variablesReference":7,"count":0}`)
    == :inspect(:variables(7, :unfiltered, Window {}))
}

test "every way to run the script is a resume" {
  command = each(
    "continue",
    "next",
    "stepIn",
    "stepOut",
    "stepBack",
    "goto",
    "restart",
    "reverseContinue",
    "restartFrame",
    "terminate",
    "disconnect",
    "initialize",
  )
  expect request(command, `{}`) == :resume
  expect request("threads", `{}`) == :other
  expect parse(`{"type":"event","event":"continued"}`) == :resumed
  expect parse(`{"type":"event","event":"output"}`) == :other
}

test "a console command may edit, and a watch doesn't" {
  expect request("evaluate", `{"expression":"hp","context":"watch","frameId":0}`)
    == :inspect(:evaluate("hp", 0, false))
  expect request("evaluate", `{"expression":"heal()","context":"repl"}`)
    == :inspect(:evaluate("heal()", none, true))
}

test "nor does a hover, a copy or the variables view" {
  context = each("hover", "clipboard", "variables")
  expect request("evaluate", `{"expression":"hp","context":"` + context + `"}`)
    == :inspect(:evaluate("hp", none, false))
}

test "a filter that isn't known is damage, and never the whole table" {
  expect request("variables", `{"variablesReference":7,"filter":"private"}`) is none
}

test "a reference of 0 is no handle, and a negative size is no size" {
  body = `"success":true,"body":{"result":"3","variablesReference":0,"namedVariables":-1}`
  expect reply("evaluate", body)
    == :value(Reading { text: "3", type_name: none, handle: none, sizes: Sizes {} })
}

test "a frame needs no source, and an empty one is none" {
  source =
    each("", `,"source":{"path":""}`, `,"source":{"name":""}`, `,"source":{"path":"","name":""}`)
  body = `"success":true,"body":{"stackFrames":[{"id":0,"name":"pcall","line":0` + source + "}]}"
  frame = StackFrame { id: 0, function: Function { name: "pcall", source: none }, line: 0 }
  expect reply("stackTrace", body) == :frames([frame], none)
}

test "a refusal, or a reply with no list, is never an empty table" {
  expect reply("variables", `"success":false,"message":"busy"`) == :refused("busy")
  expect reply("variables", `"success":false`) == :refused("no reason given")
  expect reply("variables", `"success":true,"body":{}`) is none
}

test "a position outside the protocol's range is damage" {
  start = each("-1", "4294967296", "9223372036854775807", "1.5")
  expect request("variables", `{"variablesReference":7,"start":` + start + "}") is none
}

test "damage may hide a resume, unless its command shows otherwise" {
  source = each(`{"type":"requ`, `[]`, `{"type":"request","command":"next"}`)
  expect parse(source) is :damaged(Damage { may_hide_resume: true, .. })
  expect parse(`{"type":"request","command":"scopes"}`)
    is :damaged(Damage { may_hide_resume: false, .. })
}

test "a byte that isn't UTF-8 is spelled out" {
  var source = copy `{"type":"event","event":"stopped","body":{"reason":"é?"}}`.bytes
  source[source.size - 4] = 0xFF
  expect parse(source) == :stopped(Stop { reason: `é\xff` })
}

test "any run of escapes is read without losing a difference" {
  escapes = [`\ud83d`, `\uDBFF`, `\ude00`, `\udc80`, `\ufffd`, `\u0041`, `\\`, "d800", `\\ud801`]
  var texts = Set<Text>()
  for first in escapes {
    for second in escapes {
      for third in escapes {
        source = "\"success\":false,\"message\":\"{first}{second}{third}\""
        some(:refused(text)) = reply("next", source) else panic("{source} is readable")
        texts.add(text)
      }
    }
  }

  expect texts.size == escapes.size.pow(3) and texts.has(`😀\udc80`) and texts.has(`\ud801AA`)
}

fn is_anonymous(name: Str) -> Bool { Function { name, source: none }.is_anonymous() }

test "a placeholder for a name is anonymous in any letter case, and in one pair of brackets" {
  name = each("", "?", "anonymous", "Anonymous Function", "LAMBDA")
  expect [name, "({name})", "<{name}>"].all(written => is_anonymous(written))
  expect not [
    "(({name}))",
    "<({name})>",
    "({name}>",
    "<{name}",
    "{name})",
    "[{name}]",
    " {name}",
  ].any(written => is_anonymous(written))
}

test "a name that only contains a placeholder is a real name" {
  expect not is_anonymous(each("lambda_loop", "<module>", "(main)", "alive?", "??", "function"))
}
