// These tests run the real main on a simulated machine.
import tasks
import server/scenarios { CommandResult, run_command, start_command }
import ./recorder { Recorder }

fn sample() -> Recorder {
  var log = Recorder {}
  log.pause("hp=3 me=table@2")
  log.open(2, "me=table@2")
  log
}

const sample_report: Str = """
  Pause 1 (log line 3): step in thread 1
    Thread 1
      #0 update at a.lua:7
        Locals
          hp = 3
          me = table
            me = table [cycle back to #0 update > Locals > me]

  """

fn with_tool(scene: fn()) {
  scenarios.run(main, autostart: false, files: [("in", sample().text())], scene)
}

test "the log comes from a file or from standard input" with scenarios {
  with_tool(() => {
    expect run_command("in") == CommandResult { stdout: sample_report }
    expect run_command("", input: sample().text()) == CommandResult { stdout: sample_report }
    expect run_command("-", input: "") == CommandResult { stdout: "The log has no pauses.\n" }
    expect run_command("x")
      == CommandResult { exit_code: 2, stderr: "retrace: \"x\": no such file or folder\n" }
    expect run_command("--wrong").exit_code == 2
    expect run_command("--help").stdout.contains("usage")
  })
}

test "what's left out is listed, and isn't an error" with scenarios {
  var log = sample()
  log.open(9, "x=1")
  refused = log.ask_page(2)
  log.refuse(refused)
  log.refuse(refused)
  _ = log.ask_page(2)
  log.event("continued")
  log.open(2, "x=1")
  left_out = """

    Left out
      log line 12: variables request 12 used a handle that its pause hadn't issued
      log line 14: variables request 14 failed: busy
      log line 16: reply to variables request 14, which wasn't waiting for one
      log line 17: variables request 17 got no readable reply
      log line 19: variables request 19 was sent outside any pause

    """
  with_tool(() => {
    expect run_command("", input: log.text()) == CommandResult { stdout: sample_report + left_out }
  })
}

test "a log that's cut short still gives its report, and exits with 1" with scenarios {
  with_tool(() => {
    outcome = run_command("", input: sample().text() + "\n" + `{"type":`)
    expect outcome.exit_code == 1
    expect outcome.stdout.starts_with(
      "{sample_report}\nLeft out\n  log line 12: unreadable message"
    )
    expect outcome.stderr == "retrace: the log has unreadable messages, which the report lists\n"
  })
}

test "a value can't forge a line of the report, or control the terminal" with scenarios {
  var log = sample()
  log.exchange("evaluate", `"expression":"a\tb"`, `"result":"\nPause 9\u001b[2J"`)
  with_tool(() => {
    expect run_command("", input: log.text()).stdout.contains(`a\tb = \nPause 9\u001b[2J`)
  })
}

// Changes one byte of a valid log, or truncates the log there.
test "damaged input doesn't hang or crash the program" (position: u16, new_byte: u8?) {
  var log = sample()
  log.pause("hp=2 me=table@2")
  log.open(2, "me=table@2", start: 1, count: 1)
  log.exchange("setVariable", `"variablesReference":1,"name":"hp"`, `"value":"9"`)
  log.exchange("evaluate", `"expression":"hp","frameId":100`, `"result":"9"`)
  var input = concat(["Content-Length: {log.lines[0].size}\r\n\r\n", log.text()])
  index = Int(position) % input.size
  if new_byte is some(byte) { input[index] = byte } else { input.truncate(index) }
  tasks.isolated(limits: tasks.Limits { cpu: :total(1s), memory: 1 << 28 }, () => {
    rebuilt = session.rebuild(input)
    _ = recorder.report_of(rebuilt)
    _ = recorder.report_of(rebuilt, ["*", "me > *"])
  })
}

test "a reader that goes away ends the tool with 141" with scenarios {
  with_tool(() => {
    process = start_command("in")
    process.close_output()
    expect process.wait_for_exit(1m) == 141
  })
}

const hit_log: [u8] = embed "../samples/hit.jsonl"
const hit_report: [u8] = embed "../samples/hit.txt"

test "the README's sample gives its report, as lines or as it was on the wire" with scenarios {
  log = hit_log.utf8_lossy()
  framed = log.lines().map(line => "Content-Length: {line.size}\r\n\r\n{line}").join("")

  // The headers move the messages to other lines.
  framed_report =
    hit_report.utf8_lossy().replace("line 1)", "line 3)").replace("line 17)", "line 35)")
  with_tool(() => {
    expect run_command("", input: log) == CommandResult { stdout: hit_report.utf8_lossy() }
    expect run_command("", input: framed) == CommandResult { stdout: framed_report }
  })
}

const readme: [u8] = embed "../README.md"

test "the README's other examples run as shown" with scenarios {
  text = readme.utf8_lossy()
  commands = text.lines().filter_map(line => line.strip_prefix("    tmp/main "))
  [_, follow, hide] = commands else panic("the README has three examples")
  scenarios.run(
    main,
    autostart: false,
    files: [("samples/hit.jsonl", hit_log.utf8_lossy())],
    () => {
      expect commands.all(command => run_command(command).exit_code == 0)
      histories = run_command(follow).stdout.lines().map(line => copy "    {line}".trim_end())
      expect text.contains(":\n\n{histories.join("\n")}\n\n")
      expect text.contains("begins with `{run_command(hide).stdout.lines()[0]}`")
    },
  )
}

test "a file from the wire may have two stops and a refused step in one pause" with scenarios {
  var log = Recorder {}
  log.event("stopped", `"reason":"exception","threadId":1,"text":"nil index"`)
  log.stop(2, "pause")
  log.stack("on_hit@hero.lua:42")
  log.stack("think@ai.lua:7", thread: 2)
  log.scopes(200, "Locals@5")
  step = log.ask("next")
  log.refuse(step)
  log.open(5, `goal=\"flee\"`)
  wire = log.lines.map(line => "Content-Length: {line.size}\r\n\r\n{line}\r\n").join("")
  stdout = """
    Pause 1 (log line 3): exception in thread 1 (nil index); pause in thread 2
      Thread 1
        #0 on_hit at hero.lua:42 <unknown: not fetched>
      Thread 2
        #0 think at ai.lua:7
          Locals
            goal = "flee"

    """
  scenarios.run(main, autostart: false, files: [("wire.log", wire)], () => {
    expect run_command("wire.log") == CommandResult { stdout }
  })
}

test "--follow prints histories in place of the pauses, in the order given" with scenarios {
  stdout = """
    -hp: never seen

    History of update > Locals > hp (a.lua, thread 1)
      pause 1, line 7: 3

    *: no change seen

    """
  with_tool(() => {
    expect run_command("--follow -hp in --follow hp --follow '*'") == CommandResult { stdout }
    expect run_command("--follow hp", input: "") == CommandResult { stdout: "hp: never seen\n" }
  })
}

test "a wrong path exits with 2" with scenarios {
  with_tool(() => {
    outcome = run_command("in --follow hp --follow " + each("'hero > '", "''", "'* > * > * > *'"))
    expect outcome.exit_code == 2 and outcome.stdout == "" and outcome.stderr.contains("--follow")
  })
}

test "--follow keeps what's left out, and the exit code" with scenarios {
  var log = Recorder {}
  log.pause("hp=10 mp=4")
  log.pause("hp=7 mp=4")
  log.assign(1, "hp=10")
  log.stop()
  log.stack("update")
  log.open(1, "hp=0 mp=0")
  log.lines.push("[1]")
  stdout = """
    History of update > Locals > hp (a.lua, thread 1)
      pause 1, line 7: 10
      pause 2, line 7: 10
        earlier: 7
      pause 3: <unknown>

    Left out
      log line 24: variables request 24 used a handle that its pause hadn't issued
      log line 26: unreadable message, taken to end the pause (must be an object)

    """
  with_tool(() => {
    outcome = run_command("--follow '*'", input: log.text())
    expect (outcome.exit_code, outcome.stdout) == (1, stdout)
  })
}

test "--hide lists its names first, even if the log has no pauses" with scenarios {
  stdout = "Hidden: hp, -hp\n\n" + sample_report.replace("        hp = 3\n", "")
  with_tool(() => {
    expect run_command("--hide hp in --hide -hp") == CommandResult { stdout }
    expect run_command("--hide hp", input: "")
      == CommandResult { stdout: "Hidden: hp\n\nThe log has no pauses.\n" }
    expect run_command("--hide hp", input: "[1]").exit_code == 1
  })
}

test "an empty name to hide exits with 2" with scenarios {
  with_tool(() => {
    outcome = run_command(each("in --hide ''", "in --hide hp --hide=", "in --hide"))
    expect outcome.exit_code == 2 and outcome.stdout == "" and outcome.stderr.contains("--hide")
  })
}
