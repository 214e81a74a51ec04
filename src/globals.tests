import ./changes
import ./hiding { Hidden }
import ./patterns
import ./recorder { Recorder }
import ./report
import ./session

// Stops in `function`, which `update` called.
fn Recorder.stop_in(edit self, function: Str) {
  @exchange("next")
  @stop()
  @stack("{function}@a.lua:1 update@a.lua:9")
}

// Opens a frame's globals, whose handle is 1 at level 0, and 3 at level 1.
fn Recorder.globals(edit self, level: Int, entries: Str, start: Int = 0, count: Int = 0) {
  @scopes(100 + level, "Globals@{1 + 2 * level}")
  @open(1 + 2 * level, entries, start, count)
}

// Leaves out the lines about the frames themselves.
fn changes_in(log: Recorder) -> List<Text> {
  all = session.rebuild(log.text()).pauses
  changes.between(all[0], all[1], Hidden.nothing())
    .filter(change => change.path.contains(" > "))
    .map(change => "{change.verdict.name} {change.path}: {change.detail}")
}

fn followed(log: Recorder, path: Str) -> List<Text> {
  var output = List<u8>()
  wanted = [patterns.parse(path)]
  report.write(session.rebuild(log.text()), wanted, Hidden.nothing(), piece => output.extend(piece))
  output.utf8_lossy().lines().map(line => copy line.trim())
}

test "opening the globals in a second frame loses no change" {
  var log = Recorder {}
  for (function, hp) in [("on_hit", 10), ("on_heal", 7)] {
    log.stop_in(function)
    log.globals(0, "hero=table@2")
    log.open(2, "hp={hp}")
    log.globals(1, "hero=table@4")
  }

  expect changes_in(log) == ["changed #0 on_heal > Globals > hero > hp: 10 -> 7"]
}

test "what an outer frame saw counts, and so does the value that was last asked for" {
  var log = Recorder {}
  log.stop_in("on_hit")
  log.globals(0, "hero=table@2 score=1")
  log.assign(1, "score=5")
  log.globals(1, "hero=table@4 score=5")
  log.assign(3, "score=9")
  log.open(4, "hp=10")
  log.stop_in("on_heal")
  log.globals(0, "hero=table@2 score=9")
  log.open(2, "hp=7")
  expect changes_in(log) == ["changed #0 on_heal > Globals > hero > hp: 10 -> 7"]
  expect followed(log, "score")[1..] == ["pause 1, line 9: 9", "earlier: 5", "pause 2, line 1: 9"]
}
