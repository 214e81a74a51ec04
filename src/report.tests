// Fixed examples: small logs, and the reports that they give.
import ./recorder { Call, Recorder }

test "pauses in which nothing was fetched say so" {
  var log = Recorder {}
  log.stop()
  log.event("stopped", `"reason":"exception","text":"nil index"`)
  expect log.report() == """
    Pause 1 (log line 1): step in thread 1
      <unknown: no stack was fetched>

    Pause 2 (log line 2): exception (nil index)
      <unknown: no stack was fetched>

    Changes from pause 1 to pause 2
      none seen

    """
}

test "two anonymous functions in one file aren't compared" {
  var log = Recorder {}
  log.stop_in("?@hero.lua:10", "dt=0.016 hp=10", reason: "breakpoint")
  log.exchange("continue")
  log.stop_in("?@hero.lua:90", `item=\"key\" hp=3`, reason: "breakpoint")
  expect log.report() == """
    Pause 1 (log line 1): breakpoint in thread 1
      Thread 1
        #0 ? at hero.lua:10
          Locals
            dt = 0.016
            hp = 10

    Pause 2 (log line 10): breakpoint in thread 1
      Thread 1
        #0 ? at hero.lua:90
          Locals
            item = "key"
            hp = 3

    Changes from pause 1 to pause 2
      unknown  #0 ?: no matching frame at the earlier pause
      unknown  #0 ?: no matching frame at the later pause

    """
}

test "an anonymous function is compared at the same line, or after a step at the same depth" {
  var log = Recorder {}
  log.stop_in("<lambda>@hero.lua:10", "hp=10", reason: "breakpoint")
  log.exchange("continue")
  log.stop_in("<lambda>@hero.lua:10", "hp=9", reason: "breakpoint")
  log.exchange("next")
  log.stop_in("<lambda>@hero.lua:11", "hp=8")
  log.exchange("next")
  log.stop_in("<lambda>@hero.lua:90 each@hero.lua:5", "hp=1")
  expect log.report() == """
    Pause 1 (log line 1): breakpoint in thread 1
      Thread 1
        #0 <lambda> at hero.lua:10
          Locals
            hp = 10

    Pause 2 (log line 10): breakpoint in thread 1
      Thread 1
        #0 <lambda> at hero.lua:10
          Locals
            hp = 9

    Changes from pause 1 to pause 2
      changed  #0 <lambda> > Locals > hp: 10 -> 9

    Pause 3 (log line 19): step in thread 1
      Thread 1
        #0 <lambda> at hero.lua:11
          Locals
            hp = 8

    Changes from pause 2 to pause 3
      changed  #0 <lambda> > Locals > hp: 9 -> 8

    Pause 4 (log line 28): step in thread 1
      Thread 1
        #0 <lambda> at hero.lua:90
          Locals
            hp = 1
        #1 each at hero.lua:5 <unknown: not fetched>

    Changes from pause 3 to pause 4
      unknown  #0 <lambda>: no matching frame at the earlier pause
      unknown  #0 <lambda>: no matching frame at the later pause

    """
}

test "the globals and the caller of two anonymous functions are still compared" {
  var log = Recorder {}
  for (line, tick) in [(10, 1), (90, 2)] {
    log.stop_in(
      "(Anonymous+Function)@hero.lua:{line} lambda_loop@hero.lua:{tick}",
      reason: "breakpoint",
    )
    log.scopes(100, "Locals@1 Globals@2")
    log.open(1, "x={tick}")
    log.open(2, "score={100 * tick}")
    log.scopes(101, "Locals@3")
    log.open(3, "tick={tick}")
    log.exchange("continue")
  }

  expect log.report() == """
    Pause 1 (log line 1): breakpoint in thread 1
      Thread 1
        #0 (Anonymous Function) at hero.lua:10
          Locals
            x = 1
          Globals
            score = 100
        #1 lambda_loop at hero.lua:1
          Locals
            tick = 1

    Pause 2 (log line 16): breakpoint in thread 1
      Thread 1
        #0 (Anonymous Function) at hero.lua:90
          Locals
            x = 2
          Globals
            score = 200
        #1 lambda_loop at hero.lua:2
          Locals
            tick = 2

    Changes from pause 1 to pause 2
      changed  #0 (Anonymous Function) > Globals > score: 100 -> 200
      changed  #1 lambda_loop > Locals > tick: 1 -> 2
      unknown  #0 (Anonymous Function): no matching frame at the earlier pause
      unknown  #0 (Anonymous Function): no matching frame at the later pause

    """
}

const hit_stack: Str = "on_hit@hero.lua:4 update@hero.lua:20"

test "two frames whose locals have one handle keep their own" {
  var log = Recorder {}
  log.stop_in(hit_stack, "damage=3 i=1", reason: "breakpoint")
  log.scopes(101, "Locals@1")
  log.open(1, "dt=0.016 i=7")
  log.exchange("continue")
  log.stop_in(hit_stack, "damage=3 i=1", reason: "breakpoint")
  log.exchange("continue")
  expect log.report() == """
    Pause 1 (log line 1): breakpoint in thread 1
      Thread 1
        #0 on_hit at hero.lua:4
          Locals
            damage = 3
            i = 1
        #1 update at hero.lua:20
          Locals
            dt = 0.016
            i = 7

    Pause 2 (log line 14): breakpoint in thread 1
      Thread 1
        #0 on_hit at hero.lua:4
          Locals
            damage = 3
            i = 1
        #1 update at hero.lua:20 <unknown: not fetched>

    Changes from pause 1 to pause 2
      unknown  #1 update: contents not fetched at the later pause

    """
}

test "a late page and a second visit add to their frame's scope, and globals stay shared" {
  var log = Recorder {}
  scopes = "Locals@1 Upvalues@2 Globals@3"
  log.stop_in(hit_stack, reason: "breakpoint")
  log.scopes(100, scopes)
  late = log.ask_page(1, count: 2)
  log.scopes(101, scopes)
  log.open(1, "dt=0.016")
  log.open(2, `world=\"cave\"`)
  log.open(3, "score=100")
  log.send_page(late, "damage=3 hero=table@10")
  log.scopes(100, scopes)
  log.open(1, "i=1", start: 2, count: 2)
  log.open(10, "hp=10")
  expect log.report() == """
    Pause 1 (log line 1): breakpoint in thread 1
      Thread 1
        #0 on_hit at hero.lua:4
          Locals
            damage = 3
            hero = table
              hp = 10
            i = 1
          Upvalues <unknown: not fetched>
          Globals
            score = 100
        #1 update at hero.lua:20
          Locals
            dt = 0.016
          Upvalues
            world = "cave"
          Globals [same table as #0 on_hit > Globals]

    """
}

test "an assignment stays in its frame when another frame's scopes are refused" {
  var log = Recorder {}
  log.stop_in(hit_stack, "i=1", reason: "breakpoint")
  log.scopes(101, "Locals@1")
  log.open(1, "i=7")
  refused = log.ask_scopes(100)
  log.refuse(refused)
  log.assign(1, "i=8")
  expect log.report() == """
    Pause 1 (log line 1): breakpoint in thread 1
      Thread 1
        #0 on_hit at hero.lua:4
          Locals
            i = 1
        #1 update at hero.lua:20
          Locals
            i = 8
            i (earlier) = 7

    Left out
      log line 12: scopes request 12 failed: busy

    """
}

test "the locals of a frame whose stack was lost aren't shown under another frame" {
  var log = Recorder {}
  log.stop_in(hit_stack, "i=1", reason: "breakpoint")
  log.scopes(200, "Locals@1")
  log.open(1, "i=7")
  expect log.report() == """
    Pause 1 (log line 1): breakpoint in thread 1
      Thread 1
        #0 on_hit at hero.lua:4
          Locals
            i = 1
        #1 update at hero.lua:20 <unknown: not fetched>

    Left out
      log line 8: scopes request 8 used a handle that its pause hadn't issued
      log line 10: variables request 10 used a handle that its pause hadn't issued

    """
}

test "a reply whose request was lost doesn't answer one from an earlier session" {
  var log = Recorder {}
  for function in ["f@a.lua:1", "g@b.lua:1"] {
    log.initialize()
    log.stop_in(function, reason: "breakpoint")
    log.scopes(100, "Locals@1")
    if function.starts_with("f") { _ = log.ask_page(1) }
  }

  log.send_page(Call { seq: 8, command: "variables" }, "y=2")
  expect log.report() == """
    Pause 1 (log line 3): breakpoint in thread 1
      Thread 1
        #0 f at a.lua:1
          Locals <unknown: not fetched>

    Pause 2 (log line 11): breakpoint in thread 1
      Thread 1
        #0 g at b.lua:1
          Locals <unknown: not fetched>

    Changes from pause 1 to pause 2
      unknown  #0 g: no matching frame at the earlier pause
      unknown  #0 f: no matching frame at the later pause

    Left out
      log line 8: variables request 8 got no readable reply
      log line 16: reply to variables request 8, which wasn't waiting for one

    """
}

test "an empty path or type counts as missing" {
  var log = Recorder {}
  for (place, locals) in [
    ("hero.lua:4", "hp=10 shield=2"),
    ("door.lua:9", "hp=99~ open=true"),
    ("door.lua:10", "hp=99~number open=false"),
  ] {
    log.stop_in("update@{place}", locals, reason: "breakpoint")
    log.exchange("next")
  }

  for edit line in log.lines {
    line = line.replace(`"path":`, `"path":"","name":`).replace("~", `","type":"`)
  }

  expect log.report() == """
    Pause 1 (log line 1): breakpoint in thread 1
      Thread 1
        #0 update at hero.lua:4
          Locals
            hp = 10
            shield = 2

    Pause 2 (log line 10): breakpoint in thread 1
      Thread 1
        #0 update at door.lua:9
          Locals
            hp = 99
            open = true

    Changes from pause 1 to pause 2
      unknown  #0 update: no matching frame at the earlier pause
      unknown  #0 update: no matching frame at the later pause

    Pause 3 (log line 19): breakpoint in thread 1
      Thread 1
        #0 update at door.lua:10
          Locals
            hp = 99 (number)
            open = false

    Changes from pause 2 to pause 3
      changed  #0 update > Locals > open: true -> false

    """
}

test "the entries past a cut are unknown, and its mark is only in the tree" {
  var log = Recorder {}
  log.pause("t=table@2")
  log.open(2, "a=1 b=2", count: 2)
  log.open(2, "c=3", start: 2, count: 2)
  log.pause("t=table@2")
  log.open(2, "a=1 b=2 more=...@5")
  expect log.report().ends_with("""
            t = table
              a = 1
              b = 2
              more = ... <unknown: not fetched>
              <unknown: any other entries>

    Changes from pause 1 to pause 2
      unknown  #0 update > Locals > t > c: 3 -> <unknown>

    """)
}

test "filtered pages add up to a whole table once they reach its announced sizes" {
  var log = Recorder {}
  for size in [5, 3] {
    log.stop_in("f@a.lua:1", "path=table@2:1+{size}", reason: "breakpoint")
    log.open_filtered(2, "named", "owner=table@2")
    log.open_filtered(2, "indexed", "[1]=1 [2]=2", count: 2)
    if size == 3 {
      log.open_filtered(2, "indexed", "[2]=2 [3]=3", start: 1, count: 2)
    }

    log.exchange("continue")
  }

  expect log.report() == """
    Pause 1 (log line 1): breakpoint in thread 1
      Thread 1
        #0 f at a.lua:1
          Locals
            path = table
              owner = table [cycle back to #0 f > Locals > path]
              [1] = 1
              [2] = 2
              <unknown: at least 3 more not fetched>

    Pause 2 (log line 14): breakpoint in thread 1
      Thread 1
        #0 f at a.lua:1
          Locals
            path = table
              owner = table [cycle back to #0 f > Locals > path]
              [1] = 1
              [2] = 2
              [3] = 3

    Changes from pause 1 to pause 2
      unknown  #0 f > Locals > path > [3]: <unknown> -> 3

    """
}

test "a link that moves is shown in both trees, and listed in place of its values" {
  var log = Recorder {}
  for target in [2, 3] {
    log.stop_in("f@a.lua:1", "orc=table@2 wolf=table@3 target=table@{target}", reason: "breakpoint")
    log.open(2, "hp=9")
    log.open(3, "hp=4")
    log.exchange("continue")
  }

  expect log.report() == """
    Pause 1 (log line 1): breakpoint in thread 1
      Thread 1
        #0 f at a.lua:1
          Locals
            orc = table
              hp = 9
            wolf = table
              hp = 4
            target = table [same table as #0 f > Locals > orc]

    Pause 2 (log line 14): breakpoint in thread 1
      Thread 1
        #0 f at a.lua:1
          Locals
            orc = table
              hp = 9
            wolf = table
              hp = 4
            target = table [same table as #0 f > Locals > wolf]

    Changes from pause 1 to pause 2
      relinked #0 f > Locals > target: [#0 f > Locals > orc] -> [#0 f > Locals > wolf]

    """
}

test "a console command between two pages leaves the rest of their table unknown" {
  var log = Recorder {}
  log.stop_in("f@a.lua:1", "t=table@2", reason: "breakpoint")
  log.open(2, "a=1 b=2 c=3 d=4")
  log.exchange("continue")
  log.stop_in("f@a.lua:1", "t=table@2", reason: "breakpoint")
  log.open(2, "a=1 b=2", count: 2)
  log.exchange("evaluate", `"expression":"t.a=nil","context":"repl"`, `"result":"nil"`)
  log.open(2, "d=4", start: 2, count: 2)
  expect log.report() == """
    Pause 1 (log line 1): breakpoint in thread 1
      Thread 1
        #0 f at a.lua:1
          Locals
            t = table
              a = 1
              b = 2
              c = 3
              d = 4

    Pause 2 (log line 12): breakpoint in thread 1
      Thread 1
        #0 f at a.lua:1
          Locals
            t = table
              a = 1
              b = 2
              d = 4
              <unknown: any other entries>
      Evaluated
        t.a=nil = nil

    Changes from pause 1 to pause 2
      unknown  #0 f > Locals > t > c: 3 -> <unknown>
      unknown  Evaluated: contents not fetched at the earlier pause

    """
}

test "a global's change is under the frame whose value counts, and a removal under the earlier" {
  var log = Recorder {}
  stack = "on_hit@a.lua:1 update@a.lua:9"
  log.stop_in(stack, reason: "breakpoint")
  log.scopes(101, "Globals@3")
  log.open(3, `score=1 boss=\"orc\"`)
  log.exchange("continue")
  log.stop_in(stack, reason: "breakpoint")
  for (frame_id, handle) in [(100, 1), (101, 3)] {
    log.scopes(frame_id, "Globals@{handle}")
    log.open(handle, "score=2")
  }

  log.assign(3, "score=9")
  expect log.report() == """
    Pause 1 (log line 1): breakpoint in thread 1
      Thread 1
        #0 on_hit at a.lua:1 <unknown: not fetched>
        #1 update at a.lua:9
          Globals
            score = 1
            boss = "orc"

    Pause 2 (log line 10): breakpoint in thread 1
      Thread 1
        #0 on_hit at a.lua:1
          Globals
            score = 2
        #1 update at a.lua:9
          Globals
            score = 9
            score (earlier) = 2

    Changes from pause 1 to pause 2
      changed  #1 update > Globals > score: 1 -> 9
      removed  #1 update > Globals > boss: "orc" -> <absent>
      unknown  #0 on_hit: contents not fetched at the earlier pause

    """
}

test "a late reply is shown at its own pause, and a request after the resume is left out" {
  var log = Recorder {}
  log.stop_in("f@a.lua:1", `say=a\nb\u001b[2J bag=table@2`, reason: "breakpoint")
  late = log.ask_page(2)
  log.exchange("continue")
  log.open(2, "gold=99")
  log.stop_in("f@a.lua:1", "say= bag=table@2", reason: "breakpoint")
  log.send_page(late, "gold=5")
  expect log.report() == """
    Pause 1 (log line 1): breakpoint in thread 1
      Thread 1
        #0 f at a.lua:1
          Locals
            say = a\\nb\\u001b[2J
            bag = table
              gold = 5

    Pause 2 (log line 13): breakpoint in thread 1
      Thread 1
        #0 f at a.lua:1
          Locals
            say ={" "}
            bag = table <unknown: not fetched>

    Changes from pause 1 to pause 2
      changed  #0 f > Locals > say: a\\nb\\u001b[2J -> <blank>
      unknown  #0 f > Locals > bag: contents not fetched at the later pause

    Left out
      log line 11: variables request 11 was sent outside any pause

    """
}

test "a thread that moved on before it stopped has its latest stack printed first" {
  var log = Recorder {}
  for (thread, reason, line) in [(1, "breakpoint", 3), (2, "pause", 8)] {
    log.stop(thread, reason)
    log.stack_page("think@ai.lua:{line}", first_id: thread, thread: 2)
    log.scopes(thread, "Locals@{thread}")
    log.open(thread, "n={thread}")
  }

  expect log.report() == """
    Pause 1 (log line 1): breakpoint in thread 1; pause in thread 2
      Thread 2
        #0 think at ai.lua:8
          Locals
            n = 2
      Thread 2 (earlier)
        #0 think at ai.lua:3
          Locals
            n = 1

    """
}
