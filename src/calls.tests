import ./recorder { Recorder }
import ./session

// Lists each pair as the later level and then the earlier one.
fn pairs_in(log: Recorder) -> Text {
  found = session.rebuild(log.text()).pauses
  pairs = pair(found[0].stacks[1], found[1].stacks[1], found[1].stepped_threads().has(1))
  pairs.map((level, earlier) => "{level}={earlier}").sorted().join(" ")
}

fn two_stacks(
  before: Str,
  after: Str,
  levels: Int = 0,
  totals: (Int?, Int?) = (none, none),
) -> Recorder {
  var log = Recorder {}
  for (functions, total) in [(before, totals.0), (after, totals.1)] {
    log.stop()
    log.stack_page(functions, 100, levels: levels, total: total)
  }

  log
}

test "a function matches wherever it is on the stack" {
  expect pairs_in(two_stacks("update main", "hit update main")) == "1=0 2=1"
  expect pairs_in(two_stacks("hit trap main", "hit main")) == "0=0 1=2"
}

test "functions with one name in two files don't match" {
  expect pairs_in(two_stacks("update@orc.lua", "update@hero.lua")) == ""
}

test "recursive calls match by their depth" {
  expect pairs_in(two_stacks("walk walk main", "walk walk walk main")) == "1=0 2=1 3=2"
}

test "the top of a recursive stack matches only if its depth is known" {
  stack = "walk walk"
  expect pairs_in(two_stacks(stack, stack, levels: 2)) == ""
  expect pairs_in(two_stacks(stack, stack, levels: 2, totals: (5, 6))) == "1=0"
}

test "a total that's less than the frames that were sent gives no depth" {
  total = each(0, 1)
  expect pairs_in(two_stacks("walk walk", "walk walk", levels: 2, totals: (total, total))) == ""
}

test "a step ties anonymous frames only if their depths are known" {
  (levels, pairs) = each((0, "0=0 1=1"), (2, "1=1"))
  expect pairs_in(two_stacks("?@a.lua:1 main", "?@a.lua:2 main", levels)) == pairs
}

test "only the thread's own step at the later pause ties anonymous frames" {
  var log = Recorder {}
  log.stop(reason: "step")
  log.stack("?@a.lua:1")
  match each("breakpoint", "another thread", "no thread") {
    "breakpoint" => log.stop(reason: "breakpoint")
    "another thread" => {
      log.exchange("next")
      log.stop(thread: 2, reason: "step")
    }
    else => log.event("stopped", `"reason":"step"`)
  }

  log.stack("?@a.lua:2")
  expect pairs_in(log) == ""
}

// Fetches pages from the top of a stack, until it ends. With a `lead`, the debugger gives the true
// total only then, and before that one that's so many more than it has sent.
fn paged_stack(height: Int, pages: [Int], lead: Int?) -> Stack {
  var log = Recorder {}, start = 0
  log.stop()
  for levels in pages {
    end = min(start + levels, height)
    total = if end < height and lead is some(extra) { end + extra } else { height }
    log.stack_page("f ".repeat(end - start), start, start: start, levels: levels, total: total)
    if end == height { break }
    start = end
  }

  session.rebuild(log.text()).pauses[0].stacks[1]
}

type Few = Int where 1 <= it <= 9

test "a frame's depth is its real one or none, however the total is overstated" (
  height: Few,
  pages: List<Few>,
  first: Few,
  lead: Few,
) {
  // A larger lead in a lone reply looks just like a true total.
  stack = paged_stack(height, [first] + pages, if pages.is_empty() { 1 } else { lead })
  for level in stack.levels() {
    expect stack.depth(level) == if stack.frames.size == height { height - level } else { none }
  }
}

test "a true total gives the depth, unless just one frame wasn't fetched" (
  height: Few,
  pages: List<Few>,
  first: Few,
) {
  stack = paged_stack(height, [first] + pages, none)
  expect stack.depth(0) == if stack.frames.size == height - 1 { none } else { height }
}

test "a total that changed stays in doubt until the last frame is fetched, even past a gap" {
  var log = Recorder {}
  log.stop()
  totals: [Int?; 4] = [4, 5, 5, none]
  for total in totals { log.stack_page("f", 0, levels: 1, total: total) }
  expect session.rebuild(log.text()).pauses[0].stacks[1].depth(0) is none
  log.stack_page("f", 4, start: 4, levels: 1, total: 5)
  expect session.rebuild(log.text()).pauses[0].stacks[1].depth(0) == 5
}
