// What one pause saw of one thread's stack, merged from its pages.
import ./coverage { Coverage }
import ./protocol { Count, Function, StackFrame, Window }
import ./tables { Table, TableId, keeps_entries }

pub data Frame { function: Function, line: Int, scopes: TableId, evaluated: TableId }

pub fn Frame.matches(self, sent: StackFrame) -> Bool {
  @function == sent.function and @line == sent.line
}

// Frames are kept by their level, which is 0 for the innermost.
pub type Stack {
  pub readonly frames: Map<Int, Frame> = Map(),
  coverage: Coverage = Coverage.new(),
  total: Count? = none,
  has_total_changed: Bool = false,
}

pub fn Stack.new() -> Stack { Stack {} }

pub fn Stack.is_complete(self) -> Bool {
  match @total {
    some(total) if @frames.size == total => @coverage.is_exactly(total)
    else => @coverage.is_whole()  // A debugger may overstate the total, so that editors page on.
  }
}

pub fn Stack.levels(self) -> List<Int> { @frames.keys().sorted() }

// Returns how many calls deep a frame is, which stays the same while it calls others.
pub fn Stack.depth(self, level: Int) -> Int? {
  // A stack is never taken to have fewer frames than were seen in it.
  claim if result is some(depth) { level + depth >= @frames.size }

  if @is_complete() { return @frames.size - level }
  total = try @total

  // A debugger may keep its total ahead of what it has sent, so that editors page on.
  may_be_overstated = @has_total_changed or total == @frames.size + 1
  if total < @frames.size or (may_be_overstated and not @frames.has(total - 1)) { return none }
  total - level
}

// The level at which a page began, and the stack that it replaced if the two disagreed.
pub data Added { start: Count, replaced: Stack? }

// `first_was` is the frame that the page's first id stood for until now. Each new frame adds its
// tables to `all`.
pub fn Stack.add_page(
  edit self,
  window: Window,
  frames: [StackFrame],
  total: Count?,
  first_was: Frame?,
  edit all: List<Table>,
) -> Added {
  claim every offset, sent in frames {
    @frames.get(result.start + offset) is some(frame) and frame.matches(sent)
  }

  claim keeps_entries(old all, all, none)

  start = @start_of(window, frames, first_was)

  // A thread may have been looked at while it was still running.
  replaced = if @agrees_with(start, frames) { none } else { some(replace(edit self, Stack {})) }
  @coverage.add(Window { ..window, start }, frames.size)
  @note_total(total)
  for offset, sent in frames {
    invariant every i, each in frames {
      if @frames.get(start + i) is some(frame) { frame.matches(each) } else { i >= offset }
    }

    if @frames.has(start + offset) { continue }
    @frames[start + offset] = Frame {
      function: sent.function,
      line: sent.line,
      scopes: tables.add_new(edit all, lists_scopes: true),
      evaluated: tables.add_new(edit all),
    }
  }

  Added { start, replaced }
}

// A debugger that doesn't page its stacks starts at the top, whatever it's asked for.
fn Stack.start_of(self, window: Window, frames: [StackFrame], first_was: Frame?) -> Count {
  has_top_id = first_was is some(frame) and @frames.get(0) == frame
  if has_top_id or @is_sent_again(window.start, frames) { 0 } else { window.start }
}

fn Stack.note_total(edit self, total: Count?) {
  if @total is some(was) and total is some(now) and now != was { @has_total_changed = true }
  @total = total else @total
}

// Returns true unless the stack has another frame at one of the levels from `start` on.
fn Stack.agrees_with(self, start: Count, frames: [StackFrame]) -> Bool {
  claim if result {
    every level, frame in @frames {
      if frames.get(level - start) is some(sent) { frame.matches(sent) }
    }
  }

  every offset, sent in frames {
    if @frames.get(start + offset) is some(frame) { frame.matches(sent) } else { true }
  }
}

// Returns true if these are the stack's frames from the top, and can't be those from `start` on.
fn Stack.is_sent_again(self, start: Count, frames: [StackFrame]) -> Bool {
  not frames.is_empty()
    and @coverage.is_exactly(frames.size)
    and @agrees_with(0, frames)
    and (@is_complete() or not @agrees_with(start, frames))
}
