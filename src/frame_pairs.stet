// Sorts the frames of two successive pauses into those that are compared and those with no match.
import ./calls
import ./findings { Side }
import ./labels
import ./pauses { Pause }
import ./stacks { Frame }

// Its label is the later pause's.
pub data FramePair { thread: Int, before: Frame, after: Frame, label: Text }

pub data LoneFrame { label: Text, missing_at: Side }

pub data Matching { pairs: List<FramePair> = [], lone: List<LoneFrame> = [] }

pub fn match_frames(before: Pause, after: Pause) -> Matching {
  var matching = Matching {}, matched = Set<(Int, Int)>()
  stepped = after.stepped_threads()
  for thread, stack in after.stacks {
    levels = match before.stacks.get(thread) {
      some(earlier) => calls.pair(earlier, stack, stepped.has(thread))
      none => Map<Int, Int>()
    }

    for level in stack.levels() {
      if levels.get(level) is some(earlier) {
        matched.add((thread, earlier))
        matching.pairs.push(FramePair {
          thread,
          before: before.stacks[thread].frames[earlier],
          after: stack.frames[level],
          label: labels.of_frame(after, thread, level),
        })
      } else {
        matching.add_lone(after, thread, level, :earlier)
      }
    }
  }

  for thread, stack in before.stacks {
    for level in stack.levels().filter(each => not matched.has((thread, each))) {
      matching.add_lone(before, thread, level, :later)
    }
  }

  matching
}

// A frame with no match is worth a line only if something in it was inspected.
fn Matching.add_lone(edit self, pause: Pause, thread: Int, level: Int, missing_at: Side) {
  if pause.has_inspected(pause.stacks[thread].frames[level]) {
    @lone.push(LoneFrame { label: labels.of_frame(pause, thread, level), missing_at })
  }
}
