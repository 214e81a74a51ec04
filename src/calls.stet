// Finds the frames that two pauses have in common. Frame ids are no help, as they expire too.
import ./protocol { Function }
import ./stacks { Stack }

spec fn pairs_same_functions(before: Stack, after: Stack, pairs: Map<Int, Int>) -> Bool {
  every level, earlier in pairs {
    after.frames.get(level) is some(now) and before.frames.get(earlier)?.function == now.function
  }
}

spec fn ties_anonymous_frames(
  before: Stack,
  after: Stack,
  has_stepped: Bool,
  pairs: Map<Int, Int>,
) -> Bool {
  every level, earlier in pairs {
    if after.frames.get(level) is some(now) and now.function.is_anonymous() {
      (now.line > 0 and before.frames.get(earlier)?.line == now.line)
        or (has_stepped and after.depth(level) is some(depth) and before.depth(earlier) == depth)
    }
  }
}

// Returns, for each level of `after` that has a match, that frame's level in `before`.
// `has_stepped` says whether the thread's later stop was at the end of a step.
pub fn pair(before: Stack, after: Stack, has_stepped: Bool) -> Map<Int, Int> {
  // Frames are paired only if their functions have the same name and source file.
  claim pairs_same_functions(before, after, result)

  // Two anonymous frames are never paired unless their line or a step ties them together.
  claim ties_anonymous_frames(before, after, has_stepped, result)

  var pairs = pair_by_function(before, after)
  pairs.retain((level, earlier) => {
    (was, now) = (before.frames[earlier], after.frames[level])
    if not now.function.is_anonymous() or (now.line > 0 and now.line == was.line) { return true }
    has_stepped and after.depth(level) is some(depth) and before.depth(earlier) == depth
  })

  pairs
}

// Frames match by their function, and if it's on either stack more than once, by their depth too.
fn pair_by_function(before: Stack, after: Stack) -> Map<Int, Int> {
  claim pairs_same_functions(before, after, result)

  earlier_calls = levels_by_function(before)
  var pairs = Map<Int, Int>()
  for function, levels in levels_by_function(after) {
    invariant pairs_same_functions(before, after, pairs)

    earlier_levels = earlier_calls.get(function) else continue
    if levels is [level] and earlier_levels is [earlier] {
      pairs[level] = earlier
      continue
    }

    var by_depth = Map<Int, Int>()
    for earlier in earlier_levels {
      invariant every _, known in by_depth { before.frames.get(known)?.function == function }

      by_depth[before.depth(earlier) else continue] = earlier
    }

    for level in levels {
      invariant pairs_same_functions(before, after, pairs)

      depth = after.depth(level) else continue
      pairs[level] = by_depth.get(depth) else continue
    }
  }

  pairs
}

pub fn levels_by_function(stack: Stack) -> Map<Function, List<Int>> {
  claim every function, levels in result {
    every level in levels { stack.frames.get(level)?.function == function }
  }

  stack.levels().group_by(level => stack.frames[level].function)
}
