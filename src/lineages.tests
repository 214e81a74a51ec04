import random
import ./recorder { Recorder }
import ./session

fn lineages_in(log: Recorder) -> List<Map<(Int, Int), Lineage>> {
  var lineages = Lineages.new(), found = List<Map<(Int, Int), Lineage>>()
  for pause in session.rebuild(log.text()).pauses { found.push(lineages.add(pause)) }
  found
}

// Takes a stack for each pause, and lists the lineage of each one's innermost frame.
fn innermost(stacks: [Str], reason: Str = "breakpoint") -> List<Lineage> {
  var log = Recorder {}
  for functions in stacks {
    log.stop(reason: reason)
    log.stack(functions)
  }

  lineages_in(log).map(found => found[(1, 0)])
}

test "a call is continued however many pauses ago it was seen" {
  expect innermost(["hit", "draw", "draw", "hit@b.lua", "hit"]) == [0, 1, 1, 2, 0]
}

test "of several calls that match, the most recent wins" {
  expect innermost(["walk", "walk walk", "draw", "walk"]) == [0, 1, 2, 0]
  expect innermost(["walk walk", "walk main", "walk"]) == [0, 0, 0]
}

test "a step ties only successive pauses" {
  expect innermost(["?@a.lua:1", "?@a.lua:2", "draw", "?@a.lua:3"], "step") == [0, 0, 1, 2]
}

test "only a call's latest frame is matched" {
  expect innermost(["?@a.lua:1", "?@a.lua:2", "draw", "?@a.lua:1"], "step") == [0, 0, 1, 2]
  expect innermost(["?@a.lua:1", "?@a.lua:2", "draw", "?@a.lua:2"], "step") == [0, 0, 1, 0]
}

fn random_stacks(seed: Int) -> Recorder {
  var rng = random.new(seed), log = Recorder {}
  functions = ["f", "f", "f@b.lua", "?@a.lua:0", "?@a.lua:1", "?@a.lua:2"]
  for _ in 0..12 {
    log.exchange("continue")
    log.stop(rng.between(1, 2), if rng.chance(0.5) { "step" } else { "pause" })
    for thread in 1..=2 {
      if rng.chance(0.2) { continue }
      var stack = List<Str>()
      for _ in 0..rng.between(1, 3) { stack.push(functions[rng.below(functions.size)]) }
      log.stack(stack.join(" "), thread, levels: if rng.chance(0.3) { stack.size } else { 0 })
    }
  }

  log
}

test "lineages are what pairing each frame with every earlier pause gives" (seed: u32) {
  log = random_stacks(seed)
  all = session.rebuild(log.text()).pauses
  found = lineages_in(log)
  for at, pause in all {
    for (thread, level), lineage in found[at] {
      var expected: Lineage? = none
      for earlier in 0..at {
        stack = all[earlier].stacks.get(thread) else continue
        has_stepped = earlier == at - 1 and pause.stepped_threads().has(thread)
        matched = calls.pair(stack, pause.stacks[thread], has_stepped).get(level) else continue
        candidate = found[earlier][(thread, matched)]
        if not found[earlier + 1..at].any(later => later.values().has(candidate)) {
          expected = candidate
        }
      }

      is_new = not found[..at].any(earlier => earlier.values().has(lineage))
      expect expected == if is_new { none } else { some(lineage) }
    }

    expect Set.of(found[at].values()).size == pause.stacks.values().sum(stack => stack.frames.size)
  }
}
