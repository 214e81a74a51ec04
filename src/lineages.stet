// Follows each call through the whole session. Frames match as they do in `calls`, but trying that
// on every earlier pause would be too slow, so they're looked up by what could tie them together.
import ./calls
import ./pauses { Pause }
import ./protocol { Function }

// The frames that are taken for one call have one number.
pub type Lineage = Size

// What decides which of its function's other frames in its thread a frame matches.
data Activation {
  pause: Size,
  is_anonymous: Bool,
  is_alone: Bool,  // whether its function is on the stack only once
  depth: Int?,
  line: Int,
}

data Tie { depth: Int?, clue: Clue }  // With no depth, it ties frames that are alone.
type Clue = name | line(Int) | step(to_pause: Int)

// `step_to` is the pause at the end of a step that the frame may be on either side of.
fn Activation.ties(self, step_to: Int?) -> List<Tie> {
  var ties = List<Tie>()
  if not @is_anonymous or @line > 0 {
    clue: Clue = if @is_anonymous { :line(@line) } else { :name }
    if @is_alone { ties.push(Tie { depth: none, clue }) }
    if @depth is not none { ties.push(Tie { depth: @depth, clue }) }
  }

  if @is_anonymous and @depth is not none and step_to is some(pause) {
    ties.push(Tie { depth: @depth, clue: :step(pause) })
  }

  ties
}

fn Activation.ties_ahead(self) -> List<Tie> { @ties(@pause + 1) }

fn Activation.ties_back(self, has_stepped: Bool) -> List<Tie> {
  @ties(if has_stepped { @pause } else { none })
}

data Visit { lineage: Lineage, pause: Size }

// The frames that have had each tie, oldest first, for one function in one thread.
type Visits = Map<Tie, List<Visit>>

pub type Lineages {
  latest: List<Size> = [],  // the pause of each lineage's latest frame
  visits: Map<(Int, Function), Visits> = Map(),
  pause_count: Size = 0,
}

pub fn Lineages.new() -> Lineages { Lineages {} }

// Takes the session's next pause. Returns the lineage of each frame, by its thread and its level.
pub fn Lineages.add(edit self, pause: Pause) -> Map<(Int, Int), Lineage> {
  var found = Map<(Int, Int), Lineage>()
  stepped = pause.stepped_threads()
  for thread, stack in pause.stacks {
    for function, levels in calls.levels_by_function(stack) {
      edit visits = @visits.get_or_insert((thread, function), Map())
      for level in levels {
        frame = Activation {
          pause: @pause_count,
          is_anonymous: function.is_anonymous(),
          is_alone: levels.size == 1,
          depth: stack.depth(level),
          line: stack.frames[level].line,
        }

        match_found = most_recent(edit visits, @latest, frame.ties_back(stepped.has(thread)))
        lineage = match_found?.lineage else @latest.size
        if match_found is none { @latest.push(frame.pause) } else { @latest[lineage] = frame.pause }
        found[(thread, level)] = lineage
        for tie in frame.ties_ahead() {
          visits.get_or_insert(tie, []).push(Visit { lineage, pause: frame.pause })
        }
      }
    }
  }

  @pause_count += 1
  found
}

// Only a lineage's latest frame can be continued, so the others are dropped as they're met.
fn most_recent(edit visits: Visits, latest: [Size], ties: [Tie]) -> Visit? {
  var found = List<Visit>()
  for tie in ties {
    edit tied = visits.get(tie) else continue
    while tied.last() is some(visit) and latest[visit.lineage] != visit.pause { _ = tied.pop() }
    if tied.last() is some(visit) { found.push(visit) }
  }

  found.max_by(visit => visit.pause)
}

// Two frames of one function share a tie exactly when they match.
pub proof fn ties_are_matches(was: Activation, now: Activation, has_stepped: Bool) {
  require was.is_anonymous == now.is_anonymous

  spec is_level = was.depth is not none and was.depth == now.depth
  spec is_one_step = has_stepped and now.pause == was.pause + 1 and is_level
  claim (any tie in was.ties_ahead() { now.ties_back(has_stepped).has(tie) })
    == (((was.is_alone and now.is_alone) or is_level)
      and (not now.is_anonymous or (now.line > 0 and now.line == was.line) or is_one_step))
}
