// Moves each reply up to its request. The rest of the program then follows the requests in order,
// so a late reply lands in the right pause, and a resume is known to have failed as it's sent.
import ./protocol { CallId, Message, Reply }
import ./transcript { Logged }

// A message of the log. One that's itself a reply has no request.
pub data Step { line: Int, message: Message, answer: Answer? = none }
pub data Answer { line: Int, id: CallId, reply: Reply }

pub type Timeline {
  pub readonly steps: List<Step>,
  waiting: Map<CallId, Int>,  // where each unanswered request is in `steps`
}
  // A reply is only ever attached to a request with its number and its command.
  claim every step in @steps {
    if step.answer is some(answer) { asks(step, answer.id) }
  }
  claim every id, at in @waiting {
    0 <= at < @steps.size and asks(@steps[at], id) and @steps[at].answer is none
  }

spec fn asks(step: Step, id: CallId) -> Bool { step.message is :request(asked, _) and asked == id }

spec fn id_of(message: Message) -> CallId? {
  match message {
    :request(id, _) | :reply(id, _) => id
    else => none
  }
}

spec fn starts_session(message: Message) -> Bool {
  message is :request(id, _) and id.command == "initialize"
}

spec fn in_one_session(messages: [Logged], first: Int, end: Int) -> Bool {
  0 <= first < end <= messages.size
    and every at in first + 1..end { not starts_session(messages[at].message) }
}

// The message at `asked` is a request, and none from there to `end` has its number and command, or
// starts a session.
spec fn waits_until(messages: [Logged], asked: Int, end: Int) -> Bool {
  in_one_session(messages, asked, end)
    and messages[asked].message is :request(_, _)
    and every at in asked + 1..end {
      id_of(messages[at].message) != id_of(messages[asked].message)
    }
}

spec fn answers(messages: [Logged], asked: Int, at: Int) -> Bool {
  at < messages.size
    and waits_until(messages, asked, at)
    and messages[at].message is :reply(id, _)
    and id_of(messages[asked].message) == id
}

spec fn Step.is_for(self, logged: Logged) -> Bool {
  @line == logged.line and @message == logged.message
}

spec fn Step.is_answered_by(self, logged: Logged) -> Bool {
  logged.message is :reply(id, reply) and @answer == Answer { line: logged.line, id, reply }
}

spec fn Step.is_within_session(self, log: [Logged]) -> Bool {
  @answer is none or any at in 0..log.size {
    any asked in 0..at {
      @is_for(log[asked]) and @is_answered_by(log[at]) and in_one_session(log, asked, at)
    }
  }
}

pub fn Timeline.of(take messages: List<Logged>) -> Timeline {
  spec log = old messages

  // Every reply finds the request that's waiting for it, whatever came between them in their
  // session.
  claim every at in 0..log.size {
    every asked in 0..at {
      if answers(log, asked, at) {
        any step in result.steps { step.is_for(log[asked]) and step.is_answered_by(log[at]) }
      }
    }
  }

  // No request has a reply from another session.
  claim every step in result.steps { step.is_within_session(log) }

  var timeline = Timeline { steps: [], waiting: Map() }
  spec var places = List<Int>()   // where each request is in `steps`
  spec var origins = List<Int>()  // where each step is in the log
  for done, logged in take messages {
    invariant places.size == done
    invariant every asked in 0..done {
      if log[asked].message is :request(_, _) {
        0 <= places[asked] < timeline.steps.size
          and timeline.steps[places[asked]].is_for(log[asked])
      }
    }

    invariant every asked in 0..done {
      if waits_until(log, asked, done) and log[asked].message is :request(id, _) {
        timeline.waiting.get(id) == places[asked]
      }
    }

    invariant every at in 0..done {
      every asked in 0..at {
        if answers(log, asked, at) { timeline.steps[places[asked]].is_answered_by(log[at]) }
      }
    }

    invariant origins.size == timeline.steps.size
    invariant every at, step in timeline.steps {
      0 <= origins[at] < done and step.is_for(log[origins[at]])
    }

    invariant every _, at in timeline.waiting { in_one_session(log, origins[at], done) }
    invariant every step in timeline.steps { step.is_within_session(log) }

    spec places = places + [timeline.steps.size]
    spec size = timeline.steps.size
    timeline.add(logged.line, logged.message)
    spec origins = if timeline.steps.size > size { origins + [done] } else { origins }
  }

  timeline
}

fn Timeline.add(edit self, line: Int, take message: Message) {
  spec logged = Logged { line, message: old message }
  spec waiter = if logged.message is :reply(id, _) { (old @waiting).get(id) } else { none }

  // No step moves, and no answer is replaced.
  claim @steps.size >= (old @steps).size
  claim every at, step in old @steps {
    @steps[at].line == step.line
      and @steps[at].message == step.message
      and ((step.answer is none and at == waiter) or @steps[at].answer == step.answer)
  }

  // A reply goes to the request that's waiting for it. Any other message becomes the last step.
  claim if waiter is some(at) {
    @steps.size == (old @steps).size and @steps[at].is_answered_by(logged)
  } else {
    @steps == old @steps + [Step { line, message: logged.message }]
  }

  // A request waits until its reply comes, another request takes its number, or a session starts.
  claim every id: CallId {
    @waiting.get(id)
      == if id_of(logged.message) != id {
        if starts_session(logged.message) { none } else { (old @waiting).get(id) }
      } else if logged.message is :request(_, _) {
        (old @steps).size
      } else {
        none
      }
  }

  if message is :reply(id, reply) and @waiting.swap_remove(id) is some(at) {
    @steps[at].answer = Answer { line, id, reply }
    return
  }

  if message is :request(id, _) {
    if id.command == "initialize" { @waiting = Map() }  // Numbers start again in a new session.
    @waiting[id] = @steps.size
  }

  @steps.push(Step { line, message })
}
