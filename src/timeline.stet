// Moves each reply up to its request. The rest of the program then follows the requests in order,
// so a late reply lands in the right pause, and a resume is known to have failed as it's sent.
import ./protocol { CallId, Message, Reply }
import ./transcript { Logged }

// A message of the log. One that's itself a reply has no request.
pub data Step { line: Int, message: Message, answer: Answer? = none }
pub data Answer { line: Int, id: CallId, reply: Reply }

pub type Timeline {
  pub readonly steps: List<Step>,
  waiting: Map<CallId, Int>,  // where each unanswered request is in `steps`
}
  // A reply is only ever attached to a request with its number and its command.
  claim every step in @steps {
    if step.answer is some(answer) { asks(step, answer.id) }
  }
  claim every id, at in @waiting {
    0 <= at < @steps.size and asks(@steps[at], id) and @steps[at].answer is none
  }

spec fn asks(step: Step, id: CallId) -> Bool { step.message is :request(asked, _) and asked == id }

pub fn Timeline.of(take messages: List<Logged>) -> Timeline {
  var timeline = Timeline { steps: [], waiting: Map() }
  for logged in take messages { timeline.add(logged.line, logged.message) }
  timeline
}

fn Timeline.add(edit self, line: Int, take message: Message) {
  // No step moves, and no answer is replaced.
  claim @steps.size >= (old @steps).size
  claim every at, step in old @steps {
    @steps[at].message == step.message and (step.answer is none or @steps[at].answer == step.answer)
  }

  if message is :reply(id, reply) and @waiting.swap_remove(id) is some(at) {
    @steps[at].answer = Answer { line, id, reply }
    return
  }

  // Numbers start again in a new session, so the latest request with a number gets its reply.
  if message is :request(id, _) { @waiting[id] = @steps.size }
  @steps.push(Step { line, message })
}
