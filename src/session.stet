// Follows a log from start to end, and gives each reply to the pause in which it was asked for.
import ./handles { NotIssued }
import ./pauses { Pause }
import ./protocol { CallId, Query }
import ./timeline { Step, Timeline }
import ./transcript

pub type Session {
  pub readonly pauses: List<Pause> = [],
  pub readonly omissions: List<Omission> = [],
  is_paused: Bool = false,
}
  claim not (@is_paused and @pauses.is_empty())

// A message that should have added to the report, and why it couldn't.
pub data Omission { line: Int, cause: Cause }

pub type Cause =
  | damaged(reason: Text, ended_pause: Bool)
  | no_request(CallId)
  | no_reply(CallId)
  | refused(CallId, reason: Text)
  | not_paused(CallId)
  | not_issued(CallId)

pub fn rebuild(log: [u8]) -> Session {
  var session = Session {}
  for step in Timeline.of(transcript.messages(log)).steps { session.follow(step) }
  session
}

pub fn Session.is_damaged(self) -> Bool { @omissions.any(each => each.cause is :damaged(_, _)) }

// A resume that got no reply may well have worked.
spec fn may_resume(step: Step) -> Bool {
  step.message is :resumed | :damaged(protocol.Damage { may_hide_resume: true, .. })
    or (step.message is :request(_, :resume) and step.answer?.reply is not some(:refused(_)))
}

spec fn Session.can_use(self, query: Query, step: Step) -> Bool {
  @is_paused
    and step.answer is some(answer)
    and answer.reply is not :refused(_)
    and @pauses.last() is some(pause)
    and pause.accepts(query, step.line)
}

fn Session.follow(edit self, step: Step) {
  // Once a pause has ended, nothing that's asked for later changes it.
  claim @pauses.size >= (old @pauses).size
  claim every at, pause in old @pauses {
    (old @is_paused and at == (old @pauses).size - 1) or identical(@pauses[at], pause)
  }

  // A resume ends the pause, and it never opens again.
  claim if may_resume(step) { not @is_paused }
  claim if @is_paused and not old @is_paused { @pauses.size == (old @pauses).size + 1 }

  // Nothing else ends one, and a stop always leaves one open.
  claim if step.message is :stopped(_) or (old @is_paused and not may_resume(step)) { @is_paused }

  // A pause gains handles only from the reply to a request that was sent while it was open.
  claim every at, pause in old @pauses {
    every query: Query {
      every line: Int {
        if @pauses[at].has_issued(query, line) and not pause.has_issued(query, line) {
          step.answer is some(answer) and answer.line < line and pauses.issues(answer.reply, query)
        }
      }
    }
  }

  // What was asked is listed as left out, unless the open pause can use its reply.
  claim if step.message is :request(_, :inspect(query)) {
    @omissions.size == (old @omissions).size + if (old self).can_use(query, step) { 0 } else { 1 }
  }

  claim if step.message is :request(_, :inspect(query)) and (old self).can_use(query, step) {
    Pause.record returned _
  }

  // No handle carries over into the next pause.
  claim if @pauses.size > (old @pauses).size {
    every query: Query {
      every line: Int { not @pauses[@pauses.size - 1].has_issued(query, line) }
    }
  }

  match step.message {
    :stopped(stop) => {
      if @is_paused and @pauses[@pauses.size - 1].can_include(stop) {
        @pauses[@pauses.size - 1].include(stop)
      } else {
        @pauses.push(Pause.new(step.line, stop))
      }

      @is_paused = true
    }
    :resumed => @is_paused = false
    :invalidated => if @is_paused { @pauses[@pauses.size - 1].note_edit() }
    :request(_, :resume) => if step.answer?.reply is not some(:refused(_)) { @is_paused = false }
    :request(id, :inspect(query)) => @inspect(id, query, step)
    :reply(id, _) => @omit(step, :no_request(id))
    :damaged(damage) => {
      @omit(step, :damaged(damage.reason, @is_paused and damage.may_hide_resume))
      if damage.may_hide_resume { @is_paused = false }
    }
    :request(_, :other) | :other => {}
  }
}

fn Session.inspect(edit self, id: CallId, query: Query, step: Step) {
  if @is_paused {
    @pauses[@pauses.size - 1].note_request(query, step.line, step.answer?.line)
  }

  answer = step.answer else return @omit(step, :no_reply(id))
  if answer.reply is :refused(reason) { return @omit(step, :refused(id, reason)) }
  if not @is_paused { return @omit(step, :not_paused(id)) }
  @pauses[@pauses.size - 1].record(query, step.line, answer) catch NotIssued(_) {
    @omit(step, :not_issued(id))
    if query is :scopes(_) and answer.reply is :variables(scopes) {
      @pauses[@pauses.size - 1].note_unknown_frame(scopes)
    }
  }
}

fn Session.omit(edit self, step: Step, take cause: Cause) {
  @omissions.push(Omission { line: step.line, cause })
}
