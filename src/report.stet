// Puts the report together.
import ./changes { Change }
import ./follow
import ./hiding { Hidden }
import ./labels
import ./patterns { Pattern }
import ./protocol { CallId }
import ./session { Cause, Session }
import ./trees

// Every line passes through here, so no text from the log reaches the output unescaped.
pub fn write<E>(rebuilt: Session, followed: [Pattern], hidden: Hidden, add: fn([u8]) fails E) {
  print(rebuilt, followed, hidden, (depth, text) => {
    add("{"  ".repeat(depth)}{labels.printable(text)}\n")
  })
}

fn print<E>(rebuilt: Session, followed: [Pattern], hidden: Hidden, emit: fn(Int, Str) fails E) {
  if not hidden.names.is_empty() {
    emit(0, "Hidden: {hidden.names.keys().join(", ")}")
    emit(0, "")
  }

  if followed.is_empty() {
    print_pauses(rebuilt, hidden, emit)
  } else {
    follow.print(rebuilt.pauses, followed, hidden, emit)
  }

  if rebuilt.omissions.is_empty() { return }
  emit(0, "")
  emit(0, "Left out")
  for omission in rebuilt.omissions {
    emit(1, "log line {omission.line}: {explain(omission.cause)}")
  }
}

fn print_pauses<E>(rebuilt: Session, hidden: Hidden, emit: fn(Int, Str) fails E) {
  if rebuilt.pauses.is_empty() { emit(0, "The log has no pauses.") }
  for at, pause in rebuilt.pauses {
    if at > 0 { emit(0, "") }
    trees.print(at + 1, pause, hidden, emit)
    if at > 0 {
      print_changes(at + 1, changes.between(rebuilt.pauses[at - 1], pause, hidden), emit)
    }
  }
}

fn print_changes<E>(number: Int, found: [Change], emit: fn(Int, Str) fails E) {
  emit(0, "")
  emit(0, "Changes from pause {number - 1} to pause {number}")
  if found.is_empty() { emit(1, "none seen") }
  for change in found {
    emit(1, "{change.verdict.name.pad_end(8)} {change.path}: {change.detail}")
  }
}

fn explain(cause: Cause) -> Text {
  match cause {
    :damaged(reason, false) => "unreadable message ({reason})"
    :damaged(reason, true) => "unreadable message, taken to end the pause ({reason})"
    :no_request(id) => "reply to {name(id)}, which wasn't waiting for one"
    :no_reply(id) => "{name(id)} got no readable reply"
    :refused(id, reason) => "{name(id)} failed: {reason}"
    :not_paused(id) => "{name(id)} was sent outside any pause"
    :not_issued(id) => "{name(id)} used a handle that its pause hadn't issued"
  }
}

fn name(id: CallId) -> Text { "{id.command} request {id.seq}" }
