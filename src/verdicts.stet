// Judges one entry of a table that two pauses saw, for the list of changes and the histories.
import ./tables { Key, Table, is_ambiguous }

pub type Verdict = changed | added | removed | relinked | unknown

// Judges an entry that at least one of the pauses saw. Returns none if it's the same at both.
pub fn judge(before: Table, after: Table, key: Key) -> Verdict? {
  require before.entries.has(key) or after.entries.has(key)

  claim (result == :removed) == (not after.entries.has(key) and after.is_complete())
  claim (result == :added) == (not before.entries.has(key) and before.is_complete())
  claim if before.entries.get(key) is some(was) and after.entries.get(key) is some(now) {
    (was.value.text == now.value.text or result is some(:changed | :unknown))
      and ((was.value.text, was.value.type_name) != (now.value.text, now.value.type_name)
        or result is none)
  } else {
    result is some(:added | :removed | :unknown)
  }

  // Values that differ are changed, unless they may be two entries'. A type counts only if both
  // replies gave one.
  claim if before.entries.get(key) is some(was) and after.entries.get(key) is some(now) {
    (result == if is_ambiguous(before, after, key) { Verdict.unknown } else { Verdict.changed })
      == (was.value.text != now.value.text
        or (was.value.type_name is some(a) and now.value.type_name is some(b) and a != b))
  }

  // Not opening a table never makes its values look deleted, or new.
  claim if before.is_unopened() or after.is_unopened() { result == :unknown }

  was = before.entries.get(key) else return if before.is_complete() { :added } else { :unknown }
  now = after.entries.get(key) else return if after.is_complete() { :removed } else { :unknown }
  if was.value.looks_like(now.value) { return none }
  if is_ambiguous(before, after, key) { :unknown } else { :changed }
}
