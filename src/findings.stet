// What a line in the list of changes can say of its path, and in which words.
import ./cuts
import ./labels
import ./tables { Key, Table }
import ./verdicts { Verdict }

// One of the two pauses that are compared.
pub type Side = earlier | later

pub type Finding =
  | values(Verdict, was: Text, now: Text)
  | namesakes(was: Text, now: Text)
  | relinked(from: Text, to: Text)
  | unopened(at: Side)
  | unmatched(at: Side)

pub fn Finding.verdict(self) -> Verdict {
  match self {
    :values(verdict, _, _) => verdict
    :relinked(_, _) => :relinked
    :namesakes(_, _) | :unopened(_) | :unmatched(_) => :unknown
  }
}

pub fn Finding.detail(self) -> Text {
  match self {
    :values(_, was, now) => "{was} -> {now}"
    :namesakes(was, now) => "{was} -> {now}, which may be two entries with one name"
    :relinked(from, to) => "[{from}] -> [{to}]"
    :unopened(side) => "contents not fetched at the {side.name} pause"
    :unmatched(side) => "no matching frame at the {side.name} pause"
  }
}

// Returns what there is to say of an entry's own values, leaving aside any tables that they lead
// to.
pub fn of_entry(before: Table, after: Table, key: Key) -> Finding? {
  judged = try verdicts.judge(before, after, key)
  was = before.entries.get(key)?.value
  now = after.entries.get(key)?.value
  verdict: Verdict = match cuts.bearing(was, now) {
    :only_mark => return none
    :hides_entry => :unknown
    :no_mark if judged == :unknown and was is not none and now is not none =>
      return of_namesakes(before, after, key)
    :no_mark => judged
  }

  :values(verdict, value_text(before, key), value_text(after, key))
}

// The key may stand for one entry of a repeated name before, and another after.
pub fn of_namesakes(before: Table, after: Table, key: Key) -> Finding {
  :namesakes(value_text(before, key), value_text(after, key))
}

fn value_text(seen: Table, key: Key) -> Text {
  match cuts.evidence(seen, key) {
    :entry(entry) => labels.of_lone_value(entry.value)
    :absence => "<absent>"
    :nothing => "<unknown>"
  }
}
