// What each pause of the session saw at one path from one scope.
import ./labels
import ./origins { Origin }
import ./pauses { Pause }
import ./sightings { Sighting }
import ./tables { Key, TableId, Value }
import ./verdicts

pub table Difference | words: Str {
  changed            | "changed"
  perhaps_changed    | "perhaps changed"
  added              | "added"
  removed            | "removed"
}

pub data Mark { difference: Difference, since: Size }

// A row is for the pauses from `first` up to `end`, counting from 0. A known one has the `scope`
// from which its path was followed.
pub data Row {
  first: Size,
  end: Size,
  sighting: Sighting,
  scope: TableId?,
  line: Int?,
  mark: Mark?,
}

// The text of a known row's value, or none for an absence.
spec fn text_of(sighting: Sighting) -> Text? {
  if sighting is :value(value, _) { value.text } else { none }
}

spec fn differ_in_text(was: Row, now: Row) -> Bool {
  was.sighting.is_known()
    and now.sighting.is_known()
    and text_of(was.sighting) != text_of(now.sighting)
}

spec fn differ_in_type(was: Row, now: Row) -> Bool {
  was.sighting is :value(before, _)
    and now.sighting is :value(after, _)
    and before.type_name is some(a)
    and after.type_name is some(b)
    and a != b
}

spec fn marks_every_difference(rows: [Row]) -> Bool {
  every later in 0..rows.size {
    every earlier in 0..later {
      if differ_in_text(rows[earlier], rows[later]) {
        any at in earlier + 1..later + 1 { rows[at].mark is not none }
      }
    }
  }
}

spec fn marks_only_differences(rows: [Row]) -> Bool {
  every later, now in rows {
    if now.mark is some(mark) {
      any earlier in 0..later {
        rows[earlier].first == mark.since
          and (differ_in_text(rows[earlier], now) or differ_in_type(rows[earlier], now))
      }
    }
  }
}

spec fn Row.is_borne_out(self, all: [Pause], origin: Origin, keys: [Key]) -> Bool {
  not @sighting.is_known()
    or (@end == @first + 1
      and all.get(@first) is some(pause)
      and origin.starts.get(@first) is some(starts)
      and origins.bear_out(starts, pause.tables, keys, @sighting))
}

spec fn Row.is_known_at(self, all: [Pause], key: Key) -> Bool {
  :value(value, holder) = @sighting else return @sighting is :absent
  all.get(@first) is some(pause)
    and pause.tables.get(holder) is some(seen)
    and seen.entries.get(key)?.value == value
}

spec fn cover(rows: [Row], count: Int) -> Bool {
  (rows.last()?.end else 0) == count and every at, row in rows {
    row.first < row.end and row.first == if at == 0 { 0 } else { rows[at - 1].end }
  }
}

// An unknown row lasts until the next of `turns`, so that the pauses between cost nothing.
pub fn rows_of(all: [Pause], origin: Origin, keys: [Key], turns: [Size]) -> List<Row> {
  require keys.size > 0
  require turns.is_sorted() and every turn in turns { turn <= all.size }

  // Every pause is in one row, in order.
  claim cover(result, all.size)

  // A value is shown only at a pause that fetched it, and an absence only at one that saw it.
  claim every row in result { row.is_borne_out(all, origin, keys) }

  // No difference goes unmarked, however many pauses lie between.
  claim marks_every_difference(result)

  // A mark names an earlier known row, whose value or absence really was another.
  claim marks_only_differences(result)

  var rows = List<Row>(), last_known: Size? = none, first = 0
  while first < all.size {
    invariant every row in rows { row.is_borne_out(all, origin, keys) }
    invariant last_known is none
      or last_known is some(at) and at < rows.size and rows[at].sighting.is_known()
    invariant every at, row in rows {
      if row.sighting.is_known() { last_known is some(latest) and at <= latest }
    }

    invariant marks_every_difference(rows) and marks_only_differences(rows)

    (sighting, start) = match origin.starts.get(first) {
      some(starts) => origins.look(starts, all[first].tables, keys)
      none => (:unknown(none), none)
    }

    end = if sighting.is_known() { first + 1 } else { next_turn(turns, first, all.size) }
    var row = Row { first, end, sighting, scope: start?.contents, line: start?.line, mark: none }
    first = row.end
    if row.sighting.is_known() {
      if last_known is some(at) { row.mark = compare(all, keys, rows[at], row) }
      last_known = rows.size
    } else if edit rows.last() is some(previous)
        and not previous.sighting.is_known()
        and describe(previous.sighting) == describe(row.sighting) {
      previous.end = row.end
      continue
    }

    rows.push(row)
  }

  rows
}

fn next_turn(turns: [Size], after: Size, count: Size) -> Size {
  turns.get(turns.partition_point(turn => turn <= after)) else count
}

// Compares two known rows.
fn compare(all: [Pause], keys: [Key], was: Row, now: Row) -> Mark? {
  require keys.size > 0

  claim if was.is_known_at(all, keys[keys.size - 1]) and now.is_known_at(all, keys[keys.size - 1]) {
    (result is not none) == (differ_in_text(was, now) or differ_in_type(was, now))
  }

  key = keys[keys.size - 1]
  difference: Difference = match (was.sighting, now.sighting) {
    (:value(_, before), :value(_, after)) => {
      verdict = try verdicts.judge(all[was.first].tables[before], all[now.first].tables[after], key)
      if verdict == :unknown { :perhaps_changed } else { :changed }
    }
    (:value(_, _), _) => :removed
    (_, :value(_, _)) => :added
    else => return none
  }

  is_doubtful = passes_namesakes(all, keys, was, now)
  Mark { difference: if is_doubtful { :perhaps_changed } else { difference }, since: was.first }
}

// Returns true if a name on the way may stand for one entry in one row, and another in the other.
fn passes_namesakes(all: [Pause], keys: [Key], was: Row, now: Row) -> Bool {
  var ids = (was.scope, now.scope)
  for key in keys[..keys.size - 1] {
    (some(earlier), some(later)) = ids else panic("a known row's path leads to tables")
    (before, after) = (all[was.first].tables[earlier], all[now.first].tables[later])
    from = before.entries.get(key) else return false
    to = after.entries.get(key) else return false
    if tables.is_ambiguous(before, after, key) { return true }
    ids = (from.value.contents, to.value.contents)
  }

  false
}

fn describe(sighting: Sighting) -> Text {
  match sighting {
    :value(value, _) => labels.of_lone_value(value)
    :absent => "<absent>"
    :unknown(none) => "<unknown>"
    :unknown(some(end)) => "<unknown: {labels.of_key(end.key)} = {labels.of_lone_value(end.value)}>"
  }
}

fn Row.text(self) -> Text {
  var text = if @end == @first + 1 { "pause {@end}" } else { "pauses {@first + 1}-{@end}" }
  if @line is some(line) { text.add(", line {line}") }
  text.add(": {describe(@sighting)}")
  if @mark is some(mark) {
    text.add(" [{mark.difference.words} since pause {mark.since + 1}]")
  }

  text
}

fn Row.earlier_values(self, all: [Pause], key: Key) -> List<Value> {
  :value(_, holder) = @sighting else return []
  all[@first].tables[holder].entries[key].earlier_values(all[@first].tables)
}

pub fn is_eventful(all: [Pause], key: Key, rows: [Row]) -> Bool {
  rows.any(row => row.mark is not none or not row.earlier_values(all, key).is_empty())
}

pub fn print<E>(all: [Pause], key: Key, rows: [Row], emit: fn(Int, Str) fails E) {
  for row in rows {
    emit(1, row.text())
    for value in row.earlier_values(all, key) { emit(2, "earlier: {labels.of_lone_value(value)}") }
  }
}
