// Some debuggers cut a long reply short, and mark that with a last entry `more = ...`. All the
// rules for that mark are here.
//
// It is kept in its table like an entry, so the trees and the histories show it, and what's opened
// under it is compared. It is no entry of the game's, though. It doesn't count toward a complete
// table, it says nothing of a real entry with its name, and it has no line of its own in the
// changes.
import ./protocol { Count, Variable }
import ./tables { Entry, Key, Table, Value }

// Flags the mark in a reply that lists a table's entries.
pub fn flag_mark(edit page: [Variable]) {
  if edit page.last() is some(last) {
    last.reading.marks_cut = last.name == "more" and last.reading.text == "..."
  }
}

pub fn ends_with_mark(page: [Value]) -> Bool { page.last()?.marks_cut == true }

pub fn has_mark(seen: Table, key: Key) -> Bool { seen.entries.get(key)?.value.marks_cut == true }

// What a table shows of the game's own entry with some key.
pub type Evidence = entry(read Entry) | absence | nothing

pub fn evidence(seen: Table, key: Key) -> Evidence {
  entry = seen.entries.get(key) else return if seen.is_complete() { :absence } else { :nothing }
  if entry.value.marks_cut { :nothing } else { :entry(entry) }
}

// How a mark bears on comparing what two pauses have under one key.
pub type Bearing =
  | no_mark
  | only_mark  // There's no line, but what's under the key is compared.
  // A real entry is unknown, since it may lie past the cut. Nothing below is compared.
  | hides_entry

// A real entry that looks just like the mark is taken for one, if the other pause has the mark.
pub fn bearing(was: read Value?, now: read Value?) -> Bearing {
  marks = (was?.marks_cut == true, now?.marks_cut == true)
  if marks == (false, false) { return :no_mark }
  if marks != (true, true)
      and was is some(one)
      and now is some(other)
      and not one.looks_like(other) {
    return :hides_entry
  }

  :only_mark
}

// What the cuts in a table's pages left out. Until that has come, the table isn't whole. There are
// two ways for it to seem so too soon, and each field stops one.
pub type Remainder {
  // A later page may seem to be the end without bringing anything, as an empty one that starts at
  // the cut does. But each cut left out an entry, so the table has at least this many.
  least_size: Int = 0,

  // An earlier page may have run from the cut to the end, so that the cut page fills the last gap.
  // Enough entries are then listed, but the debugger's last word is that there are more.
  is_awaited: Bool = false,
}

pub fn Remainder.new() -> Remainder { Remainder {} }

// The page had `count` entries before its mark. One that only repeats part of a whole table leaves
// nothing to wait for.
pub fn Remainder.note_cut_page(edit self, start: Count, count: Size, only_repeats: Bool) {
  @least_size = max(@least_size, start + count + 1)
  @is_awaited = not only_repeats
}

pub fn Remainder.note_uncut_page(edit self) { @is_awaited = false }

pub fn Remainder.is_outstanding(self, listed: Size) -> Bool { @is_awaited or listed < @least_size }
