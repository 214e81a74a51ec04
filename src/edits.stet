// Keeps track of when the game's tables may have changed during one pause.
import ./protocol { Query }
import ./tables { TableId }

pub type Edits {
  pub readonly count: Int = 0,  // how many times they may have changed
  first_table_since: TableId = 0,
  running_until: Int = 0,     // the line of the last reply to an edit
  was_running: Bool = false,  // whether the previous request was sent before that
}

pub fn Edits.new() -> Edits { Edits {} }

// Records that any of the game's tables may have changed. The pause has seen `table_count` so far.
pub fn Edits.note_edit(edit self, table_count: Size) {
  @count += 1
  @first_table_since = table_count
}

// An edit may take effect at any time until its reply, so on either side of a request that's sent
// meanwhile. It may have done part of its work even if it failed, or its reply was lost.
pub fn Edits.note_request(
  edit self,
  query: Query,
  asked_at: Int,
  answered_at: Int?,
  table_count: Size,
) {
  is_running = asked_at < @running_until
  if query.may_edit() or is_running or @was_running { @note_edit(table_count) }
  @was_running = is_running
  if query.may_edit() and answered_at is some(line) { @running_until = max(@running_until, line) }
}

// Returns true if an edit came after the table was first seen.
pub fn Edits.came_after(self, id: TableId) -> Bool { id < @first_table_since }
