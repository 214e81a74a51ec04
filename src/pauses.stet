// Everything that was inspected at one pause. Handles are private to it, so no other code can look
// one up in the wrong pause.
import ./edits { Edits }
import ./handles { Handles, Issued, NotIssued, is_frame_issued_at, is_issued_at, resolve }
import ./owners { Owners, PageKind, Role, owner_in }
import ./protocol { Count, Handle, Query, Reading, Reply, StackFrame, Stop, Variable, Window }
import ./stacks { Added, Frame, Stack }
import ./tables { Page, Table, TableId, Value, keeps_entries }
import ./timeline { Answer }

pub type Pause {
  pub readonly line: Int,
  pub readonly stops: List<Stop>,
  pub readonly stacks: Map<Int, Stack>,             // by thread
  pub readonly earlier_stacks: List<(Int, Stack)>,  // those that were replaced, with their threads
  pub readonly tables: List<Table>,
  handles: Handles,
  frame_ids: Map<Int, Issued<Frame>>,
  edits: Edits,
}

// The table of the expressions that were evaluated in no frame.
pub const evaluated_globally: TableId = 0

pub fn Pause.new(line: Int, take stop: Stop) -> Pause {
  // A pause starts with no handles.
  claim every query: Query {
    every asked_at: Int { not result.has_issued(query, asked_at) }
  }

  Pause {
    line,
    stops: [stop],
    stacks: Map(),
    earlier_stacks: [],
    tables: [Table.new()],
    handles: Handles.new(),
    frame_ids: Map(),
    edits: Edits.new(),
  }
}

// Another thread can stop during a pause. If the same one stops again, it must have run.
pub fn Pause.can_include(self, stop: Stop) -> Bool {
  stop.thread is not none
    and @stops.all(earlier => earlier.thread is not none and earlier.thread != stop.thread)
}

pub fn Pause.include(edit self, take stop: Stop) { @stops.push(stop) }

pub fn Pause.stepped_threads(self) -> Set<Int> {
  Set.of(@stops.filter_map(stop => if stop.reason == "step" { stop.thread } else { none }))
}

pub fn Pause.has_opened(self, contents: TableId?) -> Bool {
  contents is some(id) and not @tables[id].is_unopened()
}

pub fn Pause.has_inspected(self, frame: Frame) -> Bool {
  @has_opened(frame.scopes) or @has_opened(frame.evaluated)
}

pub fn Pause.note_edit(edit self) { @edits.note_edit(@tables.size) }

pub fn Pause.note_request(edit self, query: Query, asked_at: Int, answered_at: Int?) {
  @edits.note_request(query, asked_at, answered_at, @tables.size)
}

// Whether this pause had issued the query's handle or frame id, before the line `asked_at`.
pub spec fn Pause.has_issued(self, query: Query, asked_at: Int) -> Bool {
  match query {
    :variables(handle, _, _) | :set_variable(handle, _) =>
      @handles.issued.has(handle) and @handles.issued[handle].line < asked_at
    :scopes(id) | :evaluate(_, some(id), _) => @frame_ids.has(id) and @frame_ids[id].line < asked_at
    :stack(_, _) | :evaluate(_, none, _) => false
  }
}

// Whether this pause has a place for the query's reply.
pub spec fn Pause.accepts(self, query: Query, asked_at: Int) -> Bool {
  query is :stack(_, _) | :evaluate(_, none, _)
    or (@has_issued(query, asked_at) and @table_of(query) is not none)
}

spec fn has_handle(reply: Reply, handle: Handle) -> Bool {
  match reply {
    :variables(variables) => any variable in variables { variable.reading.handle == handle }
    :value(reading) => reading.handle == handle
    :frames(_, _) | :refused(_) | :done => false
  }
}

spec fn has_frame(reply: Reply, id: Int) -> Bool {
  reply is :frames(frames, _) and any frame in frames { frame.id == id }
}

// Whether the reply holds the query's handle or frame id.
pub spec fn issues(reply: Reply, query: Query) -> Bool {
  match query {
    :variables(handle, _, _) | :set_variable(handle, _) => has_handle(reply, handle)
    :scopes(id) | :evaluate(_, some(id), _) => has_frame(reply, id)
    :stack(_, _) | :evaluate(_, none, _) => false
  }
}

// Each id leads to a frame with the function and the line that were sent with it.
spec fn Pause.ids_stand_for(self, frames: [StackFrame]) -> Bool {
  not frames.all_distinct(frame => frame.id) or every sent in frames {
    @frame_ids.get(sent.id) is some(issued)
      and issued.target.function == sent.function
      and issued.target.line == sent.line
  }
}

// The table in which the query's reply belongs.
spec fn Pause.table_of(self, query: Query) -> TableId? {
  match query {
    :variables(handle, _, _) | :set_variable(handle, _) => (try @handles.issued.get(handle)).target
    :scopes(id) => @frame_ids.get(id)?.target.scopes
    :evaluate(_, some(id), _) => @frame_ids.get(id)?.target.evaluated
    :evaluate(_, none, _) => evaluated_globally
    :stack(_, _) => none
  }
}

spec fn shows(tables: [Table], id: TableId?, name: Text, reading: Reading) -> Bool {
  id is some(at) and at < tables.size and any key, entry in tables[at].entries {
    key.name == name and entry.value.text == reading.text
  }
}

pub fn Pause.record(edit self, query: Query, asked_at: Int, answer: Answer) {
  // A reply is refused exactly when its request used a handle from elsewhere, or from an unknown
  // frame, and leaves no trace.
  claim succeeds == (old self).accepts(query, asked_at)
  claim if fails { identical(self, old self) }

  // A reply issues the handles and frame ids that it holds, as of its own line, and no others.
  // Only a list of scopes can change what a handle means, and it gives it to the frame that was
  // asked about.
  claim every handle: Handle {
    if fails or not has_handle(answer.reply, handle) {
      @handles.issued.get(handle) == (old @handles).issued.get(handle)
    } else if query is :scopes(id) and answer.reply is :variables(scopes) {
      @frame_ids.get(id) is some(frame)
        and @handles.gives_scope(
          old @handles,
          handle,
          owner_in(scopes, handle, :frame(frame.target.scopes)),
          answer.line,
        )
    } else {
      is_issued_at(answer.line, (old @handles).issued.get(handle), @handles.issued.get(handle))
    }
  }

  // Going back to a frame finds the tables that its scopes had.
  claim @handles.keeps_scopes(old @handles)

  claim every id: Int {
    if succeeds and has_frame(answer.reply, id) {
      is_frame_issued_at(answer.line, (old @frame_ids).get(id), @frame_ids.get(id))
    } else {
      @frame_ids.get(id) == (old @frame_ids).get(id)
    }
  }

  claim if succeeds and answer.reply is :frames(frames, _) { @ids_stand_for(frames) }

  // Its values go into the table that was asked about, and no other.
  claim keeps_entries(old @tables, @tables, (old self).table_of(query))
  claim if succeeds and answer.reply is :variables(variables) {
    every sent in variables {
      shows(@tables, (old self).table_of(query), sent.name, sent.reading)
    }
  }

  claim if succeeds
      and answer.reply is :value(reading)
      and query is :set_variable(_, name) | :evaluate(name, _, _) {
    shows(@tables, (old self).table_of(query), name, reading)
  }

  match (query, answer.reply) {
    (:stack(thread, window), :frames(frames, total)) =>
      @add_frames(thread, window, frames, total, answer.line)
    (:scopes(frame_id), :variables(scopes)) => {
      id = resolve(@frame_ids.get(frame_id), asked_at).scopes
      kind = PageKind.scopes(Owners.new(scopes, :frame(id)))
      @add_page(id, kind, :unfiltered, Window {}, scopes, asked_at, answer.line)
    }
    (:variables(handle, filter, window), :variables(variables)) => {
      id = resolve(@handles.issued.get(handle), asked_at) else fail NotIssued {}
      @add_page(id, :entries, filter, window, variables, asked_at, answer.line)
    }
    (:set_variable(handle, name), :value(reading)) => {
      id = resolve(@handles.issued.get(handle), asked_at) else fail NotIssued {}
      @put(id, name, reading, asked_at, answer.line)
    }
    (:evaluate(expression, frame_id, _), :value(reading)) => {
      id = match frame_id {
        some(frame) => resolve(@frame_ids.get(frame), asked_at).evaluated
        none => evaluated_globally
      }

      @put(id, expression, reading, asked_at, answer.line)
    }
    else => panic("a reply has the same command as its request")
  }
}

// The debugger listed these scopes for a frame id that this pause hadn't issued. It now answers for
// that frame, so what's fetched by their handles mustn't go to the frame that last had them.
pub fn Pause.note_unknown_frame(edit self, scopes: [Variable]) {
  listed = Owners.new(scopes, :unknown_frame)
  for handle in scopes.filter_map(scope => scope.reading.handle) {
    @handles.hand_back(handle, listed.of(handle))
  }
}

fn Pause.add_frames(
  edit self,
  thread: Int,
  window: Window,
  frames: [StackFrame],
  total: Count?,
  line: Int,
) {
  claim every id: Int {
    if any frame in frames { frame.id == id } {
      is_frame_issued_at(line, (old @frame_ids).get(id), @frame_ids.get(id))
    } else {
      @frame_ids.get(id) == (old @frame_ids).get(id)
    }
  }

  // Fetching a stack again never spoils a request that used one of its ids in the meantime.
  claim if frames.all_distinct(frame => frame.id) {
    every id, was in old @frame_ids {
      @frame_ids.get(id) is some(now) and (now.target != was.target or now.line <= was.line)
    }
  }

  claim @ids_stand_for(frames)
  claim keeps_entries(old @tables, @tables, none)

  first_was = if frames.first() is some(first) { @frame_ids.get(first.id)?.target } else { none }
  edit stack = @stacks.get_or_insert(thread, Stack.new())
  Added { start, replaced } = stack.add_page(window, frames, total, first_was, edit @tables)
  if take replaced is some(earlier) { @earlier_stacks.push((thread, earlier)) }
  for offset, sent in frames {
    invariant if frames.all_distinct(frame => frame.id) {
      every i in 0..offset {
        @frame_ids.get(frames[i].id) is some(issued) and issued.target.matches(frames[i])
      }
    }

    handles.issue_frame(edit @frame_ids, sent.id, stack.frames[start + offset], line)
  }
}

fn Pause.add_page(
  edit self,
  id: TableId,
  kind: PageKind,
  filter: protocol.Filter,
  window: Window,
  variables: [Variable],
  asked_at: Int,
  line: Int,
) {
  claim every handle: Handle {
    if any variable in variables { variable.reading.handle == handle } {
      @handles.gives_handle(old @handles, handle, kind.role_of(handle), line)
    } else {
      @handles.issued.get(handle) == (old @handles).issued.get(handle)
    }
  }

  claim @handles.keeps_scopes(old @handles)
  claim keeps_entries(old @tables, @tables, id)
  claim every sent in variables { shows(@tables, id, sent.name, sent.reading) }

  @tables[id].catch_up(@edits.count)
  page = Page { filter, window, names: variables.map(variable => variable.name), asked_at }
  var values = variables.map(variable => bare_value(variable.reading))
  if variables.any(variable => variable.reading.handle is not none) {
    for offset, previous in @tables[id].previous_values(page, values) {
      invariant values.size == variables.size
        and every i, value in values { value.text == variables[i].reading.text }
      invariant every handle: Handle {
        if any i in 0..offset { variables[i].reading.handle == handle } {
          @handles.gives_handle(old @handles, handle, kind.role_of(handle), line)
        } else {
          @handles.issued.get(handle) == (old @handles).issued.get(handle)
            and @handles.scopes.has(handle) == (old @handles).scopes.has(handle)
        }
      }

      reading = variables[offset].reading
      sent = reading.handle else continue
      values[offset].contents = @issue(sent, kind.role_of(sent), previous, reading, line)
    }
  }

  if not @tables[id].is_better_without(page, values) { @tables[id].add_page(page, values) }
}

fn Pause.put(edit self, id: TableId, name: Str, reading: Reading, asked_at: Int, line: Int) {
  key = @tables[id].innermost(name)
  previous = @tables[id].entries.get(key)?.value
  contents = if reading.handle is some(handle) {
    @issue(handle, :entry, previous, reading, line)
  } else {
    none
  }

  @tables[id].assign(key, Value { ..bare_value(reading), contents }, asked_at)
}

fn bare_value(reading: Reading) -> Value {
  Value { text: reading.text, type_name: reading.type_name, marks_cut: reading.marks_cut }
}

// Issues the reading's handle, for an entry or a scope that was last seen as `previous`. Returns
// the table that it leads to.
fn Pause.issue(
  edit self,
  handle: Handle,
  role: Role,
  previous: Value?,
  reading: Reading,
  line: Int,
) -> TableId? {
  claim @handles.gives_handle(old @handles, handle, role, line)
  claim @handles.keeps_others(old @handles, handle)
  claim @handles.keeps_scopes(old @handles)
  claim keeps_entries(old @tables, @tables, none)

  id = try @handles.issue(handle, role, line, () => {
    same_table(previous, reading, role, @edits) else tables.add_new(edit @tables)
  })

  @tables[id].catch_up(@edits.count)
  @tables[id].announce(reading.sizes)
  id
}

// Many debuggers issue a new handle each time they list an entry, as in overlapping pages. It's
// still the same table, unless it looks different or an edit may have put another in its place.
// No edit can replace a scope.
fn same_table(previous: Value?, reading: Reading, role: Role, edits: Edits) -> TableId? {
  was = try previous
  id = try was.contents
  may_be_replaced = role is :entry and edits.came_after(id)
  if was.looks_like(bare_value(reading)) and not may_be_replaced { id } else { none }
}
