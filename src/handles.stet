// What the handles and the frame ids of one pause stand for, and from which line of the log.
import ./owners { Owner, Role }
import ./protocol { Handle }
import ./stacks { Frame }
import ./tables { TableId }

// What a handle or a frame's id stands for, and the line of the log at which that was first known.
pub data Issued<T> { target: T, line: Int }

pub data NotIssued {}

pub type Handles {
  // A target is none while its handle stands for an unknown frame's scope.
  pub readonly issued: Map<Handle, Issued<TableId?>> = Map(),
  pub readonly scopes: Map<Handle, Map<Owner, TableId>> = Map(),  // all that have had each handle
}

pub fn Handles.new() -> Handles { Handles {} }

// A request that was sent before the number was issued here can only have had it from another
// pause.
pub fn resolve<T: Copy>(issued: read Issued<T>?, asked_at: Int) -> T {
  if issued is some(found) and found.line < asked_at { return found.target }
  fail NotIssued {}
}

// A number that's sent at `line` keeps any meaning that it had, and is good from the earliest line
// that had it. Replies are recorded in their requests' order, so that may not be the first one
// seen.
pub spec fn is_issued_at<T: Equal + Copy>(
  line: Int,
  before: Issued<T>?,
  after: Issued<T>?,
) -> Bool {
  now = after else return false
  was = before else return now.line == line
  now.target == was.target and now.line == min(was.line, line)
}

// A scope's handle leads to its owner's table. The first scope to have it keeps any meaning that it
// had as an entry's handle.
pub spec fn Handles.gives_scope(
  self,
  before: Handles,
  handle: Handle,
  owner: Owner,
  line: Int,
) -> Bool {
  now = @issued.get(handle) else return false
  id = now.target else return false
  @scope(handle, owner) == id and match before.issued.get(handle) {
    some(was) => now.line == min(was.line, line)
      and (before.scopes.has(handle) or was.target is none or was.target == id)
    none => now.line == line
  }
}

spec fn Handles.scope(self, handle: Handle, owner: Owner) -> TableId? {
  (try @scopes.get(handle)).get(owner)
}

pub spec fn Handles.keeps_scopes(self, before: Handles) -> Bool {
  every handle: Handle {
    every owner: Owner {
      before.scope(handle, owner) is none or @scope(handle, owner) == before.scope(handle, owner)
    }
  }
}

pub spec fn Handles.gives_handle(
  self,
  before: Handles,
  handle: Handle,
  role: Role,
  line: Int,
) -> Bool {
  match role {
    :scope(owner) => @gives_scope(before, handle, owner, line)
    :entry => is_issued_at(line, before.issued.get(handle), @issued.get(handle))
  }
}

// A frame's id may also be given to another frame, and then it's good only from that line on.
pub spec fn is_frame_issued_at(line: Int, before: Issued<Frame>?, after: Issued<Frame>?) -> Bool {
  is_issued_at(line, before, after) or after?.line == line
}

pub spec fn Handles.keeps_others(self, before: Handles, handle: Handle) -> Bool {
  every other: Handle {
    other == handle
      or (@issued.get(other) == before.issued.get(other)
        and @scopes.has(other) == before.scopes.has(other))
  }
}

// Records that a reply at `line` held the handle, and returns the table that it now leads to.
// `find_table` is called only if the handle has none yet for that role.
//
// A debugger that gives one handle to a scope of every frame answers for the frame that it was last
// asked about. Replies are recorded in their requests' order, so that's the latest owner.
pub fn Handles.issue(
  edit self,
  handle: Handle,
  role: Role,
  line: Int,
  find_table: fn() -> TableId,
) -> TableId? {
  claim @gives_handle(old self, handle, role, line)
  claim @keeps_others(old self, handle) and @keeps_scopes(old self)

  if not @issued.has(handle) { @issued[handle] = Issued { target: find_table(), line } }
  edit issued = @issued[handle]
  issued.line = min(issued.line, line)
  if role is :scope(owner) {
    known = if @scopes.get(handle) is some(owned) { owned.get(owner) } else { issued.target }
    id = known else find_table()
    @scopes.get_or_insert(handle, Map())[owner] = id
    issued.target = id
  }

  issued.target
}

// Points a scope's handle at the table that the owner has had for it, or else at none.
pub fn Handles.hand_back(edit self, handle: Handle, owner: Owner) {
  if @scopes.get(handle) is some(owned) { @issued[handle].target = owned.get(owner) }
}

pub fn issue_frame(edit ids: Map<Int, Issued<Frame>>, id: Int, frame: Frame, line: Int) {
  is_known = ids.get(id) is some(known) and known.target == frame and known.line < line
  if not is_known { ids[id] = Issued { target: frame, line } }
}
