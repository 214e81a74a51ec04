// Some debuggers give one handle to a scope of every frame, so a scope is known by its owner too.
import ./globals
import ./protocol { Handle, Variable }
import ./tables { TableId }

// Whose scope a handle stands for. A frame is known by the table that lists its scopes.
pub type Owner = frame(TableId) | unknown_frame | every_frame

pub spec fn owner_in(scopes: [Variable], handle: Handle, frame: Owner) -> Owner {
  is_shared = any scope in scopes {
    scope.reading.handle == handle and globals.is_globals(scope.name)
  }

  if is_shared { :every_frame } else { frame }
}

// Who owns the scopes that one reply lists for one frame.
pub type Owners { frame: Owner, shared: Set<Handle> }

pub fn Owners.new(scopes: [Variable], frame: Owner) -> Owners {
  claim every handle: Handle { result.of(handle) == owner_in(scopes, handle, frame) }

  var shared = Set<Handle>()
  for scope in scopes {
    if globals.is_globals(scope.name) { shared.add(scope.reading.handle else continue) }
  }

  Owners { frame, shared }
}

pub fn Owners.of(self, handle: Handle) -> Owner {
  if @shared.has(handle) { :every_frame } else { @frame }
}

// What a reply lists, and what one of its handles was sent for.
pub type PageKind = entries | scopes(Owners)
pub type Role = entry | scope(Owner)

pub fn PageKind.role_of(self, handle: Handle) -> Role {
  match self {
    :entries => :entry
    :scopes(owners) => :scope(owners.of(handle))
  }
}
