// Who may do what, beyond the role that a route's first parameter asks for. Handlers don't test the
// caller themselves.
import error
import server/saved_state { Tx }
import ./roles { Role }

// Who is asking. The fields are private, so that handlers can't test them.
pub check Viewer { id: Text, role: Role }

// Who a change is for, which a handler can't set.
pub fn writer_for(tx: Tx) -> Viewer {
  claim result.id == tx.user_id and result.role.rank == tx.role

  Viewer { id: tx.user_id, role: Role.of_rank(tx.role) }
}

table manages(manager: Role, account: Role) -> Bool {
  :principal | _       => true
  :office    | :parent => true
  _          | _       => false
}

// Fails unless the viewer may invite and shut out people who have this role.
pub fn Viewer.permit_managing(self, account: Role) {
  if not manages(@role, account) { fail error.forbidden("only the principal manages staff") }
}
