// Accounts. Nobody joins by themselves: the school hands each person a code, with which they choose
// their password.
import error
import json { Json }
import client/new_token { NewToken }
import server/account
import server/auth
import server/http { Anyone, Created, NoLimit, Reply, Request, Response, Staff }
import server/members { Member }
import server/password_reset
import server/saved_state { Draft, Tx }
import server/verbs { Verbs }
import /src/access
import /src/roles { Role }
import /src/state { database, State }

pub fn add_routes(edit router: http.Router<Text>) {
  router.read("GET /people", list)
  router.write("POST /people", invite)
  router.write("POST /people/:id/invitation", invite_again)
  router.write("DELETE /people/:id", shut_out)
  router.with(members.slow, group => group.write("POST /join", join))
}

data PersonView is Json { id: Text, name: Text, role: Role, joined: Bool, shut_out: Bool }
data PeopleView is Json { people: List<PersonView> }

fn view(member: Member) -> PersonView {
  PersonView {
    id: member.id,
    name: member.name,
    role: Role.of_rank(member.role),
    joined: not member.invited,
    shut_out: member.disabled,
  }
}

fn list(_: Staff<Text>) -> PeopleView {
  PeopleView { people: database.members().list().items.map(view) }
}

data Invitation is Json { name: Text, role: Role }

fn invite_newcomer(
  edit state: State,
  edit tx: Tx,
  form: Invitation,
  code: NewToken,
  permission: members.Permission,
) -> Member {
  claim if succeeds { access.may_manage(old tx.role, form.role.rank) }

  access.writer_for(tx).permit_managing(form.role)

  // The library would renew an open invitation to this name, whatever role that was for.
  if tx.members.by_name(form.name) is not none { fail error.conflict(code: "taken") }
  member = password_reset.invite_by_hand(edit tx, form.name, code, permission, database)
  members.set_role(edit tx, member.id, form.role.rank, permission, database)
  state.inviters.put(member.id, tx.user_id)
  member
}

fn invite(caller: Staff<Text>, request: Request, form: Invitation) -> Response {
  code = auth.new_token()
  response = database.write(request, caller, (state, tx) => {
    member = invite_newcomer(edit state, edit tx, form, code, members.as_staff(caller))
    Created(PersonView { ..view(member), role: form.role }).respond()
  })

  response.with_token("code", code)
}

// Nobody manages their own account, so the school always keeps a principal.
fn managed_member(tx: Tx, id: Str) -> Member {
  member = error.found(tx.members.get(id))
  access.writer_for(tx).permit_managing(Role.of_rank(member.role))
  if id == tx.user_id { fail error.forbidden("that's your own account") }
  member
}

// For someone who has lost their code or their password, or is let back in.
fn renew_code(edit state: State, edit tx: Tx, id: Str, code: NewToken) -> Member {
  claim if succeeds {
    (old tx).members.get(id) is some(holder) and access.may_manage(old tx.role, holder.role)
  }

  Member { name, disabled, .. } = managed_member(tx, id)
  if disabled { state.cancel_codes_from(id) }
  permission = members.allowed_by_app()
  members.enable(edit tx, id, permission, database)
  members.set_password(edit tx, id, members.no_password(), permission, database)
  member = password_reset.invite_by_hand(edit tx, name, code, permission, database)
  state.inviters.put(id, tx.user_id)
  member
}

fn invite_again(caller: Staff<Text>, request: Request, id: Str) -> Response {
  code = auth.new_token()
  response = database.write(request, caller, (state, tx) => {
    Created(view(renew_code(edit state, edit tx, id, code))).respond()
  })

  response.with_token("code", code)
}

// The account stays, since classes, pupils and notes refer to it. `join` refuses its codes from now
// on, and they're struck off before it's let back in. Doing that here would let a thief make so
// many that this change ran out of time.
fn shut_out(caller: Staff<Text>, request: Request, id: Str) -> Response {
  database.write(request, caller, (_, tx) => {
    _ = managed_member(tx, id)
    members.disable(edit tx, id, members.allowed_by_app(), database)
    http.empty(204)
  })
}

fn join(_: Anyone<NoLimit>, request: Request) -> Response {
  (code, password) = (account.text_in(request, "code"), account.password_in(request))
  password_reset.finish(request, code, password, database, (Draft { state, tx }, member) => {
    // Otherwise someone who was shut out could come back by a code that they had kept.
    inviter = state.inviters.get(member.id) else fail error.forbidden(code: "bad_code")
    if tx.members.get(inviter)?.disabled != false { fail error.forbidden(code: "bad_code") }
    http.empty(204)
  })
}
