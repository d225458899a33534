// Who may do what, beyond the role that a route's first parameter asks for. Handlers don't test the
// caller themselves.
import error
import time { Date }
import server/http
import server/private_rows { Private, Reader }
import server/saved_state { Tx }
import ./attendance { Reports }
import ./calendar { Calendar, Session }
import ./facts { Marks, Note, Outcome }
import ./follow_ups { FollowUp }
import ./roles { Role }
import ./roster { Pupil }
import ./state { follow_up_owner, State }

// Who is asking. The fields are private, so that handlers can't test them.
pub check Viewer { id: Text, role: Role }

pub fn viewer_for(caller: http.SignedIn<Text>) -> Viewer {
  claim result.id == caller.id and result.role.rank == caller.role

  Viewer { id: caller.id, role: Role.of_rank(caller.role) }
}

// Who a change is for, which a handler can't set.
pub fn writer_for(tx: Tx) -> Viewer {
  claim result.id == tx.user_id and result.role.rank == tx.role

  Viewer { id: tx.user_id, role: Role.of_rank(tx.role) }
}

// A `Staff` caller has passed this already, but the proofs of `State.rules` can't see that.
pub fn permit_office_work(tx: Tx) {
  if not Role.of_rank(tx.role).does_office_work() { fail error.forbidden() }
}

table manages(manager: Role, account: Role) -> Bool {
  :principal | _       => true
  :office    | :parent => true
  _          | _       => false
}

// The claims' own words for `manages`, by the ranks that are stored with accounts.
pub spec fn may_manage(manager: Int, account: Int) -> Bool {
  manager == Role.principal.rank or (manager == Role.office.rank and account == Role.parent.rank)
}

// Fails unless the viewer may invite and shut out people who have this role.
pub fn Viewer.permit_managing(self, account: Role) {
  if not manages(@role, account) { fail error.forbidden("only the principal manages staff") }
}

pub fn Viewer.permit_withdrawing(self, note: Note) {
  if note.author != @id and not @role.does_office_work() {
    fail error.forbidden("someone else wrote this note")
  }
}

// A `Principal` caller has passed this already, but the proofs can't see that.
pub fn Viewer.permit_following_up(self) {
  if @role is not :principal { fail error.forbidden() }
}

// The office may have a whole school's phone calls to write up.
pub fn Viewer.has_daily_limit(self) -> Bool { not @role.does_office_work() }

// Parents who live apart may not want each other to know who else is listed.
pub fn Viewer.sees_families(self) -> Bool { @role.does_office_work() }

pub spec fn Viewer.is_office_or_guardian_of(self, pupil: Pupil) -> Bool {
  @role is :office | :principal or pupil.guardians.has(@id)
}

// The right to read all that's stored about one child.
pub check PupilFile { reader: Reader, pub readonly pupil: Pupil }

pub fn PupilFile.id(self) -> Str { @reader.owner }

pub fn PupilFile.read<T: Copy + Owned>(self, row: Private<T>) -> T {
  claim row.owner == @reader.owner

  row.read(@reader) else panic("a row belongs to the child in its key")
}

pub fn PupilFile.notes(self, state: State) -> List<Note> {
  state.notes.all().under(@id()).map(row => @read(row.value()))
}

pub fn PupilFile.reports(self, state: State, first: Date, last: Date) -> Reports {
  var reports = Reports { notes: @notes(state) }
  for row in state.marks.all().from((@id(), first)).through((@id(), last)) {
    reports.marks[row.key().1] = @read(row.value())
  }

  for row in state.movements.all().from((@id(), first)).through((@id(), last)) {
    reports.movements.get_or_insert(row.key().1, []).push(@read(row.value()))
  }

  reports
}

// Returns none if there's no such child, or the viewer may not see them.
pub fn open_file(state: State, viewer: Viewer, id: Str) -> PupilFile? {
  claim if result is some(opened) {
    opened.reader.owner == id
      and state.pupils.row(id) is some(stored)
      and stored.read(opened.reader) == opened.pupil
      and (viewer.role is :office | :principal or opened.pupil.guardians.has(viewer.id))
  }

  // Those people do get in.
  claim if state.pupils.row(id)?.read(private_rows.read_as(id)) is some(stored) {
    if viewer.role is :office | :principal or stored.guardians.has(viewer.id) { result is not none }
  }

  reader = private_rows.read_as(id)
  row = try state.pupils.get(id)
  pupil = try row.read(reader)
  if not viewer.role.does_office_work() and not pupil.guardians.has(viewer.id) { return none }
  PupilFile { reader, pupil }
}

// Someone else's child gets 404, as if they didn't exist.
pub fn file(state: State, viewer: Viewer, id: Str) -> PupilFile {
  error.found(open_file(state, viewer, id))
}

// Every child whom the viewer may see.
pub fn files(state: State, viewer: Viewer) -> List<PupilFile> {
  claim every opened in result {
    viewer.role is :office | :principal or opened.pupil.guardians.has(viewer.id)
  }

  state.pupils.all().keys().filter_map(id => open_file(state, viewer, id))
}

// A child's follow-ups and their ids, oldest first.
pub fn follow_ups_of(state: State, viewer: Viewer, id: Str) -> List<(Text, FollowUp)> {
  claim if succeeds { viewer.role is :principal }

  viewer.permit_following_up()
  if not state.pupils.has(id) { fail error.not_found() }
  reader = private_rows.read_as(follow_up_owner)
  state.follow_ups.all().under(id).map(row => {
    follow_up = row.value().read(reader) else panic("a follow-up belongs to the principal")
    (copy row.key().1, copy follow_up)
  })
}

type Opening = opened(PupilFile) | refused(error.Error)

fn try_opening(state: State, viewer: Viewer, id: Str) -> Opening {
  :opened(file(state, viewer, id) catch refusal { return :refused(refusal) })
}

// Adding, changing or removing someone else's child makes no difference to the file, or the
// refusal, that a parent or a teacher gets for any id. Nothing calls this, since it's only a proof.
pub fn other_children_change_no_file(
  edit state: State,
  viewer: Viewer,
  asked: Str,
  other: Str,
  replacement: Pupil?,
) -> ProofOnly<Bool> fails nothing {
  claim result

  if viewer.role is :office | :principal { return proof_only(true) }
  spec was_theirs = state.pupils.row(other)?.read(private_rows.read_as(other)) is some(pupil)
    and pupil.guardians.has(viewer.id)
  if replacement is some(pupil) and pupil.guardians.has(viewer.id) { return proof_only(true) }

  before = try_opening(state, viewer, asked)
  match replacement {
    some(pupil) => state.pupils.put(other, Private(other, pupil))
    none => state.pupils.remove(other)
  }

  after = try_opening(state, viewer, asked)
  proof_only(was_theirs or identical(before, after))
}

// A child on a class's roll for one day. It lets a teacher see how the day was settled, but not the
// child's family or the words of a note.
pub type RollEntry { pub readonly id: Text, pub readonly name: Text, date: Date, reports: Reports }

pub fn RollEntry.marks(self) -> Marks { @reports.marks.get(@date) else Marks {} }

pub fn RollEntry.outcome(self, calendar: Calendar, session: Session) -> Outcome? {
  @reports.outcome(calendar, @date, session)
}

// The children who were in this class on this date.
pub fn roll(state: State, viewer: Viewer, class: Str, date: Date) -> List<RollEntry> {
  claim if succeeds {
    viewer.role is :office | :principal
      or (state.classes.row(class) is some(found) and found.teachers.has(viewer.id))
  }

  claim if succeeds {
    every child in result {
      state.pupils.row(child.id) is some(stored)
        and stored.read(private_rows.read_as(child.id))?.class_on(date) == class
    }
  }

  if not state.classes.has(class) { fail error.not_found() }
  if not viewer.role.does_office_work() and not state.teaches(viewer.id, class) {
    fail error.forbidden("you don't teach this class")
  }

  state.pupils.all().to_list().filter_map(((id, row)) => {
    reader = private_rows.read_as(id)
    pupil = row.read(reader) else panic("a row belongs to the child in its key")
    if pupil.class_on(date) != class { return none }
    reports = PupilFile { reader, pupil }.reports(state, date, date)
    RollEntry { id, name: pupil.name, date, reports }
  })
}
