// Explanations for absences. A child's guardians write them, and so does the office when someone
// phones in.
import error
import json { Json }
import time { Date }
import server/http { Created, Reply, Request, Response, SignedIn }
import server/private_rows { Private }
import server/saved_state { Tx }
import server/verbs { Verbs }
import /src/access { PupilFile, Viewer }
import /src/calendar { Session }
import /src/facts { Note, NoteText }
import /src/state { database, max_daily_notes, State }

// This is for each author, so that one guardian can't use up another's.
const max_per_child = 1_000

pub fn add_routes(edit router: http.Router<Text>) {
  router.read("GET /pupils/:id/notes", list)
  router.write("POST /pupils/:id/notes", create)
  router.write("DELETE /pupils/:id/notes/:note", withdraw)
}

// Without `last`, the note is for one day.
data NoteForm is Json {
  first: Date,
  last: Date?,
  session: Session?,
  text: NoteText,
  siblings: Bool = false,
} where first <= (last else first), "can't end before it starts"

data CopyView { pupil: Text, name: Text, note: Text }

data NoteView is Json {
  id: Text,
  author: Text,
  first: Date,
  last: Date,
  session: Session?,
  text: Text,
  // Only the reply to a request with `siblings` has this.
  copies: List<CopyView>?,
}

data NotesView is Json { notes: List<NoteView> }

fn view(id: Str, note: Note, copies: List<CopyView>? = none) -> NoteView {
  Note { author, first, last, session, text } = note
  NoteView { id, author, first, last, session, text, copies }
}

fn list(caller: SignedIn<Text>, request: Request, id: Str) -> NotesView {
  database.read(request, state => {
    file = access.file(state, access.viewer_for(caller), id)
    notes = state.notes.all().under(id).map(row => view(row.key().1, file.read(row.value())))
    NotesView { notes }
  })
}

// The child's siblings who get a copy of this note, in order of id. To a parent, a sibling who
// isn't theirs doesn't exist.
fn siblings_for(state: State, viewer: Viewer, child: PupilFile, note: Note) -> List<PupilFile> {
  claim every sibling in result {
    sibling.id() != child.id()
      and child.pupil.household is not none
      and sibling.pupil.household == child.pupil.household
      and any date: Date {
        note.first <= date <= note.last and sibling.pupil.was_enrolled(date)
      }
  }

  // Nobody is forgotten.
  claim every id: Text {
    if state.pupils.row(id)?.read(private_rows.read_as(id)) is some(pupil)
        and id != child.id()
        and child.pupil.household is not none
        and pupil.household == child.pupil.household
        and viewer.is_office_or_guardian_of(pupil)
        and any date: Date { note.first <= date <= note.last and pupil.was_enrolled(date) } {
      any sibling in result { sibling.id() == id }
    }
  }

  // No reply names someone else's child.
  claim every sibling in result { viewer.is_office_or_guardian_of(sibling.pupil) }

  if child.pupil.household is none { return [] }
  access.files(state, viewer).filter(other => {
    other.id() != child.id()
      and other.pupil.household == child.pupil.household
      and other.pupil.is_enrolled_between(note.first, note.last)
  })
}

fn count_notes(edit state: State, author: Str, now: Moment, count: Size) {
  recent = state.recent_note_times(author, now)
  if recent.size + count > max_daily_notes {
    fail error.new(429, "you can write {max_daily_notes} notes in 24 hours", code: "too_many")
  }

  state.note_times.put(author, recent + List.filled(count, now))
}

// Returns the note's id.
fn save(edit state: State, edit tx: Tx, file: PupilFile, note: Note) -> Text {
  if file.notes(state).count(earlier => earlier.author == note.author) >= max_per_child {
    fail error.conflict("you have too many notes about this child", code: "too_many")
  }

  note_id = tx.new_id()
  state.notes.insert((file.id(), note_id), Private(file.id(), note))
  note_id
}

fn save_copies(
  edit state: State,
  edit tx: Tx,
  siblings: [PupilFile],
  note: Note,
) -> List<CopyView> {
  // Each sibling is listed, with the id under which they now have the note.
  claim if succeeds {
    result.size == siblings.size and every i, made in result {
      made.pupil == siblings[i].id()
        and state.notes.row((made.pupil, made.note)) == Private(made.pupil, note)
    }
  }

  // The proofs of `State.rules` rest on these.
  claim identical(state, State { ..old state, notes: state.notes })
  claim if succeeds {
    state.notes.size() == (old state).notes.size() + siblings.size
  }

  claim every key: (Text, Text) {
    state.notes.row(key) == (old state).notes.row(key)
      or ((old state).notes.row(key) is none
        and state.notes.row(key) == Private(key.0, note)
        and any sibling in siblings { sibling.id() == key.0 })
  }

  var copies = List<CopyView>()
  for sibling in siblings {
    copy_id = save(edit state, edit tx, sibling, note)
    copies.push(CopyView { pupil: sibling.id(), name: sibling.pupil.name, note: copy_id })
  }

  copies
}

fn create(caller: SignedIn<Text>, request: Request, id: Str, form: NoteForm) -> Response {
  database.write(request, caller, (state, tx) => {
    viewer = access.writer_for(tx)
    file = access.file(state, viewer, id)
    NoteForm { first, last, session, text, siblings: wants_copies } = form
    note = Note { author: tx.user_id, first, last: last else first, session, text }
    siblings: List<PupilFile> = if wants_copies {
      siblings_for(state, viewer, file, note)
    } else {
      []
    }

    if viewer.has_daily_limit() {
      count_notes(edit state, tx.user_id, tx.now, 1 + siblings.size)
    }

    // If any of these is refused, the whole change is undone, with the count.
    note_id = save(edit state, edit tx, file, note)
    copies = save_copies(edit state, edit tx, siblings, note)
    Created(view(note_id, note, if wants_copies { copies } else { none })).respond()
  })
}

fn withdraw(caller: SignedIn<Text>, request: Request, id: Str, note: Str) -> Response {
  database.write(request, caller, (state, tx) => {
    viewer = access.writer_for(tx)
    file = access.file(state, viewer, id)
    viewer.permit_withdrawing(file.read(error.found(state.notes.get((id, note)))))
    state.notes.remove((id, note))
    http.empty(204)
  })
}
