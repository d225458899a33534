// Explanations for absences. A child's guardians write them, and so does the office when someone
// phones in.
import error
import json { Json }
import time { Date }
import server/http { Created, Reply, Request, Response, SignedIn }
import server/private_rows { Private }
import server/verbs { Verbs }
import /src/access
import /src/calendar { Session }
import /src/facts { Note, NoteText }
import /src/state { database, max_daily_notes, State }

// This is for each author, so that one guardian can't use up another's.
const max_per_child = 1_000

pub fn add_routes(edit router: http.Router<Text>) {
  router.read("GET /pupils/:id/notes", list)
  router.write("POST /pupils/:id/notes", create)
  router.write("DELETE /pupils/:id/notes/:note", withdraw)
}

// Without `last`, the note is for one day.
data NoteForm is Json { first: Date, last: Date?, session: Session?, text: NoteText }
  where first <= (last else first), "can't end before it starts"

data NoteView is Json {
  id: Text,
  author: Text,
  first: Date,
  last: Date,
  session: Session?,
  text: Text,
}

data NotesView is Json { notes: List<NoteView> }

fn view(id: Str, note: Note) -> NoteView {
  Note { author, first, last, session, text } = note
  NoteView { id, author, first, last, session, text }
}

fn list(caller: SignedIn<Text>, request: Request, id: Str) -> NotesView {
  database.read(request, state => {
    file = access.file(state, access.viewer_for(caller), id)
    notes = state.notes.all().under(id).map(row => view(row.key().1, file.read(row.value())))
    NotesView { notes }
  })
}

fn count_note(edit state: State, author: Str, now: Moment) {
  recent = state.recent_note_times(author, now)
  if recent.size >= max_daily_notes {
    fail error.new(429, "you can write {max_daily_notes} notes in 24 hours", code: "too_many")
  }

  state.note_times.put(author, recent + [now])
}

fn create(caller: SignedIn<Text>, request: Request, id: Str, form: NoteForm) -> Response {
  database.write(request, caller, (state, tx) => {
    viewer = access.writer_for(tx)
    file = access.file(state, viewer, id)
    if viewer.has_daily_limit() { count_note(edit state, tx.user_id, tx.now) }
    if file.notes(state).count(earlier => earlier.author == tx.user_id) >= max_per_child {
      fail error.conflict("you have too many notes about this child", code: "too_many")
    }

    NoteForm { first, last, session, text } = form
    note = Note { author: tx.user_id, first, last: last else first, session, text }
    note_id = tx.new_id()
    state.notes.insert((id, note_id), Private(id, note))
    Created(view(note_id, note)).respond()
  })
}

fn withdraw(caller: SignedIn<Text>, request: Request, id: Str, note: Str) -> Response {
  database.write(request, caller, (state, tx) => {
    viewer = access.writer_for(tx)
    file = access.file(state, viewer, id)
    viewer.permit_withdrawing(file.read(error.found(state.notes.get((id, note)))))
    state.notes.remove((id, note))
    http.empty(204)
  })
}
