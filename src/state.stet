// The stored data, and the rules that every change to it follows.
part state_rules

import time { Date }
import server/private_rows { Private }
import server/saved_state { Tx }
import server/store
import ./calendar { Calendar, Closure, Term }
import ./facts { Marks, Movement, Note }
import ./follow_ups { FollowUp }
import ./roles { Role }
import ./roster { Class, Pupil }

pub type State {
  // For each invited account, the account that made its latest code. A code needs its row to work.
  pub inviters: store.Table<Text, Text> = store.Table(),
  pub classes: store.Table<Text, Class> = store.Table(),
  pub terms: store.Table<Text, Term> = store.Table(),
  pub closures: store.Table<Text, Closure> = store.Table(),
  // A child's rows can only be read through access.stet. The child's id is their owner, and the
  // first part of their keys.
  pub pupils: store.Table<Text, Private<Pupil>> = store.Table(),
  pub marks: store.Table<(Text, Date), Private<Marks>> = store.Table(),
  pub movements: store.Table<(Text, Date, Text), Private<Movement>> = store.Table(),
  pub notes: store.Table<(Text, Text), Private<Note>> = store.Table(),
  // Their keys begin with the child's id too, but their owner is `follow_up_owner`.
  pub follow_ups: store.Table<(Text, Text), Private<FollowUp>> = store.Table(),
  // When each parent's and teacher's latest notes were accepted, oldest first.
  pub note_times: store.Table<Text, List<Moment>, store.Unsaved> = store.Table(),
}

pub State is store.Tables

pub const database = saved_state.Database<State>.new()

// This is no child's id, so a child's file can't open their follow-ups.
pub const follow_up_owner = "principal"

pub fn State.calendar(self) -> Calendar {
  Calendar { terms: @terms.all().values(), closures: @closures.all().values() }
}

pub fn State.cancel_codes_from(edit self, inviter: Str) {
  for (account, by) in @inviters.all().to_list() {
    if by == inviter { @inviters.remove(account) }
  }
}

pub fn State.teaches(self, account: Str, class: Str) -> Bool {
  @classes.get(class) is some(found) and found.teachers.has(account)
}

// The reply to a note is kept for a day under its idempotency key, even if the note is withdrawn.
// So the limit is on the notes that an account writes, and not on those that it has.
pub const max_daily_notes = 200

pub fn State.recent_note_times(self, account: Str, now: Moment) -> List<Moment> {
  (@note_times.get(account) else []).filter(accepted => now - accepted < 24h)
}

pub fn State.overlaps_another_term(self, id: Str, term: Term) -> Bool {
  // The routes and the rule below both rely on this, so the rule's proof alone wouldn't see a slip.
  claim every other_id: Text {
    every date: Date {
      if other_id != id
          and @terms.row(other_id) is some(other)
          and other.first <= date <= other.last
          and term.first <= date <= term.last {
        result
      }
    }
  }

  @terms.all().to_list().any(((other_id, other)) => other_id != id and other.overlaps(term))
}

pub State is saved_state.Stored {
  keeps_members = true

  // Each rule is checked on every change by its `keeps_rule`, and proved for every route by its
  // `proved require`, which has to be in this function. state_rules.stet has what each one tests.
  fn rules(before: State, after: State, edit tx: Tx) {
    // A new table won't compile until it's listed here, as a reminder to give it rules.
    State {
      inviters: _,
      classes: _,
      terms: _,
      closures: _,
      pupils: _,
      marks: _,
      movements: _,
      notes: _,
      follow_ups: _,
      note_times: _,
    } = after

    // Invitations, the roster and the calendar
    invites_ok = office_invites_in_own_name(before, after, tx)
    kept_invites = tx.keeps_rule("only the office invites, and in its own name", invites_ok)
    proved require kept_invites

    roster_ok = office_changes_roster(before, after, tx)
    kept_roster = tx.keeps_rule("only the office changes classes and pupils", roster_ok)
    proved require kept_roster

    calendar_ok = office_changes_calendar(before, after, tx)
    kept_calendar = tx.keeps_rule("only the office changes the calendar", calendar_ok)
    proved require kept_calendar

    terms_ok = terms_are_apart(before, after)
    kept_terms = tx.keeps_rule("terms don't overlap", terms_ok)
    proved require kept_terms

    // Marks and movements
    marks_ok = teacher_or_office_marks(before, after, tx)
    kept_marks = tx.keeps_rule("only a child's teachers and the office mark them", marks_ok)
    proved require kept_marks

    movements_ok = office_records_movements(before, after, tx)
    kept_movements = tx.keeps_rule("only the office records arrivals and pickups", movements_ok)
    proved require kept_movements

    timing_ok = movements_are_timely(before, after)
    kept_timing = tx.keeps_rule("no movement is saved long before its term's morning", timing_ok)
    proved require kept_timing

    // Who may touch a note
    guardians_ok = guardian_or_office_changes_notes(before, after, tx)
    kept_guardians =
      tx.keeps_rule("only a child's guardians and the office write their notes", guardians_ok)
    proved require kept_guardians

    names_ok = notes_are_in_own_name(before, after, tx)
    kept_names = tx.keeps_rule("a note is saved in its writer's own name", names_ok)
    proved require kept_names

    authors_ok = author_or_office_withdraws(before, after, tx)
    kept_authors =
      tx.keeps_rule("only its author and the office replace or withdraw a note", authors_ok)
    proved require kept_authors

    other_notes_ok = withdrawal_spares_other_notes(before, after)
    kept_other_notes =
      tx.keeps_rule("withdrawing a note leaves the others as they were", other_notes_ok)
    proved require kept_other_notes

    // The daily limit on notes
    limit_ok = saved_notes_are_counted(before, after, tx)
    kept_limit = tx.keeps_rule("a parent's or a teacher's note counts toward their limit", limit_ok)
    proved require kept_limit

    counts_ok = only_own_count_grows(before, after, tx)
    kept_counts = tx.keeps_rule("nobody earns a note back, or uses up another's", counts_ok)
    proved require kept_counts

    // Follow-ups
    follow_ups_ok = principal_follows_up(before, after, tx)
    kept_follow_ups = tx.keeps_rule(
      "only the principal follows up, in private and in their own name",
      follow_ups_ok,
    )
    proved require kept_follow_ups

    records_ok = follow_ups_spare_records(before, after)
    kept_records = tx.keeps_rule("follow-ups and records never change together", records_ok)
    proved require kept_records

    // All of a child's own tables
    filing_ok = rows_are_filed(before, after)
    kept_filing = tx.keeps_rule("each row belongs to the child in its key", filing_ok)
    proved require kept_filing
  }
}
