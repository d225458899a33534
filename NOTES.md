# Notes

## Open questions
None.

## Rules that must always hold
1. My child's present, excused, unexplained and unmarked half days add up exactly to those for which they were enrolled and school was open.
2. A register that nobody marked never makes my child absent, in their record or in a pattern.
3. My child is never absent for a half day during which the office saw them, or that one of their stays covers, and a note never makes their record worse.
4. A day that much of the class missed, or had cut short, is never held against my child, and every date behind a pattern is one that they really missed or, for `short_days` alone, had cut short.
5. No other parent sees my child's records, and only the principal sees patterns.
6. Only the class's teachers and the office mark a register, only the office records arrivals and pickups, and only a child's guardians and the office write notes about them.
7. Nobody writes a note in my name or changes my words, and only I and the office withdraw my notes.
8. What the service said it saved is still there after a crash.
9. Once an account is shut out, no code that it made before then ever works.
10. Only the office gets a parent's code, and only the principal a member of staff's.
11. A pattern with a date that nobody has followed up for that child is never left out of the report, except by `limit`.
12. Only the principal can see follow-ups, or tell that there are any, and they change no child's record.
13. A note and the copies that its reply lists are saved together or not at all, even in a crash.
14. Withdrawing a note, or one of its copies, leaves the others as they were.
15. A day with no arrival or pickup for my child is never cut short.

## Other rules
SPEC.md leaves these open, and the owner has settled them:
- A parent's note excuses an absence by itself, unless it's withdrawn. Excused absences still count toward patterns, since a child who is "ill" every Monday is the case to notice.
- When the teacher and the office disagree, the office wins, since its records have times. A child who arrived or was picked up during a half day is present for it, however late they came.
- Of the office's records from outside a half day, only a stay that covers it and an earlier pickup count for it. A child who was marked present, but first arrived at 13:30, is present that morning, with no `conflict`.
- If nobody marked the register, a child who was sent home earlier or has a note stays unmarked.
- A day that's wholly unmarked doesn't count as a day in school. So a child who missed three Mondays, and whose other Mondays are unmarked, can have a pattern that marking those present would end.
- A wholly unmarked day is one of `long_absence`'s ten school days. It's never one of the five, and doesn't end the absence. So once six of the ten are unmarked, a child who may still be away drops off the list.
- If a teacher marks only the absences, the report lists the class in `unmarked`, and most of its patterns are missed. An occasion ends only when the child is present on a day that counts, so seven missed Mondays are one occasion. Any five missed days in ten are then a `long_absence`.
- "Much of the class" is a third of those enrolled that day, from at least three households, so that one family in a small class can't hide its own absences.
- "Recurring" means README.md's thresholds, which haven't been tried on a real school's data. One unbroken absence is a pattern only as a `long_absence`, while it lasts, and lateness only as `short_days`. A child who misses the same four days of every week has no weekday that stands out.
- Staff hand over a code, since there's no mail. So the office could sign in as a parent, and the principal as anyone, by using a new code themselves. That ends the person's own password.
- Records are kept for good. No route erases a pupil, and one who was added by mistake is given no enrollments.
- Registers without an `idempotency-key` have no daily limit. The reply to a write with one is kept in memory for a day, and an account's 2,000 registers of 30 children take 5 to 10 MB, or more if their names are long. Once memory is half full, a retried register, or a note that's long or has many copies, may get 409 `already_done` in place of its first reply.
- No memory is reserved for anyone. One account's keys can't fill a server of `80M` by themselves. But many accounts' keys can, and so can records, of which the office may save any number. From about three quarters full, writes get 507 and logins can fail, until keys expire or `STET_MEMORY` is raised.
- Shutting an account out doesn't shut out those who joined by its codes, since most of them are honest. So if a thief has already used a code, that account needs a new code too.

The rest:
- School is open from Monday to Friday in a term, apart from closures. Terms can't overlap, and nor can a child's enrollments.
- A holiday is a break that includes a whole weekday out of term or closed as a `holiday`. Weekends and `unplanned` closures alone aren't holidays. A holiday counts, and is one of the "last three", from the last school day before it.
- Attendance is worked out on each read, so correcting the calendar or an enrollment changes the past. Marks for days that no longer count are kept, and ignored.
- A `PUT` replaces the whole record, so a pupil who changes class has to be sent with their earlier enrollments too.
- Records and patterns stop at today. Both of today's halves count from midnight, and a record covers at most 4,000 days.
- Marks and movements are refused for future dates, closed days and children who weren't enrolled. Those refusals come before `too_early`. Notes may be for any dates.
- A register with one bad line saves nothing. Children whom it leaves out keep their marks.
- An arrival before a half day begins only cancels an earlier pickup, unless it starts a stay.
- A wholly unmarked day is cut short if the child was signed out for it. It then counts toward setting the day aside, and a follow-up may name it.
- Lateness is measured to the child's first arrival in that half day, and doesn't add to the time signed out. A pickup as a half day starts isn't during it, and nothing cuts short a half for which school was closed.
- A school day on which a child wasn't enrolled is still one of `long_absence`'s ten.
- A day that wasn't missed, but has no half that brings the child back, is one of the ten, and not one of the five. So a child who comes in for a little of both halves drops off `long_absence` on the sixth such day, and is then a `short_days`.
- If the whole class is sent home before a child has had a whole half day, that day neither ends their `long_absence` nor adds to it.
- A follow-up may name a set-aside day, a day of any age, or a day of a child who has left. Its 366 dates are counted as they're sent, with repeats. Any principal may withdraw any follow-up, and a child may have any number.
- Siblings are pupils whose `household` is spelled exactly the same, so it should be a code, and not a surname that two families share.
- A parent's or a teacher's note is copied only to siblings whose guardian they are, by rules 5 and 6. Any other sibling is passed over without a trace, in the reply or in the limits.
- A sibling who is enrolled on any of a note's dates gets a copy, even if school is closed then. One who is passed over counts toward no limit, and gets no copy if they're enrolled later.
- A copy has the note's words, and all of that sibling's guardians can read it, even those who can't see the child whom it was first about. Nothing else in it points to that child.
- `siblings` can't be null. A retry's `copies` are those of the first reply, even if a copy has since been withdrawn, or its author taken off that child.
- Children who weren't enrolled on the latest school day have no patterns, but still count toward their class's past days.
- A class's current teachers see all of its registers, with each child's status, but no notes. Staff can be guardians too.
- A child's guardians see each other's notes. Someone who is taken off a child can no longer withdraw theirs. Only the office sees `household` and `guardians`, though `copies` shows a guardian which of their own children share a household.
- Someone else's child gets 404, as if they didn't exist.
- A code works once, and for a week. Giving staff a new code without shutting them out, as for a forgotten password, cancels none of theirs. Nobody can shut out or reinvite themselves.
- A canceled code gets 403 `bad_code`, but until it's replaced or expires, a password that's too short gets 400 first, and over 60 tries in an hour get 429.
- A refused write uses up no key. Logging in or out and changing a password still work for an account that has none left.
- A body has at most 64 KiB, a name 200 bytes and a note 4,000. A child has at most 1,000 notes from each author, and 50 movements a day. A note that, with its copies, is over both its author's limits gets the daily limit's 429.
