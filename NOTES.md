# Notes

## Open questions
None.

## Rules that must always hold
1. My child's present, excused, unexplained and unmarked half days add up exactly to those for which they were enrolled and school was open.
2. A register that nobody marked never makes my child absent, in their record or in a pattern.
3. My child is never absent for a half day during which the office saw them, or that one of their stays covers. A day with no arrival or pickup is never cut short, and a note never makes their record worse.
4. A day that much of the class missed, or had cut short, is never held against my child, and every date behind a pattern is one that they really missed or, for `short_days` alone, had cut short.
5. No other parent sees my child's records. Only the principal sees patterns and follow-ups, or can tell that there are any follow-ups.
6. Only the class's teachers and the office mark a register, only the office records arrivals and pickups, and only a child's guardians and the office write notes about them.
7. Nobody writes a note in my name or changes my words, and only I and the office withdraw my notes. Withdrawing a note, or one of its copies, leaves the others as they were.
8. What the service said it saved is still there after a crash, and a note and the copies that its reply lists are saved together or not at all.
9. Only the office gets a parent's code, and only the principal a member of staff's. Once an account is shut out, no code that it made before then ever works.
10. A pattern with a date that nobody has followed up for that child is never left out of the report, except by `limit`. A follow-up changes no child's record.

## Other rules

### The calendar and the roll
- School is open from Monday to Friday in a term, apart from closures. Terms can't overlap, and nor can a child's enrollments.
- A holiday is a break that includes a whole weekday out of term or closed as a `holiday`. Weekends and `unplanned` closures alone aren't holidays. A holiday counts, and is one of the "last three", from the last school day before it.
- Correcting the calendar or an enrollment changes the past. Marks for days that no longer count are kept, and ignored.
- Records are kept for good. No route erases a pupil, and one who was added by mistake is given no enrollments.
- Siblings are pupils whose `household` is spelled exactly the same, so it should be a code, and not a surname that two families share. A child with no household has no siblings.

### Marks and movements
- The order in which facts were posted doesn't matter, except that a new mark replaces the old one. Movements go in order of time, with a pickup before an arrival at the same time.
- Marks and movements are refused for future dates, closed days and children who weren't enrolled. Notes may be for any dates.
- After those refusals, a movement that's more than three hours before its term's morning gets 409 `too_early`, even if just that morning is closed. Any that are already saved are kept, and still count.
- A register with one bad line saves nothing. Children whom it leaves out keep their marks.
- A pickup as a half day starts isn't during it, and nor is an arrival as it ends.
- Lateness is measured to the child's first arrival in that half day, and doesn't add to the time signed out. Nothing cuts short a half for which school was closed.
- Records and patterns stop at today, and both of today's halves count from midnight.

### Patterns and follow-ups
- The thresholds haven't been tried on a real school's data. One unbroken absence is a pattern only as a `long_absence`, while it lasts, and lateness only as `short_days`. A child who misses the same four days of every week has no weekday that stands out.
- A `long_absence` shows all the days missed since the child was last back, up to a year ago, and its `occasions` is 1. A `frequent_absence` shows the missed days among its 40. A `short_days` shows the days cut short, and its `occasions` is their number.
- `long_absence` comes first and then `frequent_absence`, each with the most dates first. The other kinds follow together, with the most occasions first. Ties go to the most recent.
- `found` counts the listed patterns before `limit` applies. One that's followed up is among them only with `all=true`, in its usual place. Follow-ups count whatever `as_of` is, and a pattern that has a new date shows all its dates.
- `unmarked` has `{class, unmarked, half_days}` for the last 40 school days, set-aside ones included. `half_days` counts each child's open half days while they were enrolled in that class, even if they've since left. The most `unmarked` come first, ties go by class id, and `limit` doesn't cut the list.
- The third of a class that sets a day aside is of those enrolled that day, and `out` counts each child once. Children who weren't enrolled on the latest school day have no patterns, but still count toward their class's past days.
- A wholly unmarked day isn't a day in school, and ends no occasion. So three missed Mondays can be a pattern if the child's other Mondays are unmarked, and if a teacher marks only the absences, seven missed Mondays are one occasion. Such a day is still cut short if the child was signed out for it. It then counts toward setting the day aside, and a follow-up may name it.
- A day that the child neither missed nor was back for is one of `long_absence`'s ten, and not one of its five. That goes for a wholly unmarked day, one on which they weren't enrolled, and one on which they came in for a little of both halves. So a child drops off `long_absence` on the sixth such day, even if they may still be absent. If those days were cut short, they're then a `short_days`.
- If the whole class is sent home before a child has had a whole half day, that day neither ends their `long_absence` nor adds to it.
- A follow-up has an `id`, its `author`, the date it was `made`, its `dates` (sorted, without repeats) and its `text`. A child's `follow_ups` are listed oldest first. If the child wasn't out on one of its dates, as the record stands then, it gets 409 `not_missed` and saves nothing. A later correction doesn't remove it.
- A follow-up may name a set-aside day, a day of any age, or a day of a child who has left. Its 366 dates are counted as they're sent, with repeats. Any principal may withdraw any follow-up, and a child may have any number.

### Copies of a note
- A sibling gets a copy if they're enrolled on any of the note's dates, even if school is closed then, and the author is their guardian or the office. Any other is passed over, without a trace in the reply or in the limits. Later changes to a household or an enrollment neither add nor remove copies.
- A copy is an ordinary note about that sibling, with its own `id` and the same `author`, `first`, `last`, `session` and `text`. So all of that sibling's guardians can read it, even those who can't see the child whom it was first about. Nothing else in it points to that child.
- The reply is the named child's note. Only if `siblings` is true, it has `copies`, with `{pupil, name, note}` for each in order of `pupil`: the sibling's id and name, and the copy's id. That list may be empty, and `siblings` can't be null.
- A retry saves nothing more, and its `copies` are those of the first reply, even if a copy has since been withdrawn, or its author taken off that child.

### Who sees what
- A class's current teachers see all of its registers, with each child's status, but no notes. Staff can be guardians too.
- A child's guardians see each other's notes. Someone who is taken off a child can no longer withdraw theirs. Only the office sees `household` and `guardians`, though `copies` shows a guardian which of their own children share a household.
- Someone else's child gets 404, as if they didn't exist. Everyone but the principal gets 403 from the routes for follow-ups, whoever the child is.

### Accounts
- Staff hand over a code, since there's no mail. So the office could sign in as a parent, and the principal as anyone, by using a new code themselves. That ends the person's own password.
- A code works once, and for a week. Giving staff a new code without shutting them out, as for a forgotten password, cancels none of theirs. Nobody can shut out or reinvite themselves.
- Shutting an account out doesn't shut out those who joined by its codes, since most of them are honest. So if a thief has already used a code, that account needs a new code too.
- A canceled code gets 403 `bad_code`, but until it's replaced or expires, a password that's too short gets 400 first, and over 60 tries in an hour get 429.

### Limits
- A body has at most 64 KiB, and the text of a note or a follow-up 4,000 bytes. An account's name has at most 64 bytes, and any other name 200. A record covers at most 4,000 days, and a report's `limit` is from 1 to 1,000.
- A child has at most 1,000 notes from each author, and 50 movements a day. More get 409 `too_many`.
- A parent's or a teacher's account may have 200 notes accepted in any 24 hours, over all its children. More get 429 `too_many`, and withdrawing one earns none back. A retry under the same key isn't counted, and gets its first reply even at the limit. The office and the principal have no daily limit, and the count starts afresh on a restart.
- Each copy counts toward both limits on notes. If a note and its copies don't all fit, they save and use up nothing, and if they're over both limits, they get the 429.
- Each account, whatever its role, may use 2,000 idempotency keys in any 24 hours, and a restart doesn't reset that. A write under a further key gets 429 `too_many`, and saves nothing. A refused write uses up no key. Retries, writes without a key, logging in or out and changing a password still work.
- The reply to a write with a key is kept in memory for a day, and an account's 2,000 registers of 30 children take 5 to 10 MB, or more if their names are long. Once memory is half full, a retried register, or a note that's long or has many copies, may get 409 `already_done` in place of its first reply.
- No memory is reserved for anyone. One account's keys can't fill a server of `80M` by themselves. But many accounts' keys can, and so can records, of which the office may save any number. From about three quarters full, writes get 507 and logins can fail, until keys expire or `STET_MEMORY` is raised.
