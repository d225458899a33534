# Reviews

## 2027-01-08, second review, of 332efbf
One bug, in `short_days`. The code is the same as in the review below, so I looked where that one didn't, and didn't try its findings again.

### Bug: a day when the whole class was sent home counts toward a child's pattern
- **Input.** The term starts on 2026-09-02, with bells at 09:00 to 12:00 and 13:00 to 15:30. A class has 30 children with no household, who are all marked present through the morning of 27 October. Ada arrives at 09:40 on 2, 3, 4, 7 and 8 September, which is no pattern. On 27 October the office records a pickup at 09:30 for all 30. Nobody comes back, and nobody marks the empty room that afternoon. Ask for `GET /patterns?as_of=2026-10-27`.
- **Right answer.** `found` is 0. SPEC.md says "Days when much of the class was out don't count toward a personal pattern", and rule 4 of NOTES.md says that such a day "is never held against my child". The office's records show the whole class out from 09:30.
- **What it did.** Ada has `short_days`, with 27 October as her sixth date. `set_aside` and `unmarked` are empty, so nothing warns of it. If the teacher then marks the empty room, present or absent, the day is set aside and the pattern goes.
- **With every register marked,** the same happens if all 30 are picked up at 13:10.
- **The documents disagree.** README.md sets a day aside only if a third of the class *missed* it, and the program follows that. I count it as a bug because SPEC.md says "out".

### For the owner to decide
I saw each of these happen, and none breaks a written rule.
1. **A late bus fills the report.** A class of 30 that arrives at 09:40 on six days gets 30 `short_days`, and no day is set aside. They pushed a child's three missed Mondays out of the default 20.
2. **A child can be in school for about 15 minutes a day, and have full attendance.** One who is marked present, but signed out from 09:05 to 13:00 and from 13:05 to 15:25 on 40 days, has 80 `present` and no pattern. Only a late arrival or a last pickup cuts a day short.
3. **A child who goes home at lunch every day isn't listed,** if the teacher leaves their afternoons blank. With a pickup at 12:00 on 40 days, there's no pattern, and their class of 30 isn't in `unmarked`.
4. **A stale `PUT` gives a removed guardian their access back.** The principal takes a father off a child, and he gets 404. The office then corrects her name from an older copy of her record, and he reads her notes again. `If-Match` is ignored.
5. **A pickup typed as `03:15`, for 15:15, makes a whole day absent,** though both halves were marked present. Five such days made a `long_absence`. A movement may have any time of day.
6. **Nothing says who changed a mark, or what it was.** A teacher who is given a class today can rewrite last September, and one such change ended a `long_absence`. The log has their account and the class, but not the date or the child.
7. **The limits allow enough notes to stop a register.** Two office accounts each wrote 1,000 of the longest notes about all 35 children of a class. Its register then got 413 `over_memory`, and reading it got 507. With one account's notes it worked. No real school would write that many.
8. **A journal that's cut short after a crash loses notes, and the server still starts.** I killed it, and cut `state.1` in the sixth of 20 saved notes. It came up with five, and logged that it had removed an incomplete line. After a clean stop, it refuses to start. That's the store's way, but README.md doesn't say how to make a safe backup.

### What I tried, with no finding
All of it was through the built server.
- **Upgrades.** Data from 749b517 and 2ef6f87 gave the same records, and kept its sessions, retries and codes. A shut-out account's code stayed dead. Going back refuses to start, rather than drop follow-ups.
- **The data folder** deleted, swapped or emptied while in use gets 503 for every write, though `/healthz` stays 200. It works through a link. A flipped bit in a note, or a missing journal, stops the start. When the file couldn't grow, writes got 507, and just the 236 accepted notes and their copies were kept.
- **Accounts.** Names in other scripts, a new code or password ending old sessions, a logout and then a kill, and restarts with another `PRINCIPAL_NAME`. An account that made 120,000 codes was shut out and let back in, and the five that I tried were dead.
- **Callers at once.** Two principals removing each other left one, 20 times. Of eight joins with one code, or eight overlapping terms, one was accepted.
- **Requests.** Misspelled and repeated fields, bad UTF-8, deep nesting, one key on two registers, a late retry after a correction, a retried invitation, and follow-ups for years 0000 and 9999.
- **Load.** Ten school years, with 1,440 pupils past and present, 270 closures and 75,000 notes, took 176 MB, and the report 0.2 s. Registers took at most 0.1 s beside 32 readers or 16 reports, also on one core. Only 16 reports at once at `256M` got any 503s.

## 2027-01-08, of b45e9b4
One bug, which needs a tight memory limit. I found no wrong record or pattern, no lost data, and no way to reach someone else's child.

### Bug: one teacher's registers can stop others from writing or logging in
- **Input.** Start with `STET_MEMORY=80M`, a term, a class of 30, two teachers and a parent. That uses 21 MB, and everything works. One teacher posts the same register again and again, each time under a new `idempotency-key`, until it's refused. That took about 92,000 posts and two minutes.
- **Right answer.** The parent's note gets 201, the other teacher's register 200, and a login 200. NOTES.md allows such a teacher up to 70% of the memory limit, and says "Others can still write".
- **What it did.** The note and the other teacher's register got 507, and the principal's login got 503. It was the same 20 seconds later, and after a restart. The principal's existing session could still save a movement and read the report.
- **How far it goes.** At `96M`, logins got 503 by the 80,000th post, and after a restart, though a note was still saved. At `256M`, it took three teachers and 295,000 posts to get a parent's note refused with 507, and logins still worked. One teacher stopped nobody at `128M`, or at `256M` with ten years of 630 pupils.

### For the owner to decide
Each of these follows README.md or NOTES.md, and I saw each happen. In the first four, the report has no pattern for the child, and their class isn't in `unmarked`.
1. **A few minutes in school erase weeks away.** A child who has missed 34 days running is a `long_absence`. On the 35th they're marked absent, but arrive at 15:25, and leave the list. It's one occasion, so it isn't a `frequent_absence` either.
2. **A child who stops being marked drops off the list.** One child of 30 is absent for ten days, and then left unmarked while the rest are marked. They're gone from the report on the sixth such day. The rule is settled, but one child is too few to put a class in `unmarked`, so nothing warns of it.
3. **In a small class, three long absences hide each other.** Three children of nine, from three households, miss four weeks. All 20 days are set aside, and show only in `set_aside`.
4. **Arriving at lunchtime is full attendance, if the morning was marked present.** A child whom the office signed in at 12:30 for 20 days has 40 `present`, and no `short_days`. Arriving at 09:30 would have listed them.
5. **A copy shows its words to a half sibling's other parent.** Pat's "Eve is in hospital", with `siblings`, is read on Fay by a guardian who gets 404 for Eve. Pat isn't shown who Fay's guardians are.
6. **A note has no longest span.** One whose `last` is mistyped as 2062 excuses the child's later absences, and its copies do so for their siblings until each is withdrawn.
7. **A stolen principal's account can leave another behind.** A principal who joined by its code still reads the report after it's shut out.
8. **One teacher can cost others their retries.** At `256M`, after one teacher's 100,000 keyed registers, a parent's retry of a note with 29 copies got 409 `already_done`, and so did another teacher's register. The ticket promises the first reply.

NOTES.md gives a name 200 bytes, but an account's name of 65 letters gets 400 `bad_name`.

### What I tried, with no finding
All of it was through the built server.
- **A separate model,** written for this review, on 30 drawn schools with half-day closures, class changes, gaps in enrollment, movements on the bells, copied notes and follow-ups. Every child's record, every list of copies and 1,440 reports agreed with it, after a kill and a restart.
- **Strangers.** Each role on another family's child, other spellings of an invited principal's name, used and canceled codes, another account's idempotency key, and a write whose body arrives after its sender is shut out.
- **Repeats, and 32 callers at once,** on one key, on one register, and on the limits of 200, 1,000 and 50. Each limit held exactly.
- **Restarts.** Eight kills during notes with seven copies left each whole or absent, and retries saved each once. A second server on the same data, and a journal cut in half, both refuse to start.
- **Odd input.** Years 0000 and 9999, odd times, control characters, a term with no real end, and a time zone that's a day ahead.
- **Size.** 2,500 accounts, and 630 pupils in one household with 15% absence, whose report took 1.2 s. The longest note to all of them, and its retry, took 15 ms.
