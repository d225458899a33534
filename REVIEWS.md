# Reviews

## 2027-01-08, of b45e9b4
One bug, which needs a tight memory limit. I found no wrong record or pattern, no lost data, and no way to reach someone else's child.

### Bug: one teacher's registers can stop others from writing or logging in
- **Input.** Start with `STET_MEMORY=80M`, a term, a class of 30, two teachers and a parent. That uses 21 MB, and everything works. One teacher posts the same register again and again, each time under a new `idempotency-key`, until it's refused. That took about 92,000 posts and two minutes.
- **Right answer.** The parent's note gets 201, the other teacher's register 200, and a login 200. NOTES.md allows such a teacher up to 70% of the memory limit, and says "Others can still write".
- **What it did.** The note and the other teacher's register got 507, and the principal's login got 503. It was the same 20 seconds later, and after a restart. The principal's existing session could still save a movement and read the report.
- **How far it goes.** At `96M`, logins got 503 by the 80,000th post, and after a restart, though a note was still saved. At `256M`, it took three teachers and 295,000 posts to get a parent's note refused with 507, and logins still worked. One teacher stopped nobody at `128M`, or at `256M` with ten years of 630 pupils.

### For the owner to decide
Each of these follows README.md or NOTES.md, and I saw each happen. In the first four, the report has no pattern for the child, and their class isn't in `unmarked`.
1. **A few minutes in school erase weeks away.** A child who has missed 34 days running is a `long_absence`. On the 35th they're marked absent, but arrive at 15:25, and leave the list. It's one occasion, so it isn't a `frequent_absence` either.
2. **A child who stops being marked drops off the list.** One child of 30 is absent for ten days, and then left unmarked while the rest are marked. They're gone from the report on the sixth such day. The rule is settled, but one child is too few to put a class in `unmarked`, so nothing warns of it.
3. **In a small class, three long absences hide each other.** Three children of nine, from three households, miss four weeks. All 20 days are set aside, and show only in `set_aside`.
4. **Arriving at lunchtime is full attendance, if the morning was marked present.** A child whom the office signed in at 12:30 for 20 days has 40 `present`, and no `short_days`. Arriving at 09:30 would have listed them.
5. **A copy shows its words to a half sibling's other parent.** Pat's "Eve is in hospital", with `siblings`, is read on Fay by a guardian who gets 404 for Eve. Pat isn't shown who Fay's guardians are.
6. **A note has no longest span.** One whose `last` is mistyped as 2062 excuses the child's later absences, and its copies do so for their siblings until each is withdrawn.
7. **A stolen principal's account can leave another behind.** A principal who joined by its code still reads the report after it's shut out.
8. **One teacher can cost others their retries.** At `256M`, after one teacher's 100,000 keyed registers, a parent's retry of a note with 29 copies got 409 `already_done`, and so did another teacher's register. The ticket promises the first reply.

NOTES.md gives a name 200 bytes, but an account's name of 65 letters gets 400 `bad_name`.

### What I tried, with no finding
All of it was through the built server.
- **A separate model,** written for this review, on 30 drawn schools with half-day closures, class changes, gaps in enrollment, movements on the bells, copied notes and follow-ups. Every child's record, every list of copies and 1,440 reports agreed with it, after a kill and a restart.
- **Strangers.** Each role on another family's child, other spellings of an invited principal's name, used and canceled codes, another account's idempotency key, and a write whose body arrives after its sender is shut out.
- **Repeats, and 32 callers at once,** on one key, on one register, and on the limits of 200, 1,000 and 50. Each limit held exactly.
- **Restarts.** Eight kills during notes with seven copies left each whole or absent, and retries saved each once. A second server on the same data, and a journal cut in half, both refuse to start.
- **Odd input.** Years 0000 and 9999, odd times, control characters, a term with no real end, and a time zone that's a day ahead.
- **Size.** 2,500 accounts, and 630 pupils in one household with 15% absence, whose report took 1.2 s. The longest note to all of them, and its retry, took 15 ms.
