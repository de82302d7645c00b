# Reviews

## 2027-01-06, at 4744159

**No bug found.**

### What I tried, on the built server
- 20,000 random steps against a model of my own, with restarts: submitting, revising, withdrawing,
  decisions, dates, swaps and `min_letters`. Dates were today, or 90 and 91 days apart. Each refusal's
  code and clashes matched, and so did the lists, page by page.
- 7,200 swaps from twelve callers at once, among returns and accepts, with six puzzles that share a
  long answer. Every schedule had one puzzle on each date, and no repeat.
- 25 kills during 15,000 swaps that were retried under their keys. Each happened exactly once. A retry
  also did nothing after a logout, a new password, and a dismissal and reappointment.
- Odd titles, clues, names, dates, versions, cursors, keys and `with`s. Each name that could join could
  be shut out.
- With 512 MB full: swaps of the largest puzzles, returns, logins, a restart, a new chief and shut-outs.
- Shutting out someone with 1,300 of the largest puzzles rejected (0.6 s), and opening data that was
  saved before there were versions.

### For the owner to decide
I saw each of these. README.md or NOTES.md names 1 to 7, and you've ruled on 6 and 7 before.

1. **Paging can show half a swap.** A is on 2040-01-03, and B, which was sent first, is on 2040-01-05.
   Read `/schedule?limit=1`, swap them, and follow `next`. A is on both dates, and B on neither, with
   no warning. NOTES.md allows that, but the ticket says that nobody ever sees half of one. Should a
   cursor be refused once the schedule has changed?
2. **A thief who changes the password keeps the account.** After a shut-out and `DELETE /shut-out/ann`,
   the thief's password logs in, and Ann's gets 401. The shut-out also costs her waiting puzzles.
   Should the chief be able to reset a password?
3. **Strangers can stop all submissions,** unless `JOIN_CODE` is set. Fourteen accounts filled 512 MB
   with puzzles. So did 1.4 million `Idempotency-Key`s, from 324 accounts in four minutes. Shutting
   them out let small puzzles in again. An empty `JOIN_CODE`, as from a mistyped shell variable, lets
   anyone join, and the log doesn't mention it. Should that stop the start?
4. **Replacing a chief can fail while the server starts.** With a `CHIEF_NAME` that's taken, or the
   password `short`, the old chief's token still works. Should a password that's refused stop the start?
5. **A swap can schedule a version that its editor hasn't read.** C is returned, revised and accepted
   at version 2. A swap from an editor who only read version 1 then gives it a date, with 204. The
   ticket asks for that.
6. **One editor can run a long answer twice.** CRUCIVERBALIST runs today. Raise `min_letters` to 15,
   give a copy today's date, and lower it to 8. All three get 204.
7. **A clock that's set back reopens a date to swaps too.** At 00:05, swapping today's puzzle gets 409.
   With the clock put back ten minutes, it gets 204. I tried this one in a simulation.
8. **After a kill, a journal that's cut short still opens.** Cut to half, as by a bad copy, it had 15 of
   50 puzzles, and the log only mentioned a torn last line. After a clean stop, the server refuses to
   start. That's the store's documented way. README.md says to back up, but not how.

The other named gaps did little harm. A hidden puzzle's 404 was 0.08 ms slower than a missing one's.
Ten wrong `old_password`s brought 429, but the owner could still log in.

### What's called proved
I made these slips together in a scratch copy, and every claim was still proved. The program has none
of them.
- The swap route swaps twice, and doesn't refuse a puzzle's own id.
- A date that has passed is refused with a made-up clash.
- Giving or removing a date also adds a note.
- `GET /puzzles/:id` shows the wrong status, date and answers.
- The quota counts rejected puzzles in place of waiting ones.
