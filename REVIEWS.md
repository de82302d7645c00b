# Reviews

## 2027-01-06, at 4744159

**No bug found.**

### What I tried, on the built server
- 20,000 random steps against a model of my own, with restarts: submitting, revising, withdrawing,
  decisions, dates, swaps and `min_letters`. Dates were today, or 90 and 91 days apart. Each refusal's
  code and clashes matched, and so did the lists, page by page.
- 7,200 swaps from twelve callers at once, among returns and accepts, with six puzzles that share a
  long answer. Every schedule had one puzzle on each date, and no repeat.
- 25 kills during 15,000 swaps that were retried under their keys. Each happened exactly once. A retry
  also did nothing after a logout, a new password, and a dismissal and reappointment.
- Odd titles, clues, names, dates, versions, cursors, keys and `with`s. Each name that could join could
  be shut out.
- With 512 MB full: swaps of the largest puzzles, returns, logins, a restart, a new chief and shut-outs.
- Shutting out someone with 1,300 of the largest puzzles rejected (0.6 s), and opening data that was
  saved before there were versions.

### For the owner to decide
I saw each of these. README.md or NOTES.md names 1 to 7, and you've ruled on 6 and 7 before.

1. **Paging can show half a swap.** A is on 2040-01-03, and B, which was sent first, is on 2040-01-05.
   Read `/schedule?limit=1`, swap them, and follow `next`. A is on both dates, and B on neither, with
   no warning. NOTES.md allows that, but the ticket says that nobody ever sees half of one. Should a
   cursor be refused once the schedule has changed?
2. **A thief who changes the password keeps the account.** After a shut-out and `DELETE /shut-out/ann`,
   the thief's password logs in, and Ann's gets 401. The shut-out also costs her waiting puzzles.
   Should the chief be able to reset a password?
3. **Strangers can stop all submissions,** unless `JOIN_CODE` is set. Fourteen accounts filled 512 MB
   with puzzles. So did 1.4 million `Idempotency-Key`s, from 324 accounts in four minutes. Shutting
   them out let small puzzles in again. An empty `JOIN_CODE`, as from a mistyped shell variable, lets
   anyone join, and the log doesn't mention it. Should that stop the start?
4. **Replacing a chief can fail while the server starts.** With a `CHIEF_NAME` that's taken, or the
   password `short`, the old chief's token still works. Should a password that's refused stop the start?
5. **A swap can schedule a version that its editor hasn't read.** C is returned, revised and accepted
   at version 2. A swap from an editor who only read version 1 then gives it a date, with 204. The
   ticket asks for that.
6. **One editor can run a long answer twice.** CRUCIVERBALIST runs today. Raise `min_letters` to 15,
   give a copy today's date, and lower it to 8. All three get 204.
7. **A clock that's set back reopens a date to swaps too.** At 00:05, swapping today's puzzle gets 409.
   With the clock put back ten minutes, it gets 204. I tried this one in a simulation.
8. **After a kill, a journal that's cut short still opens.** Cut to half, as by a bad copy, it had 15 of
   50 puzzles, and the log only mentioned a torn last line. After a clean stop, the server refuses to
   start. That's the store's documented way. README.md says to back up, but not how.

The other named gaps did little harm. A hidden puzzle's 404 was 0.08 ms slower than a missing one's.
Ten wrong `old_password`s brought 429, but the owner could still log in.

### What's called proved
I made these slips together in a scratch copy, and every claim was still proved. The program has none
of them.
- The swap route swaps twice, and doesn't refuse a puzzle's own id.
- A date that has passed is refused with a made-up clash.
- Giving or removing a date also adds a note.
- `GET /puzzles/:id` shows the wrong status, date and answers.
- The quota counts rejected puzzles in place of waiting ones.

## 2027-01-06, a second review, at 572f065

**No bug found.** I looked where the review above didn't. Its gaps still stand.

### What I tried, on the built server
- Every pattern of up to 12 squares, and 3,000 random grids of up to 50 by 50, some with a wrong clue,
  against a checker of my own. Each verdict matched, and so did the answers and numbers shown.
- Huge and fractional numbers, repeated and unknown JSON fields, and cursors from another member or
  list. No cursor showed a constructor someone else's puzzle.
- Holding back a request's body across a dismissal, a logout, a new password or a shut-out. Every such
  write was refused. For reads, see 9.
- Retries under one key of submitting, revising, returning, withdrawing, shutting out and a date that
  clashed, and two members with the same key. Nothing happened twice.
- A second server on the same data, data reached by a link, data removed or replaced while in use,
  writes that fail at a file size limit, and ten SIGTERMs during 5,200 of the largest revisions. No
  write was acknowledged and not saved. Of 60 flipped bits, 59 stopped the start, and the other
  changed no puzzle.
- Odd `CHIEF_` settings and join codes, and time zones where it's already another day.
- With 512 MB full: dismissing, withdrawing, changing a password and logging out.
- Up to 80 years of daily puzzles whose short answers recur, 1,600 of the largest on the schedule, and
  1,000 of the longest notes on one puzzle. A new `min_letters` took 0.9 s with 40 years still to run,
  and got 422 `over_cpu` with 80, which no real desk would have.

### For the owner to decide
I saw each of these. The numbers go on from the list above.

9. **A read can outlive its token by up to three seconds.** Eve, an editor, sends the headers of
   `GET /puzzles/:id` with `Content-Length: 1`. The chief dismisses her and shuts her out, and Ann then
   revises the puzzle. Eve sends the byte, and gets 200 with the new grid. A stolen token does the same
   after a logout or a new password, and so do the lists. It worked 2.9 s after the request began, and
   got 503 from 3.2 s on. I don't count it as a bug, since the request began with a good token, and the
   time is short. Should rules 4 and 11 in NOTES.md allow for a read that's under way?
10. **A constructor can erase a rejection.** The chief rejects Ann's puzzle with the note "Plagiarized".
    She withdraws it and sends the same one again, with 201. Editors then have no rejected puzzle or
    note to see. README.md allows each step, but also says that a rejection is never undone. Should
    editors keep a record?
11. **Names can look the same.** With `ann` and `chief` taken, a stranger can join as either with a
    Cyrillic first letter (U+0430, U+0441). The false Ann's `byline` looks like the real one's, so an
    editor who types it into a shut-out would remove the real Ann's waiting puzzles for good. Should
    such names be refused?
12. **Not every write can be retried under its key,** though README.md says that a write may be. After
    a success, a retried `POST /join` gets 409 `taken`, and a retried `PUT /password` gets 401. Someone
    who lost the first reply may think that it failed, when they only need to log in.
13. **`/healthz` says `ok` while nothing can be saved.** With the data folder removed or replaced,
    submissions get 503, and `/healthz` still gets 200. README.md only says that the server is up.
14. **A start that fails can still replace the chief.** With a new `CHIEF_NAME` and a port that's in
    use, the server exits with 1. On the next start, with the earlier settings, the old chief is a
    constructor. The failed start's log does mention the change of role.
