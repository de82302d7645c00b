# Notes

## Rules that must always hold
1. A long answer never runs twice within ninety days, whichever puzzle was scheduled first, and
   even when two editors act at once.
2. When a date is refused, I'm told which answer clashes and with which puzzle, and I'm never
   refused for a clash that isn't there.
3. A puzzle that has run keeps its date, so its answers go on counting against later ones.
4. A grid gets in only if it looks the same after a half turn, all its letters connect, and its
   numbering is correct.
5. No other constructor can see my puzzle or its notes. Nobody else can alter what I sent, and I can
   only while it's submitted or returned. It's removed only when I withdraw it or an editor shuts me
   out, and until then no note on it is changed or lost.
6. Only editors accept, return and reject puzzles, add notes, give dates, swap those and say how many
   letters count as long.
7. What's accepted, and what runs, is exactly the version that the editor named, as its constructor
   sent it, even if they revise at that moment. An acceptance ends only when an editor returns a
   puzzle that has no date, and nobody can remove an accepted puzzle. A rejection is never undone.
8. A swap changes nothing but two puzzles' dates, and so whether they show as scheduled or accepted.
   It happens whole or not at all. No reply shows half of one, even after a crash, and one that's
   refused changes nothing.
9. A list has every puzzle that I may see and asked for, and no others. The pages of a schedule that
   I read to its end are together the schedule as it stood at one moment.
10. Shutting someone out leaves none of their submitted, returned or rejected puzzles, even one sent
    or returned at that moment, and touches no other puzzle.
11. Once my password is changed, I log out everywhere, I'm shut out or I'm replaced as chief, no
    earlier token of mine works, even after a restart. A request that finishes arriving after my token
    has ended, or I've been dismissed, shows me nothing that I may no longer see.
12. A server that's serving has a member with its `CHIEF_NAME`, if it was given one.

## Other rules

### Puzzles
- A puzzle needs at least one answer. Its clues may come in any order. A letter needn't be crossed.
- A title has up to 200 characters, a clue up to 500, and a whole submission or revision up to 256 KiB.
- A grid with several faults is refused for the first of `not_symmetric`, `not_connected` and
  `misnumbered`.
- A constructor with 100 or more puzzles submitted or returned gets 409 for a new one, though a bad
  grid's 422 comes first. Returns may take them past 100, and the quota refuses nothing else.
- A revision keeps its puzzle's id, `submitted_at`, notes and place in lists. It makes a new version even
  if it's the same as the puzzle, and earlier versions aren't kept.
- Someone else's puzzle gets 404 from a constructor. An editor gets 403 for revising or withdrawing it.
- Editors may submit puzzles too, and accept their own.

### Decisions
- A note has 1 to 2,000 characters, and may be all spaces, though a title or a clue may not.
- A puzzle may have any number of `notes`. They come oldest first, each with its `decision`, `version`,
  `text`, `editor` and `at`.
- An editor may accept a returned puzzle that hasn't been revised.
- A note, a `version` or a revision that can't be read gets 400, whatever puzzle it's for. So does a
  `version` of 2^63 or more.
- Any other 409, or a 403 or 404, comes before `wrong_version` and before a revision's 422.

### Dates
- Several puzzles may share a date, if they share no long answer.
- A date or a swap names no version. It's for whichever one is accepted at that moment.
- Giving a puzzle the date that it has, or swapping two that have the same date, succeeds and changes
  nothing, even if they've run.
- A swap gives 204, or the first of these: 403 for a constructor; 400 if `with` is missing, isn't text or
  is the id in the path; 404; and then 409 `not_accepted`, `not_scheduled`, `already_run` or `clash`. If
  both puzzles would clash, the refusal is about the one in the path.
- `min_letters` is at least 2. If a new value would make several puzzles clash, the refusal is about
  one of them.

### Lists
- `/puzzles` lists the oldest first, and each page is read at its own moment.
- A `/schedule` cursor outlasts a restart. With no `from`, it keeps the first page's, even past midnight.
- Editors share one schedule, so they can follow each other's cursors.
- A cursor gets `schedule_changed` even if the changes cancel out, or are all before `from`, but
  `stale_cursor` comes first. One that can't be read gets the first page.

### Members
- A name that joins may have only printable ASCII, and the letters from U+00C0 to U+00FF without × and ÷.
  It's judged as it's sent, so é can't be an e and a combining accent. Any other gets 400 `bad_name`, as
  does one of over 64 bytes, or with a slash, or a space at either end. `CHIEF_NAME` may be in any
  alphabet.
- Names that differ only in case are the same name.
- If there's a join code, a join without exactly that code gets 403 `not_invited`, whatever else is wrong
  with its name or password. A header that's sent twice isn't the code. Logins need none.
- A token lasts 30 days. A member has up to 20, and one more login ends the least recently used.
- A read may have a body, which is ignored.
- A wrong `old_password` gets 403, and a `new_password` that joining would refuse gets 400. Neither
  changes anything. After ten wrong ones, a member gets one try every 30 seconds, and 429 in between.
- A new password may be the same as the old one. It still ends every token.
- The chief can't be dismissed. One who is replaced keeps their puzzles.
- Someone who is shut out keeps their name. Their login gets 403 `shut_out`, or 401 with a wrong
  password. Appointing them, or returning their accepted puzzle that has no date, gets 409 `shut_out`.
- Repeating a shut-out, or letting in someone who isn't shut out, succeeds and changes nothing.
  Either gets 404 for an unknown name, and 403 for an editor's or the chief's, even from the chief.
- An `Idempotency-Key` is kept in memory for a day, at 300 to 500 bytes, even after a shut-out. So memory
  that's been filled with keys is only freed as they expire.
