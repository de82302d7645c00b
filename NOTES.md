# Notes

## Rules that must always hold
1. A long answer never runs twice within ninety days, whichever puzzle was scheduled first, and
   even when two editors act at once.
2. When a date is refused, I'm told which answer clashes and with which puzzle, and I'm never
   refused for a clash that isn't there.
3. A puzzle that has run keeps its date, so its answers go on counting against later ones.
4. A grid gets in only if it looks the same after a half turn, all its letters connect, and its
   numbering is correct.
5. No other constructor can see my puzzle or its notes. Nobody else can alter what I sent, and I can
   only while it's submitted or returned. It's removed only when I withdraw it or an editor shuts me
   out, and until then no note on it is changed or lost.
6. Only editors accept, return and reject puzzles, add notes, give dates, swap those and say how many
   letters count as long.
7. What's accepted, and what runs, is exactly the version that the editor named, as its constructor
   sent it, even if they revise at that moment. An acceptance ends only when an editor returns a
   puzzle that has no date, and nobody can remove an accepted puzzle. A rejection is never undone.
8. A swap changes nothing but two puzzles' dates, and so whether they show as scheduled or accepted.
   It happens whole or not at all. No reply shows half of one, even after a crash, and one that's
   refused changes nothing.
9. A list has every puzzle that I may see and asked for, and no others. The pages of a schedule that
   I read to its end are together the schedule as it stood at one moment.
10. Shutting someone out leaves none of their submitted, returned or rejected puzzles, even one sent
    or returned at that moment, and touches no other puzzle.
11. Once my password is changed, I log out everywhere, I'm shut out or I'm replaced as chief, no
    earlier token of mine works, even after a restart. A request that finishes arriving after my token
    has ended, or I've been dismissed, shows me nothing that I may no longer see.
12. A server that's serving has a member with its `CHIEF_NAME`, if it was given one.

## Other rules
- Day ninety counts, so two runs of a long answer have to be at least 91 days apart.
- A grid with one long answer twice clashes with itself. It may be submitted and accepted, but it
  can't be scheduled.
- Any editor may raise or lower `min_letters`. Lowering it is refused while a puzzle that hasn't run
  would clash.
- A puzzle has run from the start of its date in UTC, by the server's clock, even if that's set back.
- The two small leaks that README.md names are accepted.
- A note may be all spaces, though a title or a clue may not. A puzzle may have any number of notes.
- An editor may accept a returned puzzle that hasn't been revised, and its notes stay.
- Giving a date names no version. It's for whichever one is accepted at that moment.
- A revision that's the same as the puzzle still makes a new version.
- A note, a `version` or a revision that can't be read gets 400, whatever puzzle it's for. So does a
  `version` of 2^63 or more.
- Several puzzles may share a date, if they share no long answer.
- A puzzle can be given today's date, which is then final, but not an earlier one.
- Giving a puzzle the date that it already has, or accepting its version again, succeeds and changes
  nothing. Naming another version of an accepted puzzle gets 409 `wrong_version`.
- Swapping two puzzles that have the same date succeeds and changes nothing, even if they've run.
- A swap's clashes are those of the schedule as it would be afterward. If both puzzles would have
  some, the refusal is about the one in the path.
- Only whole answers clash, in either direction. EIGHTEEN doesn't clash with EIGHTEENTH.
- `min_letters` is at least 2. If a new value would make several puzzles clash, the refusal is about
  one of them.
- A puzzle needs at least one answer. Its clues may come in any order. A letter needn't be crossed.
- A title has up to 200 characters, a clue up to 500, and a whole submission up to 256 KiB.
- A constructor with 100 or more puzzles waiting, which means submitted or returned, gets 409 for a
  new one, though a bad grid's 422 comes first. The quota refuses nothing else.
- Someone else's puzzle gets 404 from a constructor, as if it didn't exist.
- Each page of `/puzzles` is read at its own moment.
- A `/schedule` cursor gets `schedule_changed` even if the changes cancel out, or are all before `from`.
- A cursor that can't be read gets the first page.
- Editors may submit puzzles too, and accept their own.
- A read may have a body, which is ignored. It's answered by its caller's rights once that has arrived.
- A token lasts 30 days. A member has up to 20, and one more login ends the least recently used.
- Names that differ only in case are the same name. The chief can't be dismissed.
- A name is judged as it's sent, so one that writes é as an e and a combining accent can't join.
- A join without the right `Join-Code` gets 403 `not_invited`, whatever else is wrong with its name
  or password. A header that's sent twice isn't the right one.
- A new password may be the same as the old one. It still ends every token.
- Older data that has several chiefs keeps them all, until a start adds a new one.
- A member who is shut out and gives a wrong password gets 401, like anyone else.
- Repeating a shut-out, or letting in someone who isn't shut out, succeeds and changes nothing.
  Either gets 404 for an unknown name, and 403 for an editor's or the chief's, even from the chief.
