# Crossword Submission Desk

This is an HTTP service where constructors submit crosswords, and editors accept, return or reject
them and give them dates. It checks each grid, and keeps a long answer from running twice within
ninety days.

## Try it

Build the server, and start it with a chief editor, who appoints the others. Anyone who joins is a
constructor.

    stet build
    CHIEF_NAME=chief CHIEF_PASSWORD='the chief password' tmp/main

In another shell, Ann joins and sends the same small puzzle under two titles. A grid is a rectangle of
up to 50 by 50, written as rows of capitals from A to Z, with `#` for black.

    field() { python3 -c "import json, sys; print(json.load(sys.stdin)['$1'])"; }
    desk=127.0.0.1:8080
    ann=$(curl -s $desk/join --json '{"name": "ann", "password": "a long password"}' | field token)
    submit() {
      curl -s $desk/puzzles -H "Authorization: Bearer $ann" --json '{
        "title": "'"$1"'",
        "grid": ["CAT", "O#O", "WAY"],
        "clues": [
          {"number": 1, "direction": "across", "text": "Mouser"},
          {"number": 3, "direction": "across", "text": "Route"},
          {"number": 1, "direction": "down", "text": "Dairy animal"},
          {"number": 2, "direction": "down", "text": "Plaything"}]}' | field id
    }
    ring=$(submit Ring)
    copy=$(submit Copy)

The chief counts three letters as long, accepts both puzzles, and tries to run them a month apart.

    chief=$(curl -s $desk/login --json '{"name": "chief", "password": "the chief password"}' | field token)
    as_chief() { curl -s -H "Authorization: Bearer $chief" "$@"; }
    as_chief -X PUT $desk/long-answers --json '{"min_letters": 3}'
    as_chief -X POST $desk/puzzles/$ring/accept
    as_chief -X POST $desk/puzzles/$copy/accept
    as_chief -X PUT $desk/puzzles/$ring/date --json '{"date": "2040-01-01"}'
    as_chief -X PUT $desk/puzzles/$copy/date --json '{"date": "2040-02-01"}' | field message

The second date is refused, with `CAT would be within ninety days of its run in Ring on 2040-01-01`.
April 1 is 91 days after Ring, so that works, and the schedule then shows both.

    as_chief -X PUT $desk/puzzles/$copy/date --json '{"date": "2040-04-01"}'
    as_chief $desk/schedule

## The ninety-day rule

Two runs of a long answer have to be at least 91 days apart, whichever was scheduled first. Only whole
answers count, across or down, so EIGHTEEN doesn't clash with EIGHTEENTH. A grid that has a long answer
twice clashes with itself, so it can be accepted but not scheduled.

A date that would break the rule gets 409 `clash`. The refusal names the `puzzle` at fault and lists its
`clashes`, each with the `answer` and the other `puzzle`'s id, `title` and `date`.

An answer is long if it has at least `min_letters`, which starts at 8. Any editor may change that, but
gets the same refusal if a puzzle that hasn't run would then clash.

Only an accepted puzzle can have a date, from today on. It has run once that date begins, at midnight
UTC by the server's clock. Its date is then final, and its answers go on counting against later ones.
Breaking those rules gets 409 `not_accepted`, `date_passed` or `already_run`.

## Routes

| Route | Who | What it does |
|-|-|-|
| `POST /join`, `POST /login` | anyone | Takes `name` and `password`, and returns a `token` |
| `POST /logout`, `POST /logout-all` | signed in | Ends that token, or all the caller's tokens |
| `PUT /password` | signed in | Takes `old_password` and `new_password`, ends all the caller's tokens, and returns a new `token` |
| `POST /puzzles` | signed in | Submits a `title`, `grid` and `clues`, and returns the `id` |
| `GET /puzzles?status=` | signed in | Lists puzzles. The optional status is `submitted`, `returned`, `rejected`, `accepted` or `scheduled` |
| `GET /puzzles/:id` | signed in | Shows one, with its answers and `notes` |
| `GET /schedule?from=` | signed in | Lists scheduled puzzles by date, from that date or else today |
| `PUT /puzzles/:id` | its constructor | Replaces the `title`, `grid` and `clues`, and returns the new `version` |
| `DELETE /puzzles/:id` | its constructor | Withdraws a puzzle that isn't accepted, with its notes |
| `POST /puzzles/:id/accept?version=` | editors | Accepts it |
| `POST /puzzles/:id/return?version=` | editors | Sends it back to be revised, with a `note` |
| `POST /puzzles/:id/reject?version=` | editors | Turns it down, with a `note` |
| `PUT`, `DELETE /puzzles/:id/date` | editors | Gives it a `date` or moves it, or takes it off the schedule |
| `POST /puzzles/:id/swap` | editors | Has it trade dates with the puzzle whose id is `with` |
| `GET`, `PUT /long-answers` | editors | Shows or sets `min_letters` |
| `PUT`, `DELETE /shut-out/:name` | editors | Shuts a constructor out, or lets them log in again |
| `GET /editors` | the chief | Lists every editor's name in `editors`, the chief's too |
| `PUT`, `DELETE /editors/:name` | the chief | Appoints or dismisses an editor |
| `GET /healthz` | anyone | Says that the server is up. It stays 200 while nothing can be saved |

Editors see every puzzle, and constructors only their own. A refusal has an `error` and a `message`. A
puzzle that can't be read gets 400, and one that's `not_symmetric`, `not_connected` or `misnumbered`
gets 422. NOTES.md has the limits and the finer rules.

Most writes can be retried under an `Idempotency-Key`. But a retried join gets 409 `taken`, and a
retried change of password gets 401, even though the first worked. After either, try logging in.

### Accepting, returning, rejecting and revising

| A puzzle that's | Accept | Return | Reject | Revise |
|-|-|-|-|-|
| submitted or returned | accepted | returned | rejected | submitted |
| accepted | no change | returned | 409 `already_accepted` | 409 `already_accepted` |
| scheduled | no change | 409 `scheduled` or `already_run` | 409 `already_accepted` | 409 `already_accepted` |

A rejected puzzle gets 409 `already_rejected` for all four. Its constructor can still withdraw it, note
and all, and send it again as a new puzzle. An accepted puzzle can't be returned while its constructor
is shut out.

A puzzle's `version` starts at 1, and each revision, which has to pass the grid checks, adds one. An
editor names the one that they read, as in `?version=2`, or means 1 by leaving it out. If that isn't the
puzzle's, they get 409 `wrong_version`.

### Swapping dates

Two accepted puzzles trade dates in one step. If one has no date, it takes the other's, and the other
comes off the schedule. A swap is refused if neither has a date, if either would lose a date that has
come, or if either would clash once both had moved. Sending it again swaps the two back, unless it's a
retry under the same key.

### Reading in pages

A list's `limit` is 50 unless you ask for up to 200, and its `next` is the `cursor` for the following
page. The pages of `/schedule` are together the schedule as it stood at the first of them. So its
cursor gets 409 `schedule_changed` once a date that the caller may see has changed, and 409
`stale_cursor` if it isn't for the caller's schedule, as after they're appointed or dismissed. Either
way, start again with no cursor.

## Running a desk

### Settings

| Variable | What it sets |
|-|-|
| `HOST`, `PORT` | Where the server listens, which is otherwise 127.0.0.1:8080 |
| `DATA` | The folder that it saves to, which is otherwise data/ |
| `CHIEF_NAME`, `CHIEF_PASSWORD` | A chief to add at the start, unless that name is taken |
| `JOIN_CODE` | What `POST /join` has to send in a `Join-Code` header |
| `STET_MEMORY` | A limit on its memory, such as `512M` |

**If `JOIN_CODE` is empty or unset, anyone may join,** and each start logs a warning. Fifteen strangers'
accounts can then fill 512 MB in seconds, and submissions get 507 until they're shut out. Choose a long,
random code, since guesses aren't limited, with no space at either end.

### Backing up and restoring

To back up, stop the server with SIGTERM, wait for it to exit, and copy the whole data folder, as with
`cp -a data backup`. To restore, stop it, move the data folder aside, and put a copy of the backup in its
place. That loses whatever was saved since, and brings back the tokens, passwords and roles of that time.

Don't copy the data of a server that's running or was killed. After a kill, a journal that's been cut
short, as by a bad copy, still opens with puzzles missing, and the log only mentions incomplete lines.
After a clean stop, the server notices the damage and refuses to start.

### Upgrading

The desk opens any earlier version's data. Back up first, since a version from before revisions, or from
before cursors were checked, can't read what this one saves. A cursor from such a version gets
`stale_cursor`, and a puzzle from before revisions opens as version 1, with no notes. Members keep names
that couldn't join today, and data that has several chiefs keeps them all until a start adds a new one.

### Taking the desk back

**From a stranger.** A shut-out removes a constructor's submitted, returned and rejected puzzles, ends
their tokens and refuses their logins, even when memory is full. Their accepted puzzles stay, and letting
them in brings nothing back. An editor has to be dismissed first. Anyone can join under any free name,
and `l` can pass for `I`, so copy the name from a puzzle's `byline`. For the same reason, ask someone
which name they joined under before you appoint them.

**From a stolen password.** Its owner sends `PUT /password`. If a thief's guesses are holding that up
with 429, the owner sends `POST /logout-all`, logs in, and tries again after 30 seconds. If the thief
changed the password first, the account can't be got back, and an editor should shut it out.

**From a chief.** Restart with a `CHIEF_NAME` that nobody has, and its `CHIEF_PASSWORD`. Every earlier
chief becomes a constructor, and loses their tokens but keeps their password. The editors stay, so go
through `GET /editors`. Check that you can log in as the new chief, since a name that's taken changes
nothing, and the server still starts.

If the new chief can't be added, as when their password is too short, the start fails and changes
nobody's role. But a start that fails on a busy port may already have replaced the chief.

## What's proved, and what's tested

`stet prove` checks the proofs, and `stet test --scripts` runs the tests. The proofs take the store's word
for how it keeps rows and runs changes one at a time.

### Proved of every change, whichever route makes it

- No change makes a long answer run twice within ninety days. What's long goes by `min_letters` at that
  moment, so lowering it may turn up a repeat between puzzles that have both run, even today.
- A date that has come is never changed, though setting the server's clock back reopens it.
- Only a puzzle that passes the grid checks is saved.
- A puzzle's constructor never changes. Its grid, clues and title change only when they revise it, while
  it's submitted or returned, and that adds one to its version.
- A puzzle is removed only by its constructor, or by an editor once they're shut out, and never while
  it's accepted.
- Only editors accept, return and reject puzzles, add notes, set dates and set `min_letters`.
- An acceptance ends only by a return, with no date. While a puzzle exists, its rejection is never undone
  and its notes are never changed or lost.
- A change of date gives the editors' schedule, and its constructor's, an *edition* that it has never had.

### Proved of the functions behind the routes

Where these say that something succeeds, a full disk, full memory or a time limit can still refuse it.

- **Grids.** A puzzle passes exactly when it looks the same after a half turn, its letters connect, and
  each answer has one rightly numbered clue, with none left over. The check that's blamed really fails.
- **Decisions.** Accepting, returning, rejecting and revising succeed exactly when their section says,
  and save just that decision and note, or that revision. A constructor can withdraw their own puzzle
  unless it's accepted, and that removes no other.
- **Dates.** An editor can give any date from today on to an accepted puzzle that hasn't run, unless it
  clashes, and can take it off the schedule. It stays accepted, and no other puzzle changes. A new
  `min_letters` is refused exactly when a puzzle that hasn't run would clash.
- **Swaps.** A swap of two different puzzles succeeds exactly when its section says. It changes only
  their dates, and one that's refused changes nothing.
- **Clashes.** When only a clash stands in the way, the refusal names a puzzle at fault and exactly the
  clashes that it would have, each with the right answer, id, title and date, in the JSON too.
- **Privacy.** The three routes that read puzzles give a constructor only their own. Reading, revising or
  withdrawing someone else's gets the very same refusal as for one that doesn't exist.
- **Reading.** A puzzle is shown with its saved title, version, grid, clues and notes. A list's items are
  as saved and fit what was asked for, and before it's cut into pages, it misses none. A cursor that has
  an edition is followed exactly when that's the present one of the caller's schedule.
- **Roles.** Only the chief can use the routes that appoint, dismiss and list editors. Appointing gives
  only an editor's role, and dismissing only a lower one.
- **Shut-outs.** Only an editor can shut someone out, and only a constructor can be. One that succeeds
  removes all their puzzles that aren't accepted, and touches no other.
- **Joining.** If a code is set, nobody joins without it, and the right one passes that check. A name that
  joins has only printable ASCII and the letters from À to ÿ.

### Not proved, but checked on every call

A change saves nothing if one of these checks fails.

- A new puzzle doesn't take its constructor past 100 that are submitted or returned.
- A shut-out leaves its member marked as shut out, and any change to their puzzles leaves only accepted
  ones.

### Only tested

- Reading requests and settings, and writing replies, are only tested. That includes the limits, the
  defaults, cursors, the rest of what a puzzle shows, and each refusal's status, words and order.
- Tests show that a route which changes a puzzle calls its function once, does nothing else and sends back
  the outcome, and that those which withdraw, schedule and set `min_letters` pass on what was asked.
- Tests show that the quota counts the right puzzles, that a date adds no note, that a puzzle can't be
  swapped with itself, and which characters a name can have.
- Tests show that pages come in order, lose nothing and belong together, and that only a date changes an
  edition. src/scenes/model.tests compares the server with a plain list of puzzles.
- Tokens, passwords, replacing a chief, and that roles and shut-outs reach the right member are only
  tested. src/scenes/members_model.tests compares those with a plain list of members.
- Tests show that a request which finishes arriving after its sender has lost a right shows nothing that
  they may no longer see. They try every route that reads, and some that write.
- Tests show that no reply to one constructor depends on another's waiting or scheduled puzzle, or on a
  note. Two small leaks are known and accepted: a hidden puzzle's 404 is slightly slower than a missing
  one's, and a new id shows how many others were made in the same millisecond.
- Callers who act at once, retries, crashes, full disks, a start's failures and warning, and upgrading a
  puzzle are only tested. So is that no reply or crash shows half of a swap.
- test/run.py tries the built server with the largest puzzles, five years of schedule and full memory.
  slow/many_rejected.py, which is run by hand, shuts out someone with 32,000 rejected puzzles.

Backups, a journal that's cut short, a start on a busy port and `/healthz` while nothing can be saved have
only been tried by hand.

## Reading the code

Start at src/puzzle.stet for the grid checks. src/routes/ reads requests and writes replies, and
src/sign_in.stet says who they're from. src/state/ has the data and every change to it. There,
clashes.stet has the ninety-day rule, and rules.stet what every change follows. src/scenes/ tests the
whole server, with a file for each subject.
