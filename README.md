# Crossword Submission Desk

An HTTP service where constructors submit crosswords, and editors accept, return or reject them, and
give them dates. It checks each grid, and keeps a long answer from running twice within ninety days.

## Run it

    stet build
    CHIEF_NAME=chief CHIEF_PASSWORD='the chief password' tmp/main

It listens on 127.0.0.1:8080 and saves to data/, unless `HOST`, `PORT` or `DATA` says otherwise. The
two `CHIEF_` settings create the chief editor, who appoints the others. Anyone else who joins is a
constructor. In another shell:

    field() { python3 -c "import json, sys; print(json.load(sys.stdin)['$1'])"; }
    desk=127.0.0.1:8080
    ann=$(curl -s $desk/join --json '{"name": "ann", "password": "a long password"}' | field token)
    chief=$(curl -s $desk/login --json '{"name": "chief", "password": "the chief password"}' | field token)

    id=$(curl -s $desk/puzzles -H "Authorization: Bearer $ann" --json '{
      "title": "Ring",
      "grid": ["CAT", "O#O", "WAY"],
      "clues": [
        {"number": 1, "direction": "across", "text": "Mouser"},
        {"number": 3, "direction": "across", "text": "Route"},
        {"number": 1, "direction": "down", "text": "Dairy animal"},
        {"number": 2, "direction": "down", "text": "Plaything"}]}' | field id)

    curl -X POST $desk/puzzles/$id/accept -H "Authorization: Bearer $chief"
    curl -X PUT $desk/puzzles/$id/date -H "Authorization: Bearer $chief" --json '{"date": "2040-01-01"}'
    curl $desk/puzzles/$id -H "Authorization: Bearer $ann"

A grid is a rectangle of up to 50 by 50, written as rows of capitals from A to Z, with `#` for black.

## Routes

| Route | Who | What it does |
|-|-|-|
| `POST /join`, `POST /login` | anyone | Takes `name` and `password`, and returns a `token`. Joining may need a `Join-Code` |
| `POST /logout` | signed in | Ends that token |
| `POST /logout-all` | signed in | Ends all the caller's tokens |
| `PUT /password` | signed in | Takes `old_password` and `new_password`, ends all the caller's tokens, and returns a new `token` |
| `POST /puzzles` | signed in | Submits a `title`, `grid` and `clues`, and returns the `id` |
| `GET /puzzles?status=` | signed in | Lists puzzles. The optional status is `submitted`, `returned`, `rejected`, `accepted` or `scheduled` |
| `GET /puzzles/:id` | signed in | Shows one, with its answers and `notes` |
| `GET /schedule?from=` | signed in | Lists scheduled puzzles by date, from that date or else today |
| `PUT /puzzles/:id` | its constructor | Replaces the `title`, `grid` and `clues`, and returns the new `version` |
| `DELETE /puzzles/:id` | its constructor | Withdraws a submitted, returned or rejected puzzle, with its notes |
| `POST /puzzles/:id/accept?version=` | editors | Accepts it |
| `POST /puzzles/:id/return?version=` | editors | Sends it back to be revised, with a `note` |
| `POST /puzzles/:id/reject?version=` | editors | Turns it down for good, with a `note` |
| `PUT`, `DELETE /puzzles/:id/date` | editors | Gives it a `date` or moves it, or takes it off the schedule |
| `POST /puzzles/:id/swap` | editors | Has it trade dates with the puzzle whose id is `with` |
| `GET`, `PUT /long-answers` | editors | `min_letters`, from which an answer counts as long. It starts at 8 |
| `PUT`, `DELETE /shut-out/:name` | editors | Shuts a constructor out, or lets them log in again |
| `GET /editors` | the chief | Returns every editor's name in `editors`, the chief's too |
| `PUT`, `DELETE /editors/:name` | the chief | Appoints or dismisses an editor |
| `GET /healthz` | anyone | Says whether the server is up |

A name that joins may have only printable ASCII, and the letters from U+00C0 to U+00FF (À to ÿ, without
× and ÷). Any other gets 400 `bad_name`, as does one of over 64 bytes, or with a slash, or a space at
either end. Members who already have other names keep them, and `CHIEF_NAME` may be in any alphabet.

Look-alikes such as `l` and `I` remain, and anyone can join under any free name, even someone else's
email address. So before you appoint an editor, ask them which name they joined under, and before you
shut someone out, copy their `byline` instead of typing it.

Editors see every puzzle, and constructors only their own. A list takes a `limit` of up to 200, and
its `next` is the `cursor` for the following page. A write may be retried under an `Idempotency-Key`.

A refusal has an `error` and a `message`. A puzzle that can't be read gets 400, and one that's
`not_symmetric`, `not_connected` or `misnumbered` gets 422. A date gets 409 with `not_accepted`,
`date_passed`, `already_run` or `clash`. That last one, which a new `min_letters` can get too, names
the `puzzle` at fault and lists its `clashes`, each with the `answer` and the other `puzzle`'s id,
`title` and `date`.

## Reading the schedule in pages

The pages of `/schedule` are together the schedule as it stood at the first of them. With no `from`,
they keep the first page's, even past midnight. A cursor outlasts a restart, but can get one of these,
and the reader then starts again with none. Each change of date begins a new *edition* of the editors'
schedule and of its constructor's, and a cursor is only good for the one that it came from.

| Refusal | When |
|-|-|
| 409 `stale_cursor` | The cursor is for a schedule that isn't the caller's, as after they're appointed or dismissed, or is from a version of the desk that didn't check cursors |
| 409 `schedule_changed` | Since the first page, a puzzle that the caller may see has gained, lost or changed its date |

This takes a new table, so back up the data before upgrading from a version that had no such check.
That version can't read what this one saves.

## Swapping dates

`POST /puzzles/:id/swap` takes `{"with": "the other puzzle's id"}`, and gives 204. The two trade dates
in one step, whichever is in the path, and nothing else changes. If one is accepted with no date, it
takes the other's, and the other comes off the schedule and stays accepted. If they have the same
date, nothing changes, and it's 204 even if they've run.

A swap that's refused changes nothing. A constructor gets 403, and an editor the first of these:

| Refusal | When |
|-|-|
| 400 | `with` is missing, isn't text, or is the id in the path |
| 404 | Either puzzle doesn't exist |
| 409 `not_accepted` | Either is submitted, returned or rejected |
| 409 `not_scheduled` | Neither has a date |
| 409 `already_run` | Either would lose a date that's today or earlier |
| 409 `clash` | A long answer would run twice within ninety days, once both had moved |

A swap names no version. Sending it again swaps the two back, unless it's a retry under the same
`Idempotency-Key`.

## Returning, rejecting and revising

| A puzzle that's | Accept | Return | Reject | Revise |
|-|-|-|-|-|
| submitted or returned | accepted | returned | rejected | submitted |
| accepted | no change | returned | 409 `already_accepted` | 409 `already_accepted` |
| scheduled | no change | 409 `scheduled` or `already_run` | 409 `already_accepted` | 409 `already_accepted` |

A rejected puzzle gets 409 `already_rejected` for all four. Returning an accepted puzzle with no date
gets 409 `shut_out` while its constructor is shut out.

A puzzle's `version` starts at 1, and each revision adds one. Earlier versions aren't kept. An editor
names the one that they read, as in `?version=2`, or means 1 by leaving it out. If that isn't the
puzzle's, they get 409 `wrong_version`. A revision has a new submission's checks and limits, and keeps
the puzzle's id, `submitted_at`, notes and place in lists. Any other 409, or a 403 or 404, comes before
`wrong_version` and before a revision's 422.

A `note` has 1 to 2,000 characters. A puzzle's `notes` come oldest first, each with its `decision`,
`version`, `text`, `editor` and `at`.

A constructor with 100 or more puzzles waiting, which means submitted or returned, can't send a new
one. Returns may take them past 100, and they can still do everything else.

Puzzles that were saved before there were versions open as version 1, with no notes. Back up the data
before that upgrade, since the earlier program can't read what this one saves.

## Taking the desk back

**From a stranger.** A list shows each puzzle's sender as its `byline`. `PUT /shut-out/:name` removes
that constructor's submitted, returned and rejected puzzles, with their notes, and ends their tokens,
even when memory is full. Their accepted and scheduled puzzles stay, and so does their name. Their
logins get 403 `shut_out`, and appointing them gets 409 `shut_out`. `DELETE /shut-out/:name` lets them
log in again, but brings back no token or puzzle. To shut out an editor, have the chief dismiss them
first.

To keep strangers out, set `JOIN_CODE`, and give it to those you invite. `POST /join` then needs a
`Join-Code` header that's exactly the same, or it gets 403 `not_invited`. Logins need no code. Choose
a long, random one, since guesses aren't limited, and with no space at either end, which a header
can't carry. **If it's empty or unset, anyone may join,** and each start logs a warning that says so.
Someone who is shut out can then come back under another name. Each account can keep about 30 MB
waiting, so fifteen fill 512 MB of memory in seconds, and everyone's submissions then get 507 until
those accounts are shut out.

A shut-out leaves that member's `Idempotency-Key`s, which the server keeps in memory for a day, at
300 to 500 bytes each. So memory that's been filled with keys, and not puzzles, is only freed as they
expire.

**From a stolen password.** Its owner sends `PUT /password`. A wrong `old_password` gets 403, and a
`new_password` that joining would refuse gets 400. Neither changes anything.

After ten wrong `old_password`s, a member gets one try every 30 seconds, and 429 in between. So a
thief with a token who keeps guessing can hold up the owner's change. `POST /logout-all` needs no
password, and ends that token with all the others. The owner then logs in, and tries again after 30
seconds. If the thief changes the password first, the owner can't get the account back, and an editor
should shut it out.

**From a chief.** Restart with a `CHIEF_NAME` that nobody has, and its `CHIEF_PASSWORD`. Before any
request is served, every earlier chief becomes a constructor and their tokens end. Their puzzles
stay, and so do the editors. They keep their password, so whoever has it can still log in as that
constructor, until it's changed or they're shut out.

If the new chief can't be added, as when their password is too short or the disk is full, the server
logs why and exits with a failure, having served nothing and changed nobody's role. A start with a name
that's taken, even a former chief's, changes nobody's role or password, but does serve. So check that
you can log in as the new chief. A thief may have appointed editors, so then go through `GET /editors`.

## What's proved, and what's tested

These are proved of every change that any route makes, taking the store's word for how it keeps rows
and runs changes one at a time:

- No change makes a long answer run twice within ninety days. What's long goes by `min_letters` at
  that moment, so lowering it may turn up a repeat between puzzles that have both run, even today.
- Only a puzzle that passes the grid checks is saved, whether it's new or revised.
- A puzzle's constructor never changes. Its grid, clues and title change only when that constructor
  revises it, while it's submitted or returned, and that adds one to its version.
- Only editors accept, return and reject puzzles, set dates and set `min_letters`.
- An acceptance ends only when an editor returns a puzzle that has no date, and an accepted puzzle is
  never removed. A rejection is never undone.
- Only an editor adds a note, and it's never changed or lost while its puzzle exists.
- A puzzle is removed only by its constructor, or by an editor once its constructor is shut out.
- A date that has come is never changed. It comes at midnight UTC, by the server's clock, so setting
  that clock back reopens it.
- A change of date gives the editors' schedule, and its constructor's, an edition that it has never had.

These are proved of the functions behind the routes. Unless a rule says otherwise, a refusal's status,
`error` and `message` are only tested, and so is which refusal comes first.

- A puzzle passes the grid checks exactly when it looks the same after a half turn, any two of its
  letters connect, and each answer has one rightly numbered clue, with none left over. The check that's
  blamed is one that it really fails.
- Accepting, returning, rejecting and revising succeed exactly when the section on them says. An
  editor's decision succeeds only for the version that they named. Each saves just that decision and
  note, or that revision, and leaves the other puzzles alone.
- A constructor can withdraw their own puzzle unless it's accepted, and that removes no other.
- An editor can give any date from today on to an accepted puzzle that hasn't run, unless it clashes,
  and can take it off the schedule. It stays accepted, and the other puzzles are left alone. That
  it gains no note is only tested.
- A new `min_letters` is refused exactly when a puzzle that hasn't run would have a clash.
- A swap of two different puzzles succeeds exactly when the section on it says. It trades their dates
  and changes nothing else about any puzzle, and one that's refused changes nothing. Refusing to swap
  a puzzle with itself is only tested.
- When only a clash stands in the way of a date, a swap or a new `min_letters`, the refusal names a
  puzzle at fault and exactly the clashes that it would have afterward. Each has the right answer, id,
  title and date, in the JSON too.
- The three routes that read puzzles give a constructor only their own, and so only their own notes.
  Reading, revising or withdrawing someone else's gets the very same refusal as for a puzzle that
  doesn't exist.
- `GET /puzzles/:id` shows the saved title, version, grid, clues and notes. The rest, such as its
  answers, status and date, is only tested.
- Each item of a list is shown as it's saved, and fits the `status` or `from` that was asked for.
  Before it's cut into pages, a list has every puzzle that belongs on it. It's only tested that the
  pages come in order and lose nothing.
- A `/schedule` cursor that has an edition is followed exactly when that's the present edition of the
  caller's schedule. Writing and reading a cursor are only tested, and so is that an edition changes
  for nothing but a date.
- Only the chief can use the routes that appoint, dismiss and list editors. Appointing gives no role
  but an editor's, and dismissing gives only a lower one.
- Only an editor can shut someone out, and only a constructor can be shut out. If it succeeds, it
  removes all their submitted, returned and rejected puzzles, and touches no other puzzle.
- If a join code is set, nobody can join without it, and the right one always passes that check.
  Reading `JOIN_CODE` and the `Join-Code` header is only tested.
- A name that `POST /join` accepts has only the characters listed above. That each of those is allowed
  is only tested.

These aren't proved, but are checked on every call, which saves nothing if the check fails:

- A new puzzle doesn't take its constructor past 100 waiting. Counting those is only tested.
- A shut-out leaves its member marked as shut out.
- After any change to a shut-out constructor's puzzles, they have only accepted ones.

Where a rule above says that something succeeds, the quota can still refuse a new puzzle, and a
full disk, full memory or the server's limit on a request's time can refuse any change.

Only tested:

- Reading requests and writing replies, other than a clash's JSON. That includes the limits on a title,
  a clue, a note and a body, and that a `version` that's left out means 1.
- That each route which changes a puzzle calls its function just once, does nothing else, and sends
  back the outcome.
- That the routes which withdraw, schedule and set `min_letters` pass on what was asked, and that the
  schedule starts today if there's no `from`. src/scenes/model.tests compares the routes that change puzzles,
  and every page of every list, with a plain list of puzzles.
- Signing in, logging out everywhere, changing a password, replacing a chief, when a token ends, and
  who is on the list of editors. So is that appointing, dismissing, shutting out and letting in find
  their member and take effect. src/scenes/members_model.tests compares those, and every token ever given
  out, with a plain list of members.
- That no reply to another constructor, down to a list's `next`, depends on someone's waiting or
  scheduled puzzle, or on a return or a rejection and its note. Two small leaks are known. Someone
  who already has a hidden puzzle's id can tell that it still exists, since its 404 is slightly
  slower. And a new id shows how many others were made in the same millisecond.
- That a request which finishes arriving after its token has ended, or its sender has been dismissed,
  shows nothing that they may no longer see. src/scenes/late.tests tries every route that reads, and some
  that write.
- Editors acting at once, a revision during an accept, puzzles sent or returned during a shut-out, a
  login during a change of password, crashes and full disks.
- That no single reply or crash shows half of a swap, and that a retry doesn't swap the two back.
- That the pages of a schedule belong together. src/scenes/model.tests follows a cursor across every step.
- That a start fails if it leaves nobody with its `CHIEF_NAME`, and warns if anyone may join.
- Upgrading a puzzle that was saved before there were versions.
- On the built server, the largest puzzles, five years of schedule, and clearing full memory of junk.
  slow/many_rejected.py, which is run by hand, shuts out someone with 32,000 rejected puzzles.

To read the code, start at src/puzzle.stet for the grid checks. src/routes/ reads requests and writes
replies, and src/state/ has the data and every change to it. There, clashes.stet has the ninety-day
rule, and rules.stet what every change follows.
