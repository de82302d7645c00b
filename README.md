# Crossword Submission Desk

An HTTP service where constructors submit crosswords, and editors accept them and give them dates.
It checks each grid, and keeps a long answer from running twice within ninety days.

## Run it

    stet build
    CHIEF_NAME=chief CHIEF_PASSWORD='the chief password' tmp/main

It listens on 127.0.0.1:8080 and saves to data/, unless `HOST`, `PORT` or `DATA` says otherwise. The
two `CHIEF_` settings create the chief editor, who appoints the others. Anyone else who joins is a
constructor. In another shell:

    field() { python3 -c "import json, sys; print(json.load(sys.stdin)['$1'])"; }
    desk=127.0.0.1:8080
    ann=$(curl -s $desk/join --json '{"name": "ann", "password": "a long password"}' | field token)
    chief=$(curl -s $desk/login --json '{"name": "chief", "password": "the chief password"}' | field token)

    id=$(curl -s $desk/puzzles -H "Authorization: Bearer $ann" --json '{
      "title": "Ring",
      "grid": ["CAT", "O#O", "WAY"],
      "clues": [
        {"number": 1, "direction": "across", "text": "Mouser"},
        {"number": 3, "direction": "across", "text": "Route"},
        {"number": 1, "direction": "down", "text": "Dairy animal"},
        {"number": 2, "direction": "down", "text": "Plaything"}]}' | field id)

    curl -X POST $desk/puzzles/$id/accept -H "Authorization: Bearer $chief"
    curl -X PUT $desk/puzzles/$id/date -H "Authorization: Bearer $chief" --json '{"date": "2040-01-01"}'
    curl $desk/puzzles/$id -H "Authorization: Bearer $ann"

A grid is a rectangle of up to 50 by 50, written as rows of capitals from A to Z, with `#` for black.

## Routes

| Route | Who | What it does |
|-|-|-|
| `POST /join`, `POST /login` | anyone | Takes `name` and `password`, and returns a `token` |
| `POST /logout` | signed in | Ends that token |
| `POST /puzzles` | signed in | Submits a `title`, `grid` and `clues`, and returns the `id` |
| `GET /puzzles?status=` | signed in | Lists puzzles. The optional status is `submitted`, `accepted` or `scheduled` |
| `GET /puzzles/:id` | signed in | Shows one, with its answers |
| `GET /schedule?from=` | signed in | Lists scheduled puzzles by date, from that date or else today |
| `DELETE /puzzles/:id` | its constructor | Withdraws a puzzle that hasn't been accepted |
| `POST /puzzles/:id/accept` | editors | Accepts it |
| `PUT`, `DELETE /puzzles/:id/date` | editors | Gives it a `date` or moves it, or takes it off the schedule |
| `GET`, `PUT /long-answers` | editors | `min_letters`, from which an answer counts as long. It starts at 8 |
| `PUT`, `DELETE /editors/:name` | the chief | Appoints or dismisses an editor |
| `GET /healthz` | anyone | Says whether the server is up |

Editors see every puzzle, and constructors only their own. A list takes a `limit` of up to 200, and
its `next` is the `cursor` for the following page. A write may be retried under an `Idempotency-Key`.

A refusal has an `error` and a `message`. A puzzle that can't be read gets 400, and one that's
`not_symmetric`, `not_connected` or `misnumbered` gets 422. A date gets 409 with `not_accepted`,
`date_passed`, `already_run` or `clash`. That last one, which a new `min_letters` can get too, names
the `puzzle` at fault and lists its `clashes`, each with the `answer` and the other `puzzle`'s id,
`title` and `date`.

## What's proved, and what's tested

These are proved, taking the store's word for how it keeps rows and runs changes one at a time:

- No change makes a long answer run twice within ninety days. The one exception is that a smaller
  `min_letters` may turn up a repeat between puzzles that have both run already.
- An editor can give any date from today on to an accepted puzzle that hasn't run, unless it clashes.
  The clashes that are found are exactly the real ones, each with its answer and the puzzle's id.
- A new `min_letters` is refused exactly when a puzzle that hasn't run would have a clash.
- A puzzle passes the grid checks exactly when it looks the same after a half turn, any two of its
  letters connect, and each answer has one rightly numbered clue, with none left over. No other
  puzzle is saved.
- A saved puzzle's grid, clues, title and constructor never change. Only editors accept puzzles, set
  dates and set `min_letters`. A date that has come, by the server's clock, is never changed.
- The lookups behind the three routes that read puzzles give a constructor only their own.

Only tested: reading requests and writing replies, including the titles and dates in a clash and the
square or number that a grid's refusal names; signing in and appointing editors; working out today's
date; that lists leave nothing out; editors acting at once; crashes and full disks; and, on the built
server, the largest puzzles and five years of schedule. The quota of waiting puzzles is checked on
every change.

To read the code, start at src/puzzle.stet for the grid checks, src/clashes.stet for the ninety-day
rule, and src/state.stet for the data and the rules that every change follows.
