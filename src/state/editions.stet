// Keeping the pages of a schedule together. A schedule gets a new edition whenever one of its dates
// changes, and a cursor is only good for the edition that it came from.
part of state

// Editors share one schedule. Each constructor has their own, under their member id, so that its
// editions tell them nothing of other people's puzzles.
const editors_audience = "editors"

fn Viewer.audience(self) -> Text {
  if @is_editor { editors_audience } else { @id }
}

fn State.edition(self, audience: Text) -> Int { @editions.get(audience) else 0 }

// Records that one of this constructor's puzzles has gained, lost or changed its date.
fn State.begin_editions(edit self, tx: Tx, constructor: Text) {
  for audience in [editors_audience, constructor] {
    // A plain count would give the same editions again after a restore from a backup.
    @editions.put(audience, max(@edition(audience) + 1, tx.now.ms()))
  }
}

// What a schedule's cursor holds. `first` is the date that the reading began from, which outlasts
// midnight, and `place` is the store's own cursor.
data Bookmark { audience: Text, edition: Int, first: Date, place: Text }

fn Bookmark.cursor(self) -> Text { "{@audience}.{@edition}.{@first}.{@place}" }

fn bookmark_in(cursor: Str) -> Bookmark? {
  [audience, edition, first, place] = cursor.split('.').list() else return none
  Bookmark { audience, edition: try edition.to_int(), first: try Date.parse(first), place }
}

// One page of the viewer's schedule. With no `from`, a reading begins at `current_date`.
pub fn State.read_schedule(
  self,
  viewer: Viewer,
  from: Date?,
  current_date: Date,
  cursor: Str,
  limit: Int,
) -> store.Page<Summary> {
  // A bookmark is followed exactly when it's for this edition of the viewer's schedule.
  claim if bookmark_in(cursor) is some(held) {
    succeeds
      == (held.audience == (if viewer.is_editor { editors_audience } else { viewer.id })
        and held.edition == (@editions.row(held.audience) else 0))
  }

  claim if cursor.is_empty() { succeeds }
  claim if succeeds {
    any State.schedule(_, by, start, place, size) returned found {
      by == viewer
        and start == (from else bookmark_in(cursor)?.first else current_date)
        and place == (bookmark_in(cursor)?.place else cursor)
        and size == limit
        and result.items == found.items
        and (result.next is none) == (found.next is none)
    }
  }

  audience = viewer.audience()
  edition = @edition(audience)
  bookmark = bookmark_in(cursor)
  if bookmark is some(held) {
    if held.audience != audience { fail stale_cursor() }
    if held.edition != edition {
      fail error.conflict("the schedule has changed, so start again", code: "schedule_changed")
    }
  }

  first = from else bookmark?.first else current_date
  page = @schedule(viewer, first, bookmark?.place else cursor, limit)

  // The store takes a cursor that it can't read for the start. One that it can read, and that has
  // no edition, is from the program before there were editions.
  if bookmark is none and not cursor.is_empty() and page != @schedule(viewer, first, "", limit) {
    fail stale_cursor()
  }

  next = page.next.map(place => Bookmark { audience, edition, first, place }.cursor())
  store.Page { items: page.items, next }
}

fn stale_cursor() -> error.Error {
  error.conflict("that cursor isn't for your schedule, so start again", code: "stale_cursor")
}
