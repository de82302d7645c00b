// A schedule gets a new edition whenever one of its dates changes. That's how schedule_pages.stet
// tells that a cursor is out of date.
part of state

// Editors share one schedule. Each constructor has their own, under their member id, so that its
// editions tell them nothing of other people's puzzles.
const editors_audience = "editors"

fn Viewer.audience(self) -> Text {
  if @is_editor { editors_audience } else { @id }
}

fn State.edition(self, audience: Text) -> Int { @editions.get(audience) else 0 }

// Records that one of this constructor's puzzles has gained, lost or changed its date.
fn State.begin_editions(edit self, tx: Tx, constructor: Text) {
  for audience in [editors_audience, constructor] {
    // A plain count would give the same editions again after a restore from a backup.
    @editions.put(audience, max(@edition(audience) + 1, tx.now.ms()))
  }
}
