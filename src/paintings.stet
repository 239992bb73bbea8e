// What senior scientists do to paintings. studies.stet has the queries that show them.
import calls { Edit }
import server/backend { Staff, Tx }
import server/rules
import ./access
import ./naming { looks_blank }
import ./state { database, Caption, Painting, State, Title }

// What a museum writes beside a painting.
pub data Label { title: Title, artist: Caption, made: Caption, inventory_number: Caption }

pub fn Label.new(painting: Painting) -> Label {
  Painting { title, artist, made, inventory_number, .. } = painting
  Label { title, artist, made, inventory_number }
}

export mutation add(_: Staff, edit db: State, edit tx: Tx, label: Label) -> Text {
  Label { title, artist, made, inventory_number } = label
  check_title(title)
  id = tx.new_id()
  db.paintings.insert(id, Painting { title, artist, made, inventory_number })
  id
}

export mutation relabel(staff: Staff, edit db: State, id: Text, change: Edit<Label>) -> Label {
  claim keeps_candidates(db, old db)

  saved = access.painting(db, access.senior_viewer(staff), id)
  label = change.over(Label(saved))
  Label { title, artist, made, inventory_number } = label
  if title != saved.title { check_title(title) }
  db.paintings.put(id, Painting { ..saved, title, artist, made, inventory_number })
  label
}

fn check_title(title: Str) {
  if looks_blank(title) { fail calls.invalid("Enter a title.", field: "title") }
}

export mutation set_candidate(
  staff: Staff,
  edit db: State,
  pigment_id: Text,
  painting_id: Text,
  is_candidate: Bool,
) {
  // It changes that pigment's place on that painting, and no other.
  claim if succeeds {
    every id: Text {
      every other_id: Text {
        is_set_aside(db, id, other_id)
          == if id == painting_id and other_id == pigment_id {
            not is_candidate
          } else {
            is_set_aside(old db, id, other_id)
          }
      }
    }
  }

  viewer = access.senior_viewer(staff)
  var saved = access.painting(db, viewer, painting_id)
  if saved.is_archived {
    fail calls.invalid("This painting is archived, so its candidates are frozen.")
  }

  _ = access.pigment(db, viewer, pigment_id)
  saved.set_aside.retain(id => id != pigment_id)
  if not is_candidate { saved.set_aside.push(pigment_id) }
  db.paintings.put(painting_id, saved)
}

// A painting is never removed, since that would erase other people's findings.
export mutation set_archived(staff: Staff, edit db: State, id: Text, is_archived: Bool) {
  claim keeps_candidates(db, old db)

  saved = access.painting(db, access.senior_viewer(staff), id)
  if saved.is_archived == is_archived { return }
  db.paintings.put(id, Painting { ..saved, is_archived })
  if is_archived {
    db.frozen_libraries.put(id, db.library())
  } else {
    db.frozen_libraries.remove(id)
  }
}

// The first release archived paintings without freezing them. This runs before any request is
// served, so the library is as that release left it.
pub fn freeze_old_archive() {
  found = database.state()
  for (id, saved) in found.paintings.all().to_list() {
    if not saved.is_archived or found.frozen_libraries.has(id) { continue }
    database.change(rules.no_caller(), (db, _) => db.frozen_libraries.insert(id, db.library()))
  }
}

// ## For the claims

spec fn is_set_aside(db: State, painting_id: Text, pigment_id: Text) -> Bool {
  db.paintings.row(painting_id) is some(painting) and painting.set_aside.has(pigment_id)
}

// Bringing back a pigment by accident would change what's concluded at every spot.
pub spec fn keeps_candidates(db: State, earlier: State) -> Bool {
  every id: Text {
    every pigment_id: Text {
      is_set_aside(db, id, pigment_id) == is_set_aside(earlier, id, pigment_id)
    }
  }
}
