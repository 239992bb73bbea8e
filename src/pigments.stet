// The lab's library of pigments, which senior scientists keep.
import calls { Edit, Seen }
import server/backend { Staff, Tx, User }
import ../share/pigment { Color, Composition, Formula, Pigment, PigmentName }
import ./access
import ./common_pigments
import ./naming { looks_blank }
import ./state { State }

pub data Details { name: PigmentName, formula: Formula, color: Color, elements: Composition }

pub fn Details.to_saved(self) -> state.Pigment {
  state.Pigment { name: @name, formula: @formula, color: @color, elements: @elements }
}

export query list(user: User, db: State) -> List<Pigment> {
  access.pigments(db, access.viewer(user))
}

export mutation add(_: Staff, edit db: State, edit tx: Tx, details: Details) -> Text {
  claim if succeeds {
    db.pigments.differs_only_at((old db).pigments, result)
      and db.pigments.row(result)?.elements == details.elements
  }

  id = tx.new_id()
  check_name(db, id, details.name)
  db.pigments.insert(id, details.to_saved())
  id
}

export mutation update(staff: Staff, edit db: State, id: Text, change: Edit<Details>) -> Details {
  claim if succeeds {
    db.pigments.differs_only_at((old db).pigments, id)
      and db.pigments.row(id)?.elements == result.elements
  }

  Pigment { name, formula, color, elements, .. } =
    access.pigment(db, access.senior_viewer(staff), id)
  details = change.over(Details { name, formula, color, elements })
  if details.name != name { check_name(db, id, details.name) }
  db.pigments.put(id, details.to_saved())
  details
}

export mutation remove(staff: Staff, edit db: State, seen: Seen<Pigment>) {
  id = seen.value.id
  if not db.pigments.has(id) { return }
  seen.check_unchanged(access.pigment(db, access.senior_viewer(staff), id))
  db.pigments.remove(id)
}

// Gives the common pigments whose names aren't in the library, in order. Each has its name for an
// id.
export query missing_common(_: Staff, db: State) -> List<Pigment> {
  missing = common_pigments.all().filter(common => id_of(db, common.name) is none)
  missing.map(it => access.shown_pigment(it.name, it)).sorted_by(it => copy it.name)
}

// Adds the common pigments that are named, apart from any that the lab has entered meanwhile.
// Returns how many it added.
export mutation add_common(_: Staff, edit db: State, edit tx: Tx, names: List<Text>) -> Int {
  claim only_adds(db, old db, names)

  // This spares the proof for the example from following the loop.
  claim identical(db, State { ..old db, pigments: db.pigments })

  var added = 0
  for common in common_pigments.all() {
    invariant only_adds(db, old db, names)

    if not names.has(common.name) or id_of(db, common.name) is not none { continue }
    db.pigments.insert(tx.new_id(), common)
    added += 1
  }

  added
}

spec fn only_adds(db: State, earlier: State, names: [Text]) -> Bool {
  every id: Text {
    identical(db.pigments.row(id), earlier.pigments.row(id))
      or (earlier.pigments.row(id) is none
        and db.pigments.row(id) is some(added)
        and names.has(added.name))
  }
}

pub fn id_of(db: State, name: Str) -> Text? {
  db.pigments_named(name).first().map(((id, _)) => copy id)
}

fn check_name(db: State, id: Str, name: Str) {
  if looks_blank(name) { fail calls.invalid("Enter a name.", field: "name") }
  for (other_id, other) in db.pigments_named(name) {
    if other_id != id {
      fail calls.invalid("{other.name} is already in the library.", field: "name")
    }
  }
}
