// The lab's library of pigments, which senior scientists keep.
import calls
import unicode
import server/backend { Staff, Tx, User }
import ../share/pigment { Color, Composition, Formula, Pigment, PigmentName }
import ./access
import ./state { State }

pub data Details { name: PigmentName, formula: Formula, color: Color, elements: Composition }

pub fn Details.to_saved(self) -> state.Pigment {
  state.Pigment { name: @name, formula: @formula, color: @color, elements: @elements }
}

export query list(user: User, db: State) -> List<Pigment> {
  access.pigments(db, access.viewer(user))
}

export mutation add(_: Staff, edit db: State, edit tx: Tx, details: Details) -> Text {
  id = tx.new_id()
  check_name_is_free(db, id, details.name)
  db.pigments.insert(id, details.to_saved())
  id
}

fn check_name_is_free(db: State, id: Str, name: Str) {
  if db.pigments.find(it => it.name, unicode.name_key(name)) is some((other_id, other))
      and other_id != id {
    fail calls.invalid("{other.name} is already in the library.", field: "name")
  }
}
