// Who may see and do what. Queries and mutations get their rows from these functions, and don't
// test the user themselves.
import server/backend { User }
import ../share/pigment { Pigment }
import ./state { State }

// Returns the library in order of name.
pub fn pigments(db: State, _user: User) -> List<Pigment> {
  db.pigments.all_by(it => it.name).map(row => shown_pigment(row.key(), row.value()))
}

fn shown_pigment(id: Str, saved: state.Pigment) -> Pigment {
  state.Pigment { name, formula, color, elements } = saved
  Pigment { id, name, formula, color, elements }
}
