// Signing in, and a user's own account.
import calls { Edit }
import server/backend { Password, Session, Staff, User }
import ./access
import ./naming { looks_blank }
import ./roles { Role }
import ./state { database, State }

pub type UserName = state.UserName

pub fn name_of(db: State, user_id: Str) -> UserName { db.names.get(user_id) else "Unnamed" }

// A saved twin may keep their name, but nobody is given one that reads like another account's.
pub fn set_name(edit db: State, user_id: Str, name: UserName) {
  if db.names.get(user_id) == name { return }
  if looks_blank(name) { fail calls.invalid("Enter a name.", field: "name") }
  for (other_id, other) in db.accounts_named(name) {
    if other_id != user_id {
      fail calls.invalid("Another account is already named {other}.", field: "name")
    }
  }

  db.names.put(user_id, name)
}

pub data Me { name: UserName, role: Role, is_member: Bool, is_senior: Bool }

// This is all that a newcomer may see.
export query me(user: User, db: State) -> Me {
  Me {
    name: name_of(db, user.id),
    role: roles.with_rank(user.role),
    is_member: access.is_member(user.role),
    is_senior: access.is_senior(user.role),
  }
}

export mutation rename(staff: Staff, edit db: State, change: Edit<UserName>) -> UserName {
  name = change.over(name_of(db, staff.id))
  set_name(edit db, staff.id, name)
  name
}

// Joining is by invitation only (people.stet). This is here to say so to anyone who asks.
export mutation join(
  edit _session: Session,
  name: UserName,
  email: Text,
  password: Password,
  code: Text?,
) by anyone {
  safe to repeat

  _ = (name, email, password, code)  // Without these names, a request would be called malformed.
  fail calls.forbidden("You need an invitation to join.")
}

export mutation sign_in(edit session: Session, email: Text, password: Password) by anyone {
  safe to repeat

  backend.sign_in(edit session, email, password, database)
}

export mutation change_password(
  edit session: Session,
  user: User,
  old_password: Password,
  new_password: Password,
) {
  backend.change_password(edit session, user, old_password, new_password, database, (_, _) => {})
}
