// What the server saves, and the rules that it follows. Rows are held in memory, and each change is
// synced to a log on disk before the reply is sent.
import unicode
import server/backend_uploads { SavedFile }
import server/members
import server/saved_state
import server/store
import ../share/pigment { Color, Composition, Formula, PigmentName }
import ./roles { Role }

// A form shows the message that follows each `where`.
pub type UserName = Text
  where not it.is_blank() and it.char_count() <= 100, "Enter a name of up to 100 characters."

pub data Pigment { name: PigmentName, formula: Formula, color: Color, elements: Composition }

pub data PigmentIndexes { name: store.Index<Text> }

pub PigmentIndexes is store.Indexes<Text, Pigment> {
  fn add_keys(edit self, _id: Text, saved: Pigment) {
    @name.add_unique(unicode.name_key(saved.name))
  }
}

pub type Title = Text
  where not it.is_blank() and it.char_count() <= 200, "Enter a title of up to 200 characters."

pub type Caption = Text where it.char_count() <= 100, "Keep this to 100 characters."

// A new photograph gets a new id, so that browsers don't go on showing the old one.
pub data Photo { id: Text, file: SavedFile }

// `made` is text, since a painting's date is so often "about 1660".
pub data Painting {
  title: Title,
  artist: Caption,
  made: Caption,
  inventory_number: Caption,
  photo: Photo? = none,
  is_archived: Bool = false,
}

pub type State {
  // By user id. Show these to others, and not email addresses.
  pub names: store.Table<Text, UserName> = store.Table(),
  pub pigments: store.Table<Text, Pigment, store.InMemory, PigmentIndexes> = store.Table(),
  pub paintings: store.Table<Text, Painting> = store.Table(),
}

pub State is store.Tables

pub const database = saved_state.Database<State>.new()

// Users sign in with an email address that they've shown is theirs. Their session is in a cookie.
pub const store_options: saved_state.Options = saved_state.Options {
  members: members.Options {
    token_transport: :cookie,
    names: :confirmed_emails,
    // So that an admin who leaves can be removed by another. Any admin can then demote or disable
    // the rest, so say that in your README.
    top_role: Role.admin.rank(),
  },
}

pub State is saved_state.Stored {
  keeps_members = true
  keeps_jobs = true
  keeps_files = true
  staff_role = Role.senior.rank()  // The lowest rank for an export that takes `Staff`.

  // This runs after every change, whichever mutation, job or sign-up made it. If a rule is broken,
  // nothing is saved.
  fn rules(before: State, after: State, edit tx: saved_state.Tx) {
    State { names, pigments, paintings } = after
    is_senior = tx.role >= Role.senior.rank()

    only_own_name = names.all_changes(before.names, (member_id, _, _) => member_id == tx.user_id)
    tx.guard_rule("only a senior scientist sets someone else's name", only_own_name or is_senior)

    by_senior = pigments.all_changes(before.pigments, (_, _, _) => is_senior)
      and paintings.all_changes(before.paintings, (_, _, _) => is_senior)
    kept_by_senior =
      tx.keeps_rule("only a senior scientist changes pigments and paintings", by_senior)
    proved require kept_by_senior
  }
}
