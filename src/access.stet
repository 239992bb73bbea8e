// Who may see and do what. Queries and mutations get their rows from these functions, and don't
// test the user themselves.
import calls
import server/backend { Staff, User }
import server/backend_uploads { SavedFile }
import server/members { Member }
import server/private_rows { Private }
import ../share/lists
import ../share/pigment { Pigment }
import ../share/reasoning { Report }
import ../share/strata { Observation }
import ./roles { Role }
import ./state {
  Correction, Finding, FindingKey, Layer, LayerKey, Library, Painting, Renaming, Spot, State,
}

pub fn is_member(rank: Int) -> Bool { rank >= Role.analyst.rank() }
pub fn is_senior(rank: Int) -> Bool { rank >= Role.senior.rank() }

// Someone who has been let in to the lab. Only this file can make one, and reading any row takes
// one.
pub check Viewer { id: Text, is_senior: Bool }

pub fn viewer(user: User) -> Viewer {
  claim succeeds == (user.role >= Role.analyst.rank())

  if not is_member(user.role) {
    fail calls.forbidden("A senior scientist has to let you in first.").with_code("newcomer")
  }

  Viewer { id: user.id, is_senior: is_senior(user.role) }
}

pub fn senior_viewer(staff: Staff) -> Viewer { viewer(User.of_staff(staff)) }

// ## People

pub fn may_manage(staff: Staff, member: Member) -> Bool {
  member.role < staff.role or (staff.role >= Role.admin.rank() and member.id != staff.id)
}

pub fn check_may_rename(staff: Staff, member: Member) {
  if member.id != staff.id and not may_manage(staff, member) {
    fail calls.forbidden("Only an admin can rename another senior scientist, or an admin.")
  }
}

// ## Pigments

pub spec fn is_in_library(db: State, shown: Pigment) -> Bool {
  saved = db.pigments.row(shown.id) else return false
  saved.name == shown.name
    and saved.elements == shown.elements
    and saved.formula == shown.formula
    and saved.color == shown.color
}

// Returns the library in order of name.
pub fn pigments(db: State, _viewer: Viewer) -> List<Pigment> {
  claim every pigment in result { is_in_library(db, pigment) }
  claim every id: Text {
    if db.pigments.row(id) is not none {
      any pigment in result { pigment.id == id }
    }
  }

  db.library().map(((id, saved)) => shown_pigment(id, saved))
}

// Returns the library as it was when this painting was archived.
pub fn frozen_pigments(db: State, _viewer: Viewer, painting_id: Str) -> List<Pigment> {
  claim db.frozen_libraries.row(painting_id) is some(library)
    and library.all(((id, _)) => result.any(pigment => pigment.id == id))
    and result.all(pigment => is_in_frozen(library, pigment))

  frozen = db.frozen_libraries.get(painting_id) else panic("an archived painting has been frozen")
  frozen.map(((id, saved)) => shown_pigment(id, saved))
}

pub spec fn is_in_frozen(frozen: Library, shown: Pigment) -> Bool {
  Pigment { id, name, formula, color, elements } = shown
  frozen.has((id, state.Pigment { name, formula, color, elements }))
}

pub fn pigment(db: State, _viewer: Viewer, id: Str) -> Pigment {
  saved = db.pigments.get(id) else fail calls.not_found("That pigment has been removed.")
  shown_pigment(id, saved)
}

pub fn shown_pigment(id: Str, saved: state.Pigment) -> Pigment {
  state.Pigment { name, formula, color, elements } = saved
  Pigment { id, name, formula, color, elements }
}

// ## Paintings

// Returns the newest first, each with its id.
pub fn paintings(db: State, _viewer: Viewer) -> List<(Text, Painting)> {
  claim every (id, saved) in result { identical(db.paintings.row(id), some(saved)) }
  claim every id: Text {
    if db.paintings.row(id) is not none {
      any listed in result { listed.0 == id }
    }
  }

  db.paintings.all().reversed().to_list()
}

pub fn painting(db: State, _viewer: Viewer, id: Str) -> Painting {
  db.paintings.get(id) else fail calls.not_found("There's no such painting.")
}

pub fn earlier_photo(db: State, viewer: Viewer, painting_id: Str, photo_id: Str) -> SavedFile {
  claim if succeeds { viewer.is_senior }

  if not viewer.is_senior {
    fail calls.forbidden("Only a senior scientist can see the earlier photographs.")
  }

  saved = painting(db, viewer, painting_id)
  saved.earlier_photos.first_where(it => it.id == photo_id)?.file
    else fail calls.not_found("That photograph is no longer among the earlier ones.")
}

// ## Spots

// Returns the spots that haven't been removed, in order, each with its number.
pub fn spots(db: State, _viewer: Viewer, painting_id: Str) -> List<(Int, Spot)> {
  claim every (number, saved) in result {
    db.spots.row((painting_id, number)) == saved and not saved.is_removed
  }

  claim every number: Int {
    if db.spots.row((painting_id, number))?.is_removed == false {
      any listed in result { listed.0 == number }
    }
  }

  claim result.all_distinct(listed => listed.0)

  rows = db.spots.all().under(painting_id).to_list()
  prove rows.map(row => row.0).all_distinct(id => id)
  prove rows.all_distinct(row => row.0)
  prove every row in rows { row.0.0 == painting_id }
  numbered = rows.map(((key, saved)) => (key.1, saved))
  proof lists.filter_keeps_distinct(
    numbered,
    ((_, saved)) => not saved.is_removed,
    listed => listed.0,
  )
  numbered.filter(((_, saved)) => not saved.is_removed)
}

pub fn spot(db: State, _viewer: Viewer, painting_id: Str, number: Int) -> Spot {
  saved = db.spots.get((painting_id, number)) else fail calls.not_found("There's no such spot.")
  if saved.is_removed { fail calls.not_found("Spot {number} has been removed.") }
  saved
}

// This leaves a colleague's findings out of it, since nobody removes a spot that has any.
pub fn spot_to_remove(db: State, viewer: Viewer, painting_id: Str, number: Int) -> Spot {
  saved = spot(db, viewer, painting_id, number)
  if not viewer.is_senior and saved.marker_id != viewer.id { fail not_their_spot() }
  saved
}

pub fn may_change_spot(db: State, viewer: Viewer, key: (Text, Int), saved: Spot) -> Bool {
  viewer.is_senior or (saved.marker_id == viewer.id and not db.has_others_findings(key, viewer.id))
}

pub fn spot_to_change(db: State, viewer: Viewer, painting_id: Str, number: Int) -> Spot {
  saved = spot(db, viewer, painting_id, number)
  if may_change_spot(db, viewer, (painting_id, number), saved) { return saved }
  fail if saved.marker_id == viewer.id {
    calls.forbidden(
      "A colleague has reported here, so only a senior scientist can change this spot."
    )
  } else {
    not_their_spot()
  }
}

fn not_their_spot() -> calls.CallError {
  calls.forbidden("Only whoever marked this spot, or a senior scientist, can change it.")
}

// Returns a spot's corrections, oldest first.
pub fn corrections(db: State, _viewer: Viewer, painting_id: Str, number: Int) -> List<Correction> {
  db.corrections.all().under((painting_id, number)).values()
}

// ## Layers

// Returns the layers that haven't been removed, from the surface down, each with its number.
pub fn layers(db: State, _viewer: Viewer, painting_id: Str, number: Int) -> List<(Int, Layer)> {
  claim is_permutation(result, db.layers_at(painting_id, number))

  db.layers_at(painting_id, number).sorted_by(((_, saved)) => saved.depth)
}

pub fn layer(db: State, viewer: Viewer, key: LayerKey) -> Layer {
  _ = spot(db, viewer, key.0, key.1)
  saved = db.layers.get(key) else fail calls.not_found("There's no such layer.")
  if saved.is_removed {
    fail calls.not_found("The layer “{saved.name}” has been removed.")
  }

  saved
}

pub fn may_change_layer(db: State, viewer: Viewer, key: LayerKey, saved: Layer) -> Bool {
  viewer.is_senior
    or (saved.marker_id == viewer.id and not db.has_findings_in(key, apart_from: viewer.id))
}

pub fn layer_to_change(db: State, viewer: Viewer, key: LayerKey) -> Layer {
  saved = layer(db, viewer, key)
  if may_change_layer(db, viewer, key, saved) { return saved }
  fail if saved.marker_id == viewer.id {
    calls.forbidden(
      "A colleague has reported in it, so only a senior scientist can change this layer."
    )
  } else {
    calls.forbidden("Only whoever added this layer, or a senior scientist, can change it.")
  }
}

// Returns a layer's renamings, oldest first.
pub fn renamings(db: State, _viewer: Viewer, key: LayerKey) -> List<Renaming> {
  db.renamings.all().under(key).values()
}

// ## Findings

// A finding as the record has it.
pub data Entry { id: Text, analyst_id: Text, finding: Finding, withdrawn_at: Moment? }

pub fn Entry.report(self) -> Report {
  Report { element: @finding.element, outcome: @finding.outcome }
}

pub fn Entry.observation(self) -> Observation {
  Observation { layer: @finding.layer, element: @finding.element, outcome: @finding.outcome }
}

pub spec fn saved_entry(db: State, key: FindingKey) -> Entry? {
  stored = try db.findings.row(key)
  finding = try stored.read(private_rows.read_as(stored.owner))
  Entry { id: key.2, analyst_id: stored.owner, finding, withdrawn_at: db.withdrawals.row(key) }
}

// Returns a spot's findings, oldest first. The lab pools them, so any Viewer may read them all.
pub fn entries(db: State, _viewer: Viewer, painting_id: Str, number: Int) -> List<Entry> {
  claim every entry in result { saved_entry(db, (painting_id, number, entry.id)) == entry }
  claim every id: Text {
    if db.findings.row((painting_id, number, id)) is not none {
      any entry in result { entry.id == id }
    }
  }

  claim result.all_distinct(entry => entry.id)

  rows = db.findings.all().under((painting_id, number)).to_list()
  prove rows.map(row => row.0).all_distinct(id => id)
  prove rows.all_distinct(row => row.0)
  prove every row in rows { row.0.0 == painting_id and row.0.1 == number }
  rows.map(((key, stored)) => {
    finding = stored.read(private_rows.read_as(stored.owner)) else panic("it's read as its owner")
    Entry { id: key.2, analyst_id: stored.owner, finding, withdrawn_at: db.withdrawals.get(key) }
  })
}

// Seniority makes no difference here.
pub fn Viewer.may_withdraw(self, analyst_id: Str) -> Bool { analyst_id == @id }

pub fn check_may_withdraw(db: State, viewer: Viewer, key: FindingKey) {
  claim succeeds == (db.findings.row(key)?.owner == viewer.id)

  stored = db.findings.get(key) else fail calls.not_found("There's no such finding.")
  if not viewer.may_withdraw(stored.owner) {
    fail calls.forbidden("Only the analyst who reported a finding can withdraw it.")
  }
}

// Returns the one of a spot's entries by which a move names its measurement.
pub fn entry_to_move(listed: [Entry], viewer: Viewer, id: Str) -> Entry {
  entry =
    listed.first_where(it => it.id == id) else fail calls.not_found("There's no such measurement.")
  if not viewer.may_withdraw(entry.analyst_id) {
    fail calls.forbidden("Only the analyst who reported a measurement can move it.")
  }

  entry
}
