// What the server saves, and the rules that it follows. Rows are held in memory, and each change is
// synced to a log on disk before the reply is sent.
import unicode
import server/backend_uploads { SavedFile }
import server/members
import server/private_rows { Private }
import server/saved_state
import server/store
import ../share/elements { Element }
import ../share/instruments { Instrument }
import ../share/pigment { Color, Composition, Formula, PigmentName }
import ../share/reasoning { Outcome }
import ./naming { looks_blank, reading_key }
import ./roles { Role }

// A form shows the message that follows each `where`.
pub type UserName = Text
  where not it.is_blank() and it.char_count() <= 100, "Enter a name of up to 100 characters."

pub data Pigment { name: PigmentName, formula: Formula, color: Color, elements: Composition }

// This puts the library in order of name, and is unique so that there are no ties. It isn't what
// refuses twins: names that share a `name_key` share a `reading_key` too, which the rules go by.
// It can't use that key, since some saved libraries have twins, and wouldn't open.
pub data PigmentIndexes { name: store.Index<Text> }

pub PigmentIndexes is store.Indexes<Text, Pigment> {
  fn add_keys(edit self, _id: Text, saved: Pigment) {
    @name.add_unique(unicode.name_key(saved.name))
  }
}

// Each pigment with its id, in order of name.
pub type Library = List<(Text, Pigment)>

pub type Title = Text
  where not it.is_blank() and it.char_count() <= 200, "Enter a title of up to 200 characters."

pub type Caption = Text where it.char_count() <= 100, "Keep this to 100 characters."

// A new photograph gets a new id, so that browsers don't go on showing the old one.
pub data Photo { id: Text, file: SavedFile }

// `made` is text, since a painting's date is so often "about 1660".
pub data Painting {
  title: Title,
  artist: Caption,
  made: Caption,
  inventory_number: Caption,
  photo: Photo? = none,
  earlier_photos: List<Photo> = [],  // in the order that they were replaced
  set_aside: List<Text> = [],        // the ids of the pigments that aren't candidates for it
  is_archived: Bool = false,
}

// A file stays on the disk for as long as a row has it.
fn Painting.has_file(self, file: SavedFile) -> Bool {
  @photo?.file == file or @earlier_photos.any(earlier => earlier.file == file)
}

pub type Description = Text
  where not it.is_blank() and it.char_count() <= 100, "Describe the spot in up to 100 characters."

// A share of the picture's width or height, from its top left corner.
pub type Thousandths = Int where 0 <= it <= 1000

// A removed spot keeps its row, so that its number is never given to another.
pub data Spot {
  description: Description,
  across: Thousandths,
  down: Thousandths,
  marker_id: Text,
  is_removed: Bool = false,
  revision: Int = 0,  // It rises with each correction, even one that the record doesn't show.
}

fn Spot.is_as(self, other: Spot) -> Bool {
  @description == other.description and @across == other.across and @down == other.down
}

// What a spot was until someone changed it.
pub data Correction {
  description: Description,
  across: Thousandths,
  down: Thousandths,
  corrector_id: Text,
  corrected_at: Moment,
}

pub const most_layers = 20

pub type LayerName = Text
  where not it.is_blank() and it.char_count() <= 100, "Enter a name of up to 100 characters."

// The painting's id, the spot's number and the layer's. That's given in turn, and says nothing of
// its depth.
pub type LayerKey = (Text, Int, Int)

// A removed layer keeps its row, so that its number is never given to another.
pub data Layer {
  name: LayerName,
  marker_id: Text,

  // Layers are listed in this order, from the surface down. It's the depth of the layer that this
  // was put under, and then minus its own number, so that it precedes those put there earlier.
  depth: List<Int>,
  is_removed: Bool = false,
  revision: Int = 0,  // It rises with each renaming.
}

// What a layer was called until someone renamed it.
pub data Renaming { name: LayerName, renamer_id: Text, renamed_at: Moment }

pub type Note = Text where it.char_count() <= 500, "Keep the note to 500 characters."

// Where a measurement was moved from. `id` is that of a finding that it had there, which tells two
// moves apart even if they're saved at the same moment.
pub data Origin { id: Text, layer: Int? }

pub data Finding {
  element: Element,
  outcome: Outcome,
  instrument: Instrument,
  note: Note,
  reported_at: Moment,
  layer: Int? = none,  // none for the whole spot
  moved_from: Origin? = none,
}

// The painting's id, the spot's number and the finding's own id.
pub type FindingKey = (Text, Int, Text)

pub type State {
  // By user id. Show these to others, and not email addresses.
  pub names: store.Table<Text, UserName> = store.Table(),
  pub pigments: store.Table<Text, Pigment, store.InMemory, PigmentIndexes> = store.Table(),
  pub paintings: store.Table<Text, Painting> = store.Table(),

  // By painting. Each archived one goes by the library as it was when it was archived.
  pub frozen_libraries: store.Table<Text, Library> = store.Table(),
  pub spots: store.Table<(Text, Int), Spot> = store.Table(),  // by painting and number

  // By painting, spot and turn, from 1. Only a spot that has findings gets any.
  pub corrections: store.Table<(Text, Int, Int), Correction> = store.Table(),
  pub layers: store.Table<LayerKey, Layer> = store.Table(),

  // By painting, spot, layer and turn, from 1. Only a layer that has findings gets any.
  pub renamings: store.Table<(Text, Int, Int, Int), Renaming> = store.Table(),

  // An unpublished finding can question a painting's authenticity, so these are private. Each
  // row's owner is the analyst who reported it.
  pub findings: store.Table<FindingKey, Private<Finding>> = store.Table(),
  pub withdrawals: store.Table<FindingKey, Moment> = store.Table(),
}

pub State is store.Tables

pub fn State.library(self) -> Library { @pigments.all_by(it => it.name).to_list() }

// Returns the pigments whose names read like this one, each with its id.
pub fn State.pigments_named(self, name: Str) -> List<(Text, Pigment)> {
  wanted = reading_key(name)
  @pigments.all().to_list().filter(((_, saved)) => reading_key(saved.name) == wanted)
}

// Returns the accounts whose names read like this one, each as its id and its name.
pub fn State.accounts_named(self, name: Str) -> List<(Text, UserName)> {
  wanted = reading_key(name)
  @names.all().to_list().filter(((_, saved)) => reading_key(saved) == wanted)
}

// Returns a spot's layers that haven't been removed, each with its number, as they were added.
pub fn State.layers_at(self, painting_id: Str, number: Int) -> List<(Int, Layer)> {
  claim every (layer, saved) in result {
    @layers.row((painting_id, number, layer)) == saved and not saved.is_removed
  }

  claim every layer: Int {
    if @layers.row((painting_id, number, layer))?.is_removed == false {
      any listed in result { listed.0 == layer }
    }
  }

  rows = @layers.all().under((painting_id, number)).to_list()
  rows.map(((key, saved)) => (key.2, saved)).filter(((_, saved)) => not saved.is_removed)
}

// Returns those of them whose names read like this one.
pub fn State.layers_named(self, painting_id: Str, number: Int, name: Str) -> List<(Int, Layer)> {
  wanted = reading_key(name)
  @layers_at(painting_id, number).filter(((_, saved)) => reading_key(saved.name) == wanted)
}

fn State.is_archived(self, painting_id: Str) -> Bool {
  @paintings.get(painting_id)?.is_archived == true
}

// Withdrawn findings count, since they stay in the record.
pub fn State.has_others_findings(self, spot: (Text, Int), user_id: Str) -> Bool {
  claim result == any id: Text {
    @findings.row((spot.0, spot.1, id)) is some(stored) and stored.owner != user_id
  }

  rows = @findings.all().under((spot.0, spot.1)).to_list()
  (key, _) = rows.first_where(((_, stored)) => stored.owner != user_id) else return false
  prove @findings.row((spot.0, spot.1, key.2)) is some(other) and other.owner != user_id
  true
}

// Withdrawn findings count here too. Those of the analyst `apart_from` don't.
pub fn State.has_findings_in(self, layer: LayerKey, apart_from: Str? = none) -> Bool {
  claim result == any id: Text {
    @findings.row((layer.0, layer.1, id)) is some(stored)
      and apart_from != stored.owner
      and layer_of(stored) == layer.2
  }

  rows = @findings.all().under((layer.0, layer.1)).to_list()
  (key, _) = rows.first_where(
    ((_, stored)) => apart_from != stored.owner and layer_of(stored) == layer.2
  ) else return false
  prove @findings.row((layer.0, layer.1, key.2)) is some(other)
    and apart_from != other.owner
    and layer_of(other) == layer.2
  true
}

fn layer_of(stored: Private<Finding>) -> Int? {
  (try stored.read(private_rows.read_as(stored.owner))).layer
}

// Whether a finding is of the whole spot, or of a layer that's there.
pub spec fn State.is_in_its_layer(self, key: FindingKey) -> Bool {
  stored = @findings.row(key) else return true
  layer = layer_of(stored) else return true
  @layers.row((key.0, key.1, layer))?.is_removed == false
}

pub const database = saved_state.Database<State>.new()

// Users sign in with an email address that they've shown is theirs. Their session is in a cookie.
pub const store_options: saved_state.Options = saved_state.Options {
  members: members.Options {
    token_transport: :cookie,
    names: :confirmed_emails,
    // So that an admin who leaves can be removed by another. Any admin can then demote or disable
    // the rest, so say that in your README.
    top_role: Role.admin.rank(),
  },
}

pub State is saved_state.Stored {
  keeps_members = true
  keeps_jobs = true
  keeps_files = true
  staff_role = Role.senior.rank()  // The lowest rank for an export that takes `Staff`.

  // This runs after every change, whichever mutation, job or sign-up made it. If a rule is broken,
  // nothing is saved. `proved require` has `stet prove` show that no mutation ever breaks it.
  fn rules(before: State, after: State, edit tx: saved_state.Tx) {
    State {
      names,
      pigments,
      paintings,
      frozen_libraries,
      spots,
      corrections,
      layers,
      renamings,
      findings,
      withdrawals,
    } = after

    is_member = tx.role >= Role.analyst.rank()
    is_senior = tx.role >= Role.senior.rank()

    // The exception is for the change that makes an account, as ADMIN_EMAIL does.
    named_by_senior = names.all_changes(before.names, (member_id, old_name, _) => {
      is_senior or (old_name is none and member_id == tx.user_id)
    })

    kept_names = tx.keeps_rule("only a senior scientist sets a name", named_by_senior)
    proved require kept_names

    named_from_above = names.all_changes(before.names, (member_id, _, _) => {
      member = tx.members.get(member_id) else return true  // Their invitation was canceled.
      member_id == tx.user_id or member.role < tx.role or tx.role >= Role.admin.rank()
    })

    tx.guard_rule("only an admin names someone else of their rank or above", named_from_above)

    // As with pigments, below, twins that are already saved have to load.
    no_namesakes =
      names.all_new_values(before.names, name => name, name => after.accounts_named(name).size == 1)
    tx.guard_rule("nobody is given a name that reads like someone else's", no_namesakes)

    none_blank = names.all_new_values(before.names, name => name, name => not looks_blank(name))
      and pigments.all_new_values(before.pigments, it => it.name, name => not looks_blank(name))
      and paintings.all_new_values(before.paintings, it => it.title, name => not looks_blank(name))
      and spots.all_new_values(before.spots, it => it.description, name => not looks_blank(name))
      and layers.all_new_values(before.layers, it => it.name, name => not looks_blank(name))
    tx.guard_rule("nothing is given a blank name", none_blank)

    by_senior = pigments.all_changes(before.pigments, (_, _, _) => is_senior)
      and paintings.all_changes(before.paintings, (_, _, _) => is_senior)
    kept_by_senior =
      tx.keeps_rule("only a senior scientist changes pigments and paintings", by_senior)
    proved require kept_by_senior

    is_frozen = paintings.all_changes(before.paintings, (id, old_painting, new_painting) => {
      old_painting?.is_archived == true
        or new_painting?.is_archived != true
        or frozen_libraries.get(id) == after.library()
    })

    kept_is_frozen = tx.keeps_rule("archiving freezes the library as it stands", is_frozen)
    proved require kept_is_frozen

    // A painting that the first release archived has no frozen library until it's given one.
    stays_frozen = paintings.all_changes(before.paintings, (id, old_painting, new_painting) => {
      not (before.is_archived(id) and after.is_archived(id))
        or new_painting?.set_aside == old_painting?.set_aside
    })
      and frozen_libraries.all_changes(before.frozen_libraries, (id, old_library, new_library) => {
        not (before.is_archived(id) and after.is_archived(id))
          or (old_library is none and new_library == after.library())
      })

    kept_frozen = tx.keeps_rule("an archived painting's candidates don't change", stays_frozen)
    proved require kept_frozen

    has_its_photos = paintings.all_changes(before.paintings, (_, old_painting, new_painting) => {
      was = old_painting else return true
      now = new_painting else return false
      (was.photo is not some(shown) or now.has_file(shown.file))
        and was.earlier_photos.all(earlier => now.has_file(earlier.file))
    })

    kept_photos = tx.keeps_rule("no photograph is ever lost", has_its_photos)
    proved require kept_photos

    // Twins would each hide that the other alone explains a finding. Only a new name is tested, so
    // that a library that was saved with twins still opens, and can be mended.
    no_twins = pigments.all_new_values(
      before.pigments,
      saved => saved.name,
      name => after.pigments_named(name).size == 1,
    )
    tx.guard_rule("no pigment is given a name that reads like another's", no_twins)

    by_member = spots.all_changes(before.spots, (_, _, _) => is_member)
      and layers.all_changes(before.layers, (_, _, _) => is_member)
      and findings.all_changes(before.findings, (_, _, _) => is_member)
      and withdrawals.all_changes(before.withdrawals, (_, _, _) => is_member)
    kept_by_member = tx.keeps_rule("nobody outside the lab changes its work", by_member)
    proved require kept_by_member

    by_marker = spots.all_old_rows(before.spots, spot => spot.marker_id == tx.user_id or is_senior)
      and spots.all_new_values(before.spots, spot => spot.marker_id, id => id == tx.user_id)
    kept_by_marker =
      tx.keeps_rule("only its marker or a senior scientist changes a spot", by_marker)
    proved require kept_by_marker

    left_alone = spots.all_changes(before.spots, (key, old_spot, _) => {
      old_spot is none or is_senior or not before.has_others_findings(key, tx.user_id)
    })

    kept_left_alone = tx.keeps_rule(
      "only a senior scientist changes a spot under a colleague's findings",
      left_alone,
    )
    proved require kept_left_alone

    // Each such change adds a correction, and nothing else does.
    is_recorded = spots.all_changes(before.spots, (key, _, _) => {
      due = correction_due(before, after, key, tx.user_id, tx.now) else return true
      turn = (key.0, key.1, before.corrections.count_under(key) + 1)
      not before.corrections.has(turn) and corrections.get(turn) == due
    })
      and corrections.all_changes(before.corrections, ((id, number, _), old_row, new_row) => {
        old_row is none
          and new_row == correction_due(before, after, (id, number), tx.user_id, tx.now)
      })

    kept_recorded =
      tx.keeps_rule("a spot that has findings shows what it was, and who changed it", is_recorded)
    proved require kept_recorded

    numbers_last = spots.all_changes(before.spots, (_, old_spot, new_spot) => {
      new_spot is not none and old_spot?.is_removed != true
    })

    kept_numbers = tx.keeps_rule("a spot's number is never used again", numbers_last)
    proved require kept_numbers

    by_adder = layers.all_old_rows(before.layers, it => it.marker_id == tx.user_id or is_senior)
      and layers.all_new_values(before.layers, it => it.marker_id, id => id == tx.user_id)
    kept_by_adder =
      tx.keeps_rule("only whoever added it or a senior scientist changes a layer", by_adder)
    proved require kept_by_adder

    layer_left_alone = layers.all_changes(before.layers, (key, old_layer, _) => {
      old_layer is none or is_senior or not before.has_findings_in(key, apart_from: tx.user_id)
    })

    kept_layer_alone = tx.keeps_rule(
      "only a senior scientist changes a layer under a colleague's findings",
      layer_left_alone,
    )
    proved require kept_layer_alone

    // Each such change adds a renaming, and nothing else does.
    shows_old_name = layers.all_changes(before.layers, (key, _, _) => {
      due = renaming_due(before, after, key, tx.user_id, tx.now) else return true
      turn = (key.0, key.1, key.2, before.renamings.count_under(key) + 1)
      not before.renamings.has(turn) and renamings.get(turn) == due
    })
      and renamings.all_changes(before.renamings, ((id, number, layer, _), old_row, new_row) => {
        old_row is none
          and new_row == renaming_due(before, after, (id, number, layer), tx.user_id, tx.now)
      })

    kept_old_name = tx.keeps_rule(
      "a layer that has findings shows its old name, and who changed it",
      shows_old_name,
    )
    proved require kept_old_name

    in_place = layers.all_changes(before.layers, (_, old_layer, new_layer) => {
      was = old_layer else return true
      not was.is_removed and new_layer?.depth == was.depth
    })

    kept_in_place = tx.keeps_rule("a layer isn't reordered, or its number used again", in_place)
    proved require kept_in_place

    are_told_apart = layers.all_changes(before.layers, ((id, number, _), _, new_layer) => {
      now = new_layer else return true
      now.is_removed or after.layers_named(id, number, now.name).size == 1
    })

    tx.guard_rule("no layer's name reads like another's at its spot", are_told_apart)

    are_few = layers.all_changes(before.layers, ((id, number, _), _, _) => {
      after.layers_at(id, number).size <= most_layers
    })

    tx.guard_rule("a spot has at most 20 layers", are_few)

    // That's how a measurement that was begun before a change is told from one begun after it.
    is_revised = spots.all_changes(before.spots, (_, old_spot, new_spot) => {
      (some(was), some(now)) = (old_spot, new_spot) else return true
      now.revision > was.revision or (now.revision == was.revision and now.is_as(was))
    })
      and layers.all_changes(before.layers, (_, old_layer, new_layer) => {
        (some(was), some(now)) = (old_layer, new_layer) else return true
        now.revision > was.revision or (now.revision == was.revision and now.name == was.name)
      })

    kept_revised = tx.keeps_rule("each change to a spot or a layer raises its revision", is_revised)
    proved require kept_revised

    in_own_name = findings.all_new_values(before.findings, row => row.owner, id => id == tx.user_id)
    kept_own_name = tx.keeps_rule("nobody reports a finding in someone else's name", in_own_name)
    proved require kept_own_name

    own_finding = withdrawals.all_changes(before.withdrawals, (key, _, _) => {
      findings.get(key)?.owner == tx.user_id
    })

    kept_own_finding = tx.keeps_rule("only its analyst withdraws a finding", own_finding)
    proved require kept_own_finding

    only_added = findings.all_old_rows(before.findings, _ => false)
      and withdrawals.all_old_rows(before.withdrawals, _ => false)
    kept_record = tx.keeps_rule("the record of findings is never edited or erased", only_added)
    proved require kept_record
  }

  // These are proved too, and a release tests them on the rows that it starts with.
  fn invariants(before: State, after: State, edit checks: saved_state.Checks) {
    State { paintings, spots, layers, findings, .. } = after

    on_a_painting = spots.all_changes(
      before.spots,
      ((id, _), old_spot, _) => old_spot is not none or paintings.has(id),
    ) and paintings.all_changes(before.paintings, (_, _, painting) => painting is not none)
    kept_on_a_painting = checks.keeps_rule("every spot is on a painting", on_a_painting)
    proved require kept_on_a_painting

    of_a_spot = layers.all_changes(
      before.layers,
      ((id, number, _), _, _) => spots.has((id, number)),
    ) and spots.all_changes(before.spots, (_, _, spot) => spot is not none)
    kept_of_a_spot = checks.keeps_rule("every layer is at a spot", of_a_spot)
    proved require kept_of_a_spot

    at_a_spot = findings.all_changes(before.findings, ((id, number, _), _, _) => {
      spots.get((id, number))?.is_removed == false
    })

    kept_at_a_spot = checks.keeps_rule("every finding is at a spot", at_a_spot)
    proved require kept_at_a_spot

    // The first test is a case of the second. It lets the proof follow a loop that only adds spots.
    none_removed = spots.all_changes(before.spots, (_, _, spot) => spot?.is_removed == false)
    none_left = none_removed or spots.all_changes(before.spots, (key, _, spot) => {
      spot?.is_removed == false or findings.count_under(key) == 0
    })

    kept_none_left = checks.keeps_rule("a spot that has findings isn't removed", none_left)
    proved require kept_none_left

    in_a_layer = findings.all_changes(before.findings, ((id, number, _), _, stored) => {
      layer = layer_of(stored else return true) else return true
      layers.get((id, number, layer))?.is_removed == false
    })

    kept_in_a_layer = checks.keeps_rule("a finding's layer is one of its spot's", in_a_layer)
    proved require kept_in_a_layer

    none_emptied = layers.all_changes(before.layers, (key, _, layer) => {
      layer?.is_removed == false or not after.has_findings_in(key)
    })

    kept_layers = checks.keeps_rule("a layer that has findings isn't removed", none_emptied)
    proved require kept_layers

    no_repeats = findings.all_changes(before.findings, (key, _, _) => not after.has_repeat(key))
    kept_no_repeats =
      checks.keeps_rule("an analyst doesn't repeat a finding that stands", no_repeats)
    proved require kept_no_repeats
  }
}

// Returns what the record has to gain, if a change has moved or renamed a spot that has findings.
fn correction_due(
  before: State,
  after: State,
  key: (Text, Int),
  user_id: Str,
  now: Moment,
) -> Correction? {
  was = try before.spots.get(key)
  if (try after.spots.get(key)).is_as(was) or before.findings.count_under(key) == 0 { return none }
  Spot { description, across, down, .. } = was
  Correction { description, across, down, corrector_id: user_id, corrected_at: now }
}

// The same, if it has renamed a layer that has findings.
fn renaming_due(
  before: State,
  after: State,
  key: LayerKey,
  user_id: Str,
  now: Moment,
) -> Renaming? {
  name = (try before.layers.get(key)).name
  if (try after.layers.get(key)).name == name or not before.has_findings_in(key) { return none }
  Renaming { name, renamer_id: user_id, renamed_at: now }
}

// ## Repeats

// Two findings at a spot are repeats if they agree in all this, whatever their notes and times.
pub data Statement {
  analyst_id: Text,
  instrument: Instrument,
  layer: Int?,
  element: Element,
  outcome: Outcome,
}

// This is none if there's no such finding, or it has been withdrawn.
pub spec fn State.statement(self, key: FindingKey) -> Statement? {
  if @withdrawals.row(key) is not none { return none }
  stored = try @findings.row(key)
  Finding { instrument, layer, element, outcome, .. } =
    try stored.read(private_rows.read_as(stored.owner))
  Statement { analyst_id: stored.owner, instrument, layer, element, outcome }
}

spec fn State.is_repeated(self, key: FindingKey) -> Bool {
  @statement(key) is not none and any id: Text {
    id != key.2 and @statement((key.0, key.1, id)) == @statement(key)
  }
}

// A function that adds findings claims this, so that the rule is proved for its callers too.
pub spec fn State.has_no_new_repeats(self, earlier: State) -> Bool {
  every key: FindingKey {
    if @is_repeated(key) {
      earlier.is_repeated(key) and identical(@findings.row(key), earlier.findings.row(key))
    }
  }
}

fn State.has_repeat(self, key: FindingKey) -> Bool {
  claim result == @is_repeated(key)

  if @withdrawals.has(key) { return false }
  stored = @findings.get(key) else return false
  for row in @findings.all().under((key.0, key.1)) {
    if row.read(other => are_alike(stored, other))
        and row.key().2 != key.2
        and not @withdrawals.has(row.key()) {
      return true
    }
  }

  false
}

// A Reader opens only its owner's rows, so two analysts' findings are never alike.
fn are_alike(one: Private<Finding>, other: Private<Finding>) -> Bool {
  reader = private_rows.read_as(one.owner)
  one.read(reader) is some(first)
    and other.read(reader) is some(second)
    and first.element == second.element
    and first.outcome == second.outcome
    and first.instrument == second.instrument
    and first.layer == second.layer
}
