// What the server saves. Rows are held in memory, and each change is synced to a log on disk before
// the reply is sent. state_rules.stet has the rules that every change follows.
part state_rules

import unicode
import server/backend_uploads { SavedFile }
import server/members
import server/private_rows { Private }
import server/saved_state { Tx }
import server/store
import ../share/elements { Element }
import ../share/instruments { Instrument }
import ../share/pigment { Color, Composition, Formula, PigmentName }
import ../share/reasoning { Outcome }
import ./naming { looks_blank, reading_key }
import ./roles { Role }

// A form shows the message that follows each `where`.
pub type UserName = Text
  where not it.is_blank() and it.char_count() <= 100, "Enter a name of up to 100 characters."

pub data Pigment { name: PigmentName, formula: Formula, color: Color, elements: Composition }

// This puts the library in order of name, and is unique so that there are no ties. It isn't what
// refuses twins: names that share a `name_key` share a `reading_key` too, which the rules go by.
// It can't use that key, since some saved libraries have twins, and wouldn't open.
pub data PigmentIndexes { name: store.Index<Text> }

pub PigmentIndexes is store.Indexes<Text, Pigment> {
  fn add_keys(edit self, _id: Text, saved: Pigment) {
    @name.add_unique(unicode.name_key(saved.name))
  }
}

// Each pigment with its id, in order of name.
pub type Library = List<(Text, Pigment)>

pub type Title = Text
  where not it.is_blank() and it.char_count() <= 200, "Enter a title of up to 200 characters."

pub type Caption = Text where it.char_count() <= 100, "Keep this to 100 characters."

// A new photograph gets a new id, so that browsers don't go on showing the old one.
pub data Photo { id: Text, file: SavedFile }

// `made` is text, since a painting's date is so often "about 1660".
pub data Painting {
  title: Title,
  artist: Caption,
  made: Caption,
  inventory_number: Caption,
  photo: Photo? = none,
  earlier_photos: List<Photo> = [],  // in the order that they were replaced
  set_aside: List<Text> = [],        // the ids of the pigments that aren't candidates for it
  is_archived: Bool = false,
}

// A file stays on the disk for as long as a row has it.
fn Painting.has_file(self, file: SavedFile) -> Bool {
  @photo?.file == file or @earlier_photos.any(earlier => earlier.file == file)
}

pub type Description = Text
  where not it.is_blank() and it.char_count() <= 100, "Describe the spot in up to 100 characters."

// A share of the picture's width or height, from its top left corner.
pub type Thousandths = Int where 0 <= it <= 1000

// A removed spot keeps its row, so that its number is never given to another.
pub data Spot {
  description: Description,
  across: Thousandths,
  down: Thousandths,
  marker_id: Text,
  is_removed: Bool = false,
  revision: Int = 0,  // It rises with each correction, even one that the record doesn't show.
}

fn Spot.is_as(self, other: Spot) -> Bool {
  @description == other.description and @across == other.across and @down == other.down
}

// What a spot was until someone changed it.
pub data Correction {
  description: Description,
  across: Thousandths,
  down: Thousandths,
  corrector_id: Text,
  corrected_at: Moment,
}

pub const most_layers = 20

pub type LayerName = Text
  where not it.is_blank() and it.char_count() <= 100, "Enter a name of up to 100 characters."

// The painting's id, the spot's number and the layer's. That's given in turn, and says nothing of
// its depth.
pub type LayerKey = (Text, Int, Int)

// A removed layer keeps its row, so that its number is never given to another.
pub data Layer {
  name: LayerName,
  marker_id: Text,

  // Layers are listed in this order, from the surface down. It's the depth of the layer that this
  // was put under, and then minus its own number, so that it precedes those put there earlier.
  depth: List<Int>,
  is_removed: Bool = false,
  revision: Int = 0,  // It rises with each renaming.
}

// What a layer was called until someone renamed it.
pub data Renaming { name: LayerName, renamer_id: Text, renamed_at: Moment }

pub type Note = Text where it.char_count() <= 500, "Keep the note to 500 characters."

// Where a measurement was moved from. `id` is that of a finding that it had there, which tells two
// moves apart even if they're saved at the same moment.
pub data Origin { id: Text, layer: Int? }

pub data Finding {
  element: Element,
  outcome: Outcome,
  instrument: Instrument,
  note: Note,
  reported_at: Moment,
  layer: Int? = none,  // none for the whole spot
  moved_from: Origin? = none,
}

// The painting's id, the spot's number and the finding's own id.
pub type FindingKey = (Text, Int, Text)

pub type State {
  // By user id. Show these to others, and not email addresses.
  pub names: store.Table<Text, UserName> = store.Table(),
  pub pigments: store.Table<Text, Pigment, store.InMemory, PigmentIndexes> = store.Table(),
  pub paintings: store.Table<Text, Painting> = store.Table(),

  // By painting. Each archived one goes by the library as it was when it was archived.
  pub frozen_libraries: store.Table<Text, Library> = store.Table(),
  pub spots: store.Table<(Text, Int), Spot> = store.Table(),  // by painting and number

  // By painting, spot and turn, from 1. Only a spot that has findings gets any.
  pub corrections: store.Table<(Text, Int, Int), Correction> = store.Table(),
  pub layers: store.Table<LayerKey, Layer> = store.Table(),

  // By painting, spot, layer and turn, from 1. Only a layer that has findings gets any.
  pub renamings: store.Table<(Text, Int, Int, Int), Renaming> = store.Table(),

  // An unpublished finding can question a painting's authenticity, so these are private. Each
  // row's owner is the analyst who reported it.
  pub findings: store.Table<FindingKey, Private<Finding>> = store.Table(),
  pub withdrawals: store.Table<FindingKey, Moment> = store.Table(),
}

pub State is store.Tables

pub fn State.library(self) -> Library { @pigments.all_by(it => it.name).to_list() }

// Returns the pigments whose names read like this one, each with its id.
pub fn State.pigments_named(self, name: Str) -> List<(Text, Pigment)> {
  wanted = reading_key(name)
  @pigments.all().to_list().filter(((_, saved)) => reading_key(saved.name) == wanted)
}

// Returns the accounts whose names read like this one, each as its id and its name.
pub fn State.accounts_named(self, name: Str) -> List<(Text, UserName)> {
  wanted = reading_key(name)
  @names.all().to_list().filter(((_, saved)) => reading_key(saved) == wanted)
}

// Returns a spot's layers that haven't been removed, each with its number, as they were added.
pub fn State.layers_at(self, painting_id: Str, number: Int) -> List<(Int, Layer)> {
  claim every (layer, saved) in result {
    @layers.row((painting_id, number, layer)) == saved and not saved.is_removed
  }

  claim every layer: Int {
    if @layers.row((painting_id, number, layer))?.is_removed == false {
      any listed in result { listed.0 == layer }
    }
  }

  rows = @layers.all().under((painting_id, number)).to_list()
  rows.map(((key, saved)) => (key.2, saved)).filter(((_, saved)) => not saved.is_removed)
}

// Returns those of them whose names read like this one.
pub fn State.layers_named(self, painting_id: Str, number: Int, name: Str) -> List<(Int, Layer)> {
  wanted = reading_key(name)
  @layers_at(painting_id, number).filter(((_, saved)) => reading_key(saved.name) == wanted)
}

fn State.is_archived(self, painting_id: Str) -> Bool {
  @paintings.get(painting_id)?.is_archived == true
}

// Withdrawn findings count, since they stay in the record.
pub fn State.has_others_findings(self, spot: (Text, Int), user_id: Str) -> Bool {
  claim result == any id: Text {
    @findings.row((spot.0, spot.1, id)) is some(stored) and stored.owner != user_id
  }

  rows = @findings.all().under((spot.0, spot.1)).to_list()
  (key, _) = rows.first_where(((_, stored)) => stored.owner != user_id) else return false
  prove @findings.row((spot.0, spot.1, key.2)) is some(other) and other.owner != user_id
  true
}

// Withdrawn findings count here too. Those of the analyst `apart_from` don't.
pub fn State.has_findings_in(self, layer: LayerKey, apart_from: Str? = none) -> Bool {
  claim result == any id: Text {
    @findings.row((layer.0, layer.1, id)) is some(stored)
      and apart_from != stored.owner
      and layer_of(stored) == layer.2
  }

  rows = @findings.all().under((layer.0, layer.1)).to_list()
  (key, _) = rows.first_where(
    ((_, stored)) => apart_from != stored.owner and layer_of(stored) == layer.2
  ) else return false
  prove @findings.row((layer.0, layer.1, key.2)) is some(other)
    and apart_from != other.owner
    and layer_of(other) == layer.2
  true
}

fn layer_of(stored: Private<Finding>) -> Int? {
  (try stored.read(private_rows.read_as(stored.owner))).layer
}

// Whether a finding is of the whole spot, or of a layer that's there.
pub spec fn State.is_in_its_layer(self, key: FindingKey) -> Bool {
  stored = @findings.row(key) else return true
  layer = layer_of(stored) else return true
  @layers.row((key.0, key.1, layer))?.is_removed == false
}

pub const database = saved_state.Database<State>.new()

// Users sign in with an email address that they've shown is theirs. Their session is in a cookie.
pub const store_options: saved_state.Options = saved_state.Options {
  members: members.Options {
    token_transport: :cookie,
    names: :confirmed_emails,
    // So that an admin who leaves can be removed by another. Any admin can then demote or disable
    // the rest, so say that in your README.
    top_role: Role.admin.rank(),
  },
}

// ## Repeats

// Two findings at a spot are repeats if they agree in all this, whatever their notes and times.
pub data Statement {
  analyst_id: Text,
  instrument: Instrument,
  layer: Int?,
  element: Element,
  outcome: Outcome,
}

// This is none if there's no such finding, or it has been withdrawn.
pub spec fn State.statement(self, key: FindingKey) -> Statement? {
  if @withdrawals.row(key) is not none { return none }
  stored = try @findings.row(key)
  Finding { instrument, layer, element, outcome, .. } =
    try stored.read(private_rows.read_as(stored.owner))
  Statement { analyst_id: stored.owner, instrument, layer, element, outcome }
}

spec fn State.is_repeated(self, key: FindingKey) -> Bool {
  @statement(key) is not none and any id: Text {
    id != key.2 and @statement((key.0, key.1, id)) == @statement(key)
  }
}

// A function that adds findings claims this, so that the rule is proved for its callers too.
pub spec fn State.has_no_new_repeats(self, earlier: State) -> Bool {
  every key: FindingKey {
    if @is_repeated(key) {
      earlier.is_repeated(key) and identical(@findings.row(key), earlier.findings.row(key))
    }
  }
}

fn State.has_repeat(self, key: FindingKey) -> Bool {
  claim result == @is_repeated(key)

  if @withdrawals.has(key) { return false }
  stored = @findings.get(key) else return false
  for row in @findings.all().under((key.0, key.1)) {
    if row.read(other => are_alike(stored, other))
        and row.key().2 != key.2
        and not @withdrawals.has(row.key()) {
      return true
    }
  }

  false
}

// A Reader opens only its owner's rows, so two analysts' findings are never alike.
fn are_alike(one: Private<Finding>, other: Private<Finding>) -> Bool {
  reader = private_rows.read_as(one.owner)
  one.read(reader) is some(first)
    and other.read(reader) is some(second)
    and first.element == second.element
    and first.outcome == second.outcome
    and first.instrument == second.instrument
    and first.layer == second.layer
}
