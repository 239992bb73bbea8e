// These tests break each rule in `State.rules` on purpose. The mutations never do, so nothing else
// would notice if a rule were weakened or removed.
import server/attachments
import ./helpers/library { details_of }

// Ann has marked three spots. She has two findings at the first, which she has moved, and has
// removed the third. She has given the first three layers, and removed the third of those.
fn sample_state() -> State {
  var sample = State {}
  sample.names.insert("ann", "Ann")
  sample.pigments.insert("chalk", details_of("Chalk", [:calcium]).to_saved())
  sample.paintings.insert("lemons", painting_of("Lemons"))
  sample.paintings.insert("finished", archived("Finished"))
  sample.frozen_libraries.insert("finished", [])
  for number in 1..=3 {
    sample.spots.insert(("lemons", number), spot_by("ann", is_removed: number == 3))
    sample.layers.insert(("lemons", 1, number), layer_by("ann", number, is_removed: number == 3))
  }

  sample.corrections.insert(("lemons", 1, 1), correction_by("ann", 500))
  sample.findings.insert(key_of("standing"), finding_by("ann"))
  sample.findings.insert(key_of("withdrawn"), finding_by("ann"))
  sample.withdrawals.insert(key_of("withdrawn"), Moment.epoch())
  sample
}

fn key_of(id: Str, spot: Int = 1) -> FindingKey { ("lemons", spot, id) }

fn finding_by(
  analyst_id: Str,
  outcome: Outcome = :found,
  element: Element = :tin,
  instrument: Instrument = :xrf,
  note: Note = "",
  layer: Int? = none,
) -> Private<Finding> {
  Private(analyst_id, Finding {
    element,
    outcome,
    instrument,
    note,
    reported_at: Moment.epoch(),
    layer,
  })
}

fn spot_by(marker_id: Str, is_removed: Bool = false) -> Spot {
  Spot { description: "Sky", across: 0, down: 0, marker_id, is_removed }
}

fn layer_by(marker_id: Str, number: Int, is_removed: Bool = false) -> Layer {
  name = LayerName.of("Layer {number}") else never
  Layer { name, marker_id, depth: [-number], is_removed }
}

fn correction_by(corrector_id: Str, across: Thousandths) -> Correction {
  Correction { description: "Sky", across, down: 0, corrector_id, corrected_at: Moment.epoch() }
}

fn painting_of(title: Title) -> Painting {
  Painting { title, artist: "", made: "", inventory_number: "" }
}

fn archived(title: Title) -> Painting { Painting { ..painting_of(title), is_archived: true } }

// Returns whether the rules let `user_id` make this edit to the sample.
fn is_allowed(user_id: Str, role: Role, make_edit: fn(edit State)) -> Bool {
  rule_broken_by(user_id, role, make_edit) is none
}

fn rule_broken_by(
  user_id: Str,
  role: Role,
  make_edit: fn(edit State),
  before: State = sample_state(),
) -> Text? {
  var after = copy before, tx = saved_state.fake_tx(user_id, Moment.epoch(), role.rank())
  make_edit(edit after)
  saved_state.run_rules(before, after, edit tx)
  tx.broken_rule.map(broken => "{broken}")
}

test "only a senior scientist sets a name" {
  role: Role = each(:newcomer, :analyst)
  expect not is_allowed("ann", role, db => db.names.put("ann", "Anne"))
  expect not is_allowed("ann", role, db => db.names.remove("ann"))
  for id in ["ann", "new"] {
    expect not is_allowed("bo", role, db => db.names.put(id, "Anne"))
    expect is_allowed("bo", :senior, db => db.names.put(id, "Anne"))
  }
}

test "only an admin names someone else of their rank or above" {
  (role, other_role): (Role, Role) = (each(:senior, :admin), each(Role.all))
  var tx = saved_state.fake_tx("sam", Moment.epoch(), role.rank())
  bo = members.add_account(edit tx, "bo@example.com", members.no_password(), database)
  members.set_role(edit tx, bo.id, other_role.rank(), members.allowed_by_app(), database)
  var after = State {}
  after.names.put(bo.id, "Robert")
  saved_state.run_rules(State {}, after, edit tx)
  expect (tx.broken_rule is none) == (role is :admin or other_role is :newcomer | :analyst)
}

test "nobody is given a name that reads like someone else's" {
  expect rule_broken_by("sam", :admin, db => db.names.put("bo", " A\u{ad}NN"))
    == "nobody is given a name that reads like someone else's"
  expect is_allowed("sam", :senior, db => db.names.put("ann", "ANN"))
  expect not is_allowed("sam", :admin, db => {
    for id in ["bo", "cy"] { db.names.put(id, "Robert") }
  })
}

test "only a senior scientist changes the pigments" {
  (id, azurite) = (each("chalk", "new"), details_of("Azurite", [:copper]).to_saved())
  expect is_allowed("sam", :senior, db => db.pigments.put(id, azurite))
  expect not is_allowed("ann", :analyst, db => db.pigments.put(id, azurite))
  expect not is_allowed("ann", :analyst, db => db.pigments.remove("chalk"))
}

test "no pigment is given a name that reads like another's" {
  twin = details_of("Ch\u{ad}alk", [:calcium]).to_saved()
  expect rule_broken_by("sam", :senior, db => db.pigments.put("new", twin))
    == "no pigment is given a name that reads like another's"
  expect is_allowed("sam", :senior, db => db.pigments.put("chalk", twin))
}

test "nothing is given a blank name" {
  rule = "nothing is given a blank name"
  pigment = details_of("\u{ad}", [:calcium]).to_saved()
  layer = Layer { ..layer_by("sam", 4), name: "\u{ad}" }
  spot = Spot { ..spot_by("sam"), description: "\u{ad}" }
  expect rule_broken_by("sam", :admin, db => db.names.put("ann", "\u{ad}")) == rule
  expect rule_broken_by("sam", :admin, db => db.pigments.put("chalk", pigment)) == rule
  expect rule_broken_by("sam", :admin, db => db.paintings.put("lemons", painting_of("\u{ad}")))
    == rule
  expect rule_broken_by("sam", :admin, db => db.spots.put(("lemons", 4), spot)) == rule
  expect rule_broken_by("sam", :admin, db => db.layers.put(("lemons", 1, 4), layer)) == rule
}

test "only a senior scientist changes the paintings" {
  id = each("lemons", "new")
  expect is_allowed("sam", :senior, db => db.paintings.put(id, painting_of("Pears")))
  expect not is_allowed("ann", :analyst, db => db.paintings.put(id, painting_of("Pears")))
}

test "archiving freezes the library as it stands" {
  frozen: Library? = each(none, some(Library()), some(sample_state().library()))
  broken = rule_broken_by("sam", :senior, db => {
    db.paintings.put("lemons", archived("Lemons"))
    if frozen is some(library) { db.frozen_libraries.put("lemons", library) }
  })

  expect (broken is none) == (frozen?.size == 1)
}

test "an archived painting's candidates don't change" {
  chosen = Painting { ..archived("Finished"), set_aside: ["chalk"] }
  expect not is_allowed("sam", :admin, db => db.paintings.put("finished", chosen))
  expect not is_allowed("sam", :admin, db => db.frozen_libraries.put("finished", db.library()))
  expect not is_allowed("sam", :admin, db => db.frozen_libraries.remove("finished"))
  expect is_allowed("sam", :senior, db => db.paintings.put("finished", archived("Relabeled")))
}

fn photo_of(name: Str) -> Photo {
  Photo {
    id: name,
    file: SavedFile { file: attachments.fake_file(name), name, media_type: "image/png" },
  }
}

fn photographed(shown: Str?, earlier: [Str]) -> Painting {
  Painting {
    ..painting_of("Lemons"),
    photo: shown.map(name => photo_of(name)),
    earlier_photos: earlier.map(name => photo_of(name)),
  }
}

test "no photograph is ever lost" {
  var before = sample_state()
  before.paintings.put("lemons", photographed("b", ["a"]))
  for kept in [photographed("c", ["a", "b"]), photographed("a", ["b"])] {
    expect rule_broken_by("sam", :senior, db => db.paintings.put("lemons", kept), before: before)
      is none
  }

  for lost in [photographed("c", ["a"]), photographed("c", ["b"]), photographed(none, ["a"])] {
    expect rule_broken_by("sam", :admin, db => db.paintings.put("lemons", lost), before: before)
      == "no photograph is ever lost"
  }
}

test "a spot is marked in a member's own name, on a painting" {
  expect is_allowed("bo", :analyst, db => db.spots.put(("lemons", 4), spot_by("bo")))
  expect not is_allowed("bo", :newcomer, db => db.spots.put(("lemons", 4), spot_by("bo")))
  expect not is_allowed("bo", :admin, db => db.spots.put(("lemons", 4), spot_by("ann")))
  expect not is_allowed("bo", :analyst, db => db.spots.put(("pears", 1), spot_by("bo")))
  expect not is_allowed("sam", :admin, db => db.paintings.remove("lemons"))
}

test "only its marker or a senior scientist changes a spot" {
  removed = spot_by("ann", is_removed: true)
  expect is_allowed("ann", :analyst, db => db.spots.put(("lemons", 2), removed))
  expect is_allowed("sam", :senior, db => db.spots.put(("lemons", 2), removed))
  expect not is_allowed("bo", :analyst, db => db.spots.put(("lemons", 2), removed))
}

// Moves spot 1, and records that `corrector_id` moved it from `across`.
fn move_spot(edit db: State, corrector_id: Str, across: Thousandths = 0) {
  db.spots.put(("lemons", 1), Spot { ..spot_by("ann"), across: 900, revision: 1 })
  db.corrections.put(("lemons", 1, 2), correction_by(corrector_id, across))
}

test "a spot that has findings shows what it was, and who changed it" {
  expect is_allowed("ann", :analyst, db => move_spot(edit db, "ann"))
  expect not is_allowed("sam", :admin, db => move_spot(edit db, "ann"))
  expect not is_allowed("ann", :admin, db => move_spot(edit db, "ann", across: 1))

  was = Spot { ..spot_by("ann"), revision: 1 }
  changed =
    each(Spot { ..was, description: "Sea" }, Spot { ..was, across: 1 }, Spot { ..was, down: 1 })
  expect not is_allowed("ann", :admin, db => db.spots.put(("lemons", 1), changed))
  expect is_allowed("ann", :analyst, db => db.spots.put(("lemons", 2), changed))
}

test "a correction is never made up, edited or erased" {
  key = ("lemons", 1, each(1, 2))
  expect not is_allowed("sam", :admin, db => db.corrections.put(key, correction_by("sam", 0)))
  expect not is_allowed("sam", :admin, db => db.corrections.remove(("lemons", 1, 1)))
}

test "only a senior scientist changes a spot under a colleague's findings" {
  var before = sample_state()
  before.findings.insert(key_of("bo's"), finding_by("bo"))
  if each(false, true) { before.withdrawals.insert(key_of("bo's"), Moment.epoch()) }
  expect rule_broken_by("ann", :analyst, db => move_spot(edit db, "ann"), before: before)
    == "only a senior scientist changes a spot under a colleague's findings"
  expect rule_broken_by("sam", :senior, db => move_spot(edit db, "sam"), before: before) is none
}

test "a spot's number is never used again" {
  expect not is_allowed("ann", :admin, db => db.spots.remove(("lemons", each(2, 3))))
  expect not is_allowed("ann", :admin, db => db.spots.put(("lemons", 3), spot_by("ann")))
}

test "a layer is added in a member's own name, at a spot" {
  key = ("lemons", 1, 4)
  expect is_allowed("bo", :analyst, db => db.layers.put(key, layer_by("bo", 4)))
  expect not is_allowed("bo", :newcomer, db => db.layers.put(key, layer_by("bo", 4)))
  expect not is_allowed("bo", :admin, db => db.layers.put(key, layer_by("ann", 4)))
  expect not is_allowed("bo", :analyst, db => db.layers.put(("lemons", 9, 1), layer_by("bo", 1)))
}

test "only whoever added it or a senior scientist changes a layer" {
  key = ("lemons", 1, 2)
  removed = layer_by("ann", 2, is_removed: true)
  expect is_allowed("ann", :analyst, db => db.layers.put(key, removed))
  expect is_allowed("sam", :senior, db => db.layers.put(key, removed))
  expect not is_allowed("bo", :analyst, db => db.layers.put(key, removed))
}

test "a layer isn't reordered, or its number used again" {
  sunk = Layer { ..layer_by("ann", 2), depth: [0] }
  expect not is_allowed("ann", :admin, db => db.layers.put(("lemons", 1, 2), sunk))
  expect not is_allowed("ann", :admin, db => db.layers.put(("lemons", 1, 3), layer_by("ann", 3)))
  expect not is_allowed("ann", :admin, db => db.layers.remove(("lemons", 1, each(2, 3))))
}

test "no layer's name reads like another's at its spot" {
  twin = Layer { ..layer_by("ann", 4), name: " LAYER  1" }
  expect not is_allowed("ann", :admin, db => db.layers.put(("lemons", 1, 4), twin))
  expect is_allowed("ann", :analyst, db => db.layers.put(("lemons", 2, 1), twin))
}

test "a spot has at most 20 layers" {
  count = each(20, 21)
  expect (count == 20) == is_allowed("ann", :admin, db => {
    for number in 1..=count {
      db.layers.put(("lemons", 2, number), layer_by("ann", number))
    }
  })
}

test "a finding is reported by a member, in their own name" {
  expect is_allowed("bo", :analyst, db => db.findings.put(key_of("new"), finding_by("bo")))
  expect not is_allowed("bo", :newcomer, db => db.findings.put(key_of("new"), finding_by("bo")))
  forged = finding_by("ann", element: :lead)
  expect not is_allowed("bo", :admin, db => db.findings.put(key_of("new"), forged))
}

test "only its analyst withdraws a finding" {
  (key, now) = (key_of("standing"), Moment.epoch())
  expect is_allowed("ann", :analyst, db => db.withdrawals.put(key, now))
  expect not is_allowed("ann", :newcomer, db => db.withdrawals.put(key, now))
  expect not is_allowed("bo", each(:analyst, :admin), db => db.withdrawals.put(key, now))
}

test "the record of findings is never edited or erased" {
  expect not is_allowed("ann", :admin, db => db.findings.remove(key_of("standing")))
  expect not is_allowed("ann", :admin, db => db.withdrawals.remove(key_of("withdrawn")))
  edited = finding_by("ann", outcome: :absent)
  expect not is_allowed("ann", :admin, db => db.findings.put(key_of("standing"), edited))
}

test "every finding is at a spot" {
  nowhere = key_of("new", spot: each(3, 4))
  expect not is_allowed("ann", :admin, db => db.findings.put(nowhere, finding_by("ann")))
  removed = spot_by("ann", is_removed: true)
  expect not is_allowed("ann", :admin, db => db.spots.put(("lemons", 1), removed))
}

// Someone has a finding in layer 1.
fn layered_state(analyst_id: Str) -> State {
  var sample = sample_state()
  sample.findings.insert(key_of("layered"), finding_by(analyst_id, layer: 1))
  sample
}

test "a finding never changes layer" {
  moved = finding_by("ann", element: :tin, layer: each(none, some(2)))
  before = layered_state("ann")
  expect rule_broken_by(
    "ann",
    :admin,
    db => db.findings.put(key_of("layered"), moved),
    before: before,
  ) == "the record of findings is never edited or erased"
}

test "a finding's layer is one of its spot's, and isn't removed" {
  lost = finding_by("ann", layer: each(3, 4))
  expect not is_allowed("ann", :admin, db => db.findings.put(key_of("new"), lost))
  elsewhere = finding_by("ann", layer: 1)
  expect not is_allowed("ann", :admin, db => db.findings.put(key_of("new", spot: 2), elsewhere))

  removed = layer_by("ann", 1, is_removed: true)
  before = layered_state("ann")
  expect rule_broken_by(
    "ann",
    :admin,
    db => db.layers.put(("lemons", 1, 1), removed),
    before: before,
  ) == "a layer that has findings isn't removed"
}

// Renames layer 1, and records that `renamer_id` changed it from `name`.
fn rename_layer(edit db: State, renamer_id: Str?, name: LayerName = "Layer 1") {
  db.layers.put(("lemons", 1, 1), Layer { ..layer_by("ann", 1), name: "Paint", revision: 1 })
  if renamer_id is some(id) {
    db.renamings.put(("lemons", 1, 1, 1), Renaming {
      name,
      renamer_id: id,
      renamed_at: Moment.epoch(),
    })
  }
}

test "a layer that has findings shows its old name, and who changed it" {
  before = layered_state("ann")
  expect rule_broken_by("ann", :analyst, db => rename_layer(edit db, "ann"), before: before) is none
  (renamer_id, name): (Str?, LayerName) =
    each((none, "Layer 1"), (some("sam"), "Layer 1"), (some("ann"), "Layer 9"))
  expect rule_broken_by(
    "ann",
    :admin,
    db => rename_layer(edit db, renamer_id, name: name),
    before: before,
  ) == "a layer that has findings shows its old name, and who changed it"
}

test "a renaming is never made up, edited or erased" {
  expect is_allowed("ann", :analyst, db => rename_layer(edit db, none))
  expect not is_allowed("ann", :admin, db => rename_layer(edit db, "ann"))

  var before = layered_state("ann")
  rename_layer(edit before, "ann")
  key = ("lemons", 1, 1, 1)
  forged = Renaming { name: "Size", renamer_id: "ann", renamed_at: Moment.epoch() }
  expect rule_broken_by("ann", :admin, db => db.renamings.put(key, forged), before: before)
    is not none
  expect rule_broken_by("ann", :admin, db => db.renamings.remove(key), before: before) is not none
}

test "only a senior scientist changes a layer under a colleague's findings" {
  var before = layered_state("bo")
  if each(false, true) { before.withdrawals.insert(key_of("layered"), Moment.epoch()) }
  expect rule_broken_by("ann", :analyst, db => rename_layer(edit db, "ann"), before: before)
    == "only a senior scientist changes a layer under a colleague's findings"
  expect rule_broken_by("sam", :senior, db => rename_layer(edit db, "sam"), before: before) is none
}

test "each change to a spot or a layer raises its revision" {
  rule = "each change to a spot or a layer raises its revision"
  spot = each(Spot { ..spot_by("ann"), down: 1 }, Spot { ..spot_by("ann"), revision: -1 })
  expect rule_broken_by("ann", :admin, db => db.spots.put(("lemons", 2), spot)) == rule
  layer = Layer { ..layer_by("ann", 1), name: "Paint" }
  expect rule_broken_by("ann", :admin, db => db.layers.put(("lemons", 1, 1), layer)) == rule
}

const no_repeats = "an analyst doesn't repeat a finding that stands"

test "an analyst doesn't repeat a finding that stands, even with another note" {
  again = finding_by("ann", note: each("", "To be sure"))
  expect rule_broken_by("ann", :admin, db => db.findings.put(key_of(each("a", "z")), again))
    == no_repeats
}

test "one change doesn't report the same thing twice" {
  broken = rule_broken_by("bo", :analyst, db => {
    for id in ["one", "two"] { db.findings.put(key_of(id), finding_by("bo")) }
  })

  expect broken == no_repeats
}

test "a finding isn't a repeat if anything but its note differs, or the first was withdrawn" {
  others = [
    finding_by("ann", outcome: :absent),
    finding_by("ann", element: :lead),
    finding_by("ann", instrument: :pixe),
    finding_by("ann", layer: 1),
  ]
  for other in others {
    expect is_allowed("ann", :analyst, db => db.findings.put(key_of("new"), other))
  }

  expect is_allowed(
    "ann",
    :analyst,
    db => db.findings.put(key_of("new", spot: 2), finding_by("ann")),
  )
  expect is_allowed("ann", :analyst, db => {
    db.withdrawals.put(key_of("standing"), Moment.epoch())
    db.findings.put(key_of("new"), finding_by("ann"))
  })
}
