// The rules that every change to the saved data follows. `rules` lists them by subject, and their
// tests follow under the same headings. Each is checked as a change is made. One that has a
// `proved require` is also proved, so that no mutation ever breaks it.
part of state

pub State is saved_state.Stored {
  keeps_members = true
  keeps_jobs = true
  keeps_files = true
  staff_role = Role.senior.rank()  // The lowest rank for an export that takes `Staff`.

  // This runs after every change, whichever mutation, job or sign-up made it. If a rule is broken,
  // nothing is saved.
  fn rules(before: State, after: State, edit tx: Tx) {
    // A new table won't compile until it's listed here. Give it rules too.
    State {
      names: _,
      pigments: _,
      paintings: _,
      frozen_libraries: _,
      spots: _,
      corrections: _,
      layers: _,
      renamings: _,
      findings: _,
      withdrawals: _,
    } = after

    // ## What each role may change
    kept_names =
      tx.keeps_rule("only a senior scientist sets a name", named_by_senior(before, after, tx))
    proved require kept_names

    tx.guard_rule(
      "only an admin names someone else of their rank or above",
      named_from_above(before, after, tx),
    )

    kept_by_senior = tx.keeps_rule(
      "only a senior scientist changes pigments and paintings",
      changed_by_senior(before, after, tx),
    )
    proved require kept_by_senior

    kept_by_member =
      tx.keeps_rule("nobody outside the lab changes its work", changed_by_member(before, after, tx))
    proved require kept_by_member

    // ## Twins and blanks
    tx.guard_rule(
      "nobody is given a name that reads like someone else's",
      no_twin_accounts(before, after),
    )
    tx.guard_rule(
      "no pigment is given a name that reads like another's",
      no_twin_pigments(before, after),
    )
    tx.guard_rule("no layer's name reads like another's at its spot", no_twin_layers(before, after))
    tx.guard_rule("nothing is given a blank name", no_blanks(before, after))

    // ## Paintings
    kept_freezing =
      tx.keeps_rule("archiving freezes the library as it stands", archiving_freezes(before, after))
    proved require kept_freezing

    kept_archive = tx.keeps_rule(
      "an archived painting's candidates don't change",
      archive_unchanged(before, after),
    )
    proved require kept_archive

    kept_photos = tx.keeps_rule("no photograph is ever lost", photos_last(before, after))
    proved require kept_photos

    // ## Spots
    kept_by_marker = tx.keeps_rule(
      "only its marker or a senior scientist changes a spot",
      spot_by_marker(before, after, tx),
    )
    proved require kept_by_marker

    kept_spot_alone = tx.keeps_rule(
      "only a senior scientist changes a spot under a colleague's findings",
      spot_left_alone(before, after, tx),
    )
    proved require kept_spot_alone

    kept_corrections = tx.keeps_rule(
      "a spot that has findings shows what it was, and who changed it",
      spot_change_recorded(before, after, tx),
    )
    proved require kept_corrections

    kept_numbers =
      tx.keeps_rule("a spot's number is never used again", spot_numbers_last(before, after))
    proved require kept_numbers

    // ## Layers
    kept_by_adder = tx.keeps_rule(
      "only whoever added it or a senior scientist changes a layer",
      layer_by_adder(before, after, tx),
    )
    proved require kept_by_adder

    kept_layer_alone = tx.keeps_rule(
      "only a senior scientist changes a layer under a colleague's findings",
      layer_left_alone(before, after, tx),
    )
    proved require kept_layer_alone

    kept_renamings = tx.keeps_rule(
      "a layer that has findings shows its old name, and who changed it",
      layer_change_recorded(before, after, tx),
    )
    proved require kept_renamings

    kept_in_place = tx.keeps_rule(
      "a layer isn't reordered, or its number used again",
      layers_in_place(before, after),
    )
    proved require kept_in_place

    tx.guard_rule("a spot has at most 20 layers", few_layers(before, after))

    // ## Revisions
    kept_revised = tx.keeps_rule(
      "each change to a spot or a layer raises its revision",
      revision_raised(before, after),
    )
    proved require kept_revised

    // ## Findings
    kept_own_name = tx.keeps_rule(
      "nobody reports a finding in someone else's name",
      reported_in_own_name(before, after, tx),
    )
    proved require kept_own_name

    kept_own_finding =
      tx.keeps_rule("only its analyst withdraws a finding", withdrawn_by_analyst(before, after, tx))
    proved require kept_own_finding

    kept_record = tx.keeps_rule(
      "the record of findings is never edited or erased",
      findings_only_added(before, after),
    )
    proved require kept_record
  }

  // These are proved too, and a release tests them on the rows that it starts with.
  fn invariants(before: State, after: State, edit checks: saved_state.Checks) {
    State { paintings, spots, layers, findings, .. } = after

    on_a_painting = spots.all_changes(
      before.spots,
      ((id, _), old_spot, _) => old_spot is not none or paintings.has(id),
    ) and paintings.all_changes(before.paintings, (_, _, painting) => painting is not none)
    kept_on_a_painting = checks.keeps_rule("every spot is on a painting", on_a_painting)
    proved require kept_on_a_painting

    of_a_spot = layers.all_changes(
      before.layers,
      ((id, number, _), _, _) => spots.has((id, number)),
    ) and spots.all_changes(before.spots, (_, _, spot) => spot is not none)
    kept_of_a_spot = checks.keeps_rule("every layer is at a spot", of_a_spot)
    proved require kept_of_a_spot

    at_a_spot = findings.all_changes(before.findings, ((id, number, _), _, _) => {
      spots.get((id, number))?.is_removed == false
    })

    kept_at_a_spot = checks.keeps_rule("every finding is at a spot", at_a_spot)
    proved require kept_at_a_spot

    // The first test is a case of the second. It lets the proof follow a loop that only adds spots.
    none_removed = spots.all_changes(before.spots, (_, _, spot) => spot?.is_removed == false)
    none_left = none_removed or spots.all_changes(before.spots, (key, _, spot) => {
      spot?.is_removed == false or findings.count_under(key) == 0
    })

    kept_none_left = checks.keeps_rule("a spot that has findings isn't removed", none_left)
    proved require kept_none_left

    in_a_layer = findings.all_changes(before.findings, ((id, number, _), _, stored) => {
      layer = layer_of(stored else return true) else return true
      layers.get((id, number, layer))?.is_removed == false
    })

    kept_in_a_layer = checks.keeps_rule("a finding's layer is one of its spot's", in_a_layer)
    proved require kept_in_a_layer

    none_emptied = layers.all_changes(before.layers, (key, _, layer) => {
      layer?.is_removed == false or not after.has_findings_in(key)
    })

    kept_layers = checks.keeps_rule("a layer that has findings isn't removed", none_emptied)
    proved require kept_layers

    no_repeats = findings.all_changes(before.findings, (key, _, _) => not after.has_repeat(key))
    kept_no_repeats =
      checks.keeps_rule("an analyst doesn't repeat a finding that stands", no_repeats)
    proved require kept_no_repeats
  }
}

// ## What each role may change

fn is_member(tx: Tx) -> Bool { tx.role >= Role.analyst.rank() }
fn is_senior(tx: Tx) -> Bool { tx.role >= Role.senior.rank() }

// The exception is for the change that makes an account, as ADMIN_EMAIL does.
fn named_by_senior(before: State, after: State, tx: Tx) -> Bool {
  after.names.all_changes(before.names, (member_id, old_name, _) => {
    is_senior(tx) or (old_name is none and member_id == tx.user_id)
  })
}

fn named_from_above(before: State, after: State, tx: Tx) -> Bool {
  after.names.all_changes(before.names, (member_id, _, _) => {
    member = tx.members.get(member_id) else return true  // Their invitation was canceled.
    member_id == tx.user_id or member.role < tx.role or tx.role >= Role.admin.rank()
  })
}

fn changed_by_senior(before: State, after: State, tx: Tx) -> Bool {
  after.pigments.all_changes(before.pigments, (_, _, _) => is_senior(tx))
    and after.paintings.all_changes(before.paintings, (_, _, _) => is_senior(tx))
}

fn changed_by_member(before: State, after: State, tx: Tx) -> Bool {
  after.spots.all_changes(before.spots, (_, _, _) => is_member(tx))
    and after.layers.all_changes(before.layers, (_, _, _) => is_member(tx))
    and after.findings.all_changes(before.findings, (_, _, _) => is_member(tx))
    and after.withdrawals.all_changes(before.withdrawals, (_, _, _) => is_member(tx))
}

// ## Twins and blanks

// These test only what has changed, and aren't invariants, so that the twins and the blank names
// that are already saved still load, and can be mended.

fn no_twin_accounts(before: State, after: State) -> Bool {
  after.names.all_new_values(
    before.names,
    name => name,
    name => after.accounts_named(name).size == 1,
  )
}

// Twins would each hide that the other alone explains a finding.
fn no_twin_pigments(before: State, after: State) -> Bool {
  after.pigments.all_new_values(
    before.pigments,
    saved => saved.name,
    name => after.pigments_named(name).size == 1,
  )
}

fn no_twin_layers(before: State, after: State) -> Bool {
  after.layers.all_changes(before.layers, ((id, number, _), _, new_layer) => {
    now = new_layer else return true
    now.is_removed or after.layers_named(id, number, now.name).size == 1
  })
}

fn no_blanks(before: State, after: State) -> Bool {
  after.names.all_new_values(before.names, name => name, name => not looks_blank(name))
    and after.pigments.all_new_values(before.pigments, it => it.name, name => not looks_blank(name))
    and after.paintings.all_new_values(
      before.paintings,
      it => it.title,
      name => not looks_blank(name),
    )
    and after.spots.all_new_values(
      before.spots,
      it => it.description,
      name => not looks_blank(name),
    )
    and after.layers.all_new_values(before.layers, it => it.name, name => not looks_blank(name))
}

// ## Paintings

fn archiving_freezes(before: State, after: State) -> Bool {
  after.paintings.all_changes(before.paintings, (id, old_painting, new_painting) => {
    old_painting?.is_archived == true
      or new_painting?.is_archived != true
      or after.frozen_libraries.get(id) == after.library()
  })
}

// A painting that the first release archived has no frozen library until it's given one.
fn archive_unchanged(before: State, after: State) -> Bool {
  after.paintings.all_changes(before.paintings, (id, old_painting, new_painting) => {
    not (before.is_archived(id) and after.is_archived(id))
      or new_painting?.set_aside == old_painting?.set_aside
  })
    and after.frozen_libraries.all_changes(
      before.frozen_libraries,
      (id, old_library, new_library) => {
        not (before.is_archived(id) and after.is_archived(id))
          or (old_library is none and new_library == after.library())
      },
    )
}

fn photos_last(before: State, after: State) -> Bool {
  after.paintings.all_changes(before.paintings, (_, old_painting, new_painting) => {
    was = old_painting else return true
    now = new_painting else return false
    (was.photo is not some(shown) or now.has_file(shown.file))
      and was.earlier_photos.all(earlier => now.has_file(earlier.file))
  })
}

// ## Spots

fn spot_by_marker(before: State, after: State, tx: Tx) -> Bool {
  after.spots.all_old_rows(before.spots, spot => spot.marker_id == tx.user_id or is_senior(tx))
    and after.spots.all_new_values(before.spots, spot => spot.marker_id, id => id == tx.user_id)
}

fn spot_left_alone(before: State, after: State, tx: Tx) -> Bool {
  after.spots.all_changes(before.spots, (key, old_spot, _) => {
    old_spot is none or is_senior(tx) or not before.has_others_findings(key, tx.user_id)
  })
}

// Each change to a spot that has findings adds a correction, and nothing else does.
fn spot_change_recorded(before: State, after: State, tx: Tx) -> Bool {
  after.spots.all_changes(before.spots, (key, _, _) => {
    due = correction_due(before, after, key, tx.user_id, tx.now) else return true
    turn = (key.0, key.1, before.corrections.count_under(key) + 1)
    not before.corrections.has(turn) and after.corrections.get(turn) == due
  })
    and after.corrections.all_changes(before.corrections, ((id, number, _), old_row, new_row) => {
      old_row is none and new_row == correction_due(before, after, (id, number), tx.user_id, tx.now)
    })
}

fn spot_numbers_last(before: State, after: State) -> Bool {
  after.spots.all_changes(before.spots, (_, old_spot, new_spot) => {
    new_spot is not none and old_spot?.is_removed != true
  })
}

// Returns what the record has to gain, if a change has moved or renamed a spot that has findings.
fn correction_due(
  before: State,
  after: State,
  key: (Text, Int),
  user_id: Str,
  now: Moment,
) -> Correction? {
  was = try before.spots.get(key)
  if (try after.spots.get(key)).is_as(was) or before.findings.count_under(key) == 0 { return none }
  Spot { description, across, down, .. } = was
  Correction { description, across, down, corrector_id: user_id, corrected_at: now }
}

// ## Layers

fn layer_by_adder(before: State, after: State, tx: Tx) -> Bool {
  after.layers.all_old_rows(before.layers, it => it.marker_id == tx.user_id or is_senior(tx))
    and after.layers.all_new_values(before.layers, it => it.marker_id, id => id == tx.user_id)
}

fn layer_left_alone(before: State, after: State, tx: Tx) -> Bool {
  after.layers.all_changes(before.layers, (key, old_layer, _) => {
    old_layer is none or is_senior(tx) or not before.has_findings_in(key, apart_from: tx.user_id)
  })
}

// Each new name for a layer that has findings adds a renaming, and nothing else does.
fn layer_change_recorded(before: State, after: State, tx: Tx) -> Bool {
  after.layers.all_changes(before.layers, (key, _, _) => {
    due = renaming_due(before, after, key, tx.user_id, tx.now) else return true
    turn = (key.0, key.1, key.2, before.renamings.count_under(key) + 1)
    not before.renamings.has(turn) and after.renamings.get(turn) == due
  })
    and after.renamings.all_changes(
      before.renamings,
      ((id, number, layer, _), old_row, new_row) => {
        old_row is none
          and new_row == renaming_due(before, after, (id, number, layer), tx.user_id, tx.now)
      },
    )
}

fn layers_in_place(before: State, after: State) -> Bool {
  after.layers.all_changes(before.layers, (_, old_layer, new_layer) => {
    was = old_layer else return true
    not was.is_removed and new_layer?.depth == was.depth
  })
}

fn few_layers(before: State, after: State) -> Bool {
  after.layers.all_changes(before.layers, ((id, number, _), _, _) => {
    after.layers_at(id, number).size <= most_layers
  })
}

// Returns what the record has to gain, if a change has renamed a layer that has findings.
fn renaming_due(
  before: State,
  after: State,
  key: LayerKey,
  user_id: Str,
  now: Moment,
) -> Renaming? {
  name = (try before.layers.get(key)).name
  if (try after.layers.get(key)).name == name or not before.has_findings_in(key) { return none }
  Renaming { name, renamer_id: user_id, renamed_at: now }
}

// ## Revisions

// A revision is how a measurement that was begun before a change is told from one begun after it.
fn revision_raised(before: State, after: State) -> Bool {
  after.spots.all_changes(before.spots, (_, old_spot, new_spot) => {
    (some(was), some(now)) = (old_spot, new_spot) else return true
    now.revision > was.revision or (now.revision == was.revision and now.is_as(was))
  })
    and after.layers.all_changes(before.layers, (_, old_layer, new_layer) => {
      (some(was), some(now)) = (old_layer, new_layer) else return true
      now.revision > was.revision or (now.revision == was.revision and now.name == was.name)
    })
}

// ## Findings

fn reported_in_own_name(before: State, after: State, tx: Tx) -> Bool {
  after.findings.all_new_values(before.findings, row => row.owner, id => id == tx.user_id)
}

fn withdrawn_by_analyst(before: State, after: State, tx: Tx) -> Bool {
  after.withdrawals.all_changes(before.withdrawals, (key, _, _) => {
    after.findings.get(key)?.owner == tx.user_id
  })
}

fn findings_only_added(before: State, after: State) -> Bool {
  after.findings.all_old_rows(before.findings, _ => false)
    and after.withdrawals.all_old_rows(before.withdrawals, _ => false)
}
