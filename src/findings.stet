// What analysts report at a spot. A finding is never edited: a wrong one is withdrawn, and stays in
// the record.
import calls
import server/backend { Tx, User }
import server/private_rows { Private }
import ../share/elements { Element }
import ../share/instruments { Instrument }
import ../share/reasoning { Outcome, Report }
import ../share/strata { Observation }
import ./access { Entry, Viewer }
import ./account
import ./roles { Role }
import ./state { FindingKey, Note, Origin, State }

// What one analyst learned from one instrument, of one layer or else of the whole spot.
pub data Measurement { instrument: Instrument, reports: Reports, note: Note, layer: Int? = none }

pub type Reports = List<Report>
  where not it.is_empty() and Set.of(it.map(report => report.element)).size == it.size,
    "Mark at least one element, and none twice."

// Those of a spot and a layer, as the analyst knew them. `layer` isn't read for the whole spot.
pub data Revisions { spot: Int = 0, layer: Int = 0 }

pub data Finding { key id: Text, element: Element, outcome: Outcome, withdrawn_at: Moment? }

// What one measurement's findings have in common, and so how the record groups them.
data Heading {
  analyst_id: Text,
  reported_at: Moment,
  instrument: Instrument,
  layer: Int?,
  note: Note,
  moved_from: Origin? = none,
}

fn heading_of(entry: Entry) -> Heading {
  state.Finding { reported_at, instrument, layer, note, moved_from, .. } = entry.finding
  Heading { analyst_id: entry.analyst_id, reported_at, instrument, layer, note, moved_from }
}

// A layer, or else the whole spot.
pub data Place { layer: Int? }

// The findings that came from one measurement. It goes by the id of the first.
pub data Batch {
  key id: Text,
  analyst: Text,
  instrument: Instrument,
  layer: Int?,
  note: Text,
  reported_at: Moment,
  moved_from: Place?,
  is_own: Bool,
  findings: List<Finding> = [],
}

// Gives the newest first.
export query list(user: User, db: State, painting_id: Text, number: Int) -> List<Batch> {
  viewer = access.viewer(user)
  _ = access.spot(db, viewer, painting_id, number)

  var batches = Map<Heading, Batch>()
  for entry in access.entries(db, viewer, painting_id, number) {
    Entry { id, analyst_id, finding, withdrawn_at } = entry
    state.Finding { element, outcome, instrument, note, reported_at, layer, moved_from } = finding
    analyst = account.name_of(db, analyst_id)
    is_own = viewer.may_withdraw(analyst_id)
    edit batch = batches.get_or_insert(heading_of(entry), Batch {
      id,
      analyst,
      instrument,
      layer,
      note,
      reported_at,
      moved_from: moved_from.map(origin => Place { layer: origin.layer }),
      is_own,
    })

    batch.findings.push(Finding { id, element, outcome, withdrawn_at })
  }

  batches.values().reversed()
}

// Returns what the reasoning goes by, which leaves out whatever has been withdrawn.
pub fn standing_observations(entries: [Entry]) -> List<Observation> {
  claim every said: Observation {
    result.has(said)
      == any entry in entries { entry.withdrawn_at is none and entry.observation() == said }
  }

  claim result.size == entries.count(entry => entry.withdrawn_at is none)

  entries.filter(entry => entry.withdrawn_at is none).map(entry => entry.observation())
}

export mutation report(
  user: User,
  edit db: State,
  edit tx: Tx,
  painting_id: Text,
  number: Int,
  measurement: Measurement,
  seen: Revisions,
) {
  claim succeeds
    == (user.role >= Role.analyst.rank()
      and (old db).spots.row((painting_id, number))?.is_removed == false
      and is_there(old db, painting_id, number, measurement.layer)
      and is_unchanged(old db, painting_id, number, measurement.layer, seen)
      and is_new(old db, painting_id, number, old tx.user_id, measurement))
  claim db.has_no_new_repeats(old db)
  claim identical(db.withdrawals, (old db).withdrawals)
  claim only_adds_own(db, old db, old tx.user_id)
  claim if succeeds {
    adds_just(db, old db, (painting_id, number), measurement, measurement.reports)
  }

  viewer = access.viewer(user)
  Measurement { instrument, reports, note, layer } = measurement
  check_target(db, viewer, (painting_id, number), layer, seen)

  heading = Heading { analyst_id: tx.user_id, reported_at: tx.now, instrument, layer, note }
  entries = access.entries(db, viewer, painting_id, number)
  if repeats(entries, heading, reports).first() is some(entry) {
    element = entry.finding.element.name
    fail calls.invalid("You've already reported that result for {element} from this instrument.")
  }

  add(edit db, edit tx, (painting_id, number), heading, reports)
}

// Refuses a spot or a layer that isn't there, or that has changed since the analyst began.
fn check_target(db: State, viewer: Viewer, spot: (Text, Int), layer: Int?, seen: Revisions) {
  (painting_id, number) = spot
  if access.spot(db, viewer, painting_id, number).revision != seen.spot {
    fail changed("Spot {number} has been corrected since you began.")
  }

  if layer is some(chosen) {
    saved = access.layer(db, viewer, (painting_id, number, chosen))
    if saved.revision != seen.layer {
      fail changed("The layer has been renamed “{saved.name}” since you began.")
    }
  }
}

fn changed(message: Str) -> calls.CallError { calls.invalid(message).with_code("target_changed") }

// Returns the entries that these reports would repeat. A repeat adds nothing, and would go on
// counting after the analyst had withdrawn the first.
fn repeats(entries: [Entry], heading: Heading, reports: [Report]) -> List<Entry> {
  entries.filter(entry => {
    entry.analyst_id == heading.analyst_id
      and entry.withdrawn_at is none
      and entry.finding.instrument == heading.instrument
      and entry.finding.layer == heading.layer
      and reports.has(entry.report())
  })
}

fn add(edit db: State, edit tx: Tx, spot: (Text, Int), heading: Heading, reports: [Report]) {
  Heading { analyst_id, reported_at, instrument, layer, note, moved_from } = heading
  for each_report in reports {
    Report { element, outcome } = each_report
    finding = state.Finding { element, outcome, instrument, note, reported_at, layer, moved_from }
    db.findings.insert((spot.0, spot.1, tx.new_id()), Private(analyst_id, finding))
  }
}

// A finding can't change, so its id is enough to say which one the analyst was looking at.
export mutation withdraw(
  user: User,
  edit db: State,
  edit tx: Tx,
  painting_id: Text,
  number: Int,
  ids: List<Text>,
) {
  claim succeeds
    == (user.role >= Role.analyst.rank() and every id in ids {
      (old db).findings.row((painting_id, number, id))?.owner == user.id
    })

  // It withdraws those findings, and no others.
  claim if succeeds {
    every key: FindingKey {
      (db.withdrawals.row(key) is not none)
        == ((old db).withdrawals.row(key) is not none
          or (key.0 == painting_id and key.1 == number and ids.has(key.2)))
    }
  }

  viewer = access.viewer(user)
  for id in ids {
    key = (painting_id, number, id)
    access.check_may_withdraw(db, viewer, key)
    if not db.withdrawals.has(key) { db.withdrawals.insert(key, tx.now) }
  }
}

// Withdraws what stands of the measurement that has the finding `id`, and reports it again in
// `layer`, or else in the whole spot. `seen` is of that new place.
export mutation move(
  user: User,
  edit db: State,
  edit tx: Tx,
  painting_id: Text,
  number: Int,
  id: Text,
  layer: Int?,
  seen: Revisions,
) {
  viewer = access.viewer(user)
  entries = access.entries(db, viewer, painting_id, number)
  was = heading_of(access.entry_to_move(entries, viewer, id))
  standing = entries.filter(entry => entry.withdrawn_at is none and heading_of(entry) == was)
  if standing.is_empty() {
    fail calls.invalid("Nothing in that measurement still stands.")
  }

  if layer == was.layer {
    fail calls.invalid("That measurement is already in that place.")
  }

  check_target(db, viewer, (painting_id, number), layer, seen)

  origin = Origin { id, layer: was.layer }
  heading = Heading { ..was, reported_at: tx.now, layer, moved_from: origin }
  reports = standing.map(entry => entry.report())
  repeated = repeats(entries, heading, reports).map(entry => entry.finding.element.name)
  if not repeated.is_empty() {
    fail calls.invalid(
      "That would repeat what you've already reported there from this instrument: {repeated.join(", ")}. Withdraw each from one measurement or the other first."
    )
  }

  withdraw(user, edit db, edit tx, painting_id, number, standing.map(entry => copy entry.id))
  add(edit db, edit tx, (painting_id, number), heading, reports)
}

// ## For the claims

spec fn is_there(db: State, painting_id: Text, number: Int, layer: Int?) -> Bool {
  chosen = layer else return true
  db.layers.row((painting_id, number, chosen))?.is_removed == false
}

spec fn is_unchanged(
  db: State,
  painting_id: Text,
  number: Int,
  layer: Int?,
  seen: Revisions,
) -> Bool {
  db.spots.row((painting_id, number))?.revision == seen.spot
    and (layer is not some(chosen)
      or db.layers.row((painting_id, number, chosen))?.revision == seen.layer)
}

spec fn is_new(
  db: State,
  painting_id: Text,
  number: Int,
  analyst_id: Text,
  measurement: Measurement,
) -> Bool {
  every id: Text {
    if db.statement((painting_id, number, id)) is some(said)
        and said.analyst_id == analyst_id
        and said.instrument == measurement.instrument
        and said.layer == measurement.layer {
      not measurement.reports.has(Report { element: said.element, outcome: said.outcome })
    }
  }
}

// Whether each finding that has changed is a new one, by this analyst, at a spot and in a layer
// that are there.
pub spec fn only_adds_own(db: State, earlier: State, analyst_id: Text) -> Bool {
  every key: FindingKey {
    identical(db.findings.row(key), earlier.findings.row(key))
      or (earlier.findings.row(key) is none
        and db.findings.row(key)?.owner == analyst_id
        and db.spots.row((key.0, key.1))?.is_removed == false
        and db.is_in_its_layer(key))
  }
}

// Whether the spot has gained a finding for each of `asked`, and no other finding has changed.
spec fn adds_just(
  db: State,
  earlier: State,
  spot: (Text, Int),
  measurement: Measurement,
  asked: [Report],
) -> Bool {
  has_each = every wanted in asked {
    any id: Text {
      earlier.findings.row((spot.0, spot.1, id)) is none
        and records(db, (spot.0, spot.1, id), measurement, wanted)
    }
  }

  has_each and every key: FindingKey {
    identical(db.findings.row(key), earlier.findings.row(key))
      or ((key.0, key.1) == spot and any wanted in asked { records(db, key, measurement, wanted) })
  }
}

spec fn records(db: State, key: FindingKey, measurement: Measurement, asked: Report) -> Bool {
  entry = access.saved_entry(db, key) else return false
  state.Finding { element, outcome, instrument, note, layer, .. } = entry.finding
  element == asked.element
    and outcome == asked.outcome
    and instrument == measurement.instrument
    and note == measurement.note
    and layer == measurement.layer
}
