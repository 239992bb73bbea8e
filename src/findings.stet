// What analysts report at a spot. A finding is never edited: a wrong one is withdrawn, and stays in
// the record.
import calls
import server/backend { Tx, User }
import server/private_rows { Private }
import ../share/elements { Element }
import ../share/instruments { Instrument }
import ../share/reasoning { Outcome, Report }
import ../share/strata { Observation }
import ./access { Entry }
import ./account
import ./roles { Role }
import ./state { FindingKey, Note, State }

// What one analyst learned from one instrument, of one layer or else of the whole spot.
pub data Measurement { instrument: Instrument, reports: Reports, note: Note, layer: Int? = none }

pub type Reports = List<Report>
  where not it.is_empty() and Set.of(it.map(report => report.element)).size == it.size,
    "Mark at least one element, and none twice."

// Those of a spot and a layer, as the analyst knew them. `layer` isn't read for the whole spot.
pub data Revisions { spot: Int = 0, layer: Int = 0 }

pub data Finding { key id: Text, element: Element, outcome: Outcome, withdrawn_at: Moment? }

// The findings that came from one measurement. It goes by the id of the first.
pub data Batch {
  key id: Text,
  analyst: Text,
  instrument: Instrument,
  layer: Int?,
  note: Text,
  reported_at: Moment,
  is_own: Bool,
  findings: List<Finding> = [],
}

// Gives the newest first.
export query list(user: User, db: State, painting_id: Text, number: Int) -> List<Batch> {
  viewer = access.viewer(user)
  _ = access.spot(db, viewer, painting_id, number)

  var batches = Map<(Text, Moment, Instrument, Int?, Text), Batch>()
  for entry in access.entries(db, viewer, painting_id, number) {
    Entry { id, analyst_id, finding, withdrawn_at } = entry
    state.Finding { element, outcome, instrument, note, reported_at, layer } = finding
    analyst = account.name_of(db, analyst_id)
    is_own = viewer.may_withdraw(analyst_id)
    edit batch = batches.get_or_insert((analyst_id, reported_at, instrument, layer, note), Batch {
      id,
      analyst,
      instrument,
      layer,
      note,
      reported_at,
      is_own,
    })

    batch.findings.push(Finding { id, element, outcome, withdrawn_at })
  }

  batches.values().reversed()
}

// Returns what the reasoning goes by, which leaves out whatever has been withdrawn.
pub fn standing_observations(entries: [Entry]) -> List<Observation> {
  claim every said: Observation {
    result.has(said)
      == any entry in entries { entry.withdrawn_at is none and entry.observation() == said }
  }

  claim result.size == entries.count(entry => entry.withdrawn_at is none)

  entries.filter(entry => entry.withdrawn_at is none).map(entry => entry.observation())
}

export mutation report(
  user: User,
  edit db: State,
  edit tx: Tx,
  painting_id: Text,
  number: Int,
  measurement: Measurement,
  seen: Revisions,
) {
  claim succeeds
    == (user.role >= Role.analyst.rank()
      and (old db).spots.row((painting_id, number))?.is_removed == false
      and is_there(old db, painting_id, number, measurement.layer)
      and is_unchanged(old db, painting_id, number, measurement.layer, seen)
      and is_new(old db, painting_id, number, old tx.user_id, measurement))
  claim db.has_no_new_repeats(old db)
  claim identical(db.withdrawals, (old db).withdrawals)
  claim only_adds_own(db, old db, old tx.user_id)
  claim if succeeds {
    adds_just(db, old db, (painting_id, number), measurement, measurement.reports)
  }

  viewer = access.viewer(user)
  if access.spot(db, viewer, painting_id, number).revision != seen.spot {
    fail changed("Spot {number} has been corrected since you began.")
  }

  if measurement.layer is some(chosen) {
    saved = access.layer(db, viewer, (painting_id, number, chosen))
    if saved.revision != seen.layer {
      fail changed("The layer has been renamed “{saved.name}” since you began.")
    }
  }

  check_is_new(access.entries(db, viewer, painting_id, number), tx.user_id, measurement)

  Measurement { instrument, reports, note, layer } = measurement
  prove reports.all_distinct(it => it.element)
  for done, each_report in reports {
    invariant db.has_no_new_repeats(old db)
    invariant only_adds_own(db, old db, tx.user_id)
    invariant adds_just(db, old db, (painting_id, number), measurement, reports[..done])

    // This analyst has yet to say any of what's left.
    invariant every id: Text {
      if db.statement((painting_id, number, id)) is some(said)
          and said.analyst_id == tx.user_id
          and said.instrument == instrument
          and said.layer == layer {
        every i in done..reports.size {
          reports[i].element != said.element or reports[i].outcome != said.outcome
        }
      }
    }

    Report { element, outcome } = each_report
    finding = state.Finding { element, outcome, instrument, note, reported_at: tx.now, layer }
    key = (painting_id, number, tx.new_id())
    db.findings.insert(key, Private(tx.user_id, finding))
    prove (old db).findings.row(key) is none and records(db, key, measurement, each_report)
  }
}

fn changed(message: Str) -> calls.CallError { calls.invalid(message).with_code("target_changed") }

// A repeat adds nothing, and would go on counting after the analyst had withdrawn the first.
fn check_is_new(entries: [Entry], analyst_id: Str, measurement: Measurement) {
  claim succeeds == every entry in entries {
    entry.analyst_id != analyst_id
      or entry.withdrawn_at is not none
      or entry.finding.instrument != measurement.instrument
      or entry.finding.layer != measurement.layer
      or not measurement.reports.has(entry.report())
  }

  for entry in entries {
    if entry.analyst_id == analyst_id
        and entry.withdrawn_at is none
        and entry.finding.instrument == measurement.instrument
        and entry.finding.layer == measurement.layer
        and measurement.reports.has(entry.report()) {
      element = entry.finding.element.name
      fail calls.invalid("You've already reported that result for {element} from this instrument.")
    }
  }
}

// A finding can't change, so its id is enough to say which one the analyst was looking at.
export mutation withdraw(
  user: User,
  edit db: State,
  edit tx: Tx,
  painting_id: Text,
  number: Int,
  ids: List<Text>,
) {
  claim succeeds
    == (user.role >= Role.analyst.rank() and every id in ids {
      (old db).findings.row((painting_id, number, id))?.owner == user.id
    })

  // It withdraws those findings, and no others.
  claim if succeeds {
    every key: FindingKey {
      (db.withdrawals.row(key) is not none)
        == ((old db).withdrawals.row(key) is not none
          or (key.0 == painting_id and key.1 == number and ids.has(key.2)))
    }
  }

  viewer = access.viewer(user)
  for id in ids {
    key = (painting_id, number, id)
    access.check_may_withdraw(db, viewer, key)
    if not db.withdrawals.has(key) { db.withdrawals.insert(key, tx.now) }
  }
}

// ## For the claims

spec fn is_there(db: State, painting_id: Text, number: Int, layer: Int?) -> Bool {
  chosen = layer else return true
  db.layers.row((painting_id, number, chosen))?.is_removed == false
}

spec fn is_unchanged(
  db: State,
  painting_id: Text,
  number: Int,
  layer: Int?,
  seen: Revisions,
) -> Bool {
  db.spots.row((painting_id, number))?.revision == seen.spot
    and (layer is not some(chosen)
      or db.layers.row((painting_id, number, chosen))?.revision == seen.layer)
}

spec fn is_new(
  db: State,
  painting_id: Text,
  number: Int,
  analyst_id: Text,
  measurement: Measurement,
) -> Bool {
  every id: Text {
    if db.statement((painting_id, number, id)) is some(said)
        and said.analyst_id == analyst_id
        and said.instrument == measurement.instrument
        and said.layer == measurement.layer {
      not measurement.reports.has(Report { element: said.element, outcome: said.outcome })
    }
  }
}

// Whether each finding that has changed is a new one, by this analyst, at a spot and in a layer
// that are there.
pub spec fn only_adds_own(db: State, earlier: State, analyst_id: Text) -> Bool {
  every key: FindingKey {
    identical(db.findings.row(key), earlier.findings.row(key))
      or (earlier.findings.row(key) is none
        and db.findings.row(key)?.owner == analyst_id
        and db.spots.row((key.0, key.1))?.is_removed == false
        and db.is_in_its_layer(key))
  }
}

// Whether the spot has gained a finding for each of `asked`, and no other finding has changed.
spec fn adds_just(
  db: State,
  earlier: State,
  spot: (Text, Int),
  measurement: Measurement,
  asked: [Report],
) -> Bool {
  has_each = every wanted in asked {
    any id: Text {
      earlier.findings.row((spot.0, spot.1, id)) is none
        and records(db, (spot.0, spot.1, id), measurement, wanted)
    }
  }

  has_each and every key: FindingKey {
    identical(db.findings.row(key), earlier.findings.row(key))
      or ((key.0, key.1) == spot and any wanted in asked { records(db, key, measurement, wanted) })
  }
}

spec fn records(db: State, key: FindingKey, measurement: Measurement, asked: Report) -> Bool {
  entry = access.saved_entry(db, key) else return false
  state.Finding { element, outcome, instrument, note, layer, .. } = entry.finding
  element == asked.element
    and outcome == asked.outcome
    and instrument == measurement.instrument
    and note == measurement.note
    and layer == measurement.layer
}
