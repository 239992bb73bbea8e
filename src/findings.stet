// What analysts report at a spot. A finding is never edited: a wrong one is withdrawn, and stays in
// the record.
import calls
import server/backend { Tx, User }
import server/private_rows { Private }
import ../share/elements { Element }
import ../share/instruments { Instrument }
import ../share/reasoning { Outcome, Report }
import ../share/strata { Observation }
import ./access { Entry, Viewer }
import ./account
import ./roles { Role }
import ./state { FindingKey, Note, Origin, State, Statement }

// What one analyst learned from one instrument, of one layer or else of the whole spot.
pub data Measurement { instrument: Instrument, reports: Reports, note: Note, layer: Int? = none }

pub type Reports = List<Report>
  where not it.is_empty() and Set.of(it.map(report => report.element)).size == it.size,
    "Mark at least one element, and none twice."

// Those of a spot and a layer, as the analyst knew them. `layer` isn't read for the whole spot.
pub data Revisions { spot: Int = 0, layer: Int = 0 }

pub data Finding { key id: Text, element: Element, outcome: Outcome, withdrawn_at: Moment? }

// What one measurement's findings have in common, and so how the record groups them.
data Heading {
  analyst_id: Text,
  reported_at: Moment,
  instrument: Instrument,
  layer: Int?,
  note: Note,
  moved_from: Origin? = none,
}

fn heading_of(entry: Entry) -> Heading {
  state.Finding { reported_at, instrument, layer, note, moved_from, .. } = entry.finding
  Heading { analyst_id: entry.analyst_id, reported_at, instrument, layer, note, moved_from }
}

// A layer, or else the whole spot.
pub data Place { layer: Int? }

// A Measurement as it's read back. Only its findings are saved, so this is put together from those
// that share a Heading, and goes by the id of the first.
pub data RecordedMeasurement {
  key id: Text,
  analyst: Text,
  instrument: Instrument,
  layer: Int?,
  note: Text,
  reported_at: Moment,
  moved_from: Place?,
  is_own: Bool,
  findings: List<Finding> = [],
}

// Gives the newest first.
export query list(
  user: User,
  db: State,
  painting_id: Text,
  number: Int,
) -> List<RecordedMeasurement> {
  viewer = access.viewer(user)
  _ = access.spot(db, viewer, painting_id, number)

  var measurements = Map<Heading, RecordedMeasurement>()
  for entry in access.entries(db, viewer, painting_id, number) {
    Entry { id, analyst_id, finding, withdrawn_at } = entry
    state.Finding { element, outcome, instrument, note, reported_at, layer, moved_from } = finding
    analyst = account.name_of(db, analyst_id)
    is_own = viewer.may_withdraw(analyst_id)
    edit measurement = measurements.get_or_insert(heading_of(entry), RecordedMeasurement {
      id,
      analyst,
      instrument,
      layer,
      note,
      reported_at,
      moved_from: moved_from.map(origin => Place { layer: origin.layer }),
      is_own,
    })

    measurement.findings.push(Finding { id, element, outcome, withdrawn_at })
  }

  measurements.values().reversed()
}

// Returns what the reasoning goes by, which leaves out whatever has been withdrawn.
pub fn standing_observations(entries: [Entry]) -> List<Observation> {
  claim every said: Observation {
    result.has(said)
      == any entry in entries { entry.withdrawn_at is none and entry.observation() == said }
  }

  claim result.size == entries.count(entry => entry.withdrawn_at is none)

  entries.filter(entry => entry.withdrawn_at is none).map(entry => entry.observation())
}

export mutation report(
  user: User,
  edit db: State,
  edit tx: Tx,
  painting_id: Text,
  number: Int,
  measurement: Measurement,
  seen: Revisions,
) {
  spec sent = Heading {
    analyst_id: old tx.user_id,
    reported_at: old tx.now,
    instrument: measurement.instrument,
    layer: measurement.layer,
    note: measurement.note,
  }

  claim succeeds
    == (user.role >= Role.analyst.rank()
      and (old db).spots.row((painting_id, number))?.is_removed == false
      and is_there(old db, painting_id, number, measurement.layer)
      and is_unchanged(old db, painting_id, number, measurement.layer, seen)
      and is_unsaid(old db, (painting_id, number), sent, measurement.reports))
  claim db.has_no_new_repeats(old db)
  claim identical(db.withdrawals, (old db).withdrawals)
  claim only_adds_own(db, old db, old tx.user_id)
  claim if succeeds {
    adds_just(db, old db, (painting_id, number), sent, measurement.reports)
  }

  viewer = access.viewer(user)
  Measurement { instrument, reports, note, layer } = measurement
  check_target(db, viewer, (painting_id, number), layer, seen)

  heading = Heading { analyst_id: tx.user_id, reported_at: tx.now, instrument, layer, note }
  if repeats(db, viewer, (painting_id, number), heading, reports).first() is some(entry) {
    element = entry.finding.element.name
    fail calls.invalid("You've already reported that result for {element} from this instrument.")
  }

  prove reports.all_distinct(it => it.element)
  add(edit db, edit tx, (painting_id, number), heading, reports)
}

// Refuses a spot or a layer that isn't there, or that has changed since the analyst began.
fn check_target(db: State, viewer: Viewer, spot: (Text, Int), layer: Int?, seen: Revisions) {
  (painting_id, number) = spot
  if access.spot(db, viewer, painting_id, number).revision != seen.spot {
    fail changed("Spot {number} has been corrected since you began.")
  }

  if layer is some(chosen) {
    saved = access.layer(db, viewer, (painting_id, number, chosen))
    if saved.revision != seen.layer {
      fail changed("The layer has been renamed “{saved.name}” since you began.")
    }
  }
}

fn changed(message: Str) -> calls.CallError { calls.invalid(message).with_code("target_changed") }

// Returns the entries that these reports would repeat. A repeat adds nothing, and would go on
// counting after the analyst had withdrawn the first.
fn repeats(
  db: State,
  viewer: Viewer,
  spot: (Text, Int),
  heading: Heading,
  reports: [Report],
) -> List<Entry> {
  claim result.is_empty() == is_unsaid(db, spot, heading, reports)

  access.entries(db, viewer, spot.0, spot.1).filter(entry => {
    entry.analyst_id == heading.analyst_id
      and entry.withdrawn_at is none
      and entry.finding.instrument == heading.instrument
      and entry.finding.layer == heading.layer
      and reports.has(entry.report())
  })
}

// Saves a finding for each report.
fn add(edit db: State, edit tx: Tx, spot: (Text, Int), heading: Heading, reports: [Report]) {
  proved require reports.all_distinct(it => it)
  proved require is_unsaid(db, spot, heading, reports)
  claim db.has_no_new_repeats(old db)
  claim adds_just(db, old db, spot, heading, reports)

  Heading { analyst_id, reported_at, instrument, layer, note, moved_from } = heading
  for done, each_report in reports {
    invariant db.has_no_new_repeats(old db)
    invariant adds_just(db, old db, spot, heading, reports[..done])
    invariant is_unsaid(db, spot, heading, reports[done..])

    Report { element, outcome } = each_report
    finding = state.Finding { element, outcome, instrument, note, reported_at, layer, moved_from }
    key = (spot.0, spot.1, tx.new_id())
    db.findings.insert(key, Private(analyst_id, finding))
    prove (old db).findings.row(key) is none and records(db, key, heading, each_report)
  }
}

// A finding can't change, so its id is enough to say which one the analyst was looking at.
export mutation withdraw(
  user: User,
  edit db: State,
  edit tx: Tx,
  painting_id: Text,
  number: Int,
  ids: List<Text>,
) {
  claim succeeds
    == (user.role >= Role.analyst.rank() and every id in ids {
      (old db).findings.row((painting_id, number, id))?.owner == user.id
    })

  // It withdraws those findings, and no others.
  claim if succeeds {
    every key: FindingKey {
      (db.withdrawals.row(key) is not none)
        == ((old db).withdrawals.row(key) is not none
          or (key.0 == painting_id and key.1 == number and ids.has(key.2)))
    }
  }

  // A withdrawal is dated when it's made, and keeps that date.
  claim every key: FindingKey {
    db.withdrawals.row(key) == (old db).withdrawals.row(key)
      or ((old db).withdrawals.row(key) is none
        and db.withdrawals.row(key) == old tx.now
        and db.findings.row(key)?.owner == user.id)
  }

  viewer = access.viewer(user)
  for id in ids {
    key = (painting_id, number, id)
    access.check_may_withdraw(db, viewer, key)
    if not db.withdrawals.has(key) { db.withdrawals.insert(key, tx.now) }
  }
}

// Withdraws what stands of the measurement that has the finding `id`, and reports it again in
// `layer`, or else in the whole spot. `seen` is of that new place.
export mutation move(
  user: User,
  edit db: State,
  edit tx: Tx,
  painting_id: Text,
  number: Int,
  id: Text,
  layer: Int?,
  seen: Revisions,
) {
  spec asked = (painting_id, number, id)

  claim succeeds
    == (user.role >= Role.analyst.rank()
      and (old db).spots.row((painting_id, number))?.is_removed == false
      and (old db).findings.row(asked)?.owner == user.id
      and is_there(old db, painting_id, number, layer)
      and is_unchanged(old db, painting_id, number, layer, seen)
      and can_go(old db, asked, layer))
  claim if fails { identical(db, old db) }
  claim db.has_no_new_repeats(old db)
  claim only_adds_own(db, old db, user.id)

  // Just what stood in the measurement is withdrawn.
  claim if succeeds {
    every key: FindingKey {
      if stands_with(old db, asked, key) {
        db.withdrawals.row(key) == old tx.now
      } else {
        db.withdrawals.row(key) == (old db).withdrawals.row(key)
      }
    }
  }

  // Each of those is reported again, and nothing else is.
  claim if succeeds {
    every key: FindingKey {
      if stands_with(old db, asked, key) {
        any new_id: Text {
          (old db).findings.row((painting_id, number, new_id)) is none
            and is_moved_copy(db, (painting_id, number, new_id), old db, key, id, layer, old tx.now)
        }
      }
    }
  }

  claim if succeeds {
    every key: FindingKey {
      identical(db.findings.row(key), (old db).findings.row(key)) or any old_id: Text {
        stands_with(old db, asked, (key.0, key.1, old_id))
          and is_moved_copy(db, key, old db, (key.0, key.1, old_id), id, layer, old tx.now)
      }
    }
  }

  // No result is lost, and no colleague's is touched.
  claim if succeeds and withdraws_only_findings(old db) {
    every key: FindingKey {
      if (old db).statement(key) is some(said) and db.statement(key) != said {
        said.analyst_id == user.id and any new_id: Text {
          db.statement((key.0, key.1, new_id)) == Statement { ..said, layer }
        }
      }
    }
  }

  viewer = access.viewer(user)
  standing = standing_with(db, viewer, (painting_id, number, id))
  first = standing.first() else fail calls.invalid("Nothing in that measurement still stands.")
  was = heading_of(first)
  if layer == was.layer {
    fail calls.invalid("That measurement is already in that place.")
  }

  check_target(db, viewer, (painting_id, number), layer, seen)

  origin = Origin { id, layer: was.layer }
  heading = Heading { ..was, reported_at: tx.now, layer, moved_from: origin }
  reports = standing.map(entry => entry.report())
  if Set.of(reports).size != reports.size { panic("no finding that stands repeats another") }
  prove every entry in standing {
    heading_of(entry) == heading_of(first) and reports.has(entry.report())
  }

  prove every wanted in reports {
    any entry in standing { entry.report() == wanted }
  }

  prove is_unsaid(db, (painting_id, number), heading, reports) == can_go(db, asked, layer)
  repeated = repeats(db, viewer, (painting_id, number), heading, reports)
  if not repeated.is_empty() {
    names = repeated.map(entry => entry.finding.element.name).join(", ")
    fail calls.invalid(
      "That would repeat what you've already reported there from this instrument: {names}. Withdraw each from one measurement or the other first."
    )
  }

  ids = standing.map(entry => copy entry.id)
  prove every other: Text {
    ids.has(other) == stands_with(db, asked, (painting_id, number, other))
  }

  withdraw(user, edit db, edit tx, painting_id, number, ids)
  add(edit db, edit tx, (painting_id, number), heading, reports)
}

// Returns what still stands of the viewer's measurement that has the finding `asked`.
fn standing_with(db: State, viewer: Viewer, asked: FindingKey) -> List<Entry> {
  claim succeeds == (db.findings.row(asked) is some(stored) and viewer.may_withdraw(stored.owner))
  claim if succeeds {
    every entry in result {
      access.saved_entry(db, (asked.0, asked.1, entry.id)) == entry
        and stands_with(db, asked, (asked.0, asked.1, entry.id))
    }
  }

  claim if succeeds {
    every id: Text {
      if stands_with(db, asked, (asked.0, asked.1, id)) {
        any entry in result { entry.id == id }
      }
    }
  }

  entries = access.entries(db, viewer, asked.0, asked.1)
  heading = heading_of(access.entry_to_move(entries, viewer, asked.2))
  entries.filter(entry => entry.withdrawn_at is none and heading_of(entry) == heading)
}

// ## For the claims

spec fn is_there(db: State, painting_id: Text, number: Int, layer: Int?) -> Bool {
  chosen = layer else return true
  db.layers.row((painting_id, number, chosen))?.is_removed == false
}

spec fn is_unchanged(
  db: State,
  painting_id: Text,
  number: Int,
  layer: Int?,
  seen: Revisions,
) -> Bool {
  db.spots.row((painting_id, number))?.revision == seen.spot
    and (layer is not some(chosen)
      or db.layers.row((painting_id, number, chosen))?.revision == seen.layer)
}

// Whether none of the reports would repeat a finding that stands.
spec fn is_unsaid(db: State, spot: (Text, Int), heading: Heading, reports: [Report]) -> Bool {
  every id: Text {
    if db.statement((spot.0, spot.1, id)) is some(said)
        and said.analyst_id == heading.analyst_id
        and said.instrument == heading.instrument
        and said.layer == heading.layer {
      not reports.has(Report { element: said.element, outcome: said.outcome })
    }
  }
}

// Whether each finding that has changed is a new one, by this analyst, at a spot and in a layer
// that are there.
pub spec fn only_adds_own(db: State, earlier: State, analyst_id: Text) -> Bool {
  every key: FindingKey {
    identical(db.findings.row(key), earlier.findings.row(key))
      or (earlier.findings.row(key) is none
        and db.findings.row(key)?.owner == analyst_id
        and db.spots.row((key.0, key.1))?.is_removed == false
        and db.is_in_its_layer(key))
  }
}

// Whether the spot has gained a finding for each of `asked`, and no other finding has changed.
spec fn adds_just(
  db: State,
  earlier: State,
  spot: (Text, Int),
  heading: Heading,
  asked: [Report],
) -> Bool {
  has_each = every wanted in asked {
    any id: Text {
      earlier.findings.row((spot.0, spot.1, id)) is none
        and records(db, (spot.0, spot.1, id), heading, wanted)
    }
  }

  has_each and every key: FindingKey {
    identical(db.findings.row(key), earlier.findings.row(key))
      or (earlier.findings.row(key) is none
        and (key.0, key.1) == spot
        and any wanted in asked { records(db, key, heading, wanted) })
  }
}

spec fn records(db: State, key: FindingKey, heading: Heading, asked: Report) -> Bool {
  entry = access.saved_entry(db, key) else return false
  Heading { analyst_id, reported_at, instrument, layer, note, moved_from } = heading
  Report { element, outcome } = asked
  entry.analyst_id == analyst_id
    and entry.finding
      == state.Finding { element, outcome, instrument, note, reported_at, layer, moved_from }
}

// Whether the finding `key` stands, and is of the same measurement as `asked`. Those differ only in
// their elements and results.
spec fn stands_with(db: State, asked: FindingKey, key: FindingKey) -> Bool {
  first = access.saved_entry(db, asked) else return false
  entry = access.saved_entry(db, key) else return false
  (key.0, key.1) == (asked.0, asked.1)
    and entry.withdrawn_at is none
    and entry.analyst_id == first.analyst_id
    and entry.finding == state.Finding {
      ..first.finding,
      element: entry.finding.element,
      outcome: entry.finding.outcome,
    }
}

// Whether something stands in the measurement, and none of that stands in `layer` already.
spec fn can_go(db: State, asked: FindingKey, layer: Int?) -> Bool {
  has_any = any id: Text { stands_with(db, asked, (asked.0, asked.1, id)) }
  has_any and every id: Text {
    if stands_with(db, asked, (asked.0, asked.1, id))
        and db.statement((asked.0, asked.1, id)) is some(said) {
      every other: Text {
        db.statement((asked.0, asked.1, other)) != Statement { ..said, layer }
      }
    }
  }
}

// Whether the finding `key` is `original` again, apart from its place, its date and its origin.
spec fn is_moved_copy(
  db: State,
  key: FindingKey,
  earlier: State,
  original: FindingKey,
  id: Text,
  layer: Int?,
  now: Moment,
) -> Bool {
  was = access.saved_entry(earlier, original) else return false
  entry = access.saved_entry(db, key) else return false
  origin = Origin { id, layer: was.finding.layer }
  entry.analyst_id == was.analyst_id
    and entry.finding
      == state.Finding { ..was.finding, layer, reported_at: now, moved_from: origin }
}

// `State.rules` keeps this true.
spec fn withdraws_only_findings(db: State) -> Bool {
  every key: FindingKey {
    db.withdrawals.row(key) is none or db.findings.row(key) is not none
  }
}
