// Reporting, withdrawing and moving measurements, and reading them back. `id` is a painting's, and
// these are at its spot 1 unless they say otherwise.
import calls { ExportCall }
import server/scenarios { TestClient }
import ../../share/instruments { Instrument }
import ../../share/reasoning { Report }
import ../../share/strata { Observation }
import ../findings { RecordedMeasurement, Measurement, Reports, Revisions }
import ../studies

pub fn reporting(
  id: Str,
  reports: [Report],
  instrument: Instrument = :xrf,
  at: Int = 1,
  layer: Int? = none,
  seen: Revisions = Revisions {},
) -> ExportCall<()> {
  checked = Reports.of(reports) else panic("a test reports each element once")
  Server.findings.report(
    id,
    at,
    Measurement { instrument, reports: checked, note: "", layer },
    seen,
  )
}

pub fn moving(
  id: Str,
  measurement: RecordedMeasurement,
  layer: Int?,
  seen: Revisions = Revisions {},
) -> ExportCall<()> {
  Server.findings.move(id, 1, measurement.id, layer, seen)
}

// Returns the measurements, newest first.
pub fn record(client: TestClient, id: Str) -> List<RecordedMeasurement> {
  client.send(Server.findings.list(id, 1))
}

pub fn newest(client: TestClient, id: Str) -> RecordedMeasurement { copy record(client, id)[0] }

// Withdraws the first finding of the newest measurement.
pub fn withdraw_newest(client: TestClient, id: Str) {
  client.send(Server.findings.withdraw(id, 1, [newest(client, id).id]))
}

// Withdraws all of their newest measurement that's of this layer.
pub fn withdraw_from(client: TestClient, id: Str, layer: Int?) {
  measurement = record(client, id).first_where(it => it.is_own and it.layer == layer) else never
  client.send(Server.findings.withdraw(id, 1, measurement.findings.map(it => copy it.id)))
}

// Returns the findings that stand, oldest first.
pub fn standing(client: TestClient, id: Str) -> List<Observation> {
  copy client.send(Server.studies.one(id)).spots[0].observations
}

// The same, without their layers.
pub fn standing_reports(client: TestClient, id: Str) -> List<Report> {
  standing(client, id).map(it => it.report())
}

// Returns the cells in each row of the painting's spreadsheet, from the headings on. No test puts a
// comma in one.
pub fn sheet(client: TestClient, id: Str) -> List<List<Text>> {
  text = client.get("/paintings/{id}/findings.csv").body.replace("\"", "")
  text.lines().map(line => line.split(',').list().map(cell => Text(cell)))
}

// Returns its findings, each as in "Bo: Pb found in Paint, withdrawn".
pub fn sheet_rows(client: TestClient, id: Str) -> List<Text> {
  sheet(client, id)[1..].map(cells => {
    [_, _, symbol, outcome, _, analyst, _, withdrawn, _, layer] = cells else never
    place = if layer.is_empty() { "" } else { " in {layer}" }
    "{analyst}: {symbol} {outcome}{place}{if withdrawn.is_empty() { "" } else { ", withdrawn" }}"
  })
}

pub fn layer_column(client: TestClient, id: Str) -> List<Text> {
  sheet(client, id).map(cells => copy (cells.last() else never))
}
