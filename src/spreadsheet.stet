// A painting's record as a spreadsheet, for a report or an archive.
import csv
import error
import server/backend { Request, User }
import server/http
import server/sheets
import ./access
import ./account
import ./state { database, State }

const headings: List<Text> = [
  "Spot", "Description", "Element", "Result", "Instrument", "Analyst", "Reported", "Withdrawn",
  "Note", "Layer",
]

pub fn send(user: User, request: Request, id: Str) -> http.Response {
  database.read(request, db => {
    sheet = findings_sheet(db, access.viewer(user), id) catch refusal {
      fail if refusal.kind is :forbidden {
        error.forbidden(code: "newcomer")
      } else {
        error.not_found()
      }
    }

    sheets.download("findings.csv", sheet)
  })
}

fn findings_sheet(db: State, viewer: access.Viewer, painting_id: Str) -> csv.Writer {
  _ = access.painting(db, viewer, painting_id)
  var sheet = csv.Writer.for_people(',')
  sheet.write_row(headings)
  for (number, spot) in access.spots(db, viewer, painting_id) {
    for entry in access.entries(db, viewer, painting_id, number) {
      layer_name: Text = match entry.finding.layer {
        some(layer) => access.layer(db, viewer, (painting_id, number, layer)).name
        none => ""
      }

      sheet.write_row([
        "{number}",
        spot.description,
        entry.finding.element.symbol,
        entry.finding.outcome.name.replace("_", " "),
        entry.finding.instrument.title,
        account.name_of(db, entry.analyst_id),
        "{entry.finding.reported_at}",
        entry.withdrawn_at.map(moment => "{moment}") else "",
        entry.finding.note,
        layer_name,
      ])
    }
  }

  sheet
}
