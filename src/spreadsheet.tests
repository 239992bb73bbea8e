import server/scenarios { anonymous }
import ../share/reasoning { reports_of }
import ./findings { Measurement, Reports, Revisions }
import ./main { play }
import ./helpers/accounts { analyst, newcomer, senior }
import ./helpers/lab { painting_with_spot }
import ./helpers/measurements { reporting, sheet, withdraw_newest }

with scenarios

test "the spreadsheet has every finding, says which are withdrawn, and runs no formula" {
  play(() => {
    (sam, ann) = (senior("sam"), analyst("ann"))
    id = painting_with_spot(sam)
    sam.send(reporting(id, reports_of(found: [:lead])))
    withdraw_newest(sam, id)
    reports = Reports.of(reports_of(not_testable: [:sodium])) else never
    ann.send(
      Server.findings.report(
        id,
        1,
        Measurement { instrument: :pixe, reports, note: "=1+1" },
        Revisions {},
      )
    )

    lines = sheet(ann, id).map(cells => cells.join(","))
    expect lines.size == 3 and lines[0].ends_with(",Withdrawn,Note,Layer")
    expect lines[1].starts_with("1,Sky,Pb,found,XRF,sam,2027-03-01T")
      and not lines[1].ends_with(",,,")
    expect lines[2].starts_with("1,Sky,Na,not testable,PIXE,ann,2027-03-01T")
    expect lines[2].ends_with("Z,,'=1+1,")
  })
}

test "only the lab's people can download it" {
  play(() => {
    sam = senior("sam")
    address = "/paintings/{painting_with_spot(sam)}/findings.csv"
    expect newcomer("nell").get(address).status() == 403
      and anonymous().get(address).status() == 401
    expect sam.get("/paintings/nothing/findings.csv").status() == 404
  })
}
