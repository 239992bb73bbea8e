// Reporting and withdrawing findings, and the record of them. The dialog is in report_dialog.tests,
// and moving a measurement in moves.tests.
import calls { Seen }
import test_tabs { css }
import server/scenarios { kill, start, wait }
import ../share/reasoning { reports_of }
import ./main { play }
import ./spots
import ./studies
import ./helpers/accounts { analyst, senior, signed_in }
import ./helpers/lab { mark_spot, middle, painting_with_spot }
import ./helpers/measurements { newest, record, reporting, standing_reports, withdraw_newest }
import ./helpers/overlap { Lags, at_once }

with scenarios

test "nobody but its analyst can withdraw a finding, not even an admin" {
  play(() => {
    (sam, ann) = (senior("sam"), analyst("ann"))
    id = painting_with_spot(sam)
    ann.send(reporting(id, reports_of(absent: [:tin])))
    withdrawal = Server.findings.withdraw(id, 1, [newest(ann, id).id])
    for other in [analyst("bo"), sam, signed_in("admin")] {
      expect not newest(other, id).is_own
      expect other.send(withdrawal) fails e
        and e.message == "Only the analyst who reported a finding can withdraw it."
    }

    expect newest(ann, id).is_own and standing_reports(ann, id) == reports_of(absent: [:tin])
    ann.send(withdrawal)
    expect standing_reports(ann, id).is_empty()

    // It stays in the record, and a second press on an old screen changes nothing.
    withdrawn = newest(ann, id)
    expect withdrawn.findings[0].withdrawn_at is not none
    wait(1h)
    ann.send(withdrawal)
    expect newest(ann, id) == withdrawn
  })
}

test "a withdrawal that includes someone else's finding withdraws nothing" {
  play(() => {
    (sam, ann) = (senior("sam"), analyst("ann"))
    id = painting_with_spot(sam)
    for client in [copy sam, copy ann] { client.send(reporting(id, reports_of(found: [:tin]))) }
    both = record(ann, id).map(measurement => copy measurement.findings[0].id)
    expect ann.send(Server.findings.withdraw(id, 1, both)) fails e and e.kind is :forbidden
    expect standing_reports(ann, id).size == 2
  })
}

test "opposing findings that arrive at once are both kept" (lags: Lags) {
  set_time_limit(2m)
  play(() => {
    id = painting_with_spot(senior("sam"))
    analysts = [analyst("ann"), analyst("bo")]
    sides = [reports_of(found: [:tin]), reports_of(absent: [:tin])]
    _ = at_once(2, lags, i => analysts[i].post_call(reporting(id, sides[i])))
    expect reasoning.verdict(standing_reports(analysts[0], id), :tin) is :undecided
  })
}

test "an analyst can't repeat a finding that stands, and none of that measurement is saved" {
  play(() => {
    (sam, ann) = (senior("sam"), analyst("ann"))
    id = painting_with_spot(sam)
    tin = reports_of(found: [:tin])
    ann.send(reporting(id, tin))
    expect ann.send(reporting(id, reports_of(found: [:lead, :tin]))) fails e
      and e.message == "You've already reported that result for tin from this instrument."
    expect standing_reports(ann, id) == tin

    withdraw_newest(ann, id)
    ann.send(reporting(id, tin))
    ann.send(reporting(id, tin, instrument: :sem_eds))
    sam.send(reporting(id, tin))
    expect standing_reports(ann, id).size == 3
  })
}

test "a measurement has at least one element, and none twice" {
  expect Reports.of([]) is none
  expect Reports.of(reports_of(found: [:tin], absent: [:tin])) is none
}

test "findings stay with their own spot and painting" {
  play(() => {
    sam = senior("sam")
    (first, second) = (painting_with_spot(sam), painting_with_spot(sam))
    sam.send(reporting(first, reports_of(found: [:tin]), at: mark_spot(sam, first)))
    expect standing_reports(sam, first).is_empty() and standing_reports(sam, second).is_empty()
    expect sam.send(reporting(second, reports_of(found: [:tin]), at: 2)) fails e
      and e.message == "There's no such spot."
  })
}

test "if a report races the removal of its spot, just one of them succeeds" (lags: Lags) {
  set_time_limit(2m)
  play(() => {
    (sam, ann) = (senior("sam"), analyst("ann"))
    id = painting_with_spot(sam)
    removal = Server.spots.remove(id, 1, Seen.of(middle("Sky")))
    replies = at_once(2, lags, i => {
      if i == 0 {
        sam.post_call(removal)
      } else {
        ann.post_call(reporting(id, reports_of(found: [:tin])))
      }
    })

    expect replies.count(reply => reply.status() == 200) == 1
    if replies[0].status() == 200 {
      expect replies[1].contains("Spot 1 has been removed.")
      expect ann.send(Server.studies.one(id)).spots.is_empty()
    } else {
      expect replies[0].contains("has findings")
        and standing_reports(ann, id) == reports_of(found: [:tin])
    }
  })
}

test "a measurement is saved once, even if the server crashes or its disk fails" {
  play(() => {
    id = painting_with_spot(senior("sam"))
    ann = analyst("ann")
    reports = reports_of(found: [:lead], absent: [:tin])
    same_call = ann.with_header("idempotency-key", "first")
    _ = simulate(() => same_call.post_call(reporting(id, reports)))
    same_call.send(reporting(id, reports))
    kill()
    start([])
    expect standing_reports(ann, id) == reports
  })
}

// ## Through the page

test "the record shows who reported what, and offers to withdraw only one's own" with test_tabs {
  play(() => {
    (ann, bo) = (analyst("ann"), analyst("bo"))
    id = painting_with_spot(senior("sam"))
    ann.send(reporting(id, reports_of(found: [:tin, :lead], absent: [:zinc], not_testable: [
      :sodium,
    ])))
    bo.send(reporting(id, reports_of(found: [:sodium]), instrument: :sem_eds))
    tab = ann.open_tab("/paintings/{id}/spots/1")
    expect tab.texts(css(".measurement strong")) == ["bo", "ann"]
    expect tab.texts(css(".measurement .badge")) == ["SEM-EDS", "XRF"]
    expect tab.texts(css(".measurement dt")) == ["Found", "Found", "Absent", "Not testable"]
    expect tab.texts(css(".measurement .symbol")) == ["Na", "Pb", "Sn", "Zn", "Na"]
    expect tab.texts(css(".measurement button.symbol")) == ["Pb", "Sn", "Zn", "Na"]

    tab.click("Withdraw tin, found by XRF")
    tab.click("Withdraw")
    expect tab.texts(css(".measurement .withdrawn")) == ["Sn"]
      and standing_reports(ann, id).size == 4
    tab.click("Withdraw all")
    tab.click("Withdraw")
    expect standing_reports(ann, id) == reports_of(found: [:sodium])
      and not tab.is_visible("Withdraw all")
  })
}
