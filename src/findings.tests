import calls { Seen }
import test_tabs { css, role }
import server/scenarios { kill, start, wait }
import ../share/reasoning { reports_of }
import ./main { play }
import ./spots
import ./studies
import ./helpers/accounts { analyst, senior, signed_in }
import ./helpers/lab { mark_spot, middle, painting_with_spot, small_study }
import ./helpers/library { add_pigment }
import ./helpers/measurements { newest, record, reporting, standing_reports, withdraw_newest }
import ./helpers/overlap { Lags, at_once }
import ./helpers/screen { outcome_shown, tile_of }

with scenarios

test "nobody but its analyst can withdraw a finding, not even an admin" {
  play(() => {
    (sam, ann) = (senior("sam"), analyst("ann"))
    id = painting_with_spot(sam)
    ann.send(reporting(id, reports_of(absent: [:tin])))
    withdrawal = Server.findings.withdraw(id, 1, [newest(ann, id).id])
    for other in [analyst("bo"), sam, signed_in("admin")] {
      expect not newest(other, id).is_own
      expect other.send(withdrawal) fails e
        and e.message == "Only the analyst who reported a finding can withdraw it."
    }

    expect newest(ann, id).is_own and standing_reports(ann, id) == reports_of(absent: [:tin])
    ann.send(withdrawal)
    expect standing_reports(ann, id).is_empty()

    // It stays in the record, and a second press on an old screen changes nothing.
    withdrawn = newest(ann, id)
    expect withdrawn.findings[0].withdrawn_at is not none
    wait(1h)
    ann.send(withdrawal)
    expect newest(ann, id) == withdrawn
  })
}

test "a withdrawal that includes someone else's finding withdraws nothing" {
  play(() => {
    (sam, ann) = (senior("sam"), analyst("ann"))
    id = painting_with_spot(sam)
    for client in [copy sam, copy ann] { client.send(reporting(id, reports_of(found: [:tin]))) }
    both = record(ann, id).map(batch => copy batch.findings[0].id)
    expect ann.send(Server.findings.withdraw(id, 1, both)) fails e and e.kind is :forbidden
    expect standing_reports(ann, id).size == 2
  })
}

test "opposing findings that arrive at once are both kept" (lags: Lags) {
  set_time_limit(2m)
  play(() => {
    id = painting_with_spot(senior("sam"))
    analysts = [analyst("ann"), analyst("bo")]
    sides = [reports_of(found: [:tin]), reports_of(absent: [:tin])]
    _ = at_once(2, lags, i => analysts[i].post_call(reporting(id, sides[i])))
    expect reasoning.verdict(standing_reports(analysts[0], id), :tin) is :undecided
  })
}

test "an analyst can't repeat a finding that stands, and none of that measurement is saved" {
  play(() => {
    (sam, ann) = (senior("sam"), analyst("ann"))
    id = painting_with_spot(sam)
    tin = reports_of(found: [:tin])
    ann.send(reporting(id, tin))
    expect ann.send(reporting(id, reports_of(found: [:lead, :tin]))) fails e
      and e.message == "You've already reported that result for tin from this instrument."
    expect standing_reports(ann, id) == tin

    withdraw_newest(ann, id)
    ann.send(reporting(id, tin))
    ann.send(reporting(id, tin, instrument: :sem_eds))
    sam.send(reporting(id, tin))
    expect standing_reports(ann, id).size == 3
  })
}

test "a measurement has at least one element, and none twice" {
  expect Reports.of([]) is none
  expect Reports.of(reports_of(found: [:tin], absent: [:tin])) is none
}

test "findings stay with their own spot and painting" {
  play(() => {
    sam = senior("sam")
    (first, second) = (painting_with_spot(sam), painting_with_spot(sam))
    sam.send(reporting(first, reports_of(found: [:tin]), at: mark_spot(sam, first)))
    expect standing_reports(sam, first).is_empty() and standing_reports(sam, second).is_empty()
    expect sam.send(reporting(second, reports_of(found: [:tin]), at: 2)) fails e
      and e.message == "There's no such spot."
  })
}

test "if a report races the removal of its spot, just one of them succeeds" (lags: Lags) {
  set_time_limit(2m)
  play(() => {
    (sam, ann) = (senior("sam"), analyst("ann"))
    id = painting_with_spot(sam)
    removal = Server.spots.remove(id, 1, Seen.of(middle("Sky")))
    replies = at_once(2, lags, i => {
      if i == 0 {
        sam.post_call(removal)
      } else {
        ann.post_call(reporting(id, reports_of(found: [:tin])))
      }
    })

    expect replies.count(reply => reply.status() == 200) == 1
    if replies[0].status() == 200 {
      expect replies[1].contains("Spot 1 has been removed.")
      expect ann.send(Server.studies.one(id)).spots.is_empty()
    } else {
      expect replies[0].contains("has findings")
        and standing_reports(ann, id) == reports_of(found: [:tin])
    }
  })
}

test "a measurement is saved once, even if the server crashes or its disk fails" {
  play(() => {
    id = painting_with_spot(senior("sam"))
    ann = analyst("ann")
    reports = reports_of(found: [:lead], absent: [:tin])
    same_call = ann.with_header("idempotency-key", "first")
    _ = simulate(() => same_call.post_call(reporting(id, reports)))
    same_call.send(reporting(id, reports))
    kill()
    start([])
    expect standing_reports(ann, id) == reports
  })
}

// ## Through the page

test "the record shows who reported what, and offers to withdraw only one's own" with test_tabs {
  play(() => {
    (ann, bo) = (analyst("ann"), analyst("bo"))
    id = painting_with_spot(senior("sam"))
    ann.send(reporting(id, reports_of(found: [:tin, :lead], absent: [:zinc], not_testable: [
      :sodium,
    ])))
    bo.send(reporting(id, reports_of(found: [:sodium]), instrument: :sem_eds))
    tab = ann.open_tab("/paintings/{id}/spots/1")
    expect tab.texts(css(".batch strong")) == ["bo", "ann"]
    expect tab.texts(css(".batch .badge")) == ["SEM-EDS", "XRF"]
    expect tab.texts(css(".batch dt")) == ["Found", "Found", "Absent", "Not testable"]
    expect tab.texts(css(".batch .symbol")) == ["Na", "Pb", "Sn", "Zn", "Na"]
    expect tab.texts(css(".batch button.symbol")) == ["Pb", "Sn", "Zn", "Na"]

    tab.click("Withdraw tin, found by XRF")
    tab.click("Withdraw")
    expect tab.texts(css(".batch .withdrawn")) == ["Sn"] and standing_reports(ann, id).size == 4
    tab.click("Withdraw all")
    tab.click("Withdraw")
    expect standing_reports(ann, id) == reports_of(found: [:sodium])
      and not tab.is_visible("Withdraw all")
  })
}

test "an analyst marks elements, and is told what that would change" with test_tabs {
  play(() => {
    (ann, bo) = (analyst("ann"), analyst("bo"))
    id = small_study(senior("sam"))
    bo.send(reporting(id, reports_of(found: [:tin])))
    tab = ann.open_tab("/paintings/{id}/spots/1")
    tab.click("Report findings")
    tab.click("Report")
    expect tab.is_visible("Mark at least one element.")

    for target in ["Lead", "Zinc", "Zinc: Found", "Copper"] { tab.click(target) }
    tab.click(role(:button, "Absent"))
    for target in ["Copper: Found", "Tin", "Sodium"] { tab.click(target) }
    expect tab.texts(css(".preview p")) == [
      "4 elements marked, which would leave 4 of 5 pigments possible.",
      "This opposes an earlier finding, and would leave tin undecided.",
      "XRF can't usually detect sodium. Did you mean “not testable”?",
    ]

    tab.type("Instrument", "sem_eds")
    expect tab.count(css(".preview p")) == 2
    tab.type("Note", "20 kV")
    tab.click("Report")
    expect standing_reports(ann, id)
      == reports_of(found: [:tin, :lead], absent: [:copper, :tin, :sodium])
    expect newest(ann, id).instrument is :sem_eds and tab.is_visible("20 kV")
  })
}

test "'Mark the rest absent' never calls an element absent that the instrument can't see"
    with test_tabs {
  play(() => {
    sam = senior("sam")
    id = small_study(sam)
    _ = add_pigment(sam, "Madder lake", [:aluminum])
    sam.send(reporting(id, reports_of(found: [:copper])))
    tab = sam.open_tab("/paintings/{id}/spots/1")
    for target in ["Report findings", "Lead", "Mark the rest absent", "Report"] {
      tab.click(target)
    }

    expected = reports_of(
      found: [:copper, :lead],
      absent: [:sulfur, :arsenic, :tin, :mercury],
      not_testable: [:aluminum],
    )
    by_element = standing_reports(sam, id).sorted_by(report => report.element.number())
    expect by_element == expected.sorted_by(report => report.element.number())
  })
}

test "'Mark the rest absent' follows the instrument, even if that's chosen afterward"
    with test_tabs {
  play(() => {
    sam = senior("sam")
    id = painting_with_spot(sam)
    _ = add_pigment(sam, "Madder lake", [:aluminum])
    tab = sam.open_tab("/paintings/{id}/spots/1")
    tab.click("Report findings")
    tab.type("Instrument", "sem_eds")
    tab.click("Mark the rest absent")
    tab.type("Instrument", "xrf")
    tab.click("Report")
    expect standing_reports(sam, id) == reports_of(not_testable: [:aluminum])
  })
}

// XRF can't see aluminum, and has already found copper. SEM-EDS sees both.
type Probe = Element where it is :aluminum | :copper | :lead
type Gesture = use_xrf | use_sem_eds | mark(Probe, Outcome) | mark_the_rest
type Gestures = List<Gesture> where it.size <= 6

test "the dialog reports what it shows, and calls nothing absent unless that was meant" (
  gestures: Gestures,
) with test_tabs {
  set_time_limit(5m)
  play(() => {
    admin = signed_in("admin")
    id = painting_with_spot(admin)
    _ = add_pigment(admin, "Mixed green", [:aluminum, :copper, :lead])
    earlier = reports_of(found: [:copper])
    admin.send(reporting(id, earlier))
    tab = admin.open_tab("/paintings/{id}/spots/1")
    tab.click("Report findings")

    var is_xrf = true, by_hand = Map<Element, Outcome>(), in_the_rest = Set<Element>()
    for gesture in gestures {
      match gesture {
        :use_xrf | :use_sem_eds => {
          is_xrf = gesture is :use_xrf
          tab.type("Instrument", if is_xrf { "xrf" } else { "sem_eds" })
        }
        :mark(element, outcome) => {
          was = outcome_shown(tab, element)
          tab.click(css(".segmented button:nth-of-type({Int(outcome) + 1})"))
          tab.click(tile_of(element))
          _ = in_the_rest.swap_remove(element)
          if was == outcome { _ = by_hand.swap_remove(element) } else { by_hand[element] = outcome }
        }
        :mark_the_rest => {
          tab.click("Mark the rest absent")
          for element in probes {
            if not by_hand.has(element) { in_the_rest.add(element) }
          }
        }
      }
    }

    var expected = List<Report>()
    for element in probes {
      outcome: Outcome? = match (in_the_rest.has(element), is_xrf, element) {
        (false, _, _) => by_hand.get(element).map(it => copy it)
        (true, true, :aluminum) => :not_testable
        (true, true, :copper) => none
        (true, _, _) => :absent
      }

      expect outcome_shown(tab, element) == outcome
      report = Report { element, outcome: outcome else continue }
      if not (is_xrf and earlier.has(report)) { expected.push(report) }
    }

    tab.click("Report")
    expect standing_reports(admin, id)[1..].sorted_by(report => report.element.number()) == expected
  })
}

const probes: List<Element> = [:aluminum, :copper, :lead]

test "an analyst who marks an element again sends only what's new" with test_tabs {
  play(() => {
    sam = senior("sam")
    id = painting_with_spot(sam)
    sam.send(reporting(id, reports_of(found: [:lead])))
    analyst("ann").send(reporting(id, reports_of(found: [:tin])))
    tab = sam.open_tab("/paintings/{id}/spots/1")
    for target in ["Report findings", "Lead", "Report"] { tab.click(target) }
    expect tab.is_visible("You've already reported all of that.")
    expect tab.is_visible("Your earlier result for lead stands, and won't be repeated.")
    for target in ["Tin", "Report"] { tab.click(target) }
    expect standing_reports(sam, id) == reports_of(found: [:lead, :tin, :tin])
  })
}

test "a measurement that's half entered is still there after a reload" with test_tabs {
  play(() => {
    sam = senior("sam")
    id = painting_with_spot(sam)
    tab = sam.open_tab("/paintings/{id}/spots/1")
    for target in ["Report findings", "Lead", "Tin"] { tab.click(target) }
    wait(2s)
    tab.reload()
    tab.click("Report")
    expect standing_reports(sam, id) == reports_of(found: [:lead, :tin])
  })
}

test "the next spot begins at the same instrument, which its draft then keeps" with test_tabs {
  play(() => {
    sam = senior("sam")
    id = painting_with_spot(sam)
    tab = sam.open_tab("/paintings/{id}/spots/{mark_spot(sam, id)}")
    tab.click("Report findings")
    tab.type("Instrument", "pixe")
    for target in ["Lead", "Report", "Previous spot", "Report findings", "Tin"] {
      tab.click(target)
    }

    wait(2s)
    tab.reload()
    tab.click("Report")
    expect standing_reports(sam, id) == reports_of(found: [:tin])
      and newest(sam, id).instrument is :pixe
  })
}

test "a measurement is reported once, whatever the network does" with test_tabs {
  play(() => {
    id = painting_with_spot(senior("sam"))
    ann = analyst("ann")
    tab = ann.open_tab("/paintings/{id}/spots/1")
    for target in ["Report findings", "Lead"] { tab.click(target) }
    tab.set_network(each(:lost_request(1), :lost_reply(1), :repeat(5s)))
    tab.click("Report")
    wait(45s)
    expect standing_reports(ann, id) == reports_of(found: [:lead]) and tab.count(css("dialog")) == 0
  })
}
