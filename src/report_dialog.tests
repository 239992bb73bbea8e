// The dialog in which a measurement is reported. unsent.tests has what it shares with other
// dialogs.
import calls { Edit, Seen }
import test_tabs { BrowserTab, css, role }
import server/scenarios { TestClient, wait }
import ../share/elements { Element }
import ../share/reasoning { Outcome, Report, reports_of }
import ../share/strata { observed_in }
import ./layers
import ./main { play }
import ./spots { Details }
import ./helpers/accounts { analyst, senior, signed_in }
import ./helpers/lab {
  Lab, add_layer, ground, layered_lab, mark_spot, middle, paint, painting_with_spot, small_study,
}
import ./helpers/library { add_pigment }
import ./helpers/measurements { newest, record, reporting, standing, standing_reports }
import ./helpers/screen { choose, outcome_shown, tile_of }

with scenarios, test_tabs

test "an analyst marks elements, and is told what that would change" {
  play(() => {
    (ann, bo) = (analyst("ann"), analyst("bo"))
    id = small_study(senior("sam"))
    bo.send(reporting(id, reports_of(found: [:tin])))
    tab = ann.open_tab("/paintings/{id}/spots/1")
    tab.click("Report findings")
    tab.click("Report")
    expect tab.is_visible("Mark at least one element.")

    for target in ["Lead", "Zinc", "Zinc: Found", "Copper"] { tab.click(target) }
    tab.click(role(:button, "Absent"))
    for target in ["Copper: Found", "Tin", "Sodium"] { tab.click(target) }
    expect tab.texts(css(".preview p")) == [
      "4 elements marked, which would leave 4 of 5 pigments possible.",
      "This opposes an earlier finding, and would leave tin undecided.",
      "XRF can't usually detect sodium. Did you mean “not testable”?",
    ]

    tab.type("Instrument", "sem_eds")
    expect tab.count(css(".preview p")) == 2
    tab.type("Note", "20 kV")
    tab.click("Report")
    expect standing_reports(ann, id)
      == reports_of(found: [:tin, :lead], absent: [:copper, :tin, :sodium])
    expect newest(ann, id).instrument is :sem_eds and tab.is_visible("20 kV")
  })
}

test "'Mark the rest absent' never calls an element absent that the instrument can't see" {
  play(() => {
    sam = senior("sam")
    id = small_study(sam)
    _ = add_pigment(sam, "Madder lake", [:aluminum])
    sam.send(reporting(id, reports_of(found: [:copper])))
    tab = sam.open_tab("/paintings/{id}/spots/1")
    for target in ["Report findings", "Lead", "Mark the rest absent", "Report"] {
      tab.click(target)
    }

    expected = reports_of(
      found: [:copper, :lead],
      absent: [:sulfur, :arsenic, :tin, :mercury],
      not_testable: [:aluminum],
    )
    by_element = standing_reports(sam, id).sorted_by(report => report.element.number())
    expect by_element == expected.sorted_by(report => report.element.number())
  })
}

test "'Mark the rest absent' follows the instrument, even if that's chosen afterward" {
  play(() => {
    sam = senior("sam")
    id = painting_with_spot(sam)
    _ = add_pigment(sam, "Madder lake", [:aluminum])
    tab = sam.open_tab("/paintings/{id}/spots/1")
    tab.click("Report findings")
    tab.type("Instrument", "sem_eds")
    tab.click("Mark the rest absent")
    tab.type("Instrument", "xrf")
    tab.click("Report")
    expect standing_reports(sam, id) == reports_of(not_testable: [:aluminum])
  })
}

// XRF can't see aluminum, and has already found copper. SEM-EDS sees both.
type Probe = Element where it is :aluminum | :copper | :lead
type Gesture = use_xrf | use_sem_eds | mark(Probe, Outcome) | mark_the_rest
type Gestures = List<Gesture> where it.size <= 6

test "the dialog reports what it shows, and calls nothing absent unless that was meant" (
  gestures: Gestures,
) {
  set_time_limit(5m)
  play(() => {
    admin = signed_in("admin")
    id = painting_with_spot(admin)
    _ = add_pigment(admin, "Mixed green", [:aluminum, :copper, :lead])
    earlier = reports_of(found: [:copper])
    admin.send(reporting(id, earlier))
    tab = admin.open_tab("/paintings/{id}/spots/1")
    tab.click("Report findings")

    var is_xrf = true, by_hand = Map<Element, Outcome>(), in_the_rest = Set<Element>()
    for gesture in gestures {
      match gesture {
        :use_xrf | :use_sem_eds => {
          is_xrf = gesture is :use_xrf
          tab.type("Instrument", if is_xrf { "xrf" } else { "sem_eds" })
        }
        :mark(element, outcome) => {
          was = outcome_shown(tab, element)
          tab.click(css(".segmented button:nth-of-type({Int(outcome) + 1})"))
          tab.click(tile_of(element))
          _ = in_the_rest.swap_remove(element)
          if was == outcome { _ = by_hand.swap_remove(element) } else { by_hand[element] = outcome }
        }
        :mark_the_rest => {
          tab.click("Mark the rest absent")
          for element in probes {
            if not by_hand.has(element) { in_the_rest.add(element) }
          }
        }
      }
    }

    var expected = List<Report>()
    for element in probes {
      outcome: Outcome? = match (in_the_rest.has(element), is_xrf, element) {
        (false, _, _) => by_hand.get(element).map(it => copy it)
        (true, true, :aluminum) => :not_testable
        (true, true, :copper) => none
        (true, _, _) => :absent
      }

      expect outcome_shown(tab, element) == outcome
      report = Report { element, outcome: outcome else continue }
      if not (is_xrf and earlier.has(report)) { expected.push(report) }
    }

    tab.click("Report")
    expect standing_reports(admin, id)[1..].sorted_by(report => report.element.number()) == expected
  })
}

const probes: List<Element> = [:aluminum, :copper, :lead]

test "an analyst who marks an element again sends only what's new" {
  play(() => {
    sam = senior("sam")
    id = painting_with_spot(sam)
    sam.send(reporting(id, reports_of(found: [:lead])))
    analyst("ann").send(reporting(id, reports_of(found: [:tin])))
    tab = sam.open_tab("/paintings/{id}/spots/1")
    for target in ["Report findings", "Lead", "Report"] { tab.click(target) }
    expect tab.is_visible("You've already reported all of that.")
    expect tab.is_visible("Your earlier result for lead stands, and won't be repeated.")
    for target in ["Tin", "Report"] { tab.click(target) }
    expect standing_reports(sam, id) == reports_of(found: [:lead, :tin, :tin])
  })
}

test "a note has up to 500 characters, however many bytes they take" {
  play(() => {
    sam = senior("Sam")
    id = painting_with_spot(sam)
    tab = sam.open_tab("/paintings/{id}/spots/1")
    for target in ["Report findings", "Lead"] { tab.click(target) }
    tab.type("Note", "é".repeat(501))
    tab.click("Report")
    expect tab.is_visible("Keep the note to 500 characters.") and record(sam, id).is_empty()
    tab.type("Note", "é".repeat(500))
    tab.click("Report")
    expect newest(sam, id).note == "é".repeat(500)
  })
}

test "a measurement that's half entered is still there after a reload" {
  play(() => {
    sam = senior("sam")
    id = painting_with_spot(sam)
    tab = sam.open_tab("/paintings/{id}/spots/1")
    for target in ["Report findings", "Lead", "Tin"] { tab.click(target) }
    wait(2s)
    tab.reload()
    tab.click("Report")
    expect standing_reports(sam, id) == reports_of(found: [:lead, :tin])
  })
}

test "the next spot begins at the same instrument, which its draft then keeps" {
  play(() => {
    sam = senior("sam")
    id = painting_with_spot(sam)
    tab = sam.open_tab("/paintings/{id}/spots/{mark_spot(sam, id)}")
    tab.click("Report findings")
    tab.type("Instrument", "pixe")
    for target in ["Lead", "Report", "Previous spot", "Report findings", "Tin"] {
      tab.click(target)
    }

    wait(2s)
    tab.reload()
    tab.click("Report")
    expect standing_reports(sam, id) == reports_of(found: [:tin])
      and newest(sam, id).instrument is :pixe
  })
}

test "a measurement is reported once, whatever the network does" {
  play(() => {
    id = painting_with_spot(senior("sam"))
    ann = analyst("ann")
    tab = ann.open_tab("/paintings/{id}/spots/1")
    for target in ["Report findings", "Lead"] { tab.click(target) }
    tab.set_network(each(:lost_request(1), :lost_reply(1), :repeat(5s)))
    tab.click("Report")
    wait(45s)
    expect standing_reports(ann, id) == reports_of(found: [:lead]) and tab.count(css("dialog")) == 0
  })
}

// ## At a spot that has layers

fn open_on(client: TestClient, id: Str, title: Str) -> BrowserTab {
  tab = client.open_tab("/paintings/{id}/spots/1")
  choose(tab, title)
  tab.click("Report findings")
  tab
}

test "'Mark the rest absent' follows the chosen layer, and never opposes one's own find" {
  set_time_limit(2m)
  play(() => {
    Lab { bo, id, .. } = layered_lab()
    copper = reports_of(found: [:copper])
    tab = open_on(bo, id, "Paint")
    tab.type("Instrument", "sem_eds")
    for target in ["Copper", "Report", "Report findings", "Mark the rest absent"] {
      tab.click(target)
    }

    for (choice, expected) in [("{ground}", some(Outcome.absent)), ("{paint}", none), ("", none)] {
      tab.type("Layer", choice)
      expect outcome_shown(tab, :copper) == expected and outcome_shown(tab, :lead) == :absent
    }

    tab.click("Cancel")
    for choice in ["{ground}", "", "{paint}"] {
      tab.click("Report findings")
      expect tab.value("Layer") == "{paint}"
      tab.type("Layer", choice)
      for target in ["Copper", "Report"] { tab.click(target) }
    }

    expect tab.is_visible("You've already reported all of that.")
    tab.click("Cancel")
    for target in ["Withdraw copper, found by SEM-EDS in Ground", "Withdraw"] { tab.click(target) }
    expect standing(bo, id) == observed_in(paint, copper) + observed_in(none, copper)
  })
}

test "one's own findings for the whole spot don't keep the rest of a layer from being absent" {
  play(() => {
    Lab { bo, id, .. } = layered_lab()
    bo.send(reporting(id, reports_of(found: [:calcium], absent: [:mercury])))
    bo.send(reporting(id, reports_of(absent: [:lead]), layer: ground))
    tab = open_on(bo, id, "Paint")
    tab.click("Mark the rest absent")
    expect outcome_shown(tab, :calcium) == :absent and outcome_shown(tab, :mercury) == :absent
    tab.type("Layer", "")
    expect outcome_shown(tab, :calcium) is none and outcome_shown(tab, :mercury) is none
    expect outcome_shown(tab, :lead) == :absent
  })
}

test "the preview keeps to the chosen layer, and says where the other side of a dispute is" {
  play(() => {
    Lab { ann, bo, id, .. } = layered_lab()
    ann.send(reporting(id, reports_of(found: [:calcium]), layer: ground))
    tab = open_on(bo, id, "Paint")
    for target in [role(:button, "Absent"), "Calcium"] { tab.click(target) }
    expect tab.texts(css(".preview p"))
      == ["1 element marked, which would leave 3 of 5 pigments possible in Paint."]
    tab.type("Layer", "")
    expect tab.texts(css(".preview p")) == [
      "1 element marked, which would leave 5 of 5 pigments possible in the whole spot.",
      "This opposes an earlier finding in Ground, and would leave calcium undecided.",
    ]
  })
}

test "an unsent measurement keeps its layer, whatever is viewed afterward" {
  set_time_limit(2m)
  play(() => {
    Lab { bo, id, .. } = layered_lab()
    tab = open_on(bo, id, "Paint")
    is_changed = each(false, true)
    if is_changed { tab.type("Layer", "{ground}") }
    tab.click("Lead")
    wait(2s)
    tab.visit("/paintings/{id}/spots/1")
    tab.reload()
    tab.click("Report")
    layer = if is_changed { ground } else { paint }
    expect standing(bo, id) == observed_in(layer, reports_of(found: [:lead]))
  })
}

test "whatever is entered first, the instrument and the layer that were shown stay with it" {
  set_time_limit(3m)
  first = each("Layer", "Instrument", "Note", "Absent", "Tin", "Mark the rest absent")
  play(() => {
    Lab { bo, id, .. } = layered_lab()
    tab = open_on(bo, id, "Paint")
    tab.type("Instrument", "pixe")
    for target in ["Lead", "Report", "Report findings"] { tab.click(target) }
    match first {
      "Layer" => tab.type("Layer", "{ground}")
      "Instrument" => tab.type("Instrument", "xrf")
      "Note" => tab.type("Note", "Section 4")
      else => tab.click(role(:button, first))
    }

    // Afresh, the dialog would offer XRF and the whole spot.
    wait(2s)
    tab.visit("/paintings/{id}/spots/1")
    tab.reload()
    expect tab.value("Instrument") == if first == "Instrument" { "xrf" } else { "pixe" }
    expect tab.value("Layer") == "{if first == "Layer" { ground } else { paint }}"
  })
}

// ## Changes while the dialog is open

fn correct(client: TestClient, id: Str, from: Details, to: Details) {
  _ = client.send(Server.spots.correct(id, 1, Edit.of(from, to)))
}

fn refusal(tab: BrowserTab) -> Text { tab.texts(css("dialog .form-error")).join(" ") }

const try_again = "Nothing was saved. If your marks still apply, report them again."

// Whether the page has heard of the change, or has been reloaded, makes no difference.
type Meanwhile = nothing | page_catches_up | reload

fn let_pass(tab: BrowserTab, meanwhile: Meanwhile) {
  if meanwhile is not :nothing { wait(15s) }
  if meanwhile is :reload { tab.reload() }
}

test "a measurement is refused once if its spot has moved, and keeps its marks" {
  set_time_limit(3m)
  play(() => {
    Lab { ann, bo, id, .. } = layered_lab()
    tab = open_on(bo, id, "Paint")
    tab.click("Lead")
    correct(ann, id, middle("Sky"), Details { ..middle("Sky"), across: 900 })
    let_pass(tab, each(Meanwhile.all))
    tab.click("Report")
    expect refusal(tab)
      == "Spot 1 has moved from 50% across, 50% down to 90% across, 50% down. {try_again}"
    expect standing(bo, id).is_empty() and outcome_shown(tab, :lead) == :found
    tab.click("Report")
    expect standing(bo, id) == observed_in(paint, reports_of(found: [:lead]))
    expect tab.count(css("dialog")) == 0 and tab.stored_keys(:unsent).is_empty()
  })
}

test "a measurement of a removed layer isn't saved anywhere, until another is chosen" {
  set_time_limit(3m)
  play(() => {
    Lab { sam, ann, bo, id } = layered_lab()
    tab = open_on(bo, id, "Ground")
    tab.click("Calcium")
    ann.send(Server.layers.remove(id, 1, ground, Seen.of("Ground")))
    _ = add_layer(ann, id, "Ground", under: paint)  // That's another, though it has the name.
    for meanwhile in Meanwhile.all {
      let_pass(tab, meanwhile)
      tab.click("Report")
      expect refusal(tab)
        == "The layer “Ground” has been removed. Nothing was saved. Choose another layer or the whole spot, and report again."
      expect standing(bo, id).is_empty() and outcome_shown(tab, :calcium) == :found
    }

    // Changes to other layers don't stop it.
    tab.type("Layer", "{paint}")
    glaze = add_layer(ann, id, "Glaze")
    sam.send(reporting(id, reports_of(found: [:lead]), layer: glaze))
    _ = ann.send(Server.layers.rename(id, 1, 3, Edit.of("Ground", "Size")))
    wait(15s)
    tab.click("Report")
    expect standing(bo, id)[1..] == observed_in(paint, reports_of(found: [:calcium]))
  })
}

test "each change is told, even before the first mark, or if it has been changed back" {
  set_time_limit(3m)
  play(() => {
    Lab { ann, bo, id, .. } = layered_lab()
    tab = open_on(bo, id, "Whole spot")
    correct(ann, id, middle("Sky"), middle("Sea"))
    _ = ann.send(Server.layers.rename(id, 1, paint, Edit.of("Paint", "Glaze")))
    wait(15s)
    tab.type("Layer", "{paint}")
    for target in ["Lead", "Report"] { tab.click(target) }
    expect refusal(tab)
      == "Spot 1 has been renamed from “Sky” to “Sea”. The layer “Paint” has been renamed “Glaze”. {try_again}"

    correct(ann, id, middle("Sea"), middle("Sand"))
    correct(ann, id, middle("Sand"), middle("Sea"))
    tab.click("Report")
    expect refusal(tab) == "Spot 1 has been changed, and then changed back. {try_again}"

    _ = ann.send(Server.layers.rename(id, 1, paint, Edit.of("Glaze", "Size")))
    _ = ann.send(Server.layers.rename(id, 1, paint, Edit.of("Size", "Glaze")))
    tab.click("Report")
    expect refusal(tab) == "The layer “Glaze” has been renamed, and then renamed back. {try_again}"
    expect standing(bo, id).is_empty()

    // A save that alters nothing isn't a change.
    correct(ann, id, middle("Sea"), middle("Sea"))
    _ = ann.send(Server.layers.rename(id, 1, paint, Edit.of("Glaze", "Glaze")))
    tab.click("Report")
    expect standing(bo, id) == observed_in(paint, reports_of(found: [:lead]))
  })
}
