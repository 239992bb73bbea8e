// The report dialog at a spot that has layers.
import calls { Edit, Seen }
import test_tabs { BrowserTab, css, role }
import server/scenarios { TestClient, wait }
import ../share/reasoning { Outcome, reports_of }
import ../share/strata { observed_in }
import ./layers
import ./main { play }
import ./spots { Details }
import ./helpers/lab { Lab, add_layer, ground, layered_lab, middle, paint }
import ./helpers/measurements { reporting, standing }
import ./helpers/screen { choose, outcome_shown }

with scenarios, test_tabs

fn open_on(client: TestClient, id: Str, title: Str) -> BrowserTab {
  tab = client.open_tab("/paintings/{id}/spots/1")
  choose(tab, title)
  tab.click("Report findings")
  tab
}

test "'Mark the rest absent' follows the chosen layer, and never opposes one's own find" {
  set_time_limit(2m)
  play(() => {
    Lab { bo, id, .. } = layered_lab()
    copper = reports_of(found: [:copper])
    tab = open_on(bo, id, "Paint")
    tab.type("Instrument", "sem_eds")
    for target in ["Copper", "Report", "Report findings", "Mark the rest absent"] {
      tab.click(target)
    }

    for (choice, expected) in [("{ground}", some(Outcome.absent)), ("{paint}", none), ("", none)] {
      tab.type("Layer", choice)
      expect outcome_shown(tab, :copper) == expected and outcome_shown(tab, :lead) == :absent
    }

    tab.click("Cancel")
    for choice in ["{ground}", "", "{paint}"] {
      tab.click("Report findings")
      expect tab.value("Layer") == "{paint}"
      tab.type("Layer", choice)
      for target in ["Copper", "Report"] { tab.click(target) }
    }

    expect tab.is_visible("You've already reported all of that.")
    tab.click("Cancel")
    for target in ["Withdraw copper, found by SEM-EDS in Ground", "Withdraw"] { tab.click(target) }
    expect standing(bo, id) == observed_in(paint, copper) + observed_in(none, copper)
  })
}

test "one's own findings for the whole spot don't keep the rest of a layer from being absent" {
  play(() => {
    Lab { bo, id, .. } = layered_lab()
    bo.send(reporting(id, reports_of(found: [:calcium], absent: [:mercury])))
    bo.send(reporting(id, reports_of(absent: [:lead]), layer: ground))
    tab = open_on(bo, id, "Paint")
    tab.click("Mark the rest absent")
    expect outcome_shown(tab, :calcium) == :absent and outcome_shown(tab, :mercury) == :absent
    tab.type("Layer", "")
    expect outcome_shown(tab, :calcium) is none and outcome_shown(tab, :mercury) is none
    expect outcome_shown(tab, :lead) == :absent
  })
}

test "the preview keeps to the chosen layer, and says where the other side of a dispute is" {
  play(() => {
    Lab { ann, bo, id, .. } = layered_lab()
    ann.send(reporting(id, reports_of(found: [:calcium]), layer: ground))
    tab = open_on(bo, id, "Paint")
    for target in [role(:button, "Absent"), "Calcium"] { tab.click(target) }
    expect tab.texts(css(".preview p"))
      == ["1 element marked, which would leave 3 of 5 pigments possible in Paint."]
    tab.type("Layer", "")
    expect tab.texts(css(".preview p")) == [
      "1 element marked, which would leave 5 of 5 pigments possible in the whole spot.",
      "This opposes an earlier finding in Ground, and would leave calcium undecided.",
    ]
  })
}

test "an unsent measurement keeps its layer, whatever is viewed afterward" {
  set_time_limit(2m)
  play(() => {
    Lab { bo, id, .. } = layered_lab()
    tab = open_on(bo, id, "Paint")
    is_changed = each(false, true)
    if is_changed { tab.type("Layer", "{ground}") }
    tab.click("Lead")
    wait(2s)
    tab.visit("/paintings/{id}/spots/1")
    tab.reload()
    tab.click("Report")
    layer = if is_changed { ground } else { paint }
    expect standing(bo, id) == observed_in(layer, reports_of(found: [:lead]))
  })
}

// ## Changes while the dialog is open

fn correct(client: TestClient, id: Str, from: Details, to: Details) {
  _ = client.send(Server.spots.correct(id, 1, Edit.of(from, to)))
}

fn refusal(tab: BrowserTab) -> Text { tab.texts(css("dialog .form-error")).join(" ") }

const try_again = "Nothing was saved. If your marks still apply, report them again."

// Whether the page has heard of the change, or has been reloaded, makes no difference.
type Meanwhile = nothing | page_catches_up | reload

fn let_pass(tab: BrowserTab, meanwhile: Meanwhile) {
  if meanwhile is not :nothing { wait(15s) }
  if meanwhile is :reload { tab.reload() }
}

test "a measurement is refused once if its spot has moved, and keeps its marks" {
  set_time_limit(3m)
  play(() => {
    Lab { ann, bo, id, .. } = layered_lab()
    tab = open_on(bo, id, "Paint")
    tab.click("Lead")
    correct(ann, id, middle("Sky"), Details { ..middle("Sky"), across: 900 })
    let_pass(tab, each(Meanwhile.all))
    tab.click("Report")
    expect refusal(tab)
      == "Spot 1 has moved from 50% across, 50% down to 90% across, 50% down. {try_again}"
    expect standing(bo, id).is_empty() and outcome_shown(tab, :lead) == :found
    tab.click("Report")
    expect standing(bo, id) == observed_in(paint, reports_of(found: [:lead]))
    expect tab.count(css("dialog")) == 0 and tab.stored_keys(:unsent).is_empty()
  })
}

test "a measurement of a removed layer isn't saved anywhere, until another is chosen" {
  set_time_limit(3m)
  play(() => {
    Lab { sam, ann, bo, id } = layered_lab()
    tab = open_on(bo, id, "Ground")
    tab.click("Calcium")
    ann.send(Server.layers.remove(id, 1, ground, Seen.of("Ground")))
    _ = add_layer(ann, id, "Ground", under: paint)  // That's another, though it has the name.
    for meanwhile in Meanwhile.all {
      let_pass(tab, meanwhile)
      tab.click("Report")
      expect refusal(tab)
        == "The layer “Ground” has been removed. Nothing was saved. Choose another layer or the whole spot, and report again."
      expect standing(bo, id).is_empty() and outcome_shown(tab, :calcium) == :found
    }

    // Changes to other layers don't stop it.
    tab.type("Layer", "{paint}")
    glaze = add_layer(ann, id, "Glaze")
    sam.send(reporting(id, reports_of(found: [:lead]), layer: glaze))
    _ = ann.send(Server.layers.rename(id, 1, 3, Edit.of("Ground", "Size")))
    wait(15s)
    tab.click("Report")
    expect standing(bo, id)[1..] == observed_in(paint, reports_of(found: [:calcium]))
  })
}

test "each change is told, even before the first mark, or if it has been changed back" {
  set_time_limit(3m)
  play(() => {
    Lab { ann, bo, id, .. } = layered_lab()
    tab = open_on(bo, id, "Whole spot")
    correct(ann, id, middle("Sky"), middle("Sea"))
    _ = ann.send(Server.layers.rename(id, 1, paint, Edit.of("Paint", "Glaze")))
    wait(15s)
    tab.type("Layer", "{paint}")
    for target in ["Lead", "Report"] { tab.click(target) }
    expect refusal(tab)
      == "Spot 1 has been renamed from “Sky” to “Sea”. The layer “Paint” has been renamed “Glaze”. {try_again}"

    correct(ann, id, middle("Sea"), middle("Sand"))
    correct(ann, id, middle("Sand"), middle("Sea"))
    tab.click("Report")
    expect refusal(tab) == "Spot 1 has been changed, and then changed back. {try_again}"

    _ = ann.send(Server.layers.rename(id, 1, paint, Edit.of("Glaze", "Size")))
    _ = ann.send(Server.layers.rename(id, 1, paint, Edit.of("Size", "Glaze")))
    tab.click("Report")
    expect refusal(tab) == "The layer “Glaze” has been renamed, and then renamed back. {try_again}"
    expect standing(bo, id).is_empty()

    // A save that alters nothing isn't a change.
    correct(ann, id, middle("Sea"), middle("Sea"))
    _ = ann.send(Server.layers.rename(id, 1, paint, Edit.of("Glaze", "Glaze")))
    tab.click("Report")
    expect standing(bo, id) == observed_in(paint, reports_of(found: [:lead]))
  })
}
