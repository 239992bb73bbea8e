// The report dialog at a spot that has layers.
import test_tabs { BrowserTab, css, role }
import server/scenarios { TestClient, wait }
import ../share/reasoning { Outcome, reports_of }
import ../share/strata { Observation, observed_in }
import ./findings { outcome_shown, reporting }
import ./layers { Lab, ground, layered_lab, paint }
import ./main { play }
import ./stack { choose }
import ./studies

with scenarios, test_tabs

fn open_on(client: TestClient, id: Str, title: Str) -> BrowserTab {
  tab = client.open_tab("/paintings/{id}/spots/1")
  choose(tab, title)
  tab.click("Report findings")
  tab
}

fn saved(client: TestClient, id: Str) -> List<Observation> {
  copy client.send(Server.studies.one(id)).spots[0].observations
}

test "'Mark the rest absent' follows the chosen layer, and never opposes one's own find" {
  set_time_limit(2m)
  play(() => {
    Lab { bo, id, .. } = layered_lab()
    copper = reports_of(found: [:copper])
    tab = open_on(bo, id, "Paint")
    tab.type("Instrument", "sem_eds")
    for target in ["Copper", "Report", "Report findings", "Mark the rest absent"] {
      tab.click(target)
    }

    for (choice, expected) in [("{ground}", some(Outcome.absent)), ("{paint}", none), ("", none)] {
      tab.type("Layer", choice)
      expect outcome_shown(tab, :copper) == expected and outcome_shown(tab, :lead) == :absent
    }

    tab.click("Cancel")
    for choice in ["{ground}", "", "{paint}"] {
      tab.click("Report findings")
      expect tab.value("Layer") == "{paint}"
      tab.type("Layer", choice)
      for target in ["Copper", "Report"] { tab.click(target) }
    }

    expect tab.is_visible("You've already reported all of that.")
    tab.click("Cancel")
    for target in ["Withdraw copper, found by SEM-EDS in Ground", "Withdraw"] { tab.click(target) }
    expect saved(bo, id) == observed_in(paint, copper) + observed_in(none, copper)
  })
}

test "one's own findings for the whole spot don't keep the rest of a layer from being absent" {
  play(() => {
    Lab { bo, id, .. } = layered_lab()
    bo.send(reporting(id, reports_of(found: [:calcium], absent: [:mercury])))
    bo.send(reporting(id, reports_of(absent: [:lead]), layer: ground))
    tab = open_on(bo, id, "Paint")
    tab.click("Mark the rest absent")
    expect outcome_shown(tab, :calcium) == :absent and outcome_shown(tab, :mercury) == :absent
    tab.type("Layer", "")
    expect outcome_shown(tab, :calcium) is none and outcome_shown(tab, :mercury) is none
    expect outcome_shown(tab, :lead) == :absent
  })
}

test "the preview keeps to the chosen layer, and says where the other side of a dispute is" {
  play(() => {
    Lab { ann, bo, id, .. } = layered_lab()
    ann.send(reporting(id, reports_of(found: [:calcium]), layer: ground))
    tab = open_on(bo, id, "Paint")
    for target in [role(:button, "Absent"), "Calcium"] { tab.click(target) }
    expect tab.texts(css(".preview p"))
      == ["1 element marked, which would leave 3 of 5 pigments possible in Paint."]
    tab.type("Layer", "")
    expect tab.texts(css(".preview p")) == [
      "1 element marked, which would leave 5 of 5 pigments possible in the whole spot.",
      "This opposes an earlier finding in Ground, and would leave calcium undecided.",
    ]
  })
}

test "an unsent measurement keeps its layer, whatever is viewed afterward" {
  set_time_limit(2m)
  play(() => {
    Lab { bo, id, .. } = layered_lab()
    tab = open_on(bo, id, "Paint")
    is_changed = each(false, true)
    if is_changed { tab.type("Layer", "{ground}") }
    tab.click("Lead")
    wait(2s)
    tab.visit("/paintings/{id}/spots/1")
    tab.reload()
    tab.click("Report")
    layer = if is_changed { ground } else { paint }
    expect saved(bo, id) == observed_in(layer, reports_of(found: [:lead]))
  })
}
