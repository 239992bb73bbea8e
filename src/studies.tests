// How the gallery, the list of spots and the palette add a whole painting up.
import test_tabs { BrowserTab, css, in_row }
import server/scenarios { TestClient }
import ../share/reasoning { reports_of }
import ./main { play }
import ./pigments
import ./helpers/accounts { senior }
import ./helpers/lab { mark_spot, small_study }
import ./helpers/measurements { reporting, withdraw_newest }

with scenarios, test_tabs

// Spot 1 has tin, and one withdrawn finding. Spot 2 has two unexplained elements and an undecided
// one, and spot 3 has no findings.
fn three_spots(sam: TestClient) -> Text {
  id = small_study(sam)
  sam.send(reporting(id, reports_of(absent: [:lead])))
  withdraw_newest(sam, id)
  sam.send(reporting(id, reports_of(found: [:lead, :tin], absent: [:copper, :mercury])))
  second = mark_spot(sam, id, "Sea")
  sam.send(reporting(id, reports_of(found: [:zinc, :barium, :sulfur], absent: [:tin]), at: second))
  sam.send(reporting(id, reports_of(absent: [:sulfur]), instrument: :pixe, at: second))
  _ = mark_spot(sam, id, "Sand")
  id
}

fn standings(tab: BrowserTab, pigment: Str) -> List<Text> {
  [2, 3, 4].map(column => tab.name_of(in_row(pigment, css("td:nth-child({column}) .standing"))))
}

test "the gallery, the list of spots and the palette each add a painting up" {
  play(() => {
    sam = senior("sam")
    _ = three_spots(sam)
    tab = sam.open_tab("/")
    expect tab.texts(css(".tally > *")) == ["3 spots, 9 findings", "1 undecided", "2 unexplained"]

    tab.click("Lemons")
    expect tab.texts(css(".spots small"))
      == ["3 of 5 possible", "4 of 5 possible", "No findings yet"]
    expect tab.texts(css(".spots .symbol")) == ["Pb", "Sn", "Ba", "Zn"]
    expect tab.texts(css(".spots .pigment-label")) == ["Lead-tin yellow"]
    expect tab.texts(css(".spots .badge")) == ["Undecided: sulfur", "Unexplained: barium and zinc"]
    expect tab.texts(css("a.pin.unexplained")) == ["2"]
      and tab.texts(css("a.pin.no_findings")) == ["3"]

    expect tab.texts(css("td .pigment-label"))
      == ["Lead-tin yellow", "Lead white", "Orpiment", "Azurite", "Vermilion"]
    expect standings(tab, "Lead-tin yellow")
      == ["Alone explains a finding", "Ruled out", "Not ruled out"]
    expect standings(tab, "Lead white")
      == ["Could explain a finding", "Not ruled out", "Not ruled out"]
    expect standings(tab, "Vermilion") == ["Ruled out", "Not ruled out", "Not ruled out"]
  })
}

test "no screen counts a pigment that's set aside" {
  play(() => {
    sam = senior("sam")
    id = small_study(sam)
    for pigment in sam.send(Server.pigments.list()) {
      if pigment.name == "Azurite" or pigment.name == "Lead-tin yellow" {
        sam.send(Server.paintings.set_candidate(pigment.id, id, false))
      }
    }

    sam.send(reporting(id, reports_of(found: [:lead, :copper])))
    tab = sam.open_tab("/")
    expect tab.texts(css(".tally > *")) == ["1 spot, 2 findings", "1 unexplained"]

    tab.click("Lemons")
    expect tab.texts(css(".spots small")) == ["3 of 3 possible"]
    expect tab.texts(css(".spots .pigment-label")) == ["Lead white"]
    expect tab.texts(css(".pin.unexplained")) == ["1", "1"]  // on the picture, and in the list
    expect tab.texts(css("td .pigment-label")) == ["Lead white", "Orpiment", "Vermilion"]
    expect tab.name_of(in_row("Lead white", css(".standing"))) == "Alone explains a finding"

    tab.click("Spot 1")
    expect tab.has_text(css(".suggestion"), "that rules out 1 of the 3.")
    expect tab.texts(css(".mixture .pigment-label")) == ["Lead white"]
    tab.click("Report findings")
    expect tab.texts(css(".preview strong")) == ["3 of 3"]
  })
}
