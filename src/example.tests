import test_tabs { css }
import server/scenarios
import ./main { play }
import ./studies
import ./helpers/accounts { analyst, senior }
import ./helpers/library { add_pigment, pigment_named, pigment_names, remove_pigment }
import ./helpers/screen { shown }

with scenarios, test_tabs

test "the first senior scientist can load an example to look around in" {
  play(() => {
    sam = senior("sam")
    tab = sam.open_tab("/")
    tab.click("Load an example")
    expect tab.title() == "Still Life with Lemons and a Jug"

    id = copy sam.send(Server.studies.list(false))[0].painting.id
    expect sam.send(Server.studies.one(id)).spots.map(spot => spot.observations.size)
      == [14, 25, 15, 5, 11, 0]
    expect sam.send(Server.studies.one(id)).set_aside.size == 10
    expect sam.send(Server.pigments.list()).size == 29 and sam.get("/photos/{id}").status() == 200

    tab.click("Spot 2")
    expect shown(tab, "Blue paint").marked == ["Ultramarine"]
    expect shown(tab, "Ground").marked == ["Chalk"] and shown(tab, "Whole spot").warnings.is_empty()
  })
}

// README.md walks through this.
test "at the example's wall, iron and manganese by MA-XRF leave four pigments, and mark umber" {
  set_time_limit(2m)
  play(() => {
    id = senior("Sam").send(Server.example.load())
    tab = analyst("Bo").open_tab("/paintings/{id}/spots/6")
    for target in ["Report findings", "Iron", "Manganese", "Mark the rest absent"] {
      tab.click(target)
    }

    previews: List<(Text, List<Text>, Text)> = [
      ("xrf", ["Na", "Al"], "4 of 19"),
      ("pixe", [], "3 of 19"),
      ("macro_xrf", ["Na", "Al", "Si"], "4 of 19"),
    ]
    for (instrument, not_testable, left) in previews {
      tab.type("Instrument", instrument)
      expect tab.texts(css(".periodic-table .not_testable")) == not_testable
      expect tab.texts(css(".preview strong")) == [left]
    }

    tab.click("Report")
    expect tab.is_visible("4 of 19 pigments still possible")
    expect tab.texts(css(":is(.pigments, .unlinked) .pigment-label")).sorted()
      == ["Madder lake", "Red ocher", "Umber", "Yellow ocher"]
    expect tab.texts(css(".marked .pigment-label")) == ["Umber"]
    expect tab.texts(css(".suggestion strong")) == ["Aluminum"]
    expect tab.has_text(css(".next-test"), "It wasn't testable for Bo (MA-XRF).")
  })
}

test "the example uses the lab's own pigments, and one that's entered again is a candidate" {
  play(() => {
    sam = senior("Sam")
    _ = add_pigment(sam, "ZINC white", [:zinc, :oxygen])
    _ = add_pigment(sam, "Chalk", [:calcium, :carbon])
    id = sam.send(Server.example.load())
    expect pigment_names(sam).size == 29
    expect pigment_named(sam, "Chalk").elements == [Element.calcium, :carbon]
    set_aside = sam.send(Server.studies.one(id)).set_aside
    expect set_aside.size == 10 and set_aside.any(it => it.name == "ZINC white")

    remove_pigment(sam, "Viridian")
    _ = add_pigment(sam, "Viridian", [:chromium])
    study = sam.send(Server.studies.one(id))
    expect study.candidates.size == 20 and study.candidates.any(it => it.name == "Viridian")
    expect study.set_aside.size == 9
  })
}
