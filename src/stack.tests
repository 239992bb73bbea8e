// These read back what the page concludes at a spot that has layers. The answers are the ticket's.
import calls { Seen }
import test_tabs { BrowserTab, becomes_true, css, in_row }
import server/scenarios
import ../share/reasoning { reports_of }
import ./layers
import ./main { play }
import ./helpers/accounts { analyst, senior }
import ./helpers/lab { Lab, add_layer, ground, layer_names, layered_lab, paint, painting_with_spot }
import ./helpers/measurements { reporting, withdraw_from }
import ./helpers/screen { Shown, band, choose, shown, tally }

with scenarios, test_tabs

fn suggested(tab: BrowserTab) -> List<Text> { tab.texts(css(".suggestion strong")) }

test "XRF's calcium is in the ground, and its absence from the paint disputes nothing" {
  set_time_limit(2m)
  play(() => {
    Lab { ann, bo, id, .. } = layered_lab()
    ann.send(reporting(id, reports_of(found: [:lead, :copper, :calcium], absent: [:mercury])))
    bo.send(reporting(id, reports_of(found: [:lead, :copper], absent: [:calcium]), layer: paint))
    tab = ann.open_tab("/paintings/{id}/spots/1")
    blue_and_white: List<Text> = ["Azurite", "Lead white"]
    expect shown(tab, "Paint")
      == Shown { ruled_out: ["Chalk", "Gypsum", "Vermilion"], marked: blue_and_white }
    expect tab.texts(css(".mixture .pigment-label")).sorted() == blue_and_white
    expect shown(tab, "Ground") == Shown { ruled_out: ["Vermilion"] }
    expect tab.count(css(".diagram")) == 0 and suggested(tab) == ["Calcium"]
    expect shown(tab, "Whole spot") == Shown { ruled_out: ["Vermilion"], marked: blue_and_white }
    expect suggested(tab) == ["Sulfur"]
    expect tab.texts(css(".not-placed")) == ["Found, but not placed in a layer: calcium."]
    expect band(tab, 2) == ["Paint", "Pb", "Cu", "Azurite", "Lead white"]
    expect band(tab, 3) == ["Ground", "No findings yet"]

    chalky = reports_of(found: [:calcium], absent: [:lead, :copper, :sulfur])
    bo.send(reporting(id, chalky, layer: ground))
    tab.reload()
    expect shown(tab, "Ground")
      == Shown { ruled_out: ["Azurite", "Gypsum", "Lead white", "Vermilion"], marked: ["Chalk"] }
    expect shown(tab, "Whole spot").ruled_out == ["Vermilion"]
      and tab.count(css(".not-placed")) == 0
    expect tab.texts(css(".batch .layer")) == ["Ground", "Paint", "Whole spot"]

    tab.click("Lemons")
    expect tab.texts(css("th")) == ["Pigment", "Spot 1", "1: Paint", "1: Ground"]
    expect [2, 3, 4].map(at => tab.name_of(in_row("Chalk", css("td:nth-child({at}) .standing"))))
      == ["Could explain a finding", "Ruled out", "Alone explains a finding"]
    expect tally(ann) == ["1 spot, 11 findings"]
  })
}

test "an absence for the whole spot opposes a layer's find, and otherwise holds in every layer" {
  set_time_limit(2m)
  play(() => {
    Lab { sam, ann, bo, id } = layered_lab()
    titles: List<Text> = ["Whole spot", "Paint", "Ground"]
    (disputed, untested) = (Shown { warnings: ["Mercury is undecided"] }, Shown {})
    ann.send(reporting(id, reports_of(absent: [:mercury])))
    bo.send(reporting(id, reports_of(found: [:mercury]), layer: paint))
    tab = ann.open_tab("/paintings/{id}/spots/1")
    expect titles.map(it => shown(tab, it)) == [disputed, disputed, untested]
    expect tab.texts(css(".runners-up .symbol")).has("Hg")
    choose(tab, "Paint")
    expect tab.has_text(
      css(".alert"),
      "Found by Bo (XRF) in Paint, but absent for Ann (XRF) in the whole spot.",
    )
    expect tally(ann) == ["1 spot, 2 findings", "1 undecided"]

    withdraw_from(bo, id, paint)
    tab.reload()
    expect titles.all(it => shown(tab, it) == Shown { ruled_out: ["Vermilion"] })

    sam.send(reporting(id, reports_of(found: [:mercury])))
    tab.reload()
    expect titles.map(it => shown(tab, it)) == [disputed, untested, untested]
  })
}

test "a dispute in one layer stays there, and still shows on the pin" {
  set_time_limit(2m)
  play(() => {
    Lab { sam, ann, bo, id } = layered_lab()
    titles: List<Text> = ["Whole spot", "Paint", "Ground"]
    (disputed, marked) =
      (Shown { warnings: ["Copper is undecided"] }, Shown { marked: ["Azurite"] })
    ann.send(reporting(id, reports_of(found: [:copper]), layer: paint))
    bo.send(reporting(id, reports_of(absent: [:copper]), layer: paint))
    tab = ann.open_tab("/paintings/{id}/spots/1")
    expect titles.map(it => shown(tab, it)) == [disputed, disputed, Shown {}]

    sam.send(reporting(id, reports_of(found: [:copper]), layer: ground))
    tab.reload()
    expect titles.map(it => shown(tab, it)) == [marked, disputed, marked]
    expect band(tab, 2) == ["Paint", "Undecided: copper"]
    choose(tab, "Paint")
    expect tab.has_text(
      css(".alert"),
      "Found by Ann (XRF) in Paint, but absent for Bo (XRF) in Paint.",
    )
    tab.click("Lemons")
    expect tab.texts(css(".pin.undecided")) == ["1", "1"]
    expect tab.texts(css(".spots .badge")) == ["Undecided in Paint: copper"]
    expect tally(ann) == ["1 spot, 3 findings", "1 undecided"]
  })
}

test "what's unexplained in any layer is counted, once for the spot" {
  set_time_limit(2m)
  play(() => {
    Lab { bo, id, .. } = layered_lab()
    bo.send(reporting(id, reports_of(found: [:mercury], absent: [:sulfur]), layer: paint))
    tab = bo.open_tab("/paintings/{id}/spots/1")
    mercury_flag = "Mercury was found in Paint, but no candidate explains it"
    expect shown(tab, "Whole spot") == Shown { warnings: [mercury_flag] }
    choose(tab, "Paint")
    expect tab.texts(css(".alert div > *")) == [
      mercury_flag,
      "Vermilion contains it, but is ruled out by the absence of sulfur in Paint.",
    ]
    expect band(tab, 2) == ["Paint", "Hg", "Unexplained: mercury"]
    expect tab.texts(css("a.pin.unexplained")) == ["1"]
    expect tally(bo) == ["1 spot, 2 findings", "1 unexplained"]

    for layer in [paint, ground] {
      bo.send(reporting(id, reports_of(found: [:titanium]), layer: layer))
    }

    tab.reload()
    expect shown(tab, "Whole spot").warnings
      == [mercury_flag, "Titanium was found in Paint and in Ground, but no candidate explains it"]
    expect shown(tab, "Paint").warnings.size == 2 and shown(tab, "Ground").warnings.size == 1
    tab.click("Lemons")
    expect tab.texts(css(".spots .badge"))
      == ["Unexplained in Paint: mercury and titanium", "Unexplained in Ground: titanium"]
    expect tally(bo) == ["1 spot, 4 findings", "2 unexplained"]
  })
}

fn add_by_form(tab: BrowserTab, name: Str, position: Str? = none) {
  tab.click("Add a layer")
  tab.type("Name", name)
  if position is some(under) { tab.type("Position", under) }
  tab.click("Add the layer")
}

test "layers are added, renamed and removed on the spot's page" {
  set_time_limit(2m)
  play(() => {
    (ann, bo) = (analyst("Ann"), analyst("Bo"))
    id = painting_with_spot(senior("Sam"))
    tab = ann.open_tab("/paintings/{id}/spots/1")
    for name in ["Paint", "Ground"] { add_by_form(tab, name) }
    add_by_form(tab, "Underpaint", position: "{paint}")
    add_by_form(tab, "Glaze", position: "")
    expect tab.texts(css("[role=tab] .name"))
      == ["Whole spot", "Glaze", "Paint", "Underpaint", "Ground"]
    add_by_form(tab, " paint ")
    expect tab.is_visible("This spot already has a layer named “Paint”.")
    tab.click("Cancel")

    choose(tab, "Underpaint")
    for target in ["Manage the layer", "Rename the layer"] { tab.click(target) }
    tab.type("Name", "GROUND")
    tab.click("Save")
    expect tab.has_text(css("dialog"), "This spot already has a layer named “Ground”.")
    tab.type("Name", "Undercoat")
    tab.click("Save")
    choose(tab, "Glaze")
    for target in ["Manage the layer", "Remove the layer", "Remove"] { tab.click(target) }
    expect layer_names(bo, id) == ["Paint", "Undercoat", "Ground"]
    expect tab.count(css(".corrections")) == 0

    ann.send(reporting(id, reports_of(found: [:lead]), layer: paint))
    bo.send(reporting(id, reports_of(found: [:lead]), layer: ground))
    tab.reload()
    choose(tab, "Ground")
    expect not tab.is_visible("Manage the layer")
    choose(tab, "Paint")
    tab.click("Manage the layer")
    expect tab.is_visible("Rename the layer") and not tab.is_visible("Remove the layer")
  })
}

test "the chosen layer outlasts a reload, and gives way to the whole spot if it's removed" {
  play(() => {
    Lab { ann, bo, id, .. } = layered_lab()
    tab = bo.open_tab("/paintings/{id}/spots/1")
    choose(tab, "Ground")
    tab.reload()
    expect tab.texts(css(".viewing")) == ["Ground"]
    ann.send(Server.layers.remove(id, 1, ground, Seen.of("Ground")))
    expect becomes_true(15s, () => tab.texts(css(".viewing")) == ["Whole spot"])
  })
}

test "on a phone, the tallest stack leaves a layer's conclusions in sight" {
  set_time_limit(2m)
  play(() => {
    Lab { bo, id, .. } = layered_lab()
    for i in 1..=18 {
      _ = add_layer(bo, id, "{i.zero_pad(2)}{"W".repeat(98)}", under: ground)
    }

    bo.send(reporting(id, reports_of(found: [:lead]), layer: paint))
    tab = bo.open_tab("/paintings/{id}/spots/1")
    tab.resize(390, 800)
    expect shown(tab, "Paint") == Shown { marked: ["Lead white"] }
    heading = tab.bounding_box(css(".viewing"))
    expect heading.y + heading.height < 740.0 and not tab.overflows_horizontally(css("main"))
  })
}
