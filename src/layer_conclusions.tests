// These read back what the page concludes at a spot that has layers, and compare it with answers
// that were worked out by hand.
import test_tabs { BrowserTab, becomes_true, css, in_row }
import server/scenarios { TestClient }
import ../share/reasoning { Report, reports_of }
import ./example
import ./layers { NewLayer }
import ./main { play }
import ./paintings
import ./state { LayerName }
import ./helpers/accounts { senior }
import ./helpers/lab { Lab, add_layer, ground, layered_lab, mark_spot, paint }
import ./helpers/library { add_pigment }
import ./helpers/measurements { reporting, withdraw_from }
import ./helpers/screen { Shown, band, choose, drawn_links, shown, tally }

with scenarios, test_tabs

const mercury_flag = "Mercury was found in Paint, but no candidate explains it"

fn suggested(tab: BrowserTab) -> List<Text> { tab.texts(css(".suggestion strong")) }

test "XRF's calcium is in the ground, and its absence from the paint disputes nothing" {
  set_time_limit(2m)
  play(() => {
    Lab { ann, bo, id, .. } = layered_lab()
    ann.send(reporting(id, reports_of(found: [:lead, :copper, :calcium], absent: [:mercury])))
    bo.send(reporting(id, reports_of(found: [:lead, :copper], absent: [:calcium]), layer: paint))
    tab = ann.open_tab("/paintings/{id}/spots/1")
    blue_and_white: List<Text> = ["Azurite", "Lead white"]
    expect shown(tab, "Paint")
      == Shown { ruled_out: ["Chalk", "Gypsum", "Vermilion"], marked: blue_and_white }
    expect tab.texts(css(".mixture .pigment-label")).sorted() == blue_and_white
    expect shown(tab, "Ground") == Shown { ruled_out: ["Vermilion"] }
    expect tab.count(css(".diagram")) == 0 and suggested(tab) == ["Calcium"]
    expect shown(tab, "Whole spot") == Shown { ruled_out: ["Vermilion"], marked: blue_and_white }
    expect suggested(tab) == ["Sulfur"]
    expect tab.texts(css(".not-placed")) == ["Found, but not placed in a layer: calcium."]
    expect band(tab, 2) == ["Paint", "Pb", "Cu", "Azurite", "Lead white"]
    expect band(tab, 3) == ["Ground", "No findings yet"]

    chalky = reports_of(found: [:calcium], absent: [:lead, :copper, :sulfur])
    bo.send(reporting(id, chalky, layer: ground))
    tab.reload()
    expect shown(tab, "Ground")
      == Shown { ruled_out: ["Azurite", "Gypsum", "Lead white", "Vermilion"], marked: ["Chalk"] }
    expect shown(tab, "Whole spot").ruled_out == ["Vermilion"]
      and tab.count(css(".not-placed")) == 0
    expect tab.texts(css(".measurement .layer")) == ["Ground", "Paint", "Whole spot"]

    tab.click("Lemons")
    expect tab.texts(css("th")) == ["Pigment", "Spot 1", "1: Paint", "1: Ground"]
    expect [2, 3, 4].map(at => tab.name_of(in_row("Chalk", css("td:nth-child({at}) .standing"))))
      == ["Could explain a finding", "Ruled out", "Alone explains a finding"]
    expect tally(ann) == ["1 spot, 11 findings"]
  })
}

test "an absence for the whole spot opposes a layer's find, and otherwise holds in every layer" {
  set_time_limit(2m)
  play(() => {
    Lab { sam, ann, bo, id } = layered_lab()
    titles: List<Text> = ["Whole spot", "Paint", "Ground"]
    (disputed, untested) = (Shown { warnings: ["Mercury is undecided"] }, Shown {})
    ann.send(reporting(id, reports_of(absent: [:mercury])))
    bo.send(reporting(id, reports_of(found: [:mercury]), layer: paint))
    tab = ann.open_tab("/paintings/{id}/spots/1")
    expect titles.map(it => shown(tab, it)) == [disputed, disputed, untested]
    expect tab.texts(css(".runners-up .symbol")).has("Hg")
    choose(tab, "Paint")
    expect tab.has_text(
      css(".alert"),
      "Found by Bo (XRF) in Paint, but absent for Ann (XRF) in the whole spot.",
    )
    expect tally(ann) == ["1 spot, 2 findings", "1 undecided"]

    withdraw_from(bo, id, paint)
    tab.reload()
    expect titles.all(it => shown(tab, it) == Shown { ruled_out: ["Vermilion"] })

    sam.send(reporting(id, reports_of(found: [:mercury])))
    tab.reload()
    expect titles.map(it => shown(tab, it)) == [disputed, untested, untested]
  })
}

test "a dispute in one layer stays there, and still shows on the pin" {
  set_time_limit(2m)
  play(() => {
    Lab { sam, ann, bo, id } = layered_lab()
    titles: List<Text> = ["Whole spot", "Paint", "Ground"]
    (disputed, marked) =
      (Shown { warnings: ["Copper is undecided"] }, Shown { marked: ["Azurite"] })
    ann.send(reporting(id, reports_of(found: [:copper]), layer: paint))
    bo.send(reporting(id, reports_of(absent: [:copper]), layer: paint))
    tab = ann.open_tab("/paintings/{id}/spots/1")
    expect titles.map(it => shown(tab, it)) == [disputed, disputed, Shown {}]

    sam.send(reporting(id, reports_of(found: [:copper]), layer: ground))
    tab.reload()
    expect titles.map(it => shown(tab, it)) == [marked, disputed, marked]
    expect band(tab, 2) == ["Paint", "Undecided: copper"]
    choose(tab, "Paint")
    expect tab.has_text(
      css(".alert"),
      "Found by Ann (XRF) in Paint, but absent for Bo (XRF) in Paint.",
    )
    tab.click("Lemons")
    expect tab.texts(css(".pin.undecided")) == ["1", "1"]
    expect tab.texts(css(".spots .badge")) == ["Undecided in Paint: copper"]
    expect tally(ann) == ["1 spot, 3 findings", "1 undecided"]
  })
}

test "what's unexplained in any layer is counted, once for the spot" {
  set_time_limit(2m)
  play(() => {
    Lab { bo, id, .. } = layered_lab()
    bo.send(reporting(id, reports_of(found: [:mercury], absent: [:sulfur]), layer: paint))
    tab = bo.open_tab("/paintings/{id}/spots/1")
    expect shown(tab, "Whole spot") == Shown { warnings: [mercury_flag] }
    choose(tab, "Paint")
    expect tab.texts(css(".alert div > *")) == [
      mercury_flag,
      "Vermilion contains it, but is ruled out by the absence of sulfur in Paint.",
    ]
    expect band(tab, 2) == ["Paint", "Hg", "Unexplained: mercury"]
    expect tab.texts(css("a.pin.unexplained")) == ["1"]
    expect tally(bo) == ["1 spot, 2 findings", "1 unexplained"]

    for layer in [paint, ground] {
      bo.send(reporting(id, reports_of(found: [:titanium]), layer: layer))
    }

    tab.reload()
    expect shown(tab, "Whole spot").warnings
      == [mercury_flag, "Titanium was found in Paint and in Ground, but no candidate explains it"]
    expect shown(tab, "Paint").warnings.size == 2 and shown(tab, "Ground").warnings.size == 1
    tab.click("Lemons")
    expect tab.texts(css(".spots .badge"))
      == ["Unexplained in Paint: mercury and titanium", "Unexplained in Ground: titanium"]
    expect tally(bo) == ["1 spot, 4 findings", "2 unexplained"]
  })
}

test "a layer's advice follows the library, and says if its element is too light for XRF" {
  play(() => {
    Lab { sam, bo, id, .. } = layered_lab()
    only_lead = reports_of(found: [:lead], absent: [:calcium, :copper, :mercury])
    bo.send(reporting(id, only_lead, layer: paint))
    tab = bo.open_tab("/paintings/{id}/spots/1")
    choose(tab, "Paint")
    expect tab.has_text(css(".next-test"), "Fewer than two pigments remain")

    _ = add_pigment(sam, "Madder lake", [:aluminum])
    expect becomes_true(15s, () => tab.is_visible("2 of 6 pigments still possible"))
    expect suggested(tab) == ["Aluminum"]
    expect tab.has_text(css(".next-test"), "It's usually too light for XRF.")
  })
}

test "on a phone, the tallest stack leaves a layer's conclusions in sight" {
  set_time_limit(2m)
  play(() => {
    Lab { bo, id, .. } = layered_lab()
    for i in 1..=18 {
      _ = add_layer(bo, id, "{i.zero_pad(2)}{"W".repeat(98)}", under: ground)
    }

    bo.send(reporting(id, reports_of(found: [:lead]), layer: paint))
    tab = bo.open_tab("/paintings/{id}/spots/1")
    tab.resize(390, 800)
    expect shown(tab, "Paint") == Shown { marked: ["Lead white"] }
    heading = tab.bounding_box(css(".viewing"))
    expect heading.y + heading.height < 740.0 and not tab.overflows_horizontally(css("main"))
  })
}

// ## What the whole spot marks and flags, given what its layers have concluded

fn mixture(tab: BrowserTab) -> List<Text> { tab.texts(css(".mixture .pigment-label")).sorted() }

// Returns the stars and the warnings in the list of spots.
fn listed(tab: BrowserTab, id: Str) -> (List<Text>, List<Text>) {
  tab.visit("/paintings/{id}")
  (tab.texts(css(".spots .marked .pigment-label")), tab.texts(css(".spots .badge")))
}

fn check_mercury_is_flagged(tab: BrowserTab, id: Str) {
  tab.visit("/paintings/{id}/spots/1")
  expect shown(tab, "Whole spot") == Shown { marked: ["Lead white"], warnings: [mercury_flag] }
  expect tab.texts(css(".alert p"))
    == ["Vermilion contains it, but is ruled out by the absence of sulfur in Paint."]
  expect tab.is_visible("5 of 5 pigments still possible")
  expect drawn_links(tab) == ["Pb to Lead white: only", "Hg to Vermilion: shared"]
  expect tab.texts(css(".elements small")) == ["found", "unexplained"]
  expect mixture(tab) == ["Lead white"] and tab.has_text(css(".mixtures"), "apart from mercury.")
  expect band(tab, 1) == ["Whole spot", "Pb", "Hg", "Lead white", "Unexplained in Paint: mercury"]

  tab.visit("/paintings/{id}")
  expect [2, 3].map(at => tab.name_of(in_row("Vermilion", css("td:nth-child({at}) .standing"))))
    == ["Could explain a finding", "Ruled out"]
}

test "the whole spot flags what its only layer can't explain, and marks nothing for it" {
  set_time_limit(2m)
  play(() => {
    Lab { ann, bo, id, .. } = layered_lab()
    bo.send(reporting(id, reports_of(found: [:mercury, :lead], absent: [:sulfur]), layer: paint))
    if each(false, true) { ann.send(reporting(id, reports_of(found: [:mercury]))) }
    tab = ann.open_tab("/")
    check_mercury_is_flagged(tab, id)
    expect listed(tab, id) == (["Lead white"], ["Unexplained in Paint: mercury"])
    expect tally(ann)[1..] == ["1 unexplained"]
  })
}

test "another layer that explains the element gives the mark back, unless it's in dispute" {
  set_time_limit(2m)
  play(() => {
    Lab { ann, bo, id, .. } = layered_lab()
    both: List<Text> = ["Lead white", "Vermilion"]
    bo.send(reporting(id, reports_of(found: [:mercury, :lead], absent: [:sulfur]), layer: paint))
    ann.send(reporting(id, reports_of(found: [:mercury]), layer: ground))
    tab = bo.open_tab("/paintings/{id}/spots/1")
    expect shown(tab, "Paint").warnings == [mercury_flag]
    expect shown(tab, "Ground") == Shown { marked: ["Vermilion"] }
    expect shown(tab, "Whole spot") == Shown { marked: both } and mixture(tab) == both
    expect listed(tab, id) == (both, ["Unexplained in Paint: mercury"])

    bo.send(reporting(id, reports_of(absent: [:mercury]), layer: ground))
    check_mercury_is_flagged(tab, id)
    expect listed(tab, id)
      == (["Lead white"], ["Undecided in Ground: mercury", "Unexplained in Paint: mercury"])

    tab.click("Spot 1")
    for target in ["Withdraw sulfur, absent by XRF in Paint", "Withdraw"] { tab.click(target) }
    expect ["Paint", "Whole spot"].all(it => shown(tab, it) == Shown { marked: both })
    expect listed(tab, id) == (both, ["Undecided in Ground: mercury"])
  })
}

test "a retouching's cobalt isn't passed off as smalt" {
  set_time_limit(2m)
  play(() => {
    sam = senior("Sam")
    id = sam.send(Server.example.load())
    number = mark_spot(sam, id)
    layer = sam.send(Server.layers.add(id, number, NewLayer { name: "Retouching", under: none }))
    modern = reports_of(found: [:cobalt, :aluminum], absent: [:silicon])
    sam.send(reporting(id, modern, at: number, layer: layer))
    tab = sam.open_tab("/paintings/{id}/spots/7")
    flag = "Cobalt was found in Retouching, but no candidate explains it"
    before = shown(tab, "Retouching")
    expect before.warnings == [flag] and before.marked == ["Madder lake"]
    expect shown(tab, "Whole spot") == Shown { warnings: [flag] }
    expect tab.is_visible("19 of 19 pigments still possible")

    tab.click("Make Cobalt blue a candidate")
    expect shown(tab, "Whole spot") == Shown {}
    after = shown(tab, "Retouching")
    expect after.warnings.is_empty() and after.marked == ["Cobalt blue"]
  })
}

test "a flag gives each layer's own reason, and a warning that's in no layer says so" {
  set_time_limit(2m)
  play(() => {
    Lab { sam, ann, bo, id } = layered_lab()
    _ = add_pigment(sam, "Smalt", [:cobalt, :potassium, :silicon])
    blue = add_pigment(sam, "Cobalt blue", [:cobalt, :aluminum])
    sam.send(Server.paintings.set_candidate(blue, id, false))
    bo.send(
      reporting(id, reports_of(found: [:cobalt], absent: [:silicon, :aluminum]), layer: paint)
    )
    bo.send(
      reporting(id, reports_of(found: [:cobalt], absent: [:potassium, :aluminum]), layer: ground)
    )
    bo.send(reporting(id, reports_of(found: [:titanium, :copper])))
    ann.send(reporting(id, reports_of(absent: [:copper])))
    tab = sam.open_tab("/paintings/{id}/spots/1")

    // Both layers would rule out Cobalt blue too, so it isn't offered.
    expect tab.texts(css(".alert.danger div > *"))[..3] == [
      "Cobalt was found in Paint and in Ground, but no candidate explains it",
      "Smalt contains it, but is ruled out by the absence of silicon in Paint and of potassium in Ground.",
      "Titanium was found in the whole spot, but no candidate explains it",
    ]
    expect listed(tab, id).1 == [
      "Undecided in the whole spot: copper",
      "Unexplained in the whole spot: titanium",
      "Unexplained in Paint: cobalt",
      "Unexplained in Ground: cobalt",
    ]
  })
}

test "on a phone, a warning that names a long layer stays on the screen" {
  set_time_limit(2m)
  play(() => {
    Lab { bo, id, .. } = layered_lab()
    bo.send(reporting(id, reports_of(found: [:zinc]), layer: add_layer(bo, id, "W".repeat(100))))
    tab = bo.open_tab("/paintings/{id}{each("", "/spots/1")}")
    tab.resize(390, 800)
    badges = tab.bounding_boxes(css(".badge.danger"))
    expect not badges.is_empty() and badges.all(it => it.x + it.width <= 390.0)
  })
}

// ## Every way that two layers can stand

// Only Vermilion has mercury, and it needs sulfur.
table Mercury | reports: List<Report> {
  untested    | reports_of(not_testable: [:mercury])
  no_sulfur   | reports_of(absent: [:sulfur])
  explained   | reports_of(found: [:mercury])
  unexplained | reports_of(found: [:mercury], absent: [:sulfur])
  undecided   | reports_of(found: [:mercury])
}

// Returns the new spot's number.
fn spot_with(client: TestClient, id: Str, stack: [(LayerName, Mercury)]) -> Int {
  number = mark_spot(client, id)
  var layer: Int? = none
  for (name, mercury) in stack {
    layer = client.send(Server.layers.add(id, number, NewLayer { name, under: layer }))
    client.send(reporting(id, mercury.reports, at: number, layer: layer))
    if mercury is :undecided {
      client.send(reporting(id, reports_of(absent: [:mercury]), at: number, layer: layer))
    }
  }

  number
}

test "wherever the whole spot is shown, its star and its flag follow the layers" {
  set_time_limit(5m)
  in_paint = each(Mercury.all)
  play(() => {
    Lab { bo, id, .. } = layered_lab()
    tab = bo.open_tab("/")
    for in_ground in Mercury.all {
      stack: List<(LayerName, Mercury)> = [("Paint", in_paint), ("Ground", in_ground)]
      number = spot_with(bo, id, stack)
      bo.send(reporting(id, reports_of(found: [:mercury]), at: number))
      flagging = stack.filter(it => it.1 is :unexplained).map(it => Text(it.0))
      is_starred = flagging.is_empty() or stack.any(it => it.1 is :explained)
      stars: List<Text> = if is_starred { ["Vermilion"] } else { [] }
      flag = "Mercury was found in {flagging.join(" and in ")}, but no candidate explains it"

      tab.visit("/paintings/{id}/spots/{number}")
      expect shown(tab, "Whole spot")
        == Shown { marked: stars, warnings: if is_starred { [] } else { [flag] } }
      expect drawn_links(tab) == ["Hg to Vermilion: {if is_starred { "only" } else { "shared" }}"]
      expect tab.texts(css("[role=tab]:first-child .pigment-label")) == stars
      expect mixture(tab) == stars

      tab.click("Lemons")
      expect tab.texts(css(".spots > li:last-child .pigment-label")) == stars
      expect tab.texts(css(".spots > li:last-child .badge.danger"))
        == flagging.map(name => "Unexplained in {name}: mercury")
      expect tab.name_of(in_row("Vermilion", css("td:nth-last-child(3) .standing")))
        == if is_starred { "Alone explains a finding" } else { "Could explain a finding" }
    }
  })
}
